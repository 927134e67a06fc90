# Reviews

## 2027-01-07, at 4ba086c, with stet 20270105-b000e3838

### Bug: a program that imports the package and adds a name can't be released
- **Input.** In an empty folder, run `stet new . tool` and `stet add PATH/TO/THIS/FOLDER school/caseblind`. Empty src/ and test/, and save any of README.md's three examples as src/main.stet. Run `stet prove` or `stet release`. This program is enough too:
  ```stet
  import school/caseblind { Volume }

  fn main() {
    var volume = Volume(:turkish, seed: 1)
    volume.add_file(volume.root, "a", 1)
  }
  ```
- **Right answer.** Both pass. SPEC.md asks for "a package that other programs import", and README.md said that importing it only adds under a minute to the first `stet prove`. With the package at 2bcf944, before the ticket on extensions, the first example is released with this same toolchain.
- **What it did.** `stet prove` ends in `NOT READY`, and `stet release` builds nothing:
  ```
  deps/school.caseblind/src/arena.stet:110: not proved: the proof obligation on matching.stet:299 isn't proved. The search reached its limit at matching.stet:299.
    It couldn't prove that `Reader(at + 8)` fits its new type (matching.stet:299).
  release: FAILED: the claim at deps/school.caseblind/src/arena.stet:110 isn't proved.
  ```
  The second example is refused for the same line, at caseblind.stet:389. It failed on every run, and with `--thorough` too. `stet prove deps` proves all 400 claims in the same project, but the release still fails afterwards. `stet build` works, and a program that only calls `same` is released.

### What else was tried, with no bug found
- 720,000 random calls, of every kind, against a model in Python that uses Unicode's data, in builds with and without AVX-512. They compared answers, errors and order. The names mixed the four I's, dots, accents, stray bytes and " (2)", at sizes around 63 and 4,085 bytes.
- The letters of the built-in ranges in each case and spelling, and supplied tables of 908 accents and 2,451 pairs from Unicode.
- README.md's examples, which print what their comments say.
- Time, at two sizes ten times apart: emptying a million names, settling 600,000 clashes among numbers that are taken, trees 300,000 deep, 20,000 names of 2,010 accents, and churning very long names among short ones. The slowest took 6 s, and none was quadratic. A folder that was made and removed 100,000 times never got an old id.

### For the owner to decide
Each of these follows the documents, and each was seen.
1. **A preview doesn't warn of spellings that stop matching.** An English folder holds `IMG_0001.JPG`. Its preview for Turkish rules is empty, but after the switch `img_0001.jpg` finds nothing, and can be added beside it. `INDEX.HTML` and `yedek.ISO.gz` stop matching their small spellings too. That's the ticket's lost picture, with the I before the last ".".
2. **Turkish words after an ordinal lose the difference between ı and i.** `1. Sıra` equals `1. Sira` under Turkish rules, since all that follows the "." is an extension. This is NOTES.md's first open question, and names such as `9. Sınıf` are common in a school.
3. **A skipped folder can be renamed, and its old path then leads to another folder.** An exact root holds the folders `KOD` and then `kod`. Settling to Turkish rules while skipping `kod` renames it to `kod (2)`, and the path `kod` leads to `KOD`. The plan does report it.
4. **Skipping a folder doesn't protect a start that's inside it.** Settling `kod/src` while skipping `kod` renames its `makefile`, beside `Makefile`, to `makefile (2)`. NOTES.md says so, but README.md says that a skipped folder is left out with all that's inside it.
5. **Another volume's folder id is accepted.** With the first folder's id from one volume, `remove` took a file out of the first folder of another, with no error.
6. **Removed folders keep about 50 bytes each.** A million empty folders took 128 MB, and 51 MB was still held 20 s after all were removed. A school of 52,000 folders with files went from 34 MB to 6.
7. **README.md lists Kurdish, but its rarer letters Ḧ and Ẍ aren't in the built-in tables.** They don't match ḧ and ẍ, or their own spellings with a combining accent. Ḡ, Ḵ and Ukrainian Ґ don't match their small forms either.
