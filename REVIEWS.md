# Reviews

## 2027-01-07, at 4ba086c, with stet 20270105-b000e3838

### Bug: a program that imports the package and adds a name can't be released
- **Input.** In an empty folder, run `stet new . tool` and `stet add PATH/TO/THIS/FOLDER school/caseblind`. Empty src/ and test/, and save any of README.md's three examples as src/main.stet. Run `stet prove` or `stet release`. This program is enough too:
  ```stet
  import school/caseblind { Volume }

  fn main() {
    var volume = Volume(:turkish, seed: 1)
    volume.add_file(volume.root, "a", 1)
  }
  ```
- **Right answer.** Both pass. SPEC.md asks for "a package that other programs import", and README.md said that importing it only adds under a minute to the first `stet prove`. With the package at 2bcf944, before the ticket on extensions, the first example is released with this same toolchain.
- **What it did.** `stet prove` ends in `NOT READY`, and `stet release` builds nothing:
  ```
  deps/school.caseblind/src/arena.stet:110: not proved: the proof obligation on matching.stet:299 isn't proved. The search reached its limit at matching.stet:299.
    It couldn't prove that `Reader(at + 8)` fits its new type (matching.stet:299).
  release: FAILED: the claim at deps/school.caseblind/src/arena.stet:110 isn't proved.
  ```
  The second example is refused for the same line, at caseblind.stet:389. It failed on every run, and with `--thorough` too. `stet prove deps` proves all 400 claims in the same project, but the release still fails afterwards. `stet build` works, and a program that only calls `same` is released.

### What else was tried, with no bug found
- 720,000 random calls, of every kind, against a model in Python that uses Unicode's data, in builds with and without AVX-512. They compared answers, errors and order. The names mixed the four I's, dots, accents, stray bytes and " (2)", at sizes around 63 and 4,085 bytes.
- The letters of the built-in ranges in each case and spelling, and supplied tables of 908 accents and 2,451 pairs from Unicode.
- README.md's examples, which print what their comments say.
- Time, at two sizes ten times apart: emptying a million names, settling 600,000 clashes among numbers that are taken, trees 300,000 deep, 20,000 names of 2,010 accents, and churning very long names among short ones. The slowest took 6 s, and none was quadratic. A folder that was made and removed 100,000 times never got an old id.

### For the owner to decide
Each of these follows the documents, and each was seen.
1. **A preview doesn't warn of spellings that stop matching.** An English folder holds `IMG_0001.JPG`. Its preview for Turkish rules is empty, but after the switch `img_0001.jpg` finds nothing, and can be added beside it. `INDEX.HTML` and `yedek.ISO.gz` stop matching their small spellings too. That's the ticket's lost picture, with the I before the last ".".
2. **Turkish words after an ordinal lose the difference between ı and i.** `1. Sıra` equals `1. Sira` under Turkish rules, since all that follows the "." is an extension. This is NOTES.md's first open question, and names such as `9. Sınıf` are common in a school.
3. **A skipped folder can be renamed, and its old path then leads to another folder.** An exact root holds the folders `KOD` and then `kod`. Settling to Turkish rules while skipping `kod` renames it to `kod (2)`, and the path `kod` leads to `KOD`. The plan does report it.
4. **Skipping a folder doesn't protect a start that's inside it.** Settling `kod/src` while skipping `kod` renames its `makefile`, beside `Makefile`, to `makefile (2)`. NOTES.md says so, but README.md says that a skipped folder is left out with all that's inside it.
5. **Another volume's folder id is accepted.** With the first folder's id from one volume, `remove` took a file out of the first folder of another, with no error.
6. **Removed folders keep about 50 bytes each.** A million empty folders took 128 MB, and 51 MB was still held 20 s after all were removed. A school of 52,000 folders with files went from 34 MB to 6.
7. **README.md lists Kurdish, but its rarer letters Ḧ and Ẍ aren't in the built-in tables.** They don't match ḧ and ẍ, or their own spellings with a combining accent. Ḡ, Ḵ and Ukrainian Ґ don't match their small forms either.

## 2027-01-07, a second review, at b564650, with the same stet

The bug above is still open, and is the worse of the two. Its short program still fails `stet release`, though the package's own `stet release` passes.

### Bug, a small one: a school can lose most of its names and get no memory back
- **Input.** In a Turkish volume with the seed 1, make 52,000 folders in the root, named `0` to `51999`. Give each in turn the ten files `Işık ödevi 0.odt` to `Işık ödevi 9.odt`, numbered 0 to 9. Then remove files 3 to 9 from every folder, as a clear-out at the end of a year might. That's 364,000 of the volume's 572,000 names. Read the resident memory in a built program, as bench/memory.stet does.
- **Right answer.** It falls. NOTES.md's rule 8, which the owner gave in the ticket at 1ecb5f9, is "A volume gives memory back when most of its names are removed". README.md says so too, and neither makes an exception.
- **What it did.** It held 18.7 MB when full, and 18.7 MB a minute after the removals. The runtime wasn't holding freed memory, since `:memory_idle` was 0. Other sizes of folder do the same:

  | Files in each folder | Files left in each | Full | A minute later | A new volume with just what's left |
  |-|-|-|-|-|
  | 4 | 1 | 12.4 MB | 12.4 MB | 8.4 MB |
  | 18, the average in README.md's school | 7 | 29.2 MB | 29.2 MB | 16.6 MB |

  Some memory did come back with 5 of 18 files left, and with 1 of 6. So it did when 70% of one folder's million names went, and 90% of 50,000 names of 4,000 bytes.

### What else was tried, with no bug found
- Rule 7, against builds of three earlier versions (435f153, a7f6986 and 2bcf944), on 650,000 pairs of names. No Turkish match was lost, and no English answer changed.
- 12,000 sets of odd rows, with NUL, "/", ".", four-byte letters and marks, and marks made from other marks. None panicked. The pairs above were compared under the 6,422 sets that were accepted, and each of their rows held.
- 3,240,000 adds, removals and renames against a plain list, in folders at the edges of a block's count and size, with file numbers of every width. They ran on copies of one volume, in 40 tasks, and no copy disturbed the original.
- The package inside a JavaScript library and a Wasm one, with 60,000 random calls on each against a separate model, including settling.
- Five families of 500,000 regular names, such as camera numbers and every mix of I and i, with the seeds 0, 2^64 - 1 and the hash's own constant. Adding a family, or settling it to English rules, took at most 1.5 s.
- Passing a name that's borrowed from a volume to its own `rename`, which the compiler refuses.

### For the owner to decide
1. **Comparing unequal names under Turkish rules has slowed by more than README.md's "about a tenth".** The ticket asked that calls keep about their speed. Against 2bcf944, by the best of seven runs:
   - `same` on `Foto1.GIF` and `goto1.GIF` went from 3 ns to 7.
   - On plain names with no "." that differ in their first byte, it went from 17 ns to 37 at 200 bytes, and from 29 ns to 550 at 4,000. With a supplied row that pairs `．` with ".", those take 170 ns and 3,400.
   - Finding `Foto1.GIF` by `foto1.GIF` went from 20 ns to 27. With the built-in tables, equal names compare about as fast as before.
2. **An empty volume takes about 77 KB, even with the built-in tables.** 5,000 took 384 MB. That matters if each pupil gets one, and README.md doesn't say it.

The first review's points 3, 4 and 5 describe what the owner asked for, in the tickets at 67acd7d and 1ecb5f9. Only README.md's wording in point 4 is left to settle.
