// A slow, plain statement of the rules for the built-in tables. It uses Stet's own Unicode data,
// and none of the package's code, so it only suits names whose letters the tables cover.
import sim
import unicode

// Returns a name's folded form.
pub fn fold(name: [u8], is_turkish: Bool) -> List<u8> {
  if is_turkish and name.cut_last('.') is (stem, some(extension)) and not stem.is_empty() {
    return fold_letters(stem, true) + ['.'] + fold_letters(extension, true, is_extension: true)
  }

  fold_letters(name, is_turkish)
}

// In an extension, an I with no accent is an i. So is an ı, which has always matched that I.
pub fn fold_letters(name: [u8], is_turkish: Bool, is_extension: Bool = false) -> List<u8> {
  if name.find_invalid_utf8() is some(bad) {
    return fold_letters(name[..bad], is_turkish, is_extension)
      + [name[bad]]
      + fold_letters(name[bad + 1..], is_turkish, is_extension)
  }

  var chars = unicode.nfd(name.utf8_lossy()).char_list(), out = "", at = 0
  while at < chars.size {
    if is_turkish and chars[at] is 'I' | 'ı' | 'i' {
      var next = at + 1
      while next < chars.size and under.has(chars[next]) { next += 1 }
      is_dotted = chars[at] == 'i' or (next < chars.size and over.has(chars[next]))
      while chars.get(next) == '\u{307}' { chars.remove(next) }
      out.add(if is_dotted or (is_extension and next == at + 1) { "i" } else { "ı" })
    } else {
      out.push_char(unicode.fold_char(chars[at]))
    }

    at += 1
  }

  out.into_bytes()
}

// Undoes the short spellings in the package's folded form, to give the form that `fold` does.
pub fn to_utf8(folded: [u8]) -> List<u8> {
  var out = List<u8>(), at = 0
  while at < folded.size {
    (spelling, size) = match folded[at] {
      'I' => ("ı".bytes.list(), 1)
      0x80..=0xbf => ([u8(0xcc), folded[at]].list(), 1)
      0xff => ([folded[at + 1]].list(), 2)
      else => {
        (_, char_size) = folded.decode_char(at) else panic("the rest of a folded form is UTF-8")
        (folded[at..at + char_size].list(), char_size)
      }
    }

    out.extend(spelling)
    at += size
  }

  out
}

const over =
  "\u{300}\u{301}\u{302}\u{303}\u{304}\u{306}\u{307}\u{308}\u{30a}\u{30b}\u{30c}".char_list()

const under = "\u{323}\u{326}\u{327}\u{328}\u{32e}\u{331}".char_list()

// Each line has spellings that are equal under some rules, or that nearly are.
pub const bare_i = "i I ı İ"
pub const circumflex_i = "î Î i\u{302} I\u{302} ı\u{302} İ\u{302} i\u{307}\u{302} î\u{307}"
pub const cedilla_s = "ş Ş s\u{327} S\u{327} ș s"
pub const word_with_i = "kitaplik KITAPLIK KİTAPLIK kitaplık"

const lookalikes: List<Text> = [
  "i I ı İ i\u{307} I\u{307} ı\u{307} İ\u{307} i\u{307}\u{307}",
  bare_i,
  circumflex_i,
  "į Į I\u{328} ı\u{328} İ\u{328} Į\u{307} I\u{307}\u{328} į\u{307} i\u{307}\u{328}\u{307}",
  cedilla_s,
  "ğ Ğ g\u{306} G\u{306}",
  "ç\u{301} Ć\u{327} c\u{327}\u{301} C\u{301}\u{327}",
  "ü\u{301} U\u{308}\u{301} ú\u{308}",
  "ΐ Ϊ\u{301} ι\u{308}\u{301}",
  "σ ς Σ",
  "ə Ə",
  "k K \u{212a}",
  "z Z",
  "@ `",
  "[ \{",
  "\0 \0\0",
  "ders DERS Ders",
  word_with_i,
  "rapor-2027-ocak.txt RAPOR-2027-OCAK.TXT",
  "\u{307} \u{302} \u{323} \u{327}",
  "日 😀",
  ". . . \u{ff0e}",
  ".GIF .gif .gıf .GİF",
  ".I .i .ı .Į .į I i",
]

const stray_bytes: [u8] = [0x87, 0xc4, 0xcc, 0xfd, 0xe2]

// Picks a spelling from one line of lookalikes.
pub fn one_of(line: Str) -> List<u8> { copy sim.one_of(line.words().list()).bytes }

// Spells a name with one part for each byte of `shape`. Two spellings of a shape are often equal.
pub fn spell(shape: [u8]) -> List<u8> {
  shape.flat_map(part => {
    line = lookalikes.get(part % (lookalikes.size + 1)) else return [stray_bytes[part % 5]]
    one_of(line)
  })
}
