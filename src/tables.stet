// Compiles rows of case pairs and accents into a table that gives each letter's folded form: its
// small base letter, and then its accents.

part soundness, proofs/tables

import ./forms { bytes_of, first_above_in, in_order, is_clean, letter_form, own_accents }
import ./vectors { Shortcuts }
import ./words { ByteCount, byte_of }

// Each character of `capitals` folds to the one at the same position in `smalls`. A letter with an
// accent needs no pair, since it follows its base.
pub data CaseRow { capitals: Text, smalls: Text }

// Unicode's combining class. Accents of different classes may be typed in either order.
pub type AccentClass = u8 where it > 0

// A combining accent. Each character of `composed` is the one at the same position in `bases`,
// with this accent added.
pub data AccentRow { mark: Char, class: AccentClass, bases: Text = "", composed: Text = "" }

pub type TableError =
  | uneven_row(Text)  // This half of a row isn't as long as its other half.
  | conflict(Char)    // Another row, or a fixed letter, says something else about this character.
  | cycle(Char)
  | too_many_accents(Char)

TableError is Shown {
  fn text(self) -> Text {
    match self {
      :uneven_row(half) => "the row with \"{half}\" has halves of different lengths"
      :conflict(c) => "U+{Int(c).hex(4)} is given two meanings"
      :cycle(c) => "U+{Int(c).hex(4)} is defined in terms of itself"
      :too_many_accents(c) => "U+{Int(c).hex(4)} has more than {max_accents} accents"
    }
  }
}

// No character in Unicode has more built in. Any number of combining accents may follow it.
const max_accents = 3

pub const class_above: AccentClass = 230

// Up to eight bytes of a folded name. The bytes of `word` past `size` are zero.
pub data Piece { word: u64 = 0, size: ByteCount = 0 }

pub data Accent { piece: Piece = Piece {}, class: u8 = 0 }

type AccentCount = Int where 0 <= it <= max_accents

pub data Letter {
  base: Piece = Piece {},  // This is empty for a combining accent.
  is_dotless_i: Bool = false,  // Whether the base is I or ı.
  accents: [Accent; max_accents] = [Accent {}; max_accents],  // These are in order of class.
  accent_count: AccentCount = 0,
  // Its whole folded form when no accent follows, or an empty piece if that's too long for one.
  english: Piece = Piece {},
  turkish: Piece = Piece {},
}

pub const dot_above = Accent { piece: piece_of('\u{307}'), class: class_above }
pub const dotless_i = piece_of('ı')

pub fn Letter.first_above(self) -> Accent? {
  claim result == first_above_in(own_accents(self))

  @accents[..@accent_count].first_where(accent => accent.class == class_above)
}

// Whether it's the combining dot above, or a mark that the tables make from one.
pub fn Letter.is_dot(self) -> Bool { @base.size == 0 and @first_above() == dot_above }

// Whether the base is ".", so that it can start an extension.
pub fn Letter.is_stop(self) -> Bool { @base == Piece { word: '.', size: 1 } }

// Whether the base is I, ı or i, whose dots Turkish rules drop.
pub fn Letter.is_any_i(self) -> Bool { @is_dotless_i or @base == Piece { word: 'i', size: 1 } }

// The Turkish base of an I, ı or i. A dot above makes it i. So does any other accent above, which
// takes the dot's place: the capital of î is Î. With neither, an I or ı is dotless. That's folded
// to I if it has no accents, and otherwise to ı.
pub fn Letter.turkish_i(self, first_above: Accent?, has_accents: Bool) -> Piece {
  if not @is_dotless_i or first_above is not none { return Piece { word: 'i', size: 1 } }
  if has_accents { dotless_i } else { Piece { word: 'I', size: 1 } }
}

// How the tables are compiled isn't proved, so each set is checked once, as it's made.
pub type Tables { alphabet: Alphabet, shortcuts: [Shortcuts; 2] }
  where passes_check(alphabet, shortcuts)

type Alphabet {
  letters: List<Letter> = [],
  // For each code point, its position in `letters` plus one, or 0 if it's not in the tables.
  positions: List<u32> = [],
  accent_leads: [Bool; 256] = [false; 256],
  dot_ends: [Bool; 256] = [false; 256],
  has_other_stops: Bool = false,
}

// ASCII, ı, İ and the dot above are fixed, whatever the rows say: the rules depend on them.
pub fn Tables.new(cases: [CaseRow], accents: [AccentRow]) -> Tables fails TableError {
  pairs = read_pairs(cases)
  var definitions = read_accents(accents)
  for (capital, small) in pairs {
    if capital != small and not is_fixed(capital) {
      _ = definitions.get_or_insert(capital, :like(small))
    }
  }

  var alphabet = Alphabet {}
  for c in ['I', 'ı', 'i'] { alphabet.add(c, base_letter(c)) }
  for c, _ in definitions { alphabet.add(c, expand(definitions, c)) }

  // A pair was passed over if its capital already had a meaning, so the two have to agree. A row
  // may repeat the English pair of I and i, but can't make another letter both of them.
  for (capital, small) in pairs {
    (a, b) = (expand(definitions, capital), expand(definitions, small))
    is_both =
      definitions.get(capital) is some(:like(_)) and a.differs_from_i() != b.differs_from_i()
    if is_both or not folds_alike(a, b) { fail :conflict(capital) }
  }

  var shortcuts = [Shortcuts(is_turkish: false), Shortcuts(is_turkish: true)]
  for c in common_characters.chars { alphabet.offer_shortcut(c, edit shortcuts) }

  Tables { alphabet, shortcuts }
}

// Turkish letters and their accents, and then other Latin letters, which get the slots that are
// left.
const common_characters =
  "çÇğĞıİöÖşŞüÜâÂîÎûÛ\u{302}\u{306}\u{307}\u{308}\u{327}" + "éÉ\u{301}äÄßêÊəƏáÁàÀèÈíÍóÓúÚñÑëïôãõåæø"

fn Alphabet.offer_shortcut(self, c: Char, edit shortcuts: [Shortcuts; 2]) {
  bytes = utf8(c)
  itself = piece_of(c)
  letter = copy (@letter_of(Int(c)) else Letter { base: itself, english: itself, turkish: itself })

  // A vector tells an accent by its first byte.
  if (letter.base.size == 0) != (bytes[0] == accent_lead) { return }
  shortcuts[0].offer(bytes[0], bytes[1], letter.english)

  // A vector only knows U+0307 as a dot, so any other is left to the reader.
  if letter.is_dot() and c != '\u{307}' { return }
  shortcuts[1].offer(bytes[0], bytes[1], letter.turkish)
}

internal inline fn Tables.shortcuts_for(self, is_turkish: Bool) -> read Shortcuts {
  @shortcuts[Int(is_turkish)]
}

// Returns none for a character that folds to itself, and for all of ASCII but I and i.
internal inline fn Tables.letter(self, c: Char) -> read Letter? { @letter_of(Int(c)) }

internal inline fn Tables.letter_of(self, code: Int) -> read Letter? {
  claim result == @entry(code)

  @alphabet.letter_of(code)
}

internal spec fn Tables.entry(self, code: Int) -> Letter? {
  opaque

  claim if result is some(letter) {
    letter.is_sound() and (@has_other_stops() or not letter.is_stop())
  }

  claim if result is some(mark) and mark.base.size == 0 {
    code >= 0x80
      and @may_start_accent(lead_of(code))
      and if mark.is_dot() { @may_end_dot(trail_of(code)) }
  }

  claim if code == 0x307 {
    result is some(dot) and dot.base.size == 0 and own_accents(dot) == [dot_above]
  }

  claim if code == 'I' { result is some(i) and i.is_dotless_i and i.accent_count == 0 }
  claim if code == 'i' { result is some(i) and i.is_small_i() }

  @alphabet.entry(code)
}

spec fn Alphabet.entry(self, code: Int) -> Letter? {
  @letters.get(Int(try @positions.get(code)) - 1)
}

inline fn Alphabet.letter_of(self, code: Int) -> read Letter? {
  claim result == @entry(code)

  position = try @positions.get(code)
  @letters.get(Int(position) - 1)
}

// Whether the UTF-8 of any combining accent begins with this byte.
internal inline fn Tables.may_start_accent(self, byte: u8) -> Bool { @alphabet.accent_leads[byte] }

// Whether the UTF-8 of any combining dot ends with this byte.
internal inline fn Tables.may_end_dot(self, byte: u8) -> Bool { @alphabet.dot_ends[byte] }

// Whether any character but "." itself is a stop.
internal inline fn Tables.has_other_stops(self) -> Bool { @alphabet.has_other_stops }

fn Alphabet.add(edit self, c: Char, letter: Letter) {
  @letters.push(Letter { ..letter, english: letter.whole(false), turkish: letter.whole(true) })
  @positions.grow_to(Int(c) + 1, 0)
  @positions[Int(c)] = u32(@letters.size)
  if letter.base.size == 0 { @accent_leads[utf8(c)[0]] = true }
  if letter.is_dot() { @dot_ends[last_byte(Int(c))] = true }
  if letter.is_stop() { @has_other_stops = true }
}

fn Letter.whole(self, is_turkish: Bool) -> Piece {
  claim if @has_sound_parts() { @is_whole(result, is_turkish) }

  var drops_dots = is_turkish and @is_any_i()
  var whole = if drops_dots { @turkish_i(@first_above(), @accent_count > 0) } else { @base }
  spec accents = own_accents(self)
  for i, accent in @accents[..@accent_count] {
    invariant if @has_sound_parts() {
      is_clean(whole)
        and bytes_of(whole) + in_order(accents[i..], 0, drops_dots)
          == letter_form(self, accents, is_turkish)
    }

    proof if @has_sound_parts() { forms.lowest_comes_first(accents[i..], drops_dots) }
    if drops_dots and accent == dot_above { continue }
    if accent.class == class_above { drops_dots = false }
    whole = joined(whole, accent.piece) else return Piece {}
  }

  proof forms.classes_are_skipped(accents[accents.size..], 0, 256, drops_dots)
  whole
}

fn joined(a: Piece, b: Piece) -> Piece? {
  claim if is_clean(a) and is_clean(b) and result is some(both) {
    is_clean(both) and bytes_of(both) == bytes_of(a) + bytes_of(b)
  }

  size = try ByteCount.of(a.size + b.size)
  word = a.word | (b.word <<% (8 * a.size))
  prove if is_clean(a) and is_clean(b) {
    every k in 0..8 {
      byte_of(word, k) == if k < a.size { byte_of(a.word, k) } else { byte_of(b.word, k - a.size) }
    }
  } by bits

  Piece { word, size }
}

type Definition = mark(Accent) | composed(Char, Accent) | like(Char)

fn is_fixed(c: Char) -> Bool { Int(c) < 0x80 or c == 'ı' }

fn read_pairs(cases: [CaseRow]) -> List<(Char, Char)> {
  cases.flat_map(row => pair_up(row.capitals, row.smalls))
}

fn read_accents(rows: [AccentRow]) -> Map<Char, Definition> {
  dot = AccentRow { mark: '\u{307}', class: class_above, bases: "I", composed: "İ" }
  var definitions = Map<Char, Definition>()
  for row in [dot].list() + rows {
    accent = Accent { piece: piece_of(row.mark), class: row.class }
    define(edit definitions, row.mark, :mark(accent))
    for (c, base) in pair_up(row.composed, row.bases) {
      // The case of a plain base only matters for I, so two rows may differ in that of any other.
      small = if base == 'I' { base } else { base.lower_ascii() }
      define(edit definitions, c, :composed(small, accent))
    }
  }

  definitions
}

fn define(edit definitions: Map<Char, Definition>, c: Char, definition: Definition) {
  if is_fixed(c) or definitions.get_or_insert(c, definition) != definition {
    fail TableError.conflict(c)
  }
}

fn pair_up(left: Str, right: Str) -> List<(Char, Char)> {
  (lefts, rights) = (left.char_list(), right.char_list())
  if lefts.size != rights.size { fail TableError.uneven_row(left) }
  List.filled_by(lefts.size, i => (lefts[i], rights[i]))
}

// Follows a character's definitions down to its base, collecting accents from the outermost in.
fn expand(definitions: Map<Char, Definition>, start: Char) -> Letter {
  var c = start, accents = List<Accent>()
  for _ in 0..=definitions.size {
    definition = definitions.get(c) else return with_accents(base_letter(c), accents, start)
    match definition {
      :mark(accent) => return with_accents(Letter {}, accents + [accent], start)
      :composed(base, accent) => {
        accents.push(accent)
        c = base
      }
      :like(small) => c = small
    }
  }

  fail TableError.cycle(start)
}

fn base_letter(c: Char) -> Letter {
  Letter { base: piece_of(c.lower_ascii()), is_dotless_i: c is 'I' | 'ı' }
}

fn with_accents(bare: Letter, outermost_first: [Accent], c: Char) -> Letter {
  count = AccentCount.of(outermost_first.size) else fail TableError.too_many_accents(c)
  var letter = Letter { ..bare, accent_count: count }
  letter.accents[..count].copy_from(outermost_first.reversed().sorted_by(accent => accent.class))
  letter
}

// Whether English rules call them equal.
fn folds_alike(a: Letter, b: Letter) -> Bool { a.base == b.base and a.accents == b.accents }

// Whether it's an I that Turkish rules keep apart from an i with the same accents.
fn Letter.differs_from_i(self) -> Bool { @is_dotless_i and @first_above() is none }

fn piece_of(c: Char) -> Piece {
  bytes = utf8(c)
  piece_of_utf8(bytes.load_le64_padded(), bytes.size)
}

fn utf8(c: Char) -> List<u8> { "{c}".into_bytes() }

// The first byte of the common accents, U+0300 to U+033F. A folded form leaves it out, so that a
// letter such as ş still takes two bytes once it's split into its base and its accent.
pub const accent_lead: u8 = 0xcc

// Returns how a folded form writes the character whose UTF-8 is in `word`.
pub inline fn piece_of_utf8(word: u64, size: ByteCount) -> Piece {
  if u8.wrap(word) == accent_lead {
    Piece { word: word >> 8, size: 1 }
  } else {
    Piece { word, size }
  }
}
