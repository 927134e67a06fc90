// A slow, plain statement of the rules for any rows that a program supplies. It reads the rows
// themselves, and uses none of the code that compiles them.
import sim
import ./builtin
import ./tables { AccentRow, CaseRow, Tables }

pub data Rows { cases: List<CaseRow> = [], accents: List<AccentRow> = [] }

// A base letter has class 0. A byte that isn't UTF-8 has a negative code.
pub data Part { code: Int, class: u8 = 0 }

const dot = Part { code: 0x307, class: 230 }

fn partner(c: Char, these: Str, those: Str) -> Char? {
  those.char_list()[try these.char_list().find(c)]
}

fn Rows.parts(self, c: Char) -> List<Part> {
  if Int(c) < 0x80 or c == 'ı' { return [Part { code: Int(c) }] }
  if c == 'İ' { return [Part { code: Int('I') }, dot] }
  if Int(c) == dot.code { return [dot] }
  for row in @accents {
    mark = Part { code: Int(row.mark), class: row.class }
    if c == row.mark { return [mark] }
    if partner(c, row.composed, row.bases) is some(base) { return @parts(base) + [mark] }
  }

  for row in @cases {
    if partner(c, row.capitals, row.smalls) is some(small) and small != c { return @parts(small) }
  }

  [Part { code: Int(c) }]
}

// With `is_earlier`, it follows the first version's rule, which dropped one dot from an I or ı, and
// none from an i, and which had no rule for extensions.
pub fn Rows.fold(self, name: [u8], is_turkish: Bool, is_earlier: Bool = false) -> List<Part> {
  var parts = List<Part>(), at = 0
  while at < name.size {
    (c, size) = name.decode_char(at) else {
      parts.push(Part { code: -Int(name[at]) })
      at += 1
      continue
    }

    parts.append(@parts(c))
    at += size
  }

  stop = parts.find_last(Part { code: Int('.') }) else 0
  var out = List<Part>()
  for i, part in parts {
    if part.class > 0 and i > 0 { continue }
    var base = part
    rest = parts[i + Int(part.class == 0)..]
    var marks = rest[..rest.find_where(next => next.class == 0) else rest.size].list()
    marks.sort_by(mark => mark.class)
    if is_turkish and (if is_earlier { "Iı" } else { "Iıi" }).chars.any(c => base.code == Int(c)) {
      above = marks.find_where(mark => mark.class == dot.class)
      base.code = Int(if above is none and base.code != Int('i') { 'ı' } else { 'i' })
      if 0 < stop < i and marks.is_empty() and not is_earlier { base.code = Int('i') }
      while above is some(first) and marks.get(first) == dot {
        marks.remove(first)
        if is_earlier { break }
      }
    } else if Int('A') <= base.code <= Int('Z') {
      base.code += 32
    }

    if part.class == 0 { out.push(base) }
    out.append(marks)
  }

  out
}

// Returns the real tables, to compare with the model, or none if the rows are refused.
pub fn Rows.compile(self) -> Tables? {
  Tables(@cases, @accents) catch _ { return none }
}

// These are in `model.spell`'s names, so rows that are made of them change which names are equal.
const movable = "îÎįşŞșğçσΣə日😀\u{ff0e}\u{301}\u{302}\u{327}\u{328}".char_list()

const anchors = movable + "iIıİsSz..\0\u{307}".char_list()

// Returns the built-in rows with a few more, or else a few rows at random.
pub fn any_rows() -> (Rows, Tables) {
  loop {
    var rows = Rows {}
    if Sim.below(4) == 0 {
      rows = Rows { cases: builtin.cases, accents: builtin.accents }
    }

    for _ in 0..Sim.below(if rows.cases.is_empty() { 8 } else { 2 }) {
      (c, other) = ("{sim.one_of(movable)}", "{sim.one_of(anchors)}")
      row = AccentRow { mark: sim.one_of(movable), class: sim.one_of([u8(1), 202, 230, 255]) }
      match Sim.below(3) {
        0 => rows.cases.push(CaseRow { capitals: c, smalls: other })
        1 => rows.accents.push(row)
        else => rows.accents.push(AccentRow { ..row, bases: other, composed: c })
      }
    }

    if rows.compile() is some(tables) { return (rows, tables) }
  }
}
