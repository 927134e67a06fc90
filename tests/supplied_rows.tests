// Draws rows from so few characters that they often overlap. Tables that accept them have to do
// what every row says, so these tests have no model of which row wins.
import caseblind { AccentRow, CaseRow, Rules, Tables, same }
import sim
import ../src/row_model { Rows }

const free = "ⅠⅰƏ".char_list()
const marks = "\u{302}\u{307}\u{328}".char_list()
const letters = free + "Iiıİ".char_list()

// Each row has one letter.
fn overlapping_rows() -> Rows {
  var rows = Rows {}
  for _ in 0..2 + Sim.below(4) {
    (c, other) = ("{sim.one_of(free + letters)}", "{sim.one_of(letters)}")
    if Sim.below(2) == 0 {
      rows.cases.push(CaseRow { capitals: c, smalls: other })
    } else {
      mark = sim.one_of(marks)
      class: u8 = if mark == '\u{328}' { 202 } else { 230 }
      rows.accents.push(AccentRow { mark, class, bases: other, composed: "{sim.one_of(free)}" })
    }
  }

  rows
}

fn for_accepted_rows<E>(check: fn(Rows, Tables) fails E) fails E {
  for _ in 0..300 {
    rows = overlapping_rows()
    if rows.compile() is some(tables) { check(rows, tables) }
  }
}

fn are_always_same(a: Str, b: Str, tables: Tables) -> Bool {
  same(a, b, :english, tables) and same(a, b, :turkish, tables)
}

test "tables do what each of their rows says" (_run: u64) {
  for_accepted_rows((rows, tables) => {
    for row in rows.accents {
      expect are_always_same(row.composed, "{row.bases}{row.mark}", tables)
    }

    for row in rows.cases {
      expect same(row.capitals, row.smalls, :english, tables)

      // A row may repeat the English pair of I and i, with or without an accent.
      is_spelled_out =
        "Iiİ".contains(row.capitals) or rows.accents.any(accent => accent.composed == row.capitals)
      expect is_spelled_out or same(row.capitals, row.smalls, :turkish, tables)
    }
  })
}

test "the order of rows doesn't change which letters are equal" (_run: u64) {
  for_accepted_rows((rows, tables) => {
    backward = Rows { cases: rows.cases.reversed(), accents: rows.accents.reversed() }
    other = backward.compile() else return
    for a in free {
      for b in letters {
        for rules in Rules.all {
          expect same("{a}", "{b}", rules, tables) == same("{a}", "{b}", rules, other)
        }
      }
    }
  })
}

test "a capital may be paired again with any letter that it already matches" (_run: u64) {
  for_accepted_rows((rows, tables) => {
    for row in rows.cases.filter(pair => pair.capitals != pair.smalls) {
      for small in letters.filter(c => are_always_same(row.capitals, "{c}", tables)) {
        expect Tables(rows.cases + [CaseRow { ..row, smalls: "{small}" }], rows.accents) succeeds
      }
    }
  })
}
