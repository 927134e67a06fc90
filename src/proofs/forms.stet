// What follows from the definition of a folded form: how its accents are ordered, what becomes of
// plain letters, how long it can be and where its stops are.

part of forms

pub proof fn classes_are_skipped(accents: [Accent], class: Int, next: Int, drops_dots: Bool) {
  require class <= next <= 256
  require every accent in accents { not (class <= accent.class < next) }
  decreases next - class
  claim in_order(accents, class, drops_dots) == in_order(accents, next, drops_dots)

  if class < next {
    class_is_absent(accents, class, drops_dots and class == class_above)
    classes_are_skipped(accents, class + 1, next, drops_dots)
  }
}

pub proof fn class_is_absent(accents: [Accent], class: Int, drops_dots: Bool) {
  require every accent in accents { accent.class != class }
  claim of_class(accents, class, drops_dots) == []
}

pub proof fn dot_is_behind(accents: [Accent], class: Int) {
  require class > class_above
  decreases 256 - class
  claim in_order(accents, class, true) == in_order(accents, class, false)

  if class < 256 { dot_is_behind(accents, class + 1) }
}

pub proof fn first_above_of_join(a: [Accent], b: [Accent]) {
  decreases a.size
  claim first_above_in(a + b) == (first_above_in(a) else first_above_in(b))

  if a.size > 0 { first_above_of_join(a[1..], b) }
}

// Accents that are already in order of class are written as they stand.
pub proof fn lowest_comes_first(accents: [Accent], drops_dots: Bool) {
  require accents.size > 0 and is_sorted(accents)
  claim in_order(accents, 0, drops_dots)
    == if drops_dots and accents[0] == dot_above {
      in_order(accents[1..], 0, true)
    } else {
      bytes_of(accents[0].piece)
        + in_order(accents[1..], 0, drops_dots and accents[0].class != class_above)
    }

  class = Int(accents[0].class)
  classes_are_skipped(accents, 0, class, drops_dots)
  classes_are_skipped(accents[1..], 0, class, drops_dots)
  classes_are_skipped(accents[1..], 0, class, false)
  if class == class_above { dot_is_behind(accents[1..], class + 1) }
}

pub proof fn zeros_are_clean(piece: Piece) {
  claim is_clean(piece) == every k in 0..8 { k < piece.size or byte_of(piece.word, k) == 0 } by bits
}

// Plain letters are just lowered, unless the last is a Turkish I that an accent follows, or a
// Turkish i that a dot does.
pub proof fn plain_letters_are_lowered(
  name: [u8],
  at: Int,
  end: Int,
  tables: Tables,
  is_turkish: Bool,
) {
  require 0 <= at <= end <= name.size
  require every k in at..end { name[k] < 0x80 }
  require if at < end and is_turkish and name[end - 1] == 'I' {
    accents_end(name, end, tables) == end
  }

  require if at < end and is_turkish and name[end - 1] == 'i' { not starts_dots(name, end, tables) }
  decreases end - at
  claim letters_from(name, at, tables, is_turkish)
    == name[at..end].map(byte => lowered(byte, is_turkish))
      + letters_from(name, end, tables, is_turkish)

  if at < end {
    plain_letters_are_lowered(name, at + 1, end, tables, is_turkish)
    plain_letter_is_lowered(name, at, tables, is_turkish)
  }
}

pub proof fn plain_letter_is_lowered(name: [u8], at: Int, tables: Tables, is_turkish: Bool) {
  require 0 <= at < name.size and name[at] < 0x80
  require if is_turkish and name[at] == 'I' { accents_end(name, at + 1, tables) == at + 1 }
  require if is_turkish and name[at] == 'i' { not starts_dots(name, at + 1, tables) }
  claim letters_from(name, at, tables, is_turkish)
    == [lowered(name[at], is_turkish)] + letters_from(name, at + 1, tables, is_turkish)

  if is_turkish and name[at] == 'I' {
    accents = accents_in(name, at, at + 1, tables)
    classes_are_skipped(accents, 0, 256, true)
  } else if is_turkish and name[at] == 'i' {
    end = accents_end(name, at + 1, tables)
    accents = accents_in(name, at + 1, end, tables)
    no_dot_is_dropped(accents, 0)
    accents_come_first(name, at + 1, tables)
  }
}

// Accents that aren't read with a letter are put in order all the same.
proof fn accents_come_first(name: [u8], at: Int, tables: Tables) {
  spec end = accents_end(name, at, tables)

  claim letters_from(name, at, tables, true)
    == in_order(accents_in(name, at, end, tables), 0, false) + letters_from(name, end, tables, true)

  if end == at {
    classes_are_skipped(accents_in(name, at, end, tables), 0, 256, false)
  }
}

proof fn no_dot_is_dropped(accents: [Accent], class: Int) {
  require first_above_in(accents) != dot_above
  decreases 256 - class
  claim in_order(accents, class, true) == in_order(accents, class, false)

  if class == class_above { no_dot_is_above(accents) }
  if class < 256 { no_dot_is_dropped(accents, class + 1) }
}

proof fn no_dot_is_above(accents: [Accent]) {
  require first_above_in(accents) != dot_above
  decreases accents.size
  claim of_class(accents, class_above, true) == of_class(accents, class_above, false)

  if accents.size > 0 and accents[0].class != class_above { no_dot_is_above(accents[1..]) }
}

// A dot among the accents at `at` shows in its last byte, which comes before the next plain one.
pub proof fn dots_show(name: [u8], at: Int, end: Int, tables: Tables) {
  require 0 <= at <= end <= name.size and (end == name.size or name[end] < 0x80)
  require every k in at..end { not tables.may_end_dot(name[k]) }
  decreases end - at
  claim not starts_dots(name, at, tables)

  mark = letter_at(name, at, tables) else return
  if mark.base.size > 0 { return }
  next = at + utf8_width(name[at])
  dots_show(name, next, end, tables)
  first_above_of_join(
    own_accents(mark),
    accents_in(name, next, accents_end(name, next, tables), tables),
  )
}

// Under Turkish rules, an I or i with a combining dot and no other accent is an i.
pub proof fn dotted_i_is_i(name: [u8], at: Int, tables: Tables) {
  require 0 <= at and at + 3 <= name.size and accents_end(name, at + 3, tables) == at + 3
  require name[at] is 'I' | 'i' and name[at + 1] == 0xcc and name[at + 2] == 0x87
  claim letters_from(name, at, tables, true) == [u8('i')] + letters_from(name, at + 3, tables, true)

  accents = accents_in(name, at, at + 3, tables)
  lowest_comes_first(accents, true)
  classes_are_skipped(accents[1..], 0, 256, true)
}

pub proof fn first_accent_shows(accents: [Accent], class: Int) {
  require accents.size > 0 and accents[0].piece.size > 0 and class <= accents[0].class
  decreases 256 - class
  claim in_order(accents, class, false).size > 0

  if class < accents[0].class { first_accent_shows(accents, class + 1) }
}

// A character has a base and at most three accents, of at most eight bytes each.
pub proof fn form_is_bounded(name: [u8], at: Int, tables: Tables, is_turkish: Bool) {
  require 0 <= at <= name.size
  decreases name.size - at
  claim letters_from(name, at, tables, is_turkish).size <= 32 * (name.size - at)

  if at == name.size { return }
  form_is_bounded(name, at + 1, tables, is_turkish)
  if not utf8_whole(name, at) { return }
  next = at + utf8_width(name[at])
  end = accents_end(name, next, tables)
  form_is_bounded(name, next, tables, is_turkish)
  form_is_bounded(name, end, tables, is_turkish)
  accents_are_bounded(name, at, end, tables)
  order_is_bounded(accents_in(name, at, end, tables), 0, false)
}

proof fn accents_are_bounded(name: [u8], at: Int, end: Int, tables: Tables) {
  decreases end - at
  claim accents_in(name, at, end, tables).size <= 3 * max(end - at, 0)

  if at < end and letter_at(name, at, tables) is not none {
    accents_are_bounded(name, at + utf8_width(name[at]), end, tables)
  }
}

spec fn count_from(accents: [Accent], class: Int) -> Int {
  decreases accents.size
  claim 0 <= result <= accents.size

  if accents.size == 0 {
    0
  } else {
    Int(accents[0].class >= class) + count_from(accents[1..], class)
  }
}

proof fn order_is_bounded(accents: [Accent], class: Int, drops_dots: Bool) {
  decreases 256 - class
  claim in_order(accents, class, drops_dots).size <= 8 * count_from(accents, class)

  if class < 256 {
    order_is_bounded(accents, class + 1, drops_dots)
    class_is_bounded(accents, class, drops_dots and class == class_above)
  }
}

proof fn class_is_bounded(accents: [Accent], class: Int, drops_dots: Bool) {
  decreases accents.size
  claim of_class(accents, class, drops_dots).size
    <= 8 * (count_from(accents, class) - count_from(accents, class + 1))

  if accents.size > 0 {
    class_is_bounded(accents[1..], class, drops_dots)
    class_is_bounded(accents[1..], class, false)
  }
}

pub proof fn last_stop_of_join(a: [u8], b: [u8]) {
  claim last_stop(a + b) == if last_stop(b) >= 0 { a.size + last_stop(b) } else { last_stop(a) }

  prove if last_stop(b) >= 0 { (a + b)[a.size + last_stop(b)] == '.' }
}

pub proof fn accents_hide_no_stop(name: [u8], at: Int, end: Int, tables: Tables) {
  decreases end - at
  claim every accent in accents_in(name, at, end, tables) { accent.piece.has_no_stop() }

  if at < end and letter_at(name, at, tables) is not none {
    accents_hide_no_stop(name, at + utf8_width(name[at]), end, tables)
  }
}

pub proof fn order_has_no_stop(accents: [Accent], class: Int, drops_dots: Bool) {
  require every accent in accents { accent.piece.has_no_stop() }
  decreases 256 - class
  claim every byte in in_order(accents, class, drops_dots) { byte != '.' }

  if class < 256 {
    class_has_no_stop(accents, class, drops_dots and class == class_above)
    order_has_no_stop(accents, class + 1, drops_dots)
  }
}

pub proof fn class_has_no_stop(accents: [Accent], class: Int, drops_dots: Bool) {
  require every accent in accents { accent.piece.has_no_stop() }
  decreases accents.size
  claim every byte in of_class(accents, class, drops_dots) { byte != '.' }

  if accents.size > 0 {
    class_has_no_stop(accents[1..], class, drops_dots)
    class_has_no_stop(accents[1..], class, false)
  }
}
