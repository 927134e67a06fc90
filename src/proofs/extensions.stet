// Why the last stop in a name as it was typed is the last one in its folded letters.

part of extensions

spec fn is_stop_at(name: [u8], at: Int, tables: Tables) -> Bool {
  0 <= at < name.size
    and (name[at] == '.'
      or (name[at] >= 0x80 and letter_at(name, at, tables) is some(letter) and letter.is_stop()))
}

spec fn has_no_stop_from(name: [u8], start: Int, tables: Tables) -> Bool {
  every at in start..name.size { not is_stop_at(name, at, tables) }
}

// What `letters_from` does with the character at `at`, under Turkish rules: its form, and where the
// next one starts.
spec fn step(name: [u8], at: Int, tables: Tables) -> ([u8], Int) {
  require 0 <= at < name.size

  if name[at] < 0x80 and name[at] is not 'I' | 'i' { return ([lowered(name[at], false)], at + 1) }
  if not utf8_whole(name, at) { return ([u8(0xff), name[at]], at + 1) }
  next = at + utf8_width(name[at])
  letter = letter_at(name, at, tables) else return (forms.as_written(name[at..next]), next)
  end = accents_end(name, next, tables)
  (forms.letter_form(letter, accents_in(name, at, end, tables), true), end)
}

// A character's form starts with "." if it's a stop, and has none anywhere else.
proof fn step_shows_stop(name: [u8], at: Int, tables: Tables) {
  spec first = step(name, at, tables).0
  spec end = step(name, at, tables).1

  require 0 <= at < name.size

  claim at < end <= name.size and first.size > 0
  claim letters_from(name, at, tables, true) == first + letters_from(name, end, tables, true)
  claim last_stop(first) == if is_stop_at(name, at, tables) { 0 } else { -1 }
  claim every k in at + 1..end { not is_stop_at(name, k, tables) }

  unfold letters_from(name, at, tables, true)
  if (name[at] >= 0x80 or name[at] is 'I' | 'i') and letter_at(name, at, tables) is some(letter) {
    accents = accents_in(name, at, end, tables)
    forms.accents_hide_no_stop(name, at, end, tables)
    forms.order_has_no_stop(accents, 0, false)
    forms.order_has_no_stop(accents, 0, true)
    if letter.base.size == 0 { forms.first_accent_shows(accents, 0) }
    marks_are_not_stops(name, at + utf8_width(name[at]), tables)
  }

  prove (first[0] == '.') == is_stop_at(name, at, tables)
}

proof fn marks_are_not_stops(name: [u8], at: Int, tables: Tables) {
  decreases name.size - at
  claim every k in at..accents_end(name, at, tables) { not is_stop_at(name, k, tables) }

  mark = letter_at(name, at, tables) else return
  if mark.base.size == 0 { marks_are_not_stops(name, at + utf8_width(name[at]), tables) }
}

proof fn stops_show(name: [u8], at: Int, tables: Tables) {
  require at >= 0
  decreases name.size - at
  claim (last_stop(letters_from(name, at, tables, true)) < 0) == has_no_stop_from(name, at, tables)

  if at >= name.size { return }

  (first, end) = step(name, at, tables)
  step_shows_stop(name, at, tables)
  stops_show(name, end, tables)
  forms.last_stop_of_join(first, letters_from(name, end, tables, true))
}

proof fn extension_shows(name: [u8], tables: Tables) {
  claim has_extension(letters_from(name, 0, tables, true)) == not has_no_stop_from(name, 1, tables)

  if name.size == 0 { return }

  (first, end) = step(name, 0, tables)
  step_shows_stop(name, 0, tables)
  stops_show(name, end, tables)
  forms.last_stop_of_join(first, letters_from(name, end, tables, true))
}

// A piece's I's are lowered just when no stop is left for the reader that returned it.
pub proof fn Extension.piece_is_lowered(
  self,
  piece: Piece,
  reader: LetterReader,
  name: [u8],
  tables: Tables,
  is_turkish: Bool,
) {
  spec rest = reader.rest(name, tables, is_turkish)
  spec after = Piece { word: @lower(piece.word, reader.at), size: piece.size }

  require @is_of(name, tables, is_turkish) and is_clean(piece)

  claim is_clean(after)
  claim @applied(bytes_of(piece) + rest) == bytes_of(after) + @applied(rest)

  if self == no_extension { return }
  reader.has_no_stop_pending(name, tables, true)
  stops_show(name, reader.at, tables)
  prove (last_stop(rest) < 0) == (reader.at > @stop)
  word_is_lowered(piece)
  join_is_lowered(bytes_of(piece), rest)
}

proof fn word_is_lowered(piece: Piece) {
  spec after = Piece { word: words.lower_i_after_last_stop(piece.word), size: piece.size }

  require is_clean(piece)

  claim is_clean(after) and bytes_of(after) == with_i_lowered_after_last_stop(bytes_of(piece))

  forms.zeros_are_clean(piece)
  forms.zeros_are_clean(after)
  prove every j in 0..8 {
    j <= last_stop(bytes_of(piece)) or byte_of(piece.word, j) != '.'
  }
}

proof fn join_is_lowered(a: [u8], b: [u8]) {
  claim with_i_lowered_after_last_stop(a + b)
    == (if last_stop(b) >= 0 { a } else { with_i_lowered_after_last_stop(a) })
      + with_i_lowered_after_last_stop(b)

  forms.last_stop_of_join(a, b)
}

pub proof fn stops_stay(a: [u8], b: [u8]) {
  claim if a.size == b.size and every k in 0..a.size { (a[k] == '.') == (b[k] == '.') } {
    last_stop(a) == last_stop(b)
  }
}

// If two forms start alike, what's left of them decides whether they're equal.
pub proof fn shared_start_is_skipped(start: [u8], a: [u8], b: [u8]) {
  spec a_rest = if has_extension(start + a) { with_i_lowered_after_last_stop(a) } else { a }
  spec b_rest = if has_extension(start + b) { with_i_lowered_after_last_stop(b) } else { b }

  claim (with_extension_lowered(start + a) == with_extension_lowered(start + b))
    == (a_rest == b_rest)

  // The start and the rest can be lowered one at a time.
  join_is_lowered(start, a)

  // Lowering moves no stop, so equal rests have their starts lowered alike.
  stops_stay(a, a_rest)
  stops_stay(b, b_rest)
}

// Two names that are typed alike up to a "." at `stop`.
spec fn share_stem(a: [u8], b: [u8], stop: Int) -> Bool {
  0 <= stop < min(a.size, b.size) and a[stop] == '.' and every k in 0..stop + 1 { a[k] == b[k] }
}

pub proof fn plain_extensions_match(a: [u8], b: [u8], stop: Int, tables: Tables) {
  require share_stem(a, b, stop) and stop > 0 and a.size == b.size
  require every k in stop + 1..a.size {
    a[k] < 0x80 and a[k] != '.' and lowered(a[k], false) == lowered(b[k], false)
  }

  claim with_extension_lowered(letters_from(a, 0, tables, true))
    == with_extension_lowered(letters_from(b, 0, tables, true))

  (x, y) = (letters_from(a, stop, tables, true), letters_from(b, stop, tables, true))
  stem = stem_form(a, 0, stop, tables)
  stems_fold_alike(a, b, 0, stop, tables)
  forms.plain_letters_are_lowered(a, stop, a.size, tables, true)
  forms.plain_letters_are_lowered(b, stop, b.size, tables, true)
  prove x[0] == '.' and y[0] == '.'
  prove last_stop(x) == 0 and last_stop(y) == 0
  prove with_i_lowered_after_last_stop(x) == with_i_lowered_after_last_stop(y)
  forms.last_stop_of_join(stem, x)
  forms.last_stop_of_join(stem, y)
  shared_start_is_skipped(stem, x, y)
}

// The folded letters of name[at..stop].
spec fn stem_form(name: [u8], at: Int, stop: Int, tables: Tables) -> [u8] {
  decreases stop - at

  if not (0 <= at < min(stop, name.size)) { return [] }
  (first, end) = step(name, at, tables)
  if end > at { first + stem_form(name, end, stop, tables) } else { first }
}

proof fn stems_fold_alike(a: [u8], b: [u8], at: Int, stop: Int, tables: Tables) {
  spec stem = stem_form(a, at, stop, tables)

  require share_stem(a, b, stop) and 0 <= at <= stop
  decreases stop - at

  claim at == stop or stem.size > 0
  claim letters_from(a, at, tables, true) == stem + letters_from(a, stop, tables, true)
  claim letters_from(b, at, tables, true) == stem + letters_from(b, stop, tables, true)

  if at == stop { return }
  step_shows_stop(a, at, tables)
  steps_agree(a, b, at, stop, tables)
  stems_fold_alike(a, b, step(a, at, tables).1, stop, tables)
}

proof fn steps_agree(a: [u8], b: [u8], at: Int, stop: Int, tables: Tables) {
  require share_stem(a, b, stop) and 0 <= at < stop
  claim step(a, at, tables) == step(b, at, tables)

  if utf8_whole(a, at) {
    next = at + utf8_width(a[at])
    marks_end_alike(a, b, next, stop, tables)
    accents_agree(a, b, at, accents_end(a, next, tables), stop, tables)
  }
}

proof fn marks_end_alike(a: [u8], b: [u8], at: Int, stop: Int, tables: Tables) {
  require share_stem(a, b, stop) and 0 <= at <= stop
  decreases stop - at
  claim accents_end(a, at, tables) == accents_end(b, at, tables)
    and accents_end(a, at, tables) <= stop

  if at < stop and utf8_whole(a, at) { marks_end_alike(a, b, at + utf8_width(a[at]), stop, tables) }
}

proof fn accents_agree(a: [u8], b: [u8], at: Int, end: Int, stop: Int, tables: Tables) {
  require share_stem(a, b, stop) and 0 <= at <= stop and end <= stop
  decreases stop - at
  claim accents_in(a, at, end, tables) == accents_in(b, at, end, tables)

  if at < end and utf8_whole(a, at) {
    accents_agree(a, b, at + utf8_width(a[at]), end, stop, tables)
  }
}
