// Why a reader's pending accents hide no stop, and why its shortcut for two bytes decodes them.

part of letter_reader

// The accents that it has yet to return have no "." in them.
pub proof fn LetterReader.has_no_stop_pending(self, name: [u8], tables: Tables, is_turkish: Bool) {
  spec rest = @rest(name, tables, is_turkish)
  spec later = letters_from(name, @at, tables, is_turkish)

  claim (forms.last_stop(rest) >= 0) == (forms.last_stop(later) >= 0)

  run = @run else return
  forms.accents_hide_no_stop(name, run.at, run.end, tables)
  forms.accents_hide_no_stop(name, run.start, run.end, tables)
  forms.class_has_no_stop(
    run.unseen(name, tables),
    run.class,
    run.drops_dots and run.class == class_above,
  )
  forms.order_has_no_stop(
    accents_in(name, run.start, run.end, tables),
    run.class + 1,
    run.drops_dots,
  )
  forms.last_stop_of_join(run.rest(name, tables), later)
}

proof fn two_bytes_decode(word: u64) {
  claim if (word & 0xc0e0) == 0x80c0 and (word & 0x1e) != 0 {
    0xc2 <= byte_of(word, 0) < 0xe0
      and 0x80 <= byte_of(word, 1) < 0xc0
      and Int(((word & 0x1f) << 6) | ((word >> 8) & 0x3f))
        == (Int(byte_of(word, 0)) - 0xc0) * 0x40 + Int(byte_of(word, 1)) - 0x80
  } by bits
}
