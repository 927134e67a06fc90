// Why each fast way to compare or hash names gives what their folded forms do.

part of matching

// `end` has to be a Size to start a reader, since a proof's `name` may be longer than any real one.
proof fn plain_word_is_next(
  extension: Extension,
  name: [u8],
  end: Size,
  whole: [u8],
  tables: Tables,
  is_turkish: Bool,
) {
  spec at = end - 8
  spec letters = Piece { word: words.lower(name.load_le64(at), is_turkish), size: 8 }
  spec lowered_word = extension.lower(letters.word, end)

  require 0 <= at <= whole.size and end < name.size and extension.is_of(name, tables, is_turkish)
  require words.is_plain(name.load_le64(at) | u64(name[end]))
  require whole[at..] == extension.applied(letters_from(name, at, tables, is_turkish))

  claim end <= whole.size
    and whole[end..] == extension.applied(letters_from(name, end, tables, is_turkish))
  claim words.is_loaded(lowered_word, whole, at)

  word = name.load_le64(at)
  prove words.is_plain(word) and name[end] < 0x80
  prove every k in 0..8 { byte_of(word, k) == name[at + k] }
  forms.plain_letters_are_lowered(name, at, end, tables, is_turkish)
  prove letters_from(name, at, tables, is_turkish)
    == bytes_of(letters) + letters_from(name, end, tables, is_turkish)
  extension.piece_is_lowered(letters, LetterReader(end), name, tables, is_turkish)
}

// Equal plain letters at the start of two names make no difference, if no accent follows them.
proof fn plain_start_is_skipped(a: [u8], b: [u8], start: Int, tables: Tables, is_turkish: Bool) {
  require 0 <= start <= min(a.size, b.size)
  require every i in 0..start { words.is_plain_match(a[i], b[i], is_turkish) }
  require start == 0 or ((a.get(start) else 0) < 0x80 and (b.get(start) else 0) < 0x80)
  claim (form_after(a, 0, tables, is_turkish) == form_after(b, 0, tables, is_turkish))
    == (form_after(a, start, tables, is_turkish) == form_after(b, start, tables, is_turkish))

  forms.plain_letters_are_lowered(a, 0, start, tables, is_turkish)
  forms.plain_letters_are_lowered(b, 0, start, tables, is_turkish)
  shared = a[..start].map(byte => lowered(byte, is_turkish))
  prove shared == b[..start].map(byte => lowered(byte, is_turkish))
  extensions.shared_start_is_skipped(
    shared,
    letters_from(a, start, tables, is_turkish),
    letters_from(b, start, tables, is_turkish),
  )
}

proof fn plain_vector_is_lowered(typed: Padded, tables: Tables, is_turkish: Bool) {
  spec small = vectors.lower(typed, tables.shortcuts_for(is_turkish))

  claim if typed.is_padded() and vectors.high_bytes(typed) == 0 {
    small.is_padded() and small.bytes() == letters_from(typed.bytes(), 0, tables, is_turkish)
  }

  if typed.is_padded() and vectors.high_bytes(typed) == 0 {
    name = typed.bytes()
    forms.plain_letters_are_lowered(name, 0, name.size, tables, is_turkish)
  }
}

proof fn vector_is_folded(typed: Padded, tables: Tables, is_turkish: Bool) {
  spec shortcuts = tables.shortcuts_for(is_turkish)

  claim if typed.is_padded() and vectors.fits(typed.lanes, shortcuts) {
    vectors.lanes_from(typed.lanes, 0, typed.size, shortcuts)
      == letters_from(typed.bytes(), 0, tables, is_turkish)
  }

  if typed.is_padded() and vectors.fits(typed.lanes, shortcuts) {
    vectors.lanes_are_letters(typed, typed.bytes(), 0, tables, is_turkish)
  }
}

pub proof fn plain_names_are_lowered(a: [u8], b: [u8], rules: Rules, tables: Tables) {
  spec is_turkish = rules is :turkish
  spec are_plain = (every byte in a { byte < 0x80 }) and (every byte in b { byte < 0x80 })

  claim if are_plain and rules is not :exact {
    (form(a, rules, tables) == form(b, rules, tables))
      == (a.size == b.size and every i in 0..a.size {
        keeps_i = is_turkish and not (0 < forms.last_stop(a) < i)
        lowered(a[i], keeps_i) == lowered(b[i], keeps_i)
      })
  }

  if are_plain and rules is not :exact {
    forms.plain_letters_are_lowered(a, 0, a.size, tables, is_turkish)
    forms.plain_letters_are_lowered(b, 0, b.size, tables, is_turkish)
    (x, y) = (letters_from(a, 0, tables, is_turkish), letters_from(b, 0, tables, is_turkish))
    extensions.stops_stay(a, x)
    extensions.stops_stay(b, y)
    extensions.stops_stay(a, b)
    extensions.stops_stay(x, form(a, rules, tables))
    extensions.stops_stay(y, form(b, rules, tables))
  }
}
