// What the proofs about folding need to know of the tables, and the check that each set has to
// pass.

part of tables

spec fn Alphabet.is_sound(self) -> Bool {
  (every letter in @letters { letter.is_sound() })
    and (@has_other_stops or every letter in @letters { not letter.is_stop() })
    and (every code in 0..@positions.size { @announces(code) })
    and @entry(Int('I')) is some(i)
    and i.is_dotless_i
    and i.accent_count == 0
    and @entry(Int('i'))?.is_small_i() == true
    and @entry(0x307) is some(dot)
    and dot.base.size == 0
    and own_accents(dot) == [dot_above]
}

internal fn Letter.is_small_i(self) -> Bool {
  @is_any_i() and not @is_dotless_i and @accent_count == 0
}

// If this character is a combining accent, its first byte says so. If it's a dot, so does its last.
spec fn Alphabet.announces(self, code: Int) -> Bool {
  if @entry(code) is some(mark) and mark.base.size == 0 {
    code >= 0x80 and @accent_leads[lead_of(code)] and if mark.is_dot() { @dot_ends[trail_of(code)] }
  }
}

// The first byte of a character's UTF-8, unless it's ASCII.
internal spec fn lead_of(code: Int) -> u8 {
  u8.wrap(
    if code < 0x800 {
      0xc0 + code / 0x40
    } else if code < 0x1_0000 {
      0xe0 + code / 0x1000
    } else {
      0xf0 + code / 0x4_0000
    }
  )
}

// The last byte of a character's UTF-8, unless it's ASCII.
internal spec fn trail_of(code: Int) -> u8 { u8.wrap(0x80 + code % 0x40) }

internal spec fn Letter.is_sound(self) -> Bool {
  @has_sound_parts()
    and @is_whole(@english, false)
    and @is_whole(@turkish, true)
    and @hides_no_stop()
}

// Its form only has a "." if that's its whole base.
internal fn Letter.hides_no_stop(self) -> Bool {
  (if @is_stop() { not @is_dotless_i } else { @base.has_no_stop() })
    and every k in 0..@accent_count { @accents[k].piece.has_no_stop() }
}

internal fn Piece.has_no_stop(self) -> Bool {
  claim result == every k in 0..8 { byte_of(@word, k) != '.' }

  words.bytes_equal_to(@word, '.') == 0
}

internal spec fn Letter.has_sound_parts(self) -> Bool {
  is_clean(@base)
    and (@base.size > 0 or (@accent_count > 0 and not @is_dotless_i))
    and forms.is_sorted(own_accents(self))
    and every accent in own_accents(self) { accent.piece.size > 0 and is_clean(accent.piece) }
}

internal spec fn Letter.is_whole(self, piece: Piece, is_turkish: Bool) -> Bool {
  piece.size == 0
    or (is_clean(piece) and bytes_of(piece) == letter_form(self, own_accents(self), is_turkish))
}

// A shortcut gives what the reader would for its character alone. Its first byte says whether it's
// an accent, and under Turkish rules its second says whether that's a dot.
spec fn Alphabet.agrees(self, shortcuts: Shortcuts, lead: u8, trail: u8) -> Bool {
  if lead >= 0xc0 and 0x80 <= trail < 0xc0 and shortcuts.get(lead, trail) is some((first, second)) {
    form = vectors.unless_nothing(first) + vectors.unless_nothing(second)
    code = (Int(lead) - 0xc0) * 0x40 + Int(trail) - 0x80
    0xc2 <= lead < 0xe0
      and (code != 0x307 or first == vectors.nothing)
      and if @entry(code) is some(letter) {
        form == letter_form(letter, own_accents(letter), shortcuts.is_turkish())
          and (letter.base.size == 0) == (lead == accent_lead)
          and if shortcuts.is_turkish() and letter.is_dot() { code == 0x307 }
      } else {
        form == [lead, trail] and lead != accent_lead
      }
  }
}

spec fn Alphabet.agrees_with_all(self, shortcuts: Shortcuts) -> Bool {
  every lead in 0xc0..0x100 {
    every trail in 0x80..0xc0 { @agrees(shortcuts, u8(lead), u8(trail)) }
  }
}

fn passes_check(alphabet: Alphabet, shortcuts: [Shortcuts; 2]) -> Bool {
  claim if result {
    alphabet.is_sound()
      and not shortcuts[0].is_turkish()
      and shortcuts[1].is_turkish()
      and alphabet.agrees_with_all(shortcuts[0])
      and alphabet.agrees_with_all(shortcuts[1])
  }

  alphabet.passes_check()
    and not shortcuts[0].is_turkish()
    and shortcuts[1].is_turkish()
    and alphabet.check_shortcuts(shortcuts[0])
    and alphabet.check_shortcuts(shortcuts[1])
}

fn Alphabet.check_shortcuts(self, shortcuts: Shortcuts) -> Bool {
  claim if result and @is_sound() { @agrees_with_all(shortcuts) }

  every lead in 0xc0..0x100 {
    every trail in 0x80..0xc0 { @check_shortcut(shortcuts, u8(lead), u8(trail)) }
  }
}

fn Alphabet.check_shortcut(self, shortcuts: Shortcuts, lead: u8, trail: u8) -> Bool {
  claim if result and @is_sound() { @agrees(shortcuts, lead, trail) }

  (first, second) = shortcuts.get(lead, trail) else return true
  code = (Int(lead) - 0xc0) * 0x40 + Int(trail) - 0x80
  if lead is not 0xc2..=0xdf or second == vectors.nothing { return false }
  if code == 0x307 and first != vectors.nothing { return false }
  letter = @letter_of(code) else return (first, second) == (lead, trail) and lead != accent_lead
  if shortcuts.is_turkish() and letter.is_dot() and code != 0x307 { return false }
  whole = if shortcuts.is_turkish() { letter.turkish } else { letter.english }
  (low, high) = (u8.wrap(whole.word), u8.wrap(whole.word >> 8))
  prove if whole.size == 1 { bytes_of(whole) == [low] }
  (letter.base.size == 0) == (lead == accent_lead)
    and if first == vectors.nothing {
      (whole.size, low) == (1, second)
    } else {
      (whole.size, low, high) == (2, first, second)
    }
}

fn Alphabet.passes_check(self) -> Bool {
  claim if result { @is_sound() }

  for letter in @letters {
    if not letter.passes_check() or (letter.is_stop() and not @has_other_stops) { return false }
  }

  for code in 0..@positions.size {
    if @letter_of(code) is some(mark) and mark.base.size == 0 {
      if code < 0x80 or not @accent_leads[first_byte(code)] { return false }
      if mark.is_dot() and not @dot_ends[last_byte(code)] { return false }
    }
  }

  @letter_of(Int('I')) is some(i)
    and i.is_dotless_i
    and i.accent_count == 0
    and @letter_of(Int('i'))?.is_small_i() == true
    and @letter_of(0x307) is some(dot)
    and dot.base.size == 0
    and dot.accent_count == 1
    and dot.accents[0] == dot_above
}

fn first_byte(code: Size) -> u8 {
  claim result == lead_of(code)

  (prefix, shift) = if code < 0x800 {
    (0xc0, 6)
  } else if code < 0x1_0000 {
    (0xe0, 12)
  } else {
    (0xf0, 18)
  }

  u8.wrap(prefix + (code >> shift))
}

fn last_byte(code: Size) -> u8 {
  claim result == trail_of(code)

  u8(0x80 + code % 0x40)
}

fn Letter.passes_check(self) -> Bool {
  claim if result { @is_sound() }

  accents = @accents[..@accent_count]
  @base.passes_check()
    and (@base.size > 0 or (@accent_count > 0 and not @is_dotless_i))
    and accents.all(accent => accent.piece.size > 0 and accent.piece.passes_check())
    and (every i in 1..accents.size { accents[i - 1].class <= accents[i].class })
    and @hides_no_stop()
    and @english == @whole(false)
    and @turkish == @whole(true)
}

fn Piece.passes_check(self) -> Bool {
  claim result == is_clean(self)

  words.skip_bytes(@word, @size) == 0
}
