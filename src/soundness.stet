// What the proofs about folding need to know of the tables, and the check that each set has to
// pass.

part of tables

spec fn Alphabet.is_sound(self) -> Bool {
  (every letter in @letters { letter.is_sound() })
    and (every code in 0..@positions.size { @announces(code) })
    and @entry(Int('I')) is some(i)
    and i.is_dotless_i
    and i.accent_count == 0
}

// If this character is a combining accent, its first byte says so.
spec fn Alphabet.announces(self, code: Int) -> Bool {
  if @entry(code) is some(mark) and mark.base.size == 0 {
    code >= 0x80 and @accent_leads[lead_of(code)]
  }
}

// The first byte of a character's UTF-8, unless it's ASCII.
internal spec fn lead_of(code: Int) -> u8 {
  u8.wrap(
    if code < 0x800 {
      0xc0 + code / 0x40
    } else if code < 0x1_0000 {
      0xe0 + code / 0x1000
    } else {
      0xf0 + code / 0x4_0000
    }
  )
}

internal spec fn Letter.is_sound(self) -> Bool {
  @has_sound_parts() and @is_whole(@english, false) and @is_whole(@turkish, true)
}

internal spec fn Letter.has_sound_parts(self) -> Bool {
  is_clean(@base)
    and forms.is_sorted(own_accents(self))
    and every accent in own_accents(self) { accent.piece.size > 0 and is_clean(accent.piece) }
}

internal spec fn Letter.is_whole(self, piece: Piece, is_turkish: Bool) -> Bool {
  piece.size == 0
    or (is_clean(piece) and bytes_of(piece) == letter_form(self, own_accents(self), is_turkish))
}

fn Alphabet.passes_check(self) -> Bool {
  claim if result { @is_sound() }

  for at, letter in @letters {
    invariant every i in 0..at { @letters[i].is_sound() }

    if not letter.passes_check() { return false }
  }

  for code in 0..@positions.size {
    invariant every earlier in 0..code { @announces(earlier) }

    if @letter_of(code)?.base.size == 0 {
      if code < 0x80 or not @accent_leads[first_byte(code)] { return false }
    }
  }

  @letter_of(Int('I')) is some(i) and i.is_dotless_i and i.accent_count == 0
}

fn first_byte(code: Size) -> u8 {
  claim result == lead_of(code)

  (prefix, shift) = if code < 0x800 {
    (0xc0, 6)
  } else if code < 0x1_0000 {
    (0xe0, 12)
  } else {
    (0xf0, 18)
  }

  u8.wrap(prefix + (code >> shift))
}

fn Letter.passes_check(self) -> Bool {
  claim if result { @is_sound() }

  accents = @accents[..@accent_count]
  @base.passes_check()
    and accents.all(accent => accent.piece.size > 0 and accent.piece.passes_check())
    and (every i in 1..accents.size { accents[i - 1].class <= accents[i].class })
    and @english == @whole(false)
    and @turkish == @whole(true)
}

fn Piece.passes_check(self) -> Bool {
  claim result == is_clean(self)

  words.skip_bytes(@word, @size) == 0
}
