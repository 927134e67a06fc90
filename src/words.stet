// Reads and lowers plain (ASCII) letters eight at a time. A word holds its first byte lowest.

part proofs/words

must not panic

pub type ByteCount = Int where 0 <= it <= 8

const ones: u64 = 0x0101_0101_0101_0101
const high_bits: u64 = 0x8080_8080_8080_8080

// Returns the eight bytes from `at` on, with zeros for those past the end.
pub inline fn load(bytes: [u8], at: Size) -> u64 {
  require at < bytes.size

  claim is_loaded(result, bytes, at)

  if at + 8 <= bytes.size { return bytes.load_le64(at) }
  if bytes.size < 8 { return bytes[at..].load_le64_padded() }
  bytes.load_le64(bytes.size - 8) >> (8 * (at + 8 - bytes.size))
}

pub inline fn is_plain(word: u64) -> Bool {
  claim result == every k in 0..8 { byte_of(word, k) < 0x80 }

  (word & high_bits) == 0
}

// Counts the ASCII bytes at the start of a word.
pub inline fn plain_count(word: u64) -> ByteCount {
  claim every k in 0..8 {
    if k < result { byte_of(word, k) < 0x80 }
  }

  claim result == 8 or byte_of(word, result) >= 0x80

  (word & high_bits).trailing_zeros() / 8
}

// Keeps the first `count` bytes, and clears the rest.
pub inline fn first_bytes(word: u64, count: ByteCount) -> u64 {
  claim every k in 0..8 {
    byte_of(result, k) == if k < count { byte_of(word, k) } else { 0 }
  }

  if count == 8 { word } else { word & ((u64(1) << (8 * count)) - 1) }
}

// Drops the first `count` bytes, and moves the rest down.
pub inline fn skip_bytes(word: u64, count: ByteCount) -> u64 {
  claim every k in 0..8 {
    byte_of(result, k) == if k + count < 8 { byte_of(word, k + count) } else { 0 }
  }

  if count == 8 { 0 } else { word >> (8 * count) }
}

// Lowers A to Z in a word of ASCII. With `keeps_i`, it leaves I alone.
pub inline fn lower(word: u64, keeps_i: Bool) -> u64 {
  claim if is_plain(word) {
    every k in 0..8 { byte_of(result, k) == lowered(byte_of(word, k), keeps_i) }
  }

  // Each sum sets a byte's high bit if the byte passes a test, and none carries into the next.
  from_a = word +% (ones * (0x80 - 0x41))
  past_z = word +% (ones * (0x7f - 0x5a))
  kept: u64 = if keeps_i { ones * 0x49 } else { 0 }
  not_kept = (word ^ kept) +% (ones * 0x7f)
  word | ((from_a & ~past_z & not_kept & high_bits) >> 2)
}

// Lowers each I that has no "." after it.
pub inline fn lower_i_after_last_stop(word: u64) -> u64 {
  claim every k in 0..8 {
    is_after = every j in 0..8 { j < k or byte_of(word, j) != '.' }
    byte_of(result, k) == if byte_of(word, k) == 'I' and is_after { 'i' } else { byte_of(word, k) }
  } by bits

  capitals = bytes_equal_to(word, 'I')
  if capitals == 0 { return word }
  word | ((capitals & ~up_to_last(bytes_equal_to(word, '.'))) >> 2)
}

// Sets the high bit of each byte that has this value, and no other bit.
pub inline fn bytes_equal_to(word: u64, byte: u8) -> u64 {
  differences = word ^ (ones * u64(byte))
  ~(((differences & ~high_bits) + ~high_bits) | differences) & high_bits
}

// Copies each byte's bits into all the bytes before it.
inline fn up_to_last(marks: u64) -> u64 {
  by_two = marks | (marks >> 8)
  by_four = by_two | (by_two >> 16)
  by_four | (by_four >> 32)
}

// Counts the bytes at the start of two names that are ASCII, and equal once they're lowered.
pub inline fn equal_plain_count(a: [u8], b: [u8], keeps_i: Bool) -> Size {
  claim result <= a.size and result <= b.size
  claim every i in 0..result { is_plain_match(a[i], b[i], keeps_i) }
  claim result == min(a.size, b.size) or not is_plain_match(a[result], b[result], keeps_i)

  size = min(a.size, b.size)
  var at: Size = 0
  while at < size {
    invariant every i in 0..min(at, size) { is_plain_match(a[i], b[i], keeps_i) }

    differences = mismatches(load(a[..size], at), load(b[..size], at), keeps_i)
    if differences != 0 { return min(at + differences.trailing_zeros() / 8, size) }
    at += 8
  }

  size
}

// Returns a word whose first byte that isn't zero is where two words stop being equal plain
// letters.
inline fn mismatches(x: u64, y: u64, keeps_i: Bool) -> u64 {
  claim every k in 0..8 {
    if k <= result.trailing_zeros() / 8 {
      is_plain_match(byte_of(x, k), byte_of(y, k), keeps_i) == (k < result.trailing_zeros() / 8)
    }
  }

  // A byte that isn't ASCII can only spoil the lowering of later ones.
  ((x | y) & high_bits) | (lower(x, keeps_i) ^ lower(y, keeps_i))
}

pub spec fn is_loaded(word: u64, bytes: [u8], at: Int) -> Bool {
  every k in 0..8 { byte_of(word, k) == (bytes.get(at + k) else 0) }
}

pub spec fn is_plain_match(x: u8, y: u8, keeps_i: Bool) -> Bool {
  x < 0x80 and y < 0x80 and lowered(x, keeps_i) == lowered(y, keeps_i)
}

pub spec fn byte_of(word: u64, k: Int) -> u8 { u8.wrap(word >> (8 * k)) }

pub spec fn lowered(byte: u8, keeps_i: Bool) -> u8 {
  if 'A' <= byte <= 'Z' and not (keeps_i and byte == 'I') { byte + 32 } else { byte }
}

// The eight bytes from `at` on, with zeros for those past the end.
pub spec fn word_at(bytes: [u8], at: Int) -> u64 {
  opaque

  claim is_loaded(result, bytes, at)

  b = range_list(0, 8).map(k => u64(bytes.get(at + k) else 0))
  b[0]
    | (b[1] << 8)
    | (b[2] << 16)
    | (b[3] << 24)
    | (b[4] << 32)
    | (b[5] << 40)
    | (b[6] << 48)
    | (b[7] << 56)
}
