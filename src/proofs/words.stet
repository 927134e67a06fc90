// How a word is made up of its bytes.

part of words

pub proof fn word_is_unique(word: u64, bytes: [u8], at: Int) {
  require is_loaded(word, bytes, at)
  claim word == word_at(bytes, at)

  bytes_make_a_word(word, word_at(bytes, at))
}

proof fn bytes_make_a_word(a: u64, b: u64) {
  claim if every k in 0..8 { byte_of(a, k) == byte_of(b, k) } { a == b } by bits
}

pub proof fn bytes_are_joined(low: u64, size: Int, high: u64) {
  require 0 <= size < 8 and every k in 0..8 { k < size or byte_of(low, k) == 0 }
  claim every k in 0..8 {
    byte_of(low | (high <<% (8 * size)), k)
      == if k < size { byte_of(low, k) } else { byte_of(high, k - size) }
  } by bits
}
