// Hashes a folded name, either in one row or piece by piece, with the same result.
//
// The name is cut into rows of eight words, and the last row is filled with zeros. Each word is
// scrambled by its own key, so a row's words don't wait for each other, and are then added up.

import ./rows { Padded }
import ./tables { Piece }
import ./words

pub type Keys { words: [u64; 8] }

pub fn Keys.new(seed: u64) -> Keys {
  var words = [u64(0); 8]
  for k in 0..8 { words[k] = finish(mix(seed, 0x243f_6a88_85a3_08d3), k) }
  Keys { words }
}

pub inline fn Keys.hash_row(self, name: Padded) -> u64 {
  var words = [u64(0); 8], sum: u64 = 0
  for k in 0..8 { words[k] = name.row.load_le64(8 * k) }
  for k in 0..8 { sum = sum +% scramble(words[k], @words[k]) }
  finish(sum, name.size)
}

// Packs pieces into whole words, so that the hash doesn't depend on where a name was split.
pub type Hasher {
  sum: u64 = 0,
  word_count: Size = 0,
  pending: u64 = 0,
  pending_size: PendingSize = 0,
}

type PendingSize = Int where 0 <= it < 8

pub inline fn Hasher.new() -> Hasher { Hasher {} }

pub inline fn Hasher.add(edit self, piece: Piece, keys: Keys) {
  @pending |= piece.word <<% (8 * @pending_size)
  total = @pending_size + piece.size
  if total >= 8 {
    @add_word(@pending, keys)
    @pending = words.skip_bytes(piece.word, 8 - @pending_size)
  }

  @pending_size = total & 7
}

// This may be called only while no piece has left a word unfinished.
pub inline fn Hasher.add_word(edit self, word: u64, keys: Keys) {
  @sum = @sum +% scramble(word, keys.words[@word_count & 7])
  @word_count += 1
  if @word_count & 7 == 0 { @sum = mix(@sum, 0) }
}

pub inline fn Hasher.finish(self, keys: Keys) -> u64 {
  var sum = @sum +% scramble(@pending, keys.words[@word_count & 7])
  for k in (@word_count & 7) + 1..8 { sum = sum +% scramble(0, keys.words[k]) }
  finish(sum, 8 * @word_count + @pending_size)
}

inline fn scramble(word: u64, key: u64) -> u64 {
  keyed = word ^ key
  (keyed & 0xffff_ffff) *% (keyed >> 32)
}

// The sums of numbered names are evenly spaced, and one round of mixing leaves some of that
// pattern.
inline fn finish(sum: u64, size: Size) -> u64 { mix(mix(sum, u64(size)), 0) }

inline fn mix(state: u64, word: u64) -> u64 {
  odd: u64 = 0x9e37_79b9_7f4a_7c15
  mixed = state ^ word
  (mixed *% odd) ^ mixed.mul_high(odd)
}
