// Hashes a folded name, either in one vector or piece by piece, with the same result.
//
// The name is cut into vectors of eight words, and the last is filled with zeros. Each word is
// scrambled by its own key, so a vector's words don't wait for each other, and are then added up.

import ./forms { bytes_of, is_clean }
import ./tables { Piece }
import ./vectors { Padded }
import ./words { byte_of, word_at, word_is_unique }

pub type Keys { words: [u64; 8] }

pub fn Keys.new(seed: u64) -> Keys {
  var keys = [u64(0); 8]
  for k in 0..8 { keys[k] = finish(mix(seed, 0x243f_6a88_85a3_08d3), k) }
  Keys { words: keys }
}

// The hash of a folded name, however it's read.
pub spec fn Keys.hash_of(self, form: [u8]) -> u64 {
  opaque

  last = form.size / 8
  finish(@vector_sum(form, last - last % 8, 8), min(form.size, 1 << 56))
}

// The sum after `count` words of the vector that starts with word number `first`.
spec fn Keys.vector_sum(self, form: [u8], first: Int, count: Int) -> u64 {
  opaque

  require count <= 8
  decreases (first, count)

  if count <= 0 {
    return if first < 8 { 0 } else { mix(@vector_sum(form, first - 8, 8), 0) }
  }

  @vector_sum(form, first, count - 1)
    +% scramble(word_at(form, 8 * (first + count - 1)), @words[count - 1])
}

pub inline fn Keys.hash_vector(self, name: Padded) -> u64 {
  spec form = name.bytes()

  claim if name.is_padded() { result == @hash_of(form) }

  var loaded = [u64(0); 8], sum: u64 = 0
  for k in 0..8 {
    invariant if name.is_padded() {
      every i in 0..k { loaded[i] == word_at(form, 8 * i) }
    }

    loaded[k] = name.lanes.load_le64(8 * k)
    proof if name.is_padded() { word_is_unique(loaded[k], form, 8 * k) }
  }

  for k in 0..8 {
    invariant if name.is_padded() { sum == @vector_sum(form, 0, k) }

    sum = sum +% scramble(loaded[k], @words[k])
  }

  finish(sum, name.size)
}

// Packs pieces into whole words, so that the hash doesn't depend on where a name was split.
pub type Hasher {
  sum: u64 = 0,
  word_count: Size = 0,
  pending: u64 = 0,
  pending_size: PendingSize = 0,
  pub readonly form: ProofOnly<List<u8>>,  // All that it's going to be given.
}

type PendingSize = Int where 0 <= it < 8

// How many bytes it has been given.
pub spec fn Hasher.size(self) -> Int { 8 * @word_count + @pending_size }

pub spec fn Hasher.is_on_track(self, keys: Keys) -> Bool {
  @size() <= @form.size < 1 << 56
    and @sum == keys.vector_sum(@form, @word_count - @word_count % 8, @word_count % 8)
    and every k in 0..8 {
      byte_of(@pending, k) == if k < @pending_size { @form[8 * @word_count + k] } else { 0 }
    }
}

pub inline fn Hasher.new(form: ProofOnly<List<u8>>) -> Hasher {
  claim result.form == form and result.size() == 0
  claim every keys: Keys { form.size >= 1 << 56 or result.is_on_track(keys) }

  Hasher { form }
}

pub inline fn Hasher.add(edit self, piece: Piece, keys: Keys) {
  proved require @is_on_track(keys) and is_clean(piece)
  proved require @size() + piece.size <= @form.size
  proved require every k in 0..piece.size { byte_of(piece.word, k) == @form[@size() + k] }
  claim @is_on_track(keys) and @size() == (old self).size() + piece.size and @form == old @form

  proof forms.zeros_are_clean(piece)
  proof words.bytes_are_joined(@pending, @pending_size, piece.word)
  @pending |= piece.word <<% (8 * @pending_size)
  total = @pending_size + piece.size
  if total >= 8 {
    @add_word(@pending, keys)
    @pending = words.skip_bytes(piece.word, 8 - @pending_size)
  }

  @pending_size = total & 7
}

// This may be called only while no piece has left a word unfinished.
pub inline fn Hasher.add_word(edit self, word: u64, keys: Keys) {
  spec count = old @word_count

  proved require @sum == keys.vector_sum(@form, count - count % 8, count % 8)
  proved require words.is_loaded(word, @form, 8 * count)
  claim @sum == keys.vector_sum(@form, @word_count - @word_count % 8, @word_count % 8)
  claim identical(self, Hasher { ..old self, sum: @sum, word_count: @word_count })
  claim @word_count == count + 1

  proof word_is_unique(word, @form, 8 * count)
  proof unfold keys.vector_sum(@form, count - count % 8, count % 8 + 1)
  proof unfold keys.vector_sum(@form, count + 1, 0)
  @sum = @sum +% scramble(word, keys.words[@word_count & 7])
  @word_count += 1
  if @word_count & 7 == 0 { @sum = mix(@sum, 0) }
}

pub inline fn Hasher.finish(self, keys: Keys) -> u64 {
  spec first = @word_count - @word_count % 8

  proved require @is_on_track(keys) and @size() == @form.size
  claim result == keys.hash_of(@form)

  proof word_is_unique(@pending, @form, 8 * @word_count)
  var sum = @sum +% scramble(@pending, keys.words[@word_count & 7])
  for k in (@word_count & 7) + 1..8 {
    invariant sum == keys.vector_sum(@form, first, k)

    proof word_is_unique(0, @form, 8 * (first + k))
    sum = sum +% scramble(0, keys.words[k])
  }

  proof unfold keys.hash_of(@form)
  finish(sum, 8 * @word_count + @pending_size)
}

inline fn scramble(word: u64, key: u64) -> u64 {
  keyed = word ^ key
  (keyed & 0xffff_ffff) *% (keyed >> 32)
}

// The sums of numbered names are evenly spaced, and one round of mixing leaves some of that
// pattern.
inline fn finish(sum: u64, size: Size) -> u64 { mix(mix(sum, u64(size)), 0) }

inline fn mix(state: u64, word: u64) -> u64 {
  odd: u64 = 0x9e37_79b9_7f4a_7c15
  mixed = state ^ word
  (mixed *% odd) ^ mixed.mul_high(odd)
}
