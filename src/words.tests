test "a load near the end is padded with zeros" (bytes: List<u8>) {
  for at in 0..bytes.size { expect load(bytes, at) == bytes[at..].load_le64_padded() }
}

test "only capitals are lowered" {
  word = load("@AIZ[`z\0", 0)
  expect lower(word, false) == load("@aiz[`z\0", 0)
  expect lower(word, true) == load("@aIz[`z\0", 0)
}

test "a word splits where its plain letters end" {
  word = load("Okulöncesi", 0)
  expect plain_count(word) == 4 and not is_plain(word)
  expect first_bytes(word, 4) == load("Okul", 0) and skip_bytes(word, 4) == load("önc", 0)
  expect first_bytes(word, 8) == word and skip_bytes(word, 8) == 0
}

test "the equal plain bytes end at the first that differs, or isn't ASCII" {
  (left, right, is_equal) =
    each(("Z", "z", true), ("I", "i", false), ("@", "`", false), ("ş", "ş", false))
  for before in 0..18 {
    (a, b) = ("a".repeat(before) + left + "B", "A".repeat(before) + right + "b\0")
    expect equal_plain_count(a, b, true) == if is_equal { a.size } else { before }
  }
}

test "an I is lowered if no stop follows it, whatever bytes are near" (word: u64) {
  alike: [u8] = ['I', 'I', '.', 'H', '/', 0, 0xc9, 0xae]
  bytes = word.le_bytes().map(byte => alike[byte % 8])
  expected =
    List.filled_by(8, k => if bytes[k] == 'I' and not bytes[k..].has('.') { 'i' } else { bytes[k] })
  expect lower_i_after_last_stop(load(bytes, 0)) == load(expected, 0)
}
