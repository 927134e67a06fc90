test "every repeated hash is found, in order" (picks: List<u8>, spread: u64) {
  hashes = picks.map(pick => u64(pick % 32) *% spread)
  found = repeats(hashes)
  expect found == Set.of(found).keys().sorted()
  for position, hash in hashes {
    if hashes.count(other => other == hash) > 1 { expect found.has(position) }
  }
}

test "hashes that differ aren't reported, even at the end of the table" {
  expect repeats(List.filled_by(100, n => ~(u64(n) << 20))).is_empty()
}
