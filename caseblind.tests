// No claim can see the seed, since it changes no answer.
test "a seed separates names that were chosen to share a hash" {
  (first, second) = ("(b]q54t[", "6ti~+c&^")  // The pair was made for the seed 0.
  seed: u64 = each(0, 1, 1 << 63)
  matcher = Volume(:turkish, seed: seed).folders.matcher
  expect (matcher.hash(first, :turkish) == matcher.hash(second, :turkish)) == (seed == 0)
}

test "a removed folder's name isn't kept" {
  var volume = Volume(:turkish, seed: 0)
  position = volume.folder(volume.make_folder(volume.root, "Eski"))
  _ = volume.remove(volume.root, "Eski")
  expect volume.ancestry.path(position).is_empty()
}
