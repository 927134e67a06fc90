// With so few hashes, at both ends of the table, runs of slots collide and wrap around.
type Hash = Int where -4 <= it <= 3
type Step = add(Hash) | remove(u8)

test "an index agrees with a plain list" (steps: List<Step>) {
  var index = Index(), model = List<(u64, Size)>(), gone = List<(u64, Size)>()
  for address, step in steps {
    match step {
      :add(hash) => {
        index.add(u64.wrap(hash), address)
        model.push((u64.wrap(hash), address))
      }
      :remove(pick) => if model.size > 0 {
        (hash, removed) = model.remove(pick % model.size)
        index.remove(hash, removed)
        gone.push((hash, removed))
      }
    }

    expect index.size == model.size
    for (hash, wanted) in model { expect index.find(hash, at => at == wanted) == wanted }
    for (hash, wanted) in gone { expect index.find(hash, at => at == wanted) is none }
  }
}

test "an index made with room doesn't grow" {
  room = each(0..20)
  var index = Index(room)
  slot_count = index.slots.size
  for address in 0..room { index.add(7, address) }
  expect index.slots.size == slot_count
}
