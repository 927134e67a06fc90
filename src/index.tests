import ./blocks { Target, max_name_size }

// With so few hashes, at both ends of the table, blocks fill up and probes wrap around.
type Hash = Int where -4 <= it <= 3
type Step = add(Hash, Bool) | add_many(Hash) | remove(u8) | remove_many(u8)

// A record's number says when it was added. The model has each one's number and hash.
type World {
  arena: Arena = Arena(),
  index: Index = Index(),
  model: List<(u64, u64)> = [],
  added: u64 = 0,
}

// Returns the record's block and slot, if it's where a search would look.
fn World.find(self, number: u64, hash: u64) -> (Size, Size)? {
  var position = @index.home(hash)
  for _ in 0..=@index.longest_probe {
    block = @index.block(@arena, position)
    for slot in 1..=block.count() {
      is_candidate = ((block.candidates(hash) >> slot) & 1) == 1
      if block.record(slot).target.number == number and is_candidate { return (position, slot) }
    }

    position = @index.after(position)
  }

  none
}

fn World.rebuild_if_needed(edit self) {
  if not @index.needs_rebuild() { return }
  hash_of = Map.of_pairs(@model)
  hashes = @index.records(@arena).map(record => hash_of[record.target.number])
  @index.rebuild(edit @arena, hashes)
  expect not @index.needs_rebuild()
}

fn World.add(edit self, hash: Hash, name_size: Size) {
  (name, target) = ("n".repeat(name_size), Target { kind: :file, number: @added })
  @index.add(edit @arena, u64.wrap(hash), Record { name, target, order: @index.next_order })
  @model.push((@added, u64.wrap(hash)))
  @added += 1
  @rebuild_if_needed()
}

fn World.remove(edit self, pick: Int) {
  if @model.is_empty() { return }
  (number, hash) = @model.remove(pick % @model.size)
  (position, slot) = @find(number, hash) else panic("a record was lost")
  @index.remove(edit @arena, position, slot)
  @rebuild_if_needed()
}

test "an index agrees with a plain list" (steps: [Step; 12]) {
  var world = World {}
  for step in steps {
    match step {
      :add(hash, is_long) => world.add(hash, if is_long { max_name_size } else { 1 })
      :add_many(hash) => for _ in 0..40 { world.add(hash, 3) }
      :remove(pick) => world.remove(pick)
      :remove_many(pick) => for _ in 0..50 { world.remove(pick) }
    }

    records = world.index.records(world.arena).list().sorted_by(record => record.order)
    expect records.map(record => record.target.number) == world.model.map(entry => entry.0)
    expect records.all(record => record.order < world.index.next_order)
    expect world.index.count == records.size
    expect world.index.size == records.sum(record => record.size(world.index.order_size))
  }

  for (number, hash) in world.model { expect world.find(number, hash) is not none }
}

test "there's always a block with room, even if every name has one hash" {
  var world = World {}
  name_size = each(1, 130, 2040, max_name_size)
  for n in 0..150 {
    world.add(-1, if n % 7 == 6 { max_name_size } else { name_size })
  }

  for (number, hash) in world.model { expect world.find(number, hash) is not none }
}

test "an index made with room doesn't grow" {
  room = each(0..40)
  var world = World { index: Index(room) }
  block_count = world.index.blocks.size
  for _ in 0..room { world.add(3, 20) }
  expect world.index.blocks.size == block_count
}
