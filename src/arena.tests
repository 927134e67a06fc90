type Lines = Int where 1 <= it <= max_lines
type Step = allocate(Lines, u8) | allocate_few(Bool, u8) | release(u8) | pack

type World { arena: Arena = Arena(), held: List<(Extent, u8)> = [] }

fn World.allocate(edit self, lines: Lines, byte: u8) {
  extent = @arena.allocate(lines)
  expect extent.size() == lines * line_size
  @arena.bytes[extent.start()..extent.end()].fill(byte)
  @held.push((extent, byte))
}

test "every extent keeps its bytes, and no line is lost" (steps: List<Step>) {
  var world = World {}
  for step in steps {
    match step {
      :allocate(lines, byte) => world.allocate(lines, byte)
      :allocate_few(is_two, byte) => world.allocate(1 + Int(is_two), byte)
      :release(pick) => if world.held.size > 0 {
        world.arena.release(world.held.remove(pick % world.held.size).0)
      }
      :pack => {
        moves = world.arena.pack()
        world.held = world.held.map(((extent, byte)) => (moves.follow(extent), byte))
        expect world.arena.free_size == 0 and moves.follow(nowhere) == nowhere
      }
    }

    bytes = world.arena.bytes[..]
    for (extent, byte) in world.held {
      expect bytes[extent.start()..extent.end()] == List.filled(extent.size(), byte)
      expect extent.end() + margin <= bytes.size
    }

    used = world.held.sum(((extent, _)) => extent.size())
    expect bytes.size == line_size + used + world.arena.free_size + margin
    expect bytes[..line_size].all(byte => byte == 0)
  }
}

test "a released extent is used again" {
  var arena = Arena()
  first = arena.allocate(3)
  _ = arena.allocate(3)
  arena.release(first)
  arena.release(nowhere)
  expect arena.allocate(2) != first and arena.allocate(3) == first
}

test "packing keeps the memory, until it's given back" {
  var arena = Arena()
  extents = List.filled_by(10, _ => arena.allocate(max_lines))
  full = arena.held_size()
  for extent in extents[1..] { arena.release(extent) }
  _ = arena.pack()
  expect arena.held_size() == full
  arena.give_back()
  expect arena.held_size() == full - 9 * max_lines * line_size
  expect arena.upkeep_due(owners: 1) == :nothing
}

test "memory goes back once an eighth is out of use, unless there are many owners to visit" {
  var arena = Arena()
  extents = List.filled_by(80, _ => arena.allocate(max_lines))
  for extent in extents[..10] { arena.release(extent) }
  expect arena.upkeep_due(owners: 80) == :nothing
  arena.release(extents[10])
  expect arena.upkeep_due(owners: 80) == :pack_and_give_back
  expect arena.upkeep_due(owners: 10_000) == :nothing
}

test "the gaps that growth leaves are packed, and given back if they're most of the arena" {
  (lines, expected) = each((2, Upkeep.pack), (4, Upkeep.pack_and_give_back))
  var arena = Arena(), extents = [nowhere; 200]
  for size in 1..=lines {
    for edit extent in extents { arena.release(replace(edit extent, arena.allocate(size))) }
  }

  expect arena.upkeep_due(owners: 200) == expected
}
