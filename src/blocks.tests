import ./vectors

const a_file = Target { kind: :file, number: 7 }

type Kept = (List<u8>, Target, Order)

fn contents(arena: Arena, extent: Extent, order_size: OrderSize) -> List<Kept> {
  records(arena, [extent], order_size).map(r => (r.name.list(), r.target, r.order))
}

test "a record is laid out as documented" {
  var arena = Arena()
  record = Record { name: "İz", target: Target { kind: :folder, number: 0x0102 }, order: 9 }
  extent = try append(edit arena, nowhere, 2, 0xabc_1234, record)
  bytes = arena.bytes[extent.start()..extent.end()]
  expect bytes.size == 64 and bytes[56..] == [0xc4, 0xb0, 'z', 2, 1, 0, 9, 0]
  expect bytes[..8] == [1, 0, 0x34, 0x92, 0, 0, (8 << 3) | 6, 0]
}

test "a number of any size reads back" {
  (kind, bit, less) = (each(Kind.all), each(0..64), each(u64(0), 1))
  target = Target { kind, number: (u64(1) << bit) - less }
  var arena = Arena(), extent = nowhere
  for name in ["a", "b"] {
    extent = try append(edit arena, extent, 0, 0, Record { name, target })
  }

  block = open(arena, extent, 0)
  expect block.record(2).target == target
  expect block.entry_if_named(2, vectors.load("b"))?.1 == target
}

test "a slot has a name only if all of its bytes match, and no more" {
  var arena = Arena()
  extent = try append(edit arena, nowhere, 0, 0, Record { name: "ab", target: a_file })
  block = open(arena, extent, 0)
  expect block.entry_if_named(1, vectors.load("ab"))?.0 == "ab".bytes
  expect block.entry_if_named(1, vectors.load(each("", "a", "aB", "ab\u{7}"))) is none
}

test "a record that doesn't fit is refused" {
  room = each(0..=8)
  (first, second) = ("n".repeat(max_name_size), "m".repeat(8192 - 14 - max_name_size - room))
  var arena = Arena(), extent = nowhere
  for name in [first, second] {
    extent = try append(edit arena, extent, 0, 0, Record { name, target: a_file })
  }

  short = each("a", "ab")
  grown = append(edit arena, extent, 0, 0, Record { name: short, target: a_file })
  expect (grown is not none) == (room >= 5 + short.size)
  names = contents(arena, grown else extent, 0).map(stored => stored.0.utf8_lossy())
  expect names == [first, second, short][..if grown is none { 2 } else { 3 }]
}

test "a block has 63 slots, and each is a candidate for its own tag" {
  var arena = Arena(), extent = nowhere
  record = Record { name: "a", target: a_file }
  for n in 1..=63 {
    extent = try append(edit arena, extent, 0, u64(n), record)
    for hash in 0..=64 {
      expected = if 1 <= hash <= n { u64(1) << hash } else { 0 }
      expect open(arena, extent, 0).candidates(u64(hash)) == expected
      expect open(arena, extent, 0).first_candidate(u64(hash))
        == if expected == 0 { none } else { some(hash) }
    }
  }

  expect append(edit arena, extent, 0, 0, record) is none
  retag(edit arena, extent, [u64(5); 63])
  expect open(arena, extent, 0).candidates(5) == ~u64(1)
}

type NameSize = Int where 1 <= it <= max_name_size
type Step = append(NameSize, u8, Target, Order) | append_short(u8, Target, u8) | remove(u8)

test "a block agrees with a plain list" (steps: List<Step>) {
  var arena = Arena(), extent = nowhere, model = List<Kept>()
  for step in steps {
    added: Kept? = match step {
      :append(size, byte, target, order) => (List.filled(size, byte), target, order)
      :append_short(byte, target, order) => (List.filled(1 + byte % 9, byte), target, Int(order))
      :remove(pick) => {
        if model.size > 0 {
          extent = remove(edit arena, extent, 1 + pick % model.size)
          model.remove(pick % model.size)
        }

        none
      }
    }

    used = 4 + model.sum(((name, target, order)) => Record { name, target, order }.size(7))
    if added is some((name, target, order)) {
      record = Record { name, target, order }
      grown = append(edit arena, extent, 7, u64(name[0]), record)
      expect (grown is none) == (model.size == 63 or used + record.size(7) > 8192)
      extent = grown else continue
      model.push((name, target, order))
    } else {
      // An empty block takes no room, and any other's spare lines are less than a quarter of it.
      spare = extent.size() - used.round_up(line_size)
      expect if model.is_empty() { extent == nowhere } else { 4 * spare < extent.size() }
    }

    expect contents(arena, extent, 7) == model
    for i, stored in model {
      expect ((open(arena, extent, 7).candidates(u64(stored.0[0])) >> (i + 1)) & 1) == 1
    }
  }
}
