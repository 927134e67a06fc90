const a_file = Target { kind: :file, number: 7 }

type Stored = (List<u8>, Target, Order)

fn contents(arena: Arena, extent: Extent) -> List<Stored> {
  records(arena, [extent]).map(record => (record.name.list(), record.target, record.order))
}

test "a record is laid out as documented" {
  var arena = Arena()
  record = Record { name: "İz", target: Target { kind: :folder, number: 0x0102 }, order: 9 }
  extent = try append(edit arena, nowhere, 0xabc_def, record)
  bytes = arena.bytes[extent.start()..extent.end()]
  expect bytes.size == 64 and bytes[58..] == [0xc4, 0xb0, 'z', 2, 1, 9]
  expect bytes.load_le32(0) == 1 << 20
  expect bytes.load_le32(4) == (6 | (1 << 13) | (1 << 16) | (1 << 19) | (0xdef << 20))
}

test "a record that doesn't fit is refused" {
  room = each(0..=8)
  (first, second) = ("n".repeat(max_name_size), "m".repeat(8192 - 14 - max_name_size - room))
  var arena = Arena(), extent = nowhere
  for name in [first, second] {
    extent = try append(edit arena, extent, 0, Record { name, target: a_file })
  }

  short = each("a", "ab")
  grown = append(edit arena, extent, 0, Record { name: short, target: a_file })
  expect (grown is not none) == (room >= 5 + short.size)
  names = contents(arena, grown else extent).map(stored => stored.0.utf8_lossy())
  expect names == [first, second, short][..if grown is none { 2 } else { 3 }]
}

test "a block has 63 slots, and each is a candidate for its own tag" {
  var arena = Arena(), extent = nowhere
  record = Record { name: "a", target: a_file }
  for n in 1..=63 {
    extent = try append(edit arena, extent, u64(n), record)
    for hash in 0..=64 {
      expected = if 1 <= hash <= n { u64(1) << hash } else { 0 }
      expect open(arena, extent).candidates(u64(hash)) == expected
    }
  }

  expect append(edit arena, extent, 0, record) is none
  retag(edit arena, extent, [u64(5); 63])
  expect open(arena, extent).candidates(5) == ~u64(1)
}

type NameSize = Int where 1 <= it <= max_name_size
type Step = append(NameSize, u8, Target, Order) | append_short(u8, Target, u8) | remove(u8)

test "a block agrees with a plain list" (steps: List<Step>) {
  var arena = Arena(), extent = nowhere, model = List<Stored>()
  for step in steps {
    added: Stored? = match step {
      :append(size, byte, target, order) => (List.filled(size, byte), target, order)
      :append_short(byte, target, order) => (List.filled(1 + byte % 9, byte), target, Int(order))
      :remove(pick) => {
        if model.size > 0 {
          extent = remove(edit arena, extent, 1 + pick % model.size)
          model.remove(pick % model.size)
        }

        none
      }
    }

    used = 4 + model.sum(((name, target, order)) => Record { name, target, order }.size())
    if added is some((name, target, order)) {
      record = Record { name, target, order }
      grown = append(edit arena, extent, u64(name[0]), record)
      expect (grown is none) == (model.size == 63 or used + record.size() > 8192)
      extent = grown else continue
      model.push((name, target, order))
    } else {
      expect extent.size() <= 2 * (used + line_size)
    }

    expect contents(arena, extent) == model
    for i, stored in model {
      expect ((open(arena, extent).candidates(u64(stored.0[0])) >> (i + 1)) & 1) == 1
    }
  }
}
