const a_file = Target { kind: :file, number: 7 }

fn Blocks.records(self) -> List<(List<u8>, Target)> {
  @addresses().map(address => (@name(address).list(), @target(address)))
}

test "a record is laid out as documented" {
  var blocks = Blocks {}
  _ = blocks.append("İz", Target { kind: :folder, number: 0x0102 })
  expect blocks.bytes[..16] == [3, 0, 2, 2, 1, 0, 0, 0, 0, 0, 0, 0xc4, 0xb0, 'z', 0, 0]
  expect blocks.bytes.size == block_size
}

test "a record that doesn't fit starts a new block" {
  room = each(0..=14)
  long = "n".repeat(max_name_size - room)
  var blocks = Blocks {}
  _ = blocks.append(long, a_file)
  short = each("a", "ab")
  address = blocks.append(short, a_file)
  expect address == if room >= 11 + short.size { block_size - room } else { block_size }
  expect blocks.addresses().list() == [0, address]
  expect blocks.name(0) == long.bytes and blocks.name(address) == short.bytes
}

type NameSize = Int where 1 <= it <= max_name_size
type Step = append(NameSize, u8, Target) | remove(u8) | pack

test "the blocks agree with a plain list" (steps: List<Step>) {
  var blocks = Blocks {}, model = List<(List<u8>, Target)>()
  for step in steps {
    match step {
      :append(size, byte, target) => {
        name = List.filled(size, byte)
        _ = blocks.append(name, target)
        model.push((name, target))
      }
      :remove(pick) => if model.size > 0 {
        blocks.remove(try blocks.addresses().get(pick % model.size))
        model.remove(pick % model.size)
      }
      :pack => blocks = blocks.packed()
    }

    expect blocks.records() == model
    expect blocks.live_size == model.sum(((name, _)) => name.size + 11)
    expect blocks.addresses().all(at => at % block_size + blocks.record_size(at) <= block_size)
  }
}
