// Simulated directory blocks, which hold each name as it was typed.
//
// A block is 4,096 bytes of records, and then zeros. No record crosses the end of a block.
//
//   bytes 0..2    the name's size, little-endian, which is never 0
//   byte  2       the kind: 0 once it's removed, 1 for a file and 2 for a folder
//   bytes 3..11   the number of the file or folder, little-endian
//   bytes 11..    the name
//
// Records are only added at the end, so they lie in the order that they were added. A record's
// address is its offset from the start of the first block.

pub const block_size = 4096

const kind_at = 2
const number_at = 3
const header_size = 11
const removed: u8 = 0

pub const max_name_size = block_size - header_size

pub type Kind = file | folder

// What a name stands for.
pub data Target { kind: Kind, number: u64 }

pub type Blocks {
  bytes: List<u8> = [],
  end: Size = 0,  // Where the last record ends.
  live_size: Size = 0,
  removed_size: Size = 0,
}
  claim @end <= @bytes.size

pub fn Blocks.new() -> Blocks { Blocks {} }

pub fn Blocks.block_count(self) -> Size { @bytes.size / block_size }

// Writes a record, and returns its address.
pub fn Blocks.append(edit self, name: [u8], target: Target) -> Size {
  require 1 <= name.size <= max_name_size

  claim @name(result) == name and @target(result) == target
  claim result >= old @end and @bytes[..old @end] == (old @bytes)[..old @end]

  size = header_size + name.size
  if @end + size > @bytes.size {
    @end = @bytes.size
    @bytes.grow_by(block_size, 0)
  }

  address = @end
  @bytes.store_le16(address, u16(name.size))
  @bytes[address + kind_at] = if target.kind is :file { 1 } else { 2 }
  @bytes.store_le64(address + number_at, target.number)
  @bytes[address + header_size..address + size].copy_from(name)
  @end += size
  @live_size += size
  address
}

pub inline fn Blocks.name(self, address: Size) -> [u8] {
  @bytes[address + header_size..address + @record_size(address)]
}

pub inline fn Blocks.target(self, address: Size) -> Target {
  kind: Kind = if @bytes[address + kind_at] == 1 { :file } else { :folder }
  Target { kind, number: @bytes.load_le64(address + number_at) }
}

// Marks a record as removed. Its space comes back when the blocks are packed.
pub fn Blocks.remove(edit self, address: Size) {
  size = @record_size(address)
  @bytes[address + kind_at] = removed
  @live_size -= size
  @removed_size += size
}

// Whether packing would free enough to pay for the work, which is in proportion to what's live.
pub fn Blocks.is_sparse(self) -> Bool { @removed_size > @live_size + block_size }

// Returns a copy without the removed records. The rest keep their order, but not their addresses.
pub fn Blocks.packed(self) -> Blocks {
  var packed = Blocks {}
  for address in @addresses() { _ = packed.append(@name(address), @target(address)) }
  packed
}

inline fn Blocks.record_size(self, address: Size) -> Size {
  header_size + Int(@bytes.load_le16(address))
}

// Goes through the records that haven't been removed, oldest first.
pub fn Blocks.addresses(self) -> Addresses { Addresses { bytes: @bytes[..@end], at: 0 } }

pub type Addresses { bytes: [u8], at: Size }

pub Addresses is Iterator {
  fn next(edit self) -> Size? {
    while @at < @bytes.size {
      address = @at
      room = block_size - address % block_size
      name_size = if room > header_size { Int(@bytes.load_le16(address)) } else { 0 }
      if name_size == 0 {
        @at += room
      } else {
        @at += header_size + name_size
        if @bytes[address + kind_at] != removed { return address }
      }
    }

    none
  }
}
