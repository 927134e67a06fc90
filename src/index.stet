// The index of a folder that has outgrown one block. A name's hash chooses the block that holds it,
// as in ext4's hashed directories, so a search reads only that block.
//
// Each record carries its order in the listing. If a block is full, which takes long or colliding
// names, a record goes to the next one that has room.

import ./arena { Arena, Extent, Moves, nowhere }
import ./blocks { Block, Buffer, Order, OrderSize, Record, Records }

// A rebuild aims for these averages in a block, and is due at twice as much. Even then, some block
// has room for the longest name.
const records_per_block = 12
const bytes_per_block = 1000

pub type Index {
  pub readonly blocks: List<Extent>,
  pub readonly order_size: OrderSize,
  pub readonly count: Size = 0,
  size: Size = 0,                        // Of all the records.
  pub readonly next_order: Order = 0,    // Every record's order is less.
  pub readonly longest_probe: Size = 0,  // No record is more blocks than this past its home.
}

pub fn Index.new(count: Size = 0, size: Size = 0) -> Index {
  block_count = max(count / records_per_block, size / bytes_per_block) + 1
  last_order = order_limit(2 * records_per_block * block_count)
  Index {
    blocks: List.filled(block_count, nowhere),
    order_size: last_order.bit_width().ceil_div(8),
  }
}

inline fn order_limit(count: Size) -> Size { 2 * count + 64 }

pub inline fn Index.block(self, arena: Arena, position: Size) -> Block {
  blocks.open(arena, @blocks[position], @order_size)
}

// Returns the position of the block where the search for a hash starts.
pub inline fn Index.home(self, hash: u64) -> Size { Int(hash.mul_high(u64(@blocks.size))) }

pub inline fn Index.after(self, position: Size) -> Size {
  if position + 1 == @blocks.size { 0 } else { position + 1 }
}

pub inline fn Index.add(edit self, edit arena: Arena, hash: u64, record: Record) {
  var position = @home(hash)
  for probe in 0..@blocks.size {
    if blocks.append(edit arena, @blocks[position], @order_size, hash, record) is some(extent) {
      @blocks[position] = extent
      @count += 1
      @size += record.size(@order_size)
      @next_order = max(@next_order, record.order + 1)
      @longest_probe = max(@longest_probe, probe)
      return
    }

    position = @after(position)
  }

  panic("an index is rebuilt long before all of its blocks are full")
}

pub fn Index.remove(edit self, edit arena: Arena, position: Size, slot: Size) {
  @count -= 1
  @size -= @block(arena, position).record(slot).size(@order_size)
  @blocks[position] = blocks.remove(edit arena, @blocks[position], slot)
}

// Whether the blocks are crowded, or over half of the orders belong to records that have gone.
pub inline fn Index.needs_rebuild(self) -> Bool {
  @count > 2 * records_per_block * @blocks.size
    or @size > 2 * bytes_per_block * @blocks.size
    or @next_order > order_limit(@count)
}

// Goes through the records block by block, which isn't the order of the listing.
pub inline fn Index.records(self, arena: Arena) -> Records {
  blocks.records(arena, @blocks, @order_size)
}

// Spreads the records over as many blocks as they now need, and closes the gaps in their orders.
// `hashes` has one for each record, in the order of `records`.
pub fn Index.rebuild(edit self, edit arena: Arena, hashes: [u64]) {
  new_orders = @orders_without_gaps(arena)
  before = replace(edit self, Index(@count, @size))
  var buffer = Buffer()
  for position, extent in before.blocks {
    if before.blocks.get(position + 2) is some(ahead) { blocks.prefetch(arena, ahead) }
    buffer.take_out(edit arena, extent)
    block = buffer.block(before.order_size)
    for slot in 1..=block.count() {
      record = block.record(slot)
      order = new_orders.get(record.order) else record.order
      @add(edit arena, hashes[@count], Record { ..record, order })
    }
  }
}

// Returns what each order should become, or nothing if there are too few gaps to bother.
fn Index.orders_without_gaps(self, arena: Arena) -> List<Order> {
  if @next_order <= @count + @count / 2 { return [] }
  var orders = List<Order>.filled(@next_order, 0), earlier = 0
  for record in @records(arena) { orders[record.order] = 1 }
  for edit order in orders { earlier += replace(edit order, earlier) }
  orders
}

pub fn Index.follow(edit self, moves: Moves) {
  for edit extent in @blocks { extent = moves.follow(extent) }
}
