// The index of a folder that has outgrown one block. A name's hash chooses the block that holds it,
// as in ext4's hashed directories, so a search reads only that block.
//
// Each record carries its order in the listing. If a block is full, which takes long or colliding
// names, a record goes to the next one that has room.

part proofs/index

import ./arena { Arena, Extent, Moves, are_all_apart, is_apart_from_all, nowhere }
import ./blocks {
  Block, Buffer, Order, OrderSize, Record, Records, Stored, are_hashes_of, is_block_in, stored_in,
  stored_in_all, tag_of,
}
import ./listings { Listing, have_own_orders }
import ./terms { Hashing }

// A rebuild aims for these averages in a block, and is due at twice as much. Even then, some block
// has room for the longest name.
const records_per_block = 12
const bytes_per_block = 1000

pub type Index {
  pub readonly blocks: List<Extent>,
  pub readonly order_size: OrderSize,
  pub readonly count: Size = 0,
  size: Size = 0,  // Of all the records.
  pub readonly next_order: Order = 0,  // Every record's order is less.
  pub readonly longest_probe: Size = 0,  // No record is more blocks than this past its home.
  pub readonly stored: ProofOnly<List<List<Stored>>>,  // The records in each block.
  pub readonly listing: ProofOnly<Listing> = proof_only(Listing {}),
  spots: ProofOnly<List<Spot>> = proof_only([]),  // For each order.
}
  claim @stored.size == @blocks.size > 0
    and @order_size > 0
    and @listing.entries.size == @next_order
  claim are_linked(@stored, @listing, @spots)
  claim @count == @listing.names().size and @count == @stored.sum(block => block.size)

// Whether the arena has its blocks, with the records that they should have.
pub spec fn Index.is_in(self, arena: Arena) -> Bool {
  arena.is_sound() and are_all_apart(@blocks) and every position in 0..@blocks.size {
    is_block_in(arena, @blocks[position])
      and stored_in(arena, @blocks[position], @order_size) == @stored[position]
  }
}

// Whether every record has its name's tag, and is in a block where a search for that will look.
pub spec fn Index.is_placed_by(self, hashing: Hashing) -> Bool {
  every position in 0..@stored.size {
    every i in 0..@stored[position].size {
      hash = hashing.of(@stored[position][i].named.name)
      @stored[position][i].tag == tag_of(hash) and @probe_to(position, hash) <= @longest_probe
    }
  }
}

// How many blocks a search for this hash passes before it gets to this one.
pub spec fn Index.probe_to(self, position: Int, hash: u64) -> Int {
  home = Int(hash.mul_high(u64(@blocks.size)))
  if position >= home { position - home } else { position + @blocks.size - home }
}

pub spec fn Index.has_slot(self, position: Int, slot: Int) -> Bool {
  0 <= position < @stored.size and 1 <= slot <= @stored[position].size
}

// Where a record is in the listing.
pub spec fn Index.rank_at(self, position: Int, slot: Int) -> Int {
  if @has_slot(position, slot) { @listing.rank(@stored[position][slot - 1].order) } else { -1 }
}

pub spec fn Index.all_stored(self, arena: Arena) -> [Stored] {
  stored_in_all(arena, @blocks, @order_size)
}

pub fn Index.new(count: Size = 0, size: Size = 0) -> Index {
  claim result.count == 0 and result.listing == Listing {}
  claim every position in 0..result.blocks.size {
    result.blocks[position] == nowhere and result.stored[position].is_empty()
  }

  block_count = max(count / records_per_block, size / bytes_per_block) + 1
  last_order = order_limit(2 * records_per_block * block_count)
  Index {
    blocks: List.filled(block_count, nowhere),
    order_size: last_order.bit_width().ceil_div(8),
    stored: proof_only(range_list(0, block_count).map(_ => [])),
  }
}

inline fn order_limit(count: Size) -> Size { 2 * count + 64 }

pub inline fn Index.block(self, arena: Arena, position: Size) -> Block {
  blocks.open(arena, @blocks[position], @order_size)
}

// Returns the position of the block where the search for a hash starts.
pub inline fn Index.home(self, hash: u64) -> Size {
  claim result < @blocks.size and result == hash.mul_high(u64(@blocks.size))

  Int(hash.mul_high(u64(@blocks.size)))
}

pub inline fn Index.after(self, position: Size) -> Size {
  if position + 1 == @blocks.size { 0 } else { position + 1 }
}

pub inline fn Index.add(edit self, edit arena: Arena, hash: u64, record: Record) {
  proved require @is_in(arena) and @listing.at(record.order) is none
  claim @is_in(arena) and arena.replaces_all(old arena, old @blocks, @blocks)
  claim @listing == (old @listing).with_entry(record.order, record.named())
    and @count == old @count + 1
  claim every hashing: Hashing {
    if (old self).is_placed_by(hashing) and hash == hashing.of(record.name) {
      @is_placed_by(hashing)
    }
  }

  var position = @home(hash)
  for probe in 0..@blocks.size {
    invariant identical(self, old self) and identical(arena, old arena)
    invariant position < @blocks.size
      and (probe == @blocks.size or @probe_to(position, hash) == probe)

    if blocks.append(edit arena, @blocks[position], @order_size, hash, record) is some(extent) {
      @blocks[position] = extent
      @count += 1
      @size += record.size(@order_size)
      @next_order = max(@next_order, record.order + 1)
      @longest_probe = max(@longest_probe, probe)

      spec added = Stored { named: record.named(), order: record.order, tag: tag_of(hash) }
      spec spot = Spot { position, i: @stored[position].size }
      proof @listing.gains(record.order, record.named())
      @stored = proof_only(@stored.with_item_at(position, @stored[position] + [added]))
      @listing = proof_only(@listing.with_entry(record.order, record.named()))
      @spots = proof_only(
        range_list(0, @next_order)
          .map(o => if o == record.order { spot } else { @spots.get(o) else spot })
      )
      prove are_linked(@stored, @listing, @spots)
      return
    }

    position = @after(position)
  }

  panic("an index is rebuilt long before all of its blocks are full")
}

pub fn Index.remove(edit self, edit arena: Arena, position: Size, slot: Size) {
  spec rank = (old self).rank_at(position, slot)

  proved require @is_in(arena) and @has_slot(position, slot)
  claim @is_in(arena) and arena.replaces_all(old arena, old @blocks, @blocks)
  claim 0 <= rank < old @count and @listing.names() == (old @listing).names().without(rank)
  claim every hashing: Hashing {
    if (old self).is_placed_by(hashing) { @is_placed_by(hashing) }
  }

  @size -= @block(arena, position).record(slot).size(@order_size)
  @blocks[position] = blocks.remove(edit arena, @blocks[position], slot)
  @count -= 1

  spec order = @stored[position][slot - 1].order
  spec left = @stored[position].without(slot - 1)
  prove stored_in(arena, @blocks[position], @order_size) == left
  proof @listing.loses(order)
  @stored = proof_only(@stored.with_item_at(position, left))
  @listing = proof_only(@listing.with_entry(order, none))
  @spots = proof_only(
    @spots.map(spot => if spot.position == position and spot.i >= slot {
      Spot { position, i: spot.i - 1 }
    } else {
      spot
    })
  )
  prove are_linked(@stored, @listing, @spots)
}

// Whether the blocks are crowded, or over half of the orders belong to records that have gone.
pub inline fn Index.needs_rebuild(self) -> Bool {
  @count > 2 * records_per_block * @blocks.size
    or @size > 2 * bytes_per_block * @blocks.size
    or @next_order > order_limit(@count)
}

// Goes through the records block by block, which isn't the order of the listing.
pub inline fn Index.records(self, arena: Arena) -> Records {
  proved require @is_in(arena)
  claim result.is_sound() and result.unread() == @all_stored(arena)

  blocks.records(arena, @blocks, @order_size)
}

// Spreads the records over as many blocks as they now need, and closes the gaps in their orders.
// `hashes` has one for each record, in the order of `records`.
pub fn Index.rebuild(edit self, edit arena: Arena, hashes: [u64]) {
  spec all = (old self).all_stored(old arena)

  proved require @is_in(arena)
  claim @is_in(arena) and arena.replaces_all(old arena, old @blocks, @blocks)
  claim @listing.names() == (old @listing).names()
  claim every hashing: Hashing {
    if are_hashes_of(hashes, all, hashing) { @is_placed_by(hashing) }
  }

  new_orders = @orders_without_gaps(arena)
  spec goal = @goal(new_orders)
  proof @has_its_records(arena)
  proof @has_goal(all, new_orders)
  proof blocks.nowhere_is_empty(arena)
  before = replace(edit self, Index(@count, @size))
  var buffer = Buffer()
  for position, extent in before.blocks {
    invariant @is_in(arena) and arena.replaces_all(old arena, before.blocks[..position], @blocks)

    // The records that have been added are under their new orders, and the others' are free.
    invariant @is_on_the_way(goal, all, new_orders)
    invariant all[@count..]
      == stored_in_all(old arena, before.blocks[position..], before.order_size)
    invariant every hashing: Hashing {
      if are_hashes_of(hashes, all, hashing) { @is_placed_by(hashing) }
    }

    if before.blocks.get(position + 2) is some(ahead) { blocks.prefetch(arena, ahead) }
    prove arena.holds(extent)
      and arena.contents(extent) == (old arena).contents(extent)
      and is_apart_from_all(extent, @blocks)
    buffer.take_out(edit arena, extent)
    block = buffer.block(before.order_size)
    spec first = @count
    prove all[first..]
      == block.stored() + stored_in_all(old arena, before.blocks[position + 1..], before.order_size)
    for slot in 1..block.count() + 1 {
      invariant @is_in(arena)
        and arena.replaces_all(old arena, before.blocks[..position + 1], @blocks)
      invariant @is_on_the_way(goal, all, new_orders) and @count == first + slot - 1

      record = block.record(slot)
      prove record.is_read_from(all[@count])
      order = new_orders.get(record.order) else record.order
      @add(edit arena, hashes[@count], Record { ..record, order })
    }
  }

  proof @listing.is_complete(goal)
}

// Returns what each order should become, or nothing if there are too few gaps to bother.
fn Index.orders_without_gaps(self, arena: Arena) -> List<Order> {
  proved require @is_in(arena)
  claim @are_ranks(result)

  if @next_order <= @count + @count / 2 { return [] }
  var orders = List<Order>.filled(@next_order, 0), earlier = 0
  spec all = @all_stored(arena)
  spec var done = 0
  proof @has_its_records(arena)
  for record in @records(arena) {
    invariant _rest.is_sound() and 0 <= done <= all.size and _rest.unread() == all[done..]
    invariant orders.size == @next_order and every k in 0..done { orders[all[k].order] == 1 }
    invariant every order in 0..orders.size { orders[order] <= Int(@listing.at(order) is not none) }

    orders[record.order] = 1
    spec done += 1
  }

  for order in 0..orders.size {
    invariant orders.size == @next_order and earlier == @listing.rank(order)

    // An order that's done has its rank, and a later one still says whether it has a record.
    invariant every o in 0..orders.size {
      orders[o] == if o < order { @listing.rank(o) } else { Int(@listing.at(o) is not none) }
    }

    earlier += replace(edit orders[order], earlier)
  }

  orders
}

pub fn Index.follow(edit self, moves: Moves) {
  claim @follows(old self, moves)

  for edit extent in @blocks { extent = moves.follow(extent) }
}

pub spec fn Index.follows(self, before: Index, moves: Moves) -> Bool {
  identical(self, Index { ..before, blocks: @blocks })
    and @blocks.size == before.blocks.size
    and every position in 0..@blocks.size {
      @blocks[position] == moves.place_of(before.blocks[position])
    }
}
