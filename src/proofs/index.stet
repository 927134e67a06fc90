// Why an index's blocks make up its listing.

part of index

// Where a record is: its block's position, and its place in that block, from 0.
spec data Spot { position: Int = 0, i: Int = 0 }

// Each record is in the listing under its order, and each entry of the listing has one record.
spec fn are_linked(stored: [List<Stored>], listing: Listing, spots: [Spot]) -> Bool {
  spots.size == listing.entries.size
    and (every position in 0..stored.size {
      every i in 0..stored[position].size {
        record = stored[position][i]
        listing.at(record.order) == some(record.named)
          and spots[record.order] == Spot { position, i }
      }
    })
    and every order in 0..spots.size {
      spot = spots[order]
      listing.entries[order] is none
        or (0 <= spot.position < stored.size
          and 0 <= spot.i < stored[spot.position].size
          and stored[spot.position][spot.i].order == order)
    }
}

// Returns where the entry with this place in the listing is, as a block's position and a slot.
pub spec fn Index.place_of(self, rank: Int) -> (Int, Int) {
  opaque

  claim if 0 <= rank < @listing.names().size {
    @has_slot(result.0, result.1) and @rank_at(result.0, result.1) == rank
  }

  spot = @spots.get(@listing.order_of(rank, @listing.entries.size)) else Spot {}
  (spot.position, spot.i + 1)
}

pub proof fn Index.is_listed(self, position: Int, slot: Int) {
  require @has_slot(position, slot)
  claim 0 <= @rank_at(position, slot) < @listing.names().size
  claim @listing.names()[@rank_at(position, slot)] == @stored[position][slot - 1].named
  claim @place_of(@rank_at(position, slot)) == (position, slot)

  @listing.has_ranks()
}

// The records of the blocks from `first` on.
proof fn Index.has_records_from(self, arena: Arena, first: Int) {
  spec records = stored_in_all(arena, @blocks[first..], @order_size)

  require @is_in(arena) and 0 <= first <= @blocks.size
  decreases @blocks.size - first

  claim records.size == @stored[first..].sum(block => block.size)
  claim every k in 0..records.size {
    @listing.at(records[k].order) == some(records[k].named)
      and @spots[records[k].order].position >= first
  }

  claim have_own_orders(records)
  claim every order in 0..@spots.size {
    @listing.entries[order] is none
      or @spots[order].position < first
      or any k in 0..records.size { records[k].order == order }
  }

  if first < @blocks.size {
    @has_records_from(arena, first + 1)
    later = stored_in_all(arena, @blocks[first + 1..], @order_size)
    prove records == @stored[first] + later
  }
}

pub proof fn Index.has_its_records(self, arena: Arena) {
  require @is_in(arena)
  claim @listing.is_made_of(@all_stored(arena))

  @has_records_from(arena, 0)
}

// What a rebuild turns an order into.
spec fn new_order(new_orders: [Order], order: Int) -> Int { new_orders.get(order) else order }

// The listing that a rebuild aims for.
spec fn Index.goal(self, new_orders: [Order]) -> Listing {
  if new_orders.is_empty() { @listing } else { listings.without_gaps(@listing.names()) }
}

spec fn Index.are_ranks(self, orders: [Order]) -> Bool {
  orders.is_empty()
    or (orders.size == @next_order
      and every order in 0..orders.size { orders[order] == @listing.rank(order) })
}

spec fn lead_to(goal: Listing, records: [Stored], new_orders: [Order]) -> Bool {
  every k in 0..records.size {
    goal.at(new_order(new_orders, records[k].order)) == some(records[k].named) and every j in 0..k {
      new_order(new_orders, records[j].order) != new_order(new_orders, records[k].order)
    }
  }
}

proof fn Index.has_goal(self, records: [Stored], new_orders: [Order]) {
  require @listing.is_made_of(records) and @are_ranks(new_orders)
  claim @goal(new_orders).names() == @listing.names()
    and lead_to(@goal(new_orders), records, new_orders)

  listings.has_no_gaps(@listing.names(), @listing.names().size)
  @listing.has_ranks()
}

// It has the first `count` of these records, under their new orders, and nothing else.
spec fn Index.is_on_the_way(self, goal: Listing, records: [Stored], new_orders: [Order]) -> Bool {
  @count <= records.size and @listing.is_part_of(goal) and every k in @count..records.size {
    @listing.at(new_order(new_orders, records[k].order)) is none
  }
}
