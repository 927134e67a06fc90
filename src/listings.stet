// Says how a folder's records make up its listing, for the claims. None of this is built.

part proofs/listings

import ./blocks { Stored }
import ./terms { Named }

// What has each order in a folder. An order whose record has gone has none.
pub spec data Listing { entries: List<Named?> = [] }

pub spec fn Listing.at(self, order: Int) -> Named? {
  if 0 <= order < @entries.size { @entries[order] } else { none }
}

// The listing that a user sees, without the gaps.
pub spec fn Listing.names(self) -> [Named] { @names_before(@entries.size) }

pub spec fn Listing.names_before(self, order: Int) -> [Named] {
  decreases order

  if order <= 0 { return [] }
  earlier = @names_before(order - 1)
  if @at(order - 1) is some(named) { earlier + [named] } else { earlier }
}

// Where an order's entry is in `names`.
pub spec fn Listing.rank(self, order: Int) -> Int { @names_before(order).size }

pub spec fn Listing.with_entry(self, order: Int, named: Named?) -> Listing {
  opaque

  require order >= 0
  claim result.entries.size == max(@entries.size, order + 1)
  claim every o in 0..result.entries.size {
    result.entries[o] == if o == order { named } else { @at(o) }
  }

  Listing {
    entries: range_list(0, max(@entries.size, order + 1))
      .map(o => if o == order { named } else { @at(o) }),
  }
}

pub spec fn without_gaps(names: [Named]) -> Listing {
  opaque

  claim result.entries.size == names.size
  claim every o in 0..names.size { result.entries[o] == some(names[o]) }

  Listing { entries: names.map(named => some(named)) }
}

// Whether these records are the listing's entries, each once, in any order.
pub spec fn Listing.is_made_of(self, records: [Stored]) -> Bool {
  records.size == @names().size
    and (every i in 0..records.size { @at(records[i].order) == some(records[i].named) })
    and have_own_orders(records)
    and every order in 0..@entries.size {
      @entries[order] is none or any i in 0..records.size { records[i].order == order }
    }
}

pub spec fn have_own_orders(records: [Stored]) -> Bool {
  every i in 0..records.size {
    every j in 0..records.size { i == j or records[i].order != records[j].order }
  }
}

pub spec fn Listing.is_part_of(self, whole: Listing) -> Bool {
  every order in 0..@entries.size {
    @entries[order] is none or @entries[order] == whole.at(order)
  }
}
