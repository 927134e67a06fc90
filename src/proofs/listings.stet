// How a listing's names and ranks change as its entries come and go.

part of listings

pub proof fn Listing.grows_by_order(self, order: Int, later: Int) {
  require order <= later
  decreases later - order
  claim @rank(order) <= @rank(later)
    and @names_before(later)[..@rank(order)] == @names_before(order)
  claim if order >= @entries.size { @names_before(later) == @names_before(order) }

  if order < later { @grows_by_order(order, later - 1) }
}

pub proof fn Listing.has_rank(self, order: Int) {
  require @at(order) is not none
  claim @rank(order) < @names().size and @at(order) == some(@names()[@rank(order)])
}

pub proof fn Listing.has_ranks(self) {
  claim every order in 0..@entries.size {
    @entries[order] is none
      or (@rank(order) < @names().size and @entries[order] == some(@names()[@rank(order)]))
  }

  claim every later in 0..@entries.size {
    every order in 0..later { @entries[order] is none or @rank(order) < @rank(later) }
  }
}

// The order of the entry that has this place in `names_before(end)`.
pub spec fn Listing.order_of(self, rank: Int, end: Int) -> Int {
  decreases end
  claim if 0 <= rank < @rank(end) {
    0 <= result < end and @at(result) is not none and @rank(result) == rank
  }

  if end <= 0 { return 0 }
  if rank < @rank(end - 1) { @order_of(rank, end - 1) } else { end - 1 }
}

pub proof fn Listing.agrees_before(self, other: Listing, end: Int) {
  require every order in 0..end { @at(order) == other.at(order) }
  decreases end
  claim @names_before(end) == other.names_before(end)

  if end > 0 { @agrees_before(other, end - 1) }
}

// Two listings that differ only in that one has an entry where the other has a gap.
proof fn Listing.has_one_more_before(self, fewer: Listing, order: Int, end: Int) {
  require 0 <= order < end and @at(order) is not none and fewer.at(order) is none
  require every o in 0..end { o == order or @at(o) == fewer.at(o) }
  decreases end
  claim @rank(order) < @rank(end)
    and fewer.names_before(end) == @names_before(end).without(@rank(order))

  if end > order + 1 { @has_one_more_before(fewer, order, end - 1) }
}

pub proof fn Listing.loses(self, order: Int) {
  require @at(order) is not none
  claim @rank(order) < @names().size
    and @with_entry(order, none).names() == @names().without(@rank(order))

  @has_one_more_before(@with_entry(order, none), order, @entries.size)
}

pub proof fn Listing.gains(self, order: Int, named: Named) {
  spec more = @with_entry(order, named)

  require order >= 0 and @at(order) is none

  claim more.names().size == @names().size + 1
  claim if order >= @entries.size { more.names() == @names() + [named] }

  more.has_one_more_before(self, order, more.entries.size)
  @grows_by_order(@entries.size, more.entries.size)
}

pub proof fn has_no_gaps(names: [Named], end: Int) {
  require 0 <= end <= names.size
  decreases end
  claim without_gaps(names).names_before(end) == names[..end]

  if end > 0 { has_no_gaps(names, end - 1) }
}

// A part of a listing that has as many entries as the whole is all of it.
pub proof fn Listing.is_complete(self, whole: Listing) {
  require @is_part_of(whole) and @names().size == whole.names().size
  claim @names() == whole.names()

  end = max(@entries.size, whole.entries.size)
  @is_complete_before(whole, end)
  @grows_by_order(@entries.size, end)
  whole.grows_by_order(whole.entries.size, end)
}

proof fn Listing.is_complete_before(self, whole: Listing, end: Int) {
  require @is_part_of(whole)
  decreases end
  claim @rank(end) < whole.rank(end) or @names_before(end) == whole.names_before(end)

  if end > 0 { @is_complete_before(whole, end - 1) }
}
