// How the heads, the indexes and the arena hold each folder's names.

part of folders

// Every folder's bytes stand for its names, and no two folders share a block or an index.
spec fn are_kept(
  heads: [Head],
  indexes: [Index],
  arena: Arena,
  matcher: Matcher,
  names: [List<Named>],
) -> Bool {
  arena.is_sound()
    and names.size == heads.size
    and (every folder in 0..heads.size {
      is_kept(heads[folder], indexes, arena, matcher, names[folder])
    })
    and every folder in 0..heads.size {
      every other in 0..heads.size {
        folder == other or are_separate(heads[folder], heads[other], indexes)
      }
    }
}

spec fn is_kept(
  head: Head,
  indexes: [Index],
  arena: Arena,
  matcher: Matcher,
  names: [Named],
) -> Bool {
  hashing = Hashing { matcher, rules: head.rules() }
  if head.index() is some(number) {
    number < indexes.size
      and indexes[number].is_in(arena)
      and indexes[number].is_placed_by(hashing)
      and indexes[number].listing.names() == names
  } else {
    is_block_in(arena, head.block())
      and are_in_order(stored_in(arena, head.block(), 0), names, hashing)
  }
}

// A folder of one block has its names in order, each with its tag.
spec fn are_in_order(stored: [Stored], names: [Named], hashing: Hashing) -> Bool {
  stored.size == names.size and every i in 0..names.size {
    stored[i] == Stored { named: names[i], order: i, tag: blocks.tag_of(hashing.of(names[i].name)) }
  }
}

spec fn extents_of(head: Head, indexes: [Index]) -> [Extent] {
  number = head.index() else return [head.block()]
  indexes.get(number)?.blocks else []
}

spec fn are_separate(head: Head, other: Head, indexes: [Index]) -> Bool {
  (head.index() is none or head.index() != other.index())
    and are_disjoint(extents_of(head, indexes), extents_of(other, indexes))
}

spec fn are_disjoint(extents: [Extent], others: [Extent]) -> Bool {
  every i in 0..extents.size { is_apart_from_all(extents[i], others) }
}

spec fn are_unused(numbers: [Size], heads: [Head], index_count: Int) -> Bool {
  (every number in numbers {
    number < index_count and every head in heads { head.index() != number }
  })
    and every j in 0..numbers.size {
      every i in 0..j { numbers[i] != numbers[j] }
    }
}

// The records of a folder, as they lie.
pub spec fn Folders.stored(self, folder: Position) -> [Stored] {
  require folder < @heads.all.size

  head = @heads.all[folder]
  number = head.index() else return stored_in(@arena, head.block(), 0)
  if number < @indexes.size { @indexes[number].all_stored(@arena) } else { [] }
}

// Each order's entry. Only a folder with an index has gaps.
pub spec fn Folders.listing(self, folder: Position) -> Listing {
  require folder < @heads.all.size

  number = @heads.all[folder].index() else return listings.without_gaps(@names[folder])
  @indexes.get(number)?.listing else Listing {}
}

pub proof fn Folders.has_its_records(self, folder: Position) {
  require folder < @heads.all.size
  claim @listing(folder).names() == @names[folder] and @listing(folder).is_made_of(@stored(folder))

  if @heads.all[folder].index() is some(number) {
    @indexes[number].has_its_records(@arena)
  } else {
    listings.has_no_gaps(@names[folder], @names[folder].size)
  }
}

pub proof fn Folders.has_one_place(self, folder: Position, a: Place, b: Place) {
  require folder < @heads.all.size and @rank(folder, a) >= 0
  claim @rank(folder, a) < @names[folder].size and (a == b or @rank(folder, a) != @rank(folder, b))

  if @heads.all[folder].index() is some(number) {
    @indexes[number].is_listed(a.block, a.slot)
    if @rank(folder, b) >= 0 { @indexes[number].is_listed(b.block, b.slot) }
  }
}

// No record with this name's tag has its form.
spec fn has_no_match(stored: [Stored], name: [u8], hashing: Hashing) -> Bool {
  every i in 0..stored.size {
    stored[i].tag != blocks.tag_of(hashing.of(name))
      or hashing.form(stored[i].named.name) != hashing.form(name)
  }
}

// A search that has looked as far as the longest probe has missed nothing.
proof fn nothing_is_missed(index: Index, name: [u8], hashing: Hashing) {
  require index.is_placed_by(hashing)
  require every position in 0..index.stored.size {
    index.probe_to(position, hashing.of(name)) > index.longest_probe
      or has_no_match(index.stored[position], name, hashing)
  }

  claim is_free(index.listing.names(), name, hashing)

  names = index.listing.names()
  prove every rank in 0..names.size { hashing.form(names[rank].name) != hashing.form(name) } by {
    (position, slot) = index.place_of(rank)
    index.is_listed(position, slot)
  }
}

// A home's records are in its folder's listing. Unless it has spilled, a name whose tag it lacks
// isn't in the folder.
proof fn Folders.home_has_its_names(self, folder: Position, name: [u8], hash: u64, home: Home) {
  spec stored = stored_in(@arena, home.extent, home.order_size)

  require folder < @names.size and hash == @hashing(folder).of(name)
  require home == @home(@heads.all[folder], hash)

  claim is_block_in(@arena, home.extent)
  claim every i in 0..stored.size {
    rank = @rank(folder, Place { block: home.position, slot: i + 1 })
    0 <= rank < @names[folder].size and @names[folder][rank] == stored[i].named
  }

  claim if not home.may_have_spilled
      and every record in stored { record.tag != blocks.tag_of(hash) } {
    is_free(@names[folder], name, @hashing(folder))
  }

  number = @heads.all[folder].index() else return
  index = @indexes[number]
  prove stored == index.stored[home.position]
  prove every i in 0..stored.size {
    rank = index.rank_at(home.position, i + 1)
    0 <= rank < @names[folder].size and @names[folder][rank] == stored[i].named
  } by {
    index.is_listed(home.position, i + 1)
  }

  if not home.may_have_spilled and has_no_match(stored, name, @hashing(folder)) {
    nothing_is_missed(index, name, @hashing(folder))
  }
}

// If one folder gives up its extents for others, the rest keep their names.
proof fn changes_one(
  before: Folders,
  folder: Position,
  heads: [Head],
  indexes: [Index],
  arena: Arena,
  names: [List<Named>],
) {
  spec head = heads[folder]

  require folder < before.heads.all.size
    and heads.size == before.heads.all.size
    and names.size == heads.size
  require arena.replaces_all(
    before.arena,
    extents_of(before.heads.all[folder], before.indexes),
    extents_of(head, indexes),
  )
  require is_kept(head, indexes, arena, before.matcher, names[folder])
  require every other in 0..heads.size {
    other == folder
      or (heads[other] == before.heads.all[other]
        and names[other] == before.names[other]
        and if heads[other].index() is some(number) {
          head.index() != number
            and number < indexes.size
            and identical(indexes[number], before.indexes[number])
        })
  }

  claim are_kept(heads, indexes, arena, before.matcher, names)

  prove every other in 0..heads.size {
    other == folder or extents_of(heads[other], indexes) == extents_of(heads[other], before.indexes)
  }

  prove every other in 0..heads.size {
    if other != folder {
      is_kept(heads[other], indexes, arena, before.matcher, names[other])
        and are_disjoint(extents_of(heads[other], indexes), extents_of(head, indexes))
    }
  } by {
    stays_kept(
      heads[other],
      before.indexes,
      indexes,
      before.arena,
      arena,
      extents_of(before.heads.all[folder], before.indexes),
      extents_of(head, indexes),
      before.matcher,
      names[other],
    )
  }

  prove every other in 0..heads.size {
    other == folder or are_disjoint(extents_of(head, indexes), extents_of(heads[other], indexes))
  }
}

proof fn stays_kept(
  head: Head,
  were: [Index],
  indexes: [Index],
  before: Arena,
  arena: Arena,
  gone: [Extent],
  new: [Extent],
  matcher: Matcher,
  names: [Named],
) {
  require is_kept(head, were, before, matcher, names) and arena.replaces_all(before, gone, new)
  require are_disjoint(extents_of(head, were), gone)
  require if head.index() is some(number) {
    number < indexes.size and identical(indexes[number], were[number])
  }

  claim is_kept(head, indexes, arena, matcher, names)
    and are_disjoint(extents_of(head, indexes), new)
}

// An empty folder may take the place of any other, or be added at the end.
proof fn empties_one(
  before: Folders,
  folder: Position,
  heads: [Head],
  indexes: [Index],
  names: [List<Named>],
) {
  require folder <= before.heads.all.size
    and heads.size == max(before.heads.all.size, folder + 1)
    and names.size == heads.size
  require heads[folder].is_empty() and names[folder].size == 0
  require every other in 0..heads.size {
    other == folder
      or (heads[other] == before.heads.all[other]
        and names[other] == before.names[other]
        and if heads[other].index() is some(number) {
          number < indexes.size and identical(indexes[number], before.indexes[number])
        })
  }

  claim are_kept(heads, indexes, before.arena, before.matcher, names)

  prove every other in 0..heads.size {
    other == folder or extents_of(heads[other], indexes) == extents_of(heads[other], before.indexes)
  }
}

// Packing moves every folder's extents, and changes nothing in them.
proof fn is_packed(before: Folders, heads: [Head], indexes: [Index], arena: Arena, moves: Moves) {
  require arena.follows(before.arena, moves)
    and heads.size == before.heads.all.size
    and indexes.size == before.indexes.size
  require every folder in 0..heads.size { heads[folder].follows(before.heads.all[folder], moves) }
  require every number in 0..indexes.size { indexes[number].follows(before.indexes[number], moves) }
  claim are_kept(heads, indexes, arena, before.matcher, before.names)
  claim every folder in 0..heads.size { heads[folder].index() == before.heads.all[folder].index() }

  prove every folder in 0..heads.size {
    heads[folder].index() == before.heads.all[folder].index()
      and is_kept(heads[folder], indexes, arena, before.matcher, before.names[folder])
      and are_moved(
        extents_of(heads[folder], indexes),
        extents_of(before.heads.all[folder], before.indexes),
        before.arena,
        moves,
      )
  } by {
    is_moved(
      heads[folder],
      before.heads.all[folder],
      indexes,
      before.indexes,
      arena,
      before.arena,
      moves,
      before.matcher,
      before.names[folder],
    )
  }

  prove every folder in 0..heads.size {
    every other in 0..heads.size {
      folder == other or are_separate(heads[folder], heads[other], indexes)
    }
  } by {
    prove are_separate(before.heads.all[folder], before.heads.all[other], before.indexes)
  }
}

spec fn are_moved(extents: [Extent], were: [Extent], before: Arena, moves: Moves) -> Bool {
  extents.size == were.size and every i in 0..extents.size {
    before.holds(were[i]) and extents[i] == moves.place_of(were[i])
  }
}

proof fn is_moved(
  head: Head,
  was: Head,
  indexes: [Index],
  were: [Index],
  arena: Arena,
  before: Arena,
  moves: Moves,
  matcher: Matcher,
  names: [Named],
) {
  require is_kept(was, were, before, matcher, names)
    and arena.follows(before, moves)
    and head.follows(was, moves)
  require if was.index() is some(number) {
    number < indexes.size and indexes[number].follows(were[number], moves)
  }

  claim head.index() == was.index() and is_kept(head, indexes, arena, matcher, names)
  claim are_moved(extents_of(head, indexes), extents_of(was, were), before, moves)

  if was.index() is some(number) {
    prove are_moved(indexes[number].blocks, were[number].blocks, before, moves)
    prove indexes[number].is_in(arena)
  }
}

// Equal names have equal hashes, so every name that clashes is among the repeats.
proof fn clashes_are_repeats(
  all: [Stored],
  listing: Listing,
  hashes: [u64],
  repeats: [Size],
  hashing: Hashing,
) {
  require listing.is_made_of(all) and are_hashes_of(hashes, all, hashing)
  require every j in 0..hashes.size {
    every i in 0..j {
      hashes[i] != hashes[j] or (repeats.has(i) and repeats.has(j))
    }
  }

  claim every order in 0..listing.entries.size {
    every other in 0..listing.entries.size {
      if clashes.clash_at(listing, order, other, hashing) {
        any k in 0..repeats.size { repeats[k] < all.size and all[repeats[k]].order == order }
      }
    }
  }

  claim if repeats.is_empty() { are_distinct(listing.names(), hashing) }

  (names, end) = (listing.names(), listing.entries.size)
  if repeats.is_empty() {
    prove every j in 0..names.size {
      every i in 0..j { hashing.form(names[i].name) != hashing.form(names[j].name) }
    } by {
      listing.has_rank(listing.order_of(i, end))
      prove clashes.clash_at(listing, listing.order_of(i, end), listing.order_of(j, end), hashing)
    }
  }
}
