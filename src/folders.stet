// Every folder of a volume: its rules, and its names in blocks.
//
// A large volume doesn't fit in the processor's cache, so a lookup's time goes mostly on waiting
// for memory. The layout lets it wait only once. A folder's head is small enough to stay in the
// cache, and leads to the one block that can have the name, which is fetched whole.

part proofs/folders

import masks
import ./arena { Arena, Extent, Moves, is_apart_from_all, nowhere }
import ./blocks {
  Block, Buffer, OrderSize, Record, Records, Stored, Target, are_hashes_of, is_block_in,
  max_name_size, stored_in,
}
import ./clashes { Suspect }
import ./errors { Clash, Error }
import ./heads { Head, Heads, Position }
import ./index { Index }
import ./listings { Listing }
import ./matching { Matcher, Rules }
import ./terms { Hashing, Named, are_clashes_of, are_distinct, is_free, is_good_name }
import ./vectors { Padded }

pub type Folders {
  pub readonly heads: Heads = Heads(),
  indexes: List<Index> = [],
  unused_indexes: List<Size> = [],
  arena: Arena = Arena(),
  pub readonly matcher: Matcher,
  // What each folder has been given, as it was typed and in listing order.
  pub readonly names: ProofOnly<List<List<Named>>> = proof_only([]),
}
  // The blocks hold just those names. Each record has the tag, and is in the block, that its
  // folder's rules give its name's hash.
  claim are_kept(@heads.all, @indexes, @arena, @matcher, @names)
  claim are_unused(@unused_indexes, @heads.all, @indexes.size)
  // No folder holds two names that are equal under its own rules.
  claim every folder in 0..@names.size {
    are_distinct(@names[folder], Hashing { matcher: @matcher, rules: @heads.all[folder].rules() })
  }
  claim every folder in 0..@names.size {
    every named in @names[folder] { named.name.size > 0 }
  }

pub spec fn Folders.hashing(self, folder: Position) -> Hashing {
  require folder < @heads.all.size

  Hashing { matcher: @matcher, rules: @heads.all[folder].rules() }
}

// Whether it has the same folders, under the same rules.
pub spec fn Folders.is_like(self, before: Folders) -> Bool {
  identical(@matcher, before.matcher)
    and @heads.all.size == before.heads.all.size
    and every folder in 0..@heads.all.size { @heads.all[folder].is_like(before.heads.all[folder]) }
}

// Whether no other folder has changed. This one may be new.
pub spec fn Folders.differs_only_at(self, folder: Position, before: Folders) -> Bool {
  identical(@matcher, before.matcher)
    and @heads.all.size == max(before.heads.all.size, folder + 1)
    and folder <= before.heads.all.size
    and every other in 0..before.heads.all.size {
      other == folder
        or (@heads.all[other].is_like(before.heads.all[other])
          and @names[other] == before.names[other])
    }
}

pub fn Folders.new(take matcher: Matcher) -> Folders {
  claim result.names.size == 0 and identical(result.matcher, matcher)

  Folders { matcher }
}

// Makes an empty folder, and returns its number, which no other folder will ever have.
pub fn Folders.create(edit self, rules: Rules) -> u64 {
  claim @heads.position_of(result) is some(folder)
    and @differs_only_at(folder, old self)
    and @names[folder].size == 0
    and @rules(folder) == rules
    and (folder == old @names.size or not (old @heads.all)[folder].is_in_use())

  number = @heads.add(rules)
  spec folder = @heads.position_of(number) else 0
  @names =
    proof_only(if folder == @names.size { @names + [[]] } else { @names.with_item_at(folder, []) })

  // The new folder has no block, so it disturbs no other.
  proof empties_one(old self, folder, @heads.all, @indexes, @names)
  number
}

pub fn Folders.delete_empty(edit self, folder: Position) {
  proved require folder < @names.size
    and @heads.all[folder].is_in_use()
    and @names[folder].size == 0
  claim @differs_only_at(folder, old self) and not @heads.all[folder].is_in_use()
  claim every other in 0..@names.size {
    every place: Place {
      other == folder or @rank(other, place) == (old self).rank(other, place)
    }
  }

  if @heads.at(folder).index() is some(number) {
    @indexes[number] = Index()
    @unused_indexes.push(number)
  }

  @heads.remove(folder)
  proof empties_one(old self, folder, @heads.all, @indexes, @names)
}

pub inline fn Folders.rules(self, folder: Position) -> Rules { @heads.at(folder).rules() }

pub inline fn Folders.count(self, folder: Position) -> Size {
  claim folder < @names.size and result == @names[folder].size

  head = @heads.at(folder)
  if head.index() is some(number) { @indexes[number].count } else { @only_block(head).count() }
}

inline fn Folders.only_block(self, head: Head) -> Block {
  blocks.open(@arena, head.block(), order_size: 0)
}

// Starts to fetch a folder's names, if they're in one block.
pub inline fn Folders.prefetch(self, folder: Position) {
  head = @heads.at(folder)
  if head.index() is none { blocks.prefetch(@arena, head.block()) }
}

// Where a record is in its folder. It's good until that folder next changes.
pub data Place { block: Size, slot: Size }

pub data Found { place: Place, name: [u8], target: Target }

// A search's answer, and the hash of the name that it was for.
data Search { found: Found?, hash: u64 }

// Where the record at a place is in its folder's listing, or -1 if there's none there.
pub spec fn Folders.rank(self, folder: Position, place: Place) -> Int {
  require folder < @heads.all.size

  if @heads.all[folder].index() is some(number) {
    @indexes.get(number)?.rank_at(place.block, place.slot) else -1
  } else if place.block == 0 and 1 <= place.slot <= @names[folder].size {
    place.slot - 1
  } else {
    -1
  }
}

// A search returns the entry whose name is equal, exactly as it was typed, if there is one.
pub spec fn Folders.is_answer(self, folder: Position, name: [u8], answer: Found?) -> Bool {
  if folder >= @heads.all.size { return false }
  found = answer else return is_free(@names[folder], name, @hashing(folder))
  rank = @rank(folder, found.place)
  0 <= rank < @names[folder].size
    and @names[folder][rank] == Named { name: found.name, target: found.target }
    and @hashing(folder).form(found.name) == @hashing(folder).form(name)
}

// Returns the record whose name is equal to this one. It's only fast inside a `simd fn`.
pub inline fn Folders.find(self, folder: Position, name: [u8]) -> Found? {
  from self
  proved require folder < @names.size
  claim never allocates
  claim never panics
  claim @is_answer(folder, name, result)

  name.prefetch(0)
  @prefetch(folder)
  @search(folder, name).found
}

inline fn Folders.search(self, folder: Position, name: [u8]) -> Search {
  from self
  proved require folder < @names.size
  claim never panics
  claim @is_answer(folder, name, result.found) and result.hash == @hashing(folder).of(name)

  @search_in_vectors(folder, name) else @search_by_pieces(folder, name)
}

// Settles the usual search, with no loop over records, or else returns none.
inline fn Folders.search_in_vectors(self, folder: Position, name: [u8]) -> Search? {
  from self
  proved require folder < @names.size
  claim never panics
  claim if result is some(search) {
    @is_answer(folder, name, search.found) and search.hash == @hashing(folder).of(name)
  }

  if name.size > vectors.max_size { return none }
  typed = vectors.load(name)
  head = @heads.at(folder)
  @heads.prefetch_after(folder)
  folded = try @matcher.fold(typed, head.rules())
  hash = @matcher.hash_vector(folded)

  home = @home(head, hash)
  block = blocks.open(@arena, home.extent, home.order_size)
  proof @home_has_its_names(folder, name, hash, home)
  slot = block.first_candidate(hash) else {
    return if home.may_have_spilled { none } else { Search { found: none, hash } }
  }

  (stored, target) = try @entry_if_equal(block, slot, typed, folded, head.rules())
  Search {
    found: Found { place: Place { block: home.position, slot }, name: stored, target },
    hash,
  }
}

// The block of a folder where the search for a hash starts. The defaults are for a folder of one.
data Home {
  extent: Extent,
  position: Size = 0,
  order_size: OrderSize = 0,
  may_have_spilled: Bool = false,  // Whether a name that belongs here may be in a later block.
}

// A folder of one block was fetched before its name was folded, so that the two overlap. A large
// folder's block can't be asked for until here, since the hash chooses it.
inline fn Folders.home(self, head: Head, hash: u64) -> Home {
  number = head.index() else return Home { extent: head.block() }
  index = @indexes[number]
  position = index.home(hash)
  extent = index.blocks[position]
  blocks.prefetch(@arena, extent)
  Home { extent, position, order_size: index.order_size, may_have_spilled: index.longest_probe > 0 }
}

// Returns a slot's name and target, if vectors can show that its name is equal to `typed`.
inline fn Folders.entry_if_equal(
  self,
  block: Block,
  slot: Int,
  typed: Padded,
  folded: Padded,
  rules: Rules,
) -> ([u8], Target)? {
  from block
  proved require block.is_readable(slot)
  proved require folded.is_padded() and folded.bytes() == @matcher.form(typed.bytes(), rules)
  claim never panics
  claim if result is some((name, target)) {
    block.stored()[slot - 1].named == Named { name, target }
      and @matcher.form(name, rules) == folded.bytes()
  }

  // Most names are sought just as they were stored, and trying that first spares a second fold.
  if block.entry_if_named(slot, typed) is some(entry) { return entry }

  record = block.record(slot)
  if record.name.size > vectors.max_size { return none }
  stored = try @matcher.fold(vectors.load(record.name), rules)
  if vectors.are_equal(stored, folded) { (record.name, record.target) } else { none }
}

// This takes any name, and looks at every record that could match it. Being `simd` also keeps it
// from being inlined, which would crowd the usual search out of its registers.
simd fn Folders.search_by_pieces(self, folder: Position, name: [u8]) -> Search {
  from self
  proved require folder < @names.size
  claim never panics
  claim @is_answer(folder, name, result.found) and result.hash == @hashing(folder).of(name)

  head = @heads.at(folder)
  hash = @matcher.hash_by_pieces(name, head.rules())
  number = head.index() else return Search {
    found: @search_block(@only_block(head), 0, name, hash, head.rules()),
    hash,
  }

  index = @indexes[number]
  var position = index.home(hash)
  spec hashing = @hashing(folder)
  for _probe in 0..index.longest_probe + 1 {
    invariant position < index.blocks.size
      and (_probe >= index.blocks.size or index.probe_to(position, hash) == _probe)
    invariant every passed in 0..index.blocks.size {
      index.probe_to(passed, hash) >= _probe or has_no_match(index.stored[passed], name, hashing)
    }

    prove every i in 0..index.stored[position].size {
      index.stored[position][i].named.name.size > 0
    } by {
      index.is_listed(position, i + 1)
    }

    blocks.prefetch(@arena, index.blocks[position])
    found = @search_block(index.block(@arena, position), position, name, hash, head.rules())
    proof if found is some(record) { index.is_listed(position, record.place.slot) }
    if found is not none { return Search { found, hash } }
    position = index.after(position)
  }

  proof nothing_is_missed(index, name, hashing)
  Search { found: none, hash }
}

inline fn Folders.search_block(
  self,
  block: Block,
  position: Size,
  name: [u8],
  hash: u64,
  rules: Rules,
) -> Found? {
  spec hashing = Hashing { matcher: @matcher, rules }

  from self, block
  proved require block.is_sound() and hash == hashing.of(name)
  proved require every stored in block.stored() { stored.named.name.size > 0 }
  claim never panics
  claim if result is some(found) {
    found.place.block == position
      and 1 <= found.place.slot <= block.stored().size
      and block.stored()[found.place.slot - 1].named
        == Named { name: found.name, target: found.target }
      and hashing.form(found.name) == hashing.form(name)
  } else {
    has_no_match(block.stored(), name, hashing)
  }

  var candidates = block.candidates(hash)
  while candidates != 0 {
    invariant every k in 0..64 { not has_bit(candidates, k) or 1 <= k <= block.stored().size }
    invariant every i in 0..block.stored().size {
      has_bit(candidates, i + 1)
        or block.stored()[i].tag != blocks.tag_of(hash)
        or hashing.form(block.stored()[i].named.name) != hashing.form(name)
    }

    slot = masks.first_set_bit(candidates)
    prove block.is_readable(slot)
    record = block.record(slot)
    if @matcher.same(record.name, name, rules) {
      return Found {
        place: Place { block: position, slot },
        name: record.name,
        target: record.target,
      }
    }

    candidates = masks.clear_first_set_bit(candidates)
  }

  none
}

// Returns the name's hash, if it's a good name and no record but `except` has an equal one.
pub simd fn Folders.check_free(self, folder: Position, name: [u8], except: Place?) -> u64
    fails Error {
  spec names = @names[folder]
  spec hashing = @hashing(folder)

  proved require folder < @names.size and if except is some(place) { @rank(folder, place) >= 0 }
  claim succeeds
    == (is_good_name(name) and every rank in 0..names.size {
      hashing.form(names[rank].name) != hashing.form(name)
        or (except is some(place) and rank == @rank(folder, place))
    })

  claim if succeeds { result == hashing.of(name) }
  claim if fails :taken(holder) {
    hashing.form(holder) == hashing.form(name) and any named in names { named.name == holder }
  }

  @prefetch(folder)
  has_slash = vectors.find_or_end(name, '/') < name.size
  if name.is_empty() or name == ".".bytes or name == "..".bytes or has_slash { fail :bad_name }
  if name.size > max_name_size { fail :name_too_long }
  search = @search(folder, name)
  proof if search.found is some(holder) and except is some(place) {
    @has_one_place(folder, holder.place, place)
  }

  if search.found is some(holder) and holder.place != except { fail :taken(holder.name.list()) }

  search.hash
}

// Adds a name at the end of the listing. `hash` is what `check_free` returned for it.
pub fn Folders.insert(edit self, folder: Position, name: [u8], hash: u64, target: Target) {
  require 1 <= name.size <= max_name_size
  proved require folder < @names.size and hash == @hashing(folder).of(name)
  proved require is_free(@names[folder], name, @hashing(folder))
  claim @is_like(old self)
  claim @names == (old @names).with_item_at(folder, (old @names)[folder] + [Named { name, target }])

  spec names = @names.with_item_at(folder, @names[folder] + [Named { name, target }])
  head = @heads.at(folder)
  if head.index() is none {
    if blocks.append(edit @arena, head.block(), 0, hash, Record { name, target }) is some(extent) {
      @heads.set(folder, head.with_block(extent))
      @names = proof_only(names)
      proof changes_one(old self, folder, @heads.all, @indexes, @arena, @names)
      return @tidy_arena()
    }
  }

  number = head.index() else @give_index(folder)
  spec indexed = self
  order = @indexes[number].next_order
  proof @indexes[number].listing.gains(order, Named { name, target })
  @indexes[number].add(edit @arena, hash, Record { name, target, order })
  @names = proof_only(names)
  proof changes_one(indexed, folder, @heads.all, @indexes, @arena, @names)
  if @indexes[number].needs_rebuild() { @rebuild(folder, number) }
  @tidy_arena()
}

pub fn Folders.remove(edit self, folder: Position, place: Place) {
  spec rank = (old self).rank(folder, place)

  proved require folder < @names.size and 0 <= rank < @names[folder].size
  claim @is_like(old self)
  claim @names == (old @names).with_item_at(folder, (old @names)[folder].without(rank))

  spec names = @names.with_item_at(folder, @names[folder].without(rank))
  prove are_distinct(names[folder], @hashing(folder))
  head = @heads.at(folder)
  if head.index() is some(number) {
    @indexes[number].remove(edit @arena, place.block, place.slot)
    @names = proof_only(names)
    proof changes_one(old self, folder, @heads.all, @indexes, @arena, @names)
    if @indexes[number].needs_rebuild() { @rebuild(folder, number) }
  } else {
    @heads.set(folder, head.with_block(blocks.remove(edit @arena, head.block(), place.slot)))
    @names = proof_only(names)
    proof changes_one(old self, folder, @heads.all, @indexes, @arena, @names)
  }

  @tidy_arena()
}

// Spreads a folder's one block over several, and returns the number of their index.
fn Folders.give_index(edit self, folder: Position) -> Size {
  proved require folder < @names.size and @heads.all[folder].index() is none
  claim @is_like(old self) and @names == old @names and @heads.all[folder].index() == result

  head = @heads.at(folder)
  spec (names, hashing) = (@names[folder], @hashing(folder))
  hashes = @hashes(folder, head.rules())
  var index = Index(hashes.size, head.block().size()), buffer = Buffer()
  buffer.take_out(edit @arena, head.block())
  block = buffer.block(order_size: 0)
  prove are_in_order(block.stored(), names, hashing)
  for i, hash in hashes {
    invariant index.is_in(@arena) and @arena.replaces_all(old @arena, [head.block()], index.blocks)
    invariant index.is_placed_by(hashing)
      and index.next_order == i
      and index.listing.names() == names[..i]

    proof index.listing.gains(i, names[i])
    index.add(edit @arena, hash, block.record(i + 1))
  }

  number = @unused_indexes.pop() else @indexes.size
  if number == @indexes.size { @indexes.push(index) } else { @indexes[number] = index }
  @heads.set(folder, head.with_index(number))
  proof changes_one(old self, folder, @heads.all, @indexes, @arena, @names)
  number
}

fn Folders.rebuild(edit self, folder: Position, number: Size) {
  proved require folder < @names.size and @heads.all[folder].index() == number
  claim @is_like(old self) and @names == old @names

  hashes = @hashes(folder, @rules(folder))
  @indexes[number].rebuild(edit @arena, hashes)
  proof changes_one(old self, folder, @heads.all, @indexes, @arena, @names)
}

// Every change to a folder's blocks ends with this.
inline fn Folders.tidy_arena(edit self) {
  claim @is_like(old self) and @names == old @names

  upkeep = @arena.upkeep_due(owners: @heads.size())
  if upkeep is :nothing { return }
  @pack()
  if upkeep is :pack_and_give_back { @arena.give_back() }
}

fn Folders.pack(edit self) {
  claim @is_like(old self) and @names == old @names

  moves = @arena.pack()
  @heads.follow(moves)
  follow_all(edit @indexes, moves)
  proof is_packed(old self, @heads.all, @indexes, @arena, moves)
}

fn follow_all(edit indexes: [Index], moves: Moves) {
  claim every number in 0..indexes.size { indexes[number].follows((old indexes)[number], moves) }

  for edit index in indexes { index.follow(moves) }
}

// Goes through a folder's records as they lie in its blocks. Each has its order in the listing.
pub inline fn Folders.records(self, folder: Position) -> Records {
  claim folder < @names.size and result.is_sound() and result.unread() == @stored(folder)

  head = @heads.at(folder)
  number = head.index() else return blocks.records_of_only(@arena, head.block())
  @indexes[number].records(@arena)
}

// Every record's order is less than this, which is at most about twice the number of records.
pub inline fn Folders.order_limit(self, folder: Position) -> Size {
  claim folder < @names.size and result == @listing(folder).entries.size

  if @heads.at(folder).index() is some(number) {
    @indexes[number].next_order
  } else {
    @count(folder)
  }
}

// Returns the hash of each name under some rules, in the order of `records`.
simd fn Folders.hashes(self, folder: Position, rules: Rules) -> List<u64> {
  spec hashing = Hashing { matcher: @matcher, rules }

  claim folder < @names.size and are_hashes_of(result, @stored(folder), hashing)

  var hashes = List<u64>()
  hashes.reserve_exact(@count(folder))
  spec all = @stored(folder)
  for record in @records(folder) {
    invariant _rest.is_sound() and hashes.size <= all.size and _rest.unread() == all[hashes.size..]
    invariant every k in 0..hashes.size { hashes[k] == hashing.of(all[k].named.name) }

    hashes.push(@matcher.hash(record.name, rules))
  }

  hashes
}

// Returns every group of names that these rules would merge, in the order of their first names.
pub fn Folders.preview_rules(self, folder: Position, rules: Rules) -> List<Clash> {
  claim folder < @names.size
    and are_clashes_of(result, @names[folder], Hashing { matcher: @matcher, rules })

  @clashes(folder, rules, @hashes(folder, rules))
}

fn Folders.clashes(self, folder: Position, rules: Rules, hashes: [u64]) -> List<Clash> {
  spec hashing = Hashing { matcher: @matcher, rules }

  proved require folder < @names.size and are_hashes_of(hashes, @stored(folder), hashing)
  claim are_clashes_of(result, @names[folder], hashing)

  spec (all, listing) = (@stored(folder), @listing(folder))
  proof @has_its_records(folder)
  repeats = clashes.repeats(hashes)
  proof clashes_are_repeats(all, listing, hashes, repeats, hashing)
  if repeats.is_empty() { return [] }
  var suspects = List<Suspect>(), position = 0
  for record in @records(folder) {
    invariant _rest.is_sound() and 0 <= position <= all.size and _rest.unread() == all[position..]
    invariant suspects.size <= repeats.size
      and (repeats.get(suspects.size) else position) >= position
    invariant every k in 0..suspects.size {
      repeats[k] < position
        and suspects[k].record.is_read_from(all[repeats[k]])
        and suspects[k].hash == hashes[repeats[k]]
    }

    if repeats.get(suspects.size) == position {
      suspects.push(Suspect { record, hash: hashes[position] })
    }

    position += 1
  }

  prove every k in 0..repeats.size { repeats[k] >= all.size or k < suspects.size }
  clashes.group(suspects, rules, @matcher, proof_only(listing))
}

pub fn Folders.set_rules(edit self, folder: Position, rules: Rules) fails Error {
  spec previewed = (old self).preview_rules(folder, rules)
  spec hashing = Hashing { matcher: old @matcher, rules }

  proved require folder < @names.size
  claim succeeds == previewed.is_empty()
  claim succeeds == are_distinct((old @names)[folder], hashing)
  claim if fails {
    fails :clashes(reported)
      and reported == previewed
      and are_clashes_of(reported, @names[folder], hashing)
  }

  claim if fails { identical(self, old self) } else { @rules(folder) == rules }
  claim @names == old @names and @differs_only_at(folder, old self)
  claim @heads.all[folder].generation() == (old @heads.all)[folder].generation()

  hashes = @hashes(folder, rules)
  groups = @clashes(folder, rules, hashes)
  proof clashes.clashes_are_real(groups, @names[folder], hashing)
  if not groups.is_empty() { fail :clashes(groups) }

  head = @heads.at(folder)
  if head.index() is some(number) {
    @indexes[number].rebuild(edit @arena, hashes)
  } else {
    blocks.retag(edit @arena, head.block(), hashes)
  }

  @heads.set(folder, head.with_rules(rules))
  proof changes_one(old self, folder, @heads.all, @indexes, @arena, @names)
  @tidy_arena()
}
