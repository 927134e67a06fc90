// Every folder of a volume: its rules, and its names in blocks.
//
// A large volume doesn't fit in the processor's cache, so a lookup's time goes mostly on waiting
// for memory. The layout lets it wait only once. A folder's head is small enough to stay in the
// cache, and leads to the one block that can have the name, which is fetched whole.

import masks
import ./arena { Arena, Extent, nowhere }
import ./blocks { Block, Buffer, OrderSize, Record, Records, Target, max_name_size }
import ./clashes { Suspect }
import ./errors { Clash, Error }
import ./heads { Head, Heads, Position }
import ./index { Index }
import ./listings { Listing }
import ./matching { Matcher, Rules }
import ./rows

// Each record has the tag, and is in the block, that its folder's rules give its name's hash.
pub type Folders {
  pub readonly heads: Heads = Heads(),
  indexes: List<Index> = [],
  unused_indexes: List<Size> = [],
  arena: Arena = Arena(),
  matcher: Matcher,
}

pub fn Folders.new(take matcher: Matcher) -> Folders { Folders { matcher } }

// Makes an empty folder, and returns its number, which no other folder will ever have.
pub fn Folders.create(edit self, rules: Rules) -> u64 { @heads.add(rules) }

pub fn Folders.delete_empty(edit self, folder: Position) {
  if @heads.at(folder).index() is some(number) {
    @indexes[number] = Index()
    @unused_indexes.push(number)
  }

  @heads.remove(folder)
}

pub inline fn Folders.rules(self, folder: Position) -> Rules { @heads.at(folder).rules() }

pub inline fn Folders.count(self, folder: Position) -> Size {
  head = @heads.at(folder)
  if head.index() is some(number) { @indexes[number].count } else { @only_block(head).count() }
}

inline fn Folders.only_block(self, head: Head) -> Block {
  blocks.open(@arena, head.block(), order_size: 0)
}

spec fn Folders.listing(self, folder: Position) -> Listing {
  head = @heads.at(folder)
  if head.index() is some(number) { return @indexes[number].listing }
  listings.without_gaps(blocks.stored_in(@arena, head.block(), 0).map(stored => stored.named))
}

// Starts to fetch a folder's names, if they're in one block.
pub inline fn Folders.prefetch(self, folder: Position) {
  head = @heads.at(folder)
  if head.index() is none { blocks.prefetch(@arena, head.block()) }
}

// Where a record is in its folder. It's good until that folder next changes.
pub data Place { block: Size, slot: Size }

pub data Found { place: Place, name: [u8], target: Target }

// A search's answer, and the hash of the name that it was for.
data Search { found: Found?, hash: u64 }

// Returns the record whose name is equal to this one. It's only fast inside a `simd fn`.
pub inline fn Folders.find(self, folder: Position, name: [u8]) -> Found? {
  from self
  claim never allocates

  name.prefetch(0)
  @prefetch(folder)
  @search(folder, name).found
}

inline fn Folders.search(self, folder: Position, name: [u8]) -> Search {
  from self

  @search_in_rows(folder, name) else @search_by_pieces(folder, name)
}

// Settles the usual search, with no loop over records, or else returns none.
inline fn Folders.search_in_rows(self, folder: Position, name: [u8]) -> Search? {
  from self

  if name.size > rows.max_size { return none }
  typed = rows.load(name)
  head = @heads.at(folder)
  @heads.prefetch_after(folder)
  var position: Size = 0, extent = nowhere, order_size: OrderSize = 0, is_only_block = true
  if head.index() is none { extent = head.block() }

  folded = try @matcher.fold(typed, head.rules())
  hash = @matcher.hash_row(folded)
  if head.index() is some(number) {
    index = @indexes[number]
    position = index.home(hash)
    extent = index.blocks[position]
    (order_size, is_only_block) = (index.order_size, index.longest_probe == 0)
    blocks.prefetch(@arena, extent)
  }

  block = blocks.open(@arena, extent, order_size)
  slot = block.first_candidate(hash) else {
    return if is_only_block { Search { found: none, hash } } else { none }
  }

  place = Place { block: position, slot }
  if block.entry_if_named(slot, typed) is some((stored, target)) {
    return Search { found: Found { place, name: stored, target }, hash }
  }

  record = block.record(slot)
  if record.name.size > rows.max_size { return none }
  if not rows.are_equal(try @matcher.fold(rows.load(record.name), head.rules()), folded) {
    return none
  }

  Search { found: Found { place, name: record.name, target: record.target }, hash }
}

// This takes any name, and looks at every record that could match it. Being `simd` also keeps it
// from being inlined, which would crowd the usual search out of its registers.
simd fn Folders.search_by_pieces(self, folder: Position, name: [u8]) -> Search {
  from self

  head = @heads.at(folder)
  hash = @matcher.hash_by_pieces(name, head.rules())
  number = head.index() else return Search {
    found: @search_block(@only_block(head), 0, name, hash, head.rules()),
    hash,
  }

  index = @indexes[number]
  var position = index.home(hash)
  for _ in 0..=index.longest_probe {
    blocks.prefetch(@arena, index.blocks[position])
    found = @search_block(index.block(@arena, position), position, name, hash, head.rules())
    if found is not none { return Search { found, hash } }
    position = index.after(position)
  }

  Search { found: none, hash }
}

inline fn Folders.search_block(
  self,
  block: Block,
  position: Size,
  name: [u8],
  hash: u64,
  rules: Rules,
) -> Found? {
  from self, block

  var candidates = block.candidates(hash)
  while candidates != 0 {
    slot = masks.first_set_bit(candidates)
    record = block.record(slot)
    if @matcher.same(record.name, name, rules) {
      return Found {
        place: Place { block: position, slot },
        name: record.name,
        target: record.target,
      }
    }

    candidates = masks.clear_first_set_bit(candidates)
  }

  none
}

// Returns the name's hash, if it's a good name and no record but `except` has an equal one.
pub simd fn Folders.check_free(self, folder: Position, name: [u8], except: Place?) -> u64
    fails Error {
  claim if except is none {
    succeeds == (is_good_name(name) and @find(folder, name) is none)
  }

  @prefetch(folder)
  has_slash = rows.find_or_end(name, '/') < name.size
  if name.is_empty() or name == ".".bytes or name == "..".bytes or has_slash { fail :bad_name }
  if name.size > max_name_size { fail :name_too_long }
  search = @search(folder, name)
  if search.found is some(holder) and holder.place != except { fail :taken(holder.name.list()) }

  search.hash
}

// Adds a name at the end of the listing. `hash` is what `check_free` returned for it.
pub fn Folders.insert(edit self, folder: Position, name: [u8], hash: u64, target: Target) {
  require 1 <= name.size <= max_name_size

  head = @heads.at(folder)
  if head.index() is none {
    if blocks.append(edit @arena, head.block(), 0, hash, Record { name, target }) is some(extent) {
      @heads.set(folder, head.with_block(extent))
      return @pack_if_sparse()
    }
  }

  number = head.index() else @give_index(folder)
  edit index = @indexes[number]
  index.add(edit @arena, hash, Record { name, target, order: index.next_order })
  if index.needs_rebuild() { @rebuild(folder, number) }
  @pack_if_sparse()
}

pub fn Folders.remove(edit self, folder: Position, place: Place) {
  head = @heads.at(folder)
  if head.index() is some(number) {
    @indexes[number].remove(edit @arena, place.block, place.slot)
    if @indexes[number].needs_rebuild() { @rebuild(folder, number) }
  } else {
    @heads.set(folder, head.with_block(blocks.remove(edit @arena, head.block(), place.slot)))
  }

  @pack_if_sparse()
}

// Spreads a folder's one block over several, and returns the number of their index.
fn Folders.give_index(edit self, folder: Position) -> Size {
  head = @heads.at(folder)
  hashes = @hashes(folder, head.rules())
  var index = Index(hashes.size, head.block().size()), buffer = Buffer()
  buffer.take_out(edit @arena, head.block())
  block = buffer.block(order_size: 0)
  for i, hash in hashes { index.add(edit @arena, hash, block.record(i + 1)) }

  number = @unused_indexes.pop() else @indexes.size
  if number == @indexes.size { @indexes.push(index) } else { @indexes[number] = index }
  @heads.set(folder, head.with_index(number))
  number
}

fn Folders.rebuild(edit self, folder: Position, number: Size) {
  hashes = @hashes(folder, @rules(folder))
  @indexes[number].rebuild(edit @arena, hashes)
}

inline fn Folders.pack_if_sparse(edit self) {
  if @arena.is_sparse(owners: @heads.size()) { @pack() }
}

fn Folders.pack(edit self) {
  moves = @arena.pack()
  @heads.follow(moves)
  for edit index in @indexes { index.follow(moves) }
}

// Goes through a folder's records as they lie in its blocks. Each has its order in the listing.
pub inline fn Folders.records(self, folder: Position) -> Records {
  head = @heads.at(folder)
  number = head.index() else return blocks.records_of_only(@arena, head.block())
  @indexes[number].records(@arena)
}

// Every record's order is less than this, which is at most about twice the number of records.
pub inline fn Folders.order_limit(self, folder: Position) -> Size {
  if @heads.at(folder).index() is some(number) {
    @indexes[number].next_order
  } else {
    @count(folder)
  }
}

// Returns the hash of each name under some rules, in the order of `records`.
simd fn Folders.hashes(self, folder: Position, rules: Rules) -> List<u64> {
  var hashes = List<u64>()
  hashes.reserve_exact(@count(folder))
  for record in @records(folder) { hashes.push(@matcher.hash(record.name, rules)) }
  hashes
}

// Returns every group of names that these rules would merge, in the order of their first names.
pub fn Folders.preview_rules(self, folder: Position, rules: Rules) -> List<Clash> {
  @clashes(folder, rules, @hashes(folder, rules))
}

fn Folders.clashes(self, folder: Position, rules: Rules, hashes: [u64]) -> List<Clash> {
  repeats = clashes.repeats(hashes)
  if repeats.is_empty() { return [] }
  var suspects = List<Suspect>(), position = 0
  for record in @records(folder) {
    if repeats.get(suspects.size) == position {
      suspects.push(Suspect { record, hash: hashes[position] })
    }

    position += 1
  }

  clashes.group(suspects, rules, @matcher, proof_only(@listing(folder)))
}

pub fn Folders.set_rules(edit self, folder: Position, rules: Rules) fails Error {
  spec previewed = (old self).preview_rules(folder, rules)

  claim succeeds == previewed.is_empty()
  claim if fails { fails :clashes(reported) and reported == previewed }
  claim if fails { identical(self, old self) } else { @rules(folder) == rules }

  hashes = @hashes(folder, rules)
  groups = @clashes(folder, rules, hashes)
  if not groups.is_empty() { fail :clashes(groups) }

  head = @heads.at(folder)
  if head.index() is some(number) {
    @indexes[number].rebuild(edit @arena, hashes)
    @pack_if_sparse()
  } else {
    blocks.retag(edit @arena, head.block(), hashes)
  }

  @heads.set(folder, @heads.at(folder).with_rules(rules))
}

pub spec fn is_good_name(name: [u8]) -> Bool {
  1 <= name.size <= 4085 and name != ['.'] and name != ['.', '.'] and every b in name { b != '/' }
}
