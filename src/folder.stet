// One folder: its names in blocks, and an index of them under its rules.

import ./blocks { Blocks, Target, max_name_size }
import ./errors { Clash, Error }
import ./index { Index }
import ./matching { Rules }
import ./tables { Tables }

// The index has exactly the live records, each under the hash that `rules` gives its name.
pub type Folder {
  pub readonly rules: Rules,
  pub readonly blocks: Blocks,
  index: Index,
  tables: Frozen<Tables>,
  seed: u64,
}

pub fn Folder.new(rules: Rules, take tables: Frozen<Tables>, seed: u64) -> Folder {
  Folder { rules, blocks: Blocks(), index: Index(), tables, seed }
}

pub fn Folder.size(self) -> Size { @index.size }

// Returns the address of the record whose name is equal to this one.
pub fn Folder.find(self, name: [u8]) -> Size? {
  claim never allocates

  @find_hashed(name, @hash(name))
}

pub fn Folder.add(edit self, name: [u8], target: Target) fails Error {
  claim if fails { identical(self, old self) }
  claim succeeds == (is_good_name(name) and (old self).find(name) is none)

  hash = @check_free(name, except: none)
  @index.add(hash, @blocks.append(name, target))
}

// Gives a record a new name, which may be another spelling of its old one.
pub fn Folder.rename(edit self, address: Size, name: [u8]) fails Error {
  claim if fails { identical(self, old self) }

  hash = @check_free(name, except: address)
  @index.add(hash, @blocks.append(name, @blocks.target(address)))
  @remove(address)
}

// This may move the other records, so addresses from before it are no longer good.
pub fn Folder.remove(edit self, address: Size) {
  @index.remove(@hash(@blocks.name(address)), address)
  @blocks.remove(address)
  if @blocks.is_sparse() { @pack() }
}

fn Folder.pack(edit self) {
  @blocks = @blocks.packed()
  @index = Index(@index.size)
  for address in @blocks.addresses() { @index.add(@hash(@blocks.name(address)), address) }
}

// Returns every group of names that these rules would merge, in the order of their first names.
pub fn Folder.preview_rules(self, rules: Rules) -> List<Clash> { @index_under(rules).clashes }

pub fn Folder.set_rules(edit self, rules: Rules) fails Error {
  spec previewed = (old self).preview_rules(rules)

  claim succeeds == previewed.is_empty()
  claim if fails { fails :clashes(reported) and reported == previewed }
  claim if fails { identical(self, old self) } else { @rules == rules }
  claim identical(@blocks, old @blocks)

  Trial { index, clashes } = @index_under(rules)
  if not clashes.is_empty() { fail :clashes(clashes) }
  @index = index
  @rules = rules
}

// An index under other rules. It has only the first name of each clashing group.
type Trial { index: Index, clashes: List<Clash> }

fn Folder.index_under(self, rules: Rules) -> Trial {
  var index = Index(@size()), later_names = Map<Size, List<Size>>()
  for address in @blocks.addresses() {
    name = @blocks.name(address)
    hash = matching.hash(name, rules, @tables.value, @seed)
    match index.find(
      hash,
      other => matching.same(@blocks.name(other), name, rules, @tables.value),
    ) {
      some(first) => later_names.get_or_insert(first, []).push(address)
      none => index.add(hash, address)
    }
  }

  groups = later_names.map((first, later) => [first].list() + later).sorted()
  Trial {
    index,
    clashes: groups.map(group => Clash { names: group.map(at => @blocks.name(at).list()) }),
  }
}

// Returns the name's hash, if it's a good name and no record but `except` has an equal one.
pub fn Folder.check_free(self, name: [u8], except: Size?) -> u64 fails Error {
  if name.is_empty() or name == ".".bytes or name == "..".bytes or name.has('/') { fail :bad_name }
  if name.size > max_name_size { fail :name_too_long }
  hash = @hash(name)
  if @find_hashed(name, hash) is some(holder) and holder != except {
    fail :taken(@blocks.name(holder).list())
  }

  hash
}

inline fn Folder.hash(self, name: [u8]) -> u64 { matching.hash(name, @rules, @tables.value, @seed) }

inline fn Folder.find_hashed(self, name: [u8], hash: u64) -> Size? {
  @index.find(hash, address => matching.same(@blocks.name(address), name, @rules, @tables.value))
}

pub spec fn is_good_name(name: [u8]) -> Bool {
  1 <= name.size <= 4085 and name != ['.'] and name != ['.', '.'] and every b in name { b != '/' }
}
