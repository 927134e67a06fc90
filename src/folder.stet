// One folder: its names in blocks, and an index of them under its rules.

import ./blocks { Blocks, Target, max_name_size }
import ./errors { Clash, Error }
import ./index { Index }
import ./matching { Matcher, Rules }

// The index has exactly the live records, each under the hash that `rules` gives its name.
pub type Folder {
  pub readonly rules: Rules,
  pub readonly blocks: Blocks,
  index: Index,
  matcher: Frozen<Matcher>,
}

pub fn Folder.new(rules: Rules, take matcher: Frozen<Matcher>) -> Folder {
  Folder { rules, blocks: Blocks(), index: Index(), matcher }
}

pub fn Folder.size(self) -> Size { @index.size }

// Returns the address of the record whose name is equal to this one.
pub simd fn Folder.find(self, name: [u8]) -> Size? {
  claim never allocates

  @find_wanted(@matcher.want(name, @rules))
}

pub fn Folder.add(edit self, name: [u8], target: Target) fails Error {
  claim if fails { identical(self, old self) }
  claim succeeds == (is_good_name(name) and (old self).find(name) is none)

  hash = @check_free(name, except: none)
  @index.add(hash, @blocks.append(name, target))
}

// Gives a record a new name, which may be another spelling of its old one.
pub fn Folder.rename(edit self, address: Size, name: [u8]) fails Error {
  claim if fails { identical(self, old self) }

  hash = @check_free(name, except: address)
  @index.add(hash, @blocks.append(name, @blocks.target(address)))
  @remove(address)
}

// This may move the other records, so addresses from before it are no longer good.
pub fn Folder.remove(edit self, address: Size) {
  @index.remove(@hash(@blocks.name(address)), address)
  @blocks.remove(address)
  if @blocks.is_sparse() { @pack() }
}

fn Folder.pack(edit self) {
  @blocks = @blocks.packed()
  @index = Index(@index.size)
  for address in @blocks.addresses() { @index.add(@hash(@blocks.name(address)), address) }
}

// Returns every group of names that these rules would merge, in the order of their first names.
pub fn Folder.preview_rules(self, rules: Rules) -> List<Clash> { @index_under(rules).clashes }

pub fn Folder.set_rules(edit self, rules: Rules) fails Error {
  spec previewed = (old self).preview_rules(rules)

  claim succeeds == previewed.is_empty()
  claim if fails { fails :clashes(reported) and reported == previewed }
  claim if fails { identical(self, old self) } else { @rules == rules }
  claim identical(@blocks, old @blocks)

  Trial { index, clashes } = @index_under(rules)
  if not clashes.is_empty() { fail :clashes(clashes) }
  @index = index
  @rules = rules
}

// An index under other rules. It has only the first name of each clashing group.
type Trial { index: Index, clashes: List<Clash> }

simd fn Folder.index_under(self, rules: Rules) -> Trial {
  var index = Index(@size()), later_names = Map<Size, List<Size>>()
  for address in @blocks.addresses() {
    wanted = @matcher.want(@blocks.name(address), rules)
    match index.find(wanted.hash, other => @matcher.matches(wanted, @blocks.name(other))) {
      some(first) => later_names.get_or_insert(first, []).push(address)
      none => index.add(wanted.hash, address)
    }
  }

  groups = later_names.map((first, later) => [first].list() + later).sorted()
  Trial {
    index,
    clashes: groups.map(group => Clash { names: group.map(at => @blocks.name(at).list()) }),
  }
}

// Returns the name's hash, if it's a good name and no record but `except` has an equal one.
pub simd fn Folder.check_free(self, name: [u8], except: Size?) -> u64 fails Error {
  if name.is_empty() or name == ".".bytes or name == "..".bytes or name.has('/') { fail :bad_name }
  if name.size > max_name_size { fail :name_too_long }
  wanted = @matcher.want(name, @rules)
  if @find_wanted(wanted) is some(holder) and holder != except {
    fail :taken(@blocks.name(holder).list())
  }

  wanted.hash
}

simd fn Folder.hash(self, name: [u8]) -> u64 { @matcher.want(name, @rules).hash }

inline fn Folder.find_wanted(self, wanted: matching.Wanted) -> Size? {
  @index.find(wanted.hash, address => @matcher.matches(wanted, @blocks.name(address)))
}

pub spec fn is_good_name(name: [u8]) -> Bool {
  1 <= name.size <= 4085 and name != ['.'] and name != ['.', '.'] and every b in name { b != '/' }
}
