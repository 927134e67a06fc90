// Finds the names in a folder that some rules would merge, from their hashes under those rules.

import ./blocks { Record }
import ./errors { Clash }
import ./matching { Matcher, Rules }

// Returns the position of every hash that's there more than once, in order, and perhaps a few more.
pub fn repeats(hashes: [u64]) -> List<Size> {
  // A slot is 0 while it's free. Then it has a hash's high bits, and its position plus one.
  position_bits = (u64(1) << u64(hashes.size).bit_width()) - 1
  var slots = List.filled(hashes.size + hashes.size / 2 + 64, u64(0)), found = List<Size>()
  for position, hash in hashes {
    var at = Int(hash.mul_high(u64(slots.size)))
    while slots[at] != 0 and (slots[at] ^ hash) > position_bits {
      at = if at + 1 == slots.size { 0 } else { at + 1 }
    }

    if slots[at] == 0 {
      slots[at] = (hash & ~position_bits) | u64(position + 1)
    } else {
      found.extend([Int(slots[at] & position_bits) - 1, position])
    }
  }

  if found.is_empty() { return found }
  found.sort_by_int(position => position)
  found.dedup()
  found
}

// A record whose hash is repeated.
pub data Suspect { record: Record, hash: u64 }

// Returns the groups of equal names, in listing order.
pub fn group(take suspects: List<Suspect>, rules: Rules, matcher: Matcher) -> List<Clash> {
  suspects.sort_by_int(suspect => suspect.record.order)

  // Names that differ can share a hash, and then the later group goes under the next free key.
  var groups = Map<u64, List<List<u8>>>()
  for suspect in suspects {
    name = suspect.record.name
    var key = suspect.hash
    while groups.get(key) is some(names) and not matcher.same(names[0], name, rules) {
      key = key +% 1
    }

    groups.get_or_insert(key, []).push(name.list())
  }

  var clashes = List<Clash>()
  for _, edit names in groups {
    if names.size > 1 { clashes.push(Clash { names: names.take() }) }
  }

  clashes
}
