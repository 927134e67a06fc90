// Finds the names in a folder that some rules would merge, from their hashes under those rules.

part proofs/clashes

import ./blocks { Record }
import ./errors { Clash }
import ./listings { Listing }
import ./matching { Matcher, Rules }
import ./terms { Hashing, Named, are_clashes_of, are_distinct, equal_names, form_of }

// Returns the position of every hash that's there more than once, in order, and perhaps a few more.
pub fn repeats(hashes: [u64]) -> List<Size> {
  claim every j in 0..result.size {
    every i in 0..j { result[i] < result[j] }
  }

  claim every j in 0..hashes.size {
    every i in 0..j { hashes[i] != hashes[j] or (result.has(i) and result.has(j)) }
  }

  // A slot is 0 while it's free. Then it has a hash's high bits, and its position plus one.
  position_bits = (u64(1) << u64(hashes.size).bit_width()) - 1
  var slots = List.filled(hashes.size + hashes.size / 2 + 64, u64(0)), found = List<Size>()
  spec size = slots.size
  spec var ends = List<Int>()
  for position, hash in hashes {
    invariant slots.size == size and ends.size == position
    invariant every i in 0..position { is_first_match(slots, ends[i], hashes[i], position_bits) }
    invariant every i in 0..position {
      owner = Int(slots[ends[i]] & position_bits) - 1
      owner == i or (found.has(i) and found.has(owner))
    }

    var at = Int(hash.mul_high(u64(slots.size)))
    while slots[at] != 0 and (slots[at] ^ hash) > position_bits {
      invariant 0 <= at < size and are_passed(slots, at, hash, position_bits)

      at = if at + 1 == slots.size { 0 } else { at + 1 }
    }

    spec ends = ends + [at]
    if slots[at] == 0 {
      proof position_fits(hash, position, hashes.size, position_bits)
      slots[at] = (hash & ~position_bits) | u64(position + 1)
    } else {
      found.extend([Int(slots[at] & position_bits) - 1, position])
    }
  }

  prove every j in 0..hashes.size {
    every i in 0..j { hashes[i] != hashes[j] or ends[i] == ends[j] }
  }

  prove every j in 0..hashes.size {
    every i in 0..j { hashes[i] != hashes[j] or (found.has(i) and found.has(j)) }
  }

  if found.is_empty() { return found }
  found.sort_by_int(position => position)
  found.dedup()
  found
}

// A record whose hash is repeated.
pub data Suspect { record: Record, hash: u64 }

// Whether these are records of the listing, each once, that include every name that clashes.
pub spec fn cover(suspects: [Suspect], listing: Listing, hashing: Hashing) -> Bool {
  (every suspect in suspects {
    listing.at(suspect.record.order) == some(suspect.record.named())
      and suspect.hash == hashing.of(suspect.record.name)
  })
    and (every j in 0..suspects.size {
      every i in 0..j { suspects[i].record.order != suspects[j].record.order }
    })
    and every order in 0..listing.entries.size {
      every other in 0..listing.entries.size {
        if clash_at(listing, order, other, hashing) {
          any suspect in suspects { suspect.record.order == order }
        }
      }
    }
}

pub spec fn clash_at(listing: Listing, order: Int, other: Int, hashing: Hashing) -> Bool {
  order != other
    and listing.at(order) is some(a)
    and listing.at(other) is some(b)
    and hashing.form(a.name) == hashing.form(b.name)
}

// Returns the groups of equal names, in listing order.
pub fn group(
  take suspects: List<Suspect>,
  rules: Rules,
  matcher: Matcher,
  listing: ProofOnly<Listing>,
) -> List<Clash> {
  spec hashing = Hashing { matcher, rules }

  proved require cover(suspects, listing, hashing)
  claim are_clashes_of(result, listing.names(), hashing)

  suspects.sort_by_int(suspect => suspect.record.order)
  prove cover(suspects, listing, hashing)
  spec named = names_of(suspects)

  // Names that differ can share a hash, and then the later group goes under the next free key.
  var groups = Map<u64, List<List<u8>>>()
  spec var keys = List<u64>()
  for i, suspect in suspects {
    invariant keys.size == i and are_grouped(groups, named[..i], keys, hashing)

    name = suspect.record.name
    var key = suspect.hash
    while groups.get(key) is some(names) and not matcher.same(names[0], name, rules) {
      invariant are_others_before(groups, key, hashing.form(name), hashing)

      key = key +% 1
    }

    spec before = groups
    groups.get_or_insert(key, []).push(name.list())
    proof name_is_grouped(before, groups, named[..i], named[i], keys, key, hashing)
    prove named[..i + 1] == named[..i] + [named[i]]
    spec keys = keys + [key]
  }

  prove named[..suspects.size] == named
  spec grouped = groups
  proof forms_have_one_key(groups, named, keys, hashing)
  var clashes = List<Clash>()
  for _, names in groups {
    invariant every clash in clashes {
      every key, others in grouped {
        not _rest.has(key) or form_of(clash.names, hashing) != form_of(others, hashing)
      }
    }

    invariant every j in 0..clashes.size {
      every i in 0..j {
        form_of(clashes[i].names, hashing) != form_of(clashes[j].names, hashing)
      }
    }

    if names.size > 1 { clashes.push(Clash { names }) }
  }

  prove every clash in clashes {
    any _, names in grouped { clash.names == names and names.size > 1 }
  }

  prove every _, names in grouped {
    names.size < 2 or any clash in clashes { clash.names == names }
  }

  prove every j in 0..clashes.size {
    every i in 0..j {
      form_of(clashes[i].names, hashing) != form_of(clashes[j].names, hashing)
    }
  }

  prove have_all_pairs(clashes, named, hashing)
  proof suspects_are_enough(clashes, suspects, listing, hashing)
  clashes
}
