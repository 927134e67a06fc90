// Why no repeated hash is missed, and why the suspects' groups are the folder's.

part of clashes

spec fn probe_to(at: Int, hash: u64, size: Size) -> Int {
  home = Int(hash.mul_high(u64(size)))
  if at >= home { at - home } else { at + size - home }
}

// A search for this hash passes every slot on its way to `at`.
spec fn are_passed(slots: [u64], at: Int, hash: u64, position_bits: u64) -> Bool {
  every k in 0..slots.size {
    if probe_to(k, hash, slots.size) < probe_to(at, hash, slots.size) {
      slots[k] != 0 and (slots[k] ^ hash) > position_bits
    }
  }
}

spec fn is_first_match(slots: [u64], at: Int, hash: u64, position_bits: u64) -> Bool {
  0 <= at < slots.size
    and slots[at] != 0
    and (slots[at] ^ hash) <= position_bits
    and are_passed(slots, at, hash, position_bits)
}

proof fn position_fits(hash: u64, position: Size, count: Size, position_bits: u64) {
  spec slot = (hash & ~position_bits) | u64(position + 1)

  require position < count and position_bits == (u64(1) << u64(count).bit_width()) - 1

  claim slot != 0
    and (slot ^ hash) <= position_bits
    and (slot & position_bits) == u64(position + 1) by bits
}

spec fn names_of(suspects: [Suspect]) -> [Named] {
  opaque

  claim result.size == suspects.size
  claim every i in 0..suspects.size { result[i] == suspects[i].record.named() }

  suspects.map(suspect => suspect.record.named())
}

// Every key from this form's hash up to `key` has a group with another form.
spec fn are_others_before(
  groups: Map<u64, List<List<u8>>>,
  key: u64,
  form: [u8],
  hashing: Hashing,
) -> Bool {
  hash = hashing.matcher.hash_of(form)
  every other: u64 {
    if other -% hash < key -% hash {
      groups.has(other) and form_of(groups[other], hashing) != form
    }
  }
}

spec fn are_grouped(
  groups: Map<u64, List<List<u8>>>,
  named: [Named],
  keys: [u64],
  hashing: Hashing,
) -> Bool {
  (every key, names in groups {
    form = form_of(names, hashing)
    names.size > 0
      and names == equal_names(named, form, hashing)
      and are_others_before(groups, key, form, hashing)
  })
    and keys.size == named.size
    and every i in 0..named.size {
      groups.has(keys[i]) and form_of(groups[keys[i]], hashing) == hashing.form(named[i].name)
    }
}

proof fn name_is_grouped(
  before: Map<u64, List<List<u8>>>,
  groups: Map<u64, List<List<u8>>>,
  named: [Named],
  next: Named,
  keys: [u64],
  key: u64,
  hashing: Hashing,
) {
  spec form = hashing.form(next.name)

  require are_grouped(before, named, keys, hashing)
    and are_others_before(before, key, form, hashing)
  require if before.has(key) { form_of(before[key], hashing) == form }
  require groups.has(key) and groups[key] == (before.get(key) else []) + [next.name]
  require every other: u64 { other == key or groups.get(other) == before.get(other) }

  claim are_grouped(groups, named + [next], keys + [key], hashing)

  prove every other, names in before { other == key or form_of(names, hashing) != form }
  prove form_of(groups[key], hashing) == form
  prove (named + [next])[..named.size] == named
  if not before.has(key) { none_is_equal(named, form, hashing) }
  prove every other, names in before {
    groups.has(other) and form_of(groups[other], hashing) == form_of(names, hashing)
  }

  prove every _, names in groups {
    names == equal_names(named + [next], form_of(names, hashing), hashing)
  }

  prove every other, names in groups {
    are_others_before(groups, other, form_of(names, hashing), hashing)
  }
}

proof fn forms_have_one_key(
  groups: Map<u64, List<List<u8>>>,
  named: [Named],
  keys: [u64],
  hashing: Hashing,
) {
  require are_grouped(groups, named, keys, hashing)
  claim every key, names in groups {
    every other, others in groups {
      key == other or form_of(names, hashing) != form_of(others, hashing)
    }
  }
}

proof fn none_is_equal(names: [Named], form: [u8], hashing: Hashing) {
  require every named in names { hashing.form(named.name) != form }
  decreases names.size
  claim equal_names(names, form, hashing).size == 0

  if names.size > 0 { none_is_equal(names[..names.size - 1], form, hashing) }
}

spec fn has_pair(names: [Named], form: [u8], hashing: Hashing) -> Bool {
  any j in 0..names.size {
    any i in 0..j {
      hashing.form(names[i].name) == form and hashing.form(names[j].name) == form
    }
  }
}

proof fn equals_are_counted(names: [Named], form: [u8], hashing: Hashing) {
  decreases names.size
  claim (equal_names(names, form, hashing).size > 0)
    == any i in 0..names.size { hashing.form(names[i].name) == form }
  claim (equal_names(names, form, hashing).size > 1) == has_pair(names, form, hashing)

  if names.size > 0 { equals_are_counted(names[..names.size - 1], form, hashing) }
}

// Every name that has an equal is in one of the groups.
spec fn have_all_pairs(groups: [Clash], names: [Named], hashing: Hashing) -> Bool {
  every named in names {
    form = hashing.form(named.name)
    equal_names(names, form, hashing).size < 2
      or any clash in groups { form_of(clash.names, hashing) == form }
  }
}

// If the suspects have every entry with some form, they have them in the listing's order.
proof fn equals_are_suspects(
  suspects: [Suspect],
  count: Int,
  listing: Listing,
  end: Int,
  form: [u8],
  hashing: Hashing,
) {
  require 0 <= count <= suspects.size and end >= 0
  require every i in 0..suspects.size { (i < count) == (suspects[i].record.order < end) }
  require every j in 0..suspects.size {
    every i in 0..j { suspects[i].record.order < suspects[j].record.order }
  }

  require every suspect in suspects {
    listing.at(suspect.record.order) == some(suspect.record.named())
  }

  require every order in 0..end {
    if listing.at(order) is some(named) and hashing.form(named.name) == form {
      any suspect in suspects { suspect.record.order == order }
    }
  }

  decreases end
  claim equal_names(names_of(suspects)[..count], form, hashing)
    == equal_names(listing.names_before(end), form, hashing)

  if end == 0 { return }
  if count > 0 and suspects[count - 1].record.order == end - 1 {
    equals_are_suspects(suspects, count - 1, listing, end - 1, form, hashing)
  } else {
    equals_are_suspects(suspects, count, listing, end - 1, form, hashing)
  }
}

proof fn clash_is_whole(
  suspects: [Suspect],
  listing: Listing,
  order: Int,
  other: Int,
  form: [u8],
  hashing: Hashing,
) {
  require cover(suspects, listing, hashing) and are_in_order(suspects)
  require clash_at(listing, order, other, hashing)
    and listing.at(order) is some(named)
    and hashing.form(named.name) == form
  claim equal_names(names_of(suspects), form, hashing)
    == equal_names(listing.names(), form, hashing)

  equals_are_suspects(suspects, suspects.size, listing, listing.entries.size, form, hashing)
}

spec fn are_in_order(suspects: [Suspect]) -> Bool {
  every j in 0..suspects.size {
    every i in 0..j { suspects[i].record.order <= suspects[j].record.order }
  }
}

// The suspects and the listing have the same groups of two or more.
proof fn groups_agree(suspects: [Suspect], listing: Listing, form: [u8], hashing: Hashing) {
  spec (named, names) = (names_of(suspects), listing.names())

  require cover(suspects, listing, hashing) and are_in_order(suspects)

  claim if equal_names(named, form, hashing).size > 1 or has_pair(names, form, hashing) {
    equal_names(named, form, hashing) == equal_names(names, form, hashing)
      and has_pair(named, form, hashing)
  }

  equals_are_counted(named, form, hashing)
  equals_are_counted(names, form, hashing)
  prove every j in 0..named.size {
    every i in 0..j {
      if hashing.form(named[i].name) == form and hashing.form(named[j].name) == form {
        equal_names(named, form, hashing) == equal_names(names, form, hashing)
      }
    }
  } by {
    clash_is_whole(
      suspects,
      listing,
      suspects[i].record.order,
      suspects[j].record.order,
      form,
      hashing,
    )
  }

  prove every j in 0..names.size {
    every i in 0..j {
      if hashing.form(names[i].name) == form and hashing.form(names[j].name) == form {
        equal_names(named, form, hashing) == equal_names(names, form, hashing)
      }
    }
  } by {
    (order, other) =
      (listing.order_of(i, listing.entries.size), listing.order_of(j, listing.entries.size))
    listing.has_rank(order)
    clash_is_whole(suspects, listing, order, other, form, hashing)
  }
}

proof fn suspects_are_enough(
  groups: [Clash],
  suspects: [Suspect],
  listing: Listing,
  hashing: Hashing,
) {
  spec (named, names) = (names_of(suspects), listing.names())

  require cover(suspects, listing, hashing)
    and are_in_order(suspects)
    and have_all_pairs(groups, named, hashing)
  require every clash in groups {
    clash.names.size > 1
      and clash.names == equal_names(named, form_of(clash.names, hashing), hashing)
  }

  require every j in 0..groups.size {
    every i in 0..j {
      form_of(groups[i].names, hashing) != form_of(groups[j].names, hashing)
    }
  }

  claim are_clashes_of(groups, names, hashing)

  prove every clash in groups {
    clash.names == equal_names(names, form_of(clash.names, hashing), hashing)
  } by {
    groups_agree(suspects, listing, form_of(clash.names, hashing), hashing)
  }

  prove every j in 0..names.size {
    every i in 0..j {
      hashing.form(names[j].name) != hashing.form(names[i].name)
        or any clash in groups { form_of(clash.names, hashing) == hashing.form(names[i].name) }
    }
  } by {
    groups_agree(suspects, listing, hashing.form(names[i].name), hashing)
    equals_are_counted(named, hashing.form(names[i].name), hashing)
  }
}

pub proof fn clashes_are_real(groups: [Clash], names: [Named], hashing: Hashing) {
  require are_clashes_of(groups, names, hashing)
  claim groups.is_empty() == are_distinct(names, hashing)

  if groups.size > 0 {
    equals_are_counted(names, form_of(groups[0].names, hashing), hashing)
  }
}
