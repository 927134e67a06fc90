// Why a volume's calls find, list and rename just the entries that they should.

part of caseblind

// Since a folder's names differ, any equal name is the first.
proof fn Volume.has_one_entry(self, id: FolderId, name: [u8]) {
  claim if @contents(id) is some(contents) {
    hashing = @hashing(contents.rules)
    every i in 0..contents.names.size {
      (hashing.form(contents.names[i].name) == hashing.form(name)) == (@rank(contents, name) == i)
    }
  }
}

proof fn gaps_are_dropped(entries: [Entry], listing: Listing, end: Int) {
  spec kept = entries[..end].filter(entry => not entry.name.is_empty())

  require 0 <= end <= entries.size
  require every order in 0..entries.size {
    if listing.at(order) is some(named) {
      entries[order].stands_for(named) and named.name.size > 0
    } else {
      entries[order].name.is_empty()
    }
  }

  decreases end

  claim stand_for(kept, listing.names_before(end)) and (kept.size < end or kept == entries[..end])

  if end > 0 { gaps_are_dropped(entries, listing, end - 1) }
}

proof fn extension_case_is_ignored(a: [u8], b: [u8], tables: Tables) {
  claim if differ_only_in_extension_case(a, b) {
    forms.form(a, :turkish, tables) == forms.form(b, :turkish, tables)
  }

  if differ_only_in_extension_case(a, b) and a.find_last('.') is some(stop) {
    extensions.plain_extensions_match(a, b, stop, tables)
  }
}

proof fn renames_lose_nothing(names: [Named], id: FolderId, renames: [Rename]) {
  decreases renames.size
  claim if renamed(names, id, renames) is some(after) {
    every target: Target { count_of(after, target) == count_of(names, target) }
  }

  if renames.size > 0 { renames_lose_nothing(names, id, renames[..renames.size - 1]) }
}
