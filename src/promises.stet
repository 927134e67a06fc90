// The main results, which each take more than one call to state. None of this is built.
//
// What a single call promises is in the claims at its top, in caseblind.stet and trees.stet. Three
// files define the words that all of these use:
// - contents.stet, for what a volume holds
// - terms.stet, for the names in one folder
// - forms.stet, for which names are equal
//
// The lemmas in proofs/ only say why the promises hold, so they needn't be read to check them.

part of caseblind

// No folder holds two names that are equal under its own rules.
pub proof fn Volume.lists_no_equal_names(self, id: FolderId) {
  claim if @list(id) returns entries and @rules(id) returns rules {
    every j in 0..entries.size {
      every i in 0..j { not @are_same(entries[i].name, entries[j].name, rules) }
    }
  }
}

// A name that's listed is found by every spelling that its folder's rules call equal, and by no
// other.
pub proof fn Volume.finds_what_it_lists(self, id: FolderId, spelling: [u8]) {
  claim if @list(id) returns entries and @rules(id) returns rules {
    found = @find(id, spelling)
    (every entry in entries { @are_same(entry.name, spelling, rules) == (found == entry) })
      and if found is some(entry) { entries.has(entry) }
  }

  @has_one_entry(id, spelling)
  if @list(id) returns entries and @contents(id) is some(contents) {
    rank = @rank(contents, spelling)

    // Only the entry at that rank is equal to the spelling.
    prove every i in 0..entries.size {
      @are_same(entries[i].name, spelling, contents.rules) == (rank == i)
    }

    prove if rank is some(i) {
      @find(id, spelling) == entries[i]
    } else {
      @find(id, spelling) is none
    }
  }
}

// Under Turkish rules, a name whose extension is in plain letters is found with that extension in
// any mix of cases.
pub proof fn Volume.finds_extension_in_any_case(self, id: FolderId, spelling: [u8]) {
  claim if @list(id) returns entries and @rules(id) returns rules and rules is :turkish {
    every entry in entries {
      if differ_only_in_extension_case(entry.name, spelling) { @find(id, spelling) == entry }
    }
  }

  @finds_what_it_lists(id, spelling)
  if @list(id) returns entries {
    prove every entry in entries {
      if differ_only_in_extension_case(entry.name, spelling) {
        @are_same(entry.name, spelling, :turkish)
      }
    } by {
      extension_case_is_ignored(entry.name, spelling, @tables())
    }
  }
}
