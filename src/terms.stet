// What the claims say of the names in one folder. None of this is built.

import ./blocks { Target }
import ./errors { Clash }
import ./matching { Matcher, Rules }

// What a caller put in a folder.
pub spec data Named { name: List<u8>, target: Target }

// Whether a folder may be given this name.
pub spec fn is_good_name(name: [u8]) -> Bool {
  1 <= name.size <= 4085 and name != ['.'] and name != ['.', '.'] and every b in name { b != '/' }
}

// How a folder compares and hashes its names. Two are equal when they have the same `form`.
pub spec data Hashing { matcher: Matcher, rules: Rules }

pub spec fn Hashing.form(self, name: [u8]) -> [u8] { @matcher.form(name, @rules) }
pub spec fn Hashing.of(self, name: [u8]) -> u64 { @matcher.hash_of(@form(name)) }

// None of these names is equal to this one.
pub spec fn is_free(names: [Named], name: [u8], hashing: Hashing) -> Bool {
  every named in names { hashing.form(named.name) != hashing.form(name) }
}

// No two of these names are equal.
pub spec fn are_distinct(names: [Named], hashing: Hashing) -> Bool {
  every j in 0..names.size {
    every i in 0..j { hashing.form(names[i].name) != hashing.form(names[j].name) }
  }
}

// Whether these are all the groups of two or more equal names, each whole and each once.
pub spec fn are_clashes_of(groups: [Clash], names: [Named], hashing: Hashing) -> Bool {
  (every clash in groups {
    clash.names.size > 1
      and clash.names == equal_names(names, form_of(clash.names, hashing), hashing)
  })
    and (every j in 0..names.size {
      every i in 0..j {
        form = hashing.form(names[i].name)
        hashing.form(names[j].name) != form
          or any clash in groups { form_of(clash.names, hashing) == form }
      }
    })
    and every j in 0..groups.size {
      every i in 0..j {
        form_of(groups[i].names, hashing) != form_of(groups[j].names, hashing)
      }
    }
}

// The names that have this folded form, in order.
pub spec fn equal_names(names: [Named], form: [u8], hashing: Hashing) -> [List<u8>] {
  decreases names.size

  last = names.last() else return []
  earlier = equal_names(names[..names.size - 1], form, hashing)
  if hashing.form(last.name) == form { earlier + [last.name] } else { earlier }
}

// A group's form is that of its first name.
pub spec fn form_of(names: [List<u8>], hashing: Hashing) -> [u8] {
  hashing.form(names.first() else [])
}
