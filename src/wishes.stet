// The programs that a student wants, and those that they won't attend.
import unicode
import ./catalog { Catalog, Entry }
import ./keywords { Keyword }
import ./ordering { are_distinct }
import ./subsets { Subset, contains, is_listed }

// Programs are indexes into the catalog's entries.
pub type Wishes {
  pub readonly wants: List<u32> = [],  // The favorite comes first.
  avoided: List<Frozen<Subset>> = [],  // Many students share each of these.
}
  claim are_distinct(@wants)

pub const no_wishes = Wishes {}

pub spec fn Wishes.rules_out(self, at: Int) -> Bool {
  any programs in @avoided { programs.value.contains(at) }
}

pub fn Wishes.is_empty(self) -> Bool { @wants.is_empty() and @avoided.is_empty() }

// Returns those of `open` that aren't ruled out.
pub fn Wishes.allowed(self, open: [u64]) -> List<u64> {
  claim result.size == open.size
  claim every at: Int {
    contains(result, at) == (contains(open, at) and not @rules_out(at))
  }

  var allowed = copy open
  for programs in @avoided { programs.value.remove_from(edit allowed) }
  allowed
}

// Why a wanted program isn't on a list.
pub table Reason | text: Str {
  ineligible     | "ineligible"
  ruled_out      | "ruled out"
  no_room        | "no room"
}

pub data LeftOff { entry: u32, reason: Reason }

spec fn code_of(entry: Entry) -> Keyword { unicode.name_key(entry.program.code) }

spec fn is_named(entry: Entry, name: Keyword) -> Bool {
  name == code_of(entry)
    or name == unicode.name_key(entry.program.university)
    or name == entry.program.field
}

// Finds programs by the words that a student can use for them.
pub type Directory {
  pub readonly entries: ProofOnly<List<Entry>>,
  by_code: Map<Keyword, u32>,
  by_name: Map<Keyword, Frozen<Subset>>,
}
  claim every code, at in @by_code { at < @entries.size and code_of(@entries[at]) == code }
  claim every entry in @entries { @by_code.has(code_of(entry)) }
  claim every entry in @entries { unicode.name_key(entry.program.university) returns _ }
  claim every name: Keyword {
    every at, entry in @entries {
      (@by_name.get(name) is some(programs) and programs.value.contains(at))
        == is_named(entry, name)
    }
  }

pub fn Directory.new(known: Catalog) -> Directory {
  claim identical(result.entries, known.entries)

  var by_code = Map<Keyword, u32>(), members = Map<Keyword, List<Size>>()
  for at, entry in known.entries {
    invariant every code, done in by_code { done < at and code_of(known.entries[done]) == code }
    invariant every done in 0..at { by_code.has(code_of(known.entries[done])) }
    invariant every done in 0..at {
      unicode.name_key(known.entries[done].program.university) returns _
    }

    invariant every name: Keyword {
      every other, each in known.entries {
        is_listed(members, name, other) == (other < at and is_named(each, name))
      }
    }

    (code, university) =
      (unicode.name_key(entry.program.code), unicode.name_key(entry.program.university))
    by_code[code] = u32(at)
    subsets.list_under(edit members, [code, university, entry.program.field], at)
  }

  by_name = frozen(subsets.by_key(members, known.entries.size))
  Directory { entries: proof_only(known.entries), by_code, by_name }
}

fn frozen(sets: Map<Keyword, Subset>) -> Map<Keyword, Frozen<Subset>> {
  claim every name, programs in result { sets.get(name) == programs.value }
  claim every name, _ in sets { result.has(name) }

  var found = Map<Keyword, Frozen<Subset>>()
  for name, programs in sets { found[name] = Frozen.of(programs) }
  found
}

pub type Unknown = want(Keyword) | avoid(Keyword)

// Fails at the first word that matches no program.
pub fn Directory.wishes(self, wants: [Keyword], avoids: [Keyword]) -> Wishes {
  claim if succeeds {
    every at, entry in @entries {
      result.rules_out(at)
        == (avoids.has(unicode.name_key(entry.program.code))
          or avoids.has(unicode.name_key(entry.program.university))
          or avoids.has(entry.program.field))
    }
  }

  // The wants are the programs with those codes, each at its first place.
  claim if succeeds {
    result.wants.size == without_repeats(wants).size and every place, at in result.wants {
      at < @entries.size and code_of(@entries[at]) == without_repeats(wants)[place]
    }
  }

  var wanted = List<u32>(), seen = Set<u32>()
  for done, code in wants {
    invariant wanted.size == without_repeats(wants[..done]).size
      and every place, at in wanted { @by_code.get(without_repeats(wants[..done])[place]) == at }
    invariant are_distinct(wanted) and every at: u32 { seen.has(at) == wanted.has(at) }

    at = @by_code.get(code) else fail Unknown.want(code)
    if seen.add(at) { wanted.push(at) }
  }

  var avoided = List<Frozen<Subset>>()
  for done, name in avoids {
    invariant avoided.size == done and every at, programs in avoided {
      @by_name.get(avoids[at]) is some(found) and identical(found, programs)
    }

    avoided.push(@by_name.get(name) else fail Unknown.avoid(name))
  }

  prove every at, entry in @entries {
    every place, programs in avoided {
      programs.value.contains(at) == is_named(entry, avoids[place])
    }
  }

  Wishes { wants: wanted, avoided }
}

spec fn without_repeats(words: [Keyword]) -> [Keyword] {
  claim every word in words { result.has(word) }
  claim every word in result { words.has(word) }

  last = words.last() else return []
  earlier = without_repeats(words[..words.size - 1])
  if earlier.has(last) { earlier } else { earlier + [last] }
}
