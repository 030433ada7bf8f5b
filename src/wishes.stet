// The programs that a student wants, and those that they won't attend.
import unicode
import ./catalog { Catalog, Entry }
import ./ordering { are_distinct }
import ./students { Keyword }
import ./subsets { Subset, contains }

// Programs are indexes into the catalog's entries.
pub type Wishes {
  pub readonly wants: List<u32> = [],  // The favorite comes first.
  avoided: List<Frozen<Subset>> = [],  // Many students share each of these.
}
  claim are_distinct(@wants)

pub const no_wishes = Wishes {}

pub spec fn Wishes.rules_out(self, at: Int) -> Bool {
  any programs in @avoided { programs.value.contains(at) }
}

pub fn Wishes.is_empty(self) -> Bool { @wants.is_empty() and @avoided.is_empty() }

// Returns those of `open` that aren't ruled out.
pub fn Wishes.allowed(self, open: [u64]) -> List<u64> {
  claim result.size == open.size
  claim every at: Int {
    contains(result, at) == (contains(open, at) and not @rules_out(at))
  }

  var allowed = copy open
  for programs in @avoided { programs.value.remove_from(edit allowed) }
  allowed
}

// Why a wanted program isn't on a list.
pub table Reason | text: Str {
  ineligible     | "ineligible"
  ruled_out      | "ruled out"
  no_room        | "no room"
}

pub data LeftOff { entry: u32, reason: Reason }

spec fn code_of(entry: Entry) -> Keyword { unicode.name_key(entry.program.code) }

spec fn is_named(entry: Entry, name: Keyword) -> Bool {
  name == code_of(entry)
    or name == unicode.name_key(entry.program.university)
    or name == entry.program.field
}

// Finds programs by the words that a student can use for them.
pub type Directory {
  pub readonly entries: ProofOnly<List<Entry>>,
  by_code: Map<Keyword, u32>,
  by_name: Map<Keyword, Frozen<Subset>>,
}
  claim every code, at in @by_code { at < @entries.size and code_of(@entries[at]) == code }
  claim every at, entry in @entries { @by_code.get(code_of(entry)) is some(found) and found == at }
  claim every name: Keyword {
    every at, entry in @entries {
      (@by_name.get(name) is some(programs) and programs.value.contains(at))
        == is_named(entry, name)
    }
  }

pub fn Directory.new(known: Catalog) -> Directory {
  claim identical(result.entries, known.entries)

  var by_code = Map<Keyword, u32>(), members = Map<Keyword, List<Size>>()
  for at, entry in known.entries {
    code = unicode.name_key(entry.program.code)
    by_code[code] = u32(at)
    for name in [code, unicode.name_key(entry.program.university), entry.program.field] {
      members.get_or_insert(name, []).push(at)
    }
  }

  var by_name = Map<Keyword, Frozen<Subset>>()
  for name, listed in members {
    by_name[name] = Frozen.of(Subset(listed, known.entries.size))
  }

  Directory { entries: proof_only(known.entries), by_code, by_name }
}

pub type Unknown = want(Keyword) | avoid(Keyword)

// Fails at the first word that matches no program.
pub fn Directory.wishes(self, wants: [Keyword], avoids: [Keyword]) -> Wishes {
  claim if succeeds {
    every at, entry in @entries {
      result.rules_out(at) == any name in avoids { is_named(entry, name) }
    }
  }

  var wanted = Set<u32>()
  for code in wants { wanted.add(@by_code.get(code) else fail Unknown.want(code)) }

  var avoided = List<Frozen<Subset>>()
  for name in avoids {
    avoided.push(@by_name.get(name) else fail Unknown.avoid(name))
  }

  Wishes { wants: wanted.keys(), avoided }
}
