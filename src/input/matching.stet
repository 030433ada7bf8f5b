// Matches the rows of a history with their programs.
import unicode
import ../programs {
  Admissions, Program, differ_only_in_history, have_distinct_codes, history_years,
}
import ./rows { GaveUp }

// Files each row under its own program and year, for the scanner. A program's rows usually come
// together, and then it's only looked up once.
pub type Finder {
  pub readonly known: ProofOnly<List<Program>>,
  index_by_code: Map<Text, Size>,
  last_code: Text,
  last_index: Size?,
}
  claim is_index_of(@index_by_code, @known)
  claim @last_index == @index_by_code.get(unicode.name_key(@last_code))

spec fn is_index_of(index: Map<Text, Size>, known: [Program]) -> Bool {
  (every key, at in index { at < known.size and unicode.name_key(known[at].code) == key })
    and every program in known { index.has(unicode.name_key(program.code)) }
}

pub fn Finder.new(all: [Program]) -> Finder {
  claim identical(result.known, all)

  var index_by_code = Map<Text, Size>()
  index_by_code.reserve(all.size)
  for at, program in all { index_by_code[unicode.name_key(program.code)] = at }

  last_index = index_by_code.get(unicode.name_key(""))
  Finder { known: proof_only(all), index_by_code, last_code: "", last_index }
}

inline fn Finder.find(edit self, code: Str) -> Size? {
  claim identical(@known, old @known)
  claim match result {
    some(at) => at < @known.size and unicode.name_key(@known[at].code) == unicode.name_key(code)
    none => every other in @known { unicode.name_key(other.code) != unicode.name_key(code) }
  }

  if code != @last_code {
    @last_code.clear()
    @last_code.add(code)
    @last_index = @index_by_code.get(unicode.name_key(code))
  }

  @last_index
}

// Returns false if the row is too old, or is about no program.
pub inline fn Finder.file(
  edit self,
  edit all: [Program],
  code: Str,
  years_ago: Int,
  admissions: Admissions,
) -> Bool {
  proved require differ_only_in_history(@known, all)
  claim identical(@known, old @known) and differ_only_in_history(old all, all)

  // The row goes under its own program and year, replaces nothing, and goes nowhere else.
  claim if succeeds and have_distinct_codes(old all) {
    every at, program in old all {
      every year, was in program.history {
        if year + 1 == years_ago and unicode.name_key(program.code) == unicode.name_key(code) {
          result and was is none and all[at].history[year] == admissions
        } else {
          all[at].history[year] == was
        }
      }
    }
  }

  if years_ago > history_years { return false }
  at = @find(code) else return false
  if all[at].history[years_ago - 1] is not none { fail GaveUp {} }
  all[at].history[years_ago - 1] = admissions
  true
}

// A spreadsheet may add zeros to the front of a code, or drop them.
pub type UnpaddedCodes { as_typed: Map<Text, Text> = Map() }

pub fn UnpaddedCodes.new() -> UnpaddedCodes { UnpaddedCodes {} }

// Returns the first program's code that's this one but for leading zeros. Most histories have no
// unknown code, so the programs are only indexed at the first call.
pub fn UnpaddedCodes.find_program_code(edit self, all: [Program], code: Str) -> Text? {
  if @as_typed.is_empty() {
    for program in reverse all { @as_typed[unpadded(program.code)] = program.code }
  }

  @as_typed.get(unpadded(code))
}

fn unpadded(code: Str) -> Text {
  key = unicode.name_key(code)
  unicode.split_prefix_where(key, character => character == '0').1
}
