// Sets of programs. In a list of words, bit `at % 64` of word `at / 64` stands for program `at`.

pub fn word_count(program_count: Size) -> Size { program_count.ceil_div(64) }

pub inline fn has(words: [u64], at: Size) -> Bool { ((words[at / 64] >> (at % 64)) & 1) == 1 }
pub inline fn add(edit words: [u64], at: Size) { words[at / 64] |= u64(1) << (at % 64) }
pub inline fn remove(edit words: [u64], at: Size) { words[at / 64] &= ~(u64(1) << (at % 64)) }

pub inline fn words_where(program_count: Size, is_member: fn(Size) -> Bool) -> List<u64> {
  var words = List.filled(word_count(program_count), u64(0))
  for at in 0..program_count { words[at / 64] |= u64(Int(is_member(at))) << (at % 64) }
  words
}

// A small set lists its members, so that very many of them don't take quadratic space.
pub type Subset = dense(List<u64>) | sparse(List<Size>)

const most_words_per_member = 8

pub fn Subset.new(members: [Size], program_count: Size) -> Subset {
  if members.size * most_words_per_member < word_count(program_count) { return :sparse(members) }
  var words = List.filled(word_count(program_count), u64(0))
  for at in members { add(edit words, at) }
  :dense(words)
}

// Adds the members that are also `allowed` to `words`. It may skip the words before `first`.
pub inline fn Subset.add_allowed(self, allowed: [u64], edit words: [u64], first: Size = 0) {
  match self {
    :dense(members) =>
      add_common(members[first..], allowed[first..], edit words[first..members.size])
    :sparse(members) => for at in members {
      if has(allowed, at) { add(edit words, at) }
    }
  }
}

inline fn add_common(a: [u64], b: [u64], edit words: [u64]) {
  require a.size == words.size, b.size == words.size

  for at in 0..words.size { words[at] |= a[at] & b[at] }
}
