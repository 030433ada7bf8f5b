// Sets of programs. In a list of words, bit `at % 64` of word `at / 64` stands for program `at`.

// Words come in blocks of one cache line, so that a loop over them has no remainder.
pub const block_words = 8

pub spec fn contains(words: [u64], at: Int) -> Bool {
  0 <= at < words.size * 64 and has_bit(words[at / 64], at % 64)
}

pub fn word_count(program_count: Size) -> Size {
  claim program_count <= result * 64, result % block_words == 0

  program_count.ceil_div(64).round_up(block_words)
}

pub inline fn has(words: [u64], at: Size) -> Bool {
  claim result == contains(words, at)

  ((words[at / 64] >> (at % 64)) & 1) == 1
}

pub inline fn add(edit words: [u64], at: Size) {
  claim every other: Int {
    contains(words, other) == (contains(old words, other) or other == at)
  }

  words[at / 64] |= u64(1) << (at % 64)
}

pub inline fn remove(edit words: [u64], at: Size) {
  claim every other: Int {
    contains(words, other) == (contains(old words, other) and other != at)
  }

  words[at / 64] &= ~(u64(1) << (at % 64))
}

pub inline fn words_where(program_count: Size, is_member: fn(Size) -> Bool) -> List<u64> {
  claim result.size == word_count(program_count)
  claim every at: Int {
    contains(result, at) == (0 <= at < program_count and is_member(at))
  }

  var words = List.filled(word_count(program_count), u64(0))
  for at in 0..program_count { words[at / 64] |= u64(Int(is_member(at))) << (at % 64) }

  words
}

// A small set lists its members, so that very many of them don't take quadratic space.
pub type Subset = dense(List<u64>) | sparse(List<Size>)

pub spec fn Subset.contains(self, at: Int) -> Bool {
  match self {
    :dense(words) => contains(words, at)
    :sparse(members) => any member in members { member == at }
  }
}

const most_words_per_member = 8

pub fn Subset.new(members: [Size], program_count: Size) -> Subset {
  claim every at: Int {
    result.contains(at) == any member in members { member == at }
  }

  if members.size * most_words_per_member < word_count(program_count) { return :sparse(members) }
  var words = List.filled(word_count(program_count), u64(0))
  for at in members { add(edit words, at) }

  :dense(words)
}

pub spec fn is_listed(members: Map<Text, List<Size>>, key: Text, at: Int) -> Bool {
  members.get(key) is some(listed) and any member in listed { member == at }
}

pub fn list_under(edit members: Map<Text, List<Size>>, keys: [Text], at: Size) {
  claim every key: Text {
    every other: Size {
      is_listed(members, key, other)
        == (is_listed(old members, key, other) or (other == at and keys.has(key)))
    }
  }

  for done, each in keys {
    invariant every key: Text {
      every other: Size {
        is_listed(members, key, other)
          == (is_listed(old members, key, other) or (other == at and keys[..done].has(key)))
      }
    }

    members.get_or_insert(each, []).push(at)
  }
}

pub fn by_key(members: Map<Text, List<Size>>, program_count: Size) -> Map<Text, Subset> {
  claim every key: Text {
    every at: Size {
      (result.get(key) is some(subset) and subset.contains(at))
        == (members.get(key) is some(listed) and any member in listed { member == at })
    }
  }

  var found = Map<Text, Subset>()
  for key, listed in members { found[key] = Subset(listed, program_count) }
  found
}

// Adds the members that are also `allowed` to `words`, or with `is_replacing`, leaves only them.
// The words before `first`, which starts a block, don't matter.
pub inline fn Subset.add_allowed(
  self,
  allowed: [u64],
  edit words: [u64],
  first: Size = 0,
  is_replacing: Bool = false,
) {
  proved require first % block_words == 0, allowed.size % block_words == 0
  claim every at: Int {
    if at >= first * 64 and at < allowed.size * 64 {
      contains(words, at)
        == ((contains(old words, at) and not is_replacing)
          or (@contains(at) and contains(allowed, at)))
    }
  }

  claim every at: Int {
    if at >= allowed.size * 64 and contains(words, at) { contains(old words, at) }
  }

  match self {
    :dense(members) => add_common(
      members[first..],
      allowed[first..],
      edit words[first..members.size],
      if is_replacing { 0 } else { u64.max_value() },
    )
    :sparse(members) => {
      if is_replacing { words[first..].fill(0) }
      for at in members {
        if has(allowed, at) { add(edit words, at) }
      }
    }
  }
}

pub inline fn Subset.remove_from(self, edit words: [u64]) {
  claim every at: Int {
    contains(words, at) == (contains(old words, at) and not @contains(at))
  }

  match self {
    :dense(members) => for at, word in members { words[at] &= ~word }
    :sparse(members) => for at in members { remove(edit words, at) }
  }
}

inline fn add_common(a: [u64], b: [u64], edit words: [u64], kept: u64) {
  require a.size == words.size, b.size == words.size
  proved require b.size % block_words == 0
  claim every at, word in words { word == ((old words)[at] & kept) | (a[at] & b[at]) }

  var start: Size = 0
  while start + block_words <= words.size {
    invariant start % block_words == 0

    var block = [u64(0); block_words]
    for lane in 0..block_words {
      block[lane] = (words[start + lane] & kept) | (a[start + lane] & b[start + lane])
    }

    for lane in 0..block_words { words[start + lane] = block[lane] }
    start += block_words
  }
}
