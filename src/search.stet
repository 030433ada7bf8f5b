// Goes through the programs that are in two sets but not in a third, a window of words at a time.
import masks
import ./subsets { contains }
import ./sweep

const window = sweep.spare_words

pub type Search {
  next_word: Size,
  window_start: u32 = 0,  // The program that the window's first bit stands for.
  words: [u64; window] = [0; window],
  pub readonly words_left: u32 = 0,  // A bit for each of them that isn't empty.
}
  claim every lane in 0..window { has_bit32(@words_left, lane) == (@words[lane] != 0) }
  claim @words_left == 0 or @window_start + window * 64 == @next_word * 64

// The program has been found, and hasn't been taken.
pub spec fn Search.holds(self, at: Int) -> Bool { contains(@words, at - @window_start) }

// The search can't give this program from now on.
pub spec fn Search.is_past(self, at: Int) -> Bool { at < @next_word * 64 and not @holds(at) }

pub inline fn Search.new(first_word: Size) -> Search {
  claim every at: Int { not result.holds(at) }

  Search { next_word: first_word }
}

// Moves the window to the word `start`.
pub inline fn Search.look_from(edit self, start: Size, a: [u64], b: [u64], excluded: [u64]) {
  claim every at: Int {
    if @holds(at) {
      contains(a, at) and contains(b, at) and not contains(excluded, at)
    }
  }

  claim every at: Int {
    if at < start * 64 { @is_past(at) }
  }

  end = start + window
  (a_words, b_words, excluded_words) = (a[start..end], b[start..end], excluded[start..end])
  var words = [u64(0); window]
  for lane in 0..window {
    words[lane] = a_words[lane] & b_words[lane] & ~excluded_words[lane]
  }

  for lane in 0..window { @words[lane] = words[lane] }
  @words_left = masks.bitmask_x32(lane => words[lane] != 0)
  (@window_start, @next_word) = (u32(start * 64), end)
}

pub inline fn Search.has_more(edit self, a: [u64], b: [u64], excluded: [u64]) -> Bool {
  claim every at: Int {
    if @holds(at) {
      (old self).holds(at) or (contains(a, at) and contains(b, at) and not contains(excluded, at))
    }
  }

  claim every at: Int {
    if (old self).is_past(at) { @is_past(at) }
  }

  while @words_left == 0 {
    if @next_word + window >= a.size { return false }
    @look_from(@next_word, a, b, excluded)
  }

  true
}

pub inline fn Search.take_next(edit self) -> u32 {
  require @words_left != 0
  claim (old self).holds(result) and @is_past(result)
  claim every at: Int {
    if @holds(at) { (old self).holds(at) }
  }

  claim every at: Int {
    if (old self).is_past(at) { @is_past(at) }
  }

  lane = @words_left.trailing_zeros()
  word = @words[lane]
  rest = masks.clear_first_set_bit(word)
  @words[lane] = rest
  @words_left &= @words_left - u32(Int(rest == 0))
  @window_start + u32(lane * 64 + masks.first_set_bit(word))
}
