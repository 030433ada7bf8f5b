// Picks the programs of one student's list, from sets of programs. It follows the same rules as
// `application.build`.
import masks
import ./bands { list_bands, safe_band }
import ./subsets
import ./sweep { Sweep, band_count }

const safe_choices_wanted = 3

// These are positions in `list_bands`.
const lowest_band = list_bands.find_min_by(band => band.low) else panic("there are bands")

const lowest_safe_band =
  list_bands.find_where(band => band.low == safe_band.low) else panic("one starts there")

// The last `outside_count` of a list's choices are outside the student's interests.
pub data Summary { count: u32 = 0, safe_count: u8 = 0, outside_count: u8 = 0 }

// No word before this one has a program that could be picked.
pub inline fn first_word(sweep: Sweep) -> Size { first_block(sweep, lowest_band) }

inline fn first_block(sweep: Sweep, band: Size) -> Size {
  sweep.first_words[band] & ~(subsets.block_words - 1)
}

// Fills `choices` with the indexes of programs, in the list's order. `open` has those that the
// student is eligible for, and `wanted` those of them that are of interest, less some on return.
pub inline fn pick(
  sweep: Sweep,
  without_history: [u64],
  open: [u64],
  edit wanted: [u64],
  length: Int,
  edit picks: [u32],
  edit choices: [u32],
) -> Summary {
  // Safe choices are picked first, so that nothing crowds them out.
  safe_wanted = min(safe_choices_wanted, length.ceil_div(3))
  (reaching_safe, start) = (sweep.reaching(lowest_safe_band), first_block(sweep, lowest_safe_band))
  var count: Size = 0, search = Search { next_word: start }
  while count < safe_wanted and search.has_more(wanted, reaching_safe, without_history) {
    picks[count] = search.take_next()
    subsets.remove(edit wanted, picks[count])
    count += 1
  }

  var outside = [u32(0); safe_choices_wanted], outside_count: Size = 0
  for word in start..open.size {
    if count + outside_count == safe_wanted { break }
    var safe = open[word] & reaching_safe[word] & ~without_history[word]
    while safe != 0 and count + outside_count < safe_wanted {
      at = u32(word * 64 + masks.first_set_bit(safe))
      safe = masks.clear_first_set_bit(safe)
      if picks[..count].has(at) { continue }
      outside[outside_count] = at
      outside_count += 1
    }
  }

  safe_count = count + outside_count
  count = pick_in_turns(sweep, wanted, edit picks[..choices.size - outside_count], count)
  put_in_order(picks, count, edit choices)
  for at in 0..outside_count { choices[count + at] = outside[at] }
  Summary {
    count: u32(count + outside_count),
    safe_count: u8(safe_count),
    outside_count: u8(outside_count),
  }
}

type Turn = u8 where it < band_count

// Each band in turn adds its most selective program, until `picks` is full or there are no more.
// Returns how many picks there are then.
inline fn pick_in_turns(sweep: Sweep, wanted: [u64], edit picks: [u32], first: Size) -> Size {
  var searches = [Search { next_word: 0 }; band_count]
  for band in 0..band_count {
    searches[band].next_word = first_block(sweep, band)
    searches[band].look_ahead(wanted, sweep.reaching(band), sweep.above(band))
  }

  // The bands that haven't run out are linked in a ring.
  var after: [Turn; band_count] = [1, 2, 3, 4, 5, 0], last: Turn = band_count - 1
  for count in first..picks.size {
    var band = after[last]
    while searches[band].words_left == 0
        and not searches[band].has_more(wanted, sweep.reaching(band), sweep.above(band)) {
      if band == last { return count }
      band = after[band]
      after[last] = band
    }

    picks[count] = searches[band].take_next()
    last = band
  }

  picks.size
}

const window = sweep.spare_words

// Goes through the programs that are in two sets but not in a third, a window of words at a time.
type Search {
  next_word: Size,
  window_start: u32 = 0,  // The program that the window's first bit stands for.
  words: [u64; window] = [0; window],
  words_left: u32 = 0,  // A bit for each of them that isn't empty.
}

inline fn Search.look_ahead(edit self, a: [u64], b: [u64], excluded: [u64]) {
  (start, end) = (@next_word, @next_word + window)
  (a_words, b_words, excluded_words) = (a[start..end], b[start..end], excluded[start..end])
  var words = [u64(0); window]
  for lane in 0..window {
    words[lane] = a_words[lane] & b_words[lane] & ~excluded_words[lane]
  }

  for lane in 0..window { @words[lane] = words[lane] }
  @words_left = masks.bitmask_x32(lane => words[lane] != 0)
  (@window_start, @next_word) = (u32(start * 64), end)
}

inline fn Search.has_more(edit self, a: [u64], b: [u64], excluded: [u64]) -> Bool {
  while @words_left == 0 {
    if @next_word + window >= a.size { return false }
    @look_ahead(a, b, excluded)
  }

  true
}

inline fn Search.take_next(edit self) -> u32 {
  require @words_left != 0

  lane = @words_left.trailing_zeros()
  word = @words[lane]
  rest = masks.clear_first_set_bit(word)
  @words[lane] = rest
  @words_left &= @words_left - u32(Int(rest == 0))
  @window_start + u32(lane * 64 + masks.first_set_bit(word))
}

// `picks` needs this many items past those that are used.
pub const spare_picks = 48

// Sorts the first `count` picks into `choices`. Where there are few, counting the smaller ones
// gives each its place, in vectors and without a branch.
inline fn put_in_order(picks: [u32], count: Size, edit choices: [u32]) {
  if count > 8 * spare_picks {
    choices[..count].copy_from(picks[..count])
    choices[..count].sort()
    return
  }

  var places = [u32(0); spare_picks]
  for start in 0..count by spare_picks {
    block = picks[start..start + spare_picks]
    var row = [u32(0); spare_picks], smaller = [u32(0); spare_picks]
    for lane in 0..spare_picks { row[lane] = block[lane] }

    // These can't wrap, as none passes `count`. A guard would double this loop's time.
    for other in picks[..count] {
      for lane in 0..spare_picks {
        smaller[lane] +%= if other < row[lane] { 1 } else { 0 }
      }
    }

    for lane in 0..spare_picks { places[lane] = smaller[lane] }
    for lane in 0..min(spare_picks, count - start) { choices[places[lane]] = block[lane] }
  }
}
