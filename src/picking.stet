// Picks the programs of one student's list, from sets of programs. It follows the same rules as
// `application.build`.
import masks
import ./bands { list_bands }
import ./ordering { are_distinct }
import ./search { Search }
import ./subsets { contains }
import ./sweep { SafeRow, Sweep, band_count, bands_are_apart, safe_row }

const most_safe_picks = 3

// This is a position in `list_bands`.
const lowest_band = list_bands.find_min_by(band => band.low) else panic("there are bands")

// What a list would have had without the student's wishes, and lacks with them.
pub type Loss = nothing | every_safe | every_in_reach

// The first `wanted_count` of a list's choices are wanted, and the last `outside_count` are outside
// the student's interests. With `is_fallback`, `safe_count` is of what was picked in place of the
// safe choices.
pub data Summary {
  count: u32 = 0,
  wanted_count: u32 = 0,
  safe_count: u8 = 0,
  outside_count: u8 = 0,
  is_fallback: Bool = false,
  loss: Loss = :nothing,
}

pub fn Summary.has_safe_choice(self) -> Bool { @safe_count > 0 and not @is_fallback }

pub fn loss(without_wishes: Summary, with_wishes: Summary) -> Loss {
  if without_wishes.has_safe_choice() and not with_wishes.has_safe_choice() { return :every_safe }
  if with_wishes.count == 0 and without_wishes.count > 0 { :every_in_reach } else { :nothing }
}

// What counts as safe while one list is picked: the programs in a row that have a history.
pub data Safety { row: SafeRow, without_history: [u64] }

// If no open program is safe, it falls back on the first row that has one. Those there all have the
// same chance, which is the highest of any that would usually be safe.
pub inline fn Safety.new(sweep: Sweep, without_history: [u64], open: [u64]) -> Safety {
  claim result.without_history == without_history and is_strictest(sweep, result, open)

  var row: SafeRow = safe_row
  while row < sweep.timetable.last_row
      and not has_safe(sweep, Safety { row, without_history }, open) {
    row += 1
  }

  Safety { row, without_history }
}

// It's the first row that has an open program with a history, or else the last.
pub spec fn is_strictest(sweep: Sweep, safety: Safety, open: [u64]) -> Bool {
  safety.row <= sweep.timetable.last_row
    and (safety.row == sweep.timetable.last_row or not has_no_safe(sweep, safety, open))
    and every row in safe_row..safety.row { has_no_safe(sweep, Safety { ..safety, row }, open) }
}

spec fn has_no_safe(sweep: Sweep, safety: Safety, open: [u64]) -> Bool {
  every at: Int { not (contains(open, at) and is_safe(sweep, safety, at)) }
}

inline fn has_safe(sweep: Sweep, safety: Safety, open: [u64]) -> Bool {
  claim result == not has_no_safe(sweep, safety, open)

  reaching_safe = sweep.reaching(safety.row)
  for word in first_block(sweep, safety.row)..open.size {
    if (open[word] & reaching_safe[word] & ~safety.without_history[word]) != 0 { return true }
  }

  false
}

pub inline fn Safety.is_fallback(self) -> Bool { @row != safe_row }

// How many safe choices are picked first.
pub inline fn Safety.quota(self, length: Int) -> Size {
  if @is_fallback() { 1 } else { min(most_safe_picks, length.ceil_div(3)) }
}

// No word before this one has a program that could be picked.
pub inline fn first_word(sweep: Sweep) -> Size {
  claim result % subsets.block_words == 0
  claim every at: Int {
    if is_in_reach(sweep, at) { at >= result * 64 }
  }

  first_block(sweep, lowest_band)
}

inline fn first_block(sweep: Sweep, row: Size) -> Size {
  claim result % subsets.block_words == 0
  claim every at: Int {
    if sweep.has(row, at) { at >= result * 64 }
  }

  sweep.first_words[row] & ~(subsets.block_words - 1)
}

pub spec fn is_in_reach(sweep: Sweep, at: Int) -> Bool { sweep.has(lowest_band, at) }

pub spec fn is_safe(sweep: Sweep, safety: Safety, at: Int) -> Bool {
  sweep.has(safety.row, at) and not contains(safety.without_history, at)
}

pub inline fn is_safe_choice(sweep: Sweep, safety: Safety, at: Size) -> Bool {
  claim result == is_safe(sweep, safety, at)

  subsets.has(sweep.reaching(safety.row), at) and not subsets.has(safety.without_history, at)
}

// The list has different programs that are open and in reach. If any safe ones were asked for,
// it has one if any is open.
pub spec fn is_picked(
  list: [u32],
  summary: Summary,
  sweep: Sweep,
  safety: Safety,
  open: [u64],
  safe_asked: Int,
) -> Bool {
  summary.count == list.size
    and summary.wanted_count == 0
    and summary.is_fallback == safety.is_fallback()
    and are_distinct(list)
    and (every at in list { contains(open, at) and is_in_reach(sweep, at) })
    and if summary.safe_count == 0 {
      safe_asked == 0 or every at: Int { not (contains(open, at) and is_safe(sweep, safety, at)) }
    } else {
      any at in list { is_safe(sweep, safety, at) }
    }
}

// Fills `choices` with the indexes of programs, in the list's order. `open` has those that the
// student is eligible for, and `of_interest` those of them that are of interest, less some on
// return. Up to `safe_asked` safe choices are picked, even if the list has less `room` than that.
pub inline fn pick(
  sweep: Sweep,
  safety: Safety,
  open: [u64],
  edit of_interest: [u64],
  safe_asked: Size,
  room: Int,
  edit picks: [u32],
  edit choices: [u32],
) -> Summary {
  proved require sweep.is_nested()
  proved require every at: Int {
    if contains(of_interest, at) and is_in_reach(sweep, at) { contains(open, at) }
  }

  claim result.count <= choices.size
    and is_picked(choices[..result.count], result, sweep, safety, open, safe_asked)
  claim result.count <= max(room, safe_asked)

  // Safe choices are picked first, so that nothing crowds them out.
  inside_count = pick_safe(sweep, safety, edit of_interest, edit picks, safe_asked)
  var outside = [u32(0); most_safe_picks]
  outside_count = pick_safe_outside(
    sweep,
    safety,
    open,
    edit of_interest,
    picks[..inside_count],
    edit outside[..safe_asked - inside_count],
  )

  spec safe_picks = picks[..inside_count]
  prove every at in safe_picks { not contains(of_interest, at) }
  longest = min(max(room, inside_count + outside_count), choices.size)
  count = pick_in_turns(sweep, of_interest, edit picks[..longest - outside_count], inside_count)
  prove every at in picks[..count] {
    contains(open, at) and is_in_reach(sweep, at) and not outside[..outside_count].has(at)
  }

  ordering.put_in_order(picks, count, edit choices)
  spec ordered = choices[..count]
  for at in 0..outside_count {
    invariant choices[..count] == ordered
      and every done in 0..at { choices[count + done] == outside[done] }
    invariant count + at <= choices.size

    choices[count + at] = outside[at]
  }

  prove choices[..count + outside_count] == ordered + outside[..outside_count]
  prove if inside_count > 0 { ordered.has(safe_picks[0]) }
  Summary {
    count: u32(count + outside_count),
    safe_count: u8(inside_count + outside_count),
    outside_count: u8(outside_count),
    is_fallback: safety.is_fallback(),
  }
}

// Moves up to `most` of the most selective safe programs from `of_interest` to `picks`, and counts
// them.
inline fn pick_safe(
  sweep: Sweep,
  safety: Safety,
  edit of_interest: [u64],
  edit picks: [u32],
  most: Size,
) -> Size {
  claim result <= most and result <= picks.size and are_distinct(picks[..result])
  claim every at in picks[..result] {
    is_safe(sweep, safety, at) and contains(old of_interest, at) and not contains(of_interest, at)
  }

  claim every at: Int {
    if contains(of_interest, at) { contains(old of_interest, at) }
  }

  reaching_safe = sweep.reaching(safety.row)
  var count: Size = 0, search = Search(first_block(sweep, safety.row))
  while count < most and search.has_more(of_interest, reaching_safe, safety.without_history) {
    invariant every at in picks[..count] {
      is_safe(sweep, safety, at) and contains(old of_interest, at) and not contains(of_interest, at)
    }

    invariant every at: Int {
      if contains(of_interest, at) { contains(old of_interest, at) }
    }

    invariant every at: Int {
      if search.holds(at) { is_safe(sweep, safety, at) and contains(of_interest, at) }
    }

    picks[count] = search.take_next()
    subsets.remove(edit of_interest, picks[count])
    count += 1
  }

  count
}

// Fills `outside` with the most selective safe programs that haven't been `picked`, as far as there
// are any, and counts them. None of them is left in `of_interest`.
inline fn pick_safe_outside(
  sweep: Sweep,
  safety: Safety,
  open: [u64],
  edit of_interest: [u64],
  picked: [u32],
  edit outside: [u32],
) -> Size {
  claim result <= outside.size and are_distinct(outside[..result])
  claim every at in outside[..result] {
    contains(open, at)
      and is_safe(sweep, safety, at)
      and not picked.has(at)
      and not contains(of_interest, at)
  }

  claim every at: Int {
    if contains(of_interest, at) { contains(old of_interest, at) }
  }

  claim if picked.size == 0 and result == 0 and outside.size > 0 {
    every at: Int { not (contains(open, at) and is_safe(sweep, safety, at)) }
  }

  reaching_safe = sweep.reaching(safety.row)
  var count: Size = 0
  for word in first_block(sweep, safety.row)..open.size {
    invariant count <= outside.size and are_distinct(outside[..count])

    invariant if picked.size == 0 and count == 0 {
      every at in 0..word * 64 { not (contains(open, at) and is_safe(sweep, safety, at)) }
    }

    if count == outside.size { break }
    var safe = open[word] & reaching_safe[word] & ~safety.without_history[word]
    spec whole = safe

    while safe != 0 and count < outside.size {
      invariant every at in outside[..count] {
        contains(open, at)
          and is_safe(sweep, safety, at)
          and not picked.has(at)
          and not contains(of_interest, at)
          and at < word * 64 + 64
          and not has_bit(safe, at - word * 64)
      }

      invariant every bit in 0..64 {
        if has_bit(safe, bit) { has_bit(whole, bit) }
      }

      invariant if picked.size == 0 and count == 0 {
        safe == whole
          and every at in 0..word * 64 { not (contains(open, at) and is_safe(sweep, safety, at)) }
      }

      found = u32(word * 64 + masks.first_set_bit(safe))
      safe = masks.clear_first_set_bit(safe)
      if picked.has(found) { continue }
      subsets.remove(edit of_interest, found)
      outside[count] = found
      count += 1
    }
  }

  count
}

type Turn = u8 where it < band_count

// Each search holds only programs of interest in its own band, and is past those that were picked.
spec fn are_in_step(searches: [Search], sweep: Sweep, of_interest: [u64], picked: [u32]) -> Bool {
  every band, search in searches {
    (every at: Int {
      if search.holds(at) { contains(of_interest, at) and sweep.is_in(band, at) }
    })
      and every at in picked {
        if contains(of_interest, at) and sweep.is_in(band, at) { search.is_past(at) }
      }
  }
}

// Each band in turn adds its most selective program, until `picks` is full or there are no more.
// Returns how many picks there are then.
inline fn pick_in_turns(sweep: Sweep, of_interest: [u64], edit picks: [u32], first: Size) -> Size {
  require first <= picks.size
  proved require sweep.is_nested()
  proved require if first <= picks.size {
    are_distinct(picks[..first]) and every at in picks[..first] { not contains(of_interest, at) }
  }

  claim first <= result <= picks.size and are_distinct(picks[..result])
  claim every at in 0..first { picks[at] == (old picks)[at] }
  claim every at in first..result {
    contains(of_interest, picks[at]) and is_in_reach(sweep, picks[at])
  }

  var searches = [Search(0); band_count]
  for band in 0..band_count {
    searches[band].look_from(
      first_block(sweep, band),
      of_interest,
      sweep.reaching(band),
      sweep.above(band),
    )
  }

  // The bands that haven't run out are linked in a ring.
  var after: [Turn; band_count] = [1, 2, 3, 4, 5, 0], last: Turn = band_count - 1
  for count in first..picks.size {
    // No search can give a program that's been picked, which is why none is picked twice.
    invariant are_in_step(searches, sweep, of_interest, picks[..count])
      and are_distinct(picks[..count])

    var band = after[last]
    while searches[band].words_left == 0
        and not searches[band].has_more(of_interest, sweep.reaching(band), sweep.above(band)) {
      invariant are_in_step(searches, sweep, of_interest, picks[..count])

      if band == last { return count }
      band = after[band]
      after[last] = band
    }

    picks[count] = searches[band].take_next()
    proof bands_are_apart(sweep, band, picks[count])
    last = band
  }

  picks.size
}
