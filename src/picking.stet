// Picks the programs of one student's list, from sets of programs. It follows the same rules as
// the plain builder in checks/application.stet.
import masks
import ./anchoring { Anchors, most_anchors }
import ./bands { list_bands }
import ./ordering { are_distinct }
import ./search { Search }
import ./subsets { contains }
import ./sweep { Sweep, band_count, bands_are_apart }

// This is a position in `list_bands`.
const lowest_band = list_bands.find_min_by(band => band.low) else panic("there are bands")

// What a list would have had without the student's wishes, and lacks with them.
pub type Loss = nothing | every_safe | every_in_reach

// The first `wanted_count` of a list's choices are wanted, and the last `outside_count` are outside
// the student's interests.
pub data Summary {
  count: u32 = 0,
  wanted_count: u32 = 0,
  outside_count: u8 = 0,
  has_safe_choice: Bool = false,
  loss: Loss = :nothing,
}

pub fn loss(without_wishes: Summary, with_wishes: Summary) -> Loss {
  if without_wishes.has_safe_choice and not with_wishes.has_safe_choice { return :every_safe }
  if with_wishes.count == 0 and without_wishes.count > 0 { :every_in_reach } else { :nothing }
}

// No word before this one has a program that could be picked.
pub inline fn first_word(sweep: Sweep) -> Size {
  claim result % subsets.block_words == 0
  claim every at: Int {
    if is_in_reach(sweep, at) { at >= result * 64 }
  }

  sweep.first_block(lowest_band)
}

pub spec fn is_in_reach(sweep: Sweep, at: Int) -> Bool { sweep.has(lowest_band, at) }

// The list has an anchor if any is open, and its summary says whether that's a safe choice.
pub spec fn is_anchored(
  list: [u32],
  summary: Summary,
  sweep: Sweep,
  anchors: Anchors,
  open: [u64],
) -> Bool {
  if anchors.none_open(sweep, open) { return not summary.has_safe_choice }
  summary.has_safe_choice == anchors.are_safe() and any at in list { anchors.contains(sweep, at) }
}

// The list has different programs that are open and in reach, and is anchored if that was asked.
pub spec fn is_picked(
  list: [u32],
  summary: Summary,
  sweep: Sweep,
  anchors: Anchors,
  open: [u64],
  anchors_asked: Int,
) -> Bool {
  summary.count == list.size
    and summary.wanted_count == 0
    and are_distinct(list)
    and (every at in list { contains(open, at) and is_in_reach(sweep, at) })
    and if anchors_asked == 0 {
      not summary.has_safe_choice
    } else {
      is_anchored(list, summary, sweep, anchors, open)
    }
}

// Fills `choices` with the indexes of programs, in the list's order. `open` has those that the
// student is eligible for, and `of_interest` those of them that are of interest, less some on
// return. Up to `anchors_asked` anchors are picked, even if the list has less `room` than that.
pub inline fn pick(
  sweep: Sweep,
  anchors: Anchors,
  open: [u64],
  edit of_interest: [u64],
  anchors_asked: Size,
  room: Int,
  edit picks: [u32],
  edit choices: [u32],
) -> Summary {
  proved require sweep.is_nested()
  proved require every at: Int {
    if contains(of_interest, at) and is_in_reach(sweep, at) { contains(open, at) }
  }

  claim result.count <= choices.size
    and is_picked(choices[..result.count], result, sweep, anchors, open, anchors_asked)
  claim result.count <= max(room, anchors_asked)

  inside_count = pick_anchors(sweep, anchors, edit of_interest, edit picks, anchors_asked)
  var outside = [u32(0); most_anchors]
  outside_count = pick_anchors_outside(
    sweep,
    anchors,
    open,
    edit of_interest,
    picks[..inside_count],
    edit outside[..anchors_asked - inside_count],
  )

  spec inside = picks[..inside_count]
  prove every at in inside { not contains(of_interest, at) }
  longest = min(max(room, inside_count + outside_count), choices.size)
  count = pick_in_turns(sweep, of_interest, edit picks[..longest - outside_count], inside_count)
  prove every at in picks[..count] {
    contains(open, at) and is_in_reach(sweep, at) and not outside[..outside_count].has(at)
  }

  ordering.put_in_order(picks, count, edit choices)
  spec ordered = choices[..count]
  for at in 0..outside_count {
    invariant choices[..count] == ordered
      and every done in 0..at { choices[count + done] == outside[done] }
    invariant count + at <= choices.size

    choices[count + at] = outside[at]
  }

  prove choices[..count + outside_count] == ordered + outside[..outside_count]
  prove if inside_count > 0 { ordered.has(inside[0]) }
  Summary {
    count: u32(count + outside_count),
    outside_count: u8(outside_count),
    has_safe_choice: anchors.are_safe() and inside_count + outside_count > 0,
  }
}

// Moves up to `most` of the most selective anchors from `of_interest` to `picks`, and counts them.
inline fn pick_anchors(
  sweep: Sweep,
  anchors: Anchors,
  edit of_interest: [u64],
  edit picks: [u32],
  most: Size,
) -> Size {
  claim result <= most and result <= picks.size and are_distinct(picks[..result])
  claim every at in picks[..result] {
    anchors.contains(sweep, at) and contains(old of_interest, at) and not contains(of_interest, at)
  }

  claim every at: Int {
    if contains(of_interest, at) { contains(old of_interest, at) }
  }

  reaching = sweep.reaching(anchors.row)
  var count: Size = 0, search = Search(sweep.first_block(anchors.row))
  while count < most and search.has_more(of_interest, reaching, anchors.without_history) {
    invariant every at in picks[..count] {
      anchors.contains(sweep, at)
        and contains(old of_interest, at)
        and not contains(of_interest, at)
    }

    invariant every at: Int {
      if contains(of_interest, at) { contains(old of_interest, at) }
    }

    invariant every at: Int {
      if search.holds(at) { anchors.contains(sweep, at) and contains(of_interest, at) }
    }

    picks[count] = search.take_next()
    subsets.remove(edit of_interest, picks[count])
    count += 1
  }

  count
}

// Fills `outside` with the most selective anchors that haven't been `picked`, as far as there are
// any, and counts them. None of them is left in `of_interest`.
inline fn pick_anchors_outside(
  sweep: Sweep,
  anchors: Anchors,
  open: [u64],
  edit of_interest: [u64],
  picked: [u32],
  edit outside: [u32],
) -> Size {
  claim result <= outside.size and are_distinct(outside[..result])
  claim every at in outside[..result] {
    contains(open, at)
      and anchors.contains(sweep, at)
      and not picked.has(at)
      and not contains(of_interest, at)
  }

  claim every at: Int {
    if contains(of_interest, at) { contains(old of_interest, at) }
  }

  claim if picked.size == 0 and result == 0 and outside.size > 0 { anchors.none_open(sweep, open) }

  reaching = sweep.reaching(anchors.row)
  var count: Size = 0
  for word in sweep.first_block(anchors.row)..open.size {
    invariant count <= outside.size and are_distinct(outside[..count])

    invariant if picked.size == 0 and count == 0 {
      anchors.none_open_before(sweep, open, word * 64)
    }

    if count == outside.size { break }
    var left = open[word] & reaching[word] & ~anchors.without_history[word]
    spec whole = left

    while left != 0 and count < outside.size {
      invariant every at in outside[..count] {
        contains(open, at)
          and anchors.contains(sweep, at)
          and not picked.has(at)
          and not contains(of_interest, at)
          and at < word * 64 + 64
          and not has_bit(left, at - word * 64)
      }

      invariant every bit in 0..64 {
        if has_bit(left, bit) { has_bit(whole, bit) }
      }

      invariant if picked.size == 0 and count == 0 {
        left == whole and anchors.none_open_before(sweep, open, word * 64)
      }

      found = u32(word * 64 + masks.first_set_bit(left))
      left = masks.clear_first_set_bit(left)
      if picked.has(found) { continue }
      subsets.remove(edit of_interest, found)
      outside[count] = found
      count += 1
    }
  }

  count
}

type Turn = u8 where it < band_count

// Each search holds only programs of interest in its own band, and is past those that were picked.
spec fn are_in_step(searches: [Search], sweep: Sweep, of_interest: [u64], picked: [u32]) -> Bool {
  every band, search in searches {
    (every at: Int {
      if search.holds(at) { contains(of_interest, at) and sweep.is_in(band, at) }
    })
      and every at in picked {
        if contains(of_interest, at) and sweep.is_in(band, at) { search.is_past(at) }
      }
  }
}

// Each band in turn adds its most selective program, until `picks` is full or there are no more.
// Returns how many picks there are then.
inline fn pick_in_turns(sweep: Sweep, of_interest: [u64], edit picks: [u32], first: Size) -> Size {
  require first <= picks.size
  proved require sweep.is_nested()
  proved require if first <= picks.size {
    are_distinct(picks[..first]) and every at in picks[..first] { not contains(of_interest, at) }
  }

  claim first <= result <= picks.size and are_distinct(picks[..result])
  claim every at in 0..first { picks[at] == (old picks)[at] }
  claim every at in first..result {
    contains(of_interest, picks[at]) and is_in_reach(sweep, picks[at])
  }

  var searches = [Search(0); band_count]
  for band in 0..band_count {
    searches[band].look_from(
      sweep.first_block(band),
      of_interest,
      sweep.reaching(band),
      sweep.above(band),
    )
  }

  // The bands that haven't run out are linked in a ring.
  var after: [Turn; band_count] = [1, 2, 3, 4, 5, 0], last: Turn = band_count - 1
  for count in first..picks.size {
    // No search can give a program that's been picked, which is why none is picked twice.
    invariant are_in_step(searches, sweep, of_interest, picks[..count])
      and are_distinct(picks[..count])

    var band = after[last]
    while searches[band].words_left == 0
        and not searches[band].has_more(of_interest, sweep.reaching(band), sweep.above(band)) {
      invariant are_in_step(searches, sweep, of_interest, picks[..count])

      if band == last { return count }
      band = after[band]
      after[last] = band
    }

    picks[count] = searches[band].take_next()
    proof bands_are_apart(sweep, band, picks[count])
    last = band
  }

  picks.size
}
