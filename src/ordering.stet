// Sorts a list's picks, which are all different. Where there are few, counting the smaller ones
// gives each its place, in vectors and without a branch.

// `picks` needs this many items past those that are used.
pub const spare_picks = 48

pub spec fn are_distinct(picks: [u32]) -> Bool { picks.all_distinct(pick => pick) }

spec fn place_of(picks: [u32], pick: u32) -> Int { picks.count(other => other < pick) }

// Sorts the first `count` picks into `choices`.
pub inline fn put_in_order(picks: [u32], count: Size, edit choices: [u32]) {
  proved require count <= picks.size and count <= choices.size and are_distinct(picks[..count])
  claim are_distinct(choices[..count])
  claim every choice in choices[..count] { picks[..count].has(choice) }
  claim every pick in picks[..count] { choices[..count].has(pick) }

  if count > 8 * spare_picks {
    choices[..count].copy_from(picks[..count])
    choices[..count].sort()
    return
  }

  spec used = picks[..count]
  var places = [u32(0); spare_picks]
  for start in 0..count by spare_picks {
    // Different picks have different places, so those that are done stay where they were put.
    invariant every at in 0..min(start, count) { choices[place_of(used, picks[at])] == picks[at] }

    block = picks[start..start + spare_picks]
    count_smaller(picks[..count], block, edit places)
    for lane in 0..min(spare_picks, count - start) {
      invariant every at in 0..start + lane { choices[place_of(used, picks[at])] == picks[at] }

      choices[places[lane]] = block[lane]
    }
  }

  proof every_place_is_taken(used, choices[..count])
}

inline fn count_smaller(picks: [u32], block: [u32], edit places: [u32; spare_picks]) {
  proved require picks.size <= 8 * spare_picks and block.size == spare_picks
  claim every lane in 0..spare_picks { places[lane] == place_of(picks, block[lane]) }

  var row = [u32(0); spare_picks], smaller = [u32(0); spare_picks]
  for lane in 0..spare_picks { row[lane] = block[lane] }

  // These can't wrap, as none passes the number of picks. A guard would double this loop's time.
  for done, other in picks {
    invariant every each in 0..spare_picks { smaller[each] == place_of(picks[..done], row[each]) }

    for lane in 0..spare_picks {
      smaller[lane] +%= if other < row[lane] { 1 } else { 0 }
    }
  }

  for lane in 0..spare_picks { places[lane] = smaller[lane] }
}

proof fn every_place_is_taken(picks: [u32], choices: [u32]) {
  require are_distinct(picks), choices.size == picks.size
  require every pick in picks {
    place_of(picks, pick) < picks.size and choices[place_of(picks, pick)] == pick
  }

  claim every place, choice in choices { picks.has(choice) and place_of(picks, choice) == place }
  claim are_distinct(choices)

  pigeonhole_in_range(picks, pick => place_of(picks, pick), 0, picks.size)
}
