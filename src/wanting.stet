// Picks the list of a student who has wishes: the programs that they want, and then the usual picks
// from among the others.
import ./ordering { are_distinct }
import ./picking { Safety, Summary, is_in_reach, is_safe }
import ./rules
import ./subsets { contains }
import ./sweep { Sweep }

// As `picking.is_picked`, but a wanted program may be out of reach. Those come first and in order,
// and one that's allowed is only left off a full list.
pub spec fn is_picked(
  list: [u32],
  summary: Summary,
  sweep: Sweep,
  safety: Safety,
  allowed: [u64],
  wants: [u32],
  length: Int,
) -> Bool {
  summary.count == list.size
    and summary.is_fallback == safety.is_fallback()
    and list.size <= length
    and are_distinct(list)
    and (every at in list {
      contains(allowed, at) and (wants.has(at) or is_in_reach(sweep, at))
    })
    and rules.starts_with_wanted(list, wants, summary.wanted_count)
    and (every at in wants {
      list.has(at) or not contains(allowed, at) or list.size == length
    })
    and if summary.safe_count == 0 {
      every at: Int { not (contains(allowed, at) and is_safe(sweep, safety, at)) }
    } else {
      any at in list { is_safe(sweep, safety, at) }
    }
}

// As `picking.pick`. `allowed` has the programs that the student is eligible for and hasn't ruled
// out.
pub simd fn pick(
  sweep: Sweep,
  safety: Safety,
  allowed: [u64],
  edit of_interest: [u64],
  wants: [u32],
  length: Int,
  edit picks: [u32],
  edit choices: [u32],
) -> Summary {
  proved require length >= 1 and sweep.is_nested() and are_distinct(wants)
  proved require every at: Int {
    if contains(of_interest, at) and is_in_reach(sweep, at) { contains(allowed, at) }
  }

  claim result.count <= choices.size
    and is_picked(choices[..result.count], result, sweep, safety, allowed, wants, length)

  var others = copy allowed
  for done, at in wants {
    invariant every other: Int {
      contains(others, other)
        == (contains(allowed, other) and every each in wants[..done] { each != other })
    }

    invariant every other: Int {
      if contains(of_interest, other) and is_in_reach(sweep, other) { contains(others, other) }
    }

    subsets.remove(edit others, at)
    subsets.remove(edit of_interest, at)
  }

  // The others make up the safe choices, and otherwise only get the room that no want needs.
  candidates = wants.filter(at => subsets.has(allowed, at))
  safe_quota = safety.quota(length)
  safe_count = min(safe_quota, candidates.count(at => picking.is_safe_choice(sweep, safety, at)))
  rest = picking.pick(
    sweep,
    safety,
    others,
    edit of_interest,
    safe_quota - safe_count,
    length - candidates.size,
    edit picks,
    edit choices,
  )

  top = pick_wanted(sweep, safety, candidates, safe_count, length - rest.count)
  spec bottom = choices[..rest.count]
  choices.copy_items(0, top.size, rest.count)
  choices[..top.size].copy_from(top)
  prove choices[..top.size + rest.count] == top + bottom
  prove every at in bottom { contains(allowed, at) and not wants.has(at) }
  proof wanted_come_first(top, bottom, wants, allowed)
  prove are_distinct(top + bottom)
  prove if safe_count == 0 {
    every at in candidates { not is_safe(sweep, safety, at) }
  }

  prove every at in wants {
    if contains(allowed, at) { candidates.has(at) }
  }

  prove every at in top { choices[..top.size + rest.count].has(at) }
  prove every at in bottom { choices[..top.size + rest.count].has(at) }
  Summary {
    ..rest,
    count: u32(top.size + rest.count),
    wanted_count: u32(top.size),
    safe_count: u8(safe_count + rest.safe_count),
  }
}

// Returns up to `room` candidates, in their order: the first `safe_count` safe ones, and the first
// of the others.
fn pick_wanted(
  sweep: Sweep,
  safety: Safety,
  candidates: [u32],
  safe_count: Size,
  room: Int,
) -> List<u32> {
  proved require are_distinct(candidates) and safe_count <= room
  proved require safe_count <= candidates.count(at => is_safe(sweep, safety, at))
  claim result == candidates.filter(at => result.has(at)) and are_distinct(result)
  claim result.size <= room and (result.size == room or every at in candidates { result.has(at) })
  claim safe_count == 0 or any at in result { is_safe(sweep, safety, at) }

  var picked = List<u32>(), safe_left = safe_count
  for done, at in candidates {
    invariant picked == candidates[..done].filter(each => picked.has(each)) and are_distinct(picked)
    invariant safe_left <= candidates[done..].count(each => is_safe(sweep, safety, each))
    invariant picked.size + safe_left == room
      or every each in candidates[..done] { picked.has(each) }
    invariant safe_left == safe_count or any each in picked { is_safe(sweep, safety, each) }

    proof filter_same(
      candidates[..done],
      each => picked.has(each),
      each => (picked + [at]).has(each),
    )
    if safe_left > 0 and picking.is_safe_choice(sweep, safety, at) {
      safe_left -= 1
      picked.push(at)
    } else if picked.size + safe_left < room {
      picked.push(at)
    }
  }

  picked
}

proof fn wanted_come_first(top: [u32], bottom: [u32], wants: [u32], allowed: [u64]) {
  require top == wants.filter(at => contains(allowed, at)).filter(at => top.has(at))
  require every at in bottom { not wants.has(at) }

  claim rules.starts_with_wanted(top + bottom, wants, top.size)

  filter_twice(wants, at => contains(allowed, at), at => top.has(at))
  filter_same(wants, at => contains(allowed, at) and top.has(at), at => (top + bottom).has(at))
}

proof fn filter_twice(all: [u32], first: fn(u32) -> Bool, second: fn(u32) -> Bool) {
  claim all.filter(first).filter(second) == all.filter(at => first(at) and second(at))
}
