// Picks the list of a student who has wishes: the programs that they want, and then the usual picks
// from among the others.
import ./anchoring { Anchors }
import ./ordering { are_distinct }
import ./picking { Summary, is_in_reach }
import ./rules
import ./subsets { contains }
import ./sweep { Sweep }

// As `picking.is_picked`, but a wanted program may be out of reach. Those come first and in order,
// and one that's allowed is only left off a full list.
pub spec fn is_picked(
  list: [u32],
  summary: Summary,
  sweep: Sweep,
  anchors: Anchors,
  allowed: [u64],
  wants: [u32],
  length: Int,
) -> Bool {
  summary.count == list.size
    and list.size <= length
    and are_distinct(list)
    and (every at in list {
      contains(allowed, at) and (wants.has(at) or is_in_reach(sweep, at))
    })
    and rules.starts_with_wanted(list, wants, summary.wanted_count)
    and (every at in wants {
      list.has(at) or not contains(allowed, at) or list.size == length
    })
    and picking.is_anchored(list, summary, sweep, anchors, allowed)
}

// As `picking.pick`. `allowed` has the programs that the student is eligible for and hasn't ruled
// out.
pub simd fn pick(
  sweep: Sweep,
  anchors: Anchors,
  allowed: [u64],
  edit of_interest: [u64],
  wants: [u32],
  length: Int,
  edit picks: [u32],
  edit choices: [u32],
) -> Summary {
  proved require length >= 1 and sweep.is_nested() and are_distinct(wants)
  proved require every at: Int {
    if contains(of_interest, at) and is_in_reach(sweep, at) { contains(allowed, at) }
  }

  claim result.count <= choices.size
    and is_picked(choices[..result.count], result, sweep, anchors, allowed, wants, length)

  var others = copy allowed
  for done, at in wants {
    invariant every other: Int {
      contains(others, other)
        == (contains(allowed, other) and every each in wants[..done] { each != other })
    }

    subsets.remove(edit others, at)
    subsets.remove(edit of_interest, at)
  }

  // The others make up the anchors, and otherwise only get the room that no want needs.
  candidates = wants.filter(at => subsets.has(allowed, at))
  quota = anchors.quota(length)
  anchor_count = min(quota, candidates.count(at => anchors.has(sweep, at)))
  prove if anchor_count == 0 {
    every at in candidates { not anchors.contains(sweep, at) }
  }

  rest = picking.pick(
    sweep,
    anchors,
    others,
    edit of_interest,
    quota - anchor_count,
    length - candidates.size,
    edit picks,
    edit choices,
  )

  top = pick_wanted(sweep, anchors, candidates, anchor_count, length - rest.count)
  spec bottom = choices[..rest.count]
  choices.copy_items(0, top.size, rest.count)
  choices[..top.size].copy_from(top)
  prove choices[..top.size + rest.count] == top + bottom
  prove every at in bottom { contains(allowed, at) and not wants.has(at) }
  proof wanted_come_first(top, bottom, wants, allowed)
  prove are_distinct(top + bottom)
  prove every at in bottom { choices[..top.size + rest.count].has(at) }
  Summary {
    ..rest,
    count: u32(top.size + rest.count),
    wanted_count: u32(top.size),
    has_safe_choice: rest.has_safe_choice or (anchors.are_safe() and anchor_count > 0),
  }
}

// Returns up to `room` candidates, in their order: the first `anchor_count` anchors, and the first
// of the others.
fn pick_wanted(
  sweep: Sweep,
  anchors: Anchors,
  candidates: [u32],
  anchor_count: Size,
  room: Int,
) -> List<u32> {
  proved require are_distinct(candidates) and anchor_count <= room
  proved require anchor_count <= candidates.count(at => anchors.contains(sweep, at))
  claim result == candidates.filter(at => result.has(at)) and are_distinct(result)
  claim result.size <= room and (result.size == room or every at in candidates { result.has(at) })
  claim anchor_count == 0 or any at in result { anchors.contains(sweep, at) }

  var picked = List<u32>(), anchors_left = anchor_count
  for done, at in candidates {
    invariant picked == candidates[..done].filter(each => picked.has(each)) and are_distinct(picked)
    invariant anchors_left <= candidates[done..].count(each => anchors.contains(sweep, each))
    invariant picked.size + anchors_left == room
      or every each in candidates[..done] { picked.has(each) }
    invariant anchors_left == anchor_count or any each in picked { anchors.contains(sweep, each) }

    proof filter_same(
      candidates[..done],
      each => picked.has(each),
      each => (picked + [at]).has(each),
    )
    if anchors_left > 0 and anchors.has(sweep, at) {
      anchors_left -= 1
      picked.push(at)
    } else if picked.size + anchors_left < room {
      picked.push(at)
    }
  }

  picked
}

proof fn wanted_come_first(top: [u32], bottom: [u32], wants: [u32], allowed: [u64]) {
  require top == wants.filter(at => contains(allowed, at)).filter(at => top.has(at))
  require every at in bottom { not wants.has(at) }

  claim rules.starts_with_wanted(top + bottom, wants, top.size)

  filter_twice(wants, at => contains(allowed, at), at => top.has(at))
  filter_same(wants, at => contains(allowed, at) and top.has(at), at => (top + bottom).has(at))
}

proof fn filter_twice(all: [u32], first: fn(u32) -> Bool, second: fn(u32) -> Bool) {
  claim all.filter(first).filter(second) == all.filter(at => first(at) and second(at))
}
