// The rules about an application list, as NOTES.md gives them. They're for claims, and never run. A
// list has indexes into `entries`.
import ./catalog { Entry }
import ./chance { SafeFrom }
import ./keywords { Keyword }
import ./ranks { Rank }
import ./wishes { LeftOff, Wishes }

pub spec fn has_no_repeat(list: [u32]) -> Bool { list.all_distinct(at => at) }

pub spec fn has_only_eligible(list: [u32], entries: [Entry], subjects: [Keyword]) -> Bool {
  every at in list { at < entries.size and entries[at].is_open_to(subjects) }
}

pub spec fn has_none_ruled_out(list: [u32], wishes: Wishes) -> Bool {
  every at in list { not wishes.rules_out(at) }
}

pub spec fn has_only_wanted_remote(
  list: [u32],
  entries: [Entry],
  wants: [u32],
  rank: Rank,
  safe_from: SafeFrom,
) -> Bool {
  every at in list {
    at < entries.size and (wants.has(at) or entries[at].label_for(rank, safe_from) is not :remote)
  }
}

// The wanted programs that are on the list are its first `count`, in the student's order.
pub spec fn starts_with_wanted(list: [u32], wants: [u32], count: Int) -> Bool {
  0 <= count <= list.size and list[..count] == wants.filter(at => list.has(at))
}

// The student is eligible for the program, and hasn't ruled it out.
pub spec fn is_allowed(at: Int, entries: [Entry], subjects: [Keyword], wishes: Wishes) -> Bool {
  0 <= at < entries.size and entries[at].is_open_to(subjects) and not wishes.rules_out(at)
}

pub spec fn has_safe_choice(
  list: [u32],
  entries: [Entry],
  rank: Rank,
  safe_from: SafeFrom,
) -> Bool {
  any at in list {
    at < entries.size and entries[at].label_for(rank, safe_from) is :safe
  }
}

pub spec fn could_be_safe(
  entries: [Entry],
  subjects: [Keyword],
  wishes: Wishes,
  rank: Rank,
  safe_from: SafeFrom,
) -> Bool {
  any at, entry in entries {
    is_allowed(at, entries, subjects, wishes) and entry.label_for(rank, safe_from) is :safe
  }
}

// A program that would be safe from 90, or from higher up to `safe_from`, is never left off the
// list unless another such program is on it. So if none is safe, the list has the best of them.
pub spec fn keeps_best_chance(
  list: [u32],
  entries: [Entry],
  subjects: [Keyword],
  wishes: Wishes,
  rank: Rank,
  safe_from: SafeFrom,
) -> Bool {
  every lower: SafeFrom {
    if 90 <= lower <= safe_from and could_be_safe(entries, subjects, wishes, rank, lower) {
      has_safe_choice(list, entries, rank, lower)
    }
  }
}

// It follows that asking for more safety never costs a student their last choice of 90% or more.
pub proof fn best_chance_is_high(
  list: [u32],
  entries: [Entry],
  subjects: [Keyword],
  wishes: Wishes,
  rank: Rank,
  safe_from: SafeFrom,
) {
  require keeps_best_chance(list, entries, subjects, wishes, rank, safe_from)
  require safe_from >= 90, could_be_safe(entries, subjects, wishes, rank, 90)

  claim any at in list {
    at < entries.size and entries[at].forecast.curve.chance(rank) >= 90
  }
}

pub spec fn are_kept(
  list: [u32],
  entries: [Entry],
  subjects: [Keyword],
  wishes: Wishes,
  rank: Rank,
  safe_from: SafeFrom,
  length: Int,
) -> Bool {
  has_no_repeat(list)
    and list.size <= length
    and has_only_eligible(list, entries, subjects)
    and has_none_ruled_out(list, wishes)
    and has_only_wanted_remote(list, entries, wishes.wants, rank, safe_from)
    and has_safe_choice(list, entries, rank, safe_from)
      == could_be_safe(entries, subjects, wishes, rank, safe_from)
    and keeps_best_chance(list, entries, subjects, wishes, rank, safe_from)
    and every at in wishes.wants {
      list.has(at) or not is_allowed(at, entries, subjects, wishes) or list.size == length
    }
}

// `left_off` has just the wanted programs that the list lacks, in order, each with a true reason.
pub spec fn explains(
  left_off: [LeftOff],
  list: [u32],
  entries: [Entry],
  subjects: [Keyword],
  wishes: Wishes,
  length: Int,
) -> Bool {
  left_off.map(each => each.entry) == wishes.wants.filter(at => not list.has(at))
    and every each in left_off {
      is_eligible = each.entry < entries.size and entries[each.entry].is_open_to(subjects)
      match each.reason {
        :ineligible => not is_eligible
        :ruled_out => is_eligible and wishes.rules_out(each.entry)
        :no_room => is_eligible and not wishes.rules_out(each.entry) and list.size == length
      }
    }
}
