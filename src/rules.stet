// The rules about an application list, as NOTES.md gives them. A list has indexes into `entries`.
import ./catalog { Entry }
import ./ranks { Rank }
import ./students { Keyword }

pub spec fn has_no_repeat(list: [u32]) -> Bool { list.all_distinct(at => at) }

pub spec fn has_only_eligible(list: [u32], entries: [Entry], subjects: [Keyword]) -> Bool {
  every at in list { at < entries.size and entries[at].is_open_to(subjects) }
}

pub spec fn has_none_remote(list: [u32], entries: [Entry], rank: Rank) -> Bool {
  every at in list {
    at < entries.size and entries[at].label_for(rank) is not :remote
  }
}

pub spec fn has_safe_choice(list: [u32], entries: [Entry], rank: Rank) -> Bool {
  any at in list { at < entries.size and entries[at].label_for(rank) is :safe }
}

pub spec fn could_be_safe(entries: [Entry], subjects: [Keyword], rank: Rank) -> Bool {
  any entry in entries {
    entry.is_open_to(subjects) and entry.label_for(rank) is :safe
  }
}

pub spec fn are_kept(
  list: [u32],
  entries: [Entry],
  subjects: [Keyword],
  rank: Rank,
  length: Int,
) -> Bool {
  has_no_repeat(list)
    and list.size <= length
    and has_only_eligible(list, entries, subjects)
    and has_none_remote(list, entries, rank)
    and has_safe_choice(list, entries, rank) == could_be_safe(entries, subjects, rank)
}
