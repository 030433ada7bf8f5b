// Builds many students' application lists at once, in order of rank.
import ./anchoring { Anchors }
import ./catalog { Catalog, Entry }
import ./chance { SafeFrom }
import ./eligibility { Eligibility, OpenSets, is_open_set }
import ./keywords { Keyword }
import ./ordering
import ./picking { Summary }
import ./ranks { Position, position }
import ./roster { Group, Member }
import ./rules
import ./subsets { Subset, contains }
import ./sweep { Sweep, Timetable }
import ./wanting
import ./wishes { LeftOff, Wishes, no_wishes }

// The most choices that a list may have.
pub type Length = Int where it >= 1

// What's needed of the catalog, as sets of programs.
pub type Planner {
  pub readonly entries: ProofOnly<List<Entry>>,
  pub readonly length: Length,
  pub readonly safe_from: ProofOnly<SafeFrom>,
  program_count: Size,
  timetable: Timetable,
  eligibility: Eligibility,
  fields: Map<Keyword, Subset>,
  without_history: List<u64>,
}
  claim identical(@eligibility.entries, @entries) and @timetable.safe_from == @safe_from
  claim @timetable.curves.holds(@entries.map(entry => entry.forecast.curve))
  claim every at, entry in @entries {
    contains(@without_history, at) == not entry.program.has_history()
  }

pub fn Planner.new(known: Catalog, length: Length, safe_from: SafeFrom) -> Planner {
  claim identical(result.entries, known.entries) and result.length == length
  claim result.safe_from == safe_from

  program_count = known.entries.size
  var without_history =
    subsets.words_where(program_count, at => not known.entries[at].program.has_history())
  without_history.grow_by(sweep.spare_words, 0)
  Planner {
    entries: proof_only(known.entries),
    length,
    safe_from: proof_only(safe_from),
    program_count,
    timetable: Timetable(known.curves, safe_from),
    eligibility: Eligibility(known.entries),
    fields: subsets.by_key(known.entries_by_field, program_count),
    without_history,
  }
}

pub fn Planner.most_choices(self) -> Size { min(@length, @program_count) }

// The lists of some students who are next to each other in a group. It can be filled many times.
pub type Plan {
  most_choices: Size = 0,
  summaries: List<Summary> = [],
  entries: List<u32> = [],  // Each student has `most_choices` of these.
}

// `entries` are indexes into the catalog's entries. `next_entries` are as many of the next
// student's, or any others, and are only good for fetching ahead.
pub data Choices { entries: [u32], next_entries: [u32], summary: Summary }

pub fn Plan.new() -> Plan { Plan {} }

// The list keeps the rules for this student, and its summary says whether it has a safe choice
// and which choices are wanted.
pub spec fn Planner.allows(
  self,
  list: [u32],
  summary: Summary,
  subjects: [Keyword],
  wishes: Wishes,
  rank: Int,
) -> Bool {
  opaque

  1 <= rank <= ranks.max_rank
    and rules.are_kept(list, @entries, subjects, wishes, rank, @safe_from, @length)
    and rules.starts_with_wanted(list, wishes.wants, summary.wanted_count)
    and summary.count == list.size
    and summary.has_safe_choice == rules.has_safe_choice(list, @entries, rank, @safe_from)
}

spec fn Plan.has(self, number: Int) -> Bool {
  0 <= number < @summaries.size
    and @summaries[number].count <= @most_choices
    and 0 <= number * @most_choices <= @entries.size - @most_choices
}

spec fn Plan.list(self, number: Int) -> [u32] {
  require @has(number)

  @entries[number * @most_choices..number * @most_choices + @summaries[number].count]
}

// The plan's list `number` is one that's allowed for the group's student `first + number`.
pub spec fn Planner.has_planned(self, plan: Plan, group: Group, first: Int, number: Int) -> Bool {
  plan.has(number)
    and 0 <= first + number < group.listings.size
    and @allows(
      plan.list(number),
      plan.summaries[number],
      group.subjects_of(first + number),
      group.wishes_of(first + number),
      group.listings[first + number].rank,
    )
}

pub inline fn Plan.choices(self, number: Size) -> Choices {
  claim if @has(number) {
    result.entries == @list(number) and result.summary == @summaries[number]
  }

  (summary, start) = (@summaries[number], number * @most_choices)
  end = start + summary.count
  Choices {
    entries: @entries[start..end],
    next_entries: @entries[start + @most_choices..end + @most_choices],
    summary,
  }
}

// In order of rank, the students' records and lists are scattered in memory. So each one's are
// fetched this many students before their turn.
const students_ahead = 4

const choices_per_cache_line = 16
const cache_lines_per_list = 3  // That's enough for the usual length of 45.

inline fn Plan.prefetch(self, number: Size) {
  for line in 0..cache_lines_per_list {
    @entries.prefetch(number * @most_choices + line * choices_per_cache_line)
  }
}

// Replaces the plan's lists with those of `count` of the group's students, from `first` on.
pub simd fn Planner.fill(self, edit plan: Plan, group: Group, first: Size, count: Size) {
  claim every number in 0..count { @has_planned(plan, group, first, number) }

  most_choices = @most_choices()
  plan.most_choices = most_choices
  plan.summaries.grow_to(count, Summary {})
  plan.entries.grow_to((count + 1) * most_choices, 0)

  (order, open_sets) = (in_rank_order(group, first, count), OpenSets(@eligibility, group))
  var current = Sweep(@timetable), workspace = Workspace(self, group)
  for at, (student_position, number) in order {
    // Each list has its own part of the plan, so those that are done stay as they are.
    invariant every done in 0..at { @has_planned(plan, group, first, order[done].1) }

    if order.get(at + students_ahead) is some((_, later)) {
      group.prefetch(first + later)
      plan.prefetch(later)
    }

    current.move_to(student_position)
    spec before = plan
    start = number * most_choices
    edit list = plan.entries[start..start + most_choices]
    summary = @build_list(current, open_sets, first + number, edit workspace, edit list)
    plan.summaries[number] = summary
    prove every done in 0..at { @has_planned(plan, group, first, order[done].1) } by {
      if order[done].1 != number { other_list_is_kept(before, plan, number, order[done].1) }
    }
  }
}

// Returns each student's position and their number counting from `first`, with the best rank first.
inline fn in_rank_order(group: Group, first: Size, count: Size) -> List<(Position, u32)> {
  var order = List.filled_by(count, number => (position(group.ranks[first + number]), u32(number)))
  order.sort_by_int(each => each.0)
  order
}

// What the lists of a group's students are picked with. It's made once for them all.
type Workspace {
  fields: List<Subset>,  // The programs in each of the group's fields.
  of_interest: List<u64>,
  picks: List<u32>,
}

inline fn Workspace.new(planner: Planner, group: Group) -> Workspace {
  no_programs = Subset.sparse([])
  Workspace {
    fields: group.fields.map(field => planner.fields.get(field) else no_programs),
    of_interest: List.filled(planner.without_history.size, u64(0)),
    picks: List.filled(planner.most_choices() + ordering.spare_picks, u32(0)),
  }
}

spec fn Planner.is_swept_to(self, current: Sweep, rank: Int) -> Bool {
  1 <= rank <= ranks.max_rank
    and identical(current.timetable, @timetable)
    and current.is_at(position(rank))
    and current.is_nested()
}

// Puts the choices of the group's student `number` at the start of `list`.
inline fn Planner.build_list(
  self,
  current: Sweep,
  open_sets: OpenSets,
  number: Size,
  edit workspace: Workspace,
  edit list: [u32],
) -> Summary {
  spec group = open_sets.group
  proved require identical(open_sets.eligibility, @eligibility) and number < group.listings.size
  proved require @is_swept_to(current, group.listings[number].rank)
  claim result.count <= list.size
    and @allows(
      list[..result.count],
      result,
      group.subjects_of(number),
      group.wishes_of(number),
      group.listings[number].rank,
    )

  (student, wishes) = (open_sets.group.member(number), open_sets.group.wishes_of(number))
  subjects: ProofOnly<List<Keyword>> = proof_only(group.subjects_of(number))
  var summary = Summary {}
  open_sets.lend(student.subject_set, open => {
    summary = @pick(current, student, subjects, no_wishes, open, edit workspace, edit list)
    if wishes.is_empty() { return }

    // That list is replaced, and only serves to say what the wishes cost.
    wished = @pick_with_wishes(current, student, subjects, wishes, open, edit workspace, edit list)
    summary = Summary { ..wished, loss: picking.loss(summary, wished) }
  })

  summary
}

// This isn't inline, since that would slow the loop for the students who have no wishes.
simd fn Planner.pick_with_wishes(
  self,
  current: Sweep,
  student: Member,
  subjects: ProofOnly<List<Keyword>>,
  wishes: Wishes,
  open: [u64],
  edit workspace: Workspace,
  edit list: [u32],
) -> Summary {
  proved require @is_swept_to(current, student.rank) and is_open_set(open, @entries, subjects)
  claim result.count <= list.size
    and @allows(list[..result.count], result, subjects, wishes, student.rank)

  @pick(current, student, subjects, wishes, wishes.allowed(open), edit workspace, edit list)
}

// Picks a list from the `allowed` programs, which the student is eligible for and hasn't ruled out.
// `subjects` are the student's, and are only there for the claims.
inline fn Planner.pick(
  self,
  current: Sweep,
  student: Member,
  subjects: ProofOnly<List<Keyword>>,
  wishes: Wishes,
  allowed: [u64],
  edit workspace: Workspace,
  edit list: [u32],
) -> Summary {
  proved require @is_swept_to(current, student.rank) and allowed.size % subsets.block_words == 0
  proved require @entries.size <= allowed.size * 64 and every at: Int {
    contains(allowed, at) == rules.is_allowed(at, @entries, subjects, wishes)
  }

  claim result.count <= list.size
    and @allows(list[..result.count], result, subjects, wishes, student.rank)

  edit of_interest = workspace.of_interest
  edit picks = workspace.picks
  find_of_interest(
    student,
    workspace.fields,
    allowed,
    picking.first_word(current),
    edit of_interest,
  )
  anchors = Anchors(current, @without_history, allowed)
  summary = if wishes.is_empty() {
    quota = anchors.quota(@length)
    picking.pick(current, anchors, allowed, edit of_interest, quota, @length, edit picks, edit list)
  } else {
    wanting.pick(
      current,
      anchors,
      allowed,
      edit of_interest,
      wishes.wants,
      @length,
      edit picks,
      edit list,
    )
  }

  proof picks_are_allowed(
    self,
    current,
    anchors,
    allowed,
    list[..summary.count],
    summary,
    subjects,
    wishes,
    student.rank,
  )
  summary
}

// Returns the programs that one of the group's students wants and that their list lacks.
pub fn Planner.left_off(self, choices: Choices, group: Group, number: Size) -> List<LeftOff> {
  claim if number < group.listings.size {
    (subjects, given) = (group.subjects_of(number), group.wishes_of(number))
    if @allows(choices.entries, choices.summary, subjects, given, group.listings[number].rank) {
      rules.explains(result, choices.entries, @entries, subjects, given, @length)
    }
  }

  wishes = group.wishes_of(number)
  if wishes.wants.is_empty() { return [] }

  listed = Set.of(choices.entries)
  open = @eligibility.open_to(group.subject_sets.key_at(group.member(number).subject_set))
  allowed = wishes.allowed(open)
  wishes.wants.filter(at => not listed.has(at)).map(at => LeftOff {
    entry: at,
    reason: if not subsets.has(open, at) {
      :ineligible
    } else if subsets.has(allowed, at) {
      :no_room
    } else {
      :ruled_out
    },
  })
}

// Leaves the open programs of the student's interests in `of_interest`, from `first_word` on.
inline fn find_of_interest(
  student: Member,
  fields: [Subset],
  open: [u64],
  first_word: Size,
  edit of_interest: [u64],
) {
  proved require first_word % subsets.block_words == 0 and open.size % subsets.block_words == 0
  claim every at in first_word * 64..open.size * 64 {
    if contains(of_interest, at) { contains(open, at) }
  }

  if student.has_interests() {
    var is_first = true
    student.each_interest(field => {
      invariant is_first or every at in first_word * 64..open.size * 64 {
        if contains(of_interest, at) { contains(open, at) }
      }

      fields[field].add_allowed(open, edit of_interest, first_word, is_replacing: is_first)
      is_first = false
    })
  } else {
    of_interest[first_word..open.size].copy_from(open[first_word..])
  }
}

proof fn other_list_is_kept(before: Plan, after: Plan, changed: Int, other: Int) {
  spec (size, start) = (before.most_choices, changed * before.most_choices)

  require before.has(other), changed != other
  require after.most_choices == size, after.entries.size == before.entries.size
  require other < after.summaries.size, after.summaries[other] == before.summaries[other]
  require every at, entry in before.entries {
    start <= at < start + size or after.entries[at] == entry
  }

  claim after.has(other) and after.list(other) == before.list(other)
}

// What `picking.pick` and `wanting.pick` claim in terms of sets is what the rules say in terms of
// programs.
proof fn picks_are_allowed(
  planner: Planner,
  current: Sweep,
  anchors: Anchors,
  allowed: [u64],
  list: [u32],
  summary: Summary,
  subjects: [Keyword],
  wishes: Wishes,
  rank: Int,
) {
  require planner.is_swept_to(current, rank)
  require every at: Int {
    contains(allowed, at) == rules.is_allowed(at, planner.entries, subjects, wishes)
  }

  require anchors.without_history == planner.without_history
  require anchors.are_strictest(current, allowed)
  require wanting.is_picked(list, summary, current, anchors, allowed, wishes.wants, planner.length)

  claim planner.allows(list, summary, subjects, wishes, rank)

  prove every at, entry in planner.entries {
    picking.is_in_reach(current, at) == (entry.label_for(rank, planner.safe_from) is not :remote)
      and every row in sweep.safe_row..planner.timetable.last_row + 1 {
        Anchors { ..anchors, row }.contains(current, at)
          == (entry.label_for(rank, sweep.threshold(row, planner.safe_from)) is :safe)
      }
  }
}
