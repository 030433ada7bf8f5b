// A list's anchors are the choices that are picked first, so that nothing crowds them out. They're
// its safe choices. If no program is safe, the one anchor is a stand-in that isn't safe: the best
// chance among the programs that would be safe at 90.
import ./subsets { contains }
import ./sweep { AnchorRow, Sweep, safe_row }

pub const most_anchors = 3

// The programs that could anchor one student's list: those in a row that have a history.
pub data Anchors { row: AnchorRow, without_history: [u64] }

// It takes the first row that has an anchor among the `open` programs. Past the safe row, those all
// have the same chance, since none reached the threshold of the row before.
pub inline fn Anchors.new(sweep: Sweep, without_history: [u64], open: [u64]) -> Anchors {
  claim result.without_history == without_history and result.are_strictest(sweep, open)

  var row: AnchorRow = safe_row
  while row < sweep.timetable.last_row
      and not Anchors { row, without_history }.has_open(sweep, open) {
    row += 1
  }

  Anchors { row, without_history }
}

// Otherwise they're stand-ins.
pub inline fn Anchors.are_safe(self) -> Bool { @row == safe_row }

// How many of them a list of this length gets.
pub inline fn Anchors.quota(self, length: Int) -> Size {
  if @are_safe() { min(most_anchors, length.ceil_div(3)) } else { 1 }
}

pub spec fn Anchors.contains(self, sweep: Sweep, at: Int) -> Bool {
  sweep.has(@row, at) and not contains(@without_history, at)
}

pub inline fn Anchors.has(self, sweep: Sweep, at: Size) -> Bool {
  claim result == @contains(sweep, at)

  subsets.has(sweep.reaching(@row), at) and not subsets.has(@without_history, at)
}

// None of the programs before `end` is both open and an anchor.
pub spec fn Anchors.none_open_before(self, sweep: Sweep, open: [u64], end: Int) -> Bool {
  every at in 0..end { not (contains(open, at) and @contains(sweep, at)) }
}

pub spec fn Anchors.none_open(self, sweep: Sweep, open: [u64]) -> Bool {
  @none_open_before(sweep, open, open.size * 64)
}

inline fn Anchors.has_open(self, sweep: Sweep, open: [u64]) -> Bool {
  claim result == not @none_open(sweep, open)

  reaching = sweep.reaching(@row)
  for word in sweep.first_block(@row)..open.size {
    if (open[word] & reaching[word] & ~@without_history[word]) != 0 { return true }
  }

  false
}

// Their row is the first that has an open anchor, or else the last.
pub spec fn Anchors.are_strictest(self, sweep: Sweep, open: [u64]) -> Bool {
  @row <= sweep.timetable.last_row
    and (@row == sweep.timetable.last_row or not @none_open(sweep, open))
    and every row in safe_row..@row { Anchors { ..self, row }.none_open(sweep, open) }
}
