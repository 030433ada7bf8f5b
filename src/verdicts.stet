// A verdict is a chance and whether it may count as safe, or else that the student is ineligible.
// There are few enough for each to have a number, so that vector loops can give them.
import ./catalog { Catalog, Entry }
import ./chance { Chance, Curve, Curves, Label, SafeFrom }
import ./ranks { Rank, max_rank, position }
import ./subsets { contains }

// The other verdicts are the chance, plus `never_safe` if no chance would be high enough.
const ineligible = 0
const never_safe = 100
pub const count = 2 * never_safe

type Offset = u8 where it <= never_safe

// Both return none if the student is ineligible.
pub fn chance_of(verdict: Size) -> Chance? { Chance.of(verdict % never_safe) }

pub fn meaning(verdict: Size, safe_from: SafeFrom) -> (Chance, Label)? {
  claim if result is some((percent, label)) {
    percent == verdict % never_safe and (label is :safe) == (safe_from <= verdict <= 99)
  }

  percent = try chance_of(verdict)
  (percent, chance.label(percent, may_be_safe: verdict < never_safe, safe_from))
}

// It means the entry's own chance and label for this rank, wherever safe starts.
pub spec fn is_verdict(verdict: u8, entry: Entry, rank: Rank) -> Bool {
  verdict < count
    and chance_of(verdict) == entry.forecast.curve.chance(rank)
    and every safe_from: SafeFrom {
      meaning(verdict, safe_from) is some((percent, label))
        and percent == entry.forecast.curve.chance(rank)
        and label == entry.label_for(rank, safe_from)
    }
}

pub spec fn is_ineligible(verdict: u8) -> Bool { verdict < count and chance_of(verdict) is none }

pub spec fn is_ever_safe(verdict: u8) -> Bool {
  any safe_from: SafeFrom { meaning(verdict, safe_from) is some((_, :safe)) }
}

// The program has a history, and this rank would have got in every year of it.
pub spec fn would_always_have_admitted(entry: Entry, rank: Rank) -> Bool {
  (any year in entry.program.history { year is not none }) and every year in entry.program.history {
    if year is some(past) { rank <= past.cutoff }
  }
}

// A better rank never lowers a chance, whichever of `between` and `of_choices` gave each verdict.
pub proof fn better_rank_lowers_no_verdict(entry: Entry, better: (Rank, u8), worse: (Rank, u8)) {
  require better.0 <= worse.0
  require is_verdict(better.1, entry, better.0), is_verdict(worse.1, entry, worse.0)

  claim chance_of(better.1) is some(high) and chance_of(worse.1) is some(low) and high >= low

  chance.better_rank_never_lowers_chance(entry.forecast.curve, better.0, worse.0)
}

// A student who is sure of a seat is never told that they'll probably miss it.
pub proof fn sure_seat_is_likely(judge: Judge, at: Size, rank: Rank, verdict: u8) {
  require at < judge.entries.size, rank <= judge.entries[at].program.seats
  require is_verdict(verdict, judge.entries[at], rank)

  claim chance_of(verdict) is some(percent) and percent >= 50

  Entry { program, forecast } = judge.entries[at]
  chance.better_rank_never_lowers_chance(forecast.curve, rank, min(program.seats, max_rank))
}

spec fn offset_of(entry: Entry) -> Offset {
  if entry.program.has_history() { 0 } else { never_safe }
}

// `offset` is the program's own, which only says whether it has a history.
inline fn verdict_of(percent: Chance, offset: Offset, is_before_limit: Bool) -> u8 {
  percent + if is_before_limit { offset } else { never_safe }
}

spec fn verdict_at(curve: Curve, offset: Offset, rank: Rank) -> u8 {
  verdict_of(curve.chance(rank), offset, curve.is_before_limit(position(rank)))
}

proof fn sum_is_verdict(verdict: u8, entry: Entry, rank: Rank) {
  require verdict == verdict_at(entry.forecast.curve, offset_of(entry), rank)
  require entry.forecast.respects(entry.program)

  claim is_verdict(verdict, entry, rank)
  claim if is_ever_safe(verdict) { would_always_have_admitted(entry, rank) }

  prove every year in entry.program.history {
    if year is some(past) and rank > past.cutoff { not entry.may_be_safe(rank) }
  } by {
    if year is some(past) and rank > past.cutoff { ranks.positions_keep_order(past.cutoff, rank) }
  }
}

// It has each program's curve twice: in columns, to go through them all, and together, to choose.
pub type Judge {
  pub readonly entries: ProofOnly<List<Entry>>,
  curves: Curves,
  offsets: List<Offset>,
  whole_curves: List<Curve>,  // Each is eight bytes, for a single load.
}
  claim @offsets.size == @entries.size and @whole_curves.size == @entries.size
  claim @curves.holds(@entries.map(entry => entry.forecast.curve))
  claim every at, entry in @entries {
    entry.forecast.respects(entry.program)
      and @offsets[at] == offset_of(entry)
      and @whole_curves[at] == entry.forecast.curve
  }

pub fn Judge.new(known: Catalog) -> Judge {
  claim identical(result.entries, known.entries)

  offsets: List<Offset> =
    known.entries.map(entry => if entry.program.has_history() { 0 } else { never_safe })
  whole_curves = known.entries.map(entry => entry.forecast.curve)
  Judge { entries: proof_only(known.entries), curves: known.curves, offsets, whole_curves }
}

// A student's verdicts at the programs from `start` up to `end`. `open` has all the programs that
// they're eligible for.
pub simd fn Judge.between(self, start: Size, end: Size, rank: Rank, open: [u64]) -> List<u8> {
  proved require start % 64 == 0
  claim result.size == end - start and end <= @entries.size
  claim every at, verdict in result {
    if contains(open, start + at) {
      is_verdict(verdict, @entries[start + at], rank)
    } else {
      is_ineligible(verdict)
    }
  }

  claim every at, verdict in result {
    if is_ever_safe(verdict) { would_always_have_admitted(@entries[start + at], rank) }
  }

  (chances, offsets) = (@curves.chances_between(start, end, rank), @offsets[start..end])
  var verdicts = List.filled(chances.size.round_up(64), u8(ineligible))
  student = position(rank)
  for at in 0..chances.size {
    verdicts[at] =
      verdict_of(chances[at], offsets[at], @curves.is_before_limit(start + at, student))
  }

  spec unmasked = verdicts
  for word in 0..verdicts.size / 64 {
    invariant every at, verdict in verdicts {
      verdict
        == if at >= word * 64 or contains(open, start + at) { unmasked[at] } else { ineligible }
    }

    edit block = verdicts.chunk(word, 64)
    members = open[start / 64 + word]
    for lane in 0..64 {
      block[lane] = if ((members >> lane) & 1) == 1 { block[lane] } else { ineligible }
    }
  }

  verdicts.truncate(chances.size)
  prove every at, verdict in verdicts {
    if contains(open, start + at) {
      is_verdict(verdict, @entries[start + at], rank)
        and if is_ever_safe(verdict) { would_always_have_admitted(@entries[start + at], rank) }
    }
  } by {
    sum_is_verdict(verdict, @entries[start + at], rank)
  }

  verdicts
}

const lanes = 48
const no_curve = Curve(1, 64, 64)

// A student's verdicts at some programs that they're eligible for.
pub simd fn Judge.of_choices(self, chosen: [u32], rank: Rank) -> List<u8> {
  claim result.size == chosen.size
  claim every at, entry in chosen {
    entry < @entries.size and is_verdict(result[at], @entries[entry], rank)
  }

  claim every at, entry in chosen {
    entry < @entries.size
      and if is_ever_safe(result[at]) { would_always_have_admitted(@entries[entry], rank) }
  }

  (curves, offsets, student) = (@whole_curves[..], @offsets[..@whole_curves.size], position(rank))
  var verdicts = List<u8>(), gathered = [no_curve; lanes], found = [u8(0); lanes]
  var added: [Offset; lanes] = [0; lanes]
  for start in 0..chosen.size by lanes {
    invariant verdicts.size == start
    invariant every at in 0..min(verdicts.size, chosen.size) {
      chosen[at] < curves.size
        and verdicts[at] == verdict_at(curves[chosen[at]], offsets[chosen[at]], rank)
    }

    for lane, at in chosen[start..min(start + lanes, chosen.size)] {
      (gathered[lane], added[lane]) = (curves[at], offsets[at])
    }

    for lane in 0..lanes {
      curve = gathered[lane]
      found[lane] =
        verdict_of(curve.chance_from(student), added[lane], curve.is_before_limit(student))
    }

    verdicts.extend(found)
  }

  verdicts.truncate(chosen.size)
  prove every at, entry in chosen {
    entry < @entries.size
      and is_verdict(verdicts[at], @entries[entry], rank)
      and if is_ever_safe(verdicts[at]) { would_always_have_admitted(@entries[entry], rank) }
  } by {
    sum_is_verdict(verdicts[at], @entries[entry], rank)
  }

  verdicts
}
