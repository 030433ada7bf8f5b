// A verdict is a chance with its label, or else that the student is ineligible. There are few
// enough for each to have a number, so that vector loops can give them.
import ./catalog { Catalog }
import ./chance { Chance, Curve, Curves, Label }
import ./ranks { Rank, position }

// The other verdicts are the chance, plus `without_history` if the program has none.
const ineligible = 0
const without_history = 100
pub const count = 2 * without_history

type Offset = u8 where it <= without_history

// Returns none if the student is ineligible.
pub fn meaning(verdict: Size) -> (Chance, Label)? {
  claim if result is some((percent, label)) {
    percent == verdict % without_history and (label is :safe) == (90 <= verdict <= 99)
  }

  percent = try Chance.of(verdict % without_history)
  (percent, chance.label(percent, has_history: verdict < without_history))
}

// It's eight bytes, for a single load.
data Odds { curve: Curve, offset: u32 where it <= without_history }

// It has each program's figures twice: in columns, to go through them all, and together, to choose.
pub type Judge { curves: Curves, offsets: List<Offset>, odds: List<Odds> }

pub fn Judge.new(known: Catalog) -> Judge {
  claim result.odds.size == known.entries.size and result.offsets.size == known.entries.size
  claim result.curves == known.curves
  claim every at, entry in known.entries {
    result.odds[at].curve == entry.forecast.curve
      and result.odds[at].offset == result.offsets[at]
      and result.offsets[at] == if entry.program.has_history() { 0 } else { without_history }
  }

  offsets: List<Offset> =
    known.entries.map(entry => if entry.program.has_history() { 0 } else { without_history })
  odds = List.filled_by(offsets.size, at => Odds {
    curve: known.entries[at].forecast.curve,
    offset: offsets[at],
  })

  Judge { curves: known.curves, offsets, odds }
}

// A student's verdicts at the programs from `start`, which is a multiple of 64, up to `end`. `open`
// has all the programs that they're eligible for.
pub simd fn Judge.between(self, start: Size, end: Size, rank: Rank, open: [u64]) -> List<u8> {
  claim result.size == end - start
  claim every at, verdict in result {
    verdict == ineligible
      or verdict == @curves.chances_between(start, end, rank)[at] + @offsets[start + at]
  }

  (chances, offsets) = (@curves.chances_between(start, end, rank), @offsets[start..end])
  var verdicts = List.filled(chances.size.round_up(64), u8(ineligible))
  for at in 0..chances.size { verdicts[at] = chances[at] + offsets[at] }
  for word in 0..verdicts.size / 64 {
    edit block = verdicts.chunk(word, 64)
    members = open[start / 64 + word]
    for lane in 0..64 {
      block[lane] = if ((members >> lane) & 1) == 1 { block[lane] } else { ineligible }
    }
  }

  verdicts.truncate(chances.size)
  verdicts
}

const lanes = 48
const no_odds = Odds { curve: Curve(1, 64), offset: 0 }

// A student's verdicts at some programs that they're eligible for.
pub simd fn Judge.of_choices(self, chosen: [u32], rank: Rank) -> List<u8> {
  claim result.size == chosen.size
  tested claim every at, entry in chosen {
    result[at] == @odds[entry].curve.chance(rank) + @odds[entry].offset
  }

  (odds, student) = (@odds[..], position(rank))
  var verdicts = List<u8>(), gathered = [no_odds; lanes], found = [u8(0); lanes]
  for start in 0..chosen.size by lanes {
    for lane, at in chosen[start..min(start + lanes, chosen.size)] { gathered[lane] = odds[at] }
    for lane in 0..lanes {
      found[lane] = gathered[lane].curve.chance_from(student) + u8(gathered[lane].offset)
    }

    verdicts.extend(found)
  }

  verdicts.truncate(chosen.size)
  verdicts
}
