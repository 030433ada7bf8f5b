import ./chance { Curve }
import ./ranks { Rank, position }

test "each band has just the programs whose chance is in it, and so has each safe row" (
  curves: [Curve; 70],
  ranks: List<Rank>,
  safe_from: SafeFrom,
) {
  timetable = Timetable(Curves(curves), safe_from)
  var sweep = Sweep(timetable)
  for rank in (ranks + [1, 30, 1000, 2_000_000_000]).sorted() {
    sweep.move_to(position(rank))
    for number, band in list_bands {
      for at, curve in curves {
        chance = curve.chance(rank)
        expect subsets.has(sweep.reaching(number), at) == (chance >= band.low)
        expect subsets.has(sweep.above(number), at) == (chance > band.high)
        expect chance < band.low or at / 64 >= sweep.first_words[number]
      }
    }

    for from in min(safe_from, 90)..=safe_from {
      row = safe_row + safe_from - from
      for at, curve in curves {
        is_safe = curve.chance(rank) >= from and curve.is_before_limit(position(rank))
        expect subsets.has(sweep.reaching(row), at) == is_safe
        expect not is_safe or at / 64 >= sweep.first_words[row]
      }
    }
  }
}
