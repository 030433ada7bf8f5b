import ./chance { Curve }
import ./ranks { Rank, position }

test "each band has just the programs whose chance is in it" (
  curves: [Curve; 70],
  ranks: List<Rank>,
) {
  timetable = Timetable(Curves(curves))
  var sweep = Sweep(timetable)
  for rank in (ranks + [1, 30, 1000, 2_000_000_000]).sorted() {
    sweep.move_to(position(rank))
    for number, band in list_bands {
      for at, curve in curves {
        chance = curve.chance(rank)
        expect subsets.has(sweep.reaching(number), at) == (chance >= band.low)
        expect subsets.has(sweep.above(number), at) == (chance > band.high)
        expect chance < band.low or at / 64 >= sweep.first_words[number]
      }
    }
  }
}
