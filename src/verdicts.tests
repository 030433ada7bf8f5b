import ./seasons { Season }
import ./subsets

test "each verdict is the entry's own chance and label" (
  seed: u64,
  chosen_count: u8,
  lead: u16,
  safe_from: SafeFrom,
) {
  known = Season(seed, program_count: 150, student_count: 0).catalog()
  (judge, rank) = (Judge(known), 700 + Int(lead))
  expected = known.entries.map(entry => {
    percent = entry.forecast.curve.chance(rank)
    some((percent, entry.label_for(rank, safe_from)))
  })

  chosen = List.filled_by(chosen_count, at => u32(at * at % 150))
  expect judge.of_choices(chosen, rank).map(verdict => meaning(verdict, safe_from))
    == chosen.map(at => expected[at])
  expect judge.between(64, 150, rank, subsets.words_where(150, at => at % 3 > 0))
      .map(verdict => meaning(verdict, safe_from))
    == List.filled_by(86, at => if (64 + at) % 3 > 0 { expected[64 + at] } else { none })
}
