import ./catalog { Catalog }
import ./helpers { program_with }
import ./input/student_file
import ./plain
import ./programs { Program, Requirement }
import ./seasons { Season }

fn expect_plain_eligibility(known: Catalog, students: Str) {
  (eligibility, group) =
    (Eligibility(known.entries), student_file.plain_read_students(students, 1000)[0])
  open_sets = OpenSets(eligibility, group)
  for number in 0..group.size() {
    student = plain.unpack(group, number)
    expected = subsets.words_where(
      known.entries.size,
      at => student.meets(known.entries[at].program.requirements),
    )

    open_sets.lend(group.member(number).subject_set, open => { expect open == expected })
  }
}

test "the set has just the programs whose requirements a student meets" (seed: u64, count: u8) {
  season = Season(seed, program_count: 1 + Int(count), student_count: 10)
  expect_plain_eligibility(season.catalog(), season.students)
}

test "there may be very many subjects, which few programs ask for" {
  all = List.filled_by(600, number => Program {
    ..program_with([100]),
    requirements: Frozen.of(List.filled_by(number % 3, step => Requirement {
      alternatives: ["s{number + step}"],
    })),
  })

  rows = List.filled_by(300, number => "{number},1,s{number};s{number + 1},\n").join("")
  expect_plain_eligibility(Catalog(all), "student,rank,subjects,interests\n{rows}")
}
