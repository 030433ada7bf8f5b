import ./helpers { program_with }
import ./input/student_file
import ./programs { Requirement }

test "a word that matches nothing is found once, in whichever group it is" {
  text = """
    student,rank,subjects,interests
    Ann,1,latin,law
    Bo,2,,lwa
    Cy,3,greek;latin,lwa;art
    """
  groups = student_file.plain_read_students(text, each(1, 2, 3))
  vocabulary = Catalog([program_with([100])]).vocabulary()
  expect vocabulary.unknown_subjects(groups) == ["latin", "greek"]
  expect vocabulary.unknown_interests(groups) == ["lwa", "art"]
}

test "a required subject is only untaken if no student in any group has it" {
  text = "student,rank,subjects,interests\nAnn,1,latin,\nBo,2,,\nCy,3,greek,"
  needs: List<Requirement> = [
    Requirement { alternatives: ["greek", "atr"] },
    Requirement { alternatives: ["latin", "atr"] },
  ]
  vocabulary =
    Catalog([Program { ..program_with([100]), requirements: Frozen.of(needs) }]).vocabulary()
  expect vocabulary.untaken_subjects(student_file.plain_read_students(text, each(1, 2, 3)))
    == ["atr"]
}

test "only a rank that beat every past cutoff may be safe, however high its chance" {
  entry = Catalog([program_with([10_000, 12_000, 11_000], seats: 1000)]).entries[0]
  expect entry.may_be_safe(9980) and entry.forecast.curve.chance(9980) == 99
  rank = each(10_000, 10_001, 11_500)
  expect not entry.may_be_safe(rank) and entry.forecast.curve.chance(rank) == 89
}
