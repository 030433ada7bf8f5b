import ./helpers { program_with }
import ./input
import ./students { Requirement }

test "a word that matches nothing is found once, in whichever group it is" {
  text = """
    student,rank,subjects,interests
    Ann,1,latin,law
    Bo,2,,lwa
    Cy,3,greek;latin,lwa;art
    """
  groups = input.read_students(text, each(1, 2, 3))
  vocabulary = Catalog([program_with([100])]).vocabulary()
  expect vocabulary.unknown_subjects(groups) == ["latin", "greek"]
  expect vocabulary.unknown_interests(groups) == ["lwa", "art"]
}

test "a required subject is only untaken if no student in any group has it" {
  text = "student,rank,subjects,interests\nAnn,1,latin,\nBo,2,,\nCy,3,greek,"
  needs: List<Requirement> = [
    Requirement { alternatives: ["greek", "atr"] },
    Requirement { alternatives: ["latin", "atr"] },
  ]
  vocabulary =
    Catalog([Program { ..program_with([100]), requirements: Frozen.of(needs) }]).vocabulary()
  expect vocabulary.untaken_subjects(input.read_students(text, each(1, 2, 3))) == ["atr"]
}
