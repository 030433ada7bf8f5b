import ./helpers { program_with }
import ./input

test "a word that matches nothing is found once, in whichever group it is" {
  text = """
    student,rank,subjects,interests
    Ann,1,latin,law
    Bo,2,,lwa
    Cy,3,greek;latin,lwa;art
    """
  groups = input.read_students(text, each(1, 2, 3))
  vocabulary = Catalog([program_with([100])]).vocabulary()
  expect vocabulary.unknown_subjects(groups) == ["latin", "greek"]
  expect vocabulary.unknown_interests(groups) == ["lwa", "art"]
}
