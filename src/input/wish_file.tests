import ../catalog { Catalog }
import ../subsets
import ./history_file { add_history }
import ./program_file { one_program, read_programs }
import ./student_file { plain_read_students, student_headings }

const wish_headings = "student,wants,avoids\n"

// Returns the codes that each of Ann, Bo and Cy wants, and those that they've ruled out.
fn wishes_in(text: Str) -> List<(Text, Text)> {
  var all = read_programs("{one_program}B2,South,Art,3,art,\nArt,South,Music,3,music,")
  _ = add_history(edit all, "code,year,cutoff,seats\nA1,2026,100,12", 2027)
  known = Catalog(all)
  var groups = plain_read_students("{student_headings}Ann,1,,\nBo,2,,\nCy,3,,", 2)
  add_wishes(edit groups, text, Directory(known))
  codes = known.entries.map(entry => entry.program.code)
  groups.flat_map(group => List.filled_by(group.size(), number => {
    given = group.wishes_of(number)
    allowed = given.allowed(subsets.words_where(codes.size, _ => true))
    avoided = List.filled_by(codes.size, at => at).filter(at => not subsets.has(allowed, at))
    (given.wants.map(at => codes[at]).join(" "), avoided.map(at => codes[at]).join(" "))
  }))
}

test "wishes go to their own student, and a repeated want counts at its first place" {
  expect wishes_in("Avoids,note,student, wants\n,x, cy ,b2; ;A1;B2\n a1 ;,,ANN,")
    == [("", "A1"), ("", ""), ("B2 A1", "")]
}

test "an avoid rules out all that it matches, by code, university or field" {
  expect wishes_in("{wish_headings}Ann,,ART\nBo,,south;music\nCy,,Law")
    == [("", "Art B2"), ("", "Art B2"), ("", "A1")]
}

test "mistakes in the wishes are refused" {
  for (row, problem) in [
    ("Anne,,", "there's no student Anne"),
    (" BO,,", "student BO is listed twice"),
    (",A1,", "student: can't be blank"),
    ("Cy,A1; North ,", "wants: there's no program North"),
    ("Cy,A1,law; Suoth", "avoids: no code, university or field is Suoth"),
  ] {
    expect wishes_in("{wish_headings}Bo,,\n{row}") fails BadInput { line: 3, problem }
  }

  expect wishes_in("student,wants\n") fails BadInput {
    line: 1,
    problem: "there's no avoids column",
  }
}
