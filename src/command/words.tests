// How the files' headings and words are matched, and the warnings for those that match nothing.
import random
import server/scenarios { CommandResult, run_command, write_file }
import ../plain
import ../report { Format }
import ../seasons { Season }
import ./tool {
  expect_csv, history_csv, past, refused, students_csv, warned, with_tool, write_rows, write_season,
  write_steady, write_wishes,
}

// It has ties, programs with no history, and a code, a subject and a field that match nothing.
const files_to_respell = [
  (
    "p",
    """
      <code>,<university>,<name>,<field>,<seats>,<requires>
      <a>,<north>,Law,<law>,10,
      <b>,<north>,Law,<law>,10,<physics>|<art>
      <c>,<north>,Art,<art>,10,<art>;<physics>
      <d>,<south>,Art,<art>,10,
      <e>,<south>,Law,<law>,10,
      """,
  ),
  (
    "h",
    """
      <code>,<year>,<cutoff>,<seats>
      <a>,2026,100,10
      <b>,2026,100,10
      <b>,2025,100,10
      <d>,2026,900,10
      <z>,2026,5,10
      <z>,2025,5,10
      """,
  ),
  (
    "s",
    """
      <student>,<rank>,<subjects>,<interests>
      <ann>,1,<physics>;<latin>,<law>;<law>;<music>
      <bo>,100,<art>;<physics>;<latin>,<art>;<music>
      """,
  ),
]

// Each word in angle brackets is put in either case, and may get spaces around it.
fn respelled(text: Str, edit rng: random.Rng) -> Text {
  var spelled = ""
  for part in text.split('>') {
    (before, marked) = part.cut('<')
    spelled.add(before)
    word = marked else continue
    space = ["", "", " ", "\u{3000}"][rng.below(4)]
    spelled.add("{space}{if rng.below(2) == 0 { word.upper_ascii() } else { Text(word) }}{space}")
  }

  spelled
}

fn printed_after_respelling(command: Str, edit rng: random.Rng) -> Text {
  for (name, text) in files_to_respell { write_file(name, respelled(text, edit rng)) }
  ran = run_command("{command} --year 2027 --format csv")
  expect ran.exit_code == 0

  // A wide space stays in a name, which then gets quotes.
  (ran.stdout + ran.stderr).lower_ascii().replace("\u{3000}", "").replace("\"", "")
}

// Each word that only the programs or only the students have, with the warning that it should get.
fn plain_warnings(season: Season) -> List<Text> {
  programs = season.catalog().entries.map(entry => entry.program)
  students = plain.read_students(season.students)
  asked = Set.of(programs.flat_map(each => each.requirements.flat_map(need => need.alternatives)))
  taken = Set.of(students.flat_map(student => student.subjects))
  fields = Set.of(programs.map(program => program.field))
  interests = Set.of(students.flat_map(student => student.interests))
  taken.difference(asked).map(word => "s: no program asks for the subject {word}")
    + interests.difference(fields).map(word => "s: no program is in the field {word}")
    + asked.difference(taken).map(word => "p: no student has the subject {word}")
}

test "a student needs every required subject, or one of its alternatives" with scenarios {
  expected = """
    Ann, rank 10000
    chance  label       cutoff  code  university  name      warnings
       50%  likely       10000  A     North       Medicine
       99%  safe         20000  B     South       Law

    Bo, rank 20000
    chance  label       cutoff  code  university  name      warnings
         -  ineligible   10000  A     North       Medicine
       50%  likely       20000  B     South       Law


    """
  with_tool(() => {
    write_steady(
      [
        ("A,North,Medicine,medicine,30,physics;chemistry|biology", 10_000),
        ("B,South,Law,law,30,", 20_000),
      ],
      ["Ann,10000,Biology; physics,law", "Bo,20000,chemistry;biology,"],
    )
    expect run_command("estimates p h s --year 2027") == CommandResult { stdout: expected }
  })
}

test "files are read as a spreadsheet saves them, with their columns in any order" with scenarios {
  expected = """
    student,choice,chance,label,cutoff,code,university,name,warnings
    "'=Bo, Jr",1,50,likely,10000,A,North,Law,
    "'=Bo, Jr",2,99,safe,20000,B,South,Art,
    """
  programs: List<Text> = [
    "\u{feff}Seats, Name ,note,CODE,university,field,requires",
    "30,Law,x,A,North,LAW,",
    ",,,,,,",
    "30.0,Art,,B,South,arts,",
  ]
  with_tool(() => {
    write_rows(
      [],
      [past("a", [10_000; 5], seats: 30), past("b", [20_000; 5], seats: 30), "a,2021,5,30"],
    )
    write_file("p", "{programs.join("\r\n")}\r\n")
    write_file("s", "rank,interests,subjects,student\n10000,,,\"=Bo, Jr\"\n")
    expect_csv("lists p h s", expected)
  })
}

test "the case of a word and the spaces around it change only how it's printed" (seed: u64)
    with scenarios {
  set_time_limit(120s)
  var rng = random.new(seed)
  with_tool(() => {
    for command in ["estimates p h s", "lists p h s --length 3"] {
      expect printed_after_respelling(command, edit rng)
        == printed_after_respelling(command, edit rng)
    }
  })
}

test "history for an unknown program gets a warning" with scenarios {
  with_tool(() => {
    write_file("h", "{history_csv}\nZ9,2026,5,5")
    ran = run_command("cutoffs p h --year 2027")
    expect ran.exit_code == 0
    expect ran.stderr == warned(["h: there's no program Z9 this year"])
  })
}

test "a subject or an interest that matches nothing gets one warning" with scenarios {
  expected = """
    chances: warning: s: no program asks for the subject phyiscs
    chances: warning: s: no program is in the field lwa

    """
  with_tool(() => {
    write_file("s", "{students_csv}\nCy,1,phyiscs,lwa\nDi,2,phyiscs,lwa")
    ran = run_command("lists p h s --year 2027")
    expect ran.exit_code == 0 and ran.stderr == expected
  })
}

test "a required subject that no student has gets a warning, and the run goes on" with scenarios {
  expected = """
    student,choice,chance,label,cutoff,code,university,name,warnings
    Ann,1,99,safe,20000,A2,U,Right,
    """
  with_tool(() => {
    write_rows(
      ["A1,U,Mistyped,f,50,Phyiscs", "A2,U,Right,f,50,physics"],
      [past("A1", [10_000; 5]), past("A2", [20_000; 5])],
      ["Ann,5000,physics,"],
    )
    expect_csv("lists p h s", expected, ["p: no student has the subject phyiscs"])
  })
}

test "each word that matches nothing gets one warning, and those about programs come last" (
  seed: u64,
  format: Format,
) with scenarios {
  set_time_limit(120s)
  season = Season(seed, program_count: 1 + Int(seed % 7), student_count: Int(seed % 4))
  expected = plain_warnings(season).map(warning => "chances: warning: {warning}")
  with_tool(() => {
    write_season(season)
    for command in ["estimates", "lists"] {
      ran = run_command("{command} p h s --year 2027 --format {format.name}")
      warnings = ran.stderr.lines().map(line => Text(line))
      expect ran.exit_code == 0 and warnings.sorted() == expected.sorted()
      expect warnings.map(line => line.contains(" p: ")).is_sorted()
    }
  })
}

test "warnings go from codes to seats, students and programs, before a mistake in the wishes"
    with scenarios {
  warnings: List<Text> = [
    "h: there's no program Z9 this year",
    "program A has 500 seats, but had 50 in 2026",
    "s: no program asks for the subject latin",
    "s: no program is in the field lwa",
    "p: no student has the subject physics",
  ]
  with_tool(() => {
    write_rows(["A,U,Law,law,500,physics"], [past("A", [900]), "Z9,2026,5,5"], ["Ann,1,latin,lwa"])
    expect run_command("cutoffs p h --year 2027").stderr == warned(warnings[..2])
    for command in ["estimates", "lists"] {
      ran = run_command("{command} p h s --year 2027")
      expect ran.exit_code == 0 and ran.stderr == warned(warnings)
    }

    write_wishes(["Anne,,"])
    expect run_command("lists p h s --year 2027 --wishes w")
      == refused("w:2: there's no student Anne", warnings)
  })
}
