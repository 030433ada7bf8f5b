// These tests run the real main on a simulated machine.
import random
import server/scenarios { CommandResult, run_command, start_command, write_file }
import ./plain
import ./seasons { Season }
import ./command/tool {
  expect_csv, history_csv, past, programs_csv, refused, students_csv, warned, with_tool, write_rows,
  write_season, write_steady, write_wishes,
}

test "cutoffs prints each forecast, most selective first" with scenarios {
  expected = """
    cutoff  code  university  name     warnings
      1000  N1    North       Law
      1000  N3    North       Biology  no history
      3000  N2    North       Physics  thin history
      9600  S1    South       Art      erratic history

    """
  with_tool(() => {
    expect run_command("cutoffs p h --year 2027") == CommandResult { stdout: expected }
  })
}

test "estimates prints each student's chance at every program" with scenarios {
  expected = """
    Ann, rank 500
    chance  label       cutoff  code  university  name     warnings
       99%  safe          1000  N1    North       Law
       99%  likely        1000  N3    North       Biology  no history
       99%  safe          3000  N2    North       Physics  thin history
       99%  safe          9600  S1    South       Art      erratic history

    Bo, rank 9600
    chance  label       cutoff  code  university  name     warnings
        1%  remote        1000  N1    North       Law
        1%  remote        1000  N3    North       Biology  no history
         -  ineligible    3000  N2    North       Physics  thin history
       50%  likely        9600  S1    South       Art      erratic history


    """
  with_tool(() => {
    expect run_command("estimates p h s --year 2027") == CommandResult { stdout: expected }
  })
}

test "lists prints each student's choices, and what's wrong with the list" with scenarios {
  expected = """
    Ann, rank 500
    choice  chance  label       cutoff  code  university  name     warnings
         1     99%  likely        1000  N3    North       Biology  no history
         2     99%  safe          3000  N2    North       Physics  thin history
         3     99%  safe          1000  N1    North       Law
    warning: from choice 3 on, these are safe programs outside this student's interests

    Bo, rank 9600
    choice  chance  label       cutoff  code  university  name     warnings
         1     50%  likely        9600  S1    South       Art      erratic history
    warning: no program is safe for this student

    Cy, rank 90000
    warning: no program that fits this student's subjects and interests is within reach


    """
  with_tool(() => {
    write_file("s", "{students_csv}\nCy,90000,,")
    expect run_command("lists p h s --year 2027 --length 6") == CommandResult { stdout: expected }
    expect run_command("lists p h s --year 2027 --length 0").exit_code == 2
  })
}

test "each command can write CSV, in which no name runs as a formula" with scenarios {
  cutoffs = """
    \u{feff}cutoff,code,university,name,warnings
    1000,N1,North,Law,
    1000,N3,North,Biology,no history
    3000,N2,North,Physics,thin history
    9600,S1,South,Art,erratic history

    """
  estimates = """
    \u{feff}student,chance,label,cutoff,code,university,name,warnings
    Ann,99,safe,1000,N1,North,Law,
    Ann,99,likely,1000,N3,North,Biology,no history
    Ann,99,safe,3000,N2,North,Physics,thin history
    Ann,99,safe,9600,S1,South,Art,erratic history
    "'=Bo, Jr",1,remote,1000,N1,North,Law,
    "'=Bo, Jr",1,remote,1000,N3,North,Biology,no history
    "'=Bo, Jr",,ineligible,3000,N2,North,Physics,thin history
    "'=Bo, Jr",50,likely,9600,S1,South,Art,erratic history

    """
  lists = """
    \u{feff}student,choice,chance,label,cutoff,code,university,name,warnings
    Ann,1,99,safe,1000,N1,North,Law,
    Ann,2,99,likely,1000,N3,North,Biology,no history
    Ann,3,99,safe,3000,N2,North,Physics,thin history
    Ann,4,99,safe,9600,S1,South,Art,erratic history
    "'=Bo, Jr",1,50,likely,9600,S1,South,Art,erratic history
    "'=Bo, Jr",,,,,,,,no program is safe for this student

    """
  with_tool(() => {
    write_file("s", "student,rank,subjects,interests\nAnn,500,physics,\n\"=Bo, Jr\",9600,,")
    expect run_command("cutoffs p h --year 2027 --format csv") == CommandResult { stdout: cutoffs }
    expect run_command("estimates p h s --year 2027 --format csv")
      == CommandResult { stdout: estimates }
    expect run_command("lists p h s --year 2027 --format csv") == CommandResult { stdout: lists }
  })
}

test "a name can't break a line of text or send codes to the terminal" with scenarios {
  with_tool(() => {
    write_file("p", "{programs_csv}\nS2,South,\"a\nb\u{1b}\",art,1,")
    write_file("s", "student,rank,subjects,interests\n\"c\nd\u{1b}\",1,,")
    printed = run_command("lists p h s --year 2027").stdout
    expect printed.contains("a\u{fffd}b\u{fffd}")
      and printed.starts_with("c\u{fffd}d\u{fffd}, rank 1\n")
  })
}

test "a subject or an interest that matches nothing gets one warning" with scenarios {
  expected = """
    chances: warning: s: no program asks for the subject phyiscs
    chances: warning: s: no program is in the field lwa

    """
  with_tool(() => {
    write_file("s", "{students_csv}\nCy,1,phyiscs,lwa\nDi,2,phyiscs,lwa")
    ran = run_command("lists p h s --year 2027")
    expect ran.exit_code == 0 and ran.stderr == expected
  })
}

test "a required subject that no student has gets a warning, and the run goes on" with scenarios {
  expected = """
    student,choice,chance,label,cutoff,code,university,name,warnings
    Ann,1,99,safe,20000,A2,U,Right,
    """
  with_tool(() => {
    write_rows(
      ["A1,U,Mistyped,f,50,Phyiscs", "A2,U,Right,f,50,physics"],
      [past("A1", [10_000; 5]), past("A2", [20_000; 5])],
      ["Ann,5000,physics,"],
    )
    expect_csv("lists p h s", expected, ["p: no student has the subject phyiscs"])
  })
}

test "history for an unknown program gets a warning" with scenarios {
  with_tool(() => {
    write_file("h", "{history_csv}\nZ9,2026,5,5")
    ran = run_command("cutoffs p h --year 2027")
    expect ran.exit_code == 0
    expect ran.stderr == warned(["h: there's no program Z9 this year"])
  })
}

test "a mistake names its file, and prints no results" with scenarios {
  with_tool(() => {
    expect run_command("cutoffs p x --year 2027") == refused("x: no such file or folder")
    expect run_command("cutoffs h p --year 2027") == refused("h:1: there's no university column")
    expect run_command("cutoffs p h --year 2026") == refused("h:2: year 2026 isn't before 2026")
    expect run_command("cutoffs p h --year 2072")
      == refused("h: no program has a cutoff in the five years before 2072")
    expect run_command("estimates p h p --year 2027") == refused("p:1: there's no student column")
    expect run_command("cutoffs p h").exit_code == 2
    expect run_command("--help").stdout.contains("usage")
  })
}

test "a programs file with only its headings is refused" with scenarios {
  with_tool(() => {
    write_file("p", "code,university,name,field,seats,requires\n")
    write_file("h", "code,year,cutoff,seats\n")
    for command in ["cutoffs p h", "estimates p h s", "lists p h s"] {
      expect run_command("{command} --year 2027")
        == refused("h: no program has a cutoff in the five years before 2027")
    }
  })
}

test "a mistake among the students is found wherever it is" with scenarios {
  with_tool(() => {
    write_file("s", "{students_csv}\nANN,1,,\nCy,0,,")
    expect run_command("lists p h s --year 2027") == refused("s:4: student ANN is listed twice")
    write_file("s", concat([students_csv, "\nCy,0,,\n", [0xff]]))
    expect run_command("lists p h s --year 2027") == refused("s: it isn't UTF-8 text")
  })
}

test "warnings and mistakes about the catalog come before those about the students" with scenarios {
  warning = "h: there's no program Z9 this year"
  with_tool(() => {
    write_file("h", "{history_csv}\nZ9,2026,5,5")
    expect run_command("lists p h x --year 2027") == refused("x: no such file or folder", [warning])
    expect run_command("lists h h x --year 2027") == refused("h:1: there's no university column")
    expect run_command("lists p h s --year 2026") == refused("h:2: year 2026 isn't before 2026")
    write_file("h", "code,year,cutoff,seats\nZ9,2026,5,5")
    expect run_command("lists p h s --year 2027")
      == refused("h: no program has a cutoff in the five years before 2027", [warning])
  })
}

test "a reader that goes away ends the tool with 141" with scenarios {
  with_tool(() => {
    process = start_command("cutoffs p h --year 2027")
    process.close_output()
    expect process.wait_for_exit(1m) == 141
  })
}

test "if a read or a write fails, the output is whole or the exit code says why not"
    with scenarios {
  with_tool(() => {
    whole = run_command("lists p h s --year 2027")
    ran = simulate(only: [:error], () => run_command("lists p h s --year 2027"))
    match ran.exit_code {
      2 => { expect ran.stdout == "" and ran.stderr.count("\n") == 1 }
      3 => {
        expect whole.stdout.starts_with(ran.stdout)
        expect ran.stderr.starts_with("chances: the output is incomplete")
      }
      else => { expect ran == whole }
    }
  })
}

test "a warning that can't be written doesn't stop the run" with scenarios {
  with_tool(() => {
    write_file("h", "{history_csv}\nZ9,2026,5,5")
    whole = run_command("lists p h s --year 2027")
    expect whole.stderr == warned(["h: there's no program Z9 this year"])
    ran = simulate(
      only: [:error],
      replay: "error(Stderr.write, 1, failed(other))",
      () => run_command("lists p h s --year 2027"),
    )
    expect ran == CommandResult { stdout: whole.stdout }
  })
}

// `--wishes` and `--safe-from` are only given if there are any.
fn expect_plain_output(
  season: Season,
  format: Format,
  length: Length,
  safe_from: SafeFrom? = none,
) {
  (known, all) = (season.catalog(), plain.students_of(season))
  options = "--year 2027 --format {format.name}"
  safe_option = safe_from.map(from => " --safe-from {from}") else ""
  list_options = " --length {length}{if season.has_wishes() { " --wishes w" } else { "" }}"
  with_tool(() => {
    write_season(season)
    expect run_command("cutoffs p h {options}").stdout == plain.cutoffs(known, format)
    expect run_command("estimates p h s {options}{safe_option}").stdout
      == plain.estimates(known, all, format, safe_from else 90)
    expect run_command("lists p h s {options}{safe_option}{list_options}").stdout
      == plain.lists(known, all, format, length, safe_from else 90)
  })
}

test "each command prints what a plain version does" (
  seed: u64,
  program_count: u8,
  format: Format,
  length: Length,
) with scenarios {
  set_time_limit(120s)
  expect_plain_output(Season(seed, 1 + Int(program_count), student_count: 8), format, length)
}

// Each word that only the programs or only the students have, with the warning that it should get.
fn plain_warnings(season: Season) -> List<Text> {
  programs = season.catalog().entries.map(entry => entry.program)
  students = plain.read_students(season.students)
  asked = Set.of(programs.flat_map(each => each.requirements.flat_map(need => need.alternatives)))
  taken = Set.of(students.flat_map(student => student.subjects))
  fields = Set.of(programs.map(program => program.field))
  interests = Set.of(students.flat_map(student => student.interests))
  taken.difference(asked).map(word => "s: no program asks for the subject {word}")
    + interests.difference(fields).map(word => "s: no program is in the field {word}")
    + asked.difference(taken).map(word => "p: no student has the subject {word}")
}

test "each word that matches nothing gets one warning, and those about programs come last" (
  seed: u64,
  format: Format,
) with scenarios {
  set_time_limit(120s)
  season = Season(seed, program_count: 1 + Int(seed % 7), student_count: Int(seed % 4))
  expected = plain_warnings(season).map(warning => "chances: warning: {warning}")
  with_tool(() => {
    write_season(season)
    for command in ["estimates", "lists"] {
      ran = run_command("{command} p h s --year 2027 --format {format.name}")
      warnings = ran.stderr.lines().map(line => Text(line))
      expect ran.exit_code == 0 and warnings.sorted() == expected.sorted()
      expect warnings.map(line => line.contains(" p: ")).is_sorted()
    }
  })
}

// Each word in angle brackets is put in either case, and may get spaces around it.
fn respelled(text: Str, edit rng: random.Rng) -> Text {
  var spelled = ""
  for part in text.split('>') {
    (before, marked) = part.cut('<')
    spelled.add(before)
    word = marked else continue
    space = ["", "", " ", "\u{3000}"][rng.below(4)]
    spelled.add("{space}{if rng.below(2) == 0 { word.upper_ascii() } else { Text(word) }}{space}")
  }

  spelled
}

// It has ties, programs with no history, and a code, a subject and a field that match nothing.
const files_to_respell = [
  (
    "p",
    """
      <code>,<university>,<name>,<field>,<seats>,<requires>
      <a>,<north>,Law,<law>,10,
      <b>,<north>,Law,<law>,10,<physics>|<art>
      <c>,<north>,Art,<art>,10,<art>;<physics>
      <d>,<south>,Art,<art>,10,
      <e>,<south>,Law,<law>,10,
      """,
  ),
  (
    "h",
    """
      <code>,<year>,<cutoff>,<seats>
      <a>,2026,100,10
      <b>,2026,100,10
      <b>,2025,100,10
      <d>,2026,900,10
      <z>,2026,5,10
      <z>,2025,5,10
      """,
  ),
  (
    "s",
    """
      <student>,<rank>,<subjects>,<interests>
      <ann>,1,<physics>;<latin>,<law>;<law>;<music>
      <bo>,100,<art>;<physics>;<latin>,<art>;<music>
      """,
  ),
]

fn printed_after_respelling(command: Str, edit rng: random.Rng) -> Text {
  for (name, text) in files_to_respell { write_file(name, respelled(text, edit rng)) }
  ran = run_command("{command} --year 2027 --format csv")
  expect ran.exit_code == 0

  // A wide space stays in a name, which then gets quotes.
  (ran.stdout + ran.stderr).lower_ascii().replace("\u{3000}", "").replace("\"", "")
}

test "the case of a word and the spaces around it change only how it's printed" (seed: u64)
    with scenarios {
  set_time_limit(120s)
  var rng = random.new(seed)
  with_tool(() => {
    for command in ["estimates p h s", "lists p h s --length 3"] {
      expect printed_after_respelling(command, edit rng)
        == printed_after_respelling(command, edit rng)
    }
  })
}

test "lists with wishes are what a plain version prints" (
  seed: u64,
  program_count: u8,
  format: Format,
  length: Length,
) with scenarios {
  set_time_limit(120s)
  season = Season(seed, 1 + Int(program_count), student_count: 8).with_wishes(seed)
  expect_plain_output(season, format, length)
}

test "with --safe-from, both commands print what a plain version does" (
  seed: u64,
  program_count: u8,
  format: Format,
  length: Length,
  safe_from: SafeFrom,
) with scenarios {
  set_time_limit(120s)
  season = Season(seed, 1 + Int(program_count), student_count: 8).with_wishes(seed)
  expect_plain_output(season, format, length, safe_from)
}

test "recent history under a code that lost its leading zero is refused" with scenarios {
  with_tool(() => {
    write_rows(
      ["0301,Harbor Tech,Robotics,computing,50,"],
      ["301,2026,5000,50"] + [2025, 2024, 2023, 2022].map(year => "0301,{year},10000,50"),
      ["Ann,7000,,"],
    )
    for command in ["cutoffs p h", "estimates p h s", "lists p h s"] {
      expect run_command("{command} --year 2027")
        == refused("h:2: there's no program 301, but 0301 differs only in leading zeros")
    }
  })
}

test "two programs' codes may differ only in leading zeros, and so may an old row's"
    with scenarios {
  expected = """
    cutoff,code,university,name,warnings
    10000,0301,Harbor Tech,Robotics,
    12000,301,harbor tech,Networks,
    20000,0402,River College,Nursing,
    """
  with_tool(() => {
    write_rows(
      [
        "0301,Harbor Tech,Robotics,computing,50,",
        "301,harbor tech,Networks,Computing,50,",
        "0402,River College,Nursing,medicine,50,",
      ],
      [
        past("0301", [10_000; 5]),
        past("301", [12_000; 5]),
        past("0402", [20_000; 5]),
        "402,2021,5000,50",
        "4020,2026,5000,50",
      ],
    )
    expect_csv("cutoffs p h", expected, ["h: there's no program 4020 this year"])
  })
}

test "a university that's spaced in two ways is refused, since an avoid would miss one"
    with scenarios {
  with_tool(() => {
    write_steady(
      [
        ("A,River College,Nursing,medicine,30,", 12_000),
        ("B,Harbor Tech,Robotics,computing,30,", 12_000),
        ("C,river  college,Teaching,education,30,", 12_000),
      ],
      ["Ann,9000,,"],
    )
    write_wishes(["Ann,,River College"])
    for command in ["cutoffs p h", "estimates p h s", "lists p h s --wishes w"] {
      expect run_command("{command} --year 2027") == refused(
        `p:4: university: "river  college" differs from "River College" only in white space`
      )
    }
  })
}

test "a program with two fields is refused, since an avoid would match neither" with scenarios {
  with_tool(() => {
    write_steady(
      [
        ("A,Harbor Tech,Law,law,30,", 12_000),
        ("B,Harbor Tech,Business Law,law;business,30,", 12_000),
      ],
      ["Ann,9000,,"],
    )
    for command in ["cutoffs p h", "estimates p h s", "lists p h s"] {
      expect run_command("{command} --year 2027")
        == refused("p:3: field: a program has one field, so it can't have a ;")
    }
  })
}

test "an option that's given twice is refused, however and wherever it's written" with scenarios {
  with_tool(() => {
    write_wishes(["Ann,,South"])
    write_file("other", "student,wants,avoids\nBo,N1,\n")
    for (option, command) in [
      ("--wishes", "lists p h s --year 2027 --wishes w --wishes other"),
      ("--wishes", "lists --wishes=w p h s --year 2027 --wishes w"),
      ("--safe-from", "lists p h s --year 2027 --safe-from x --safe-from 95"),
      ("--safe-from", "estimates p h s --year 2027 --safe-from 90 --safe-from=90"),
      ("--length", "lists p h s --length=45 --year 2027 --length=45"),
      ("--year", "cutoffs p h --year 2027 --year 2028"),
      ("--year", "--year 2027 lists p h s --year 2027"),
      ("--format", "--format=csv --format text cutoffs p h --year 2027"),
      ("--format", "--format csv estimates p h s --year 2027 --format csv"),
    ] {
      expect run_command(command) == refused("{option} was given twice (see --help)")
    }
  })
}

test "warnings go from codes to seats, students and programs, before a mistake in the wishes"
    with scenarios {
  warnings: List<Text> = [
    "h: there's no program Z9 this year",
    "program A has 500 seats, but had 50 in 2026",
    "s: no program asks for the subject latin",
    "s: no program is in the field lwa",
    "p: no student has the subject physics",
  ]
  with_tool(() => {
    write_rows(["A,U,Law,law,500,physics"], [past("A", [900]), "Z9,2026,5,5"], ["Ann,1,latin,lwa"])
    expect run_command("cutoffs p h --year 2027").stderr == warned(warnings[..2])
    for command in ["estimates", "lists"] {
      ran = run_command("{command} p h s --year 2027")
      expect ran.exit_code == 0 and ran.stderr == warned(warnings)
    }

    write_wishes(["Anne,,"])
    expect run_command("lists p h s --year 2027 --wishes w")
      == refused("w:2: there's no student Anne", warnings)
  })
}
