// What this year's seats do to a cutoff and a chance, and when they get a warning.
import random
import server/scenarios { CommandResult, run_command, write_file }
import ../report { Format }
import ./tool {
  expect_csv, history_csv, past, programs_csv, refused, students_csv, warned, with_tool, write_rows,
}

fn top_history() -> List<Text> {
  [past("T1", [30; 5], seats: 30), past("T2", [200; 5], seats: 20), past("M1", [900; 5])]
}

// They're on both sides of five times each other, and the largest can't be multiplied.
const intakes = [1, 4, 5, 10, 11, 49, 50, 54, 249, 250, Int.max_value() / 5, Int.max_value()]

const more_seats = "program N2 has 160 seats, but had 10 in 2026"

// Sixteen times the seats double a cutoff, so N2's is expected to be just what it usually is.
fn write_grown_program() {
  write_file("p", programs_csv.replace("science,10,physics", "science,160,physics"))
  write_file("h", history_csv.replace("N2,2026,3000", "N2,2026,1500"))
}

test "a student who is sure of a seat has the program on their list" with scenarios {
  expected = """
    student,choice,chance,label,cutoff,code,university,name,warnings
    Ann,1,89,likely,60,T1,Top,Physics,
    Ann,2,99,safe,200,T2,Top,Law,
    Ann,3,99,safe,900,M1,Mid,Law,
    Bo,1,99,safe,60,T1,Top,Physics,
    Bo,2,99,safe,200,T2,Top,Law,
    Bo,3,99,safe,900,M1,Mid,Law,
    Cy,1,50,likely,60,T1,Top,Physics,
    Cy,2,99,safe,200,T2,Top,Law,
    Cy,3,99,safe,900,M1,Mid,Law,
    Di,1,99,safe,200,T2,Top,Law,
    Di,2,99,safe,900,M1,Mid,Law,
    """
  with_tool(() => {
    write_rows(
      ["T1,Top,Physics,science,60,", "T2,Top,Law,law,20,", "M1,Mid,Law,law,50,"],
      top_history(),
      ["Ann,55,,", "Bo,25,,", "Cy,60,,", "Di,90,,"],
    )
    expect_csv("lists p h s --length 3", expected)
  })
}

test "a new program borrows a raised cutoff, and is raised to its own seats" with scenarios {
  programs: List<Text> = [
    "T1,Top,Physics,science,60,",
    "T2,Top,Law,law,20,",
    "T3,Top,Robotics,science,100,",
    "T4,Top,Music,arts,10,",
    "M1,Mid,Law,law,50,",
  ]
  expected = """
    cutoff,code,university,name,warnings
    60,T1,Top,Physics,
    60,T4,Top,Music,no history
    100,T3,Top,Robotics,no history
    200,T2,Top,Law,
    900,M1,Mid,Law,
    """
  with_tool(() => {
    write_rows(programs, top_history())
    expect_csv("cutoffs p h", expected)
  })
}

test "more seats raise a chance, but only to 89% from a past cutoff on" with scenarios {
  expected = """
    student,chance,label,cutoff,code,university,name,warnings
    Ann,95,safe,10000,A1,U,Same seats,
    Ann,99,safe,11892,A2,U,Twice the seats,
    Ann,99,safe,14142,A4,U,Four times the seats,
    Bo,55,likely,10000,A1,U,Same seats,
    Bo,99,safe,11892,A2,U,Twice the seats,
    Bo,99,safe,14142,A4,U,Four times the seats,
    Cy,50,likely,10000,A1,U,Same seats,
    Cy,89,likely,11892,A2,U,Twice the seats,
    Cy,89,likely,14142,A4,U,Four times the seats,
    Di,2,remote,10000,A1,U,Same seats,
    Di,73,likely,11892,A2,U,Twice the seats,
    Di,89,likely,14142,A4,U,Four times the seats,
    Ed,1,remote,10000,A1,U,Same seats,
    Ed,1,remote,11892,A2,U,Twice the seats,
    Ed,1,remote,14142,A4,U,Four times the seats,
    """
  with_tool(() => {
    write_rows(
      ["A1,U,Same seats,f,50,", "A2,U,Twice the seats,f,100,", "A4,U,Four times the seats,f,200,"],
      ["A1", "A2", "A4"].map(code => past(code, [10_000; 5])),
      ["Ann,9000,,", "Bo,9950,,", "Cy,10000,,", "Di,11500,,", "Ed,20000,,"],
    )
    expect_csv("estimates p h s", expected)
  })
}

test "ten times last year's seats get a warning, and the same chance as without it" with scenarios {
  expected = """
    student,chance,label,cutoff,code,university,name,warnings
    Ann,99,safe,17783,A,U,Law,
    """
  with_tool(() => {
    write_rows(["A,U,Law,law,500,"], [past("A", [10_000; 5])], ["Ann,9950,,"])
    warning = "program A has 500 seats, but had 50 in 2026"
    expect_csv("estimates p h s", expected, [warning])
  })
}

test "seats are warned of from five times those of the latest year that there is" with scenarios {
  expected = """
    cutoff,code,university,name,warnings
    14953,A,Harbor Tech,Robotics,thin history
    29877,B,Harbor Tech,Networks,
    """
  with_tool(() => {
    write_rows(
      ["A,Harbor Tech,Robotics,computing,250,", "B,Harbor Tech,Networks,computing,249,"],
      [2025, 2024, 2023, 2022].map(year => "A,{year},10000,50") + [past("B", [20_000; 5])],
    )
    warning = "program A has 250 seats, but had 50 in 2025"
    expect_csv("cutoffs p h", expected, [warning])
  })
}

test "seats are warned of from a fifth of last year's down" with scenarios {
  expected = """
    student,choice,chance,label,cutoff,code,university,name,warnings
    Ann,1,99,safe,6687,A,North,Law,
    Ann,2,99,safe,13697,B,South,Art,
    """
  with_tool(() => {
    write_rows(
      ["A,North,Law,law,10,", "B,South,Art,arts,11,"],
      [past("A", [10_000; 5]), past("B", [20_000; 5])],
      ["Ann,3000,,"],
    )
    expect_csv("lists p h s", expected, ["program A has 10 seats, but had 50 in 2026"])
  })
}

test "every command warns once of each leap or plunge in seats, most selective first" (seed: u64)
    with scenarios {
  set_time_limit(120s)
  var rng = random.new(seed), programs = List<Text>(), history = List<Text>()
  var doubts = Map<Text, Text>()
  for number in 0..8 {
    (code, seats) = ("P{number}", intakes[rng.below(intakes.size)])
    programs.push("{code},U,Law,law,{seats},")
    for year in 2020..2027 {
      if number > 0 and rng.below(3) > 0 { continue }
      had = intakes[rng.below(intakes.size)]
      history.push("p{number},{year},{1 + rng.below(9000)},{had}")
      _ = doubts.swap_remove(code)
      if year >= 2022 and (i128(seats) >= 5 * i128(had) or i128(had) >= 5 * i128(seats)) {
        doubts[code] = "program {code} has {seats} seats, but had {had} in {year}"
      }
    }
  }

  rng.shuffle(edit history)
  with_tool(() => {
    write_rows(programs, history, ["Ann,5000,,"])
    cutoffs = run_command("cutoffs p h --year 2027")
    codes = cutoffs.stdout.lines()[1..].filter_map(line => line.words().get(1))
    expected = codes.filter_map(code => doubts.get(code).map(doubt => Text(doubt)))
    expect codes.size == 8 and cutoffs.stderr == warned(expected)
    for command in ["estimates", "lists"] {
      ran = run_command("{command} p h s --year 2027")
      expect ran.exit_code == 0 and ran.stderr == cutoffs.stderr
    }
  })
}

test "a warning of seats changes nothing that a command prints" with scenarios {
  command = "{each("cutoffs p h", "estimates p h s", "lists p h s")} --year 2027"
  format = each(Format.all)
  with_tool(() => {
    usual = run_command("{command} --format {format.name}")
    write_grown_program()
    expect run_command("{command} --format {format.name}")
      == CommandResult { stdout: usual.stdout, stderr: warned([more_seats]) }
  })
}

test "seats are warned of even if the students or the wishes then stop the run" with scenarios {
  with_tool(() => {
    write_grown_program()
    expect run_command("lists p h x --year 2027")
      == refused("x: no such file or folder", [more_seats])
    expect run_command("estimates p h p --year 2027")
      == refused("p:1: there's no student column", [more_seats])
    expect run_command("lists p h s --year 2027 --wishes w")
      == refused("w: no such file or folder", [more_seats])
    write_file("s", "{students_csv}\nANN,1,,")
    expect run_command("lists p h s --year 2027")
      == refused("s:4: student ANN is listed twice", [more_seats])
    write_file("s", concat([students_csv, [0xff]]))
    expect run_command("lists p h s --year 2027") == refused("s: it isn't UTF-8 text", [more_seats])
  })
}
