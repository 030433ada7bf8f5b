// The mistakes that stop a run, and which is reported first. Those of the wishes are in
// wishes.tests.
import server/scenarios { run_command, write_file }
import ./tool {
  expect_csv, history_csv, past, refused, students_csv, with_tool, write_rows, write_steady,
  write_wishes,
}

test "a mistake names its file, and prints no results" with scenarios {
  with_tool(() => {
    expect run_command("cutoffs p x --year 2027") == refused("x: no such file or folder")
    expect run_command("cutoffs h p --year 2027") == refused("h:1: there's no university column")
    expect run_command("cutoffs p h --year 2026") == refused("h:2: year 2026 isn't before 2026")
    expect run_command("cutoffs p h --year 2072")
      == refused("h: no program has a cutoff in the five years before 2072")
    expect run_command("estimates p h p --year 2027") == refused("p:1: there's no student column")
    expect run_command("cutoffs p h").exit_code == 2
    expect run_command("--help").stdout.contains("usage")
  })
}

test "a programs file with only its headings is refused" with scenarios {
  with_tool(() => {
    write_file("p", "code,university,name,field,seats,requires\n")
    write_file("h", "code,year,cutoff,seats\n")
    for command in ["cutoffs p h", "estimates p h s", "lists p h s"] {
      expect run_command("{command} --year 2027")
        == refused("h: no program has a cutoff in the five years before 2027")
    }
  })
}

test "a university that's spaced in two ways is refused, since an avoid would miss one"
    with scenarios {
  with_tool(() => {
    write_steady(
      [
        ("A,River College,Nursing,medicine,30,", 12_000),
        ("B,Harbor Tech,Robotics,computing,30,", 12_000),
        ("C,river  college,Teaching,education,30,", 12_000),
      ],
      ["Ann,9000,,"],
    )
    write_wishes(["Ann,,River College"])
    for command in ["cutoffs p h", "estimates p h s", "lists p h s --wishes w"] {
      expect run_command("{command} --year 2027") == refused(
        `p:4: university: "river  college" differs from "River College" only in white space`
      )
    }
  })
}

test "a program with two fields is refused, since an avoid would match neither" with scenarios {
  with_tool(() => {
    write_steady(
      [
        ("A,Harbor Tech,Law,law,30,", 12_000),
        ("B,Harbor Tech,Business Law,law;business,30,", 12_000),
      ],
      ["Ann,9000,,"],
    )
    for command in ["cutoffs p h", "estimates p h s", "lists p h s"] {
      expect run_command("{command} --year 2027")
        == refused("p:3: field: a program has one field, so it can't have a ;")
    }
  })
}

test "a cutoff from the year of applying is refused, even after five good ones" with scenarios {
  with_tool(() => {
    write_rows(["A,North,Law,law,30,"], [past("A", [10_000; 5], seats: 30), "A,2027,9000,30"])
    expect run_command("cutoffs p h --year 2027 --format csv")
      == refused("h:7: year 2027 isn't before 2027")
  })
}

test "recent history under a code that lost its leading zero is refused" with scenarios {
  with_tool(() => {
    write_rows(
      ["0301,Harbor Tech,Robotics,computing,50,"],
      ["301,2026,5000,50"] + [2025, 2024, 2023, 2022].map(year => "0301,{year},10000,50"),
      ["Ann,7000,,"],
    )
    for command in ["cutoffs p h", "estimates p h s", "lists p h s"] {
      expect run_command("{command} --year 2027")
        == refused("h:2: there's no program 301, but 0301 differs only in leading zeros")
    }
  })
}

test "two programs' codes may differ only in leading zeros, and so may an old row's"
    with scenarios {
  expected = """
    cutoff,code,university,name,warnings
    10000,0301,Harbor Tech,Robotics,
    12000,301,harbor tech,Networks,
    20000,0402,River College,Nursing,
    """
  with_tool(() => {
    write_rows(
      [
        "0301,Harbor Tech,Robotics,computing,50,",
        "301,harbor tech,Networks,Computing,50,",
        "0402,River College,Nursing,medicine,50,",
      ],
      [
        past("0301", [10_000; 5]),
        past("301", [12_000; 5]),
        past("0402", [20_000; 5]),
        "402,2021,5000,50",
        "4020,2026,5000,50",
      ],
    )
    expect_csv("cutoffs p h", expected, ["h: there's no program 4020 this year"])
  })
}

test "a mistake among the students is found wherever it is" with scenarios {
  with_tool(() => {
    write_file("s", "{students_csv}\nANN,1,,\nCy,0,,")
    expect run_command("lists p h s --year 2027") == refused("s:4: student ANN is listed twice")
    write_file("s", concat([students_csv, "\nCy,0,,\n", [0xff]]))
    expect run_command("lists p h s --year 2027") == refused("s: it isn't UTF-8 text")
  })
}

test "a student is listed twice even if the name has other capitals and spaces" with scenarios {
  with_tool(() => {
    write_steady([("A,North,Law,law,30,", 10_000)], ["Ann,9000,,", "Bo,9500,,", " ANN ,100,,"])
    expect run_command("lists p h s --year 2027 --format csv")
      == refused("s:4: student ANN is listed twice")
  })
}

test "warnings and mistakes about the catalog come before those about the students" with scenarios {
  warning = "h: there's no program Z9 this year"
  with_tool(() => {
    write_file("h", "{history_csv}\nZ9,2026,5,5")
    expect run_command("lists p h x --year 2027") == refused("x: no such file or folder", [warning])
    expect run_command("lists h h x --year 2027") == refused("h:1: there's no university column")
    expect run_command("lists p h s --year 2026") == refused("h:2: year 2026 isn't before 2026")
    write_file("h", "code,year,cutoff,seats\nZ9,2026,5,5")
    expect run_command("lists p h s --year 2027")
      == refused("h: no program has a cutoff in the five years before 2027", [warning])
  })
}

test "an option that's given twice is refused, however and wherever it's written" with scenarios {
  with_tool(() => {
    write_wishes(["Ann,,South"])
    write_file("other", "student,wants,avoids\nBo,N1,\n")
    for (option, command) in [
      ("--wishes", "lists p h s --year 2027 --wishes w --wishes other"),
      ("--wishes", "lists --wishes=w p h s --year 2027 --wishes w"),
      ("--safe-from", "lists p h s --year 2027 --safe-from x --safe-from 95"),
      ("--safe-from", "estimates p h s --year 2027 --safe-from 90 --safe-from=90"),
      ("--length", "lists p h s --length=45 --year 2027 --length=45"),
      ("--year", "cutoffs p h --year 2027 --year 2028"),
      ("--year", "--year 2027 lists p h s --year 2027"),
      ("--format", "--format=csv --format text cutoffs p h --year 2027"),
      ("--format", "--format csv estimates p h s --year 2027 --format csv"),
    ] {
      expect run_command(command) == refused("{option} was given twice (see --help)")
    }
  })
}
