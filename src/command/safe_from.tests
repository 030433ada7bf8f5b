// What --safe-from does to labels and lists, and what stands in if it leaves nothing safe.
import server/scenarios { CommandResult, run_command }
import ./tool { expect_csv, past, refused, with_tool, write_rows, write_steady, write_wishes }

// For rank 10,000, their chances are on both sides of 80% and of 95%.
const close_programs = [
  ("A1,North,Law,law,30,", 8000),
  ("A2,North,History,arts,30,", 9730),
  ("B1,East,Law,law,30,", 10_480),
  ("B2,East,History,arts,30,", 10_510),
  ("B3,East,Music,arts,30,", 10_830),
  ("C1,South,Law,law,30,", 11_050),
  ("C2,South,History,arts,30,", 11_120),
  ("C3,South,Music,arts,30,", 20_000),
]

const law_programs = [
  ("A1,North,Law,law,30,", 9810),
  ("B1,East,Law,law,30,", 10_390),
  ("C1,South,Law,law,30,", 10_550),
  ("D1,West,Law,law,30,", 10_990),
  ("E1,Lake,Law,law,30,", 11_330),
  ("E2,Lake,History,arts,30,", 13_000),
]

// For rank 10,000, their chances are 1%, 35%, 76%, 91% and three of 97%.
const almost_safe_programs = [
  ("L,Capital University,Law,law,30,", 2000),
  ("A,Harbor Tech,Robotics,computing,30,", 9800),
  ("B,Harbor Tech,Networks,computing,30,", 10_400),
  ("C,Lakeside University,Pharmacy,medicine,30,", 10_900),
  ("D,River College,Nursing,medicine,30,", 11_300),
  ("E,River College,Teaching,education,30,", 11_310),
  ("F,Lakeside University,Geology,science,30,", 11_320),
]

// A1 has twice the seats that it had, A2 had one hard year, and A3 is new.
fn write_doubtful_programs(students: [Text]) {
  write_rows(
    ["A1,U,Grown,f,100,", "A2,U,Hard year,f,50,", "A3,V,New,f,50,", "A4,V,Steady,f,50,"],
    [
      past("A1", [10_000; 5]),
      past("A2", [13_000, 13_000, 13_000, 13_000, 9990]),
      past("A4", [30_000; 5]),
    ],
    students,
  )
}

test "--safe-from has to be a whole number from 60 to 99, and cutoffs doesn't take it"
    with scenarios {
  values = ["59", "100", "0", "-90", "346", "99999999999999999999", "90.5", "90%", "high", ""]
  commands = ["estimates", "lists"].flat_map(
    name => values.map(value => "{name} p h s --year 2027 --safe-from {value}")
  )
  with_tool(() => {
    for command in commands + ["cutoffs p h --year 2027 --safe-from 90"] {
      ran = run_command(command.trim())
      expect ran.exit_code == 2 and ran.stdout == "" and ran.stderr.contains("--safe-from")
    }

    expect run_command("estimates p h s --year 2027 --safe-from 346")
      == refused("--safe-from must be 60 to 99 (see --help)")
  })
}

test "--safe-from is the lowest chance that estimates labels safe" with scenarios {
  from_95 = """
    student,chance,label,cutoff,code,university,name,warnings
    Ann,1,remote,8000,A1,North,Law,
    Ann,30,ambitious,9730,A2,North,History,
    Ann,79,likely,10480,B1,East,Law,
    Ann,80,likely,10510,B2,East,History,
    Ann,90,likely,10830,B3,East,Music,
    Ann,94,likely,11050,C1,South,Law,
    Ann,95,safe,11120,C2,South,History,
    Ann,99,safe,20000,C3,South,Music,
    """
  from_80 = """
    student,chance,label,cutoff,code,university,name,warnings
    Ann,1,remote,8000,A1,North,Law,
    Ann,30,ambitious,9730,A2,North,History,
    Ann,79,likely,10480,B1,East,Law,
    Ann,80,safe,10510,B2,East,History,
    Ann,90,safe,10830,B3,East,Music,
    Ann,94,safe,11050,C1,South,Law,
    Ann,95,safe,11120,C2,South,History,
    Ann,99,safe,20000,C3,South,Music,
    """
  with_tool(() => {
    write_steady(close_programs, ["Ann,10000,,"])
    expect_csv("estimates p h s --safe-from 95", from_95)
    expect_csv("estimates p h s --safe-from 80", from_80)
  })
}

test "no --safe-from gives a chance to a student who is ineligible" with scenarios {
  expected = """
    student,chance,label,cutoff,code,university,name,warnings
    Ann,,ineligible,11120,A,North,Physics,
    Bo,95,safe,11120,A,North,Physics,
    """
  with_tool(() => {
    write_steady(
      [("A,North,Physics,science,30,physics", 11_120)],
      ["Ann,10000,,", "Bo,10000,physics,"],
    )
    for from in [80, 95] { expect_csv("estimates p h s --safe-from {from}", expected) }
  })
}

test "no --safe-from makes a new program safe, or one that the rank didn't always beat"
    with scenarios {
  expected = """
    student,chance,label,cutoff,code,university,name,warnings
    Ann,99,safe,11892,A1,U,Grown,
    Ann,84,safe,12799,A2,U,Hard year,
    Ann,99,likely,30000,A3,V,New,no history
    Ann,99,safe,30000,A4,V,Steady,
    Bo,89,likely,11892,A1,U,Grown,
    Bo,83,likely,12799,A2,U,Hard year,
    Bo,99,likely,30000,A3,V,New,no history
    Bo,99,safe,30000,A4,V,Steady,
    Cy,89,likely,11892,A1,U,Grown,
    Cy,83,likely,12799,A2,U,Hard year,
    Cy,99,likely,30000,A3,V,New,no history
    Cy,99,safe,30000,A4,V,Steady,
    """
  with_tool(() => {
    write_doubtful_programs(["Ann,9950,,", "Bo,10000,,", "Cy,10001,,"])
    expect_csv("estimates p h s --safe-from 60", expected)
  })
}

test "a rank that only equals a past cutoff isn't safe, though one a little better is"
    with scenarios {
  expected = """
    student,chance,label,cutoff,code,university,name,warnings
    Ann,99,safe,11892,A,North,Law,
    Ann,99,safe,30000,B,South,Art,
    Ann,99,likely,30000,C,South,Music,no history
    Bo,89,likely,11892,A,North,Law,
    Bo,99,safe,30000,B,South,Art,
    Bo,99,likely,30000,C,South,Music,no history
    """
  with_tool(() => {
    write_rows(
      ["A,North,Law,law,100,", "B,South,Art,arts,50,", "C,South,Music,arts,50,"],
      [past("A", [10_000; 5]), past("B", [30_000; 5])],
      ["Ann,9900,,", "Bo,10000,,"],
    )
    expect_csv("estimates p h s --safe-from 60", expected)
  })
}

test "no --safe-from makes a missed cutoff the safe choice, even if it's wanted" with scenarios {
  expected = """
    student,choice,chance,label,cutoff,code,university,name,warnings
    Ann,1,84,safe,12799,A2,U,Hard year,
    Bo,1,99,safe,30000,A4,V,Steady,
    Cy,1,99,safe,30000,A4,V,Steady,
    Cy,,,,,,,,wanted A1 is left off: no room
    Di,1,89,likely,11892,A1,U,Grown,
    Di,,,,,,,,every safe program is ruled out
    """
  with_tool(() => {
    write_doubtful_programs(["Ann,9950,,", "Bo,10001,,", "Cy,10001,,", "Di,10001,,"])
    write_wishes(["Ann,A2,", "Cy,A1,", "Di,,A4"])
    expect_csv("lists p h s --length 1 --safe-from 60 --wishes w", expected)
  })
}

test "a higher --safe-from may send a list outside the interests, or leave it no safe choice"
    with scenarios {
  expected = """
    Ann, rank 10000
    choice  chance  label       cutoff  code  university  name     warnings
         1     35%  ambitious     9810  A1    North       Law
         2     75%  likely       10390  B1    East        Law
         3     97%  safe         11330  E1    Lake        Law

    Bo, rank 10500
    choice  chance  label       cutoff  code  university  name     warnings
         1     42%  ambitious    10390  B1    East        Law
         2     79%  likely       10990  D1    West        Law
         3     99%  safe         13000  E2    Lake        History
    warning: from choice 3 on, these are safe programs outside this student's interests

    Cy, rank 12200
    choice  chance  label       cutoff  code  university  name     warnings
         1     86%  likely       13000  E2    Lake        History
    warning: no program is safe for this student


    """
  with_tool(() => {
    write_steady(law_programs, ["Ann,10000,,law", "Bo,10500,,law", "Cy,12200,,"])
    expect run_command("lists p h s --year 2027 --length 3 --safe-from 97")
      == CommandResult { stdout: expected }
  })
}

test "a lower --safe-from may keep a list within the interests, or give it a safe choice"
    with scenarios {
  expected = """
    student,choice,chance,label,cutoff,code,university,name,warnings
    Bo,1,33,ambitious,10550,C1,South,Law,
    Bo,2,63,likely,10990,D1,West,Law,
    Bo,3,80,safe,11330,E1,Lake,Law,
    Cy,1,86,safe,13000,E2,Lake,History,
    """
  with_tool(() => {
    write_steady(law_programs, ["Bo,10800,,law", "Cy,12200,,"])
    expect_csv("lists p h s --length 3 --safe-from 70", expected)
  })
}

test "a low --safe-from may leave the surest choice off a short list" with scenarios {
  expected = """
    student,choice,chance,label,cutoff,code,university,name,warnings
    Ann,1,35,ambitious,9800,A,North,Law,
    Ann,2,65,safe,10200,B,North,History,
    Ann,3,76,safe,10400,C,North,Music,
    """
  programs = [
    ("A,North,Law,law,30,", 9800),
    ("B,North,History,law,30,", 10_200),
    ("C,North,Music,law,30,", 10_400),
    ("D,North,Art,law,30,", 20_000),
  ]
  with_tool(() => {
    write_steady(programs, ["Ann,10000,,"])
    expect_csv("lists p h s --length 3 --safe-from 60", expected)
  })
}

test "wishes go by --safe-from, but a high chance still starts at 90%" with scenarios {
  expected = """
    student,choice,chance,label,cutoff,code,university,name,warnings
    Ann,1,93,likely,10990,D1,West,Law,
    Ann,2,35,ambitious,9810,A1,North,Law,
    Ann,3,97,safe,11330,E1,Lake,Law,
    Ann,,,,,,,,choice 1 has a high chance and comes before a more selective one
    Dee,1,35,ambitious,9810,A1,North,Law,
    Dee,2,75,likely,10390,B1,East,Law,
    Dee,3,93,likely,10990,D1,West,Law,
    Dee,,,,,,,,every safe program is ruled out
    """
  with_tool(() => {
    write_steady(law_programs, ["Ann,10000,,law", "Dee,10000,,law"])
    write_wishes(["Ann,D1;A1,", "Dee,,Lake"])
    expect_csv("lists p h s --length 3 --safe-from 97 --wishes w", expected)
  })
}

test "the bands still add programs whose high chance isn't safe" with scenarios {
  expected = """
    student,choice,chance,label,cutoff,code,university,name,warnings
    Ann,1,35,ambitious,9810,A1,North,Law,
    Ann,2,75,likely,10390,B1,East,Law,
    Ann,3,82,likely,10550,C1,South,Law,
    Ann,4,93,likely,10990,D1,West,Law,
    Ann,5,97,likely,11330,E1,Lake,Law,
    Ann,6,99,safe,13000,E2,Lake,History,
    Ann,,,,,,,,"from choice 6 on, these are safe programs outside this student's interests"
    """
  with_tool(() => {
    write_steady(law_programs, ["Ann,10000,,law"])
    expect_csv("lists p h s --length 6 --safe-from 99", expected)
  })
}

test "when --safe-from leaves nothing safe, the list still has the best chance" with scenarios {
  expected = """
    Ann, rank 10000
    choice  chance  label       cutoff  code  university           name      warnings
         1     76%  likely       10400  B     Harbor Tech          Networks
         2     97%  likely       11300  D     River College        Nursing
    warning: no program is safe for this student

    Bo, rank 10500
    warning: no program that fits this student's subjects and interests is within reach

    Cai, rank 10000
    choice  chance  label       cutoff  code  university           name      warnings
         1     97%  likely       11310  E     River College        Teaching
    warning: no program is safe for this student

    Dee, rank 10000
    choice  chance  label       cutoff  code  university           name      warnings
         1     97%  likely       11300  D     River College        Nursing
    warning: no program is safe for this student

    Eli, rank 8000
    choice  chance  label       cutoff  code  university           name      warnings
         1     99%  safe          9800  A     Harbor Tech          Robotics
         2     99%  safe         10400  B     Harbor Tech          Networks


    """
  with_tool(() => {
    write_steady(almost_safe_programs, [
      "Ann,10000,,computing", "Bo,10500,,law", "Cai,10000,,education", "Dee,10000,,law",
      "Eli,8000,,computing",
    ])
    expect run_command("lists p h s --year 2027 --length 2 --safe-from 99")
      == CommandResult { stdout: expected }
  })
}

test "that best chance comes before wants, goes to a wanted program in a tie, and can be ruled out"
    with scenarios {
  expected = """
    student,choice,chance,label,cutoff,code,university,name,warnings
    Ann,1,35,ambitious,9800,A,Harbor Tech,Robotics,
    Ann,2,97,likely,11300,D,River College,Nursing,
    Ann,,,,,,,,wanted B is left off: no room
    Ann,,,,,,,,no program is safe for this student
    Bo,1,76,likely,10400,B,Harbor Tech,Networks,
    Bo,2,91,likely,10900,C,Lakeside University,Pharmacy,
    Bo,,,,,,,,no program is safe for this student
    Cai,1,97,likely,11320,F,Lakeside University,Geology,
    Cai,2,76,likely,10400,B,Harbor Tech,Networks,
    Cai,,,,,,,,choice 1 has a high chance and comes before a more selective one
    Cai,,,,,,,,no program is safe for this student
    Dee,,,,,,,,every program within reach is ruled out
    """
  with_tool(() => {
    write_steady(almost_safe_programs, [
      "Ann,10000,,computing", "Bo,10000,,computing", "Cai,10000,,computing", "Dee,10000,,law",
    ])
    write_wishes(["Ann,A;B,", "Bo,,River College;F", "Cai,F,", "Dee,,medicine;education;science"])
    expect_csv("lists p h s --length 2 --safe-from 99 --wishes w", expected)
  })
}
