// What wants and avoids do to a list, and the mistakes that a wishes file can have.
import server/scenarios { CommandResult, run_command, write_file }
import ./tool { expect_csv, refused, students_csv, with_tool, write_steady, write_wishes }

const varied_programs = [
  ("A1,Capital,Law,law,20,", 3000),
  ("A2,Capital,Medicine,medicine,20,chemistry", 9200),
  ("B1,Harbor,Software,computing,20,physics", 9600),
  ("B2,Harbor,Data,computing,20,", 10_000),
  ("B3,Harbor,Networks,computing,20,", 10_500),
  ("B4,Harbor,Robotics,computing,20,", 14_000),
  ("C1,Lakeside,Systems,computing,20,", 20_000),
  ("C2,Lakeside,Pharmacy,medicine,20,", 25_000),
  ("D1,River,Teaching,education,20,", 40_000),
]

// Students who differ only in their wishes.
fn classmates(names: [Text]) -> List<Text> {
  names.map(name => "{name},10000,physics;chemistry,computing")
}

const ineligible_ann = "Ann,10000,physics,computing"  // A2 requires chemistry.

fn expect_wishes_refused(message: Str) {
  expect run_command("lists p h s --year 2027 --format csv --wishes w") == refused(message)
}

test "wanted programs go at the top, even remote ones, and other students' lists don't change"
    with scenarios {
  expected = """
    Ann, rank 10000
    choice  chance  label       cutoff  code  university  name      warnings
         1     80%  likely       10500  B3    Harbor      Networks
         2      1%  remote        3000  A1    Capital     Law
         3     50%  likely       10000  B2    Harbor      Data
         4     99%  safe         20000  C1    Lakeside    Systems
         5     99%  safe         25000  C2    Lakeside    Pharmacy
    warning: wanted A2 is left off: ineligible
    warning: from choice 5 on, these are safe programs outside this student's interests

    Bo, rank 10000
    choice  chance  label       cutoff  code  university  name      warnings
         1     23%  ambitious     9600  B1    Harbor      Software
         2     50%  likely       10000  B2    Harbor      Data
         3     80%  likely       10500  B3    Harbor      Networks
         4     99%  safe         14000  B4    Harbor      Robotics
         5     99%  safe         20000  C1    Lakeside    Systems

    Cy, rank 10000
    choice  chance  label       cutoff  code  university  name      warnings
         1     23%  ambitious     9600  B1    Harbor      Software
         2     50%  likely       10000  B2    Harbor      Data
         3     80%  likely       10500  B3    Harbor      Networks
         4     99%  safe         14000  B4    Harbor      Robotics
         5     99%  safe         20000  C1    Lakeside    Systems


    """
  with_tool(() => {
    write_steady(varied_programs, [Text(ineligible_ann)] + classmates(["Bo", "Cy"]))
    write_wishes(["Cy,,", "Ann,B3;A1;A2,B4"])
    expect run_command("lists p h s --year 2027 --length 5 --wishes w")
      == CommandResult { stdout: expected }
  })
}

test "an avoid may be a code, a university or a field" with scenarios {
  expected = """
    student,choice,chance,label,cutoff,code,university,name,warnings
    Ann,1,23,ambitious,9600,B1,Harbor,Software,
    Ann,2,80,likely,10500,B3,Harbor,Networks,
    Ann,3,99,safe,14000,B4,Harbor,Robotics,
    Ann,4,99,safe,25000,C2,Lakeside,Pharmacy,
    Ann,5,99,safe,40000,D1,River,Teaching,
    Ann,,,,,,,,"from choice 4 on, these are safe programs outside this student's interests"
    Bo,1,99,safe,20000,C1,Lakeside,Systems,
    Bo,2,99,safe,25000,C2,Lakeside,Pharmacy,
    Bo,3,99,safe,40000,D1,River,Teaching,
    Bo,,,,,,,,"from choice 2 on, these are safe programs outside this student's interests"
    Cy,1,99,safe,40000,D1,River,Teaching,
    Cy,,,,,,,,"from choice 1 on, these are safe programs outside this student's interests"
    Di,1,50,likely,10000,B2,Harbor,Data,
    Di,2,80,likely,10500,B3,Harbor,Networks,
    Di,3,99,safe,14000,B4,Harbor,Robotics,
    Di,4,99,safe,20000,C1,Lakeside,Systems,
    """
  with_tool(() => {
    write_steady(varied_programs, classmates(["Ann", "Bo", "Cy"]) + ["Di,10000,physics;chemistry,"])
    write_wishes([
      " ann ,, b2 ;C1", "Bo,,HARBOR", "Cy,,computing;Lakeside", "Di,,medicine;River;;B1",
    ])
    expect_csv("lists p h s --length 7 --wishes w", expected)
  })
}

test "safe choices come before wants, and wanted ones before others" with scenarios {
  expected = """
    student,choice,chance,label,cutoff,code,university,name,warnings
    Ann,1,80,likely,10500,B3,Harbor,Networks,
    Ann,2,50,likely,10000,B2,Harbor,Data,
    Ann,3,99,safe,14000,B4,Harbor,Robotics,
    Ann,,,,,,,,wanted B1 is left off: no room
    Ann,,,,,,,,wanted A1 is left off: no room
    Bo,1,1,remote,3000,A1,Capital,Law,
    Bo,2,50,likely,10000,B2,Harbor,Data,
    Bo,3,99,safe,25000,C2,Lakeside,Pharmacy,
    Bo,,,,,,,,wanted B3 is left off: no room
    Bo,,,,,,,,wanted D1 is left off: no room
    Cy,1,23,ambitious,9600,B1,Harbor,Software,
    Cy,2,99,safe,20000,C1,Lakeside,Systems,
    Cy,3,99,safe,40000,D1,River,Teaching,
    """
  with_tool(() => {
    write_steady(varied_programs, classmates(["Ann", "Bo", "Cy"]))
    write_wishes(["Ann,B3;B2;B1;A1,", "Bo,A1;B2;B3;C2;D1,", "Cy,B1;C1;D1,"])
    expect_csv("lists p h s --length 3 --wishes w", expected)
  })
}

test "each wanted program that's left off gets a warning, with the first reason that applies"
    with scenarios {
  expected = """
    student,choice,chance,label,cutoff,code,university,name,warnings
    Ann,1,99,safe,14000,B4,Harbor,Robotics,
    Ann,,,,,,,,wanted A2 is left off: ineligible
    Ann,,,,,,,,wanted B2 is left off: no room
    Ann,,,,,,,,wanted B3 is left off: ruled out
    Ann,,,,,,,,wanted B1 is left off: no room
    Bo,1,99,safe,40000,D1,River,Teaching,
    Bo,,,,,,,,wanted C1 is left off: no room
    """
  with_tool(() => {
    write_steady(varied_programs, [Text(ineligible_ann)] + classmates(["Bo"]))
    write_wishes(["Ann,a2;B2;b3;A2;B1,Capital;B3", "Bo,D1;C1,"])
    expect_csv("lists p h s --length 1 --wishes w", expected)
  })
}

test "a wanted choice with a high chance gets a warning if a harder one comes after it"
    with scenarios {
  expected = """
    student,choice,chance,label,cutoff,code,university,name,warnings
    Ann,1,50,likely,10000,B2,Harbor,Data,
    Ann,2,99,safe,25000,C2,Lakeside,Pharmacy,
    Ann,3,99,safe,40000,D1,River,Teaching,
    Ann,4,80,likely,10500,B3,Harbor,Networks,
    Ann,,,,,,,,choice 2 has a high chance and comes before a more selective one
    Bo,1,99,likely,40000,D2,River,Media,no history
    Bo,2,23,ambitious,9600,B1,Harbor,Software,
    Bo,3,99,safe,14000,B4,Harbor,Robotics,
    Bo,4,99,safe,20000,C1,Lakeside,Systems,
    Bo,,,,,,,,wanted B2 is left off: no room
    Bo,,,,,,,,choice 1 has a high chance and comes before a more selective one
    Cy,1,99,safe,20000,C1,Lakeside,Systems,
    Cy,2,99,safe,25000,C2,Lakeside,Pharmacy,
    Cy,3,99,safe,40000,D1,River,Teaching,
    """
  with_tool(() => {
    write_steady(varied_programs, classmates(["Ann", "Bo", "Cy"]), ["D2,River,Media,arts,20,"])
    write_wishes(["Ann,B2;C2;D1,", "Bo,D2;B1;B2,", "Cy,C1;C2;D1,Harbor"])
    expect_csv("lists p h s --length 4 --wishes w", expected)
  })
}

test "a choice that isn't wanted gets no warning for coming before a harder one" with scenarios {
  expected = """
    student,choice,chance,label,cutoff,code,university,name,warnings
    Ann,1,50,likely,10000,B2,Harbor,Data,
    Ann,2,99,safe,40000,D1,River,Teaching,
    Ann,3,99,safe,14000,B4,Harbor,Robotics,
    Ann,,,,,,,,"from choice 3 on, these are safe programs outside this student's interests"
    """
  with_tool(() => {
    write_steady(varied_programs, ["Ann,10000,physics;chemistry,education"])
    write_wishes(["Ann,B2,"])
    expect_csv("lists p h s --length 4 --wishes w", expected)
  })
}

test "the closing warning says when the student's own avoids are the cause" with scenarios {
  expected = """
    student,choice,chance,label,cutoff,code,university,name,warnings
    Ann,1,23,ambitious,9600,B1,Harbor,Software,
    Ann,2,50,likely,10000,B2,Harbor,Data,
    Ann,3,80,likely,10500,B3,Harbor,Networks,
    Ann,,,,,,,,wanted C1 is left off: ruled out
    Ann,,,,,,,,every safe program is ruled out
    Bo,,,,,,,,every safe program is ruled out
    Cy,,,,,,,,every program within reach is ruled out
    Di,1,33,ambitious,40000,D1,River,Teaching,
    Di,,,,,,,,no program is safe for this student
    Ed,,,,,,,,no program that fits this student's subjects and interests is within reach
    Fay,1,1,remote,40000,D1,River,Teaching,
    Fay,,,,,,,,no program is safe for this student
    """
  with_tool(() => {
    behind: List<Text> = [
      "Cy,41000,physics,", "Di,41000,physics,", "Ed,90000,physics,", "Fay,90000,physics,",
    ]
    write_steady(varied_programs, classmates(["Ann", "Bo"]) + behind)
    write_wishes([
      "Ann,C1,B4;Lakeside;River", "Bo,,Harbor;Lakeside;River", "Cy,,River", "Di,,Capital",
      "Ed,,River", "Fay,D1,",
    ])
    expect_csv("lists p h s --length 5 --wishes w", expected)
  })
}

test "a mistake among the wishes names its line, and prints no results" with scenarios {
  with_tool(() => {
    write_steady(varied_programs, classmates(["Ann", "Bo"]))
    write_wishes(["Ann,B1,River", "Bo,B2,Harbour"])
    expect_wishes_refused("w:3: avoids: no code, university or field is Harbour")
    write_wishes(["Anne,B1,River", "Bo,B2,"])
    expect_wishes_refused("w:2: there's no student Anne")
  })
}

test "the other files' mistakes come before those of the wishes" with scenarios {
  with_tool(() => {
    expect run_command("lists p h s --year 2027 --wishes w") == refused("w: no such file or folder")
    expect run_command("lists p h s --year 2026 --wishes w")
      == refused("h:2: year 2026 isn't before 2026")
    write_file("s", "{students_csv}\nANN,1,,")
    write_wishes(["Anne,,"])
    expect run_command("lists p h s --year 2027 --wishes w")
      == refused("s:4: student ANN is listed twice")
  })
}
