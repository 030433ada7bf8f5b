// How each command lays out its results. The tests of each rule are in command/.
import server/scenarios { CommandResult, run_command, write_file }
import ./command/tool { past, programs_csv, students_csv, with_tool, write_rows }

test "cutoffs prints each forecast, most selective first" with scenarios {
  expected = """
    cutoff  code  university  name     warnings
      1000  N1    North       Law
      1000  N3    North       Biology  no history
      3000  N2    North       Physics  thin history
      9600  S1    South       Art      erratic history

    """
  with_tool(() => {
    expect run_command("cutoffs p h --year 2027") == CommandResult { stdout: expected }
  })
}

test "estimates prints each student's chance at every program" with scenarios {
  expected = """
    Ann, rank 500
    chance  label       cutoff  code  university  name     warnings
       99%  safe          1000  N1    North       Law
       99%  likely        1000  N3    North       Biology  no history
       99%  safe          3000  N2    North       Physics  thin history
       99%  safe          9600  S1    South       Art      erratic history

    Bo, rank 9600
    chance  label       cutoff  code  university  name     warnings
        1%  remote        1000  N1    North       Law
        1%  remote        1000  N3    North       Biology  no history
         -  ineligible    3000  N2    North       Physics  thin history
       50%  likely        9600  S1    South       Art      erratic history


    """
  with_tool(() => {
    expect run_command("estimates p h s --year 2027") == CommandResult { stdout: expected }
  })
}

test "lists prints each student's choices, and what's wrong with the list" with scenarios {
  expected = """
    Ann, rank 500
    choice  chance  label       cutoff  code  university  name     warnings
         1     99%  likely        1000  N3    North       Biology  no history
         2     99%  safe          3000  N2    North       Physics  thin history
         3     99%  safe          1000  N1    North       Law
    warning: from choice 3 on, these are safe programs outside this student's interests

    Bo, rank 9600
    choice  chance  label       cutoff  code  university  name     warnings
         1     50%  likely        9600  S1    South       Art      erratic history
    warning: no program is safe for this student

    Cy, rank 90000
    warning: no program that fits this student's subjects and interests is within reach


    """
  with_tool(() => {
    write_file("s", "{students_csv}\nCy,90000,,")
    expect run_command("lists p h s --year 2027 --length 6") == CommandResult { stdout: expected }
    expect run_command("lists p h s --year 2027 --length 0").exit_code == 2
  })
}

test "each command can write CSV, in which no name runs as a formula" with scenarios {
  cutoffs = """
    \u{feff}cutoff,code,university,name,warnings
    1000,N1,North,Law,
    1000,N3,North,Biology,no history
    3000,N2,North,Physics,thin history
    9600,S1,South,Art,erratic history

    """
  estimates = """
    \u{feff}student,chance,label,cutoff,code,university,name,warnings
    Ann,99,safe,1000,N1,North,Law,
    Ann,99,likely,1000,N3,North,Biology,no history
    Ann,99,safe,3000,N2,North,Physics,thin history
    Ann,99,safe,9600,S1,South,Art,erratic history
    "'=Bo, Jr",1,remote,1000,N1,North,Law,
    "'=Bo, Jr",1,remote,1000,N3,North,Biology,no history
    "'=Bo, Jr",,ineligible,3000,N2,North,Physics,thin history
    "'=Bo, Jr",50,likely,9600,S1,South,Art,erratic history

    """
  lists = """
    \u{feff}student,choice,chance,label,cutoff,code,university,name,warnings
    Ann,1,99,safe,1000,N1,North,Law,
    Ann,2,99,likely,1000,N3,North,Biology,no history
    Ann,3,99,safe,3000,N2,North,Physics,thin history
    Ann,4,99,safe,9600,S1,South,Art,erratic history
    "'=Bo, Jr",1,50,likely,9600,S1,South,Art,erratic history
    "'=Bo, Jr",,,,,,,,no program is safe for this student

    """
  with_tool(() => {
    write_file("s", "student,rank,subjects,interests\nAnn,500,physics,\n\"=Bo, Jr\",9600,,")
    expect run_command("cutoffs p h --year 2027 --format csv") == CommandResult { stdout: cutoffs }
    expect run_command("estimates p h s --year 2027 --format csv")
      == CommandResult { stdout: estimates }
    expect run_command("lists p h s --year 2027 --format csv") == CommandResult { stdout: lists }
  })
}

test "text lines up wide characters, and gives all of a program's warnings" with scenarios {
  expected = """
    cutoff  code  university   name      warnings
       900  A     北方大学     法学
       900  C     New College  Music     no history
     13000  B     Harbor Tech  Robotics  thin history; erratic history

    """
  with_tool(() => {
    write_rows(
      [
        "A,北方大学,法学,law,50,",
        "B,Harbor Tech,Robotics,computing,50,",
        "C,New College,Music,arts,50,",
      ],
      [past("A", [900; 5]), past("B", [9000, 18_000])],
    )
    expect run_command("cutoffs p h --year 2027") == CommandResult { stdout: expected }
  })
}

test "a name can't break a line of text or send codes to the terminal" with scenarios {
  with_tool(() => {
    write_file("p", "{programs_csv}\nS2,South,\"a\nb\u{1b}\",art,1,")
    write_file("s", "student,rank,subjects,interests\n\"c\nd\u{1b}\",1,,")
    printed = run_command("lists p h s --year 2027").stdout
    expect printed.contains("a\u{fffd}b\u{fffd}")
      and printed.starts_with("c\u{fffd}d\u{fffd}, rank 1\n")
  })
}
