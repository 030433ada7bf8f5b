// These tests run the real main on a simulated machine.
import server/scenarios { CommandResult, run_command, start_command, write_file }
import ./plain
import ./seasons { Season }
import ./command/tool { history_csv, programs_csv, students_csv, warned, with_tool, write_season }

test "cutoffs prints each forecast, most selective first" with scenarios {
  expected = """
    cutoff  code  university  name     warnings
      1000  N1    North       Law
      1000  N3    North       Biology  no history
      3000  N2    North       Physics  thin history
      9600  S1    South       Art      erratic history

    """
  with_tool(() => {
    expect run_command("cutoffs p h --year 2027") == CommandResult { stdout: expected }
  })
}

test "estimates prints each student's chance at every program" with scenarios {
  expected = """
    Ann, rank 500
    chance  label       cutoff  code  university  name     warnings
       99%  safe          1000  N1    North       Law
       99%  likely        1000  N3    North       Biology  no history
       99%  safe          3000  N2    North       Physics  thin history
       99%  safe          9600  S1    South       Art      erratic history

    Bo, rank 9600
    chance  label       cutoff  code  university  name     warnings
        1%  remote        1000  N1    North       Law
        1%  remote        1000  N3    North       Biology  no history
         -  ineligible    3000  N2    North       Physics  thin history
       50%  likely        9600  S1    South       Art      erratic history


    """
  with_tool(() => {
    expect run_command("estimates p h s --year 2027") == CommandResult { stdout: expected }
  })
}

test "lists prints each student's choices, and what's wrong with the list" with scenarios {
  expected = """
    Ann, rank 500
    choice  chance  label       cutoff  code  university  name     warnings
         1     99%  likely        1000  N3    North       Biology  no history
         2     99%  safe          3000  N2    North       Physics  thin history
         3     99%  safe          1000  N1    North       Law
    warning: from choice 3 on, these are safe programs outside this student's interests

    Bo, rank 9600
    choice  chance  label       cutoff  code  university  name     warnings
         1     50%  likely        9600  S1    South       Art      erratic history
    warning: no program is safe for this student

    Cy, rank 90000
    warning: no program that fits this student's subjects and interests is within reach


    """
  with_tool(() => {
    write_file("s", "{students_csv}\nCy,90000,,")
    expect run_command("lists p h s --year 2027 --length 6") == CommandResult { stdout: expected }
    expect run_command("lists p h s --year 2027 --length 0").exit_code == 2
  })
}

test "each command can write CSV, in which no name runs as a formula" with scenarios {
  cutoffs = """
    \u{feff}cutoff,code,university,name,warnings
    1000,N1,North,Law,
    1000,N3,North,Biology,no history
    3000,N2,North,Physics,thin history
    9600,S1,South,Art,erratic history

    """
  estimates = """
    \u{feff}student,chance,label,cutoff,code,university,name,warnings
    Ann,99,safe,1000,N1,North,Law,
    Ann,99,likely,1000,N3,North,Biology,no history
    Ann,99,safe,3000,N2,North,Physics,thin history
    Ann,99,safe,9600,S1,South,Art,erratic history
    "'=Bo, Jr",1,remote,1000,N1,North,Law,
    "'=Bo, Jr",1,remote,1000,N3,North,Biology,no history
    "'=Bo, Jr",,ineligible,3000,N2,North,Physics,thin history
    "'=Bo, Jr",50,likely,9600,S1,South,Art,erratic history

    """
  lists = """
    \u{feff}student,choice,chance,label,cutoff,code,university,name,warnings
    Ann,1,99,safe,1000,N1,North,Law,
    Ann,2,99,likely,1000,N3,North,Biology,no history
    Ann,3,99,safe,3000,N2,North,Physics,thin history
    Ann,4,99,safe,9600,S1,South,Art,erratic history
    "'=Bo, Jr",1,50,likely,9600,S1,South,Art,erratic history
    "'=Bo, Jr",,,,,,,,no program is safe for this student

    """
  with_tool(() => {
    write_file("s", "student,rank,subjects,interests\nAnn,500,physics,\n\"=Bo, Jr\",9600,,")
    expect run_command("cutoffs p h --year 2027 --format csv") == CommandResult { stdout: cutoffs }
    expect run_command("estimates p h s --year 2027 --format csv")
      == CommandResult { stdout: estimates }
    expect run_command("lists p h s --year 2027 --format csv") == CommandResult { stdout: lists }
  })
}

test "a name can't break a line of text or send codes to the terminal" with scenarios {
  with_tool(() => {
    write_file("p", "{programs_csv}\nS2,South,\"a\nb\u{1b}\",art,1,")
    write_file("s", "student,rank,subjects,interests\n\"c\nd\u{1b}\",1,,")
    printed = run_command("lists p h s --year 2027").stdout
    expect printed.contains("a\u{fffd}b\u{fffd}")
      and printed.starts_with("c\u{fffd}d\u{fffd}, rank 1\n")
  })
}

test "a reader that goes away ends the tool with 141" with scenarios {
  with_tool(() => {
    process = start_command("cutoffs p h --year 2027")
    process.close_output()
    expect process.wait_for_exit(1m) == 141
  })
}

test "if a read or a write fails, the output is whole or the exit code says why not"
    with scenarios {
  with_tool(() => {
    whole = run_command("lists p h s --year 2027")
    ran = simulate(only: [:error], () => run_command("lists p h s --year 2027"))
    match ran.exit_code {
      2 => { expect ran.stdout == "" and ran.stderr.count("\n") == 1 }
      3 => {
        expect whole.stdout.starts_with(ran.stdout)
        expect ran.stderr.starts_with("chances: the output is incomplete")
      }
      else => { expect ran == whole }
    }
  })
}

test "a warning that can't be written doesn't stop the run" with scenarios {
  with_tool(() => {
    write_file("h", "{history_csv}\nZ9,2026,5,5")
    whole = run_command("lists p h s --year 2027")
    expect whole.stderr == warned(["h: there's no program Z9 this year"])
    ran = simulate(
      only: [:error],
      replay: "error(Stderr.write, 1, failed(other))",
      () => run_command("lists p h s --year 2027"),
    )
    expect ran == CommandResult { stdout: whole.stdout }
  })
}

// `--wishes` and `--safe-from` are only given if there are any.
fn expect_plain_output(
  season: Season,
  format: Format,
  length: Length,
  safe_from: SafeFrom? = none,
) {
  (known, all) = (season.catalog(), plain.students_of(season))
  options = "--year 2027 --format {format.name}"
  safe_option = safe_from.map(from => " --safe-from {from}") else ""
  list_options = " --length {length}{if season.has_wishes() { " --wishes w" } else { "" }}"
  with_tool(() => {
    write_season(season)
    expect run_command("cutoffs p h {options}").stdout == plain.cutoffs(known, format)
    expect run_command("estimates p h s {options}{safe_option}").stdout
      == plain.estimates(known, all, format, safe_from else 90)
    expect run_command("lists p h s {options}{safe_option}{list_options}").stdout
      == plain.lists(known, all, format, length, safe_from else 90)
  })
}

test "each command prints what a plain version does" (
  seed: u64,
  program_count: u8,
  format: Format,
  length: Length,
) with scenarios {
  set_time_limit(120s)
  expect_plain_output(Season(seed, 1 + Int(program_count), student_count: 8), format, length)
}

test "lists with wishes are what a plain version prints" (
  seed: u64,
  program_count: u8,
  format: Format,
  length: Length,
) with scenarios {
  set_time_limit(120s)
  season = Season(seed, 1 + Int(program_count), student_count: 8).with_wishes(seed)
  expect_plain_output(season, format, length)
}

test "with --safe-from, both commands print what a plain version does" (
  seed: u64,
  program_count: u8,
  format: Format,
  length: Length,
  safe_from: SafeFrom,
) with scenarios {
  set_time_limit(120s)
  season = Season(seed, 1 + Int(program_count), student_count: 8).with_wishes(seed)
  expect_plain_output(season, format, length, safe_from)
}
