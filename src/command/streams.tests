// What happens when a file can't be read, or the output can't be written.
import server/scenarios { CommandResult, run_command, start_command, write_file }
import ./tool { history_csv, warned, with_tool }

test "a reader that goes away ends the tool with 141" with scenarios {
  with_tool(() => {
    process = start_command("cutoffs p h --year 2027")
    process.close_output()
    expect process.wait_for_exit(1m) == 141
  })
}

test "if a read or a write fails, the output is whole or the exit code says why not"
    with scenarios {
  with_tool(() => {
    whole = run_command("lists p h s --year 2027")
    ran = simulate(only: [:error], () => run_command("lists p h s --year 2027"))
    match ran.exit_code {
      2 => { expect ran.stdout == "" and ran.stderr.count("\n") == 1 }
      3 => {
        expect whole.stdout.starts_with(ran.stdout)
        expect ran.stderr.starts_with("chances: the output is incomplete")
      }
      else => { expect ran == whole }
    }
  })
}

test "a warning that can't be written doesn't stop the run" with scenarios {
  with_tool(() => {
    write_file("h", "{history_csv}\nZ9,2026,5,5")
    whole = run_command("lists p h s --year 2027")
    expect whole.stderr == warned(["h: there's no program Z9 this year"])
    ran = simulate(
      only: [:error],
      replay: "error(Stderr.write, 1, failed(other))",
      () => run_command("lists p h s --year 2027"),
    )
    expect ran == CommandResult { stdout: whole.stdout }
  })
}
