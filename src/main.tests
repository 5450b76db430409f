// These tests run the real main on a simulated machine.
import server/scenarios { CommandResult, run_command, start_command, write_file }

const two_days = """
  weather sun rain
  day 2027-05-03 sun 60% rain 40%
  day 2027-05-04 sun 1/3 rain 2/3
  scene Harbor chase | sun | 2027-05-03..2027-05-04
  scene Kitchen | any
  """

const two_days_report = """
  2 scenes in 2 days, Mon 2027-05-03 to Tue 2027-05-04
  Chance of finishing: 73.33% (exactly 11/15)

  SCENES
     Scene         Weather  Permit
  A  Harbor chase  sun      2027-05-03..2027-05-04
  B  Kitchen       any      not needed

  VALUE OF AN EXTRA DAY OR A LONGER PERMIT
  Change                        Date            Chance   Gain  Exact gain
  Extra day, with permit for A  Wed 2027-05-05  82.22%  8.89%  4/45
  Extra day                     Wed 2027-05-05  73.33%     0%  0
  Each line is one change on its own, so the gains can't be added together.
  No spare day is listed, so an extra day has the last day's forecast.

  DECISION SHEET
  Each morning, find the row for the scenes that are left, and shoot the one
  under that day's weather. The chance is that of finishing, before the weather
  is known. "lost" means that the shoot can no longer be finished.

  Mon 2027-05-03  chance  sun  rain
  AB              73.33%  A    B

  Tue 2027-05-04  chance  sun  rain
  A               33.33%  A    lost
  B                 100%  B    B

  """

fn with_tool(commands: fn()) {
  scenarios.run(main, autostart: false, files: [("shoot", two_days)], commands)
}

test "a shoot is read from a file or from standard input" with scenarios {
  with_tool(() => {
    expect run_command("shoot") == CommandResult { stdout: two_days_report }
    expect run_command("", input: two_days) == CommandResult { stdout: two_days_report }
  })
}

test "an impossible shoot is an answer, and not an error" with scenarios {
  with_tool(() => {
    outcome = run_command("", input: "{two_days}\nscene Attic | any")
    expect outcome.exit_code == 0
    expect outcome.stdout.contains("Chance of finishing: 0% (exactly 0)\n")
  })
}

test "bad input gets a message and an exit code" with scenarios {
  with_tool(() => {
    expect run_command("", input: "{two_days}\nscene Kitchen | sun")
      == CommandResult { exit_code: 1, stderr: "coverset: line 6: 'Kitchen' is listed twice\n" }
    write_file("binary", [u8(0xff)])
    expect run_command("binary")
      == CommandResult { exit_code: 1, stderr: "coverset: the input isn't UTF-8 text\n" }
    expect run_command("x")
      == CommandResult { exit_code: 2, stderr: "coverset: \"x\": no such file or folder\n" }
    expect run_command("--fast").exit_code == 2
    expect run_command("--help").stdout.contains("usage")
  })
}

test "a reader that goes away ends the tool with 141" with scenarios {
  with_tool(() => {
    process = start_command("shoot")
    process.close_output()
    expect process.wait_for_exit(1m) == 141
  })
}
