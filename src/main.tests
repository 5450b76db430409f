// Tests of the command itself: its input, its help, its messages and its exit codes. They run the
// real main on a simulated machine, and so do the tests of whole reports in cases/.
import server/scenarios { CommandResult, run_command, start_command, write_file }
import ./testing/wording { no_spare_note, one_change_note, opening_without_costs }

const two_days = """
  weather sun rain
  day 2027-05-03 sun 60% rain 40%
  day 2027-05-04 sun 1/3 rain 2/3
  scene Harbor chase | sun | 2027-05-03..2027-05-04
  scene Kitchen | any
  """

const two_days_report = """
  2 scenes in 2 days, Mon 2027-05-03 to Tue 2027-05-04
  Chance of finishing: 73.33% (exactly 11/15)

  SCENES
     Scene         Weather  Permit
  A  Harbor chase  sun      2027-05-03..2027-05-04
  B  Kitchen       any      not needed

  VALUE OF AN EXTRA DAY OR A LONGER PERMIT
  Change                        Date            Chance   Gain  Exact gain
  Extra day, with permit for A  Wed 2027-05-05  82.22%  8.89%  4/45
  Extra day                     Wed 2027-05-05  73.33%     0%  0
  {one_change_note}
  {no_spare_note}

  DECISION SHEET
  {opening_without_costs}

  Mon 2027-05-03  chance  sun  rain
  AB              73.33%  A    B

  Tue 2027-05-04  chance  sun  rain
  A               33.33%  A    lost
  B                 100%  B    B

  """

fn with_tool(commands: fn()) {
  scenarios.run(main, autostart: false, files: [("shoot", two_days)], commands)
}

pub fn expect_report(input: Str, stdout: Str) {
  with_tool(() => {
    expect run_command("", input: input) == CommandResult { stdout }
  })
}

test "a shoot is read from a file or from standard input" with scenarios {
  with_tool(() => {
    expect run_command("shoot") == CommandResult { stdout: two_days_report }
    expect run_command("", input: two_days) == CommandResult { stdout: two_days_report }
  })
}

test "a file may have a byte-order mark, CR LF, loose spacing and days out of order"
    with scenarios {
  saved = """
    \u{feff}# Saved with CR LF, and with its days out of order.
    weather sun cloud rain

    day 2028-03-01\train 3/8  sun 62.5%
    day 2028-02-28  sun 1/4  cloud 1/4  rain 50%
    scene Coast   road #2|cloud sun
    scene Attic | rain sun cloud

    """
  stdout = """
    2 scenes in 2 days, Mon 2028-02-28 to Wed 2028-03-01
    Chance of finishing: 81.25% (exactly 13/16)

    SCENES
       Scene          Weather    Permit
    A  Coast road #2  cloud sun  not needed
    B  Attic          any        not needed

    VALUE OF AN EXTRA DAY OR A LONGER PERMIT
    Change     Date            Chance    Gain  Exact gain
    Extra day  Thu 2028-03-02  92.97%  11.72%  15/128
    {one_change_note}
    {no_spare_note}

    DECISION SHEET
    {opening_without_costs}

    Mon 2028-02-28  chance  sun  cloud  rain
    AB              81.25%  A    A      B

    Wed 2028-03-01  chance  sun  rain
    A               62.50%  A    lost
    B                 100%  B    B

    """
  with_tool(() => {
    write_file("coast.shoot", saved.replace("\n", "\r\n"))
    expect run_command("coast.shoot") == CommandResult { stdout }
  })
}

test "an impossible shoot is an answer, and not an error" with scenarios {
  with_tool(() => {
    outcome = run_command("", input: "{two_days}\nscene Attic | any")
    expect outcome.exit_code == 0
    expect outcome.stdout.contains("Chance of finishing: 0% (exactly 0)\n")
  })
}

test "the help shows both kinds of pickup line" with scenarios {
  with_tool(() => {
    help = run_command("--help").stdout
    expect help.contains("\npickup 10000 | Harbor chase\npickup 2000\n")
  })
}

test "bad input gets a message and an exit code" with scenarios {
  with_tool(() => {
    expect run_command("", input: "{two_days}\nscene Kitchen | sun")
      == CommandResult { exit_code: 1, stderr: "coverset: line 6: 'Kitchen' is listed twice\n" }
    write_file("binary", [u8(0xff)])
    expect run_command("binary")
      == CommandResult { exit_code: 1, stderr: "coverset: the input isn't UTF-8 text\n" }
    expect run_command("x")
      == CommandResult { exit_code: 2, stderr: "coverset: \"x\": no such file or folder\n" }
    expect run_command("--fast").exit_code == 2
    expect run_command("--help").stdout.contains("usage")
  })
}

fn expect_mistake(input: Str, message: Str) {
  with_tool(() => {
    expect run_command("", input: input)
      == CommandResult { exit_code: 1, stderr: "coverset: {message}\n" }
  })
}

test "a twenty-first scene is refused" with scenarios {
  scenes = List.filled_by(21, n => "scene Shot {n + 1} | sun\n")
  input = "weather sun\nday 2027-05-03 sun 100%\n{scenes.join("")}"
  expect_mistake(input, "line 23: at most 20 scenes can be planned")
}

test "a line that can't be read is reported before an earlier pickup's wrong name" with scenarios {
  input = """
    weather sun rain
    pickup 500 | Harbour
    day 2027-05-03 sun 2/3 rain 33%
    scene Harbor | sun
    """
  expect_mistake(input, "line 3: the chances fall short of 100% by 0.33%")
}

test "a mistake in the pickups prints no report" with scenarios {
  calendar = "weather sun rain\nday 2027-05-03 sun 60% rain 40%\nday 2027-05-04 sun 50% rain 50%"
  (lines, message) = each(
    (
      "pickup 500 | Harbour\nscene Harbor | sun\nscene Kitchen | any\npickup 100",
      "line 4: no scene is called 'Harbour'",
    ),
    (
      "scene Harbor | sun\nscene Kitchen | any\npickup 500 | Harbor",
      "'Kitchen' has no pickup cost",
    ),
    (
      "scene Harbor | sun\npickup 500 | Harbor\npickup 500 | HARBOR",
      "line 6: 'HARBOR' already has a pickup line",
    ),
    (
      "scene INT. KITCHEN | any\npickup 5000 | INT.KITCHEN",
      "line 5: no scene is called 'INT.KITCHEN'",
    ),
  )
  expect_mistake("{calendar}\n{lines}\n", message)
}

test "the first control character in a line is named by its code point" with scenarios {
  (name, code) = each(("Market\u{200f} 2", "U+200F"), ("Mar\u{1b}ket\u{200f}", "U+001B"))
  input = "weather sun rain\nday 2027-05-03 sun 60% rain 40%\nscene {name} | any\n"
  expect_mistake(input, "line 3: there's a control character ({code}) in this line")
}

test "a mark is refused in a description, and a message has none" with scenarios {
  (line, message) = each(
    ("scene נמל\u{200e} | sun", "there's a control character (U+200E) in this line"),
    ("scene Pier | שמש", "'שמש' isn't on the 'weather' line"),
  )
  expect_mistake("{two_days}\n{line}", "line 6: {message}")
}

test "a reader that's gone before the first part is written stops the tool with 3" with scenarios {
  with_tool(() => {
    process = start_command("shoot")
    process.close_output()
    expect process.wait_for_exit(1m) == 3
    expect process.stderr().starts_with("coverset: the output is incomplete: ")
  })
}
