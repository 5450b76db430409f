// These tests run the real main on a simulated machine.
import server/scenarios { CommandResult, run_command, start_command, write_file }
import ./testing/wording {
  missed_warning, nearest_days_note, no_spare_note, one_change_note, opening_with_costs,
  opening_without_costs,
}

const two_days = """
  weather sun rain
  day 2027-05-03 sun 60% rain 40%
  day 2027-05-04 sun 1/3 rain 2/3
  scene Harbor chase | sun | 2027-05-03..2027-05-04
  scene Kitchen | any
  """

const two_days_report = """
  2 scenes in 2 days, Mon 2027-05-03 to Tue 2027-05-04
  Chance of finishing: 73.33% (exactly 11/15)

  SCENES
     Scene         Weather  Permit
  A  Harbor chase  sun      2027-05-03..2027-05-04
  B  Kitchen       any      not needed

  VALUE OF AN EXTRA DAY OR A LONGER PERMIT
  Change                        Date            Chance   Gain  Exact gain
  Extra day, with permit for A  Wed 2027-05-05  82.22%  8.89%  4/45
  Extra day                     Wed 2027-05-05  73.33%     0%  0
  {one_change_note}
  {no_spare_note}

  DECISION SHEET
  {opening_without_costs}

  Mon 2027-05-03  chance  sun  rain
  AB              73.33%  A    B

  Tue 2027-05-04  chance  sun  rain
  A               33.33%  A    lost
  B                 100%  B    B

  """

fn with_tool(commands: fn()) {
  scenarios.run(main, autostart: false, files: [("shoot", two_days)], commands)
}

test "a shoot is read from a file or from standard input" with scenarios {
  with_tool(() => {
    expect run_command("shoot") == CommandResult { stdout: two_days_report }
    expect run_command("", input: two_days) == CommandResult { stdout: two_days_report }
  })
}

test "an impossible shoot is an answer, and not an error" with scenarios {
  with_tool(() => {
    outcome = run_command("", input: "{two_days}\nscene Attic | any")
    expect outcome.exit_code == 0
    expect outcome.stdout.contains("Chance of finishing: 0% (exactly 0)\n")
  })
}

test "bad input gets a message and an exit code" with scenarios {
  with_tool(() => {
    expect run_command("", input: "{two_days}\nscene Kitchen | sun")
      == CommandResult { exit_code: 1, stderr: "coverset: line 6: 'Kitchen' is listed twice\n" }
    write_file("binary", [u8(0xff)])
    expect run_command("binary")
      == CommandResult { exit_code: 1, stderr: "coverset: the input isn't UTF-8 text\n" }
    expect run_command("x")
      == CommandResult { exit_code: 2, stderr: "coverset: \"x\": no such file or folder\n" }
    expect run_command("--fast").exit_code == 2
    expect run_command("--help").stdout.contains("usage")
  })
}

test "the first control character in a line is named by its code point" with scenarios {
  (name, code) = each(("Market\u{200f} 2", "U+200F"), ("Mar\u{1b}ket\u{200f}", "U+001B"))
  input = "weather sun rain\nday 2027-05-03 sun 60% rain 40%\nscene {name} | any\n"
  stderr = "coverset: line 3: there's a control character ({code}) in this line\n"
  with_tool(() => {
    expect run_command("", input: input) == CommandResult { exit_code: 1, stderr }
  })
}

test "a reader that's gone before the first part is written stops the tool with 3" with scenarios {
  with_tool(() => {
    process = start_command("shoot")
    process.close_output()
    expect process.wait_for_exit(1m) == 3
    expect process.stderr().starts_with("coverset: the output is incomplete: ")
  })
}

fn expect_report(input: Str, stdout: Str) {
  with_tool(() => {
    expect run_command("", input: input) == CommandResult { stdout }
  })
}

test "a spare day before the shoot is valued with the permits that start after it" with scenarios {
  input = """
    weather sun rain
    spare 2027-05-02 sun 90% rain 10%
    day 2027-05-03 sun 50% rain 50%
    day 2027-05-04 sun 50% rain 50%
    scene Harbor | sun | 2027-05-03..2027-05-04
    scene Cliff | sun | 2027-05-03..2027-05-04
    """
  expected = """
    2 scenes in 2 days, Mon 2027-05-03 to Tue 2027-05-04
    Chance of finishing: 25.00% (exactly 1/4)

    SCENES
       Scene   Weather  Permit
    A  Harbor  sun      2027-05-03..2027-05-04
    B  Cliff   sun      2027-05-03..2027-05-04

    VALUE OF AN EXTRA DAY OR A LONGER PERMIT
    Change                         Date            Chance    Gain  Exact gain
    Extra day, with permit for AB  Sun 2027-05-02  70.00%  45.00%  9/20
    Extra day                      Sun 2027-05-02  25.00%      0%  0
    {one_change_note}

    DECISION SHEET
    {opening_without_costs}

    Mon 2027-05-03  chance  sun  rain
    AB              25.00%  A    lost

    Tue 2027-05-04  chance  sun  rain
    B               50.00%  B    lost

    """
  expect_report(input, expected)
}

test "a spare day between two permits is valued with each, and with both" with scenarios {
  input = """
    weather sun rain
    day 2027-05-08 sun 50% rain 50%
    spare 2027-05-09 sun 80% rain 20%
    day 2027-05-10 sun 25% rain 75%
    scene Market | sun | 2027-05-08
    scene Lighthouse | sun | 2027-05-10
    """
  expected = """
    2 scenes in 2 days, Sat 2027-05-08 to Mon 2027-05-10
    Chance of finishing: 12.50% (exactly 1/8)

    SCENES
       Scene       Weather  Permit
    A  Market      sun      2027-05-08
    B  Lighthouse  sun      2027-05-10

    VALUE OF AN EXTRA DAY OR A LONGER PERMIT
    Change                         Date            Chance    Gain  Exact gain
    Extra day, with permit for AB  Sun 2027-05-09  52.50%  40.00%  2/5
    Extra day, with permit for B   Sun 2027-05-09  42.50%  30.00%  3/10
    Extra day, with permit for A   Sun 2027-05-09  22.50%  10.00%  1/10
    Extra day                      Sun 2027-05-09  12.50%      0%  0
    Permit for Market              Mon 2027-05-10  12.50%      0%  0
    Permit for Lighthouse          Sat 2027-05-08  12.50%      0%  0
    {one_change_note}
    {nearest_days_note}

    DECISION SHEET
    {opening_without_costs}

    Sat 2027-05-08  chance  sun  rain
    AB              12.50%  A    lost

    Mon 2027-05-10  chance  sun  rain
    B               25.00%  B    lost

    """
  expect_report(input, expected)
}

test "a permit that both ends and starts at a spare day gives one line" with scenarios {
  input = """
    weather sun rain
    day 2027-05-07 sun 50% rain 50%
    spare 2027-05-08 sun 50% rain 50%
    day 2027-05-10 sun 50% rain 50%
    scene School | sun | 2027-05-03..2027-05-07 2027-05-10..2027-05-14
    scene Attic | any
    """
  expected = """
    2 scenes in 2 days, Fri 2027-05-07 to Mon 2027-05-10
    Chance of finishing: 75.00% (exactly 3/4)

    SCENES
       Scene   Weather  Permit
    A  School  sun      2027-05-03..2027-05-07 2027-05-10..2027-05-14
    B  Attic   any      not needed

    VALUE OF AN EXTRA DAY OR A LONGER PERMIT
    Change                        Date            Chance    Gain  Exact gain
    Extra day, with permit for A  Sat 2027-05-08  87.50%  12.50%  1/8
    Extra day                     Sat 2027-05-08  75.00%      0%  0
    {one_change_note}

    DECISION SHEET
    {opening_without_costs}

    Fri 2027-05-07  chance  sun  rain
    AB              75.00%  A    B

    Mon 2027-05-10  chance  sun  rain
    A               50.00%  A    lost
    B                 100%  B    B

    """
  expect_report(input, expected)
}

test "equal gains go alone, ending, starting, both, and then the longer permits" with scenarios {
  input = """
    weather sun rain
    day 2027-05-07 sun 100%
    spare 2027-05-08 rain 100%
    day 2027-05-10 sun 100%
    day 2027-05-11 sun 100%
    scene Quay | sun | 2027-05-10..2027-05-11
    scene School | sun | 2027-05-07 2027-05-10
    scene Bridge | sun | 2027-05-07
    """
  expected = """
    3 scenes in 3 days, Fri 2027-05-07 to Tue 2027-05-11
    Chance of finishing: 100% (exactly 1)

    SCENES
       Scene   Weather  Permit
    A  Quay    sun      2027-05-10..2027-05-11
    B  School  sun      2027-05-07 2027-05-10
    C  Bridge  sun      2027-05-07

    VALUE OF AN EXTRA DAY OR A LONGER PERMIT
    Change                          Date            Chance  Gain  Exact gain
    Extra day                       Sat 2027-05-08    100%    0%  0
    Extra day, with permit for BC   Sat 2027-05-08    100%    0%  0
    Extra day, with permit for AB   Sat 2027-05-08    100%    0%  0
    Extra day, with permit for ABC  Sat 2027-05-08    100%    0%  0
    Permit for Quay                 Fri 2027-05-07    100%    0%  0
    Permit for School               Tue 2027-05-11    100%    0%  0
    Permit for Bridge               Mon 2027-05-10    100%    0%  0
    {one_change_note}
    {nearest_days_note}

    DECISION SHEET
    {opening_without_costs}

    Fri 2027-05-07  chance  sun
    ABC               100%  C

    Mon 2027-05-10  chance  sun
    AB                100%  B

    Tue 2027-05-11  chance  sun
    A                 100%  A

    """
  expect_report(input, expected)
}

test "a spare day isn't a shooting day, so permits are carried across it" with scenarios {
  input = """
    weather sun rain
    spare 2027-05-01 sun 1/3 rain 2/3
    spare 2027-05-02 sun 3/4 rain 1/4
    day 2027-05-03 rain 100%
    day 2027-05-04 rain 100%
    scene Harbor | sun | 2027-05-03..2027-05-04
    scene Pub | any | 2027-05-02..2027-05-04
    """
  expected = """
    2 scenes in 2 days, Mon 2027-05-03 to Tue 2027-05-04
    Chance of finishing: 0% (exactly 0)

    THIS SHOOT IS IMPOSSIBLE
    The weather for Harbor has no chance on any day that it may be shot.

    SCENES
       Scene   Weather  Permit
    A  Harbor  sun      2027-05-03..2027-05-04
    B  Pub     any      2027-05-02..2027-05-04

    VALUE OF AN EXTRA DAY OR A LONGER PERMIT
    Change                         Date            Chance    Gain  Exact gain
    Extra day, with permit for A   Sun 2027-05-02  75.00%  75.00%  3/4
    Extra day, with permit for AB  Sat 2027-05-01  33.33%  33.33%  1/3
    Extra day                      Sat 2027-05-01      0%      0%  0
    Extra day                      Sun 2027-05-02      0%      0%  0
    {one_change_note}

    """
  expect_report(input, expected)
}

test "a mistake in the pickups prints no report" with scenarios {
  calendar = "weather sun rain\nday 2027-05-03 sun 60% rain 40%\nday 2027-05-04 sun 50% rain 50%"
  (lines, message) = each(
    (
      "pickup 500 | Harbour\nscene Harbor | sun\nscene Kitchen | any\npickup 100",
      "line 4: no scene is called 'Harbour'",
    ),
    (
      "scene Harbor | sun\nscene Kitchen | any\npickup 500 | Harbor",
      "'Kitchen' has no pickup cost",
    ),
    (
      "scene Harbor | sun\npickup 500 | Harbor\npickup 500 | HARBOR",
      "line 6: 'HARBOR' already has a pickup line",
    ),
    (
      "scene INT. KITCHEN | any\npickup 5000 | INT.KITCHEN",
      "line 5: no scene is called 'INT.KITCHEN'",
    ),
  )
  with_tool(() => {
    expect run_command("", input: "{calendar}\n{lines}\n")
      == CommandResult { exit_code: 1, stderr: "coverset: {message}\n" }
  })
}

test "pickup lines add savings, a section of their own and stars" with scenarios {
  input = """
    weather sun rain
    day 2027-05-03 sun 60% rain 40%
    day 2027-05-04 sun 1/3 rain 2/3
    scene Harbor chase | sun | 2027-05-03..2027-05-04
    scene Kitchen | any
    pickup 2000
    pickup 10000 | Harbor chase
    """
  expected = """
    2 scenes in 2 days, Mon 2027-05-03 to Tue 2027-05-04
    Chance of finishing: 73.33% (exactly 11/15)

    SCENES
       Scene         Weather  Permit
    A  Harbor chase  sun      2027-05-03..2027-05-04
    B  Kitchen       any      not needed

    VALUE OF AN EXTRA DAY OR A LONGER PERMIT
    Change                        Date            Chance   Gain  Saving  Exact gain
    Extra day, with permit for A  Wed 2027-05-05  82.22%  8.89%  888.89  4/45
    Extra day                     Wed 2027-05-05  73.33%     0%    0.00  0
    {one_change_note}
    {no_spare_note}

    PICKUPS
    Expected cost: 2666.67 (exactly 8000/3)
       Scene          Cost  Unshot  Exactly
    A  Harbor chase  10000  26.67%  4/15
    B  Kitchen        2000      0%  0

    DECISION SHEET
    {opening_with_costs}

    Mon 2027-05-03  chance  sun  rain
    AB              73.33%  A    B

    Tue 2027-05-04  chance  sun  rain
    A               33.33%  A    wait*
    B                 100%  B    B

    """
  expect_report(input, expected)
}

test "a lost shoot carries on with its costliest scene" with scenarios {
  input = """
    weather sun rain
    pickup 9000 | cliff   PICNIC
    pickup 1001 | Beach walk
    day 2027-05-03 sun 50% rain 50%
    day 2027-05-04 sun 50% rain 50%
    day 2027-05-05 sun 25% rain 75%
    scene Beach walk | sun
    scene Cliff picnic | sun
    """
  expected = """
    2 scenes in 3 days, Mon 2027-05-03 to Wed 2027-05-05
    Chance of finishing: 37.50% (exactly 3/8)

    SCENES
       Scene         Weather  Permit
    A  Beach walk    sun      not needed
    B  Cliff picnic  sun      not needed

    VALUE OF AN EXTRA DAY OR A LONGER PERMIT
    Change     Date            Chance    Gain  Saving  Exact gain
    Extra day  Thu 2027-05-06  48.44%  10.94%  531.36  7/64
    {one_change_note}
    {no_spare_note}

    PICKUPS
    Expected cost: 2313.13 (exactly 18505/8)
       Scene         Cost  Unshot  Exactly
    A  Beach walk    1001  62.50%  5/8
    B  Cliff picnic  9000  18.75%  3/16

    DECISION SHEET
    {opening_with_costs}

    Mon 2027-05-03  chance  sun  rain
    AB              37.50%  B    wait

    Tue 2027-05-04  chance  sun  rain
    A               62.50%  A    wait
    AB              12.50%  B    wait*

    Wed 2027-05-05  chance  sun  rain
    A               25.00%  A    wait*
    AB                  0%  B*   wait*

    """
  expect_report(input, expected)
}

test "a scene that costs nothing still has to be shot, however costly that is" with scenarios {
  input = """
    weather sun rain
    day 2027-05-03 sun 100%
    day 2027-05-04 sun 10% rain 90%
    scene Stunt | sun
    scene Signpost | sun | 2027-05-03
    pickup 999999999 | Stunt
    pickup 0
    """
  expected = """
    2 scenes in 2 days, Mon 2027-05-03 to Tue 2027-05-04
    Chance of finishing: 10.00% (exactly 1/10)

    SCENES
       Scene     Weather  Permit
    A  Stunt     sun      not needed
    B  Signpost  sun      2027-05-03

    VALUE OF AN EXTRA DAY OR A LONGER PERMIT
    Change               Date            Chance   Gain        Saving  Exact gain
    Extra day            Wed 2027-05-05  19.00%  9.00%   89999999.91  9/100
    Permit for Signpost  Tue 2027-05-04  10.00%     0%  899999999.10  0
    {one_change_note}
    {nearest_days_note}
    {no_spare_note}

    PICKUPS
    Expected cost: 899999999.10 (exactly 8999999991/10)
       Scene          Cost  Unshot  Exactly
    A  Stunt     999999999  90.00%  9/10
    B  Signpost          0      0%  0

    DECISION SHEET
    {opening_with_costs}

    Mon 2027-05-03  chance  sun
    AB              10.00%  B

    Tue 2027-05-04  chance  sun  rain
    A               10.00%  A    wait*

    """
  expect_report(input, expected)
}

test "an impossible shoot gets a sheet, and rescuing it can cost more" with scenarios {
  input = """
    weather sun rain
    day 2027-05-03 sun 100%
    day 2027-05-04 sun 10% rain 90%
    scene Stunt | sun
    scene Signpost | sun | 2027-05-01
    pickup 50000 | Stunt
    pickup 1000 | Signpost
    """
  expected = """
    2 scenes in 2 days, Mon 2027-05-03 to Tue 2027-05-04
    Chance of finishing: 0% (exactly 0)

    THIS SHOOT IS IMPOSSIBLE
    The permit for Signpost covers no shooting day.

    SCENES
       Scene     Weather  Permit
    A  Stunt     sun      not needed
    B  Signpost  sun      2027-05-01

    VALUE OF AN EXTRA DAY OR A LONGER PERMIT
    Change               Date            Chance    Gain     Saving  Exact gain
    Permit for Signpost  Mon 2027-05-03  10.00%  10.00%  -44000.00  1/10
    Extra day            Wed 2027-05-05      0%      0%       0.00  0
    {one_change_note}
    {nearest_days_note}
    {no_spare_note}

    PICKUPS
    Expected cost: 1000.00 (exactly 1000)
       Scene      Cost  Unshot  Exactly
    B  Signpost   1000    100%  1
    A  Stunt     50000      0%  0

    DECISION SHEET
    {opening_with_costs}

    Mon 2027-05-03  chance  sun
    A                   0%  A*
    Ignore B: no permit left.
    {missed_warning}

    Tue 2027-05-04  chance  sun    rain
    none                0%  wait*  wait*
    Ignore B: no permit left.
    {missed_warning}

    """
  expect_report(input, expected)
}

test "with no gain to be had, changes go by their savings" with scenarios {
  input = """
    weather sun rain
    day 2027-05-03 sun 50% rain 50%
    day 2027-05-04 sun 80% rain 20%
    spare 2027-05-05 rain 100%
    scene Ferry | sun
    scene Market | sun | 2027-05-03
    scene Churchyard | sun | 2027-05-03
    scene Kitchen | any
    pickup 9000 | Ferry
    pickup 6000 | Market
    pickup 500
    """
  expected = """
    4 scenes in 2 days, Mon 2027-05-03 to Tue 2027-05-04
    Chance of finishing: 0% (exactly 0)

    THIS SHOOT IS IMPOSSIBLE
    There are more scenes than days.

    SCENES
       Scene       Weather  Permit
    A  Ferry       sun      not needed
    B  Market      sun      2027-05-03
    C  Churchyard  sun      2027-05-03
    D  Kitchen     any      not needed

    VALUE OF AN EXTRA DAY OR A LONGER PERMIT
    Change                 Date            Chance  Gain  Saving  Exact gain
    Permit for Market      Tue 2027-05-04      0%    0%  300.00  0
    Extra day              Wed 2027-05-05      0%    0%  200.00  0
    Permit for Churchyard  Tue 2027-05-04      0%    0%    0.00  0
    {one_change_note}
    {nearest_days_note}

    PICKUPS
    Expected cost: 5500.00 (exactly 5500)
       Scene       Cost  Unshot  Exactly
    C  Churchyard   500    100%  1
    B  Market      6000  50.00%  1/2
    D  Kitchen      500  40.00%  2/5
    A  Ferry       9000  20.00%  1/5

    DECISION SHEET
    {opening_with_costs}

    Mon 2027-05-03  chance  sun  rain
    ABCD                0%  B*   D*

    Tue 2027-05-04  chance  sun  rain
    A                   0%  A*   wait*
    AD                  0%  A*   D*
    Ignore BC: no permit left.
    {missed_warning}

    """
  expect_report(input, expected)
}

test "a row whose scenes have all run out says none, and comes last" with scenarios {
  input = """
    weather sun rain
    day 2027-05-03 sun 60% rain 40%
    day 2027-05-04 sun 50% rain 50%
    scene Harbor chase | sun | 2027-05-03
    scene Kitchen | any
    pickup 2000
    pickup 10000 | Harbor chase
    """
  expected = """
    2 scenes in 2 days, Mon 2027-05-03 to Tue 2027-05-04
    Chance of finishing: 60.00% (exactly 3/5)

    SCENES
       Scene         Weather  Permit
    A  Harbor chase  sun      2027-05-03
    B  Kitchen       any      not needed

    VALUE OF AN EXTRA DAY OR A LONGER PERMIT
    Change                   Date            Chance    Gain   Saving  Exact gain
    Permit for Harbor chase  Tue 2027-05-04  80.00%  20.00%  2000.00  1/5
    Extra day                Wed 2027-05-05  60.00%      0%     0.00  0
    {one_change_note}
    {nearest_days_note}
    {no_spare_note}

    PICKUPS
    Expected cost: 4000.00 (exactly 4000)
       Scene          Cost  Unshot  Exactly
    A  Harbor chase  10000  40.00%  2/5
    B  Kitchen        2000      0%  0

    DECISION SHEET
    {opening_with_costs}

    Mon 2027-05-03  chance  sun  rain
    AB              60.00%  A    B*

    Tue 2027-05-04  chance  sun    rain
    B                 100%  B      B
    none                0%  wait*  wait*
    Ignore A: no permit left.
    {missed_warning}

    """
  expect_report(input, expected)
}

test "rows that differ only in scenes that have run out are given once" with scenarios {
  input = """
    weather sun rain
    day 2027-05-03 sun 60% rain 40%
    day 2027-05-04 sun 50% rain 50%
    day 2027-05-05 sun 50% rain 50%
    scene Harbor chase | sun | 2027-05-03..2027-05-04
    scene Storm | rain | 2027-05-03..2027-05-04
    scene Kitchen | any
    pickup 2000
    """
  expected = """
    3 scenes in 3 days, Mon 2027-05-03 to Wed 2027-05-05
    Chance of finishing: 50.00% (exactly 1/2)

    SCENES
       Scene         Weather  Permit
    A  Harbor chase  sun      2027-05-03..2027-05-04
    B  Storm         rain     2027-05-03..2027-05-04
    C  Kitchen       any      not needed

    VALUE OF AN EXTRA DAY OR A LONGER PERMIT
    Change                   Date            Chance    Gain  Saving  Exact gain
    Permit for Storm         Wed 2027-05-05  65.00%  15.00%  300.00  3/20
    Permit for Harbor chase  Wed 2027-05-05  60.00%  10.00%  200.00  1/10
    Extra day                Thu 2027-05-06  50.00%      0%    0.00  0
    {one_change_note}
    {nearest_days_note}
    {no_spare_note}

    PICKUPS
    Expected cost: 1000.00 (exactly 1000)
       Scene         Cost  Unshot  Exactly
    B  Storm         2000  30.00%  3/10
    A  Harbor chase  2000  20.00%  1/5
    C  Kitchen       2000      0%  0

    DECISION SHEET
    {opening_with_costs}

    Mon 2027-05-03  chance  sun  rain
    ABC             50.00%  A    B

    Tue 2027-05-04  chance  sun  rain
    AC              50.00%  A    C*
    BC              50.00%  C*   B

    Wed 2027-05-05  chance  sun    rain
    C                 100%  C      C
    none                0%  wait*  wait*
    Ignore AB: no permit left.
    {missed_warning}

    """
  expect_report(input, expected)
}

test "with no pickup line, permits that end leave nothing off the sheet" with scenarios {
  input = """
    weather sun rain
    day 2027-05-03 sun 60% rain 40%
    day 2027-05-04 sun 50% rain 50%
    day 2027-05-05 sun 50% rain 50%
    scene Harbor chase | sun | 2027-05-03..2027-05-04
    scene Storm | rain | 2027-05-03..2027-05-04
    scene Kitchen | any
    """
  expected = """
    3 scenes in 3 days, Mon 2027-05-03 to Wed 2027-05-05
    Chance of finishing: 50.00% (exactly 1/2)

    SCENES
       Scene         Weather  Permit
    A  Harbor chase  sun      2027-05-03..2027-05-04
    B  Storm         rain     2027-05-03..2027-05-04
    C  Kitchen       any      not needed

    VALUE OF AN EXTRA DAY OR A LONGER PERMIT
    Change                   Date            Chance    Gain  Exact gain
    Permit for Storm         Wed 2027-05-05  65.00%  15.00%  3/20
    Permit for Harbor chase  Wed 2027-05-05  60.00%  10.00%  1/10
    Extra day                Thu 2027-05-06  50.00%      0%  0
    {one_change_note}
    {nearest_days_note}
    {no_spare_note}

    DECISION SHEET
    {opening_without_costs}

    Mon 2027-05-03  chance  sun  rain
    ABC             50.00%  A    B

    Tue 2027-05-04  chance  sun   rain
    AC              50.00%  A     lost
    BC              50.00%  lost  B

    Wed 2027-05-05  chance  sun  rain
    C                 100%  C    C

    """
  expect_report(input, expected)
}

test "each page names the scenes that were left off its rows" with scenarios {
  input = """
    weather sun rain
    day 2027-05-03 sun 60% rain 40%
    day 2027-05-04 sun 50% rain 50%
    day 2027-05-05 sun 50% rain 50%
    scene Harbor chase | sun | 2027-05-03
    scene Storm | rain | 2027-05-03
    scene Beach walk | sun
    scene Kitchen | any
    pickup 2000
    pickup 5000 | Beach walk
    """
  expected = """
    4 scenes in 3 days, Mon 2027-05-03 to Wed 2027-05-05
    Chance of finishing: 0% (exactly 0)

    THIS SHOOT IS IMPOSSIBLE
    There are more scenes than days.

    SCENES
       Scene         Weather  Permit
    A  Harbor chase  sun      2027-05-03
    B  Storm         rain     2027-05-03
    C  Beach walk    sun      not needed
    D  Kitchen       any      not needed

    VALUE OF AN EXTRA DAY OR A LONGER PERMIT
    Change                   Date            Chance  Gain  Saving  Exact gain
    Extra day                Thu 2027-05-06      0%    0%  625.00  0
    Permit for Storm         Tue 2027-05-04      0%    0%  300.00  0
    Permit for Harbor chase  Tue 2027-05-04      0%    0%  150.00  0
    {one_change_note}
    {nearest_days_note}
    {no_spare_note}

    PICKUPS
    Expected cost: 3250.00 (exactly 3250)
       Scene         Cost  Unshot  Exactly
    B  Storm         2000  60.00%  3/5
    A  Harbor chase  2000  40.00%  2/5
    C  Beach walk    5000  25.00%  1/4
    D  Kitchen       2000      0%  0

    DECISION SHEET
    {opening_with_costs}

    Mon 2027-05-03  chance  sun  rain
    ABCD                0%  A*   B*

    Tue 2027-05-04  chance  sun  rain
    CD                  0%  C*   D*
    Ignore AB: no permit left.
    {missed_warning}

    Wed 2027-05-05  chance  sun  rain
    C                   0%  C*   wait*
    D                   0%  D*   D*
    Ignore AB: no permit left.
    {missed_warning}

    """
  expect_report(input, expected)
}

test "a gap in a permit isn't its end, but days off and spare days don't count" with scenarios {
  input = """
    weather sun rain
    day 2027-05-03 sun 60% rain 40%
    day 2027-05-04 sun 50% rain 50%
    day 2027-05-05 sun 50% rain 50%
    day 2027-05-07 sun 50% rain 50%
    spare 2027-05-08 sun 100%
    scene Fish market | sun | 2027-05-03 2027-05-05..2027-05-06 2027-05-08..2027-05-09
    pickup 8000
    """
  expected = """
    1 scene in 4 days, Mon 2027-05-03 to Fri 2027-05-07
    Chance of finishing: 80.00% (exactly 4/5)

    SCENES
       Scene        Weather  Permit
    A  Fish market  sun      2027-05-03 2027-05-05..2027-05-06 2027-05-08..2027-05-09

    VALUE OF AN EXTRA DAY OR A LONGER PERMIT
    Change                  Date            Chance    Gain   Saving  Exact gain
    Extra day               Sat 2027-05-08    100%  20.00%  1600.00  1/5
    Permit for Fish market  Tue 2027-05-04  90.00%  10.00%   800.00  1/10
    Permit for Fish market  Fri 2027-05-07  90.00%  10.00%   800.00  1/10
    {one_change_note}
    {nearest_days_note}

    PICKUPS
    Expected cost: 1600.00 (exactly 1600)
       Scene        Cost  Unshot  Exactly
    A  Fish market  8000  20.00%  1/5

    DECISION SHEET
    {opening_with_costs}

    Mon 2027-05-03  chance  sun  rain
    A               80.00%  A    wait

    Tue 2027-05-04  chance  sun   rain
    A               50.00%  wait  wait

    Wed 2027-05-05  chance  sun  rain
    A               50.00%  A    wait*

    Fri 2027-05-07  chance  sun    rain
    none                0%  wait*  wait*
    Ignore A: no permit left.
    {missed_warning}

    """
  expect_report(input, expected)
}

test "a scene isn't ignored if it's been shot, or only the weather rules it out" with scenarios {
  input = """
    weather sun rain
    day 2027-05-03 sun 60% rain 40%
    day 2027-05-04 sun 50% rain 50%
    day 2027-05-05 rain 100%
    scene Pub argument | any | 2027-05-03
    scene Beach walk | sun
    pickup 2000
    """
  expected = """
    2 scenes in 3 days, Mon 2027-05-03 to Wed 2027-05-05
    Chance of finishing: 50.00% (exactly 1/2)

    SCENES
       Scene         Weather  Permit
    A  Pub argument  any      2027-05-03
    B  Beach walk    sun      not needed

    VALUE OF AN EXTRA DAY OR A LONGER PERMIT
    Change                   Date            Chance    Gain  Saving  Exact gain
    Permit for Pub argument  Tue 2027-05-04  80.00%  30.00%  600.00  3/10
    Extra day                Thu 2027-05-06  50.00%      0%    0.00  0
    {one_change_note}
    {nearest_days_note}
    {no_spare_note}

    PICKUPS
    Expected cost: 1000.00 (exactly 1000)
       Scene         Cost  Unshot  Exactly
    B  Beach walk    2000  50.00%  1/2
    A  Pub argument  2000      0%  0

    DECISION SHEET
    {opening_with_costs}

    Mon 2027-05-03  chance  sun  rain
    AB              50.00%  A    A

    Tue 2027-05-04  chance  sun  rain
    B               50.00%  B    wait*

    Wed 2027-05-05  chance  rain
    B                   0%  wait*

    """
  expect_report(input, expected)
}

test "a permit that covers no shooting day has run out from the first morning" with scenarios {
  input = """
    weather sun rain
    day 2027-05-03 sun 60% rain 40%
    day 2027-05-04 sun 50% rain 50%
    scene Harbor chase | sun | 2027-05-03
    scene Kitchen | any
    scene Attic | any
    scene Ferry | any | 2027-06-01
    pickup 2000
    pickup 10000 | Harbor chase
    """
  expected = """
    4 scenes in 2 days, Mon 2027-05-03 to Tue 2027-05-04
    Chance of finishing: 0% (exactly 0)

    THIS SHOOT IS IMPOSSIBLE
    There are more scenes than days.
    The permit for Ferry covers no shooting day.

    SCENES
       Scene         Weather  Permit
    A  Harbor chase  sun      2027-05-03
    B  Kitchen       any      not needed
    C  Attic         any      not needed
    D  Ferry         any      2027-06-01

    VALUE OF AN EXTRA DAY OR A LONGER PERMIT
    Change                   Date            Chance  Gain   Saving  Exact gain
    Permit for Harbor chase  Tue 2027-05-04      0%    0%  1600.00  0
    Extra day                Wed 2027-05-05      0%    0%  1200.00  0
    Permit for Ferry         Tue 2027-05-04      0%    0%     0.00  0
    {one_change_note}
    {nearest_days_note}
    {no_spare_note}

    PICKUPS
    Expected cost: 7200.00 (exactly 7200)
       Scene          Cost  Unshot  Exactly
    D  Ferry          2000    100%  1
    C  Attic          2000  60.00%  3/5
    A  Harbor chase  10000  40.00%  2/5
    B  Kitchen        2000      0%  0

    DECISION SHEET
    {opening_with_costs}

    Mon 2027-05-03  chance  sun  rain
    ABC                 0%  A*   B*
    Ignore D: no permit left.
    {missed_warning}

    Tue 2027-05-04  chance  sun  rain
    BC                  0%  B*   B*
    C                   0%  C*   C*
    Ignore AD: no permit left.
    {missed_warning}

    """
  expect_report(input, expected)
}

test "Hebrew weather is marked, so that each call stays under its own" with scenarios {
  input = """
    weather שמש גשם
    day 2027-05-03 שמש 60% גשם 40%
    day 2027-05-04 שמש 1/3 גשם 2/3
    scene Harbor | שמש
    scene Kitchen | any
    """
  expected = """
    2 scenes in 2 days, Mon 2027-05-03 to Tue 2027-05-04
    Chance of finishing: 73.33% (exactly 11/15)

    SCENES
       Scene    Weather  Permit
    A  Harbor   שמש\u{200e}      not needed
    B  Kitchen  any      not needed

    VALUE OF AN EXTRA DAY OR A LONGER PERMIT
    Change     Date            Chance   Gain  Exact gain
    Extra day  Wed 2027-05-05  82.22%  8.89%  4/45
    {one_change_note}
    {no_spare_note}

    DECISION SHEET
    {opening_without_costs}

    Mon 2027-05-03  chance  שמש\u{200e}  גשם\u{200e}
    AB              73.33%  A    B

    Tue 2027-05-04  chance  שמש\u{200e}  גשם\u{200e}
    A               33.33%  A    lost
    B                 100%  B    B

    """
  expect_report(input, expected)
}

test "a Hebrew scene is marked after its whole name, so that its figures stay in order"
    with scenarios {
  input = """
    weather sun rain
    day 2027-05-03 sun 3/4 rain 1/4
    day 2027-05-04 sun 1/2 rain 1/2
    scene נמל | sun
    scene INT. מטבח 2 | any
    pickup 10000 | נמל
    pickup 2000
    """
  expected = """
    2 scenes in 2 days, Mon 2027-05-03 to Tue 2027-05-04
    Chance of finishing: 87.50% (exactly 7/8)

    SCENES
       Scene        Weather  Permit
    A  נמל\u{200e}          sun      not needed
    B  INT. מטבח 2\u{200e}  any      not needed

    VALUE OF AN EXTRA DAY OR A LONGER PERMIT
    Change     Date            Chance   Gain  Saving  Exact gain
    Extra day  Wed 2027-05-05  93.75%  6.25%  625.00  1/16
    {one_change_note}
    {no_spare_note}

    PICKUPS
    Expected cost: 1250.00 (exactly 1250)
       Scene         Cost  Unshot  Exactly
    A  נמל\u{200e}          10000  12.50%  1/8
    B  INT. מטבח 2\u{200e}   2000      0%  0

    DECISION SHEET
    {opening_with_costs}

    Mon 2027-05-03  chance  sun  rain
    AB              87.50%  A    B

    Tue 2027-05-04  chance  sun  rain
    A               50.00%  A    wait*
    B                 100%  B    B

    """
  expect_report(input, expected)
}

test "Arabic names are marked in a reason, beside a permit and in the table of values"
    with scenarios {
  input = """
    weather شمس غيم مطر
    day 2027-05-03 شمس 50% غيم 25% مطر 25%
    day 2027-05-04 شمس 20% غيم 20% مطر 60%
    scene ميناء | شمس غيم | 2027-05-01..2027-05-02
    scene Kitchen | any
    """
  expected = """
    2 scenes in 2 days, Mon 2027-05-03 to Tue 2027-05-04
    Chance of finishing: 0% (exactly 0)

    THIS SHOOT IS IMPOSSIBLE
    The permit for ميناء\u{200e} covers no shooting day.

    SCENES
       Scene    Weather  Permit
    A  ميناء\u{200e}    شمس\u{200e} غيم\u{200e}  2027-05-01..2027-05-02
    B  Kitchen  any      not needed

    VALUE OF AN EXTRA DAY OR A LONGER PERMIT
    Change            Date            Chance    Gain  Exact gain
    Permit for ميناء\u{200e}  Mon 2027-05-03  75.00%  75.00%  3/4
    Extra day         Wed 2027-05-05      0%      0%  0
    {one_change_note}
    {nearest_days_note}
    {no_spare_note}

    """
  expect_report(input, expected)
}

test "a mark is refused in a description, and a message has none" with scenarios {
  (line, message) = each(
    ("scene נמל\u{200e} | sun", "there's a control character (U+200E) in this line"),
    ("scene Pier | שמש", "'שמש' isn't on the 'weather' line"),
  )
  with_tool(() => {
    expect run_command("", input: "{two_days}\n{line}")
      == CommandResult { exit_code: 1, stderr: "coverset: line 6: {message}\n" }
  })
}

test "a crew that lost a day is warned that the row at 100% isn't its own" with scenarios {
  input = """
    weather sun rain
    day 2027-05-03 sun 60% rain 40%
    day 2027-05-04 sun 1/3 rain 2/3
    scene Harbor | sun | 2027-05-03
    scene Kitchen | any
    pickup 2000
    """
  expected = """
    2 scenes in 2 days, Mon 2027-05-03 to Tue 2027-05-04
    Chance of finishing: 60.00% (exactly 3/5)

    SCENES
       Scene    Weather  Permit
    A  Harbor   sun      2027-05-03
    B  Kitchen  any      not needed

    VALUE OF AN EXTRA DAY OR A LONGER PERMIT
    Change             Date            Chance    Gain  Saving  Exact gain
    Permit for Harbor  Tue 2027-05-04  73.33%  13.33%  266.67  2/15
    Extra day          Wed 2027-05-05  60.00%      0%    0.00  0
    {one_change_note}
    {nearest_days_note}
    {no_spare_note}

    PICKUPS
    Expected cost: 800.00 (exactly 800)
       Scene    Cost  Unshot  Exactly
    A  Harbor   2000  40.00%  2/5
    B  Kitchen  2000      0%  0

    DECISION SHEET
    {opening_with_costs}

    Mon 2027-05-03  chance  sun  rain
    AB              60.00%  A    B*

    Tue 2027-05-04  chance  sun    rain
    B                 100%  B      B
    none                0%  wait*  wait*
    Ignore A: no permit left.
    {missed_warning}

    """
  expect_report(input, expected)
}

test "a permit that gains nothing on the nearest day isn't left to look worthless" with scenarios {
  input = """
    weather sun rain
    day 2027-05-03 sun 10% rain 90%
    day 2027-05-04 rain 100%
    day 2027-05-05 sun 100%
    scene Harbor | sun | 2027-05-03
    """
  expected = """
    1 scene in 3 days, Mon 2027-05-03 to Wed 2027-05-05
    Chance of finishing: 10.00% (exactly 1/10)

    SCENES
       Scene   Weather  Permit
    A  Harbor  sun      2027-05-03

    VALUE OF AN EXTRA DAY OR A LONGER PERMIT
    Change             Date            Chance  Gain  Exact gain
    Extra day          Thu 2027-05-06  10.00%    0%  0
    Permit for Harbor  Tue 2027-05-04  10.00%    0%  0
    {one_change_note}
    {nearest_days_note}
    {no_spare_note}

    DECISION SHEET
    {opening_without_costs}

    Mon 2027-05-03  chance  sun  rain
    A               10.00%  A    lost

    """
  expect_report(input, expected)
}

test "names that differ by a missing space are two scenes, and accents get no mark" with scenarios {
  input = """
    weather güneş yağmur
    day 2027-05-03 güneş 1/2 yağmur 1/2
    day 2027-05-04 güneş 1/2 yağmur 1/2
    scene INT. KITCHEN | any
    scene INT.KITCHEN | güneş
    """
  expected = """
    2 scenes in 2 days, Mon 2027-05-03 to Tue 2027-05-04
    Chance of finishing: 75.00% (exactly 3/4)

    SCENES
       Scene         Weather  Permit
    A  INT. KITCHEN  any      not needed
    B  INT.KITCHEN   güneş    not needed

    VALUE OF AN EXTRA DAY OR A LONGER PERMIT
    Change     Date            Chance    Gain  Exact gain
    Extra day  Wed 2027-05-05  87.50%  12.50%  1/8
    {one_change_note}
    {no_spare_note}

    DECISION SHEET
    {opening_without_costs}

    Mon 2027-05-03  chance  güneş  yağmur
    AB              75.00%  B      A

    Tue 2027-05-04  chance  güneş  yağmur
    A                 100%  A      A
    B               50.00%  B      lost

    """
  expect_report(input, expected)
}

test "the help shows both kinds of pickup line" with scenarios {
  with_tool(() => {
    help = run_command("--help").stdout
    expect help.contains("\npickup 10000 | Harbor chase\npickup 2000\n")
  })
}
