// Whole reports that show how the sheet leaves off scenes that have run out.
import server/scenarios
import ../main { expect_report }
import ../testing/wording {
  missed_warning, nearest_days_note, no_spare_note, one_change_note, opening_with_costs,
  opening_without_costs, plus_note,
}

test "a row whose scenes have all run out says none, and comes last" with scenarios {
  input = """
    weather sun rain
    day 2027-05-03 sun 60% rain 40%
    day 2027-05-04 sun 50% rain 50%
    scene Harbor chase | sun | 2027-05-03
    scene Kitchen | any
    pickup 2000
    pickup 10000 | Harbor chase
    """
  expected = """
    2 scenes in 2 days, Mon 2027-05-03 to Tue 2027-05-04
    Chance of finishing: 60.00% (exactly 3/5)

    SCENES
       Scene         Weather  Permit
    A  Harbor chase  sun      2027-05-03
    B  Kitchen       any      not needed

    VALUE OF AN EXTRA DAY OR A LONGER PERMIT
    Change                   Date            Chance    Gain   Saving  Exact gain
    Permit for Harbor chase  Tue 2027-05-04  80.00%  20.00%  2000.00  1/5
    Extra day                Wed 2027-05-05  60.00%      0%     0.00  0
    {one_change_note}
    {nearest_days_note}
    {no_spare_note}

    PICKUPS
    Expected cost: 4000.00 (exactly 4000)
       Scene          Cost  Unshot  Exactly
    A  Harbor chase  10000  40.00%  2/5
    B  Kitchen        2000      0%  0

    DECISION SHEET
    {opening_with_costs}

    Mon 2027-05-03  chance  sun  rain
    AB              60.00%  A    B*

    Tue 2027-05-04  chance  sun    rain
    B                 100%  B      B
    none                0%  wait*  wait*
    Ignore A: no permit left.
    {missed_warning}

    """
  expect_report(input, expected)
}

test "a crew that lost a day is warned that the row at 100% isn't its own" with scenarios {
  input = """
    weather sun rain
    day 2027-05-03 sun 60% rain 40%
    day 2027-05-04 sun 1/3 rain 2/3
    scene Harbor | sun | 2027-05-03
    scene Kitchen | any
    pickup 2000
    """
  expected = """
    2 scenes in 2 days, Mon 2027-05-03 to Tue 2027-05-04
    Chance of finishing: 60.00% (exactly 3/5)

    SCENES
       Scene    Weather  Permit
    A  Harbor   sun      2027-05-03
    B  Kitchen  any      not needed

    VALUE OF AN EXTRA DAY OR A LONGER PERMIT
    Change             Date            Chance    Gain  Saving  Exact gain
    Permit for Harbor  Tue 2027-05-04  73.33%  13.33%  266.67  2/15
    Extra day          Wed 2027-05-05  60.00%      0%    0.00  0
    {one_change_note}
    {nearest_days_note}
    {no_spare_note}

    PICKUPS
    Expected cost: 800.00 (exactly 800)
       Scene    Cost  Unshot  Exactly
    A  Harbor   2000  40.00%  2/5
    B  Kitchen  2000      0%  0

    DECISION SHEET
    {opening_with_costs}

    Mon 2027-05-03  chance  sun  rain
    AB              60.00%  A    B*

    Tue 2027-05-04  chance  sun    rain
    B                 100%  B      B
    none                0%  wait*  wait*
    Ignore A: no permit left.
    {missed_warning}

    """
  expect_report(input, expected)
}

test "rows that differ only in scenes that have run out are given once" with scenarios {
  input = """
    weather sun rain
    day 2027-05-03 sun 60% rain 40%
    day 2027-05-04 sun 50% rain 50%
    day 2027-05-05 sun 50% rain 50%
    scene Harbor chase | sun | 2027-05-03..2027-05-04
    scene Storm | rain | 2027-05-03..2027-05-04
    scene Kitchen | any
    pickup 2000
    """
  expected = """
    3 scenes in 3 days, Mon 2027-05-03 to Wed 2027-05-05
    Chance of finishing: 50.00% (exactly 1/2)

    SCENES
       Scene         Weather  Permit
    A  Harbor chase  sun      2027-05-03..2027-05-04
    B  Storm         rain     2027-05-03..2027-05-04
    C  Kitchen       any      not needed

    VALUE OF AN EXTRA DAY OR A LONGER PERMIT
    Change                   Date            Chance    Gain  Saving  Exact gain
    Permit for Storm         Wed 2027-05-05  65.00%  15.00%  300.00  3/20
    Permit for Harbor chase  Wed 2027-05-05  60.00%  10.00%  200.00  1/10
    Extra day                Thu 2027-05-06  50.00%      0%    0.00  0
    {one_change_note}
    {nearest_days_note}
    {no_spare_note}

    PICKUPS
    Expected cost: 1000.00 (exactly 1000)
       Scene         Cost  Unshot  Exactly
    B  Storm         2000  30.00%  3/10
    A  Harbor chase  2000  20.00%  1/5
    C  Kitchen       2000      0%  0

    DECISION SHEET
    {opening_with_costs}

    Mon 2027-05-03  chance  sun  rain
    ABC             50.00%  A    B

    Tue 2027-05-04  chance  sun  rain
    AC              50.00%  A    C*
    BC              50.00%  C*   B

    Wed 2027-05-05  chance  sun    rain
    C                 100%  C      C
    none                0%  wait*  wait*
    Ignore AB: no permit left.
    {missed_warning}

    """
  expect_report(input, expected)
}

test "with no pickup line, permits that end leave nothing off the sheet" with scenarios {
  input = """
    weather sun rain
    day 2027-05-03 sun 60% rain 40%
    day 2027-05-04 sun 50% rain 50%
    day 2027-05-05 sun 50% rain 50%
    scene Harbor chase | sun | 2027-05-03..2027-05-04
    scene Storm | rain | 2027-05-03..2027-05-04
    scene Kitchen | any
    """
  expected = """
    3 scenes in 3 days, Mon 2027-05-03 to Wed 2027-05-05
    Chance of finishing: 50.00% (exactly 1/2)

    SCENES
       Scene         Weather  Permit
    A  Harbor chase  sun      2027-05-03..2027-05-04
    B  Storm         rain     2027-05-03..2027-05-04
    C  Kitchen       any      not needed

    VALUE OF AN EXTRA DAY OR A LONGER PERMIT
    Change                   Date            Chance    Gain  Exact gain
    Permit for Storm         Wed 2027-05-05  65.00%  15.00%  3/20
    Permit for Harbor chase  Wed 2027-05-05  60.00%  10.00%  1/10
    Extra day                Thu 2027-05-06  50.00%      0%  0
    {one_change_note}
    {nearest_days_note}
    {no_spare_note}

    DECISION SHEET
    {opening_without_costs}

    Mon 2027-05-03  chance  sun  rain
    ABC             50.00%  A    B

    Tue 2027-05-04  chance  sun   rain
    AC              50.00%  A     lost
    BC              50.00%  lost  B

    Wed 2027-05-05  chance  sun  rain
    C                 100%  C    C

    """
  expect_report(input, expected)
}

test "each page names the scenes that were left off its rows" with scenarios {
  input = """
    weather sun rain
    day 2027-05-03 sun 60% rain 40%
    day 2027-05-04 sun 50% rain 50%
    day 2027-05-05 sun 50% rain 50%
    scene Harbor chase | sun | 2027-05-03
    scene Storm | rain | 2027-05-03
    scene Beach walk | sun
    scene Kitchen | any
    pickup 2000
    pickup 5000 | Beach walk
    """
  expected = """
    4 scenes in 3 days, Mon 2027-05-03 to Wed 2027-05-05
    Chance of finishing: 0% (exactly 0)

    THIS SHOOT IS IMPOSSIBLE
    There are more scenes than days.

    SCENES
       Scene         Weather  Permit
    A  Harbor chase  sun      2027-05-03
    B  Storm         rain     2027-05-03
    C  Beach walk    sun      not needed
    D  Kitchen       any      not needed

    VALUE OF AN EXTRA DAY OR A LONGER PERMIT
    Change                   Date            Chance  Gain  Saving  Exact gain
    Extra day                Thu 2027-05-06      0%    0%  625.00  0
    Permit for Storm         Tue 2027-05-04      0%    0%  300.00  0
    Permit for Harbor chase  Tue 2027-05-04      0%    0%  150.00  0
    {one_change_note}
    {nearest_days_note}
    {no_spare_note}

    PICKUPS
    Expected cost: 3250.00 (exactly 3250)
       Scene         Cost  Unshot  Exactly
    B  Storm         2000  60.00%  3/5
    A  Harbor chase  2000  40.00%  2/5
    C  Beach walk    5000  25.00%  1/4
    D  Kitchen       2000      0%  0

    DECISION SHEET
    {opening_with_costs}

    Mon 2027-05-03  chance  sun  rain
    ABCD                0%  A*   B*

    Tue 2027-05-04  chance  sun  rain
    CD                  0%  C*   D*
    Ignore AB: no permit left.
    {missed_warning}

    Wed 2027-05-05  chance  sun  rain
    C                   0%  C*   wait*
    D                   0%  D*   D*
    Ignore AB: no permit left.
    {missed_warning}

    """
  expect_report(input, expected)
}

test "a gap in a permit isn't its end, but days off and spare days don't count" with scenarios {
  input = """
    weather sun rain
    day 2027-05-03 sun 60% rain 40%
    day 2027-05-04 sun 50% rain 50%
    day 2027-05-05 sun 50% rain 50%
    day 2027-05-07 sun 50% rain 50%
    spare 2027-05-08 sun 100%
    scene Fish market | sun | 2027-05-03 2027-05-05..2027-05-06 2027-05-08..2027-05-09
    pickup 8000
    """
  expected = """
    1 scene in 4 days, Mon 2027-05-03 to Fri 2027-05-07
    Chance of finishing: 80.00% (exactly 4/5)

    SCENES
       Scene        Weather  Permit
    A  Fish market  sun      2027-05-03 2027-05-05..2027-05-06 2027-05-08..2027-05-09

    VALUE OF AN EXTRA DAY OR A LONGER PERMIT
    Change                  Date            Chance    Gain   Saving  Exact gain
    Extra day               Sat 2027-05-08    100%  20.00%  1600.00  1/5
    Permit for Fish market  Tue 2027-05-04  90.00%  10.00%   800.00  1/10
    Permit for Fish market  Fri 2027-05-07  90.00%  10.00%   800.00  1/10
    {one_change_note}
    {nearest_days_note}

    PICKUPS
    Expected cost: 1600.00 (exactly 1600)
       Scene        Cost  Unshot  Exactly
    A  Fish market  8000  20.00%  1/5

    DECISION SHEET
    {opening_with_costs}

    Mon 2027-05-03  chance  sun  rain
    A               80.00%  A    wait

    Tue 2027-05-04  chance  sun   rain
    A               50.00%  wait  wait

    Wed 2027-05-05  chance  sun  rain
    A               50.00%  A    wait*

    Fri 2027-05-07  chance  sun    rain
    none                0%  wait*  wait*
    Ignore A: no permit left.
    {missed_warning}

    """
  expect_report(input, expected)
}

test "a scene isn't ignored if it's been shot, or only the weather rules it out" with scenarios {
  input = """
    weather sun rain
    day 2027-05-03 sun 60% rain 40%
    day 2027-05-04 sun 50% rain 50%
    day 2027-05-05 rain 100%
    scene Pub argument | any | 2027-05-03
    scene Beach walk | sun
    pickup 2000
    """
  expected = """
    2 scenes in 3 days, Mon 2027-05-03 to Wed 2027-05-05
    Chance of finishing: 50.00% (exactly 1/2)

    SCENES
       Scene         Weather  Permit
    A  Pub argument  any      2027-05-03
    B  Beach walk    sun      not needed

    VALUE OF AN EXTRA DAY OR A LONGER PERMIT
    Change                   Date            Chance    Gain  Saving  Exact gain
    Permit for Pub argument  Tue 2027-05-04  80.00%  30.00%  600.00  3/10
    Extra day                Thu 2027-05-06  50.00%      0%    0.00  0
    {one_change_note}
    {nearest_days_note}
    {no_spare_note}

    PICKUPS
    Expected cost: 1000.00 (exactly 1000)
       Scene         Cost  Unshot  Exactly
    B  Beach walk    2000  50.00%  1/2
    A  Pub argument  2000      0%  0

    DECISION SHEET
    {opening_with_costs}

    Mon 2027-05-03  chance  sun  rain
    AB              50.00%  A    A

    Tue 2027-05-04  chance  sun  rain
    B               50.00%  B    wait*

    Wed 2027-05-05  chance  rain
    B                   0%  wait*

    """
  expect_report(input, expected)
}

test "a permit that covers no shooting day has run out from the first morning" with scenarios {
  input = """
    weather sun rain
    day 2027-05-03 sun 60% rain 40%
    day 2027-05-04 sun 50% rain 50%
    scene Harbor chase | sun | 2027-05-03
    scene Kitchen | any
    scene Attic | any
    scene Ferry | any | 2027-06-01
    pickup 2000
    pickup 10000 | Harbor chase
    """
  expected = """
    4 scenes in 2 days, Mon 2027-05-03 to Tue 2027-05-04
    Chance of finishing: 0% (exactly 0)

    THIS SHOOT IS IMPOSSIBLE
    There are more scenes than days.
    The permit for Ferry covers no shooting day.

    SCENES
       Scene         Weather  Permit
    A  Harbor chase  sun      2027-05-03
    B  Kitchen       any      not needed
    C  Attic         any      not needed
    D  Ferry         any      2027-06-01

    VALUE OF AN EXTRA DAY OR A LONGER PERMIT
    Change                   Date            Chance  Gain   Saving  Exact gain
    Permit for Harbor chase  Tue 2027-05-04      0%    0%  1600.00  0
    Extra day                Wed 2027-05-05      0%    0%  1200.00  0
    Permit for Ferry         Tue 2027-05-04      0%    0%     0.00  0
    {one_change_note}
    {nearest_days_note}
    {no_spare_note}

    PICKUPS
    Expected cost: 7200.00 (exactly 7200)
       Scene          Cost  Unshot  Exactly
    D  Ferry          2000    100%  1
    C  Attic          2000  60.00%  3/5
    A  Harbor chase  10000  40.00%  2/5
    B  Kitchen        2000      0%  0

    DECISION SHEET
    {opening_with_costs}

    Mon 2027-05-03  chance  sun  rain
    ABC                 0%  A*   B*
    Ignore D: no permit left.
    {missed_warning}

    Tue 2027-05-04  chance  sun  rain
    BC                  0%  B*   B*
    C                   0%  C*   C*
    Ignore AD: no permit left.
    {missed_warning}

    """
  expect_report(input, expected)
}

test "a crew that missed a scene gets a + row if one that can finish has its letters"
    with scenarios {
  input = """
    weather sun rain
    day 2027-05-03 sun 50% rain 50%
    day 2027-05-04 sun 100%
    day 2027-05-05 sun 20% rain 80%
    scene Ferry | sun | 2027-05-03
    scene Signpost | sun | 2027-05-04
    scene Stunt | sun
    pickup 0500
    pickup 30000 | Stunt
    """
  expected = """
    3 scenes in 3 days, Mon 2027-05-03 to Wed 2027-05-05
    Chance of finishing: 10.00% (exactly 1/10)

    SCENES
       Scene     Weather  Permit
    A  Ferry     sun      2027-05-03
    B  Signpost  sun      2027-05-04
    C  Stunt     sun      not needed

    VALUE OF AN EXTRA DAY OR A LONGER PERMIT
    Change               Date            Chance   Gain    Saving  Exact gain
    Extra day            Thu 2027-05-06  18.00%  8.00%   2400.00  2/25
    Permit for Signpost  Wed 2027-05-05  10.00%     0%  11850.00  0
    Permit for Ferry     Tue 2027-05-04  10.00%     0%      0.00  0
    Permit for Signpost  Mon 2027-05-03  10.00%     0%      0.00  0
    {one_change_note}
    {nearest_days_note}
    {no_spare_note}

    PICKUPS
    Expected cost: 12500.00 (exactly 12500)
       Scene      Cost  Unshot  Exactly
    A  Ferry       500  50.00%  1/2
    B  Signpost    500  50.00%  1/2
    C  Stunt     30000  40.00%  2/5

    DECISION SHEET
    {opening_with_costs}

    Mon 2027-05-03  chance  sun  rain
    ABC             10.00%  A    wait*

    Tue 2027-05-04  chance  sun
    BC              20.00%  B
    BC+                 0%  C*
    Ignore A: no permit left.
    {missed_warning}
    {plus_note}

    Wed 2027-05-05  chance  sun    rain
    C               20.00%  C      wait*
    none                0%  wait*  wait*
    Ignore AB: no permit left.
    {missed_warning}

    """
  expect_report(input, expected)
}
