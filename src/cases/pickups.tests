// Whole reports that show what pickup lines change.
import server/scenarios
import ../main { expect_report }
import ../testing/wording {
  missed_warning, nearest_days_note, no_spare_note, one_change_note, opening_with_costs,
}

test "pickup lines add savings, a section of their own and stars" with scenarios {
  input = """
    weather sun rain
    day 2027-05-03 sun 60% rain 40%
    day 2027-05-04 sun 1/3 rain 2/3
    scene Harbor chase | sun | 2027-05-03..2027-05-04
    scene Kitchen | any
    pickup 2000
    pickup 10000 | Harbor chase
    """
  expected = """
    2 scenes in 2 days, Mon 2027-05-03 to Tue 2027-05-04
    Chance of finishing: 73.33% (exactly 11/15)

    SCENES
       Scene         Weather  Permit
    A  Harbor chase  sun      2027-05-03..2027-05-04
    B  Kitchen       any      not needed

    VALUE OF AN EXTRA DAY OR A LONGER PERMIT
    Change                        Date            Chance   Gain  Saving  Exact gain
    Extra day, with permit for A  Wed 2027-05-05  82.22%  8.89%  888.89  4/45
    Extra day                     Wed 2027-05-05  73.33%     0%    0.00  0
    {one_change_note}
    {no_spare_note}

    PICKUPS
    Expected cost: 2666.67 (exactly 8000/3)
       Scene          Cost  Unshot  Exactly
    A  Harbor chase  10000  26.67%  4/15
    B  Kitchen        2000      0%  0

    DECISION SHEET
    {opening_with_costs}

    Mon 2027-05-03  chance  sun  rain
    AB              73.33%  A    B

    Tue 2027-05-04  chance  sun  rain
    A               33.33%  A    wait*
    B                 100%  B    B

    """
  expect_report(input, expected)
}

test "a lost shoot carries on with its costliest scene" with scenarios {
  input = """
    weather sun rain
    pickup 9000 | cliff   PICNIC
    pickup 1001 | Beach walk
    day 2027-05-03 sun 50% rain 50%
    day 2027-05-04 sun 50% rain 50%
    day 2027-05-05 sun 25% rain 75%
    scene Beach walk | sun
    scene Cliff picnic | sun
    """
  expected = """
    2 scenes in 3 days, Mon 2027-05-03 to Wed 2027-05-05
    Chance of finishing: 37.50% (exactly 3/8)

    SCENES
       Scene         Weather  Permit
    A  Beach walk    sun      not needed
    B  Cliff picnic  sun      not needed

    VALUE OF AN EXTRA DAY OR A LONGER PERMIT
    Change     Date            Chance    Gain  Saving  Exact gain
    Extra day  Thu 2027-05-06  48.44%  10.94%  531.36  7/64
    {one_change_note}
    {no_spare_note}

    PICKUPS
    Expected cost: 2313.13 (exactly 18505/8)
       Scene         Cost  Unshot  Exactly
    A  Beach walk    1001  62.50%  5/8
    B  Cliff picnic  9000  18.75%  3/16

    DECISION SHEET
    {opening_with_costs}

    Mon 2027-05-03  chance  sun  rain
    AB              37.50%  B    wait

    Tue 2027-05-04  chance  sun  rain
    A               62.50%  A    wait
    AB              12.50%  B    wait*

    Wed 2027-05-05  chance  sun  rain
    A               25.00%  A    wait*
    AB                  0%  B*   wait*

    """
  expect_report(input, expected)
}

test "a scene that costs nothing still has to be shot, however costly that is" with scenarios {
  input = """
    weather sun rain
    day 2027-05-03 sun 100%
    day 2027-05-04 sun 10% rain 90%
    scene Stunt | sun
    scene Signpost | sun | 2027-05-03
    pickup 999999999 | Stunt
    pickup 0
    """
  expected = """
    2 scenes in 2 days, Mon 2027-05-03 to Tue 2027-05-04
    Chance of finishing: 10.00% (exactly 1/10)

    SCENES
       Scene     Weather  Permit
    A  Stunt     sun      not needed
    B  Signpost  sun      2027-05-03

    VALUE OF AN EXTRA DAY OR A LONGER PERMIT
    Change               Date            Chance   Gain        Saving  Exact gain
    Extra day            Wed 2027-05-05  19.00%  9.00%   89999999.91  9/100
    Permit for Signpost  Tue 2027-05-04  10.00%     0%  899999999.10  0
    {one_change_note}
    {nearest_days_note}
    {no_spare_note}

    PICKUPS
    Expected cost: 899999999.10 (exactly 8999999991/10)
       Scene          Cost  Unshot  Exactly
    A  Stunt     999999999  90.00%  9/10
    B  Signpost          0      0%  0

    DECISION SHEET
    {opening_with_costs}

    Mon 2027-05-03  chance  sun
    AB              10.00%  B

    Tue 2027-05-04  chance  sun  rain
    A               10.00%  A    wait*

    """
  expect_report(input, expected)
}

test "an impossible shoot gets a sheet, and rescuing it can cost more" with scenarios {
  input = """
    weather sun rain
    day 2027-05-03 sun 100%
    day 2027-05-04 sun 10% rain 90%
    scene Stunt | sun
    scene Signpost | sun | 2027-05-01
    pickup 50000 | Stunt
    pickup 1000 | Signpost
    """
  expected = """
    2 scenes in 2 days, Mon 2027-05-03 to Tue 2027-05-04
    Chance of finishing: 0% (exactly 0)

    THIS SHOOT IS IMPOSSIBLE
    The permit for Signpost covers no shooting day.

    SCENES
       Scene     Weather  Permit
    A  Stunt     sun      not needed
    B  Signpost  sun      2027-05-01

    VALUE OF AN EXTRA DAY OR A LONGER PERMIT
    Change               Date            Chance    Gain     Saving  Exact gain
    Permit for Signpost  Mon 2027-05-03  10.00%  10.00%  -44000.00  1/10
    Extra day            Wed 2027-05-05      0%      0%       0.00  0
    {one_change_note}
    {nearest_days_note}
    {no_spare_note}

    PICKUPS
    Expected cost: 1000.00 (exactly 1000)
       Scene      Cost  Unshot  Exactly
    B  Signpost   1000    100%  1
    A  Stunt     50000      0%  0

    DECISION SHEET
    {opening_with_costs}

    Mon 2027-05-03  chance  sun
    A                   0%  A*
    Ignore B: no permit left.
    {missed_warning}

    Tue 2027-05-04  chance  sun    rain
    none                0%  wait*  wait*
    Ignore B: no permit left.
    {missed_warning}

    """
  expect_report(input, expected)
}

test "with no gain to be had, changes go by their savings" with scenarios {
  input = """
    weather sun rain
    day 2027-05-03 sun 50% rain 50%
    day 2027-05-04 sun 80% rain 20%
    spare 2027-05-05 rain 100%
    scene Ferry | sun
    scene Market | sun | 2027-05-03
    scene Churchyard | sun | 2027-05-03
    scene Kitchen | any
    pickup 9000 | Ferry
    pickup 6000 | Market
    pickup 500
    """
  expected = """
    4 scenes in 2 days, Mon 2027-05-03 to Tue 2027-05-04
    Chance of finishing: 0% (exactly 0)

    THIS SHOOT IS IMPOSSIBLE
    There are more scenes than days.

    SCENES
       Scene       Weather  Permit
    A  Ferry       sun      not needed
    B  Market      sun      2027-05-03
    C  Churchyard  sun      2027-05-03
    D  Kitchen     any      not needed

    VALUE OF AN EXTRA DAY OR A LONGER PERMIT
    Change                 Date            Chance  Gain  Saving  Exact gain
    Permit for Market      Tue 2027-05-04      0%    0%  300.00  0
    Extra day              Wed 2027-05-05      0%    0%  200.00  0
    Permit for Churchyard  Tue 2027-05-04      0%    0%    0.00  0
    {one_change_note}
    {nearest_days_note}

    PICKUPS
    Expected cost: 5500.00 (exactly 5500)
       Scene       Cost  Unshot  Exactly
    C  Churchyard   500    100%  1
    B  Market      6000  50.00%  1/2
    D  Kitchen      500  40.00%  2/5
    A  Ferry       9000  20.00%  1/5

    DECISION SHEET
    {opening_with_costs}

    Mon 2027-05-03  chance  sun  rain
    ABCD                0%  B*   D*

    Tue 2027-05-04  chance  sun  rain
    A                   0%  A*   wait*
    AD                  0%  A*   D*
    Ignore BC: no permit left.
    {missed_warning}

    """
  expect_report(input, expected)
}

test "a saving that's just below zero keeps its sign" with scenarios {
  input = """
    weather sun rain
    day 2027-05-03 sun 100%
    day 2027-05-04 sun 99.8% rain 0.2%
    scene Stunt | sun
    scene Signpost | sun | 2027-05-01
    pickup 2 | Stunt
    pickup 0
    """
  expected = """
    2 scenes in 2 days, Mon 2027-05-03 to Tue 2027-05-04
    Chance of finishing: 0% (exactly 0)

    THIS SHOOT IS IMPOSSIBLE
    The permit for Signpost covers no shooting day.

    SCENES
       Scene     Weather  Permit
    A  Stunt     sun      not needed
    B  Signpost  sun      2027-05-01

    VALUE OF AN EXTRA DAY OR A LONGER PERMIT
    Change               Date            Chance    Gain  Saving  Exact gain
    Permit for Signpost  Mon 2027-05-03  99.80%  99.80%   -0.00  499/500
    Extra day            Wed 2027-05-05      0%      0%    0.00  0
    {one_change_note}
    {nearest_days_note}
    {no_spare_note}

    PICKUPS
    Expected cost: 0.00 (exactly 0)
       Scene     Cost  Unshot  Exactly
    B  Signpost     0    100%  1
    A  Stunt        2      0%  0

    DECISION SHEET
    {opening_with_costs}

    Mon 2027-05-03  chance  sun
    A                   0%  A*
    Ignore B: no permit left.
    {missed_warning}

    Tue 2027-05-04  chance  sun    rain
    none                0%  wait*  wait*
    Ignore B: no permit left.
    {missed_warning}

    """
  expect_report(input, expected)
}
