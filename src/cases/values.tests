// Whole reports that show which extra days and longer permits are valued, and in what order.
import server/scenarios
import ../main { expect_report }
import ../testing/wording {
  nearest_days_note, no_spare_note, one_change_note, opening_without_costs,
}

test "a spare day before the shoot is valued with the permits that start after it" with scenarios {
  input = """
    weather sun rain
    spare 2027-05-02 sun 90% rain 10%
    day 2027-05-03 sun 50% rain 50%
    day 2027-05-04 sun 50% rain 50%
    scene Harbor | sun | 2027-05-03..2027-05-04
    scene Cliff | sun | 2027-05-03..2027-05-04
    """
  expected = """
    2 scenes in 2 days, Mon 2027-05-03 to Tue 2027-05-04
    Chance of finishing: 25.00% (exactly 1/4)

    SCENES
       Scene   Weather  Permit
    A  Harbor  sun      2027-05-03..2027-05-04
    B  Cliff   sun      2027-05-03..2027-05-04

    VALUE OF AN EXTRA DAY OR A LONGER PERMIT
    Change                         Date            Chance    Gain  Exact gain
    Extra day, with permit for AB  Sun 2027-05-02  70.00%  45.00%  9/20
    Extra day                      Sun 2027-05-02  25.00%      0%  0
    {one_change_note}

    DECISION SHEET
    {opening_without_costs}

    Mon 2027-05-03  chance  sun  rain
    AB              25.00%  A    lost

    Tue 2027-05-04  chance  sun  rain
    B               50.00%  B    lost

    """
  expect_report(input, expected)
}

test "a spare day between two permits is valued with each, and with both" with scenarios {
  input = """
    weather sun rain
    day 2027-05-08 sun 50% rain 50%
    spare 2027-05-09 sun 80% rain 20%
    day 2027-05-10 sun 25% rain 75%
    scene Market | sun | 2027-05-08
    scene Lighthouse | sun | 2027-05-10
    """
  expected = """
    2 scenes in 2 days, Sat 2027-05-08 to Mon 2027-05-10
    Chance of finishing: 12.50% (exactly 1/8)

    SCENES
       Scene       Weather  Permit
    A  Market      sun      2027-05-08
    B  Lighthouse  sun      2027-05-10

    VALUE OF AN EXTRA DAY OR A LONGER PERMIT
    Change                         Date            Chance    Gain  Exact gain
    Extra day, with permit for AB  Sun 2027-05-09  52.50%  40.00%  2/5
    Extra day, with permit for B   Sun 2027-05-09  42.50%  30.00%  3/10
    Extra day, with permit for A   Sun 2027-05-09  22.50%  10.00%  1/10
    Extra day                      Sun 2027-05-09  12.50%      0%  0
    Permit for Market              Mon 2027-05-10  12.50%      0%  0
    Permit for Lighthouse          Sat 2027-05-08  12.50%      0%  0
    {one_change_note}
    {nearest_days_note}

    DECISION SHEET
    {opening_without_costs}

    Sat 2027-05-08  chance  sun  rain
    AB              12.50%  A    lost

    Mon 2027-05-10  chance  sun  rain
    B               25.00%  B    lost

    """
  expect_report(input, expected)
}

test "a permit that both ends and starts at a spare day gives one line" with scenarios {
  input = """
    weather sun rain
    day 2027-05-07 sun 50% rain 50%
    spare 2027-05-08 sun 50% rain 50%
    day 2027-05-10 sun 50% rain 50%
    scene School | sun | 2027-05-03..2027-05-07 2027-05-10..2027-05-14
    scene Attic | any
    """
  expected = """
    2 scenes in 2 days, Fri 2027-05-07 to Mon 2027-05-10
    Chance of finishing: 75.00% (exactly 3/4)

    SCENES
       Scene   Weather  Permit
    A  School  sun      2027-05-03..2027-05-07 2027-05-10..2027-05-14
    B  Attic   any      not needed

    VALUE OF AN EXTRA DAY OR A LONGER PERMIT
    Change                        Date            Chance    Gain  Exact gain
    Extra day, with permit for A  Sat 2027-05-08  87.50%  12.50%  1/8
    Extra day                     Sat 2027-05-08  75.00%      0%  0
    {one_change_note}

    DECISION SHEET
    {opening_without_costs}

    Fri 2027-05-07  chance  sun  rain
    AB              75.00%  A    B

    Mon 2027-05-10  chance  sun  rain
    A               50.00%  A    lost
    B                 100%  B    B

    """
  expect_report(input, expected)
}

test "a spare day isn't a shooting day, so permits are carried across it" with scenarios {
  input = """
    weather sun rain
    spare 2027-05-01 sun 1/3 rain 2/3
    spare 2027-05-02 sun 3/4 rain 1/4
    day 2027-05-03 rain 100%
    day 2027-05-04 rain 100%
    scene Harbor | sun | 2027-05-03..2027-05-04
    scene Pub | any | 2027-05-02..2027-05-04
    """
  expected = """
    2 scenes in 2 days, Mon 2027-05-03 to Tue 2027-05-04
    Chance of finishing: 0% (exactly 0)

    THIS SHOOT IS IMPOSSIBLE
    The weather for Harbor has no chance on any day that it may be shot.

    SCENES
       Scene   Weather  Permit
    A  Harbor  sun      2027-05-03..2027-05-04
    B  Pub     any      2027-05-02..2027-05-04

    VALUE OF AN EXTRA DAY OR A LONGER PERMIT
    Change                         Date            Chance    Gain  Exact gain
    Extra day, with permit for A   Sun 2027-05-02  75.00%  75.00%  3/4
    Extra day, with permit for AB  Sat 2027-05-01  33.33%  33.33%  1/3
    Extra day                      Sat 2027-05-01      0%      0%  0
    Extra day                      Sun 2027-05-02      0%      0%  0
    {one_change_note}

    """
  expect_report(input, expected)
}

test "equal gains go alone, ending, starting, both, and then the longer permits" with scenarios {
  input = """
    weather sun rain
    day 2027-05-07 sun 100%
    spare 2027-05-08 rain 100%
    day 2027-05-10 sun 100%
    day 2027-05-11 sun 100%
    scene Quay | sun | 2027-05-10..2027-05-11
    scene School | sun | 2027-05-07 2027-05-10
    scene Bridge | sun | 2027-05-07
    """
  expected = """
    3 scenes in 3 days, Fri 2027-05-07 to Tue 2027-05-11
    Chance of finishing: 100% (exactly 1)

    SCENES
       Scene   Weather  Permit
    A  Quay    sun      2027-05-10..2027-05-11
    B  School  sun      2027-05-07 2027-05-10
    C  Bridge  sun      2027-05-07

    VALUE OF AN EXTRA DAY OR A LONGER PERMIT
    Change                          Date            Chance  Gain  Exact gain
    Extra day                       Sat 2027-05-08    100%    0%  0
    Extra day, with permit for BC   Sat 2027-05-08    100%    0%  0
    Extra day, with permit for AB   Sat 2027-05-08    100%    0%  0
    Extra day, with permit for ABC  Sat 2027-05-08    100%    0%  0
    Permit for Quay                 Fri 2027-05-07    100%    0%  0
    Permit for School               Tue 2027-05-11    100%    0%  0
    Permit for Bridge               Mon 2027-05-10    100%    0%  0
    {one_change_note}
    {nearest_days_note}

    DECISION SHEET
    {opening_without_costs}

    Fri 2027-05-07  chance  sun
    ABC               100%  C

    Mon 2027-05-10  chance  sun
    AB                100%  B

    Tue 2027-05-11  chance  sun
    A                 100%  A

    """
  expect_report(input, expected)
}

test "a permit that gains nothing on the nearest day isn't left to look worthless" with scenarios {
  input = """
    weather sun rain
    day 2027-05-03 sun 10% rain 90%
    day 2027-05-04 rain 100%
    day 2027-05-05 sun 100%
    scene Harbor | sun | 2027-05-03
    """
  expected = """
    1 scene in 3 days, Mon 2027-05-03 to Wed 2027-05-05
    Chance of finishing: 10.00% (exactly 1/10)

    SCENES
       Scene   Weather  Permit
    A  Harbor  sun      2027-05-03

    VALUE OF AN EXTRA DAY OR A LONGER PERMIT
    Change             Date            Chance  Gain  Exact gain
    Extra day          Thu 2027-05-06  10.00%    0%  0
    Permit for Harbor  Tue 2027-05-04  10.00%    0%  0
    {one_change_note}
    {nearest_days_note}
    {no_spare_note}

    DECISION SHEET
    {opening_without_costs}

    Mon 2027-05-03  chance  sun  rain
    A               10.00%  A    lost

    """
  expect_report(input, expected)
}

test "a longer permit can rescue scenes that depend on the same day" with scenarios {
  input = """
    weather sun rain
    day 2027-05-03 sun 50% rain 50%
    day 2027-05-04 sun 25% rain 75%
    scene Pub | any | 2027-05-03
    scene Market | sun | 2027-05-03
    """
  expected = """
    2 scenes in 2 days, Mon 2027-05-03 to Tue 2027-05-04
    Chance of finishing: 0% (exactly 0)

    THIS SHOOT IS IMPOSSIBLE
    Too many scenes depend on the same days.

    SCENES
       Scene   Weather  Permit
    A  Pub     any      2027-05-03
    B  Market  sun      2027-05-03

    VALUE OF AN EXTRA DAY OR A LONGER PERMIT
    Change             Date            Chance    Gain  Exact gain
    Permit for Pub     Tue 2027-05-04  50.00%  50.00%  1/2
    Permit for Market  Tue 2027-05-04  25.00%  25.00%  1/4
    Extra day          Wed 2027-05-05      0%      0%  0
    {one_change_note}
    {nearest_days_note}
    {no_spare_note}

    """
  expect_report(input, expected)
}
