// Whole reports with names in other scripts, or names that are nearly the same.
import server/scenarios
import ../main { expect_report }
import ../testing/wording {
  nearest_days_note, no_spare_note, one_change_note, opening_with_costs, opening_without_costs,
}

test "Hebrew weather is marked, so that each call stays under its own" with scenarios {
  input = """
    weather שמש גשם
    day 2027-05-03 שמש 60% גשם 40%
    day 2027-05-04 שמש 1/3 גשם 2/3
    scene Harbor | שמש
    scene Kitchen | any
    """
  expected = """
    2 scenes in 2 days, Mon 2027-05-03 to Tue 2027-05-04
    Chance of finishing: 73.33% (exactly 11/15)

    SCENES
       Scene    Weather  Permit
    A  Harbor   שמש\u{200e}      not needed
    B  Kitchen  any      not needed

    VALUE OF AN EXTRA DAY OR A LONGER PERMIT
    Change     Date            Chance   Gain  Exact gain
    Extra day  Wed 2027-05-05  82.22%  8.89%  4/45
    {one_change_note}
    {no_spare_note}

    DECISION SHEET
    {opening_without_costs}

    Mon 2027-05-03  chance  שמש\u{200e}  גשם\u{200e}
    AB              73.33%  A    B

    Tue 2027-05-04  chance  שמש\u{200e}  גשם\u{200e}
    A               33.33%  A    lost
    B                 100%  B    B

    """
  expect_report(input, expected)
}

test "a Hebrew scene is marked after its whole name, so that its figures stay in order"
    with scenarios {
  input = """
    weather sun rain
    day 2027-05-03 sun 3/4 rain 1/4
    day 2027-05-04 sun 1/2 rain 1/2
    scene נמל | sun
    scene INT. מטבח 2 | any
    pickup 10000 | נמל
    pickup 2000
    """
  expected = """
    2 scenes in 2 days, Mon 2027-05-03 to Tue 2027-05-04
    Chance of finishing: 87.50% (exactly 7/8)

    SCENES
       Scene        Weather  Permit
    A  נמל\u{200e}          sun      not needed
    B  INT. מטבח 2\u{200e}  any      not needed

    VALUE OF AN EXTRA DAY OR A LONGER PERMIT
    Change     Date            Chance   Gain  Saving  Exact gain
    Extra day  Wed 2027-05-05  93.75%  6.25%  625.00  1/16
    {one_change_note}
    {no_spare_note}

    PICKUPS
    Expected cost: 1250.00 (exactly 1250)
       Scene         Cost  Unshot  Exactly
    A  נמל\u{200e}          10000  12.50%  1/8
    B  INT. מטבח 2\u{200e}   2000      0%  0

    DECISION SHEET
    {opening_with_costs}

    Mon 2027-05-03  chance  sun  rain
    AB              87.50%  A    B

    Tue 2027-05-04  chance  sun  rain
    A               50.00%  A    wait*
    B                 100%  B    B

    """
  expect_report(input, expected)
}

test "Arabic names are marked in a reason, beside a permit and in the table of values"
    with scenarios {
  input = """
    weather شمس غيم مطر
    day 2027-05-03 شمس 50% غيم 25% مطر 25%
    day 2027-05-04 شمس 20% غيم 20% مطر 60%
    scene ميناء | شمس غيم | 2027-05-01..2027-05-02
    scene Kitchen | any
    """
  expected = """
    2 scenes in 2 days, Mon 2027-05-03 to Tue 2027-05-04
    Chance of finishing: 0% (exactly 0)

    THIS SHOOT IS IMPOSSIBLE
    The permit for ميناء\u{200e} covers no shooting day.

    SCENES
       Scene    Weather  Permit
    A  ميناء\u{200e}    شمس\u{200e} غيم\u{200e}  2027-05-01..2027-05-02
    B  Kitchen  any      not needed

    VALUE OF AN EXTRA DAY OR A LONGER PERMIT
    Change            Date            Chance    Gain  Exact gain
    Permit for ميناء\u{200e}  Mon 2027-05-03  75.00%  75.00%  3/4
    Extra day         Wed 2027-05-05      0%      0%  0
    {one_change_note}
    {nearest_days_note}
    {no_spare_note}

    """
  expect_report(input, expected)
}

test "names that differ by a missing space are two scenes, and accents get no mark" with scenarios {
  input = """
    weather güneş yağmur
    day 2027-05-03 güneş 1/2 yağmur 1/2
    day 2027-05-04 güneş 1/2 yağmur 1/2
    scene INT. KITCHEN | any
    scene INT.KITCHEN | güneş
    """
  expected = """
    2 scenes in 2 days, Mon 2027-05-03 to Tue 2027-05-04
    Chance of finishing: 75.00% (exactly 3/4)

    SCENES
       Scene         Weather  Permit
    A  INT. KITCHEN  any      not needed
    B  INT.KITCHEN   güneş    not needed

    VALUE OF AN EXTRA DAY OR A LONGER PERMIT
    Change     Date            Chance    Gain  Exact gain
    Extra day  Wed 2027-05-05  87.50%  12.50%  1/8
    {one_change_note}
    {no_spare_note}

    DECISION SHEET
    {opening_without_costs}

    Mon 2027-05-03  chance  güneş  yağmur
    AB              75.00%  B      A

    Tue 2027-05-04  chance  güneş  yağmur
    A                 100%  A      A
    B               50.00%  B      lost

    """
  expect_report(input, expected)
}

test "wide names stay in line, beside chances that are nearly 0% and 100%" with scenarios {
  input = """
    weather 晴れ 雨
    day 2027-05-03 晴れ 99.999% 雨 0.001%
    day 2027-05-04 晴れ 0.001% 雨 99.999%
    scene 港の追跡 | 晴れ
    """
  expected = """
    1 scene in 2 days, Mon 2027-05-03 to Tue 2027-05-04
    Chance of finishing: >99.99% (exactly 9999900001/10000000000)

    SCENES
       Scene     Weather  Permit
    A  港の追跡  晴れ     not needed

    VALUE OF AN EXTRA DAY OR A LONGER PERMIT
    Change     Date             Chance    Gain  Exact gain
    Extra day  Wed 2027-05-05  >99.99%  <0.01%  99999/1000000000000000
    {one_change_note}
    {no_spare_note}

    DECISION SHEET
    {opening_without_costs}

    Mon 2027-05-03   chance  晴れ  雨
    A               >99.99%  A     wait

    Tue 2027-05-04  chance  晴れ  雨
    A               <0.01%  A     lost

    """
  expect_report(input, expected)
}
