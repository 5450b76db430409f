import ./shoot_file

const calendar = """
  weather sun rain snow
  day 2027-05-03 sun 50% rain 50%
  day 2027-05-04 sun 50% rain 50%
  """

fn report_on(lines: Str) -> Text { render(shoot_file.parse("{calendar}\n{lines}")) }

test "an impossible shoot says what's in the way" {
  (scenes, reason) = each(
    ("scene A | any\nscene B | any\nscene C | any", "There are more scenes than days."),
    ("scene Pier | sun | 2027-06-01", "The permit for Pier covers no shooting day."),
    ("scene Sled | snow", "The weather for Sled has no chance on any day that it may be shot."),
    (
      "scene A | any | 2027-05-03\nscene B | any | 2027-05-03",
      "Too many scenes depend on the same days.",
    ),
  )
  expect report_on(scenes).contains("(exactly 0)\n\nTHIS SHOOT IS IMPOSSIBLE\n{reason}\n")
}

test "a tiny chance isn't called impossible" {
  text = report_on("day 2027-05-05 sun 99.999% snow 0.001%\nscene Sled | snow")
  expect text.contains("Chance of finishing: <0.01% (exactly 1/100000)\n")
  expect not text.contains("IMPOSSIBLE")
}
