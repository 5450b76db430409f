import ./samples { Sample, calendar_date, weather_names }
import ./shoot_file

const calendar = """
  weather sun rain snow
  day 2027-05-03 sun 50% rain 50%
  day 2027-05-04 sun 50% rain 50%
  """

fn report_on(lines: Str) -> Text { render(shoot_file.parse("{calendar}\n{lines}")) }

test "an impossible shoot says what's in the way" {
  (scenes, reason) = each(
    ("scene A | any\nscene B | any\nscene C | any", "There are more scenes than days."),
    ("scene Pier | sun | 2027-06-01", "The permit for Pier covers no shooting day."),
    ("scene Sled | snow", "The weather for Sled has no chance on any day that it may be shot."),
    (
      "scene A | any | 2027-05-03\nscene B | any | 2027-05-03",
      "Too many scenes depend on the same days.",
    ),
  )
  expect report_on(scenes).contains("(exactly 0)\n\nTHIS SHOOT IS IMPOSSIBLE\n{reason}\n")
}

test "an impossible shoot has no sheet, but shows what would rescue it" {
  text = report_on("scene Pier | sun | 2027-05-02")
  expect text.contains("Permit for Pier  Mon 2027-05-03  50.00%  50.00%  1/2\n")
  expect not text.contains("DECISION SHEET")
}

test "a tiny chance isn't called impossible" {
  text = report_on("day 2027-05-05 sun 99.999% snow 0.001%\nscene Sled | snow")
  expect text.contains("Chance of finishing: <0.01% (exactly 1/100000)\n")
  expect not text.contains("IMPOSSIBLE")
}

// Reads a printed sheet as its user would. The keys are a date, the scenes left and a heading.
fn read_sheet(text: Str) -> Map<Text, Text> {
  var cells = Map<Text, Text>()
  (_, some(after_heading)) = text.cut_text("{sheet_heading}\n") else return cells
  for block in after_heading.split_text("\n\n") {
    lines = block.lines().map(line => line.words().list())
    for row in lines[1..] {
      for column in 1..row.size {
        cells["{lines[0][1]} {row[0]} {lines[0][column + 1]}"] = row[column]
      }
    }
  }

  cells
}

// Follows the sheet through every run of weather, checking each call and each printed chance.
// Returns how many rolls of a die finish.
fn follow(sample: Sample, cells: Map<Text, Text>, day: Int, left: Str) -> Int {
  if left.is_empty() { return sample.all_rolls(day) }
  row = "{calendar_date(sample.days[day].date)} {left}"
  var rolls = 0
  for weather, faces in sample.days[day].faces {
    if faces == 0 { continue }
    call = cells.get("{row} {weather_names[weather]}") else panic("the sheet has no row for {row}")
    if call == "lost" { continue }
    allowed = left.bytes.filter(scene => sample.allows(scene - 'A', day, weather))
    expect if call == "wait" { allowed.is_empty() } else { call.size == 1 and allowed.has(call[0]) }
    rolls += faces * follow(sample, cells, day + 1, left.replace(call, ""))
  }

  expect cells.get("{row} chance") == sample.chance_of_rolls(day, rolls).percent()
  rolls
}

test "following the printed sheet is legal, and finishes with the best chance" (seed: u64) {
  sample = Sample(seed)
  if sample.scenes.is_empty() { return }  // The command refuses a shoot with no scenes.
  best = sample.best_chance()
  text = render(shoot_file.parse(sample.file(seed)))
  expect text.contains("(exactly {best.fraction()})")
  expect text.contains("IMPOSSIBLE") == best.is_zero()
  cells = read_sheet(text)
  rolls = if cells.is_empty() { 0 } else { follow(sample, cells, 0, "ABCD"[..sample.scenes.size]) }
  expect sample.chance_of_rolls(0, rolls) == best
}
