// Tests of the printed report, in the order of its sections. Their reader and models are in
// testing/.
import big { Integer, Nat }
import random
import ./shoot_file
import ./testing/crew { Crew }
import ./testing/reader { find_row, ignored_scenes, read_section, read_sheet }
import ./testing/samples {
  CostSearch, Sample, SampleDay, SampleScene, calendar_date, dated, weather_names,
}
import ./testing/screen { as_displayed }
import ./testing/sheet_model { expected_sheet }
import ./testing/value_model { expected_footnotes, expected_rows, extra_day_offers, permit_offers }
import ./testing/wording { letter_of, missed_warning, nearest_days_note, plus_note }

const calendar = """
  weather sun rain snow
  day 2027-05-03 sun 50% rain 50%
  day 2027-05-04 sun 50% rain 50%
  """

fn render(shoot: Shoot) -> Text {
  draft = Draft(shoot)
  first_part(draft) + second_part(draft.into_plan())
}

fn report_on(lines: Str) -> Text { render(shoot_file.parse("{calendar}\n{lines}")) }

// Above the table of values

test "the report gives the shoot's dates, and the scene that each letter stands for" (seed: u64) {
  sample = Sample.short(seed)
  text = render(shoot_file.parse(sample.file(seed)))
  dates = sample.days.map(day => dated(day.date))
  expect text.lines()[0].ends_with(", {dates[0]} to {dates[dates.size - 1]}")
  var key: List<Text> = ["Scene Weather Permit"]
  for id, scene in sample.scenes {
    permit = scene.permit_text() else "not needed"
    key.push("{letter_of(id)} Scene {id} {scene.weather_text()} {permit}")
  }

  expect read_section(text, "SCENES") == key
}

test "an impossible shoot says what's in the way" {
  (scenes, reason) = each(
    ("scene A | any\nscene B | any\nscene C | any", "There are more scenes than days."),
    ("scene Pier | sun | 2027-06-01", "The permit for Pier covers no shooting day."),
    ("scene Sled | snow", "The weather for Sled has no chance on any day that it may be shot."),
    (
      "scene A | any | 2027-05-03\nscene B | any | 2027-05-03",
      "Too many scenes depend on the same days.",
    ),
  )
  expect report_on(scenes).contains("(exactly 0)\n\nTHIS SHOOT IS IMPOSSIBLE\n{reason}\n")
}

test "a tiny chance isn't called impossible" {
  text = report_on("day 2027-05-05 sun 99.999% snow 0.001%\nscene Sled | snow")
  expect text.contains("Chance of finishing: <0.01% (exactly 1/100000)\n")
  expect not text.contains("IMPOSSIBLE")
}

test "costs change nothing above the table of values" (seed: u64) {
  sample = Sample.long(seed)
  top = first_part(Draft(sample.shoot()))
  expect render(sample.with_costs(seed).shoot()).starts_with("{top}VALUE OF")
}

// The table of values

const values_heading = "VALUE OF AN EXTRA DAY OR A LONGER PERMIT"

fn expect_model_values(sample: Sample, seed: u64) {
  lines = read_section(render(shoot_file.parse(sample.file(seed))), values_heading)
  expect lines[1..] == expected_rows(sample) + expected_footnotes(sample)
}

test "the report values every extension and no other, largest gain first" (seed: u64) {
  sample = each(Sample.short(seed), Sample.long(seed))
  expect_model_values(sample, seed)
}

test "with costs, each line has its saving, and equal gains go by saving" (seed: u64) {
  sample = each(Sample.short(seed), Sample.long(seed)).with_costs(seed)
  expect_model_values(sample, seed)
}

// Few generated shoots have permits that end and others that start at the same spare day.
test "a spare day gets the right lines, however three permits lie around it" {
  permits: List<List<(Int, Int)>> = [
    [(1, 1)],
    [(1, 2)],
    [(1, 3)],
    [(3, 4)],
    [(4, 5)],
    [(2, 2), (4, 4)],
  ]
  days = [1, 2, 4, 5].map(date => SampleDay { date, faces: [date, 0, 6 - date] })
  scenes =
    [each(permits), each(permits), each(permits)].map(permit => SampleScene { suits: [0], permit })
  sample = Sample { days, spare_days: [SampleDay { date: 3, faces: [3, 0, 3] }], scenes }
  expect_model_values(sample, 0)
}

test "many generated shoots have several permits to lengthen, or one to carry into a gap" {
  var several = 0, carried_into_gap = 0
  for seed in 0..100 {
    sample = Sample.short(u64(seed))
    last = sample.days[sample.days.size - 1]
    if Set.of(permit_offers(sample).map(offer => offer.label)).size > 1 { several += 1 }
    if extra_day_offers(sample).any(offer => offer.label.has(',') and offer.date < last.date) {
      carried_into_gap += 1
    }
  }

  expect several >= 32
  expect carried_into_gap >= 7
}

test "if some day for a permit wasn't tried, the table says so" (seed: u64) {
  sample = each(Sample.short(seed), Sample.long(seed))
  lines = read_section(render(sample.shoot()), values_heading)
  for id, scene in sample.scenes {
    for day in sample.days.filter(day => not scene.is_permitted(day.date)) {
      was_tried = lines.any(line => line.starts_with("Permit for Scene {id} {dated(day.date)} "))
      expect was_tried or lines.has(nearest_days_note)
    }
  }
}

// This doesn't depend on how permits are grouped, or on which side of the shoot the day is.
test "a spare day that would rescue a rained-out scene never looks worthless" {
  (spare, permit) = each(
    ("2027-05-02", "2027-05-03"),
    ("2027-04-20", "2027-05-03..2027-05-09"),
    ("2027-05-04", "2027-05-03"),
    ("2027-05-04", "2027-05-06"),
    ("2027-05-04", "2027-05-03 2027-05-05..2027-05-06"),
    ("2027-05-07", "2027-05-06"),
    ("9999-12-31", "2027-05-01..2027-05-09"),
  )
  text = render(shoot_file.parse("""
    weather sun rain
    day 2027-05-03 rain 100%
    day 2027-05-06 rain 100%
    spare {spare} sun 100%
    scene Beach | sun | {permit}
    """))
  expect text.contains("{spare}    100%  100%  1\n")
}

test "an impossible shoot has no sheet, but shows what would rescue it" {
  text = report_on("scene Pier | sun | 2027-05-02")
  expect text.contains("Permit for Pier  Mon 2027-05-03  50.00%  50.00%  1/2\n")
  expect not text.contains("DECISION SHEET")
}

test "savings that look the same are ordered by their exact values" {
  text = report_on("""
    spare 2027-05-05 sun 1/1000 rain 999/1000
    spare 2027-05-06 sun 2/1000 rain 998/1000
    scene Beach | sun
    scene Sled | snow
    pickup 1
    """)
  expect read_section(text, values_heading)[1..3]
    == ["Extra day Thu 2027-05-06 0% 0% 0.00 0", "Extra day Wed 2027-05-05 0% 0% 0.00 0"]
}

test "a change that costs a tiny amount more shows -0.00" {
  text = render(shoot_file.parse("""
    weather sun rain
    day 2027-05-03 sun 100%
    day 2027-05-04 sun 99.9% rain 0.1%
    scene Stunt | sun
    scene Signpost | sun | 2027-05-01
    pickup 1 | Stunt
    pickup 0
    """))
  expect text.contains("Permit for Signpost  Mon 2027-05-03  99.90%  99.90%   -0.00  999/1000\n")
}

// The pickups

test "the pickups are just those of a crew that follows the printed sheet" (seed: u64) {
  sample = each(Sample.short(seed), Sample.long(seed)).with_costs(seed)
  text = render(shoot_file.parse(sample.file(seed)))
  var crew = Crew(sample, text)
  var finished = 0, unshot = List.filled(sample.scenes.size, 0), total: i128 = 0
  for left, rolls in crew.endings() {
    if left.is_empty() { finished = rolls }
    for scene in left {
      unshot[scene] += rolls
      total += i128(rolls) * sample.costs[scene]
    }
  }

  cost = Money(Integer.from_i128(total), Nat.from_u64(u64(sample.all_rolls(0))))
  var lines: List<Text> = [
    "Expected cost: {cost.rounded()} (exactly {cost.fraction()})",
    "Scene Cost Unshot Exactly",
  ]
  for id in sample.all_scenes().sorted_by(scene => (-unshot[scene], scene)) {
    chance = sample.chance_of_rolls(0, unshot[id])
    label = "{letter_of(id)} Scene {id}"
    lines.push("{label} {sample.costs[id]} {chance.percent()} {chance.fraction()}")
  }

  expect read_section(text, "PICKUPS") == lines
  expect sample.chance_of_rolls(0, finished) == sample.best_chance()
}

// The decision sheet

test "following the printed sheet is legal, and finishes with the best chance" (seed: u64) {
  sample = each(Sample.short(seed), Sample.long(seed))
  best = sample.best_chance()
  text = render(shoot_file.parse(sample.file(seed)))
  expect text.lines()[1] == "Chance of finishing: {best.percent()} (exactly {best.fraction()})"
  expect text.contains("IMPOSSIBLE") == best.is_zero()
  var crew = Crew(sample, text)
  rolls = if best.is_zero() { 0 } else { crew.finishing_rolls(0, sample.all_scenes()) }
  expect sample.chance_of_rolls(0, rolls) == best
  expect crew.unread.is_empty()  // The sheet has nothing that a crew couldn't reach.
}

test "many long generated shoots need a sheet of more than ten days" {
  sizes = List.filled_by(40, seed => sheet.pages(Plan(Sample.long(u64(seed)).shoot())).size)
  expect sizes.count(size => size > 10) >= 10
}

test "a year's wait for sun has a call for every morning" {
  days = List.filled_by(366, date => "day {calendar_date(date)} sun 1/100 rain 99/100\n")
  cells = read_sheet(render(shoot_file.parse("weather sun rain\n{days.join("")}scene Beach | sun")))
  for date in 0..days.size {
    expect cells.get("{calendar_date(date)} A sun") == "A"
    expect cells.get("{calendar_date(date)} A rain") == if date == 365 { "lost" } else { "wait" }
  }
}

test "with costs, the sheet has the search's calls and stars, and no other rows" (seed: u64) {
  sample = each(Sample.short(seed), Sample.long(seed)).with_costs(seed)
  printed = read_sheet(render(shoot_file.parse(sample.file(seed))))
  expect printed.into_list() == expected_sheet(sample).into_list()
}

test "many generated shoots have scenes to ignore, a row with none, or a + row" {
  sheets = List.filled_by(40, seed => expected_sheet(Sample.long(u64(seed)).with_costs(u64(seed))))
  for ending in [" ignore", " none chance", "+ chance"] {
    expect sheets.count(cells => cells.any((key, _) => key.ends_with(ending))) >= 10
  }
}

// On Tuesday, either row's call would harm the other crew: C gives up the last chance of finishing,
// and B adds 44,000 to the expected cost of a shoot that's already lost.
test "a crew that missed a scene doesn't share a row with one that can still finish" {
  text = render(shoot_file.parse("""
    weather sun rain
    day 2027-05-03 sun 50% rain 50%
    day 2027-05-04 sun 100%
    day 2027-05-05 sun 10% rain 90%
    scene Harbor chase | sun | 2027-05-03
    scene Signpost | sun | 2027-05-04
    scene Stunt | sun
    pickup 1000
    pickup 50000 | Stunt
    """))
  expect text.ends_with("""
    Mon 2027-05-03  chance  sun  rain
    ABC              5.00%  A    wait*

    Tue 2027-05-04  chance  sun
    BC              10.00%  B
    BC+                 0%  C*
    Ignore A: no permit left.
    {missed_warning}
    {plus_note}

    Wed 2027-05-05  chance  sun    rain
    C               10.00%  C      wait*
    none                0%  wait*  wait*
    Ignore AB: no permit left.
    {missed_warning}

    """)
}

fn every_mix(scene_count: Int) -> List<List<Int>> {
  var mixes: List<List<Int>> = [[]]
  for id in 0..scene_count { mixes.append(mixes.map(mix => mix + [id])) }
  mixes
}

// A crew that has departed from the sheet could have any scenes left, on any morning.
test "whatever a crew has left, the sheet never tells it a better chance than it has" (seed: u64) {
  sample = each(Sample.short(seed), Sample.long(seed))
  var search = CostSearch { sample: sample.with_costs(seed) }
  text = render(each(sample.shoot(), search.sample.shoot()))
  cells = read_sheet(text)
  for day, forecast in sample.days {
    date = calendar_date(forecast.date)
    ignored = ignored_scenes(cells, date)
    for left in every_mix(sample.scenes.size).filter(mix => not mix.is_empty()) {
      in_row = cells.get("{find_row(cells, date, left)} chance") else continue
      chance = sample.chance_of_rolls(day, search.prospect(day, left).rolls)
      if left.any(id => ignored.has(id)) {
        expect cells.has("{date} warning") and chance.is_zero()
      } else if in_row != chance.percent() {
        // The row is that of a crew with the same letters, which has missed a scene.
        expect in_row == "0%" and text.contains("its later rows may be wrong for you")
      }
    }
  }
}

// Names in every section

// Right-to-left letters and digits, then others that are wide, joined or have no direction.
const name_pieces: List<Text> = [
  "נמל",
  "شمس",
  "١٢",
  "ފެން",
  "\u{fb2a}",
  "\u{fefb}",
  "\u{10900}",
  "\u{1e900}",
  "INT.",
  "e\u{301}",
  "雨",
  "❤\u{fe0f}",
  "2",
  "-",
]

fn draw_name(edit rng: random.Rng, between_pieces: Str) -> Text {
  rng.sample(name_pieces, 1 + rng.below(3)).join(between_pieces)
}

// Gives the name a stand-in that's as wide, made of a Cyrillic letter that nothing else has.
fn stand_in(edit names: Map<Text, Text>, name: Str) -> Text {
  filler = Char.of(u32(0x410 + names.size)) else panic("a shoot has only a few names")
  plain = "{filler}".repeat(unicode.display_width(name))
  names[plain] = name
  plain
}

test "on a screen, names in any script move nothing else in the report" (seed: u64) {
  sample = each(Sample.short(seed), Sample.short(seed).with_costs(seed))
  var rng = random.new(seed), names = Map<Text, Text>()
  var named = sample.shoot(), plain = sample.shoot()
  for kind in 0..weather_names.size {
    named.weather_names[kind] = draw_name(edit rng, "")
    plain.weather_names[kind] = stand_in(edit names, named.weather_names[kind])
  }

  for id in 0..sample.scenes.size {
    named.scenes[id].name = draw_name(edit rng, " ")
    plain.scenes[id].name = stand_in(edit names, named.scenes[id].name)
  }

  var expected = render(plain)
  for filler, name in names { expected = expected.replace(filler, as_displayed(name)) }
  expect render(named).lines().map(as_displayed).join("\n") == expected.lines().join("\n")
}
