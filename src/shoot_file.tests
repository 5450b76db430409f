import ./testing/samples { Sample, may }

const valid = """
  # Days may come in any order.
  weather sun cloud rain

  day 2027-05-04  rain 2/3  sun 1/3
  day\t2027-05-03  sun 50%  cloud 37.5%  rain 12.5%
  spare 2027-05-05  cloud 100%
  scene Harbor  chase #2 | cloud sun | 2027-05-01..2027-05-03 2027-05-05
  scene Café | any
  """

test "every part of the format is read" {
  shoot = parse(each("", "\u{feff}") + valid.replace("\n", each("\n", "\r\n", "\r\r\n", "\n\u{c}")))
  expect shoot.weather_names == ["sun", "cloud", "rain"]
  expect shoot.days.map(day => "{day.date} {day.weights}")
    == ["2027-05-03 [4, 3, 1]", "2027-05-04 [1, 0, 2]"]
  expect shoot.spare_days.map(day => day.date) == [may(5)]
  permit: List<Span> = [Span { first: may(1), last: may(3) }, Span { first: may(5), last: may(5) }]
  expect shoot.scenes == [
    Scene { name: "Harbor chase #2", suits: [1, 0], permit },
    Scene { name: "Café", suits: [0, 1, 2], permit: none },
  ]
}

test "a generated shoot is read back, however it's ordered and spelled" (seed: u64, style: u64) {
  sample = each(Sample(seed), Sample(seed).with_costs(style))
  if sample.scenes.is_empty() {
    expect parse(sample.file(style)) fails Mistake { line_number: none, .. }
  } else {
    expect parse(sample.file(style)) == sample.shoot()
  }
}

fn complaint(text: Str) -> Text {
  _ = parse(text) catch e { return e.describe() }
  "accepted"
}

const bad_lines: List<(Text, Text)> = [
  ("shoot Pier", "expected weather, day, spare, scene or pickup, but found 'shoot'"),
  ("weather fog", "the kinds of weather are already listed"),
  ("day 2027-02-30 sun 100%", "expected a date such as 2027-05-03, but found '2027-02-30'"),
  ("day 2027-05-05 sun 100%", "'2027-05-05' is listed twice"),
  ("day 2027-05-04 sun 100%", "'2027-05-04' is listed twice"),
  ("spare 2027-05-05 sun 100%", "'2027-05-05' is listed twice"),
  ("spare 2027-05-03 sun 100%", "'2027-05-03' is listed twice"),
  ("day 2027-05-06 sun 50% sun 50%", "'sun' is listed twice"),
  ("day 2027-05-06 fog 100%", "'fog' isn't on the 'weather' line"),
  ("day 2027-05-06 sun 60% rain", "expected a chance after 'rain'"),
  ("day 2027-05-06 sun 60", "expected a chance such as 60% or 1/3, but found '60'"),
  ("day 2027-05-06 sun 60% rain 41%", "the chances add up to more than 100%"),
  ("day 2027-05-06 sun 2/3 rain 33%", "the chances fall short of 100% by 0.33%"),
  ("day 2027-05-06", "the chances fall short of 100% by 100%"),
  ("scene Pier", "expected 'scene NAME | WEATHER' or 'scene NAME | WEATHER | DATES'"),
  ("scene Pier | sun |", "expected 'scene NAME | WEATHER' or 'scene NAME | WEATHER | DATES'"),
  ("scene CAFÉ | sun", "'CAFÉ' is listed twice"),
  ("scene Pier | sun sun", "'sun' is listed twice"),
  ("scene Pier | sun | 2027-05-04..2027-05-03", "'2027-05-04..2027-05-03' ends before it starts"),
  ("scene Pier | sun | 2027-05-04..", "expected a date such as 2027-05-03, but found ''"),
  ("scene Pier\u{1b}[2J | sun", "there's a control character (U+001B) in this line"),
]

test "a mistake is reported with its line" {
  for (line, message) in bad_lines { expect complaint("{valid}\n{line}") == "line 9: {message}" }
}

test "a shoot needs weather, days and scenes" {
  expect complaint("weather") == "line 1: expected kinds of weather, such as: sun rain"
  expect complaint("weather sun sun") == "line 1: 'sun' is listed twice"
  expect complaint("weather any") == "line 1: 'any' can't be the name of a kind of weather"
  expect complaint("") == "no days are listed"
  expect complaint("weather sun\nday 2027-05-03 sun 100%") == "no scenes are listed"
}

test "'any' can't come before the weather is listed, when it would suit none" {
  expect complaint("scene Attic | any\n{valid}") == "line 1: the 'weather' line has to come first"
}

test "twenty scenes are accepted, and no more" {
  text = valid + List.filled_by(18, n => "\nscene {n} | sun").join("")
  expect complaint(text) == "accepted"
  expect complaint("{text}\nscene Last | sun") == "line 27: at most 20 scenes can be planned"
}

test "a damaged file is refused, or has its days in order" (position: u16, new_byte: u8?) {
  var input = copy valid.bytes
  index = Int(position) % input.size
  if new_byte is some(byte) { input[index] = byte } else { input.truncate(index) }
  shoot = parse(input.utf8_lossy()) catch _ { return }
  for day in 1..shoot.days.size { expect shoot.days[day - 1].date < shoot.days[day].date }
}

test "a comment after the weather isn't taken for more weather" {
  text = """
    weather sun rain  # from the almanac
    day 2027-05-03 rain 100%
    scene Picnic | sun  # rain
    """
  expect complaint(text) == "line 1: '#' can't be the name of a kind of weather"
}

test "a comment at the end of any line is refused" (seed: u64, position: u8) {
  sample = each(Sample(seed), Sample(seed).with_costs(seed))
  var lines = sample.file(seed).lines().map(line => "{line}")
  index = Int(position) % lines.size
  comment = "{each(" # ", "\t#", "#", " ## ")}{each("", "fog", "2027-05-03", "no snow 0%")}"
  lines[index] += comment
  expect complaint(lines.join("\n")).starts_with("line {index + 1}: ")
}

test "a stray carriage return doesn't hide a scene in a comment" {
  expect complaint("{valid}\n# Cover sets\rscene Attic | any")
    == "line 9: there's a line break in this line that isn't a plain newline"
}

// Unicode's other line breaks: CR, vertical tab, form feed, next line, and the two separators.
const other_breaks = ['\r', '\u{b}', '\u{c}', '\u{85}', '\u{2028}', '\u{2029}']

test "no kind of line break hides a line, or joins it to another" (seed: u64, position: u8) {
  var lines = Sample(seed).file(seed).lines().map(line => "{line}")
  index = Int(position) % lines.size
  above = each("# A comment", "#", "scene", "scene Pier | sun", "weather sun")
  lines[index] = "{above}{each(other_breaks)}{lines[index]}"
  expect complaint(lines.join("\n"))
    == "line {index + 1}: there's a line break in this line that isn't a plain newline"
}

test "a scene that's pasted in again with a no-break space is listed twice" {
  expect complaint("{valid}\nscene Harbor\u{a0}chase #2 | sun")
    == "line 9: 'Harbor chase #2' is listed twice"
}

fn chars_where(is_wanted: fn(Char) -> Bool) -> List<Char> {
  List
    .filled_by(0x10000, code => code)
    .filter_map(code => Char.of(u32(code)))
    .filter(char => is_wanted(char) and not char.is_unsafe_to_print())
}

test "every kind of space reads as a plain one, even on a blank line" {
  for space in chars_where(char => char.is_space()) {
    expect parse("{valid}\n ".replace(" ", "{space}")) == parse(valid)
  }
}

test "nothing invisible makes a repeated scene a new one" {
  spelling = each("_Harbor chase #2", "Har_bor chase #2", "Harbor _ chase #2", "Harbor chase #2 _")
  for invisible in chars_where(unicode.is_default_ignorable) {
    name = spelling.replace("_", "{invisible}")
    expect complaint("{valid}\nscene {name} | sun") == "line 9: '{name}' is listed twice"
  }
}

// Spaces and line breaks are left out, since those have rules of their own.
test "every control character is named, wherever it is in a line and whichever follows it" {
  line = each("_scene Pier | sun", "scene Café\t_ | sun\u{7f}", "day 2027-05-06 sun 100%_\u{1}")
  controls = List
    .filled_by(0x110000, code => code)
    .filter_map(code => Char.of(u32(code)))
    .filter(char => char.is_unsafe_to_print() and not char.is_space())
  for control in controls {
    message = complaint("{valid}\n{line.replace("_", "{control}")}")
    digits = message.strip_prefix("line 9: there's a control character (U+")
        ?.strip_suffix(") in this line")
      else ""
    expect digits.parse_digits(16) is some(code) and code == Int(control)
    expect digits == digits.upper_ascii()
    expect digits.size == 4 or (digits.size > 4 and not digits.starts_with("0"))
  }
}

test "a scene has the cost on its own pickup line, or else the one with no name" {
  expect parse("{valid}\npickup 7\npickup 0 | Café").costs == [7, 0]
  expect parse("{valid}\npickup 999999999|Harbor chase #2\npickup 0").costs == [999_999_999, 0]
  expect parse("{valid}\npickup 0000000000000000000000012").costs == [12, 12]
  expect not parse("{valid}\n# pickup 7").has_costs()
}

test "a pickup's name matches apart from case, extra space and invisible characters" {
  name = each("HARBOR CHASE #2", "harbor \t chase\u{a0}#2", "Har\u{ad}bor \u{200b} chase #2")
  text = "{valid}\npickup 1\npickup 5 | {name}"
  expect parse(text).costs == [5, 1]
  expect complaint("{text}\npickup 5 | Harbor chase #2")
    == "line 11: 'Harbor chase #2' already has a pickup line"
}

test "a missing space makes a different name, and so does one language's own capital" {
  (name, other) = each(("1 2", "12"), ("INT. KITCHEN", "INT.KITCHEN"), ("Kapı", "KAPI"))
  text = "{valid}\nscene {name} | any\npickup 5 | {other}\npickup 1"
  expect complaint(text) == "line 10: no scene is called '{other}'"
  expect parse("{text}\nscene {other} | any").costs == [1, 1, 1, 5]
}

test "a pickup line in any other form is refused" {
  rest = each("", "|", "5 |", "| Café", "5 | Café |", "5 || Café", "5 | Café | sun")
  expect complaint("{valid}\npickup {rest}")
    == "line 9: expected 'pickup COST' or 'pickup COST | NAME'"
}

test "a cost is plain digits, up to 999999999" {
  cost = each(
    "1000000000",
    "18446744073709551617",
    "-0",
    "+5",
    "1.5",
    "1,000",
    "1_000",
    "1e3",
    "$5",
    "５",
    "5 Café",
  )
  expect complaint("{valid}\npickup {cost}{each("", " | Café")}")
    == "line 9: expected a cost from 0 to 999999999 in plain digits, but found '{cost}'"
}

test "pickup lines have to give each scene one cost" {
  expect complaint("pickup 5\n{valid}") == "line 1: the 'weather' line has to come first"
  expect complaint("{valid}\npickup 5 | Cafe\nscene Pier | sun")
    == "line 9: no scene is called 'Cafe'"
  expect complaint("{valid}\npickup 5 | \u{200b}") == "line 9: no scene is called '\u{200b}'"
  expect complaint("{valid}\npickup 0\npickup 0")
    == "line 10: there's already a pickup line with no name"
  expect complaint("{valid}\nscene Attic | any\npickup 5 | Harbor chase #2")
    == "'Café' has no pickup cost"
}
