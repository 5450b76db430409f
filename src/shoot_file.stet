// Reads the file that describes a shoot. README.md gives its format.
import big { Nat }
import time { Date }
import unicode
import ./chance { Chance, is_written_ratio, to_weights, total_of }
import ./scene_set { max_scenes }
import ./shoot { Cost, Costs, Day, Scene, Shoot, Span, Weather, has_date, max_cost }

// A mistake has no line number if it's about the whole file.
pub data Mistake { line_number: Int? = none, message: Text }

pub fn Mistake.describe(self) -> Text {
  if @line_number is some(number) { "line {number}: {@message}" } else { @message }
}

// A pickup line. One with no name gives the cost of every scene that has no line of its own.
data Pickup { line_number: Int, cost: Cost, name: Text? }

// What the lines so far have said. A pickup line may come before its scene, so the shoot only gets
// its costs at the end.
data Description { shoot: Shoot, pickups: List<Pickup> = [] }

// The word that a line starts with.
type Keyword = weather | day | spare | scene | pickup

pub fn parse(text: Str) -> Shoot {
  // **Date order.** However the file lists its days, they come out in order, with none twice.
  claim if succeeds { result.has_valid_calendar() }

  var description = Description { shoot: Shoot { weather_names: [], days: [], scenes: [] } }
  for index, line in text.trim_prefix("\u{feff}").lines() {
    invariant has_distinct_dates(description.shoot)

    line_number = index + 1
    description.add_line(line_number, line) catch e { fail Mistake { ..e, line_number } }
  }

  description.into_shoot()
}

spec fn has_distinct_dates(shoot: Shoot) -> Bool {
  shoot.days.all_distinct(day => day.date)
    and shoot.spare_days.all_distinct(spare => spare.date)
    and every spare in shoot.spare_days { not has_date(shoot.days, spare.date) }
}

fn Description.add_line(edit self, line_number: Int, raw_line: Str) {
  claim if has_distinct_dates(old @shoot) { has_distinct_dates(@shoot) }

  line = clean_line(raw_line) else return
  (keyword, rest) = cut_keyword(line)
  @check_next(keyword)
  match keyword {
    :weather => @shoot.weather_names = parse_weather_names(rest)
    :day => @shoot.days.push(parse_day(@shoot, rest))
    :spare => @shoot.spare_days.push(parse_day(@shoot, rest))
    :scene => @shoot.scenes.push(parse_scene(@shoot, rest))
    :pickup => @pickups.push(parse_pickup(line_number, rest))
  }
}

// Fails if this kind of line can't follow the lines so far.
fn Description.check_next(self, keyword: Keyword) {
  has_weather = not @shoot.weather_names.is_empty()
  if keyword == :weather and has_weather {
    fail Mistake { message: "the kinds of weather are already listed" }
  }

  if keyword != :weather and not has_weather {
    fail Mistake { message: "the 'weather' line has to come first" }
  }

  if keyword == :scene and @shoot.scenes.size == max_scenes {
    fail Mistake { message: "at most {max_scenes} scenes can be planned" }
  }
}

fn Description.into_shoot(take self) -> Shoot {
  var shoot = take @shoot
  if not @pickups.is_empty() { shoot.costs = scene_costs(shoot.scenes, @pickups) }
  if shoot.days.is_empty() { fail Mistake { message: "no days are listed" } }
  if shoot.scenes.is_empty() { fail Mistake { message: "no scenes are listed" } }
  shoot.days.sort_by(day => day.date)
  shoot.spare_days.sort_by(day => day.date)
  shoot
}

// Returns the line with one plain space between its words, or none if it's blank or a comment.
fn clean_line(raw_line: Str) -> Text? {
  // An editor may show this as two lines, so it's refused even in a comment.
  if unicode.trim(raw_line).char_list().any(is_line_break) {
    fail Mistake { message: "there's a line break in this line that isn't a plain newline" }
  }

  line = unicode.words(raw_line).join(" ")
  if line.is_empty() or line.starts_with("#") { return none }
  refuse_control_chars(line)
  line
}

fn refuse_control_chars(line: Str) {
  if line.char_list().first_where(char => char.is_unsafe_to_print()) is some(control) {
    code_point = "U+{Int(control).hex(4).upper_ascii()}"
    fail Mistake { message: "there's a control character ({code_point}) in this line" }
  }
}

fn is_line_break(char: Char) -> Bool {
  char is '\r' | '\u{b}' | '\u{c}' | '\u{85}' | '\u{2028}' | '\u{2029}'
}

fn cut_keyword(line: Str) -> (Keyword, Str) {
  (word, rest) = line.cut(' ')
  keyword = Keyword.from_name(word) else fail Mistake {
    message: "expected weather, day, spare, scene or pickup, but found '{word}'",
  }

  (keyword, rest else "")
}

fn parse_weather_names(text: Str) -> List<Text> {
  var names = List<Text>()
  for name in text.words() {
    if name == "any" or name.has('|') or name.has(',') or name.has('#') {
      fail Mistake { message: "'{name}' can't be the name of a kind of weather" }
    }

    if names.has(name) { fail listed_twice(name) }
    names.push(name)
  }

  if names.is_empty() {
    fail Mistake { message: "expected kinds of weather, such as: sun rain" }
  }

  names
}

// Reads "2027-05-03 sun 60% rain 40%".
fn parse_day(shoot: Shoot, text: Str) -> Day {
  claim if succeeds {
    not has_date(shoot.days, result.date) and not has_date(shoot.spare_days, result.date)
  }

  // **The day as written.** Its date and its chances are exactly those on the line.
  claim if succeeds {
    (first_word, rest) = text.cut(' ')
    first_word == time.date_text(result.date)
      and is_forecast(shoot.weather_names, (rest else []).word_list(), result.weights)
  }

  (date_text, forecast) = text.cut(' ')
  date = parse_date(date_text)
  if shoot.days.any(day => day.date == date) or shoot.spare_days.any(day => day.date == date) {
    fail listed_twice(date_text)
  }

  Day { date, weights: parse_forecast(shoot, forecast else "") }
}

// The words are pairs of a kind of weather and its chance. Each pair's chance is that weather's
// share of the weights, and weather that no pair names has no weight.
spec fn is_forecast(names: [Text], words: [List<u8>], weights: [Nat]) -> Bool {
  weights.size == names.size
    and words.size % 2 == 0
    and every pair in 0..words.size / 2 {
      any kind, name in names {
        name.bytes == words[2 * pair]
          and is_written_ratio(words[2 * pair + 1], weights[kind].value(), total_of(weights))
      }
    }
    and every kind, name in names {
      weights[kind].value() == 0 or any pair in 0..words.size / 2 { name.bytes == words[2 * pair] }
    }
}

fn parse_forecast(shoot: Shoot, text: Str) -> List<Nat> {
  claim if succeeds { is_forecast(shoot.weather_names, text.word_list(), result) }

  var chances = List<Chance?>.filled(shoot.weather_names.size, none), unassigned = Chance.certain()
  words = text.words().list()
  spec names = shoot.weather_names
  spec spelled = text.word_list()
  for pair in 0..words.size.ceil_div(2) {
    invariant chances.size == names.size and 2 * pair <= words.size
    invariant every earlier in 0..pair {
      any kind, known in names {
        known.bytes == spelled[2 * earlier]
          and chances[kind] is some(given)
          and given.is_written_as(spelled[2 * earlier + 1])
      }
    }

    invariant every kind, known in names {
      chances[kind] is none or any earlier in 0..pair { known.bytes == spelled[2 * earlier] }
    }

    name = words[2 * pair]
    weather = parse_weather(shoot, name)
    written = words.get(2 * pair + 1)
      else fail Mistake { message: "expected a chance after '{name}'" }
    if chances[weather] is not none { fail listed_twice(name) }
    parsed = Chance.parse(written)
      else fail Mistake { message: "expected a chance such as 60% or 1/3, but found '{written}'" }
    unassigned = unassigned.minus(parsed)
      else fail Mistake { message: "the chances add up to more than 100%" }
    chances[weather] = parsed
  }

  to_weights(chances.map(given => given else Chance.zero()))
    else fail Mistake { message: "the chances fall short of 100% by {unassigned.percent()}" }
}

// Reads "Harbor chase | sun cloud | 2027-05-03..2027-05-07", whose last part is optional.
fn parse_scene(shoot: Shoot, text: Str) -> Scene {
  parts = split_parts(text, 2) else fail Mistake {
    message: "expected 'scene NAME | WEATHER' or 'scene NAME | WEATHER | DATES'",
  }

  name = parts[0]
  if find_scene(shoot.scenes, name) is not none { fail listed_twice(name) }

  suits = parse_suits(shoot, parts[1])
  permit = parts.get(2).map(dates => dates.words().map(word => parse_span(word)))
  Scene { name, suits, permit }
}

// Splits at each `|`, into the required parts and perhaps one more. Returns none for any other
// number of parts, or if one is empty.
fn split_parts(text: Str, required: Int) -> List<Str>? {
  parts = text.split('|').map(part => part.trim())
  if required <= parts.size <= required + 1 and not parts.any(part => part.is_empty()) {
    parts
  } else {
    none
  }
}

fn find_scene(scenes: [Scene], name: Str) -> Int? {
  key = name_key(name)
  scenes.find_where(scene => name_key(scene.name) == key)
}

// Names are the same if they differ only in case, in the amount of space between words or in
// characters that can't be seen.
fn name_key(name: Str) -> Text {
  var visible = ""
  for char in name.chars {
    if not unicode.is_default_ignorable(char) { visible.push_char(char) }
  }

  unicode.name_key(unicode.words(visible).join(" "))
}

// Reads "10000 | Harbor chase", whose last part is optional.
fn parse_pickup(line_number: Int, text: Str) -> Pickup {
  parts = split_parts(text, 1)
    else fail Mistake { message: "expected 'pickup COST' or 'pickup COST | NAME'" }
  cost = parse_cost(parts[0]) else fail Mistake {
    message: "expected a cost from 0 to {max_cost} in plain digits, but found '{parts[0]}'",
  }

  Pickup { line_number, cost, name: parts.get(1) }
}

fn parse_cost(text: Str) -> Cost? { Cost.of(try text.parse_digits(10)) }

fn scene_costs(scenes: [Scene], pickups: [Pickup]) -> Costs {
  var own_costs = List<Cost?>.filled(scenes.size, none), default_cost: Cost? = none
  for pickup in pickups {
    line_number = pickup.line_number
    if pickup.name is some(name) {
      id = find_scene(scenes, name)
        else fail Mistake { line_number, message: "no scene is called '{name}'" }
      if own_costs[id] is not none {
        fail Mistake { line_number, message: "'{name}' already has a pickup line" }
      }

      own_costs[id] = pickup.cost
    } else if default_cost is none {
      default_cost = pickup.cost
    } else {
      fail Mistake { line_number, message: "there's already a pickup line with no name" }
    }
  }

  var costs = List<Cost>()
  for id, scene in scenes {
    cost = own_costs[id] else default_cost
    costs.push(cost else fail Mistake { message: "'{scene.name}' has no pickup cost" })
  }

  costs
}

fn parse_suits(shoot: Shoot, text: Str) -> List<Weather> {
  if text == "any" {
    return List<Weather>.filled_by(shoot.weather_names.size, weather => weather)
  }

  var suits = List<Weather>()
  for name in text.words() {
    weather = parse_weather(shoot, name)
    if suits.has(weather) { fail listed_twice(name) }
    suits.push(weather)
  }

  suits
}

fn parse_weather(shoot: Shoot, name: Str) -> Weather {
  shoot.weather_names.find_where(known => known == name)
    else fail Mistake { message: "'{name}' isn't on the 'weather' line" }
}

fn parse_span(text: Str) -> Span {
  (first, last) = text.cut_text("..")
  span = Span { first: parse_date(first), last: parse_date(last else first) }
  if span.last < span.first { fail Mistake { message: "'{text}' ends before it starts" } }
  span
}

fn parse_date(text: Str) -> Date {
  Date.parse(text)
    else fail Mistake { message: "expected a date such as 2027-05-03, but found '{text}'" }
}

fn listed_twice(item: Str) -> Mistake { Mistake { message: "'{item}' is listed twice" } }
