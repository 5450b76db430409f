// Generated shoots, and a slow model of them that calls none of the program's logic.
import big { Integer, Nat }
import random
import time { Date }
import ../chance { Chance }
import ../money { Money }
import ../shoot { Cost, Day, Scene, Shoot, Span, Weather }

pub const weather_names: List<Text> = ["sun", "cloud", "rain"]

// A day's weather is the roll of a die, which has this many faces for each kind. Dates are numbered
// as in `calendar_date`.
pub data SampleDay { date: Int, faces: List<Int> }
pub data SampleScene { suits: List<Weather>, permit: List<(Int, Int)>? }

pub data Sample {
  days: List<SampleDay>,
  spare_days: List<SampleDay> = [],
  scenes: List<SampleScene>,
  costs: List<Cost> = [],
}

pub fn may(day: Int) -> Date { Date.of(2027, 5, day) else panic("May has that day") }

// Even a short sample runs into a new month and a new year.
const date_zero = Date { year: 2027, month: 12, day: 28 }

pub fn calendar_date(number: Int) -> Date {
  date_zero.plus_days(number) else panic("a sample lasts a few weeks")
}

pub fn date_number(date: Date) -> Int { date.day_number() - date_zero.day_number() }

// A date as the report prints it. The list starts on Tuesday because `date_zero` is one.
pub fn dated(number: Int) -> Text {
  weekdays = ["Tue", "Wed", "Thu", "Fri", "Sat", "Sun", "Mon"]
  "{weekdays[number % 7]} {calendar_date(number)}"
}

// Draws up to four scenes and five days. There may be no scenes, which the command refuses.
pub fn Sample.new(seed: u64) -> Sample { draw_short_sample(seed, 0) }

// The same with at least one scene, for tests that need a report.
pub fn Sample.short(seed: u64) -> Sample { draw_short_sample(seed, 1) }

fn draw_short_sample(seed: u64, fewest_scenes: Int) -> Sample {
  var rng = random.new(seed)
  scene_count = fewest_scenes + rng.below(5 - fewest_scenes)
  day_count = min(scene_count + rng.below(4), 5)
  draw_sample(edit rng, scene_count, day_count)
}

// Draws one to six scenes, and 8 to 17 days. With more, the rolls wouldn't fit in an Int.
pub fn Sample.long(seed: u64) -> Sample {
  var rng = random.new(seed)
  scene_count = 1 + rng.below(6)
  day_count = 8 + rng.below(10)
  draw_sample(edit rng, scene_count, day_count)
}

// Gives each scene a pickup cost. Some costs are equal, some are zero and some are the largest.
pub fn Sample.with_costs(self, seed: u64) -> Sample {
  var rng = random.new(~seed)
  amounts: List<Cost> = [0, 1, 500, 500, 1001, 9000, 999_999_999]
  Sample { ..self, costs: @scenes.map(_ => amounts[rng.below(amounts.size)]) }
}

// Dates have gaps, and some weather has no chance. Spare days come before the shoot, in its gaps
// and after it.
fn draw_sample(edit rng: random.Rng, scene_count: Int, day_count: Int) -> Sample {
  var sample = Sample { days: [], scenes: [] }, date = 1
  for _ in 0..day_count {
    date += if rng.below(4) == 0 { 2 } else { 1 }
    sample.days.push(draw_day(edit rng, date))
  }

  for _ in 0..scene_count { sample.scenes.push(draw_scene(edit rng, date)) }
  for spare in 1..=date + 2 {
    if sample.days.all(day => day.date != spare) and rng.below(3) == 0 {
      sample.spare_days.push(draw_day(edit rng, spare))
    }
  }

  sample
}

fn draw_day(edit rng: random.Rng, date: Int) -> SampleDay {
  sides = 6 + 2 * rng.below(3)
  sun = rng.below(sides + 1)
  cloud = rng.below(sides + 1 - sun)
  SampleDay { date, faces: [sun, cloud, sides - sun - cloud] }
}

fn draw_scene(edit rng: random.Rng, last_date: Int) -> SampleScene {
  var spans = List<(Int, Int)>()
  for _ in 0..rng.below(3) {
    first = 1 + rng.below(last_date)
    spans.push((first, first + rng.below(4)))
  }

  needs: List<List<Weather>> = [[0], [0], [0, 1], [0, 1], [1, 2], [2], [0, 1, 2], [0, 1, 2]]
  permit = if spans.is_empty() { none } else { some(spans) }
  SampleScene { suits: needs[rng.below(needs.size)], permit }
}

// The shoot that the sample's file describes, made without the parser.
pub fn Sample.shoot(self) -> Shoot {
  var scenes = List<Scene>()
  for id, scene in @scenes {
    permit = scene.permit.map(spans => spans.map(((first, last)) => Span {
      first: calendar_date(first),
      last: calendar_date(last),
    }))

    scenes.push(Scene { name: "Scene {id}", suits: scene.suits, permit })
  }

  Shoot {
    weather_names,
    days: @days.map(to_day),
    spare_days: @spare_days.map(to_day),
    scenes,
    costs: if @costs.is_empty() { none } else { some(@costs) },
  }
}

fn to_day(day: SampleDay) -> Day {
  common = day.faces[0].gcd(day.faces[1]).gcd(day.faces[2])
  weights = day.faces.map(faces => Nat.from_u64(u64(faces / common)))
  Day { date: calendar_date(day.date), weights }
}

// Writes the sample as a file. The seed picks the order of the days, how chances are spelled, and
// where the pickup lines go.
pub fn Sample.file(self, seed: u64) -> Text {
  var rng = random.new(seed), lines = List<Text>()
  for day in @days { lines.push("day {day_text(edit rng, day)}") }
  for day in @spare_days { lines.push("spare {day_text(edit rng, day)}") }
  rng.shuffle(edit lines)
  for id, scene in @scenes {
    var line = "scene Scene {id} | {scene.weather_text()}"
    if scene.permit_text() is some(dates) { line += " | {dates}" }
    lines.push(line)
  }

  for line in pickup_lines(edit rng, @costs) { lines.insert(rng.below(lines.size + 1), line) }
  "weather {weather_names.join(" ")}\n{lines.join("\n")}"
}

fn pickup_lines(edit rng: random.Rng, costs: [Cost]) -> List<Text> {
  var lines = List<Text>()
  default_cost = costs.get(rng.below(costs.size + 1))
  if default_cost is some(cost) { lines.push("pickup {cost}") }
  for id, cost in costs {
    if cost != default_cost or rng.below(3) == 0 { lines.push("pickup {cost} | scene {id}") }
  }

  lines
}

fn day_text(edit rng: random.Rng, day: SampleDay) -> Text {
  var chances = List<Text>()
  sides = day.faces.sum()
  for weather, faces in day.faces {
    if faces == 0 and rng.below(2) == 0 { continue }
    var spellings: List<Text> = ["{faces}/{sides}"]
    tenths = 1000 * faces / sides
    if 1000 * faces % sides == 0 { spellings.push("{tenths / 10}.{tenths % 10}%") }
    if 100 * faces % sides == 0 { spellings.push("{tenths / 10}%") }
    chances.push("{weather_names[weather]} {spellings[rng.below(spellings.size)]}")
  }

  rng.shuffle(edit chances)
  "{calendar_date(day.date)} {chances.join(" ")}"
}

pub fn SampleScene.weather_text(self) -> Text {
  if @suits == [0, 1, 2] { "any" } else { @suits.map(weather => weather_names[weather]).join(" ") }
}

pub fn SampleScene.permit_text(self) -> Text? {
  @permit.map(spans => spans.map(((first, last)) => range_text(first, last)).join(" "))
}

fn range_text(first: Int, last: Int) -> Text {
  if first == last { return "{calendar_date(first)}" }
  "{calendar_date(first)}..{calendar_date(last)}"
}

pub fn SampleScene.is_permitted(self, date: Int) -> Bool {
  spans = @permit else return true
  spans.any(((first, last)) => first <= date <= last)
}

pub fn Sample.permit_also(edit self, scene: Int, date: Int) {
  edit spans = @scenes[scene].permit else panic("the scene has a permit")
  spans.push((date, date))
}

pub fn Sample.all_scenes(self) -> List<Int> { List.filled_by(@scenes.size, id => id) }

pub fn Sample.allows(self, scene: Int, day: Int, weather: Weather) -> Bool {
  @scenes[scene].suits.has(weather) and @scenes[scene].is_permitted(@days[day].date)
}

pub fn Sample.has_run_out(self, scene: Int, date: Int) -> Bool {
  @days.all(day => day.date < date or not @scenes[scene].is_permitted(day.date))
}

// The rolls that finish, by the day and the scenes that have been shot.
type Solved = Map<(Int, List<Int>), Int>

// Tries every choice in every run of weather, and counts the rolls of the dice that finish.
fn Sample.best_rolls(self, day: Int, shot: List<Int>, edit solved: Solved) -> Int {
  if day == @days.size {
    return if shot.size == @scenes.size { 1 } else { 0 }
  }

  if solved.get((day, shot)) is some(rolls) { return rolls }
  var total = 0
  for weather, faces in @days[day].faces {
    var best = @best_rolls(day + 1, shot, edit solved)
    for scene in 0..@scenes.size {
      if not shot.has(scene) and @allows(scene, day, weather) {
        best = max(best, @best_rolls(day + 1, (shot + [scene]).sorted(), edit solved))
      }
    }

    total += faces * best
  }

  solved[(day, shot)] = total
  total
}

// How many ways the dice can fall, from this day to the last.
pub fn Sample.all_rolls(self, day: Int) -> Int {
  if day == @days.size { 1 } else { @days[day].faces.sum() * @all_rolls(day + 1) }
}

pub fn Sample.chance_of_rolls(self, day: Int, rolls: Int) -> Chance {
  Chance(Nat.from_u64(u64(rolls)), Nat.from_u64(u64(@all_rolls(day))))
}

pub fn Sample.best_chance(self) -> Chance {
  var solved: Solved = Map()
  @chance_of_rolls(0, @best_rolls(0, [], edit solved))
}

// The rolls of the dice that finish, and the cost of pickups added up over all rolls.
pub data Prospect { rolls: Int = 0, cost: i128 = 0 }

// An exhaustive search of a sample that has costs. It remembers each day and list of scenes left.
pub data CostSearch { sample: Sample, solved: Map<(Int, List<Int>), Prospect> = Map() }

pub fn CostSearch.prospect(edit self, day: Int, left: List<Int>) -> Prospect {
  if day == @sample.days.size {
    cost = left.sum(scene => @sample.costs[scene])
    return Prospect { rolls: if left.is_empty() { 1 } else { 0 }, cost }
  }

  if @solved.get((day, left)) is some(known) { return known }
  var total = Prospect {}
  for weather, faces in copy @sample.days[day].faces {
    (_, later) = @choose(day, weather, left)
    total.rolls += faces * later.rolls
    total.cost += faces * later.cost
  }

  @solved[(day, left)] = total
  total
}

// Lists the choices in the order for breaking ties, and takes the first that has the most rolls and
// then the least cost.
pub fn CostSearch.choose(
  edit self,
  day: Int,
  weather: Weather,
  left: List<Int>,
) -> (Int?, Prospect) {
  allowed = left.filter(scene => @sample.allows(scene, day, weather))
  var choices = List<(Int?, Prospect)>()
  for scene in allowed.sorted_by(id => (@sample.scenes[id].suits.size, id)) {
    choices.push((scene, @prospect(day + 1, left.filter(other => other != scene))))
  }

  choices.push((none, @prospect(day + 1, left)))
  choices.sort_with(((_, a), (_, b)) => (-a.rolls, a.cost) < (-b.rolls, b.cost))
  choices[0]
}

pub fn Sample.expected_cost(self) -> Money {
  var search = CostSearch { sample: self }
  total = search.prospect(0, @all_scenes()).cost
  Money(Integer.from_i128(total), Nat.from_u64(u64(@all_rolls(0))))
}
