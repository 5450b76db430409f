// A crew that has only the printed sheet, and follows it through every run of weather.
import ./reader { find_row, read_sheet }
import ./samples { Sample, calendar_date, weather_names }
import ./wording { letter_of }

pub type Crew {
  sample: Sample,
  cells: Map<Text, Text>,
  pub readonly unread: Set<Text>,  // The keys of the cells that haven't been looked up.
  rolls_by_morning: Map<(Int, List<Int>), Int> = Map(),
}

pub fn Crew.new(sample: Sample, report: Str) -> Crew {
  cells = read_sheet(report)
  Crew { sample, unread: Set.of(cells.keys()), cells }
}

fn Crew.look_up(edit self, day: Int, left: [Int], heading: Str) -> Text {
  key = "{find_row(@cells, calendar_date(@sample.days[day].date), left)} {heading}"
  _ = @unread.swap_remove(key)
  @cells.get(key) else panic("the sheet has no cell for {key}")
}

// Makes the morning's call, checking that it's legal and that it only waits if it has to. Returns
// the scenes that are then left, or none if the shoot is lost.
fn Crew.make_call(edit self, day: Int, weather: Int, left: List<Int>) -> List<Int>? {
  if left.is_empty() { return left }
  cell = @look_up(day, left, weather_names[weather])
  has_costs = not @sample.costs.is_empty()
  if cell == "lost" and not has_costs { return none }
  call: Str = if has_costs { cell.trim_suffix("*") } else { cell }
  allowed = left.filter(scene => @sample.allows(scene, day, weather))
  expect if allowed.is_empty() { call == "wait" } else { allowed.any(id => letter_of(id) == call) }
  left.filter(id => letter_of(id) != call)
}

// Returns how many rolls of the dice finish from this morning. It also checks the chance that's
// printed for this morning, and for each that follows from it.
pub fn Crew.finishing_rolls(edit self, day: Int, left: List<Int>) -> Int {
  if left.is_empty() { return @sample.all_rolls(day) }
  if @rolls_by_morning.get((day, left)) is some(known) { return known }
  var rolls = 0
  for weather, faces in copy @sample.days[day].faces {
    if faces == 0 { continue }
    next = @make_call(day, weather, left) else continue
    rolls += faces * @finishing_rolls(day + 1, next)
  }

  printed_chance = @look_up(day, left, "chance")
  expect printed_chance == @sample.chance_of_rolls(day, rolls).percent()
  @rolls_by_morning[(day, left)] = rolls
  rolls
}

// Returns how many rolls of the dice end with each list of scenes unshot. The shoot needs costs.
pub fn Crew.endings(edit self) -> Map<List<Int>, Int> {
  var rolls_by_left = Map.of_pairs([(@sample.all_scenes(), 1)])
  for day, forecast in copy @sample.days {
    for left, rolls in replace(edit rolls_by_left, Map()) {
      for weather, faces in forecast.faces {
        if faces == 0 { continue }
        next = @make_call(day, weather, left) else panic("with costs, no call is lost")
        rolls_by_left.get_or_insert(next, 0) += rolls * faces
      }
    }
  }

  rolls_by_left
}
