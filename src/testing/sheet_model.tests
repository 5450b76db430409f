// A slow model of the sheet for a shoot that has costs. Its cells have the keys of `read_sheet`.
import ./samples { CostSearch, Sample, calendar_date, weather_names }
import ./wording { letter_of, missed_warning, plus_note, spell }

// The cells for a sample that has costs, in order, on each morning that the search's choices can
// lead to.
pub fn expected_sheet(sample: Sample) -> Map<Text, Text> {
  var search = CostSearch { sample }, cells = Map<Text, Text>()
  var mornings: List<List<Int>> = [sample.all_scenes()]
  for day, forecast in sample.days {
    date = calendar_date(forecast.date)
    today = replace(edit mornings, []).filter(left => not left.is_empty())
    labeled = today.map(left => (expected_label(edit search, day, left, today), left))

    // As text, + sorts before the capitals, and "none" after them.
    for (label, left) in labeled.sorted() {
      chance = sample.chance_of_rolls(day, search.prospect(day, left).rolls)
      fill_cell(edit cells, "{date} {label} chance", chance.percent())
      for weather, faces in forecast.faces {
        if faces == 0 { continue }
        (choice, later) = search.choose(day, weather, left)
        call = if choice is some(id) { letter_of(id) } else { "wait" }
        star = if later.rolls == 0 { "*" } else { "" }
        fill_cell(edit cells, "{date} {label} {weather_names[weather]}", "{call}{star}")
        mornings.push_unique(left.filter(id => id != choice))
      }
    }

    missed = today.flat_map(left => left.filter(id => sample.has_run_out(id, forecast.date)))
    if not missed.is_empty() {
      cells["{date} ignore"] = spell(Set.of(missed).keys().sorted())
      cells["{date} warning"] = missed_warning
    }

    if labeled.any(((label, _)) => label.has('+')) { cells["{date} note"] = plus_note }
  }

  cells
}

// The label for these scenes, on a page that covers these mornings. It gets a + only if another
// crew has missed nothing, shows the same letters and has a different chance.
fn expected_label(
  edit search: CostSearch,
  day: Int,
  left: List<Int>,
  mornings: [List<Int>],
) -> Text {
  shown = left.filter(id => not search.sample.has_run_out(id, search.sample.days[day].date))
  if shown.is_empty() { return "none" }
  clashes =
    mornings.has(shown) and search.prospect(day, shown).rolls != search.prospect(day, left).rolls
  if clashes { "{spell(shown)}+" } else { spell(shown) }
}

// Mornings that share a row have to agree on each of its cells.
fn fill_cell(edit cells: Map<Text, Text>, key: Str, cell: Str) {
  expect cells.get_or_insert(key, cell) == cell
}
