// The words and tables that the command prints.
import time { Date }
import unicode
import zone
import ./extensions { Extension, Valuation }
import ./layout
import ./money { Money }
import ./pickups { Risk }
import ./plan { Draft, Plan }
import ./scene_set { SceneId }
import ./sheet { Call, Page }
import ./shoot { Day, Scene, Shoot, Span, Weather }
import ./short_sheet { Label }

// Everything above the table of values. It needs no more planning, so it can be printed at once.
pub fn first_part(draft: Draft) -> Text {
  require not draft.shoot.days.is_empty()

  var sections: List<Text> = [summary(draft)]
  if draft.chance().is_zero() { sections.push(obstacles(draft.shoot)) }
  sections.push(scene_key(draft.shoot))
  "{sections.join("\n")}\n"
}

// The table of values, which plans the shoot again for each line, then any pickups and the sheet.
pub fn second_part(plan: Plan) -> Text {
  var sections: List<Text> = [value_section(plan)]

  // A crew with no chance of finishing only needs a sheet if it has costs to save.
  if not plan.chance().is_zero() or plan.shoot.has_costs() {
    pages = sheet.pages(plan)
    if plan.expected_cost() is some(cost) {
      sections.push(pickup_table(plan.shoot, cost, pickups.risks(plan.shoot, pages)))
    }

    sections.push(decision_sheet(plan.shoot, pages))
  }

  sections.join("\n")
}

fn summary(draft: Draft) -> Text {
  days = draft.shoot.days
  scenes = draft.shoot.scenes.size.with_noun("scene", "scenes")
  dates = "{long_date(days[0].date)} to {long_date(days[days.size - 1].date)}"
  chance = draft.chance()
  """
    {scenes} in {days.size.with_noun("day", "days")}, {dates}
    Chance of finishing: {chance.percent()} (exactly {chance.fraction()})

    """
}

// Says why a shoot whose chance is zero can't be finished.
fn obstacles(shoot: Shoot) -> Text {
  var reasons = ""
  if shoot.scenes.size > shoot.days.size { reasons += "There are more scenes than days.\n" }
  for scene in shoot.scenes {
    name = layout.name(scene.name)
    if not shoot.days.any(day => scene.is_permitted(day.date)) {
      reasons += "The permit for {name} covers no shooting day.\n"
    } else if not shoot.days.any(day => might_be_shot(scene, day)) {
      reasons += "The weather for {name} has no chance on any day that it may be shot.\n"
    }
  }

  if reasons.is_empty() { reasons = "Too many scenes depend on the same days.\n" }
  "THIS SHOOT IS IMPOSSIBLE\n{reasons}"
}

fn might_be_shot(scene: Scene, day: Day) -> Bool {
  day.possible_weather().any(weather => scene.allows(day.date, weather))
}

fn scene_key(shoot: Shoot) -> Text {
  var rows: List<List<Text>> = [["", "Scene", "Weather", "Permit"]]
  for id, scene in shoot.scenes {
    weather: Text = if scene.suits.size == shoot.weather_names.size {
      "any"
    } else {
      weather_labels(shoot, scene.suits).join(" ")
    }

    permit = scene.permit.map(spans => spans.map(span_text).join(" ")) else "not needed"
    rows.push([letter(id), layout.name(scene.name), weather, permit])
  }

  "SCENES\n{layout.format_table(rows, [])}"
}

fn value_section(plan: Plan) -> Text {
  valuations = extensions.value_all(plan)
  "VALUE OF AN EXTRA DAY OR A LONGER PERMIT\n"
    + value_table(plan.shoot, valuations)
    + value_footnotes(plan.shoot, valuations)
}

table ValueColumn | heading: Str | align: unicode.Align {
  change          | "Change"     | :left
  date            | "Date"       | :left
  chance          | "Chance"     | :right
  gain            | "Gain"       | :right
  saving          | "Saving"     | :right
  exact_gain      | "Exact gain" | :left
}

fn value_table(shoot: Shoot, valuations: [Valuation]) -> Text {
  columns = ValueColumn.all.filter(column => column != :saving or shoot.has_costs())
  var rows: List<List<Text>> = [columns.map(column => copy column.heading)]
  for valuation in valuations {
    rows.push(columns.map(column => value_cell(shoot, valuation, column)))
  }

  layout.format_table(rows, columns.map(column => column.align))
}

fn value_cell(shoot: Shoot, valuation: Valuation, column: ValueColumn) -> Text {
  match column {
    :change => describe(shoot, valuation.extension)
    :date => long_date(valuation.extension.date())
    :chance => valuation.chance.percent()
    :gain => valuation.gain.percent()
    :saving => valuation.saving?.rounded() else panic("with costs, every change has a saving")
    :exact_gain => valuation.gain.fraction()
  }
}

fn value_footnotes(shoot: Shoot, valuations: [Valuation]) -> Text {
  var text = "Each line is one change on its own, so the gains can't be added together.\n"
  if valuations.any(valuation => valuation.extension is :longer_permit(_, _)) {
    text += "A longer permit is only tried on the nearest days. Another day may gain more.\n"
  }

  if shoot.spare_days.is_empty() {
    text += "No spare day is listed, so an extra day has the last day's forecast.\n"
  }

  text
}

fn describe(shoot: Shoot, extension: Extension) -> Text {
  match extension {
    :extra_day(_, carried) if carried.is_empty() => "Extra day"
    :extra_day(_, carried) => "Extra day, with permit for {letters(carried)}"
    :longer_permit(scene, _) => "Permit for {layout.name(shoot.scenes[scene].name)}"
  }
}

fn pickup_table(shoot: Shoot, expected: Money, risks: [Risk]) -> Text {
  costs = shoot.costs else panic("only a shoot with costs has an expected cost")
  var rows: List<List<Text>> = [["", "Scene", "Cost", "Unshot", "Exactly"]]
  for risk in risks {
    (id, unshot) = (risk.scene, risk.unshot)
    rows.push([
      letter(id),
      layout.name(shoot.scenes[id].name),
      "{costs[id]}",
      unshot.percent(),
      unshot.fraction(),
    ])
  }

  "PICKUPS\nExpected cost: {expected.rounded()} (exactly {expected.fraction()})\n"
    + layout.format_table(rows, [:left, :left, :right, :right])
}

fn sheet_heading(shoot: Shoot) -> Text {
  hopeless_call = if shoot.has_costs() { "A star" } else { `"lost"` }
  """
    DECISION SHEET
    Each morning, find the row for the scenes that are left, and shoot the one
    under that day's weather. The chance is that of finishing, before the weather
    is known. {hopeless_call} means that the shoot can no longer be finished.
    If a day doesn't go as the sheet says, its later rows may be wrong for you.
    List the days and scenes that are left, and run the command again.

    """
}

fn decision_sheet(shoot: Shoot, pages: [Page]) -> Text {
  tables = pages.map(page => page_table(shoot, page))
  "{sheet_heading(shoot)}\n{tables.join("\n")}"
}

fn page_table(shoot: Shoot, page: Page) -> Text {
  headings: List<Text> = [long_date(shoot.days[page.day].date), "chance"]
  var rows: List<List<Text>> = [headings + weather_labels(shoot, page.weather)]
  short = short_sheet.shorten(shoot, page)
  for row in short.rows {
    cells: List<Text> = [label_text(row.label), row.chance.percent()]
    rows.push(cells + row.calls.map(call_text))
  }

  var text = layout.format_table(rows, [:left, :right])
  if not short.ignored.is_empty() {
    text += "Ignore {letters(short.ignored.list())}: no permit left.\n"
    text += "If an ignored scene is unshot, your chance is 0%, whatever your row says.\n"
  }

  if short.rows.any(row => row.label.has_plus) {
    text += "If an ignored scene is unshot and your letters have a + row, use that one.\n"
  }

  text
}

fn weather_labels(shoot: Shoot, kinds: [Weather]) -> List<Text> {
  kinds.map(kind => layout.name(shoot.weather_names[kind]))
}

fn label_text(label: Label) -> Text {
  scenes: Text = if label.shown.is_empty() { "none" } else { letters(label.shown.list()) }
  if label.has_plus { "{scenes}+" } else { scenes }
}

fn call_text(call: Call) -> Text {
  match call {
    :shoot(scene) => letter(scene)
    :wait => "wait"
    :starred(some(scene)) => "{letter(scene)}*"
    :starred(none) => "wait*"
    :lost => "lost"
  }
}

fn letter(scene: SceneId) -> Text { "{Char(u8('A' + scene))}" }
fn letters(scenes: [SceneId]) -> Text { scenes.map(letter).join("") }

fn span_text(span: Span) -> Text {
  if span.first == span.last { "{span.first}" } else { "{span.first}..{span.last}" }
}

fn long_date(date: Date) -> Text { zone.format("%a %F", date.start_of_day()) }
