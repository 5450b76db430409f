// The decision sheet: the plan's choices, for just the mornings that following it can lead to.
import ./chance { Chance }
import ./choices { no_choice_does_better }
import ./optimal { best_weight, kinds_on, least_cost }
import ./plan { Plan }
import ./scene_set { SceneId, SceneSet }
import ./sheet_rules {
  guides, has_no_needless_row, has_right_pages, is_best_call, is_complete, is_reached,
  is_right_page, is_right_row, leads_to, may_lead_to, sheet_cost, sheet_cost_is_least,
  sheet_is_attained, sheet_weight,
}
import ./shoot { Weather }

// A shoot is lost once no choice and no weather can finish it. If it has costs, the crew carries
// on with starred calls, each of which is a scene, or none to wait.
pub type Call = shoot(SceneId) | wait | starred(SceneId?) | lost

// Returns the scenes that are left after this call, or none if the sheet stops there.
pub fn Call.leaves(self, left: SceneSet) -> SceneSet? {
  match self {
    :shoot(scene) => left.without(scene)
    :wait => left
    :starred(choice) => left.after(choice)
    :lost => none
  }
}

// The chance is that of finishing, before the morning's weather is known. There's a call for each
// kind of weather on the row's page.
pub data Row { left: SceneSet, chance: Chance, calls: List<Call> }

// A page leaves out the weather that has no chance on its day.
pub data Page { day: Size, weather: List<Weather>, rows: List<Row> }

// Returns a page for each day on which there may still be scenes to shoot.
pub fn pages(plan: Plan) -> List<Page> {
  // **Right throughout.** Each row has its exact chance, and a best call for any weather that can
  // happen on its day.
  claim has_right_pages(plan.shoot, result)

  // **No morning left out.** Wherever the sheet leads a crew that hasn't finished, it has a row.
  claim is_complete(plan.shoot, result)

  // **No other morning.** Every row has scenes left, and the sheet can lead to it.
  claim has_no_needless_row(plan.shoot, result)

  // **The sheet is enough.** A crew that follows it finishes with exactly the best chance.
  claim sheet_weight(plan.shoot, result, 0, plan.shoot.all_scenes(), kinds_on(plan.shoot, 0))
    == best_weight(plan.shoot, 0, plan.shoot.all_scenes())

  // **The cost is the sheet's.** That crew's expected cost is exactly the one that's reported.
  claim if plan.shoot.has_costs() {
    sheet_cost(plan.shoot, result, 0, plan.shoot.all_scenes(), kinds_on(plan.shoot, 0))
      == least_cost(plan.shoot, 0, plan.shoot.all_scenes())
  }

  var sheet = List<Page>(), reached = Set.of([plan.shoot.all_scenes()])
  for day in 0..plan.shoot.days.size {
    invariant sheet.size == day and has_no_needless_row(plan.shoot, sheet)
    invariant has_right_pages(plan.shoot, sheet)
    invariant every left: SceneSet {
      reached.has(left) == is_reached(plan.shoot, sheet, day, left)
    }

    invariant every earlier in 0..day {
      every left: SceneSet {
        if is_reached(plan.shoot, sheet, earlier, left) { guides(sheet, earlier, left) }
      }
    }

    reached.retain(left => not left.is_empty())
    if reached.is_empty() { break }
    page = page_for(plan, day, reached)
    reached = next_mornings(page.rows)
    sheet.push(page)
  }

  proof sheet_is_attained(plan.shoot, sheet, 0, plan.shoot.all_scenes(), kinds_on(plan.shoot, 0))
  proof sheet_cost_is_least(plan.shoot, sheet, 0, plan.shoot.all_scenes(), kinds_on(plan.shoot, 0))
  sheet
}

fn page_for(plan: Plan, day: Size, reached: Set<SceneSet>) -> Page {
  claim is_right_page(plan.shoot, day, result)
  claim every left in reached {
    any row in result.rows { row.left == left }
  }

  claim every row in result.rows { reached.has(row.left) }

  weather = plan.shoot.days[day].possible_weather()
  in_order = reached.keys().sorted_by(left => left.list())

  // Sorting neither repeats a morning nor adds one.
  prove in_order.all_distinct(left => left) and every left in in_order { reached.has(left) }
  Page { day, weather, rows: in_order.map(left => row_for(plan, day, weather, left)) }
}

fn row_for(plan: Plan, day: Size, weather: [Weather], left: SceneSet) -> Row {
  claim result.left == left and is_right_row(plan.shoot, day, weather, result)

  calls = weather.map(kind => call_for(plan, day, kind, left))
  Row { left, chance: plan.chance_from(day, left), calls }
}

fn call_for(plan: Plan, day: Size, weather: Weather, left: SceneSet) -> Call {
  claim is_best_call(plan.shoot, day, weather, left, result)

  choice = plan.choice(day, weather, left)
  proof no_choice_does_better(plan.shoot, day, weather, left, plan.shoot.scenes.size)
  if plan.chance_from(day + 1, left.after(choice)).is_zero() {
    return if plan.shoot.has_costs() { :starred(choice) } else { :lost }
  }

  if choice is some(scene) { :shoot(scene) } else { :wait }
}

fn next_mornings(rows: [Row]) -> Set<SceneSet> {
  claim every next: SceneSet { result.has(next) == may_lead_to(rows, next) }

  var reached = Set<SceneSet>()
  for row in rows {
    for column, call in row.calls {
      invariant every earlier in row.calls[..column] {
        every next: SceneSet {
          if leads_to(row.left, earlier, next) { reached.has(next) }
        }
      }

      if call.leaves(row.left) is some(next) { reached.add(next) }
    }
  }

  reached
}
