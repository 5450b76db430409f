// The decision sheet: the plan's choices, for just the mornings that following it can lead to.
import ./chance { Chance }
import ./optimal { best_over_choices, best_weight, is_legal }
import ./plan { Plan }
import ./scene_set { SceneId, SceneSet }
import ./shoot { Shoot, Weather }
import ./strategies { no_choice_does_better }

// A shoot is lost once no choice and no weather can finish it.
pub type Call = shoot(SceneId) | wait | lost

// The chance is that of finishing, before the morning's weather is known. There's a call for each
// kind of weather on the row's page.
pub data Row { left: SceneSet, chance: Chance, calls: List<Call> }

// A page leaves out the weather that has no chance on its day.
pub data Page { day: Size, weather: List<Weather>, rows: List<Row> }

// **The best call.** It's legal, and no legal choice leaves a higher chance of finishing. It's
// "lost" just when no legal choice leaves any chance.
spec fn is_best_call(shoot: Shoot, day: Int, weather: Weather, left: SceneSet, call: Call) -> Bool {
  chosen: SceneId? = if call is :shoot(scene) { scene } else { none }
  worth = if call is :lost { 0 } else { best_weight(shoot, day + 1, left.after(chosen)) }
  is_legal(shoot, day, weather, left, chosen)
    and (call is :lost or worth > 0)
    and best_weight(shoot, day + 1, left) <= worth
    and every other in 0..shoot.scenes.size {
      if is_legal(shoot, day, weather, left, other) {
        best_weight(shoot, day + 1, left.without(other)) <= worth
      }
    }
}

// Returns a page for each day on which there may still be scenes to shoot.
pub fn pages(plan: Plan) -> List<Page> {
  var sheet = List<Page>(), reached = Set.of([plan.shoot.all_scenes()])
  for day in 0..plan.shoot.days.size {
    reached.retain(left => not left.is_empty())
    if reached.is_empty() { break }
    weather = plan.shoot.days[day].possible_weather()
    rows =
      reached.keys().sorted_by(left => left.list()).map(left => row_for(plan, day, weather, left))
    reached = next_mornings(rows)
    sheet.push(Page { day, weather, rows })
  }

  sheet
}

fn row_for(plan: Plan, day: Size, weather: [Weather], left: SceneSet) -> Row {
  calls = weather.map(kind => call_for(plan, day, kind, left))
  Row { left, chance: plan.chance_from(day, left), calls }
}

fn call_for(plan: Plan, day: Size, weather: Weather, left: SceneSet) -> Call {
  claim if result is :shoot(scene) { is_legal(plan.shoot, day, weather, left, scene) }

  // **No giving up early.** A shoot is called lost just when the best choice leaves no chance.
  claim (result is :lost)
    == (best_weight(plan.shoot, day + 1, left.after(plan.choice(day, weather, left))) == 0)

  claim is_best_call(plan.shoot, day, weather, left, result)

  choice = plan.choice(day, weather, left)
  proof no_choice_does_better(plan.shoot, day, weather, left, plan.shoot.scenes.size)
  if plan.chance_from(day + 1, left.after(choice)).is_zero() { return :lost }
  if choice is some(scene) { :shoot(scene) } else { :wait }
}

fn next_mornings(rows: [Row]) -> Set<SceneSet> {
  var reached = Set<SceneSet>()
  for row in rows {
    for call in row.calls {
      match call {
        :shoot(scene) => reached.add(row.left.without(scene))
        :wait => reached.add(row.left)
        :lost => {}
      }
    }
  }

  reached
}
