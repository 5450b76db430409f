// What "the best chance of finishing" and "the least expected cost" mean. None of this runs: the
// planner's claims refer to it.
//
// Chances are whole-number weights here. A run of weather weighs the product of its days' weights,
// and a chance is the weight of the runs that finish, divided by the weight of all runs. In
// the same way, a weighted cost adds up each run's cost times its weight.
import ./scene_set { SceneId, SceneSet }
import ./shoot { Costs, Shoot, Weather }

// How many kinds of weather a day has weights for. The morning after the last day has none.
pub spec fn kinds_on(shoot: Shoot, day: Int) -> Int {
  if 0 <= day < shoot.days.size { shoot.days[day].weights.size } else { 0 }
}

// The weight of every run of weather from this day to the end.
pub spec fn all_weight(shoot: Shoot, day: Int) -> Int {
  decreases shoot.days.size - day

  if day < 0 or day >= shoot.days.size { return 1 }
  shoot.days[day].weights.sum(weight => weight.value()) * all_weight(shoot, day + 1)
}

// A morning's choice is a scene, or none to wait.
pub spec fn is_legal(
  shoot: Shoot,
  day: Int,
  weather: Weather,
  left: SceneSet,
  choice: SceneId?,
) -> Bool {
  scene = choice else return true
  0 <= day < shoot.days.size
    and scene < shoot.scenes.size
    and left.has(scene)
    and shoot.scenes[scene].allows(shoot.days[day].date, weather)
}

// The weight of the runs that finish, if the best choice is made on every morning from this one.
pub spec fn best_weight(shoot: Shoot, day: Int, left: SceneSet) -> Int {
  decreases (shoot.days.size - day, 2, 0)

  if day < 0 or day >= shoot.days.size {
    return if left.is_empty() { 1 } else { 0 }
  }

  best_over_weather(shoot, day, left, shoot.days[day].weights.size)
}

// The part of `best_weight` in which today has one of the first `kinds` kinds of weather.
pub spec fn best_over_weather(shoot: Shoot, day: Int, left: SceneSet, kinds: Int) -> Int {
  require 0 <= day < shoot.days.size, 0 <= kinds <= shoot.days[day].weights.size
  decreases (shoot.days.size - day, 1, kinds)

  if kinds == 0 { return 0 }
  weather = kinds - 1
  best_over_weather(shoot, day, left, weather)
    + shoot.days[day].weights[weather].value() * best_over_choices(
      shoot, day, weather, left, shoot.scenes.size,
    )
}

// The most that tomorrow can be worth, after waiting or shooting one of the first `count` scenes.
pub spec fn best_over_choices(
  shoot: Shoot,
  day: Int,
  weather: Weather,
  left: SceneSet,
  count: Int,
) -> Int {
  require 0 <= day < shoot.days.size, 0 <= count <= shoot.scenes.size
  decreases (shoot.days.size - day, 0, count)

  if count == 0 { return best_weight(shoot, day + 1, left) }
  scene = count - 1
  others = best_over_choices(shoot, day, weather, left, scene)
  if not is_legal(shoot, day, weather, left, scene) { return others }
  max(others, best_weight(shoot, day + 1, left.without(scene)))
}

// What the pickups cost if these scenes are never shot.
pub spec fn pickup_cost(shoot: Shoot, left: SceneSet) -> Int {
  costs = shoot.costs else return 0
  cost_over_scenes(costs, left, costs.size)
}

// The part of `pickup_cost` that comes from the first `count` scenes.
pub spec fn cost_over_scenes(costs: Costs, left: SceneSet, count: Int) -> Int {
  require 0 <= count <= costs.size
  decreases count

  if count == 0 { return 0 }
  scene = count - 1
  cost_over_scenes(costs, left, scene) + if left.has(scene) { costs[scene] } else { 0 }
}

// The weighted cost, if each morning from this one has the cheapest of its best choices.
pub spec fn least_cost(shoot: Shoot, day: Int, left: SceneSet) -> Int {
  decreases (shoot.days.size - day, 2, 0)

  if day < 0 or day >= shoot.days.size { return pickup_cost(shoot, left) }
  least_over_weather(shoot, day, left, shoot.days[day].weights.size)
}

// The part of `least_cost` in which today has one of the first `kinds` kinds of weather.
pub spec fn least_over_weather(shoot: Shoot, day: Int, left: SceneSet, kinds: Int) -> Int {
  require 0 <= day < shoot.days.size, 0 <= kinds <= shoot.days[day].weights.size
  decreases (shoot.days.size - day, 1, kinds)

  if kinds == 0 { return 0 }
  weather = kinds - 1
  least_over_weather(shoot, day, left, weather)
    + shoot.days[day].weights[weather].value() * least_over_choices(
      shoot, day, weather, left, shoot.scenes.size,
    )
}

// The least that tomorrow can cost, among just the choices that attain `best_over_choices`.
pub spec fn least_over_choices(
  shoot: Shoot,
  day: Int,
  weather: Weather,
  left: SceneSet,
  count: Int,
) -> Int {
  require 0 <= day < shoot.days.size, 0 <= count <= shoot.scenes.size
  decreases (shoot.days.size - day, 0, count)

  if count == 0 { return least_cost(shoot, day + 1, left) }
  scene = count - 1
  others = least_over_choices(shoot, day, weather, left, scene)
  if not is_legal(shoot, day, weather, left, scene) { return others }
  cost = least_cost(shoot, day + 1, left.without(scene))
  lead = best_weight(shoot, day + 1, left.without(scene))
    - best_over_choices(shoot, day, weather, left, scene)
  if lead > 0 { cost } else if lead == 0 { min(cost, others) } else { others }
}
