// Proofs that working backward gives what a location manager wants. They measure the planner's
// answer against whole strategies and schedules, whose definitions take no maximum. None of this
// runs.
import ./choices { no_best_choice_costs_less, no_choice_does_better }
import ./optimal {
  best_over_choices, best_over_weather, best_weight, is_legal, kinds_on, least_cost,
  least_over_choices, least_over_weather, pickup_cost,
}
import ./plan { Plan }
import ./scene_set { SceneId, SceneSet, set_count }
import ./shoot { Shoot, Weather }

// Any way of choosing from the weather so far, up to and including this morning's. It waits on a
// morning for which it has no entry.
pub spec data Strategy { choices: SpecMap<List<Weather>, SceneId> }

// The weight of the runs of weather in which a strategy finishes. An illegal choice wastes the day.
//
// `seen` is the weather of the days that have passed. Of today's, this counts the first `kinds`.
spec fn strategy_weight(
  shoot: Shoot,
  seen: [Weather],
  left: SceneSet,
  kinds: Int,
  strategy: Strategy,
) -> Int {
  require 0 <= kinds <= kinds_on(shoot, seen.size)
  decreases (shoot.days.size - seen.size, kinds)

  day = seen.size
  if day >= shoot.days.size {
    return if left.is_empty() { 1 } else { 0 }
  }

  if kinds == 0 { return 0 }
  weather: Weather = kinds - 1
  choice = strategy.choices.get(seen + [weather])
  next = if is_legal(shoot, day, weather, left, choice) { left.after(choice) } else { left }
  later = strategy_weight(shoot, seen + [weather], next, kinds_on(shoot, day + 1), strategy)
  strategy_weight(shoot, seen, left, weather, strategy)
    + shoot.days[day].weights[weather].value() * later
}

// **Unbeatable.** No strategy has a higher chance, even one that remembers all earlier weather.
pub proof fn no_strategy_does_better(shoot: Shoot, strategy: Strategy) {
  claim strategy_weight(shoot, [], shoot.all_scenes(), kinds_on(shoot, 0), strategy)
    <= best_weight(shoot, 0, shoot.all_scenes())

  strategy_is_bounded(shoot, [], shoot.all_scenes(), kinds_on(shoot, 0), strategy)
}

proof fn strategy_is_bounded(
  shoot: Shoot,
  seen: [Weather],
  left: SceneSet,
  kinds: Int,
  strategy: Strategy,
) {
  require 0 <= kinds <= kinds_on(shoot, seen.size)
  decreases (shoot.days.size - seen.size, kinds)
  claim strategy_weight(shoot, seen, left, kinds, strategy)
    <= if seen.size < shoot.days.size {
      best_over_weather(shoot, seen.size, left, kinds)
    } else {
      best_weight(shoot, seen.size, left)
    }

  day = seen.size
  if day < shoot.days.size and kinds > 0 {
    weather: Weather = kinds - 1
    choice = strategy.choices.get(seen + [weather])
    next = if is_legal(shoot, day, weather, left, choice) { left.after(choice) } else { left }
    strategy_is_bounded(shoot, seen, left, weather, strategy)
    strategy_is_bounded(shoot, seen + [weather], next, kinds_on(shoot, day + 1), strategy)
    no_choice_does_better(shoot, day, weather, left, shoot.scenes.size)
    later = strategy_weight(shoot, seen + [weather], next, kinds_on(shoot, day + 1), strategy)
    prove later <= best_weight(shoot, day + 1, next)
  }
}

// The weighted cost of the pickups that a strategy leaves. Its arguments are as for its weight.
spec fn strategy_cost(
  shoot: Shoot,
  seen: [Weather],
  left: SceneSet,
  kinds: Int,
  strategy: Strategy,
) -> Int {
  require 0 <= kinds <= kinds_on(shoot, seen.size)
  decreases (shoot.days.size - seen.size, kinds)

  day = seen.size
  if day >= shoot.days.size { return pickup_cost(shoot, left) }
  if kinds == 0 { return 0 }
  weather: Weather = kinds - 1
  choice = strategy.choices.get(seen + [weather])
  next = if is_legal(shoot, day, weather, left, choice) { left.after(choice) } else { left }
  later = strategy_cost(shoot, seen + [weather], next, kinds_on(shoot, day + 1), strategy)
  strategy_cost(shoot, seen, left, weather, strategy)
    + shoot.days[day].weights[weather].value() * later
}

// **No cheaper way.** No strategy that has the best chance has a lower expected cost.
pub proof fn no_best_strategy_costs_less(shoot: Shoot, strategy: Strategy) {
  spec scenes = shoot.all_scenes()
  spec kinds = kinds_on(shoot, 0)
  claim if strategy_weight(shoot, [], scenes, kinds, strategy) == best_weight(shoot, 0, scenes) {
    strategy_cost(shoot, [], scenes, kinds, strategy) >= least_cost(shoot, 0, scenes)
  }

  cost_is_bounded(shoot, [], scenes, kinds, strategy)
}

// A strategy only has the best chance if it has it in each kind of weather that can happen. So each
// of its choices is among those that `least_over_choices` compares.
proof fn cost_is_bounded(
  shoot: Shoot,
  seen: [Weather],
  left: SceneSet,
  kinds: Int,
  strategy: Strategy,
) {
  require 0 <= kinds <= kinds_on(shoot, seen.size)
  decreases (shoot.days.size - seen.size, kinds)

  spec day = seen.size
  spec cost = strategy_cost(shoot, seen, left, kinds, strategy)
  claim if day < shoot.days.size {
    strategy_weight(shoot, seen, left, kinds, strategy) < best_over_weather(shoot, day, left, kinds)
      or cost >= least_over_weather(shoot, day, left, kinds)
  } else {
    cost == least_cost(shoot, day, left)
  }

  if day < shoot.days.size and kinds > 0 {
    weather: Weather = kinds - 1
    choice = strategy.choices.get(seen + [weather])
    next = if is_legal(shoot, day, weather, left, choice) { left.after(choice) } else { left }
    kinds_tomorrow = kinds_on(shoot, day + 1)
    strategy_is_bounded(shoot, seen, left, weather, strategy)
    strategy_is_bounded(shoot, seen + [weather], next, kinds_tomorrow, strategy)
    cost_is_bounded(shoot, seen, left, weather, strategy)
    cost_is_bounded(shoot, seen + [weather], next, kinds_tomorrow, strategy)
    no_choice_does_better(shoot, day, weather, left, shoot.scenes.size)
    no_best_choice_costs_less(shoot, day, weather, left, shoot.scenes.size)
    later_weight = strategy_weight(shoot, seen + [weather], next, kinds_tomorrow, strategy)
    later_cost = strategy_cost(shoot, seen + [weather], next, kinds_tomorrow, strategy)
    best = best_over_choices(shoot, day, weather, left, shoot.scenes.size)
    prove later_weight <= best_weight(shoot, day + 1, next) <= best
    prove later_weight < best
      or later_cost >= least_over_choices(shoot, day, weather, left, shoot.scenes.size)
  }
}

// The weight of the runs of weather in which a crew finishes by making the plan's choices.
spec fn followed_weight(plan: Plan, day: Size, left: SceneSet, kinds: Int) -> Int {
  require 0 <= kinds <= kinds_on(plan.shoot, day), left.bits < set_count(plan.shoot.scenes.size)
  decreases (plan.shoot.days.size - day, kinds)

  if day >= plan.shoot.days.size {
    return if left.is_empty() { 1 } else { 0 }
  }

  if kinds == 0 { return 0 }
  weather: Weather = kinds - 1
  next = left.after(plan.choice(day, weather, left))
  later = followed_weight(plan, day + 1, next, kinds_on(plan.shoot, day + 1))
  followed_weight(plan, day, left, weather) + plan.shoot.days[day].weights[weather].value() * later
}

// **Attained.** A crew that makes the plan's choices finishes with just the chance that it reports.
pub proof fn following_the_plan_attains_its_chance(plan: Plan) {
  spec scenes = plan.shoot.all_scenes()
  claim followed_weight(plan, 0, scenes, kinds_on(plan.shoot, 0))
    == best_weight(plan.shoot, 0, scenes)

  plan_is_attained(plan, 0, scenes, kinds_on(plan.shoot, 0))
}

proof fn plan_is_attained(plan: Plan, day: Size, left: SceneSet, kinds: Int) {
  require 0 <= kinds <= kinds_on(plan.shoot, day), left.bits < set_count(plan.shoot.scenes.size)
  decreases (plan.shoot.days.size - day, kinds)
  claim followed_weight(plan, day, left, kinds)
    == if day < plan.shoot.days.size {
      best_over_weather(plan.shoot, day, left, kinds)
    } else {
      best_weight(plan.shoot, day, left)
    }

  if day < plan.shoot.days.size and kinds > 0 {
    next = left.after(plan.choice(day, kinds - 1, left))
    plan_is_attained(plan, day, left, kinds - 1)
    plan_is_attained(plan, day + 1, next, kinds_on(plan.shoot, day + 1))
  }
}

// True if some run of weather that can happen has a legal schedule, even one that's only found with
// hindsight.
spec fn can_finish(shoot: Shoot, day: Int, left: SceneSet) -> Bool {
  decreases (shoot.days.size - day, 1)

  if day < 0 or day >= shoot.days.size { return left.is_empty() }
  any weather in 0..shoot.days[day].weights.size {
    shoot.days[day].weights[weather].value() > 0
      and can_finish_in(shoot, day, weather, left, shoot.scenes.size)
  }
}

// The same in today's weather, by waiting or by shooting one of the first `count` scenes.
spec fn can_finish_in(
  shoot: Shoot,
  day: Int,
  weather: Weather,
  left: SceneSet,
  count: Int,
) -> Bool {
  require 0 <= day < shoot.days.size, 0 <= count <= shoot.scenes.size
  decreases (shoot.days.size - day, 0)

  can_finish(shoot, day + 1, left) or any scene in 0..count {
    is_legal(shoot, day, weather, left, scene) and can_finish(shoot, day + 1, left.without(scene))
  }
}

// **Zero means impossible.** The best chance is above zero if the scenes can be finished, and is
// exactly zero if they can't.
pub proof fn zero_means_impossible(shoot: Shoot, day: Int, left: SceneSet) {
  decreases (shoot.days.size - day, 2, 0)
  claim best_weight(shoot, day, left) >= 0
  claim (best_weight(shoot, day, left) > 0) == can_finish(shoot, day, left)

  if 0 <= day < shoot.days.size {
    some_weather_finishes(shoot, day, left, shoot.days[day].weights.size)
  }
}

proof fn some_weather_finishes(shoot: Shoot, day: Int, left: SceneSet, kinds: Int) {
  require 0 <= day < shoot.days.size, 0 <= kinds <= shoot.days[day].weights.size
  decreases (shoot.days.size - day, 1, kinds)
  claim best_over_weather(shoot, day, left, kinds) >= 0
  claim (best_over_weather(shoot, day, left, kinds) > 0) == any weather in 0..kinds {
    shoot.days[day].weights[weather].value() > 0
      and can_finish_in(shoot, day, weather, left, shoot.scenes.size)
  }

  if kinds > 0 {
    some_weather_finishes(shoot, day, left, kinds - 1)
    some_choice_finishes(shoot, day, kinds - 1, left, shoot.scenes.size)
  }
}

proof fn some_choice_finishes(
  shoot: Shoot,
  day: Int,
  weather: Weather,
  left: SceneSet,
  count: Int,
) {
  require 0 <= day < shoot.days.size, 0 <= count <= shoot.scenes.size
  decreases (shoot.days.size - day, 0, count)
  claim best_over_choices(shoot, day, weather, left, count) >= 0
  claim (best_over_choices(shoot, day, weather, left, count) > 0)
    == can_finish_in(shoot, day, weather, left, count)

  if count == 0 {
    zero_means_impossible(shoot, day + 1, left)
  } else {
    some_choice_finishes(shoot, day, weather, left, count - 1)
    zero_means_impossible(shoot, day + 1, left.without(count - 1))
  }
}

pub proof fn finishing_needs_a_permit(shoot: Shoot, day: Int, left: SceneSet, scene: SceneId) {
  require 0 <= day, can_finish(shoot, day, left), scene < shoot.scenes.size, left.has(scene)
  decreases shoot.days.size - day
  claim any later in day..shoot.days.size {
    shoot.scenes[scene].is_permitted(shoot.days[later].date)
  }

  if day < shoot.days.size and not shoot.scenes[scene].is_permitted(shoot.days[day].date) {
    // Whatever is shot today, this scene is still left tomorrow.
    prove every next: SceneSet {
      if can_finish(shoot, day + 1, next) and next.has(scene) {
        any later in day + 1..shoot.days.size {
          shoot.scenes[scene].is_permitted(shoot.days[later].date)
        }
      }
    } by {
      finishing_needs_a_permit(shoot, day + 1, next, scene)
    }
  }
}
