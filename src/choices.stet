// Lemmas about the choices on one morning, for the proofs about strategies and about the sheet.
// Each counts waiting and the first `count` scenes. None of this runs.
import ./optimal { best_over_choices, best_weight, is_legal, least_cost, least_over_choices }
import ./scene_set { SceneSet }
import ./shoot { Shoot, Weather }

pub proof fn no_choice_does_better(
  shoot: Shoot,
  day: Int,
  weather: Weather,
  left: SceneSet,
  count: Int,
) {
  require 0 <= day < shoot.days.size, 0 <= count <= shoot.scenes.size
  decreases count

  spec best = best_over_choices(shoot, day, weather, left, count)
  claim best_weight(shoot, day + 1, left) <= best
  claim every scene in 0..count {
    if is_legal(shoot, day, weather, left, scene) {
      best_weight(shoot, day + 1, left.without(scene)) <= best
    }
  }

  if count > 0 { no_choice_does_better(shoot, day, weather, left, count - 1) }
}

pub proof fn some_choice_is_best(
  shoot: Shoot,
  day: Int,
  weather: Weather,
  left: SceneSet,
  count: Int,
) {
  require 0 <= day < shoot.days.size, 0 <= count <= shoot.scenes.size
  decreases count

  spec best = best_over_choices(shoot, day, weather, left, count)
  claim best == best_weight(shoot, day + 1, left) or any scene in 0..count {
    is_legal(shoot, day, weather, left, scene)
      and best == best_weight(shoot, day + 1, left.without(scene))
  }

  if count > 0 { some_choice_is_best(shoot, day, weather, left, count - 1) }
}

pub proof fn no_best_choice_costs_less(
  shoot: Shoot,
  day: Int,
  weather: Weather,
  left: SceneSet,
  count: Int,
) {
  require 0 <= day < shoot.days.size, 0 <= count <= shoot.scenes.size
  decreases count

  spec best = best_over_choices(shoot, day, weather, left, count)
  spec least = least_over_choices(shoot, day, weather, left, count)
  claim best_weight(shoot, day + 1, left) < best or least_cost(shoot, day + 1, left) >= least
  claim every scene in 0..count {
    if is_legal(shoot, day, weather, left, scene) {
      best_weight(shoot, day + 1, left.without(scene)) < best
        or least_cost(shoot, day + 1, left.without(scene)) >= least
    }
  }

  if count > 0 {
    no_choice_does_better(shoot, day, weather, left, count - 1)
    no_best_choice_costs_less(shoot, day, weather, left, count - 1)
  }
}

pub proof fn finished_crew_waits(
  shoot: Shoot,
  day: Int,
  weather: Weather,
  left: SceneSet,
  count: Int,
) {
  require left.is_empty(), 0 <= day < shoot.days.size, 0 <= count <= shoot.scenes.size
  decreases count
  claim least_over_choices(shoot, day, weather, left, count) == least_cost(shoot, day + 1, left)

  if count > 0 { finished_crew_waits(shoot, day, weather, left, count - 1) }
}
