// Works backward from the last day, to find the prospects and the best choice for every morning.
import big { Nat }
import ./optimal {
  best_over_choices, best_over_weather, best_weight, cost_over_scenes, is_legal, least_cost,
  least_over_choices, least_over_weather,
}
import ./scene_set { SceneId, SceneSet, set_count }
import ./shoot { Costs, Shoot, Weather }

// One morning's prospects, with a figure for each set of scenes that may be left. The figures share
// a denominator, so they compare as they are.
pub type Outlook = List<Nat>

// Each figure is the weight of the runs of weather in which those scenes get finished.
spec fn is_chance_outlook(shoot: Shoot, day: Int, outlook: [Nat]) -> Bool {
  outlook.size == set_count(shoot.scenes.size) and every bits in 0..outlook.size {
    outlook[bits].value() == best_weight(shoot, day, SceneSet { bits: u32(bits) })
  }
}

// Each figure is the weighted cost of the pickups that those scenes lead to.
spec fn is_cost_outlook(shoot: Shoot, day: Int, outlook: [Nat]) -> Bool {
  outlook.size == set_count(shoot.scenes.size) and every bits in 0..outlook.size {
    outlook[bits].value() == least_cost(shoot, day, SceneSet { bits: u32(bits) })
  }
}

// There's an outlook for each day, and one for the morning after the last.
pub spec fn are_chance_outlooks(shoot: Shoot, outlooks: [Outlook]) -> Bool {
  outlooks.size == shoot.days.size + 1
    and every day, outlook in outlooks { is_chance_outlook(shoot, day, outlook) }
}

pub spec fn are_cost_outlooks(shoot: Shoot, outlooks: [Outlook]) -> Bool {
  outlooks.size == shoot.days.size + 1
    and every day, outlook in outlooks { is_cost_outlook(shoot, day, outlook) }
}

// Which outlooks to work out. Costs only decide between equal chances, so their pass comes second.
pub type Pass = chance | cost(scene_costs: Costs, chance_outlooks: [Outlook])

spec fn Pass.is_for(self, shoot: Shoot) -> Bool {
  :cost(scene_costs, chance_outlooks) = self else return true
  shoot.costs == scene_costs and are_chance_outlooks(shoot, chance_outlooks)
}

spec fn Pass.is_outlook(self, shoot: Shoot, day: Int, outlook: [Nat]) -> Bool {
  match self {
    :chance => is_chance_outlook(shoot, day, outlook)
    :cost(_, _) => is_cost_outlook(shoot, day, outlook)
  }
}

pub fn work_backward(shoot: Shoot, pass: Pass) -> List<Outlook> {
  proved require pass.is_for(shoot)
  claim match pass {
    :chance => are_chance_outlooks(shoot, result)
    :cost(_, _) => are_cost_outlooks(shoot, result)
  }

  days = shoot.days.size
  var outlooks = List.filled(days + 1, List<Nat>())
  outlooks[days] = outlook_at_end(shoot, pass)
  for day in reverse 0..days {
    // Each day is worked out from the next, so all the later ones are already right.
    invariant every later in day..=days { pass.is_outlook(shoot, later, outlooks[later]) }

    outlooks[day] = outlook_on(shoot, pass, day, outlooks[day + 1])
  }

  outlooks
}

// When the days have run out, only the empty set is finished, and each scene that's left is a
// pickup.
fn outlook_at_end(shoot: Shoot, pass: Pass) -> Outlook {
  proved require pass.is_for(shoot)
  claim pass.is_outlook(shoot, shoot.days.size, result)

  List.filled_by(set_count(shoot.scenes.size), bits => {
    left = SceneSet { bits: u32(bits) }
    match pass {
      :chance => if left.is_empty() { Nat.from_u64(1) } else { Nat.zero() }
      :cost(scene_costs, _) => total_cost(scene_costs, left)
    }
  })
}

fn total_cost(scene_costs: Costs, left: SceneSet) -> Nat {
  claim result.value() == cost_over_scenes(scene_costs, left, scene_costs.size)

  var total = 0
  for id, cost in scene_costs {
    if left.has(id) { total += cost }
  }

  Nat.from_u64(u64(total))
}

fn outlook_on(shoot: Shoot, pass: Pass, day: Size, tomorrow: [Nat]) -> Outlook {
  proved require pass.is_for(shoot)
  proved require day < shoot.days.size and pass.is_outlook(shoot, day + 1, tomorrow)
  claim pass.is_outlook(shoot, day, result)

  List.filled_by(tomorrow.size, bits => {
    figure_for(shoot, pass, day, SceneSet { bits: u32(bits) }, tomorrow)
  })
}

// Adds up tomorrow's figures after the best choice in each kind of weather, times its weight.
fn figure_for(shoot: Shoot, pass: Pass, day: Size, left: SceneSet, tomorrow: [Nat]) -> Nat {
  proved require pass.is_for(shoot) and left.bits < tomorrow.size
  proved require day < shoot.days.size and pass.is_outlook(shoot, day + 1, tomorrow)
  claim match pass {
    :chance => result.value() == best_weight(shoot, day, left)
    :cost(_, _) => result.value() == least_cost(shoot, day, left)
  }

  var total = Nat.zero()
  for weather, weight in shoot.days[day].weights {
    invariant match pass {
      :chance => total.value() == best_over_weather(shoot, day, left, weather)
      :cost(_, _) => total.value() == least_over_weather(shoot, day, left, weather)
    }

    choice = match pass {
      :chance => best_choice(shoot, day, weather, left, tomorrow)
      :cost(_, chance_outlooks) =>
        best_choice(shoot, day, weather, left, chance_outlooks[day + 1], tomorrow)
    }

    total = total.add(weight.mul(tomorrow[left.after(choice).bits]))
  }

  total
}

// Both outlooks are tomorrow's. If there's one for costs, it decides between equal chances. This is
// inline because planning spends most of its time here.
pub inline fn best_choice(
  shoot: Shoot,
  day: Size,
  weather: Weather,
  left: SceneSet,
  chance_outlook: [Nat],
  cost_outlook: [Nat]? = none,
) -> SceneId? {
  proved require day < shoot.days.size and is_chance_outlook(shoot, day + 1, chance_outlook)
  proved require left.bits < chance_outlook.size
  proved require if cost_outlook is some(outlook) { is_cost_outlook(shoot, day + 1, outlook) }
  claim is_legal(shoot, day, weather, left, result)
  claim best_weight(shoot, day + 1, left.after(result))
    == best_over_choices(shoot, day, weather, left, shoot.scenes.size)
  claim if cost_outlook is not none {
    least_cost(shoot, day + 1, left.after(result))
      == least_over_choices(shoot, day, weather, left, shoot.scenes.size)
  }

  var best: SceneId? = none
  for id, scene in shoot.scenes {
    invariant best_weight(shoot, day + 1, left.after(best))
      == best_over_choices(shoot, day, weather, left, id)
    invariant if cost_outlook is not none {
      least_cost(shoot, day + 1, left.after(best))
        == least_over_choices(shoot, day, weather, left, id)
    }

    if not left.has(id) or not scene.allows(shoot.days[day].date, weather) { continue }
    (after_scene, after_best) = (left.without(id).bits, left.after(best).bits)
    var order = chance_outlook[after_scene].compare(chance_outlook[after_best])
    if order == 0 and cost_outlook is some(outlook) {
      order = outlook[after_best].compare(outlook[after_scene])
    }

    if order > 0 or (order == 0 and wins_tie(shoot, id, best)) { best = id }
  }

  best
}

// Between equal chances and costs, shoot rather than wait, and hold back the scene that suits more
// weather.
fn wins_tie(shoot: Shoot, scene: SceneId, rival: SceneId?) -> Bool {
  other = rival else return true
  shoot.scenes[scene].suits.size < shoot.scenes[other].suits.size
}
