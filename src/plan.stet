// The best way to run a shoot: its choice for every morning, its chance and its expected cost.
import big { Nat }
import ./chance { Chance }
import ./money { Money }
import ./optimal {
  all_weight, best_over_choices, best_weight, is_legal, least_cost, least_over_choices,
}
import ./outlooks { Outlook, are_chance_outlooks, are_cost_outlooks, best_choice, work_backward }
import ./scene_set { SceneId, SceneSet, set_count }
import ./shoot { Shoot, Weather }

// The first half of a plan, which gives the chance of finishing without waiting for any cost. It
// makes no choices, since costs may decide between those that have equal chances.
pub type Draft { pub readonly shoot: Shoot, chance_outlooks: List<Outlook> }
  claim are_chance_outlooks(@shoot, @chance_outlooks)
  claim @shoot.has_valid_calendar()

pub type Plan {
  pub readonly shoot: Shoot,
  chance_outlooks: List<Outlook>,
  cost_outlooks: List<Outlook>?,
}
  claim are_chance_outlooks(@shoot, @chance_outlooks)
  claim (@cost_outlooks is not none) == @shoot.has_costs()
  claim if @cost_outlooks is some(outlooks) { are_cost_outlooks(@shoot, outlooks) }
  // **No hindsight.** The days that are listed before a morning have all passed by then, and no
  // date has two mornings.
  claim @shoot.has_valid_calendar()

pub fn Draft.new(shoot: Shoot) -> Draft {
  proved require shoot.has_valid_calendar()
  claim identical(result.shoot, shoot)

  Draft { shoot, chance_outlooks: work_backward(shoot, :chance) }
}

pub fn Draft.chance(self) -> Chance {
  // **Exact.** This is the best chance of finishing, with nothing rounded.
  claim result.equals_ratio(best_weight(@shoot, 0, @shoot.all_scenes()), all_weight(@shoot, 0))

  Chance(@chance_outlooks[0][@shoot.all_scenes().bits], weight_from(@shoot, 0))
}

// Works out the expected costs, if the shoot has any.
pub fn Draft.into_plan(take self) -> Plan {
  claim identical(result.shoot, old @shoot)

  Draft { shoot, chance_outlooks } = take self
  cost_outlooks = shoot.costs.map(costs => work_backward(shoot, :cost(costs, chance_outlooks)))
  Plan { shoot, chance_outlooks, cost_outlooks }
}

pub fn Plan.new(shoot: Shoot) -> Plan {
  proved require shoot.has_valid_calendar()
  claim identical(result.shoot, shoot)

  Draft(shoot).into_plan()
}

// Returns the scene to shoot, or none to wait. It's told no weather but this morning's.
pub fn Plan.choice(self, day: Size, weather: Weather, left: SceneSet) -> SceneId? {
  require day < @shoot.days.size, left.bits < set_count(@shoot.scenes.size)

  // **Legal.** The scene is still to be shot, and its permit and the weather allow it.
  claim is_legal(@shoot, day, weather, left, result)

  // **Best.** No other choice leaves a better chance of finishing.
  claim best_weight(@shoot, day + 1, left.after(result))
    == best_over_choices(@shoot, day, weather, left, @shoot.scenes.size)

  // **Cheapest.** No other choice with that chance leaves a lower expected cost.
  claim if @shoot.has_costs() {
    least_cost(@shoot, day + 1, left.after(result))
      == least_over_choices(@shoot, day, weather, left, @shoot.scenes.size)
  }

  cost_outlook: [Nat]? = if @cost_outlooks is some(outlooks) { outlooks[day + 1] } else { none }
  best_choice(@shoot, day, weather, left, @chance_outlooks[day + 1], cost_outlook)
}

// Returns the chance of finishing these scenes, before this day's weather is known.
pub fn Plan.chance_from(self, day: Size, left: SceneSet) -> Chance {
  require day <= @shoot.days.size, left.bits < set_count(@shoot.scenes.size)
  claim result.equals_ratio(best_weight(@shoot, day, left), all_weight(@shoot, day))

  Chance(@chance_outlooks[day][left.bits], weight_from(@shoot, day))
}

pub fn Plan.chance(self) -> Chance {
  claim result.equals_ratio(best_weight(@shoot, 0, @shoot.all_scenes()), all_weight(@shoot, 0))

  @chance_from(0, @shoot.all_scenes())
}

// Returns none if the shoot has no costs.
pub fn Plan.expected_cost(self) -> Money? {
  claim match result {
    some(cost) => @shoot.has_costs()
      and cost.equals_ratio(least_cost(@shoot, 0, @shoot.all_scenes()), all_weight(@shoot, 0))
    none => not @shoot.has_costs()
  }

  outlooks = try @cost_outlooks
  Money(outlooks[0][@shoot.all_scenes().bits].to_integer(), weight_from(@shoot, 0))
}

// Returns the weight of every run of weather from this day to the end.
pub fn weight_from(shoot: Shoot, first_day: Size) -> Nat {
  require first_day <= shoot.days.size
  claim result.value() == all_weight(shoot, first_day)

  var weight = Nat.from_u64(1)
  for day in reverse first_day..shoot.days.size {
    weight = shoot.days[day].total_weight().mul(weight)
  }

  weight
}
