// Works backward from the last day, to find the best choice for every morning.
import big { Nat }
import ./chance { Chance }
import ./money { Money }
import ./optimal {
  all_weight, best_over_choices, best_over_weather, best_weight, is_legal, least_cost,
  least_over_choices, least_over_weather, pickup_cost,
}
import ./scene_set { SceneId, SceneSet, set_count }
import ./shoot { Shoot, Weather }

// One morning's prospects: for each set of scenes that may be left, the weight of the runs of
// weather in which they get finished. These share a denominator, so they compare as they are.
type Outlook = List<Nat>

spec fn is_outlook(shoot: Shoot, day: Int, outlook: [Nat]) -> Bool {
  outlook.size == set_count(shoot.scenes.size) and every bits in 0..outlook.size {
    outlook[bits].value() == best_weight(shoot, day, SceneSet { bits: u32(bits) })
  }
}

// For each set of scenes that may be left on one morning, the weighted cost of its pickups.
type CostOutlook = List<Nat>

spec fn is_cost_outlook(shoot: Shoot, day: Int, outlook: [Nat]) -> Bool {
  outlook.size == set_count(shoot.scenes.size) and every bits in 0..outlook.size {
    outlook[bits].value() == least_cost(shoot, day, SceneSet { bits: u32(bits) })
  }
}

// There's an outlook for each day, and one for the morning after the last.
spec fn are_outlooks(shoot: Shoot, outlooks: [Outlook]) -> Bool {
  outlooks.size == shoot.days.size + 1
    and every day, outlook in outlooks { is_outlook(shoot, day, outlook) }
}

spec fn are_cost_outlooks(shoot: Shoot, outlooks: [CostOutlook]) -> Bool {
  outlooks.size == shoot.days.size + 1
    and every day, outlook in outlooks { is_cost_outlook(shoot, day, outlook) }
}

// The first half of a plan, which gives the chance of finishing without waiting for any cost. It
// makes no choices, since costs may decide between those that have equal chances.
pub type Draft { pub readonly shoot: Shoot, outlooks: List<Outlook> }
  claim are_outlooks(@shoot, @outlooks)
  claim @shoot.has_valid_calendar()

pub type Plan {
  pub readonly shoot: Shoot,
  outlooks: List<Outlook>,
  cost_outlooks: List<CostOutlook>?,
}
  claim are_outlooks(@shoot, @outlooks)
  claim (@cost_outlooks is not none) == @shoot.has_costs()
  claim if @cost_outlooks is some(outlooks) { are_cost_outlooks(@shoot, outlooks) }
  // **No hindsight.** The days that are listed before a morning have all passed by then, and no
  // date has two mornings.
  claim @shoot.has_valid_calendar()

pub fn Draft.new(shoot: Shoot) -> Draft {
  proved require shoot.has_valid_calendar()
  claim identical(result.shoot, shoot)

  days = shoot.days.size
  var outlooks = List.filled(days + 1, List<Nat>())
  outlooks[days] = outlook_at_end(shoot)
  for day in reverse 0..days {
    // Each day is worked out from the next, so all the later ones are already right.
    invariant every later in day..=days { is_outlook(shoot, later, outlooks[later]) }

    outlooks[day] = outlook_on(shoot, day, outlooks[day + 1])
  }

  Draft { shoot, outlooks }
}

pub fn Draft.chance(self) -> Chance {
  // **Exact.** This is the best chance of finishing, with nothing rounded.
  claim result.equals_ratio(best_weight(@shoot, 0, @shoot.all_scenes()), all_weight(@shoot, 0))

  Chance(@outlooks[0][@shoot.all_scenes().bits], weight_from(@shoot, 0))
}

// Works out the expected costs, if the shoot has any.
pub fn Draft.into_plan(take self) -> Plan {
  claim identical(result.shoot, old @shoot)

  cost_outlooks = if @shoot.has_costs() { some(all_cost_outlooks(self)) } else { none }
  Draft { shoot, outlooks } = take self
  Plan { shoot, outlooks, cost_outlooks }
}

pub fn Plan.new(shoot: Shoot) -> Plan {
  proved require shoot.has_valid_calendar()
  claim identical(result.shoot, shoot)

  Draft(shoot).into_plan()
}

// Returns the scene to shoot, or none to wait. It's told no weather but this morning's.
pub fn Plan.choice(self, day: Size, weather: Weather, left: SceneSet) -> SceneId? {
  require day < @shoot.days.size, left.bits < set_count(@shoot.scenes.size)

  // **Legal.** The scene is still to be shot, and its permit and the weather allow it.
  claim is_legal(@shoot, day, weather, left, result)

  // **Best.** No other choice leaves a better chance of finishing.
  claim best_weight(@shoot, day + 1, left.after(result))
    == best_over_choices(@shoot, day, weather, left, @shoot.scenes.size)

  // **Cheapest.** No other choice with that chance leaves a lower expected cost.
  claim if @shoot.has_costs() {
    least_cost(@shoot, day + 1, left.after(result))
      == least_over_choices(@shoot, day, weather, left, @shoot.scenes.size)
  }

  costs: [Nat]? = if @cost_outlooks is some(outlooks) { outlooks[day + 1] } else { none }
  best_choice(@shoot, day, weather, left, @outlooks[day + 1], costs)
}

// Returns the chance of finishing these scenes, before this day's weather is known.
pub fn Plan.chance_from(self, day: Size, left: SceneSet) -> Chance {
  require day <= @shoot.days.size, left.bits < set_count(@shoot.scenes.size)
  claim result.equals_ratio(best_weight(@shoot, day, left), all_weight(@shoot, day))

  Chance(@outlooks[day][left.bits], weight_from(@shoot, day))
}

pub fn Plan.chance(self) -> Chance {
  claim result.equals_ratio(best_weight(@shoot, 0, @shoot.all_scenes()), all_weight(@shoot, 0))

  @chance_from(0, @shoot.all_scenes())
}

// Returns none if the shoot has no costs.
pub fn Plan.expected_cost(self) -> Money? {
  claim match result {
    some(cost) => @shoot.has_costs()
      and cost.equals_ratio(least_cost(@shoot, 0, @shoot.all_scenes()), all_weight(@shoot, 0))
    none => not @shoot.has_costs()
  }

  outlooks = try @cost_outlooks
  Money(outlooks[0][@shoot.all_scenes().bits].to_integer(), weight_from(@shoot, 0))
}

// Returns the weight of every run of weather from this day to the end.
pub fn weight_from(shoot: Shoot, first_day: Size) -> Nat {
  require first_day <= shoot.days.size
  claim result.value() == all_weight(shoot, first_day)

  var weight = Nat.from_u64(1)
  for day in reverse first_day..shoot.days.size {
    weight = shoot.days[day].total_weight().mul(weight)
  }

  weight
}

// When the days have run out, only the empty set is finished.
fn outlook_at_end(shoot: Shoot) -> Outlook {
  claim is_outlook(shoot, shoot.days.size, result)

  var outlook = List.filled(set_count(shoot.scenes.size), Nat.zero())
  outlook[0] = Nat.from_u64(1)
  outlook
}

fn outlook_on(shoot: Shoot, day: Size, tomorrow: [Nat]) -> Outlook {
  proved require day < shoot.days.size and is_outlook(shoot, day + 1, tomorrow)
  claim is_outlook(shoot, day, result)

  var outlook = List<Nat>()
  for bits in 0..tomorrow.size {
    outlook.push(finishing_weight(shoot, day, SceneSet { bits: u32(bits) }, tomorrow))
  }

  outlook
}

fn finishing_weight(shoot: Shoot, day: Size, left: SceneSet, tomorrow: [Nat]) -> Nat {
  proved require day < shoot.days.size and is_outlook(shoot, day + 1, tomorrow)
  proved require left.bits < tomorrow.size
  claim result.value() == best_weight(shoot, day, left)

  var total = Nat.zero()
  for weather, weight in shoot.days[day].weights {
    invariant total.value() == best_over_weather(shoot, day, left, weather)

    choice = best_choice(shoot, day, weather, left, tomorrow)
    total = total.add(weight.mul(tomorrow[left.after(choice).bits]))
  }

  total
}

fn all_cost_outlooks(draft: Draft) -> List<CostOutlook> {
  claim are_cost_outlooks(draft.shoot, result)

  days = draft.shoot.days.size
  var costs = List.filled(days + 1, List<Nat>())
  costs[days] = cost_outlook_at_end(draft.shoot)
  for day in reverse 0..days {
    // As with chances, all the later days are already right.
    invariant every later in day..=days { is_cost_outlook(draft.shoot, later, costs[later]) }

    costs[day] = cost_outlook_on(draft.shoot, day, draft.outlooks[day + 1], costs[day + 1])
  }

  costs
}

// When the days have run out, each scene that's left is a pickup.
fn cost_outlook_at_end(shoot: Shoot) -> CostOutlook {
  claim is_cost_outlook(shoot, shoot.days.size, result)

  List.filled_by(set_count(shoot.scenes.size), bits => total_cost(shoot, SceneSet {
    bits: u32(bits),
  }))
}

fn total_cost(shoot: Shoot, left: SceneSet) -> Nat {
  claim result.value() == pickup_cost(shoot, left)

  costs = shoot.costs else panic("only a shoot with costs has pickups to pay for")
  var total = 0
  for id, cost in costs {
    if left.has(id) { total += cost }
  }

  Nat.from_u64(u64(total))
}

fn cost_outlook_on(shoot: Shoot, day: Size, tomorrow: [Nat], costs: [Nat]) -> CostOutlook {
  proved require day < shoot.days.size and is_outlook(shoot, day + 1, tomorrow)
  proved require is_cost_outlook(shoot, day + 1, costs)
  claim is_cost_outlook(shoot, day, result)

  List.filled_by(
    costs.size,
    bits => weighted_cost(shoot, day, SceneSet { bits: u32(bits) }, tomorrow, costs),
  )
}

fn weighted_cost(shoot: Shoot, day: Size, left: SceneSet, tomorrow: [Nat], costs: [Nat]) -> Nat {
  proved require day < shoot.days.size and is_outlook(shoot, day + 1, tomorrow)
  proved require left.bits < tomorrow.size and is_cost_outlook(shoot, day + 1, costs)
  claim result.value() == least_cost(shoot, day, left)

  var total = Nat.zero()
  for weather, weight in shoot.days[day].weights {
    invariant total.value() == least_over_weather(shoot, day, left, weather)

    choice = best_choice(shoot, day, weather, left, tomorrow, costs)
    total = total.add(weight.mul(costs[left.after(choice).bits]))
  }

  total
}

// `costs` is tomorrow's cost outlook, if costs are to decide between equal chances.
fn best_choice(
  shoot: Shoot,
  day: Size,
  weather: Weather,
  left: SceneSet,
  tomorrow: [Nat],
  costs: [Nat]? = none,
) -> SceneId? {
  proved require day < shoot.days.size and is_outlook(shoot, day + 1, tomorrow)
  proved require left.bits < tomorrow.size
  proved require if costs is some(outlook) { is_cost_outlook(shoot, day + 1, outlook) }
  claim is_legal(shoot, day, weather, left, result)
  claim best_weight(shoot, day + 1, left.after(result))
    == best_over_choices(shoot, day, weather, left, shoot.scenes.size)
  claim if costs is not none {
    least_cost(shoot, day + 1, left.after(result))
      == least_over_choices(shoot, day, weather, left, shoot.scenes.size)
  }

  var best: SceneId? = none
  for id, scene in shoot.scenes {
    invariant best_weight(shoot, day + 1, left.after(best))
      == best_over_choices(shoot, day, weather, left, id)
    invariant if costs is not none {
      least_cost(shoot, day + 1, left.after(best))
        == least_over_choices(shoot, day, weather, left, id)
    }

    if not left.has(id) or not scene.allows(shoot.days[day].date, weather) { continue }
    (after_scene, after_best) = (left.without(id).bits, left.after(best).bits)
    var order = tomorrow[after_scene].compare(tomorrow[after_best])
    if order == 0 and costs is some(outlook) {
      order = outlook[after_best].compare(outlook[after_scene])
    }

    if order > 0 or (order == 0 and wins_tie(shoot, id, best)) { best = id }
  }

  best
}

// Between equal chances and costs, shoot rather than wait, and hold back the scene that suits more
// weather.
fn wins_tie(shoot: Shoot, scene: SceneId, rival: SceneId?) -> Bool {
  other = rival else return true
  shoot.scenes[scene].suits.size < shoot.scenes[other].suits.size
}
