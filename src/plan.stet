// Works backward from the last day, to find the best choice for every morning.
import big { Nat }
import ./chance { Chance }
import ./optimal { all_weight, best_over_choices, best_over_weather, best_weight, is_legal }
import ./scene_set { SceneId, SceneSet, set_count }
import ./shoot { Shoot, Weather }

// One morning's prospects: for each set of scenes that may be left, the weight of the runs of
// weather in which they get finished. These share a denominator, so they compare as they are.
type Outlook = List<Nat>

spec fn is_outlook(shoot: Shoot, day: Int, outlook: [Nat]) -> Bool {
  outlook.size == set_count(shoot.scenes.size) and every bits in 0..outlook.size {
    outlook[bits].value() == best_weight(shoot, day, SceneSet { bits: u32(bits) })
  }
}

// There's an outlook for each day, and one for the morning after the last.
pub type Plan { pub readonly shoot: Shoot, outlooks: List<Outlook> }
  claim @outlooks.size == @shoot.days.size + 1
  claim every day, outlook in @outlooks { is_outlook(@shoot, day, outlook) }
  // **No hindsight.** The days that are listed before a morning have all passed by then, and no
  // date has two mornings.
  claim @shoot.has_valid_calendar()

pub fn Plan.new(shoot: Shoot) -> Plan {
  proved require shoot.has_valid_calendar()
  claim identical(result.shoot, shoot)

  days = shoot.days.size
  var outlooks = List.filled(days + 1, List<Nat>())
  outlooks[days] = outlook_at_end(shoot)
  for day in reverse 0..days {
    // Each day is worked out from the next, so all the later ones are already right.
    invariant every later in day..=days { is_outlook(shoot, later, outlooks[later]) }

    outlooks[day] = outlook_on(shoot, day, outlooks[day + 1])
  }

  Plan { shoot, outlooks }
}

// Returns the scene to shoot, or none to wait. It's told no weather but this morning's.
pub fn Plan.choice(self, day: Size, weather: Weather, left: SceneSet) -> SceneId? {
  require day < @shoot.days.size, left.bits < set_count(@shoot.scenes.size)

  // **Legal.** The scene is still to be shot, and its permit and the weather allow it.
  claim is_legal(@shoot, day, weather, left, result)

  // **Best.** No other choice leaves a better chance of finishing.
  claim best_weight(@shoot, day + 1, left.after(result))
    == best_over_choices(@shoot, day, weather, left, @shoot.scenes.size)

  best_choice(@shoot, day, weather, left, @outlooks[day + 1])
}

// Returns the chance of finishing these scenes, before this day's weather is known.
pub fn Plan.chance_from(self, day: Size, left: SceneSet) -> Chance {
  require day <= @shoot.days.size, left.bits < set_count(@shoot.scenes.size)
  claim result.equals_ratio(best_weight(@shoot, day, left), all_weight(@shoot, day))

  Chance(@outlooks[day][left.bits], weight_from(@shoot, day))
}

pub fn Plan.chance(self) -> Chance {
  // **Exact.** This is the best chance of finishing, with nothing rounded.
  claim result.equals_ratio(best_weight(@shoot, 0, @shoot.all_scenes()), all_weight(@shoot, 0))

  @chance_from(0, @shoot.all_scenes())
}

fn weight_from(shoot: Shoot, first_day: Size) -> Nat {
  require first_day <= shoot.days.size
  claim result.value() == all_weight(shoot, first_day)

  var weight = Nat.from_u64(1)
  for day in reverse first_day..shoot.days.size {
    weight = shoot.days[day].total_weight().mul(weight)
  }

  weight
}

// When the days have run out, only the empty set is finished.
fn outlook_at_end(shoot: Shoot) -> Outlook {
  claim is_outlook(shoot, shoot.days.size, result)

  var outlook = List.filled(set_count(shoot.scenes.size), Nat.zero())
  outlook[0] = Nat.from_u64(1)
  outlook
}

fn outlook_on(shoot: Shoot, day: Size, tomorrow: [Nat]) -> Outlook {
  proved require day < shoot.days.size and is_outlook(shoot, day + 1, tomorrow)
  claim is_outlook(shoot, day, result)

  var outlook = List<Nat>()
  for bits in 0..tomorrow.size {
    outlook.push(finishing_weight(shoot, day, SceneSet { bits: u32(bits) }, tomorrow))
  }

  outlook
}

fn finishing_weight(shoot: Shoot, day: Size, left: SceneSet, tomorrow: [Nat]) -> Nat {
  proved require day < shoot.days.size and is_outlook(shoot, day + 1, tomorrow)
  proved require left.bits < tomorrow.size
  claim result.value() == best_weight(shoot, day, left)

  var total = Nat.zero()
  for weather, weight in shoot.days[day].weights {
    invariant total.value() == best_over_weather(shoot, day, left, weather)

    choice = best_choice(shoot, day, weather, left, tomorrow)
    total = total.add(weight.mul(tomorrow[left.after(choice).bits]))
  }

  total
}

fn best_choice(
  shoot: Shoot,
  day: Size,
  weather: Weather,
  left: SceneSet,
  tomorrow: [Nat],
) -> SceneId? {
  proved require day < shoot.days.size and is_outlook(shoot, day + 1, tomorrow)
  proved require left.bits < tomorrow.size
  claim is_legal(shoot, day, weather, left, result)
  claim best_weight(shoot, day + 1, left.after(result))
    == best_over_choices(shoot, day, weather, left, shoot.scenes.size)

  var best: SceneId? = none
  for id, scene in shoot.scenes {
    invariant best_weight(shoot, day + 1, left.after(best))
      == best_over_choices(shoot, day, weather, left, id)

    if not left.has(id) or not scene.allows(shoot.days[day].date, weather) { continue }
    order = tomorrow[left.without(id).bits].compare(tomorrow[left.after(best).bits])
    if order > 0 or (order == 0 and wins_tie(shoot, id, best)) { best = id }
  }

  best
}

// Between equal chances, shoot rather than wait, and hold back the scene that suits more weather.
fn wins_tie(shoot: Shoot, scene: SceneId, rival: SceneId?) -> Bool {
  other = rival else return true
  shoot.scenes[scene].suits.size < shoot.scenes[other].suits.size
}
