// What one more day, or one more day on a permit, would do for the chance of finishing and the
// expected cost.
import time { Date }
import ./chance { Chance }
import ./extension_rules {
  has_every_extra_day, has_just_the_longer_permits, gains_only, is_beside_span, is_best_chance,
  is_extended, is_right_saving, is_right_value, permits_gain, is_day_on_offer, lengthens_permit,
  lists_group, offers_day, offers_group, has_no_other_extra_day, repeats_no_line,
}
import ./money { Money }
import ./plan { Plan }
import ./scene_set { SceneId }
import ./shoot { Day, Scene, Shoot, Span, has_date, is_in_date_order }

// An extra day may come with some scenes' permits, carried over from the shooting days beside it.
pub type Extension =
  | extra_day(day: Day, carried: List<SceneId>)
  | longer_permit(scene: SceneId, date: Date)

pub fn Extension.date(self) -> Date {
  match self {
    :extra_day(day, _) => day.date
    :longer_permit(_, date) => date
  }
}

// The permits that an extra day is valued with, in the order of its lines. An ending permit covers
// the shooting day before it, and a starting one the shooting day after, but not the day itself.
pub table Group | has_ending: Bool | has_starting: Bool {
  alone         | false            | false
  ending        | true             | false
  starting      | false            | true
  both          | true             | true
}

// There's a saving if the shoot has costs. It's negative if a change opens a costlier way to
// finish.
pub data Valuation { extension: Extension, chance: Chance, gain: Chance, saving: Money? }

// Plans the shoot again with each extension alone. The most valuable comes first.
pub fn value_all(plan: Plan) -> List<Valuation> {
  claim is_permutation(result.map(valuation => valuation.extension), all_on_offer(plan.shoot))

  // **True values.** Each chance is the best for the shoot with just that change, and each gain is
  // exactly what that adds to the shoot's own. Each saving is exactly what it takes off the cost.
  claim every valuation in result { is_right_value(plan.shoot, valuation) }

  var valuations = all_on_offer(plan.shoot).map(extension => value(plan, extension))
  valuations.sort_with((a, b) => is_worth_more(a, b))
  valuations
}

fn is_worth_more(a: Valuation, b: Valuation) -> Bool {
  if a.gain != b.gain { return a.gain.is_above(b.gain) }
  a.saving is some(saving) and b.saving is some(other) and saving.is_above(other)
}

fn value(plan: Plan, extension: Extension) -> Valuation {
  proved require repeats_no_date(plan.shoot, extension)
  claim result.extension == extension and is_right_value(plan.shoot, result)

  changed = Plan(extended(copy plan.shoot, extension))
  chance = changed.chance()
  base = plan.chance()
  gain = chance.minus(base) else panic("more freedom can't lower the best chance")
  Valuation { extension, chance, gain, saving: saving_from(plan, changed) }
}

fn saving_from(plan: Plan, changed: Plan) -> Money? {
  proved require changed.shoot.costs == plan.shoot.costs
  claim is_right_saving(plan.shoot, changed.shoot, result)

  base = try plan.expected_cost()
  base.minus(try changed.expected_cost())
}

fn all_on_offer(shoot: Shoot) -> List<Extension> {
  proved require shoot.has_valid_calendar()
  claim every extension in result { repeats_no_date(shoot, extension) }

  // **Nothing overlooked.** Every extra day is offered, and so is each shooting day beside a
  // permit.
  claim has_every_extra_day(shoot, result)
    and has_just_the_longer_permits(shoot.days, shoot.scenes, result)

  // **Nothing needless.** No other extra day is offered, and no line is given twice.
  claim has_no_other_extra_day(shoot, result) and repeats_no_line(result)

  extra_days(shoot) + longer_permits(shoot)
}

// If permits start or end with the shoot, neither a day nor a permit is worth anything without the
// other. So a day is also valued together with the permits that stop just short of it.
fn extra_days(shoot: Shoot) -> List<Extension> {
  proved require shoot.has_valid_calendar()
  claim every extension in result {
    extension is :extra_day(_, _) and repeats_no_date(shoot, extension)
  }

  claim has_every_extra_day(shoot, result)
  claim has_no_other_extra_day(shoot, result) and repeats_no_line(result)

  var extensions = List<Extension>()
  days = days_on_offer(shoot)
  for done, day in days {
    invariant every earlier in days[..done] { offers_day(shoot, extensions, earlier) }

    for position, group in Group.all {
      // The groups so far are listed. Without this, the proof takes a long search.
      invariant every seen: Group {
        if Int(seen) < position { offers_group(shoot, extensions, day, seen) }
      }

      extensions.push_unique(:extra_day(day, permits_in(shoot, day.date, group)))
    }
  }

  extensions
}

// With no spare days listed, this offers the day after the last, with the last day's forecast.
fn days_on_offer(shoot: Shoot) -> List<Day> {
  proved require shoot.has_valid_calendar()
  claim every day in result { not has_date(shoot.days, day.date) }
  claim result.all_distinct(day => day.date)
  claim every day: Day { result.has(day) == is_day_on_offer(shoot, day) }

  if shoot.spare_days.is_empty()
      and shoot.days.last() is some(last)
      and last.date.plus_days(1) is some(date) {
    return [Day { date, weights: last.weights }]
  }

  shoot.spare_days
}

fn permits_in(shoot: Shoot, date: Date, group: Group) -> List<SceneId> {
  proved require is_in_date_order(shoot.days)
  claim lists_group(shoot, date, group, result)

  previous = shoot.days.last_where(day => day.date < date)
  next = shoot.days.first_where(day => day.date > date)
  var carried = List<SceneId>()
  for id, scene in shoot.scenes {
    if scene.is_permitted(date) { continue }
    is_ending = previous is some(day) and scene.is_permitted(day.date)
    is_starting = next is some(day) and scene.is_permitted(day.date)
    if (group.has_ending and is_ending) or (group.has_starting and is_starting) { carried.push(id) }
  }

  carried
}

fn longer_permits(shoot: Shoot) -> List<Extension> {
  proved require is_in_date_order(shoot.days)
  claim every extension in result { extension is :longer_permit(_, _) }
  claim has_just_the_longer_permits(shoot.days, shoot.scenes, result)
  claim repeats_no_line(result)

  var extensions = List<Extension>()
  for id, scene in shoot.scenes {
    invariant has_just_the_longer_permits(shoot.days, shoot.scenes[..id], extensions)

    extensions += dates_beside_permit(scene, shoot.days)
      .map(date => Extension.longer_permit(id, date))
  }

  extensions
}

// The nearest shooting day on each side of each span, unless the permit covers it already.
fn dates_beside_permit(scene: Scene, days: [Day]) -> List<Date> {
  proved require is_in_date_order(days)
  claim every date: Date { result.has(date) == lengthens_permit(days, scene, date) }
  claim result.all_distinct(date => date)

  spans = scene.permit else return []
  var dates = Set<Date>()
  for done, span in spans {
    invariant every date: Date {
      dates.has(date) == any seen in spans[..done] { is_beside_span(days, seen, date) }
    }

    if days.last_where(day => day.date < span.first) is some(earlier) { dates.add(earlier.date) }
    if days.first_where(day => day.date > span.last) is some(later) { dates.add(later.date) }
  }

  dates.keys().filter(date => not scene.is_permitted(date)).sorted()
}

spec fn repeats_no_date(shoot: Shoot, extension: Extension) -> Bool {
  if extension is :extra_day(day, _) { not has_date(shoot.days, day.date) } else { true }
}

fn extended(take shoot: Shoot, extension: Extension) -> Shoot {
  proved require shoot.has_valid_calendar() and repeats_no_date(shoot, extension)
  claim result.has_valid_calendar()
  claim is_extended(old shoot, extension, result)

  match extension {
    :extra_day(extra, carried) => {
      shoot.days.insert(shoot.days.count(day => day.date < extra.date), extra)
      shoot.spare_days.retain(spare => spare.date != extra.date)
      for done, scene in carried {
        invariant permits_gain((old shoot).scenes, carried[..done], extra.date, shoot.scenes)

        add_to_permit(edit shoot.scenes[scene], extra.date)
      }
    }
    :longer_permit(scene, date) => add_to_permit(edit shoot.scenes[scene], date)
  }

  shoot
}

fn add_to_permit(edit scene: Scene, date: Date) {
  claim gains_only(old scene, date, scene)

  edit spans = scene.permit else panic("only a scene with a permit gets a longer one")
  spans.push(Span { first: date, last: date })
}
