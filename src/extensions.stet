// What one more day, or one more day on a permit, would do for the chance of finishing.
import time { Date }
import ./chance { Chance }
import ./plan { Plan }
import ./scene_set { SceneId }
import ./shoot { Day, Scene, Shoot, Span, has_date }

// An extra day may come with some scenes' permits, carried over from the shooting day before it.
pub type Extension =
  | extra_day(day: Day, carried: List<SceneId>)
  | longer_permit(scene: SceneId, date: Date)

pub data Valuation { extension: Extension, chance: Chance, gain: Chance }

// Plans the shoot again with each extension alone. The most valuable comes first.
pub fn value_all(plan: Plan) -> List<Valuation> {
  var valuations = (extra_days(plan.shoot) + longer_permits(plan.shoot)).map(extension => {
    chance = Plan(extended(copy plan.shoot, extension)).chance()
    gain = chance.minus(plan.chance()) else panic("more freedom can't lower the best chance")
    Valuation { extension, chance, gain }
  })

  valuations.sort_with((a, b) => a.gain.is_above(b.gain))
  valuations
}

// If permits end with the shoot, neither a day nor a permit is worth anything without the other.
// So a day is also valued together with the permits that stop just before it.
fn extra_days(shoot: Shoot) -> List<Extension> {
  proved require shoot.has_valid_calendar()
  claim every extension in result { repeats_no_date(shoot, extension) }

  var extensions = List<Extension>()
  for day in days_on_offer(shoot) {
    extensions.push(:extra_day(day, []))
    carried = permits_ending_before(shoot, day.date)
    if not carried.is_empty() { extensions.push(:extra_day(day, carried)) }
  }

  extensions
}

// With no spare days listed, this offers the day after the last, with the last day's forecast.
fn days_on_offer(shoot: Shoot) -> List<Day> {
  proved require shoot.has_valid_calendar()
  claim every day in result { not has_date(shoot.days, day.date) }

  if shoot.spare_days.is_empty()
      and shoot.days.last() is some(last)
      and last.date.plus_days(1) is some(date) {
    return [Day { date, weights: last.weights }]
  }

  shoot.spare_days
}

fn permits_ending_before(shoot: Shoot, date: Date) -> List<SceneId> {
  previous = shoot.days.last_where(day => day.date < date) else return []
  var ending = List<SceneId>()
  for id, scene in shoot.scenes {
    if scene.is_permitted(previous.date) and not scene.is_permitted(date) { ending.push(id) }
  }

  ending
}

fn longer_permits(shoot: Shoot) -> List<Extension> {
  claim every extension in result { extension is :longer_permit(_, _) }

  var extensions = List<Extension>()
  for id, scene in shoot.scenes {
    for date in dates_beside_permit(scene, shoot.days) { extensions.push(:longer_permit(id, date)) }
  }

  extensions
}

// The nearest shooting day on each side of each span, unless the permit covers it already.
fn dates_beside_permit(scene: Scene, days: [Day]) -> List<Date> {
  spans = scene.permit else return []
  var dates = Set<Date>()
  for span in spans {
    if days.last_where(day => day.date < span.first) is some(earlier) { dates.add(earlier.date) }
    if days.first_where(day => day.date > span.last) is some(later) { dates.add(later.date) }
  }

  dates.keys().filter(date => not scene.is_permitted(date)).sorted()
}

spec fn repeats_no_date(shoot: Shoot, extension: Extension) -> Bool {
  if extension is :extra_day(day, _) { not has_date(shoot.days, day.date) } else { true }
}

fn extended(take shoot: Shoot, extension: Extension) -> Shoot {
  proved require shoot.has_valid_calendar() and repeats_no_date(shoot, extension)
  claim result.has_valid_calendar()

  match extension {
    :extra_day(extra, carried) => {
      shoot.days.insert(shoot.days.count(day => day.date < extra.date), extra)
      shoot.spare_days.retain(spare => spare.date != extra.date)
      for scene in carried { add_to_permit(edit shoot.scenes[scene], extra.date) }
    }
    :longer_permit(scene, date) => add_to_permit(edit shoot.scenes[scene], date)
  }

  shoot
}

fn add_to_permit(edit scene: Scene, date: Date) {
  edit spans = scene.permit else panic("only a scene with a permit gets a longer one")
  spans.push(Span { first: date, last: date })
}
