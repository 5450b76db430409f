// Which extensions have to be valued. None of this runs: the claims in extensions.stet refer to it.
import time { Date }
import ./extensions { Extension }
import ./scene_set { SceneId }
import ./shoot { Day, Scene, Shoot, Span, has_date }

// True if one date is before another, with no shooting day between them.
pub spec fn is_just_before(days: [Day], earlier: Date, later: Date) -> Bool {
  earlier < later and every day in days { not (earlier < day.date and day.date < later) }
}

pub spec fn is_beside_span(days: [Day], span: Span, date: Date) -> Bool {
  has_date(days, date)
    and (is_just_before(days, date, span.first) or is_just_before(days, span.last, date))
}

pub spec fn lengthens_permit(days: [Day], scene: Scene, date: Date) -> Bool {
  spans = scene.permit else return false
  not scene.is_permitted(date) and any span in spans { is_beside_span(days, span, date) }
}

// True if the scene's permit covers the shooting day before this date, but not the date itself.
pub spec fn permit_ends_before(days: [Day], scene: Scene, date: Date) -> Bool {
  not scene.is_permitted(date) and any day in days {
    is_just_before(days, day.date, date) and scene.is_permitted(day.date)
  }
}

pub spec fn lists_ending_permits(shoot: Shoot, date: Date, scenes: [SceneId]) -> Bool {
  every id: SceneId {
    scenes.has(id)
      == (id < shoot.scenes.size and permit_ends_before(shoot.days, shoot.scenes[id], date))
  }
}

pub spec fn is_day_on_offer(shoot: Shoot, day: Day) -> Bool {
  if shoot.spare_days.size > 0 { return shoot.spare_days.has(day) }
  last = shoot.days.last() else return false
  last.date.plus_days(1) == day.date and day.weights == last.weights
}

// The day is listed alone, and also with all the permits that end just before it.
pub spec fn offers_day(shoot: Shoot, extensions: [Extension], day: Day) -> Bool {
  extensions.has(:extra_day(day, [])) and any extension in extensions {
    extension is :extra_day(extra, carried)
      and extra == day
      and lists_ending_permits(shoot, day.date, carried)
  }
}

pub spec fn has_every_extra_day(shoot: Shoot, extensions: [Extension]) -> Bool {
  every day: Day {
    if is_day_on_offer(shoot, day) { offers_day(shoot, extensions, day) }
  }
}

pub spec fn has_just_the_longer_permits(
  days: [Day],
  scenes: [Scene],
  extensions: [Extension],
) -> Bool {
  every id: SceneId {
    every date: Date {
      extensions.has(:longer_permit(id, date))
        == (id < scenes.size and lengthens_permit(days, scenes[id], date))
    }
  }
}
