// Which extensions have to be valued, and what their values mean. None of this runs: the claims in
// extensions.stet refer to it.
import time { Date }
import ./chance { Chance }
import ./extensions { Extension, Group, Valuation }
import ./money { Money }
import ./optimal { all_weight, best_weight, least_cost }
import ./scene_set { SceneId }
import ./shoot { Day, Scene, Shoot, Span, has_date }

// True if one date is before another, with no shooting day between them.
pub spec fn is_just_before(days: [Day], earlier: Date, later: Date) -> Bool {
  earlier < later and every day in days { not (earlier < day.date and day.date < later) }
}

pub spec fn is_beside_span(days: [Day], span: Span, date: Date) -> Bool {
  has_date(days, date)
    and (is_just_before(days, date, span.first) or is_just_before(days, span.last, date))
}

pub spec fn lengthens_permit(days: [Day], scene: Scene, date: Date) -> Bool {
  spans = scene.permit else return false
  not scene.is_permitted(date) and any span in spans { is_beside_span(days, span, date) }
}

// True if the scene's permit covers the shooting day before this date, but not the date itself.
pub spec fn permit_ends_before(days: [Day], scene: Scene, date: Date) -> Bool {
  not scene.is_permitted(date) and any day in days {
    is_just_before(days, day.date, date) and scene.is_permitted(day.date)
  }
}

// True if the scene's permit covers the shooting day after this date, but not the date itself.
pub spec fn permit_starts_after(days: [Day], scene: Scene, date: Date) -> Bool {
  not scene.is_permitted(date) and any day in days {
    is_just_before(days, date, day.date) and scene.is_permitted(day.date)
  }
}

// This doesn't read Group's columns, so that a slip in that table fails the proof.
pub spec fn is_in_group(days: [Day], scene: Scene, date: Date, group: Group) -> Bool {
  match group {
    :alone => false
    :ending => permit_ends_before(days, scene, date)
    :starting => permit_starts_after(days, scene, date)
    :both => permit_ends_before(days, scene, date) or permit_starts_after(days, scene, date)
  }
}

// These are just the group's scenes, in order and with none twice.
pub spec fn lists_group(shoot: Shoot, date: Date, group: Group, scenes: [SceneId]) -> Bool {
  every later in 1..scenes.size { scenes[later - 1] < scenes[later] } and every id: SceneId {
    scenes.has(id)
      == (id < shoot.scenes.size and is_in_group(shoot.days, shoot.scenes[id], date, group))
  }
}

pub spec fn is_day_on_offer(shoot: Shoot, day: Day) -> Bool {
  if shoot.spare_days.size > 0 { return shoot.spare_days.has(day) }
  last = shoot.days.last() else return false
  last.date.plus_days(1) == day.date and day.weights == last.weights
}

pub spec fn offers_group(shoot: Shoot, extensions: [Extension], day: Day, group: Group) -> Bool {
  any extension in extensions {
    extension is :extra_day(extra, carried)
      and extra == day
      and lists_group(shoot, day.date, group, carried)
  }
}

// The day is listed with each group of permits. Groups that have the same scenes share a line.
pub spec fn offers_day(shoot: Shoot, extensions: [Extension], day: Day) -> Bool {
  every group: Group { offers_group(shoot, extensions, day, group) }
}

pub spec fn has_every_extra_day(shoot: Shoot, extensions: [Extension]) -> Bool {
  every day: Day {
    if is_day_on_offer(shoot, day) { offers_day(shoot, extensions, day) }
  }
}

// What a line says of its change: the date, and the scenes that go with the day or the permit.
pub spec fn is_same_line(a: Extension, b: Extension) -> Bool {
  if a is :extra_day(day, carried) and b is :extra_day(other_day, other_carried) {
    return day.date == other_day.date and carried == other_carried
  }

  a == b
}

pub spec fn repeats_no_line(extensions: [Extension]) -> Bool {
  every later in 0..extensions.size {
    every earlier in 0..later { not is_same_line(extensions[earlier], extensions[later]) }
  }
}

// An extra day is only listed if it's on offer, and only with one of its groups of permits.
pub spec fn has_no_other_extra_day(shoot: Shoot, extensions: [Extension]) -> Bool {
  every extension in extensions {
    if extension is :extra_day(day, carried) {
      is_day_on_offer(shoot, day)
        and any group: Group { lists_group(shoot, day.date, group, carried) }
    }
  }
}

pub spec fn has_just_the_longer_permits(
  days: [Day],
  scenes: [Scene],
  extensions: [Extension],
) -> Bool {
  every id: SceneId {
    every date: Date {
      extensions.has(:longer_permit(id, date))
        == (id < scenes.size and lengthens_permit(days, scenes[id], date))
    }
  }
}

// The scene needs the same weather, and its permit gains just this date, if there is one.
pub spec fn gains_only(scene: Scene, added: Date?, changed: Scene) -> Bool {
  changed.suits == scene.suits and every date: Date {
    changed.is_permitted(date) == (scene.is_permitted(date) or added == date)
  }
}

pub spec fn permits_gain(scenes: [Scene], ids: [SceneId], date: Date, changed: [Scene]) -> Bool {
  changed.size == scenes.size and every id, scene in scenes {
    gains_only(scene, if any listed in ids { listed == id } { date } else { none }, changed[id])
  }
}

// True if `changed` is the shoot with this extension, and no other change that affects its plan.
pub spec fn is_extended(shoot: Shoot, extension: Extension, changed: Shoot) -> Bool {
  changed.has_valid_calendar() and changed.costs == shoot.costs and match extension {
    :extra_day(extra, carried) => is_permutation(changed.days, shoot.days + [extra])
      and permits_gain(shoot.scenes, carried, extra.date, changed.scenes)
    :longer_permit(scene, date) =>
      changed.days == shoot.days and permits_gain(shoot.scenes, [scene], date, changed.scenes)
  }
}

pub spec fn is_best_chance(shoot: Shoot, chance: Chance) -> Bool {
  chance.equals_ratio(best_weight(shoot, 0, shoot.all_scenes()), all_weight(shoot, 0))
}

pub spec fn is_expected_cost(shoot: Shoot, cost: Money) -> Bool {
  cost.equals_ratio(least_cost(shoot, 0, shoot.all_scenes()), all_weight(shoot, 0))
}

pub spec fn is_right_saving(shoot: Shoot, changed: Shoot, saving: Money?) -> Bool {
  amount = saving else return not shoot.has_costs()
  shoot.has_costs() and any base: Money {
    any cost: Money {
      is_expected_cost(shoot, base)
        and is_expected_cost(changed, cost)
        and amount.is_difference(base, cost)
    }
  }
}

pub spec fn is_right_value(shoot: Shoot, valuation: Valuation) -> Bool {
  any changed: Shoot {
    is_extended(shoot, valuation.extension, changed)
      and is_best_chance(changed, valuation.chance)
      and is_right_saving(shoot, changed, valuation.saving)
  }
    and any base: Chance {
      is_best_chance(shoot, base) and valuation.gain.is_difference(valuation.chance, base)
    }
}
