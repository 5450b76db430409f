// What a decision sheet has to give a crew. None of this runs: the sheet's claims refer to it.
import ./choices { finished_crew_waits, no_choice_does_better, some_choice_is_best }
import ./optimal {
  all_weight, best_over_choices, best_over_weather, best_weight, is_legal, kinds_on, least_cost,
  least_over_choices, least_over_weather, pickup_cost,
}
import ./scene_set { SceneId, SceneSet }
import ./sheet { Call, Page, Row }
import ./shoot { Shoot, Weather }
import ./strategies { finishing_needs_a_permit, zero_means_impossible }

// **The best call.** It's legal, and no legal choice leaves a higher chance of finishing. It's
// starred, or "lost" if the shoot has no costs, just when no legal choice leaves any chance. With
// costs, it's also the cheapest of the choices that have its chance.
pub spec fn is_best_call(
  shoot: Shoot,
  day: Int,
  weather: Weather,
  left: SceneSet,
  call: Call,
) -> Bool {
  chosen: SceneId? = if call is :shoot(scene) | :starred(some(scene)) { scene } else { none }
  worth = if call is :lost { 0 } else { best_weight(shoot, day + 1, left.after(chosen)) }
  0 <= day < shoot.days.size
    and is_legal(shoot, day, weather, left, chosen)
    and match call {
      :shoot(_) | :wait => worth > 0
      :starred(_) => worth == 0 and shoot.has_costs()
      :lost => not shoot.has_costs()
    }
    and (not shoot.has_costs()
      or least_cost(shoot, day + 1, left.after(chosen))
        == least_over_choices(shoot, day, weather, left, shoot.scenes.size))
    and best_weight(shoot, day + 1, left) <= worth
    and every other in 0..shoot.scenes.size {
      if is_legal(shoot, day, weather, left, other) {
        best_weight(shoot, day + 1, left.without(other)) <= worth
      }
    }
}

pub spec fn is_right_row(shoot: Shoot, day: Int, weather: [Weather], row: Row) -> Bool {
  row.chance.equals_ratio(best_weight(shoot, day, row.left), all_weight(shoot, day))
    and row.calls.size == weather.size
    and every column, call in row.calls {
      is_best_call(shoot, day, weather[column], row.left, call)
    }
}

pub spec fn is_right_page(shoot: Shoot, day: Int, page: Page) -> Bool {
  page.day == day
    and day < shoot.days.size
    and every weather, weight in shoot.days[day].weights {
      page.weather.has(weather) == (weight.value() > 0)
    }
    and page.rows.all_distinct(row => row.left)
    and every row in page.rows { is_right_row(shoot, day, page.weather, row) }
}

pub spec fn has_right_pages(shoot: Shoot, sheet: [Page]) -> Bool {
  every day, page in sheet { is_right_page(shoot, day, page) }
}

// True if a crew that has these scenes left on this morning has finished, or can find its row.
pub spec fn guides(sheet: [Page], day: Int, left: SceneSet) -> Bool {
  left.is_empty() or (0 <= day < sheet.size and any row in sheet[day].rows { row.left == left })
}

pub spec fn leads_to(left: SceneSet, call: Call, next: SceneSet) -> Bool {
  match call {
    :shoot(scene) => next == left.without(scene)
    :wait => next == left
    :starred(choice) => next == left.after(choice)
    :lost => false
  }
}

pub spec fn may_lead_to(rows: [Row], next: SceneSet) -> Bool {
  any row in rows {
    any call in row.calls { leads_to(row.left, call, next) }
  }
}

// True if a crew has these scenes left at the start, or after a call on the previous day's page.
pub spec fn is_reached(shoot: Shoot, sheet: [Page], day: Int, left: SceneSet) -> Bool {
  require 0 <= day <= sheet.size

  if day == 0 { left == shoot.all_scenes() } else { may_lead_to(sheet[day - 1].rows, left) }
}

pub spec fn is_complete(shoot: Shoot, sheet: [Page]) -> Bool {
  every day in 0..min(sheet.size + 1, shoot.days.size) {
    every left: SceneSet {
      if is_reached(shoot, sheet, day, left) { guides(sheet, day, left) }
    }
  }
}

pub spec fn has_no_needless_row(shoot: Shoot, sheet: [Page]) -> Bool {
  every day, page in sheet {
    every row in page.rows {
      not row.left.is_empty() and is_reached(shoot, sheet, day, row.left)
    }
  }
}

// The scenes that are left after a crew looks up its call, or none if that's "lost" or missing.
spec fn after_call(sheet: [Page], day: Int, weather: Weather, left: SceneSet) -> SceneSet? {
  if left.is_empty() { return left }
  page = try sheet.get(day)
  row = try page.rows.first_where(listed => listed.left == left)
  match try row.calls.get(try page.weather.find(weather)) {
    :shoot(scene) => left.without(scene)
    :wait => left
    :starred(choice) => left.after(choice)
    :lost => none
  }
}

// The weight of the runs of weather in which a crew that has only the sheet finishes. Of today's
// weather, this counts the first `kinds`.
pub spec fn sheet_weight(shoot: Shoot, sheet: [Page], day: Int, left: SceneSet, kinds: Int) -> Int {
  require 0 <= day, 0 <= kinds <= kinds_on(shoot, day)
  decreases (shoot.days.size - day, kinds)

  if day >= shoot.days.size {
    return if left.is_empty() { 1 } else { 0 }
  }

  if kinds == 0 { return 0 }
  weather: Weather = kinds - 1
  others = sheet_weight(shoot, sheet, day, left, weather)
  next = after_call(sheet, day, weather, left) else return others
  later = sheet_weight(shoot, sheet, day + 1, next, kinds_on(shoot, day + 1))
  others + shoot.days[day].weights[weather].value() * later
}

pub proof fn sheet_is_attained(shoot: Shoot, sheet: [Page], day: Int, left: SceneSet, kinds: Int) {
  require is_complete(shoot, sheet), has_right_pages(shoot, sheet)
  require 0 <= day, 0 <= kinds <= kinds_on(shoot, day)
  require day >= shoot.days.size or guides(sheet, day, left)
  decreases (shoot.days.size - day, kinds)
  claim sheet_weight(shoot, sheet, day, left, kinds)
    == if day < shoot.days.size {
      best_over_weather(shoot, day, left, kinds)
    } else {
      best_weight(shoot, day, left)
    }

  if day < shoot.days.size and kinds > 0 {
    weather: Weather = kinds - 1
    sheet_is_attained(shoot, sheet, day, left, weather)
    if shoot.days[day].weights[weather].value() > 0 {
      call_is_found(shoot, sheet, day, weather, left)
      if after_call(sheet, day, weather, left) is some(next) {
        sheet_is_attained(shoot, sheet, day + 1, next, kinds_on(shoot, day + 1))
      }
    }
  }
}

// A crew that has a row today finds a best call in it, and has a row tomorrow.
proof fn call_is_found(shoot: Shoot, sheet: [Page], day: Int, weather: Weather, left: SceneSet) {
  require is_complete(shoot, sheet), has_right_pages(shoot, sheet)
  require weather < kinds_on(shoot, day), shoot.days[day].weights[weather].value() > 0
  require guides(sheet, day, left)

  spec best = best_over_choices(shoot, day, weather, left, shoot.scenes.size)
  claim match after_call(sheet, day, weather, left) {
    some(next) => best_weight(shoot, day + 1, next) == best
      and (day + 1 == shoot.days.size or guides(sheet, day + 1, next))
    none => best == 0
  }

  no_choice_does_better(shoot, day, weather, left, shoot.scenes.size)
  some_choice_is_best(shoot, day, weather, left, shoot.scenes.size)
  zero_means_impossible(shoot, day + 1, left)
}

// The weighted cost of the pickups that are left to a crew that has only the sheet. Of today's
// weather, this counts the first `kinds`.
pub spec fn sheet_cost(shoot: Shoot, sheet: [Page], day: Int, left: SceneSet, kinds: Int) -> Int {
  require 0 <= day, 0 <= kinds <= kinds_on(shoot, day)
  decreases (shoot.days.size - day, kinds)

  if day >= shoot.days.size { return pickup_cost(shoot, left) }
  if kinds == 0 { return 0 }
  weather: Weather = kinds - 1
  next = after_call(sheet, day, weather, left) else left
  later = sheet_cost(shoot, sheet, day + 1, next, kinds_on(shoot, day + 1))
  sheet_cost(shoot, sheet, day, left, weather) + shoot.days[day].weights[weather].value() * later
}

// The weight of the runs of weather in which that crew never shoots this scene.
pub spec fn unshot_weight(
  shoot: Shoot,
  sheet: [Page],
  scene: SceneId,
  day: Int,
  left: SceneSet,
  kinds: Int,
) -> Int {
  require 0 <= day, 0 <= kinds <= kinds_on(shoot, day)
  decreases (shoot.days.size - day, kinds)
  claim left.has(scene) or result == 0

  if day >= shoot.days.size {
    return if left.has(scene) { 1 } else { 0 }
  }

  if kinds == 0 { return 0 }
  weather: Weather = kinds - 1
  next = after_call(sheet, day, weather, left) else left
  later = unshot_weight(shoot, sheet, scene, day + 1, next, kinds_on(shoot, day + 1))
  unshot_weight(shoot, sheet, scene, day, left, weather)
    + shoot.days[day].weights[weather].value() * later
}

pub proof fn sheet_cost_is_least(
  shoot: Shoot,
  sheet: [Page],
  day: Int,
  left: SceneSet,
  kinds: Int,
) {
  require is_complete(shoot, sheet), has_right_pages(shoot, sheet)
  require 0 <= day, 0 <= kinds <= kinds_on(shoot, day)
  require day >= shoot.days.size or guides(sheet, day, left)
  decreases (shoot.days.size - day, kinds)
  claim if shoot.has_costs() {
    sheet_cost(shoot, sheet, day, left, kinds)
      == if day < shoot.days.size {
        least_over_weather(shoot, day, left, kinds)
      } else {
        least_cost(shoot, day, left)
      }
  }

  if shoot.has_costs() and day < shoot.days.size and kinds > 0 {
    weather: Weather = kinds - 1
    sheet_cost_is_least(shoot, sheet, day, left, weather)
    if shoot.days[day].weights[weather].value() > 0 {
      // Today's call leads to a row tomorrow, so the same holds from there.
      call_is_found(shoot, sheet, day, weather, left)
      cheapest_call_is_found(shoot, sheet, day, weather, left)
      if after_call(sheet, day, weather, left) is some(next) {
        sheet_cost_is_least(shoot, sheet, day + 1, next, kinds_on(shoot, day + 1))
      }
    }
  }
}

// With costs, the sheet never stops short, and its call is the cheapest of the best.
proof fn cheapest_call_is_found(
  shoot: Shoot,
  sheet: [Page],
  day: Int,
  weather: Weather,
  left: SceneSet,
) {
  require shoot.has_costs(), has_right_pages(shoot, sheet)
  require weather < kinds_on(shoot, day), shoot.days[day].weights[weather].value() > 0
  require guides(sheet, day, left)
  claim after_call(sheet, day, weather, left) is some(next)
    and least_cost(shoot, day + 1, next)
      == least_over_choices(shoot, day, weather, left, shoot.scenes.size)

  // A crew that has finished has no row, and waiting is all that it can do.
  if left.is_empty() {
    finished_crew_waits(shoot, day, weather, left, shoot.scenes.size)
  }
}

// **Only pickups leave scenes behind.** With no costs, a possible shoot's sheet says "lost" before
// any scene on it runs out.
pub proof fn nothing_runs_out_without_costs(
  shoot: Shoot,
  sheet: [Page],
  day: Size,
  left: SceneSet,
  scene: SceneId,
) {
  require not shoot.has_costs(), best_weight(shoot, 0, shoot.all_scenes()) > 0
  require has_right_pages(shoot, sheet)
  require day < sheet.size, is_reached(shoot, sheet, day, left)
  require scene < shoot.scenes.size, left.has(scene)
  claim not shoot.has_run_out(scene, day)

  zero_means_impossible(shoot, day, left)
  finishing_needs_a_permit(shoot, day, left, scene)
}

// **The warning is true.** Any crew that still has a scene that has run out has no chance, whether
// or not it has followed the sheet.
pub proof fn missed_scene_leaves_no_chance(
  shoot: Shoot,
  day: Size,
  left: SceneSet,
  scene: SceneId,
) {
  require day < shoot.days.size, scene < shoot.scenes.size
  require left.has(scene), shoot.has_run_out(scene, day)
  claim best_weight(shoot, day, left) == 0

  zero_means_impossible(shoot, day, left)
  if best_weight(shoot, day, left) > 0 { finishing_needs_a_permit(shoot, day, left, scene) }
}
