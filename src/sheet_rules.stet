// What a decision sheet has to give a crew. None of this runs: the sheet's claims refer to it.
import ./optimal { all_weight, best_weight, is_legal }
import ./scene_set { SceneId, SceneSet }
import ./sheet { Call, Page, Row }
import ./shoot { Shoot, Weather }

// **The best call.** It's legal, and no legal choice leaves a higher chance of finishing. It's
// "lost" just when no legal choice leaves any chance.
pub spec fn is_best_call(
  shoot: Shoot,
  day: Int,
  weather: Weather,
  left: SceneSet,
  call: Call,
) -> Bool {
  chosen: SceneId? = if call is :shoot(scene) { scene } else { none }
  worth = if call is :lost { 0 } else { best_weight(shoot, day + 1, left.after(chosen)) }
  is_legal(shoot, day, weather, left, chosen)
    and (call is :lost or worth > 0)
    and best_weight(shoot, day + 1, left) <= worth
    and every other in 0..shoot.scenes.size {
      if is_legal(shoot, day, weather, left, other) {
        best_weight(shoot, day + 1, left.without(other)) <= worth
      }
    }
}

pub spec fn is_right_row(shoot: Shoot, day: Int, weather: [Weather], row: Row) -> Bool {
  row.chance.equals_ratio(best_weight(shoot, day, row.left), all_weight(shoot, day))
    and row.calls.size == weather.size
    and every column, call in row.calls {
      is_best_call(shoot, day, weather[column], row.left, call)
    }
}

pub spec fn is_right_page(shoot: Shoot, day: Int, page: Page) -> Bool {
  page.day == day
    and day < shoot.days.size
    and every weather, weight in shoot.days[day].weights {
      page.weather.has(weather) == (weight.value() > 0)
    }
    and every row in page.rows { is_right_row(shoot, day, page.weather, row) }
}

// True if a crew that has these scenes left on this morning has finished, or can find its row.
pub spec fn guides(sheet: [Page], day: Int, left: SceneSet) -> Bool {
  left.is_empty() or (0 <= day < sheet.size and any row in sheet[day].rows { row.left == left })
}

pub spec fn leads_to(left: SceneSet, call: Call, next: SceneSet) -> Bool {
  match call {
    :shoot(scene) => next == left.without(scene)
    :wait => next == left
    :lost => false
  }
}

pub spec fn may_lead_to(rows: [Row], next: SceneSet) -> Bool {
  any row in rows {
    any call in row.calls { leads_to(row.left, call, next) }
  }
}

// True if a crew has these scenes left at the start, or after a call on the previous day's page.
pub spec fn is_reached(shoot: Shoot, sheet: [Page], day: Int, left: SceneSet) -> Bool {
  require 0 <= day <= sheet.size

  if day == 0 { left == shoot.all_scenes() } else { may_lead_to(sheet[day - 1].rows, left) }
}
