// Which scenes are at risk: each one's chance of being unshot at the end, if the sheet is followed.
//
// This works backward over the sheet's rows, which are usually far fewer than the sets of scenes.
import big { Nat }
import ./chance { Chance }
import ./optimal { all_weight, kinds_on }
import ./plan { weight_from }
import ./scene_set { SceneId, SceneSet }
import ./sheet { Page }
import ./sheet_rules { has_right_pages, is_right_page, unshot_weight }
import ./shoot { Shoot }

pub data Risk { scene: SceneId, unshot: Chance }

// For each row on one page, the weight of the runs of weather that leave a given scene unshot.
type Outlook = Map<SceneSet, Nat>

spec fn is_outlook(
  shoot: Shoot,
  sheet: [Page],
  scene: SceneId,
  day: Int,
  outlook: Outlook,
) -> Bool {
  day >= 0 and every left, weight in outlook {
    weight.value() == unshot_weight(shoot, sheet, scene, day, left, kinds_on(shoot, day))
  }
}

// The likeliest pickup comes first, and ties go by scene.
pub fn risks(shoot: Shoot, sheet: [Page]) -> List<Risk> {
  proved require shoot.has_costs() and has_right_pages(shoot, sheet)
  claim result.size == shoot.scenes.size and every scene in 0..shoot.scenes.size {
    any risk in result { risk.scene == scene }
  }

  // **True risks.** Each chance is exactly that of a crew that follows the sheet.
  claim every risk in result { is_unshot_chance(shoot, sheet, risk.scene, risk.unshot) }

  var listed = List.filled_by(shoot.scenes.size, scene => Risk {
    scene,
    unshot: unshot_chance(shoot, sheet, scene),
  })

  listed.sort_with((a, b) => a.unshot.is_above(b.unshot))
  listed
}

spec fn is_unshot_chance(shoot: Shoot, sheet: [Page], scene: SceneId, chance: Chance) -> Bool {
  weight = unshot_weight(shoot, sheet, scene, 0, shoot.all_scenes(), kinds_on(shoot, 0))
  chance.equals_ratio(weight, all_weight(shoot, 0))
}

fn unshot_chance(shoot: Shoot, sheet: [Page], scene: SceneId) -> Chance {
  proved require has_right_pages(shoot, sheet)
  claim is_unshot_chance(shoot, sheet, scene, result)

  var outlook: Outlook = Map()
  for day in reverse 0..sheet.size {
    invariant is_outlook(shoot, sheet, scene, day, outlook)

    outlook = outlook_on(shoot, sheet, scene, day, outlook)
  }

  Chance(look_up(shoot, scene, 0, shoot.all_scenes(), outlook), weight_from(shoot, 0))
}

fn outlook_on(
  shoot: Shoot,
  sheet: [Page],
  scene: SceneId,
  day: Size,
  tomorrow: Outlook,
) -> Outlook {
  proved require day < sheet.size and is_right_page(shoot, day, sheet[day])
  proved require is_outlook(shoot, sheet, scene, day + 1, tomorrow)
  claim is_outlook(shoot, sheet, scene, day, result)

  page = sheet[day]
  var outlook: Outlook = Map()
  for row in page.rows {
    invariant is_outlook(shoot, sheet, scene, day, outlook)

    var total = Nat.zero()
    for weather, weight in shoot.days[day].weights {
      invariant total.value() == unshot_weight(shoot, sheet, scene, day, row.left, weather)

      column = page.weather.find(weather) else continue  // This weather has no chance today.
      next = row.calls[column].leaves(row.left) else panic("with costs, no call is lost")
      total = total.add(weight.mul(look_up(shoot, scene, day + 1, next, tomorrow)))
    }

    outlook[row.left] = total
  }

  outlook
}

// The sheet has no rows for a crew that has finished, or for the morning after the last day.
fn look_up(shoot: Shoot, scene: SceneId, day: Size, left: SceneSet, outlook: Outlook) -> Nat {
  if not left.has(scene) { return Nat.zero() }
  if day == shoot.days.size { return Nat.from_u64(1) }
  outlook.get(left) else panic("the sheet has a row for every morning that it leads to")
}
