// The sheet as a crew carries it, without the scenes that have run out.
import ./chance { Chance }
import ./scene_set { SceneId, SceneSet, max_scenes }
import ./sheet { Call, Page, Row }
import ./shoot { Shoot }

// A crew that has missed a scene can show the same scenes as one that can still finish. It has no
// chance, and so only costs decide its calls. Each crew then has its own row, and this one's has
// a `+`.
pub data Label { shown: SceneSet, has_plus: Bool }

pub data ShortRow { label: Label, chance: Chance, calls: List<Call> }

// The ignored scenes are those that were left off some row.
pub data ShortPage { ignored: SceneSet, rows: List<ShortRow> }

// Where a crew looks. It drops the ignored scenes, and if it had any, it prefers a row with a `+`.
spec fn ShortPage.label_for(self, left: SceneSet) -> Label {
  shown = left.difference(@ignored)
  has_plus_row = any row in @rows { row.label == Label { shown, has_plus: true } }
  Label { shown, has_plus: shown != left and has_plus_row }
}

// True if the full row's crew is sent to the short row, and is told just the same there.
spec fn stands_for(page: ShortPage, short: ShortRow, full: Row) -> Bool {
  short.label == page.label_for(full.left)
    and short.chance == full.chance
    and short.calls == full.calls
}

spec fn is_left_off(shoot: Shoot, page: Page, scene: SceneId) -> Bool {
  scene < shoot.scenes.size
    and (any row in page.rows { row.left.has(scene) })
    and every day in page.day..shoot.days.size {
      not shoot.scenes[scene].is_permitted(shoot.days[day].date)
    }
}

pub fn shorten(shoot: Shoot, page: Page) -> ShortPage {
  // **Just what has run out.** A scene is ignored just when some row had it, and its permit covers
  // neither this day nor a later one.
  claim every scene in 0..max_scenes {
    result.ignored.has(scene) == is_left_off(shoot, page, scene)
  }

  // **No crew is misled.** Each finds the chance and the calls that the full page has for it.
  claim every full in page.rows {
    any short in result.rows { stands_for(result, short, full) }
  }

  // **No clutter.** Some crew needs each row, and no label is repeated. A row only has a `+` if
  // another with the same scenes has a chance of finishing.
  claim every short in result.rows {
    any full in page.rows { stands_for(result, short, full) }
  }

  claim result.rows.all_distinct(row => row.label)
  claim every row in result.rows {
    if row.label.has_plus { has_row_with_a_chance(page.rows, row.label.shown) }
  }

  ignored = scenes_to_ignore(shoot, page)
  ShortPage { ignored, rows: in_order(merge_rows(page.rows, ignored)) }
}

fn scenes_to_ignore(shoot: Shoot, page: Page) -> SceneSet {
  claim every scene in 0..max_scenes { result.has(scene) == is_left_off(shoot, page, scene) }

  var ignored = shoot.all_scenes()
  for scene in 0..shoot.scenes.size {
    is_missed = shoot.has_run_out(scene, page.day) and page.rows.any(row => row.left.has(scene))
    if not is_missed { ignored = ignored.without(scene) }
  }

  ignored
}

spec fn has_row_with_a_chance(rows: [Row], left: SceneSet) -> Bool {
  any row in rows { row.left == left and not row.chance.is_zero() }
}

spec fn label_of(rows: [Row], ignored: SceneSet, left: SceneSet) -> Label {
  shown = left.difference(ignored)
  Label { shown, has_plus: shown != left and has_row_with_a_chance(rows, shown) }
}

// Rows only share a label if none of them has any chance. What they've missed adds the same cost to
// every choice, so their calls are the same too.
fn merge_rows(rows: [Row], ignored: SceneSet) -> Map<Label, ShortRow> {
  claim every row in rows {
    result.get(label_of(rows, ignored, row.left)) is some(short)
      and short.chance == row.chance
      and short.calls == row.calls
  }

  claim every label, short in result {
    short.label == label and any row in rows { label == label_of(rows, ignored, row.left) }
  }

  finishable = Set.of(rows.filter(row => not row.chance.is_zero()).map(row => row.left))
  prove every left: SceneSet { finishable.has(left) == has_row_with_a_chance(rows, left) }
  var merged = Map<Label, ShortRow>()
  for row in rows {
    shown = row.left.difference(ignored)
    label = Label { shown, has_plus: shown != row.left and finishable.has(shown) }
    if merged.get(label) is some(kept) {
      if kept.chance != row.chance or kept.calls != row.calls {
        panic("rows with one label have the same chance and calls")
      }
    } else {
      merged[label] = ShortRow { label, chance: row.chance, calls: row.calls }
    }
  }

  merged
}

// Alphabetical, with a `+` row after the one that has the same scenes, and a row with none last.
fn in_order(rows: Map<Label, ShortRow>) -> List<ShortRow> {
  proved require every label, row in rows { row.label == label }
  claim result.all_distinct(row => row.label)
  claim every row in result { rows.get(row.label) == row }
  claim every label, _ in rows {
    any row in result { row.label == label }
  }

  labels =
    rows.keys().sorted_by(label => (label.shown.is_empty(), label.shown.list(), label.has_plus))
  prove labels.all_distinct(label => label) and every label in labels { rows.has(label) }
  labels.map(label => rows[label])
}
