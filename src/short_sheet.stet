// The sheet as a crew carries it, without the scenes that have run out.
import ./chance { Chance }
import ./scene_set { SceneSet }
import ./sheet { Call, Page, Row }
import ./shoot { Shoot }

// A crew that has missed a scene can show the same scenes as one that can still finish. It has no
// chance, and so only costs decide its calls. Each crew then has its own row, and this one's is
// marked.
pub data Label { shown: SceneSet, is_marked: Bool }

pub data ShortRow { label: Label, chance: Chance, calls: List<Call> }

// The ignored scenes are those that were left off some row.
pub data ShortPage { ignored: SceneSet, rows: List<ShortRow> }

fn ShortRow.agrees_with(self, row: Row) -> Bool { @chance == row.chance and @calls == row.calls }

pub fn shorten(shoot: Shoot, page: Page) -> ShortPage {
  ignored = scenes_to_ignore(shoot, page)
  rows = merge_rows(page.rows, ignored).values().sorted_by(row => {
    (row.label.shown.is_empty(), row.label.shown.list(), row.label.is_marked)
  })

  ShortPage { ignored, rows }
}

fn scenes_to_ignore(shoot: Shoot, page: Page) -> SceneSet {
  var ignored = shoot.all_scenes()
  for scene in 0..shoot.scenes.size {
    is_left_off = shoot.has_run_out(scene, page.day) and page.rows.any(row => row.left.has(scene))
    if not is_left_off { ignored = ignored.without(scene) }
  }

  ignored
}

// Rows only share a label if none of them has any chance. What they've missed adds the same cost to
// every choice, so their calls are the same too.
fn merge_rows(rows: [Row], ignored: SceneSet) -> Map<Label, ShortRow> {
  finishable = Set.of(rows.filter(row => not row.chance.is_zero()).map(row => row.left))
  var merged = Map<Label, ShortRow>()
  for row in rows {
    shown = row.left.difference(ignored)
    label = Label { shown, is_marked: shown != row.left and finishable.has(shown) }
    if merged.get(label) is some(kept) {
      if not kept.agrees_with(row) { panic("rows with one label have the same chance and calls") }
    } else {
      merged[label] = ShortRow { label, chance: row.chance, calls: row.calls }
    }
  }

  merged
}
