// The sentences and letters that recur in reports. They're written out here, and never taken from
// src/report.stet, so that the tests notice a slip there.

// Below the table of values.
pub const one_change_note =
  "Each line is one change on its own, so the gains can't be added together."

pub const nearest_days_note =
  "A longer permit is only tried on the nearest days. Another day may gain more."

pub const no_spare_note = "No spare day is listed, so an extra day has the last day's forecast."

// Above the sheet's first page.
pub const opening_without_costs = sheet_opening(`"lost"`)
pub const opening_with_costs = sheet_opening("A star")

fn sheet_opening(hopeless_call: Str) -> Text {
  """
    Each morning, find the row for the scenes that are left, and shoot the one
    under that day's weather. The chance is that of finishing, before the weather
    is known. {hopeless_call} means that the shoot can no longer be finished.
    If a day doesn't go as the sheet says, its later rows may be wrong for you.
    List the days and scenes that are left, and run the command again.
    """
}

// Below a page's `Ignore` line.
pub const missed_warning =
  "If an ignored scene is unshot, your chance is 0%, whatever your row says."

pub const plus_note = "If an ignored scene is unshot and your letters have a + row, use that one."

// Tests and models number the scenes from 0, and only use letters to match a report's text.
pub fn letter_of(scene: Int) -> Str { "ABCDEFGHIJKLMNOPQRST"[scene..scene + 1] }
pub fn spell(scenes: [Int]) -> Text { scenes.map(scene => letter_of(scene)).join("") }
