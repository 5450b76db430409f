// Keeps the report's columns in line and in order, whatever script the names in them are in.
import unicode { Align }

const left_to_right_mark = '\u{200e}'

// A name as the report prints it. Right-to-left text would change places with the names and
// numbers that follow it, even in other columns, so an invisible mark ends it.
pub fn name(text: Str) -> Text {
  if text.char_list().any(is_right_to_left) { "{text}{left_to_right_mark}" } else { text }
}

fn is_right_to_left(char: Char) -> Bool {
  char is '\u{590}'..='\u{8ff}' | '\u{fb1d}'..='\u{fdff}' | '\u{fe70}'..='\u{fefc}'
    | '\u{10800}'..='\u{10fff}' | '\u{1e800}'..='\u{1efff}'
}

// Like `unicode.format_table`, which can't be used because it drops the marks. This one prints each
// cell as it is, and relies on a description's control characters having been refused.
pub fn format_table(rows: [List<Text>], alignments: [Align]) -> Text {
  var widths = List<Int>()
  for row in rows {
    widths.grow_to(row.size, 0)
    for column, cell in row {
      widths[column] = max(widths[column], unicode.display_width(cell))
    }
  }

  var text = ""
  for row in rows {
    for column, cell in row {
      if column > 0 { text += "  " }
      if alignments.get(column) == :right {
        text += unicode.pad_start(cell, widths[column])
      } else if column < row.size - 1 {
        text += unicode.pad_end(cell, widths[column])
      } else {
        text += cell
      }
    }

    text += "\n"
  }

  text
}
