// Reads a printed report as its user would, knowing nothing of how it was made.
import time { Date }
import ./wording { missed_warning, plus_note, spell }

// The lines under a heading, with one space between words.
pub fn read_section(text: Str, heading: Str) -> List<Text> {
  (_, some(below)) = text.cut_text("\n{heading}\n") else panic("the report has no {heading}")
  below.cut_text("\n\n").0.lines().map(line => line.words().list().join(" "))
}

// Reads a printed sheet as its user would, from top to bottom. The keys are a date, a row's label
// and a heading, or a date and "ignore", "warning" or "note" for the lines below the rows.
pub fn read_sheet(text: Str) -> Map<Text, Text> {
  var cells = Map<Text, Text>()
  (_, some(whole_sheet)) = text.cut_text("DECISION SHEET\n") else return cells
  for block in whole_sheet.split_text("\n\n").list()[1..] {
    lines = block.lines()
    headings = lines[0].words().list()
    date = headings[1]
    for line in lines[1..] {
      if line.strip_prefix("Ignore ") is some(rest) {
        cells["{date} ignore"] = rest.trim_suffix(": no permit left.")
      } else if line == missed_warning {
        cells["{date} warning"] = line
      } else if line == plus_note {
        cells["{date} note"] = line
      } else {
        row = line.words().list()
        expect not cells.has("{date} {row[0]} chance")
        for column in 1..row.size {
          cells["{date} {row[0]} {headings[column + 1]}"] = row[column]
        }
      }
    }
  }

  cells
}

// Finds a crew's row by doing just what the lines below the page's rows say.
pub fn find_row(cells: Map<Text, Text>, date: Date, left: [Int]) -> Text {
  ignored = ignored_scenes(cells, date)
  shown = left.filter(scene => not ignored.has(scene))
  if shown.is_empty() { return "{date} none" }
  row = "{date} {spell(shown)}"
  if shown != left and cells.has("{row}+ chance") { "{row}+" } else { row }
}

pub fn ignored_scenes(cells: Map<Text, Text>, date: Date) -> List<Int> {
  (cells.get("{date} ignore") else "").bytes.map(letter => Int(letter) - 'A')
}
