import random

test "a name is marked just if it has a character in a right-to-left range" {
  (first, last) =
    each((0x590, 0x8ff), (0xfb1d, 0xfdff), (0xfe70, 0xfefc), (0x10800, 0x10fff), (0x1e800, 0x1efff))
  for code in first - 1..=last + 1 {
    char = Char.of(u32(code)) else panic("no range is near the surrogates")
    mark = if first <= code <= last { "\u{200e}" } else { "" }
    expect name("{char}") == "{char}{mark}"
    expect name("INT. {char} {char} 2") == "INT. {char} {char} 2{mark}"
  }
}

test "a mark stays in its cell, and takes no width" {
  rows: List<List<Text>> = [["a\u{200e}", "b\u{200e}", "c\u{200e}"], ["dd", "ee", "ff"]]
  expect format_table(rows, [:left, :right]) == "a\u{200e}    b\u{200e}  c\u{200e}\ndd  ee  ff\n"
}

test "a table with no marks is just the library's" (seed: u64, alignments: List<Align>) {
  cells: List<Text> = ["A", "wait*", "Harbor chase", "雨", "e\u{301}", "❤\u{fe0f}", "\u{200b}"]
  var rng = random.new(seed)
  columns = 1 + rng.below(5)
  rows = List.filled_by(rng.below(5), _ => rng.sample(cells, columns))
  expect format_table(rows, alignments) == unicode.format_table(rows, alignments)
}
