// What a reader sees on a screen that lays out right-to-left text. This models the part of
// Unicode's bidirectional algorithm (UAX 9) that orders words and columns, for lines that start
// from the left. It knows just five right-to-left scripts, and doesn't keep a number's digits in
// order inside a run that's reversed.
import unicode

const mark = '\u{200e}'

type Direction = left_to_right | right_to_left

// A digit goes with the letter before it. Spaces and signs have no direction of their own.
fn own_directions(chars: [Char]) -> List<Direction?> {
  var directions = List<Direction?>(), latest = Direction.left_to_right
  for char in chars {
    if unicode.script(char) is :hebrew | :arabic | :thaana | :phoenician | :adlam {
      latest = :right_to_left
    } else if unicode.is_letter(char) or char == mark {
      latest = :left_to_right
    } else if not char.is_digit() {
      directions.push(none)
      continue
    }

    directions.push(latest)
  }

  directions
}

// Reverses each right-to-left run, with the spaces and signs inside it. Marks can't be seen.
pub fn as_displayed(line: Str) -> Text {
  var chars = line.char_list(), run: (Int, Int)? = none
  for at, direction in own_directions(chars) + [some(Direction.left_to_right)] {
    if direction == :right_to_left {
      run = (run?.0 else at, at)
    } else if direction == :left_to_right and run.take() is some((first, last)) {
      chars[first..last + 1].reverse()
    }
  }

  chars.filter(char => char != mark).map(char => "{char}").join("")
}

expect as_displayed("AB  73.33%  A  B") == "AB  73.33%  A  B"
expect as_displayed("chance  \u{5d0}\u{5d1}  \u{5d2}") == "chance  \u{5d2}  \u{5d1}\u{5d0}"
expect as_displayed("A  \u{5d0}  1  2%  x") == "A  2  1  \u{5d0}%  x"
expect as_displayed("A  \u{5d0}\u{200e}  1  2%  x") == "A  \u{5d0}  1  2%  x"
