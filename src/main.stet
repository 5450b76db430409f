// The command: reads a shoot, and prints its report.
import cli
import io
import system
import ./extensions
import ./outlooks
import ./plan { Draft }
import ./report
import ./shoot_file

// Works out the exact chance of finishing a location shoot, and what to shoot each morning.
//
// FILE, or standard input, describes the shoot in lines like these:
//   weather sun rain
//   day 2027-05-03 sun 60% rain 40%
//   day 2027-05-04 sun 1/3 rain 2/3
//   scene Harbor chase | sun | 2027-05-03..2027-05-04
//   scene Kitchen | any
//
// To price the scenes that may be left unshot, give the cost of one, or of all the others:
//   pickup 10000 | Harbor chase
//   pickup 2000
data Options { file: cli.File? }

Options is cli.Cli { file as "FILE" }

const exit_mistake: u8 = 1
const exit_unreadable: u8 = 2
const exit_output_lost: u8 = 3

// **The chance doesn't wait.** Nothing is valued until the report's first part has been written.
claim before extensions.value(_, _) {
  any report.first_part(_) returned text { io.write_stdout(text.bytes) returned _ }
}

// Nor is any expected cost worked out until then.
claim before outlooks.work_backward(_, pass) {
  pass is :chance
    or any report.first_part(_) returned text { io.write_stdout(text.bytes) returned _ }
}

fn complain(exit_code: u8, message: Str) -> u8 {
  io.report(exit_code, "coverset: {system.unquoted_line(message)}")
}

// The first part is written with no buffer, and any failure stops the work. A reader that leaves
// after that, as `head` does, ends the command quietly.
fn print_report(take draft: Draft) {
  io.write_stdout(report.first_part(draft))
  plan = draft.into_plan()
  io.with_stdout(print => print(report.second_part(plan)))
}

fn main() -> u8 {
  options = cli.read<Options>("coverset") catch e { return cli.report(e) }
  input = io.reader_or_stdin(options.file?.path()).read_all() catch e {
    return complain(exit_unreadable, "{e}")
  }

  text = input.utf8() else return complain(exit_mistake, "the input isn't UTF-8 text")
  shoot = shoot_file.parse(text) catch mistake { return complain(exit_mistake, mistake.describe()) }
  print_report(Draft(shoot)) catch e {
    return complain(exit_output_lost, "the output is incomplete: {e}")
  }

  0
}
