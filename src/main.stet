// fan-curve CURVE
//
// Reads a fan curve, and then answers the heat loads that are typed one per line.
import cli
import io
import ./curve as curves { Curve }
import ./dialog { Dialog }
import ./fraction
import ./report

// Finds every steady temperature of a fan curve, for heat loads typed one per line.
data Options {
  curve: cli.File,  // a file with a temperature, a fan duty and the cooling in watts on each line
}

Options is cli.Cli { curve as "CURVE" }

const help = """
  Type a heat load in watts, such as 110, 97.5 or 220/3, or one of these:
    help  show this text
    quit  leave, as Ctrl-D does
  """

// Returns false if a line was refused.
fn answer_lines(curve: Curve) -> Bool {
  var engineer = Dialog.new(), all_went_well = true
  while engineer.read_line() is some(line) {
    match line.trim() {
      "" => {}
      "help" => Console.print(help)
      "quit" => break
      else => if not answer_load(curve, line.trim()) { all_went_well = false }
    }
  }

  all_went_well
}

fn answer_load(curve: Curve, typed: Str) -> Bool {
  load = fraction.parse(typed) else {
    dialog.complain("\"{typed}\" isn't a heat load or a command. Type help to see them.")
    return false
  }

  for line in report.answer(curve, load) { Console.print(line) }
  true
}

fn run(file: cli.File) -> u8 {
  curve = curves.parse(io.read_text(file.path())) catch curves.Rejection(why) {
    dialog.complain("the curve is rejected: {why}")
    return 1
  }

  // A typing mistake only decides the exit code if there was nobody to see it.
  if answer_lines(curve) or dialog.is_interactive() { 0 } else { 1 }
}

fn main() -> u8 {
  options = cli.read<Options>("fan-curve") catch e { return cli.report(e) }
  run(options.curve) catch e { io.report(2, "fan-curve: {e}") }
}
