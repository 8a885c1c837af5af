// fan-curve CURVE
//
// Opens a fan curve in the editor, and then answers the heat loads that are typed one per line.
import cli
import file_changes
import io
import screen_io
import terminal
import user
import ./band_report
import ./curve { Curve }
import ./curve_file { CurveFile }
import ./dialog { Dialog }
import ./fraction
import ./load_range
import ./replacement
import ./report
import ./session { Session }
import ./workbench { Workbench }

// The only files that are written are the editor's draft and an edit that was offered for saving.
claim never uses files except [files.read, user.any_editor, CurveFile.save]
claim never uses CurveFile.save except [replacement.offer]

// After the start, the curve's path is only read by a look or a save, which don't wait on a pipe.
claim never uses files except [CurveFile.read, CurveFile.look, CurveFile.save, user.any_editor]
claim never uses CurveFile.read except [Workbench.open]

// No load is answered, and no edit is offered, except where the claims below see it.
claim never uses report.answer except [answer_load]
claim never uses answer_load except [answer_lines]
claim never uses band_report.answer except [answer_bands]
claim never uses answer_bands except [answer_lines]
claim never uses replacement.wants_to_replace except [replacement.offer]
claim never uses Dialog.warn_before_question except [replacement.offer]
claim never uses replacement.offer except [workbench.start_from_rejected, Workbench.edit_curve]

// Standard error may be a file, so the program's own messages only go there by way of the dialog.
claim never uses Log except [
  Session.log_and_copy_to_terminal,
  Session.write_on_terminal,
  Session.write_on_terminal_or_stderr,
  Dialog.warn_before_question,
  Dialog.read_line,
  terminal.prompt,
  screen_io.ScreenIo,
  cli.report,
  file_changes.Snapshot.replace_if_unchanged,
]

// What's meant for the terminal never lands among the answers in a file.
claim before io.write_stdout(_) inside terminal.take_over_output { true }

// Finds every steady temperature of a fan curve, for heat loads typed one per line.
data Options {
  curve: cli.File,  // a file with a temperature, a fan duty and the cooling in watts on each line
}

Options is cli.Cli { curve as "CURVE" }

const help = """
  Type a heat load in watts, such as 110, 97.5 or 220/3, or one of these:
    bands           judge all loads, and show the points to blame where it hunts
    bands LOW HIGH  do that for the loads from LOW to HIGH watts, both included
    edit            open the curve in your editor
    help            show this text
    quit            leave, as Ctrl-D does
  """

const bands_usage =
  "type bands for all loads, or bands LOW HIGH with the lower load first, as in bands 150 350"

// True if this is the curve that the latest edit left in use, or the first one if there's been
// none.
spec fn is_in_use(curve: Curve, first: Curve) -> Bool {
  if Workbench.edit_curve called {
    last Workbench.edit_curve(edited, _) returned _ and curve == edited.in_use.curve
  } else {
    curve == first
  }
}

fn answer_lines(edit bench: Workbench, edit engineer: Dialog) {
  spec first = (old bench).in_use.curve

  // Each answer is for the curve in use, and for the line that was just typed.
  claim before answer_load(curve, typed, _) {
    is_in_use(curve, first) and last Dialog.read_line returned some(line) and typed == line.trim()
  }

  claim before answer_bands(curve, ends, _) {
    is_in_use(curve, first)
      and last Dialog.read_line returned some(line)
      and words_of(line.trim()) is ["bands", ..]
      and ends == words_of(line.trim())[1..]
  }

  while engineer.read_line() is some(line) {
    invariant is_in_use(bench.in_use.curve, first)

    match line.trim() {
      "" => {}
      "edit" => bench.edit_curve(edit engineer)
      "help" => engineer.answer([help])
      "quit" => break
      typed => match words_of(typed) {
        words if words is ["bands", ..] =>
          answer_bands(bench.in_use.curve, words[1..], edit engineer)
        else => answer_load(bench.in_use.curve, typed, edit engineer)
      }
    }
  }
}

const spaces = ascii_set(" \t")

// `Str.words` would also split at a lone CR or a form feed.
fn words_of(typed: Str) -> List<Str> { typed.split_in(spaces).filter(word => not word.is_empty()) }

fn answer_bands(curve: Curve, ends: [Str], edit engineer: Dialog) {
  // A range gets its whole answer, and nothing else is printed but a complaint on the terminal.
  claim never uses Stdout except [Dialog.answer, Session.write_on_terminal]
  claim if load_range.parse(ends) is some(range) {
    io.printed() == band_report.answer(curve, range).flat_map(line => "{line}\n".bytes)
  } else {
    Console.print never called
  }

  range = load_range.parse(ends) else return engineer.complain(bands_usage)
  engineer.answer(band_report.answer(curve, range))
}

fn answer_load(curve: Curve, typed: Str, edit engineer: Dialog) {
  // A load gets its whole answer, and nothing else is printed but a complaint on the terminal.
  claim never uses Stdout except [Dialog.answer, Session.write_on_terminal]
  claim if fraction.parse(typed) is some(load) {
    io.printed() == report.answer(curve, load).flat_map(line => "{line}\n".bytes)
  } else {
    Console.print never called
  }

  load = fraction.parse(typed) else {
    engineer.complain("\"{typed}\" isn't a heat load or a command. Type help to see them.")
    return
  }

  engineer.answer(report.answer(curve, load))
}

fn run(path: Path, edit engineer: Dialog) -> u8 {
  claim before answer_lines(bench, _) {
    last Workbench.open(source, _) returned some(opened)
      and source == path
      and bench.in_use == opened.in_use
  }

  var bench = Workbench.open(path, edit engineer) else return 1
  if engineer.session.is_at_terminal() { engineer.answer([help]) }
  answer_lines(edit bench, edit engineer)

  // A mistake only decides the exit code if there was nobody to see it. This looks again, since a
  // terminal may have hung up meanwhile.
  if engineer.has_complained and session.detect() is :piped { 1 } else { 0 }
}

// This has to match what `cli.report` logs, which the library gives no way to ask for.
// test/failures_at_terminal.sh checks that the two agree.
fn as_cli_logs_it(e: cli.Error) -> LogLine { "fan-curve: {e} (see --help)" }

fn main() -> u8 {
  var engineer = Dialog.new()
  options = cli.read<Options>("fan-curve") catch e {
    if e.exit_code() != 0 { engineer.session.copy_to_terminal(as_cli_logs_it(e)) }
    return cli.report(e)
  }

  exit_code = run(options.curve.path(), edit engineer) catch e {
    engineer.session.log_and_copy_to_terminal("fan-curve: {e}")
    2
  }

  // The runtime says this on standard error as the program ends, and exits with 101.
  if Stdout.flush() is :failed(_) {
    engineer.session.copy_to_terminal("The program couldn't write its standard output.")
  }

  exit_code
}
