// All that passes between the program and the engineer. This file has what they're told: answers,
// warnings and complaints. Its parts read the lines at `load>`, and ask the questions.
part load_prompt, questions

import io
import screen_io
import sockets
import system
import tasks
import terminal
import unix
import extra/prompt
import ./session as sessions { Session, relay_time }

pub type Dialog {
  pub readonly session: Session,
  line_editor: prompt.Input,
  // A paste can submit several lines at once. These are the ones that haven't been read yet.
  submitted: Deque<Text> = Deque(),
  // When an answer was last sent away from the terminal, which it may still be on its way to.
  answered_at: MonotonicTime? = none,
  pub readonly has_complained: Bool = false,
}
  claim every method { @session == old @session }

pub fn Dialog.new() -> Dialog {
  claim last sessions.detect returned found and result.session == found

  Dialog { session: sessions.detect(), line_editor: prompt.Input.new(label, []) }
}

pub fn Dialog.answer(edit self, lines: [Text]) {
  claim io.printed() == lines.flat_map(line => "{line}\n".bytes)

  for line in lines { Console.print(line) }
  if @session.redirects_answers() {
    _ = Stdout.flush()
    @answered_at = Clock.monotonic()
  }
}

// Puts the text where a question would go, or on standard error in a pipe. Unlike a complaint, it
// isn't also logged at a terminal, and has no bearing on the exit code.
pub fn Dialog.warn_before_question(self, text: Str) {
  claim if succeeds {
    io.print_error(text) called or Session.write_on_terminal_or_stderr(@session, "{text}\n") called
  }

  if @session.is_at_terminal() {
    @session.write_on_terminal_or_stderr("{text}\n")
  } else {
    io.print_error(text)
  }
}

// Reports a refusal or a failure in one line, with any control characters escaped.
pub fn Dialog.complain(edit self, message: Str) {
  _ = @let_answers_arrive(relay_time)
  @session.log_and_copy_to_terminal("fan-curve: {system.unquoted_line(message)}")
  @has_complained = true
}

// A late answer would be scrambled by a program that has the terminal, where `load>` would only
// land inside one line. This wait is also rarer, so it can be longer than `relay_time`.
const relay_time_before_lending = 500ms

// Runs a program that the engineer has to see, even if the answers are going to a file.
pub inline fn Dialog.lend_terminal<R, E>(self, run: fn() -> R fails E) -> R {
  _ = @let_answers_arrive(relay_time_before_lending)
  if not @session.is_at_terminal() { return run() }
  terminal.take_over_output(() => run()) catch terminal.NoTerminal(_) { run() }
}

// Waits until the latest redirected answer has had this long, since there's no telling when it
// reaches the terminal. Returns false if the wait was canceled.
fn Dialog.let_answers_arrive(self, patience: Duration) -> Bool {
  sent = @answered_at else return true
  tasks.sleep(sent + patience - Clock.monotonic()) is :woke
}

// This is for a pipe, or for a terminal that isn't drawn on.
fn read_plain_line() -> Text? { (try io.read_stdin_line(system.no_limit)).utf8_lossy() }

// This and `draw_yes_or_no` are all that draws on the terminal, and they fail with NoTerminal if
// that can't be done. They can't share a helper, since its `with` wouldn't reach their closures.
fn draw_line_editor(edit input: prompt.Input) -> prompt.LineResult {
  terminal.prompt(screen => with screen_io.ScreenIo = screen { input.read() })
}

fn draw_yes_or_no(question: Str) -> Bool {
  terminal.prompt(screen => with screen_io.ScreenIo = screen {
    prompt.confirm(question, none) catch screen_io.Interrupted(_) { false }
  })
}
