// Where the program's input and outputs go, and how a text reaches the engineer from there.
import io
import tasks
import terminal

// Every session but a piped one has a terminal as its input. Any of those may also be a dumb
// terminal, which can't be drawn on.
pub type Session =
  | piped               // a script's lines, with nobody at a terminal
  | direct              // nothing is redirected
  | errors_redirected   // as by `2> log`
  | answers_redirected  // as by `> log` or `| tee log`
  | both_redirected     // as by `> log 2>&1`

pub fn detect() -> Session {
  claim (result is :piped) == (Terminal.is_terminal(:input) returned false)
  claim if result is :direct | :errors_redirected { Terminal.is_terminal(:output) returned true }
  claim if result is :direct | :answers_redirected { Terminal.is_terminal(:error) returned true }

  if not Terminal.is_terminal(:input) { return :piped }
  match (Terminal.is_terminal(:output), Terminal.is_terminal(:error)) {
    (true, true) => :direct
    (true, false) => :errors_redirected
    (false, true) => :answers_redirected
    (false, false) => :both_redirected
  }
}

pub fn Session.is_at_terminal(self) -> Bool { self is not :piped }
pub fn Session.redirects_answers(self) -> Bool { self is :answers_redirected | :both_redirected }
fn Session.redirects_errors(self) -> Bool { self is :errors_redirected | :both_redirected }

pub fn is_terminal_dumb() -> Bool { Env.get("TERM") is some(term) and term == "dumb" }

// How long a program such as tee is given to pass a redirected output on to the terminal.
pub const relay_time = 100ms

// Works wherever the outputs go. Returns false if there's no terminal, or it can't be written to.
pub fn Session.write_on_terminal(self, text: Str) -> Bool {
  claim if result {
    (self is :direct | :answers_redirected and Stderr.write(text.bytes) returned :done)
      or io.write_stdout(text.bytes) returned _
  }

  match self {
    :piped => false
    :direct | :answers_redirected => Stderr.write(text) is :done
    :errors_redirected | :both_redirected => {
      terminal.take_over_output(() => io.write_stdout(text)) catch _ { return false }
      true
    }
  }
}

// Standard error is the best that's left if the terminal can't be opened.
pub fn Session.write_on_terminal_or_stderr(self, text: Str) {
  // With `2>&1 | tee`, a copy of the latest complaint may still be on its way.
  if @redirects_errors() { _ = tasks.sleep(relay_time) }
  if not @write_on_terminal(text) { _ = Stderr.write(text) }
}

// A failure belongs on standard error, and the engineer has to see it too.
pub fn Session.log_and_copy_to_terminal(self, line: LogLine) {
  claim Log.line(line) called and Session.copy_to_terminal(self, line) called

  Log.line(line)
  @copy_to_terminal(line)
}

// Takes a line that goes to standard error, and repeats it if the engineer wouldn't see it there.
pub fn Session.copy_to_terminal(self, line: LogLine) {
  claim Session.write_on_terminal(self, "{line.unquoted()}\n") called
    or self is :piped | :direct | :answers_redirected

  if @redirects_errors() { _ = @write_on_terminal("{line.unquoted()}\n") }
}
