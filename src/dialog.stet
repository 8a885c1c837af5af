// Reads the engineer's lines, answers them, and tells them what went wrong. A terminal that gets
// the answers directly has a line editor with history, and anything else is read as plain lines.
import io
import screen_io
import sockets
import system
import tasks
import terminal
import unix
import extra/prompt
import ./session as sessions { Session, relay_time }

const label = "load> "

// Linux drops the rest of a longer line, unless a line editor is reading it.
const max_plain_bytes = 4095

const ctrl_c: u8 = 3
const ctrl_d: u8 = 4

pub type Dialog {
  pub readonly session: Session,
  line_editor: prompt.Input,
  // A paste can submit several lines at once. These are the ones that haven't been read yet.
  submitted: Deque<Text> = Deque(),
  // When an answer was last sent away from the terminal, which it may still be on its way to.
  answered_at: MonotonicTime? = none,
  pub readonly has_complained: Bool = false,
}
  claim every method { @session == old @session }

pub fn Dialog.new() -> Dialog {
  claim last sessions.detect returned found and result.session == found

  Dialog { session: sessions.detect(), line_editor: prompt.Input.new(label, []) }
}

pub fn Dialog.answer(edit self, lines: [Text]) {
  claim io.printed() == lines.flat_map(line => "{line}\n".bytes)

  for line in lines { Console.print(line) }
  if @session.redirects_answers() {
    _ = Stdout.flush()
    @answered_at = Clock.monotonic()
  }
}

// Waits until the latest redirected answer has had this long, since there's no telling when it
// reaches the terminal. Returns false if the wait was canceled.
pub fn Dialog.let_answers_arrive(self, patience: Duration) -> Bool {
  sent = @answered_at else return true
  tasks.sleep(sent + patience - Clock.monotonic()) is :woke
}

// Returns none when the input has ended.
pub fn Dialog.read_line(edit self) -> Text? {
  // The line editor would scramble any answer that was still on its way to the terminal.
  claim before prompt.Input.read(_, _, _, _) { (old self).session is :direct | :errors_redirected }

  match @session {
    :piped => return read_plain_line()
    :direct | :errors_redirected => {}
    :answers_redirected => return @read_among_answers()
    :both_redirected => return read_after_label()
  }

  while @submitted.is_empty() {
    typed = terminal.prompt(screen => with screen_io.ScreenIo = screen {
      @line_editor.read()
    }) catch terminal.NoTerminal(_) {
      return read_after_label()
    }

    match typed {
      :text(text) => for line in text.lines() { @submitted.push_back(line) }
      :interrupted => {}
      :eof => return none
    }
  }

  @submitted.pop_front()
}

fn read_after_label() -> Text? {
  _ = Stderr.write(label)
  read_plain_line()
}

// Leaves the terminal in its usual mode, which keeps lines whole whenever they arrive.
fn Dialog.read_among_answers(edit self) -> Text? {
  // Ctrl-C drops the line, as it does in the line editor, which a dumb terminal never has.
  is_dumb = Env.get("TERM") is some(term) and term == "dumb"
  caught: List<unix.SignalKind> = if is_dumb { [] } else { [:int] }
  loop {
    (typed, signal) = sockets.until_signal(caught, 5s, () => @read_with_late_label())
    if signal is not none {
      _ = Stderr.write("\n")
    } else if typed is some(line) and line.size >= max_plain_bytes {
      @complain("that line is so long that the terminal may have cut it short, so pipe it in")
    } else {
      return typed
    }
  }
}

// The label waits, since it could land inside a long answer's line. A typed-ahead line gets none.
fn Dialog.read_with_late_label(self) -> Text? {
  tasks.cancel_when(read_keys, () => {
    if @let_answers_arrive(relay_time) { _ = Stderr.write(label) }
    _ = tasks.sleep(forever)
  })
}

// Reads a line. The terminal hasn't acted on keys that were typed ahead during a drawn question, so
// Enter, Ctrl-C and Ctrl-D may arrive as bytes.
fn read_keys() -> Text? {
  var line = List<u8>()
  while Stdin.read(1) is :ok([key]) {
    match key {
      '\r' | '\n' => return line.utf8_lossy()
      dialog.ctrl_c => line.clear()
      dialog.ctrl_d => if line.is_empty() { return none }
      else => line.push(key)
    }
  }

  if line.is_empty() { none } else { line.utf8_lossy() }
}

spec fn is_yes(line: Str) -> Bool { line.trim().lower_ascii() is "y" | "yes" }
spec fn is_no(line: Str) -> Bool { line.trim().lower_ascii() is "n" | "no" }

// True if the latest plain line that was read says yes.
spec fn was_told_yes() -> Bool {
  last io.read_stdin_line returned some(line) and is_yes(line.utf8_lossy())
}

spec fn is_overwrite(line: Str) -> Bool { line.trim().lower_ascii() == "overwrite" }

// True if the latest line that was read, by the line editor or plainly, is the word overwrite.
pub spec fn was_told_to_overwrite() -> Bool {
  (last prompt.Input.read returned :text(line) and is_overwrite(line))
    or (last io.read_stdin_line returned some(line) and is_overwrite(line.utf8_lossy()))
}

pub spec fn was_shown(session: Session, question: Str) -> Bool {
  Session.write_on_terminal(session, "{question}\n") returned true
}

// Asks until the answer is yes or no. Ctrl-C and the end of the input count as no.
pub fn Dialog.confirm(edit self, question: Str) -> Bool {
  claim if succeeds and result { last prompt.confirm returned true or was_told_yes() }

  // Where the prompt isn't drawn, the plain answer decides.
  claim if succeeds and not prompt.confirm called {
    Dialog.confirm_plainly called and result == was_told_yes()
  }

  // The question is only put once, and Enter by itself is no answer to it.
  claim before prompt.confirm(asked, default) {
    asked == question and default is none and not prompt.confirm called
  }

  claim before Dialog.confirm_plainly(_, asked) {
    asked == question and not prompt.confirm called and not Dialog.confirm_plainly called
  }

  if not @session.is_at_terminal() { return @confirm_plainly(question) }
  terminal.prompt(screen => with screen_io.ScreenIo = screen {
    prompt.confirm(question, none) catch screen_io.Interrupted(_) { false }
  }) catch terminal.NoTerminal(_) {
    @confirm_plainly(question)
  }
}

fn Dialog.confirm_plainly(edit self, question: Str) -> Bool {
  claim if succeeds { result == was_told_yes() }

  // Only a no, or the end of the input, is taken for no.
  claim if succeeds and not result {
    last io.read_stdin_line returned reply and if reply is some(line) { is_no(line.utf8_lossy()) }
  }

  // The first answer counts, so a later yes can't overrule a no.
  claim before io.read_stdin_line(_) {
    not any io.read_stdin_line(_) returned some(line) {
      is_yes(line.utf8_lossy()) or is_no(line.utf8_lossy())
    }
  }

  loop {
    if @session.is_at_terminal() { @session.write_on_terminal_or_stderr("{question} [y/n] ") }
    line = read_plain_line() else return false
    match line.trim().lower_ascii() {
      "y" | "yes" => return true
      "n" | "no" => return false
      else => @complain("expected y or n in answer to: {question}")
    }
  }
}

// Asks at a terminal until the answer is overwrite or no. A y isn't enough, since it may have been
// typed ahead for another question. Ctrl-C and the end of the input count as no.
pub fn Dialog.confirm_overwrite(edit self, question: Str) -> Bool {
  claim if succeeds and result { was_shown(@session, question) and was_told_to_overwrite() }

  // No answer is read unless the question is on the terminal.
  claim before Dialog.read_reply(_, _) { was_shown((old self).session, question) }

  // The first answer counts, and only a no, or no reply, is taken for no.
  claim before Dialog.read_reply(_, _) {
    not any Dialog.read_reply(_, _) returned some(line) { is_overwrite(line) or is_no(line) }
  }

  claim if succeeds and not result {
    Session.write_on_terminal(@session, "{question}\n") returned false
      or (last Dialog.read_reply returned reply and if reply is some(line) { is_no(line) })
  }

  while @session.write_on_terminal("{question}\n") {
    line = @read_reply("Type overwrite for yes, or n for no: ") else return false
    match line.trim().lower_ascii() {
      "overwrite" => return true
      "n" | "no" => return false
      else => @complain("expected overwrite or n")
    }
  }

  @complain("the edit is dropped, since the terminal couldn't be asked: {question}")
  false
}

fn Dialog.read_reply(self, hint: Str) -> Text? {
  var input = prompt.Input.new(hint, [])
  typed = terminal.prompt(screen => with screen_io.ScreenIo = screen {
    input.read()
  }) catch terminal.NoTerminal(_) {
    @session.write_on_terminal_or_stderr(hint)
    return read_plain_line()
  }

  if typed is :text(line) { line } else { none }
}

// This is for a pipe, or for a terminal that can't be drawn on.
fn read_plain_line() -> Text? { (try io.read_stdin_line(system.no_limit)).utf8_lossy() }

// Puts the text where a question would go, or on standard error in a pipe. Unlike a complaint, it
// isn't also logged at a terminal, and has no bearing on the exit code.
pub fn Dialog.warn_before_question(self, text: Str) {
  claim if succeeds {
    io.print_error(text) called or Session.write_on_terminal_or_stderr(@session, "{text}\n") called
  }

  if @session.is_at_terminal() {
    @session.write_on_terminal_or_stderr("{text}\n")
  } else {
    io.print_error(text)
  }
}

// Reports a refusal or a failure in one line, with any control characters escaped.
pub fn Dialog.complain(edit self, message: Str) {
  _ = @let_answers_arrive(relay_time)
  @session.log_and_copy_to_terminal("fan-curve: {system.unquoted_line(message)}")
  @has_complained = true
}
