// Reads the lines that are typed at `load>`, in the way that suits each kind of session.
part of dialog

const label = "load> "

// Returns none when the input has ended.
pub fn Dialog.read_line(edit self) -> Text? {
  // The line editor would scramble any answer that was still on its way to the terminal.
  claim before prompt.Input.read(_, _, _, _) { (old self).session is :direct | :errors_redirected }

  match @session {
    :piped => read_plain_line()
    :direct | :errors_redirected => @read_with_history() catch terminal.NoTerminal(_) {
      read_labeled_line()
    }
    :answers_redirected => @read_among_late_answers()
    :both_redirected => read_labeled_line()
  }
}

fn Dialog.read_with_history(edit self) -> Text? {
  while @submitted.is_empty() {
    match draw_line_editor(edit @line_editor) {
      :text(text) => for line in text.lines() { @submitted.push_back(line) }
      :interrupted => {}
      :eof => return none
    }
  }

  @submitted.pop_front()
}

fn read_labeled_line() -> Text? {
  _ = Stderr.write(label)
  read_plain_line()
}

// Linux drops the rest of a longer line, unless a line editor is reading it.
const max_plain_bytes = 4095

// Ctrl-C ends the program if the read is still going this long after it. A read stops at once, so
// this only has to outlast a busy machine. It's what `terminal.prompt` allows too.
const ctrl_c_grace = 5s

// Leaves the terminal in its usual mode, which keeps an answer's lines whole whenever they arrive.
fn Dialog.read_among_late_answers(edit self) -> Text? {
  // Ctrl-C drops the line, as it does in the line editor, which a dumb terminal never has.
  caught: List<unix.SignalKind> = if sessions.is_terminal_dumb() { [] } else { [:int] }
  loop {
    (typed, signal) = sockets.until_signal(caught, ctrl_c_grace, () => {
      tasks.cancel_when(gather_keys, () => @write_label_when_quiet())
    })

    if signal is not none {
      _ = Stderr.write("\n")
    } else if typed is some(line) and line.size >= max_plain_bytes {
      @complain("that line is so long that the terminal may have cut it short, so pipe it in")
    } else {
      return typed
    }
  }
}

// The label waits, since it could land inside a long answer's line, so a typed-ahead line gets
// none. This then sleeps until it's canceled, since returning would cancel the read.
fn Dialog.write_label_when_quiet(self) {
  if @let_answers_arrive(relay_time) { _ = Stderr.write(label) }
  _ = tasks.sleep(forever)
}

const ctrl_c: u8 = 3
const ctrl_d: u8 = 4

// Reads a line. The terminal hasn't acted on keys that were typed ahead during a drawn question, so
// Enter, Ctrl-C and Ctrl-D may arrive as bytes.
fn gather_keys() -> Text? {
  var line = List<u8>()
  while Stdin.read(1) is :ok([key]) {
    match key {
      '\r' | '\n' => return line.utf8_lossy()
      dialog.ctrl_c => line.clear()
      dialog.ctrl_d => if line.is_empty() { return none }
      else => line.push(key)
    }
  }

  if line.is_empty() { none } else { line.utf8_lossy() }
}
