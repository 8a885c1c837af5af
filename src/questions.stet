// Asks the engineer for a yes or a no. A question is drawn where it can be, and otherwise it's
// answered in plain lines.
part of dialog

spec fn is_yes(line: Str) -> Bool { line.trim().lower_ascii() is "y" | "yes" }
spec fn is_no(line: Str) -> Bool { line.trim().lower_ascii() is "n" | "no" }

// True if the latest plain line that was read says yes.
spec fn was_told_yes() -> Bool {
  last io.read_stdin_line returned some(line) and is_yes(line.utf8_lossy())
}

spec fn is_overwrite(line: Str) -> Bool { line.trim().lower_ascii() == "overwrite" }

// True if the latest line that was read, by the line editor or plainly, is the word overwrite.
pub spec fn was_told_to_overwrite() -> Bool {
  (last prompt.Input.read returned :text(line) and is_overwrite(line))
    or (last io.read_stdin_line returned some(line) and is_overwrite(line.utf8_lossy()))
}

pub spec fn was_shown(session: Session, question: Str) -> Bool {
  Session.write_on_terminal(session, "{question}\n") returned true
}

// Asks until the answer is yes or no. Ctrl-C and the end of the input count as no.
pub fn Dialog.confirm(edit self, question: Str) -> Bool {
  claim if succeeds and result { last prompt.confirm returned true or was_told_yes() }

  // Where the prompt isn't drawn, the plain answer decides.
  claim if succeeds and not prompt.confirm called {
    Dialog.confirm_plainly called and result == was_told_yes()
  }

  // The question is only put once, and Enter by itself is no answer to it.
  claim before prompt.confirm(asked, default) {
    asked == question and default is none and not prompt.confirm called
  }

  claim before Dialog.confirm_plainly(_, asked) {
    asked == question and not prompt.confirm called and not Dialog.confirm_plainly called
  }

  if not @session.is_at_terminal() { return @confirm_plainly(question) }
  draw_yes_or_no(question) catch terminal.NoTerminal(_) { @confirm_plainly(question) }
}

fn Dialog.confirm_plainly(edit self, question: Str) -> Bool {
  claim if succeeds { result == was_told_yes() }

  // Only a no, or the end of the input, is taken for no.
  claim if succeeds and not result {
    last io.read_stdin_line returned reply and if reply is some(line) { is_no(line.utf8_lossy()) }
  }

  // The first answer counts, so a later yes can't overrule a no.
  claim before io.read_stdin_line(_) {
    not any io.read_stdin_line(_) returned some(line) {
      is_yes(line.utf8_lossy()) or is_no(line.utf8_lossy())
    }
  }

  loop {
    if @session.is_at_terminal() { @session.write_on_terminal_or_stderr("{question} [y/n] ") }
    line = read_plain_line() else return false
    match line.trim().lower_ascii() {
      "y" | "yes" => return true
      "n" | "no" => return false
      else => @complain("expected y or n in answer to: {question}")
    }
  }
}

// Asks at a terminal until the answer is overwrite or no. A y isn't enough, since it may have been
// typed ahead for another question. Ctrl-C and the end of the input count as no.
pub fn Dialog.confirm_overwrite(edit self, question: Str) -> Bool {
  claim if succeeds and result { was_shown(@session, question) and was_told_to_overwrite() }

  // No answer is read unless the question is on the terminal.
  claim before Dialog.read_reply(_, _) { was_shown((old self).session, question) }

  // The first answer counts, and only a no, or no reply, is taken for no.
  claim before Dialog.read_reply(_, _) {
    not any Dialog.read_reply(_, _) returned some(line) { is_overwrite(line) or is_no(line) }
  }

  claim if succeeds and not result {
    Session.write_on_terminal(@session, "{question}\n") returned false
      or (last Dialog.read_reply returned reply and if reply is some(line) { is_no(line) })
  }

  while @session.write_on_terminal("{question}\n") {
    line = @read_reply("Type overwrite for yes, or n for no: ") else return false
    match line.trim().lower_ascii() {
      "overwrite" => return true
      "n" | "no" => return false
      else => @complain("expected overwrite or n")
    }
  }

  @complain("the edit is dropped, since the terminal couldn't be asked: {question}")
  false
}

fn Dialog.read_reply(self, hint: Str) -> Text? {
  var input = prompt.Input.new(hint, [])
  typed = draw_line_editor(edit input) catch terminal.NoTerminal(_) {
    @session.write_on_terminal_or_stderr(hint)
    return read_plain_line()
  }

  if typed is :text(line) { line } else { none }
}
