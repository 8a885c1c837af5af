// Typing loads at a terminal.
import server/scenarios { start_command, wait, write_file }
import ../main { with_tool }
import ./keyboard { press, press_afresh }
import ./texts { gentle_answer, help_text, kept }

test "a terminal has history, Ctrl-C drops a line, and Ctrl-D leaves" with scenarios {
  with_tool(() => {
    tool = start_command("fan.curve", has_terminal: true)
    press(tool, "", "load>")
    press(tool, "100\r", "load> 100\n{gentle_answer}load>")
    press(tool, "hot\r", "see them.\nload>")
    press(tool, "7", "load> 7")
    press(tool, "\u{3}", "\nload>")
    press(tool, "\u{1b}[A\u{1b}[A", "load> 100")
    press(tool, "\r", "{gentle_answer}load>")
    tool.type_text("\u{4}")
    expect tool.wait_for_exit(5s) == 0
  })
}

test "a pasted column of loads is answered line by line" with scenarios {
  with_tool(() => {
    tool = start_command("fan.curve", has_terminal: true)
    press(tool, "", "load>")
    press(tool, "\u{1b}[200~100\r200/2\u{1b}[201~\r", "{gentle_answer}{gentle_answer}load>")
  })
}

test "a dumb terminal is read as plain lines" with scenarios {
  with_tool(() => {
    tool = start_command("TERM=dumb fan.curve", has_terminal: true)
    press(tool, "", "load>")
    press(tool, "100\r", "{gentle_answer}load>")
  })
}

test "redirected answers get time to arrive before anything else is put on the terminal"
    with scenarios {
  with_tool(() => {
    (keys, patience, later) = each(
      ("100\r", 90ms, "load>"),
      ("100\r11o\r", 90ms, "see them.\nload>"),
      ("100\redit\r", 490ms, "-- INSERT --\nload>"),
    )
    settings = each("", "TERM=dumb ")
    tool = start_command("{settings}fan.curve", has_piped_output: true, has_terminal: true)
    press(tool, "", "load>")
    before = tool.terminal_output()
    write_file("drawn", "-- INSERT --")
    tool.type_text(keys)
    wait(patience)
    expect tool.stdout() == "{kept}{help_text}\n{gentle_answer}"
    expect tool.terminal_output() == before
    press_afresh(tool, "", later)
    expect tool.terminal_output() != before and not tool.terminal_output().contains("\u{1b}")
  })
}

test "with the answers redirected, a paste is answered without waiting" with scenarios {
  with_tool(() => {
    tool = start_command("fan.curve", has_piped_output: true, has_terminal: true)
    press(tool, "", "load>")
    tool.type_text("100\r".repeat(100) + "quit\r")
    expect tool.wait_for_exit(1s) == 0
    expect tool.stdout() == "{kept}{help_text}\n{gentle_answer.repeat(100)}"
  })
}
