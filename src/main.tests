// These tests run the real main on a simulated machine.
import extra/tui
import server/scenarios {
  CommandResult, HostProcess, becomes_true, run_command, start_command, write_file,
}

const gentle = "20 0 0\n60 100 200\n"
const gentle_answer = "100 W: 1 equilibrium\n  40: stable, cooling rises\n"

fn with_tool(scene: fn()) {
  scenarios.run(main, autostart: false, files: [("fan.curve", gentle)], scene)
}

test "each line of a pipe is answered, until quit" with scenarios {
  with_tool(() => {
    expect run_command("fan.curve", input: " 100 \r\n\n200/2")
      == CommandResult { stdout: gentle_answer + gentle_answer }
    expect run_command("fan.curve", input: "100\nquit\n50\n")
      == CommandResult { stdout: gentle_answer }
    expect run_command("fan.curve", input: "help\n") == CommandResult { stdout: "{help}\n" }
  })
}

test "a bad line is reported safely, and the next is still answered" with scenarios {
  with_tool(() => {
    expect run_command("fan.curve", input: "hot\u{1b}[2J\n100\n") == CommandResult {
      exit_code: 1,
      stdout: gentle_answer,
      stderr: "fan-curve: \"hot\\x1b[2J\" isn't a heat load or a command. Type help to see them.\n",
    }
  })
}

test "no load is answered without a valid curve" with scenarios {
  with_tool(() => {
    write_file("bad.curve", "20 0 0\n20 100 200\n")
    expect run_command("bad.curve", input: "100\n") == CommandResult {
      exit_code: 1,
      stderr: "fan-curve: the curve is rejected: line 2: the temperature must be higher than the one on line 1\n",
    }

    expect run_command("lost.curve", input: "100\n") == CommandResult {
      exit_code: 2,
      stderr: "fan-curve: \"lost.curve\": no such file or folder\n",
    }

    expect run_command("").exit_code == 2
  })
}

test "a reader that goes away ends the tool with 141" with scenarios {
  with_tool(() => {
    process = start_command("fan.curve")
    process.close_output()
    process.type_text("100\n")
    expect process.wait_for_exit(1m) == 141
  })
}

fn screen(tool: HostProcess) -> Text {
  var pane = tui.Pane.new(80, 24, 0)
  _ = pane.push(tool.terminal_output().bytes)
  pane.frame(0).text().trim_end()
}

// Types the keys, and waits for the screen to end with the text.
fn press(tool: HostProcess, keys: Str, expected: Str) {
  tool.type_text(keys)
  _ = becomes_true(5s, () => screen(tool).ends_with(expected))
  expect screen(tool).last_bytes(expected.size) == expected
}

test "a terminal has history, Ctrl-C drops a line, and Ctrl-D leaves" with scenarios {
  with_tool(() => {
    tool = start_command("fan.curve", has_terminal: true)
    press(tool, "", "load>")
    press(tool, "100\r", "load> 100\n{gentle_answer}load>")
    press(tool, "hot\r", "see them.\nload>")
    press(tool, "7", "load> 7")
    press(tool, "\u{3}", "\nload>")
    press(tool, "\u{1b}[A\u{1b}[A", "load> 100")
    press(tool, "\r", "{gentle_answer}load>")
    tool.type_text("\u{4}")
    expect tool.wait_for_exit(5s) == 0
  })
}

test "a pasted column of loads is answered line by line" with scenarios {
  with_tool(() => {
    tool = start_command("fan.curve", has_terminal: true)
    press(tool, "", "load>")
    press(tool, "\u{1b}[200~100\r200/2\u{1b}[201~\r", "{gentle_answer}{gentle_answer}load>")
  })
}

test "a dumb terminal is read as plain lines" with scenarios {
  with_tool(() => {
    tool = start_command("TERM=dumb fan.curve", has_terminal: true)
    press(tool, "", "load>")
    press(tool, "100\r", "{gentle_answer}load>")
  })
}
