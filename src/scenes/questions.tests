// What counts as a yes or a no to replacing the curve.
import server/scenarios { CommandResult, read_file, run_command, start_command, write_file }
import ../main { with_tool }
import ./keyboard { press }
import ./texts {
  gentle, gentle_answer, help_text, kept, replace_prompt, replaced, steep, steep_answer, unanswered,
}

test "in a pipe, the first yes or no is the answer" with scenarios {
  with_tool(() => {
    for word in ["y", "Y", "yes", "YES", " yes\t\r"] {
      write_file("fan.curve", gentle)
      write_file("typed", steep)
      expect run_command("fan.curve", input: "edit\n{word}\n100\n")
        == CommandResult { stdout: replaced + steep_answer }
      expect read_file("fan.curve") == steep
    }

    write_file("fan.curve", gentle)
    for word in ["n", "N", "no", "NO", " no\t\r"] {
      write_file("typed", steep)
      expect run_command("fan.curve", input: "edit\n{word}\n100\n")
        == CommandResult { stdout: kept + gentle_answer }
      expect read_file("fan.curve") == gentle
    }
  })
}

test "in a pipe, any other line is asked about again" with scenarios {
  with_tool(() => {
    for word in ["", "ye", "yes?", "yes no", "nope", "1", "quit"] {
      write_file("typed", steep)
      expect run_command("fan.curve", input: "edit\n{word}\nno\n100\n")
        == CommandResult { exit_code: 1, stdout: kept + gentle_answer, stderr: unanswered }
      expect read_file("fan.curve") == gentle
    }
  })
}

test "at a terminal, only a yes replaces the curve" with scenarios {
  with_tool(() => {
    (settings, keys) = each(
      ("", "n\r"),
      ("", "No\r"),
      ("", "\rn\r"),
      ("", "\u{3}"),
      ("", "\u{4}"),
      ("TERM=dumb ", "no\r"),
      ("TERM=dumb ", "\rn\r"),
    )
    write_file("typed", steep)
    tool = start_command("{settings}fan.curve", has_terminal: true)
    press(tool, "", replace_prompt)
    press(tool, keys, "{kept}{help_text}\nload>")
    press(tool, "100\r", "{gentle_answer}load>")
    expect read_file("fan.curve") == gentle
  })
}

test "Ctrl-C at a dumb terminal's question ends the tool, and saves nothing" with scenarios {
  with_tool(() => {
    write_file("typed", steep)
    tool = start_command("TERM=dumb fan.curve", has_terminal: true)
    press(tool, "", replace_prompt)
    tool.signal(:int)  // A real terminal sends this for Ctrl-C, unless its keys are raw.
    expect tool.wait_for_exit(5s) == 130
    expect read_file("fan.curve") == gentle
  })
}
