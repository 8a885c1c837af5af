// Opening the editor, and what becomes of an edit that it gives or fails to give.
import server/scenarios {
  CommandResult, read_file, remove_file, run_command, start_command, write_file,
}
import ../main { with_tool }
import ./keyboard { press, press_afresh, screen }
import ./texts {
  gentle, gentle_answer, help_text, kept, mend_prompt, rejection, replace_prompt, replaced, steep,
  steep_answer, unanswered, unordered,
}

test "a terminal session begins in the editor, and a piped one doesn't" with scenarios {
  with_tool(() => {
    write_file("typed", steep)
    expect run_command("fan.curve", input: "100\n") == CommandResult { stdout: gentle_answer }
    expect read_file("shown") is none

    tool = start_command(each("", "TERM=dumb ") + "fan.curve", has_terminal: true)
    press(tool, "", replace_prompt)
    expect read_file("shown") == gentle
    press(tool, "y\r", "{replaced}{help_text}\nload>")
    press(tool, "100\r", "{steep_answer}load>")
  })
}

test "the editor draws on the terminal, even if the answers go to a file" with scenarios {
  with_tool(() => {
    write_file("drawn", "-- INSERT --")
    write_file("typed", steep)
    tool = start_command("fan.curve", has_piped_output: true, has_terminal: true)
    press(tool, "", "-- INSERT --\n{replace_prompt}")
    press(tool, "y\r", "load>")
    press(tool, "100\r", "load> load>")  // A simulated terminal doesn't echo a plain line.
    expect tool.stdout() == "{replaced}{help_text}\n{steep_answer}"
  })
}

test "an edit is used and saved once it's confirmed, and the next edit starts from it"
    with scenarios {
  with_tool(() => {
    write_file("typed", steep)
    expect run_command("fan.curve", input: "100\nedit\nYes\n100\nedit\n")
      == CommandResult { stdout: gentle_answer + replaced + steep_answer + kept }
    expect read_file("shown") == steep
    expect read_file("fan.curve") == steep
  })
}

test "an edit that isn't confirmed is dropped" with scenarios {
  with_tool(() => {
    write_file("typed", steep)
    expect run_command("fan.curve", input: "edit\nn\n100\nedit\n")
      == CommandResult { stdout: kept + gentle_answer + kept }
    expect read_file("shown") == gentle

    write_file("typed", steep)
    expect run_command("fan.curve", input: "edit\n100\n")
      == CommandResult { exit_code: 1, stdout: kept, stderr: unanswered }

    expect read_file("fan.curve") == gentle
  })
}

test "a rejected edit leaves the previous curve in use" with scenarios {
  with_tool(() => {
    write_file("typed", unordered)
    expect run_command("fan.curve", input: "edit\n100\n")
      == CommandResult { exit_code: 1, stdout: kept + gentle_answer, stderr: rejection }
    expect read_file("fan.curve") == gentle
  })
}

test "an editor that's missing or fails leaves the previous curve in use" with scenarios {
  with_tool(() => {
    expect run_command("EDITOR= fan.curve", input: "edit\n100\n") == CommandResult {
      exit_code: 1,
      stdout: kept + gentle_answer,
      stderr: "fan-curve: to edit the curve, set VISUAL or EDITOR to your editor\n",
    }

    write_file("abort", "")
    expect run_command("fan.curve", input: "edit\n100\n") == CommandResult {
      exit_code: 1,
      stdout: kept + gentle_answer,
      stderr: "fan-curve: the editor exited with code 1\n",
    }

    write_file("typed", steep)
    aborted = run_command("fan.curve", input: "edit\n100\n")
    expect aborted.stdout == kept + gentle_answer
    expect aborted.stderr.cut_text("your changes are left in ") is (_, some(draft))
      and read_file(draft.trim()) == steep
  })
}

test "at a terminal, a rejected edit can be mended, and Ctrl-C declines one" with scenarios {
  with_tool(() => {
    tool = start_command("fan.curve", has_terminal: true)
    press(tool, "", "load>")
    write_file("typed", unordered)
    press(tool, "edit\r", mend_prompt)
    write_file("typed", steep)
    press(tool, "y\r", replace_prompt)
    expect read_file("shown") == unordered
    press(tool, "y\r", "{replaced}load>")

    write_file("typed", gentle)
    press(tool, "edit\r", replace_prompt)
    press(tool, "\u{3}", "{kept}load>")
    press(tool, "100\r", "{steep_answer}load>")
  })
}

test "a rejected edit isn't lost if the editor then fails" with scenarios {
  with_tool(() => {
    write_file("typed", unordered)
    tool = start_command("fan.curve", has_terminal: true)
    press(tool, "", mend_prompt)
    write_file("abort", "")
    press_afresh(tool, "y\r", mend_prompt)
    expect screen(tool).contains("the editor exited with code 1")

    remove_file("abort")
    remove_file("shown")
    write_file("typed", steep)
    press(tool, "y\r", replace_prompt)
    expect read_file("shown") == unordered
  })
}

test "a file that's rejected at the start can be mended, or else the tool ends" with scenarios {
  with_tool(() => {
    write_file("fan.curve", unordered)
    declined = start_command("fan.curve", has_terminal: true)
    press(declined, "", mend_prompt)
    declined.type_text("n\r")
    expect declined.wait_for_exit(5s) == 1

    write_file("typed", steep)
    tool = start_command("fan.curve", has_terminal: true)
    press(tool, "", mend_prompt)
    press(tool, "y\r", replace_prompt)
    press(tool, "y\r", "load>")
    press(tool, "100\r", "{steep_answer}load>")
    expect read_file("shown") == unordered and read_file("fan.curve") == steep
  })
}

test "a mended curve that's declined is neither used nor saved" with scenarios {
  with_tool(() => {
    write_file("fan.curve", unordered)
    write_file("typed", steep)
    tool = start_command("fan.curve", has_terminal: true)
    press(tool, "", mend_prompt)
    press(tool, "y\r", replace_prompt)
    tool.type_text(each("n\r", "no\r", "\u{3}", "\u{4}"))
    expect tool.wait_for_exit(5s) == 1
    expect not screen(tool).contains("load>")
    expect read_file("fan.curve") == unordered
  })
}
