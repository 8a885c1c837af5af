// The warning that an edit lets the cabinet hunt at new loads.
import server/scenarios { CommandResult, read_file, run_command, start_command, write_file }
import ../main { with_tool }
import ../samples { stalling, stalling_down_to }
import ./keyboard { press }
import ./texts {
  deeper, gentle, help_text, kept, mend_prompt, overwrite_prompt, rejection, replace_prompt,
  replaced, unanswered, unordered,
}

const warning_heading = "WARNING: this edit lets the cabinet hunt at new loads\n"
const deeper_warning = "{warning_heading}  90 <= load < 100 W\n"

test "in a pipe, the warning goes to standard error, and the edit may still be accepted"
    with scenarios {
  with_tool(() => {
    (reply, stdout, saved) = each(("y", replaced, deeper), ("n", kept, stalling))
    write_file("fan.curve", stalling)
    write_file("typed", deeper)
    expect run_command("fan.curve", input: "edit\n{reply}\n")
      == CommandResult { stdout, stderr: deeper_warning }
    expect read_file("fan.curve") == saved
  })
}

test "the warning has a whole line for each band of new loads, and isn't repeated" with scenarios {
  with_tool(() => {
    tiny = "1/1{"0".repeat(2000)}"
    write_file("fan.curve", stalling)
    write_file("typed", "0 0 0\n1 0 140.5\n2 0 {tiny}\n3 0 200\n")
    lines = "  0.{"0".repeat(1999)}1 <= load < 100 W\n  130 < load <= 140.5 W\n"
    expect run_command("fan.curve", input: "edit\nmaybe\nn\n")
      == CommandResult { exit_code: 1, stdout: kept, stderr: warning_heading + lines + unanswered }
  })
}

test "the warning's loads are exact decimals, and the edit is saved as it was written"
    with scenarios {
  with_tool(() => {
    (cooling, lowest) =
      each(("90.5", "90.5"), ("181/2", "90.5"), ("99.9990", "99.999"), ("290/3", "290/3 (~96.67)"))
    edited = stalling_down_to("60.1250001", cooling)
    write_file("fan.curve", stalling)
    write_file("typed", edited)
    expect run_command("fan.curve", input: "edit\ny\n")
      == CommandResult { stdout: replaced, stderr: "{warning_heading}  {lowest} <= load < 100 W\n" }
    expect read_file("fan.curve") == edited
  })
}

test "an edit that's no worse, or is rejected, gets no warning" with scenarios {
  with_tool(() => {
    write_file("fan.curve", deeper)
    write_file("typed", each(stalling, "# A note.\n{deeper}", gentle))
    expect run_command("fan.curve", input: "edit\ny\n") == CommandResult { stdout: replaced }

    write_file("typed", "{unordered}30 0 0\n")
    expect run_command("fan.curve", input: "edit\n")
      == CommandResult { exit_code: 1, stdout: kept, stderr: rejection }
  })
}

test "the warning comes just before the question, even if the answers go to a file" with scenarios {
  with_tool(() => {
    (settings, has_piped_output) = (each("", "TERM=dumb "), each(false, true))
    write_file("fan.curve", stalling)
    write_file("typed", deeper)
    tool =
      start_command("{settings}fan.curve", has_piped_output: has_piped_output, has_terminal: true)
    press(tool, "", "{deeper_warning}{replace_prompt}")
    press(tool, "y\r", "load>")
    expect read_file("fan.curve") == deeper
    if has_piped_output { expect tool.stdout() == "{replaced}{help_text}\n" }
  })
}

test "the warning compares with the curve in use, and not with the file or a declined edit"
    with scenarios {
  with_tool(() => {
    write_file("fan.curve", stalling)
    write_file("typed", deeper)
    tool = start_command("fan.curve", has_terminal: true)
    press(tool, "", "{deeper_warning}{replace_prompt}")
    press(tool, "n\r", "load>")

    write_file("fan.curve", deeper)
    write_file("typed", deeper)
    press(tool, "edit\r", deeper_warning + overwrite_prompt)
    press(tool, "overwrite\r", "{replaced}load>")

    write_file("typed", stalling_down_to("60", "85"))
    press(tool, "edit\r", "{warning_heading}  85 <= load < 90 W\n{replace_prompt}")
  })
}

test "when the file is mended at the start, every load that hunts is new" with scenarios {
  with_tool(() => {
    write_file("fan.curve", "{stalling}70 100 310\n")
    write_file("typed", stalling)
    tool = start_command("fan.curve", has_terminal: true)
    press(tool, "", mend_prompt)
    press(tool, "y\r", "{warning_heading}  100 <= load <= 130 W\n{replace_prompt}")
  })
}
