// Saving a curve, when the disk fails or the file was changed elsewhere.
import server/scenarios {
  HostProcess, power_loss, read_file, run_command, set_disk_fault, start_command, wait, write_file,
}
import ../main { with_tool }
import ../samples { stalling }
import ./keyboard { press, press_afresh, screen }
import ./texts {
  deeper, gentle, gentle_answer, kept, overwrite_prompt, overwrite_question, replace_prompt,
  replaced, steep, steep_answer,
}

// Leaves a terminal at the question about overwriting the gentle curve, which is now the steep one.
fn ask_to_overwrite(settings: Str) -> HostProcess {
  tool = start_command("{settings}fan.curve", has_terminal: true)
  press(tool, "", "load>")
  write_file("fan.curve", steep)
  write_file("typed", "{gentle}# Mine.\n")
  press(tool, "edit\r", overwrite_prompt)
  tool
}

test "a curve that can't be saved is still used, and can be saved later" with scenarios {
  with_tool(() => {
    tool = start_command("fan.curve", has_terminal: true)
    press(tool, "", "load>")
    write_file("typed", steep)
    press(tool, "edit\r", replace_prompt)
    set_disk_fault(:full)
    press(tool, "y\r", "{replaced}load>")
    expect screen(tool).contains("the curve couldn't be saved")
    press(tool, "100\r", "{steep_answer}load>")
    expect read_file("fan.curve") == gentle

    set_disk_fault(:ok)
    press(tool, "edit\r", replace_prompt)
    press(tool, "y\r", "{replaced}load>")
    expect read_file("fan.curve") == steep
  })
}

test "a crash or a failing disk leaves the file with one whole curve" with scenarios {
  with_tool(() => {
    write_file("typed", steep)
    outcome = simulate(() => run_command("fan.curve", input: "edit\ny\n"))
    power_loss()
    saved = read_file("fan.curve")
    expect saved == steep or (saved == gentle and outcome.exit_code != 0)
  })
}

test "two engineers don't overwrite each other's curves unasked" with scenarios {
  with_tool(() => {
    first = start_command("fan.curve", has_terminal: true)
    second = start_command("fan.curve", has_terminal: true)
    (first_curve, second_curve) = (steep + "# First.\n", steep + "# Second.\n")
    for (tool, text) in [(first, first_curve), (second, second_curve)] {
      press(tool, "", "load>")
      write_file("typed", text)
      press(tool, "edit\r", replace_prompt)
    }

    press(first, "y\r", "{replaced}load>")
    press(second, "y\r", "{replaced}load>")
    expect screen(second).contains("the curve couldn't be saved")
    expect read_file("fan.curve") == first_curve

    press(second, "edit\r", overwrite_prompt)
    press(second, "overwrite\r", "{replaced}load>")
    expect read_file("fan.curve") == second_curve
  })
}

test "a yes that's typed ahead doesn't overwrite a change that was made elsewhere" with scenarios {
  with_tool(() => {
    write_file("fan.curve", stalling)
    tool = start_command(each("", "TERM=dumb ") + "fan.curve", has_terminal: true)
    press(tool, "", "load>")
    write_file("typed", deeper)
    write_file("fan.curve", "{stalling}80 100 400\n")
    tool.type_text("edit\ry\r")
    wait(1s)
    expect screen(tool).contains("The file was changed elsewhere")
    expect read_file("fan.curve") == "{stalling}80 100 400\n"
  })
}

test "only the word overwrite is a yes to overwriting, and others are asked about again"
    with scenarios {
  with_tool(() => {
    tool = ask_to_overwrite(each("", "TERM=dumb "))
    for word in ["y", "YES", "", "o", "overwrite it", "quit"] {
      press_afresh(tool, "{word}\r", "fan-curve: expected overwrite or n\n{overwrite_prompt}")
      expect read_file("fan.curve") == steep
    }

    press(tool, each("overwrite\r", "OVERWRITE\r", " OverWrite \r"), "{replaced}load>")
    expect read_file("fan.curve") == "{gentle}# Mine.\n"
  })
}

test "a no, Ctrl-C or Ctrl-D keeps a change that was made elsewhere" with scenarios {
  with_tool(() => {
    (settings, keys) = each(
      ("", "n\r"),
      ("", "No\r"),
      ("", "overwrite\u{3}"),
      ("", "\u{4}"),
      ("TERM=dumb ", "n\r"),
      ("TERM=dumb ", "NO\r"),
    )
    tool = ask_to_overwrite(settings)
    press(tool, keys, "{kept}load>")
    press(tool, "100\r", "{gentle_answer}load>")
    expect read_file("fan.curve") == steep
  })
}

test "the word overwrite is no answer to another question, or in a pipe" with scenarios {
  with_tool(() => {
    write_file("typed", steep)
    tool = start_command("TERM=dumb fan.curve", has_terminal: true)
    press(tool, "", replace_prompt)
    press_afresh(tool, "overwrite\r", replace_prompt)
    expect read_file("fan.curve") == gentle

    script = start_command("fan.curve")
    wait(1s)
    write_file("fan.curve", stalling)
    write_file("typed", steep)
    script.type_text("edit\noverwrite\nn\nquit\n")
    expect script.wait_for_exit(5s) == 1 and script.stdout() == kept
    expect script.stderr() == "fan-curve: expected y or n in answer to: {overwrite_question}\n"
    expect read_file("fan.curve") == stalling
  })
}

test "a script's yes doesn't overwrite a change that was made elsewhere" with scenarios {
  with_tool(() => {
    (first, second) = (start_command("fan.curve"), start_command("fan.curve"))
    (first_curve, second_curve) = (gentle + "# First.\n", steep + "# Second.\n")
    wait(1s)
    for (script, text) in [(first, first_curve), (second, second_curve)] {
      write_file("typed", text)
      script.type_text("edit\ny\n100\nquit\n")
      _ = script.wait_for_exit(5s)
    }

    expect read_file("fan.curve") == first_curve
    expect first.exit_code() == 0 and second.exit_code() == 1
    expect second.stdout() == replaced + steep_answer
    expect second.stderr()
      == "fan-curve: the curve wasn't saved, since the file was changed elsewhere\n"
  })
}
