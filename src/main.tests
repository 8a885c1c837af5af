// These tests run the real main on a simulated machine.
import io
import system
import server/scenarios {
  CommandResult, HostProcess, power_loss, read_file, remove_file, run_command, set_disk_fault,
  start_command, wait, write_file,
}
import ./samples { stalling }
import ./scenes/keyboard { press, press_afresh, screen }
import ./scenes/texts {
  deeper, gentle, gentle_answer, help_text, kept, mend_prompt, overwrite_prompt, overwrite_question,
  rejection, replace_prompt, replaced, steep, steep_answer, unordered,
}

// The fake editor copies what it's shown to the file `shown`, and writes what's in `typed`, if
// there's such a file. It prints what's in `drawn`, if there's such a file. It exits with 1 if
// there's a file `abort`, or if the disk fails.
fn fake_editor(_program: Str) -> u8 {
  {
    draft = system.any_path(Env.get("APP_FILE") else panic("std names the draft in APP_FILE"))
    io.copy_file(draft, "shown")
    if io.exists("drawn") { Console.print(io.read_text("drawn")) }
    if io.exists("typed") { io.copy_file("typed", draft) }
    io.remove("typed")
    u8(if io.exists("abort") { 1 } else { 0 })
  } catch e {
    io.report(1, "editor: {e}")
  }
}

// Runs a scene on a machine that has the fake editor, and the gentle curve in fan.curve.
pub fn with_tool(scene: fn()) {
  scenarios.run(
    main,
    autostart: false,
    settings: ["EDITOR=fake"],
    files: [("fan.curve", gentle)],
    other_programs: fake_editor,
    scene,
  )
}

test "each line of a pipe is answered, until quit" with scenarios {
  with_tool(() => {
    expect run_command("fan.curve", input: " 100 \r\n\n200/2")
      == CommandResult { stdout: gentle_answer + gentle_answer }
    expect run_command("fan.curve", input: "100\nquit\n50\n")
      == CommandResult { stdout: gentle_answer }
    expect run_command("fan.curve", input: "help\n") == CommandResult { stdout: "{help_text}\n" }
  })
}

test "the example curve's dip, peak and flat stretch aren't called stable" with scenarios {
  with_tool(() => {
    write_file("stalling.curve", stalling)
    expect run_command("stalling.curve", input: "100\n130\n160\n") == CommandResult {
      stdout: """
        100 W: 2 equilibria, WARNING: the cabinet could hunt between them
          30: stable, cooling rises
          45: not stable, cooling dips
        130 W: 2 equilibria, WARNING: the cabinet could hunt between them
          35: not stable, cooling peaks
          95/2 (~47.50): stable, cooling rises
        160 W: 1 equilibrium
          50 to 60: not stable, cooling is flat

        """,
    }
  })
}

test "a lone CR doesn't end a piped load" with scenarios {
  with_tool(() => {
    expect run_command("fan.curve", input: "50\r70\n100\n") == CommandResult {
      exit_code: 1,
      stdout: gentle_answer,
      stderr: "fan-curve: \"50\\x0d70\" isn't a heat load or a command. Type help to see them.\n",
    }
  })
}

test "a bad line is reported safely, and the next is still answered" with scenarios {
  with_tool(() => {
    expect run_command("fan.curve", input: "hot\u{1b}[2J\n100\n") == CommandResult {
      exit_code: 1,
      stdout: gentle_answer,
      stderr: "fan-curve: \"hot\\x1b[2J\" isn't a heat load or a command. Type help to see them.\n",
    }
  })
}

test "no load is answered without a valid curve" with scenarios {
  with_tool(() => {
    write_file("bad.curve", unordered)
    expect run_command("bad.curve", input: "100\n")
      == CommandResult { exit_code: 1, stderr: rejection }

    expect run_command("lost.curve", input: "100\n") == CommandResult {
      exit_code: 2,
      stderr: "fan-curve: \"lost.curve\": no such file or folder\n",
    }

    write_file("latin.curve", concat([gentle, "# 20 ", [0xb0], "C\n"]))
    expect run_command("latin.curve", input: "100\n")
      == CommandResult { exit_code: 2, stderr: "fan-curve: \"latin.curve\": it isn't UTF-8 text\n" }

    expect run_command("").exit_code == 2
  })
}

test "a reader that goes away ends the tool with 141" with scenarios {
  with_tool(() => {
    process = start_command("fan.curve")
    process.close_output()
    process.type_text("100\n")
    expect process.wait_for_exit(1m) == 141
  })
}

test "two engineers don't overwrite each other's curves unasked" with scenarios {
  with_tool(() => {
    first = start_command("fan.curve", has_terminal: true)
    second = start_command("fan.curve", has_terminal: true)
    (first_curve, second_curve) = (steep + "# First.\n", steep + "# Second.\n")
    for (tool, text) in [(first, first_curve), (second, second_curve)] {
      press(tool, "", "load>")
      write_file("typed", text)
      press(tool, "edit\r", replace_prompt)
    }

    press(first, "y\r", "{replaced}load>")
    press(second, "y\r", "{replaced}load>")
    expect screen(second).contains("the curve couldn't be saved")
    expect read_file("fan.curve") == first_curve

    press(second, "edit\r", overwrite_prompt)
    press(second, "overwrite\r", "{replaced}load>")
    expect read_file("fan.curve") == second_curve
  })
}

test "a yes that's typed ahead doesn't overwrite a change that was made elsewhere" with scenarios {
  with_tool(() => {
    write_file("fan.curve", stalling)
    tool = start_command(each("", "TERM=dumb ") + "fan.curve", has_terminal: true)
    press(tool, "", "load>")
    write_file("typed", deeper)
    write_file("fan.curve", "{stalling}80 100 400\n")
    tool.type_text("edit\ry\r")
    wait(1s)
    expect screen(tool).contains("The file was changed elsewhere")
    expect read_file("fan.curve") == "{stalling}80 100 400\n"
  })
}

// Leaves a terminal at the question about overwriting the gentle curve, which is now the steep one.
fn ask_to_overwrite(settings: Str) -> HostProcess {
  tool = start_command("{settings}fan.curve", has_terminal: true)
  press(tool, "", "load>")
  write_file("fan.curve", steep)
  write_file("typed", "{gentle}# Mine.\n")
  press(tool, "edit\r", overwrite_prompt)
  tool
}

test "only the word overwrite is a yes to overwriting, and others are asked about again"
    with scenarios {
  with_tool(() => {
    tool = ask_to_overwrite(each("", "TERM=dumb "))
    for word in ["y", "YES", "", "o", "overwrite it", "quit"] {
      press_afresh(tool, "{word}\r", "fan-curve: expected overwrite or n\n{overwrite_prompt}")
      expect read_file("fan.curve") == steep
    }

    press(tool, each("overwrite\r", "OVERWRITE\r", " OverWrite \r"), "{replaced}load>")
    expect read_file("fan.curve") == "{gentle}# Mine.\n"
  })
}

test "a no, Ctrl-C or Ctrl-D keeps a change that was made elsewhere" with scenarios {
  with_tool(() => {
    (settings, keys) = each(
      ("", "n\r"),
      ("", "No\r"),
      ("", "overwrite\u{3}"),
      ("", "\u{4}"),
      ("TERM=dumb ", "n\r"),
      ("TERM=dumb ", "NO\r"),
    )
    tool = ask_to_overwrite(settings)
    press(tool, keys, "{kept}load>")
    press(tool, "100\r", "{gentle_answer}load>")
    expect read_file("fan.curve") == steep
  })
}

test "the word overwrite is no answer to another question, or in a pipe" with scenarios {
  with_tool(() => {
    write_file("typed", steep)
    tool = start_command("TERM=dumb fan.curve", has_terminal: true)
    press(tool, "", replace_prompt)
    press_afresh(tool, "overwrite\r", replace_prompt)
    expect read_file("fan.curve") == gentle

    script = start_command("fan.curve")
    wait(1s)
    write_file("fan.curve", stalling)
    write_file("typed", steep)
    script.type_text("edit\noverwrite\nn\nquit\n")
    expect script.wait_for_exit(5s) == 1 and script.stdout() == kept
    expect script.stderr() == "fan-curve: expected y or n in answer to: {overwrite_question}\n"
    expect read_file("fan.curve") == stalling
  })
}

test "a script's yes doesn't overwrite a change that was made elsewhere" with scenarios {
  with_tool(() => {
    (first, second) = (start_command("fan.curve"), start_command("fan.curve"))
    (first_curve, second_curve) = (gentle + "# First.\n", steep + "# Second.\n")
    wait(1s)
    for (script, text) in [(first, first_curve), (second, second_curve)] {
      write_file("typed", text)
      script.type_text("edit\ny\n100\nquit\n")
      _ = script.wait_for_exit(5s)
    }

    expect read_file("fan.curve") == first_curve
    expect first.exit_code() == 0 and second.exit_code() == 1
    expect second.stdout() == replaced + steep_answer
    expect second.stderr()
      == "fan-curve: the curve wasn't saved, since the file was changed elsewhere\n"
  })
}

test "a curve that can't be saved is still used, and can be saved later" with scenarios {
  with_tool(() => {
    tool = start_command("fan.curve", has_terminal: true)
    press(tool, "", "load>")
    write_file("typed", steep)
    press(tool, "edit\r", replace_prompt)
    set_disk_fault(:full)
    press(tool, "y\r", "{replaced}load>")
    expect screen(tool).contains("the curve couldn't be saved")
    press(tool, "100\r", "{steep_answer}load>")
    expect read_file("fan.curve") == gentle

    set_disk_fault(:ok)
    press(tool, "edit\r", replace_prompt)
    press(tool, "y\r", "{replaced}load>")
    expect read_file("fan.curve") == steep
  })
}

test "a crash or a failing disk leaves the file with one whole curve" with scenarios {
  with_tool(() => {
    write_file("typed", steep)
    outcome = simulate(() => run_command("fan.curve", input: "edit\ny\n"))
    power_loss()
    saved = read_file("fan.curve")
    expect saved == steep or (saved == gentle and outcome.exit_code != 0)
  })
}

table Sample | text: Str              | answer: Str {
  gentle     | gentle                 | gentle_answer
  steep      | steep                  | steep_answer
  falling    | "20 0 200\n70 100 0\n" | "100 W: 1 equilibrium\n  45: not stable, cooling falls\n"
}

type Reply = yes | no | yes_on_a_full_disk | yes_after_another_save(Sample)

type Step =
  | revise(Sample, Reply)
  | revise_badly
  | abort_the_editor(Sample)
  | save_elsewhere(Sample)
  | delete_elsewhere

type Steps = List<Step> where it.size <= 6

// What a session should have, by the rules in NOTES.md. `known` is what it last read or saved.
type Model { in_use: Sample = :gentle, known: Sample = :gentle, file: Sample? = some(:gentle) }

fn Model.save_elsewhere(edit self, sample: Sample) {
  write_file("fan.curve", sample.text)
  @file = sample
}

fn Model.revise(edit self, tool: HostProcess, edited: Sample, reply: Reply) {
  write_file("typed", edited.text)
  if edited == @in_use and edited == @known { return press_afresh(tool, "edit\r", "{kept}load>") }

  seen = @file
  is_changed = seen is some(sample) and sample != @known
  press_afresh(tool, "edit\r", if is_changed { overwrite_prompt } else { replace_prompt })
  expect read_file("shown") == @in_use.text

  match reply {
    :no => return press_afresh(tool, "n\r", "{kept}load>")
    :yes => {}
    :yes_on_a_full_disk => set_disk_fault(:full)
    :yes_after_another_save(sample) => @save_elsewhere(sample)
  }

  press_afresh(tool, if is_changed { "overwrite\r" } else { "y\r" }, "{replaced}load>")
  set_disk_fault(:ok)
  @in_use = edited
  if reply is not :yes_on_a_full_disk and @file == seen { (@file, @known) = (edited, edited) }
}

test "the curve in use and its file agree with a model, after any steps" (steps: Steps)
    with scenarios {
  with_tool(() => {
    tool = start_command("fan.curve", has_terminal: true)
    press(tool, "", "load>")
    var model = Model {}
    for step in steps {
      match step {
        :revise(edited, reply) => model.revise(tool, edited, reply)
        :revise_badly => {
          write_file("typed", unordered)
          press_afresh(tool, "edit\r", mend_prompt)
          press_afresh(tool, "n\r", "{kept}load>")
        }
        :abort_the_editor(edited) => {
          write_file("typed", edited.text)
          write_file("abort", "")
          press_afresh(tool, "edit\r", "{kept}load>")
          remove_file("abort")
        }
        :save_elsewhere(sample) => model.save_elsewhere(sample)
        :delete_elsewhere => {
          remove_file("fan.curve")
          model.file = none
        }
      }

      press_afresh(tool, "100\r", "load> 100\n{model.in_use.answer}load>")
      expect read_file("fan.curve") == model.file.map(sample => Text(sample.text))
    }
  })
}
