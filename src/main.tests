// These tests run the real main on a simulated machine.
import io
import system
import server/scenarios {
  CommandResult, HostProcess, power_loss, read_file, remove_file, run_command, set_disk_fault,
  start_command, wait, write_file,
}
import ./samples { stalling, stalling_down_to }
import ./scenes/keyboard { press, press_afresh, screen }
import ./scenes/texts {
  deeper, gentle, gentle_answer, help_text, kept, mend_prompt, overwrite_prompt, overwrite_question,
  rejection, replace_prompt, replaced, steep, steep_answer, unanswered, unordered,
}

// The fake editor copies what it's shown to the file `shown`, and writes what's in `typed`, if
// there's such a file. It prints what's in `drawn`, if there's such a file. It exits with 1 if
// there's a file `abort`, or if the disk fails.
fn fake_editor(_program: Str) -> u8 {
  {
    draft = system.any_path(Env.get("APP_FILE") else panic("std names the draft in APP_FILE"))
    io.copy_file(draft, "shown")
    if io.exists("drawn") { Console.print(io.read_text("drawn")) }
    if io.exists("typed") { io.copy_file("typed", draft) }
    io.remove("typed")
    u8(if io.exists("abort") { 1 } else { 0 })
  } catch e {
    io.report(1, "editor: {e}")
  }
}

// Runs a scene on a machine that has the fake editor, and the gentle curve in fan.curve.
pub fn with_tool(scene: fn()) {
  scenarios.run(
    main,
    autostart: false,
    settings: ["EDITOR=fake"],
    files: [("fan.curve", gentle)],
    other_programs: fake_editor,
    scene,
  )
}

test "each line of a pipe is answered, until quit" with scenarios {
  with_tool(() => {
    expect run_command("fan.curve", input: " 100 \r\n\n200/2")
      == CommandResult { stdout: gentle_answer + gentle_answer }
    expect run_command("fan.curve", input: "100\nquit\n50\n")
      == CommandResult { stdout: gentle_answer }
    expect run_command("fan.curve", input: "help\n") == CommandResult { stdout: "{help_text}\n" }
  })
}

test "the example curve's dip, peak and flat stretch aren't called stable" with scenarios {
  with_tool(() => {
    write_file("stalling.curve", stalling)
    expect run_command("stalling.curve", input: "100\n130\n160\n") == CommandResult {
      stdout: """
        100 W: 2 equilibria, WARNING: the cabinet could hunt between them
          30: stable, cooling rises
          45: not stable, cooling dips
        130 W: 2 equilibria, WARNING: the cabinet could hunt between them
          35: not stable, cooling peaks
          95/2 (~47.50): stable, cooling rises
        160 W: 1 equilibrium
          50 to 60: not stable, cooling is flat

        """,
    }
  })
}

test "a lone CR doesn't end a piped load" with scenarios {
  with_tool(() => {
    expect run_command("fan.curve", input: "50\r70\n100\n") == CommandResult {
      exit_code: 1,
      stdout: gentle_answer,
      stderr: "fan-curve: \"50\\x0d70\" isn't a heat load or a command. Type help to see them.\n",
    }
  })
}

test "a bad line is reported safely, and the next is still answered" with scenarios {
  with_tool(() => {
    expect run_command("fan.curve", input: "hot\u{1b}[2J\n100\n") == CommandResult {
      exit_code: 1,
      stdout: gentle_answer,
      stderr: "fan-curve: \"hot\\x1b[2J\" isn't a heat load or a command. Type help to see them.\n",
    }
  })
}

test "no load is answered without a valid curve" with scenarios {
  with_tool(() => {
    write_file("bad.curve", unordered)
    expect run_command("bad.curve", input: "100\n")
      == CommandResult { exit_code: 1, stderr: rejection }

    expect run_command("lost.curve", input: "100\n") == CommandResult {
      exit_code: 2,
      stderr: "fan-curve: \"lost.curve\": no such file or folder\n",
    }

    write_file("latin.curve", concat([gentle, "# 20 ", [0xb0], "C\n"]))
    expect run_command("latin.curve", input: "100\n")
      == CommandResult { exit_code: 2, stderr: "fan-curve: \"latin.curve\": it isn't UTF-8 text\n" }

    expect run_command("").exit_code == 2
  })
}

test "a reader that goes away ends the tool with 141" with scenarios {
  with_tool(() => {
    process = start_command("fan.curve")
    process.close_output()
    process.type_text("100\n")
    expect process.wait_for_exit(1m) == 141
  })
}

test "an edit is used and saved once it's confirmed, and the next edit starts from it"
    with scenarios {
  with_tool(() => {
    write_file("typed", steep)
    expect run_command("fan.curve", input: "100\nedit\nYes\n100\nedit\n")
      == CommandResult { stdout: gentle_answer + replaced + steep_answer + kept }
    expect read_file("shown") == steep
    expect read_file("fan.curve") == steep
  })
}

test "an edit that isn't confirmed is dropped" with scenarios {
  with_tool(() => {
    write_file("typed", steep)
    expect run_command("fan.curve", input: "edit\nn\n100\nedit\n")
      == CommandResult { stdout: kept + gentle_answer + kept }
    expect read_file("shown") == gentle

    write_file("typed", steep)
    expect run_command("fan.curve", input: "edit\n100\n")
      == CommandResult { exit_code: 1, stdout: kept, stderr: unanswered }

    expect read_file("fan.curve") == gentle
  })
}

test "in a pipe, the first yes or no is the answer" with scenarios {
  with_tool(() => {
    for word in ["y", "Y", "yes", "YES", " yes\t\r"] {
      write_file("fan.curve", gentle)
      write_file("typed", steep)
      expect run_command("fan.curve", input: "edit\n{word}\n100\n")
        == CommandResult { stdout: replaced + steep_answer }
      expect read_file("fan.curve") == steep
    }

    write_file("fan.curve", gentle)
    for word in ["n", "N", "no", "NO", " no\t\r"] {
      write_file("typed", steep)
      expect run_command("fan.curve", input: "edit\n{word}\n100\n")
        == CommandResult { stdout: kept + gentle_answer }
      expect read_file("fan.curve") == gentle
    }
  })
}

test "in a pipe, any other line is asked about again" with scenarios {
  with_tool(() => {
    for word in ["", "ye", "yes?", "yes no", "nope", "1", "quit"] {
      write_file("typed", steep)
      expect run_command("fan.curve", input: "edit\n{word}\nno\n100\n")
        == CommandResult { exit_code: 1, stdout: kept + gentle_answer, stderr: unanswered }
      expect read_file("fan.curve") == gentle
    }
  })
}

test "at a terminal, only a yes replaces the curve" with scenarios {
  with_tool(() => {
    (settings, keys) = each(
      ("", "n\r"),
      ("", "No\r"),
      ("", "\rn\r"),
      ("", "\u{3}"),
      ("", "\u{4}"),
      ("TERM=dumb ", "no\r"),
      ("TERM=dumb ", "\rn\r"),
    )
    write_file("typed", steep)
    tool = start_command("{settings}fan.curve", has_terminal: true)
    press(tool, "", replace_prompt)
    press(tool, keys, "{kept}{help_text}\nload>")
    press(tool, "100\r", "{gentle_answer}load>")
    expect read_file("fan.curve") == gentle
  })
}

test "a rejected edit leaves the previous curve in use" with scenarios {
  with_tool(() => {
    write_file("typed", unordered)
    expect run_command("fan.curve", input: "edit\n100\n")
      == CommandResult { exit_code: 1, stdout: kept + gentle_answer, stderr: rejection }
    expect read_file("fan.curve") == gentle
  })
}

test "an editor that's missing or fails leaves the previous curve in use" with scenarios {
  with_tool(() => {
    expect run_command("EDITOR= fan.curve", input: "edit\n100\n") == CommandResult {
      exit_code: 1,
      stdout: kept + gentle_answer,
      stderr: "fan-curve: to edit the curve, set VISUAL or EDITOR to your editor\n",
    }

    write_file("abort", "")
    expect run_command("fan.curve", input: "edit\n100\n") == CommandResult {
      exit_code: 1,
      stdout: kept + gentle_answer,
      stderr: "fan-curve: the editor exited with code 1\n",
    }

    write_file("typed", steep)
    aborted = run_command("fan.curve", input: "edit\n100\n")
    expect aborted.stdout == kept + gentle_answer
    expect aborted.stderr.cut_text("your changes are left in ") is (_, some(draft))
      and read_file(draft.trim()) == steep
  })
}

test "at a terminal, a rejected edit can be mended, and Ctrl-C declines one" with scenarios {
  with_tool(() => {
    tool = start_command("fan.curve", has_terminal: true)
    press(tool, "", "load>")
    write_file("typed", unordered)
    press(tool, "edit\r", mend_prompt)
    write_file("typed", steep)
    press(tool, "y\r", replace_prompt)
    expect read_file("shown") == unordered
    press(tool, "y\r", "{replaced}load>")

    write_file("typed", gentle)
    press(tool, "edit\r", replace_prompt)
    press(tool, "\u{3}", "{kept}load>")
    press(tool, "100\r", "{steep_answer}load>")
  })
}

test "a rejected edit isn't lost if the editor then fails" with scenarios {
  with_tool(() => {
    write_file("typed", unordered)
    tool = start_command("fan.curve", has_terminal: true)
    press(tool, "", mend_prompt)
    write_file("abort", "")
    press_afresh(tool, "y\r", mend_prompt)
    expect screen(tool).contains("the editor exited with code 1")

    remove_file("abort")
    remove_file("shown")
    write_file("typed", steep)
    press(tool, "y\r", replace_prompt)
    expect read_file("shown") == unordered
  })
}

test "two engineers don't overwrite each other's curves unasked" with scenarios {
  with_tool(() => {
    first = start_command("fan.curve", has_terminal: true)
    second = start_command("fan.curve", has_terminal: true)
    (first_curve, second_curve) = (steep + "# First.\n", steep + "# Second.\n")
    for (tool, text) in [(first, first_curve), (second, second_curve)] {
      press(tool, "", "load>")
      write_file("typed", text)
      press(tool, "edit\r", replace_prompt)
    }

    press(first, "y\r", "{replaced}load>")
    press(second, "y\r", "{replaced}load>")
    expect screen(second).contains("the curve couldn't be saved")
    expect read_file("fan.curve") == first_curve

    press(second, "edit\r", overwrite_prompt)
    press(second, "overwrite\r", "{replaced}load>")
    expect read_file("fan.curve") == second_curve
  })
}

test "a yes that's typed ahead doesn't overwrite a change that was made elsewhere" with scenarios {
  with_tool(() => {
    write_file("fan.curve", stalling)
    tool = start_command(each("", "TERM=dumb ") + "fan.curve", has_terminal: true)
    press(tool, "", "load>")
    write_file("typed", deeper)
    write_file("fan.curve", "{stalling}80 100 400\n")
    tool.type_text("edit\ry\r")
    wait(1s)
    expect screen(tool).contains("The file was changed elsewhere")
    expect read_file("fan.curve") == "{stalling}80 100 400\n"
  })
}

// Leaves a terminal at the question about overwriting the gentle curve, which is now the steep one.
fn ask_to_overwrite(settings: Str) -> HostProcess {
  tool = start_command("{settings}fan.curve", has_terminal: true)
  press(tool, "", "load>")
  write_file("fan.curve", steep)
  write_file("typed", "{gentle}# Mine.\n")
  press(tool, "edit\r", overwrite_prompt)
  tool
}

test "only the word overwrite is a yes to overwriting, and others are asked about again"
    with scenarios {
  with_tool(() => {
    tool = ask_to_overwrite(each("", "TERM=dumb "))
    for word in ["y", "YES", "", "o", "overwrite it", "quit"] {
      press_afresh(tool, "{word}\r", "fan-curve: expected overwrite or n\n{overwrite_prompt}")
      expect read_file("fan.curve") == steep
    }

    press(tool, each("overwrite\r", "OVERWRITE\r", " OverWrite \r"), "{replaced}load>")
    expect read_file("fan.curve") == "{gentle}# Mine.\n"
  })
}

test "a no, Ctrl-C or Ctrl-D keeps a change that was made elsewhere" with scenarios {
  with_tool(() => {
    (settings, keys) = each(
      ("", "n\r"),
      ("", "No\r"),
      ("", "overwrite\u{3}"),
      ("", "\u{4}"),
      ("TERM=dumb ", "n\r"),
      ("TERM=dumb ", "NO\r"),
    )
    tool = ask_to_overwrite(settings)
    press(tool, keys, "{kept}load>")
    press(tool, "100\r", "{gentle_answer}load>")
    expect read_file("fan.curve") == steep
  })
}

test "the word overwrite is no answer to another question, or in a pipe" with scenarios {
  with_tool(() => {
    write_file("typed", steep)
    tool = start_command("TERM=dumb fan.curve", has_terminal: true)
    press(tool, "", replace_prompt)
    press_afresh(tool, "overwrite\r", replace_prompt)
    expect read_file("fan.curve") == gentle

    script = start_command("fan.curve")
    wait(1s)
    write_file("fan.curve", stalling)
    write_file("typed", steep)
    script.type_text("edit\noverwrite\nn\nquit\n")
    expect script.wait_for_exit(5s) == 1 and script.stdout() == kept
    expect script.stderr() == "fan-curve: expected y or n in answer to: {overwrite_question}\n"
    expect read_file("fan.curve") == stalling
  })
}

test "a script's yes doesn't overwrite a change that was made elsewhere" with scenarios {
  with_tool(() => {
    (first, second) = (start_command("fan.curve"), start_command("fan.curve"))
    (first_curve, second_curve) = (gentle + "# First.\n", steep + "# Second.\n")
    wait(1s)
    for (script, text) in [(first, first_curve), (second, second_curve)] {
      write_file("typed", text)
      script.type_text("edit\ny\n100\nquit\n")
      _ = script.wait_for_exit(5s)
    }

    expect read_file("fan.curve") == first_curve
    expect first.exit_code() == 0 and second.exit_code() == 1
    expect second.stdout() == replaced + steep_answer
    expect second.stderr()
      == "fan-curve: the curve wasn't saved, since the file was changed elsewhere\n"
  })
}

test "a curve that can't be saved is still used, and can be saved later" with scenarios {
  with_tool(() => {
    tool = start_command("fan.curve", has_terminal: true)
    press(tool, "", "load>")
    write_file("typed", steep)
    press(tool, "edit\r", replace_prompt)
    set_disk_fault(:full)
    press(tool, "y\r", "{replaced}load>")
    expect screen(tool).contains("the curve couldn't be saved")
    press(tool, "100\r", "{steep_answer}load>")
    expect read_file("fan.curve") == gentle

    set_disk_fault(:ok)
    press(tool, "edit\r", replace_prompt)
    press(tool, "y\r", "{replaced}load>")
    expect read_file("fan.curve") == steep
  })
}

test "a crash or a failing disk leaves the file with one whole curve" with scenarios {
  with_tool(() => {
    write_file("typed", steep)
    outcome = simulate(() => run_command("fan.curve", input: "edit\ny\n"))
    power_loss()
    saved = read_file("fan.curve")
    expect saved == steep or (saved == gentle and outcome.exit_code != 0)
  })
}

test "a terminal session begins in the editor, and a piped one doesn't" with scenarios {
  with_tool(() => {
    write_file("typed", steep)
    expect run_command("fan.curve", input: "100\n") == CommandResult { stdout: gentle_answer }
    expect read_file("shown") is none

    tool = start_command(each("", "TERM=dumb ") + "fan.curve", has_terminal: true)
    press(tool, "", replace_prompt)
    expect read_file("shown") == gentle
    press(tool, "y\r", "{replaced}{help_text}\nload>")
    press(tool, "100\r", "{steep_answer}load>")
  })
}

test "the editor draws on the terminal, even if the answers go to a file" with scenarios {
  with_tool(() => {
    write_file("drawn", "-- INSERT --")
    write_file("typed", steep)
    tool = start_command("fan.curve", has_piped_output: true, has_terminal: true)
    press(tool, "", "-- INSERT --\n{replace_prompt}")
    press(tool, "y\r", "load>")
    press(tool, "100\r", "load> load>")  // A simulated terminal doesn't echo a plain line.
    expect tool.stdout() == "{replaced}{help_text}\n{steep_answer}"
  })
}

test "a file that's rejected at the start can be mended, or else the tool ends" with scenarios {
  with_tool(() => {
    write_file("fan.curve", unordered)
    declined = start_command("fan.curve", has_terminal: true)
    press(declined, "", mend_prompt)
    declined.type_text("n\r")
    expect declined.wait_for_exit(5s) == 1

    write_file("typed", steep)
    tool = start_command("fan.curve", has_terminal: true)
    press(tool, "", mend_prompt)
    press(tool, "y\r", replace_prompt)
    press(tool, "y\r", "load>")
    press(tool, "100\r", "{steep_answer}load>")
    expect read_file("shown") == unordered and read_file("fan.curve") == steep
  })
}

test "a mended curve that's declined is neither used nor saved" with scenarios {
  with_tool(() => {
    write_file("fan.curve", unordered)
    write_file("typed", steep)
    tool = start_command("fan.curve", has_terminal: true)
    press(tool, "", mend_prompt)
    press(tool, "y\r", replace_prompt)
    tool.type_text(each("n\r", "no\r", "\u{3}", "\u{4}"))
    expect tool.wait_for_exit(5s) == 1
    expect not screen(tool).contains("load>")
    expect read_file("fan.curve") == unordered
  })
}

test "Ctrl-C at a dumb terminal's question ends the tool, and saves nothing" with scenarios {
  with_tool(() => {
    write_file("typed", steep)
    tool = start_command("TERM=dumb fan.curve", has_terminal: true)
    press(tool, "", replace_prompt)
    tool.signal(:int)  // A real terminal sends this for Ctrl-C, unless its keys are raw.
    expect tool.wait_for_exit(5s) == 130
    expect read_file("fan.curve") == gentle
  })
}

const warning_heading = "WARNING: this edit lets the cabinet hunt at new loads\n"
const deeper_warning = "{warning_heading}  90 <= load < 100 W\n"

test "in a pipe, the warning goes to standard error, and the edit may still be accepted"
    with scenarios {
  with_tool(() => {
    (reply, stdout, saved) = each(("y", replaced, deeper), ("n", kept, stalling))
    write_file("fan.curve", stalling)
    write_file("typed", deeper)
    expect run_command("fan.curve", input: "edit\n{reply}\n")
      == CommandResult { stdout, stderr: deeper_warning }
    expect read_file("fan.curve") == saved
  })
}

test "the warning has a whole line for each band of new loads, and isn't repeated" with scenarios {
  with_tool(() => {
    tiny = "1/1{"0".repeat(2000)}"
    write_file("fan.curve", stalling)
    write_file("typed", "0 0 0\n1 0 140.5\n2 0 {tiny}\n3 0 200\n")
    lines = "  0.{"0".repeat(1999)}1 <= load < 100 W\n  130 < load <= 140.5 W\n"
    expect run_command("fan.curve", input: "edit\nmaybe\nn\n")
      == CommandResult { exit_code: 1, stdout: kept, stderr: warning_heading + lines + unanswered }
  })
}

test "the warning's loads are exact decimals, and the edit is saved as it was written"
    with scenarios {
  with_tool(() => {
    (cooling, lowest) =
      each(("90.5", "90.5"), ("181/2", "90.5"), ("99.9990", "99.999"), ("290/3", "290/3 (~96.67)"))
    edited = stalling_down_to("60.1250001", cooling)
    write_file("fan.curve", stalling)
    write_file("typed", edited)
    expect run_command("fan.curve", input: "edit\ny\n")
      == CommandResult { stdout: replaced, stderr: "{warning_heading}  {lowest} <= load < 100 W\n" }
    expect read_file("fan.curve") == edited
  })
}

test "an edit that's no worse, or is rejected, gets no warning" with scenarios {
  with_tool(() => {
    write_file("fan.curve", deeper)
    write_file("typed", each(stalling, "# A note.\n{deeper}", gentle))
    expect run_command("fan.curve", input: "edit\ny\n") == CommandResult { stdout: replaced }

    write_file("typed", "{unordered}30 0 0\n")
    expect run_command("fan.curve", input: "edit\n")
      == CommandResult { exit_code: 1, stdout: kept, stderr: rejection }
  })
}

test "the warning comes just before the question, even if the answers go to a file" with scenarios {
  with_tool(() => {
    (settings, has_piped_output) = (each("", "TERM=dumb "), each(false, true))
    write_file("fan.curve", stalling)
    write_file("typed", deeper)
    tool =
      start_command("{settings}fan.curve", has_piped_output: has_piped_output, has_terminal: true)
    press(tool, "", "{deeper_warning}{replace_prompt}")
    press(tool, "y\r", "load>")
    expect read_file("fan.curve") == deeper
    if has_piped_output { expect tool.stdout() == "{replaced}{help_text}\n" }
  })
}

test "the warning compares with the curve in use, and not with the file or a declined edit"
    with scenarios {
  with_tool(() => {
    write_file("fan.curve", stalling)
    write_file("typed", deeper)
    tool = start_command("fan.curve", has_terminal: true)
    press(tool, "", "{deeper_warning}{replace_prompt}")
    press(tool, "n\r", "load>")

    write_file("fan.curve", deeper)
    write_file("typed", deeper)
    press(tool, "edit\r", deeper_warning + overwrite_prompt)
    press(tool, "overwrite\r", "{replaced}load>")

    write_file("typed", stalling_down_to("60", "85"))
    press(tool, "edit\r", "{warning_heading}  85 <= load < 90 W\n{replace_prompt}")
  })
}

test "when the file is mended at the start, every load that hunts is new" with scenarios {
  with_tool(() => {
    write_file("fan.curve", "{stalling}70 100 310\n")
    write_file("typed", stalling)
    tool = start_command("fan.curve", has_terminal: true)
    press(tool, "", mend_prompt)
    press(tool, "y\r", "{warning_heading}  100 <= load <= 130 W\n{replace_prompt}")
  })
}

table Sample | text: Str              | answer: Str {
  gentle     | gentle                 | gentle_answer
  steep      | steep                  | steep_answer
  falling    | "20 0 200\n70 100 0\n" | "100 W: 1 equilibrium\n  45: not stable, cooling falls\n"
}

type Reply = yes | no | yes_on_a_full_disk | yes_after_another_save(Sample)

type Step =
  | revise(Sample, Reply)
  | revise_badly
  | abort_the_editor(Sample)
  | save_elsewhere(Sample)
  | delete_elsewhere

type Steps = List<Step> where it.size <= 6

// What a session should have, by the rules in NOTES.md. `known` is what it last read or saved.
type Model { in_use: Sample = :gentle, known: Sample = :gentle, file: Sample? = some(:gentle) }

fn Model.save_elsewhere(edit self, sample: Sample) {
  write_file("fan.curve", sample.text)
  @file = sample
}

fn Model.revise(edit self, tool: HostProcess, edited: Sample, reply: Reply) {
  write_file("typed", edited.text)
  if edited == @in_use and edited == @known { return press_afresh(tool, "edit\r", "{kept}load>") }

  seen = @file
  is_changed = seen is some(sample) and sample != @known
  press_afresh(tool, "edit\r", if is_changed { overwrite_prompt } else { replace_prompt })
  expect read_file("shown") == @in_use.text

  match reply {
    :no => return press_afresh(tool, "n\r", "{kept}load>")
    :yes => {}
    :yes_on_a_full_disk => set_disk_fault(:full)
    :yes_after_another_save(sample) => @save_elsewhere(sample)
  }

  press_afresh(tool, if is_changed { "overwrite\r" } else { "y\r" }, "{replaced}load>")
  set_disk_fault(:ok)
  @in_use = edited
  if reply is not :yes_on_a_full_disk and @file == seen { (@file, @known) = (edited, edited) }
}

test "the curve in use and its file agree with a model, after any steps" (steps: Steps)
    with scenarios {
  with_tool(() => {
    tool = start_command("fan.curve", has_terminal: true)
    press(tool, "", "load>")
    var model = Model {}
    for step in steps {
      match step {
        :revise(edited, reply) => model.revise(tool, edited, reply)
        :revise_badly => {
          write_file("typed", unordered)
          press_afresh(tool, "edit\r", mend_prompt)
          press_afresh(tool, "n\r", "{kept}load>")
        }
        :abort_the_editor(edited) => {
          write_file("typed", edited.text)
          write_file("abort", "")
          press_afresh(tool, "edit\r", "{kept}load>")
          remove_file("abort")
        }
        :save_elsewhere(sample) => model.save_elsewhere(sample)
        :delete_elsewhere => {
          remove_file("fan.curve")
          model.file = none
        }
      }

      press_afresh(tool, "100\r", "load> 100\n{model.in_use.answer}load>")
      expect read_file("fan.curve") == model.file.map(sample => Text(sample.text))
    }
  })
}
