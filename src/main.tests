// Runs the real main on a simulated machine, and tests its piped lines and exit codes. The other
// scenarios are in scenes/, with a file for each subject.
import io
import system
import server/scenarios { CommandResult, run_command, start_command, write_file }
import ./samples { stalling }
import ./scenes/texts { gentle, gentle_answer, help_text, rejection, unordered }

// The fake editor copies what it's shown to the file `shown`, and writes what's in `typed`, if
// there's such a file. It prints what's in `drawn`, if there's such a file. It exits with 1 if
// there's a file `abort`, or if the disk fails.
fn fake_editor(_program: Str) -> u8 {
  {
    draft = system.any_path(Env.get("APP_FILE") else panic("std names the draft in APP_FILE"))
    io.copy_file(draft, "shown")
    if io.exists("drawn") { Console.print(io.read_text("drawn")) }
    if io.exists("typed") { io.copy_file("typed", draft) }
    io.remove("typed")
    u8(if io.exists("abort") { 1 } else { 0 })
  } catch e {
    io.report(1, "editor: {e}")
  }
}

// Runs a scene on a machine that has the fake editor, and the gentle curve in fan.curve.
pub fn with_tool(scene: fn()) {
  scenarios.run(
    main,
    autostart: false,
    settings: ["EDITOR=fake"],
    files: [("fan.curve", gentle)],
    other_programs: fake_editor,
    scene,
  )
}

test "each line of a pipe is answered, until quit" with scenarios {
  with_tool(() => {
    expect run_command("fan.curve", input: " 100 \r\n\n200/2")
      == CommandResult { stdout: gentle_answer + gentle_answer }
    expect run_command("fan.curve", input: "100\nquit\n50\n")
      == CommandResult { stdout: gentle_answer }
    expect run_command("fan.curve", input: "help\n") == CommandResult { stdout: "{help_text}\n" }
  })
}

test "the example curve's dip, peak and flat stretch aren't called stable" with scenarios {
  with_tool(() => {
    write_file("stalling.curve", stalling)
    expect run_command("stalling.curve", input: "100\n130\n160\n") == CommandResult {
      stdout: """
        100 W: 2 equilibria, WARNING: the cabinet could hunt between them
          30: stable, cooling rises
          45: not stable, cooling dips
        130 W: 2 equilibria, WARNING: the cabinet could hunt between them
          35: not stable, cooling peaks
          95/2 (~47.50): stable, cooling rises
        160 W: 1 equilibrium
          50 to 60: not stable, cooling is flat

        """,
    }
  })
}

test "a lone CR doesn't end a piped load" with scenarios {
  with_tool(() => {
    expect run_command("fan.curve", input: "50\r70\n100\n") == CommandResult {
      exit_code: 1,
      stdout: gentle_answer,
      stderr: "fan-curve: \"50\\x0d70\" isn't a heat load or a command. Type help to see them.\n",
    }
  })
}

test "a bad line is reported safely, and the next is still answered" with scenarios {
  with_tool(() => {
    expect run_command("fan.curve", input: "hot\u{1b}[2J\n100\n") == CommandResult {
      exit_code: 1,
      stdout: gentle_answer,
      stderr: "fan-curve: \"hot\\x1b[2J\" isn't a heat load or a command. Type help to see them.\n",
    }
  })
}

test "no load is answered without a valid curve" with scenarios {
  with_tool(() => {
    write_file("bad.curve", unordered)
    expect run_command("bad.curve", input: "100\n")
      == CommandResult { exit_code: 1, stderr: rejection }

    expect run_command("lost.curve", input: "100\n") == CommandResult {
      exit_code: 2,
      stderr: "fan-curve: \"lost.curve\": no such file or folder\n",
    }

    write_file("latin.curve", concat([gentle, "# 20 ", [0xb0], "C\n"]))
    expect run_command("latin.curve", input: "100\n")
      == CommandResult { exit_code: 2, stderr: "fan-curve: \"latin.curve\": it isn't UTF-8 text\n" }

    expect run_command("").exit_code == 2
  })
}

test "a reader that goes away ends the tool with 141" with scenarios {
  with_tool(() => {
    process = start_command("fan.curve")
    process.close_output()
    process.type_text("100\n")
    expect process.wait_for_exit(1m) == 141
  })
}
