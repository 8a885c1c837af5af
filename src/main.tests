// Runs the real main on a simulated machine, and tests its piped lines and exit codes. The other
// scenarios are in scenes/, with a file for each subject.
import io
import system
import server/scenarios { CommandResult, run_command, start_command, write_file }
import ./samples { stalling }
import ./scenes/texts { gentle, gentle_answer, help_text, not_a_load, rejection, unordered }

// The fake editor copies what it's shown to the file `shown`, and writes what's in `typed`, if
// there's such a file. It prints what's in `drawn`, if there's such a file. It exits with 1 if
// there's a file `abort`, or if the disk fails.
fn fake_editor(_program: Str) -> u8 {
  {
    draft = system.any_path(Env.get("APP_FILE") else panic("std names the draft in APP_FILE"))
    io.copy_file(draft, "shown")
    if io.exists("drawn") { Console.print(io.read_text("drawn")) }
    if io.exists("typed") { io.copy_file("typed", draft) }
    io.remove("typed")
    u8(if io.exists("abort") { 1 } else { 0 })
  } catch e {
    io.report(1, "editor: {e}")
  }
}

// Runs a scene on a machine that has the fake editor, and the gentle curve in fan.curve.
pub fn with_tool(scene: fn()) {
  scenarios.run(
    main,
    autostart: false,
    settings: ["EDITOR=fake"],
    files: [("fan.curve", gentle)],
    other_programs: fake_editor,
    scene,
  )
}

test "each line of a pipe is answered, until quit" with scenarios {
  with_tool(() => {
    expect run_command("fan.curve", input: " 100 \r\n\n200/2")
      == CommandResult { stdout: gentle_answer + gentle_answer }
    expect run_command("fan.curve", input: "100\nquit\n50\n")
      == CommandResult { stdout: gentle_answer }
    expect run_command("fan.curve", input: "help\n") == CommandResult { stdout: "{help_text}\n" }
  })
}

test "the example curve's dip, peak and flat stretch aren't called stable" with scenarios {
  with_tool(() => {
    write_file("stalling.curve", stalling)
    expect run_command("stalling.curve", input: "100\n130\n160\n") == CommandResult {
      stdout: """
        100 W: 2 equilibria, WARNING: the cabinet could hunt between them
          30: stable, cooling rises
          45: not stable, cooling dips
        130 W: 2 equilibria, WARNING: the cabinet could hunt between them
          35: not stable, cooling peaks
          95/2 (~47.50): stable, cooling rises
        160 W: 1 equilibrium
          50 to 60: not stable, cooling is flat

        """,
    }
  })
}

test "a lone CR doesn't end a piped load" with scenarios {
  with_tool(() => {
    expect run_command("fan.curve", input: "50\r70\n100\n")
      == CommandResult { exit_code: 1, stdout: gentle_answer, stderr: not_a_load("50\\x0d70") }
  })
}

test "a bad line is reported safely, and the next is still answered" with scenarios {
  with_tool(() => {
    expect run_command("fan.curve", input: "hot\u{1b}[2J\n100\n")
      == CommandResult { exit_code: 1, stdout: gentle_answer, stderr: not_a_load("hot\\x1b[2J") }
  })
}

test "spaces around a command or a load don't matter" with scenarios {
  with_tool(() => {
    write_file("fan.curve", stalling)
    expect run_command("fan.curve", input: "\n  help \n\t130 \r\n\nquit\n110\n") == CommandResult {
      stdout: """
        {help_text}
        130 W: 2 equilibria, WARNING: the cabinet could hunt between them
          35: not stable, cooling peaks
          95/2 (~47.50): stable, cooling rises

        """,
    }
  })
}

test "a typo, a unit, an exponent and a command in capitals are refused" with scenarios {
  with_tool(() => {
    write_file("fan.curve", stalling)
    refused = ["11o", "110 W", "1e2", "QUIT"]
    expect run_command("fan.curve", input: "{refused.join("\n")}\n+70") == CommandResult {
      exit_code: 1,
      stdout: "70 W: 1 equilibrium\n  25: stable, cooling rises\n",
      stderr: refused.map(line => not_a_load(line)).join(""),
    }
  })
}

test "a curve may have a byte-order mark, tabs and temperatures below zero" with scenarios {
  with_tool(() => {
    write_file(
      "fan.curve",
      "\u{feff}# outdoor cabinet\n-20\t0\t80\n-7.5\t25\t30\n1/3 60 90\n10 100 60\n",
    )
    expect run_command("fan.curve", input: "80\n30\n60\n") == CommandResult {
      stdout: """
        80 W: 3 equilibria, WARNING: the cabinet could hunt between them
          -20: not stable, cooling falls
          -35/36 (~-0.97): stable, cooling rises
          32/9 (~3.56): not stable, cooling falls
        30 W: 1 equilibrium
          -15/2 (~-7.50): not stable, cooling dips
        60 W: 3 equilibria, WARNING: the cabinet could hunt between them
          -15: not stable, cooling falls
          -43/12 (~-3.58): stable, cooling rises
          10: not stable, cooling falls

        """,
    }
  })
}

test "a file with a bad number, or with only one point, is rejected" with scenarios {
  with_tool(() => {
    (text, load, why) = each(
      ("20 20 40\n\n35 40% 130\n45 60 100\n", 110, "line 3: \"40%\" isn't a number"),
      ("# only one point\n20 20 40\n", 40, "a curve needs at least two points"),
    )
    write_file("fan.curve", text)
    expect run_command("fan.curve", input: "{load}\n")
      == CommandResult { exit_code: 1, stderr: "fan-curve: the curve is rejected: {why}\n" }
  })
}

test "no load is answered without a valid curve" with scenarios {
  with_tool(() => {
    write_file("bad.curve", unordered)
    expect run_command("bad.curve", input: "100\n")
      == CommandResult { exit_code: 1, stderr: rejection }

    expect run_command("lost.curve", input: "100\n") == CommandResult {
      exit_code: 2,
      stderr: "fan-curve: \"lost.curve\": no such file or folder\n",
    }

    write_file("latin.curve", concat([gentle, "# 20 ", [0xb0], "C\n"]))
    expect run_command("latin.curve", input: "100\n")
      == CommandResult { exit_code: 2, stderr: "fan-curve: \"latin.curve\": it isn't UTF-8 text\n" }

    expect run_command("").exit_code == 2
  })
}

test "a reader that goes away ends the tool with 141" with scenarios {
  with_tool(() => {
    process = start_command("fan.curve")
    process.close_output()
    process.type_text("100\n")
    expect process.wait_for_exit(1m) == 141
  })
}
