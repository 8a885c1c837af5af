// What ends a line of a curve's text, and what only looks as if it does.
import server/scenarios { CommandResult, read_file, run_command, start_command, write_file }
import ../main { with_tool }
import ./keyboard { press }
import ./texts {
  break_in_comment, gentle, gentle_answer, kept, mend_prompt, replace_prompt, replaced, steep,
  steep_answer,
}

test "a point isn't hidden by a comment that ends in a lone CR" with scenarios {
  with_tool(() => {
    write_file("fan.curve", "20 20 40\n35 40 130\n# stall\r45 60 100\n50 70 160\n")
    expect run_command("fan.curve", input: "110\n") == CommandResult {
      stdout: """
        110 W: 3 equilibria, WARNING: the cabinet could hunt between them
          95/3 (~31.67): stable, cooling rises
          125/3 (~41.67): not stable, cooling falls
          275/6 (~45.83): stable, cooling rises

        """,
    }

    write_file("fan.curve", "# head\r20 20 40\n30 40 100\n40 50 200\n")
    expect run_command("fan.curve", input: "50\n")
      == CommandResult { stdout: "50 W: 1 equilibrium\n  65/3 (~21.67): stable, cooling rises\n" }

    write_file("fan.curve", "# cabinet\r20 20 40 # idle\r30 40 100\r\r40 50 100\r50 60 200\r")
    expect run_command("fan.curve", input: "70\n100\n201\n") == CommandResult {
      stdout: """
        70 W: 1 equilibrium
          25: stable, cooling rises
        100 W: 1 equilibrium
          30 to 40: not stable, cooling is flat
        201 W: no equilibrium, cooling is below the load on the whole curve

        """,
    }
  })
}

test "a rejection counts each LF, CR LF and lone CR as one line" with scenarios {
  with_tool(() => {
    (text, why) = each(
      (
        "20 20 40\r\n# note\r20 30 90\n30 40 100\n",
        "line 3: the temperature must be higher than the one on line 1",
      ),
      (
        "20 20 40\r\r\n30 40 100\n\r25 50 200\r\n",
        "line 5: the temperature must be higher than the one on line 3",
      ),
      (
        "10 10 20\n20 20\r40\n30 40 100\n",
        "line 2: expected three numbers: temperature, duty and cooling",
      ),
    )
    write_file("fan.curve", text)
    expect run_command("fan.curve", input: "50\n")
      == CommandResult { exit_code: 1, stderr: "fan-curve: the curve is rejected: {why}\n" }
  })
}

test "an edit may mix its line endings, and is saved with them" with scenarios {
  with_tool(() => {
    mixed = "# Tuned.\r20 0 0\r\n\n60 100 400\r"
    write_file("typed", mixed)
    expect run_command("fan.curve", input: "edit\ny\n100\n")
      == CommandResult { stdout: replaced + steep_answer }
    expect read_file("fan.curve") == mixed
  })
}

test "a file is rejected if a comment holds what some editors show as a line break" with scenarios {
  with_tool(() => {
    (text, line, name) = each(
      ("20 20 40\n35 40 130\n# stall\u{2028}45 60 100\n50 70 160\n", 3, "U+2028"),
      ("20 20 40\r\n35 40 130 # peak\u{85}45 60 100\r\n50 70 160\r\n", 2, "U+0085"),
      ("# cabinet\r20 20 40\r\r30 40 100 # full\u{c}", 4, "U+000C"),
      ("#\u{b}10 10 20\n20 20 40\n30 40 100\n", 1, "U+000B"),
      ("20 20 40\n30 40 100\n# rack #2\u{2029}40 60 70\n", 3, "U+2029"),
    )
    write_file("fan.curve", text)
    expect run_command("fan.curve", input: "110\nbands\n")
      == CommandResult { exit_code: 1, stderr: break_in_comment(line, name) }
  })
}

test "an edit is rejected for such a break too, and can be mended" with scenarios {
  with_tool(() => {
    hidden = "{steep}# stall\u{2028}70 100 300\n"
    write_file("typed", hidden)
    expect run_command("fan.curve", input: "edit\n100\n") == CommandResult {
      exit_code: 1,
      stdout: kept + gentle_answer,
      stderr: break_in_comment(4, "U+2028"),
    }

    expect read_file("fan.curve") == gentle

    write_file("typed", hidden)
    tool = start_command("fan.curve", has_terminal: true)
    press(tool, "", mend_prompt)
    write_file("typed", steep)
    press(tool, "y\r", replace_prompt)
    expect read_file("shown") == hidden
  })
}

test "a comment may hold other odd characters, and a form feed outside one is a space"
    with scenarios {
  with_tool(() => {
    write_file(
      "fan.curve",
      "# \u{c5}\u{2026}\u{2027} 20\u{a0}°C\tinlet\n20 20 40\n\u{c}\n35 40 130\u{c}# peak\n45 60 100\n50 70 160\n",
    )
    expect run_command("fan.curve", input: "110\n") == CommandResult {
      stdout: """
        110 W: 3 equilibria, WARNING: the cabinet could hunt between them
          95/3 (~31.67): stable, cooling rises
          125/3 (~41.67): not stable, cooling falls
          275/6 (~45.83): stable, cooling rises

        """,
    }
  })
}
