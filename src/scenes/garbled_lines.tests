// Edits that hold U+FFFD, or bytes that aren't UTF-8.
import server/scenarios {
  CommandResult, read_file, run_command, set_disk_fault, start_command, write_file,
}
import ../main { with_tool }
import ./keyboard { press, press_afresh, screen }
import ./texts {
  break_in_comment, gentle, gentle_answer, kept, mend_prompt, replace_prompt, replaced, steep,
  steep_answer, unordered,
}

fn garbled_at(line: Int) -> Text {
  "fan-curve: the curve is rejected: line {line}: it isn't UTF-8 text, or has U+FFFD in it\n"
}

// In Latin-1, a degree sign is the byte B0.
fn with_latin_note(text: Str) -> List<u8> { concat([text, "# 20", [0xb0], "C\n"]) }

const garbled_note = "# 20\u{fffd}C inlet\n"

test "an edit with a bad byte or a new U+FFFD is rejected, at its first such line" with scenarios {
  with_tool(() => {
    (typed, line) = each(
      (with_latin_note(steep), 4),
      (concat([steep, garbled_note]), 4),
      (with_latin_note("# Tuned.\r\r\n{garbled_note}{steep}"), 3),
      (concat(["20 0 0\n60", [0xb0], " 100 400\n"]), 2),
      (with_latin_note(unordered), 3),
      (concat([steep, "# cut off ", [0xe2, 0x84]]), 4),
    )
    write_file("typed", typed)
    expect run_command("fan.curve", input: "edit\n100\n")
      == CommandResult { exit_code: 1, stdout: kept + gentle_answer, stderr: garbled_at(line) }
    expect read_file("fan.curve") == gentle
  })
}

test "whatever bytes a comment has, they're saved as they are or the edit is rejected" (
  note: List<u8>,
) with scenarios {
  with_tool(() => {
    typed = concat([steep, "# ", note.filter(byte => byte is not '\r' | '\n'), "\n"])
    write_file("typed", typed)
    outcome = run_command("fan.curve", input: "edit\ny\n")
    if typed.utf8() is some(text) and not text.contains("\u{fffd}") {
      if text.char_list().first_where(c => Int(c) is 0x0b | 0x0c | 0x85 | 0x2028 | 0x2029)
          is some(c) {
        expect read_file("fan.curve") == gentle
        name = "U+{Int(c).hex(4).upper_ascii()}"
        expect outcome.exit_code == 1 and outcome.stderr.starts_with(break_in_comment(4, name))
      } else {
        expect outcome == CommandResult { stdout: replaced } and read_file("fan.curve") == text
      }
    } else {
      expect read_file("fan.curve") == gentle
      expect outcome.exit_code == 1 and outcome.stderr.starts_with(garbled_at(4))
    }
  })
}

test "a garbled edit is rejected again until it's mended" with scenarios {
  with_tool(() => {
    write_file("typed", with_latin_note(steep))
    tool = start_command("fan.curve", has_terminal: true)
    press(tool, "", mend_prompt)
    press_afresh(tool, "y\r", mend_prompt)
    expect screen(tool).count("line 4: it isn't UTF-8") == 2
    expect read_file("fan.curve") == gentle

    write_file("typed", "{steep}# 20°C\n")
    press(tool, "y\r", replace_prompt)
    press(tool, "y\r", "load>")
    expect read_file("fan.curve") == "{steep}# 20°C\n"
  })
}

test "a file that has U+FFFD opens, and its other lines can be edited" with scenarios {
  with_tool(() => {
    write_file("fan.curve", "{garbled_note}20 20 40\n30 40 90\n")
    write_file("typed", steep + garbled_note)
    expect run_command("fan.curve", input: "50\nedit\ny\n100\n") == CommandResult {
      stdout: "50 W: 1 equilibrium\n  22: stable, cooling rises\n{replaced}{steep_answer}",
    }

    write_file("typed", with_latin_note(steep + garbled_note))
    expect run_command("fan.curve", input: "edit\n")
      == CommandResult { exit_code: 1, stdout: kept, stderr: garbled_at(5) }
    expect read_file("fan.curve") == steep + garbled_note
  })
}

test "an edit is compared with the curve in use, even if that couldn't be saved" with scenarios {
  with_tool(() => {
    write_file("fan.curve", garbled_note + gentle)
    write_file("typed", steep)
    tool = start_command("fan.curve", has_terminal: true)
    press(tool, "", replace_prompt)
    set_disk_fault(:full)
    press(tool, "y\r", "load>")
    set_disk_fault(:ok)
    expect read_file("fan.curve") == garbled_note + gentle

    write_file("typed", garbled_note + steep)
    press(tool, "edit\r", mend_prompt)
    expect screen(tool).contains("line 1: it isn't UTF-8")
  })
}

test "an edit that mends the file at the start is compared with the file" with scenarios {
  with_tool(() => {
    write_file("fan.curve", garbled_note + unordered)
    write_file("typed", with_latin_note(garbled_note + steep))
    tool = start_command("fan.curve", has_terminal: true)
    press(tool, "", mend_prompt)
    press_afresh(tool, "y\r", mend_prompt)
    expect screen(tool).contains("line 5: it isn't UTF-8")

    write_file("typed", garbled_note + steep)
    press(tool, "y\r", replace_prompt)
    press(tool, "y\r", "load>")
    expect read_file("fan.curve") == garbled_note + steep
  })
}
