// Whole sessions, against a model of the curve in use and its file.
import server/scenarios {
  HostProcess, read_file, remove_file, set_disk_fault, start_command, write_file,
}
import ../main { with_tool }
import ./keyboard { press, press_afresh }
import ./texts {
  gentle, gentle_answer, kept, mend_prompt, overwrite_prompt, replace_prompt, replaced, steep,
  steep_answer, unordered,
}

table Sample | text: Str              | answer: Str {
  gentle     | gentle                 | gentle_answer
  steep      | steep                  | steep_answer
  falling    | "20 0 200\n70 100 0\n" | "100 W: 1 equilibrium\n  45: not stable, cooling falls\n"
}

type Reply = yes | no | yes_on_a_full_disk | yes_after_another_save(Sample)

type Step =
  | revise(Sample, Reply)
  | revise_badly
  | abort_the_editor(Sample)
  | save_elsewhere(Sample)
  | delete_elsewhere

type Steps = List<Step> where it.size <= 6

// What a session should have, by the rules in NOTES.md. `known` is what it last read or saved.
type Model { in_use: Sample = :gentle, known: Sample = :gentle, file: Sample? = some(:gentle) }

fn Model.save_elsewhere(edit self, sample: Sample) {
  write_file("fan.curve", sample.text)
  @file = sample
}

fn Model.revise(edit self, tool: HostProcess, edited: Sample, reply: Reply) {
  write_file("typed", edited.text)
  if edited == @in_use and edited == @known { return press_afresh(tool, "edit\r", "{kept}load>") }

  seen = @file
  is_changed = seen is some(sample) and sample != @known
  press_afresh(tool, "edit\r", if is_changed { overwrite_prompt } else { replace_prompt })
  expect read_file("shown") == @in_use.text

  match reply {
    :no => return press_afresh(tool, "n\r", "{kept}load>")
    :yes => {}
    :yes_on_a_full_disk => set_disk_fault(:full)
    :yes_after_another_save(sample) => @save_elsewhere(sample)
  }

  press_afresh(tool, if is_changed { "overwrite\r" } else { "y\r" }, "{replaced}load>")
  set_disk_fault(:ok)
  @in_use = edited
  if reply is not :yes_on_a_full_disk and @file == seen { (@file, @known) = (edited, edited) }
}

test "the curve in use and its file agree with a model, after any steps" (steps: Steps)
    with scenarios {
  with_tool(() => {
    tool = start_command("fan.curve", has_terminal: true)
    press(tool, "", "load>")
    var model = Model {}
    for step in steps {
      match step {
        :revise(edited, reply) => model.revise(tool, edited, reply)
        :revise_badly => {
          write_file("typed", unordered)
          press_afresh(tool, "edit\r", mend_prompt)
          press_afresh(tool, "n\r", "{kept}load>")
        }
        :abort_the_editor(edited) => {
          write_file("typed", edited.text)
          write_file("abort", "")
          press_afresh(tool, "edit\r", "{kept}load>")
          remove_file("abort")
        }
        :save_elsewhere(sample) => model.save_elsewhere(sample)
        :delete_elsewhere => {
          remove_file("fan.curve")
          model.file = none
        }
      }

      press_afresh(tool, "100\r", "load> 100\n{model.in_use.answer}load>")
      expect read_file("fan.curve") == model.file.map(sample => Text(sample.text))
    }
  })
}
