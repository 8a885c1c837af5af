// Has the engineer write a curve in their own editor.
import exec
import io
import user
import ./dialog { Dialog }
import ./version as versions { Version }

spec fn was_saved_by_editor(text: Str) -> Bool {
  any user.any_editor(_, _, _) returned :saved(saved) { saved == text }
}

// Runs the editor until it gives a valid curve. Returns none if its first run fails, or if the
// engineer gives up.
pub fn revise(text: Str, edit engineer: Dialog) -> Version? {
  // The editor only sees this text or its own work, and the curve is one that it saved.
  claim before user.any_editor(shown, _, _) { shown == text or was_saved_by_editor(shown) }
  claim if succeeds and result is some(version) { was_saved_by_editor(version.text) }

  // Once the editor has saved some work, only the engineer can give it up.
  claim if succeeds and result is none {
    user.any_editor never returned :saved(_) or last wants_to_mend returned false
  }

  // Its work is only sent back if it was rejected against the text that the edit began with.
  claim before wants_to_mend(_) {
    last versions.validate_edit(rejected, previous, _) returned none
      and was_saved_by_editor(rejected)
      and previous == text
  }

  var draft = try run_once(text, edit engineer)
  loop {
    invariant was_saved_by_editor(draft)

    if versions.validate_edit(draft, text, edit engineer) is some(version) { return version }
    if not wants_to_mend(edit engineer) { return none }
    if run_once(draft, edit engineer) is some(mended) { draft = mended }
  }
}

// Asks after any rejection, of an edit or of the file at the start. A script isn't asked, since its
// next line wasn't written as an answer to this.
pub fn wants_to_mend(edit engineer: Dialog) -> Bool {
  engineer.session.is_at_terminal() and engineer.confirm("Mend it in the editor?")
}

// Returns what the editor saved, or else complains and returns none.
fn run_once(text: Str, edit engineer: Dialog) -> Text? {
  claim if result is none { user.any_editor never returned :saved(_) }

  outcome = engineer.lend_terminal(
    () => user.any_editor(text, io.temp_folder(), ".curve")
  ) catch e {
    engineer.complain("the curve couldn't be edited: {e}")
    return none
  }

  engineer.complain(match outcome {
    :saved(edited) => return edited
    :no_editor => "to edit the curve, set VISUAL or EDITOR to your editor"
    :failed(status) => describe_failure(status)
    :draft_left(path, status) => "{describe_failure(status)}, and your changes are left in {path}"
  })

  none
}

fn describe_failure(status: exec.ExitStatus) -> Text {
  if status is :exited(code) {
    "the editor exited with code {code}"
  } else {
    "the editor failed: {status}"
  }
}
