// Holds the curve that's in use, and replaces it with what the engineer writes in their editor.
import exec
import io
import user
import ./curve as curves { Curve }
import ./curve_file { CurveFile }
import ./dialog { Dialog }

// A valid curve, and the text that it was read from, with the engineer's comments and layout.
pub data Version { text: Text, curve: Curve }

pub type Workbench { file: CurveFile, pub readonly in_use: Version }

// Reads the curve, and at a terminal opens it in the editor. Elsewhere that waits for an `edit`
// line, since an editor would take the piped loads for keys. Returns none if no valid curve
// results.
pub fn Workbench.open(path: Path, edit engineer: Dialog) -> Workbench? {
  file = CurveFile.read(path)
  in_use = validate(file.known, edit engineer) else return mend(file, edit engineer)
  var bench = Workbench { file, in_use }
  if dialog.is_interactive() { bench.edit_curve(edit engineer) }
  bench
}

// Starts from a file that was rejected, so there's no previous curve to fall back on.
fn mend(take file: CurveFile, edit engineer: Dialog) -> Workbench? {
  if not wants_to_mend(edit engineer) { return none }
  in_use = try revise(file.known, edit engineer)
  if offer(in_use, edit file, edit engineer) { Workbench { file, in_use } } else { none }
}

pub fn Workbench.edit_curve(edit self, edit engineer: Dialog) {
  // The previous curve stays in use unless the engineer agrees to replace it.
  claim @in_use == old @in_use or last wants_to_replace returned true

  // A rejected edit is never offered.
  claim before wants_to_replace(_, _) { last validate returned some(_) }

  if revise(@in_use.text, edit engineer) is some(edited)
      and not @is_used_and_saved(edited)
      and offer(edited, edit @file, edit engineer) {
    @in_use = edited
    Console.print("The edited curve is in use.")
  } else {
    Console.print("The previous curve stays in use.")
  }
}

fn Workbench.is_used_and_saved(self, version: Version) -> Bool {
  version.text == @in_use.text and version.text == @file.known
}

// Asks whether to replace the curve, and saves it if so. A curve that can't be saved is still
// accepted, so that one from a read-only file can be tuned.
fn offer(edited: Version, edit file: CurveFile, edit engineer: Dialog) -> Bool {
  claim before CurveFile.save(_, _, text) {
    text == edited.text and last wants_to_replace returned true
  }

  seen = file.look()
  if not wants_to_replace(file.has_other_changes(seen), edit engineer) { return false }
  file.save(seen, edited.text) catch e {
    engineer.complain("the curve couldn't be saved, so type edit to try again: {e}")
  }

  true
}

fn wants_to_replace(has_other_changes: Bool, edit engineer: Dialog) -> Bool {
  engineer.confirm(
    if has_other_changes {
      "The file was changed elsewhere. Replace the curve, and overwrite that?"
    } else {
      "Replace the curve and save it?"
    }
  )
}

// Runs the editor until it gives a valid curve. Returns none if it fails or the engineer gives up.
fn revise(text: Str, edit engineer: Dialog) -> Version? {
  var draft: Text = text
  loop {
    draft = try run_editor(draft, edit engineer)
    if validate(draft, edit engineer) is some(version) { return version }
    if not wants_to_mend(edit engineer) { return none }
  }
}

// A script isn't asked, since its next line wasn't written as an answer to this.
fn wants_to_mend(edit engineer: Dialog) -> Bool {
  dialog.is_interactive() and engineer.confirm("Mend it in the editor?")
}

fn validate(text: Str, edit engineer: Dialog) -> Version? {
  curve = curves.parse(text) catch why {
    engineer.complain("the curve is rejected: {why}")
    return none
  }

  Version { text, curve }
}

fn run_editor(text: Str, edit engineer: Dialog) -> Text? {
  outcome = user.any_editor(text, io.temp_folder(), ".curve") catch e {
    engineer.complain("the curve couldn't be edited: {e}")
    return none
  }

  engineer.complain(match outcome {
    :saved(edited) => return edited
    :no_editor => "to edit the curve, set VISUAL or EDITOR to your editor"
    :failed(status) => describe_failure(status)
    :draft_left(path, status) => "{describe_failure(status)}, and your changes are left in {path}"
  })

  none
}

fn describe_failure(status: exec.ExitStatus) -> Text {
  if status is :exited(code) {
    "the editor exited with code {code}"
  } else {
    "the editor failed: {status}"
  }
}
