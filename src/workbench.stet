// Holds the curve that's in use, and replaces it with what the engineer writes in their editor.
import io
import ./curve_file { CurveFile }
import ./dialog { Dialog }
import ./editor
import ./replacement { offer }
import ./text_lines { adds_no_garbled_line }
import ./version as versions { Version }

pub type Workbench { file: CurveFile, pub readonly in_use: Version }

// True if this is the version that was last offered, and the engineer said yes to it.
spec fn was_accepted(version: Version) -> Bool {
  last offer(offered, _, _, _) returned true and offered == version
}

// True if this is the version that the editor last gave.
spec fn was_just_edited(version: Version) -> Bool {
  last editor.revise returned some(revised) and version == revised
}

// Reads the curve, and at a terminal opens it in the editor. Elsewhere that waits for an `edit`
// line, since an editor would take the piped loads for keys. Returns none if no valid curve
// results.
pub fn Workbench.open(path: Path, edit engineer: Dialog) -> Workbench? {
  // A session starts with the curve in the file, unless the engineer accepts another.
  claim if succeeds and result is some(bench) {
    if offer returned true {
      was_accepted(bench.in_use)
    } else {
      last io.read_text(source, _) returned text and source == path and bench.in_use.text == text
    }
  }

  file = CurveFile.read(path)
  in_use = versions.validate(file.known, edit engineer)
    else return start_from_rejected(file, edit engineer)
  var bench = Workbench { file, in_use }
  if engineer.session.is_at_terminal() { bench.edit_curve(edit engineer) }
  bench
}

// There's no previous curve to fall back on, so a session only starts if the file is mended.
fn start_from_rejected(take file: CurveFile, edit engineer: Dialog) -> Workbench? {
  spec rejected = (old file).known

  // Rule 6 in NOTES.md: the session starts exactly when a curve is accepted, and with that curve.
  claim if succeeds {
    if result is some(bench) { was_accepted(bench.in_use) } else { offer never returned true }
  }

  // Rule 9: no curve is offered with a garbled line that the file doesn't have.
  claim before offer(edited, _, _, _) { adds_no_garbled_line(edited.text, rejected) }

  // Rule 11: no curve is in use, so every load that hunts is new.
  claim before offer(_, previous, _, _) { previous is none }

  // The editor starts from the file, and only its curve is offered.
  claim before editor.revise(text, _) { text == rejected }
  claim before offer(edited, _, _, _) { was_just_edited(edited) }

  if not editor.wants_to_mend(edit engineer) { return none }
  in_use = try editor.revise(file.known, edit engineer)
  if offer(in_use, none, edit file, edit engineer) { Workbench { file, in_use } } else { none }
}

pub fn Workbench.edit_curve(edit self, edit engineer: Dialog) {
  spec previous = (old self).in_use

  // Rule 5 in NOTES.md: a rejected edit is never asked about.
  claim before replacement.wants_to_replace(_, _) { last versions.validate returned some(_) }

  // Rule 6: the curve only changes after a yes, even if this fails, and then to the one offered.
  claim @in_use == previous or replacement.was_told_to_replace()
  claim if succeeds {
    if offer returned true { was_accepted(@in_use) } else { @in_use == previous }
  }

  // Rule 9: no curve is offered with a garbled line that the curve in use doesn't have.
  claim before offer(edited, _, _, _) { adds_no_garbled_line(edited.text, previous.text) }

  // Rule 11: the warning compares the edit with the curve in use.
  claim before offer(_, compared, _, _) { compared == previous.curve }

  // The editor starts from the curve in use. Only its curve is offered, and always if it's changed.
  claim before editor.revise(text, _) { text == previous.text }
  claim before offer(edited, _, _, _) { was_just_edited(edited) }
  claim if succeeds {
    last editor.revise returned revised
      and (revised is none or revised?.text == previous.text or offer called)
  }

  if editor.revise(@in_use.text, edit engineer) is some(edited)
      and not @is_used_and_saved(edited)
      and offer(edited, @in_use.curve, edit @file, edit engineer) {
    @in_use = edited
    engineer.answer(["The edited curve is in use."])
  } else {
    engineer.answer(["The previous curve stays in use."])
  }
}

fn Workbench.is_used_and_saved(self, version: Version) -> Bool {
  version.text == @in_use.text and version.text == @file.known
}
