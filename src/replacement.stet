// Asks whether an edit should replace the curve, and saves it to the file if so.
import file_changes { Snapshot }
import ./band_report
import ./curve { Curve }
import ./curve_file { CurveFile }
import ./dialog { Dialog }
import ./session { Session }
import ./version { Version }

// What a yes does to the file.
type SavePlan = save | overwrite | leave_alone

// This is the rule on overwriting. A script's yes was written without knowing of the change.
table plan_save(has_other_changes: Bool, is_at_terminal: Bool) -> SavePlan {
  false | _     => :save
  true  | true  => :overwrite
  true  | false => :leave_alone
}

const overwrite_question = "The file was changed elsewhere. Replace the curve, and overwrite that?"

// Returns true if the edit is accepted. One that can't be saved still is, so that a curve from a
// read-only file can be tuned.
pub fn offer(
  edited: Version,
  previous: Curve?,
  edit file: CurveFile,
  edit engineer: Dialog,
) -> Bool {
  spec session = (old engineer).session

  // Rule 6 in NOTES.md: one question decides, and the edit is only saved after a yes to it.
  claim wants_to_replace.calls.size <= 1
  claim if succeeds { result == was_told_to_replace() }
  claim before CurveFile.save(_, _, text) { text == edited.text and was_told_to_replace() }

  // Rule 7: a change that was made elsewhere is only overwritten on the engineer's word.
  claim before CurveFile.save(_, seen, _) {
    if differs(seen, (old file).known) { was_allowed_to_overwrite(session) }
  }

  // Rule 11: the question comes after this edit's warning, if it has one, and after no other.
  claim before wants_to_replace(_, _) { was_warned_of(band_report.warning(edited.curve, previous)) }

  // The question suits the file and the session.
  claim before wants_to_replace(plan, _) {
    last CurveFile.has_other_changes returned is_changed and suits(plan, is_changed, session)
  }

  // A yes leads to a try at saving, unless it's a script's and the file was changed elsewhere.
  claim if succeeds and result {
    CurveFile.save called or (last CurveFile.has_other_changes returned true and session is :piped)
  }

  if band_report.warning(edited.curve, previous) is some(text) {
    engineer.warn_before_question(text)
  }

  seen = file.look()
  plan = plan_save(file.has_other_changes(seen), engineer.session.is_at_terminal())
  if not wants_to_replace(plan, edit engineer) { return false }

  match plan {
    :save | :overwrite => file.save(seen, edited.text) catch e {
      engineer.complain("the curve couldn't be saved, so type edit to try again: {e}")
    }
    :leave_alone =>
      engineer.complain("the curve wasn't saved, since the file was changed elsewhere")
  }

  true
}

fn wants_to_replace(plan: SavePlan, edit engineer: Dialog) -> Bool {
  // One question is asked, and its answer is the result.
  claim Dialog.confirm.calls.size + Dialog.confirm_overwrite.calls.size <= 1
  claim if succeeds {
    result
      == if plan is :overwrite {
        last Dialog.confirm_overwrite returned true
      } else {
        last Dialog.confirm returned true
      }
  }

  // It says whether the file was changed.
  claim before Dialog.confirm(_, question) {
    question.starts_with(if plan is :save { "Replace the curve" } else { "The file was changed" })
  }

  match plan {
    :save => engineer.confirm("Replace the curve and save it?")
    :overwrite => engineer.confirm_overwrite(overwrite_question)
    :leave_alone => engineer.confirm(overwrite_question)
  }
}

// The rest are the terms of the claims above. They don't call `plan_save`, so that a slip there
// can't change them too.

pub spec fn was_told_to_replace() -> Bool { last wants_to_replace returned true }

spec fn differs(seen: Snapshot, known: Str) -> Bool {
  seen.bytes is some(bytes) and bytes != known.bytes
}

// True if the terminal showed the question about overwriting, and the engineer typed a word that's
// no answer to any other.
spec fn was_allowed_to_overwrite(session: Session) -> Bool {
  session is not :piped
    and last wants_to_replace(plan, _) returned true
    and plan is :overwrite
    and dialog.was_shown(session, overwrite_question)
    and dialog.was_told_to_overwrite()
}

spec fn was_warned_of(warning: Text?) -> Bool {
  if warning is some(text) {
    Dialog.warn_before_question.calls.size == 1
      and last Dialog.warn_before_question(_, shown) returned _
      and shown == text
  } else {
    Dialog.warn_before_question never called
  }
}

spec fn suits(plan: SavePlan, is_changed: Bool, session: Session) -> Bool {
  match plan {
    :save => not is_changed
    :overwrite => is_changed and session is not :piped
    :leave_alone => is_changed and session is :piped
  }
}
