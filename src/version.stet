// Turns a text into a curve that may be used, or tells the engineer why it's rejected.
import ./curve as curves { Curve }
import ./dialog { Dialog }
import ./text_lines { adds_no_garbled_line }

// A valid curve, and the text that it was read from, with the engineer's comments and layout.
pub type Version { pub readonly text: Text, pub readonly curve: Curve }
  claim @curve.is_read_from(@text)

pub fn validate(text: Str, edit engineer: Dialog) -> Version? {
  curve = curves.parse(text) catch why {
    engineer.complain("the curve is rejected: {why}")
    return none
  }

  Version { text, curve }
}

pub fn validate_edit(draft: Str, previous: Str, edit engineer: Dialog) -> Version? {
  // An edit is only rejected for a newly garbled line, or for not being a curve.
  claim (result is not none)
    == (adds_no_garbled_line(draft, previous) and curves.parse(draft) returns _)

  if text_lines.first_newly_garbled(draft, previous) is some(line) {
    engineer.complain(
      "the curve is rejected: line {line}: it isn't UTF-8 text, or has U+FFFD in it"
    )
    return none
  }

  validate(draft, edit engineer)
}
