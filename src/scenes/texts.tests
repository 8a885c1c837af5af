// The curves that the scenes share, and what the program says in them.
import ../samples { stalling_down_to }

pub const gentle = "20 0 0\n60 100 200\n"
pub const gentle_answer = "100 W: 1 equilibrium\n  40: stable, cooling rises\n"

pub const steep = "# Tuned.\n20 0 0\n60 100 400\n"
pub const steep_answer = "100 W: 1 equilibrium\n  30: stable, cooling rises\n"

pub const deeper = stalling_down_to("60", "90")

pub const unordered = "20 0 0\n20 100 200\n"
pub const rejection = "fan-curve: the curve is rejected: line 2: the temperature must be higher than the one on line 1\n"

pub fn break_in_comment(line: Int, name: Str) -> Text {
  "fan-curve: the curve is rejected: line {line}: a comment holds {name}, which some editors show as a line break\n"
}

pub fn not_a_load(shown: Str) -> Text {
  "fan-curve: \"{shown}\" isn't a heat load or a command. Type help to see them.\n"
}

// A prompt is how the screen ends while a question waits for its answer.
pub const mend_prompt = "Mend it in the editor? [y/n]"

const replace_question = "Replace the curve and save it?"
pub const replace_prompt = "{replace_question} [y/n]"
pub const unanswered = "fan-curve: expected y or n in answer to: {replace_question}\n"

pub const overwrite_question =
  "The file was changed elsewhere. Replace the curve, and overwrite that?"

pub const overwrite_prompt = "{overwrite_question}\nType overwrite for yes, or n for no:"

pub const replaced = "The edited curve is in use.\n"
pub const kept = "The previous curve stays in use.\n"

pub const help_text = """
  Type a heat load in watts, such as 110, 97.5 or 220/3, or one of these:
    bands           judge all loads, and show the points to blame where it hunts
    bands LOW HIGH  do that for the loads from LOW to HIGH watts, both included
    edit            open the curve in your editor
    help            show this text
    quit            leave, as Ctrl-D does
  """
