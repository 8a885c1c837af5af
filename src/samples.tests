// Values that the tests of several modules share.
import ./fraction { Fraction }

pub fn number(text: Str) -> Fraction { fraction.parse(text) else panic("a test's number is valid") }

// The example in README.md, whose cooling falls from 130 W at 35 degrees to 100 W at 45.
const stalling_file: [u8] = embed "../stalling.curve"
pub const stalling = stalling_file.utf8_lossy()

// The example with another duty and cooling at the bottom of its stall.
pub fn stalling_down_to(duty: Str, cooling: Str) -> Text {
  var text = ""
  for line in stalling.lines() {
    text.add(if line.starts_with("45 ") { "45 {duty} {cooling}\n" } else { "{line}\n" })
  }

  text
}
