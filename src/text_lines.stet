// The lines of a curve's text.

// The lines that have something on them. None runs on past a CR or an LF.
pub spec fn filled_lines(text: Str) -> [[u8]] {
  runs_in(text.trim_prefix("\u{feff}").trim_prefix("\u{feff}"))
}

spec fn runs_in(text: [u8]) -> [[u8]] { non_empty(text.split_where(c => c is '\r' | '\n')) }

pub spec fn non_empty(lines: [[u8]]) -> [[u8]] { lines.filter(line => line.size > 0) }

// Drops a byte-order mark, and a second one that an editor may have put before it.
fn unmarked(text: Str) -> Str { text.trim_prefix("\u{feff}").trim_prefix("\u{feff}") }

const line_breaks = ascii_set("\r\n")

// LF, CR LF and a lone CR each end one line. `Str.lines` would keep a lone CR inside its line.
pub fn split(text: Str) -> List<Str> {
  claim non_empty(result.map(line => line.bytes)) == filled_lines(text)

  var lines = List<Str>(), rest = unmarked(text)
  while rest.bytes.find_in(line_breaks) is some(end) {
    invariant non_empty(lines.map(line => line.bytes)) + runs_in(rest) == filled_lines(text)

    proof first_run_splits_off(rest, end)
    prove if rest[end..].starts_with("\r\n") {
      runs_in(rest[end + 1..]) == runs_in(rest[end + 2..])
    } by {
      first_run_splits_off(rest[end + 1..], 0)
    }

    lines.push(rest[..end])
    rest = rest[end..].strip_prefix("\r\n") else rest[end + 1..]
  }

  prove runs_in(rest) == non_empty([rest.bytes])
  lines.push(rest)
  lines
}

proof fn first_run_splits_off(text: [u8], end: Int) {
  require 0 <= end < text.size, text[end] is '\r' | '\n'
  require every i in 0..end { text[i] is not '\r' | '\n' }
  claim runs_in(text) == non_empty([text[..end]]) + runs_in(text[end + 1..])
}

// A byte that isn't UTF-8 comes back from the editor as this, and can't be told from a typed one.
const replacement = "\u{fffd}"

pub spec fn adds_no_garbled_line(edited: Str, previous: Str) -> Bool {
  opaque
  every line in filled_lines(edited) {
    if line.contains(replacement) { filled_lines(previous).has(line) }
  }
}

// Returns the number, from 1, of the first garbled line that the previous text doesn't have.
pub fn first_newly_garbled(edited: Str, previous: Str) -> Int? {
  claim (result is none) == adds_no_garbled_line(edited, previous)

  known = Set.of(split(previous).filter(line => line.contains(replacement)))
  prove every line in split(edited) {
    if line.contains(replacement) and known.has(line) { filled_lines(previous).has(line.bytes) }
  }

  index = try split(edited).find_where(line => line.contains(replacement) and not known.has(line))
  index + 1
}
