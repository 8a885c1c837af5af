// The lines of a curve's text.

// The lines that have something on them. None runs on past a CR or an LF.
pub spec fn filled_lines(text: Str) -> [[u8]] { runs_in(unmarked(text)) }

spec fn runs_in(text: [u8]) -> [[u8]] { non_empty(text.split_where(c => c is '\r' | '\n')) }

spec fn non_empty(lines: [[u8]]) -> [[u8]] { lines.filter(line => line.size > 0) }

// Drops a byte-order mark, and a second one that an editor may have put before it.
fn unmarked(text: Str) -> Str { text.trim_prefix("\u{feff}").trim_prefix("\u{feff}") }
