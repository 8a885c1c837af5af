// Reads the engineer's lines, and tells them what went wrong.
import io
import system

// Returns none when the input has ended.
pub fn read_line() -> Text? { (try io.read_stdin_line(system.no_limit)).utf8_lossy() }

// Prints one line on standard error, with any control characters escaped.
pub fn complain(message: Str) { Log.line("fan-curve: {system.unquoted_line(message)}") }
