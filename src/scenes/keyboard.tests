// Types at a simulated terminal, and reads its screen.
import extra/tui
import server/scenarios { HostProcess, becomes_true, wait }

pub fn screen(tool: HostProcess) -> Text {
  var pane = tui.Pane.new(80, 24, 0)
  _ = pane.push(tool.terminal_output().bytes)
  pane.frame(0).text().trim_end()
}

// Types the keys, and waits for the screen to end with the text.
pub fn press(tool: HostProcess, keys: Str, expected: Str) {
  tool.type_text(keys)
  _ = becomes_true(5s, () => screen(tool).ends_with(expected))
  expect screen(tool).last_bytes(expected.size) == expected
}

// Like `press`, but doesn't take an earlier step's output for this one's.
pub fn press_afresh(tool: HostProcess, keys: Str, expected: Str) {
  tool.type_text(keys)
  wait(1s)
  press(tool, "", expected)
}
