#!/bin/sh
# Checks that answers which pass through another program reach a real terminal whole.
set -eu
. "$(dirname "$0")/terminal.inc"

# Takes a line, how often to type it, and the end of its answer, which it waits for each time.
type_each() {
  see "$(printf 'as Ctrl-D does\r')"
  for n in $(seq "$2"); do
    press "$1\r"
    see "$(printf '%s\r' "$3")" "$n"
  done
  press 'quit\r'
}

# Apart from the prompts and the echo, the terminal got the log's lines, each ending in CR LF.
screen_is_log() {
  sed 's/load> //g' screen | grep -avxE '(110|bands|quit).' > answers
  sed 's/$/\r/' log | check cmp - answers
}

awk 'BEGIN { for (i = 0; i < 400; i++) print i, 5, 2 * i - 3 * (i % 2) }' > zigzag.curve
cp "$example" fan.curve

# This one is so slow that the next prompt comes first.
cat > slow_tee <<'END'
tee log | while IFS= read -r line; do sleep 0.06; printf '%s\n' "$line"; done
END

paste_all() {
  press "$(yes 'bands\r' | head -n 30 | tr -d '\n')quit\r"
  see quit
  touch pasted
}

for TERM in xterm dumb; do
  for outputs in '| tee log' '2> /dev/null | tee log'; do
    VISUAL=true
    at_terminal "fan fan.curve $outputs" type_each 110 40 '(~45.83): stable, cooling rises'
    screen_is_log

    at_terminal "fan zigzag.curve $outputs" type_each bands 10 'cooling is below the load'
    screen_is_log

    rm -f pasted
    VISUAL='until [ -e pasted ]; do sleep 0.02; done; true'
    at_terminal "fan zigzag.curve $outputs" paste_all
    screen_is_log
    check has_shown 'cooling is below the load' 30
  done

  VISUAL=true
  at_terminal 'fan fan.curve | sh slow_tee' type_each 110 3 '(~45.83): stable, cooling rises'
  screen_is_log
done

# Without the line editor, Ctrl-C still drops a line and says no, and no load is cut short.
interrupt() {
  see 'Replace the curve and save it?'
  press '\003'
  see 'load> '
  press 7
  see 'load> 7'
  press '\003'
  see 'load> ' 2
  press "1.$(printf '%05000d' 1)\r"
  see 'the terminal may have cut it short'
  press '160\r\004'
}

# These keys all arrive while the question has the terminal in raw mode.
type_ahead() {
  see 'Replace the curve and save it?'
  press 'n\r7\003160\r\004'
}

TERM=xterm VISUAL=$deepen
for outputs in '> log' '| tee -i log'; do
  for keys in interrupt type_ahead; do
    at_terminal "fan fan.curve $outputs" $keys
    check test "$(cat code)" = 0
    check test "$(grep ' W: ' log)" = '160 W: 1 equilibrium'
    check cmp "$example" fan.curve
  done
done
