#!/bin/sh
# Checks that the warning reaches a real terminal, wherever the output and the errors are sent.
set -eu
. "$(dirname "$0")/terminal.inc"

# The example already hunts, so this starts from a curve that doesn't.
printf '20 0 0\n60 100 200\n' > rising.curve
printf '20 0 0\n60 100 200\n70 100 150\n' > peaked.curve
VISUAL='cp peaked.curve'

warn_and_accept() {
  cp rising.curve fan.curve
  at_terminal "fan fan.curve $outputs" press 'y\rquit\r'
  check test "$(cat code)" = 0
  check grep -aq '^WARNING: this edit lets the cabinet hunt at new loads' screen
  check grep -aq '^  150 <= load < 200 W' screen
  touch log
  check test "$(count WARNING log)" = 0
  check cmp peaked.curve fan.curve
}

for_each_setup warn_and_accept
