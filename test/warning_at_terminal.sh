#!/bin/sh
# Checks that the warning reaches a real terminal, wherever the output and the errors are sent.
set -eu

if ! script --version 2> /dev/null | grep -q util-linux; then
  echo "this needs util-linux's script, to make a terminal" > "$SKIP_FILE"
  exit 0
fi

printf '20 0 0\n60 100 200\n70 100 150\n' > stalling.curve

for redirection in '' '> out' '2> out' '> out 2>&1'; do
  printf '20 0 0\n60 100 200\n' > fan.curve
  : > out
  printf 'y\nquit\n' | TERM=dumb VISUAL='cp stalling.curve' \
    timeout 30 script -qec "\"\$PROGRAM\" fan.curve $redirection" /dev/null > screen
  grep -q '^WARNING: this edit lets the cabinet hunt at new loads' screen
  grep -q '^  150 <= load < 200 W' screen
  test "$(grep -c WARNING out)" = 0
  cmp stalling.curve fan.curve
done
