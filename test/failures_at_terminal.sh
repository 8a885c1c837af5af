#!/bin/sh
# Checks that each refusal and failure reaches a real terminal, and standard error too.
set -eu
. "$(dirname "$0")/terminal.inc"

# The screen has each message once, plus any copy from tee. A log of the errors has it once too.
was_told() {
  case $outputs in
    '2>&1 | tee log') on_screen=2 in_log=1 ;;
    *2\>*) on_screen=1 in_log=1 ;;
    *) on_screen=1 in_log=0 ;;
  esac

  touch log
  check test "$(cat code)" = "$1"
  shift
  for message in "$@"; do
    test "$(count "$message") $(count "$message" log)" = "$on_screen $in_log" \
      || fail "\"$message\" isn't on the screen $on_screen times and in the log $in_log"
  done
}

# Takes the editor, the program's arguments and the keys, and starts from the example curve.
session() {
  rm -rf fan.curve
  cp "$example" fan.curve
  VISUAL=$1
  at_terminal "fan $2 $outputs" press "$3"
}

echo '20 20 40' > short.curve

fail_in_each_way() {
  # Even root can't save over a folder.
  session "rm fan.curve; mkdir fan.curve; $deepen" fan.curve 'y\r11o\rbands 1\rquit\r'
  was_told 0 "fan-curve: the curve couldn't be saved" 'fan-curve: "11o" isn' 'fan-curve: type bands'

  session "$colleague" fan.curve 'y\rn\rquit\r'
  was_told 0 'fan-curve: expected overwrite or n'

  session 'cp short.curve' fan.curve 'n\rquit\r'
  was_told 0 'fan-curve: the curve is rejected: a curve needs at least two points'

  session false fan.curve 'quit\r'
  was_told 0 'fan-curve: the editor exited with code 1'

  # A control character is escaped on the terminal, as it is in the log.
  printf '20 20 \033[2J\n' > hostile.curve
  session true hostile.curve 'n\r'
  was_told 1 'fan-curve: the curve is rejected: line 1: "\x1b[2J" isn'

  session true lost.curve ''
  was_told 2 'fan-curve: "lost.curve": no such file or folder'

  # The program words this for the terminal, and its library for the log. They have to agree.
  session true '--fast fan.curve' ''
  was_told 2 'fan-curve: unknown option --fast (see --help)'
}

for_each_setup fail_in_each_way

for outputs in '> /dev/full' '> /dev/full 2> log'; do
  session true fan.curve '110\rquit\r'
  was_told 101 "The program couldn't write its standard output."
done

# A piped session has nobody at the terminal, even if it was started from one.
at_terminal 'echo 11o | fan fan.curve 2> log' true
check test ! -s screen
check grep -q '"11o" isn' log
