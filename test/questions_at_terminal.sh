#!/bin/sh
# Checks that the questions reach a real terminal, wherever the output and the errors are sent.
set -eu
. "$(dirname "$0")/terminal.inc"

# Takes each question and the keys that answer it. Nothing is typed until its question is shown.
reply() {
  while [ $# -gt 0 ]; do
    see "$1"
    press "$2"
    shift 2
  done
}

ask_each_question() {
  cp "$example" fan.curve
  VISUAL=$colleague
  at_terminal "fan fan.curve $outputs" reply 'The file was changed elsewhere' 'n\rquit\r'
  check grep -q '^80 100 400' fan.curve

  echo '20 20 40' > fan.curve
  VISUAL=$deepen
  at_terminal "fan fan.curve $outputs" reply \
    'Mend it in the editor?' 'y\r' 'Replace the curve and save it?' 'y\rquit\r'
  check cmp deeper.curve fan.curve
}

for_each_setup ask_each_question
