#!/bin/sh
# Checks that the questions reach a real terminal, wherever the output and the errors are sent.
set -eu
. "$(dirname "$0")/terminal.inc"

# Takes each question and the keys that answer it. Nothing is typed until its question is shown.
reply() {
  while [ $# -gt 0 ]; do
    see "$1"
    press "$2"
    shift 2
  done
}

say_yes_early() {
  until_true test -e opened
  press 'y\r'
  see y
  touch closed
  see 'The file was changed elsewhere' 2
  see 'Type overwrite' 2
  check grep -q '^80 100 400' fan.curve
  press 'Overwrite\rquit\r'
}

ask_each_question() {
  cp "$example" fan.curve
  VISUAL=$colleague
  at_terminal "fan fan.curve $outputs" reply 'The file was changed elsewhere' 'n\rquit\r'
  check grep -q '^80 100 400' fan.curve

  cp "$example" fan.curve
  VISUAL="touch opened; until [ -e closed ]; do sleep 0.02; done; $colleague"
  rm -f opened closed
  at_terminal "fan fan.curve $outputs" say_yes_early
  check cmp deeper.curve fan.curve

  echo '20 20 40' > fan.curve
  VISUAL=$deepen
  at_terminal "fan fan.curve $outputs" reply \
    'Mend it in the editor?' 'y\r' 'Replace the curve and save it?' 'y\rquit\r'
  check cmp deeper.curve fan.curve
}

for_each_setup ask_each_question

# In a session of its own, the program can't open the terminal, so no answer overwrites the change.
cp "$example" fan.curve
VISUAL=$colleague
at_terminal 'setsid -w "$PROGRAM" fan.curve > log 2>&1; echo $? > code' press 'overwrite\rquit\r'
check grep -q '^80 100 400' fan.curve
check grep -q 'the edit is dropped' log
