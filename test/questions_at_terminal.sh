#!/bin/sh
# Checks that the questions reach a real terminal, wherever the output and the errors are sent.
set -eu
. "$(dirname "$0")/terminal.inc"

keep_the_colleagues_point() {
  see 'The file was changed elsewhere'
  press 'n\rquit\r'
}

cp "$example" fan.curve
VISUAL=$colleague
at_terminal 'fan fan.curve > log 2>&1' keep_the_colleagues_point
check grep -q '^80 100 400' fan.curve
