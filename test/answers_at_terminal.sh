#!/bin/sh
# Checks that answers which pass through another program reach a real terminal whole.
set -eu
. "$(dirname "$0")/terminal.inc"

# Takes a line, how often to type it, and the end of its answer, which it waits for each time.
type_each() {
  see 'as Ctrl-D does'
  for n in $(seq "$2"); do
    press "$1\r"
    see "$3" "$n"
  done
  press 'quit\r'
}

# Apart from the prompts and the echo, the terminal got the log's lines, each ending in CR LF.
screen_is_log() {
  sed 's/load> //g' screen | grep -avxE '(110|bands|quit).' > answers
  sed 's/$/\r/' log | check cmp - answers
}

cp "$example" fan.curve
at_terminal 'fan fan.curve | tee log' type_each 110 40 '(~45.83): stable, cooling rises'
screen_is_log
