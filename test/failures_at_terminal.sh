#!/bin/sh
# Checks that each refusal and failure reaches a real terminal, and standard error too.
set -eu
. "$(dirname "$0")/terminal.inc"

# Even root can't save over a folder.
cp "$example" fan.curve
VISUAL="rm fan.curve; mkdir fan.curve; $deepen"
at_terminal 'fan fan.curve 2> log' press 'y\rquit\r'
check has_shown "the curve couldn't be saved"
check grep -q "the curve couldn't be saved" log
