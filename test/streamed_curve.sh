#!/bin/sh
# Edits a curve that came from a pipe, which can be neither read again nor saved to.
set -eu

curve='20 0 0\n60 100 200\n'
printf '20 0 0\n60 100 400\n' > steep.curve
printf 'edit\ny\n100\n' > lines

edit_curve() {
  code=0
  VISUAL='cp steep.curve' timeout 30 "$PROGRAM" "$1" < lines > out 2> err || code=$?
  printf 'The edited curve is in use.\n100 W: 1 equilibrium\n  30: stable, cooling rises\n' \
    | diff - out
  printf '%s\n' "fan-curve: the curve couldn't be saved, so type edit to try again: \"$1\": $2" \
    | diff - err
  test "$code" = 1
}

# This is what a shell passes for <(command).
printf "$curve" | edit_curve /dev/fd/3 'the path or the operation is invalid' 3<&0

mkfifo named
printf "$curve" > named &
edit_curve named "it's a pipe, a socket or a device that can't be used here"
test -p named
