#!/bin/sh
# Checks the mode of a saved curve, under a real umask.
set -eu

printf '20 0 0\n60 100 400\n' > steep.curve

# Takes a umask, the file's mode, a command that runs during the edit, and the mode to expect.
check_save() {
  rm -f fan.curve
  printf '20 0 0\n60 100 200\n' > fan.curve
  chmod "$2" fan.curve
  (umask "$1"; printf 'edit\ny\n' | VISUAL="$3; cp steep.curve" "$PROGRAM" fan.curve > out)
  cmp steep.curve fan.curve
  test -n "$(find fan.curve -perm "$4")" || { echo "with $*: $(ls -l fan.curve)"; exit 1; }
}

# A file that still exists keeps its mode.
check_save 022 600 true 600
check_save 077 664 true 664

# One that was deleted is made again like any new file.
check_save 077 644 'rm fan.curve' 600
check_save 022 600 'rm fan.curve' 644
check_save 002 644 'rm fan.curve' 664
