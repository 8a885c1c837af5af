# Helpers for the scripts that run the built program at a real terminal.

if ! script --version 2> /dev/null | grep -q util-linux; then
  echo "this needs util-linux's script, to make a terminal" > "$SKIP_FILE"
  exit 0
fi

example="$(dirname "$0")/../stalling.curve"
export SHELL=/bin/sh TERM=xterm VISUAL=true

# This editor deepens the example's stall. With `colleague`, a point is added to the file meanwhile.
sed 's/^45 .*/45 60 90.5/' "$example" > deeper.curve
deepen='cp deeper.curve'
colleague="echo '80 100 400' >> fan.curve; $deepen"

# Takes a shell line and a function, which types at the line's terminal. In the line, `fan` runs the
# program. Leaves what the terminal was sent in `screen`, and the program's exit code in `code`.
at_terminal() {
  line=$1
  shift
  rm -f code log typed
  : > screen
  { "$@"; until_true test -s code; : > typed; } | timeout 40 script -qfec \
    "trap : INT; fan() { trap : INT; \"\$PROGRAM\" \"\$@\"; echo \$? > code; }; $line" /dev/null \
    > screen || true
  test -e typed
}

fail() {
  echo "with TERM=$TERM $line: $*; the terminal ended with:" >&2
  tail -c 600 screen | cat -v >&2
  exit 1
}

check() { "$@" || fail "expected $*"; }

until_true() {
  for _ in $(seq 1000); do
    "$@" && return
    sleep 0.02
  done
  fail "waited in vain for $*"
}

press() { printf "$1"; }
count() { grep -aoF -- "$1" "${2:-screen}" | wc -l; }
has_shown() { test "$(count "$1")" -ge "${2:-1}"; }

# Waits until the terminal has been sent the text, as often as a second argument says.
see() { until_true has_shown "$@"; }

# Runs the function for each kind of terminal and each place for the outputs, which is in `outputs`.
for_each_setup() {
  for TERM in xterm dumb; do
    for outputs in '' '> log' '2> log' '> log 2>&1' '| tee log' '2>&1 | tee log' '2> log | cat'; do
      "$@"
    done
  done
}
