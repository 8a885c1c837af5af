#!/bin/sh
# Edits a curve with a real child process as the editor, in a folder other than the working one.
set -eu

mkdir cabinet drafts
printf '20 0 0\n60 100 200\n' > cabinet/fan.curve
export TMPDIR="$PWD/drafts"

# The first edit doubles the cooling, and the second would make the temperatures fall.
cat > editor <<'END'
#!/bin/sh
if grep -q 200 "$1"; then last='60 100 400'; else last='10 100 400'; fi
printf '20 0 0\n%s\n' "$last" > "$1"
END
chmod +x editor

code=0
printf '100\nedit\ny\n100\nedit\n100\n' \
  | VISUAL=./editor "$PROGRAM" cabinet/fan.curve > out 2> err || code=$?

diff - out <<'END'
100 W: 1 equilibrium
  40: stable, cooling rises
The edited curve is in use.
100 W: 1 equilibrium
  30: stable, cooling rises
The previous curve stays in use.
100 W: 1 equilibrium
  30: stable, cooling rises
END
diff - err <<'END'
fan-curve: the curve is rejected: line 2: the temperature must be higher than the one on line 1
END
printf '20 0 0\n60 100 400\n' | diff - cabinet/fan.curve
test "$code" = 1
test -z "$(ls -A drafts)"
