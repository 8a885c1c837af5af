#!/bin/sh
# Runs a very long curve, and very long numbers, through the built program.
set -eu

# Cooling zigzags between 0 and 3 W, so a load of 1 W crosses every segment.
awk 'BEGIN { for (i = 0; i <= 200000; i++) print i, 50, i % 2 * 3 }' > zigzag.curve
awk 'BEGIN {
  print "1 W: 200000 equilibria, WARNING: the cabinet could hunt between them"
  for (i = 0; i < 200000; i += 2) {
    printf "  %d/3 (~%d.33): stable, cooling rises\n", 3 * i + 1, i
    printf "  %d/3 (~%d.67): not stable, cooling falls\n", 3 * i + 5, i + 1
  }
}' > expected
echo 1 | "$PROGRAM" zigzag.curve > out
cmp expected out

# On this curve, the temperature equals the load.
printf '0 0 0\n1 100 1\n' > line.curve
nines=$(printf '%020000d' 0 | tr 0 9)
exact=$nines/1$(printf '%020000d' 0)
printf '%s W: 1 equilibrium\n  %s (~1.00): stable, cooling rises\n' "0.$nines" "$exact" > expected
echo "0.$nines" | "$PROGRAM" line.curve > out
cmp expected out

# Each line of this curve has its own garbled comment, and the edit adds one more at the end.
awk 'BEGIN { for (i = 0; i <= 200000; i++) printf "%d 50 %d # \357\277\275\r", i, i }' > garbled.curve
{ cat garbled.curve; printf '# 20\260C\r'; } > latin.curve
code=0
echo edit | VISUAL='cp latin.curve' timeout 30 "$PROGRAM" garbled.curve > out 2> err || code=$?
test "$code" = 1
grep -q "line 200002: it isn't UTF-8" err
