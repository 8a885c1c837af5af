#!/bin/sh
# Runs bands, and an edit's warning, on curves of 200,000 points that all differ in cooling.
set -eu

hunts='several equilibria, WARNING: the cabinet could hunt between them'

# Cooling climbs 0, 20, 10, 40, 30 and so on, so every stall has a band of its own.
awk 'BEGIN { for (i = 0; i < 200000; i++) print i, 50, i == 0 ? 0 : i % 2 ? 10 * i + 10 : 10 * i - 10 }' \
  > stalls.curve
awk -v hunts="$hunts" 'BEGIN {
  print "load < 0 W: no equilibrium, cooling is above the load"
  print "0 <= load < 10 W: 1 equilibrium, stable"
  for (i = 1; i < 199999; i += 2) {
    printf "%d <= load <= %d W: %s\n", 10 * i, 10 * i + 10, hunts
    printf "  %d to %d: cooling falls from %d to %d W, duty 50 to 50\n", i, i + 1, 10 * i + 10, 10 * i
    if (i < 199997) printf "%d < load < %d W: 1 equilibrium, stable\n", 10 * i + 10, 10 * i + 20
  }
  print "1999980 < load <= 2000000 W: 1 equilibrium, stable"
  print "load > 2000000 W: no equilibrium, cooling is below the load"
}' > expected
echo bands | timeout 60 "$PROGRAM" stalls.curve > out
cmp expected out

# The edit makes each stall 1 W deeper.
awk '{ print $1, $2, ($1 > 0 && $1 % 2 == 0) ? $3 - 1 : $3 }' stalls.curve > deeper.curve
awk 'BEGIN {
  print "WARNING: this edit lets the cabinet hunt at new loads"
  for (i = 1; i < 199999; i += 2) printf "  %d <= load < %d W\n", 10 * i - 1, 10 * i
}' > expected
printf 'edit\nn\n' | VISUAL='cp deeper.curve' timeout 60 "$PROGRAM" stalls.curve > out 2> err
cmp expected err

# Cooling swings ever wider, 0, -1, 2, -3 and so on, so every segment overlaps all the others.
awk 'BEGIN { for (i = 0; i < 200000; i++) print i, 50, i % 2 ? -i : i }' > swings.curve
awk -v hunts="$hunts" 'BEGIN {
  print "load < -199999 W: no equilibrium, cooling is above the load"
  print "-199999 <= load < -199997 W: 1 equilibrium, not stable"
  print "-199997 <= load < 199998 W: " hunts
  for (i = 0; i < 200000; i += 2) {
    printf "  %d to %d: cooling falls from %d to %d W, duty 50 to 50\n", i, i + 1, i, -i - 1
  }
  print "load = 199998 W: 1 equilibrium, not stable"
  print "load > 199998 W: no equilibrium, cooling is below the load"
}' > expected
echo bands | timeout 60 "$PROGRAM" swings.curve > out
cmp expected out

# The same stalls from a logger, with seven places. Only a stretch's figures are rounded.
awk '{ print $1, "50.1250000", $3 ".1261234" }' stalls.curve > logged.curve
awk -v hunts="$hunts" 'BEGIN {
  for (i = 1; i < 199999; i += 2) {
    low = 10 * i; high = low + 10
    printf "%d.1261234 <= load <= %d.1261234 W: %s\n", low, high, hunts
    printf "  %d to %d: cooling falls from %d.13 to %d.13 W, duty 50.12 to 50.12\n", i, i + 1, high, low
    if (i < 199997) printf "%d.1261234 < load < %d.1261234 W: 1 equilibrium, stable\n", high, high + 10
  }
}' > expected
echo 'bands 10.1261234 1999980.1261234' | timeout 60 "$PROGRAM" logged.curve > out
cmp expected out
