#!/bin/sh
# Runs the built program, $PROGRAM, on far more bindings and timings than a player would have.
set -eu

expect() {
  [ "$2" = "$3" ] || { echo "$1: expected '$2', but got '$3'"; exit 1; }
}

# Every gesture of one to four taps on four switches: 340 bindings, most of which begin others.
{
  echo 'switches sip puff left right'
  echo 'mode walk'
  for a in sip puff left right; do
    echo "$a -> tap one"
    for b in sip puff left right; do
      echo "$a, $b -> tap two"
      for c in sip puff left right; do
        echo "$a, $b, $c -> tap three"
        for d in sip puff left right; do echo "$a, $b, $c, $d -> tap four"; done
      done
    done
  done
} > bindings

# One state at rest, one for each of the 340 strokes, and one for each of the 84 pauses.
"$PROGRAM" compile bindings > table
expect states 425 "$(grep -c '^state ' table)"

# A gesture is delayed by every longer one that begins with it: 4 * 84 + 16 * 20 + 64 * 4.
"$PROGRAM" waits bindings > waits
expect delays 912 "$(grep -c ' delays ' waits)"

# 200,001 quick puffs, through a pipe.
awk 'BEGIN { for (i = 0; i <= 200000; i++) print i * 200, "puff down\n" i * 200 + 90, "puff up" }' \
  | "$PROGRAM" replay bindings - > replayed
expect fours 50000 "$(grep -c 'tap four$' replayed)"
expect 'the last puff' 1 "$(grep -c '^40000340  puff  *tap one  *waited 250 ms$' replayed)"

echo 'press sip -> tap five' >> bindings
code=0
"$PROGRAM" compile bindings > table 2> errors || code=$?
expect 'exit code' 1 "$code"
expect refusal \
  "bindings:343: in mode walk, 'press sip' and 'sip' (line 3) both match sip for 200 ms" \
  "$(cat errors)"

# 100,000 turns, each with a puff that joins it and then falls through.
cat > bindings <<'END'
switches puff right
mode walk
puff -> tap attack
press right -> hold turn
hold right+puff -> toggle map
END
awk 'BEGIN {
  for (t = 0; t < 140000000; t += 1400)
    print t, "right down\n" t + 30, "puff down\n" t + 150, "puff up\n" t + 900, "right up"
}' | "$PROGRAM" replay bindings - > replayed
for result in 'turn down' 'tap attack' 'turn up'; do
  expect "$result" 100000 "$(grep -c "$result" replayed)"
done

# 100,000 dashes, each with a sip that joins its turn and then falls through.
cat > bindings <<'END'
switches sip puff right
mode walk
sip -> tap use
puff, press right -> hold dash
puff, hold right+sip -> tap map
END
awk 'BEGIN {
  for (t = 0; t < 140000000; t += 1400) {
    print t, "puff down\n" t + 100, "puff up\n" t + 200, "right down"
    print t + 230, "sip down\n" t + 350, "sip up\n" t + 900, "right up"
  }
}' | "$PROGRAM" replay bindings - > replayed
for result in 'dash down' 'tap use' 'dash up'; do
  expect "$result" 100000 "$(grep -c "$result" replayed)"
done

# 100 groups of one switch. Each has a tap waiting as the last one changes the mode, 1,000 times.
awk 'BEGIN {
  for (g = 0; g < 100; g++) print "switches s" g "\ngroup g" g " s" g
  print "mode walk\npress s99 -> mode walk"
  for (g = 0; g < 99; g++) print "s" g " -> toggle b" g "\ns" g ", s" g " -> tap jump"
}' > bindings
"$PROGRAM" compile bindings > table
expect groups 100 "$(grep -c '^group ' table)"
expect interruptions 297 "$(grep -c '^  mode changes  *-> rest ' table)"
"$PROGRAM" waits bindings > waits
expect delays 99 "$(grep -c ' delays .* 250 ms  *649 ms$' waits)"
awk 'BEGIN {
  for (t = 0; t < 1000000; t += 1000)
    for (g = 0; g < 100; g++) print t + 2 * g, "s" g, "down\n" t + 2 * g + 1, "s" g, "up"
}' | "$PROGRAM" replay bindings - > replayed
expect toggles 99000 "$(grep -c ' b[0-9]* down  *waited' replayed)"
expect ending 'ends in mode walk, with no buttons down' "$(tail -n 1 replayed)"

# 50,000 puffs that flutter at both ends, each with a turn that's shorter than the bounce time.
cat > bindings <<'END'
switches puff left
set bounce 15ms
mode walk
puff -> tap attack
puff, puff -> tap jump
press left -> hold turn
END
awk 'BEGIN {
  for (t = 0; t < 50000000; t += 1000) {
    print t, "puff down\n" t + 4, "puff up\n" t + 8, "puff down"
    print t + 150, "puff up\n" t + 153, "puff down\n" t + 157, "puff up"
    print t + 500, "left down\n" t + 505, "left up"
  }
}' | "$PROGRAM" replay bindings - > replayed
expect attacks 50000 "$(grep -c '400  puff  *tap attack  *waited 250 ms$' replayed)"
expect releases 50000 "$(grep -c '515  (left up)  *turn up$' replayed)"
expect lines 150001 "$(grep -c '' replayed)"
