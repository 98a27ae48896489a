#!/bin/sh
# Runs the built program, $PROGRAM, on a full drawer: the E96 series over six decades.
set -eu

awk 'BEGIN {
  print "boards 25\nsupply -15V 15V\ninput 0V 5V\nsource 1k 5%\nload 100k 1%"
  print "reference 5V 0.1%\nreference -5V 0.1%"
  for (i = 0; i < 2; i++) {
    print "divider pad" i " gain=1/2"
    print "amplifier flip" i " gain=-2 offset=1V"
    print "amplifier back" i " gain=-1 offset=-1V"
  }
  for (decade = 1; decade <= 100000; decade *= 10) {
    for (i = 0; i < 96; i++) printf "resistor %.2f 1%% x30\n", int(100 * 10 ^ (i / 96) + 0.5) / 100 * decade
    for (i = 1; i <= 5; i += i == 1 ? 1 : 3) print "trimmer " i * decade " 10% x60 turns=25"
  }
}' > project

"$PROGRAM" project > out
grep -q '^Worst pitch error after calibration: [01]\.' out

# The parts list has all ten trimmers, and no line of it takes more than the drawer holds.
awk '/^Parts/ { listing = 1; getline; next }
  listing && NF == 0 { listing = 0 }
  listing {
    if ($(NF - 1) != $(NF - 2) * 25 || $(NF - 1) > $NF) wrong = 1
    if (/trimmer/) trimmers += $(NF - 2)
  }
  END { exit wrong || trimmers != 10 }' out

code=0
sed 's/^boards 25/boards 31/' project | "$PROGRAM" - 2> err || code=$?
[ "$code" = 1 ]
grep -q 'at least 16 resistors' err
