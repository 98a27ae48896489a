#!/bin/sh
# Runs the built program, $PROGRAM, on a full drawer: the E96 series over six decades. The parts list
# has to keep to the stock, and a run that the stock can't supply has to be refused.
set -eu
. "$(dirname "$0")/helpers.sh"

{
  printf 'boards 25\nsupply -15V 15V\ninput 0V 5V\nsource 1k 5%%\nload 100k 1%%\n'
  printf 'reference 5V 0.1%%\nreference -5V 0.1%%\n'
  for copy in 0 1; do
    echo "divider pad$copy gain=1/2"
    echo "amplifier flip$copy gain=-2 offset=1V"
    echo "amplifier back$copy gain=-1 offset=-1V"
  done
  resistors E96 1 6 1% 30
  trimmers 60 25 '1 2 5 10 20 50 100 200 500 1k 2k 5k 10k 20k 50k 100k 200k 500k'
} > project

"$PROGRAM" project > out
grep -q '^Worst pitch error after calibration: [01]\.' out

# The parts list has all ten trimmers, and no line of it takes more than the drawer holds.
awk '/^Parts/ { listing = 1; getline; next }
  listing && NF == 0 { listing = 0 }
  listing {
    if ($(NF - 1) != $(NF - 2) * 25 || $(NF - 1) > $NF) wrong = 1
    if (/trimmer/) trimmers += $(NF - 2)
  }
  END { exit wrong || trimmers != 10 }' out

code=0
sed 's/^boards 25/boards 31/' project | "$PROGRAM" - 2> err || code=$?
[ "$code" = 1 ]
grep -q 'at least 16 resistors' err
