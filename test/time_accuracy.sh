#!/bin/sh
# An accuracy that the best design misses takes three searches. Runs the built program, $PROGRAM, on
# large projects that have one, and stops any that takes 40 seconds of the processor.
set -eu
ulimit -t 40
. "$(dirname "$0")/helpers.sh"

# project ACCURACY STAGE..., on a drawer of 96 values a decade
project() {
  printf 'supply -15V 15V\ninput 0V 5V\nreference 5V 0.1%%\naccuracy %s\n' "$1"
  shift
  printf '%s\n' "$@"
  resistors 96 100 5 1% 200
  trimmers 99 25
}

scale="amplifier scale gain=-1.2"
shift="amplifier shift gain=-1 offset=-2V"

project 0.4 "$scale" "$shift" | ends_with 0 "an accuracy that takes pairs"
grep -q 'calibration: 0.40 cents' out

project 0.3 "$scale" "$shift" | ends_with 1 "an accuracy that no trimmer is fine enough for"
grep -q 'accuracy of 0.30 cents' out

project 5 "$scale" "$shift fixed=3%" | ends_with 4 "an offset with no trimmer"
grep -q 'accuracy of 5.00 cents' out

{
  printf 'supply -15V 15V\ninput 0V 5V\naccuracy 1\n'
  for stage in $(seq 64); do echo "amplifier s$stage gain=-1"; done
  resistors 24 100 4 1% 200
  trimmers 99 25
} | ends_with 1 "the longest chain"
grep -q 'accuracy of 1.00 cents' out
