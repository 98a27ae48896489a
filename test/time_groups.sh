#!/bin/sh
# Runs the built program, $PROGRAM, on large projects with fixed stages, and stops any that takes 20
# seconds of the processor.
set -eu
ulimit -t 20
. "$(dirname "$0")/helpers.sh"

# Five stages with one trimmed, wherever that is, on a drawer of 24 values a decade.
for trimmed in 1 2 3 4 5; do
  {
    printf 'supply -12V 12V\ninput 0V 5V\nsource 1k 5%%\nload 100k 1%%\nreference 5V 0.1%%\n'
    printf '%s fixed=3%%\n' 'divider pad gain=1/2' 'amplifier stretch gain=-2.4' \
      'divider trim gain=2/3' 'amplifier shift gain=-1.5 offset=-2V' 'amplifier out gain=-1' |
      sed "${trimmed}s/ fixed=3%//"
    resistors 24 100 5 1% 20
    trimmers 2 25
  } | ends_with 0 "five stages, with stage $trimmed trimmed"
done

# The longest group, with an offset in every stage, which makes its fractions longest.
for trimmed in 1 64; do
  {
    printf 'supply -15V 15V\ninput 0V 5V\nreference -5V 0.1%%\n'
    for stage in $(seq 64); do echo "amplifier s$stage gain=-1 offset=1V fixed=1%"; done |
      sed "${trimmed}s/ fixed=1%//"
    printf 'resistor %s 0.01%% x200\n' 91k 100k 300k 500k
    trimmers 2 25
    echo "trimmer 500k 10% x1 turns=25"
  } | ends_with 0 "64 stages, with stage $trimmed trimmed"
done
