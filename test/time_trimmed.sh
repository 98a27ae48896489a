#!/bin/sh
# The default effort is about a second. Runs the built program, $PROGRAM, on chains of trimmed
# stages that are hard to search, and stops any that takes 20 seconds of the processor.
set -eu
ulimit -t 20
. "$(dirname "$0")/helpers.sh"

# Every design clips when its first trimmer slips. Nothing then narrows the search, so its lists
# grow until it says that, or gives up.
for stages in 1 2 16; do
  for offset in 0 1; do
    for values in 12 48; do
      {
        printf 'supply -5.0001V 12V\nreference -5V 0.1%%\n'
        echo "input $offset $((offset + 5))"
        echo "amplifier first gain=-1 offset=$offset"
        for stage in $(seq 2 "$stages"); do echo "amplifier flip$stage gain=-1"; done
        resistors "$values" 100 4 1% 200
        trimmers 99 25
      } | ends_with "1 4" "$stages clipping stages, offset $offset, $values a decade"
    done
  done
done

# A large drawer, with a few precise resistors that several arms would like. A fine trimmer only
# reaches with those, so the search looks in vain once they're taken.
for tolerance in 1% 5%; do
  for precise in "100k" "1k 10k 20k 49k9 100k 200k"; do
    for copies in 1 2; do
      {
        printf 'supply -15V 15V\ninput -2V 3V\nreference 5V 1%%\n'
        for copy in $(seq "$copies"); do
          printf 'amplifier shift%s gain=-1 offset=-5V\ndivider pad%s gain=0.9\n' "$copy" "$copy"
        done
        resistors 96 100 5 "$tolerance" 1
        for ohms in $precise; do echo "resistor $ohms 0.01% x2"; done
        trimmers 20 25
        trimmers 3 0.75
      } | ends_with 0 "$copies copies, $tolerance parts, precise $precise"
    done
  done
done

# Many kinds of trimmer, any two of which might go with each anchor.
{
  printf 'supply -15V 15V\ninput -2V 3V\nreference 5V 1%%\namplifier shift gain=-1 offset=-5V\n'
  resistors 96 100 5 1% 9
  for turns in $(seq 25); do trimmers 9 "$turns"; done
} | ends_with 0 "250 kinds of trimmer"
