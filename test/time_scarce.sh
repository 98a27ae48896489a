#!/bin/sh
# A loose allowance lets in a great many builds, and a scarce drawer refuses most of them. Runs the
# built program, $PROGRAM, on such projects, and stops any that takes 20 seconds of the processor.
set -eu
ulimit -t 20
. "$(dirname "$0")/helpers.sh"

{
  printf 'boards 10\nsupply -15V 15V\ninput 0V 1V\nreference 5V 0.1%%\n'
  printf 'amplifier a gain=-2 offset=-5V fixed=50%%\namplifier b gain=-1 fixed=3%%\n'
  resistors E192 100 4 1% 10
} | ends_with 0 "a loose stage whose first anchor is taken"

{
  printf 'supply -15V 15V\ninput 0V 1V\nreference -5V 0.1%%\n'
  for stage in $(seq 8); do echo "amplifier s$stage gain=-1 offset=1V fixed=20%"; done
  resistors E96 100 4 1% 1
} | ends_with 0 "loose stages whose offset arms all want the largest values"

# README.md gives about a second, and up to another for each stage. This allows up to three times
# that.
for round in $(seq 16); do
  draw 2 2 3 4 8 12 && stages=$drawn
  draw 0 1 "$stages" "$stages" && trimmed=$drawn
  {
    printf 'supply -15V 15V\ninput 0V 1V\nreference -5V 0.1%%\nreference 5V 0.1%%\n'
    for stage in $(seq "$stages"); do
      draw 1 -1 && printf 'amplifier s%s gain=-1 offset=%s' "$stage" "$drawn"
      draw 5 10 20 50
      if [ "$stage" = "$trimmed" ]; then echo; else echo " fixed=$drawn%"; fi
    done
    trimmers 9 25
    draw 'E96 100 4 1% 1' 'E192 100 4 1% 1' 'E96 100 4 1% 50' && resistors $drawn
  } > project

  # Eleven stages of 1% parts can be more than 1V out, and a trimmer can't reverse its 1V offset.
  if [ "$trimmed" = 12 ]; then code=4; else code=0; fi
  (ulimit -t $((stages < 5 ? 3 * (stages + 1) : 20)) && ends_with "$code" "chain $round" < project)
done
