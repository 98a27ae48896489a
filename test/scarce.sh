#!/bin/sh
# A loose allowance lets in a great many builds, and a scarce drawer refuses most of them. Runs the
# built program, $PROGRAM, on such projects, and stops any that takes 20 seconds of the processor.
set -eu
ulimit -t 20
. "$(dirname "$0")/helpers.sh"

{
  printf 'boards 10\nsupply -15V 15V\ninput 0V 1V\nreference 5V 0.1%%\n'
  printf 'amplifier a gain=-2 offset=-5V fixed=50%%\namplifier b gain=-1 fixed=3%%\n'
  standard 192 100 4 10
} | ends_with 0 "a loose stage whose first anchor is taken"
