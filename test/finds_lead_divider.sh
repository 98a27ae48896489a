#!/bin/sh
# A fixed divider before the first trimmed stage has to be chosen before its load is known. Runs the
# built program, $PROGRAM, on such chains, which should get a design at the default effort.
set -eu
ulimit -t 20
. "$(dirname "$0")/helpers.sh"

{
  printf 'supply -15V 15V\ninput 0V 1V\nreference -5V 0%%\n'
  printf 'divider a gain=1/2 fixed=3%%\namplifier b gain=-1 offset=5V\n'
  echo 'trimmer 5k 10% x9 turns=25'
  resistors E96 10 5 1% 20
} | ends_with 0 "a divider and an amplifier, on E96"

{
  printf 'supply -15V 15V\ninput 0V 4V\nreference -5V 0.1%%\namplifier a gain=-1.2 fixed=2.5%%\n'
  printf 'divider b gain=1/2 fixed=3%%\namplifier c gain=-1.5 offset=1V\n'
  trimmers 5 25
  resistors E24 10 5 1% 10
} | ends_with 0 "a divider between two amplifiers, on E24"
