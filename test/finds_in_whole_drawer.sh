#!/bin/sh
# Draws short chains with fixed stages. If the built program, $PROGRAM, finds a design among a few of
# a drawer's values, it has to find one in the whole drawer, at the default effort.
set -eu
ulimit -t 20
. "$(dirname "$0")/helpers.sh"

tried=0
for round in $(seq 30); do
  {
    printf 'supply -15V 15V\ninput 0V 1V\nreference -5V 0.1%%\nreference 5V 0.1%%\n'
    draw '# none' '# none' 'amplifier a gain=-1.2' 'amplifier a gain=-1 offset=1V' 'divider a gain=3/4'
    echo "$drawn fixed=3%"
    draw 0.1 0.25 0.5 0.75 0.9 && printf 'divider b gain=%s' "$drawn"
    draw 2.5 3 5 && echo " fixed=$drawn%"
    draw 0.5 1 1.5 2 && printf 'amplifier c gain=-%s' "$drawn"
    draw 0 1 -2 5 && echo " offset=$drawn"
    draw '' '' 'amplifier d gain=-1' 'amplifier d gain=-1 fixed=3%' && echo "$drawn"
    draw . . ' 5k' ' 20k' && trimmers 5 25 | grep "$drawn"
  } > chain
  draw E24 E48 E96 E96 && resistors "$drawn" 10 5 1% 10 > drawer

  awk 'NR % 11 == 0' drawer | cat chain - | "$PROGRAM" - > out 2>&1 || continue
  tried=$((tried + 1))
  cat chain drawer | ends_with 0 "chain $round"
done

[ "$tried" -ge 20 ]
