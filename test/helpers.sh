# What the scripts share. They run the built program, $PROGRAM, on projects that are too large for
# the tests in src/, and each is named for what it checks:
#
#   finds_*  that the default effort finds a design
#   stock_*  that the parts list keeps to the drawer
#   time_*   that the search ends in good time

# resistors SERIES LOWEST DECADES TOLERANCE COUNT
# SERIES is E24 or a finer standard one. A bare number is that many values in a decade, evenly
# spaced to the nearest ohm, so that one decade doesn't repeat another.
resistors() {
  awk -v series="$1" -v steps="${1#E}" -v lowest="$2" -v decades="$3" -v rest="$4 x$5" 'BEGIN {
    split("10 11 12 13 15 16 18 20 22 24 27 30 33 36 39 43 47 51 56 62 68 75 82 91", e24)
    for (i = 0; i < steps * decades; i++) {
      digits = series == "E24" ? 10 * e24[i % 24 + 1] : int(100 * 10 ^ (i % steps / steps) + 0.5)
      standard = digits * lowest / 100 * 10 ^ int(i / steps)
      printf "resistor %.2f %s\n", series ~ /^E/ ? standard : int(lowest * 10 ^ (i / steps) + 0.5), rest
    }
  }'
}

# trimmers COUNT TURNS [VALUES]
trimmers() {
  for ohms in ${3:-100 200 500 1k 2k 5k 10k 20k 50k 100k}; do
    echo "trimmer $ohms 10% x$1 turns=$2"
  done
}

# draw CHOICE..., which sets $drawn. Every run draws the same choices.
seed=1
draw() {
  seed=$((seed * 48271 % 2147483647))
  shift $((seed / 16 % $#))
  drawn=$1
}

# ends_with CODES NAME, with the project on standard input
ends_with() {
  code=0
  "$PROGRAM" - > out 2>&1 || code=$?
  case " $1 " in *" $code "*) return ;; esac
  echo "$2: ended with $code, and not $1" >&2
  exit 1
}
