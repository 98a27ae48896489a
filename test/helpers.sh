# What the scripts that time the search share.

# resistors PER_DECADE DECADES TOLERANCE COUNT, from 100R up
resistors() {
  awk -v steps="$1" -v decades="$2" -v rest="$3 x$4" 'BEGIN {
    for (i = 0; i < steps * decades; i++) printf "resistor %.0f %s\n", 100 * 10 ^ (i / steps), rest
  }'
}

# standard PER_DECADE LOWEST DECADES COUNT, the 1% values of the E24 series or a finer one
standard() {
  awk -v steps="$1" -v lowest="$2" -v decades="$3" -v count="$4" 'BEGIN {
    split("10 11 12 13 15 16 18 20 22 24 27 30 33 36 39 43 47 51 56 62 68 75 82 91", e24)
    for (i = 0; i < steps * decades; i++) {
      digits = steps == 24 ? 10 * e24[i % 24 + 1] : int(100 * 10 ^ (i % steps / steps) + 0.5)
      printf "resistor %.1f 1%% x%d\n", digits * lowest / 100 * 10 ^ int(i / steps), count
    }
  }'
}

# trimmers COUNT TURNS
trimmers() {
  for ohms in 100 200 500 1k 2k 5k 10k 20k 50k 100k; do echo "trimmer $ohms 10% x$1 turns=$2"; done
}

# draw CHOICE..., which sets $drawn. Every run draws the same choices.
seed=1
draw() {
  seed=$((seed * 48271 % 2147483647))
  shift $((seed / 16 % $#))
  drawn=$1
}

# ends_with CODES NAME, with the project on standard input
ends_with() {
  code=0
  "$PROGRAM" - > out 2>&1 || code=$?
  case " $1 " in *" $code "*) return ;; esac
  echo "$2: ended with $code, and not $1" >&2
  exit 1
}
