# What the scripts that time the search share.

# resistors PER_DECADE DECADES TOLERANCE COUNT, from 100R up
resistors() {
  awk -v steps="$1" -v decades="$2" -v rest="$3 x$4" 'BEGIN {
    for (i = 0; i < steps * decades; i++) printf "resistor %.0f %s\n", 100 * 10 ^ (i / steps), rest
  }'
}

# trimmers COUNT TURNS
trimmers() {
  for ohms in 100 200 500 1k 2k 5k 10k 20k 50k 100k; do echo "trimmer $ohms 10% x$1 turns=$2"; done
}

# ends_with CODES NAME, with the project on standard input
ends_with() {
  code=0
  "$PROGRAM" - > out 2>&1 || code=$?
  case " $1 " in *" $code "*) return ;; esac
  echo "$2: ended with $code, and not $1" >&2
  exit 1
}
