# Reviews

## 2027-01-07, at d71f47c

### What was tried
- 700 random chains of up to five stages. Each of the 533 designs was built, calibrated and played
  at 600 tolerance corners, by a circuit model written for this review. No trimmer fell short, no
  stock was overdrawn and nothing clipped in the input range. The printed errors, swings, impedances
  and trimmer positions all held, and no design was over its `accuracy`.
- 2,730 tiny drawers, against trying every design on that model. One of the 813 refusals had a design
  that worked at every corner tried. About one design in twenty printed an error more than 5% over
  the best that its drawer really allows (see bug 2, and the first question).
- 400 chains on E24 and E96 drawers, and about 2,200 valid files at the ends of the ranges: no crash.
- Odd numbers, names and line ends, a folder, an empty file, a full disk, and the report piped back
  in: nothing wrong.

### Bug 1: a design passes whose offset can't be set as README.md says, because the amplifier clips

    supply -12V 12V
    headroom 1.5V
    input 1V 6V
    reference -5V 0.1%
    amplifier a gain=-2 offset=12V
    resistor 22k 1% x9
    resistor 100k 1% x9
    trimmer 5k 10% x9 turns=25

**Right:** a design with a target that can be measured, or no design. SPEC.md passes one only if its
trimmers reach the target "without an amplifier hitting its supply limit". Step 3 of "Calibrating"
sets the offset by the output with the input at 0V. That takes 12V here, from an amplifier that
clips at 10.5V, so no board can show it, and a smaller signal doesn't help.

**Seen:** exit 0, with the row `a  offset 12V`, "1.96 cents" and no warning. The stage would work
from 1V to 6V if it were set at another input, but nothing says so. Likewise, `supply 0V 12V`,
`input -5V -1V` and `gain=-2 offset=-1V` pass, and ask for -1V from a single supply.

### Bug 2: two offsets from one reference give a pitch error 50 times too large, and a false "no design"

    supply -12V 12V
    input 0V 5V
    reference -5V 1%
    amplifier a gain=-1 offset=5V fixed=2%
    amplifier b gain=-1 offset=5V fixed=2%
    resistor 100k 0.01% x6
    accuracy 20

**Right:** exit 0, with six 100k resistors. A board has one negative reference, so its error goes
into both offsets, and `b` takes away what `a` added. The worst of all 128 corners is 2.43 cents.
NOTES.md lets the check take ends that no one board has, but only says that this loses a design that
"would only just work". This one meets the accuracy eight times over.

**Seen:** exit 1, "no design passes: the least pitch error that was found is 123.62 cents". Without
the `accuracy` line, it prints that design with 123.62 cents. With a 0.1% reference, it prints 15.61.

### Bug 3: two fixed stages take three minutes at the default effort, and then give up

    boards 10
    supply -15V 15V
    input 0V 1V
    reference 5V 0.1%
    amplifier a gain=-2 offset=-5V fixed=50%
    amplifier b gain=-1 fixed=3%

The drawer is E192 from 100R to 988k, with enough for one of each value on a board:

    awk 'BEGIN { for (i = 0; i < 768; i++)
      printf "resistor %d 1%% x10\n", int(100 * 10 ^ (i % 192 / 192) + 0.5) * 10 ^ int(i / 192) }'

**Right:** an answer in about three seconds, as README.md gives a second, and one more for each
stage. A design exists: with `fixed=3%` on `a`, one is found in a second. With `x20`, so is one at 50%.

**Seen:** exit 4 after 186 seconds. It also gave up with `a` at 20% (23 seconds), 10% (5) and 5% (1).
On E96 it found a design, but took 8 to 15 seconds.

### For the owner to decide
README.md or NOTES.md names each of these gaps, but they can cost a builder a design.

1. **Should one fixed amplifier's error be allowed to print at twice its size?** Take `input 0V 5V`,
   `reference -5V 0%`, `amplifier a gain=-1 offset=5V fixed=3%` and `resistor 100k 1% x3`. The worst
   board is 121.22 cents out, and the program prints 240.03. With `accuracy 150` it exits 1, though
   every board would meet that.
2. **Should a larger drawer lose a design that a part of it gives?** Take `supply -15V 15V`,
   `input 0V 1V`, `reference -5V 0%`, `divider a gain=1/2 fixed=3%`, `amplifier b gain=-1 offset=5V`
   and `trimmer 5k 10% x9 turns=25`. With twenty of each 1% E96 value from 10R to 976k, it gives up.
   With every eighth of those values, it finds 0.58 cents. Of the 400 chains on large drawers, run
   with no accuracy, 12 gave up like this, and 28 printed over one and a half times the error that a
   part of their drawer gave.
3. **Should a looser allowance give a worse design?** Take `input -1V 1V`, `source 100 1%`,
   `reference 5V 0%` and `amplifier a gain=-2 offset=-2V`, with twenty of each 1% E96 value from 100R
   to 9M76. It prints 48.04 cents with `fixed=10%`, 60.41 with 20% and 474.65 with 50%. It does say
   that it stopped early, but says the same of the good one.
