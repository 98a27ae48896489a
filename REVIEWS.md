# Reviews

## 2027-01-07, at d71f47c

### What was tried
- 700 random chains of up to five stages. Each of the 533 designs was built, calibrated and played
  at 600 tolerance corners, by a circuit model written for this review. No trimmer fell short, no
  stock was overdrawn and nothing clipped in the input range. The printed errors, swings, impedances
  and trimmer positions all held, and no design was over its `accuracy`.
- 2,730 tiny drawers, against trying every design on that model. One of the 813 refusals had a design
  that worked at every corner tried. About one design in twenty printed an error more than 5% over
  the best that its drawer really allows (see bug 2, and the first question).
- 400 chains on E24 and E96 drawers, and about 2,200 valid files at the ends of the ranges: no crash.
- Odd numbers, names and line ends, a folder, an empty file, a full disk, and the report piped back
  in: nothing wrong.

### Bug 1: a design passes whose offset can't be set as README.md says, because the amplifier clips

    supply -12V 12V
    headroom 1.5V
    input 1V 6V
    reference -5V 0.1%
    amplifier a gain=-2 offset=12V
    resistor 22k 1% x9
    resistor 100k 1% x9
    trimmer 5k 10% x9 turns=25

**Right:** a design with a target that can be measured, or no design. SPEC.md passes one only if its
trimmers reach the target "without an amplifier hitting its supply limit". Step 3 of "Calibrating"
sets the offset by the output with the input at 0V. That takes 12V here, from an amplifier that
clips at 10.5V, so no board can show it, and a smaller signal doesn't help.

**Seen:** exit 0, with the row `a  offset 12V`, "1.96 cents" and no warning. The stage would work
from 1V to 6V if it were set at another input, but nothing says so. Likewise, `supply 0V 12V`,
`input -5V -1V` and `gain=-2 offset=-1V` pass, and ask for -1V from a single supply.

### Bug 2: two offsets from one reference give a pitch error 50 times too large, and a false "no design"

    supply -12V 12V
    input 0V 5V
    reference -5V 1%
    amplifier a gain=-1 offset=5V fixed=2%
    amplifier b gain=-1 offset=5V fixed=2%
    resistor 100k 0.01% x6
    accuracy 20

**Right:** exit 0, with six 100k resistors. A board has one negative reference, so its error goes
into both offsets, and `b` takes away what `a` added. The worst of all 128 corners is 2.43 cents.
NOTES.md lets the check take ends that no one board has, but only says that this loses a design that
"would only just work". This one meets the accuracy eight times over.

**Seen:** exit 1, "no design passes: the least pitch error that was found is 123.62 cents". Without
the `accuracy` line, it prints that design with 123.62 cents. With a 0.1% reference, it prints 15.61.

### Bug 3: two fixed stages take three minutes at the default effort, and then give up

    boards 10
    supply -15V 15V
    input 0V 1V
    reference 5V 0.1%
    amplifier a gain=-2 offset=-5V fixed=50%
    amplifier b gain=-1 fixed=3%

The drawer is E192 from 100R to 988k, with enough for one of each value on a board:

    awk 'BEGIN { for (i = 0; i < 768; i++)
      printf "resistor %d 1%% x10\n", int(100 * 10 ^ (i % 192 / 192) + 0.5) * 10 ^ int(i / 192) }'

**Right:** an answer in about three seconds, as README.md gives a second, and one more for each
stage. A design exists: with `fixed=3%` on `a`, one is found in a second. With `x20`, so is one at 50%.

**Seen:** exit 4 after 186 seconds. It also gave up with `a` at 20% (23 seconds), 10% (5) and 5% (1).
On E96 it found a design, but took 8 to 15 seconds.

### For the owner to decide
README.md or NOTES.md names each of these gaps, but they can cost a builder a design.

1. **Should one fixed amplifier's error be allowed to print at twice its size?** Take `input 0V 5V`,
   `reference -5V 0%`, `amplifier a gain=-1 offset=5V fixed=3%` and `resistor 100k 1% x3`. The worst
   board is 121.22 cents out, and the program prints 240.03. With `accuracy 150` it exits 1, though
   every board would meet that.
2. **Should a larger drawer lose a design that a part of it gives?** Take `supply -15V 15V`,
   `input 0V 1V`, `reference -5V 0%`, `divider a gain=1/2 fixed=3%`, `amplifier b gain=-1 offset=5V`
   and `trimmer 5k 10% x9 turns=25`. With twenty of each 1% E96 value from 10R to 976k, it gives up.
   With every eighth of those values, it finds 0.58 cents. Of the 400 chains on large drawers, run
   with no accuracy, 12 gave up like this, and 28 printed over one and a half times the error that a
   part of their drawer gave.
3. **Should a looser allowance give a worse design?** Take `input -1V 1V`, `source 100 1%`,
   `reference 5V 0%` and `amplifier a gain=-2 offset=-2V`, with twenty of each 1% E96 value from 100R
   to 9M76. It prints 48.04 cents with `fixed=10%`, 60.41 with 20% and 474.65 with 50%. It does say
   that it stopped early, but says the same of the good one.

## 2027-01-07, at 39570f0

A second review of the same code. The first one's bugs are still there, and aren't repeated.

### What was tried
- Following "Calibrating" on a model whose amplifiers clip, which gave the bug below.
- 900 chains of up to ten stages on everyday drawers, with 735 designs. Those were run again with
  `--pair-cost 0` and with a tighter `accuracy`, and 200 of them at efforts 0 and 3. More effort never
  gave a worse design, and no report that left out "stopped early" was beaten.
- 300 of those files on the program as it was before `accuracy`: the same output, in the same time.
- 3,200 designs from tiny drawers, often with coarse trimmers, against other options and parts of the
  drawer. 17 were beaten. Five of them lost by more than README.md's 1%, and the worst by 7%, but all
  five were over 180 cents out anyway.
- 100 chains of 12 to 64 stages, and 600 drawers with mixed tolerances and up to 112 kinds of trimmer:
  none took over 7 seconds. 1,000 long chains at the ends of the ranges: no crash.
- 410 short, fully trimmed chains with an `impedance` on the first stage. Seven gave up though a design
  exists. The four that were run again at `--effort 10` found it, as the message says.
- Odd options, and closed input and output: nothing wrong. 5,376 values take 11 seconds and 4 GB.

### Bug 4: a board that's calibrated as README.md says is 381 cents out, where 1.60 is printed

    supply -12V 12V
    headroom 1.5V
    input 2V 7V
    reference -5V 0.1%
    amplifier a gain=-1 offset=7V
    divider b gain=1/2 fixed=5%
    amplifier c gain=-4
    resistor 22k 1% x9
    resistor 47k 1% x9
    resistor 100k 1% x9
    trimmer 10k 10% x9 turns=25
    accuracy 2

**Right:** a design and targets that leave the board within 2 cents, or no design. NOTES.md's rule 4
says that no calibrated board is further out than the printed error.

**Seen:** exit 0, "1.60 cents", the row `a  offset 3.5V (a to b)` and no warning. Build it with every
part at its marked value, and set that offset with the whole chain connected and the input at 0V.
Then `c`, which is in the next group, is asked for -14V and clips at -10.5V. Its inverting input
leaves ground, so it loads `b` less. `b` reads exactly 3.5V with the trimmer at 81.4%, and not the
right 46.4%. Every note from 2V to 7V is then 381 cents out: 7V gives 0.635V, and should give 0V. The
only hint is that the trimmer ends a little past the printed "22.1% to 76.2%".

This is near bug 1, but nothing in the group that's being set clips, and its target can be measured
and met. README.md warns only that "you can't set the offset that way". Here it seems to work.

### For the owner to decide
4. **Should a design leave some travel spare at each end of a trimmer?** NOTES.md takes a trimmer down
   to zero ohms, and the search makes the most of that. In 456 of the 685 designs with trimmers, some
   board needs one within 1% of an end. Take `input 0V 5V`, `amplifier a gain=-1`, the 1% E96 values
   and `trimmer 10k 10% x1 turns=25`. It prints 0.19 cents, with 196k and 200k, and the worst board
   needs the trimmer at 40R. One that stops at 100R doesn't reach, and leaves about 1.8 cents.
5. **Should an accuracy hide that a target is past the supply?** Take `supply -12V 12V`, `input 0V 5V`,
   `amplifier a gain=-2.5 fixed=10%` and `accuracy 10`, with twenty of each 1% E96 value from 100R to
   976k. The target is -12.5V, so no parts can come within 240 cents. It exits 4 with "a higher
   --effort may find one" and the accuracy, and never mentions clipping. That follows NOTES.md, since
   a design passes without the line, by using its allowance. But the ticket says "A chain whose
   targets make it clip is still told that".
6. **Should `--pair-cost 0` lose a design?** It's meant to change only the ranking. With twenty of each
   1% E12 value from 100R to 820k, this file gets a design in a second. With `--pair-cost 0` it gives
   up, and still does after two minutes at `--effort 100`. Two of the 735 designs were lost this way.

       supply -15V 15V
       input 0V 8V
       reference 5V 0.1%
       reference -5V 1%
       amplifier a gain=-1 offset=5V
       divider b gain=0.018 fixed=4%
       amplifier c gain=-1 offset=-5V fixed=3%
       divider d gain=0.9 fixed=4%
       trimmer 200 10% x2 turns=25
       trimmer 50k 10% x2 turns=25

7. **Should a trimmed stage have a least impedance by default?** NOTES.md says that it has none, and
   README.md that the search doesn't care. 22 of the 735 designs have a stage under 1k, and the lowest
   is 150R. That draws 33mA at 5V, which is more than many real amplifiers can give.
