# Synthesizer Resistor Picker

A synthesizer's control voltages have to be scaled accurately, or its octaves go out of tune.
`respick` chooses the resistors and trimmers for that job from the parts that you have in stock. You
describe a chain of dividers and ideal summing amplifiers, the gain and offset that each should
give, and your parts drawer. It prints a design that you can calibrate on every board of a
production run, wherever the parts fall in their tolerances, and says how far out of tune a board
can then be.

That every printed design keeps to your stock, can be calibrated, doesn't clip and is as well in
tune as it says is proved, for ideal amplifiers. That it's the best design is only tested. "How sure
it is", at the end, has the details.

## A first project
This is examples/inverter.txt. It has one stage, named `flip`, and three kinds of part in its
drawer.

    # Four boards, each of which turns a pitch voltage of 0V to 5V upside down.
    boards 4
    supply -12V 12V
    input 0V 5V
    amplifier flip gain=-1

    resistor 100k 1% x4
    resistor 97k6 1% x4
    trimmer 5k 10% x4 turns=25

Build the program, and run it on that file:

    stet build -o tmp/respick
    tmp/respick examples/inverter.txt

It prints this report:

    Stage 1, flip (amplifier)
      input      97.6k 1% + 5k 10% 25-turn trimmer
      feedback   100k 1%
      impedance  99k to 101k
      output     -5V to 0V

    Parts for 4 boards
      part                    per board  for the run  in the drawer
      97.6k 1% resistor               1            4              4
      100k 1% resistor                1            4              4
      5k 10% 25-turn trimmer          1            4              4

    Trimmers, in the order to set them, measured from the end with no resistance
      stage  set for  start at             any board ends at
      flip   gain -1  48.0% (12.00 turns)  7.7% to 97.2%

    Worst pitch error after calibration: 0.19 cents

- **Each stage** lists what to solder in each place of its circuit, which "The circuits" draws. Here
  the input is a 97.6k resistor in series with a 5k trimmer. The `impedance` row is the stage's
  input resistance and the `output` row is its *swing*, or how far its output goes. Both cover every
  calibrated board.
- **The parts list** gives what one board takes, what the whole run takes and what you have.
- **The table of trimmers** says what to set each one for. Start this one 12 turns from the end
  where it has no resistance, which is right if every part has its marked value. Then adjust it as
  "Calibrating" says. On any board, the right place is between 7.7% and 97.2% of its travel.
- **The worst pitch error** is in cents, which are hundredths of a semitone, and is rounded up to
  two places. Nobody sets a trimmer perfectly, so the program takes it that you may leave each screw
  5 degrees off. That's called a *slip*, and it's where these 0.19 cents come from.

examples/oscillator.txt is a longer chain. examples/module.txt is the same chain with fewer
trimmers.

If there's no report, a message says why, and the exit code says what kind of reason it is.

| Exit code | Meaning |
|-|-|
| 0 | A design passes, and is printed. |
| 1 | No design passes. The message says why. |
| 2 | The file or the command line has a mistake. |
| 3 | The output couldn't be written. |
| 4 | The search gave up, so a design may or may not exist. "The search" says what to try. |

## The project file
Name a file, or `-` for standard input. Each line gives one setting, stage or part, and a `#` begins
a comment.

| Line | Meaning | If it's left out |
|-|-|-|
| `supply -12V 12V` | The amplifiers' supply | required |
| `input 0V 5V` | The range of the pitch voltage | required |
| `divider NAME gain=1/2` | A stage, with a gain between 0 and 1 | |
| `amplifier NAME gain=-1.2 offset=2V` | A stage whose output is input × gain + offset. It inverts, so the gain is negative | no offset |
| `divider NAME gain=1/2 fixed=3%` | A *fixed* stage, of either kind. It has no trimmers, and may be 3% off its targets | it's *trimmed* |
| `resistor 4k7 1% x20` | Stock. Values are written as `470`, `470R`, `4.7k`, `4k7` or `1M` | |
| `trimmer 5k 10% x8 turns=25` | Stock. A 270° trimmer has `turns=0.75` | |
| `reference -5V 0.1%` | What offsets are made from, one of each sign at most. A positive offset needs a negative one | none |
| `boards 10` | The size of the production run | 1 |
| `headroom 1.5V` | How far short of each supply an amplifier clips | 0V |
| `octave 1.2V` | The size of an octave at the input | 1V |
| `source 1k 5%` | The output resistance of whatever drives the chain | none |
| `load 100k 1%` | The resistance that the chain drives | none |
| `precision 5` | The largest slip: how many degrees off you may leave a trimmer's screw | 5 |
| `accuracy 0.5` | The largest pitch error that passes, in cents: 0 to 1200, with no unit and at most two places | any error passes |

The signal goes through the stages in the order that they're written. A stage may also have
`impedance=50k..200k`, which keeps its input resistance in that range on every calibrated board.
Without it a fixed stage has `10k..1M`, and the search doesn't care how low or high a trimmed
stage's is.

A fixed stage's percentage is its *allowance*, from 0% to 50%. On every calibrated board, its own
gain under its real load, and any offset, have to be within that share of their targets. The parts'
tolerances count against it, so an inverter of two 1% resistors needs a little over 2%.

## The circuits

    divider                          amplifier

    in ── top ──┬── out              in ───────── input ──┬── feedback ──┬── out
                │                                         │              │
             bottom                  reference ─ offset ──┴───┤− ╲       │
                │                                             │   ├──────┘
             ground                                 ground ───┤+ ╱

Each of these is one resistor or a *pair*, which is two in series (`+`) or in parallel (`||`).
Unless the stage is fixed, the top, input and offset also have a trimmer in series, wired as a
variable resistor.

## Calibrating
A trimmed stage and the fixed stages after it, up to the next trimmed one, are a *group*. Fixed
stages at the start of the chain join the first group. A group is calibrated as one stage, for the
gain and offset that its stages' targets give together, so its trimmers make up for its fixed
stages. The size of that gain has to be from 0.0001 to 10000, like a stage's.

With the whole chain connected, go down the table of trimmers, which has the last group first. A row
such as `gain 1.2 (pad to restore)` names the group's first and last stages, and a row with no names
is for its stage alone. examples/module.txt has one group of three stages.

1. Measure from the first stage's input to the last one's output, and not across the trimmed stage,
   which ends up off its own target. The chain's own input is the source's unloaded voltage.
2. Take every reading with that input in the group's *range*, and with no amplifier clipping in this
   group or a later one. The range is the `input` line for the first group, and otherwise the
   `output` row of the stage before it.
3. Set the gain by the change in that output over the change in that input, between two readings.
4. If the group has an offset trimmer, leave the gain where it is, and set the offset. That's where
   the straight line through two readings meets 0V in. If the range has 0V in it, and nothing clips
   there, it's just the output at 0V. Set it again whenever you move the gain.

Where the range leaves out 0V, the report says so after the table:

    a: don't set the offset at 0V, but work it out from two inputs between 2V and 7V.

Say that the row is `offset 3.5V`, and you read 2.1V out at 3V in, and 0.6V out at 6V in. The slope
is (0.6 − 2.1) / (6 − 3) = −0.5, so the offset is 2.1V − (−0.5 × 3V) = 3.6V. That's 0.1V too high,
so turn the offset trimmer until 3V in gives 2V out. Use the slope that you read, and not the
table's.

An amplifier that clips loads the stage before it less, so one in a later group can spoil a reading
that looks right. Check each amplifier's output. One may clip within the range until this group is
set, or at the very ends of an `output` row, which covers every board. If so, move the input to
another part of the range, or turn this group's trimmers toward their targets until it stops. A
smaller input may only make it worse. Earlier groups may clip, since you measure after them.

## The pitch error
The pitch error is what's left when every trimmer is off by `precision` in the worst direction, on
the worst board, at the worst input. A group has an offset trimmer only if its trimmed stage has an
offset. Otherwise the error of its fixed offsets stays, and counts too, as does every error in a
chain with no trimmed stage. That's far more than a slip: 1% of a 2V offset is 24 cents.

A reference has one value on a board, whichever stages or groups use it. So where one fixed offset
takes away what another added, their reference's error cancels, in the pitch error, the swings and
the trimmers' reach. The positive and negative references are independent.

With an `accuracy`, a design passes only if that error, rounded up as it's printed, is no more than
your figure.

## The search
The program stops searching after about a second, and a large drawer has more designs than it can
try in that time. If the report ends with "The search stopped early", a better design may exist. If
the exit code is 4, it found none, but didn't rule one out. In either case, try these:

- **Search for longer.** `--effort 10` searches ten times as long.
- **List only a part of the drawer,** such as the values near those that you'd expect to use. The
  search gets through more kinds of design in a small drawer, and can then show that none exists.
- **Tighten a loose allowance,** so that there are fewer poor ways to build that stage.
- **Change what a pair costs.** A second resistor is used only where it saves 0.05 cents.
  `--pair-cost 0` looks for the least error however many pairs that takes, and a larger number gives
  a design with fewer parts.
- **Take out the `accuracy` line,** to see the design that's found without it and its error.

If the search finishes and the error is still too large, change the project. A trimmer with a
smaller value or more turns slips less, though it may need tighter resistors to reach its target. An
offset that has no trimmer usually costs far more than any slip, so give that stage its trimmers.

### How it searches
It looks for the least pitch error, with each pair's cost added. Whatever the effort, it tries once
to build the whole chain, which can add up to about a second for each stage. The time and memory
that it takes to list every pair grow with the square of the number of values.

To compare designs, it adds up what each trimmer's slip can do alone, at each end of the input. That
leaves out what one slip does to another. So with coarse trimmers, a design that's tens of cents out
may be a little worse than the best. The printed error leaves nothing out.

With fixed stages, it compares whole designs by their printed error. It skips a design only if its
slips, its pairs and its fixed offsets already cost too much. That estimate takes each slip on its
own worst board, so with a loose reference it may skip a design that's slightly better. A large
drawer has too many ways to build a fixed stage, so it tries the most promising, and usually says
that it stopped early. For the same reason, it often gives up on a large drawer where no design
exists.

If it has no design when it stops, it spends up to half as long again on samples of the drawer, with
at most 12, 24 and then 48 values of each tolerance. It then tries once to beat a sample's design
with the whole drawer. A chain that only a few of a large drawer's values suit can still be missed.

An `accuracy` changes nothing if the usual design meets it. Otherwise there are up to two more
searches, each with the same effort. One looks for the least error, with pairs free, and the other
for the best design that's within the accuracy. If they find none, the message gives your accuracy
and the least error that was found. The exit code is then 1 if every design was tried, or if the
chain has no fixed stage and even the drawer's finest slips are too much. That last test leaves out
the slip of a divider that drives another stage. So on all but a small drawer, expect 4 if the chain
has a fixed stage, and often if it has such a divider or the accuracy is only a little too tight.

## Limits
- A search that stops early depends on what it tried first. So a larger drawer or a looser allowance
  can give a worse design, even ten times worse at `fixed=50%`, and another `--pair-cost` can lose a
  design altogether.
- With coarse trimmers, a search that finishes may still miss the best design. In the projects
  tried, the error was under 1% more than the best one's, or up to 7% where that was over 180 cents.
- A design may use all of a trimmer's travel, and often needs one within 1% of an end on the worst
  board. If yours doesn't go down to zero ohms, look at "any board ends at".
- A trimmed stage can get an input of a few hundred ohms or less, which a real amplifier may not
  drive. Give it an `impedance` to rule that out.
- A fixed stage whose target is past the supply may pass by using its allowance, and be far out of
  tune. With an `accuracy`, you're then told of that, and not of clipping.
- The printed error of a fixed amplifier with an offset can be twice the worst board's, so an
  `accuracy` may refuse a design that would meet it.

## How sure it is
Whatever the search proposes goes through one *check*, and a design passes if the check accepts it.
The compiler proves some things about that check for every project, and the rest is only tested.

The proofs are about a real board, which src/circuit.stet describes by Ohm's law. Each part, the
source, the load and each reference may be anywhere in its tolerance, and not just at the extremes.
The stages that use a reference all get the same value of it. The groups are set last first, and
each trimmer may be left up to `precision` off. Nothing models temperature, drift, a trimmer's end
resistance or a real amplifier's offset and bias current.

**These are proved** of every design that passes:
- The parts list counts every resistor and trimmer in every stage, for all the boards, and no total
  is more than the drawer holds.
- On every board, once the later groups are set, each trimmer has its group's target between its two
  ends. That allows for the load of the next stage, and an offset trimmer reaches with the gain left
  anywhere within `precision`.
- On every calibrated board, each fixed stage's gain and offset are within its allowance.
- On every calibrated board, each stage's input resistance is in any `impedance` range that it has.
- On every calibrated board, at any input in your range, each stage's output is within the swing on
  its `output` row, and no amplifier clips.
- No calibrated board, at any such input, is further out of tune than the error on the report's
  "Worst pitch error" line.
- If you give an `accuracy`, the error on that line is no more than it, and so no calibrated board
  is further out of tune than that.

**This is proved** of the search: it says that no design passes only if the check, with any
`accuracy`, would refuse every choice of single, series and parallel resistors and trimmers from the
drawer. A search that gave up is never reported that way.

**Where the proofs stop:**
- Clipping is ruled out only on a calibrated board, at the voltages that your input range gives it.
  The proofs take each trimmer to be aimed at its true target. That the readings in "Calibrating"
  find it, with nothing clipping once the group is set, is only tested.
- The printed pitch error is an upper limit, and real boards may do much better. So "no design
  passes" doesn't prove that none would work, above all with fixed stages and an `accuracy`. The
  check rounds resistances outward, lets a trimmer slip past its end stop, and may put one resistor
  at both ends of its tolerance at once. That it never does so with a reference is only tested.
- With fixed stages, the check also refuses a chain whose targets and allowances alone show that an
  amplifier must clip. That such a chain really does clip is only tested.
- Reading the file, which gives a fixed stage its default impedance range and each offset its
  reference, is only tested. So is handing the check the same chain, drawer and number of boards
  that were read.
- Writing the report is only tested, apart from the pitch error's line. It rounds swings and
  impedances to the nearest place shown.
- That the program doesn't crash is only tested, at the ends of every input range.

**These are only tested** as well: the time that the search takes, the reason that's given when no
design passes, the trimmer positions, and that the design is the best one. That last test tries
every design on small drawers with multi-turn trimmers, with and without an accuracy. The tests also
compare the check with a model of a bench, which calibrates and plays up to four stages at every
tolerance corner.

**Checked on every run:** the search's design goes through the full check again before it's printed.
