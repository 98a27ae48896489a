# Notes

## Open questions
- SPEC.md doesn't say how finely a trimmer can be set, and with a perfect hand the pitch error would
  always be zero. Here the error comes from leaving each trimmer a few degrees off.
- Does "without an amplifier hitting its supply limit" cover a board that isn't calibrated yet? Here
  it doesn't, even at the printed start positions. An inverter of 82k and 100k at 5%, with a 50k
  trimmer, passes for 0V to 10V and limits of 10.5V, but may start at 11.2V. It has to be set with a
  smaller input. Refusing such designs would be safer, but would refuse boards that work.
- SPEC.md sets no largest pitch error, so none fails a design, even at thousands of cents. It's
  printed for the builder to judge.
- Should a design that would only just work count as existing, for rule 5? Here it may not: the check
  takes each range's worst end, even where no one board has them all, and lets a trimmer slip past
  its end stop. An inverter of 99k7 and 100k at 0.1%, with a 100k trimmer of 0.75 turns, can't make
  more than 5.03V of 5V, yet it's refused for a limit of 5.05V. This takes a trimmer that's set
  within `precision` of its end.
- Should a stage have a least impedance by default? Here it hasn't, so a large drawer can give an
  amplifier a 200R input, or a divider one of 90R, which a real amplifier couldn't drive.
- Should a supply that leaves out ground, such as `supply 2V 12V`, be refused? Here only outputs are
  checked against it, though each amplifier's inputs are at ground.
- Should the search go on past its effort while it has no design? Here it gives up and says so. With
  hundreds of values, that can be after one try at a chain for which `--effort 30` finds a design.

## Rules that must always hold
1. The parts list never uses more of a value than my drawer holds, for the whole production run.
2. If a design passes, every trimmer can reach its target on every board that I build, wherever the
   parts fall in their tolerances, and with each stage loaded by the next.
3. If a design passes, no amplifier on a calibrated board touches its supply limit, anywhere in my
   input range.
4. No calibrated board is further out of tune than the worst pitch error that's printed.
5. I'm told that no design exists only if none does. A search that gave up says so.
6. If I give a stage an impedance range, every calibrated board is in it, even with its trimmers
   left `precision` off.

## Other rules
- Every stage has its own gain trimmer, and every offset has another. No stage is left untrimmed, and
  no trimmer is used without a fixed resistor.
- A trimmer is taken to go right down to zero ohms, and a design may use all of its travel.
- A trimmer isn't used where a slip would be as large as its stage's whole input resistance, or its
  offset arm's.
- Two lines for the same part add up. A value with another tolerance, or a trimmer with other turns,
  is another part. Turns are first rounded down to a whole degree.
- Any other setting that's given twice is a mistake, as is an unknown option.
- The printed pitch error is rounded up to a hundredth of a cent.
- Designs within 0.001 cents of each other, by the search's estimate, count as equal. The same file
  and options always give the same design.
- To keep the arithmetic in range, the file is limited to resistances from 1R to 100M, tolerances up
  to 50%, voltages within 1000V, 0.1 to 1000 turns and 64 stages. The size of a gain, and of an offset
  over its reference, is from 0.0001 to 10000.
- A number is refused, and not rounded, if it's finer than a micro-ohm, a microvolt, 0.0001%, a
  thousandth of a turn or nine places of gain.
