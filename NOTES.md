# Notes

## Rules that must always hold
1. The parts list never uses more of a value than my drawer holds, for the whole production run.
2. If a design passes, every trimmer can reach its group's target on every board that I build,
   wherever the parts fall in their tolerances, and with each stage loaded by the next. It needn't
   cover allowance that the fixed parts don't use.
3. If a design passes, no amplifier on a calibrated board touches its supply limit, anywhere in my
   input range. Until it's calibrated a board may clip, even at the printed start positions.
4. No board that's calibrated as the report and README.md say is further out of tune than the worst
   pitch error that's printed. It needs no reading while an amplifier in that group or a later one
   clips.
5. I'm told that no design passes only if none passes the program's own check, which may refuse one
   that would only just work. A search that gave up says so.
6. If a stage has an impedance range, whether mine or a fixed stage's default, every calibrated
   board is in it, even with its trimmers left `precision` off.
7. If a design passes, every fixed stage is within its allowance on every calibrated board, even with
   the trimmers left `precision` off.
8. If I give an `accuracy`, no design is printed whose worst pitch error, as printed, is over it.
9. A reference has one value on a board, whichever stages or groups use it, so its error is never
   counted at both ends of its tolerance there. The two references are independent.

## Other rules
- An offset trimmer can't change its offset's sign. If the fixed stages' errors could call for that,
  it doesn't reach.
- A trimmer isn't used where a slip would be as large as its stage's whole input resistance, or its
  offset arm's.
- A tolerance that a trimmer cancels doesn't count in the pitch error, or in its group's output.
- A supply may leave out ground, as `supply 2V 12V` does. Only outputs are checked against it.
- The accuracy is given as the reason only if some design passes every other check. Otherwise the
  reason is the one that the file would get without that line.
- Whether a group's range has 0V in it goes by the `input` line as it's written, or by the `output`
  row as it's printed. So a row that's rounded to 0V has, and `input 0.1mV 5V` hasn't.
- Designs within 0.001 cents of each other, by the search's estimate, count as equal. The same file
  and options always give the same design.
- Two lines for the same part add up. A value with another tolerance, or a trimmer with other turns,
  is another part. Turns are first rounded down to a whole degree.
- Any other setting that's given twice is a mistake, as is an unknown option.
- A group's gain that's out of range is reported on its trimmed stage's line. A chain with no trimmed
  stage has no group, so its whole gain has no limit.
- To keep the arithmetic in range, the file is limited to resistances from 1R to 100M, tolerances up
  to 50%, voltages within 1000V, 0.1 to 1000 turns and 64 stages. The size of a stage's gain, and of
  an offset over its reference, is from 0.0001 to 10000.
- A number is refused, and not rounded, if it's finer than a micro-ohm, a microvolt, 0.0001%, a
  thousandth of a turn, a hundredth of a cent or nine places of gain. Zeros at its end count.
