# Notes

## Open questions
- SPEC.md doesn't say how finely a trimmer can be set, and with a perfect hand the pitch error would
  always be zero. Here the error comes from leaving each trimmer a few degrees off.
- Does "without an amplifier hitting its supply limit" cover a board that isn't calibrated yet? Here
  it doesn't: an amplifier may clip while a trimmer is far from its setting.
- SPEC.md sets no largest pitch error, so none fails a design. It's printed for the builder to judge.

## Rules that must always hold
1. The parts list never uses more of a value than my drawer holds, for the whole production run.
2. If a design passes, every trimmer can reach its target on every board that I build, wherever the
   parts fall in their tolerances, and with each stage loaded by the next.
3. If a design passes, no amplifier on a calibrated board touches its supply limit, anywhere in my
   input range.
4. No calibrated board is further out of tune than the worst pitch error that's printed.
5. I'm told that no design exists only if none does. A search that gave up says so.
