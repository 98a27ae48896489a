// How far the chain's output can be from its target, in cents.
part of chain

pub const cents_per_octave = 1200

// The furthest that the output is from its target, for any input on any calibrated board.
pub fn Chain.worst_cents(self, calibrations: [Calibration]) -> Fraction {
  claim every builds: List<Build>, board: RealBoard, note: Note {
    if @is_calibrated(builds, calibrations) and board.plays(self, builds, note) {
      note.is_in_tune(result)
    }
  }

  claim if are_direct(passages_of(calibrations)) {
    @errs_by(slips_of(passages_of(calibrations)), result)
  }

  flows = @voltages(passages_of(calibrations))
  last = @stages.size
  output = flows[last].output.hull()
  cents = @cents_off(output)
  prove every builds: List<Build>, board: RealBoard, note: Note {
    if @is_calibrated(builds, calibrations) and board.plays(self, builds, note) {
      note.is_in_tune(cents)
    }
  } by {
    if @is_calibrated(builds, calibrations) and board.plays(self, builds, note) {
      board_follows(self, builds, calibrations, board, note)
      prove @flow_holds(flows[last], last, board, note)
      has_is_holds(output, note.real[last].total(), @place_of(note.real[0].total(), board.scale))
      note_is_in_tune(self, builds, output.exact(), cents, board, note)
    }
  }

  cents
}

// The same for a chain with no fixed stage, if its trimmers had these slips.
pub fn Chain.cents_with(self, slips: [Slips]) -> Fraction {
  claim @errs_by(slips, result)

  passages = slips.map(own => Passage.direct(own))
  prove are_direct(passages) and slips_of(passages) == slips
  @cents_off(@voltages(passages)[@stages.size].output.hull())
}

fn Chain.cents_off(self, output: Band) -> Fraction {
  claim @has_error(output.exact(), result)

  last = @stages.size
  target = @voltages(@on_target())[last].output.hull()
  error = output.plus(target.negated()).reach()
  octave = @octave_after(last)
  Fraction {
    top: error.top.mul(octave.bottom).mul_int(cents_per_octave),
    bottom: error.bottom.mul(octave.top),
  }
}

// The size of an octave after the first `count` stages, in microvolts.
pub fn Chain.octave_after(self, count: Int) -> Fraction {
  claim result.top.value() == @octave_top(count) and result.bottom.value() == @octave_bottom(count)

  var top = Integer.from_int(@octave), bottom = Integer.from_int(1)
  for stage in @stages[..count] {
    top = top.mul_int(stage.gain.top)
    bottom = bottom.mul_int(stage.gain.bottom)
  }

  Fraction { top, bottom }
}
