// How far each stage's output swings, and whether that takes an amplifier to a supply limit.
part of chain

// How far each stage's output goes, over all calibrated boards.
pub fn Chain.swings(self, calibrations: [Calibration]) -> List<Swing> {
  @swings_with(passages_of(calibrations))
}

// The same, if every gain and offset is exactly on target.
pub fn Chain.ideal_swings(self) -> List<Swing> {
  claim @has_swings(@no_slips(), result)

  @swings_with(@on_target())
}

// How far each stage's output has to go, whatever it's built from. Fixed stages may use their
// allowances to keep an output short of its target.
pub fn Chain.least_swings(self) -> List<Swing> {
  if not @has_fixed() { return @ideal_swings() }
  @voltages(@allowed_passages())[1..].map(flow => flow.output.hull().least_swing())
}

fn Chain.swings_with(self, passages: [Passage]) -> List<Swing> {
  require passages.size == @stages.size
  claim result.size == @stages.size
  claim if are_direct(passages) { @has_swings(slips_of(passages), result) }
  claim every board: RealBoard, note: Note {
    if @passes_through(passages, board, note) { swings_hold(result, board, note) }
  }

  flows = @voltages(passages)
  var swings = List<Swing>()
  for index in 0..@stages.size {
    invariant swings.size == index
    invariant if are_direct(passages) {
      every at, swing in swings { @band_after(slips_of(passages), at + 1).has_swing(swing) }
    }

    band = flows[index + 1].output.hull()
    swing = band.swing()
    prove every board: RealBoard, note: Note {
      if @passes_through(passages, board, note) {
        swing.holds(note.real[index + 1].total(), board.scale)
      }
    } by {
      spec place = @place_of(note.real[0].total(), board.scale)
      prove @flow_holds(flows[index + 1], index + 1, board, note)
      has_is_holds(band, note.real[index + 1].total(), place)
      swing_holds(band.exact(), swing, note.real[index + 1].total(), place)
    }

    swings.push(swing)
  }

  swings
}

// Returns the first amplifier that reaches a supply limit.
pub fn Chain.first_clipped(self, swings: [Swing]) -> Int? {
  require swings.size == @stages.size
  claim (result is none) == @surrounds(swings)

  for index, stage in @stages {
    swing = swings[index]
    is_clear = swing.low.compare(@limits.low) > 0 and swing.high.compare(@limits.high) < 0
    if stage.kind is :amplifier(_) and not is_clear { return index }
  }

  none
}

pub spec fn Chain.surrounds(self, swings: [Swing]) -> Bool {
  swings.size == @stages.size
    and every index, stage in @stages { stage.kind is :divider or @limits.surround(swings[index]) }
}

pub spec fn Microvolts.surround(self, swing: Swing) -> Bool {
  @low * swing.low.bottom.value() < swing.low.top.value()
    and swing.high.top.value() < @high * swing.high.bottom.value()
}

// Returns none if an amplifier may clip.
pub fn Chain.clear_swings(self, calibrations: [Calibration]) -> List<Swing>? {
  swings = @swings(calibrations)
  if @first_clipped(swings) is none { swings } else { none }
}

// No amplifier's bounds touch a limit, with the trimmers slipped.
pub spec fn Chain.is_clear(self, calibrations: [Calibration]) -> Bool {
  @clear_swings(calibrations) is not none
}

pub fn Chain.clips(self, calibrations: [Calibration]) -> Bool {
  claim result == not @is_clear(calibrations)

  @clear_swings(calibrations) is none
}

// Returns the first amplifier that clips whatever the chain is built from.
pub fn Chain.bound_to_clip(self) -> Int? { @first_clipped(@least_swings()) }
