// The stages in order, each loaded by the next, and the voltages that pass through them.
part proofs/chain

import big { Integer }
import ./band {
  Band, ExactBand, Place, Swing, level_holds, product_holds, reach_holds, rescaled_holds,
  between_holds, sloped, straight, sum_holds, swing_holds,
}
import ./circuit { Note, RealBoard, Voltage, polarity, should_turn }
import ./fraction { Fraction }
import ./parts { Resistor }
import ./stage {
  Build, Calibration, Gain, Slips, Stage, Surroundings, part_is_in_range, stage_follows,
  stage_works,
}
import ./tolerance { Range, Rated, exactly }
import ./trim { Precision, Slip }

pub data Microvolts { low: Int, high: Int } where low < high

// The size of an octave, in microvolts.
pub type Octave = Int where it > 0

pub data Chain {
  stages: List<Stage>,
  input: Microvolts,
  limits: Microvolts,  // The outputs at which an amplifier clips.
  octave: Octave = 1_000_000,
  source: Rated = Rated { nominal: 0 },
  load: Resistor? = none,
  precision: Precision = 5,
}

pub const cents_per_octave = 1200

// `next_input` is the input resistance of the next stage, which the last one doesn't have. Only the
// first stage has a source, since a later one's gain is measured from its own input.
pub fn Chain.surroundings(self, index: Int, next_input: Range?) -> Surroundings {
  Surroundings {
    source: if index == 0 { @source.range() } else { exactly(0) },
    load: next_input else @load.map(load => load.range()),
  }
}

// Calibrates the last stage first, since its setting changes the load on the one before.
pub fn Chain.calibrate(self, builds: [Build]) -> List<Calibration>? {
  require builds.size == @stages.size
  claim if result is some(calibrations) { @is_calibrated(builds, calibrations) }
  claim every known: List<Calibration> {
    if @is_calibrated(builds, known) { result is some(found) and identical(found, known) }
  }

  var calibrations = List<Calibration>()
  for index in reverse 0..@stages.size {
    invariant every done in 0..calibrations.size {
      @calibrates_to(
        index + done,
        builds[index + done],
        calibrations[done],
        calibrations.get(done + 1),
      )
    }

    invariant every known: List<Calibration> {
      if @is_calibrated(builds, known) { identical(calibrations[..], known[index..]) }
    }

    around = @surroundings(index, calibrations.first()?.gain.input)
    calibrations.insert(0, try @stages[index].calibrate(builds[index], around, @precision))
  }

  calibrations
}

// Every stage calibrates under the load of the one after it.
pub spec fn Chain.is_calibrated(self, builds: [Build], calibrations: [Calibration]) -> Bool {
  builds.size == @stages.size
    and calibrations.size == @stages.size
    and every index in 0..@stages.size {
      @calibrates_to(index, builds[index], calibrations[index], calibrations.get(index + 1))
    }
}

pub spec fn Chain.calibrates_to(
  self,
  index: Int,
  build: Build,
  own: Calibration,
  next: Calibration?,
) -> Bool {
  0 <= index < @stages.size
    and @stages[index].calibrate(build, @surroundings(index, next?.gain.input), @precision)
      is some(found)
    and identical(found, own)
}

const unity = Gain { top: 1, bottom: 1 }

fn output_of(stage: Stage, input: Band, slips: Slips) -> Band {
  claim result.exact() == exact_output(stage, input.exact(), slips)

  signal = input.times(stage.gain, slips.gain)
  match stage.kind {
    :divider => signal
    :amplifier(none) => signal.negated()
    :amplifier(some(offset)) =>
      signal.negated().plus(Band(offset.shift, offset.shift).times(unity, slips.offset))
  }
}

// The chain's input, and then each stage's output.
fn Chain.voltages(self, slips: [Slips]) -> List<Band> {
  require slips.size == @stages.size
  claim result.size == @stages.size + 1
  claim every count, band in result { band.exact() == @band_after(slips, count) }

  var bands: List<Band> = [Band(@input.low, @input.high)]
  for index, stage in @stages { bands.push(output_of(stage, bands[index], slips[index])) }
  bands
}

fn slips_of(calibrations: [Calibration]) -> List<Slips> {
  calibrations.map(calibration => calibration.slips())
}

fn Chain.no_slips(self) -> List<Slips> { List.filled(@stages.size, Slips {}) }

fn Chain.swings_with(self, slips: [Slips]) -> List<Swing> {
  require slips.size == @stages.size
  claim @has_swings(slips, result)

  bands = @voltages(slips)
  var swings = List<Swing>()
  for index in 0..@stages.size { swings.push(bands[index + 1].swing()) }
  swings
}

// How far each stage's output goes, over all calibrated boards.
pub fn Chain.swings(self, calibrations: [Calibration]) -> List<Swing> {
  claim @has_swings(slips_of(calibrations), result)

  @swings_with(slips_of(calibrations))
}

// The same, if every gain and offset is exactly on target.
pub fn Chain.ideal_swings(self) -> List<Swing> {
  claim @has_swings(@no_slips(), result)

  @swings_with(@no_slips())
}

// Returns the first amplifier that reaches a supply limit.
pub fn Chain.first_clipped(self, swings: [Swing]) -> Int? {
  require swings.size == @stages.size
  claim (result is none)
    == every index, stage in @stages { stage.kind is :divider or @limits.surround(swings[index]) }

  for index, stage in @stages {
    swing = swings[index]
    is_clear = swing.low.compare(@limits.low) > 0 and swing.high.compare(@limits.high) < 0
    if stage.kind is :amplifier(_) and not is_clear { return index }
  }

  none
}

// No amplifier's bounds touch a limit, with the trimmers slipped.
pub spec fn Chain.is_clear(self, calibrations: [Calibration]) -> Bool {
  @is_clear_with(slips_of(calibrations))
}

spec fn Chain.is_clear_with(self, slips: [Slips]) -> Bool {
  every index, stage in @stages {
    stage.kind is :divider or @band_after(slips, index + 1).is_between(@limits.low, @limits.high)
  }
}

pub fn Chain.clips(self, calibrations: [Calibration]) -> Bool {
  claim result == not @is_clear(calibrations)

  @first_clipped(@swings(calibrations)) is not none
}

pub spec fn Microvolts.surround(self, swing: Swing) -> Bool {
  @low * swing.low.bottom.value() < swing.low.top.value()
    and swing.high.top.value() < @high * swing.high.bottom.value()
}

// The size of an octave after the first `count` stages, in microvolts.
pub fn Chain.octave_after(self, count: Int) -> Fraction {
  claim result.top.value() == @octave_top(count) and result.bottom.value() == @octave_bottom(count)

  var top = Integer.from_int(@octave), bottom = Integer.from_int(1)
  for stage in @stages[..count] {
    top = top.mul_int(stage.gain.top)
    bottom = bottom.mul_int(stage.gain.bottom)
  }

  Fraction { top, bottom }
}

// The furthest that the output is from its target, for any input on any calibrated board.
pub fn Chain.worst_cents(self, calibrations: [Calibration]) -> Fraction {
  claim @has_error(slips_of(calibrations), result)

  last = @stages.size
  error =
    @voltages(slips_of(calibrations))[last].plus(@voltages(@no_slips())[last].negated()).reach()
  octave = @octave_after(last)
  Fraction {
    top: error.top.mul(octave.bottom).mul_int(cents_per_octave),
    bottom: error.bottom.mul(octave.top),
  }
}
