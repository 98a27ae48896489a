// The stages in order, each loaded by the next, and the voltages that pass through them.
part proofs/chain

import ./circuit { RealBoard }
import ./parts { Resistor }
import ./stage { Build, Calibration, Stage, Surroundings, part_is_in_range, stage_works }
import ./tolerance { Range, Rated, exactly }
import ./trim { Precision, Trim }

pub data Volts { low: F64, high: F64 }

pub data Chain {
  stages: List<Stage>,
  input: Volts,
  limits: Volts,  // The outputs at which an amplifier clips.
  volts_per_octave: F64 = 1.0,
  source: Rated = Rated { nominal: 0 },
  load: Resistor? = none,
  precision: Precision = 5,
}

pub const cents_per_octave = 1200.0

// `next_input` is the input resistance of the next stage, which the last one doesn't have. Only the
// first stage has a source, since a later one's gain is measured from its own input.
pub fn Chain.surroundings(self, index: Int, next_input: Range?) -> Surroundings {
  Surroundings {
    source: if index == 0 { @source.range() } else { exactly(0) },
    load: next_input else @load.map(load => load.range()),
  }
}

// Calibrates the last stage first, since its setting changes the load on the one before.
pub fn Chain.calibrate(self, builds: [Build]) -> List<Calibration>? {
  require builds.size == @stages.size
  claim if result is some(calibrations) { @is_calibrated(builds, calibrations) }

  var calibrations = List<Calibration>()
  for index in reverse 0..@stages.size {
    invariant every done in 0..calibrations.size {
      @calibrates_to(
        index + done,
        builds[index + done],
        calibrations[done],
        calibrations.get(done + 1),
      )
    }

    around = @surroundings(index, calibrations.first()?.gain.input)
    calibrations.insert(0, try @stages[index].calibrate(builds[index], around, @precision))
  }

  calibrations
}

// Every stage calibrates under the load of the one after it.
pub spec fn Chain.is_calibrated(self, builds: [Build], calibrations: [Calibration]) -> Bool {
  builds.size == @stages.size
    and calibrations.size == @stages.size
    and every index in 0..@stages.size {
      @calibrates_to(index, builds[index], calibrations[index], calibrations.get(index + 1))
    }
}

spec fn Chain.calibrates_to(
  self,
  index: Int,
  build: Build,
  own: Calibration,
  next: Calibration?,
) -> Bool {
  0 <= index < @stages.size
    and @stages[index].calibrate(build, @surroundings(index, next?.gain.input), @precision)
      is some(found)
    and identical(found, own)
}

// Each stage's output for one input, if every gain and offset is exactly on target.
pub fn Chain.ideal_outputs(self, input: F64) -> List<F64> {
  var outputs = List<F64>()
  for stage in @stages {
    outputs.push((outputs.last() else input) * stage.signed_gain() + stage.shift_volts())
  }

  outputs
}

// Each stage's lowest and highest output for one input, over all calibrated boards.
fn Chain.real_outputs(self, calibrations: [Calibration], input: F64) -> List<Volts> {
  var outputs = List<Volts>(), signal = Volts { low: input, high: input }
  for index, stage in @stages {
    signal = signal.times(stage.signed_gain()).slipped(calibrations[index].gain)
    if calibrations[index].offset is some(trim) {
      shift = Volts { low: stage.shift_volts(), high: stage.shift_volts() }.slipped(trim)
      signal = Volts { low: signal.low + shift.low, high: signal.high + shift.high }
    }

    outputs.push(signal)
  }

  outputs
}

// How far each stage's output goes. The stages are linear, so the input's ends are the worst cases.
pub fn Chain.swings(self, calibrations: [Calibration]) -> List<Volts> {
  at_low = @real_outputs(calibrations, @input.low)
  at_high = @real_outputs(calibrations, @input.high)
  List.filled_by(@stages.size, index => at_low[index].joined(at_high[index]))
}

pub fn Chain.ideal_swings(self) -> List<Volts> {
  at_low = @ideal_outputs(@input.low)
  at_high = @ideal_outputs(@input.high)
  List.filled_by(@stages.size, index => between(at_low[index], at_high[index]))
}

// Returns the first amplifier that reaches a supply limit.
pub fn Chain.first_clipped(self, swings: [Volts]) -> Int? {
  require swings.size == @stages.size
  claim (result is none) == every index, stage in @stages {
    stage.kind is :divider
      or (@limits.low < swings[index].low and swings[index].high < @limits.high)
  }

  for index, stage in @stages {
    is_clear = @limits.low < swings[index].low and swings[index].high < @limits.high
    if stage.kind is :amplifier(_) and not is_clear { return index }
  }

  none
}

// The size of an octave after the first `count` stages.
pub fn Chain.volts_per_octave_after(self, count: Int) -> F64 {
  var volts = @volts_per_octave
  for stage in @stages[..count] { volts *= stage.signed_gain().abs() }
  volts
}

// The furthest that the output is from its target, for any input on any calibrated board.
pub fn Chain.worst_cents(self, calibrations: [Calibration]) -> F64 {
  var worst = 0.0
  for input in [@input.low, @input.high] {
    ideal = @ideal_outputs(input).last() else input
    real = @real_outputs(calibrations, input).last() else between(input, input)
    worst = max(worst, max(real.high - ideal, ideal - real.low))
  }

  worst / @volts_per_octave_after(@stages.size) * cents_per_octave
}

fn between(a: F64, b: F64) -> Volts { Volts { low: min(a, b), high: max(a, b) } }

fn Volts.times(self, factor: F64) -> Volts { between(@low * factor, @high * factor) }

fn Volts.joined(self, other: Volts) -> Volts {
  Volts { low: min(@low, other.low), high: max(@high, other.high) }
}

fn Volts.slipped(self, trim: Trim) -> Volts {
  @times(trim.least_factor).joined(@times(trim.most_factor))
}
