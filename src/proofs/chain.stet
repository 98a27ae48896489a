// Why what's worked out for each stage holds of a whole real board.
part of chain

// Once the later stages are set, a stage's real source and load are in the ranges that it was
// calibrated for.
proof fn surroundings_hold(
  chain: Chain,
  builds: [Build],
  calibrations: [Calibration],
  board: RealBoard,
  index: Int,
) {
  require chain.is_calibrated(builds, calibrations), 0 <= index < builds.size
  require board.is_set_from(chain, builds, index + 1)
  claim chain.surroundings(index, calibrations.get(index + 1)?.input)
    .holds(board.socket(chain, index))
  decreases builds.size - index

  // The chain's own load and source are parts, and any other load is the next stage's input.
  if chain.load is some(load) { part_is_in_range(board.load, load, board.scale) }
  part_is_in_range(board.source, chain.source, board.scale)
  spec next = index + 1
  if next < builds.size {
    if calibrations[next].trims is some(trims) {
      surroundings_hold(chain, builds, calibrations, board, next)
      stage_works(
        chain.stages[next],
        builds[next],
        chain.surroundings(next, calibrations.get(next + 1)?.input),
        chain.precision,
        trims,
        board.stages[next],
        board.socket(chain, next),
      )
    }
  }
}

pub proof fn board_calibrates(
  chain: Chain,
  builds: [Build],
  calibrations: [Calibration],
  board: RealBoard,
) {
  require chain.is_calibrated(builds, calibrations)
  claim board.can_be_calibrated(chain, builds)
  claim if board.is_set_from(chain, builds, 0) { board.keeps_impedances(chain) }

  prove every index, real in board.stages {
    if board.is_set_from(chain, builds, index + 1) {
      real.can_be_set(chain.stages[index], builds[index], board.socket(chain, index))
        and if board.is_set_from(chain, builds, 0)
            and chain.stages[index].impedance is some(wanted) {
              wanted.holds_scaled(real.input_ohms(), board.scale)
            }
    }
  } by {
    if calibrations[index].trims is some(trims) {
      surroundings_hold(chain, builds, calibrations, board, index)
      stage_works(
        chain.stages[index],
        builds[index],
        chain.surroundings(index, calibrations.get(index + 1)?.input),
        chain.precision,
        trims,
        real,
        board.socket(chain, index),
      )
    }
  }
}

spec fn exact_output(stage: Stage, input: ExactBand, slips: Slips) -> ExactBand {
  signal = input.times(stage.gain, slips.gain)
  match stage.kind {
    :divider => signal
    :amplifier(none) => signal.negated()
    :amplifier(some(offset)) =>
      signal.negated().plus(straight(offset.shift, offset.shift).times(unity, slips.offset))
  }
}

spec fn Chain.band_after(self, slips: [Slips], count: Int) -> ExactBand {
  if not 0 < count <= min(@stages.size, slips.size) { return straight(@input.low, @input.high) }
  exact_output(@stages[count - 1], @band_after(slips, count - 1), slips[count - 1])
}

spec fn slips_of(calibrations: [Calibration]) -> [Slips] {
  calibrations.map(calibration => if calibration.passage is :alone(slips) {
    slips
  } else {
    Slips {}
  })
}

spec fn Chain.no_slips(self) -> [Slips] { @stages.map(_ => Slips {}) }

spec fn Chain.is_clear_with(self, slips: [Slips]) -> Bool {
  every index, stage in @stages {
    stage.kind is :divider or @band_after(slips, index + 1).is_between(@limits.low, @limits.high)
  }
}

spec fn Chain.has_swings(self, slips: [Slips], swings: [Swing]) -> Bool {
  swings.size == @stages.size
    and every index, swing in swings { @band_after(slips, index + 1).has_swing(swing) }
}

spec fn Chain.place_of(self, input: Int, scale: Int) -> Place {
  Place {
    from_first: input - @input.low * scale,
    to_last: @input.high * scale - input,
    width: @input.high - @input.low,
    scale,
  }
}

// Whether the chain could make these voltages of an input in its range, with these slips.
spec fn Chain.allows(self, slips: [Slips], voltages: [Voltage], scale: Int) -> Bool {
  slips.size == @stages.size
    and voltages.size == @stages.size + 1
    and @place_of(voltages[0].total(), scale).is_inside()
    and every index, stage in @stages {
      stage.allows(slips[index], voltages[index].total(), voltages[index + 1], scale)
    }
}

proof fn output_holds(
  stage: Stage,
  slips: Slips,
  band: ExactBand,
  input: Int,
  output: Voltage,
  place: Place,
) {
  require place.is_inside(),
    band.holds(input, place),
    stage.allows(slips, input, output, place.scale)
  claim exact_output(stage, band, slips).holds(output.total(), place)

  product_holds(band, stage.gain, slips.gain, input, polarity(stage) * output.signal, place)
  if stage.kind is :amplifier(some(offset)) {
    spec level = straight(offset.shift, offset.shift)
    product_holds(level, unity, slips.offset, offset.shift * place.scale, output.shift, place)
    sum_holds(
      band.times(stage.gain, slips.gain).negated(),
      level.times(unity, slips.offset),
      output.signal,
      output.shift,
      place,
    )
  }
}

proof fn bands_hold(chain: Chain, slips: [Slips], voltages: [Voltage], scale: Int, count: Int) {
  require chain.allows(slips, voltages, scale), 0 <= count <= chain.stages.size
  claim chain.band_after(slips, count)
    .holds(voltages[count].total(), chain.place_of(voltages[0].total(), scale))
  decreases count

  if count > 0 {
    spec index = count - 1
    bands_hold(chain, slips, voltages, scale, index)
    output_holds(
      chain.stages[index],
      slips[index],
      chain.band_after(slips, index),
      voltages[index].total(),
      voltages[count],
      chain.place_of(voltages[0].total(), scale),
    )
  }
}

proof fn board_follows(
  chain: Chain,
  builds: [Build],
  calibrations: [Calibration],
  board: RealBoard,
  note: Note,
) {
  require chain.is_calibrated(builds, calibrations), board.plays(chain, builds, note)
  claim chain.allows(slips_of(calibrations), note.real, board.scale)

  prove every index, stage in chain.stages {
    stage.allows(
      slips_of(calibrations)[index],
      note.real[index].total(),
      note.real[index + 1],
      board.scale,
    )
  } by {
    if calibrations[index].trims is some(trims) {
      surroundings_hold(chain, builds, calibrations, board, index)
      stage_follows(
        stage,
        builds[index],
        chain.surroundings(index, calibrations.get(index + 1)?.input),
        chain.precision,
        trims,
        board.stages[index],
        board.socket(chain, index),
        note.real[index].total(),
        note.real[index + 1],
      )
    }
  }
}

proof fn clear_swing_is_unclipped(limits: Microvolts, swing: Swing, volts: Int, scale: Int) {
  require scale > 0, limits.surround(swing), swing.holds(volts, scale)
  claim limits.low * scale < volts < limits.high * scale

  spec below = swing.low.bottom.value()
  spec above = swing.high.bottom.value()
  mul_monotonic(limits.low * below + 1, swing.low.top.value(), scale)
  mul_monotonic(swing.high.top.value() + 1, limits.high * above, scale)
}

pub proof fn note_is_in_swings(
  chain: Chain,
  builds: [Build],
  calibrations: [Calibration],
  swings: [Swing],
  board: RealBoard,
  note: Note,
) {
  require chain.is_calibrated(builds, calibrations), board.plays(chain, builds, note)
  require chain.has_swings(slips_of(calibrations), swings), chain.first_clipped(swings) is none
  claim every index, swing in swings { swing.holds(note.real[index + 1].total(), board.scale) }
  claim note.is_unclipped(chain, board.scale)

  spec slips = slips_of(calibrations)
  spec place = chain.place_of(note.real[0].total(), board.scale)
  board_follows(chain, builds, calibrations, board, note)
  prove every index, swing in swings { swing.holds(note.real[index + 1].total(), board.scale) } by {
    bands_hold(chain, slips, note.real, board.scale, index + 1)
    swing_holds(chain.band_after(slips, index + 1), swing, note.real[index + 1].total(), place)
  }

  prove every index, swing in swings {
    if chain.limits.surround(swing) {
      chain.limits.low * board.scale
        < note.real[index + 1].total()
        < chain.limits.high * board.scale
    }
  } by {
    clear_swing_is_unclipped(chain.limits, swing, note.real[index + 1].total(), board.scale)
  }
}

spec fn Chain.octave_top(self, count: Int) -> Int {
  claim result > 0

  if 0 < count <= @stages.size {
    @octave_top(count - 1) * @stages[count - 1].gain.top
  } else {
    @octave
  }
}

spec fn Chain.octave_bottom(self, count: Int) -> Int {
  claim result > 0

  if 0 < count <= @stages.size {
    @octave_bottom(count - 1) * @stages[count - 1].gain.bottom
  } else {
    1
  }
}

spec fn Chain.error_band(self, slips: [Slips]) -> ExactBand {
  @band_after(slips, @stages.size).plus(@band_after(@no_slips(), @stages.size).negated())
}

spec fn Chain.has_error(self, slips: [Slips], cents: Fraction) -> Bool {
  cents.top.value() == @error_band(slips).reach_top() * @octave_bottom(@stages.size) * 1200
    and cents.bottom.value() == @error_band(slips).reach_bottom() * @octave_top(@stages.size)
}

proof fn octave_follows(chain: Chain, builds: [Build], board: RealBoard, note: Note, count: Int) {
  require board.plays(chain, builds, note), 0 <= count <= chain.stages.size
  claim note.octave[count] * chain.octave_bottom(count) == chain.octave_top(count) * board.scale
  decreases count

  if count > 0 {
    octave_follows(chain, builds, board, note, count - 1)
    spec gain = chain.stages[count - 1].gain
    prove note.octave[count] * gain.bottom == note.octave[count - 1] * gain.top
  }
}

// Turns an error of at most `top / bottom` microvolts into cents.
proof fn error_in_cents(
  error: Int,
  top: Int,
  bottom: Int,
  octave: Int,
  octave_top: Int,
  octave_bottom: Int,
  scale: Int,
) {
  require scale > 0, octave_top > 0, octave_bottom > 0
  require error * bottom <= top * scale, octave * octave_bottom == octave_top * scale
  claim octave > 0 and error * 1200 * (bottom * octave_top) <= top * octave_bottom * 1200 * octave
}

pub proof fn note_is_in_tune(
  chain: Chain,
  builds: [Build],
  calibrations: [Calibration],
  cents: Fraction,
  board: RealBoard,
  note: Note,
) {
  require chain.is_calibrated(builds, calibrations), board.plays(chain, builds, note)
  require chain.has_error(slips_of(calibrations), cents)
  claim note.is_in_tune(cents)

  spec last = chain.stages.size
  spec slips = slips_of(calibrations)
  spec place = chain.place_of(note.real[0].total(), board.scale)
  spec real = note.real[last].total()
  spec target = note.target[last].total()
  spec band = chain.error_band(slips)
  board_follows(chain, builds, calibrations, board, note)
  bands_hold(chain, slips, note.real, board.scale, last)
  prove every index, stage in chain.stages {
    stage.allows(Slips {}, note.target[index].total(), note.target[index + 1], board.scale)
  }

  bands_hold(chain, chain.no_slips(), note.target, board.scale, last)
  sum_holds(
    chain.band_after(slips, last),
    chain.band_after(chain.no_slips(), last).negated(),
    real,
    -target,
    place,
  )
  reach_holds(band, real - target, place)
  octave_follows(chain, builds, board, note, last)
  error_in_cents(
    (real - target).abs(),
    band.reach_top(),
    band.reach_bottom(),
    note.octave[last],
    chain.octave_top(last),
    chain.octave_bottom(last),
    board.scale,
  )
}

// What `count` stages should make of an input, times `octave_bottom(count)`.
spec fn Chain.target_after(self, input: Int, count: Int) -> Int {
  if not 0 < count <= @stages.size { return input }
  target_of(@stages[count - 1], @target_after(input, count - 1), @octave_bottom(count - 1)).total()
}

spec fn target_of(stage: Stage, input: Int, over: Int) -> Voltage {
  shift = if stage.kind is :amplifier(some(offset)) { offset.shift } else { 0 }
  Voltage {
    signal: polarity(stage) * input * stage.gain.top,
    shift: shift * over * stage.gain.bottom,
  }
}

proof fn unslipped_output_is_target(stage: Stage, first: Int, last: Int, over: Int) {
  claim exact_output(stage, sloped(first, last, over), Slips {}) == sloped(
    target_of(stage, first, over).total(),
    target_of(stage, last, over).total(),
    over * stage.gain.bottom,
  )
}

proof fn unslipped_band_is_target(chain: Chain, count: Int) {
  require 0 <= count <= chain.stages.size
  claim chain.band_after(chain.no_slips(), count) == sloped(
    chain.target_after(chain.input.low, count),
    chain.target_after(chain.input.high, count),
    chain.octave_bottom(count),
  )
  decreases count

  if count > 0 {
    spec index = count - 1
    unslipped_band_is_target(chain, index)
    unslipped_output_is_target(
      chain.stages[index],
      chain.target_after(chain.input.low, index),
      chain.target_after(chain.input.high, index),
      chain.octave_bottom(index),
    )
  }
}

proof fn no_error_is_allowed(slip: Slip, target: Int) { claim slip.allows(target, target) }

proof fn output_holds_target(
  chain: Chain,
  stage: Stage,
  slips: Slips,
  band: ExactBand,
  start: Int,
  input: Int,
  over: Int,
) {
  require chain.input.low <= start <= chain.input.high, over > 0
  require band.holds(input, chain.place_of(start * over, over))
  claim exact_output(stage, band, slips).holds(
    target_of(stage, input, over).total(),
    chain.place_of(start * (over * stage.gain.bottom), over * stage.gain.bottom),
  )

  spec scale = over * stage.gain.bottom
  spec place = chain.place_of(start * scale, scale)
  spec output = target_of(stage, input, over)
  rescaled_holds(band, input, chain.place_of(start * over, over), place, stage.gain.bottom)
  no_error_is_allowed(slips.gain, input * stage.gain.bottom * stage.gain.top)
  no_error_is_allowed(slips.offset, output.shift)
  output_holds(stage, slips, band, input * stage.gain.bottom, output, place)
}

proof fn bands_hold_target(chain: Chain, slips: [Slips], start: Int, count: Int) {
  require chain.input.low <= start <= chain.input.high, 0 <= count <= chain.stages.size
  require slips.size == chain.stages.size
  claim chain.band_after(slips, count).holds(
    chain.target_after(start, count),
    chain.place_of(start * chain.octave_bottom(count), chain.octave_bottom(count)),
  )
  decreases count

  if count > 0 {
    spec index = count - 1
    bands_hold_target(chain, slips, start, index)
    output_holds_target(
      chain,
      chain.stages[index],
      slips[index],
      chain.band_after(slips, index),
      start,
      chain.target_after(start, index),
      chain.octave_bottom(index),
    )
  }
}

proof fn target_is_between(chain: Chain, slips: [Slips], start: Int, count: Int) {
  require chain.input.low <= start <= chain.input.high, 0 <= count <= chain.stages.size
  require slips.size == chain.stages.size
  require chain.band_after(slips, count).is_between(chain.limits.low, chain.limits.high)
  claim chain.limits.low * chain.octave_bottom(count)
    < chain.target_after(start, count)
    < chain.limits.high * chain.octave_bottom(count)

  spec over = chain.octave_bottom(count)
  bands_hold_target(chain, slips, start, count)
  between_holds(
    chain.band_after(slips, count),
    chain.limits.low,
    chain.limits.high,
    chain.target_after(start, count),
    chain.place_of(start * over, over),
  )
}

// A chain that's clear of its limits with some slips is clear of them with none.
pub proof fn slips_only_widen(chain: Chain, calibrations: [Calibration]) {
  require calibrations.size == chain.stages.size, chain.is_clear(calibrations)
  claim chain.is_clear_with(chain.no_slips())

  prove every index, stage in chain.stages {
    if stage.kind is not :divider {
      chain.band_after(chain.no_slips(), index + 1).is_between(chain.limits.low, chain.limits.high)
    }
  } by {
    unslipped_band_is_target(chain, index + 1)

    // The slipped band holds the target at both ends of the input.
    target_is_between(chain, slips_of(calibrations), chain.input.high, index + 1)
    target_is_between(chain, slips_of(calibrations), chain.input.low, index + 1)
  }
}
