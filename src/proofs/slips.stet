// The exact bounds of a chain in which each stage gives its own targets but for its slips. With no
// slips they're the targets, and coarser slips only widen them.
part of chain

spec fn exact_output(stage: Stage, input: ExactBand, slips: Slips) -> ExactBand {
  signal = input.times(stage.gain, slips.gain)
  match stage.kind {
    :divider => signal
    :amplifier(none) => signal.negated()
    :amplifier(some(offset)) =>
      signal.negated().plus(straight(offset.shift, offset.shift).times(unity, slips.offset))
  }
}

spec fn Chain.band_after(self, slips: [Slips], count: Int) -> ExactBand {
  if not 0 < count <= min(@stages.size, slips.size) { return straight(@input.low, @input.high) }
  exact_output(@stages[count - 1], @band_after(slips, count - 1), slips[count - 1])
}

spec fn are_direct(passages: [Passage]) -> Bool {
  every passage in passages { passage is :direct(_) }
}

spec fn slips_of(passages: [Passage]) -> [Slips] {
  passages.map(passage => if passage is :direct(slips) { slips } else { Slips {} })
}

spec fn Chain.no_slips(self) -> [Slips] { @stages.map(_ => Slips {}) }

spec fn Chain.is_clear_with(self, slips: [Slips]) -> Bool {
  every index, stage in @stages {
    stage.kind is :divider or @band_after(slips, index + 1).is_between(@limits.low, @limits.high)
  }
}

spec fn Chain.has_swings(self, slips: [Slips], swings: [Swing]) -> Bool {
  swings.size == @stages.size
    and every index, swing in swings { @band_after(slips, index + 1).has_swing(swing) }
}

// Whether the chain could make these voltages of an input in its range, with these slips.
spec fn Chain.allows(self, slips: [Slips], voltages: [Voltage], scale: Int) -> Bool {
  slips.size == @stages.size
    and voltages.size == @stages.size + 1
    and @place_of(voltages[0].total(), scale).is_inside()
    and every index, stage in @stages {
      stage.allows(slips[index], voltages[index].total(), voltages[index + 1], scale)
    }
}

proof fn output_holds(
  stage: Stage,
  slips: Slips,
  band: ExactBand,
  input: Int,
  output: Voltage,
  place: Place,
) {
  require place.is_inside(),
    band.holds(input, place),
    stage.allows(slips, input, output, place.scale)
  claim exact_output(stage, band, slips).holds(output.total(), place)

  product_holds(band, stage.gain, slips.gain, input, polarity(stage) * output.signal, place)
  if stage.kind is :amplifier(some(offset)) {
    spec level = straight(offset.shift, offset.shift)
    product_holds(level, unity, slips.offset, offset.shift * place.scale, output.shift, place)
    sum_holds(
      band.times(stage.gain, slips.gain).negated(),
      level.times(unity, slips.offset),
      output.signal,
      output.shift,
      place,
    )
  }
}

proof fn bands_hold(chain: Chain, slips: [Slips], voltages: [Voltage], scale: Int, count: Int) {
  require chain.allows(slips, voltages, scale), 0 <= count <= chain.stages.size
  claim chain.band_after(slips, count)
    .holds(voltages[count].total(), chain.place_of(voltages[0].total(), scale))
  decreases count

  if count > 0 {
    spec index = count - 1
    bands_hold(chain, slips, voltages, scale, index)
    output_holds(
      chain.stages[index],
      slips[index],
      chain.band_after(slips, index),
      voltages[index].total(),
      voltages[count],
      chain.place_of(voltages[0].total(), scale),
    )
  }
}

// What `count` stages should make of an input, times `octave_bottom(count)`.
spec fn Chain.target_after(self, input: Int, count: Int) -> Int {
  if not 0 < count <= @stages.size { return input }
  target_of(@stages[count - 1], @target_after(input, count - 1), @octave_bottom(count - 1)).total()
}

spec fn target_of(stage: Stage, input: Int, over: Int) -> Voltage {
  shift = if stage.kind is :amplifier(some(offset)) { offset.shift } else { 0 }
  Voltage {
    signal: polarity(stage) * input * stage.gain.top,
    shift: shift * over * stage.gain.bottom,
  }
}

proof fn unslipped_output_is_target(stage: Stage, first: Int, last: Int, over: Int) {
  claim exact_output(stage, sloped(first, last, over), Slips {}) == sloped(
    target_of(stage, first, over).total(),
    target_of(stage, last, over).total(),
    over * stage.gain.bottom,
  )
}

proof fn unslipped_band_is_target(chain: Chain, count: Int) {
  require 0 <= count <= chain.stages.size
  claim chain.band_after(chain.no_slips(), count) == sloped(
    chain.target_after(chain.input.low, count),
    chain.target_after(chain.input.high, count),
    chain.octave_bottom(count),
  )
  decreases count

  if count > 0 {
    spec index = count - 1
    unslipped_band_is_target(chain, index)
    unslipped_output_is_target(
      chain.stages[index],
      chain.target_after(chain.input.low, index),
      chain.target_after(chain.input.high, index),
      chain.octave_bottom(index),
    )
  }
}

proof fn no_error_is_allowed(slip: Slip, target: Int) { claim slip.allows(target, target) }

proof fn output_holds_target(
  chain: Chain,
  stage: Stage,
  slips: Slips,
  band: ExactBand,
  start: Int,
  input: Int,
  over: Int,
) {
  require chain.input.low <= start <= chain.input.high, over > 0
  require band.holds(input, chain.place_of(start * over, over))
  claim exact_output(stage, band, slips).holds(
    target_of(stage, input, over).total(),
    chain.place_of(start * (over * stage.gain.bottom), over * stage.gain.bottom),
  )

  spec scale = over * stage.gain.bottom
  spec place = chain.place_of(start * scale, scale)
  spec output = target_of(stage, input, over)
  rescaled_holds(band, input, chain.place_of(start * over, over), place, stage.gain.bottom)
  no_error_is_allowed(slips.gain, input * stage.gain.bottom * stage.gain.top)
  no_error_is_allowed(slips.offset, output.shift)
  output_holds(stage, slips, band, input * stage.gain.bottom, output, place)
}

proof fn bands_hold_target(chain: Chain, slips: [Slips], start: Int, count: Int) {
  require chain.input.low <= start <= chain.input.high, 0 <= count <= chain.stages.size
  require slips.size == chain.stages.size
  claim chain.band_after(slips, count).holds(
    chain.target_after(start, count),
    chain.place_of(start * chain.octave_bottom(count), chain.octave_bottom(count)),
  )
  decreases count

  if count > 0 {
    spec index = count - 1
    bands_hold_target(chain, slips, start, index)
    output_holds_target(
      chain,
      chain.stages[index],
      slips[index],
      chain.band_after(slips, index),
      start,
      chain.target_after(start, index),
      chain.octave_bottom(index),
    )
  }
}

proof fn target_is_between(chain: Chain, slips: [Slips], start: Int, count: Int) {
  require chain.input.low <= start <= chain.input.high, 0 <= count <= chain.stages.size
  require slips.size == chain.stages.size
  require chain.band_after(slips, count).is_between(chain.limits.low, chain.limits.high)
  claim chain.limits.low * chain.octave_bottom(count)
    < chain.target_after(start, count)
    < chain.limits.high * chain.octave_bottom(count)

  spec over = chain.octave_bottom(count)
  bands_hold_target(chain, slips, start, count)
  between_holds(
    chain.band_after(slips, count),
    chain.limits.low,
    chain.limits.high,
    chain.target_after(start, count),
    chain.place_of(start * over, over),
  )
}

// A chain of trimmed stages that's clear of its limits with some slips is clear of them with none.
pub proof fn slips_only_widen(chain: Chain, builds: [Build], calibrations: [Calibration]) {
  require not chain.has_fixed(),
    chain.is_calibrated(builds, calibrations),
    chain.is_clear(calibrations)
  claim chain.is_clear_with(chain.no_slips())

  spec slips = slips_of(passages_of(calibrations))

  prove are_direct(passages_of(calibrations))
  prove chain.is_clear_with(slips)
  prove every index, stage in chain.stages {
    if stage.kind is not :divider {
      chain.band_after(chain.no_slips(), index + 1).is_between(chain.limits.low, chain.limits.high)
    }
  } by {
    unslipped_band_is_target(chain, index + 1)

    // The slipped band holds the target at both ends of the input.
    target_is_between(chain, slips, chain.input.high, index + 1)
    target_is_between(chain, slips, chain.input.low, index + 1)
  }
}

proof fn output_encloses(
  stage: Stage,
  outer: ExactBand,
  inner: ExactBand,
  coarse: Slips,
  fine: Slips,
) {
  require outer.encloses(inner), fine.are_within(coarse)
  claim exact_output(stage, outer, coarse).encloses(exact_output(stage, inner, fine))

  product_encloses(outer, inner, stage.gain, coarse.gain, fine.gain)
  if stage.kind is :amplifier(some(offset)) {
    spec level = straight(offset.shift, offset.shift)
    product_encloses(level, level, unity, coarse.offset, fine.offset)
    sum_encloses(
      outer.times(stage.gain, coarse.gain).negated(),
      inner.times(stage.gain, fine.gain).negated(),
      level.times(unity, coarse.offset),
      level.times(unity, fine.offset),
    )
  }
}

spec fn are_finer(fine: [Slips], coarse: [Slips]) -> Bool {
  fine.size == coarse.size and every index, slips in fine { slips.are_within(coarse[index]) }
}

proof fn bands_enclose(chain: Chain, coarse: [Slips], fine: [Slips], count: Int) {
  require are_finer(fine, coarse), 0 <= count <= chain.stages.size == fine.size
  claim chain.band_after(coarse, count).encloses(chain.band_after(fine, count))
  decreases count

  if count > 0 {
    spec index = count - 1
    bands_enclose(chain, coarse, fine, index)
    output_encloses(
      chain.stages[index],
      chain.band_after(coarse, index),
      chain.band_after(fine, index),
      coarse[index],
      fine[index],
    )
  }
}

// With these slips, a chain of trimmed stages has this pitch error.
pub spec fn Chain.errs_by(self, slips: [Slips], cents: Fraction) -> Bool {
  slips.size == @stages.size and @has_error(@band_after(slips, @stages.size), cents)
}

proof fn finer_slips_err_less(
  chain: Chain,
  coarse: [Slips],
  fine: [Slips],
  more: Fraction,
  less: Fraction,
) {
  require are_finer(fine, coarse), chain.errs_by(coarse, more), chain.errs_by(fine, less)
  claim less.is_at_most(more)

  spec last = chain.stages.size
  spec outer = chain.band_after(coarse, last)
  spec inner = chain.band_after(fine, last)
  spec target = chain.band_after(chain.no_slips(), last)
  spec over = chain.octave_bottom(last) * chain.octave_bottom(last)

  // The coarse band is around the fine one, which is around the target.
  bands_enclose(chain, coarse, fine, last)
  bands_enclose(chain, fine, chain.no_slips(), last)
  unslipped_band_is_target(chain, last)
  sum_encloses(outer, inner, target.negated(), target.negated())

  // So the fine band's error is around zero.
  sum_encloses(inner, target, target.negated(), target.negated())
  outer_reaches_further(chain.error_band(outer), chain.error_band(inner), over)
  mul_monotonic(
    chain.error_band(inner).reach_top() * chain.error_band(outer).reach_bottom(),
    chain.error_band(outer).reach_top() * chain.error_band(inner).reach_bottom(),
    chain.octave_bottom(last) * 1200 * chain.octave_top(last),
  )
}

// The stage has no fixed ones to make up for, and calibrates under the input of the next.
pub proof fn stage_is_trimmed_alone(
  chain: Chain,
  builds: [Build],
  calibrations: [Calibration],
  index: Int,
) {
  require not chain.has_fixed(), chain.is_calibrated(builds, calibrations), 0 <= index < builds.size
  claim chain.stages[index].calibrate(
    builds[index],
    chain.surroundings(index, calibrations.get(index + 1)?.input),
    chain.precision,
  ) is some(trims) and calibrations[index].passage == :direct(trims.slips())

  prove chain.calibrates_to(index, builds, calibrations[index], calibrations.get(index + 1))
  prove chain.is_alone(index)
}

// No stage of the design has a finer slip than these.
pub spec fn are_floors(slips: [Slips], calibrations: [Calibration]) -> Bool {
  slips.size == calibrations.size and every index, floor in slips {
    calibrations[index].passage is :direct(own) and floor.are_within(own)
  }
}

pub proof fn floors_err_less(
  chain: Chain,
  floors: [Slips],
  calibrations: [Calibration],
  least: Fraction,
) {
  require are_floors(floors, calibrations), chain.errs_by(floors, least)
  require chain.worst_cents(calibrations) returns _
  claim least.is_at_most(chain.worst_cents(calibrations))

  finer_slips_err_less(
    chain,
    slips_of(passages_of(calibrations)),
    floors,
    chain.worst_cents(calibrations),
    least,
  )
}
