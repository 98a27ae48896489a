// Why what's worked out for a group holds of the real one.
part of group

pub spec fn Drive.holds(self, real: RealDrive, scale: Int) -> Bool {
  scale > 0
    and @gain.holds(frac(real.gain, scale))
    and @shift.holds(frac(real.shift, scale))
    and @ohms.holds_scaled(real.ohms, scale)
}

// A real group, where `own` is what its trimmed stage has to do.
pub spec data RealGroup {
  scale: Int,
  goal: RealTransfer,
  drive: RealDrive,
  own: RealTransfer,
  rest: RealTransfer,
}

pub spec fn group_of(real: RealStage, goal: RealTransfer, scale: Int) -> RealGroup {
  RealGroup { scale, goal, drive: real.drive, own: real.own, rest: real.rest }
}

spec fn RealGroup.value(self, units: Int) -> Exact { frac(units, @scale) }

spec fn RealGroup.share(self) -> Exact { frac(@own.shift * @rest.gain, @scale * @scale) }

pub spec fn RealGroup.has_gain(self) -> Bool {
  @drive.gain * @own.gain * @rest.gain == @goal.gain * @scale * @scale
}

// The offsets add up to the goal, when a slip has multiplied the gain by `moved`.
pub spec fn RealGroup.is_made_up(self, moved: Exact) -> Bool {
  ((@goal.shift - @rest.shift) * @scale - @own.shift * @rest.gain) * moved.bottom
    == moved.top * @goal.gain * @drive.shift
}

pub spec fn Group.holds(self, real: RealGroup) -> Bool {
  @goal.holds(real.goal, real.scale)
    and @lead.holds(real.drive, real.scale)
    and @rest.holds(real.rest, real.scale)
}

// Whether the slip could multiply a gain or an offset by `moved`.
pub spec fn admits(slip: Slip, moved: Exact) -> Bool {
  moved.bottom > 0
    and moved.top * (slip.path - slip.off_by)
      <= slip.path * moved.bottom
      <= moved.top * (slip.path + slip.off_by)
}

spec fn encloses(ratio: Ratio, span: Span) -> Bool {
  ratio.times.low * span.over.value() <= span.low.value() * ratio.over
    and ratio.times.high * span.over.value() >= span.high.value() * ratio.over
}

proof fn rounded_holds(span: Span, ratio: Ratio, top: Int, bottom: Int) {
  require top > 0 or bottom > 0, span.holds(frac(top, bottom))
  require encloses(ratio, span)
  claim ratio.holds(top, bottom)

  spec over = span.over.value()
  prove bottom > 0
  mul_monotonic(span.low.value() * bottom, top * over, ratio.over)
  mul_monotonic(top * over, span.high.value() * bottom, ratio.over)
}

pub proof fn gain_ratio_holds(group: Group, stage: Stage, ratio: Ratio, real: RealGroup) {
  require group.gain_ratio(stage) == ratio, group.holds(real), real.has_gain()
  claim ratio.holds(real.scale, polarity(stage) * real.own.gain)

  spec span = group.lead.gain
    .times(group.rest.gain)
    .times(group.goal.gain.inverse())
    .times(exact(stage.polarity()))
  spec others = real.value(real.drive.gain).times(real.value(real.rest.gain))
  spec worked = others.times(real.value(real.goal.gain).inverse()).times(frac(polarity(stage), 1))
  prove span.holds(worked)
  equal_holds(span, worked, frac(real.scale, polarity(stage) * real.own.gain))
  rounded_holds(span, ratio, real.scale, polarity(stage) * real.own.gain)
}

proof fn share_holds(group: Group, slip: Slip, real: RealGroup, moved: Exact) {
  require group.share(slip) returns _,
    group.holds(real),
    admits(slip, moved),
    real.is_made_up(moved)
  claim group.share(slip).holds(real.share())

  spec passed = real.value(real.drive.shift).times(real.value(real.goal.gain).times(moved))
  spec worked = real.value(real.goal.shift).minus(real.value(real.rest.shift)).minus(passed)
  equal_holds(group.share(slip), worked, real.share())
}

pub proof fn offset_ratio_holds(
  group: Group,
  offset: Offset,
  slip: Slip,
  ratio: Ratio,
  real: RealGroup,
  moved: Exact,
  reference: Int,
) {
  require group.offset_ratio(offset, slip) == ratio,
    group.holds(real),
    admits(slip, moved),
    real.is_made_up(moved)
  require offset.reference.range().holds_scaled(reference, real.scale)
  claim ratio.holds(reference, offset.shift.sign() * real.own.shift)

  spec own = offset.shift.sign() * real.own.shift
  spec size = group.share(slip).times(group.rest.gain.inverse()).times(exact(offset.shift.sign()))
  spec worked =
    real.share().times(real.value(real.rest.gain).inverse()).times(frac(offset.shift.sign(), 1))
  share_holds(group, slip, real, moved)
  equal_holds(size, worked, real.value(own))
  prove own > 0

  spec span = span_of(offset.reference.range()).times(size.inverse())
  prove span_of(offset.reference.range()).holds(real.value(reference))
  equal_holds(span, real.value(reference).times(real.value(own).inverse()), frac(reference, own))
  rounded_holds(span, ratio, reference, own)
}

// The anchor is in both an amplifier's gain and its offset, and cancels.
proof fn shift_is_taken_back(stage: Stage, real: RealStage, socket: Socket, next: RealDrive) {
  require socket.scale > 0, real.anchor.ohms > 0, real.drive.gain != 0
  require real.does_its_own(stage, socket), real.drives(stage, next, socket.scale)
  claim frac(real.drive.shift, socket.scale)
    .minus(
      real_shift(stage, real, real.drive.ohms + real.gain.ohms(), socket.scale)
        .times(frac(real.drive.gain, socket.scale).inverse())
    )
    .equals(frac(next.shift, socket.scale))

  spec step = next.shift - real.drive.shift
  spec feed = real.drive.ohms + real.gain.ohms()
  if stage.kind is :amplifier(some(offset)) {
    spec current = offset.shift.sign() * real.reference
    prove real.drive.gain * step * real.offset.ohms() + current * feed * socket.scale == 0
  } else {
    prove next.gain != 0
    prove step == 0
  }
}

pub proof fn drive_goes_through(
  drive: Drive,
  stage: Stage,
  build: Build,
  after: Drive,
  real: RealStage,
  socket: Socket,
  next: RealDrive,
) {
  require drive.through(stage, ohms_of(build)) returns _,
    drive.through(stage, ohms_of(build)) == after
  require drive.holds(real.drive, socket.scale),
    is_plain(stage, build),
    real.is_soldered(stage, build, socket)
  require real.does_its_own(stage, socket), real.drives(stage, next, socket.scale)
  claim after.holds(next, socket.scale)

  spec scale = socket.scale
  spec feeds = in_series(drive.ohms, build.gain.fixed.range())
  spec feed = real.drive.ohms + real.gain.ohms()
  spec gain = frac(real.drive.gain, scale)
  network_is_in_range(real.gain.fixed, build.gain.fixed, scale)
  gain_holds(stage, build.anchor.range(), feeds, real.anchor.ohms, feed, scale)
  shift_holds(stage, build, feeds, real, feed, scale)
  equal_holds(
    after.gain,
    gain.times(real_gain(stage, real.anchor.ohms, feed)),
    frac(next.gain, scale),
  )

  prove drive.gain.inverse().holds(gain.inverse())
  shift_is_taken_back(stage, real, socket, next)
  spec shift =
    frac(real.drive.shift, scale).minus(real_shift(stage, real, feed, scale).times(gain.inverse()))
  equal_holds(after.shift, shift, frac(next.shift, scale))
  if stage.kind is :divider {
    parallel_is_in_range(feeds, build.anchor.range(), feed, real.anchor.ohms, next.ohms, scale)
  }
}

// `volts` is the output of the stage that has `rest` after it.
pub spec fn Outflow.holds(self, volts: Int, rest: RealTransfer, place: Place) -> Bool {
  square = place.scale * place.scale
  match self {
    :whole(band) => band.has(frac(rest.gain * volts + rest.shift * place.scale, square), place)
    :so_far(band) => band.has(frac(rest.gain * volts, square), place)
  }
}

// What a group's slips multiply its gain and its trimmed stage's offset by.
pub spec data Moves { gain: Exact, offset: Exact }

// Whether the trimmed stage could make `output` of the group's `input`, with these slips.
pub spec fn RealGroup.allows(
  self,
  stage: Stage,
  slips: Slips,
  moves: Moves,
  input: Int,
  output: Voltage,
) -> Bool {
  admits(slips.gain, moves.gain)
    and @rest.gain * output.signal * moves.gain.bottom
      == moves.gain.top * @goal.gain * (input + @drive.shift)
    and if stage.kind is :amplifier(some(_)) {
      admits(slips.offset, moves.offset)
        and @is_made_up(moves.gain)
        and output.shift * moves.offset.bottom == @own.shift * moves.offset.top
    } else {
      output.shift == 0
    }
}

pub proof fn outflow_holds(
  group: Group,
  stage: Stage,
  band: Band,
  slips: Slips,
  outflow: Outflow,
  real: RealGroup,
  moves: Moves,
  input: Int,
  output: Voltage,
  place: Place,
) {
  require group.outflow(stage, band, slips) returns _, group.outflow(stage, band, slips) == outflow
  require group.holds(real), real.allows(stage, slips, moves, input, output)
  require place.scale == real.scale, band.has(frac(input, place.scale), place)
  claim outflow.holds(output.total(), real.rest, place)

  spec square = real.scale * real.scale
  spec gain = real.value(real.goal.gain).times(moves.gain)
  prove square > 0 and group.gain(slips.gain).holds(gain)
  match outflow {
    :so_far(signal) => {
      spec worked = real.value(input).plus(real.value(real.drive.shift)).times(gain)
      has_equal(signal, worked, frac(real.rest.gain * output.total(), square), place)
    }
    :whole(whole) => {
      spec share = real.own.shift * real.rest.gain
      spec signal =
        real.rest.gain * output.signal + (real.rest.shift - real.goal.shift) * real.scale + share
      spec slipped = real.rest.gain * output.shift - share
      spec error = factor(slips.offset).minus(exact(1)).times(group.share(slips.gain))
      prove signal * moves.gain.bottom == moves.gain.top * real.goal.gain * input
      has_equal(
        band.scaled(group.gain(slips.gain)),
        real.value(input).times(gain),
        frac(signal, square),
        place,
      )
      share_holds(group, slips.gain, real, moves.gain)
      prove slipped * moves.offset.bottom == share * (moves.offset.top - moves.offset.bottom)
      prove factor(slips.offset).holds(moves.offset) and exact(1).holds(frac(1, 1))
      prove factor(slips.offset).minus(exact(1)).holds(moves.offset.minus(frac(1, 1)))
      prove error.holds(moves.offset.minus(frac(1, 1)).times(real.share()))
      mul_monotonic(
        slipped * moves.offset.bottom,
        share * (moves.offset.top - moves.offset.bottom),
        square,
      )
      equal_holds(error, moves.offset.minus(frac(1, 1)).times(real.share()), frac(slipped, square))
      spec worked =
        frac(signal, square).plus(real.value(real.goal.shift).plus(frac(slipped, square)))
      has_equal(
        whole,
        worked,
        frac(real.rest.gain * output.total() + real.rest.shift * real.scale, square),
        place,
      )
    }
  }
}

// `earlier` is what came after the stage before, so it's `own` and then `later`.
pub proof fn outflow_goes_past(
  outflow: Outflow,
  spread_own: Transfer,
  spread_rest: Transfer,
  after: Outflow,
  earlier: RealTransfer,
  own: RealTransfer,
  later: RealTransfer,
  input: Int,
  output: Int,
  place: Place,
) {
  require outflow.past(spread_own, spread_rest) returns _,
    outflow.past(spread_own, spread_rest) == after
  require place.scale > 0, spread_own.holds(own, place.scale), spread_rest.holds(later, place.scale)
  require outflow.holds(input, earlier, place), earlier.is_made_of(own, later, place.scale)
  require (output - own.shift) * place.scale == own.gain * input
  claim after.holds(output, later, place)

  spec scale = place.scale
  prove later.gain * (output - own.shift) * scale == earlier.gain * input * scale
  if after is :so_far(band) {
    spec worked = frac(earlier.gain * input, scale * scale)
      .plus(frac(own.shift, scale).times(frac(later.gain, scale)))
    has_equal(band, worked, frac(later.gain * output, scale * scale), place)
  }
}

pub proof fn output_is_before(
  outflow: Outflow,
  rest: Transfer,
  band: Band,
  real: RealTransfer,
  volts: Int,
  place: Place,
) {
  require outflow.before(rest) returns _, outflow.before(rest) == band
  require place.scale > 0, rest.holds(real, place.scale), outflow.holds(volts, real, place)
  claim band.has(frac(volts, place.scale), place)

  spec scale = place.scale
  spec back = frac(real.gain, scale).inverse()
  if outflow is :whole(_) {
    spec whole = frac(real.gain * volts + real.shift * scale, scale * scale)
    has_equal(
      band,
      whole.plus(frac(real.shift, scale).negated()).times(back),
      frac(volts, scale),
      place,
    )
  } else {
    has_equal(band, frac(real.gain * volts, scale * scale).times(back), frac(volts, scale), place)
  }
}
