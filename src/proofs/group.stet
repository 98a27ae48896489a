// Why what's worked out for a group holds of the real one.
part of group

pub spec fn Drive.holds(self, real: RealDrive, scale: Int, mix: Four) -> Bool {
  scale > 0
    and @gain.holds(frac(real.gain, scale))
    and @shift.holds(frac(real.shift, scale), mix)
    and @ohms.holds_scaled(real.ohms, scale)
}

// A real group, where `own` is what its trimmed stage has to do.
pub spec data RealGroup {
  scale: Int,
  references: RealReferences,
  goal: RealTransfer,
  drive: RealDrive,
  own: RealTransfer,
  rest: RealTransfer,
}

pub spec fn group_of(real: RealStage, goal: RealTransfer, socket: Socket) -> RealGroup {
  RealGroup {
    scale: socket.scale,
    references: socket.references,
    goal,
    drive: real.drive,
    own: real.own,
    rest: real.rest,
  }
}

pub spec fn RealGroup.mix(self) -> Four { mix_of(@references, @scale) }

spec fn RealGroup.value(self, units: Int) -> Exact { frac(units, @scale) }

spec fn RealGroup.share(self) -> Exact { frac(@own.shift * @rest.gain, @scale * @scale) }

// What's added to the output, when a slip has multiplied the trimmed stage's offset by `moved`.
pub spec fn RealGroup.error(self, moved: Exact) -> Exact { moved.minus(frac(1, 1)).times(@share()) }

pub spec fn RealGroup.has_gain(self) -> Bool {
  @drive.gain * @own.gain * @rest.gain == @goal.gain * @scale * @scale
}

// The offsets add up to the goal, when a slip has multiplied the gain by `moved`.
pub spec fn RealGroup.is_made_up(self, moved: Exact) -> Bool {
  ((@goal.shift - @rest.shift) * @scale - @own.shift * @rest.gain) * moved.bottom
    == moved.top * @goal.gain * @drive.shift
}

pub spec fn Group.holds(self, real: RealGroup) -> Bool {
  @goal.holds(real.goal, real.scale, real.mix())
    and @lead.holds(real.drive, real.scale, real.mix())
    and @rest.holds(real.rest, real.scale, real.mix())
}

// Whether the slip could multiply a gain or an offset by `moved`.
pub spec fn admits(slip: Slip, moved: Exact) -> Bool {
  moved.bottom > 0
    and moved.top * (slip.path - slip.off_by)
      <= slip.path * moved.bottom
      <= moved.top * (slip.path + slip.off_by)
}

spec fn encloses(ratio: Ratio, span: Span) -> Bool {
  ratio.times.low * span.over.value() <= span.low.value() * ratio.over
    and ratio.times.high * span.over.value() >= span.high.value() * ratio.over
}

proof fn rounded_holds(span: Span, ratio: Ratio, top: Int, bottom: Int) {
  require top > 0 or bottom > 0, span.holds(frac(top, bottom))
  require encloses(ratio, span)
  claim ratio.holds(top, bottom)
}

proof fn gains_cancel(drive: Int, own: Int, rest: Int, goal: Int, sign: Int, scale: Int) {
  require drive * own * rest == goal * scale * scale, scale > 0, goal != 0, sign.abs() == 1
  claim frac(drive, scale)
    .times(frac(rest, scale))
    .times(frac(goal, scale).inverse())
    .times(frac(sign, 1))
    .equals(frac(scale, sign * own))
}

pub proof fn gain_ratio_holds(group: Group, stage: Stage, ratio: Ratio, real: RealGroup) {
  require group.gain_ratio(stage) == ratio, group.holds(real), real.has_gain()
  claim ratio.holds(real.scale, polarity(stage) * real.own.gain)

  spec span = group.lead.gain
    .times(group.rest.gain)
    .times(group.goal.gain.inverse())
    .times(exact(stage.polarity()))
  spec others = real.value(real.drive.gain).times(real.value(real.rest.gain))
  spec worked = others.times(real.value(real.goal.gain).inverse()).times(frac(polarity(stage), 1))
  gains_cancel(
    real.drive.gain,
    real.own.gain,
    real.rest.gain,
    real.goal.gain,
    polarity(stage),
    real.scale,
  )
  equal_holds(span, worked, frac(real.scale, polarity(stage) * real.own.gain))
  rounded_holds(span, ratio, real.scale, polarity(stage) * real.own.gain)
}

proof fn share_holds(group: Group, slip: Slip, real: RealGroup, moved: Exact) {
  require group.share(slip) returns _,
    group.holds(real),
    admits(slip, moved),
    real.is_made_up(moved)
  claim group.share(slip).holds(real.share(), real.mix())

  spec passed = real.value(real.drive.shift).times(real.value(real.goal.gain).times(moved))
  spec worked = real.value(real.goal.shift).minus(real.value(real.rest.shift)).minus(passed)
  equal_shift_holds(group.share(slip), worked, real.share(), real.mix())
}

spec fn RealGroup.back(self, offset: Offset) -> Exact {
  @value(@rest.gain).inverse().times(frac(offset.shift.sign(), 1))
}

proof fn back_holds(group: Group, offset: Offset, real: RealGroup) {
  require group.back(offset) returns _, group.holds(real)
  claim group.back(offset).holds(real.back(offset))
  claim real.share()
    .times(real.back(offset))
    .equals(real.value(offset.shift.sign() * real.own.shift))
}

pub proof fn offset_ratio_holds(
  group: Group,
  offset: Offset,
  slip: Slip,
  ratio: Ratio,
  real: RealGroup,
  moved: Exact,
  reference: Int,
) {
  require group.offset_ratio(offset, slip) == ratio,
    group.holds(real),
    admits(slip, moved),
    real.is_made_up(moved)
  require real.references.feed(offset, reference, real.scale)
  claim ratio.holds(reference, offset.shift.sign() * real.own.shift)

  spec own = offset.shift.sign() * real.own.shift
  spec size = group.share(slip).times(group.back(offset))
  share_holds(group, slip, real, moved)
  equal_shift_holds(size, real.share().times(real.back(offset)), real.value(own), real.mix())

  spec volts = group.reference(offset)
  spec ratios = volts.over(size)
  spec span = ratios.coarse_hull(finest_over)
  quotient_is_in_hull(volts, size, ratios, span, real.value(reference), real.value(own), real.mix())
  equal_holds(span, real.value(reference).times(real.value(own).inverse()), frac(reference, own))
  rounded_holds(span, ratio, reference, own)
}

// The anchor is in both an amplifier's gain and its offset, and cancels.
proof fn shift_is_taken_back(stage: Stage, real: RealStage, socket: Socket, next: RealDrive) {
  require socket.scale > 0, real.anchor.ohms > 0, real.drive.gain != 0
  require real.does_its_own(stage, socket), real.drives(stage, next, socket.scale)
  claim frac(real.drive.shift, socket.scale)
    .minus(
      real_shift(stage, real, real.drive.ohms + real.gain.ohms(), socket.scale)
        .times(frac(real.drive.gain, socket.scale).inverse())
    )
    .equals(frac(next.shift, socket.scale))

  spec step = next.shift - real.drive.shift
  spec feed = real.drive.ohms + real.gain.ohms()
  if stage.kind is :amplifier(some(offset)) {
    spec current = offset.shift.sign() * real.reference
    prove real.drive.gain * step * real.offset.ohms() + current * feed * socket.scale == 0
  } else {
    prove step == 0
  }
}

pub proof fn drive_goes_through(
  drive: Drive,
  stage: Stage,
  build: Build,
  after: Drive,
  real: RealStage,
  socket: Socket,
  next: RealDrive,
) {
  require drive.through(stage, ohms_of(build)) returns _,
    drive.through(stage, ohms_of(build)) == after
  require drive.holds(real.drive, socket.scale, mix_at(socket)),
    is_plain(stage, build),
    real.is_soldered(stage, build, socket)
  require real.does_its_own(stage, socket), real.drives(stage, next, socket.scale)
  claim after.holds(next, socket.scale, mix_at(socket))

  spec scale = socket.scale
  spec feeds = in_series(drive.ohms, build.gain.network.range())
  spec feed = real.drive.ohms + real.gain.ohms()
  spec gain = frac(real.drive.gain, scale)
  network_is_in_range(real.gain.network, build.gain.network, scale)
  gain_holds(stage, build.anchor.range(), feeds, real.anchor.ohms, feed, scale)
  shift_holds(stage, build, feeds, real, feed, socket)
  equal_holds(
    after.gain,
    gain.times(real_gain(stage, real.anchor.ohms, feed)),
    frac(next.gain, scale),
  )

  prove drive.gain.inverse().holds(gain.inverse())
  shift_is_taken_back(stage, real, socket, next)
  spec shift =
    frac(real.drive.shift, scale).minus(real_shift(stage, real, feed, scale).times(gain.inverse()))
  equal_shift_holds(after.shift, shift, frac(next.shift, scale), mix_at(socket))
  if stage.kind is :divider {
    parallel_is_in_range(feeds, build.anchor.range(), feed, real.anchor.ohms, next.ohms, scale)
  }
}

// `volts` is the output of the stage that has `rest` after it.
pub spec fn Outflow.holds(self, volts: Int, rest: RealTransfer, place: Place, mix: Four) -> Bool {
  square = place.scale * place.scale
  match self {
    :whole(signal) =>
      signal.has(frac(rest.gain * volts + rest.shift * place.scale, square), place, mix)
    :so_far(signal) => signal.has(frac(rest.gain * volts, square), place, mix)
  }
}

// What a group's slips multiply its gain and its trimmed stage's offset by.
pub spec data Moves { gain: Exact, offset: Exact }

// Whether the trimmed stage could make `output` of the group's `input`, with these slips.
pub spec fn RealGroup.allows(
  self,
  stage: Stage,
  slips: Slips,
  moves: Moves,
  input: Int,
  output: Voltage,
) -> Bool {
  admits(slips.gain, moves.gain)
    and @rest.gain * output.signal * moves.gain.bottom
      == moves.gain.top * @goal.gain * (input + @drive.shift)
    and if stage.kind is :amplifier(some(_)) {
      admits(slips.offset, moves.offset)
        and @is_made_up(moves.gain)
        and output.shift * moves.offset.bottom == @own.shift * moves.offset.top
    } else {
      output.shift == 0
    }
}

pub proof fn outflow_holds(
  group: Group,
  stage: Stage,
  fed: Signal,
  slips: Slips,
  error: Shift,
  outflow: Outflow,
  real: RealGroup,
  moves: Moves,
  input: Int,
  output: Voltage,
  place: Place,
) {
  require group.outflow(stage, fed, slips.gain, error) returns _,
    group.outflow(stage, fed, slips.gain, error) == outflow
  require group.holds(real), real.allows(stage, slips, moves, input, output)
  require place.scale == real.scale, fed.has(frac(input, place.scale), place, real.mix())
  require stage.offset() is none or error.holds(real.error(moves.offset), real.mix())
  claim outflow.holds(output.total(), real.rest, place, real.mix())

  spec mix = real.mix()
  spec square = real.scale * real.scale
  spec gain = real.value(real.goal.gain).times(moves.gain)
  prove square > 0 and group.gain(slips.gain).holds(gain)
  match outflow {
    :so_far(signal) => {
      spec worked = real.value(input).plus(real.value(real.drive.shift)).times(gain)
      signal_has_equal(signal, worked, frac(real.rest.gain * output.total(), square), place, mix)
    }
    :whole(whole) => {
      spec share = real.own.shift * real.rest.gain
      spec signal =
        real.rest.gain * output.signal + (real.rest.shift - real.goal.shift) * real.scale + share
      spec slipped = real.rest.gain * output.shift - share
      prove signal * moves.gain.bottom == moves.gain.top * real.goal.gain * input
      signal_has_equal(
        fed.scaled(group.gain(slips.gain)),
        real.value(input).times(gain),
        frac(signal, square),
        place,
        mix,
      )
      mul_monotonic(
        slipped * moves.offset.bottom,
        share * (moves.offset.top - moves.offset.bottom),
        square,
      )
      equal_shift_holds(error, real.error(moves.offset), frac(slipped, square), mix)
      spec worked =
        frac(signal, square).plus(real.value(real.goal.shift).plus(frac(slipped, square)))
      signal_has_equal(
        whole,
        worked,
        frac(real.rest.gain * output.total() + real.rest.shift * real.scale, square),
        place,
        mix,
      )
    }
  }
}

// `earlier` is what came after the stage before, so it's `own` and then `later`.
pub proof fn outflow_goes_past(
  outflow: Outflow,
  spread_own: Transfer,
  spread_rest: Transfer,
  after: Outflow,
  earlier: RealTransfer,
  own: RealTransfer,
  later: RealTransfer,
  input: Int,
  output: Int,
  place: Place,
  mix: Four,
) {
  require outflow.past(spread_own, spread_rest) returns _,
    outflow.past(spread_own, spread_rest) == after
  require place.scale > 0,
    spread_own.holds(own, place.scale, mix),
    spread_rest.holds(later, place.scale, mix)
  require outflow.holds(input, earlier, place, mix), earlier.is_made_of(own, later, place.scale)
  require (output - own.shift) * place.scale == own.gain * input
  claim after.holds(output, later, place, mix)

  spec scale = place.scale
  prove later.gain * (output - own.shift) * scale == earlier.gain * input * scale
  if after is :so_far(signal) {
    spec worked = frac(earlier.gain * input, scale * scale)
      .plus(frac(own.shift, scale).times(frac(later.gain, scale)))
    signal_has_equal(signal, worked, frac(later.gain * output, scale * scale), place, mix)
  }
}

pub proof fn output_is_before(
  outflow: Outflow,
  rest: Transfer,
  signal: Signal,
  real: RealTransfer,
  volts: Int,
  place: Place,
  mix: Four,
) {
  require outflow.before(rest) returns _, outflow.before(rest) == signal
  require place.scale > 0,
    rest.holds(real, place.scale, mix),
    outflow.holds(volts, real, place, mix)
  claim signal.has(frac(volts, place.scale), place, mix)

  spec scale = place.scale
  spec back = frac(real.gain, scale).inverse()
  if outflow is :whole(_) {
    spec whole = frac(real.gain * volts + real.shift * scale, scale * scale)
    signal_has_equal(
      signal,
      whole.plus(frac(real.shift, scale).negated()).times(back),
      frac(volts, scale),
      place,
      mix,
    )
  } else {
    signal_has_equal(
      signal,
      frac(real.gain * volts, scale * scale).times(back),
      frac(volts, scale),
      place,
      mix,
    )
  }
}
