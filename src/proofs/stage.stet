// Why a stage that calibrates at the ends of its ranges does so on every real board.
part of stage

pub proof fn part_is_in_range(value: Int, rated: Rated, scale: Int) {
  require scale > 0, is_in_tolerance(value, rated, scale)
  claim rated.range().holds_scaled(value, scale)
}

pub proof fn network_is_in_range(real: RealNetwork, network: Network, scale: Int) {
  require scale > 0, real.is_soldered(network, scale)
  claim network.range().low > 0 and network.range().holds_scaled(real.ohms, scale)

  match network {
    :single(a) => part_is_in_range(real.a, a, scale)
    :series(a, b) => {
      part_is_in_range(real.a, a, scale)
      part_is_in_range(real.b, b, scale)
    }
    :parallel(a, b) => {
      parallel_is_in_range(a.range(), b.range(), real.a, real.b, real.ohms, scale)
    }
  }
}

// A real arm's circuit. It's on target when the source and the arm add up to `feed` / `over`.
spec data RealNeed { feed: Int, over: Int, source: Int, leg: Int }

spec fn RealNeed.is_within(self, need: Need, scale: Int) -> Bool {
  @over > 0
    and need.feed.low * scale * @over <= @feed <= need.feed.high * scale * @over
    and need.source.holds_scaled(@source, scale)
    and need.leg.holds_scaled(@leg, scale)
}

spec fn RealNeed.surplus(self, real: RealArm, wiper: Int) -> Int {
  @feed - (@source + real.network.ohms + wiper) * @over
}

spec fn RealNeed.path(self, real: RealArm, wiper: Int) -> Int {
  @source + real.network.ohms + wiper + @leg
}

spec fn gain_circuit(stage: Stage, real: RealStage, scale: Int) -> RealNeed {
  size = polarity(stage) * real.own.gain
  RealNeed {
    feed: real.across_output(stage) * scale - real.leg * size,
    over: size,
    source: real.drive.ohms,
    leg: real.leg,
  }
}

spec fn offset_circuit(offset: Offset, real: RealStage) -> RealNeed {
  RealNeed {
    feed: real.anchor.ohms * real.reference,
    over: offset.shift.sign() * real.own.shift,
    source: 0,
    leg: 0,
  }
}

// What a trimmed stage has to do is just its own target.
pub spec fn is_on_its_own(real: RealStage, stage: Stage, scale: Int) -> Bool {
  real.drive.shift == 0 and real.own.is_target_then(stage, RealTransfer { gain: scale, shift: 0 })
}

pub spec fn Aims.are_for(self, stage: Stage) -> Bool {
  @gain == @group.gain_ratio(stage)
    and if stage.offset() is some(offset) { @offset == @group.offset_ratio(offset, no_slip) }
}

// They hold a real trimmed stage's drive and load, and what it has to do to reach `goal`.
pub spec fn Surroundings.suit(
  self,
  stage: Stage,
  real: RealStage,
  goal: RealTransfer,
  socket: Socket,
) -> Bool {
  @holds(Socket { ..socket, source: real.drive.ohms })
    and real.makes_up(stage, goal, socket.scale)
    and if @aims is some(aims) {
      aims.are_for(stage) and aims.group.holds(group_of(real, goal, socket))
    } else {
      is_on_its_own(real, stage, socket.scale)
    }
}

pub proof fn leg_is_in_range(
  stage: Stage,
  anchor: Range,
  around: Surroundings,
  real: RealStage,
  socket: Socket,
) {
  require stage.leg(anchor, around.load) returns _,
    around.holds(socket),
    real.has_leg(stage, socket)
  require anchor.low > 0, anchor.holds_scaled(real.anchor.ohms, socket.scale)
  claim stage.leg(anchor, around.load).holds_scaled(real.leg, socket.scale)

  if stage.kind is :divider and (around.load, socket.load) is (some(range), some(load)) {
    parallel_is_in_range(anchor, range, real.anchor.ohms, load, real.leg, socket.scale)
  }
}

proof fn ratio_is_in_range(
  to: Range,
  from: Range,
  ratio: Ratio,
  value: Int,
  top: Int,
  bottom: Int,
  scale: Int,
) {
  require scale > 0, from.holds_scaled(value, scale), ratio.holds(top, bottom)
  require to.low * ratio.over <= from.low * ratio.times.low
  require to.high * ratio.over >= from.high * ratio.times.high
  claim to.low * scale * bottom <= value * top <= to.high * scale * bottom

  mul_monotonic(to.low * ratio.over, from.low * ratio.times.low, scale * bottom)
  product_grows(value, from.high * scale, top * ratio.over, ratio.times.high * bottom)
}

proof fn gain_need_holds(
  stage: Stage,
  anchor: Range,
  around: Surroundings,
  need: Need,
  real: RealStage,
  goal: RealTransfer,
  socket: Socket,
) {
  require stage.gain_need(anchor, around) == need
  require around.suit(stage, real, goal, socket), real.has_leg(stage, socket)
  require anchor.low > 0, anchor.holds_scaled(real.anchor.ohms, socket.scale)
  claim gain_circuit(stage, real, socket.scale).is_within(need, socket.scale)

  spec scale = socket.scale
  spec size = polarity(stage) * real.own.gain
  leg_is_in_range(stage, anchor, around, real, Socket { ..socket, source: real.drive.ohms })
  if stage.gain_ratio(around) is some(ratio) {
    if around.aims is some(aims) {
      gain_ratio_holds(aims.group, stage, ratio, group_of(real, goal, socket))
    }

    prove ratio.holds(scale, size)
    if stage.kind is not :divider {
      ratio_is_in_range(need.feed, anchor, ratio, real.anchor.ohms, scale, size, scale)
    } else if ratio.less_one() is some(rest) {
      ratio_is_in_range(need.feed, need.leg, rest, real.leg, scale - size, size, scale)
    }
  }
}

// `moved` is what the gain's slip has multiplied it by.
proof fn offset_need_holds(
  stage: Stage,
  offset: Offset,
  gain_slip: Slip,
  anchor: Range,
  around: Surroundings,
  need: Need,
  real: RealStage,
  goal: RealTransfer,
  moved: Exact,
  socket: Socket,
) {
  require stage.offset() == offset, offset.need_after(gain_slip, anchor, around) == need
  require around.suit(stage, real, goal, socket),
    anchor.holds_scaled(real.anchor.ohms, socket.scale)
  require socket.references.feed(offset, real.reference, socket.scale)
  require admits(gain_slip, moved), group_of(real, goal, socket).is_made_up(moved)
  claim offset_circuit(offset, real).is_within(need, socket.scale)

  spec scale = socket.scale
  spec size = offset.shift.sign() * real.own.shift
  part_is_in_range(real.reference, offset.reference, scale)
  if around.aims is some(aims) and not aims.group.lead.shift.is_zero() {
    if aims.group.offset_ratio(offset, gain_slip) is some(ratio)
        and ratio.applied_to(anchor) is some(feed) {
      offset_ratio_holds(
        aims.group,
        offset,
        gain_slip,
        ratio,
        group_of(real, goal, socket),
        moved,
        real.reference,
      )
      ratio_is_in_range(feed, anchor, ratio, real.anchor.ohms, real.reference, size, scale)
      mul_monotonic(need.feed.low, feed.low, scale * size)
      mul_monotonic(feed.high, need.feed.high, scale * size)
    }
  } else if offset.ratio(around) is some(ratio) {
    prove ratio.applied_to(anchor) == need.feed
    if around.aims is some(aims) {
      zero_shift_holds_zero(aims.group.lead.shift, frac(real.drive.shift, scale), mix_at(socket))
      offset_ratio_holds(
        aims.group,
        offset,
        no_slip,
        ratio,
        group_of(real, goal, socket),
        frac(1, 1),
        real.reference,
      )
    } else {
      prove size == offset.shift.abs() * scale
    }

    ratio_is_in_range(need.feed, anchor, ratio, real.anchor.ohms, real.reference, size, scale)
  }
}

pub proof fn product_grows(a: Int, larger_a: Int, b: Int, larger_b: Int) {
  require 0 <= a <= larger_a, 0 <= b <= larger_b
  claim a * b <= larger_a * larger_b
}

proof fn arm_reaches(need: Need, arm: Arm, circuit: RealNeed, real: RealArm, scale: Int) {
  require scale > 0, circuit.is_within(need, scale), real.is_soldered(arm, scale)
  require arm.trimmer is some(trimmer)
    and need.is_reached(arm.network.range(), trimmer.track.range())
  claim circuit.surplus(real, 0) >= 0 and circuit.surplus(real, real.track) <= 0

  network_is_in_range(real.network, arm.network, scale)
}

proof fn slip_is_bounded(arm: Arm, precision: Precision, real: RealArm, scale: Int) {
  require scale > 0, real.is_soldered(arm, scale), real.is_near_aim(arm, precision)
  claim arm.trimmer is some(trimmer)
    and (real.wiper - real.aim).abs() <= slip(trimmer, precision) * scale

  if arm.trimmer is some(trimmer) {
    spec track = trimmer.track.range()
    part_is_in_range(real.track, trimmer.track, scale)
    mul_monotonic(track.high * precision, slip(trimmer, precision) * trimmer.travel, scale)
  }
}

proof fn trim_holds(
  need: Need,
  arm: Arm,
  precision: Precision,
  setting: Trim,
  circuit: RealNeed,
  real: RealArm,
  scale: Int,
) {
  require need.trim(arm, precision) is some(found) and identical(found, setting)
  require scale > 0, circuit.is_within(need, scale), real.is_soldered(arm, scale)
  require circuit.surplus(real, real.aim) == 0, real.is_near_aim(arm, precision)
  claim setting.input.low > 0 and setting.input.holds_scaled(real.ohms() + circuit.leg, scale)
  claim circuit.path(real, real.aim) >= setting.slip.path * scale
  claim (real.wiper - real.aim).abs() <= setting.slip.off_by * scale

  slip_is_bounded(arm, precision, real, scale)
  prove need.feed.holds_scaled(circuit.source + real.network.ohms + real.aim, scale)
}

// The stage's input resistance is in `input`, and in any range that it's wanted in.
pub spec fn has_input(real: RealStage, stage: Stage, input: Range, scale: Int) -> Bool {
  input.low > 0
    and input.holds_scaled(real.input_ohms(), scale)
    and if stage.impedance is some(wanted) { wanted.holds_scaled(real.input_ohms(), scale) }
}

pub proof fn input_is_wanted(
  stage: Stage,
  build: Build,
  around: Surroundings,
  precision: Precision,
  trims: Trims,
) {
  require stage.calibrate(build, around, precision) is some(found) and identical(found, trims)
  claim trims.gain.input.low > 0
  claim if stage.impedance is some(wanted) {
    wanted.low <= trims.gain.input.low and trims.gain.input.high <= wanted.high
  }
}

// A path's resistance on target, over what it was left at.
pub spec fn moves_of(real: RealStage) -> Moves {
  Moves {
    gain: frac(real.driven_path(real.gain.aim), real.driven_path(real.gain.wiper)),
    offset: frac(real.offset.network.ohms + real.offset.aim, real.offset.ohms()),
  }
}

spec fn bounds(limit: Slip, moved: Exact, scale: Int) -> Bool {
  moved.top >= limit.path * scale and (moved.bottom - moved.top).abs() <= limit.off_by * scale
}

// Each trimmer is aimed at its target, and has slipped no more than this.
pub spec fn has_slips(real: RealStage, stage: Stage, slips: Slips, socket: Socket) -> Bool {
  real.gain_surplus(stage, socket, real.gain.aim) == 0
    and bounds(slips.gain, moves_of(real).gain, socket.scale)
    and if stage.kind is :amplifier(some(offset)) {
      real.offset_surplus(offset, real.offset.aim) == 0
        and bounds(slips.offset, moves_of(real).offset, socket.scale)
    }
}

proof fn slip_admits(limit: Slip, moved: Exact, scale: Int) {
  require scale > 0, bounds(limit, moved, scale)
  claim admits(limit, moved)
}

// On target, the drive, the stage and the rest of the group together have the goal's gain.
proof fn aim_meets_goal(stage: Stage, real: RealStage, goal: RealTransfer, socket: Socket) {
  require socket.scale > 0, real.makes_up(stage, goal, socket.scale)
  require real.gain_surplus(stage, socket, real.gain.aim) == 0
  claim real.drive.gain * (polarity(stage) * real.across_output(stage)) * real.rest.gain
    == moves_of(real).gain.top * goal.gain * socket.scale
}

proof fn offsets_are_made_up(stage: Stage, real: RealStage, goal: RealTransfer, socket: Socket) {
  require socket.scale > 0, real.makes_up(stage, goal, socket.scale)
  require real.gain_surplus(stage, socket, real.gain.aim) == 0
  claim group_of(real, goal, socket).is_made_up(moves_of(real).gain)

  spec moved = moves_of(real).gain
  prove (real.passed * real.rest.gain * moved.bottom - moved.top * goal.gain * real.drive.shift)
      * socket.scale
    == 0
}

proof fn gain_works(
  stage: Stage,
  build: Build,
  around: Surroundings,
  precision: Precision,
  need: Need,
  setting: Trim,
  real: RealStage,
  goal: RealTransfer,
  socket: Socket,
) {
  require stage.gain_need(build.anchor.range(), around) == need
  require need.trim(build.gain, precision) is some(found) and identical(found, setting)
  require around.suit(stage, real, goal, socket), real.is_soldered(stage, build, socket)
  claim real.gain_surplus(stage, socket, 0) >= 0
    and real.gain_surplus(stage, socket, real.gain.track) <= 0
  claim if real.has_gain_set(stage, build, socket, precision) {
    has_input(real, stage, setting.input, socket.scale)
      and bounds(setting.slip, moves_of(real).gain, socket.scale)
  }

  spec scale = socket.scale
  spec circuit = gain_circuit(stage, real, scale)
  network_is_in_range(real.anchor, build.anchor, scale)
  gain_need_holds(stage, build.anchor.range(), around, need, real, goal, socket)
  arm_reaches(need, build.gain, circuit, real.gain, scale)
  if real.has_gain_set(stage, build, socket, precision) {
    trim_holds(need, build.gain, precision, setting, circuit, real.gain, scale)
    if stage.impedance is some(wanted) {
      mul_monotonic(wanted.low, setting.input.low, scale)
      mul_monotonic(setting.input.high, wanted.high, scale)
    }
  }
}

// A stage that calibrates can be set on any real board, and then has an input resistance in the
// range that's handed to the stage before.
pub proof fn stage_works(
  stage: Stage,
  build: Build,
  around: Surroundings,
  precision: Precision,
  trims: Trims,
  real: RealStage,
  goal: RealTransfer,
  socket: Socket,
) {
  require stage.calibrate(build, around, precision) is some(found) and identical(found, trims)
  require around.suit(stage, real, goal, socket), real.is_soldered(stage, build, socket)
  claim real.can_be_set(stage, build, socket, precision)
  claim if real.is_set(stage, build, socket, precision) {
    has_input(real, stage, trims.gain.input, socket.scale)
      and has_slips(real, stage, trims.slips(), socket)
  }

  spec scale = socket.scale
  spec anchor = build.anchor.range()
  spec is_gain_set = real.has_gain_set(stage, build, socket, precision)
  network_is_in_range(real.anchor, build.anchor, scale)
  if stage.gain_need(anchor, around) is some(need) {
    gain_works(stage, build, around, precision, need, trims.gain, real, goal, socket)
  }

  if (stage.kind, build.offset, trims.offset)
        is (:amplifier(some(offset)), some(arm), some(setting))
      and offset.need_after(trims.gain.slip, anchor, around) is some(need)
      and (is_gain_set or real.drive.shift == 0) {
    spec moved = if is_gain_set { moves_of(real).gain } else { frac(1, 1) }
    if is_gain_set {
      slip_admits(trims.gain.slip, moved, scale)
      offsets_are_made_up(stage, real, goal, socket)
    }

    offset_need_holds(
      stage, offset, trims.gain.slip, anchor, around, need, real, goal, moved, socket,
    )
    arm_reaches(need, arm, offset_circuit(offset, real), real.offset, scale)
    if real.is_set(stage, build, socket, precision) {
      trim_holds(need, arm, precision, setting, offset_circuit(offset, real), real.offset, scale)
    }
  }
}

// `aimed` and `left` are a path's resistance on target and as it was left.
proof fn slip_allows(limit: Slip, aimed: Int, left: Int, actual: Int, target: Int, scale: Int) {
  require scale > 0, aimed >= limit.path * scale, (left - aimed).abs() <= limit.off_by * scale
  require actual * left == target * aimed
  claim limit.allows(actual, target)

  mul_monotonic(limit.path * scale, aimed, limit.off_by)
  mul_monotonic(left, aimed + limit.off_by * scale, limit.path)
}

proof fn offset_follows(
  stage: Stage,
  slips: Slips,
  real: RealStage,
  socket: Socket,
  input: Int,
  output: Voltage,
) {
  require stage.offset() is not none, has_slips(real, stage, slips, socket)
  require real.turns(stage, socket, input, output)
  claim output.shift * moves_of(real).offset.bottom == real.own.shift * moves_of(real).offset.top
}

// A real stage that has been set by itself is no further from its targets than its slips say.
pub proof fn stage_follows(
  stage: Stage,
  slips: Slips,
  real: RealStage,
  socket: Socket,
  input: Int,
  output: Voltage,
) {
  require socket.scale > 0,
    is_on_its_own(real, stage, socket.scale),
    real.drive.ohms == socket.source
  require has_slips(real, stage, slips, socket), real.turns(stage, socket, input, output)
  claim stage.allows(slips, input, output, socket.scale)

  spec scale = socket.scale
  spec gain = stage.gain
  spec moves = moves_of(real)
  prove real.across_output(stage) * gain.bottom == moves.gain.top * gain.top
  slip_allows(
    slips.gain,
    moves.gain.top,
    moves.gain.bottom,
    polarity(stage) * output.signal * gain.bottom,
    input * gain.top,
    scale,
  )
  if stage.kind is :amplifier(some(offset)) {
    slip_allows(
      slips.offset,
      moves.offset.top,
      moves.offset.bottom,
      output.shift,
      offset.shift * scale,
      scale,
    )
  }
}

// `signal` is what the stage makes of its drive, when its group's input is `start`.
pub spec fn is_driven(real: RealStage, stage: Stage, start: Int, signal: Int, scale: Int) -> Bool {
  signal * real.driven_path(real.gain.wiper) * scale
    == real.drive.gain * (start + real.drive.shift) * (polarity(stage) * real.across_output(stage))
}

// The same for one that has been set for its group.
pub proof fn group_follows(
  stage: Stage,
  slips: Slips,
  real: RealStage,
  goal: RealTransfer,
  socket: Socket,
  start: Int,
  input: Int,
  output: Voltage,
) {
  require socket.scale > 0,
    real.makes_up(stage, goal, socket.scale),
    has_slips(real, stage, slips, socket)
  require real.turns(stage, socket, input, output),
    is_driven(real, stage, start, output.signal, socket.scale)
  claim group_of(real, goal, socket).allows(stage, slips, moves_of(real), start, output)

  spec moved = moves_of(real).gain
  aim_meets_goal(stage, real, goal, socket)
  offsets_are_made_up(stage, real, goal, socket)
  slip_admits(slips.gain, moved, socket.scale)
  prove (
    real.rest.gain * output.signal * moved.bottom
      - moved.top * goal.gain * (start + real.drive.shift)
  ) * socket.scale == 0
  if stage.offset() is not none { offset_follows(stage, slips, real, socket, input, output) }
}

// The group's offset error holds what the real offset trimmer's slip adds.
pub proof fn offset_slip_holds(
  stage: Stage,
  build: Build,
  group: Group,
  slips: Slips,
  error: Shift,
  real: RealStage,
  goal: RealTransfer,
  socket: Socket,
) {
  require group.offset_error(stage, build.anchor.range(), slips) returns _,
    group.offset_error(stage, build.anchor.range(), slips) == error
  require group.holds(group_of(real, goal, socket)), real.makes_up(stage, goal, socket.scale)
  require real.is_soldered(stage, build, socket), has_slips(real, stage, slips, socket)
  require stage.offset() is none or build.offset is not none
  claim stage.offset() is none
    or error.holds(group_of(real, goal, socket).error(moves_of(real).offset), mix_at(socket))

  if stage.offset() is some(offset) {
    spec (anchor, moves) = (build.anchor.range(), moves_of(real))
    network_is_in_range(real.anchor, build.anchor, socket.scale)
    mul_monotonic(anchor.low * socket.scale, real.anchor.ohms, real.reference)
    slip_admits(slips.gain, moves.gain, socket.scale)
    slip_admits(slips.offset, moves.offset, socket.scale)
    offsets_are_made_up(stage, real, goal, socket)
    offset_error_holds(
      group,
      stage,
      offset,
      anchor,
      slips,
      error,
      group_of(real, goal, socket),
      moves,
      real.reference,
    )
  }
}
