// Why a stage that calibrates at the ends of its ranges does so on every real board.
part of stage

pub proof fn part_is_in_range(value: Int, rated: Rated, scale: Int) {
  require scale > 0, is_in_tolerance(value, rated, scale)
  claim rated.range().holds_scaled(value, scale)
}

proof fn network_is_in_range(real: RealNetwork, network: Network, scale: Int) {
  require scale > 0, real.is_soldered(network, scale)
  claim network.range().low > 0 and network.range().holds_scaled(real.ohms, scale)

  match network {
    :single(a) => part_is_in_range(real.a, a, scale)
    :series(a, b) => {
      part_is_in_range(real.a, a, scale)
      part_is_in_range(real.b, b, scale)
    }
    :parallel(a, b) => {
      parallel_is_in_range(a.range(), b.range(), real.a, real.b, real.ohms, scale)
    }
  }
}

// A real arm's circuit. It's on target when the source and the arm add up to `feed` / `over`.
spec data RealNeed { feed: Int, over: Int, source: Int, leg: Int }

spec fn RealNeed.is_within(self, need: Need, scale: Int) -> Bool {
  @over > 0
    and need.feed.low * scale * @over <= @feed <= need.feed.high * scale * @over
    and need.source.holds_scaled(@source, scale)
    and need.leg.holds_scaled(@leg, scale)
}

spec fn RealNeed.surplus(self, real: RealArm, wiper: Int) -> Int {
  @feed - (@source + real.fixed.ohms + wiper) * @over
}

spec fn RealNeed.path(self, real: RealArm, wiper: Int) -> Int {
  @source + real.fixed.ohms + wiper + @leg
}

spec fn gain_circuit(stage: Stage, real: RealStage, socket: Socket) -> RealNeed {
  RealNeed {
    feed: real.across_output(stage) * stage.gain.bottom - real.leg * stage.gain.top,
    over: stage.gain.top,
    source: socket.source,
    leg: real.leg,
  }
}

spec fn offset_circuit(offset: Offset, real: RealStage, scale: Int) -> RealNeed {
  RealNeed {
    feed: real.anchor.ohms * real.reference,
    over: offset.shift.abs() * scale,
    source: 0,
    leg: 0,
  }
}

proof fn gain_need_holds(
  stage: Stage,
  anchor: Range,
  around: Surroundings,
  need: Need,
  real: RealStage,
  socket: Socket,
) {
  require stage.gain_need(anchor, around) returns _, stage.gain_need(anchor, around) == need
  require around.holds(socket), real.has_leg(stage, socket)
  require anchor.low > 0, anchor.holds_scaled(real.anchor.ohms, socket.scale)
  claim gain_circuit(stage, real, socket).is_within(need, socket.scale)

  spec gain = stage.gain
  if stage.kind is :divider {
    if (around.load, socket.load) is (some(range), some(load)) {
      parallel_is_in_range(anchor, range, real.anchor.ohms, load, real.leg, socket.scale)
    }

    ratio_is_in_range(need.feed, need.leg, real.leg, gain.bottom - gain.top, gain.top, socket.scale)
  } else {
    ratio_is_in_range(need.feed, anchor, real.anchor.ohms, gain.bottom, gain.top, socket.scale)
  }
}

proof fn ratio_is_in_range(to: Range, from: Range, value: Int, top: Int, over: Int, scale: Int) {
  require top > 0, over > 0, scale > 0, from.holds_scaled(value, scale)
  require to.low * over <= from.low * top, to.high * over >= from.high * top
  claim to.low * scale * over <= value * top <= to.high * scale * over
}

proof fn offset_need_holds(
  offset: Offset,
  anchor: Range,
  around: Surroundings,
  need: Need,
  real: RealStage,
  scale: Int,
) {
  require offset.need(anchor, around) == need
  require scale > 0, anchor.holds_scaled(real.anchor.ohms, scale)
  require is_in_tolerance(real.reference, offset.reference, scale)
  claim offset_circuit(offset, real, scale).is_within(need, scale)

  spec feed = need.feed
  spec reference = offset.reference.range()
  mul_monotonic(feed.low * offset.shift.abs(), anchor.low * reference.low, scale * scale)
  mul_monotonic(anchor.high * reference.high, feed.high * offset.shift.abs(), scale * scale)
  product_grows(anchor.low * scale, real.anchor.ohms, reference.low * scale, real.reference)
  product_grows(real.anchor.ohms, anchor.high * scale, real.reference, reference.high * scale)
}

proof fn product_grows(a: Int, larger_a: Int, b: Int, larger_b: Int) {
  require 0 <= a <= larger_a, 0 <= b <= larger_b
  claim a * b <= larger_a * larger_b
}

proof fn arm_reaches(need: Need, arm: Arm, circuit: RealNeed, real: RealArm, scale: Int) {
  require scale > 0, circuit.is_within(need, scale), real.is_soldered(arm, scale)
  require arm.trimmer is some(trimmer) and need.is_reached(arm.fixed.range(), trimmer.track.range())
  claim circuit.surplus(real, 0) >= 0 and circuit.surplus(real, real.track) <= 0

  spec fixed = arm.fixed.range()
  network_is_in_range(real.fixed, arm.fixed, scale)
  if arm.trimmer is some(trimmer) {
    part_is_in_range(real.track, trimmer.track, scale)
    mul_monotonic(need.high(), fixed.low + trimmer.track.range().low, scale)
  }
}

proof fn slip_is_bounded(arm: Arm, precision: Precision, real: RealArm, scale: Int) {
  require scale > 0, real.is_soldered(arm, scale), real.is_near_aim(arm, precision)
  claim arm.trimmer is some(trimmer)
    and (real.wiper - real.aim).abs() <= slip(trimmer, precision) * scale

  if arm.trimmer is some(trimmer) {
    spec track = trimmer.track.range()
    part_is_in_range(real.track, trimmer.track, scale)
    mul_monotonic(real.track, track.high * scale, precision)
    mul_monotonic(track.high * precision, slip(trimmer, precision) * trimmer.travel, scale)
  }
}

proof fn trim_holds(
  need: Need,
  arm: Arm,
  precision: Precision,
  setting: Trim,
  circuit: RealNeed,
  real: RealArm,
  scale: Int,
) {
  require need.trim(arm, precision) is some(found) and identical(found, setting)
  require scale > 0, circuit.is_within(need, scale), real.is_soldered(arm, scale)
  require circuit.surplus(real, real.aim) == 0, real.is_near_aim(arm, precision)
  claim setting.input.low > 0 and setting.input.holds_scaled(real.ohms() + circuit.leg, scale)
  claim circuit.path(real, real.aim) >= setting.slip.path * scale
  claim (real.wiper - real.aim).abs() <= setting.slip.off_by * scale

  slip_is_bounded(arm, precision, real, scale)
  prove need.feed.holds_scaled(circuit.source + real.fixed.ohms + real.aim, scale)
}

// A stage that calibrates can be set on any real board, and then has an input resistance in the
// range that's handed to the stage before.
pub proof fn stage_works(
  stage: Stage,
  build: Build,
  around: Surroundings,
  precision: Precision,
  calibration: Trims,
  real: RealStage,
  socket: Socket,
) {
  require stage.calibrate(build, around, precision) is some(found) and identical(found, calibration)
  require around.holds(socket), real.is_soldered(stage, build, socket)
  claim real.can_be_set(stage, build, socket)
  claim if real.is_set(stage, build, socket, precision) {
    calibration.gain.input.low > 0
      and calibration.gain.input.holds_scaled(real.input_ohms(), socket.scale)
      and if stage.impedance is some(wanted) {
        wanted.holds_scaled(real.input_ohms(), socket.scale)
      }
  }

  spec scale = socket.scale
  spec anchor = build.anchor.range()
  if stage.gain_need(anchor, around) is some(need) {
    spec circuit = gain_circuit(stage, real, socket)
    network_is_in_range(real.anchor, build.anchor, scale)
    gain_need_holds(stage, anchor, around, need, real, socket)
    arm_reaches(need, build.gain, circuit, real.gain, scale)
    if real.is_set(stage, build, socket, precision) {
      trim_holds(need, build.gain, precision, calibration.gain, circuit, real.gain, scale)
      if stage.impedance is some(wanted) {
        mul_monotonic(wanted.low, calibration.gain.input.low, scale)
        mul_monotonic(calibration.gain.input.high, wanted.high, scale)
      }
    }

    if (stage.kind, build.offset) is (:amplifier(some(offset)), some(arm)) {
      if offset.need(anchor, around) is some(offset_need) {
        offset_need_holds(offset, anchor, around, offset_need, real, scale)
        arm_reaches(offset_need, arm, offset_circuit(offset, real, scale), real.offset, scale)
      }
    }
  }
}

// `aimed` and `left` are a path's resistance on target and as it was left.
proof fn slip_allows(limit: Slip, aimed: Int, left: Int, actual: Int, target: Int, scale: Int) {
  require scale > 0, aimed >= limit.path * scale, (left - aimed).abs() <= limit.off_by * scale
  require actual * left == target * aimed
  claim limit.allows(actual, target)

  mul_monotonic(limit.path * scale, aimed, limit.off_by)
  mul_monotonic(left, aimed + limit.off_by * scale, limit.path)
}

// A real stage that has been set is no further from its targets than its calibration says.
pub proof fn stage_follows(
  stage: Stage,
  build: Build,
  around: Surroundings,
  precision: Precision,
  calibration: Trims,
  real: RealStage,
  socket: Socket,
  input: Int,
  output: Voltage,
) {
  require stage.calibrate(build, around, precision) is some(found) and identical(found, calibration)
  require around.holds(socket), real.is_soldered(stage, build, socket)
  require real.is_set(stage, build, socket, precision), real.turns(stage, socket, input, output)
  claim stage.allows(calibration.slips(), input, output, socket.scale)

  spec scale = socket.scale
  spec anchor = build.anchor.range()
  if stage.gain_need(anchor, around) is some(need) {
    spec circuit = gain_circuit(stage, real, socket)
    network_is_in_range(real.anchor, build.anchor, scale)
    gain_need_holds(stage, anchor, around, need, real, socket)
    trim_holds(need, build.gain, precision, calibration.gain, circuit, real.gain, scale)
    gain_follows(stage, calibration.gain.slip, real, socket, input, output)
    if (stage.kind, build.offset, calibration.offset)
        is (:amplifier(some(offset)), some(arm), some(setting)) {
      if offset.need(anchor, around) is some(offset_need) {
        offset_need_holds(offset, anchor, around, offset_need, real, scale)
        trim_holds(
          offset_need,
          arm,
          precision,
          setting,
          offset_circuit(offset, real, scale),
          real.offset,
          scale,
        )
        offset_follows(offset, setting.slip, real, socket, output.shift)
      }
    }
  }
}

proof fn gain_follows(
  stage: Stage,
  limit: Slip,
  real: RealStage,
  socket: Socket,
  input: Int,
  output: Voltage,
) {
  require socket.scale > 0, real.gain_surplus(stage, socket, real.gain.aim) == 0
  require real.turns(stage, socket, input, output)
  require real.path(socket, real.gain.aim) >= limit.path * socket.scale
  require (real.gain.wiper - real.gain.aim).abs() <= limit.off_by * socket.scale
  claim limit.allows(polarity(stage) * output.signal * stage.gain.bottom, input * stage.gain.top)

  slip_allows(
    limit,
    real.path(socket, real.gain.aim),
    real.path(socket, real.gain.wiper),
    polarity(stage) * output.signal * stage.gain.bottom,
    input * stage.gain.top,
    socket.scale,
  )
}

proof fn offset_follows(offset: Offset, limit: Slip, real: RealStage, socket: Socket, shift: Int) {
  require socket.scale > 0, real.offset_surplus(offset, socket, real.offset.aim) == 0
  require shift * real.offset.ohms() == offset.shift.sign() * real.reference * real.anchor.ohms
  require real.offset.fixed.ohms + real.offset.aim >= limit.path * socket.scale
  require (real.offset.wiper - real.offset.aim).abs() <= limit.off_by * socket.scale
  claim limit.allows(shift, offset.shift * socket.scale)

  spec aimed = real.offset.fixed.ohms + real.offset.aim
  slip_allows(limit, aimed, real.offset.ohms(), shift, offset.shift * socket.scale, socket.scale)
}
