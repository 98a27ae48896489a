// Why a fixed stage whose arms are in their windows is within its allowance on every real board.
part of fixed

// It has no trimmers, and an arm for any offset.
pub spec fn is_plain(stage: Stage, build: Build) -> Bool {
  build.gain.trimmer is none
    and if build.offset is some(arm) {
      stage.offset() is not none and arm.trimmer is none
    } else {
      stage.offset() is none
    }
}

pub spec fn real_gain(stage: Stage, across: Int, feed: Int) -> Exact {
  if stage.kind is :divider { frac(across, feed + across) } else { frac(-across, feed) }
}

pub spec fn real_shift(stage: Stage, real: RealStage, across: Int, scale: Int) -> Exact {
  :amplifier(some(offset)) = stage.kind else return frac(0, 1)
  frac(offset.shift.sign() * real.reference * across, scale * real.offset.ohms())
}

// A divider's gain rises with its leg, and falls with what feeds that. These say that a gain of at
// least, or at most, `top / bottom` at the ends of the ranges is so all through them.
proof fn divider_stays_above(
  top: Int,
  bottom: Int,
  least: Int,
  most_feed: Int,
  leg: Int,
  feed: Int,
  scale: Int,
) {
  require scale > 0, top >= 0, bottom > 0, least >= 0, most_feed > 0
  require least * scale <= leg, 0 <= feed <= most_feed * scale
  require top * (most_feed + least) <= least * bottom
  claim top * (feed + leg) <= leg * bottom
}

proof fn divider_stays_below(
  top: Int,
  bottom: Int,
  most: Int,
  least_feed: Int,
  leg: Int,
  feed: Int,
  scale: Int,
) {
  require scale > 0, top >= 0, 0 <= leg <= most * scale, 0 <= least_feed * scale <= feed
  require most * bottom <= top * (least_feed + most)
  claim leg * bottom <= top * (feed + leg)

  if top <= bottom { mul_monotonic(leg, most * scale, bottom - top) }
}

// Any of `least` to `most`, over any of `low` to `high`, is near `target`.
spec fn divides_near(
  least: Int,
  most: Int,
  low: Int,
  high: Int,
  target: Int,
  allowance: Int,
) -> Bool {
  most * 1_000_000 <= low * (target * (1_000_000 + allowance))
    and high * (target * (1_000_000 - allowance)) <= least * 1_000_000
}

proof fn products_compare(a: Int, b: Int, factor: Int) {
  require factor > 0
  claim if a <= b { a * factor <= b * factor } else { b * factor + factor <= a * factor }
}

proof fn quotient_is_near(
  least: Int,
  most: Int,
  low: Int,
  high: Int,
  target: Int,
  allowance: Tolerance,
  top: Int,
  bottom: Int,
  scale: Int,
) {
  require divides_near(least, most, low, high, target, allowance), scale > 0, target > 0, bottom > 0
  require least * scale <= top <= most * scale, low * scale <= bottom <= high * scale
  claim is_near(top, bottom, target, allowance)

  spec over = target * (1_000_000 + allowance)
  spec under = target * (1_000_000 - allowance)
  mul_monotonic(most * 1_000_000, low * over, scale)
  mul_monotonic(high * under, least * 1_000_000, scale)
}

// The gain is within the allowance at both ends of the ranges, if what feeds the leg is from `low`
// to `high`.
spec fn gain_is_allowed(
  stage: Stage,
  allowance: Int,
  anchor: Range,
  leg: Leg,
  low: Int,
  high: Int,
) -> Bool {
  least = if stage.kind is :divider { leg.least } else { anchor.low }
  most = if stage.kind is :divider { leg.most } else { anchor.high }
  gain = stage.gain
  divides_near(
    least * gain.bottom,
    most * gain.bottom,
    low + leg.most,
    high + leg.least,
    gain.top,
    allowance,
  )
}

spec fn offset_is_allowed(
  offset: Offset,
  allowance: Int,
  anchor: Range,
  reference: Range,
  low: Int,
  high: Int,
) -> Bool {
  divides_near(
    anchor.low * reference.low,
    anchor.high * reference.high,
    low,
    high,
    offset.shift.abs(),
    allowance,
  )
}

proof fn gain_is_near(
  stage: Stage,
  allowance: Tolerance,
  anchor: Range,
  legs: Leg,
  low: Int,
  high: Int,
  across: Int,
  leg: Int,
  feed: Int,
  scale: Int,
) {
  require gain_is_allowed(stage, allowance, anchor, legs, low, high)
  require scale > 0, low > 0, low * scale <= feed <= high * scale
  require legs.least * scale <= leg <= legs.most * scale
  require if stage.kind is :divider {
    across == leg
  } else {
    legs.least == 0 and legs.most == 0 and anchor.holds_scaled(across, scale)
  }

  claim is_near(across * stage.gain.bottom, feed + leg, stage.gain.top, allowance)

  spec gain = stage.gain
  if stage.kind is :divider {
    spec bottom = gain.bottom * 1_000_000
    divider_stays_above(
      gain.top * (1_000_000 - allowance),
      bottom,
      legs.least,
      high,
      leg,
      feed,
      scale,
    )
    divider_stays_below(
      gain.top * (1_000_000 + allowance),
      bottom,
      legs.most,
      low,
      leg,
      feed,
      scale,
    )
  } else {
    quotient_is_near(
      anchor.low * gain.bottom,
      anchor.high * gain.bottom,
      low,
      high,
      gain.top,
      allowance,
      across * gain.bottom,
      feed,
      scale,
    )
  }
}

proof fn offset_is_near(
  offset: Offset,
  allowance: Tolerance,
  anchor: Range,
  reference: Range,
  arm: Range,
  real: RealStage,
  scale: Int,
) {
  require offset_is_allowed(offset, allowance, anchor, reference, arm.low, arm.high)
  require scale > 0, arm.low > 0, arm.holds_scaled(real.offset.ohms(), scale)
  require anchor.holds_scaled(real.anchor.ohms, scale),
    reference.holds_scaled(real.reference, scale)
  claim is_near(
    real.anchor.ohms * real.reference,
    real.offset.ohms() * scale,
    offset.shift.abs(),
    allowance,
  )

  quotient_is_near(
    anchor.low * reference.low,
    anchor.high * reference.high,
    arm.low,
    arm.high,
    offset.shift.abs(),
    allowance,
    real.anchor.ohms * real.reference,
    real.offset.ohms() * scale,
    scale * scale,
  )
}

// What it means for a build to be in its windows, with the divisions multiplied out.
pub spec fn is_allowed(stage: Stage, build: Build, source: Range, leg: Leg) -> Bool {
  allowance = stage.allowance else return false
  anchor = build.anchor.range()
  arm = build.gain.network.range()
  is_plain(stage, build)
    and gain_is_allowed(stage, allowance, anchor, leg, source.low + arm.low, source.high + arm.high)
    and (if stage.impedance is some(wanted) {
      wanted.low <= arm.low + leg.least and arm.high + leg.most <= wanted.high
    })
    and if (stage.offset(), build.offset) is (some(offset), some(other)) {
      ohms = other.network.range()
      offset_is_allowed(offset, allowance, anchor, offset.reference.range(), ohms.low, ohms.high)
    }
}

pub proof fn fixed_stage_works(
  stage: Stage,
  build: Build,
  around: Surroundings,
  input: Range,
  real: RealStage,
  socket: Socket,
) {
  require checked_input(stage, build, around) == input
  require around.holds(socket), real.is_soldered(stage, build, socket)
  claim real.keeps_allowance(stage, socket) and has_input(real, stage, input, socket.scale)

  spec scale = socket.scale
  spec anchor = build.anchor.range()
  spec arm = build.gain.network.range()
  spec legs = leg_in(stage, anchor, around)
  network_is_in_range(real.gain.network, build.gain.network, scale)
  leg_is_in_range(stage, anchor, around, real, socket)
  prove is_allowed(stage, build, around.source, legs)
  prove input.low == arm.low + legs.least and input.high == arm.high + legs.most
  if stage.impedance is some(wanted) { mul_monotonic(wanted.low, input.low, scale) }

  if stage.allowance is some(allowance) {
    gain_is_near(
      stage,
      allowance,
      anchor,
      legs,
      around.source.low + arm.low,
      around.source.high + arm.high,
      real.across_output(stage),
      real.leg,
      socket.source + real.gain.network.ohms,
      scale,
    )
    if (stage.offset(), build.offset) is (some(offset), some(other)) {
      part_is_in_range(real.reference, offset.reference, scale)
      offset_is_near(
        offset,
        allowance,
        anchor,
        offset.reference.range(),
        other.network.range(),
        real,
        scale,
      )
    }
  }
}

pub proof fn gain_holds(stage: Stage, across: Range, feed: Range, x: Int, y: Int, scale: Int) {
  require gain_of(stage, across, feed) returns _, scale > 0, feed.low > 0
  require across.holds_scaled(x, scale), feed.holds_scaled(y, scale)
  claim gain_of(stage, across, feed).holds(real_gain(stage, x, y))

  prove x >= 0 and y > 0

  if stage.kind is :divider {
    divider_stays_above(across.low, feed.high + across.low, across.low, feed.high, x, y, scale)
    divider_stays_below(across.high, feed.low + across.high, across.high, feed.low, x, y, scale)
  } else {
    quotient_holds(across, feed, x, y, scale)
  }
}

pub proof fn shift_holds(
  stage: Stage,
  build: Build,
  ohms: Range,
  real: RealStage,
  across: Int,
  socket: Socket,
) {
  require shift_across(stage, ohms_of(build).offset, ohms) returns _
  require has_offset(real, stage, build, socket), ohms.holds_scaled(across, socket.scale)
  claim shift_across(stage, ohms_of(build).offset, ohms)
    .holds(real_shift(stage, real, across, socket.scale), mix_at(socket))

  spec scale = socket.scale
  if (stage.offset(), build.offset) is (some(offset), some(arm)) {
    spec size = frac(real.reference, scale).times(frac(across, real.offset.ohms()))
    network_is_in_range(real.offset.network, arm.network, scale)
    quotient_holds(ohms, arm.network.range(), across, real.offset.ohms(), scale)
    prove reference_of(offset).holds(frac(real.reference, scale), mix_at(socket))
    prove real_shift(stage, real, across, scale)
      == if offset.shift > 0 { size } else { size.negated() }
  }
}

pub proof fn transfer_holds(
  stage: Stage,
  build: Build,
  around: Surroundings,
  own: Transfer,
  real: RealStage,
  socket: Socket,
) {
  require transfer(stage, ohms_of(build), around) returns _,
    transfer(stage, ohms_of(build), around) == own
  require is_plain(stage, build), around.holds(socket)
  require real.is_soldered(stage, build, socket), real.does_its_own(stage, socket)
  claim own.holds(real.own, socket.scale, mix_at(socket))

  spec scale = socket.scale
  spec feed = socket.source + real.gain.network.ohms
  network_is_in_range(real.gain.network, build.gain.network, scale)
  leg_is_in_range(stage, build.anchor.range(), around, real, socket)
  spec anchor = build.anchor.range()
  spec across = if stage.kind is :divider { stage.leg(anchor, around.load) } else { anchor }
  gain_holds(
    stage,
    across,
    in_series(around.source, build.gain.network.range()),
    real.across_output(stage),
    feed,
    scale,
  )
  equal_holds(
    own.gain,
    real_gain(stage, real.across_output(stage), feed),
    frac(real.own.gain, scale),
  )
  shift_holds(stage, build, anchor, real, real.anchor.ohms, socket)
  equal_shift_holds(
    own.shift,
    real_shift(stage, real, real.anchor.ohms, scale),
    frac(real.own.shift, scale),
    mix_at(socket),
  )
}

pub spec fn has_offset(real: RealStage, stage: Stage, build: Build, socket: Socket) -> Bool {
  socket.scale > 0
    and is_plain(stage, build)
    and if (stage.kind, build.offset) is (:amplifier(some(offset)), some(arm)) {
      real.offset.is_soldered(arm, socket.scale)
        and socket.references.feed(offset, real.reference, socket.scale)
    }
}

// A divider that's allowed with some leg is allowed with a more lenient one.
pub proof fn lenient_leg_allows(stage: Stage, build: Build, source: Range, leg: Leg, lenient: Leg) {
  require stage.kind is :divider, is_allowed(stage, build, source, leg)
  require leg.least <= lenient.least, lenient.most <= leg.most
  claim is_allowed(stage, build, source, lenient)

  if stage.allowance is some(allowance) {
    spec arm = build.gain.network.range()
    spec gain = stage.gain
    spec bottom = gain.bottom * 1_000_000
    spec low = source.low + arm.low
    divider_stays_below(
      gain.top * (1_000_000 + allowance),
      bottom,
      leg.most,
      low,
      lenient.most,
      low,
      1,
    )
  }
}

proof fn parallel_is_between(a: Range, b: Range, x: Int, y: Int) {
  require a.low > 0, b.low > 0, in_parallel(a, b) returns _, a.holds(x), b.holds(y)
  claim in_parallel(a, b).low * (x + y) <= x * y <= in_parallel(a, b).high * (x + y)
}

pub proof fn leg_is_lenient(
  stage: Stage,
  anchor: Range,
  bounds: Range?,
  source: Range,
  load: Range,
) {
  require stage.kind is :divider, anchor.low > 0, load.low > 0
  require lenient_leg(stage, anchor, bounds) returns _,
    leg_in(stage, anchor, Surroundings { source, load }) returns _
  require if bounds is some(range) { 0 < range.low <= load.low and load.high <= range.high }
  claim leg_in(stage, anchor, Surroundings { source, load }).least
    <= lenient_leg(stage, anchor, bounds).least
  claim lenient_leg(stage, anchor, bounds).most
    <= leg_in(stage, anchor, Surroundings { source, load }).most

  parallel_is_between(anchor, load, anchor.low, load.low)

  // Both legs' ranges hold the pair of the anchor's low end and the load's.
  if bounds is some(range) { parallel_is_between(anchor, range, anchor.low, load.low) }
}

// What's known of the input of a stage that passes.
pub proof fn input_is_bounded(stage: Stage, build: Build, around: Surroundings, input: Range) {
  require checked_input(stage, build, around) == input
  claim build.gain.network.range().low <= input.low
  claim input.high
    <= build.gain.network.range().high
      + if stage.kind is :divider { build.anchor.range().high } else { 0 }

  if stage.kind is :divider and around.load is some(load) {
    spec anchor = build.anchor.range()
    prove (in_parallel(anchor, load).high - 1) * (anchor.high + load.high) < anchor.high * load.high
  }
}

pub spec fn is_load_in(load: Range, wider: Range) -> Bool {
  0 < wider.low <= load.low and load.high <= wider.high
}

proof fn narrower_load_narrows_leg(anchor: Range, wider: Range, load: Range) {
  require anchor.low > 0, is_load_in(load, wider), in_parallel(anchor, wider) returns _
  claim in_parallel(anchor, wider).low <= in_parallel(anchor, load).low
  claim in_parallel(anchor, load).high <= in_parallel(anchor, wider).high

  parallel_is_between(anchor, wider, anchor.low, load.low)
  parallel_is_between(anchor, wider, anchor.high, load.high)
}

// A stage that passes under a range of loads does so under any part of it.
pub proof fn narrower_load_passes(
  stage: Stage,
  build: Build,
  source: Range,
  wider: Range,
  load: Range,
  input: Range,
) {
  require checked_input(stage, build, Surroundings { source, load: wider }) == input,
    is_load_in(load, wider)
  claim if checked_input(stage, build, Surroundings { source, load }) returns found {
    found is some(own) and is_load_in(own, input)
  }

  spec anchor = build.anchor.range()
  if stage.kind is :divider {
    narrower_load_narrows_leg(anchor, wider, load)
    lenient_leg_allows(
      stage,
      build,
      source,
      leg_in(stage, anchor, Surroundings { source, load: wider }),
      leg_in(stage, anchor, Surroundings { source, load }),
    )
  }
}
