// A stage with no trimmers: which arms keep it within its allowance, and what it then does.
part proofs/fixed

import ./circuit { RealStage, Socket, is_near }
import ./corners { mix_at }
import ./parts { Arm }
import ./shift { Shift, Transfer, equal_shift_holds, no_shift, reference_of }
import ./span { Exact, Span, between, equal_holds, frac, quotient, quotient_holds }
import ./stage {
  Build, Offset, Stage, Surroundings, has_input, leg_is_in_range, network_is_in_range,
  part_is_in_range,
}
import ./tolerance { Range, Tolerance, in_parallel, in_series, million }

// The resistances that an arm's whole range has to be between. It may be empty.
pub data Window { low: Int, high: Int }

pub data Windows { gain: Window, offset: Window? }

pub fn Window.admits(self, arm: Arm) -> Bool {
  ohms = arm.network.range()
  arm.trimmer is none and @low <= ohms.low and ohms.high <= @high
}

pub fn Windows.admit(self, build: Build) -> Bool {
  @gain.admits(build.gain) and match (@offset, build.offset) {
    (none, none) => true
    (some(window), some(arm)) => window.admits(arm)
    _ => false
  }
}

// The resistances that bring all from `least` to `most`, when divided by them, near `target`.
fn divisors(least: i128, most: i128, target: Int, allowance: Tolerance) -> Window {
  require target > 0
  claim (result.low - 1) * (target * (1_000_000 + allowance)) < most * 1_000_000
  claim result.high * (target * (1_000_000 - allowance))
    > least * 1_000_000 - target * (1_000_000 - allowance)
  claim divides_near(least, most, result.low, result.high, target, allowance)

  Window {
    low: -Int((-most * million).floor_div(i128(target) * (million + allowance))),
    high: Int((least * million).floor_div(i128(target) * (million - allowance))),
  }
}

// The least and the most that a stage's leg is taken to be.
pub data Leg { least: Size, most: Size }

pub fn leg_in(stage: Stage, anchor: Range, around: Surroundings) -> Leg {
  ohms = stage.leg(anchor, around.load)
  Leg { least: ohms.low, most: ohms.high }
}

pub fn gain_window(
  stage: Stage,
  allowance: Tolerance,
  anchor: Range,
  source: Range,
  leg: Leg,
) -> Window {
  claim every low: Int, high: Int {
    (result.low <= low and high <= result.high)
      == gain_is_allowed(stage, allowance, anchor, leg, source.low + low, source.high + high)
  } by {
    spec gain = stage.gain
    products_compare(
      source.high + high + leg.least,
      result.high + leg.least + source.high,
      gain.top * (1_000_000 - allowance),
    )
  }

  (least, most) = if stage.kind is :divider {
    (leg.least, leg.most)
  } else {
    (anchor.low, anchor.high)
  }

  gain = stage.gain
  path = divisors(i128(least) * gain.bottom, i128(most) * gain.bottom, gain.top, allowance)
  Window { low: path.low - leg.most - source.low, high: path.high - leg.least - source.high }
}

pub fn offset_window(offset: Offset, allowance: Tolerance, anchor: Range) -> Window {
  claim every low: Int, high: Int {
    (result.low <= low and high <= result.high)
      == offset_is_allowed(offset, allowance, anchor, offset.reference.range(), low, high)
  } by {
    products_compare(result.low, low, offset.shift.abs() * (1_000_000 + allowance))
  }

  reference = offset.reference.range()
  (least, most) = (i128(anchor.low) * reference.low, i128(anchor.high) * reference.high)
  divisors(least, most, offset.shift.abs(), allowance)
}

// The arms that keep a fixed stage within its allowance and its impedance range.
pub fn windows(stage: Stage, anchor: Range, source: Range, leg: Leg) -> Windows {
  claim every build: Build {
    if build.anchor.range() == anchor {
      result.admit(build) == is_allowed(stage, build, source, leg)
    }
  }

  allowance = stage.allowance else panic("the stage is fixed")
  var gain = gain_window(stage, allowance, anchor, source, leg)
  if stage.impedance is some(wanted) {
    gain.low = max(gain.low, wanted.low - leg.least)
    gain.high = min(gain.high, wanted.high - leg.most)
  }

  Windows { gain, offset: stage.offset().map(offset => offset_window(offset, allowance, anchor)) }
}

// Returns a fixed stage's input resistance, or none if it may leave its allowance or its impedance
// range.
pub fn checked_input(stage: Stage, build: Build, around: Surroundings) -> Range? {
  anchor = build.anchor.range()
  if not windows(stage, anchor, around.source, leg_in(stage, anchor, around)).admit(build) {
    return none
  }

  input_of(stage, build, around.load)
}

pub fn input_of(stage: Stage, build: Build, load: Range?) -> Range {
  in_series(build.gain.network.range(), stage.leg(build.anchor.range(), load))
}

// A leg that's as lenient as any load within `bounds`, or any load at all, could make it. So its
// least is above its most.
pub fn lenient_leg(stage: Stage, anchor: Range, bounds: Range?) -> Leg {
  ohms = stage.leg(anchor, bounds)
  Leg { least: ohms.high, most: if bounds is none { 0 } else { ohms.low } }
}

// All that a fixed stage's allowance lets it do.
pub fn allowed_transfer(stage: Stage) -> Transfer {
  allowance = stage.allowance else panic("the stage is fixed")
  share = Span(million - allowance, million + allowance, million)
  target = stage.target()
  Transfer { gain: target.gain.times(share), shift: target.shift.times(share) }
}

// The resistances of a fixed stage's build, which are all that matter to the stages around it.
pub data Ohms { anchor: Range, gain: Range, offset: Range? }

pub fn ohms_of(build: Build) -> Ohms {
  claim never panics

  offset: Range? = if build.offset is some(arm) { arm.network.range() } else { none }
  Ohms { anchor: build.anchor.range(), gain: build.gain.network.range(), offset }
}

// What a fixed stage really does, under its load.
pub fn transfer(stage: Stage, ohms: Ohms, around: Surroundings) -> Transfer {
  anchor = ohms.anchor
  feed = in_series(around.source, ohms.gain)
  across = if stage.kind is :divider { stage.leg(anchor, around.load) } else { anchor }
  Transfer { gain: gain_of(stage, across, feed), shift: shift_across(stage, ohms.offset, anchor) }
}

// The input's current comes through `feed`, and makes the output across `across`.
pub fn gain_of(stage: Stage, across: Range, feed: Range) -> Span {
  if stage.kind is not :divider { return quotient(across, feed).negated() }
  between(across.low, feed.high + across.low, across.high, feed.low + across.high)
}

// The voltage that the offset arm's current makes across `ohms`, with the offset's sign.
pub fn shift_across(stage: Stage, offset_arm: Range?, ohms: Range) -> Shift {
  (some(offset), some(arm)) = (stage.offset(), offset_arm) else return no_shift()
  size = reference_of(offset).times(quotient(ohms, arm))
  if offset.shift > 0 { size } else { size.negated() }
}
