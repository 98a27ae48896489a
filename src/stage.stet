// One divider or summing amplifier, and the calibration of the parts that are chosen for it.
//
//   divider:    in ── gain arm ──┬── out      amplifier:   in ── gain arm ──┬── anchor ── out
//                                │                                          │
//                             anchor                reference ─ offset arm ─┴── inverting input
//                                │
//                             ground
//
// The anchor has no trimmer, so an amplifier's gain and offset can be set independently.
part proofs/stage

import ./circuit {
  RealArm, RealNetwork, RealStage, RealTransfer, Socket, Voltage, is_in_tolerance, polarity,
}
import ./corners { Four, mix_at }
import ./group {
  Group, Moves, admits, gain_ratio_holds, group_of, offset_error_holds, offset_ratio_holds,
}
import ./parts { Arm, Network, Part }
import ./shift { Shift, Transfer, zero_shift_holds_zero }
import ./span { Exact, exact, frac }
import ./tolerance { Range, Rated, Ratio, Tolerance, exactly, in_parallel, parallel_is_in_range }
import ./trim { Need, Precision, Slip, Trim, no_slip, slip }

// No stage scales a signal or a reference by more than this, or by less than its inverse.
pub const max_ratio = 10_000

// The size of a gain, as an exact fraction. An amplifier also inverts.
pub data Gain { top: Size, bottom: Size } where is_within_ratio(top, bottom)

pub fn is_within_ratio(a: Size, b: Size) -> Bool {
  a > 0 and b > 0 and a.ceil_div(max_ratio) <= b and b.ceil_div(max_ratio) <= a
}

// What an amplifier adds to its output, and the size of the reference that it's made from, which
// has the other sign. Both are in microvolts.
pub data Offset { shift: Int, reference: Rated } where shift != 0

pub type Kind = divider | amplifier(Offset?)

pub data Stage {
  name: Text,
  kind: Kind,
  gain: Gain,
  impedance: Range? = none,      // What its input resistance has to stay within.
  allowance: Tolerance? = none,  // A fixed stage may be this far from its targets.
} where kind is not :divider or gain.top < gain.bottom

// The resistance that's in series with a stage's input, and the one from its output to ground.
pub data Surroundings { source: Range, load: Range?, aims: Aims? = none }

// What a trimmed stage has to do in place of its own targets, when it has fixed stages to make up
// for. Each is an arm's path over the anchor's, and is none if no arm could do it.
pub data Aims { group: Frozen<Group>, gain: Ratio?, offset: Ratio? }

pub fn Stage.aims_in(self, take group: Group) -> Aims {
  claim result.are_for(self) and result.group == old group

  gain = group.gain_ratio(self)
  offset: Ratio? = if @offset() is some(own) { group.offset_ratio(own, no_slip) } else { none }
  Aims { group: Frozen.of(group), gain, offset }
}

pub data Build { anchor: Network, gain: Arm, offset: Arm? = none }

pub data Trims { gain: Trim, offset: Trim? }

// How far a stage's trimmers may be from their targets.
pub data Slips { gain: Slip = no_slip, offset: Slip = no_slip }

pub fn Trims.slips(self) -> Slips {
  Slips { gain: @gain.slip, offset: @offset?.slip else no_slip }
}

pub spec fn Slips.are_within(self, other: Slips) -> Bool {
  @gain.is_within(other.gain) and @offset.is_within(other.offset)
}

// How many places in the stage hold this part.
pub spec fn Build.uses(self, part: Part) -> Int {
  @anchor.uses(part) + @gain.uses(part) + if @offset is some(arm) { arm.uses(part) } else { 0 }
}

pub fn Build.parts(self) -> List<Part> {
  claim every part: Part { result.count(used => used == part) == @uses(part) }

  var parts = @anchor.parts() + @gain.parts()
  if @offset is some(arm) { parts += arm.parts() }
  parts
}

pub fn Stage.is_fixed(self) -> Bool { @allowance is not none }
pub fn Stage.is_trimmed(self) -> Bool { @allowance is none }

pub fn Stage.offset(self) -> Offset? {
  match @kind {
    :divider => none
    :amplifier(offset) => offset
  }
}

// An arm for its gain, and one for any offset.
pub fn Stage.arms(self) -> Int {
  if @offset() is none { 1 } else { 2 }
}

pub fn Stage.trimmers(self) -> Int {
  if @is_trimmed() { @arms() } else { 0 }
}

pub fn Stage.signed_gain(self) -> F64 {
  size = F64(@gain.top) / F64(@gain.bottom)
  if @kind is :divider { size } else { -size }
}

pub fn Stage.shift_volts(self) -> F64 { F64(@offset()?.shift else 0) / 1e6 }

// The resistance from the end of the gain arm to ground.
pub fn Stage.leg(self, anchor: Range, load: Range?) -> Range {
  if @kind is not :divider { return exactly(0) }
  if load is some(ohms) { in_parallel(anchor, ohms) } else { anchor }
}

pub fn Stage.polarity(self) -> Int {
  if @kind is :divider { 1 } else { -1 }
}

// What the stage does if it's exactly on target.
pub fn Stage.target(self) -> Transfer {
  claim result.gain.holds(frac(polarity(self) * @gain.top, @gain.bottom))
  claim every mix: Four {
    if mix.is_mix() { result.shift.holds(frac(@offset()?.shift else 0, 1), mix) }
  }

  Transfer {
    gain: exact(@polarity() * @gain.top, @gain.bottom),
    shift: Shift(exact(@offset()?.shift else 0)),
  }
}

fn Stage.gain_ratio(self, around: Surroundings) -> Ratio? {
  if around.aims is some(aims) { return aims.gain }
  Ratio { times: exactly(@gain.bottom), over: @gain.top }
}

fn Offset.ratio(self, around: Surroundings) -> Ratio? {
  if around.aims is some(aims) { return aims.offset }
  Ratio { times: @reference.range(), over: @shift.abs() }
}

pub fn Stage.gain_need(self, anchor: Range, around: Surroundings) -> Need? {
  ratio = try @gain_ratio(around)
  leg = @leg(anchor, around.load)
  feed = if @kind is :divider {
    (try ratio.less_one()).applied_to(leg)
  } else {
    ratio.applied_to(anchor)
  }

  Need { feed: try feed, source: around.source, leg, impedance: @impedance }
}

// This is with the gain exactly on target.
pub fn Offset.need(self, anchor: Range, around: Surroundings) -> Need? {
  Need { feed: try (try @ratio(around)).applied_to(anchor) }
}

// The offset is set with the gain wherever it was left, which matters if a fixed stage's offset
// comes in with the signal.
pub fn Offset.need_after(self, gain_slip: Slip, anchor: Range, around: Surroundings) -> Need? {
  claim if result is some(wider) {
    @need(anchor, around) is some(need)
      and wider == Need { feed: wider.feed }
      and wider.feed.low <= need.feed.low
      and need.feed.high <= wider.feed.high
  }

  need = try @need(anchor, around)
  aims = around.aims else return need
  if aims.group.lead.shift.is_zero() { return need }

  feed = try (try aims.group.offset_ratio(self, gain_slip)).applied_to(anchor)
  Need { feed: Range { low: min(feed.low, need.feed.low), high: max(feed.high, need.feed.high) } }
}

// Returns none unless each trimmer reaches its target on every board.
pub fn Stage.calibrate(self, build: Build, around: Surroundings, precision: Precision) -> Trims? {
  anchor = build.anchor.range()
  gain = try (try @gain_need(anchor, around)).trim(build.gain, precision)
  match (@offset(), build.offset) {
    (none, none) => Trims { gain, offset: none }
    (some(offset), some(arm)) => Trims {
      gain,
      offset: try (try offset.need_after(gain.slip, anchor, around)).trim(arm, precision),
    }
    _ => none
  }
}

pub spec fn Surroundings.holds(self, socket: Socket) -> Bool {
  socket.scale > 0
    and @source.holds_scaled(socket.source, socket.scale)
    and match (@load, socket.load) {
      (none, none) => true
      (some(range), some(load)) => range.low > 0 and range.holds_scaled(load, socket.scale)
      _ => false
    }
}

// Whether the stage could make `output` of `input`, with its trimmers slipped no more than this.
pub spec fn Stage.allows(self, slips: Slips, input: Int, output: Voltage, scale: Int) -> Bool {
  slips.gain.allows(polarity(self) * output.signal * @gain.bottom, input * @gain.top)
    and if @kind is :amplifier(some(offset)) {
      slips.offset.allows(output.shift, offset.shift * scale)
    } else {
      output.shift == 0
    }
}
