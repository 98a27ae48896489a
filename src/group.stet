// A trimmed stage and the fixed stages that it makes up for. They're calibrated as one, so the
// trimmed stage's own gain and offset have to be whatever the fixed ones leave to it.
// grouping.stet says which stages those are.
part proofs/group, proofs/offset_error

import ./band { Place }
import ./circuit { RealDrive, RealReferences, RealStage, RealTransfer, Socket, Voltage, polarity }
import ./corners {
  Corner, Corners, Four, Spots, four, mix_at, mix_of, product_mixes, equal_mixes,
  weighing_keeps_order,
}
import ./fixed {
  Ohms, gain_holds, gain_of, is_plain, ohms_of, real_gain, real_shift, shift_across, shift_holds,
}
import ./shift {
  Shift, Transfer, equal_shift_holds, no_shift, product_has_spots, quotient_is_in_hull,
  reference_of, spots_are_positive, spots_hold,
}
import ./signal { Signal, signal_has_equal }
import ./span { Exact, Span, between, equal_holds, exact, frac, span_of }
import ./stage { Build, Offset, Slips, Stage, network_is_in_range }
import ./tolerance { Range, Ratio, exactly, in_parallel, in_series, parallel_is_in_range }
import ./trim { Slip }

// What drives a stage: `gain` times the sum of the group's input and `shift`, behind `ohms`. A
// fixed divider's own gain moves with the trimmer that loads it, but this doesn't.
pub data Drive { gain: Span, shift: Shift, ohms: Range }

// `goal` is what the stages' targets give together. `lead` is what the fixed stages before the
// trimmed one really do, and `rest` is what those after it do. `shares_reference` is whether any
// fixed stage in the chain uses the trimmed one's reference.
pub data Group { goal: Transfer, lead: Drive, rest: Transfer, shares_reference: Bool }

pub fn Drive.new(source: Range) -> Drive {
  claim result.ohms == source
  claim every ohms: Int, scale: Int, mix: Four {
    if scale > 0 and source.holds_scaled(ohms, scale) and mix.is_mix() {
      result.holds(RealDrive { gain: scale, shift: 0, ohms }, scale, mix)
    }
  }

  Drive { gain: exact(1), shift: no_shift(), ohms: source }
}

// The drive after one more fixed stage. Its offset is taken back to the group's input, which leaves
// out its anchor, since the gain trimmer cancels that.
pub fn Drive.through(self, stage: Stage, parts: Ohms) -> Drive {
  anchor = parts.anchor
  feed = in_series(@ohms, parts.gain)
  Drive {
    gain: @gain.times(gain_of(stage, anchor, feed)),
    shift: @shift.minus(shift_across(stage, parts.offset, feed).times(@gain.inverse())),
    ohms: if stage.kind is :divider { in_parallel(feed, anchor) } else { exactly(0) },
  }
}

// What a slip can multiply a gain or an offset by.
fn factor(slip: Slip) -> Span {
  claim every moved: Exact {
    if admits(slip, moved) { result.holds(moved) }
  }

  between(slip.path, slip.longest(), slip.path, slip.shortest())
}

// The group's gain, with its trimmer slipped.
fn Group.gain(self, slip: Slip) -> Span { @goal.gain.times(factor(slip)) }

// The part of the group's offset that's left to the trimmed stage, once the gain has been left.
pub fn Group.share(self, gain_slip: Slip) -> Shift {
  @goal.shift.minus(@rest.shift).minus(@lead.shift.times(@gain(gain_slip)))
}

// One over the size of the gain that the trimmed stage needs.
pub fn Group.gain_ratio(self, stage: Stage) -> Ratio? {
  rounded(@lead.gain.times(@rest.gain).times(@goal.gain.inverse()).times(exact(stage.polarity())))
}

// The reference over the offset that the trimmed stage needs. Returns none if that may have the
// wrong sign.
pub fn Group.offset_ratio(self, offset: Offset, gain_slip: Slip) -> Ratio? {
  size = @share(gain_slip).times(@back(offset))
  if not size.is_positive() { return none }
  rounded(@reference(offset).over(size).coarse_hull(finest_over))
}

// What turns the trimmed stage's share into the size of its own offset.
fn Group.back(self, offset: Offset) -> Span {
  @rest.gain.inverse().times(exact(offset.shift.sign()))
}

// Corners would do for any reference, but they double the work for each anchor. One that only
// trimmers use can do without, since every slip is worst at its low end.
fn Group.reference(self, offset: Offset) -> Shift {
  claim every references: RealReferences, volts: Exact {
    if volts.bottom > 0 and references.feed(offset, volts.top, volts.bottom) {
      result.holds(volts, mix_of(references, volts.bottom))
    }
  } by {
    prove span_of(offset.reference.range()).holds(volts)
  }

  if @shares_reference { reference_of(offset) } else { Shift(span_of(offset.reference.range())) }
}

// What the offset trimmer's slip adds to the group's output. Its arm is set longer for a larger
// reference, so each corner has its own path.
pub fn Group.offset_error(self, stage: Stage, anchor: Range, slips: Slips) -> Shift {
  offset = stage.offset() else return no_shift()
  share = @share(slips.gain)
  ratios = @reference(offset).over(share.times(@back(offset)))
  slipped(share, slips_at(ratios, anchor, slips.offset.off_by))
}

fn slips_at(ratios: Shift, anchor: Range, off_by: Int) -> Corners<Slip> {
  claim are_slips_at(result, ratios, anchor, off_by)

  ratios.spans.map(ratio => Slip { path: least_path(ratio, anchor), off_by })
}

fn least_path(ratio: Span, anchor: Range) -> Int {
  claim result * ratio.over.value() <= anchor.low * ratio.low.value()

  ratio.low.mul_int(anchor.low).div_rounded(ratio.over, :floor)?.to_int()
    else panic("the arm reaches it")
}

fn slipped(share: Shift, slips: Corners<Slip>) -> Shift {
  claim is_slipped(result, share, slips)

  Shift { spans: share.spans.zip(slips, (span, slip) => excess(slip).times(span)) }
}

// What a slip can add to an offset, as a share of it.
fn excess(slip: Slip) -> Span {
  claim every moved: Exact {
    if admits(slip, moved) { result.holds(moved.minus(frac(1, 1))) }
  }

  factor(slip).minus(exact(1))
}

const finest_over = 1_000_000_000_000_000

// Rounds outward. Returns none if it's more than any two resistances are apart.
fn rounded(span: Span) -> Ratio? {
  claim if result is some(ratio) { encloses(ratio, span) }

  rounded_to(span, finest_over) else rounded_to(span, 1_000_000_000)
}

fn rounded_to(span: Span, over: Int) -> Ratio? {
  claim if result is some(ratio) { encloses(ratio, span) }

  low = try (try span.low.mul_int(over).div_rounded(span.over, :floor)).to_int()
  high = try (try span.high.mul_int(over).div_rounded(span.over, :ceiling)).to_int()
  Ratio { times: Range { low, high }, over }
}

// Bounds on a group's output. The outputs of its stages are worked back from that, since going
// forward would count the tolerances that the trimmers cancel.
pub type Outflow =
  | whole(Signal)   // An offset trimmer has made up for every offset.
  | so_far(Signal)  // This leaves out the offsets of the stages that are still to come.

// `error` is what the offset trimmer's slip adds.
pub fn Group.outflow(self, stage: Stage, input: Signal, gain_slip: Slip, error: Shift) -> Outflow {
  gain = @gain(gain_slip)
  if stage.offset() is none { return :so_far(input.shifted(@lead.shift).scaled(gain)) }
  :whole(input.scaled(gain).shifted(@goal.shift.plus(error)))
}

// Takes in a fixed stage, which has `rest` after it.
pub fn Outflow.past(self, own: Transfer, rest: Transfer) -> Outflow {
  match self {
    :whole(_) => self
    :so_far(signal) => :so_far(signal.shifted(own.shift.times(rest.gain)))
  }
}

// The output of the stage that has `rest` after it.
pub fn Outflow.before(self, rest: Transfer) -> Signal {
  match self {
    :whole(signal) => signal.shifted(rest.shift.negated()).scaled(rest.gain.inverse())
    :so_far(signal) => signal.scaled(rest.gain.inverse())
  }
}
