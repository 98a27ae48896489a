// A trimmed stage and the fixed stages that it makes up for. They're calibrated as one, so the
// trimmed stage's own gain and offset have to be whatever the fixed ones leave to it.
part proofs/group

import ./band { Band, Place, has_equal }
import ./circuit { RealDrive, RealStage, RealTransfer, Socket, Voltage, polarity }
import ./fixed {
  Ohms, gain_holds, gain_of, has_offset, is_plain, ohms_of, real_gain, real_shift, shift_across,
  shift_holds,
}
import ./span { Exact, Span, Transfer, between, equal_holds, exact, frac, span_of }
import ./stage { Build, Offset, Slips, Stage, network_is_in_range, part_is_in_range }
import ./tolerance { Range, Ratio, exactly, in_parallel, in_series, parallel_is_in_range }
import ./trim { Slip }

// What drives a stage: `gain` times the sum of the group's input and `shift`, behind `ohms`. A
// fixed divider's own gain moves with the trimmer that loads it, but this doesn't.
pub data Drive { gain: Span, shift: Span, ohms: Range }

// `goal` is what the stages' targets give together. `lead` is what the fixed stages before the
// trimmed one really do, and `rest` is what those after it do.
pub data Group { goal: Transfer, lead: Drive, rest: Transfer }

pub fn Drive.new(source: Range) -> Drive {
  claim result.ohms == source
  claim every ohms: Int, scale: Int {
    if scale > 0 and source.holds_scaled(ohms, scale) {
      result.holds(RealDrive { gain: scale, shift: 0, ohms }, scale)
    }
  } by {
    if scale > 0 { equal_holds(result.shift, frac(0, 1), frac(0, scale)) }
  }

  Drive { gain: exact(1), shift: exact(0), ohms: source }
}

// The drive after one more fixed stage. Its offset is taken back to the group's input, which leaves
// out its anchor, since the gain trimmer cancels that.
pub fn Drive.through(self, stage: Stage, parts: Ohms) -> Drive {
  anchor = parts.anchor
  feed = in_series(@ohms, parts.gain)
  Drive {
    gain: @gain.times(gain_of(stage, anchor, feed)),
    shift: @shift.minus(shift_across(stage, parts.offset, feed).times(@gain.inverse())),
    ohms: if stage.kind is :divider { in_parallel(feed, anchor) } else { exactly(0) },
  }
}

// What a slip can multiply a gain or an offset by.
fn factor(slip: Slip) -> Span {
  claim every moved: Exact {
    if admits(slip, moved) { result.holds(moved) }
  }

  between(slip.path, slip.longest(), slip.path, slip.shortest())
}

// The group's gain, with its trimmer slipped.
fn Group.gain(self, slip: Slip) -> Span { @goal.gain.times(factor(slip)) }

// The part of the group's offset that's left to the trimmed stage, once the gain has been left.
pub fn Group.share(self, gain_slip: Slip) -> Span {
  @goal.shift.minus(@rest.shift).minus(@lead.shift.times(@gain(gain_slip)))
}

// One over the size of the gain that the trimmed stage needs.
pub fn Group.gain_ratio(self, stage: Stage) -> Ratio? {
  rounded(@lead.gain.times(@rest.gain).times(@goal.gain.inverse()).times(exact(stage.polarity())))
}

// The reference over the offset that the trimmed stage needs. Returns none if that may have the
// wrong sign.
pub fn Group.offset_ratio(self, offset: Offset, gain_slip: Slip) -> Ratio? {
  size = @share(gain_slip).times(@rest.gain.inverse()).times(exact(offset.shift.sign()))
  if size.low.sign() <= 0 { return none }
  rounded(span_of(offset.reference.range()).times(size.inverse()))
}

// Rounds outward. Returns none if it's more than any two resistances are apart.
fn rounded(span: Span) -> Ratio? {
  claim if result is some(ratio) { encloses(ratio, span) }

  rounded_to(span, 1_000_000_000_000_000) else rounded_to(span, 1_000_000_000)
}

fn rounded_to(span: Span, over: Int) -> Ratio? {
  claim if result is some(ratio) { encloses(ratio, span) }

  low = try (try span.low.mul_int(over).div_rounded(span.over, :floor)).to_int()
  high = try (try span.high.mul_int(over).div_rounded(span.over, :ceiling)).to_int()
  Ratio { times: Range { low, high }, over }
}

// Bounds on a group's output. The outputs of its stages are worked back from that, since going
// forward would count the tolerances that the trimmers cancel.
pub type Outflow =
  | whole(Band)   // An offset trimmer has made up for every offset.
  | so_far(Band)  // This leaves out the offsets of the stages that are still to come.

pub fn Group.outflow(self, stage: Stage, input: Band, slips: Slips) -> Outflow {
  gain = @gain(slips.gain)
  if stage.offset() is none { return :so_far(input.shifted(@lead.shift).scaled(gain)) }

  error = factor(slips.offset).minus(exact(1)).times(@share(slips.gain))
  :whole(input.scaled(gain).shifted(@goal.shift.plus(error)))
}

// Takes in a fixed stage, which has `rest` after it.
pub fn Outflow.past(self, own: Transfer, rest: Transfer) -> Outflow {
  match self {
    :whole(_) => self
    :so_far(band) => :so_far(band.shifted(own.shift.times(rest.gain)))
  }
}

// The output of the stage that has `rest` after it.
pub fn Outflow.before(self, rest: Transfer) -> Band {
  match self {
    :whole(band) => band.shifted(rest.shift.negated()).scaled(rest.gain.inverse())
    :so_far(band) => band.scaled(rest.gain.inverse())
  }
}
