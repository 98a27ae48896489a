// One divider or summing amplifier, and the calibration of the parts that are chosen for it.
//
//   divider:    in ── gain arm ──┬── out      amplifier:   in ── gain arm ──┬── anchor ── out
//                                │                                          │
//                             anchor                reference ─ offset arm ─┴── inverting input
//                                │
//                             ground
//
// The anchor has no trimmer, so an amplifier's gain and offset can be set independently.
part proofs/stage

import ./parts { Arm, Network, Part }
import ./tolerance { Range, Rated, exactly, in_parallel }
import ./trim { Need, Precision, Trim }

// No stage scales a signal or a reference by more than this, or by less than its inverse.
pub const max_ratio = 10_000

// The size of a gain, as an exact fraction. An amplifier also inverts.
pub data Gain { top: Size, bottom: Size } where is_within_ratio(top, bottom)

pub fn is_within_ratio(a: Size, b: Size) -> Bool {
  a > 0 and b > 0 and a.ceil_div(max_ratio) <= b and b.ceil_div(max_ratio) <= a
}

// What an amplifier adds to its output, and the size of the reference that it's made from, which
// has the other sign. Both are in microvolts.
pub data Offset { shift: Int, reference: Rated } where shift != 0

pub type Kind = divider | amplifier(Offset?)

pub data Stage {
  name: Text,
  kind: Kind,
  gain: Gain,
  impedance: Range? = none,  // What its input resistance has to stay within.
} where kind is not :divider or gain.top < gain.bottom

// The resistance that's in series with a stage's input, and the one from its output to ground.
pub data Surroundings { source: Range, load: Range? }

pub data Build { anchor: Network, gain: Arm, offset: Arm? = none }

pub data Calibration { gain: Trim, offset: Trim? }

// How many places in the stage hold this part.
pub spec fn Build.uses(self, part: Part) -> Int {
  @anchor.uses(part) + @gain.uses(part) + if @offset is some(arm) { arm.uses(part) } else { 0 }
}

pub fn Build.parts(self) -> List<Part> {
  claim every part: Part { result.count(used => used == part) == @uses(part) }

  var parts = @anchor.parts() + @gain.parts()
  if @offset is some(arm) { parts += arm.parts() }
  parts
}

pub fn Stage.offset(self) -> Offset? {
  match @kind {
    :divider => none
    :amplifier(offset) => offset
  }
}

pub fn Stage.signed_gain(self) -> F64 {
  size = F64(@gain.top) / F64(@gain.bottom)
  if @kind is :divider { size } else { -size }
}

pub fn Stage.shift_volts(self) -> F64 { F64(@offset()?.shift else 0) / 1e6 }

pub fn Stage.gain_need(self, anchor: Range, around: Surroundings) -> Need {
  claim result.source == around.source
  claim every board: Board {
    if board.is_within(anchor, around) and board.meets(result) {
      @gain_is_spanned(board, around.load is not none)
    }
  } by {
    if board.is_within(anchor, around) and board.meets(result) {
      spec least = board.source + board.fixed
      spec most = least + board.track
      if @kind is :divider and around.load is not none {
        small_upper_gives_enough_gain(@gain, board, result.leg.low, least)
        large_upper_gives_little_enough_gain(@gain, board, result.leg.high, most)
      }
    }
  }

  source = around.source
  match @kind {
    :amplifier(_) => Need { feed: anchor.times(exactly(@gain.bottom), @gain.top), source }
    :divider => {
      leg = if around.load is some(load) { in_parallel(anchor, load) } else { anchor }
      Need { feed: leg.times(exactly(@gain.bottom - @gain.top), @gain.top), source, leg }
    }
  }
}

pub fn Offset.need(self, anchor: Range) -> Need {
  claim result.source == exactly(0)
  claim every board: Board, reference: Int {
    if anchor.holds(board.anchor)
        and @reference.range().holds(reference)
        and board.fixed <= result.feed.low
        and board.fixed + board.track >= result.feed.high {
      @is_spanned(board, reference)
    }
  }

  Need { feed: anchor.times(@reference.range(), @shift.abs()) }
}

pub fn Stage.suits_impedance(self, need: Need) -> Bool {
  wanted = @impedance else return true
  wanted.low <= need.least_input() and need.most_input() <= wanted.high
}

// Returns none unless each trimmer reaches its target on every board.
pub fn Stage.calibrate(
  self,
  build: Build,
  around: Surroundings,
  precision: Precision,
) -> Calibration? {
  claim every board: Board {
    if result is not none and board.is_possible(build.anchor, build.gain, around) {
      @gain_is_spanned(board, around.load is not none)
    }
  }

  claim if result is not none and @offset() is some(offset) {
    build.offset is some(arm) and every board: Board, reference: Int {
      if board.is_possible(build.anchor, arm, around)
          and offset.reference.range().holds(reference) {
        offset.is_spanned(board, reference)
      }
    }
  }

  anchor = build.anchor.range()
  need = @gain_need(anchor, around)
  if not @suits_impedance(need) { return none }
  gain = try need.trim(build.gain, precision)
  match (@offset(), build.offset) {
    (none, none) => Calibration { gain, offset: none }
    (some(offset), some(arm)) => Calibration {
      gain,
      offset: try offset.need(anchor).trim(arm, precision),
    }
    _ => none
  }
}

// The real resistances around one arm, on one board.
pub spec data Board { anchor: Int, fixed: Int, track: Int, source: Int, load: Int }

pub spec fn Board.is_possible(self, anchor: Network, arm: Arm, around: Surroundings) -> Bool {
  @is_within(anchor.range(), around)
    and arm.fixed.range().holds(@fixed)
    and arm.trimmer.track.range().holds(@track)
}

pub spec fn Board.is_within(self, anchor: Range, around: Surroundings) -> Bool {
  anchor.holds(@anchor)
    and around.source.holds(@source)
    and if around.load is some(load) { load.holds(@load) }
}

pub spec fn Board.meets(self, need: Need) -> Bool {
  @source + @fixed <= need.feed.low and @source + @fixed + @track >= need.feed.high
}

// The gain is at least the target at one end of the trimmer, and at most the target at the other.
pub spec fn Stage.gain_is_spanned(self, board: Board, is_loaded: Bool) -> Bool {
  @gain_surplus(board, is_loaded, 0) >= 0 and @gain_surplus(board, is_loaded, board.track) <= 0
}

// Has the sign of the gain less its target, with the trimmer set to `wiper`. These are the textbook
// formulas, with the divisions multiplied out.
pub spec fn Stage.gain_surplus(self, board: Board, is_loaded: Bool, wiper: Int) -> Int {
  upper = board.source + board.fixed + wiper
  if @kind is not :divider { return board.anchor * @gain.bottom - upper * @gain.top }
  if not is_loaded {
    return board.anchor * @gain.bottom - (upper + board.anchor) * @gain.top
  }

  product = board.anchor * board.load
  product * @gain.bottom - (upper * (board.anchor + board.load) + product) * @gain.top
}

// Likewise for the offset, which is the reference times the anchor over the arm.
pub spec fn Offset.is_spanned(self, board: Board, reference: Int) -> Bool {
  board.fixed * @shift.abs()
    <= board.anchor * reference
    <= (board.fixed + board.track) * @shift.abs()
}
