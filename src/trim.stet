// Whether an arm's trimmer can give a stage the resistance that it needs, and how exactly.
import ./parts { Arm, Trimmer }
import ./tolerance { Range, exactly }

// How many degrees from the right place the builder may leave a trimmer's screw.
pub type Precision = Int where 0 <= it <= 360

// What a stage needs of an arm, over all tolerances. The current flows through the source, the arm
// and then the leg, and the stage is on target when the first two add up to `feed`.
// The arm and the leg together have to stay within `impedance`.
pub data Need {
  feed: Range,
  source: Range = exactly(0),
  leg: Range = exactly(0),
  impedance: Range? = none,
}

// A gain or an offset is inversely proportional to a resistance, which is at least `path` when it's
// on target, and may be left `off_by` from there.
pub data Slip { path: Int, off_by: Int } where 0 <= off_by < path

pub const no_slip = Slip { path: 1, off_by: 0 }

pub fn Slip.shortest(self) -> Int { @path - @off_by }
pub fn Slip.longest(self) -> Int { @path + @off_by }

// Whether this slip is no larger a share of its path than the other.
pub fn Slip.is_within(self, other: Slip) -> Bool {
  i128(@off_by) * other.path <= i128(other.off_by) * @path
}

// Whether this slip could make `actual` of what should have been `target`.
pub spec fn Slip.allows(self, actual: Int, target: Int) -> Bool {
  @keeps_above(actual, target) and @keeps_above(-actual, -target)
}

pub spec fn Slip.keeps_above(self, actual: Int, target: Int) -> Bool {
  target * @path <= actual * if target < 0 { @path - @off_by } else { @path + @off_by }
}

// How a trimmer ends up on calibrated boards.
pub data Trim {
  // Its positions at the tolerance extremes, as fractions of its travel.
  lowest: F64,
  highest: F64,
  slip: Slip,
  // The resistance that the arm and the leg present to whatever drives them.
  input: Range,
}

// The least and the most resistance that the arm has to be set to. They're negative if the source
// is too much by itself.
pub fn Need.low(self) -> Int { @feed.low - @source.high }
pub fn Need.high(self) -> Int { @feed.high - @source.low }

// The least resistance of the whole path, which is where a slip matters most.
pub fn Need.path(self) -> Int { @feed.low + @leg.low }

pub fn Need.least_input(self) -> Int { @low() + @leg.low }
pub fn Need.most_input(self) -> Int { @high() + @leg.high }

// The input resistance, with the trimmer left up to `slip` off.
pub fn Need.input(self, slip: Int) -> Range {
  Range { low: @least_input() - slip, high: @most_input() + slip }
}

pub fn Need.is_reached(self, network: Range, track: Range) -> Bool {
  network.high <= @low() and i128(network.low) + track.low >= @high()
}

// The most resistance by which a trimmer may be left off its setting.
pub fn slip(trimmer: Trimmer, precision: Precision) -> Int {
  trimmer.track.range().times(exactly(precision), trimmer.travel).high
}

// A trimmer so coarse that a slip could short the whole input can't be set to anything. Nor may a
// slip take the input out of its wanted range.
pub fn Need.can_bear(self, slip: Int) -> Bool {
  if slip >= @least_input() { return false }
  wanted = @impedance else return true
  wanted.low <= @least_input() - slip and @most_input() + slip <= wanted.high
}

// Returns none if the arm can't be set to what's needed on every board.
pub fn Need.trim(self, arm: Arm, precision: Precision) -> Trim? {
  claim if result is not none {
    arm.trimmer is some(trimmer) and @is_reached(arm.network.range(), trimmer.track.range())
  }

  trimmer = try arm.trimmer
  network = arm.network.range()
  track = trimmer.track.range()
  off_by = slip(trimmer, precision)
  if not @is_reached(network, track) or not @can_bear(off_by) { return none }

  Trim {
    lowest: F64(@low() - network.high) / F64(track.high),
    highest: F64(@high() - network.low) / F64(track.low),
    slip: Slip { path: @path(), off_by },
    input: @input(off_by),
  }
}
