// Values that are only known to within a tolerance. Resistances are whole micro-ohms and voltages
// are whole microvolts. A range is always rounded outward, so it holds the exact answer.

// Parts per million, up to 50%.
pub type Tolerance = Int where 0 <= it <= 500_000

// A marked value, and how far the real one may be from it.
pub data Rated { nominal: Size, tolerance: Tolerance = 0 }

pub data Range { low: Int, high: Int } where 0 <= low <= high

pub const million = 1_000_000

pub spec fn Range.holds(self, value: Int) -> Bool { @low <= value <= @high }

// The same, for a value that's counted in units of 1/scale.
pub spec fn Range.holds_scaled(self, value: Int, scale: Int) -> Bool {
  @low * scale <= value <= @high * scale
}

pub fn Rated.range(self) -> Range {
  claim result.low * 1_000_000 <= @nominal * (1_000_000 - @tolerance)
  claim result.high * 1_000_000 >= @nominal * (1_000_000 + @tolerance)

  Range {
    low: times_down(@nominal, million - @tolerance, million),
    high: times_up(@nominal, million + @tolerance, million),
  }
}

pub fn in_series(a: Range, b: Range) -> Range {
  claim result.low == a.low + b.low and result.high == a.high + b.high

  Range { low: a.low + b.low, high: a.high + b.high }
}

pub fn in_parallel(a: Range, b: Range) -> Range {
  require a.low > 0 and b.low > 0

  // Any two values from the ranges have a product over sum that's in the result.
  claim every x: Int, y: Int {
    if a.holds(x) and b.holds(y) { result.low * (x + y) <= x * y <= result.high * (x + y) }
  } by {
    // Move from each corner to (x, y) by changing one resistance, and then the other.
    if a.holds(x) and b.holds(y) {
      parallel_stays_above(result.low, a.low, x, b.low)
      parallel_stays_above(result.low, b.low, y, x)
      parallel_stays_below(result.high, a.high, x, b.high)
      parallel_stays_below(result.high, b.high, y, x)
    }
  }

  Range {
    low: times_down(a.low, b.low, a.low + b.low),
    high: times_up(a.high, b.high, a.high + b.high),
  }
}

// The same for fractions: `together` is `x` and `y` in parallel, all in units of 1/scale.
pub proof fn parallel_is_in_range(a: Range, b: Range, x: Int, y: Int, together: Int, scale: Int) {
  require a.low > 0, b.low > 0, scale > 0, a.holds_scaled(x, scale), b.holds_scaled(y, scale)
  require together * (x + y) == x * y
  claim in_parallel(a, b).holds_scaled(together, scale)

  spec pair = in_parallel(a, b)
  mul_monotonic(pair.low * (a.low + b.low), a.low * b.low, scale * scale)
  mul_monotonic(a.high * b.high, pair.high * (a.high + b.high), scale * scale)

  // As in `in_parallel`, move from each corner to (x, y) one resistance at a time.
  parallel_stays_above(pair.low * scale, a.low * scale, x, b.low * scale)
  parallel_stays_above(pair.low * scale, b.low * scale, y, x)

  // The same from the high corner.
  parallel_stays_below(pair.high * scale, a.high * scale, x, b.high * scale)
  parallel_stays_below(pair.high * scale, b.high * scale, y, x)
}

// Raising one of two parallel resistances never lowers the pair.
proof fn parallel_stays_above(bound: Int, from: Int, to: Int, other: Int) {
  require 0 < from <= to, 0 < other, bound * (from + other) <= from * other
  claim bound * (to + other) <= to * other
}

// Lowering one never raises it.
proof fn parallel_stays_below(bound: Int, from: Int, to: Int, other: Int) {
  require 0 < to <= from, 0 < other, bound * (from + other) >= from * other
  claim bound * (to + other) >= to * other
}

// Multiplies by a factor that's itself a range, and divides by an exact number.
pub fn Range.times(self, factor: Range, over: Int) -> Range {
  require over > 0
  claim result.low * over <= @low * factor.low and result.high * over >= @high * factor.high

  Range { low: times_down(@low, factor.low, over), high: times_up(@high, factor.high, over) }
}

// A multiplier from `times.low / over` to `times.high / over`.
pub data Ratio { times: Range, over: Int } where over > 0

pub spec fn Ratio.holds(self, top: Int, bottom: Int) -> Bool {
  bottom > 0 and @times.low * bottom <= top * @over <= @times.high * bottom
}

// Ten gigohms is far more than any arm and its source can add up to.
const unreachable = 10_000_000_000_000_000

// Returns none if the product is out of every arm's reach.
pub fn Ratio.applied_to(self, ohms: Range) -> Range? {
  claim if result is some(range) {
    range.low * @over <= ohms.low * @times.low and range.high * @over >= ohms.high * @times.high
  }

  if i128(ohms.high) * @times.high > i128(unreachable) * @over { return none }
  ohms.times(@times, @over)
}

// Returns none if that may be negative.
pub fn Ratio.less_one(self) -> Ratio? {
  if @times.low < @over { return none }
  Ratio { times: Range { low: @times.low - @over, high: @times.high - @over }, over: @over }
}

pub fn exactly(value: Int) -> Range {
  require value >= 0

  Range { low: value, high: value }
}

// The limits on input keep each result in an Int.
fn times_down(value: Int, factor: Int, over: Int) -> Int {
  Int((i128(value) * factor).floor_div(over))
}

fn times_up(value: Int, factor: Int, over: Int) -> Int {
  Int((i128(value) * factor + over - 1).floor_div(over))
}

test "a tolerance spreads a value both ways, rounding outward" {
  expect Rated { nominal: 1000, tolerance: 10_000 }.range() == Range { low: 990, high: 1010 }
  expect Rated { nominal: 1001, tolerance: 10_000 }.range() == Range { low: 990, high: 1012 }
  expect Rated { nominal: 1001 }.range() == exactly(1001)
}

test "resistances combine in series and in parallel" {
  a = Range { low: 90, high: 110 }
  expect in_series(a, exactly(5)) == Range { low: 95, high: 115 }
  expect in_parallel(a, a) == Range { low: 45, high: 55 }
  expect in_parallel(exactly(100), exactly(200)) == Range { low: 66, high: 67 }
}

test "a product takes the extremes of both ranges" {
  expect Range { low: 9, high: 11 }.times(Range { low: 2, high: 4 }, 5) == Range { low: 3, high: 9 }
}
