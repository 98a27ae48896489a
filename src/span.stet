// A gain or a voltage that differs from board to board, between two exact fractions. A chain of
// gains can be too large or too small for an Int, and rounding could add to a printed error.
part proofs/span

import big { Integer }
import ./fraction { Fraction, greater, lesser }
import ./tolerance { Range }

// From `low / over` to `high / over`.
pub data Span { low: Integer, high: Integer, over: Integer } where over.sign() > 0

// A real value, in a proof. Either part may be negative.
pub spec data Exact { top: Int, bottom: Int }

pub spec fn frac(top: Int, bottom: Int) -> Exact { Exact { top, bottom } }

pub spec fn Span.holds(self, value: Exact) -> Bool {
  opaque

  claim if result { value.bottom != 0 }

  is_at_most(@low.value(), @over.value(), value.upright())
    and is_at_most(-@high.value(), @over.value(), value.upright().negated())
}

pub fn Span.new(low: Int, high: Int, over: Int = 1) -> Span {
  claim result.low.value() == low and result.high.value() == high and result.over.value() == over

  Span { low: Integer.from_int(low), high: Integer.from_int(high), over: Integer.from_int(over) }
}

pub fn exact(top: Int, over: Int = 1) -> Span {
  claim result.holds(frac(top, over))

  Span(top, top, over)
}

pub fn span_of(range: Range) -> Span {
  claim every value: Int, scale: Int {
    if scale > 0 and range.holds_scaled(value, scale) { result.holds(frac(value, scale)) }
  }

  Span(range.low, range.high)
}

// From `low_top / low_over` to `high_top / high_over`.
pub fn between(low_top: Int, low_over: Int, high_top: Int, high_over: Int) -> Span {
  require low_over > 0 and high_over > 0
  claim every value: Exact {
    if is_at_most(low_top, low_over, value) and is_at_most(-high_top, high_over, value.negated()) {
      result.holds(value)
    }
  } by {
    mul_monotonic(
      min(value.top * high_over, high_top * value.bottom),
      high_top * value.bottom,
      low_over,
    )
  }

  Span {
    low: Integer.from_int(low_top).mul_int(high_over),
    high: Integer.from_int(high_top).mul_int(low_over),
    over: Integer.from_int(low_over).mul_int(high_over),
  }
}

pub fn quotient(top: Range, bottom: Range) -> Span {
  between(top.low, bottom.high, top.high, bottom.low)
}

pub fn Span.lowest(self) -> Fraction { Fraction { top: @low, bottom: @over } }
pub fn Span.highest(self) -> Fraction { Fraction { top: @high, bottom: @over } }

// How far it gets from zero, for estimates.
pub fn Span.reach(self) -> F64 { max(-@lowest().to_float(), @highest().to_float()) }

// How long its numbers are, for estimates of work.
pub fn Span.words(self) -> Int { @over.magnitude.limbs.size }

pub fn Span.is_zero(self) -> Bool { @low.is_zero() and @high.is_zero() }

pub fn Span.negated(self) -> Span {
  claim every x: Exact {
    if @holds(x) { result.holds(x.negated()) }
  }

  Span { low: @high.neg(), high: @low.neg(), over: @over }
}

// Most offsets are zero, and skipping them keeps the numbers short.
pub fn Span.plus(self, other: Span) -> Span {
  claim every x: Exact, y: Exact {
    if @holds(x) and other.holds(y) { result.holds(x.plus(y)) }
  } by {
    if @holds(x) and other.holds(y) {
      if other.is_zero() {
        zero_holds_zero(other, y)
        equal_holds(self, x, x.plus(y))
      } else if @is_zero() {
        zero_holds_zero(self, x)
        equal_holds(other, y, x.plus(y))
      } else {
        sum_holds(self, other, result, x, y)
      }
    }
  }

  if other.is_zero() { return self }
  if @is_zero() { return other }

  Span {
    low: @low.mul(other.over).add(other.low.mul(@over)),
    high: @high.mul(other.over).add(other.high.mul(@over)),
    over: @over.mul(other.over),
  }
}

pub fn Span.minus(self, other: Span) -> Span {
  claim every x: Exact, y: Exact {
    if @holds(x) and other.holds(y) { result.holds(x.minus(y)) }
  }

  @plus(other.negated())
}

// A gain is never zero, so it has the same sign on every board.
pub fn Span.times(self, gain: Span) -> Span {
  claim every x: Exact, y: Exact {
    if @holds(x) and gain.holds(y) { result.holds(x.times(y)) }
  } by {
    if @holds(x) and gain.holds(y) {
      if @is_zero() {
        zero_holds_zero(self, x)
        equal_holds(self, x, x.times(y))
      }

      prove x.times(y.negated()).negated() == x.times(y)
    }
  }

  if @is_zero() { return self }
  if gain.low.negative { @scaled(gain.negated()).negated() } else { @scaled(gain) }
}

fn Span.scaled(self, size: Span) -> Span {
  require not size.low.negative
  claim every x: Exact, y: Exact {
    if @holds(x) and size.holds(y) { result.holds(x.times(y)) }
  } by {
    if @holds(x) and size.holds(y) { product_holds(self, size, result, x, y) }
  }

  Span {
    low: @low.mul(if @low.negative { size.high } else { size.low }),
    high: @high.mul(if @high.negative { size.low } else { size.high }),
    over: @over.mul(size.over),
  }
}

pub fn Span.inverse(self) -> Span {
  require @low.sign() > 0 or @high.sign() < 0
  claim every x: Exact {
    if @holds(x) { result.holds(x.inverse()) }
  } by {
    if @holds(x) { inverse_holds(self, result, x) }
  }

  Span { low: @over.mul(@low), high: @over.mul(@high), over: @low.mul(@high) }
}

// Rounds outward, to fractions over `over`.
pub fn Span.coarsened(self, over: Int) -> Span {
  require over > 0
  claim every x: Exact {
    if @holds(x) { result.holds(x) }
  } by {
    coarser_is_at_most(@low.value(), @over.value(), result.low.value(), over, x.upright())
    coarser_is_at_most(
      -@high.value(),
      @over.value(),
      -result.high.value(),
      over,
      x.upright().negated(),
    )
  }

  Span {
    low: @low.mul_int(over).div_rounded(@over, :floor) else panic("the bottom isn't 0"),
    high: @high.mul_int(over).div_rounded(@over, :ceiling) else panic("the bottom isn't 0"),
    over: Integer.from_int(over),
  }
}

// The least span that has both in it.
pub fn Span.hull(self, other: Span) -> Span {
  claim every x: Exact {
    if @holds(x) or other.holds(x) { result.holds(x) }
  } by {
    if @holds(x) { wider_holds(self, result, other.over.value(), x) }
    if other.holds(x) { wider_holds(other, result, @over.value(), x) }
  }

  Span {
    low: lesser(@low.mul(other.over), other.low.mul(@over)),
    high: greater(@high.mul(other.over), other.high.mul(@over)),
    over: @over.mul(other.over),
  }
}

fn ends(span: Span) -> (F64, F64) { (span.lowest().to_float(), span.highest().to_float()) }

test "a result has the worst ends of both spans, whatever their signs" {
  (low, high, gain) = each((1, 3, 1), (-3, -1, 1), (-1, 3, 1), (0, 0, 1), (1, 3, -1), (-1, 3, -1))
  span = Span(low, high, 4)
  factor = Span(2, 8).times(exact(gain))
  corners = [low * 2, low * 8, high * 2, high * 8].map(corner => corner * gain).sorted()
  expect ends(span.times(factor)) == (F64(corners[0]) / 4.0, F64(corners[3]) / 4.0)
  expect ends(span.minus(Span(1, 3, 2))) == (F64(low - 6) / 4.0, F64(high - 2) / 4.0)
  expect ends(factor.inverse()) == if gain > 0 { (0.125, 0.5) } else { (-0.5, -0.125) }
}
