// Bounds on a voltage over all boards, as the input goes from its lowest to its highest. They're
// exact fractions of a microvolt, because a float can lose a small slip in a large voltage.
part proofs/band

import big { Integer }
import ./corners { Corner, Four, Spots, four, mean_is_above }
import ./fraction { Fraction, greater, lesser }
import ./group { admits }
import ./span {
  Exact, Span, equal_is_above, frac, is_at_most, lower_is_at_most, sum_is_above, upright_ops,
  zero_holds_zero,
}
import ./stage { Gain }
import ./trim { Slip }

// A straight line, from `first / over` at the lowest input to `last / over` at the highest.
data Line { first: Integer, last: Integer, over: Integer } where over.sign() > 0

// The voltage is never below `floor`, and its negative is never below `mirror`. So both sides are
// worked out in the same way.
pub type Band { floor: Line, mirror: Line }

pub data Swing { low: Fraction, high: Fraction }

// `volts` is in units of 1/scale of a microvolt.
pub spec fn Swing.holds(self, volts: Int, scale: Int) -> Bool {
  @low.top.value() * scale <= volts * @low.bottom.value()
    and volts * @high.bottom.value() <= @high.top.value() * scale
}

// A swing in volts, for estimates and for showing.
pub data Volts { low: F64, high: F64 }

pub fn Swing.volts(self) -> Volts {
  Volts { low: @low.to_float() / 1e6, high: @high.to_float() / 1e6 }
}

// A voltage that's the same on every board.
pub fn Band.new(first: Int, last: Int) -> Band {
  claim result.exact() == straight(first, last)

  over = Integer.from_int(1)
  floor = Line { first: Integer.from_int(first), last: Integer.from_int(last), over }
  Band { floor, mirror: Line { first: floor.first.neg(), last: floor.last.neg(), over } }
}

pub fn Band.negated(take self) -> Band {
  claim result.exact() == (old self).exact().negated()
  claim every x: Exact, place: Place {
    if (old self).has(x, place) { result.has(x.negated(), place) }
  }

  Band { floor, mirror } = take self
  Band { floor: mirror, mirror: floor }
}

pub fn Band.plus(self, other: Band) -> Band {
  claim result.exact() == @exact().plus(other.exact())
  claim every x: Exact, y: Exact, place: Place {
    if @has(x, place) and other.has(y, place) { result.has(x.plus(y), place) }
  } by {
    sum_has(self, other, result, x, y, place)
  }

  Band { floor: @floor.plus(other.floor), mirror: @mirror.plus(other.mirror) }
}

// Multiplies by a gain that's set by a trimmer, which may have slipped either way.
pub fn Band.times(self, gain: Gain, slip: Slip) -> Band {
  claim result.exact() == @exact().times(gain, slip)
  claim every x: Exact, moved: Exact, place: Place {
    if @has(x, place) and admits(slip, moved) {
      result.has(x.times(frac(gain.top, gain.bottom).times(moved)), place)
    }
  }

  aim = i128(gain.top) * slip.path
  factor = Span {
    low: Integer.from_i128(aim).mul_int(slip.shortest()),
    high: Integer.from_i128(aim).mul_int(slip.longest()),
    over: Integer.from_i128(i128(gain.bottom) * slip.shortest()).mul_int(slip.longest()),
  }

  prove is_for(factor, gain, slip)
  prove every moved: Exact {
    if admits(slip, moved) { factor.holds(frac(gain.top, gain.bottom).times(moved)) }
  } by {
    factor_holds(factor, gain, slip, moved)
  }

  @sized(factor)
}

// Multiplies by a gain, which has the same sign on every board.
pub fn Band.scaled(self, gain: Span) -> Band {
  claim every x: Exact, y: Exact, place: Place {
    if @has(x, place) and gain.holds(y) { result.has(x.times(y), place) }
  } by {
    prove x.times(y.negated()).negated() == x.times(y)
  }

  if gain.low.negative { @sized(gain.negated()).negated() } else { @sized(gain) }
}

fn Band.sized(self, factor: Span) -> Band {
  require not factor.low.negative
  claim every gain: Gain, slip: Slip {
    if is_for(factor, gain, slip) { result.exact() == @exact().times(gain, slip) }
  }

  claim every x: Exact, y: Exact, place: Place {
    if @has(x, place) and factor.holds(y) { result.has(x.times(y), place) }
  } by {
    if @has(x, place) and factor.holds(y) { sized_has(self, factor, result, x, y, place) }
  }

  Band { floor: @floor.times(factor), mirror: @mirror.times(factor) }
}

// Adds a voltage that doesn't depend on the input.
pub fn Band.shifted(self, shift: Span) -> Band {
  claim every x: Exact, y: Exact, place: Place {
    if @has(x, place) and shift.holds(y) { result.has(x.plus(y), place) }
  } by {
    if @has(x, place) and shift.holds(y) {
      if shift.is_zero() {
        zero_holds_zero(shift, y)
        has_equal(self, x, x.plus(y), place)
      } else {
        shifted_has(self, shift, result, x, y, place)
      }
    }
  }

  if shift.is_zero() { return self }

  @plus(Band {
    floor: Line { first: shift.low, last: shift.low, over: shift.over },
    mirror: Line { first: shift.high.neg(), last: shift.high.neg(), over: shift.over },
  })
}

// The least band that has both in it.
pub fn Band.hull(self, other: Band) -> Band {
  claim every x: Exact, place: Place {
    if @has(x, place) or other.has(x, place) { result.has(x, place) }
  }

  Band { floor: @floor.under(other.floor), mirror: @mirror.under(other.mirror) }
}

// The lines are straight, so their ends are the worst cases.
pub fn Band.swing(self) -> Swing {
  claim @exact().has_swing(result)

  Swing {
    low: Fraction { top: @floor.least(), bottom: @floor.over },
    high: Fraction { top: @mirror.least().neg(), bottom: @mirror.over },
  }
}

// How far the voltage goes on every board, and not just on some.
pub fn Band.least_swing(self) -> Swing {
  Swing {
    low: Fraction { top: @mirror.most().neg(), bottom: @mirror.over },
    high: Fraction { top: @floor.most(), bottom: @floor.over },
  }
}

// How far the voltage gets from zero.
pub fn Band.reach(self) -> Fraction {
  claim result.top.value() == @exact().reach_top()
  claim result.bottom.value() == @exact().reach_bottom()

  below = @floor.least().mul(@mirror.over).abs()
  above = @mirror.least().mul(@floor.over).abs()
  Fraction {
    top: if below.compare(above) >= 0 { below } else { above },
    bottom: @floor.over.mul(@mirror.over),
  }
}

fn Line.least(self) -> Integer { lesser(@first, @last) }
fn Line.most(self) -> Integer { greater(@first, @last) }

// The highest line that's above neither.
fn Line.under(self, other: Line) -> Line {
  claim every x: Exact, place: Place {
    if place.is_inside() and (@exact().is_below(x, place) or other.exact().is_below(x, place)) {
      result.exact().is_below(x, place)
    }
  } by {
    if @exact().is_below(x, place) {
      lower_is_below(@exact(), result.exact(), other.over.value(), x, place)
    } else {
      lower_is_below(other.exact(), result.exact(), @over.value(), x, place)
    }
  }

  Line {
    first: lesser(@first.mul(other.over), other.first.mul(@over)),
    last: lesser(@last.mul(other.over), other.last.mul(@over)),
    over: @over.mul(other.over),
  }
}

fn Line.plus(self, other: Line) -> Line {
  Line {
    first: @first.mul(other.over).add(other.first.mul(@over)),
    last: @last.mul(other.over).add(other.last.mul(@over)),
    over: @over.mul(other.over),
  }
}

// A longer path shrinks a positive voltage, and a shorter one grows a negative voltage.
fn Line.times(self, factor: Span) -> Line {
  claim result.exact() == @exact().sized(factor)
  claim every gain: Gain, slip: Slip {
    if is_for(factor, gain, slip) { result.exact() == @exact().times(gain, slip) }
  }

  Line {
    first: @first.mul(if @first.negative { factor.high } else { factor.low }),
    last: @last.mul(if @last.negative { factor.high } else { factor.low }),
    over: @over.mul(factor.over),
  }
}

fn ends(band: Band) -> (F64, F64) { (band.swing().low.to_float(), band.swing().high.to_float()) }

test "a slip widens a band away from its target, on either side of zero" {
  double = Gain { top: 2, bottom: 1 }
  slip = Slip { path: 4, off_by: 1 }
  expect ends(Band(15, 30).times(double, slip)) == (24.0, 80.0)
  expect ends(Band(15, 30).times(double, slip).negated()) == (-80.0, -24.0)
  expect ends(Band(-15, 30).times(double, slip)) == (-40.0, 80.0)
}

test "bands are added at the same input" {
  expect ends(Band(0, 5).plus(Band(1, -5))) == (0.0, 1.0)
  expect [Band(-7, 5), Band(7, -5)].all(band => band.reach().compare(7) == 0)
}
