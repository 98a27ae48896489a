// Bounds on an offset over all boards, in microvolts, at each corner of the references.
part proofs/shift

import ./circuit { RealReferences, RealTransfer }
import ./corners {
  Corner, Corners, Four, Spots, four, level_mixes, level_spots, mean_is_above, same, mix_of,
  product_mixes, pulls, sum_mixes,
}
import ./span { Exact, Span, equal_holds, exact, frac, quotient, zero_holds_zero }
import ./stage { Offset }
import ./tolerance { Range }

pub data Shift { spans: Corners<Span> }

// `mix` is where the board's references are among the corners.
pub spec fn Shift.holds(self, value: Exact, mix: Four) -> Bool {
  opaque

  claim if result { value.bottom != 0 and mix.is_mix() }

  any spots: Spots { @has_spots(spots) and spots.mix_to(value, mix) }
}

// One that's the same at every corner.
pub fn Shift.new(span: Span) -> Shift {
  claim every x: Exact, mix: Four {
    if span.holds(x) and mix.is_mix() { result.holds(x, mix) }
  } by {
    level_holds(span, result, x, mix)
  }

  Shift { spans: same(span) }
}

// The size of the reference that an offset is made from.
pub fn reference_of(offset: Offset) -> Shift {
  claim every references: RealReferences, volts: Exact {
    if volts.bottom > 0 and references.feed(offset, volts.top, volts.bottom) {
      result.holds(volts, mix_of(references, volts.bottom))
    }
  } by {
    reference_holds(offset, result, references, volts.top, volts.bottom)
  }

  volts = offset.reference.range()
  if volts.low == volts.high { return Shift(exact(volts.low)) }

  follows: Corner = if offset.shift > 0 { :negative } else { :positive }
  Shift { spans: Corners { follows, values: [exact(volts.low), exact(volts.high)] } }
}

pub fn Shift.is_zero(self) -> Bool { @spans.values is [span] and span.is_zero() }

// All that it can be, wherever the references are.
pub fn Shift.hull(self) -> Span {
  claim @is_inside(result)

  var hull = @spans.values[0]
  for at in 1..@spans.values.size { hull = hull.hull(@spans.values[at]) }

  hull
}

// The same, with each corner first rounded outward, which is much quicker for long fractions.
pub fn Shift.coarse_hull(self, over: Int) -> Span {
  claim @is_inside(result)

  Shift { spans: @spans.map(span => span.coarsened(over)) }.hull()
}

pub fn Shift.negated(self) -> Shift {
  claim every x: Exact, mix: Four {
    if @holds(x, mix) { result.holds(x.negated(), mix) }
  } by {
    negative_holds(self, result, x, mix)
  }

  Shift { spans: @spans.map(span => span.negated()) }
}

pub fn Shift.plus(self, other: Shift) -> Shift {
  claim every x: Exact, y: Exact, mix: Four {
    if @holds(x, mix) and other.holds(y, mix) { result.holds(x.plus(y), mix) }
  } by {
    sum_holds(self, other, result, x, y, mix)
  }

  Shift { spans: @spans.zip(other.spans, (a, b) => a.plus(b)) }
}

pub fn Shift.minus(self, other: Shift) -> Shift {
  claim every x: Exact, y: Exact, mix: Four {
    if @holds(x, mix) and other.holds(y, mix) { result.holds(x.minus(y), mix) }
  }

  @plus(other.negated())
}

pub fn Shift.times(self, gain: Span) -> Shift {
  claim result.has_products(self, gain)
  claim every x: Exact, y: Exact, mix: Four {
    if @holds(x, mix) and gain.holds(y) { result.holds(x.times(y), mix) }
  } by {
    product_holds(self, gain, result, x, y, mix)
  }

  Shift { spans: @spans.map(span => span.times(gain)) }
}

// Divides at each corner. A quotient isn't linear, so between them it's only known to be in the
// hull.
pub fn Shift.over(self, other: Shift) -> Shift {
  require other.is_positive()
  claim result.has_quotients(self, other)

  Shift { spans: @spans.zip(other.spans, (a, b) => a.times(b.inverse())) }
}

pub fn Shift.is_positive(self) -> Bool { @spans.values.all(span => span.low.sign() > 0) }

// What some stages do to a voltage: they multiply it by `gain`, and add `shift`.
pub data Transfer { gain: Span, shift: Shift }

pub spec fn Transfer.holds(self, other: RealTransfer, scale: Int, mix: Four) -> Bool {
  @gain.holds(frac(other.gain, scale)) and @shift.holds(frac(other.shift, scale), mix)
}

pub fn no_shift() -> Shift {
  claim every zero: Exact, mix: Four {
    if zero.top == 0 and zero.bottom > 0 and mix.is_mix() { result.holds(zero, mix) }
  }

  Shift(exact(0))
}

pub fn unchanged() -> Transfer {
  claim every scale: Int, mix: Four {
    if scale > 0 and mix.is_mix() {
      result.holds(RealTransfer { gain: scale, shift: 0 }, scale, mix)
    }
  }

  Transfer { gain: exact(1), shift: no_shift() }
}

pub fn Transfer.then(self, next: Transfer) -> Transfer {
  Transfer { gain: @gain.times(next.gain), shift: @shift.times(next.gain).plus(next.shift) }
}

fn ends(span: Span) -> (F64, F64) { (span.lowest().to_float(), span.highest().to_float()) }

test "a later gain also multiplies an earlier offset" {
  first = Transfer { gain: Span(-3, -2), shift: Shift(Span(10, 11)) }
  both = first.then(Transfer {
    gain: quotient(Range { low: 2, high: 4 }, Range { low: 2, high: 4 }),
    shift: Shift(exact(-1)),
  })

  expect ends(both.gain) == (-6.0, -1.0) and ends(both.shift.hull()) == (4.0, 21.0)
}
