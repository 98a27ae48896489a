// Why what's done at each corner holds of a board whose references are anywhere between them.
part of shift

pub spec fn Shift.has_spots(self, spots: Spots) -> Bool {
  every corner: Corner { @spans.at(corner).holds(spots.at(corner)) }
}

pub spec fn Shift.has_products(self, shift: Shift, gain: Span) -> Bool {
  opaque

  every corner: Corner, x: Exact, y: Exact {
    if shift.spans.at(corner).holds(x) and gain.holds(y) { @spans.at(corner).holds(x.times(y)) }
  }
}

pub spec fn Shift.has_quotients(self, a: Shift, b: Shift) -> Bool {
  opaque

  every corner: Corner, x: Exact, y: Exact {
    if a.spans.at(corner).holds(x) and b.spans.at(corner).holds(y) {
      @spans.at(corner).holds(x.times(y.inverse()))
    }
  }
}

pub spec fn Shift.is_inside(self, hull: Span) -> Bool {
  opaque

  every corner: Corner, x: Exact {
    if @spans.at(corner).holds(x) { hull.holds(x) }
  }
}

pub proof fn spots_hold(shift: Shift, spots: Spots, x: Exact, mix: Four) {
  require shift.has_spots(spots), spots.mix_to(x, mix)
  claim shift.holds(x, mix)
}

proof fn level_holds(span: Span, shift: Shift, x: Exact, mix: Four) {
  require span.holds(x), mix.is_mix(), shift.spans.values == [span]
  claim shift.holds(x, mix)

  level_mixes(x, mix)
}

pub proof fn equal_shift_holds(shift: Shift, x: Exact, y: Exact, mix: Four) {
  require shift.holds(x, mix), x.equals(y)
  claim shift.holds(y, mix)
}

pub proof fn zero_shift_holds_zero(shift: Shift, x: Exact, mix: Four) {
  require shift.holds(x, mix), shift.is_zero()
  claim x.top == 0

  prove every spots: Spots {
    if shift.has_spots(spots) and spots.mix_to(x, mix) { x.top == 0 }
  } by {
    spec span = shift.spans.at(:neither)
    mean_holds(span, spots.tops, four(spots.bottom), mix)
    equal_holds(span, frac(mix.weigh(spots.tops), mix.weigh(four(spots.bottom))), x)
    zero_holds_zero(span, x)
  }
}

proof fn reference_holds(
  offset: Offset,
  shift: Shift,
  references: RealReferences,
  volts: Int,
  scale: Int,
) {
  require scale > 0, references.feed(offset, volts, scale), shift.has_spots(reference_spots(offset))
  claim shift.holds(frac(volts, scale), mix_of(references, scale))

  spec mix = mix_of(references, scale)
  spec spots = reference_spots(offset)
  spec own = pulls(if offset.shift > 0 { references.negative } else { references.positive }, scale)
  spec other =
    pulls(if offset.shift > 0 { references.positive } else { references.negative }, scale)
  spec top = own.0 * spots.tops.neither + own.1 * spots.tops.both
  prove top * scale == volts * (own.0 + own.1)
  prove mix.weigh(spots.tops) == top * (other.0 + other.1)
    and mix.total() == (own.0 + own.1) * (other.0 + other.1)

  spots_hold(shift, spots, frac(volts, scale), mix)
}

spec fn reference_spots(offset: Offset) -> Spots {
  Range { low, high } = offset.reference.range()
  (negative, positive) = if offset.shift > 0 { (high, low) } else { (low, high) }
  Spots { tops: Four { neither: low, negative, positive, both: high }, bottom: 1 }
}

proof fn negative_holds(shift: Shift, negative: Shift, x: Exact, mix: Four) {
  require shift.holds(x, mix)
  require every corner: Corner, value: Exact {
    if shift.spans.at(corner).holds(value) { negative.spans.at(corner).holds(value.negated()) }
  }

  claim negative.holds(x.negated(), mix)

  prove every spots: Spots {
    if shift.has_spots(spots) and spots.mix_to(x, mix) { negative.holds(x.negated(), mix) }
  } by {
    spots_hold(negative, spots.times(frac(-1, 1)), x.negated(), mix)
  }
}

proof fn sum_holds(a: Shift, b: Shift, sum: Shift, x: Exact, y: Exact, mix: Four) {
  require a.holds(x, mix), b.holds(y, mix)
  require every corner: Corner, p: Exact, q: Exact {
    if a.spans.at(corner).holds(p) and b.spans.at(corner).holds(q) {
      sum.spans.at(corner).holds(p.plus(q))
    }
  }

  claim sum.holds(x.plus(y), mix)

  prove every p: Spots, q: Spots {
    if a.has_spots(p) and p.mix_to(x, mix) and b.has_spots(q) and q.mix_to(y, mix) {
      sum.holds(x.plus(y), mix)
    }
  } by {
    sum_mixes(p, q, x, y, mix)
    spots_hold(sum, p.plus(q), x.plus(y), mix)
  }
}

pub proof fn product_has_spots(shift: Shift, gain: Span, product: Shift, spots: Spots, y: Exact) {
  require shift.has_spots(spots), gain.holds(y), product.has_products(shift, gain)
  claim product.has_spots(spots.times(y.upright()))

  equal_holds(gain, y, y.upright())
  prove every corner: Corner {
    spots.times(y.upright()).at(corner) == spots.at(corner).times(y.upright())
  }
}

proof fn product_holds(shift: Shift, gain: Span, product: Shift, x: Exact, y: Exact, mix: Four) {
  require shift.holds(x, mix), gain.holds(y), product.has_products(shift, gain)
  claim product.holds(x.times(y), mix)

  prove every spots: Spots {
    if shift.has_spots(spots) and spots.mix_to(x, mix) { product.holds(x.times(y), mix) }
  } by {
    product_mixes(spots, x, y, mix)
    product_has_spots(shift, gain, product, spots, y)
  }
}

proof fn mean_holds(span: Span, tops: Four, bottoms: Four, mix: Four) {
  require mix.is_mix()
  require every corner: Corner {
    bottoms.at(corner) > 0 and span.holds(frac(tops.at(corner), bottoms.at(corner)))
  }

  claim span.holds(frac(mix.weigh(tops), mix.weigh(bottoms)))

  mean_is_above(span.low.value(), span.over.value(), tops, bottoms, mix)
  mean_is_above(-span.high.value(), span.over.value(), tops.times(four(-1)), bottoms, mix)
}

pub proof fn spots_are_positive(shift: Shift, spots: Spots) {
  require shift.is_positive(), shift.has_spots(spots), spots.bottom > 0
  claim every corner: Corner { spots.tops.at(corner) > 0 }
  claim four(1).is_at_most(spots.tops)
}

proof fn quotients_are_equal(a: Exact, b: Exact, total: Int, x: Exact, y: Exact) {
  require frac(a.top, total * a.bottom).equals(x), frac(b.top, total * b.bottom).equals(y)
  require total > 0, b.top > 0, b.bottom > 0, y.bottom > 0
  claim y.top > 0 and a.times(b.inverse()).equals(x.times(y.inverse()))
}

// A real quotient is a mean of those at the corners, though not with the mix's weights.
pub proof fn quotient_is_in_hull(
  a: Shift,
  b: Shift,
  quotients: Shift,
  hull: Span,
  x: Exact,
  y: Exact,
  mix: Four,
) {
  require quotients.has_quotients(a, b), quotients.is_inside(hull)
  require a.holds(x, mix), b.holds(y, mix), b.is_positive(), y.bottom > 0
  claim y.top > 0 and hull.holds(x.times(y.inverse()))

  prove every p: Spots, q: Spots {
    if a.has_spots(p) and p.mix_to(x, mix) and b.has_spots(q) and q.mix_to(y, mix) {
      y.top > 0 and hull.holds(x.times(y.inverse()))
    }
  } by {
    spec (tops, bottoms) = (p.tops.times(four(q.bottom)), four(p.bottom).times(q.tops))
    spots_are_positive(b, q)
    prove every corner: Corner {
      bottoms.at(corner) > 0 and hull.holds(frac(tops.at(corner), bottoms.at(corner)))
    } by {
      prove quotients.spans.at(corner).holds(p.at(corner).times(q.at(corner).inverse()))
    }

    mean_holds(hull, tops, bottoms, mix)
    corners.weighing_keeps_order(mix, four(1), q.tops)
    quotients_are_equal(
      frac(mix.weigh(p.tops), p.bottom),
      frac(mix.weigh(q.tops), q.bottom),
      mix.total(),
      x,
      y,
    )
    equal_holds(hull, frac(mix.weigh(tops), mix.weigh(bottoms)), x.times(y.inverse()))
  }
}

pub proof fn then_holds(
  a: Transfer,
  b: Transfer,
  first: RealTransfer,
  second: RealTransfer,
  both: RealTransfer,
  scale: Int,
  mix: Four,
) {
  require a.then(b) returns _,
    a.holds(first, scale, mix),
    b.holds(second, scale, mix),
    both.is_made_of(first, second, scale)
  claim a.then(b).holds(both, scale, mix)

  spec gain = frac(second.gain, scale)
  spec shift = frac(first.shift, scale).times(gain).plus(frac(second.shift, scale))
  equal_holds(a.then(b).gain, frac(first.gain, scale).times(gain), frac(both.gain, scale))
  equal_shift_holds(a.then(b).shift, shift, frac(both.shift, scale), mix)
}
