// Why a span still holds a real value after each thing that's done to both.
part of span

pub spec fn Exact.plus(self, other: Exact) -> Exact {
  Exact { top: @top * other.bottom + other.top * @bottom, bottom: @bottom * other.bottom }
}

pub spec fn Exact.negated(self) -> Exact { Exact { top: -@top, bottom: @bottom } }

pub spec fn Exact.minus(self, other: Exact) -> Exact { @plus(other.negated()) }

pub spec fn Exact.times(self, other: Exact) -> Exact {
  Exact { top: @top * other.top, bottom: @bottom * other.bottom }
}

pub spec fn Exact.inverse(self) -> Exact { Exact { top: @bottom, bottom: @top } }

// Whether `other` is the same number.
pub spec fn Exact.equals(self, other: Exact) -> Bool {
  other.bottom != 0 and @top * other.bottom == other.top * @bottom
}

// The same number, with any sign on its top.
pub spec fn Exact.upright(self) -> Exact {
  if @bottom < 0 { Exact { top: -@top, bottom: -@bottom } } else { self }
}

// `top / over` is at most `value`, whose bottom is positive.
pub spec fn is_at_most(top: Int, over: Int, value: Exact) -> Bool {
  over > 0 and value.bottom > 0 and top * value.bottom <= value.top * over
}

pub proof fn equal_is_above(top: Int, over: Int, x: Exact, y: Exact) {
  require is_at_most(top, over, x), y.bottom > 0, x.equals(y)
  claim is_at_most(top, over, y)
}

pub proof fn sum_is_above(a: Int, a_over: Int, b: Int, b_over: Int, x: Exact, y: Exact) {
  require is_at_most(a, a_over, x), is_at_most(b, b_over, y)
  claim is_at_most(a * b_over + b * a_over, a_over * b_over, x.plus(y))
}

proof fn product_is_above(a: Int, a_over: Int, factor: Int, over: Int, x: Exact, y: Exact) {
  require is_at_most(a, a_over, x), over > 0, y.bottom > 0, y.top >= 0
  require factor * y.bottom * a <= y.top * over * a
  claim is_at_most(a * factor, a_over * over, x.times(y))

  mul_monotonic(a * x.bottom, x.top * a_over, y.top * over)
}

pub proof fn equal_holds(span: Span, x: Exact, y: Exact) {
  require span.holds(x), x.equals(y)
  claim span.holds(y)

  equal_is_above(
    -span.high.value(),
    span.over.value(),
    x.upright().negated(),
    y.upright().negated(),
  )
}

pub proof fn upright_ops(x: Exact, y: Exact) {
  require x.bottom != 0, y.bottom != 0
  claim x.plus(y).upright() == x.upright().plus(y.upright())
  claim x.times(y).upright() == x.upright().times(y.upright())
}

proof fn sum_holds(a: Span, b: Span, sum: Span, x: Exact, y: Exact) {
  require a.holds(x), b.holds(y)
  require sum.low.value() == a.low.value() * b.over.value() + b.low.value() * a.over.value()
  require sum.high.value() == a.high.value() * b.over.value() + b.high.value() * a.over.value()
  require sum.over.value() == a.over.value() * b.over.value()
  claim sum.holds(x.plus(y))

  spec p = x.upright()
  spec q = y.upright()
  upright_ops(x, y)
  sum_is_above(a.low.value(), a.over.value(), b.low.value(), b.over.value(), p, q)
  sum_is_above(
    -a.high.value(),
    a.over.value(),
    -b.high.value(),
    b.over.value(),
    p.negated(),
    q.negated(),
  )
}

pub proof fn zero_holds_zero(span: Span, x: Exact) {
  require span.holds(x), span.is_zero()
  claim x.top == 0
}

proof fn product_holds(a: Span, b: Span, product: Span, x: Exact, y: Exact) {
  require a.holds(x), b.holds(y), b.low.value() >= 0
  require product.low.value()
    == a.low.value() * if a.low.value() < 0 { b.high.value() } else { b.low.value() }
  require product.high.value()
    == a.high.value() * if a.high.value() < 0 { b.low.value() } else { b.high.value() }
  require product.over.value() == a.over.value() * b.over.value()
  claim product.holds(x.times(y))

  spec p = x.upright()
  spec q = y.upright()
  spec low = a.low.value()
  spec high = a.high.value()
  upright_ops(x, y)
  prove q.top >= 0
  product_is_above(
    low,
    a.over.value(),
    if low < 0 { b.high.value() } else { b.low.value() },
    b.over.value(),
    p,
    q,
  )
  product_is_above(
    -high,
    a.over.value(),
    if high < 0 { b.low.value() } else { b.high.value() },
    b.over.value(),
    p.negated(),
    q,
  )
}

proof fn inverse_holds(span: Span, inverse: Span, x: Exact) {
  require span.holds(x), span.low.value() > 0 or span.high.value() < 0
  require inverse.low.value() == span.over.value() * span.low.value()
  require inverse.high.value() == span.over.value() * span.high.value()
  require inverse.over.value() == span.low.value() * span.high.value()
  claim inverse.holds(x.inverse())

  spec p = x.upright()
  spec low = span.low.value()
  spec high = span.high.value()
  spec over = span.over.value()
  mul_monotonic(low * p.bottom, p.top * over, high.abs())
  mul_monotonic(p.top * over, high * p.bottom, low.abs())
}

// A quotient is least with the least top and the most bottom.
proof fn quotient_is_above(top: Int, bottom: Int, x: Int, y: Int, scale: Int) {
  require scale > 0, 0 <= top * scale <= x, 0 < y <= bottom * scale
  claim top * y <= x * bottom
}

proof fn quotient_is_below(top: Int, bottom: Int, x: Int, y: Int, scale: Int) {
  require scale > 0, 0 <= x <= top * scale, 0 < bottom * scale <= y
  claim x * bottom <= top * y
}

pub proof fn quotient_holds(top: Range, bottom: Range, x: Int, y: Int, scale: Int) {
  require quotient(top, bottom) returns _,
    bottom.low > 0,
    scale > 0,
    top.holds_scaled(x, scale),
    bottom.holds_scaled(y, scale)
  claim quotient(top, bottom).holds(frac(x, y))

  quotient_is_above(top.low, bottom.high, x, y, scale)
  quotient_is_below(top.high, bottom.low, x, y, scale)
}

pub proof fn lower_is_at_most(top: Int, over: Int, lower: Int, factor: Int, x: Exact) {
  require is_at_most(top, over, x), factor > 0, lower <= top * factor
  claim is_at_most(lower, over * factor, x)
}

proof fn wider_holds(span: Span, wider: Span, factor: Int, x: Exact) {
  require span.holds(x), factor > 0, wider.over.value() == span.over.value() * factor
  require wider.low.value() <= span.low.value() * factor,
    wider.high.value() >= span.high.value() * factor
  claim wider.holds(x)

  spec over = span.over.value()
  lower_is_at_most(span.low.value(), over, wider.low.value(), factor, x.upright())
  lower_is_at_most(-span.high.value(), over, -wider.high.value(), factor, x.upright().negated())
}

proof fn coarser_is_at_most(top: Int, over: Int, coarse: Int, coarse_over: Int, x: Exact) {
  require is_at_most(top, over, x), coarse_over > 0, coarse * over <= top * coarse_over
  claim is_at_most(coarse, coarse_over, x)
}
