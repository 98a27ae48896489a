// Why a band still holds a real voltage after each thing that's done to both.
part of band

// The numbers in a Line and a Band, which proofs can work with at any size.
pub spec data ExactLine { first: Int, last: Int, over: Int }
pub spec data ExactBand { floor: ExactLine, mirror: ExactLine }

spec fn Line.exact(self) -> ExactLine {
  ExactLine { first: @first.value(), last: @last.value(), over: @over.value() }
}

pub spec fn Band.exact(self) -> ExactBand {
  ExactBand { floor: @floor.exact(), mirror: @mirror.exact() }
}

pub spec fn straight(first: Int, last: Int) -> ExactBand { sloped(first, last, 1) }

pub spec fn sloped(first: Int, last: Int, over: Int) -> ExactBand {
  ExactBand {
    floor: ExactLine { first, last, over },
    mirror: ExactLine { first: -first, last: -last, over },
  }
}

spec fn ExactLine.plus(self, other: ExactLine) -> ExactLine {
  ExactLine {
    first: @first * other.over + other.first * @over,
    last: @last * other.over + other.last * @over,
    over: @over * other.over,
  }
}

spec fn is_for(factor: Span, gain: Gain, slip: Slip) -> Bool {
  factor.low.value() == gain.top * slip.path * (slip.path - slip.off_by)
    and factor.high.value() == gain.top * slip.path * (slip.path + slip.off_by)
    and factor.over.value() == gain.bottom * (slip.path - slip.off_by) * (slip.path + slip.off_by)
}

spec fn lowered(end: Int, gain: Gain, slip: Slip) -> Int {
  end * (
    gain.top * slip.path * if end < 0 { slip.path + slip.off_by } else { slip.path - slip.off_by }
  )
}

spec fn ExactLine.times(self, gain: Gain, slip: Slip) -> ExactLine {
  ExactLine {
    first: lowered(@first, gain, slip),
    last: lowered(@last, gain, slip),
    over: @over * (gain.bottom * (slip.path - slip.off_by) * (slip.path + slip.off_by)),
  }
}

pub spec fn ExactBand.negated(self) -> ExactBand { ExactBand { floor: @mirror, mirror: @floor } }

pub spec fn ExactBand.plus(self, other: ExactBand) -> ExactBand {
  ExactBand { floor: @floor.plus(other.floor), mirror: @mirror.plus(other.mirror) }
}

pub spec fn ExactBand.times(self, gain: Gain, slip: Slip) -> ExactBand {
  ExactBand { floor: @floor.times(gain, slip), mirror: @mirror.times(gain, slip) }
}

spec fn ExactLine.least(self) -> Int { min(@first, @last) }

pub spec fn ExactBand.has_swing(self, swing: Swing) -> Bool {
  swing.low.top.value() == @floor.least()
    and swing.low.bottom.value() == @floor.over
    and swing.high.top.value() == -@mirror.least()
    and swing.high.bottom.value() == @mirror.over
}

pub spec fn ExactBand.is_between(self, low: Int, high: Int) -> Bool {
  low * @floor.over < @floor.least() and -@mirror.least() < high * @mirror.over
}

// An input, by how far it is from each end of a range that's `width` microvolts wide. The distances
// are in units of 1/scale, as are the voltages that it makes.
pub spec data Place { from_first: Int, to_last: Int, width: Int, scale: Int }

pub spec fn Place.is_inside(self) -> Bool {
  @from_first >= 0
    and @to_last >= 0
    and @width > 0
    and @scale > 0
    and @from_first + @to_last == @width * @scale
}

spec fn ExactLine.at(self, place: Place) -> Int {
  @first * place.to_last + @last * place.from_first
}

spec fn ExactLine.is_under(self, volts: Int, place: Place) -> Bool {
  @over > 0 and @at(place) <= volts * place.width * @over
}

pub spec fn ExactBand.holds(self, volts: Int, place: Place) -> Bool {
  @floor.is_under(volts, place) and @mirror.is_under(-volts, place)
}

pub proof fn level_holds(microvolts: Int, place: Place) {
  require place.is_inside()
  claim straight(microvolts, microvolts).holds(microvolts * place.scale, place)
}

pub proof fn sum_holds(a: ExactBand, b: ExactBand, x: Int, y: Int, place: Place) {
  require a.holds(x, place), b.holds(y, place)
  claim a.plus(b).holds(x + y, place)
}

// Each end is lowered by whichever slip is worse for it, so it's no higher than either would make
// it.
proof fn lowered_is_least(end: Int, gain: Gain, slip: Slip, other_path: Int, weight: Int) {
  require weight >= 0, slip.path - slip.off_by <= other_path <= slip.path + slip.off_by
  claim lowered(end, gain, slip) * weight <= end * weight * (gain.top * slip.path * other_path)
}

proof fn product_is_under(
  line: ExactLine,
  gain: Gain,
  slip: Slip,
  input: Int,
  output: Int,
  place: Place,
) {
  require place.is_inside(), line.is_under(input, place)
  require slip.keeps_above(output * gain.bottom, input * gain.top)
  claim line.times(gain, slip).is_under(output, place)

  spec shortest = slip.path - slip.off_by
  spec longest = slip.path + slip.off_by
  spec worst = if input * gain.top < 0 { shortest } else { longest }
  spec other = if input * gain.top < 0 { longest } else { shortest }
  lowered_is_least(line.first, gain, slip, other, place.to_last)
  lowered_is_least(line.last, gain, slip, other, place.from_first)
  prove gain.bottom * shortest * longest > 0
  mul_monotonic(line.at(place), input * place.width * line.over, gain.top * slip.path * other)
  mul_monotonic(
    input * gain.top * slip.path,
    output * gain.bottom * worst,
    place.width * line.over * other,
  )
}

pub proof fn product_holds(
  band: ExactBand,
  gain: Gain,
  slip: Slip,
  input: Int,
  output: Int,
  place: Place,
) {
  require place.is_inside(), band.holds(input, place)
  require slip.allows(output * gain.bottom, input * gain.top)
  claim band.times(gain, slip).holds(output, place)

  product_is_under(band.floor, gain, slip, input, output, place)
  product_is_under(band.mirror, gain, slip, -input, -output, place)
}

proof fn least_is_under(line: ExactLine, volts: Int, place: Place) {
  require place.is_inside(), line.is_under(volts, place)
  claim line.least() * place.scale <= volts * line.over
}

pub proof fn swing_holds(band: ExactBand, swing: Swing, volts: Int, place: Place) {
  require place.is_inside(), band.holds(volts, place), band.has_swing(swing)
  claim swing.holds(volts, place.scale)

  // Each side of the swing is the lower end of one line.
  least_is_under(band.floor, volts, place)
  least_is_under(band.mirror, -volts, place)
}

pub spec fn ExactBand.reach_top(self) -> Int {
  max((@floor.least() * @mirror.over).abs(), (@mirror.least() * @floor.over).abs())
}

pub spec fn ExactBand.reach_bottom(self) -> Int { @floor.over * @mirror.over }

pub proof fn reach_holds(band: ExactBand, volts: Int, place: Place) {
  require place.is_inside(), band.holds(volts, place)
  claim band.reach_bottom() > 0
  claim volts.abs() * band.reach_bottom() <= band.reach_top() * place.scale

  least_is_under(band.floor, volts, place)
  least_is_under(band.mirror, -volts, place)
  mul_monotonic(band.floor.least() * place.scale, volts * band.floor.over, band.mirror.over)
}

pub proof fn rescaled_holds(band: ExactBand, volts: Int, place: Place, finer: Place, factor: Int) {
  require band.holds(volts, place), factor > 0, finer.width == place.width
  require finer.from_first == place.from_first * factor, finer.to_last == place.to_last * factor
  claim band.holds(volts * factor, finer)
}

pub proof fn between_holds(band: ExactBand, low: Int, high: Int, volts: Int, place: Place) {
  require place.is_inside(), band.holds(volts, place), band.is_between(low, high)
  claim low * place.scale < volts < high * place.scale

  least_is_under(band.floor, volts, place)
  mul_monotonic(low * band.floor.over + 1, band.floor.least(), place.scale)
  mul_monotonic(1 - high * band.mirror.over, band.mirror.least(), place.scale)
}

spec fn ExactLine.is_at_most(self, other: ExactLine) -> Bool {
  @over > 0
    and other.over > 0
    and @first * other.over <= other.first * @over
    and @last * other.over <= other.last * @over
}

pub spec fn ExactBand.encloses(self, inner: ExactBand) -> Bool {
  @floor.is_at_most(inner.floor) and @mirror.is_at_most(inner.mirror)
}

// `top / over` is the least that a slipped gain makes of `end / end_over`.
spec fn is_product(top: Int, over: Int, end: Int, end_over: Int, gain: Gain, slip: Slip) -> Bool {
  over > 0
    and top * (end_over * gain.bottom * lowering_path(end, slip))
      == end * gain.top * slip.path * over
}

spec fn lowering_path(end: Int, slip: Slip) -> Int {
  if end < 0 { slip.path - slip.off_by } else { slip.path + slip.off_by }
}

proof fn lowered_is_product(end: Int, over: Int, gain: Gain, slip: Slip) {
  require over > 0
  claim is_product(
    lowered(end, gain, slip),
    over * (gain.bottom * (slip.path - slip.off_by) * (slip.path + slip.off_by)),
    end,
    over,
    gain,
    slip,
  )
}

proof fn equals_keep_order(a: Int, b: Int, c: Int, d: Int, w: Int, x: Int, y: Int, z: Int) {
  require b > 0, d > 0, x > 0, z > 0, a * x == w * b, c * z == y * d, w * z <= y * x
  claim a * d <= c * b
}

// A lower end, or a coarser slip, gives a lower end.
proof fn end_is_lowered(
  low: Int,
  low_over: Int,
  high: Int,
  high_over: Int,
  gain: Gain,
  coarse: Slip,
  fine: Slip,
) {
  require low_over > 0, high_over > 0, low * high_over <= high * low_over, fine.is_within(coarse)
  claim (low * gain.top * coarse.path) * (high_over * gain.bottom * lowering_path(high, fine))
    <= (high * gain.top * fine.path) * (low_over * gain.bottom * lowering_path(low, coarse))

  spec (x, y) = (low * high_over, high * low_over)
  spec (by_coarse, by_fine) =
    (coarse.path * lowering_path(high, fine), fine.path * lowering_path(low, coarse))
  prove x * by_coarse <= y * by_fine by {
    if low >= 0 { mul_monotonic(by_coarse, by_fine, x) }
  }
}

proof fn products_keep_order(
  a: ExactLine,
  b: ExactLine,
  low: ExactLine,
  high: ExactLine,
  gain: Gain,
  coarse: Slip,
  fine: Slip,
) {
  require low.is_at_most(high), fine.is_within(coarse)
  require is_product(a.first, a.over, low.first, low.over, gain, coarse),
    is_product(a.last, a.over, low.last, low.over, gain, coarse)
  require is_product(b.first, b.over, high.first, high.over, gain, fine),
    is_product(b.last, b.over, high.last, high.over, gain, fine)
  claim a.is_at_most(b)

  end_is_lowered(low.first, low.over, high.first, high.over, gain, coarse, fine)
  equals_keep_order(
    a.first,
    a.over,
    b.first,
    b.over,
    low.first * gain.top * coarse.path,
    low.over * gain.bottom * lowering_path(low.first, coarse),
    high.first * gain.top * fine.path,
    high.over * gain.bottom * lowering_path(high.first, fine),
  )
  end_is_lowered(low.last, low.over, high.last, high.over, gain, coarse, fine)
  equals_keep_order(
    a.last,
    a.over,
    b.last,
    b.over,
    low.last * gain.top * coarse.path,
    low.over * gain.bottom * lowering_path(low.last, coarse),
    high.last * gain.top * fine.path,
    high.over * gain.bottom * lowering_path(high.last, fine),
  )
}

proof fn line_is_lowered(low: ExactLine, high: ExactLine, gain: Gain, coarse: Slip, fine: Slip) {
  require low.is_at_most(high), fine.is_within(coarse)
  claim low.times(gain, coarse).is_at_most(high.times(gain, fine))

  // Both ends of the lower line.
  lowered_is_product(low.first, low.over, gain, coarse)
  lowered_is_product(low.last, low.over, gain, coarse)

  // And of the higher.
  lowered_is_product(high.first, high.over, gain, fine)
  lowered_is_product(high.last, high.over, gain, fine)
  products_keep_order(
    low.times(gain, coarse),
    high.times(gain, fine),
    low,
    high,
    gain,
    coarse,
    fine,
  )
}

pub proof fn product_encloses(
  outer: ExactBand,
  inner: ExactBand,
  gain: Gain,
  coarse: Slip,
  fine: Slip,
) {
  require outer.encloses(inner), fine.is_within(coarse)
  claim outer.times(gain, coarse).encloses(inner.times(gain, fine))

  line_is_lowered(outer.floor, inner.floor, gain, coarse, fine)
  line_is_lowered(outer.mirror, inner.mirror, gain, coarse, fine)
}

proof fn sum_is_at_most(a: ExactLine, b: ExactLine, c: ExactLine, d: ExactLine) {
  require a.is_at_most(b), c.is_at_most(d)
  claim a.plus(c).is_at_most(b.plus(d))
}

pub proof fn sum_encloses(a: ExactBand, b: ExactBand, c: ExactBand, d: ExactBand) {
  require a.encloses(b), c.encloses(d)
  claim a.plus(c).encloses(b.plus(d))

  sum_is_at_most(a.floor, b.floor, c.floor, d.floor)

  // The mirror is the same from above.
  sum_is_at_most(a.mirror, b.mirror, c.mirror, d.mirror)
}

proof fn least_is_at_most(low: ExactLine, high: ExactLine) {
  require low.is_at_most(high)
  claim low.least() * high.over <= high.least() * low.over
}

// Of two bands around zero, the outer gets further from it.
pub proof fn outer_reaches_further(outer: ExactBand, inner: ExactBand, over: Int) {
  require outer.encloses(inner), inner.encloses(sloped(0, 0, over))
  claim inner.reach_top() * outer.reach_bottom() <= outer.reach_top() * inner.reach_bottom()

  least_is_at_most(outer.floor, inner.floor)
  least_is_at_most(outer.mirror, inner.mirror)
  prove inner.floor.least() <= 0 and inner.mirror.least() <= 0
  prove outer.floor.least() <= 0 and outer.mirror.least() <= 0
  mul_monotonic(
    outer.floor.least() * inner.floor.over,
    inner.floor.least() * outer.floor.over,
    outer.mirror.over * inner.mirror.over,
  )
  mul_monotonic(
    outer.mirror.least() * inner.mirror.over,
    inner.mirror.least() * outer.mirror.over,
    outer.floor.over * inner.floor.over,
  )
  mul_monotonic(-outer.floor.least() * outer.mirror.over, outer.reach_top(), inner.reach_bottom())
  mul_monotonic(-outer.mirror.least() * outer.floor.over, outer.reach_top(), inner.reach_bottom())
}

// The same as `holds`, for any number of microvolts.
pub spec fn Band.has(self, volts: Exact, place: Place) -> Bool {
  opaque

  claim if result { volts.bottom != 0 and place.is_inside() }

  place.is_inside()
    and @floor.exact().is_below(volts.upright(), place)
    and @mirror.exact().is_below(volts.upright().negated(), place)
}

spec fn ExactLine.over_at(self, place: Place) -> Int { @over * (place.from_first + place.to_last) }

spec fn ExactLine.is_below(self, volts: Exact, place: Place) -> Bool {
  @over > 0 and is_at_most(@at(place), @over_at(place), volts)
}

proof fn below_is_under(line: ExactLine, volts: Int, place: Place) {
  require place.is_inside()
  claim line.is_below(frac(volts, place.scale), place) == line.is_under(volts, place)
}

pub proof fn has_is_holds(band: Band, volts: Int, place: Place) {
  require place.is_inside()
  claim band.has(frac(volts, place.scale), place) == band.exact().holds(volts, place)

  below_is_under(band.floor.exact(), volts, place)
}

pub proof fn has_equal(band: Band, x: Exact, y: Exact, place: Place) {
  require band.has(x, place), x.equals(y)
  claim band.has(y, place)

  spec floor = band.floor.exact()
  spec mirror = band.mirror.exact()
  equal_is_above(floor.at(place), floor.over_at(place), x.upright(), y.upright())
  equal_is_above(
    mirror.at(place),
    mirror.over_at(place),
    x.upright().negated(),
    y.upright().negated(),
  )
}

spec fn level(top: Int, over: Int) -> ExactLine { ExactLine { first: top, last: top, over } }

proof fn raised_is_below(line: ExactLine, top: Int, over: Int, x: Exact, y: Exact, place: Place) {
  require line.is_below(x, place), is_at_most(top, over, y)
  claim line.plus(level(top, over)).is_below(x.plus(y), place)

  sum_is_above(line.at(place), line.over_at(place), top, over, x, y)
}

proof fn shifted_has(band: Band, shift: Span, sum: Band, x: Exact, y: Exact, place: Place) {
  require band.has(x, place), shift.holds(y)
  require sum.floor.exact() == band.floor.exact().plus(level(shift.low.value(), shift.over.value()))
  require sum.mirror.exact()
    == band.mirror.exact().plus(level(-shift.high.value(), shift.over.value()))
  claim sum.has(x.plus(y), place)

  spec p = x.upright()
  spec q = y.upright()
  upright_ops(x, y)
  raised_is_below(band.floor.exact(), shift.low.value(), shift.over.value(), p, q, place)
  raised_is_below(
    band.mirror.exact(),
    -shift.high.value(),
    shift.over.value(),
    p.negated(),
    q.negated(),
    place,
  )
}

spec fn lowest_product(end: Int, factor: Span) -> Int {
  end * if end < 0 { factor.high.value() } else { factor.low.value() }
}

spec fn ExactLine.sized(self, factor: Span) -> ExactLine {
  ExactLine {
    first: lowest_product(@first, factor),
    last: lowest_product(@last, factor),
    over: @over * factor.over.value(),
  }
}

proof fn product_is_lowest(end: Int, factor: Span, y: Exact, weight: Int) {
  require factor.holds(y), y.bottom > 0, weight >= 0
  claim lowest_product(end, factor) * y.bottom * weight
    <= end * (y.top * factor.over.value()) * weight

  prove lowest_product(end, factor) * y.bottom <= end * (y.top * factor.over.value())
}

proof fn sized_is_below(line: ExactLine, factor: Span, x: Exact, y: Exact, place: Place) {
  require place.is_inside(), line.is_below(x, place)
  require factor.holds(y), y.bottom > 0, factor.low.value() >= 0
  claim line.sized(factor).is_below(x.times(y), place)

  spec product = line.sized(factor)
  spec size = y.top * factor.over.value()
  product_is_lowest(line.first, factor, y, place.to_last)
  product_is_lowest(line.last, factor, y, place.from_first)
  mul_monotonic(product.at(place) * y.bottom, line.at(place) * size, x.bottom)
  mul_monotonic(line.at(place) * x.bottom, x.top * line.over_at(place), size)
  prove product.over_at(place) == line.over_at(place) * factor.over.value()
}

proof fn sized_has(band: Band, factor: Span, product: Band, x: Exact, y: Exact, place: Place) {
  require band.has(x, place), factor.holds(y), factor.low.value() >= 0
  require product.floor.exact() == band.floor.exact().sized(factor)
  require product.mirror.exact() == band.mirror.exact().sized(factor)
  claim product.has(x.times(y), place)

  upright_ops(x, y)
  sized_is_below(band.mirror.exact(), factor, x.upright().negated(), y.upright(), place)
}

proof fn factor_holds(factor: Span, gain: Gain, slip: Slip, moved: Exact) {
  require is_for(factor, gain, slip), admits(slip, moved)
  claim factor.holds(frac(gain.top, gain.bottom).times(moved))

  spec (shortest, longest) = (slip.path - slip.off_by, slip.path + slip.off_by)
  mul_monotonic(slip.path * moved.bottom, moved.top * longest, gain.top * gain.bottom * shortest)
  mul_monotonic(moved.top * shortest, slip.path * moved.bottom, gain.top * gain.bottom * longest)
}

proof fn sum_is_below(a: ExactLine, b: ExactLine, x: Exact, y: Exact, place: Place) {
  require place.is_inside(), a.is_below(x, place), b.is_below(y, place)
  claim a.plus(b).is_below(x.plus(y), place)

  mul_monotonic(a.at(place) * x.bottom, x.top * a.over_at(place), b.over * y.bottom)
  mul_monotonic(b.at(place) * y.bottom, y.top * b.over_at(place), a.over * x.bottom)
}

proof fn sum_has(a: Band, b: Band, sum: Band, x: Exact, y: Exact, place: Place) {
  require a.has(x, place), b.has(y, place), sum.exact() == a.exact().plus(b.exact())
  claim sum.has(x.plus(y), place)

  spec (p, q) = (x.upright(), y.upright())
  upright_ops(x, y)
  sum_is_below(a.floor.exact(), b.floor.exact(), p, q, place)
  sum_is_below(a.mirror.exact(), b.mirror.exact(), p.negated(), q.negated(), place)
}

proof fn lower_is_below(line: ExactLine, lower: ExactLine, factor: Int, x: Exact, place: Place) {
  require place.is_inside(), line.is_below(x, place), factor > 0, lower.over == line.over * factor
  require lower.first <= line.first * factor, lower.last <= line.last * factor
  claim lower.is_below(x, place)

  lower_is_at_most(line.at(place), line.over_at(place), lower.at(place), factor, x)
}

pub proof fn has_mean(band: Band, spots: Spots, x: Exact, place: Place, mix: Four) {
  require spots.mix_to(x, mix), every corner: Corner { band.has(spots.at(corner), place) }
  claim band.has(x, place)

  spec (floor, mirror) = (band.floor.exact(), band.mirror.exact())
  spec bottoms = four(spots.bottom)
  prove band.has(spots.at(:neither), place)
  mean_is_above(floor.at(place), floor.over_at(place), spots.tops, bottoms, mix)
  mean_is_above(mirror.at(place), mirror.over_at(place), spots.tops.times(four(-1)), bottoms, mix)
  has_equal(band, frac(mix.weigh(spots.tops), mix.weigh(bottoms)), x, place)
}

pub proof fn level_has(band: Band, microvolts: Int, place: Place) {
  require place.is_inside(), band.exact() == straight(microvolts, microvolts)
  claim band.has(frac(microvolts, 1), place)
}
