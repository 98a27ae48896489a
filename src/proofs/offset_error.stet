// Why an offset trimmer's slip does no more between the corners than the mean of what it does at
// them. It's inversely proportional to the arm, and that curve is above each of its tangents.
part of group

spec fn are_slips_at(slips: Corners<Slip>, ratios: Shift, anchor: Range, off_by: Int) -> Bool {
  opaque

  every corner: Corner {
    slips.at(corner).off_by == off_by
      and slips.at(corner).path * ratios.spans.at(corner).over.value()
        <= anchor.low * ratios.spans.at(corner).low.value()
  }
}

spec fn is_slipped(error: Shift, share: Shift, slips: Corners<Slip>) -> Bool {
  opaque

  every corner: Corner, moved: Exact, x: Exact {
    if admits(slips.at(corner), moved) and share.spans.at(corner).holds(x) {
      error.spans.at(corner).holds(moved.minus(frac(1, 1)).times(x))
    }
  }
}

spec fn paths_of(slips: Corners<Slip>) -> Four {
  Four {
    neither: slips.at(:neither).path,
    negative: slips.at(:negative).path,
    positive: slips.at(:positive).path,
    both: slips.at(:both).path,
  }
}

// The tangent at `left` to its square over `path`, where that's positive.
spec fn tangent(left: Int, path: Int) -> Int {
  opaque

  claim result >= 0 and result >= 2 * left - path and result * path <= left * left by {
    prove (left - path) * (left - path) >= 0
  }

  max(2 * left - path, 0)
}

spec fn tangents(left: Int, paths: Four) -> Four {
  Four {
    neither: tangent(left, paths.neither),
    negative: tangent(left, paths.negative),
    positive: tangent(left, paths.positive),
    both: tangent(left, paths.both),
  }
}

proof fn tangents_reach(weights: Four, paths: Four, left: Int) {
  require weights.is_mix(), weights.weigh(paths) <= left * weights.total()
  claim weights.weigh(tangents(left, paths)) >= left * weights.total()

  weighing_keeps_order(weights, four(2 * left), tangents(left, paths).plus(paths))
}

// A trimmer that's left `off` from its aim may take `off * part / whole` of an offset away.
proof fn part_is_admitted(slip: Slip, off: Int, part: Int, whole: Int, scale: Int) {
  require scale > 0, off.abs() <= slip.off_by * scale
  require part >= 0, whole > 0, part * (slip.path * scale + off) <= whole
  claim admits(slip, frac(whole - off * part, whole))

  mul_monotonic(part * (slip.path * scale + off), whole, slip.off_by)
}

proof fn tangent_is_admitted(slip: Slip, off: Int, left: Int, total: Int, sum: Int, scale: Int) {
  require scale > 0, off.abs() <= slip.off_by * scale, left > 0, total > 0, sum >= left * total
  claim admits(
    slip,
    frac(left * sum - off * (tangent(left, slip.path * scale + off) * total), left * sum),
  )

  spec path = slip.path * scale + off
  part_is_admitted(slip, off, tangent(left, path) * total, left * sum, scale)
}

// Shares out the error among the corners, in proportion to `heights`.
spec fn shared_out(spots: Spots, weights: Four, heights: Four, moved: Exact) -> Spots {
  Spots {
    tops: spots.tops.times(heights).times(four((moved.top - moved.bottom) * weights.total())),
    bottom: moved.bottom * weights.weigh(heights) * spots.bottom,
  }
}

proof fn factor_cancels(a: Exact, x: Exact, y: Exact, common: Int, product: Exact) {
  require a.equals(x), y.bottom != 0
  require product.top == common * y.top * a.top, product.bottom == common * y.bottom * a.bottom
  claim product.equals(y.times(x))
}

proof fn shares_add_up(tops: Four, back: Int, weights: Four, heights: Four, off: Int, mix: Four) {
  require weights == mix.times(tops.times(four(back)))
  claim mix.weigh(tops.times(heights).times(four(off * weights.total())))
    == weights.weigh(heights) * off * mix.weigh(tops)
}

proof fn shares_mix(
  spots: Spots,
  back: Int,
  weights: Four,
  heights: Four,
  moved: Exact,
  x: Exact,
  mix: Four,
) {
  require spots.mix_to(x, mix), weights == mix.times(spots.tops.times(four(back)))
  require moved.bottom > 0, weights.weigh(heights) > 0
  claim shared_out(spots, weights, heights, moved).mix_to(moved.minus(frac(1, 1)).times(x), mix)

  spec shares = shared_out(spots, weights, heights, moved)
  mul_monotonic(1, weights.weigh(heights), moved.bottom * spots.bottom)
  shares_add_up(spots.tops, back, weights, heights, moved.top - moved.bottom, mix)
  factor_cancels(
    frac(mix.weigh(spots.tops), mix.total() * spots.bottom),
    x,
    moved.minus(frac(1, 1)),
    weights.weigh(heights),
    frac(mix.weigh(shares.tops), mix.total() * shares.bottom),
  )
}

proof fn shares_are_held(
  error: Shift,
  share: Shift,
  slips: Corners<Slip>,
  spots: Spots,
  weights: Four,
  heights: Four,
  moved: Exact,
  scale: Int,
) {
  require is_slipped(error, share, slips), share.has_spots(spots), scale > 0, moved.bottom > 0
  require weights.total() > 0, weights.weigh(heights) >= moved.bottom * weights.total()
  require every corner: Corner {
    (moved.bottom - moved.top).abs() <= slips.at(corner).off_by * scale
      and heights.at(corner)
        == tangent(moved.bottom, slips.at(corner).path * scale + (moved.bottom - moved.top))
  }

  claim error.has_spots(shared_out(spots, weights, heights, moved))

  spec (off, whole) = (moved.bottom - moved.top, moved.bottom * weights.weigh(heights))
  spec shares = shared_out(spots, weights, heights, moved)
  prove every corner: Corner { error.spans.at(corner).holds(shares.at(corner)) } by {
    spec own = frac(whole - off * (heights.at(corner) * weights.total()), whole)
    tangent_is_admitted(
      slips.at(corner),
      off,
      moved.bottom,
      weights.total(),
      weights.weigh(heights),
      scale,
    )
    prove admits(slips.at(corner), own)
    prove error.spans.at(corner).holds(own.minus(frac(1, 1)).times(spots.at(corner)))
    prove shares.at(corner) == own.minus(frac(1, 1)).times(spots.at(corner))
  }
}

// `weights` count each corner by the size of its offset. The real path is at least that mean.
proof fn slipped_holds(
  error: Shift,
  share: Shift,
  slips: Corners<Slip>,
  spots: Spots,
  back: Int,
  weights: Four,
  moved: Exact,
  x: Exact,
  scale: Int,
  mix: Four,
) {
  require is_slipped(error, share, slips), share.has_spots(spots), spots.mix_to(x, mix)
  require weights == mix.times(spots.tops.times(four(back))),
    weights.is_mix(),
    scale > 0,
    moved.bottom > 0
  require weights.weigh(paths_of(slips)) * scale <= moved.top * weights.total()
  require every corner: Corner {
    (moved.bottom - moved.top).abs() <= slips.at(corner).off_by * scale
  }

  claim error.holds(moved.minus(frac(1, 1)).times(x), mix)

  spec paths = paths_of(slips).times(four(scale)).plus(four(moved.bottom - moved.top))
  spec heights = tangents(moved.bottom, paths)
  tangents_reach(weights, paths, moved.bottom)
  shares_are_held(error, share, slips, spots, weights, heights, moved, scale)
  shares_mix(spots, back, weights, heights, moved, x, mix)

  // Each corner can bear its share of the error, and the shares have the real error as their mean.
  spots_hold(
    error,
    shared_out(spots, weights, heights, moved),
    moved.minus(frac(1, 1)).times(x),
    mix,
  )
}

proof fn path_is_short(path: Int, anchor: Int, ratio: Span, real: Exact) {
  require anchor >= 0, path * ratio.over.value() <= anchor * ratio.low.value()
  require ratio.holds(real), real.bottom > 0
  claim path * real.bottom <= anchor * real.top
}

proof fn sums_factor(mix: Four, paths: Four, sizes: Four, volts: Four, a: Int, b: Int, c: Int) {
  claim mix.weigh(paths.times(sizes).times(four(a))) == mix.times(sizes).weigh(paths) * a
  claim mix.weigh(volts.times(four(b * c))) == b * mix.weigh(volts) * c
}

// At each corner, the path times the offset is no more than the anchor times the reference.
proof fn paths_are_short(
  slips: Corners<Slip>,
  ratios: Shift,
  reference: Shift,
  size: Shift,
  anchor: Range,
  off_by: Int,
  volts: Spots,
  sizes: Spots,
  mix: Four,
) {
  require are_slips_at(slips, ratios, anchor, off_by), ratios.has_quotients(reference, size)
  require reference.has_spots(volts), size.has_spots(sizes), size.is_positive()
  require volts.bottom > 0, sizes.bottom > 0, mix.is_mix()
  claim mix.times(sizes.tops).is_mix()
  claim mix.times(sizes.tops).weigh(paths_of(slips)) * volts.bottom
    <= anchor.low * mix.weigh(volts.tops) * sizes.bottom

  spec less = paths_of(slips).times(sizes.tops).times(four(volts.bottom))
  spec more = volts.tops.times(four(anchor.low * sizes.bottom))
  spots_are_positive(size, sizes)
  prove every corner: Corner { less.at(corner) <= more.at(corner) } by {
    path_is_short(
      slips.at(corner).path,
      anchor.low,
      ratios.spans.at(corner),
      volts.at(corner).times(sizes.at(corner).inverse()),
    )
    prove less.at(corner) == slips.at(corner).path * (volts.bottom * sizes.tops.at(corner))

    prove more.at(corner) == anchor.low * (volts.tops.at(corner) * sizes.bottom)
  }

  weighing_keeps_order(mix, less, more)
  sums_factor(mix, paths_of(slips), sizes.tops, volts.tops, volts.bottom, anchor.low, sizes.bottom)
  weighing_keeps_order(mix, four(1), sizes.tops)
}

// `volts` and `size` are the weighted sums for a real reference and offset, and `total` the
// weights'.
proof fn aim_is_long(
  paths: Int,
  least: Int,
  volts: Exact,
  size: Exact,
  total: Int,
  reference: Int,
  own: Int,
  aim: Int,
  scale: Int,
) {
  require scale > 0, total > 0, volts.bottom > 0, size.bottom > 0
  require paths * volts.bottom <= least * volts.top * size.bottom
  require volts.top * scale == reference * (total * volts.bottom),
    size.top * scale == own * (total * size.bottom)
  require least * scale * reference <= aim * own
  claim paths * scale <= aim * size.top
}

proof fn error_is_held(
  error: Shift,
  share: Shift,
  backs: Span,
  size: Shift,
  supply: Shift,
  ratios: Shift,
  slips: Corners<Slip>,
  anchor: Range,
  off_by: Int,
  real: RealGroup,
  offset: Offset,
  moved: Exact,
  reference: Int,
) {
  require size.has_products(share, backs), size.is_positive(), ratios.has_quotients(supply, size)
  require are_slips_at(slips, ratios, anchor, off_by), is_slipped(error, share, slips)
  require real.scale > 0,
    share.holds(real.share(), real.mix()),
    supply.holds(real.value(reference), real.mix())
  require backs.holds(real.back(offset)),
    real.share().times(real.back(offset)).equals(real.value(offset.shift.sign() * real.own.shift))
  require moved.bottom > 0, (moved.bottom - moved.top).abs() <= off_by * real.scale
  require anchor.low * real.scale * reference <= moved.top * (offset.shift.sign() * real.own.shift)
  claim error.holds(real.error(moved), real.mix())

  spec (mix, own) = (real.mix(), offset.shift.sign() * real.own.shift)
  prove every spots: Spots, volts: Spots {
    if share.has_spots(spots)
        and spots.mix_to(real.share(), mix)
        and supply.has_spots(volts)
        and volts.mix_to(real.value(reference), mix) {
      error.holds(real.error(moved), mix)
    }
  } by {
    spec back = real.back(offset)
    spec sizes = spots.times(back.upright())
    spec weights = mix.times(sizes.tops)
    product_has_spots(share, backs, size, spots, back)
    product_mixes(spots, real.share(), back, mix)
    equal_mixes(sizes, real.share().times(back), real.value(own), mix)
    paths_are_short(slips, ratios, supply, size, anchor, off_by, volts, sizes, mix)
    aim_is_long(
      weights.weigh(paths_of(slips)),
      anchor.low,
      frac(mix.weigh(volts.tops), volts.bottom),
      frac(weights.total(), sizes.bottom),
      mix.total(),
      reference,
      own,
      moved.top,
      real.scale,
    )
    slipped_holds(
      error,
      share,
      slips,
      spots,
      back.upright().top,
      weights,
      moved,
      real.share(),
      real.scale,
      mix,
    )
  }
}

pub proof fn offset_error_holds(
  group: Group,
  stage: Stage,
  offset: Offset,
  anchor: Range,
  slips: Slips,
  error: Shift,
  real: RealGroup,
  moves: Moves,
  reference: Int,
) {
  require group.offset_error(stage, anchor, slips) returns _,
    group.offset_error(stage, anchor, slips) == error
  require stage.offset() == offset,
    group.holds(real),
    real.references.feed(offset, reference, real.scale)
  require admits(slips.gain, moves.gain), real.is_made_up(moves.gain)
  require moves.offset.bottom > 0,
    (moves.offset.bottom - moves.offset.top).abs() <= slips.offset.off_by * real.scale
  require anchor.low * real.scale * reference
    <= moves.offset.top * (offset.shift.sign() * real.own.shift)
  claim error.holds(real.error(moves.offset), real.mix())

  spec share = group.share(slips.gain)
  spec size = share.times(group.back(offset))
  spec ratios = group.reference(offset).over(size)
  spec cornered = slips_at(ratios, anchor, slips.offset.off_by)
  share_holds(group, slips.gain, real, moves.gain)
  back_holds(group, offset, real)
  prove size.has_products(share, group.back(offset))
  prove ratios.has_quotients(group.reference(offset), size) and size.is_positive()
  prove are_slips_at(cornered, ratios, anchor, slips.offset.off_by)
  error_is_held(
    error,
    share,
    group.back(offset),
    size,
    group.reference(offset),
    ratios,
    cornered,
    anchor,
    slips.offset.off_by,
    real,
    offset,
    moves.offset,
    reference,
  )
}
