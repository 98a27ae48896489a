// Why what's done at each corner holds of a board whose references are anywhere between them.
part of signal

spec fn Signal.has_spots(self, spots: Spots, place: Place) -> Bool {
  every corner: Corner { @bands.at(corner).has(spots.at(corner), place) }
}

proof fn spots_are_had(signal: Signal, spots: Spots, x: Exact, place: Place, mix: Four) {
  require signal.has_spots(spots, place), spots.mix_to(x, mix)
  claim signal.has(x, place, mix)
}

pub proof fn signal_has_equal(signal: Signal, x: Exact, y: Exact, place: Place, mix: Four) {
  require signal.has(x, place, mix), x.equals(y)
  claim signal.has(y, place, mix)
}

proof fn scaled_has(
  signal: Signal,
  gain: Span,
  product: Signal,
  x: Exact,
  y: Exact,
  place: Place,
  mix: Four,
) {
  require signal.has(x, place, mix), gain.holds(y)
  require every corner: Corner, p: Exact, q: Exact {
    if signal.bands.at(corner).has(p, place) and gain.holds(q) {
      product.bands.at(corner).has(p.times(q), place)
    }
  }

  claim product.has(x.times(y), place, mix)

  equal_holds(gain, y, y.upright())
  prove every spots: Spots {
    if signal.has_spots(spots, place) and spots.mix_to(x, mix) {
      product.has(x.times(y), place, mix)
    }
  } by {
    product_mixes(spots, x, y, mix)
    spots_are_had(product, spots.times(y.upright()), x.times(y), place, mix)
  }
}

proof fn shifted_has(
  signal: Signal,
  shift: Shift,
  sum: Signal,
  x: Exact,
  y: Exact,
  place: Place,
  mix: Four,
) {
  require signal.has(x, place, mix), shift.holds(y, mix)
  require every corner: Corner, p: Exact, q: Exact {
    if signal.bands.at(corner).has(p, place) and shift.spans.at(corner).holds(q) {
      sum.bands.at(corner).has(p.plus(q), place)
    }
  }

  claim sum.has(x.plus(y), place, mix)

  prove every p: Spots, q: Spots {
    if signal.has_spots(p, place) and p.mix_to(x, mix) and shift.has_spots(q) and q.mix_to(y, mix) {
      sum.has(x.plus(y), place, mix)
    }
  } by {
    sum_mixes(p, q, x, y, mix)
    spots_are_had(sum, p.plus(q), x.plus(y), place, mix)
  }
}

// If each corner's band allows for a real gain and offset, so does the whole signal.
pub proof fn signal_follows(
  input: Signal,
  output: Signal,
  x: Exact,
  gain: Exact,
  offset: Exact,
  place: Place,
  mix: Four,
) {
  require input.has(x, place, mix), gain.bottom > 0, offset.bottom > 0
  require every corner: Corner, p: Exact {
    if input.bands.at(corner).has(p, place) {
      output.bands.at(corner).has(p.times(gain).plus(offset), place)
    }
  }

  claim output.has(x.times(gain).plus(offset), place, mix)

  prove every spots: Spots {
    if input.has_spots(spots, place) and spots.mix_to(x, mix) {
      output.has(x.times(gain).plus(offset), place, mix)
    }
  } by {
    product_mixes(spots, x, gain, mix)
    sum_mixes(spots.times(gain), level_spots(offset), x.times(gain), offset, mix)
    spots_are_had(
      output,
      spots.times(gain).plus(level_spots(offset)),
      x.times(gain).plus(offset),
      place,
      mix,
    )
  }
}

proof fn hull_has(signal: Signal, hull: Band, x: Exact, place: Place, mix: Four) {
  require signal.has(x, place, mix)
  require every corner: Corner, p: Exact {
    if signal.bands.at(corner).has(p, place) { hull.has(p, place) }
  }

  claim hull.has(x, place)

  prove every spots: Spots {
    if signal.has_spots(spots, place) and spots.mix_to(x, mix) { hull.has(x, place) }
  } by {
    has_mean(hull, spots, x, place, mix)
  }
}
