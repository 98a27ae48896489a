// Bounds on a voltage over all boards and inputs, at each corner of the references.
part proofs/signal

import ./band { Band, Place, has_mean }
import ./corners { Corner, Corners, Four, Spots, level_spots, same, product_mixes, sum_mixes }
import ./shift { Shift }
import ./span { Exact, Span, equal_holds }

pub data Signal { bands: Corners<Band> }

// `mix` is where the board's references are among the corners.
pub spec fn Signal.has(self, volts: Exact, place: Place, mix: Four) -> Bool {
  opaque

  claim if result { volts.bottom != 0 and mix.is_mix() }

  any spots: Spots { @has_spots(spots, place) and spots.mix_to(volts, mix) }
}

// One that's the same at every corner.
pub fn Signal.new(band: Band) -> Signal {
  claim result.bands.values == [band]
  claim every x: Exact, place: Place, mix: Four {
    if band.has(x, place) and mix.is_mix() { result.has(x, place, mix) }
  } by {
    spots_are_had(result, level_spots(x), x, place, mix)
  }

  Signal { bands: same(band) }
}

pub fn Signal.scaled(self, gain: Span) -> Signal {
  claim every x: Exact, y: Exact, place: Place, mix: Four {
    if @has(x, place, mix) and gain.holds(y) { result.has(x.times(y), place, mix) }
  } by {
    scaled_has(self, gain, result, x, y, place, mix)
  }

  Signal { bands: @bands.map(band => band.scaled(gain)) }
}

pub fn Signal.shifted(self, shift: Shift) -> Signal {
  claim every x: Exact, y: Exact, place: Place, mix: Four {
    if @has(x, place, mix) and shift.holds(y, mix) { result.has(x.plus(y), place, mix) }
  } by {
    shifted_has(self, shift, result, x, y, place, mix)
  }

  Signal { bands: @bands.zip(shift.spans, (band, span) => band.shifted(span)) }
}

// All that it can be, wherever the references are.
pub fn Signal.hull(self) -> Band {
  claim if @bands.values is [band] { result == band }
  claim every x: Exact, place: Place, mix: Four {
    if @has(x, place, mix) { result.has(x, place) }
  } by {
    hull_has(self, result, x, place, mix)
  }

  var hull = @bands.values[0]
  for at in 1..@bands.values.size {
    invariant every earlier in 0..at, x: Exact, place: Place {
      if @bands.values[earlier].has(x, place) { hull.has(x, place) }
    }

    hull = hull.hull(@bands.values[at])
  }

  hull
}
