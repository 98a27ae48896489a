// A real board's references are a weighted mean of the corners. Every voltage is linear in them, so
// it's the same mean of what it would be at each corner.
part of corners

// A number for each corner.
pub spec data Four { neither: Int, negative: Int, positive: Int, both: Int }

pub spec fn four(value: Int) -> Four {
  Four { neither: value, negative: value, positive: value, both: value }
}

pub spec fn Four.at(self, corner: Corner) -> Int {
  match corner {
    :neither => @neither
    :negative => @negative
    :positive => @positive
    :both => @both
  }
}

pub spec fn Four.plus(self, other: Four) -> Four {
  Four {
    neither: @neither + other.neither,
    negative: @negative + other.negative,
    positive: @positive + other.positive,
    both: @both + other.both,
  }
}

pub spec fn Four.times(self, other: Four) -> Four {
  Four {
    neither: @neither * other.neither,
    negative: @negative * other.negative,
    positive: @positive * other.positive,
    both: @both * other.both,
  }
}

pub spec fn Four.total(self) -> Int { @neither + @negative + @positive + @both }

pub spec fn Four.weigh(self, values: Four) -> Int { @times(values).total() }

pub spec fn Four.is_at_most(self, other: Four) -> Bool {
  @neither <= other.neither
    and @negative <= other.negative
    and @positive <= other.positive
    and @both <= other.both
}

// Whether these can be the weights of a mean, which is called a mix.
pub spec fn Four.is_mix(self) -> Bool { four(0).is_at_most(self) and @total() > 0 }

pub proof fn weighing_keeps_order(mix: Four, less: Four, more: Four) {
  require mix.is_mix(), less.is_at_most(more)
  claim mix.weigh(less) <= mix.weigh(more)
}

// What a real value would be at each corner.
pub spec data Spots { tops: Four, bottom: Int }

pub spec fn Spots.at(self, corner: Corner) -> Exact { frac(@tops.at(corner), @bottom) }

pub spec fn Spots.mix_to(self, value: Exact, mix: Four) -> Bool {
  mix.is_mix() and @bottom > 0 and frac(mix.weigh(@tops), mix.total() * @bottom).equals(value)
}

pub spec fn level_spots(value: Exact) -> Spots {
  Spots { tops: four(value.upright().top), bottom: value.upright().bottom }
}

pub spec fn Spots.plus(self, other: Spots) -> Spots {
  Spots {
    tops: @tops.times(four(other.bottom)).plus(other.tops.times(four(@bottom))),
    bottom: @bottom * other.bottom,
  }
}

pub spec fn Spots.times(self, factor: Exact) -> Spots {
  Spots { tops: @tops.times(four(factor.top)), bottom: @bottom * factor.bottom }
}

pub proof fn level_mixes(x: Exact, mix: Four) {
  require mix.is_mix(), x.bottom != 0
  claim level_spots(x).mix_to(x, mix)
}

pub proof fn equal_mixes(a: Spots, x: Exact, y: Exact, mix: Four) {
  require a.mix_to(x, mix), x.equals(y)
  claim a.mix_to(y, mix)
}

pub proof fn sum_mixes(a: Spots, b: Spots, x: Exact, y: Exact, mix: Four) {
  require a.mix_to(x, mix), b.mix_to(y, mix)
  claim a.plus(b).mix_to(x.plus(y), mix)
  claim every corner: Corner { a.plus(b).at(corner) == a.at(corner).plus(b.at(corner)) }
}

pub proof fn product_mixes(a: Spots, x: Exact, y: Exact, mix: Four) {
  require a.mix_to(x, mix), y.bottom != 0
  claim a.times(y.upright()).mix_to(x.times(y), mix)
  claim every corner: Corner {
    a.times(y.upright()).at(corner) == a.at(corner).times(y.upright())
  }
}

// A bound on each corner's fraction is one on the mean of the tops over the mean of the bottoms.
pub proof fn mean_is_above(top: Int, over: Int, tops: Four, bottoms: Four, mix: Four) {
  require mix.is_mix()
  require every corner: Corner {
    is_at_most(top, over, frac(tops.at(corner), bottoms.at(corner)))
  }

  claim is_at_most(top, over, frac(mix.weigh(tops), mix.weigh(bottoms)))

  prove is_at_most(top, over, frac(tops.at(:negative), bottoms.at(:negative)))
  prove is_at_most(top, over, frac(tops.at(:both), bottoms.at(:both)))

  weighing_keeps_order(mix, four(1), bottoms)
  weighing_keeps_order(mix, bottoms.times(four(top)), tops.times(four(over)))
}

// The weights of a reference's two ends, which are how far it is from the other one.
pub spec fn pulls(reference: RealReference, scale: Int) -> (Int, Int) {
  ends = reference.rated.range()
  (low, high) = (ends.high * scale - reference.volts, reference.volts - ends.low * scale)
  if low >= 0 and high > 0 { (low, high) } else { (1, 0) }
}

pub spec fn mix_of(references: RealReferences, scale: Int) -> Four {
  opaque

  claim result.is_mix()

  (negative, positive) = (pulls(references.negative, scale), pulls(references.positive, scale))
  Four {
    neither: negative.0 * positive.0,
    negative: negative.1 * positive.0,
    positive: negative.0 * positive.1,
    both: negative.1 * positive.1,
  }
}

pub spec fn mix_at(socket: Socket) -> Four { mix_of(socket.references, socket.scale) }
pub spec fn mix_on(board: RealBoard) -> Four { mix_of(board.references, board.scale) }
