// A figure at the lowest input and at the highest. The pitch error is worst at one of those, but an
// offset can make one stage's share largest at one end and the next stage's at the other. So shares
// are added up at each end, and only then is the worse one taken.

pub data Ends { low: F64 = 0.0, high: F64 = 0.0 }

pub fn both(value: F64) -> Ends { Ends { low: value, high: value } }

pub fn Ends.plus(self, other: Ends) -> Ends {
  Ends { low: @low + other.low, high: @high + other.high }
}

pub fn Ends.times(self, factor: F64) -> Ends { Ends { low: @low * factor, high: @high * factor } }

pub fn Ends.worst(self) -> F64 { max(@low, @high) }

// How much worse the worst gets if `more` is added.
pub fn Ends.rise(self, more: Ends) -> F64 { @plus(more).worst() - @worst() }

test "adding to the better end costs nothing until it's the worse" {
  ends = Ends { low: 1.0, high: 3.0 }
  expect ends.rise(Ends { low: 2.0 }) == 0.0
  expect ends.rise(Ends { low: 5.0, high: 1.0 }) == 3.0
  expect ends.rise(both(0.5)) == 0.5
}
