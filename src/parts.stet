// The parts that a stage is built from.
import ./tolerance { Range, Rated, in_parallel, in_series }

// From 1 ohm to 100 megohms, in micro-ohms. With the limit on gains, this keeps every resistance
// that a stage could need within an Int.
pub type Resistor = Rated where 1_000_000 <= it.nominal <= 100_000_000_000_000

// How far a trimmer's screw goes from one end to the other, from a tenth of a turn to 1,000 turns.
pub type Travel = Int where 36 <= it <= 360_000

pub data Trimmer { track: Resistor, travel: Travel }

pub type Part = resistor(Resistor) | trimmer(Trimmer)

pub type Kind = resistor | trimmer

pub fn Part.kind(self) -> Kind {
  if self is :resistor(_) { :resistor } else { :trimmer }
}

// Fixed resistors that act as one.
pub type Network = single(Resistor) | series(Resistor, Resistor) | parallel(Resistor, Resistor)

// A network in series with a trimmer that's wired as a variable resistor. A fixed stage's arms have
// no trimmer.
pub data Arm { network: Network, trimmer: Trimmer? = none }

// The same circuit, with its two resistors the other way round.
pub spec fn Network.swapped(self) -> Network {
  match self {
    :single(_) => self
    :series(a, b) => :series(b, a)
    :parallel(a, b) => :parallel(b, a)
  }
}

pub fn Network.range(self) -> Range {
  claim never panics
  claim result.low > 0 and result.high <= 300_000_000_000_000

  // Whatever its resistors really are, the network's resistance is in the range.
  claim every x: Int, y: Int {
    match self {
      :single(a) => if a.range().holds(x) { result.holds(x) }
      :series(a, b) => if a.range().holds(x) and b.range().holds(y) { result.holds(x + y) }
      :parallel(a, b) => if a.range().holds(x) and b.range().holds(y) {
        result.low * (x + y) <= x * y <= result.high * (x + y)
      }
    }
  }

  match self {
    :single(a) => a.range()
    :series(a, b) => in_series(a.range(), b.range())
    :parallel(a, b) => in_parallel(a.range(), b.range())
  }
}

pub fn Network.parts(self) -> List<Part> {
  claim every part: Part { result.count(used => used == part) == @uses(part) }

  match self {
    :single(a) => [:resistor(a)]
    :series(a, b) | :parallel(a, b) => [:resistor(a), :resistor(b)]
  }
}

pub fn Arm.parts(self) -> List<Part> {
  claim every part: Part { result.count(used => used == part) == @uses(part) }

  if @trimmer is some(trimmer) { @network.parts() + [:trimmer(trimmer)] } else { @network.parts() }
}

// How many places in the circuit hold this part.
pub spec fn Network.uses(self, part: Part) -> Int {
  :resistor(wanted) = part else return 0
  match self {
    :single(a) => Int(a == wanted)
    :series(a, b) | :parallel(a, b) => Int(a == wanted) + Int(b == wanted)
  }
}

pub spec fn Arm.uses(self, part: Part) -> Int {
  if part is :trimmer(wanted) { Int(@trimmer == wanted) } else { @network.uses(part) }
}

test "a network's range and parts" {
  a = Rated { nominal: 100_000_000, tolerance: 10_000 }
  b = Rated { nominal: 300_000_000, tolerance: 10_000 }
  expect Network.single(a).range() == Range { low: 99_000_000, high: 101_000_000 }
  expect Network.series(a, b).range() == Range { low: 396_000_000, high: 404_000_000 }
  expect Network.parallel(a, b).range() == Range { low: 74_250_000, high: 75_750_000 }

  trimmer = Trimmer { track: b, travel: 360 }
  expect Arm { network: :parallel(a, a), trimmer }.parts()
    == [:resistor(a), :resistor(a), :trimmer(trimmer)]
}
