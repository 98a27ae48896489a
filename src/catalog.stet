// What one board may take from the drawer, and every network that can be made from that.
part proofs/catalog

import ./drawer { Boards, Drawer }
import ./parts { Kind, Network, Part, Resistor, Trimmer }
import ./tolerance { Range }
import ./trim { Need }

// How many of each part are left for one board.
pub type Allowance { left: Map<Part, Size> }

pub spec fn Allowance.spare(self, part: Part) -> Int { @left.get(part) else 0 }

pub spec fn Allowance.has_all(self, parts: [Part]) -> Bool {
  every part: Part { parts.count(used => used == part) <= @spare(part) }
}

pub spec fn Allowance.is_share_of(self, drawer: Drawer, boards: Boards) -> Bool {
  every part: Part { @spare(part) == drawer.held(part) / boards }
}

pub spec fn Allowance.total_of(self, kind: Kind) -> Int { stock_of_kind(@left.entry_list(), kind) }

pub fn Allowance.new(drawer: Drawer, boards: Boards) -> Allowance {
  claim result.is_share_of(drawer, boards)

  var left = Map<Part, Size>()
  for part, held in drawer.counts { left[part] = held / boards }
  Allowance { left }
}

pub fn Allowance.covers(self, parts: [Part]) -> Bool {
  parts.all(part => parts.count(other => other == part) <= (@left.get(part) else 0))
}

pub fn Allowance.without(self, parts: [Part]) -> Allowance {
  var left = @left
  for part in parts { left[part] -= 1 }
  Allowance { left }
}

pub fn Allowance.total(self, kind: Kind) -> i128 {
  claim result == @total_of(kind)

  var total: i128 = 0
  for part, left in @left {
    if part.kind() == kind { total += left }
  }

  total
}

pub data Entry { network: Network, range: Range }

pub type Catalog {
  // Single resistors and then pairs, each in rising order.
  pub readonly shelves: List<List<Entry>>,
  pub readonly trimmers: List<Trimmer>,
  // A little under the tightest tolerance of any network, as a fraction.
  tightest: F64,
}

pub fn Catalog.new(allowance: Allowance) -> Catalog {
  var resistors = List<Resistor>(), trimmers = List<Trimmer>()
  for part, left in allowance.left {
    if left == 0 { continue }
    match part {
      :resistor(resistor) => resistors.push(resistor)
      :trimmer(trimmer) => trimmers.push(trimmer)
    }
  }

  resistors.sort_by(resistor => (-resistor.nominal, resistor.tolerance))
  var singles = resistors.map(resistor => Entry(:single(resistor))), pairs = List<Entry>()
  for index, a in resistors {
    for b in resistors[index..] {
      if a == b and not allowance.covers([:resistor(a), :resistor(b)]) { continue }
      pairs.push(Entry(:series(a, b)))
      pairs.push(Entry(:parallel(a, b)))
    }
  }

  singles.sort_by_int(entry => entry.range.low + entry.range.high)
  pairs.sort_by_int(entry => entry.range.low + entry.range.high)
  tightest = resistors.map(resistor => resistor.tolerance).min() else 0
  Catalog { shelves: [singles, pairs], trimmers, tightest: F64(tightest) / 1e6 * 0.999 }
}

fn Entry.new(network: Network) -> Entry { Entry { network, range: network.range() } }

fn Entry.middle(self) -> F64 { F64(@range.low + @range.high) / 2.0 }

// Where the middle of a network's range has to be, for it to reach a need with this track. Returns
// none if the track is too short for the tolerances.
pub fn Catalog.window(self, need: Need, track: Range) -> (F64, F64)? {
  low = F64(need.high() - track.low) / (1.0 - @tightest)
  high = F64(need.low()) / (1.0 + @tightest)
  if low <= high { (low, high) } else { none }
}

// Offers each network that reaches a need with this track, until `wants_more` returns false. Single
// resistors come first, and then those that leave the trimmer nearest its middle. Returns how many
// networks it looked at.
pub fn Catalog.each_fit(self, need: Need, track: Range, wants_more: fn(Network) -> Bool) -> Int {
  (low, high) = @window(need, track) else return 0
  center = (low + high) / 2.0
  var looked_at = 0
  for shelf in @shelves {
    first = shelf.partition_point(entry => entry.middle() < low)
    end = shelf.partition_point(entry => entry.middle() <= high)
    var below = shelf.partition_point(entry => entry.middle() < center), above = below
    while below > first or above < end {
      goes_down = above == end
        or (below > first and center - shelf[below - 1].middle() < shelf[above].middle() - center)
      entry = shelf[if goes_down { below - 1 } else { above }]
      if goes_down { below -= 1 } else { above += 1 }
      looked_at += 1
      if need.is_reached(entry.range, track) and not wants_more(entry.network) { return looked_at }
    }
  }

  looked_at
}
