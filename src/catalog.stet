// What one board may take from the drawer, and every network that can be made from that.
part proofs/catalog

import ./drawer { Boards, Drawer }
import ./parts { Arm, Kind, Network, Part, Resistor, Trimmer }
import ./stage { Build }
import ./tolerance { Range, Tolerance, million }
import ./trim { Need }

// One board's share of the drawer: how many of each part it may still take.
pub type Quota { left: Map<Part, Size> }

pub spec fn Quota.spare(self, part: Part) -> Int { @left.get(part) else 0 }

pub spec fn Quota.has_all(self, parts: [Part]) -> Bool {
  every part: Part { parts.count(used => used == part) <= @spare(part) }
}

pub spec fn Quota.can_spare(self, build: Build) -> Bool {
  every part: Part { build.uses(part) <= @spare(part) }
}

pub spec fn Quota.is_share_of(self, drawer: Drawer, boards: Boards) -> Bool {
  every part: Part { @spare(part) == drawer.held(part) / boards }
}

pub spec fn Quota.total_of(self, kind: Kind) -> Int { stock_of_kind(@left.entry_list(), kind) }

pub fn Quota.new(drawer: Drawer, boards: Boards) -> Quota {
  claim result.is_share_of(drawer, boards)

  var left = Map<Part, Size>()
  for part, held in drawer.counts { left[part] = held / boards }
  Quota { left }
}

pub fn Quota.covers(self, parts: [Part]) -> Bool {
  claim result == @has_all(parts)

  parts.all(part => parts.count(other => other == part) <= (@left.get(part) else 0))
}

pub fn Quota.without(self, parts: [Part]) -> Quota {
  claim every part: Part {
    result.spare(part) == @spare(part) - parts.count(used => used == part)
  }

  var left = @left
  for part in parts { left[part] -= 1 }
  Quota { left }
}

pub fn Quota.total(self, kind: Kind) -> i128 {
  claim result == @total_of(kind)

  var total: i128 = 0
  for part, left in @left {
    if part.kind() == kind { total += left }
  }

  total
}

// The resistors, largest first, and the trimmers.
fn Quota.in_stock(self) -> (List<Resistor>, List<Trimmer>) {
  claim every resistor: Resistor {
    if @spare(:resistor(resistor)) > 0 { result.0.has(resistor) }
  }

  claim every trimmer: Trimmer {
    if @spare(:trimmer(trimmer)) > 0 { result.1.has(trimmer) }
  }

  var resistors = List<Resistor>(), trimmers = List<Trimmer>()
  for part, left in @left {
    invariant every resistor: Resistor {
      if @spare(:resistor(resistor)) > 0 {
        _rest.has(:resistor(resistor)) or resistors.has(resistor)
      }
    }

    invariant every trimmer: Trimmer {
      if @spare(:trimmer(trimmer)) > 0 { _rest.has(:trimmer(trimmer)) or trimmers.has(trimmer) }
    }

    if left == 0 { continue }
    match part {
      :resistor(resistor) => resistors.push(resistor)
      :trimmer(trimmer) => trimmers.push(trimmer)
    }
  }

  resistors.sort_by(resistor => (-resistor.nominal, resistor.tolerance))
  (resistors, trimmers)
}

pub type Entry { pub readonly network: Network, pub readonly range: Range }
  claim @range == @network.range()

pub type Catalog {
  // Single resistors and then pairs, each in rising order.
  pub readonly shelves: List<List<Entry>>,
  pub readonly trimmers: List<Trimmer>,
  // The ranges that have no other network's inside them, in rising order. Wherever a network
  // reaches a need, one of these does.
  narrowest: List<Range>,
  // The tightest tolerance of any network.
  tightest: Tolerance,
}
  claim every shelf in @shelves { is_shelved(shelf, @tightest) }
  claim is_climbing(@narrowest)
  claim every shelf in @shelves {
    every entry in shelf { has_inside(@narrowest, entry.range) }
  }

pub spec fn Catalog.has(self, network: Network) -> Bool {
  any shelf in @shelves { holds(shelf, network) }
}

pub spec fn Catalog.can_make(self, build: Build) -> Bool {
  @has(build.anchor) and @has_arm(build.gain) and if build.offset is some(arm) { @has_arm(arm) }
}

pub spec fn Catalog.has_arm(self, arm: Arm) -> Bool {
  @has(arm.network) and if arm.trimmer is some(trimmer) { @trimmers.has(trimmer) }
}

pub fn Catalog.new(quota: Quota) -> Catalog {
  claim result.lists_all(quota)

  (resistors, trimmers) = quota.in_stock()
  singles = shelved(singles_of(resistors))
  pairs = shelved(pairs_of(resistors, quota))
  tightest = min(tightest_of(singles), tightest_of(pairs))
  prove every network: Network {
    if quota.stocks(network) {
      holds(singles, network) or holds(pairs, network) or holds(pairs, network.swapped())
    }
  }

  narrowest = narrowest_of(singles + pairs)
  Catalog { shelves: [singles, pairs], trimmers, narrowest, tightest }
}

// It has each trimmer and each network that's in stock, though a pair may be the other way round.
pub spec fn Catalog.lists_all(self, quota: Quota) -> Bool {
  (every trimmer: Trimmer {
    if quota.spare(:trimmer(trimmer)) > 0 { @trimmers.has(trimmer) }
  })
    and every network: Network {
      if quota.stocks(network) { @has(network) or @has(network.swapped()) }
    }
}

pub spec fn Quota.stocks(self, network: Network) -> Bool {
  match network {
    :single(a) => @spare(:resistor(a)) > 0
    :series(a, b) | :parallel(a, b) =>
      @spare(:resistor(a)) > Int(a == b) and @spare(:resistor(b)) > 0
  }
}

fn singles_of(resistors: [Resistor]) -> List<Entry> {
  claim every resistor in resistors { holds(result, :single(resistor)) }

  resistors.map(resistor => Entry(:single(resistor)))
}

fn pairs_of(resistors: [Resistor], quota: Quota) -> List<Entry> {
  claim every a in resistors, b in resistors {
    is_paired(result, quota, a, b) or is_paired(result, quota, b, a)
  }

  var pairs = List<Entry>()
  for first, a in resistors {
    for second in first..resistors.size {
      invariant every i in 0..first, j in i..resistors.size {
        is_paired(pairs, quota, resistors[i], resistors[j])
      }

      invariant every j in first..second { is_paired(pairs, quota, a, resistors[j]) }

      b = resistors[second]
      if a == b and not quota.covers([:resistor(a), :resistor(b)]) { continue }
      pairs.push(Entry(:series(a, b)))
      pairs.push(Entry(:parallel(a, b)))
    }
  }

  pairs
}

fn shelved(take entries: List<Entry>) -> List<Entry> {
  claim is_rising(result)
  claim every network: Network {
    if holds(old entries, network) { holds(result, network) }
  }

  var shelf = entries
  shelf.sort_by_int(entry => entry.twice_middle())
  shelf
}

fn narrowest_of(entries: [Entry]) -> List<Range> {
  claim is_climbing(result)
  claim every entry in entries { has_inside(result, entry.range) }

  var ranges = entries.map(entry => entry.range), kept = List<Range>()
  ranges.sort_by_int(range => range.high)
  for at, range in ranges {
    invariant every earlier in kept, later in ranges[at..] { earlier.high <= later.high }

    if kept.last() is some(last) and last.low >= range.low { continue }
    kept.push(range)
  }

  kept
}

fn tightest_of(entries: [Entry]) -> Tolerance {
  claim every entry in entries { is_as_wide_as(entry.range, result) }

  var tightest: Tolerance = 500_000
  for entry in entries { tightest = min(tightest, entry.tolerance()) }
  tightest
}

fn Entry.new(network: Network) -> Entry { Entry { network, range: network.range() } }

fn Entry.twice_middle(self) -> Int { @range.low + @range.high }

// How far the range's ends are from its middle, in parts per million, rounded down.
fn Entry.tolerance(self) -> Int {
  Int(i128(@range.high - @range.low) * million / @twice_middle())
}

// The shortest track with which some network reaches the need. Returns none if they're all too
// large.
pub fn Catalog.least_track(self, need: Need) -> Int? {
  claim every network: Network, track: Range {
    if @has(network) and need.is_reached(network.range(), track) {
      result is some(least) and least <= track.low
    }
  }

  under = @narrowest[..@narrowest.partition_point(range => range.high <= need.low())]
  need.high() - (try under.last()).low
}

// The networks that reach a need with one track. Single resistors come first, and then those that
// leave the trimmer nearest its middle.
pub type Fits {
  need: Need,
  track: Range,
  // What's left of one shelf, on each side of the best value, and the shelves after it.
  below: [Entry],
  above: [Entry],
  shelves: [List<Entry>],
  // Twice the middle of a network that fits is between these.
  least: i128,
  most: i128,
  pub readonly looked_at: Int = 0,
}
  claim every shelf in @shelves { is_rising(shelf) }
  claim every shelf in @shelves {
    every entry in shelf {
      if @need.is_reached(entry.range, @track) { @least <= entry.twice_middle() <= @most }
    }
  }

// Whether the network is still to come.
pub spec fn Fits.has(self, network: Network) -> Bool {
  @need.is_reached(network.range(), @track)
    and (holds(@below, network)
      or holds(@above, network)
      or any shelf in @shelves { holds(shelf, network) })
}

pub fn Catalog.fits(self, need: Need, track: Range) -> Fits {
  claim every network: Network {
    if @has(network) and need.is_reached(network.range(), track) { result.has(network) }
  }

  least = (i128(need.high() - track.low) * 2 * million).floor_div(million - @tightest)
  most = (i128(need.low()) * 2 * million).floor_div(million + @tightest)

  Fits { need, track, below: [], above: [], shelves: @shelves, least, most }
}

pub fn Fits.next(edit self) -> Network? {
  claim every network: Network {
    if (old self).has(network) {
      result is some(found) and (found == network or @has(network))
    }
  }

  loop {
    invariant every network: Network {
      if (old self).has(network) { @has(network) }
    }

    if @below.is_empty() and @above.is_empty() {
      if @shelves.is_empty() { return none }
      @open_shelf()
      continue
    }

    entry = @take_nearest()
    if @need.is_reached(entry.range, @track) { return entry.network }
  }
}

fn Fits.open_shelf(edit self) {
  require @below.is_empty(), @above.is_empty(), not @shelves.is_empty()
  claim every network: Network {
    if (old self).has(network) { @has(network) }
  }

  window = between(@shelves[0], @least, @most)
  split = window.partition_point(entry => i128(entry.twice_middle()) * 2 < @least + @most)
  @below = window[..split]
  @above = window[split..]
  @shelves = @shelves[1..]
}

fn between(shelf: [Entry], least: i128, most: i128) -> [Entry] {
  proved require is_rising(shelf)
  claim every entry in shelf {
    if least <= entry.twice_middle() <= most { holds(result, entry.network) }
  }

  rest = shelf[shelf.partition_point(entry => entry.twice_middle() < least)..]
  rest[..rest.partition_point(entry => entry.twice_middle() <= most)]
}

fn Fits.take_nearest(edit self) -> Entry {
  require not (@below.is_empty() and @above.is_empty())
  claim @need == old @need and @track == old @track
  claim every network: Network {
    if (old self).has(network) { network == result.network or @has(network) }
  }

  @looked_at += 1
  last = @below.size - 1
  goes_down = @above.is_empty()
    or (last >= 0 and @below[last].twice_middle() + @above[0].twice_middle() > @least + @most)
  entry = if goes_down { @below[last] } else { @above[0] }
  if goes_down { @below = @below[..last] } else { @above = @above[1..] }
  entry
}
