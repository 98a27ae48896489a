import random
import ./samples { drawer_of, ohm, ohms, single, trimmer }

fn fits(catalog: Catalog, need: Need, track: Range) -> List<Network> {
  var found = List<Network>(), rest = catalog.fits(need, track)
  while rest.next() is some(network) { found.push(network) }
  found
}

test "a board gets its share of the drawer, rounded down" {
  quota = Quota(drawer_of([100], [], 11), 4)
  part: Part = :resistor(ohms(100))
  expect quota.covers([part, part]) and not quota.covers([part, part, part])
  expect not quota.without([part]).covers([part, part])
  expect not quota.covers([:resistor(ohms(100, 5))])
}

test "a value is paired with itself only if a board may have two" {
  for (boards, sizes) in [(1, [2, 6]), (2, [2, 2]), (3, [0, 0])] {
    catalog = Catalog(Quota(drawer_of([100, 220], [50], 2), boards))
    expect catalog.shelves.map(shelf => shelf.size) == sizes
    expect catalog.trimmers.size == min(sizes[0], 1)
  }
}

test "single resistors come first, and then the best centered" {
  catalog = Catalog(Quota(drawer_of([100, 820, 910, 960], [], 1), 1))
  need = Need { feed: Range { low: 990 * ohm, high: 1010 * ohm } }
  expect fits(catalog, need, trimmer(250).track.range())
    == [single(910), single(820), single(960), :series(ohms(820), ohms(100))]
}

test "the window loses no network that reaches, and the least track is exact" (seed: u64) {
  var rng = random.new(seed), drawer = Drawer {}
  for _ in 0..12 {
    drawer.counts[:resistor(ohms(rng.between(100, 2000), rng.between(Int(seed % 3), 5)))] = 2
  }

  catalog = Catalog(Quota(drawer, 1))
  low = rng.between(100, 2000) * ohm
  need = Need { feed: Range { low, high: low + rng.below(50 * ohm) } }
  track = trimmer(rng.between(10, 400)).track.range()
  found = fits(catalog, need, track)
  expected =
    catalog.shelves.flat_map(shelf => shelf.filter(entry => need.is_reached(entry.range, track)))
  expect found.size == expected.size and expected.all(entry => found.has(entry.network))
  expect (catalog.least_track(need) is some(least) and least <= track.low) == (expected.size > 0)
}
