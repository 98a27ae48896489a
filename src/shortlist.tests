import random
import ./samples { amplifier, chain_of, divider, drawer_of, ohm, ohms }
import ./drawer { Drawer }
import ./stage { Stage }

const values = [1000, 10_000, 22_000, 47_000, 91_000, 100_000]

fn listed(stage: Stage, drawer: Drawer, count: Int, ceiling: F64, last_step: Int) -> Shortlist {
  chain = chain_of([stage])
  quota = Quota(drawer, 1)
  around = chain.surroundings(0, none)
  workshop = Workshop(chain, Catalog(quota), 0.05)
  weights = workshop.weights_in(0, around)
  request = Request { index: 0, around, quota, weights, others: Ends {}, ceiling, count, last_step }

  var steps = 0
  workshop.shortlist(request, edit steps)
}

fn shortlist_of(stage: Stage, drawer: Drawer, count: Int, ceiling: F64 = 1e9) -> List<Candidate> {
  listed(stage, drawer, count, ceiling, Int.max_value()).candidates
}

test "each trimmer's best build comes before any second best" {
  found = shortlist_of(amplifier(1, 1), drawer_of(values, [5000, 20_000], 2), 2)
  tracks = found.filter_map(candidate => candidate.build.gain.trimmer?.track.nominal)
  expect tracks == [5000, 20_000, 5000, 20_000].map(value => value * ohm)
  expect found[0].score <= found[2].score and found[1].score <= found[3].score
}

test "a score is the pitch error plus the charge for pairs" {
  for stage in [divider(1, 3), amplifier(1, 2), amplifier(1, 1, -2000)] {
    chain = chain_of([stage])
    found = shortlist_of(stage, drawer_of(values, [5000, 20_000], 2), 5)
    expect found.size >= 5
    for candidate in found {
      calibrations = chain.calibrate([candidate.build]) else panic("a candidate calibrates")
      pairs = candidate.build.parts().size - if stage.offset() is none { 3 } else { 5 }
      expect candidate.score.is_near(
        chain.worst_cents(calibrations).to_float() + 0.05 * F64(pairs),
        1e-6,
      )
    }
  }
}

test "a short list is the start of a long one, and a ceiling cuts it" {
  stage = amplifier(1, 1, 2500)
  drawer = drawer_of(values, [20_000], 2)
  scores = shortlist_of(stage, drawer, 100_000).map(candidate => candidate.score)
  expect scores.size > 20 and scores.is_sorted()
  expect shortlist_of(stage, drawer, 7).map(candidate => candidate.score) == scores[..7]
  expect shortlist_of(stage, drawer, 100_000, scores[20]).size == scores.count(s => s < scores[20])
}

test "the two arms don't share one trimmer" {
  stage = amplifier(1, 1, 5000)
  expect shortlist_of(stage, drawer_of(values, [20_000], 1), 1).is_empty()
  expect shortlist_of(stage, drawer_of(values, [20_000], 2), 1).size == 1
}

test "a list that runs out of steps keeps what it has, and says that it's cut" {
  drawer = drawer_of(values, [20_000], 2)
  whole = listed(amplifier(1, 1), drawer, 100_000, 1e9, Int.max_value())
  short = listed(amplifier(1, 1), drawer, 100_000, 1e9, 0)
  expect short.is_cut and not whole.is_cut
  expect 0 < short.candidates.size < whole.candidates.size
  expect short.candidates.all(candidate => whole.candidates.has(candidate))
}

fn least_share(slips: [Slip]) -> Slip {
  slips.min_by(own => F64(own.off_by) / F64(own.path)) else panic("the stage has builds")
}

test "the least error has each arm's finest slip, from whichever build that is" {
  stage = each(divider(1, 3), amplifier(1, 2), amplifier(1, 1, -2000))
  chain = chain_of([stage])
  drawer = drawer_of(values, [5000, 20_000], 6)
  quota = Quota(drawer, 1)
  slips = shortlist_of(stage, drawer, 100_000).filter_map(
    candidate => stage.calibrate(candidate.build, chain.surroundings(0, none), 5)?.slips()
  )
  finest = Slips {
    gain: least_share(slips.map(own => own.gain)),
    offset: least_share(slips.map(own => own.offset)),
  }

  least = Workshop(chain, Catalog(quota), 0.05).least_cents(quota).to_float()
  expect least > 0.0 and least.is_near(chain.cents_with([finest]).to_float(), 1e-12)
}

test "whatever the allowance and stock, a list stops within a few passes over the catalog" {
  set_time_limit(120s)
  var rng = random.new(13)
  for _ in 0..100 {
    var stage = [divider(1, 2), amplifier(1, 1), amplifier(2, 1, -5000)][min(rng.below(4), 2)]
    if rng.chance(0.6) { stage.allowance = rng.between(3, 50) * 10_000 }
    chain = chain_of([stage])
    resistors = List.filled_by(40, at => 10_000 + at * 1000)
    trimmers = List.filled_by(rng.between(1, 60), at => 5000 + at * 1000)
    stocked = Quota(drawer_of(resistors, trimmers, rng.between(1, 2)), 1)
    workshop = Workshop(chain, Catalog(stocked), 0.05)
    taken = rng.sample(resistors, rng.below(40)).map(value => Part.resistor(ohms(value)))
    around = chain.surroundings(0, none)
    request = Request {
      index: 0,
      around,
      quota: stocked.without(taken),
      weights: workshop.weights_in(0, around),
      others: Ends {},
      ceiling: none,
      count: rng.between(1, 20),
      last_step: rng.below(50_000),
    }

    var steps = 0
    _ = workshop.shortlist(request, edit steps)
    pass = workshop.catalog.shelves.sum(shelf => shelf.size) * build_steps
    expect steps <= request.last_step + 2 * pass
  }
}
