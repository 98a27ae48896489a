import ./samples { arm, ohm, single, trimmer }

fn need(low: Int, high: Int) -> Need { Need { feed: Range { low: low * ohm, high: high * ohm } } }

test "an arm reaches from its highest fixed value to its lowest total" {
  // 9,900 to 10,100 ohms, and a track of at least 900.
  expect need(10_100, 10_800).trim(arm(10_000, 1000), 5) is not none
  expect need(10_099, 10_800).trim(arm(10_000, 1000), 5) is none
  expect need(10_100, 10_801).trim(arm(10_000, 1000), 5) is none
}

test "positions and slip" {
  trim = need(10_210, 10_350).trim(arm(10_000, 1000), 9) else panic("it's in reach")
  expect trim.lowest == 0.1 and trim.highest == 0.5

  // 9 degrees is a thousandth of 25 turns, which is 1.1 ohms of the largest track.
  expect trim.input == Range { low: 10_208_900_000, high: 10_351_100_000 }
  expect trim.slip == Slip { path: 10_210 * ohm, off_by: 1_100_000 }
}

test "the source takes its share of the feed" {
  fed = Need { ..need(11_200, 11_600), source: Range { low: 800 * ohm, high: 1100 * ohm } }
  expect fed.trim(arm(10_000, 1000), 5) is not none
  expect Need { ..fed, source: exactly(20_000 * ohm) }.trim(arm(10_000, 1000), 5) is none
}

test "a trimmer that's far too coarse can't be set" {
  coarse = Arm { network: single(100), trimmer: trimmer(1_000_000, turns: 1) }
  expect need(200, 210).trim(coarse, 0) is not none
  expect need(200, 210).trim(coarse, 5) is none
}
