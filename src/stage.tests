import ./samples { amplifier, arm, divider, ideal, inverter, ohm, single }

const half = divider(1, 2)
const flip = amplifier(1, 1)

test "an inverter needs its input arm to match its feedback" {
  calibration = flip.calibrate(inverter, ideal, 0) else panic("it's in reach")
  expect calibration.gain.input == Range { low: 99_000 * ohm, high: 101_000 * ohm }

  // This one is right with nominal parts, but falls short with a high anchor and a low arm.
  expect flip.calibrate(Build { ..inverter, gain: arm(97_600, 4700) }, ideal, 0) is none
}

test "a load pulls a divider out of reach, and a smaller arm makes up for it" {
  build = Build { anchor: single(10_000), gain: arm(9530, 1000) }
  loaded = Surroundings { ..ideal, load: exactly(100_000 * ohm) }
  expect half.calibrate(build, ideal, 5) is not none
  expect half.calibrate(build, loaded, 5) is none
  expect half.calibrate(Build { ..build, gain: arm(8660, 1000) }, loaded, 5) is not none
}

test "an offset needs an arm of its own, which allows for the reference's tolerance" {
  build = Build { ..inverter, offset: arm(240_000, 20_000) }
  for (tolerance, is_reached) in [(10_000, true), (30_000, false)] {
    offset = Offset { shift: 2_000_000, reference: Rated { nominal: 5_000_000, tolerance } }
    shifter = Stage { ..flip, kind: :amplifier(offset) }
    expect (shifter.calibrate(build, ideal, 5) is not none) == is_reached
    expect shifter.calibrate(Build { ..build, offset: none }, ideal, 5) is none
  }

  expect flip.calibrate(build, ideal, 5) is none
}

test "the input resistance has to stay in the wanted range on every board" {
  // It's 99k to 101k on target, and 5 degrees is another 3.06 ohms either way.
  for (low, high, precision, fits) in [
    (99_000, 101_000, 0, true),
    (100_000, 200_000, 5, false),
    (50_000, 100_000, 5, false),
    (98_996, 101_004, 5, true),
    (98_997, 101_004, 5, false),
    (98_996, 101_003, 5, false),
  ] {
    stage = Stage { ..flip, impedance: Range { low: low * ohm, high: high * ohm } }
    expect (stage.calibrate(inverter, ideal, precision) is not none) == fits
  }
}
