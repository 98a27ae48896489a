// The board on which every part has exactly its marked value. Its trimmer positions are the ones to
// start from.
import ./chain { Calibration, Chain }
import ./design { Design }
import ./parts { Arm, Network, Trimmer }
import ./stage { Build, Offset }
import ./tolerance { Rated }

// Each trimmer's lowest and highest positions are the same, apart from rounding.
pub fn calibrations(chain: Chain, design: Design) -> List<Calibration> {
  var ideal = Chain {
    ..chain,
    source: exact(chain.source),
    load: chain.load.map(load => exact(load)),
    precision: 0,
  }

  for edit stage in ideal.stages {
    offset = stage.offset() else continue
    stage.kind = :amplifier(Offset { ..offset, reference: exact(offset.reference) })
  }

  ideal.calibrate(design.builds.map(build => exact_build(build)))
    else panic("marked values are within the tolerances, so they calibrate too")
}

fn exact(rated: Rated) -> Rated { Rated { nominal: rated.nominal } }

fn exact_network(network: Network) -> Network {
  match network {
    :single(a) => :single(exact(a))
    :series(a, b) => :series(exact(a), exact(b))
    :parallel(a, b) => :parallel(exact(a), exact(b))
  }
}

fn exact_arm(arm: Arm) -> Arm {
  Arm {
    network: exact_network(arm.network),
    trimmer: arm.trimmer.map(trimmer => Trimmer { ..trimmer, track: exact(trimmer.track) }),
  }
}

fn exact_build(build: Build) -> Build {
  Build {
    anchor: exact_network(build.anchor),
    gain: exact_arm(build.gain),
    offset: build.offset.map(arm => exact_arm(arm)),
  }
}
