// A slow model of the search, which puts every design that a small drawer can supply to `judge`. It
// calls none of the search's functions.
import ./chain { Chain }
import ./design { Design, Project, judge }
import ./drawer { Drawer }
import ./parts { Arm, Network, Part }
import ./stage { Build, Stage }
import ./tolerance { Rated }

// Every way to build one stage from the drawer's values, whether or not it works.
fn all_builds(stage: Stage, drawer: Drawer) -> List<Build> {
  parts = drawer.counts.keys()
  resistors = parts.filter_map(part => if part is :resistor(resistor) { resistor } else { none })
  trimmers = parts.filter_map(part => if part is :trimmer(trimmer) { trimmer } else { none })
  var networks = List<Network>(), builds = List<Build>()
  for index, a in resistors {
    networks.push(:single(a))
    for b in resistors[index..] { networks += [:series(a, b), :parallel(a, b)] }
  }

  arms = networks.flat_map(network => if stage.allowance is none {
    trimmers.map(trimmer => Arm { network, trimmer })
  } else {
    [Arm { network }]
  })

  for anchor in networks {
    for gain in arms {
      if stage.offset() is none {
        builds.push(Build { anchor, gain })
      } else {
        for offset in arms { builds.push(Build { anchor, gain, offset }) }
      }
    }
  }

  builds
}

// Whether one board's share of the drawer has these parts, and this many resistors besides.
fn is_stocked(project: Project, parts: [Part], more: Int) -> Bool {
  var resistors = 0
  for part, held in project.drawer.counts {
    if parts.count(used => used == part) * project.boards > held { return false }
    if part is :resistor(_) { resistors += held / project.boards }
  }

  parts.count(part => part is :resistor(_)) + more <= resistors
}

// Whether the stages from `first` on that have these builds calibrate as a chain of their own.
fn calibrates(chain: Chain, first: Int, builds: [Build]) -> Bool {
  var piece = Chain { ..chain, stages: chain.stages[first..first + builds.size] }
  if first > 0 { piece.source = Rated { nominal: 0 } }
  piece.calibrate(builds) is not none
}

// Every design that passes. It drops an ending that's sure to fail, or there would be too many.
pub fn all_designs(project: Project) -> List<Design> {
  chain = project.chain
  var endings: List<List<Build>> = [[]]
  for index, stage in reverse chain.stages {
    var builds = all_builds(stage, project.drawer)

    // A fixed amplifier's load has no part in its allowance.
    if stage.allowance is not none and stage.kind is not :divider {
      builds.retain(build => calibrates(chain, index, [build]))
    }

    // Each earlier stage takes at least two resistors.
    endings = endings.flat_map(later => {
      used = later.flat_map(build => build.parts())
      builds
        .filter(build => is_stocked(project, used + build.parts(), 2 * index))
        .map(build => [build] + later)
    })

    // A trimmed stage doesn't depend on those before it, unless they're all fixed.
    if stage.allowance is none and chain.stages[..index].any(earlier => earlier.allowance is none) {
      endings.retain(ending => calibrates(chain, index, ending))
    }
  }

  endings.filter_map(builds => judge(project, builds))
}

// What the search is to make least: the printed error, and a charge for each second resistor.
pub fn cost_of(design: Design, pair_cost: F64) -> F64 {
  parts = design.builds.flat_map(build => build.parts())
  networks = design.builds.sum(build => if build.offset is none { 2 } else { 3 })
  pairs = parts.count(part => part is :resistor(_)) - networks
  design.worst_cents.to_float() + pair_cost * F64(pairs)
}
