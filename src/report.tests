import big { Integer }
import random
import ./design { judge }
import ./samples { amplifier, arm, chain_of, divider, drawer_of, ohm, ohms, single, trimmer }
import ./search { Tuning, pick }
import ./stage { Build }
import ./tolerance { Range }

// The positions and the error were worked by hand. The divider's leg is 10k with 100k across it, or
// 9,091 ohms.
test "a whole report" {
  builds = [
    Build { anchor: :parallel(ohms(20_000), ohms(20_000)), gain: arm(8660, 1000) },
    Build {
      anchor: single(100_000),
      gain: arm(97_600, 5000),
      offset: Arm { fixed: :series(ohms(220_000), ohms(20_000)), trimmer: trimmer(20_000) },
    },
  ]
  project = Project {
    chain: chain_of([divider(1, 2), amplifier(1, 1, 2000)]),
    drawer: drawer_of([8660, 20_000, 97_600, 100_000, 220_000], [1000, 5000, 20_000], 10),
    boards: 3,
  }

  design = judge(project, builds) else panic("it passes")
  expect design_text(project, design) == """
    Stage 1, divider (divider)
      top        8.66k 1% + 1k 10% 25-turn trimmer
      bottom     (20k 1% || 20k 1%)
      impedance  18k to 18.36k
      output     0V to 2.5V

    Stage 2, amplifier (amplifier)
      input      97.6k 1% + 5k 10% 25-turn trimmer
      feedback   100k 1%
      offset     220k 1% + 20k 1% + 20k 10% 25-turn trimmer, from -5V
      impedance  99k to 101k
      output     -0.5V to 2V

    Parts for 3 boards
      part                     per board  for the run  in the drawer
      8.66k 1% resistor                1            3             10
      20k 1% resistor                  3            9             10
      97.6k 1% resistor                1            3             10
      100k 1% resistor                 1            3             10
      220k 1% resistor                 1            3             10
      1k 10% 25-turn trimmer           1            3             10
      5k 10% 25-turn trimmer           1            3             10
      20k 10% 25-turn trimmer          1            3             10

    Trimmers, in the order to set them, measured from the end with no resistance
      stage      set for    start at             any board ends at
      amplifier  gain -1    48.0% (12.00 turns)  7.7% to 97.2%
      amplifier  offset 2V  50.0% (12.50 turns)  17.6% to 89.8%
      divider    gain 0.5   43.1% (10.77 turns)  23.0% to 67.6%

    Worst pitch error after calibration: 0.63 cents

    """
}

test "each obstacle is explained" {
  project = Project { chain: chain_of([amplifier(3, 1)]), drawer: drawer_of([], [], 0), boards: 2 }
  expect obstacle_text(project, :clips(0, Volts { low: -15.0, high: -0.0 }))
    == "amplifier has to swing from -15V to 0V, but it clips at -10V and 10V"
  expect obstacle_text(project, :too_few_trimmers(1))
    == "a board needs 1 trimmer, and the drawer can't supply that for 2 boards"
  expect obstacle_text(project, :too_few_resistors(2)).contains("at least 2 resistors")
  expect obstacle_text(project, :out_of_reach(0)).contains("for 2 boards let amplifier reach")
  expect obstacle_text(project, :no_combination(0)).contains("that are left let amplifier reach")
  expect obstacle_text(project, :clips_when_slipped).contains("5 degrees off")
}

test "an accuracy that's missed is given with the error that was found" {
  chain = chain_of([amplifier(1, 1)])
  project = Project { chain, drawer: drawer_of([], [], 0), accuracy: 5 }
  closest = Fraction { top: Integer.from_int(4), bottom: Integer.from_int(3) }
  miss =
    "the least pitch error that was found is 1.34 cents, which is over the accuracy of 0.05 cents"
  expect obstacle_text(project, :out_of_tune(closest)) == miss
  expect gave_up_text(project, closest) == "{gave_up_text(project, none)}: {miss}"
}

const thorough = Tuning { pair_cost: 0.05, max_steps: 1_000_000_000 }

fn has_design(project: Project) -> Bool { pick(project, thorough) is :found(_, _) }

test "if dropping a condition would let a design pass, the reason names it" {
  var rng = random.new(6), by_impedance = 0, by_slip = 0
  for _ in 0..200 {
    stages = List.filled_by(rng.between(1, 2), _ => if rng.chance(0.5) {
      divider(1, 2)
    } else {
      amplifier(1, 1)
    })

    var free = Project {
      chain: chain_of(stages),
      drawer: drawer_of([9100, 10_000, 100_000], [], 2),
    }

    free.drawer.counts[:trimmer(trimmer(2000 * 10.pow(rng.below(4)), turns: 1))] = 2
    free.chain.limits.low = -5_000_000 - rng.between(1, 100_000)

    var project = copy free
    for edit stage in project.chain.stages {
      low = rng.between(1, 100) * 1000 * ohm
      if rng.chance(0.5) { stage.impedance = Range { low, high: 2 * low } }
    }

    :impossible(obstacle) = pick(project, thorough) else continue
    reason = obstacle_text(project, obstacle)
    if has_design(free) {
      by_impedance += 1
      expect reason.contains("impedance")
    }

    project.chain.precision = 0
    if has_design(project) {
      by_slip += 1
      expect reason.contains("fine enough") or reason.contains("degrees off")
    }
  }

  expect by_impedance >= 10 and by_slip >= 10
}
