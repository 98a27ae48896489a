import big { Integer }
import random
import ./bench { Extent, Method }
import ./design { judge }
import ./samples {
  amplifier, arm, chain_of, divider, drawer_of, fixed, millivolts, ohm, ohms, single, thorough,
  trimmer,
}
import ./search { Tuning, pick }
import ./stage { Build }
import ./tolerance { Range }

// The positions and the error were worked by hand. The divider's leg is 10k with 100k across it, or
// 9,091 ohms.
test "a whole report" {
  builds = [
    Build { anchor: :parallel(ohms(20_000), ohms(20_000)), gain: arm(8660, 1000) },
    Build {
      anchor: single(100_000),
      gain: arm(97_600, 5000),
      offset: Arm { network: :series(ohms(220_000), ohms(20_000)), trimmer: trimmer(20_000) },
    },
  ]
  project = Project {
    chain: chain_of([divider(1, 2), amplifier(1, 1, 2000)]),
    drawer: drawer_of([8660, 20_000, 97_600, 100_000, 220_000], [1000, 5000, 20_000], 10),
    boards: 3,
  }

  design = judge(project, builds) else panic("it passes")
  expect design_text(project, design) == """
    Stage 1, divider (divider)
      top        8.66k 1% + 1k 10% 25-turn trimmer
      bottom     (20k 1% || 20k 1%)
      impedance  18k to 18.36k
      output     0V to 2.5V

    Stage 2, amplifier (amplifier)
      input      97.6k 1% + 5k 10% 25-turn trimmer
      feedback   100k 1%
      offset     220k 1% + 20k 1% + 20k 10% 25-turn trimmer, from -5V
      impedance  99k to 101k
      output     -0.5V to 2V

    Parts for 3 boards
      part                     per board  for the run  in the drawer
      8.66k 1% resistor                1            3             10
      20k 1% resistor                  3            9             10
      97.6k 1% resistor                1            3             10
      100k 1% resistor                 1            3             10
      220k 1% resistor                 1            3             10
      1k 10% 25-turn trimmer           1            3             10
      5k 10% 25-turn trimmer           1            3             10
      20k 10% 25-turn trimmer          1            3             10

    Trimmers, in the order to set them, measured from the end with no resistance
      stage      set for    start at             any board ends at
      amplifier  gain -1    48.0% (12.00 turns)  7.7% to 97.2%
      amplifier  offset 2V  50.0% (12.50 turns)  17.6% to 89.8%
      divider    gain 0.5   43.1% (10.77 turns)  23.0% to 67.6%

    Worst pitch error after calibration: 0.63 cents

    """
}

test "each obstacle is explained" {
  project = Project { chain: chain_of([amplifier(3, 1)]), drawer: drawer_of([], [], 0), boards: 2 }
  expect obstacle_text(project, :clips(0, Volts { low: -15.0, high: -0.0 }))
    == "amplifier has to swing from -15V to 0V, but it clips at -10V and 10V"
  expect obstacle_text(project, :too_few_trimmers(1))
    == "a board needs 1 trimmer, and the drawer can't supply that for 2 boards"
  expect obstacle_text(project, :too_few_resistors(2)).contains("at least 2 resistors")
  expect obstacle_text(project, :out_of_reach(0)).contains("for 2 boards let amplifier reach")
  expect obstacle_text(project, :no_combination(0)).contains("that are left let amplifier reach")
  expect obstacle_text(project, :clips_when_slipped).contains("5 degrees off")
}

test "an accuracy that's missed is given with the error that was found" {
  chain = chain_of([amplifier(1, 1)])
  project = Project { chain, drawer: drawer_of([], [], 0), accuracy: 5 }
  closest = Fraction { top: Integer.from_int(4), bottom: Integer.from_int(3) }
  miss =
    "the least pitch error that was found is 1.34 cents, which is over the accuracy of 0.05 cents"
  expect obstacle_text(project, :out_of_tune(closest)) == miss
  expect gave_up_text(project, closest) == "{gave_up_text(project, none)}: {miss}"
}

fn has_design(project: Project) -> Bool { pick(project, thorough) is :found(_, _) }

test "if dropping a condition would let a design pass, the reason names it" {
  var rng = random.new(6), by_impedance = 0, by_slip = 0
  for _ in 0..200 {
    stages = List.filled_by(rng.between(1, 2), _ => if rng.chance(0.5) {
      divider(1, 2)
    } else {
      amplifier(1, 1)
    })

    var free = Project {
      chain: chain_of(stages),
      drawer: drawer_of([9100, 10_000, 100_000], [], 2),
    }

    free.drawer.counts[:trimmer(trimmer(2000 * 10.pow(rng.below(4)), turns: 1))] = 2
    free.chain.limits.low = -5_000_000 - rng.between(1, 100_000)

    var project = copy free
    for edit stage in project.chain.stages {
      low = rng.between(1, 100) * 1000 * ohm
      if rng.chance(0.5) { stage.impedance = Range { low, high: 2 * low } }
    }

    :impossible(obstacle) = pick(project, thorough) else continue
    reason = obstacle_text(project, obstacle)
    if has_design(free) {
      by_impedance += 1
      expect reason.contains("impedance")
    }

    project.chain.precision = 0
    if has_design(project) {
      by_slip += 1
      expect reason.contains("fine enough") or reason.contains("degrees off")
    }
  }

  expect by_impedance >= 10 and by_slip >= 10
}

// What README.md tells a builder who has only his project file and this report.
fn method_from(printed: Str, chain: Chain, group: bench.Group) -> Method {
  var range: List<F64> = [F64(chain.input.low) / 1e6, F64(chain.input.high) / 1e6]
  if group.first > 0 {
    rows = printed.lines().filter(line => line.starts_with("  output"))
    range = rows[group.first - 1].words().filter_map(word => word.trim_suffix("V").to_float())
  }

  start = "{chain.stages[group.index].name}: don't set the offset at 0V"
  advice = printed.lines().filter(line => line.starts_with(start))
  expect advice.all(line => line.ends_with("between {range[0]}V and {range[1]}V."))

  margin = (range[1] - range[0]) / 10.0
  Method {
    inputs: Extent { low: range[0] + margin, high: range[1] - margin },
    reads_at_zero: advice.is_empty(),
  }
}

// The supply only just covers the targets, so most inputs outside a group's range clip.
fn tight_chain(edit rng: random.Rng) -> Chain {
  var chain = chain_of(List.filled_by(rng.between(1, 3), index => {
    shape = if rng.chance(0.25) {
      divider(1, 2)
    } else {
      amplifier(rng.between(1, 2), 1, rng.between(-2, 2) * 3500)
    }

    Stage { ..if rng.chance(0.3) { fixed(shape, 5) } else { shape }, name: "s{index}" }
  }))

  low = rng.between(-4, 4) * 2000
  chain.input = millivolts(low, low + 4000)
  ends = chain.ideal_swings()
    .flat_map(
      swing => [swing.low, swing.high].map(
        end => end.to_float().to_int() else panic("it's a modest voltage")
      )
    )
    .sorted()
  chain.limits = millivolts(ends[0] / 1000 - 1000, ends[ends.size - 1] / 1000 + 1000)
  chain
}

test "a board that's set as the report says is in tune, and takes no reading that clips" {
  set_time_limit(120s)
  var rng = random.new(11), designs = 0, clipping_at_zero = 0
  drawer = drawer_of([22_000, 47_000, 68_000, 100_000], [10_000, 50_000], 20)
  for _ in 0..150 {
    project = Project { chain: tight_chain(edit rng), drawer }
    :found(design, _) = pick(project, Tuning { ..thorough, max_steps: 0 }) else continue
    designs += 1
    if bench.measure(project.chain, design.builds, 0)?.misreads == true { clipping_at_zero += 1 }

    printed = design_text(project, design)
    for _ in 0..20 {
      measured = bench.measure_by(project.chain, design.builds, rng.below(1 << 62), group => {
        method_from(printed, project.chain, group)
      }) else panic("a trimmer fell short")

      expect not measured.misreads
      expect measured.cents <= design.worst_cents.to_float() + 1e-6
    }
  }

  expect designs >= 100 and clipping_at_zero >= 20
}
