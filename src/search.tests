import random
import ./bench
import ./brute_force { all_designs, cost_of }
import ./design { Accuracy }
import ./drawer { Drawer }
import ./notation
import ./parts { Part, Resistor, Trimmer }
import ./samples {
  amplifier, chain_of, divider, drawer_of, fixed, millivolts, ohm, ohms, thorough, trimmer,
}
import ./stage { Stage }
import ./tolerance { Range, Rated }

const hasty = Tuning { pair_cost: 0.05, max_steps: 0 }

fn project_of(stages: [Stage], drawer: Drawer) -> Project {
  Project { chain: chain_of(stages), drawer }
}

fn obstacle(project: Project) -> Obstacle? {
  if pick(project, thorough) is :impossible(found) { found } else { none }
}

test "each reason that no design exists" {
  plenty = drawer_of([10_000, 91_000, 100_000], [20_000], 9)
  expect obstacle(project_of([amplifier(1, 1), amplifier(2, 1)], plenty))
    == :clips(1, Volts { low: 0.0, high: 10.0 })
  expect obstacle(Project { ..project_of([amplifier(1, 1, 5000)], plenty), boards: 5 })
    == :too_few_trimmers(2)
  expect obstacle(project_of([divider(1, 2)], drawer_of([1000], [100], 1))) == :too_few_resistors(2)
  expect obstacle(project_of([amplifier(1, 900), amplifier(1, 1)], plenty)) == :out_of_reach(0)
  expect obstacle(project_of([amplifier(1, 1), divider(1, 900)], plenty)) == :out_of_reach(1)

  scarce = drawer_of([91_000, 100_000], [10, 20_000], 1)
  var twice = project_of([amplifier(1, 1), amplifier(1, 1)], scarce)
  twice.drawer.counts[:resistor(ohms(91_000))] = 3
  expect obstacle(twice) == :no_combination(0)

  var tight = project_of([amplifier(1, 1)], scarce)
  tight.chain.limits.low = -5_000_001
  expect obstacle(tight) == :clips_when_slipped
}

test "a stage whose target would clip may use an allowance to stay clear" {
  drawer = drawer_of([82_000, 91_000, 100_000], [50_000], 2)
  shapes: List<List<Stage>> = [
    [fixed(amplifier(1, 1), 12)],
    [fixed(amplifier(1, 1), 12), amplifier(1, 1)],
    [amplifier(1, 1), fixed(amplifier(1, 1), 13)],
  ]
  for stages in shapes {
    var project = project_of(stages, drawer)
    project.chain.limits.low = -4_900_000
    expect pick(project, thorough) is :found(_, true)
    project.chain.limits.low = -4_400_000
    expect obstacle(project) == :clips(0, Volts { low: -5.0, high: 0.0 })
  }
}

fn e12(multipliers: [Int]) -> List<Int> {
  multipliers.flat_map(
    by => [10, 12, 15, 18, 22, 27, 33, 39, 47, 56, 68, 82].map(value => value * by)
  )
}

test "a fixed divider is chosen for a load that the trimmed stage after it can have" {
  var project =
    project_of([fixed(divider(1, 2), 3), amplifier(1, 1)], drawer_of(e12([10, 100, 1000]), [], 9))
  project.chain.stages[0].impedance = Range { low: 10_000 * ohm, high: 1_000_000 * ohm }
  project.drawer.counts[:trimmer(trimmer(1000, turns: 12))] = 1

  // The finer trimmer would need an input of about 1k, which no such divider can drive.
  project.drawer.counts[:trimmer(trimmer(100))] = 1
  expect pick(project, Tuning { ..thorough, max_steps: 10_000_000 }) is :found(_, _)
}

test "in a large drawer, it turns to builds that use their allowances once the others clip" {
  buffer = fixed(amplifier(1, 1), 5)
  drawer = drawer_of(e12([1000, 10_000]), [20_000], 9)
  for stages in [
    [amplifier(1, 1), buffer, buffer, buffer],
    [buffer, buffer, buffer, amplifier(1, 1)],
  ] {
    var project = project_of(stages, drawer)
    project.chain.limits.low = -5_050_000
    expect pick(project, Tuning { ..thorough, max_steps: 5_000_000 }) is :found(_, _)
  }
}

// The last stage is most accurate with the fine trimmer, but the first would clip with the other.
fn contested() -> Project {
  var project = project_of([amplifier(1, 1), amplifier(1, 1)], drawer_of([91_000, 100_000], [], 2))
  project.drawer.counts[:trimmer(trimmer(15_000))] = 1
  project.drawer.counts[:trimmer(trimmer(200_000, turns: 1))] = 1
  project.chain.limits = millivolts(-5010, 10_000)
  project
}

test "a stage gives up its best trimmer to one that needs it more" {
  :found(design, true) = pick(contested(), thorough) else panic("a design exists")
  expect design.builds[0].gain.trimmer == trimmer(15_000)
}

test "a search that runs out of steps doesn't say that no design exists" {
  expect pick(contested(), hasty) is :gave_up(none)
}

// Single resistors need the coarse trimmer, and are 1.86 cents out. Pairs can use the fine one.
fn coarse_or_paired(accuracy: Int) -> Project {
  drawer = drawer_of([6800, 91_000, 100_000], [5000, 50_000], 1)
  Project { ..project_of([amplifier(1, 1)], drawer), accuracy }
}

const dear_pairs = Tuning { ..thorough, pair_cost: 100.0 }

test "a design that ranks lower is taken if the best one misses the accuracy" {
  for (accuracy, cents) in [(186, "1.86"), (185, "0.19"), (19, "0.19")] {
    :found(design, true) = pick(coarse_or_paired(accuracy), dear_pairs) else panic("one passes")
    expect design.worst_cents.text_rounded_up() == cents
  }

  expect pick(coarse_or_paired(18), dear_pairs) is :impossible(:out_of_tune(_))
}

test "the accuracy isn't blamed where no design passes without it" {
  var project = coarse_or_paired(0)
  project.chain.limits.low = -5_000_001
  expect obstacle(project) == :clips_when_slipped
  project.chain.stages = [amplifier(1, 900)]
  expect obstacle(project) == :out_of_reach(0)
}

fn printed_hundredths(design: Design) -> Int {
  notation.parse_scaled(design.worst_cents.text_rounded_up(), 2) else panic("it has two places")
}

const brief = Tuning { pair_cost: 0.05, max_steps: 1_000_000 }

// It has too many designs to try them all. `percent` is any allowance of its last stage.
fn roomy(percent: Int?) -> Project {
  last = amplifier(1, 1, -2000)
  stages = [amplifier(6, 5), if percent is some(allowance) { fixed(last, allowance) } else { last }]
  project_of(stages, drawer_of(e12([1000]), [1000, 2000, 5000, 20_000], 9))
}

test "in a large drawer, an accuracy that the usual design meets changes nothing" {
  project = roomy(each(none, 9))
  :found(usual, is_best) = pick(project, brief) else panic("a design exists")
  expect pick(Project { ..project, accuracy: printed_hundredths(usual) }, brief)
      is :found(design, is_still_best)
    and design.builds == usual.builds
    and is_still_best == is_best
}

test "in a large drawer, dear pairs don't hide a design that meets the accuracy" {
  var project = roomy(each(none, 9))
  dear = Tuning { ..brief, pair_cost: 100.0 }
  :found(usual, _) = pick(project, dear) else panic("a design exists")
  :found(finest, _) = pick(project, Tuning { ..brief, pair_cost: 0.0 }) else panic("one exists")
  accuracy = printed_hundredths(finest)
  expect accuracy < printed_hundredths(usual)

  project.accuracy = accuracy
  expect pick(project, dear) is :found(design, _) and printed_hundredths(design) <= accuracy
}

test "in a large drawer, it uses no more pairs than the accuracy takes" {
  var project = roomy(none)
  dear = Tuning { ..brief, pair_cost: 100.0 }
  :found(modest, _) = pick(project, brief) else panic("a design exists")
  project.accuracy = printed_hundredths(modest)
  expect pick(project, dear) is :found(design, true)
    and cost_of(design, 100.0) <= cost_of(modest, 100.0) + 0.002
}

test "in a large drawer, it shows that the finest slips miss the accuracy, or else gives up" {
  var project = roomy(none)
  project.chain.stages.push(divider(1, 2))
  :found(finest, true) =
    pick(project, Tuning { ..thorough, pair_cost: 0.0 }) else panic("one exists")
  project.accuracy = printed_hundredths(finest) / 2
  expect pick(project, brief) is :impossible(:out_of_tune(_))
  expect pick(Project { ..roomy(9), accuracy: 100 }, brief) is :gave_up(some(_))
}

// Holds from the least to the most of each part.
fn drawn_drawer(
  edit rng: random.Rng,
  resistors: [Resistor],
  resistor_counts: (Int, Int),
  trimmers: [Trimmer],
  trimmer_counts: (Int, Int),
) -> Drawer {
  var drawer = Drawer {}
  for resistor in resistors {
    drawer.counts[:resistor(resistor)] = drawn_count(edit rng, resistor_counts)
  }

  for each_trimmer in trimmers {
    drawer.counts[:trimmer(each_trimmer)] = drawn_count(edit rng, trimmer_counts)
  }

  drawer
}

fn drawn_count(edit rng: random.Rng, counts: (Int, Int)) -> Int {
  (least, most) = counts
  if least == most { least } else { rng.between(least, most) }
}

// Expects the search to find the lowest cost of all designs, or to say that there's none. Returns
// its reason, if there's none.
fn check_against_brute_force(project: Project, pair_cost: F64) -> Obstacle? {
  lowest = all_designs(project).map(design => cost_of(design, pair_cost)).min_by(cents => cents)
  match pick(project, Tuning { ..thorough, pair_cost }) {
    :found(design, is_best) => {
      expect is_best and lowest is some(cents) and cost_of(design, pair_cost).is_near(cents, 0.002)
      none
    }
    :impossible(reason) => {
      expect lowest is none
      reason
    }
    :gave_up(_) => panic("there were steps enough")
  }
}

test "on small drawers, it finds the best design exactly when there is one" {
  set_time_limit(120s)
  var rng = random.new(2), possible = 0, impossible = 0
  shapes: List<List<Stage>> = [
    [amplifier(1, 1, -2500)],
    [amplifier(1, 2), amplifier(3, 2)],
    [divider(1, 2), amplifier(1, 1)],
    [divider(2, 5), divider(1, 2)],
  ]

  for round in 0..48 {
    resistors = rng.sample([10, 15, 22, 33, 47, 68, 100], 3).map(value => ohms(value * 1000))
    trimmers = rng.sample([2000, 5000, 10_000, 20_000], 2).map(value => trimmer(value))
    drawer = drawn_drawer(edit rng, resistors, (3, 9), trimmers, (2, 7))
    project = Project { ..project_of(shapes[round % 4], drawer), boards: 3 }
    if check_against_brute_force(project, 0.0) is none { possible += 1 } else { impossible += 1 }
  }

  expect possible >= 12 and impossible >= 12
}

// That the design is the best one is only tested, as is that the search can build on each
// candidate.
test "it finds the best design with a source, a load, impedances and a close supply" {
  set_time_limit(120s)
  var rng = random.new(4), possible = 0, clipped = 0, unreached = 0
  shapes: List<List<Stage>> = [
    [divider(1, 2)],
    [amplifier(1, 1, -1000)],
    [amplifier(1, 1), divider(1, 2)],
    [divider(1, 2), amplifier(2, 1)],
  ]

  for round in 0..64 {
    resistors = rng.sample([15, 22, 33, 47, 68], 3).map(value => ohms(value * 1000, rng.below(3)))
    trimmers = [
      trimmer(rng.between(3, 8) * 1000, turns: 1),
      trimmer(20_000, turns: rng.between(1, 25)),
    ]
    drawer = drawn_drawer(edit rng, resistors, (1, 3), trimmers, (1, 2))
    var project = project_of(shapes[round % 4], drawer)
    project.chain.source = ohms(1000, 5)
    project.chain.load = ohms(220_000, 5)
    project.chain.limits.low =
      (if round % 4 == 1 { -6_000_000 } else { -5_000_000 }) - rng.between(1, 12_000)
    if rng.chance(0.5) {
      project.chain.stages[0].impedance = Range {
        low: 20_000 * ohm,
        high: rng.between(45_000, 90_000) * ohm,
      }
    }

    match check_against_brute_force(project, 0.0) {
      none => possible += 1
      some(:clips_when_slipped) => clipped += 1
      some(_) => unreached += 1
    }
  }

  expect possible >= 12 and clipped >= 3 and unreached >= 3
}

test "it finds the best design wherever the signal peaks, and whatever a pair costs" {
  set_time_limit(120s)
  var rng = random.new(5), possible = 0
  for _ in 0..60 {
    first = amplifier(1, rng.between(1, 2), rng.between(-2, 5) * 1000)
    second = if rng.chance(0.5) { divider(1, 2) } else { amplifier(1, rng.between(1, 2)) }
    resistors = rng.sample([15, 22, 33, 47, 68, 100], 3).map(value => ohms(value * 1000))
    trimmers = rng.sample([5000, 10_000, 20_000], 2).map(value => trimmer(value))
    var project = project_of([first, second], Drawer {})
    project.chain.input = millivolts(rng.between(-3, 0) * 1000, rng.between(2, 5) * 1000)
    project.drawer = drawn_drawer(edit rng, resistors, (2, 3), trimmers, (1, 2))
    if check_against_brute_force(project, F64(rng.below(3)) * 0.05) is none { possible += 1 }
  }

  expect possible >= 20
}

// Compares the search with trying every design, on small drawers. Returns how many had a design.
fn check_fixed_shapes(shapes: [List<Stage>], seed: u64) -> Int {
  var rng = random.new(seed), possible = 0
  for round in 0..shapes.size * 6 {
    var project = project_of(shapes[round % shapes.size], Drawer {})
    for edit stage in project.chain.stages {
      stage.allowance = stage.allowance.map(widest => widest / rng.between(1, 8))
    }

    resistors = rng.sample([22, 33, 39, 47, 68], 3).map(value => ohms(value * 1000, rng.below(2)))
    trimmers = [trimmer(10_000), trimmer(30_000, turns: rng.between(5, 25))]
    project.drawer = drawn_drawer(edit rng, resistors, (2, 2), trimmers, (1, 1))
    project.drawer.counts[:resistor(resistors[0])] += project.chain.stages.size - 2 + rng.below(2)
    if rng.chance(0.5) { project.chain.source = ohms(1000, 5) }
    if rng.chance(0.3) { project.chain.load = ohms(470_000, 5) }
    if rng.chance(0.3) {
      project.chain.stages[1].impedance = Range { low: 30_000 * ohm, high: 90_000 * ohm }
    }

    if rng.chance(0.3) { project.chain.limits.low = -rng.between(5000, 6000) * 1000 }
    if check_against_brute_force(project, F64(rng.below(2)) * 0.05) is none { possible += 1 }
  }

  possible
}

test "it finds the best design with fixed stages after a trimmed one, or with none trimmed" {
  set_time_limit(120s)
  shapes: List<List<Stage>> = [
    [amplifier(1, 1), fixed(amplifier(1, 1), 20)],
    [divider(1, 2), fixed(divider(1, 2), 20)],
    [amplifier(1, 1), fixed(amplifier(1, 1, 4000), 25)],
    [amplifier(1, 1, 4000), fixed(divider(1, 2), 10)],
    [fixed(amplifier(1, 1), 20), fixed(amplifier(2, 3), 20)],
    [fixed(divider(1, 2), 20), fixed(amplifier(1, 1, 4000), 20)],
  ]
  expect 12 <= check_fixed_shapes(shapes, 8) <= 33
}

test "it finds the best design with fixed stages before the first trimmed one" {
  set_time_limit(120s)
  shapes: List<List<Stage>> = [
    [fixed(amplifier(1, 1), 20), amplifier(1, 1)],
    [fixed(divider(1, 2), 30), amplifier(1, 1)],
    [fixed(divider(1, 2), 30), divider(1, 2)],
    [fixed(amplifier(1, 1, 4000), 25), amplifier(1, 1)],
    [fixed(amplifier(1, 1, 4000), 25), amplifier(1, 1, -4000)],
    [fixed(amplifier(1, 1, 4000), 25), amplifier(1, 1), amplifier(1, 1)],
    [fixed(divider(1, 2), 40), fixed(divider(1, 2), 40), amplifier(1, 1)],
    [fixed(divider(1, 2), 40), fixed(amplifier(1, 1), 40), amplifier(1, 1)],
    [fixed(amplifier(1, 1), 30), amplifier(1, 1), fixed(divider(1, 2), 30)],
  ]
  expect 16 <= check_fixed_shapes(shapes, 9) <= 48
}

// Tries accuracies at and just under the errors of the designs that no other beats for both error
// and cost. Returns how many of them ruled out the cheapest design, but not all.
fn check_accuracies(project: Project, pair_cost: F64) -> Int {
  var passing = all_designs(project).sorted_by(design => cost_of(design, pair_cost)), detours = 0
  passing.retain(design => Accuracy.of(printed_hundredths(design)) is not none)
  while passing.first() is some(cheapest) {
    accuracy = printed_hundredths(cheapest)
    expect pick(Project { ..project, accuracy }, Tuning { ..thorough, pair_cost })
        is :found(design, true)
      and printed_hundredths(design) <= accuracy
      and cost_of(design, pair_cost).is_near(cost_of(cheapest, pair_cost), 0.002)

    if accuracy == 0 { break }
    passing.retain(other => printed_hundredths(other) < accuracy)
    outcome = pick(Project { ..project, accuracy: accuracy - 1 }, Tuning { ..thorough, pair_cost })
    if passing.is_empty() {
      expect outcome is :impossible(:out_of_tune(_))
    } else {
      detours += 1
      expect outcome is :found(finer, true) and printed_hundredths(finer) < accuracy
    }
  }

  detours
}

test "on small drawers, it finds the best design within the accuracy exactly when there is one" {
  set_time_limit(120s)
  stages: List<Stage> = each(
    [amplifier(1, 1, 4000)],
    [divider(1, 2), amplifier(1, 1)],
    [amplifier(1, 1), divider(1, 2)],
    [amplifier(1, 1), fixed(amplifier(1, 1, 4000), 25)],
    [fixed(divider(1, 2), 30), amplifier(1, 1)],
    [fixed(amplifier(1, 1), 20), fixed(amplifier(2, 3), 20)],
  )
  var rng = random.new(10), detours = 0
  for _ in 0..8 {
    resistors = rng.sample([22, 33, 39, 47, 68], 3).map(value => ohms(value * 1000, rng.below(2)))
    trimmers = [trimmer(10_000), trimmer(30_000, turns: rng.between(1, 25))]
    var project = project_of(stages, Drawer {})
    project.chain.input = millivolts(0, rng.between(1, 5) * 1000)
    project.drawer = drawn_drawer(edit rng, resistors, (2, 2), trimmers, (1, 2))
    detours += check_accuracies(project, 1000.0)
  }

  expect detours >= 1
}

// A slip that raises the gain lowers the output, and one that raises the offset raises it. So the
// search's estimate, which adds up the larger side of each, is over the printed error.
test "a design with coarse trimmers isn't skipped for an error that's only estimated" {
  var project = project_of([amplifier(1, 1, 4000)], drawer_of([22_000, 33_000, 39_000], [], 2))
  for track in [10_000, 30_000] {
    project.drawer.counts[:trimmer(trimmer(track, turns: 1))] = 2
  }

  expect check_accuracies(project, 1000.0) >= 1
}

type Sketch = halve | third | invert | stretch | raise | lower
type Sketches = List<Sketch> where 1 <= it.size <= 4

fn Sketch.stage(self) -> Stage {
  match self {
    :halve => divider(1, 2)
    :third => divider(1, 3)
    :invert => amplifier(1, 1)
    :stretch => amplifier(6, 5)
    :raise => amplifier(1, 1, 1000)
    :lower => amplifier(1, 2, -3000)
  }
}

// Most chains need few steps, so this saves time by starting far below the command's default.
fn first_design(project: Project) -> Design {
  for max_steps in [300_000, 3_000_000, 100_000_000] {
    match pick(project, Tuning { ..thorough, max_steps }) {
      :found(design, _) => return design
      :impossible(_) => panic("the drawer has enough")
      :gave_up(_) => {}
    }
  }

  panic("the default effort finds a design")
}

// A stage is fixed if its place in `is_fixed` says so.
fn check_on_bench(sketches: [Sketch], seed: u64, is_fixed: [Bool] = []) {
  var rng = random.new(seed)
  values = [1000, 2200, 4700, 10_000, 15_000, 22_000, 33_000, 47_000, 68_000, 100_000, 220_000]
  var project = project_of(sketches.map(sketch => sketch.stage()), drawer_of(values, [], 11))
  for value in [1000, 5000, 20_000] { project.drawer.counts[:trimmer(trimmer(value))] = 17 }
  for index, stays in is_fixed {
    if stays { project.chain.stages[index].allowance = 100_000 }
  }

  project.boards = 5
  project.chain.source = ohms(1000, 5)
  project.chain.load = ohms(100_000)
  project.chain.limits = millivolts(-20_000, 20_000)
  design = first_design(project)

  for _ in 0..100 {
    measured = bench.measure(project.chain, design.builds, rng.below(1 << 62))
      else panic("a trimmer fell short")
    expect not measured.clips
      and not measured.strays
      and measured.cents <= design.worst_cents.to_float() + 1e-9
  }

  used: List<Part> = design.builds.flat_map(build => build.parts())
  expect used.all(part => used.count(other => other == part) * 5 <= project.drawer.counts[part])
}

test "a design that's found works on the bench, and fits the drawer" (
  sketches: Sketches,
  seed: u64,
) {
  set_time_limit(120s)
  check_on_bench(sketches, seed)
}

test "a design with any of its stages fixed works on the bench" {
  set_time_limit(120s)
  sketches: List<Sketch> = each([:halve, :raise, :lower], [:raise, :third, :stretch])
  check_on_bench(sketches, 0, [each(false, true), each(false, true), each(false, true)])
}

test "a chain that takes most of the drawer" {
  check_on_bench([:lower, :stretch, :raise, :raise], 0)
}
