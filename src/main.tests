// These tests run the real main on a simulated machine.
import random
import server/scenarios { CommandResult, run_command, start_command, write_file }

const example: [u8] = embed "../examples/oscillator.txt"
const module_example: [u8] = embed "../examples/module.txt"

const inverter = """
  supply -12V 12V
  input 0V 5V
  amplifier flip gain=-1
  resistor 100k 1% x4
  resistor 97k6 1% x4
  trimmer 5k 10% x4 turns=25

  """

const inverter_report = """
  Stage 1, flip (amplifier)
    input      97.6k 1% + 5k 10% 25-turn trimmer
    feedback   100k 1%
    impedance  99k to 101k
    output     -5V to 0V

  Parts for 4 boards
    part                    per board  for the run  in the drawer
    97.6k 1% resistor               1            4              4
    100k 1% resistor                1            4              4
    5k 10% 25-turn trimmer          1            4              4

  Trimmers, in the order to set them, measured from the end with no resistance
    stage  set for  start at             any board ends at
    flip   gain -1  48.0% (12.00 turns)  7.7% to 97.2%

  Worst pitch error after calibration: 0.19 cents

  """

// The last stage's first choice of trimmer leaves the first stage one that makes it clip.
const contested = """
  supply -5.01V 10V
  input 0V 5V
  amplifier a gain=-1
  amplifier b gain=-1
  resistor 100k 1% x2
  resistor 91k 1% x2
  trimmer 15k 10% x1 turns=25
  trimmer 200k 10% x1 turns=1
  """

fn with_tool(scene: fn()) {
  scenarios.run(main, autostart: false, files: [("flip", inverter + "boards 4")], scene)
}

// Runs the command with the project on standard input.
fn run_on(project: [u8], options: Str = "") -> CommandResult {
  var answer = CommandResult {}
  with_tool(() => answer = run_command("- {options}", input: project))
  answer
}

fn expect_report(project: Str, stdout: Str, options: Str = "") {
  expect run_on(project, options) == CommandResult { stdout }
}

fn expect_no_design(project: Str, reason: Str) {
  expect run_on(project) == refusal(1, "no design passes: {reason}")
}

fn expect_out_of_tune(project: Str, least: Str, accuracy: Str) {
  expect_no_design(
    project,
    "the least pitch error that was found is {least} cents, "
      + "which is over the accuracy of {accuracy} cents",
  )
}

fn expect_mistake(project: Str, message: Str) { expect run_on(project) == refusal(2, message) }

fn refusal(exit_code: u8, message: Str) -> CommandResult {
  CommandResult { exit_code, stderr: "respick: {message}\n" }
}

test "a design that takes the whole drawer" with scenarios {
  with_tool(() => expect run_command("flip") == CommandResult { stdout: inverter_report })
}

test "one board more, or a lower supply, and no design passes" with scenarios {
  expect_no_design(
    inverter + "boards 5",
    "a board needs 1 trimmer, and the drawer can't supply that for 5 boards",
  )
  expect_no_design(
    inverter + "headroom 7V",
    "flip has to swing from -5V to 0V, but it clips at -5V and 5V",
  )
}

test "an impedance that can't be met is given as the reason" with scenarios {
  expect_no_design(
    inverter.replace("gain=-1", "gain=-1 impedance=1k..2k"),
    "no parts that are stocked for 1 board let flip reach its targets at every tolerance extreme, "
      + "with trimmers fine enough to set and each impedance in its range",
  )
}

test "giving up isn't reported as impossible" with scenarios {
  expect run_on(contested, "--effort 0")
    == refusal(4, "the search gave up without a design, but a higher --effort may find one")
  expect run_on(contested).exit_code == 0
}

test "the example, with pairs cheap, dear, and in a hurry" with scenarios {
  with_tool(() => {
    write_file("example", example)
    expect run_command("example").stdout.ends_with("after calibration: 0.80 cents\n")
    expect run_command("example --effort 0").stdout.ends_with("may do better.\n")
    cheap = run_command("example --pair-cost 0").stdout
    dear = run_command("example --pair-cost 100").stdout
    expect dear.count("1%") < cheap.count("1%")
  })
}

// Worked in floats, this printed 71.76. The offset and the last gain can each slip by 3e-14 of
// 999 V, and an octave is a nanovolt at the output. That alone is 71.928 cents.
test "a small slip in a large offset isn't lost to rounding" with scenarios {
  project = """
    supply -1000V 1000V
    input 0V 1V
    octave 0.001mV
    precision 1
    reference -999V 0%
    divider d gain=0.001
    amplifier a gain=-1 offset=999V
    amplifier b gain=-1
    resistor 100M 0% x2
    resistor 99999999.5 0% x3
    resistor 100k 0% x1
    resistor 99800199.3 0% x1
    trimmer 1.08 0% x4 turns=1000
    """
  expect run_on(project).stdout.ends_with(": 71.93 cents\n")
}

// The amplifier's gain matters most at 5V, where the divider has no signal, and the divider's at
// 0V.
test "errors at opposite ends of the input aren't added up" with scenarios {
  project = """
    supply -15V 15V
    input 0V 5V
    reference -5V 0.1%
    amplifier flip gain=-0.5 offset=2.5V
    divider pad gain=0.5
    resistor 68k 1% x4
    resistor 91k 1% x4
    resistor 100k 1% x1
    trimmer 20k 10% x1 turns=25
    trimmer 10k 10% x2 turns=0.75
    """
  expect run_on(project, "--pair-cost 0").stdout.ends_with(": 16.69 cents\n")
}

test "input that can't be used" with scenarios {
  expect_mistake(
    inverter + "boards many",
    "line 7: expected a number of boards from 1, but found 'many'",
  )
  with_tool(() => {
    expect run_command("x") == refusal(2, "\"x\": no such file or folder")
    write_file("binary", [u8(0xff)][..])
    expect run_command("binary") == refusal(2, "the file isn't UTF-8")
    expect run_command("flip --pair-cost -1").exit_code == 2
  })
}

test "output that's lost is reported" with scenarios {
  with_tool(() => {
    process = start_command("flip")
    process.close_output()
    expect process.wait_for_exit(1m) == 3
  })
}

fn extreme_project(edit rng: random.Rng, has_fixed: Bool) -> Text {
  ohms = ["1R", "1.000001", "10k", "50M", "100M"]
  percents = ["0%", "0.0001%", "1%", "50%"]
  var lines: List<Text> = [
    "supply -1000V 1000V",
    "input {one_of(edit rng, ["0 0.001mV", "-1000 1000"])}",
    "octave {one_of(edit rng, ["0.001mV", "1000"])}",
    "precision {one_of(edit rng, ["1", "360"])}",
    "reference -{one_of(edit rng, ["1000", "1"])} {one_of(edit rng, percents)}",
  ]
  for word in ["source", "load"] {
    if rng.chance(0.3) {
      lines.push("{word} {one_of(edit rng, ohms)} {one_of(edit rng, percents)}")
    }
  }

  for index in 0..rng.between(1, 3) {
    lines.push(
      if rng.chance(0.5) {
        "divider s{index} gain={one_of(edit rng, ["0.0001", "0.5", "0.999999999"])}"
      } else {
        gain = one_of(edit rng, ["0.0001", "1", "10000"])
        "amplifier s{index} gain=-{gain} offset={one_of(edit rng, ["0", "0.1", "900"])}"
      }
    )
  }

  if has_fixed {
    for edit line in lines {
      is_stage = line.starts_with("divider") or line.starts_with("amplifier")
      if not is_stage or rng.chance(0.3) { continue }
      line.add(" fixed={one_of(edit rng, ["0%", "1%", "50%", "50%"])}")
      if rng.chance(0.8) { line.add(" impedance=0..72000M") }
    }
  }

  for value in ohms {
    part = "{value} {one_of(edit rng, percents)} x{one_of(edit rng, ["2", "72057594037927936"])}"
    lines.push("resistor {part}")
    lines.push("trimmer {part} turns={one_of(edit rng, ["0.1", "1000"])}")
  }

  lines.join("\n")
}

fn one_of(edit rng: random.Rng, words: [Str]) -> Text { words[rng.below(words.size)] }

test "the ends of every range get an answer, and nothing overflows" {
  has_fixed = each(false, true)
  accuracy = each("", "\naccuracy 0", "\naccuracy 1200")
  var rng = random.new(3), designs = 0
  for _ in 0..400 {
    project = project_file.parse(extreme_project(edit rng, has_fixed) + accuracy) catch mistake {
      expect has_fixed and mistake.message.contains("a group's gain")
      continue
    }

    match search.pick(project, Tuning { pair_cost: 0.05, max_steps: 10_000 }) {
      :found(design, _) => {
        designs += 1
        expect design.worst_cents.to_float().is_finite()
        expect report.design_text(project, design).contains("Worst pitch error")
      }
      :impossible(obstacle) => expect not report.obstacle_text(project, obstacle).is_empty()
      :gave_up(closest) => expect not report.gave_up_text(project, closest).is_empty()
    }
  }

  expect designs >= 40 or not accuracy.is_empty()
}

const buffered = """
  boards 4
  supply -12V 12V
  input 0V 5V
  amplifier scale gain=-1
  amplifier flip gain=-1 fixed=3%
  resistor 100k 1% x12
  resistor 91k 1% x4
  trimmer 20k 10% x4 turns=25
  """

test "a trimmed stage makes up for a fixed one after it" with scenarios {
  expected = """
    Stage 1, scale (amplifier)
      input      91k 1% + 20k 10% 25-turn trimmer
      feedback   100k 1%
      impedance  97.03k to 103.05k
      output     -5.102V to 0V

    Stage 2, flip (amplifier, fixed)
      input      100k 1%
      feedback   100k 1%
      impedance  99k to 101k
      output     0V to 5.001V

    Parts for 4 boards
      part                     per board  for the run  in the drawer
      91k 1% resistor                  1            4              4
      100k 1% resistor                 3           12             12
      20k 10% 25-turn trimmer          1            4              4

    Trimmers, in the order to set them, measured from the end with no resistance
      stage  set for                 start at             any board ends at
      scale  gain 1 (scale to flip)  45.0% (11.25 turns)  23.3% to 71.9%

    Worst pitch error after calibration: 0.76 cents

    """
  expect_report(buffered, expected)
}

test "a trimmed stage makes up for a fixed one before it" with scenarios {
  project = """
    supply -12V 12V
    input 0V 5V
    reference 5V 0.1%
    amplifier stretch gain=-1.2 fixed=2.5%
    amplifier restore gain=-1 offset=-2V impedance=40k..60k
    resistor 39k 1% x1
    resistor 47k 1% x1
    resistor 110k 1% x1
    resistor 150k 1% x1
    resistor 180k 1% x1
    trimmer 20k 20% x2 turns=18
    """
  expected = """
    Stage 1, stretch (amplifier, fixed)
      input      150k 1%
      feedback   180k 1%
      impedance  148.5k to 151.5k
      output     -6.121V to 0V

    Stage 2, restore (amplifier)
      input      39k 1% + 20k 20% 18-turn trimmer
      feedback   47k 1%
      offset     110k 1% + 20k 20% 18-turn trimmer, from 5V
      impedance  45.59k to 48.45k
      output     -2V to 4.003V

    Parts for 1 board
      part                     per board  for the run  in the drawer
      39k 1% resistor                  1            1              1
      47k 1% resistor                  1            1              1
      110k 1% resistor                 1            1              1
      150k 1% resistor                 1            1              1
      180k 1% resistor                 1            1              1
      20k 20% 18-turn trimmer          2            2              2

    Trimmers, in the order to set them, measured from the end with no resistance
      stage    set for                          start at            any board ends at
      restore  gain 1.2 (stretch to restore)    40.0% (7.20 turns)  25.9% to 61.4%
      restore  offset -2V (stretch to restore)  37.5% (6.75 turns)  21.3% to 61.8%

    Worst pitch error after calibration: 2.76 cents

    """
  expect_report(project, expected)
}

test "a fixed divider is loaded by the trimmer that makes up for it" with scenarios {
  project = """
    supply -12V 12V
    input 0V 5V
    source 1k 0%
    divider pad gain=1/2 fixed=10%
    amplifier scale gain=-1.5
    resistor 15k 0% x1
    resistor 16k 0% x1
    resistor 82k 1% x1
    resistor 150k 1% x1
    trimmer 20k 10% x1 turns=15
    """
  expected = """
    Stage 1, pad (divider, fixed)
      top        15k 0%
      bottom     16k 0%
      impedance  28.61k to 28.65k
      output     0V to 2.302V

    Stage 2, scale (amplifier)
      input      82k 1% + 20k 10% 15-turn trimmer
      feedback   150k 1%
      impedance  90.98k to 93.02k
      output     -3.751V to 0V

    Parts for 1 board
      part                     per board  for the run  in the drawer
      15k 0% resistor                  1            1              1
      16k 0% resistor                  1            1              1
      82k 1% resistor                  1            1              1
      150k 1% resistor                 1            1              1
      20k 10% 15-turn trimmer          1            1              1

    Trimmers, in the order to set them, measured from the end with no resistance
      stage  set for                    start at            any board ends at
      scale  gain -0.75 (pad to scale)  50.0% (7.50 turns)  37.2% to 65.7%

    Worst pitch error after calibration: 1.24 cents

    """
  expect_report(project, expected)
}

test "an offset that has no trimmer stays in the pitch error" with scenarios {
  project = """
    supply -12V 12V
    input 0V 5V
    reference 5V 0.1%
    amplifier scale gain=-1 impedance=30k..36k
    amplifier shift gain=-1 offset=-2V fixed=2%
    amplifier out gain=-1 impedance=60k..75k
    resistor 30k 1% x1
    resistor 33k 1% x1
    resistor 62k 1% x1
    resistor 68k 1% x1
    resistor 100k 0% x2
    resistor 249k 0.1% x1
    trimmer 10k 10% x2 turns=15
    """
  expected = """
    Stage 1, scale (amplifier)
      input      30k 1% + 10k 10% 15-turn trimmer
      feedback   33k 1%
      impedance  32.66k to 33.34k
      output     -5.002V to 0V

    Stage 2, shift (amplifier, fixed)
      input      100k 0%
      feedback   100k 0%
      offset     249k 0.1%, from 5V
      impedance  100k to 100k
      output     -2.012V to 2.998V

    Stage 3, out (amplifier)
      input      62k 1% + 10k 10% 15-turn trimmer
      feedback   68k 1%
      impedance  67.31k to 68.69k
      output     -2.998V to 2.012V

    Parts for 1 board
      part                     per board  for the run  in the drawer
      30k 1% resistor                  1            1              1
      33k 1% resistor                  1            1              1
      62k 1% resistor                  1            1              1
      68k 1% resistor                  1            1              1
      100k 0% resistor                 2            2              2
      249k 0.1% resistor               1            1              1
      10k 10% 15-turn trimmer          2            2              2

    Trimmers, in the order to set them, measured from the end with no resistance
      stage  set for                  start at            any board ends at
      out    gain -1                  60.0% (9.00 turns)  42.7% to 81.1%
      scale  gain 1 (scale to shift)  30.0% (4.50 turns)  21.5% to 40.3%

    Worst pitch error after calibration: 16.88 cents

    """
  expect_report(project, expected)
}

test "an offset trimmer makes up for a fixed offset" with scenarios {
  project = """
    supply -12V 12V
    input 0V 5V
    reference 5V 0%
    reference -5V 0%
    amplifier shift gain=-1 offset=1V fixed=4%
    amplifier tune gain=-1 offset=-2V impedance=40k..60k
    resistor 43k 1% x1
    resistor 47k 0% x1
    resistor 100k 0% x2
    resistor 110k 1% x1
    resistor 510k 1% x1
    trimmer 20k 10% x2 turns=20
    """
  expected = """
    Stage 1, shift (amplifier, fixed)
      input      100k 0%
      feedback   100k 0%
      offset     510k 1%, from -5V
      impedance  100k to 100k
      output     -4.029V to 0.99V

    Stage 2, tune (amplifier)
      input      43k 1% + 20k 10% 20-turn trimmer
      feedback   47k 0%
      offset     110k 1% + 20k 10% 20-turn trimmer, from 5V
      impedance  46.98k to 47.02k
      output     -3V to 2.002V

    Parts for 1 board
      part                     per board  for the run  in the drawer
      43k 1% resistor                  1            1              1
      47k 0% resistor                  1            1              1
      100k 0% resistor                 2            2              2
      110k 1% resistor                 1            1              1
      510k 1% resistor                 1            1              1
      20k 10% 20-turn trimmer          2            2              2

    Trimmers, in the order to set them, measured from the end with no resistance
      stage  set for                     start at            any board ends at
      tune   gain 1 (shift to tune)      20.0% (4.00 turns)  16.2% to 24.6%
      tune   offset -3V (shift to tune)  31.8% (6.36 turns)  21.3% to 44.7%

    Worst pitch error after calibration: 2.28 cents

    """
  expect_report(project, expected)
}

test "a chain with no trimmers has no table of them" with scenarios {
  project = """
    supply -12V 12V
    input 0V 5V
    amplifier flip gain=-1 fixed=1%
    resistor 220R 0.01% x2
    resistor 100k 0.1% x2
    """
  expected = """
    Stage 1, flip (amplifier, fixed)
      input      100k 0.1%
      feedback   100k 0.1%
      impedance  99.9k to 100.1k
      output     -5.01V to 0V

    Parts for 1 board
      part                per board  for the run  in the drawer
      100k 0.1% resistor          2            2              2

    Worst pitch error after calibration: 12.02 cents

    """
  expect_report(project, expected)
}

test "the example with one group" with scenarios {
  with_tool(() => {
    write_file("module", module_example)
    printed = run_command("module --effort 0").stdout
    expect printed.contains("gain 1.2 (pad to restore)")
      and printed.contains("offset -2V (pad to restore)")
  })
}

test "an allowance that's too tight, or a trimmed stage that runs into the supply" with scenarios {
  expect_no_design(
    buffered.replace("3%", "2%"),
    "no parts that are stocked for 4 boards let flip stay within its allowance of 2% at every "
      + "tolerance extreme, with each impedance in its range",
  )
  expect_no_design(
    buffered.replace("0V 5V", "0V 10V\nheadroom 1.9V"),
    "every design that reaches its targets within its allowances and keeps each impedance in its "
      + "range could clip, with its trimmers left 5 degrees off",
  )
  expect_no_design(
    buffered.replace("20k", "2k"),
    "however the later stages are built, no parts that are left let scale reach its targets at "
      + "every tolerance extreme, with trimmers fine enough to set and each fixed stage (flip) "
      + "within its allowance and each impedance in its range",
  )
}

const scaler = """
  supply -12V 12V
  input 0V 5V
  accuracy 0.75
  amplifier scale gain=-1.2
  resistor 91k 1% x1
  resistor 120k 1% x1
  trimmer 20k 10% x1 turns=25
  """

test "an error that equals the accuracy passes" with scenarios {
  expected = """
    Stage 1, scale (amplifier)
      input      91k 1% + 20k 10% 25-turn trimmer
      feedback   120k 1%
      impedance  98.99k to 101.01k
      output     -6.001V to 0V

    Parts for 1 board
      part                     per board  for the run  in the drawer
      91k 1% resistor                  1            1              1
      120k 1% resistor                 1            1              1
      20k 10% 25-turn trimmer          1            1              1

    Trimmers, in the order to set them, measured from the end with no resistance
      stage  set for    start at             any board ends at
      scale  gain -1.2  45.0% (11.25 turns)  32.2% to 60.6%

    Worst pitch error after calibration: 0.75 cents

    """
  expect_report(scaler, expected)
}

test "an error that's a hundredth over the accuracy doesn't" with scenarios {
  expect_out_of_tune(scaler.replace("0.75", "0.74"), least: "0.75", accuracy: "0.74")
}

test "a group that's within the accuracy" with scenarios {
  project = """
    supply -12V 12V
    input 0V 5V
    amplifier scale gain=-1
    amplifier flip gain=-1 fixed=3%
    resistor 100k 1% x3
    resistor 91k 1% x1
    trimmer 20k 10% x1 turns=18
    accuracy 2  # cents
    """
  expected = """
    Stage 1, scale (amplifier)
      input      91k 1% + 20k 10% 18-turn trimmer
      feedback   100k 1%
      impedance  97.02k to 103.06k
      output     -5.102V to 0V

    Stage 2, flip (amplifier, fixed)
      input      100k 1%
      feedback   100k 1%
      impedance  99k to 101k
      output     0V to 5.001V

    Parts for 1 board
      part                     per board  for the run  in the drawer
      91k 1% resistor                  1            1              1
      100k 1% resistor                 3            3              3
      20k 10% 18-turn trimmer          1            1              1

    Trimmers, in the order to set them, measured from the end with no resistance
      stage  set for                 start at            any board ends at
      scale  gain 1 (scale to flip)  45.0% (8.10 turns)  23.3% to 71.9%

    Worst pitch error after calibration: 1.05 cents

    """
  expect_report(project, expected)
}

// The offset can be 5.005V × 101k / 246.51k, which is 60.78 cents out, and the slip adds 0.76.
test "an offset that has no trimmer misses the accuracy" with scenarios {
  project = """
    supply -12V 12V
    input 0V 5V
    accuracy 5
    reference 5V 0.1%
    amplifier scale gain=-1
    amplifier shift gain=-1 offset=-2V fixed=3%
    resistor 91k 1% x1
    resistor 100k 1% x3
    resistor 249k 1% x1
    trimmer 20k 10% x1 turns=25
    """
  expect_out_of_tune(project, least: "61.54", accuracy: "5.00")
}

test "perfect parts meet an accuracy of 0" with scenarios {
  project = """
    supply -12V 12V
    input 0V 5V
    accuracy 0
    amplifier flip gain=-1 fixed=0%
    resistor 100k 0% x2
    """
  expected = """
    Stage 1, flip (amplifier, fixed)
      input      100k 0%
      feedback   100k 0%
      impedance  100k to 100k
      output     -5V to 0V

    Parts for 1 board
      part              per board  for the run  in the drawer
      100k 0% resistor          2            2              2

    Worst pitch error after calibration: 0.00 cents

    """
  expect_report(project, expected)
}

test "a chain that has to clip is told that, whatever its accuracy" with scenarios {
  project = scaler.replace("0V 5V", "0V 11V").replace("0.75", each("10", "0"))
  expect_no_design(project, "scale has to swing from -13.2V to 0V, but it clips at -12V and 12V")
}

test "the example, with accuracies that take more pairs, or that it can't meet" with scenarios {
  with_tool(() => {
    write_file("near", concat([example, "accuracy 0.79"]))
    expect run_command("near").stdout.ends_with("after calibration: 0.78 cents\n")
    write_file("far", concat([example, "accuracy 0.4"]))
    expect run_command("far").exit_code == 1
    write_file("module", concat([module_example, "accuracy 0.4"]))
    unsure = run_command("module --effort 0")
    expect unsure.exit_code == 4 and unsure.stdout.is_empty()
    expect unsure.stderr.ends_with("which is over the accuracy of 0.40 cents\n")
  })
}

test "an accuracy that's too fine, or given twice, is a mistake" with scenarios {
  expect_mistake(
    scaler.replace("0.75", "0.745"),
    "line 3: expected an accuracy from 0 to 1200 cents, with no unit and at most two places, "
      + "but found '0.745'",
  )
  expect_mistake(
    scaler.replace("0.75", "1\naccuracy 1"),
    "line 4: this accuracy repeats an earlier one",
  )
}

test "an offset isn't set at 0V, where the next group clips" with scenarios {
  project = """
    supply -12V 12V
    headroom 1.5V
    input 2V 7V
    reference -5V 0.1%
    amplifier a gain=-1 offset=7V
    divider b gain=1/2 fixed=5%
    amplifier c gain=-4
    resistor 22k 1% x9
    resistor 47k 1% x9
    resistor 100k 1% x9
    trimmer 10k 10% x9 turns=25
    accuracy 2
    """
  expected = """
    Stage 1, a (amplifier)
      input      100k 1% + 10k 10% 25-turn trimmer
      feedback   100k 1%
      offset     47k 1% + 22k 1% + 10k 10% 25-turn trimmer, from -5V
      impedance  101.06k to 105.14k
      output     -0.001V to 4.898V

    Stage 2, b (divider, fixed)
      top        22k 1%
      bottom     22k 1% + 22k 1%
      impedance  44.95k to 45.86k
      output     -0.001V to 2.5V

    Stage 3, c (amplifier)
      input      47k 1% + 10k 10% 25-turn trimmer
      feedback   100k 1% + 100k 1%
      impedance  49.49k to 50.51k
      output     -10.003V to 0.002V

    Parts for 1 board
      part                     per board  for the run  in the drawer
      22k 1% resistor                  4            4              9
      47k 1% resistor                  2            2              9
      100k 1% resistor                 4            4              9
      10k 10% 25-turn trimmer          3            3              9

    Trimmers, in the order to set them, measured from the end with no resistance
      stage  set for               start at             any board ends at
      c      gain -4               30.0% (7.50 turns)   18.5% to 44.1%
      a      gain -0.5 (a to b)    30.9% (7.73 turns)   0.6% to 68.2%
      a      offset 3.5V (a to b)  46.4% (11.59 turns)  22.1% to 76.2%

    a: don't set the offset at 0V, but work it out from two inputs between 2V and 7V.

    Worst pitch error after calibration: 1.60 cents

    """
  expect_report(project, expected)
}

test "an offset isn't set at 0V, where its own amplifier clips" with scenarios {
  project = """
    supply -12V 12V
    headroom 1.5V
    input 1V 6V
    reference -5V 0.1%
    amplifier a gain=-2 offset=12V
    resistor 22k 1% x9
    resistor 100k 1% x9
    trimmer 5k 10% x9 turns=25
    """
  expected = """
    Stage 1, a (amplifier)
      input      22k 1% + 5k 10% 25-turn trimmer
      feedback   (100k 1% || 100k 1%)
      offset     (100k 1% || 22k 1%) + 5k 10% 25-turn trimmer, from -5V
      impedance  24.75k to 25.25k
      output     -0.003V to 10.002V

    Parts for 1 board
      part                    per board  for the run  in the drawer
      22k 1% resistor                 2            2              9
      100k 1% resistor                3            3              9
      5k 10% 25-turn trimmer          2            2              9

    Trimmers, in the order to set them, measured from the end with no resistance
      stage  set for     start at             any board ends at
      a      gain -2     60.0% (15.00 turns)  46.0% to 77.1%
      a      offset 12V  56.0% (14.00 turns)  43.5% to 71.3%

    a: don't set the offset at 0V, but work it out from two inputs between 1V and 6V.

    Worst pitch error after calibration: 1.96 cents

    """
  expect_report(project, expected)
}

test "a later group's inputs are on the output row before it" with scenarios {
  project = """
    supply -12V 12V
    headroom 1.5V
    input 0V 5V
    reference 5V 0.1%
    amplifier down gain=-1 offset=-5V
    amplifier back gain=-1 offset=-5V
    resistor 91k 1% x4
    resistor 100k 1% x2
    trimmer 20k 10% x4 turns=25
    """
  expected = """
    Stage 1, down (amplifier)
      input      91k 1% + 20k 10% 25-turn trimmer
      feedback   100k 1%
      offset     91k 1% + 20k 10% 25-turn trimmer, from 5V
      impedance  98.99k to 101.01k
      output     -10.001V to -4.999V

    Stage 2, back (amplifier)
      input      91k 1% + 20k 10% 25-turn trimmer
      feedback   100k 1%
      offset     91k 1% + 20k 10% 25-turn trimmer, from 5V
      impedance  98.99k to 101.01k
      output     -0.002V to 5.003V

    Parts for 1 board
      part                     per board  for the run  in the drawer
      91k 1% resistor                  4            4              4
      100k 1% resistor                 2            2              2
      20k 10% 25-turn trimmer          4            4              4

    Trimmers, in the order to set them, measured from the end with no resistance
      stage  set for     start at             any board ends at
      back   gain -1     45.0% (11.25 turns)  32.2% to 60.6%
      back   offset -5V  45.0% (11.25 turns)  31.8% to 61.2%
      down   gain -1     45.0% (11.25 turns)  32.2% to 60.6%
      down   offset -5V  45.0% (11.25 turns)  31.8% to 61.2%

    back: don't set the offset at 0V, but work it out from two inputs between -10.001V and -4.999V.

    Worst pitch error after calibration: 3.71 cents

    """
  expect_report(project, expected)
}

test "the offsets that can't be set at 0V are listed in the trimmers' order" with scenarios {
  project = """
    supply -12V 12V
    headroom 1.5V
    input 1V 4V
    reference 5V 0.1%
    amplifier down gain=-1 offset=-5V
    amplifier back gain=-1 offset=-5V
    resistor 91k 1% x4
    resistor 100k 1% x2
    trimmer 20k 10% x4 turns=25
    """
  expected = """
    Stage 1, down (amplifier)
      input      91k 1% + 20k 10% 25-turn trimmer
      feedback   100k 1%
      offset     91k 1% + 20k 10% 25-turn trimmer, from 5V
      impedance  98.99k to 101.01k
      output     -9.001V to -5.999V

    Stage 2, back (amplifier)
      input      91k 1% + 20k 10% 25-turn trimmer
      feedback   100k 1%
      offset     91k 1% + 20k 10% 25-turn trimmer, from 5V
      impedance  98.99k to 101.01k
      output     0.998V to 4.003V

    Parts for 1 board
      part                     per board  for the run  in the drawer
      91k 1% resistor                  4            4              4
      100k 1% resistor                 2            2              2
      20k 10% 25-turn trimmer          4            4              4

    Trimmers, in the order to set them, measured from the end with no resistance
      stage  set for     start at             any board ends at
      back   gain -1     45.0% (11.25 turns)  32.2% to 60.6%
      back   offset -5V  45.0% (11.25 turns)  31.8% to 61.2%
      down   gain -1     45.0% (11.25 turns)  32.2% to 60.6%
      down   offset -5V  45.0% (11.25 turns)  31.8% to 61.2%

    back: don't set the offset at 0V, but work it out from two inputs between -9.001V and -5.999V.
    down: don't set the offset at 0V, but work it out from two inputs between 1V and 4V.

    Worst pitch error after calibration: 3.41 cents

    """
  expect_report(project, expected)
}

test "a range that ends at 0V, as it's written or printed, has 0V in it" with scenarios {
  project = """
    supply -12V 12V
    reference 5V 0.1%
    amplifier down gain=-1 offset=-5V
    amplifier back gain=-1 offset=-5V
    amplifier flip gain=-1
    resistor 91k 1% x5
    resistor 100k 1% x3
    trimmer 20k 10% x5 turns=1000
    """
  (input, names) = each(
    ("-2V 0V", "back"),
    ("-2V -0.1mV", "back down"),
    ("-4.9997V 0V", ""),
    ("-4.999V 0V", "back"),
    ("-6V -5.0003V", "down"),
  )
  answer = run_on("{project}\ninput {input}")
  advice = answer.stdout.lines().filter(line => line.contains("don't set"))
  expect answer.exit_code == 0 and advice.map(line => line.cut(':').0).join(" ") == names
}

const cancelling = """
  supply -12V 12V
  input 0V 5V
  reference -5V 1%
  amplifier a gain=-1 offset=5V fixed=2%
  amplifier b gain=-1 offset=5V fixed=2%
  resistor 100k 0% x6
  accuracy 20
  """

test "two fixed offsets from one reference cancel" with scenarios {
  expected = """
    Stage 1, a (amplifier, fixed)
      input      100k 0%
      feedback   100k 0%
      offset     100k 0%, from -5V
      impedance  100k to 100k
      output     -0.05V to 5.05V

    Stage 2, b (amplifier, fixed)
      input      100k 0%
      feedback   100k 0%
      offset     100k 0%, from -5V
      impedance  100k to 100k
      output     0V to 5V

    Parts for 1 board
      part              per board  for the run  in the drawer
      100k 0% resistor          6            6              6

    Worst pitch error after calibration: 0.00 cents

    """
  expect_report(cancelling, expected)

  // Only `a` goes past 5V.
  expect_report(cancelling.replace("-12V 12V", "-0.06V 5.06V"), expected)
}

test "they still cancel with resistors that have a tolerance" with scenarios {
  project = cancelling.replace("100k 0%", "100k 0.01%")
  expect run_on(project).exit_code == 0

  // The worst board has 2.43 cents.
  expect run_on(project.replace("accuracy 20", "accuracy 2.42")).exit_code == 1
}

test "they cancel from one group to another" with scenarios {
  project = """
    supply -12V 12V
    input 0V 5V
    reference -5V 1%
    precision 1
    amplifier a gain=-1 offset=5V fixed=2%
    amplifier s gain=-1
    amplifier t gain=-1
    amplifier b gain=-1 offset=5V fixed=2%
    resistor 98k 1% x2
    resistor 100k 0% x8
    trimmer 5k 10% x2 turns=1000
    accuracy 20
    """
  expected = """
    Stage 1, a (amplifier, fixed)
      input      100k 0%
      feedback   100k 0%
      offset     100k 0%, from -5V
      impedance  100k to 100k
      output     -0.05V to 5.05V

    Stage 2, s (amplifier)
      input      98k 1% + 5k 10% 1000-turn trimmer
      feedback   100k 0%
      impedance  100k to 100k
      output     -5.05V to 0.05V

    Stage 3, t (amplifier)
      input      98k 1% + 5k 10% 1000-turn trimmer
      feedback   100k 0%
      impedance  100k to 100k
      output     -0.05V to 5.05V

    Stage 4, b (amplifier, fixed)
      input      100k 0%
      feedback   100k 0%
      offset     100k 0%, from -5V
      impedance  100k to 100k
      output     0V to 5V

    Parts for 1 board
      part                      per board  for the run  in the drawer
      98k 1% resistor                   2            2              2
      100k 0% resistor                  8            8              8
      5k 10% 1000-turn trimmer          2            2              2

    Trimmers, in the order to set them, measured from the end with no resistance
      stage  set for          start at              any board ends at
      t      gain 1 (t to b)  40.0% (400.00 turns)  18.5% to 66.2%
      s      gain 1 (a to s)  40.0% (400.00 turns)  18.5% to 66.2%

    Worst pitch error after calibration: 0.01 cents

    """
  expect_report(project, expected)
}

test "offsets from the two references don't cancel" with scenarios {
  project = cancelling.replace("b gain=-1 offset=5V", "b gain=-1 offset=-5V") + "\nreference 5V 1%"
  expect_out_of_tune(project, least: "120.00", accuracy: "20.00")
}
