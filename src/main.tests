// These tests run the real main on a simulated machine. This file has the command line, its input
// and its output, and the helpers. What it answers for a project is in command/, by subject.
import server/scenarios { CommandResult, run_command, start_command, write_file }

pub fn with_tool(scene: fn()) {
  scenarios.run(main, autostart: false, files: [("flip", flip_project + "boards 4")], scene)
}

// Runs the command with the project on standard input.
pub fn run_on(project: [u8], options: Str = "") -> CommandResult {
  var answer = CommandResult {}
  with_tool(() => answer = run_command("- {options}", input: project))
  answer
}

fn refusal(exit_code: u8, message: Str) -> CommandResult {
  CommandResult { exit_code, stderr: "respick: {message}\n" }
}

pub fn expect_report(project: Str, stdout: Str, options: Str = "") {
  expect run_on(project, options) == CommandResult { stdout }
}

pub fn expect_no_design(project: Str, reason: Str) {
  expect run_on(project) == refusal(1, "no design passes: {reason}")
}

pub fn expect_out_of_tune(project: Str, least: Str, accuracy: Str) {
  expect_no_design(
    project,
    "the least pitch error that was found is {least} cents, "
      + "which is over the accuracy of {accuracy} cents",
  )
}

pub fn expect_mistake(project: Str, message: Str) { expect run_on(project) == refusal(2, message) }

pub const flip_project = """
  supply -12V 12V
  input 0V 5V
  amplifier flip gain=-1
  resistor 100k 1% x4
  resistor 97k6 1% x4
  trimmer 5k 10% x4 turns=25

  """

const flip_report = """
  Stage 1, flip (amplifier)
    input      97.6k 1% + 5k 10% 25-turn trimmer
    feedback   100k 1%
    impedance  99k to 101k
    output     -5V to 0V

  Parts for 4 boards
    part                    per board  for the run  in the drawer
    97.6k 1% resistor               1            4              4
    100k 1% resistor                1            4              4
    5k 10% 25-turn trimmer          1            4              4

  Trimmers, in the order to set them, measured from the end with no resistance
    stage  set for  start at             any board ends at
    flip   gain -1  48.0% (12.00 turns)  7.7% to 97.2%

  Worst pitch error after calibration: 0.19 cents

  """

test "a design that takes the whole drawer" with scenarios {
  with_tool(() => expect run_command("flip") == CommandResult { stdout: flip_report })
}

test "input that can't be used" with scenarios {
  expect_mistake(
    flip_project + "boards many",
    "line 7: expected a number of boards from 1, but found 'many'",
  )
  with_tool(() => {
    expect run_command("x") == refusal(2, "\"x\": no such file or folder")
    write_file("binary", [u8(0xff)][..])
    expect run_command("binary") == refusal(2, "the file isn't UTF-8")
    expect run_command("flip --pair-cost -1").exit_code == 2
  })
}

test "output that's lost is reported" with scenarios {
  with_tool(() => {
    process = start_command("flip")
    process.close_output()
    expect process.wait_for_exit(1m) == 3
  })
}

// The last stage's first choice of trimmer leaves the first stage one that makes it clip.
const contested = """
  supply -5.01V 10V
  input 0V 5V
  amplifier a gain=-1
  amplifier b gain=-1
  resistor 100k 1% x2
  resistor 91k 1% x2
  trimmer 15k 10% x1 turns=25
  trimmer 200k 10% x1 turns=1
  """

test "giving up isn't reported as impossible" with scenarios {
  expect run_on(contested, "--effort 0")
    == refusal(4, "the search gave up without a design, but a higher --effort may find one")
  expect run_on(contested).exit_code == 0
}
