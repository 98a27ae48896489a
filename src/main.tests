// These tests run the real main on a simulated machine.
import server/scenarios { CommandResult, run_command, start_command, write_file }

const example: [u8] = embed "../examples/oscillator.txt"

const inverter = """
  supply -12V 12V
  input 0V 5V
  amplifier flip gain=-1
  resistor 100k 1% x4
  resistor 97k6 1% x4
  trimmer 5k 10% x4 turns=25

  """

const inverter_report = """
  Stage 1, flip (amplifier)
    input      97.6k 1% + 5k 10% 25-turn trimmer
    feedback   100k 1%
    impedance  99k to 101k
    output     -5V to 0V

  Parts for 4 boards
    part                    per board  for the run  in the drawer
    97.6k 1% resistor               1            4              4
    100k 1% resistor                1            4              4
    5k 10% 25-turn trimmer          1            4              4

  Trimmers, in the order to set them, measured from the end with no resistance
    stage  set for  start at             any board ends at
    flip   gain -1  48.0% (12.00 turns)  7.7% to 97.2%

  Worst pitch error after calibration: 0.19 cents

  """

// The last stage's first choice of trimmer leaves the first stage one that makes it clip.
const contested = """
  supply -5.01V 10V
  input 0V 5V
  amplifier a gain=-1
  amplifier b gain=-1
  resistor 100k 1% x2
  resistor 91k 1% x2
  trimmer 15k 10% x1 turns=25
  trimmer 200k 10% x1 turns=1
  """

fn with_tool(scene: fn()) {
  scenarios.run(main, autostart: false, files: [("flip", inverter + "boards 4")], scene)
}

fn refusal(exit_code: u8, message: Str) -> CommandResult {
  CommandResult { exit_code, stderr: "respick: {message}\n" }
}

test "a design that takes the whole drawer" with scenarios {
  with_tool(() => expect run_command("flip") == CommandResult { stdout: inverter_report })
}

test "one board more, or a lower supply, and no design passes" with scenarios {
  with_tool(() => {
    expect run_command("-", input: inverter + "boards 5") == refusal(
      1,
      "no design passes: a board needs 1 trimmer, and the drawer can't supply that for 5 boards",
    )
    expect run_command("-", input: inverter + "headroom 7V") == refusal(
      1,
      "no design passes: flip has to swing from -5V to 0V, but it clips at -5V and 5V",
    )
  })
}

test "giving up isn't reported as impossible" with scenarios {
  with_tool(() => {
    expect run_command("- --effort 0", input: contested)
      == refusal(4, "the search gave up without a design, but a higher --effort may find one")
    expect run_command("-", input: contested).exit_code == 0
  })
}

test "the example, with pairs cheap, dear, and in a hurry" with scenarios {
  with_tool(() => {
    write_file("example", example)
    expect run_command("example").stdout.ends_with("after calibration: 0.80 cents\n")
    expect run_command("example --effort 0").stdout.ends_with("may do better.\n")
    cheap = run_command("example --pair-cost 0").stdout
    dear = run_command("example --pair-cost 100").stdout
    expect dear.count("1%") < cheap.count("1%")
  })
}

test "input that can't be used" with scenarios {
  with_tool(() => {
    expect run_command("x") == refusal(2, "\"x\": no such file or folder")
    expect run_command("-", input: inverter + "boards many")
      == refusal(2, "line 7: expected a number of boards from 1, but found 'many'")
    write_file("binary", [u8(0xff)][..])
    expect run_command("binary") == refusal(2, "the file isn't UTF-8")
    expect run_command("flip --pair-cost -1").exit_code == 2
  })
}

test "output that's lost is reported" with scenarios {
  with_tool(() => {
    process = start_command("flip")
    process.close_output()
    expect process.wait_for_exit(1m) == 3
  })
}
