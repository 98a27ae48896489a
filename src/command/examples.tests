// The projects in examples/.
import server/scenarios { run_command, write_file }
import ../main { run_on, with_tool }

const readme: [u8] = embed "../../README.md"
const first_project: [u8] = embed "../../examples/inverter.txt"
const example: [u8] = embed "../../examples/oscillator.txt"
const module_example: [u8] = embed "../../examples/module.txt"

// A whole block of README.md, which is indented and has a blank line on each side.
fn as_block(text: Str) -> Text {
  lines = text.lines().map(line => if line.is_empty() { "\n" } else { "    {line}\n" })
  "\n\n{lines.join("")}\n"
}

test "README.md shows its first project and the whole report" with scenarios {
  answer = run_on(first_project)
  expect answer.exit_code == 0 and answer.stdout.starts_with("Stage 1")
  expect readme.contains(as_block(first_project.utf8_lossy()))
  expect readme.contains(as_block(answer.stdout))
}

test "the example, with pairs cheap, dear, and in a hurry" with scenarios {
  with_tool(() => {
    write_file("example", example)
    expect run_command("example").stdout.ends_with("after calibration: 0.80 cents\n")
    expect run_command("example --effort 0").stdout.ends_with("may do better.\n")
    cheap = run_command("example --pair-cost 0").stdout
    dear = run_command("example --pair-cost 100").stdout
    expect dear.count("1%") < cheap.count("1%")
  })
}

test "the example with one group" with scenarios {
  with_tool(() => {
    write_file("module", module_example)
    printed = run_command("module --effort 0").stdout
    expect printed.contains("gain 1.2 (pad to restore)")
      and printed.contains("offset -2V (pad to restore)")
  })
}

test "the example, with accuracies that take more pairs, or that it can't meet" with scenarios {
  with_tool(() => {
    write_file("near", concat([example, "accuracy 0.79"]))
    expect run_command("near").stdout.ends_with("after calibration: 0.78 cents\n")
    write_file("far", concat([example, "accuracy 0.4"]))
    expect run_command("far").exit_code == 1
    write_file("module", concat([module_example, "accuracy 0.4"]))
    unsure = run_command("module --effort 0")
    expect unsure.exit_code == 4 and unsure.stdout.is_empty()
    expect unsure.stderr.ends_with("which is over the accuracy of 0.40 cents\n")
  })
}
