// respick FILE
//
// Reads a project file, searches for a design, and prints it or the reason that there's none.
import cli
import io
import system
import ./design { Project }
import ./project_file
import ./report
import ./search { Tuning }

const steps_per_effort = 100_000_000

type Effort = Int where 0 <= it <= 1_000_000
type Cents = F64 where 0.0 <= it <= 1200.0

// Chooses stocked resistors and trimmers for a synthesizer's pitch-scaling stages.
data Options {
  file: cli.FileOrDash,     // the chain and the drawer, or - for standard input
  effort: Effort = 1,       // how long to search, in units of about a second
  pair_cost: Cents = 0.05,  // how many cents of error a second resistor has to save
}

Options is cli.Cli {
  file as "FILE", effort as "--effort N", pair_cost as "--pair-cost CENTS"
}

table Exit    | code: u8 {
  impossible  | 1
  bad_input   | 2
  output_lost | 3
  gave_up     | 4
}

data Failure { exit: Exit, message: Text }

fn read_project(file: cli.FileOrDash) -> Project {
  bytes = io.reader_or_stdin(file.path()).read_all() catch e {
    fail Failure { exit: :bad_input, message: "{e}" }
  }

  text = bytes.utf8() else fail Failure { exit: :bad_input, message: "the file isn't UTF-8" }
  project_file.parse(text) catch mistake {
    place = if mistake.line is some(line) { "line {line}: " } else { "" }
    fail Failure { exit: :bad_input, message: place + mistake.message }
  }
}

fn run(options: Options) {
  // Only the search's verdict gives "no design passes", so giving up can't be mistaken for it.
  claim if fails Failure { exit: :impossible, .. } { search.pick returned :impossible(_) }
  claim if succeeds { search.pick returned :found(_, _) }

  project = read_project(options.file)
  tuning = Tuning { pair_cost: options.pair_cost, max_steps: options.effort * steps_per_effort }
  match search.pick(project, tuning) {
    :found(design, is_best) => {
      var text = report.design_text(project, design)
      if not is_best {
        text.add("The search stopped early, so a higher --effort may do better.\n")
      }

      io.write_stdout(text) catch e {
        fail Failure { exit: :output_lost, message: "the output is incomplete: {e}" }
      }
    }
    :impossible(obstacle) => fail Failure {
      exit: :impossible,
      message: "no design passes: {report.obstacle_text(project, obstacle)}",
    }
    :gave_up(closest) => fail Failure {
      exit: :gave_up,
      message: report.gave_up_text(project, closest),
    }
  }
}

fn main() -> u8 {
  options = cli.read<Options>("respick") catch e { return cli.report(e) }
  run(options) catch failure {
    return io.report(failure.exit.code, "respick: {system.unquoted_line(failure.message)}")
  }

  0
}
