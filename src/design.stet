// The verdict on a choice of parts. Only `judge` can make a Design, so whatever the search
// proposes, one that's printed has passed.
import ./band { Swing }
import ./chain { Calibration, Chain, board_calibrates, note_is_in_swings }
import ./circuit { Note, RealBoard }
import ./drawer { Boards, Drawer, Line }
import ./fraction { Fraction }
import ./parts { Part }
import ./stage { Build }

// The largest pitch error that passes, in hundredths of a cent.
pub type Accuracy = Int where 0 <= it <= 120_000

// All that the builder describes.
pub data Project { chain: Chain, drawer: Drawer, boards: Boards = 1, accuracy: Accuracy? = none }

// Whether a pitch error, once it's rounded up to be printed, is within any accuracy.
pub fn Project.accepts(self, cents: Fraction) -> Bool {
  claim result == if @accuracy is some(most) { cents.hundredths_up() <= most }

  accuracy = @accuracy else return true
  Fraction { top: cents.top.mul_int(100), bottom: cents.bottom }.compare(accuracy) <= 0
}

pub type Design {
  pub readonly builds: List<Build>,
  pub readonly calibrations: List<Calibration>,
  pub readonly swings: List<Swing>,
  pub readonly worst_cents: Fraction,
  pub readonly parts_list: List<Line>,
}

// Returns none unless the drawer covers the run, every trimmer reaches its target, every fixed
// stage is within its allowance, no amplifier clips and the pitch error is within any accuracy.
pub fn judge(project: Project, builds: [Build]) -> Design? {
  require builds.size == project.chain.stages.size
  claim if result is some(design) {
    design.builds == builds
      and project.drawer.parts_list(parts_of(builds), project.boards) == design.parts_list
      and project.chain.is_calibrated(builds, design.calibrations)
      and project.chain.first_clipped(project.chain.swings(design.calibrations)) is none
  }

  // It accepts all that passes, and nothing else.
  claim if result is some(design) { project.passes(builds, design.calibrations) }
  claim every calibrations: List<Calibration> {
    if project.passes(builds, calibrations) { result is not none }
  }

  // Rule 1.
  claim if result is some(design) {
    project.affords(builds) and project.is_listed_by(builds, design.parts_list)
  }

  // Rules 2, 6 and 7.
  claim if result is not none {
    every board: RealBoard {
      board.can_be_calibrated(project.chain, builds)
        and if board.is_set_from(project.chain, builds, 0) {
          board.keeps_impedances(project.chain) and board.keeps_allowances(project.chain)
        }
    }
  } by {
    if result is some(design) {
      board_calibrates(project.chain, builds, design.calibrations, board)
    }
  }

  // Rule 3, and each real output is inside the swing that's printed for it.
  claim every board: RealBoard, note: Note {
    if result is some(design) and board.plays(project.chain, builds, note) {
      note.is_unclipped(project.chain, board.scale)
        and design.swings.size == builds.size
        and every index, swing in design.swings {
          swing.holds(note.real[index + 1].total(), board.scale)
        }
    }
  } by {
    if result is some(design) and board.plays(project.chain, builds, note) {
      note_is_in_swings(project.chain, builds, design.calibrations, design.swings, board, note)
    }
  }

  // Rule 4.
  claim every board: RealBoard, note: Note {
    if result is some(design) and board.plays(project.chain, builds, note) {
      note.is_in_tune(design.worst_cents)
    }
  }

  // Rule 8, and no real note is further out of tune than the accuracy.
  claim if result is some(design) { project.accepts(design.worst_cents) }
  claim every board: RealBoard, note: Note {
    if result is not none
        and board.plays(project.chain, builds, note)
        and project.accuracy is some(accuracy) {
      note.is_within(accuracy)
    }
  } by {
    if result is some(design)
        and board.plays(project.chain, builds, note)
        and project.accuracy is some(accuracy) {
      tuned_note_is_within(note, design.worst_cents, accuracy)
    }
  }

  chain = project.chain
  parts_list = try project.drawer.parts_list(parts_of(builds), project.boards)
  calibrations = try chain.calibrate(builds)
  swings = try chain.clear_swings(calibrations)
  if chain.has_fixed() and chain.bound_to_clip() is not none { return none }

  worst_cents = chain.worst_cents(calibrations)
  if not project.accepts(worst_cents) { return none }

  Design { builds, calibrations, swings, worst_cents, parts_list }
}

proof fn tuned_note_is_within(note: Note, cents: Fraction, accuracy: Int) {
  require note.is_in_tune(cents), cents.hundredths_up() <= accuracy
  claim note.is_within(accuracy)

  mul_monotonic(
    cents.top.value() * 100,
    accuracy * cents.bottom.value(),
    note.octave[note.octave.size - 1],
  )
}

fn parts_of(builds: [Build]) -> List<Part> {
  claim every part: Part {
    result.count(used => used == part) == board_uses(builds, part)
  }

  builds.flat_map(build => build.parts())
}

pub spec fn board_uses(builds: [Build], part: Part) -> Int { builds.sum(build => build.uses(part)) }

// What it means for a design to pass. That a chain which is bound to clip isn't clear is proved if
// every stage is trimmed. With fixed stages it's only tested, so it's a condition here.
pub spec fn Project.passes(self, builds: [Build], calibrations: [Calibration]) -> Bool {
  @affords(builds)
    and @chain.is_calibrated(builds, calibrations)
    and @chain.is_clear(calibrations)
    and (not @chain.has_fixed() or @chain.bound_to_clip() is none)
    and if @accuracy is some(accuracy) {
      @chain.worst_cents(calibrations) returns _
        and @chain.worst_cents(calibrations).hundredths_up() <= accuracy
    }
}

// The drawer has a part for every place on every board.
pub spec fn Project.affords(self, builds: [Build]) -> Bool {
  every part: Part {
    board_uses(builds, part) * @boards <= (@drawer.counts.get(part) else 0)
  }
}

// Each part that's used has a line, and each line has the true numbers.
spec fn Project.is_listed_by(self, builds: [Build], lines: [Line]) -> Bool {
  (every part: Part {
    if board_uses(builds, part) > 0 {
      any line in lines { line.part == part }
    }
  })
    and every line in lines {
      line.per_board == board_uses(builds, line.part)
        and line.for_run == line.per_board * @boards
        and line.held == (@drawer.counts.get(line.part) else 0)
    }
}
