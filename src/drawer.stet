// The builder's stock, and the parts list that's drawn from it.
import ./parts { Part }

// How many boards the production run has.
pub type Boards = Int where it >= 1

// How many of each part there are.
pub data Drawer { counts: Map<Part, Size> = Map() }

pub data Line { part: Part, per_board: Int, for_run: Int, held: Int }

pub fn Drawer.held(self, part: Part) -> Size { @counts.get(part) else 0 }

// The same drawer, with no more than `most` resistor values of each tolerance. They're evenly
// spread among those that it has for every board.
pub fn Drawer.sample(self, most: Int, boards: Boards) -> Drawer {
  require most > 0

  var counts = @counts
  counts.retain((part, _) => part is :trimmer(_))
  resistors = @counts.filter_map((part, held) => if held >= boards and part is :resistor(resistor) {
    resistor
  } else {
    none
  })

  for _, alike in resistors
      .sorted_by(resistor => resistor.nominal)
      .group_by(resistor => resistor.tolerance) {
    for at in 0..alike.size by alike.size.ceil_div(most) {
      counts[:resistor(alike[at])] = @held(:resistor(alike[at]))
    }
  }

  Drawer { counts }
}

// Totals the parts of one board for the whole run. Returns none if the drawer is short of any.
pub fn Drawer.parts_list(self, board: [Part], boards: Boards) -> List<Line>? {
  claim (result is not none)
    == every part in board { board.count(used => used == part) * boards <= @held(part) }

  claim if result is some(lines) {
    every line in lines {
      line.per_board == board.count(used => used == line.part)
        and line.for_run == line.per_board * boards
        and line.for_run <= line.held
        and line.held == @held(line.part)
    }
  }

  // Every part is listed, and none is split over two lines that each look affordable.
  claim if result is some(lines) {
    (every part in board {
      any line in lines { line.part == part }
    }) and every i in 0..lines.size, j in 0..i { lines[i].part != lines[j].part }
  }

  var lines = List<Line>()
  for part in board {
    if lines.any(line => line.part == part) { continue }
    per_board = board.count(used => used == part)
    held = @held(part)
    if per_board > held / boards { return none }
    lines.push(Line { part, per_board, for_run: per_board * boards, held })
  }

  lines
}
