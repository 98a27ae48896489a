// Which stages form a group.
part of chain

// How many fixed stages come before the first trimmed one. They're in its group, and are called its
// lead. A chain with no trimmed stage has none.
pub fn Chain.lead_size(self) -> Size {
  claim result == 0 or result < @stages.size
  claim every index in 0..result { @stages[index].allowance is not none }
  claim every index in 1..@stages.size {
    (index == result) == (is_led(self, index) and @stages[index].allowance is none)
  }

  @stages.find_where(stage => stage.is_trimmed()) else 0
}

// Whether there's a stage at `index` that's in the same group as the one before it.
fn Chain.joins(self, index: Int) -> Bool {
  claim result == (index > 0 and (is_fixed(self, index) or is_led(self, index)))

  stage = @stages.get(index) else return false
  index > 0 and (stage.is_fixed() or index == @lead_size())
}

// The first and the last stage of a trimmed stage's group.
pub fn Chain.first_with(self, index: Int) -> Int {
  if index == @lead_size() { 0 } else { index }
}

pub fn Chain.last_with(self, index: Int) -> Int {
  var last = index
  while @joins(last + 1) { last += 1 }
  last
}

// Whether a trimmed stage is a group by itself.
pub fn Chain.is_alone(self, index: Int) -> Bool { not @joins(index) and not @joins(index + 1) }

// Whether a fixed stage uses the same reference as this one.
fn Chain.shares_reference(self, index: Int) -> Bool {
  own = @stages[index].offset() else return false
  @stages.any(stage => stage.is_fixed() and stage.offset()?.shift.sign() == own.shift.sign())
}

// What the targets give together, from a stage's input to its group's output.
pub fn Chain.goal_from(self, index: Int) -> Transfer {
  require 0 <= index < @stages.size
  claim every board: RealBoard {
    if has_goals(self, board) {
      result.holds(board.stages[index].goal, board.scale, mix_on(board))
    }
  }

  target = @stages[index].target()
  later = if @joins(index + 1) { @goal_from(index + 1) } else { unchanged() }
  goal = target.then(later)
  prove every board: RealBoard {
    if has_goals(self, board) {
      goal.holds(board.stages[index].goal, board.scale, mix_on(board))
    }
  } by {
    if has_goals(self, board) { goal_holds(self, board, index, target, later, goal) }
  }

  goal
}
