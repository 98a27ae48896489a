// Which stages form a group, and what it's set for.
//
// A group is a trimmed stage and the fixed stages after it, up to the next trimmed one. Fixed
// stages at the start of the chain join the first group, and are its lead. So every trimmed stage
// has a group, even if it's alone in it, and the group is known by that stage's index. group.stet
// has the arithmetic.
part of chain

// A chain with no trimmed stage has no group, and so no lead.
pub fn Chain.lead_size(self) -> Size {
  claim result == 0 or result < @stages.size
  claim every index in 0..result { @stages[index].allowance is not none }
  claim every index in 1..@stages.size {
    (index == result) == (is_led(self, index) and @stages[index].allowance is none)
  }

  @stages.find_where(stage => stage.is_trimmed()) else 0
}

// Whether there's a stage at `index` that's in the same group as the one before it.
fn Chain.joins(self, index: Int) -> Bool {
  claim result == (index > 0 and (is_fixed(self, index) or is_led(self, index)))

  stage = @stages.get(index) else return false
  index > 0 and (stage.is_fixed() or index == @lead_size())
}

pub fn Chain.first_in_group(self, index: Int) -> Int {
  if index == @lead_size() { 0 } else { index }
}

pub fn Chain.last_in_group(self, index: Int) -> Int {
  var last = index
  while @joins(last + 1) { last += 1 }
  last
}

// Whether a trimmed stage is the only one in its group.
pub fn Chain.is_alone(self, index: Int) -> Bool { not @joins(index) and not @joins(index + 1) }

// Such as "pad to restore".
pub fn Chain.group_name(self, index: Int) -> Text {
  "{@stages[@first_in_group(index)].name} to {@stages[@last_in_group(index)].name}"
}

// Every Group is made here. The caller says what's known of the fixed stages, which may be from
// their builds or only from their allowances.
fn Chain.group_with(self, index: Int, take lead: Drive, take rest: Transfer) -> Group {
  Group { goal: @group_goal(index), lead, rest, shares_reference: @shares_reference(index) }
}

// Whether any fixed stage in the chain uses the same reference as this one.
fn Chain.shares_reference(self, index: Int) -> Bool {
  own = @stages[index].offset() else return false
  @stages.any(stage => stage.is_fixed() and stage.offset()?.shift.sign() == own.shift.sign())
}

// Whether a trimmed stage can take the direct passage. Being alone isn't enough if a fixed stage
// uses its reference, since rule 9 then needs its slip at each end of that reference's tolerance.
fn Chain.is_direct(self, index: Int) -> Bool { @is_alone(index) and not @shares_reference(index) }

// What a group is set for, which is what its stages' targets give together.
pub fn Chain.group_goal(self, index: Int) -> Transfer { @goal_from(@first_in_group(index)) }

// The same, from any stage's input to its group's output.
fn Chain.goal_from(self, index: Int) -> Transfer {
  require 0 <= index < @stages.size
  claim every board: RealBoard {
    if has_goals(self, board) {
      result.holds(board.stages[index].goal, board.scale, mix_on(board))
    }
  }

  target = @stages[index].target()
  later = if @joins(index + 1) { @goal_from(index + 1) } else { unchanged() }
  goal = target.then(later)
  prove every board: RealBoard {
    if has_goals(self, board) {
      goal.holds(board.stages[index].goal, board.scale, mix_on(board))
    }
  } by {
    if has_goals(self, board) { goal_holds(self, board, index, target, later, goal) }
  }

  goal
}
