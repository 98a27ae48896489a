// Why a group's goal is the real one's, and why a stage that's alone has only its own targets.
part of chain

spec fn has_goals(chain: Chain, board: RealBoard) -> Bool {
  board.scale > 0
    and board.stages.size == chain.stages.size
    and every index in 0..board.stages.size { board.has_goal(chain, index) }
}

proof fn goal_holds(
  chain: Chain,
  board: RealBoard,
  index: Int,
  target: Transfer,
  later: Transfer,
  goal: Transfer,
) {
  require 0 <= index < chain.stages.size, has_goals(chain, board)
  require target.gain.holds(
    frac(
      polarity(chain.stages[index]) * chain.stages[index].gain.top,
      chain.stages[index].gain.bottom,
    )
  )
  require target.shift.holds(frac(chain.stages[index].offset()?.shift else 0, 1), mix_on(board))
  require later.holds(later_goal(chain, board, index), board.scale, mix_on(board))
  require target.then(later) returns _, target.then(later) == goal
  claim goal.holds(board.stages[index].goal, board.scale, mix_on(board))

  spec stage = chain.stages[index]
  spec after = later_goal(chain, board, index)
  spec real = board.stages[index].goal
  spec gain = frac(after.gain, board.scale)
  spec shift =
    frac(stage.offset()?.shift else 0, 1).times(gain).plus(frac(after.shift, board.scale))
  prove real.is_target_then(stage, after)
  equal_holds(
    goal.gain,
    frac(polarity(stage) * stage.gain.top, stage.gain.bottom).times(gain),
    frac(real.gain, board.scale),
  )
  equal_shift_holds(goal.shift, shift, frac(real.shift, board.scale), mix_on(board))
}

spec fn later_goal(chain: Chain, board: RealBoard, index: Int) -> RealTransfer {
  if (is_fixed(chain, index + 1) or is_led(chain, index + 1))
      and board.stages.get(index + 1) is some(next) {
    next.goal
  } else {
    RealTransfer { gain: board.scale, shift: 0 }
  }
}

spec fn goal_of(chain: Chain, board: RealBoard, index: Int) -> RealTransfer {
  real = board.stages.get(group_start(chain, index)) else return RealTransfer { gain: 0, shift: 0 }
  real.goal
}

proof fn lone_stage_is_on_its_own(chain: Chain, builds: [Build], board: RealBoard, index: Int) {
  require board.is_soldered(chain, builds), 0 <= index < builds.size
  require not is_fixed(chain, index), chain.is_alone(index)
  claim is_on_its_own(board.stages[index], chain.stages[index], board.scale)
  claim board.stages[index].drive.ohms == board.socket(chain, index).source

  spec real = board.stages[index]
  prove board.has_drive(chain, index)
    and board.has_rest(chain, index)
    and board.has_goal(chain, index)
    and board.has_own(chain, index)
  prove real.drive.gain == board.scale
    and real.drive.shift == 0
    and real.rest == RealTransfer { gain: board.scale, shift: 0 }
  prove real.own.gain == real.goal.gain and real.own.shift == real.goal.shift
}
