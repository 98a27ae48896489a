// Why each stage's calibration holds of a real board, once the later stages are set.
part of chain

// The board has these builds, and `lead` is those of the fixed stages before the first trimmed one.
spec fn has_lead(chain: Chain, builds: [Build], lead: [Ohms], board: RealBoard) -> Bool {
  board.is_soldered(chain, builds) and lead.size < builds.size and every index, ohms in lead {
    ohms == ohms_of(builds[index])
      and is_fixed(chain, index)
      and is_plain(chain.stages[index], builds[index])
  }
}

spec fn has_offset_error(chain: Chain, board: RealBoard, index: Int, error: Shift) -> Bool {
  (some(stage), some(real)) = (chain.stages.get(index), board.stages.get(index)) else return false
  whole = group_of(real, goal_of(chain, board, index), board.socket(chain, index))
  stage.offset() is none or error.holds(whole.error(moves_of(real).offset), mix_on(board))
}

// What the passage says of a stage is so of the real one.
spec fn Passage.holds(self, chain: Chain, board: RealBoard, index: Int) -> Bool {
  opaque
  if not (0 <= index < board.stages.size == chain.stages.size) { return false }
  stage = chain.stages[index]
  real = board.stages[index]
  socket = board.socket(chain, index)
  match self {
    :direct(slips) => has_slips(real, stage, slips, socket)
      and is_on_its_own(real, stage, board.scale)
      and real.drive.ohms == socket.source
    :grouped(slips, group, error) => stage.allowance is none
      and has_slips(real, stage, slips, socket)
      and group.holds(group_of(real, goal_of(chain, board, index), board.socket(chain, index)))
      and has_offset_error(chain, board, index, error)
    :fixed(spread) => stage.allowance is not none
      and spread.own.holds(real.own, board.scale, mix_on(board))
      and spread.rest.holds(real.rest, board.scale, mix_on(board))
  }
}

spec fn Calibration.holds(self, chain: Chain, board: RealBoard, index: Int) -> Bool {
  0 <= index < board.stages.size == chain.stages.size
    and has_input(board.stages[index], chain.stages[index], @input, board.scale)
    and board.stages[index].keeps_allowance(chain.stages[index], board.socket(chain, index))
    and (@passage is :fixed(_)) == is_fixed(chain, index)
    and @passage.holds(chain, board, index)
}

// `next` is the real next stage's calibration, if there's such a stage.
spec fn comes_next(next: Calibration?, chain: Chain, board: RealBoard, index: Int) -> Bool {
  if next is some(calibration) {
    calibration.holds(chain, board, index + 1)
  } else {
    index + 1 == chain.stages.size
  }
}

// Once the later stages are set, a stage's real source and load are in the ranges that it was
// calibrated for.
proof fn surroundings_hold(
  chain: Chain,
  builds: [Build],
  next: Calibration?,
  board: RealBoard,
  index: Int,
) {
  require board.is_soldered(chain, builds),
    0 <= index < builds.size,
    comes_next(next, chain, board, index)
  claim chain.surroundings(index, next?.input).holds(board.socket(chain, index))

  // The chain's own load and source are parts, and any other load is the next stage's input.
  if chain.load is some(load) { part_is_in_range(board.load, load, board.scale) }
}

proof fn rest_holds(
  chain: Chain,
  builds: [Build],
  next: Calibration?,
  board: RealBoard,
  index: Int,
) {
  require board.is_soldered(chain, builds),
    0 <= index < builds.size,
    comes_next(next, chain, board, index)
  require rest_from(next?.passage) returns _
  claim rest_from(next?.passage).holds(board.stages[index].rest, board.scale, mix_on(board))

  if next?.passage is some(:fixed(spread)) {
    spec real = board.stages[index + 1]
    then_holds(
      spread.own,
      spread.rest,
      real.own,
      real.rest,
      board.stages[index].rest,
      board.scale,
      mix_on(board),
    )
  }
}

proof fn group_holds(
  chain: Chain,
  builds: [Build],
  lead: [Ohms],
  next: Calibration?,
  board: RealBoard,
  index: Int,
) {
  require has_lead(chain, builds, lead, board),
    lead.size == index - chain.first_in_group(index),
    0 <= index < builds.size
  require not is_fixed(chain, index), comes_next(next, chain, board, index)
  require chain.built_group(
    index,
    lead,
    chain.surroundings(index, next?.input).source,
    next,
  ) returns _
  claim chain.built_group(index, lead, chain.surroundings(index, next?.input).source, next)
    .holds(group_of(board.stages[index], goal_of(chain, board, index), board.socket(chain, index)))

  spec source = chain.surroundings(index, next?.input).source
  surroundings_hold(chain, builds, next, board, index)
  rest_holds(chain, builds, next, board, index)
  prove board.has_drive(chain, index) and has_goals(chain, board)
  if index != chain.lead_size() {
    prove Drive(source).holds(
      RealDrive { gain: board.scale, shift: 0, ohms: board.socket(chain, index).source },
      board.scale,
      mix_on(board),
    )
  }
}

proof fn setting_suits(
  chain: Chain,
  builds: [Build],
  lead: [Ohms],
  next: Calibration?,
  around: Surroundings,
  board: RealBoard,
  index: Int,
) {
  require chain.setting_of(index, lead, next) returns _,
    chain.setting_of(index, lead, next) == around
  require has_lead(chain, builds, lead, board),
    lead.size == index - chain.first_in_group(index),
    0 <= index < builds.size
  require not is_fixed(chain, index), comes_next(next, chain, board, index)
  claim around.suit(
    chain.stages[index],
    board.stages[index],
    goal_of(chain, board, index),
    board.socket(chain, index),
  )
  claim if around.aims is none {
    board.stages[index].drive.ohms == board.socket(chain, index).source
  }

  surroundings_hold(chain, builds, next, board, index)
  prove board.has_own(chain, index) and board.has_drive(chain, index) and has_goals(chain, board)
  if chain.is_alone(index) {
    lone_stage_is_on_its_own(chain, builds, board, index)
  } else {
    group_holds(chain, builds, lead, next, board, index)
  }
}

proof fn trimmed_stage_holds(
  chain: Chain,
  builds: [Build],
  lead: [Ohms],
  own: Calibration,
  next: Calibration?,
  board: RealBoard,
  index: Int,
) {
  require has_lead(chain, builds, lead, board),
    lead.size == index - chain.first_in_group(index),
    0 <= index < builds.size
  require not is_fixed(chain, index), comes_next(next, chain, board, index)
  require chain.calibrate_at(index, lead, builds[index], next) is some(found)
    and identical(found, own)
  claim board.stages[index].can_be_set(
    chain.stages[index],
    builds[index],
    board.socket(chain, index),
    chain.precision,
  )
  claim if board.stages[index].is_set(
    chain.stages[index],
    builds[index],
    board.socket(chain, index),
    chain.precision,
  ) {
    own.holds(chain, board, index)
  }

  spec around = chain.setting_of(index, lead, next)
  setting_suits(chain, builds, lead, next, around, board, index)
  if own.trims is some(trims) {
    stage_works(
      chain.stages[index],
      builds[index],
      around,
      chain.precision,
      trims,
      board.stages[index],
      goal_of(chain, board, index),
      board.socket(chain, index),
    )
  }

  spec (stage, real, socket) =
    (chain.stages[index], board.stages[index], board.socket(chain, index))
  if own.passage is :grouped(slips, group, error)
      and real.is_set(stage, builds[index], socket, chain.precision) {
    if around.aims is none { group_holds(chain, builds, [], next, board, index) }
    offset_slip_holds(
      stage,
      builds[index],
      group,
      slips,
      error,
      real,
      goal_of(chain, board, index),
      socket,
    )
  }
}

proof fn fixed_stage_holds(
  chain: Chain,
  builds: [Build],
  lead: [Ohms],
  own: Calibration,
  next: Calibration?,
  board: RealBoard,
  index: Int,
) {
  require board.is_soldered(chain, builds),
    is_fixed(chain, index),
    comes_next(next, chain, board, index)
  require chain.calibrate_at(index, lead, builds[index], next) is some(found)
    and identical(found, own)
  claim own.holds(chain, board, index)

  spec stage = chain.stages[index]
  spec socket = board.socket(chain, index)
  spec around = chain.surroundings(index, next?.input)
  surroundings_hold(chain, builds, next, board, index)
  rest_holds(chain, builds, next, board, index)
  prove board.has_own(chain, index)
  fixed_stage_works(stage, builds[index], around, own.input, board.stages[index], socket)
  if own.passage is :fixed(spread) {
    transfer_holds(stage, builds[index], around, spread.own, board.stages[index], socket)
  }
}

proof fn fixed_stage_is_plain(
  chain: Chain,
  builds: [Build],
  calibrations: [Calibration],
  index: Int,
) {
  require chain.is_calibrated(builds, calibrations), is_fixed(chain, index)
  claim is_plain(chain.stages[index], builds[index])
}

// Once the later stages are set, a trimmed stage can be. After that, its calibration holds.
proof fn stage_holds(
  chain: Chain,
  builds: [Build],
  calibrations: [Calibration],
  board: RealBoard,
  index: Int,
) {
  require chain.is_calibrated(builds, calibrations), 0 <= index < builds.size
  require board.is_set_from(chain, builds, index + 1)
  claim is_fixed(chain, index)
    or board.stages[index].can_be_set(
      chain.stages[index],
      builds[index],
      board.socket(chain, index),
      chain.precision,
    )
  claim if board.is_set_from(chain, builds, index) {
    calibrations[index].holds(chain, board, index)
  }

  decreases builds.size - index

  spec lead = lead_ohms(builds[chain.first_in_group(index)..index])
  spec next = calibrations.get(index + 1)
  if index + 1 < builds.size { stage_holds(chain, builds, calibrations, board, index + 1) }
  prove chain.calibrates_to(index, builds, calibrations[index], next)
  if is_fixed(chain, index) {
    fixed_stage_holds(chain, builds, lead, calibrations[index], next, board, index)
  } else {
    prove every at in 0..lead.size { is_plain(chain.stages[at], builds[at]) } by {
      fixed_stage_is_plain(chain, builds, calibrations, at)
    }

    trimmed_stage_holds(chain, builds, lead, calibrations[index], next, board, index)
  }
}

pub proof fn board_calibrates(
  chain: Chain,
  builds: [Build],
  calibrations: [Calibration],
  board: RealBoard,
) {
  require chain.is_calibrated(builds, calibrations)
  claim board.can_be_calibrated(chain, builds)
  claim if board.is_set_from(chain, builds, 0) {
    board.keeps_impedances(chain) and board.keeps_allowances(chain)
  }

  prove every index, real in board.stages {
    if board.is_set_from(chain, builds, index + 1) {
      (is_fixed(chain, index)
          or real.can_be_set(
            chain.stages[index],
            builds[index],
            board.socket(chain, index),
            chain.precision,
          ))
        and if board.is_set_from(chain, builds, 0) {
          calibrations[index].holds(chain, board, index)
        }
    }
  } by {
    if board.is_set_from(chain, builds, index + 1) {
      stage_holds(chain, builds, calibrations, board, index)
    }
  }
}
