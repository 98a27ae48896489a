// Why what's worked out for each stage holds of a whole real board.
part of chain

spec fn has_goals(chain: Chain, board: RealBoard) -> Bool {
  board.scale > 0
    and board.stages.size == chain.stages.size
    and every index in 0..board.stages.size { board.has_goal(chain, index) }
}

proof fn goal_holds(
  chain: Chain,
  board: RealBoard,
  index: Int,
  target: Transfer,
  later: Transfer,
  goal: Transfer,
) {
  require 0 <= index < chain.stages.size, has_goals(chain, board)
  require target.gain.holds(
    frac(
      polarity(chain.stages[index]) * chain.stages[index].gain.top,
      chain.stages[index].gain.bottom,
    )
  )
  require target.shift.holds(frac(chain.stages[index].offset()?.shift else 0, 1), mix_on(board))
  require later.holds(later_goal(chain, board, index), board.scale, mix_on(board))
  require target.then(later) returns _, target.then(later) == goal
  claim goal.holds(board.stages[index].goal, board.scale, mix_on(board))

  spec stage = chain.stages[index]
  spec after = later_goal(chain, board, index)
  spec real = board.stages[index].goal
  spec gain = frac(after.gain, board.scale)
  spec shift =
    frac(stage.offset()?.shift else 0, 1).times(gain).plus(frac(after.shift, board.scale))
  prove real.is_target_then(stage, after)
  equal_holds(
    goal.gain,
    frac(polarity(stage) * stage.gain.top, stage.gain.bottom).times(gain),
    frac(real.gain, board.scale),
  )
  equal_shift_holds(goal.shift, shift, frac(real.shift, board.scale), mix_on(board))
}

spec fn later_goal(chain: Chain, board: RealBoard, index: Int) -> RealTransfer {
  if (is_fixed(chain, index + 1) or is_led(chain, index + 1))
      and board.stages.get(index + 1) is some(next) {
    next.goal
  } else {
    RealTransfer { gain: board.scale, shift: 0 }
  }
}

// The board has these builds, and `lead` is those of the fixed stages before the first trimmed one.
spec fn has_lead(chain: Chain, builds: [Build], lead: [Ohms], board: RealBoard) -> Bool {
  board.is_soldered(chain, builds) and lead.size < builds.size and every index, ohms in lead {
    ohms == ohms_of(builds[index])
      and is_fixed(chain, index)
      and is_plain(chain.stages[index], builds[index])
  }
}

spec fn goal_of(chain: Chain, board: RealBoard, index: Int) -> RealTransfer {
  real = board.stages.get(group_start(chain, index)) else return RealTransfer { gain: 0, shift: 0 }
  real.goal
}

spec fn has_offset_error(chain: Chain, board: RealBoard, index: Int, error: Shift) -> Bool {
  (some(stage), some(real)) = (chain.stages.get(index), board.stages.get(index)) else return false
  whole = group_of(real, goal_of(chain, board, index), board.socket(chain, index))
  stage.offset() is none or error.holds(whole.error(moves_of(real).offset), mix_on(board))
}

// What the passage says of a stage is so of the real one.
spec fn Passage.holds(self, chain: Chain, board: RealBoard, index: Int) -> Bool {
  opaque
  if not (0 <= index < board.stages.size == chain.stages.size) { return false }
  stage = chain.stages[index]
  real = board.stages[index]
  socket = board.socket(chain, index)
  match self {
    :alone(slips) => has_slips(real, stage, slips, socket)
      and is_on_its_own(real, stage, board.scale)
      and real.drive.ohms == socket.source
    :grouped(slips, group, error) => stage.allowance is none
      and has_slips(real, stage, slips, socket)
      and group.holds(group_of(real, goal_of(chain, board, index), board.socket(chain, index)))
      and has_offset_error(chain, board, index, error)
    :fixed(spread) => stage.allowance is not none
      and spread.own.holds(real.own, board.scale, mix_on(board))
      and spread.rest.holds(real.rest, board.scale, mix_on(board))
  }
}

spec fn Calibration.holds(self, chain: Chain, board: RealBoard, index: Int) -> Bool {
  0 <= index < board.stages.size == chain.stages.size
    and has_input(board.stages[index], chain.stages[index], @input, board.scale)
    and board.stages[index].keeps_allowance(chain.stages[index], board.socket(chain, index))
    and (@passage is :fixed(_)) == is_fixed(chain, index)
    and @passage.holds(chain, board, index)
}

// `next` is the real next stage's calibration, if there's such a stage.
spec fn comes_next(next: Calibration?, chain: Chain, board: RealBoard, index: Int) -> Bool {
  if next is some(calibration) {
    calibration.holds(chain, board, index + 1)
  } else {
    index + 1 == chain.stages.size
  }
}

// Once the later stages are set, a stage's real source and load are in the ranges that it was
// calibrated for.
proof fn surroundings_hold(
  chain: Chain,
  builds: [Build],
  next: Calibration?,
  board: RealBoard,
  index: Int,
) {
  require board.is_soldered(chain, builds),
    0 <= index < builds.size,
    comes_next(next, chain, board, index)
  claim chain.surroundings(index, next?.input).holds(board.socket(chain, index))

  // The chain's own load and source are parts, and any other load is the next stage's input.
  if chain.load is some(load) { part_is_in_range(board.load, load, board.scale) }
}

proof fn rest_holds(
  chain: Chain,
  builds: [Build],
  next: Calibration?,
  board: RealBoard,
  index: Int,
) {
  require board.is_soldered(chain, builds),
    0 <= index < builds.size,
    comes_next(next, chain, board, index)
  require rest_from(next?.passage) returns _
  claim rest_from(next?.passage).holds(board.stages[index].rest, board.scale, mix_on(board))

  if next?.passage is some(:fixed(spread)) {
    spec real = board.stages[index + 1]
    then_holds(
      spread.own,
      spread.rest,
      real.own,
      real.rest,
      board.stages[index].rest,
      board.scale,
      mix_on(board),
    )
  }
}

proof fn lone_stage_is_on_its_own(chain: Chain, builds: [Build], board: RealBoard, index: Int) {
  require board.is_soldered(chain, builds), 0 <= index < builds.size
  require not is_fixed(chain, index), chain.is_alone(index)
  claim is_on_its_own(board.stages[index], chain.stages[index], board.scale)
  claim board.stages[index].drive.ohms == board.socket(chain, index).source

  spec real = board.stages[index]
  prove board.has_drive(chain, index)
    and board.has_rest(chain, index)
    and board.has_goal(chain, index)
    and board.has_own(chain, index)
  prove real.drive.gain == board.scale
    and real.drive.shift == 0
    and real.rest == RealTransfer { gain: board.scale, shift: 0 }
  prove real.own.gain == real.goal.gain and real.own.shift == real.goal.shift
}

proof fn group_holds(
  chain: Chain,
  builds: [Build],
  lead: [Ohms],
  next: Calibration?,
  board: RealBoard,
  index: Int,
) {
  require has_lead(chain, builds, lead, board),
    lead.size == index - chain.first_with(index),
    0 <= index < builds.size
  require not is_fixed(chain, index), comes_next(next, chain, board, index)
  require chain.group_at(index, lead, chain.surroundings(index, next?.input).source, next) returns _
  claim chain.group_at(index, lead, chain.surroundings(index, next?.input).source, next)
    .holds(group_of(board.stages[index], goal_of(chain, board, index), board.socket(chain, index)))

  spec source = chain.surroundings(index, next?.input).source
  surroundings_hold(chain, builds, next, board, index)
  rest_holds(chain, builds, next, board, index)
  prove board.has_drive(chain, index) and has_goals(chain, board)
  if index != chain.lead_size() {
    prove Drive(source).holds(
      RealDrive { gain: board.scale, shift: 0, ohms: board.socket(chain, index).source },
      board.scale,
      mix_on(board),
    )
  }
}

proof fn setting_suits(
  chain: Chain,
  builds: [Build],
  lead: [Ohms],
  next: Calibration?,
  around: Surroundings,
  board: RealBoard,
  index: Int,
) {
  require chain.setting_of(index, lead, next) returns _,
    chain.setting_of(index, lead, next) == around
  require has_lead(chain, builds, lead, board),
    lead.size == index - chain.first_with(index),
    0 <= index < builds.size
  require not is_fixed(chain, index), comes_next(next, chain, board, index)
  claim around.suit(
    chain.stages[index],
    board.stages[index],
    goal_of(chain, board, index),
    board.socket(chain, index),
  )
  claim if around.aims is none {
    board.stages[index].drive.ohms == board.socket(chain, index).source
  }

  surroundings_hold(chain, builds, next, board, index)
  prove board.has_own(chain, index) and board.has_drive(chain, index) and has_goals(chain, board)
  if chain.is_alone(index) {
    lone_stage_is_on_its_own(chain, builds, board, index)
  } else {
    group_holds(chain, builds, lead, next, board, index)
  }
}

proof fn trimmed_stage_holds(
  chain: Chain,
  builds: [Build],
  lead: [Ohms],
  own: Calibration,
  next: Calibration?,
  board: RealBoard,
  index: Int,
) {
  require has_lead(chain, builds, lead, board),
    lead.size == index - chain.first_with(index),
    0 <= index < builds.size
  require not is_fixed(chain, index), comes_next(next, chain, board, index)
  require chain.calibrate_at(index, lead, builds[index], next) is some(found)
    and identical(found, own)
  claim board.stages[index].can_be_set(
    chain.stages[index],
    builds[index],
    board.socket(chain, index),
    chain.precision,
  )
  claim if board.stages[index].is_set(
    chain.stages[index],
    builds[index],
    board.socket(chain, index),
    chain.precision,
  ) {
    own.holds(chain, board, index)
  }

  spec around = chain.setting_of(index, lead, next)
  setting_suits(chain, builds, lead, next, around, board, index)
  if own.trims is some(trims) {
    stage_works(
      chain.stages[index],
      builds[index],
      around,
      chain.precision,
      trims,
      board.stages[index],
      goal_of(chain, board, index),
      board.socket(chain, index),
    )
  }

  spec (stage, real, socket) =
    (chain.stages[index], board.stages[index], board.socket(chain, index))
  if own.passage is :grouped(slips, group, error)
      and real.is_set(stage, builds[index], socket, chain.precision) {
    if around.aims is none { group_holds(chain, builds, [], next, board, index) }
    offset_slip_holds(
      stage,
      builds[index],
      group,
      slips,
      error,
      real,
      goal_of(chain, board, index),
      socket,
    )
  }
}

proof fn fixed_stage_holds(
  chain: Chain,
  builds: [Build],
  lead: [Ohms],
  own: Calibration,
  next: Calibration?,
  board: RealBoard,
  index: Int,
) {
  require board.is_soldered(chain, builds),
    is_fixed(chain, index),
    comes_next(next, chain, board, index)
  require chain.calibrate_at(index, lead, builds[index], next) is some(found)
    and identical(found, own)
  claim own.holds(chain, board, index)

  spec stage = chain.stages[index]
  spec socket = board.socket(chain, index)
  spec around = chain.surroundings(index, next?.input)
  surroundings_hold(chain, builds, next, board, index)
  rest_holds(chain, builds, next, board, index)
  prove board.has_own(chain, index)
  fixed_stage_works(stage, builds[index], around, own.input, board.stages[index], socket)
  if own.passage is :fixed(spread) {
    transfer_holds(stage, builds[index], around, spread.own, board.stages[index], socket)
  }
}

proof fn fixed_stage_is_plain(
  chain: Chain,
  builds: [Build],
  calibrations: [Calibration],
  index: Int,
) {
  require chain.is_calibrated(builds, calibrations), is_fixed(chain, index)
  claim is_plain(chain.stages[index], builds[index])
}

// Once the later stages are set, a trimmed stage can be. After that, its calibration holds.
proof fn stage_holds(
  chain: Chain,
  builds: [Build],
  calibrations: [Calibration],
  board: RealBoard,
  index: Int,
) {
  require chain.is_calibrated(builds, calibrations), 0 <= index < builds.size
  require board.is_set_from(chain, builds, index + 1)
  claim is_fixed(chain, index)
    or board.stages[index].can_be_set(
      chain.stages[index],
      builds[index],
      board.socket(chain, index),
      chain.precision,
    )
  claim if board.is_set_from(chain, builds, index) {
    calibrations[index].holds(chain, board, index)
  }

  decreases builds.size - index

  spec lead = lead_ohms(builds[chain.first_with(index)..index])
  spec next = calibrations.get(index + 1)
  if index + 1 < builds.size { stage_holds(chain, builds, calibrations, board, index + 1) }
  prove chain.calibrates_to(index, builds, calibrations[index], next)
  if is_fixed(chain, index) {
    fixed_stage_holds(chain, builds, lead, calibrations[index], next, board, index)
  } else {
    prove every at in 0..lead.size { is_plain(chain.stages[at], builds[at]) } by {
      fixed_stage_is_plain(chain, builds, calibrations, at)
    }

    trimmed_stage_holds(chain, builds, lead, calibrations[index], next, board, index)
  }
}

pub proof fn board_calibrates(
  chain: Chain,
  builds: [Build],
  calibrations: [Calibration],
  board: RealBoard,
) {
  require chain.is_calibrated(builds, calibrations)
  claim board.can_be_calibrated(chain, builds)
  claim if board.is_set_from(chain, builds, 0) {
    board.keeps_impedances(chain) and board.keeps_allowances(chain)
  }

  prove every index, real in board.stages {
    if board.is_set_from(chain, builds, index + 1) {
      (is_fixed(chain, index)
          or real.can_be_set(
            chain.stages[index],
            builds[index],
            board.socket(chain, index),
            chain.precision,
          ))
        and if board.is_set_from(chain, builds, 0) {
          calibrations[index].holds(chain, board, index)
        }
    }
  } by {
    if board.is_set_from(chain, builds, index + 1) {
      stage_holds(chain, builds, calibrations, board, index)
    }
  }
}

spec fn exact_output(stage: Stage, input: ExactBand, slips: Slips) -> ExactBand {
  signal = input.times(stage.gain, slips.gain)
  match stage.kind {
    :divider => signal
    :amplifier(none) => signal.negated()
    :amplifier(some(offset)) =>
      signal.negated().plus(straight(offset.shift, offset.shift).times(unity, slips.offset))
  }
}

spec fn Chain.band_after(self, slips: [Slips], count: Int) -> ExactBand {
  if not 0 < count <= min(@stages.size, slips.size) { return straight(@input.low, @input.high) }
  exact_output(@stages[count - 1], @band_after(slips, count - 1), slips[count - 1])
}

spec fn are_alone(passages: [Passage]) -> Bool {
  every passage in passages { passage is :alone(_) }
}

spec fn slips_of(passages: [Passage]) -> [Slips] {
  passages.map(passage => if passage is :alone(slips) { slips } else { Slips {} })
}

spec fn Chain.no_slips(self) -> [Slips] { @stages.map(_ => Slips {}) }

spec fn Chain.is_clear_with(self, slips: [Slips]) -> Bool {
  every index, stage in @stages {
    stage.kind is :divider or @band_after(slips, index + 1).is_between(@limits.low, @limits.high)
  }
}

spec fn Chain.has_swings(self, slips: [Slips], swings: [Swing]) -> Bool {
  swings.size == @stages.size
    and every index, swing in swings { @band_after(slips, index + 1).has_swing(swing) }
}

spec fn Chain.place_of(self, input: Int, scale: Int) -> Place {
  Place {
    from_first: input - @input.low * scale,
    to_last: @input.high * scale - input,
    width: @input.high - @input.low,
    scale,
  }
}

// Whether the chain could make these voltages of an input in its range, with these slips.
spec fn Chain.allows(self, slips: [Slips], voltages: [Voltage], scale: Int) -> Bool {
  slips.size == @stages.size
    and voltages.size == @stages.size + 1
    and @place_of(voltages[0].total(), scale).is_inside()
    and every index, stage in @stages {
      stage.allows(slips[index], voltages[index].total(), voltages[index + 1], scale)
    }
}

proof fn output_holds(
  stage: Stage,
  slips: Slips,
  band: ExactBand,
  input: Int,
  output: Voltage,
  place: Place,
) {
  require place.is_inside(),
    band.holds(input, place),
    stage.allows(slips, input, output, place.scale)
  claim exact_output(stage, band, slips).holds(output.total(), place)

  product_holds(band, stage.gain, slips.gain, input, polarity(stage) * output.signal, place)
  if stage.kind is :amplifier(some(offset)) {
    spec level = straight(offset.shift, offset.shift)
    product_holds(level, unity, slips.offset, offset.shift * place.scale, output.shift, place)
    sum_holds(
      band.times(stage.gain, slips.gain).negated(),
      level.times(unity, slips.offset),
      output.signal,
      output.shift,
      place,
    )
  }
}

proof fn bands_hold(chain: Chain, slips: [Slips], voltages: [Voltage], scale: Int, count: Int) {
  require chain.allows(slips, voltages, scale), 0 <= count <= chain.stages.size
  claim chain.band_after(slips, count)
    .holds(voltages[count].total(), chain.place_of(voltages[0].total(), scale))
  decreases count

  if count > 0 {
    spec index = count - 1
    bands_hold(chain, slips, voltages, scale, index)
    output_holds(
      chain.stages[index],
      slips[index],
      chain.band_after(slips, index),
      voltages[index].total(),
      voltages[count],
      chain.place_of(voltages[0].total(), scale),
    )
  }
}

// Whether the stage could do what it does in the note, if it's as the passage says.
spec fn Passage.allows(self, chain: Chain, board: RealBoard, note: Note, index: Int) -> Bool {
  opaque
  if not (0 <= index < board.stages.size < note.real.size
      and board.stages.size == chain.stages.size) {
    return false
  }

  stage = chain.stages[index]
  real = board.stages[index]
  (input, output) = (note.real[index].total(), note.real[index + 1])
  match self {
    :alone(slips) => stage.allows(slips, input, output, board.scale)
    :grouped(slips, group, error) => {
      whole = group_of(real, goal_of(chain, board, index), board.socket(chain, index))
      start = note.real[group_start(chain, index)].total()
      stage.allowance is none
        and group.holds(whole)
        and has_offset_error(chain, board, index, error)
        and whole.allows(stage, slips, moves_of(real), start, output)
    }
    :fixed(spread) => spread.own.holds(real.own, board.scale, mix_on(board))
      and spread.rest.holds(real.rest, board.scale, mix_on(board))
      and (output.total() - real.own.shift) * board.scale == real.own.gain * input
      and (index == 0 or board.stages[index - 1].rest.is_made_of(real.own, real.rest, board.scale))
  }
}

spec fn Chain.passes_through(self, passages: [Passage], board: RealBoard, note: Note) -> Bool {
  passages.size == @stages.size
    and board.stages.size == @stages.size
    and note.real.size == @stages.size + 1
    and @place_of(note.real[0].total(), board.scale).is_inside()
    and every index, passage in passages { passage.allows(self, board, note, index) }
}

// The flow holds the note's voltage after `count` stages.
spec fn Chain.flow_holds(self, flow: Flow, count: Int, board: RealBoard, note: Note) -> Bool {
  opaque
  if not (0 <= count <= board.stages.size < note.real.size) { return false }
  place = @place_of(note.real[0].total(), board.scale)
  volts = note.real[count].total()
  flow.output.has(frac(volts, board.scale), place, mix_on(board))
    and if flow.group is some(outflow) {
      count > 0 and outflow.holds(volts, board.stages[count - 1].rest, place, mix_on(board))
    }
}

spec fn Chain.flows_hold(self, flows: [Flow], board: RealBoard, note: Note) -> Bool {
  every count, flow in flows { @flow_holds(flow, count, board, note) }
}

// A lone stage's gain, when a slip has multiplied it by `moved`.
spec fn slipped_gain(stage: Stage, moved: Exact) -> Exact {
  frac(polarity(stage) * stage.gain.top, stage.gain.bottom).times(moved)
}

spec fn slipped_shift(stage: Stage, moved: Exact) -> Exact {
  if stage.kind is :amplifier(some(offset)) {
    frac(offset.shift, 1).times(moved)
  } else {
    frac(0, 1)
  }
}

// The output has what any slips that are within these make of any voltage in the input.
spec fn is_output_of(output: Band, stage: Stage, input: Band, slips: Slips) -> Bool {
  opaque

  every x: Exact, gain: Exact, offset: Exact, place: Place {
    if input.has(x, place) and admits(slips.gain, gain) and admits(slips.offset, offset) {
      output.has(x.times(slipped_gain(stage, gain)).plus(slipped_shift(stage, offset)), place)
    }
  }
}

spec fn moved_by(actual: Int, target: Int) -> Exact {
  if target == 0 { frac(1, 1) } else { frac(actual, target).upright() }
}

proof fn move_is_admitted(slip: Slip, actual: Int, target: Int) {
  require slip.allows(actual, target)
  claim admits(slip, moved_by(actual, target))
  claim actual * moved_by(actual, target).bottom == target * moved_by(actual, target).top
}

proof fn moves_make_output(
  stage: Stage,
  gain: Exact,
  offset: Exact,
  input: Int,
  output: Voltage,
  scale: Int,
) {
  require scale > 0, gain.bottom > 0, offset.bottom > 0
  require polarity(stage) * output.signal * stage.gain.bottom * gain.bottom
    == input * stage.gain.top * gain.top
  require output.shift * offset.bottom == (stage.offset()?.shift else 0) * scale * offset.top
  claim frac(input, scale)
    .times(slipped_gain(stage, gain))
    .plus(slipped_shift(stage, offset))
    .equals(frac(output.total(), scale))

  spec (factor, shift) = (slipped_gain(stage, gain), slipped_shift(stage, offset))
  prove factor.bottom > 0 and output.signal * factor.bottom == input * factor.top
  prove shift.bottom > 0 and output.shift * shift.bottom == shift.top * scale
}

proof fn outputs_hold(
  stage: Stage,
  slips: Slips,
  fed: Signal,
  made: Signal,
  input: Int,
  output: Voltage,
  place: Place,
  mix: Four,
) {
  require every corner: Corner {
    is_output_of(made.bands.at(corner), stage, fed.bands.at(corner), slips)
  }

  require place.scale > 0, fed.has(frac(input, place.scale), place, mix)
  require stage.allows(slips, input, output, place.scale)
  claim made.has(frac(output.total(), place.scale), place, mix)

  spec (signal, aim) = (polarity(stage) * output.signal * stage.gain.bottom, input * stage.gain.top)
  spec shift = (stage.offset()?.shift else 0) * place.scale
  spec (gain, offset) = (moved_by(signal, aim), moved_by(output.shift, shift))
  spec (x, factor, level) =
    (frac(input, place.scale), slipped_gain(stage, gain), slipped_shift(stage, offset))
  move_is_admitted(slips.gain, signal, aim)
  move_is_admitted(slips.offset, output.shift, shift)
  moves_make_output(stage, gain, offset, input, output, place.scale)
  signal_follows(fed, made, x, factor, level, place, mix)
}

proof fn flow_before_holds(
  chain: Chain,
  outflow: Outflow,
  rest: Transfer,
  board: RealBoard,
  note: Note,
  index: Int,
) {
  require flow_before(outflow, rest) returns _, 0 <= index < board.stages.size < note.real.size
  require board.scale > 0, rest.holds(board.stages[index].rest, board.scale, mix_on(board))
  require outflow.holds(
    note.real[index + 1].total(),
    board.stages[index].rest,
    chain.place_of(note.real[0].total(), board.scale),
    mix_on(board),
  )
  claim chain.flow_holds(flow_before(outflow, rest), index + 1, board, note)

  spec place = chain.place_of(note.real[0].total(), board.scale)
  output_is_before(
    outflow,
    rest,
    outflow.before(rest),
    board.stages[index].rest,
    note.real[index + 1].total(),
    place,
    mix_on(board),
  )
}

proof fn next_flow_holds(
  chain: Chain,
  index: Int,
  passage: Passage,
  flows: [Flow],
  flow: Flow,
  board: RealBoard,
  note: Note,
) {
  require chain.flow_through(index, passage, flows) returns _,
    chain.flow_through(index, passage, flows) == flow
  require 0 <= index < board.stages.size < note.real.size
      and board.stages.size == chain.stages.size,
    flows.size == index + 1
  require chain.place_of(note.real[0].total(), board.scale).is_inside()
  require passage.allows(chain, board, note, index), chain.flows_hold(flows, board, note)
  claim chain.flow_holds(flow, index + 1, board, note)

  spec scale = board.scale
  spec place = chain.place_of(note.real[0].total(), scale)
  spec stage = chain.stages[index]
  spec real = board.stages[index]
  spec input = note.real[index].total()
  spec output = note.real[index + 1]
  prove chain.flow_holds(flows[index], index, board, note)
  match passage {
    :alone(slips) => outputs_hold(
      stage,
      slips,
      flows[index].output,
      flow.output,
      input,
      output,
      place,
      mix_on(board),
    )
    :grouped(slips, group, error) => {
      spec start = group_start(chain, index)
      spec whole = group_of(real, goal_of(chain, board, index), board.socket(chain, index))
      prove chain.first_with(index) == start and chain.flow_holds(flows[start], start, board, note)
      spec outflow = group.outflow(stage, flows[chain.first_with(index)].output, slips.gain, error)
      outflow_holds(
        group,
        stage,
        flows[start].output,
        slips,
        error,
        outflow,
        whole,
        moves_of(real),
        note.real[start].total(),
        output,
        place,
      )
      flow_before_holds(chain, outflow, group.rest, board, note, index)
    }
    :fixed(spread) => if flows[index].group is some(earlier) {
      spec outflow = earlier.past(spread.own, spread.rest)
      outflow_goes_past(
        earlier,
        spread.own,
        spread.rest,
        outflow,
        board.stages[index - 1].rest,
        real.own,
        real.rest,
        input,
        output.total(),
        place,
        mix_on(board),
      )
      flow_before_holds(chain, outflow, spread.rest, board, note, index)
    } else {
      spec worked =
        frac(input, scale).times(frac(real.own.gain, scale)).plus(frac(real.own.shift, scale))
      signal_has_equal(flow.output, worked, frac(output.total(), scale), place, mix_on(board))
    }
  }
}

// A fixed stage's output is its own gain times its input, plus its own offset.
proof fn fixed_stage_follows(
  stage: Stage,
  real: RealStage,
  socket: Socket,
  input: Int,
  output: Voltage,
) {
  require stage.allowance is not none, real.keeps_allowance(stage, socket)
  require real.does_its_own(stage, socket), real.turns(stage, socket, input, output)
  claim output.shift == real.own.shift and output.signal * socket.scale == real.own.gain * input
}

// Thevenin's theorem for a divider. `volts` is its output under `load`, and the others are its
// drive's voltage, and that with the divider taken in.
proof fn divider_drives(
  volts: Int,
  open: Int,
  next_open: Int,
  feed: Int,
  anchor: Int,
  leg: Int,
  load: Int,
  ohms: Int,
) {
  require feed + anchor > 0, is_parallel(leg, anchor, load), is_parallel(ohms, feed, anchor)
  require volts * (feed + leg) == open * leg, next_open * (feed + anchor) == open * anchor
  claim volts * (ohms + load) == next_open * load

  // Both sides come to this, once the parallel pairs are multiplied out.
  prove volts * (feed * anchor + feed * load + anchor * load) == open * anchor * load
}

// The stage's input is what its drive makes across its input resistance.
spec fn is_fed(real: RealStage, socket: Socket, start: Int, input: Int) -> Bool {
  real.drive.ohms >= 0
    and input * socket.scale * real.driven_path(real.gain.wiper)
      == real.drive.gain * (start + real.drive.shift) * real.path(socket, real.gain.wiper)
}

proof fn fed_stage_is_driven(
  stage: Stage,
  real: RealStage,
  socket: Socket,
  start: Int,
  input: Int,
  output: Voltage,
) {
  require is_fed(real, socket, start, input), real.turns(stage, socket, input, output)
  require real.path(socket, real.gain.wiper) > 0
  claim is_driven(real, stage, start, output.signal, socket.scale)
}

proof fn next_stage_is_fed(
  stage: Stage,
  real: RealStage,
  next: RealStage,
  socket: Socket,
  next_socket: Socket,
  start: Int,
  output: Voltage,
) {
  require socket.scale > 0, next_socket.scale == socket.scale, next_socket.source == 0
  require socket.load is some(load) and load == next.input_ohms()
  require real.has_leg(stage, socket),
    real.anchor.ohms > 0,
    real.drive.ohms >= 0,
    real.gain.ohms() > 0
  require real.drives(stage, next.drive, socket.scale), output.shift == real.own.shift
  require is_driven(real, stage, start, output.signal, socket.scale),
    stage.kind is not :divider or output.shift == 0
  claim is_fed(next, next_socket, start, output.total())

  spec feed = real.drive.ohms + real.gain.ohms()
  spec sum = start + real.drive.shift
  if stage.kind is :divider {
    divider_drives(
      output.signal * socket.scale,
      real.drive.gain * sum,
      next.drive.gain * sum,
      feed,
      real.anchor.ohms,
      real.leg,
      next.input_ohms(),
      next.drive.ohms,
    )
  } else {
    prove (output.signal * socket.scale - next.drive.gain * sum) * feed == 0
    prove output.signal * socket.scale == next.drive.gain * sum
  }
}

proof fn stage_is_driven(
  chain: Chain,
  builds: [Build],
  calibrations: [Calibration],
  board: RealBoard,
  note: Note,
  index: Int,
) {
  require chain.is_calibrated(builds, calibrations),
    board.plays(chain, builds, note),
    0 <= index < builds.size
  claim board.stages[index].drive.ohms >= 0
  claim is_driven(
    board.stages[index],
    chain.stages[index],
    note.real[group_start(chain, index)].total(),
    note.real[index + 1].signal,
    board.scale,
  )
  decreases index

  spec start = note.real[group_start(chain, index)].total()
  spec socket = board.socket(chain, index)
  spec real = board.stages[index]
  stage_holds(chain, builds, calibrations, board, index)
  prove board.has_drive(chain, index) and socket.source >= 0 and real.input_ohms() > 0
  if is_led(chain, index) {
    spec at = index - 1
    spec earlier = board.stages[at]
    stage_is_driven(chain, builds, calibrations, board, note, at)
    stage_holds(chain, builds, calibrations, board, at)
    network_is_in_range(earlier.anchor, builds[at].anchor, board.scale)
    network_is_in_range(earlier.gain.network, builds[at].gain.network, board.scale)
    fixed_stage_follows(
      chain.stages[at],
      earlier,
      board.socket(chain, at),
      note.real[at].total(),
      note.real[index],
    )
    next_stage_is_fed(
      chain.stages[at],
      earlier,
      real,
      board.socket(chain, at),
      socket,
      start,
      note.real[index],
    )
  }

  fed_stage_is_driven(
    chain.stages[index],
    real,
    socket,
    start,
    note.real[index].total(),
    note.real[index + 1],
  )
}

proof fn passage_allows(
  chain: Chain,
  builds: [Build],
  calibrations: [Calibration],
  board: RealBoard,
  note: Note,
  index: Int,
) {
  require chain.is_calibrated(builds, calibrations),
    board.plays(chain, builds, note),
    0 <= index < builds.size
  claim calibrations[index].passage.allows(chain, board, note, index)

  spec stage = chain.stages[index]
  spec real = board.stages[index]
  spec socket = board.socket(chain, index)
  spec input = note.real[index].total()
  spec output = note.real[index + 1]
  stage_holds(chain, builds, calibrations, board, index)
  prove board.has_own(chain, index) and real.turns(stage, socket, input, output)
  match calibrations[index].passage {
    :alone(slips) => stage_follows(stage, slips, real, socket, input, output)
    :grouped(slips, _, _) => {
      spec start = note.real[group_start(chain, index)].total()
      stage_is_driven(chain, builds, calibrations, board, note, index)
      group_follows(stage, slips, real, goal_of(chain, board, index), socket, start, input, output)
    }
    :fixed(_) => fixed_stage_follows(stage, real, socket, input, output)
  }
}

proof fn board_follows(
  chain: Chain,
  builds: [Build],
  calibrations: [Calibration],
  board: RealBoard,
  note: Note,
) {
  require chain.is_calibrated(builds, calibrations), board.plays(chain, builds, note)
  claim chain.passes_through(passages_of(calibrations), board, note)

  prove every index, calibration in calibrations {
    calibration.passage.allows(chain, board, note, index)
  } by {
    passage_allows(chain, builds, calibrations, board, note, index)
  }
}

spec fn swings_hold(swings: [Swing], board: RealBoard, note: Note) -> Bool {
  swings.size < note.real.size
    and every index, swing in swings { swing.holds(note.real[index + 1].total(), board.scale) }
}

proof fn clear_swing_is_unclipped(limits: Microvolts, swing: Swing, volts: Int, scale: Int) {
  require scale > 0, limits.surround(swing), swing.holds(volts, scale)
  claim limits.low * scale < volts < limits.high * scale

  spec below = swing.low.bottom.value()
  spec above = swing.high.bottom.value()
  mul_monotonic(limits.low * below + 1, swing.low.top.value(), scale)
  mul_monotonic(swing.high.top.value() + 1, limits.high * above, scale)
}

pub proof fn note_is_in_swings(
  chain: Chain,
  builds: [Build],
  calibrations: [Calibration],
  swings: [Swing],
  board: RealBoard,
  note: Note,
) {
  require chain.is_calibrated(builds, calibrations), board.plays(chain, builds, note)
  require chain.clear_swings(calibrations) is some(found) and found == swings
  claim swings.size == builds.size
  claim every index, swing in swings { swing.holds(note.real[index + 1].total(), board.scale) }
  claim note.is_unclipped(chain, board.scale)

  board_follows(chain, builds, calibrations, board, note)
  prove every index, swing in swings {
    if chain.limits.surround(swing) {
      chain.limits.low * board.scale
        < note.real[index + 1].total()
        < chain.limits.high * board.scale
    }
  } by {
    clear_swing_is_unclipped(chain.limits, swing, note.real[index + 1].total(), board.scale)
  }
}

spec fn Chain.octave_top(self, count: Int) -> Int {
  claim result > 0

  if 0 < count <= @stages.size {
    @octave_top(count - 1) * @stages[count - 1].gain.top
  } else {
    @octave
  }
}

spec fn Chain.octave_bottom(self, count: Int) -> Int {
  claim result > 0

  if 0 < count <= @stages.size {
    @octave_bottom(count - 1) * @stages[count - 1].gain.bottom
  } else {
    1
  }
}

spec fn Chain.error_band(self, output: ExactBand) -> ExactBand {
  output.plus(@band_after(@no_slips(), @stages.size).negated())
}

spec fn Chain.has_error(self, output: ExactBand, cents: Fraction) -> Bool {
  cents.top.value() == @error_band(output).reach_top() * @octave_bottom(@stages.size) * 1200
    and cents.bottom.value() == @error_band(output).reach_bottom() * @octave_top(@stages.size)
}

proof fn octave_follows(chain: Chain, builds: [Build], board: RealBoard, note: Note, count: Int) {
  require board.plays(chain, builds, note), 0 <= count <= chain.stages.size
  claim note.octave[count] * chain.octave_bottom(count) == chain.octave_top(count) * board.scale
  decreases count

  if count > 0 { octave_follows(chain, builds, board, note, count - 1) }
}

// Turns an error of at most `top / bottom` microvolts into cents.
proof fn error_in_cents(
  error: Int,
  top: Int,
  bottom: Int,
  octave: Int,
  octave_top: Int,
  octave_bottom: Int,
  scale: Int,
) {
  require scale > 0, octave_top > 0, octave_bottom > 0
  require error * bottom <= top * scale, octave * octave_bottom == octave_top * scale
  claim octave > 0 and error * 1200 * (bottom * octave_top) <= top * octave_bottom * 1200 * octave
}

proof fn note_is_in_tune(
  chain: Chain,
  builds: [Build],
  output: ExactBand,
  cents: Fraction,
  board: RealBoard,
  note: Note,
) {
  require board.plays(chain, builds, note), chain.has_error(output, cents)
  require output.holds(
    note.real[chain.stages.size].total(),
    chain.place_of(note.real[0].total(), board.scale),
  )
  claim note.is_in_tune(cents)

  spec last = chain.stages.size
  spec place = chain.place_of(note.real[0].total(), board.scale)
  spec real = note.real[last].total()
  spec target = note.target[last].total()
  spec band = chain.error_band(output)
  prove every index, stage in chain.stages {
    stage.allows(Slips {}, note.target[index].total(), note.target[index + 1], board.scale)
  }

  bands_hold(chain, chain.no_slips(), note.target, board.scale, last)
  sum_holds(output, chain.band_after(chain.no_slips(), last).negated(), real, -target, place)
  reach_holds(band, real - target, place)
  octave_follows(chain, builds, board, note, last)
  error_in_cents(
    (real - target).abs(),
    band.reach_top(),
    band.reach_bottom(),
    note.octave[last],
    chain.octave_top(last),
    chain.octave_bottom(last),
    board.scale,
  )
}

// What `count` stages should make of an input, times `octave_bottom(count)`.
spec fn Chain.target_after(self, input: Int, count: Int) -> Int {
  if not 0 < count <= @stages.size { return input }
  target_of(@stages[count - 1], @target_after(input, count - 1), @octave_bottom(count - 1)).total()
}

spec fn target_of(stage: Stage, input: Int, over: Int) -> Voltage {
  shift = if stage.kind is :amplifier(some(offset)) { offset.shift } else { 0 }
  Voltage {
    signal: polarity(stage) * input * stage.gain.top,
    shift: shift * over * stage.gain.bottom,
  }
}

proof fn unslipped_output_is_target(stage: Stage, first: Int, last: Int, over: Int) {
  claim exact_output(stage, sloped(first, last, over), Slips {}) == sloped(
    target_of(stage, first, over).total(),
    target_of(stage, last, over).total(),
    over * stage.gain.bottom,
  )
}

proof fn unslipped_band_is_target(chain: Chain, count: Int) {
  require 0 <= count <= chain.stages.size
  claim chain.band_after(chain.no_slips(), count) == sloped(
    chain.target_after(chain.input.low, count),
    chain.target_after(chain.input.high, count),
    chain.octave_bottom(count),
  )
  decreases count

  if count > 0 {
    spec index = count - 1
    unslipped_band_is_target(chain, index)
    unslipped_output_is_target(
      chain.stages[index],
      chain.target_after(chain.input.low, index),
      chain.target_after(chain.input.high, index),
      chain.octave_bottom(index),
    )
  }
}

proof fn no_error_is_allowed(slip: Slip, target: Int) { claim slip.allows(target, target) }

proof fn output_holds_target(
  chain: Chain,
  stage: Stage,
  slips: Slips,
  band: ExactBand,
  start: Int,
  input: Int,
  over: Int,
) {
  require chain.input.low <= start <= chain.input.high, over > 0
  require band.holds(input, chain.place_of(start * over, over))
  claim exact_output(stage, band, slips).holds(
    target_of(stage, input, over).total(),
    chain.place_of(start * (over * stage.gain.bottom), over * stage.gain.bottom),
  )

  spec scale = over * stage.gain.bottom
  spec place = chain.place_of(start * scale, scale)
  spec output = target_of(stage, input, over)
  rescaled_holds(band, input, chain.place_of(start * over, over), place, stage.gain.bottom)
  no_error_is_allowed(slips.gain, input * stage.gain.bottom * stage.gain.top)
  no_error_is_allowed(slips.offset, output.shift)
  output_holds(stage, slips, band, input * stage.gain.bottom, output, place)
}

proof fn bands_hold_target(chain: Chain, slips: [Slips], start: Int, count: Int) {
  require chain.input.low <= start <= chain.input.high, 0 <= count <= chain.stages.size
  require slips.size == chain.stages.size
  claim chain.band_after(slips, count).holds(
    chain.target_after(start, count),
    chain.place_of(start * chain.octave_bottom(count), chain.octave_bottom(count)),
  )
  decreases count

  if count > 0 {
    spec index = count - 1
    bands_hold_target(chain, slips, start, index)
    output_holds_target(
      chain,
      chain.stages[index],
      slips[index],
      chain.band_after(slips, index),
      start,
      chain.target_after(start, index),
      chain.octave_bottom(index),
    )
  }
}

proof fn target_is_between(chain: Chain, slips: [Slips], start: Int, count: Int) {
  require chain.input.low <= start <= chain.input.high, 0 <= count <= chain.stages.size
  require slips.size == chain.stages.size
  require chain.band_after(slips, count).is_between(chain.limits.low, chain.limits.high)
  claim chain.limits.low * chain.octave_bottom(count)
    < chain.target_after(start, count)
    < chain.limits.high * chain.octave_bottom(count)

  spec over = chain.octave_bottom(count)
  bands_hold_target(chain, slips, start, count)
  between_holds(
    chain.band_after(slips, count),
    chain.limits.low,
    chain.limits.high,
    chain.target_after(start, count),
    chain.place_of(start * over, over),
  )
}

// A chain of trimmed stages that's clear of its limits with some slips is clear of them with none.
pub proof fn slips_only_widen(chain: Chain, builds: [Build], calibrations: [Calibration]) {
  require not chain.has_fixed(),
    chain.is_calibrated(builds, calibrations),
    chain.is_clear(calibrations)
  claim chain.is_clear_with(chain.no_slips())

  spec slips = slips_of(passages_of(calibrations))
  prove every index, calibration in calibrations { calibration.passage is :alone(_) } by {
    prove chain.calibrates_to(index, builds, calibration, calibrations.get(index + 1))
    prove chain.is_alone(index)
  }

  prove are_alone(passages_of(calibrations))
  prove chain.is_clear_with(slips)
  prove every index, stage in chain.stages {
    if stage.kind is not :divider {
      chain.band_after(chain.no_slips(), index + 1).is_between(chain.limits.low, chain.limits.high)
    }
  } by {
    unslipped_band_is_target(chain, index + 1)

    // The slipped band holds the target at both ends of the input.
    target_is_between(chain, slips, chain.input.high, index + 1)
    target_is_between(chain, slips, chain.input.low, index + 1)
  }
}

proof fn output_encloses(
  stage: Stage,
  outer: ExactBand,
  inner: ExactBand,
  coarse: Slips,
  fine: Slips,
) {
  require outer.encloses(inner), fine.are_within(coarse)
  claim exact_output(stage, outer, coarse).encloses(exact_output(stage, inner, fine))

  product_encloses(outer, inner, stage.gain, coarse.gain, fine.gain)
  if stage.kind is :amplifier(some(offset)) {
    spec level = straight(offset.shift, offset.shift)
    product_encloses(level, level, unity, coarse.offset, fine.offset)
    sum_encloses(
      outer.times(stage.gain, coarse.gain).negated(),
      inner.times(stage.gain, fine.gain).negated(),
      level.times(unity, coarse.offset),
      level.times(unity, fine.offset),
    )
  }
}

spec fn are_finer(fine: [Slips], coarse: [Slips]) -> Bool {
  fine.size == coarse.size and every index, slips in fine { slips.are_within(coarse[index]) }
}

proof fn bands_enclose(chain: Chain, coarse: [Slips], fine: [Slips], count: Int) {
  require are_finer(fine, coarse), 0 <= count <= chain.stages.size == fine.size
  claim chain.band_after(coarse, count).encloses(chain.band_after(fine, count))
  decreases count

  if count > 0 {
    spec index = count - 1
    bands_enclose(chain, coarse, fine, index)
    output_encloses(
      chain.stages[index],
      chain.band_after(coarse, index),
      chain.band_after(fine, index),
      coarse[index],
      fine[index],
    )
  }
}

// With these slips, a chain of trimmed stages has this pitch error.
pub spec fn Chain.errs_by(self, slips: [Slips], cents: Fraction) -> Bool {
  slips.size == @stages.size and @has_error(@band_after(slips, @stages.size), cents)
}

proof fn finer_slips_err_less(
  chain: Chain,
  coarse: [Slips],
  fine: [Slips],
  more: Fraction,
  less: Fraction,
) {
  require are_finer(fine, coarse), chain.errs_by(coarse, more), chain.errs_by(fine, less)
  claim less.is_at_most(more)

  spec last = chain.stages.size
  spec outer = chain.band_after(coarse, last)
  spec inner = chain.band_after(fine, last)
  spec target = chain.band_after(chain.no_slips(), last)
  spec over = chain.octave_bottom(last) * chain.octave_bottom(last)

  // The coarse band is around the fine one, which is around the target.
  bands_enclose(chain, coarse, fine, last)
  bands_enclose(chain, fine, chain.no_slips(), last)
  unslipped_band_is_target(chain, last)
  sum_encloses(outer, inner, target.negated(), target.negated())

  // So the fine band's error is around zero.
  sum_encloses(inner, target, target.negated(), target.negated())
  outer_reaches_further(chain.error_band(outer), chain.error_band(inner), over)
  mul_monotonic(
    chain.error_band(inner).reach_top() * chain.error_band(outer).reach_bottom(),
    chain.error_band(outer).reach_top() * chain.error_band(inner).reach_bottom(),
    chain.octave_bottom(last) * 1200 * chain.octave_top(last),
  )
}

// The stage has no fixed ones to make up for, and calibrates under the input of the next.
pub proof fn stage_is_trimmed_alone(
  chain: Chain,
  builds: [Build],
  calibrations: [Calibration],
  index: Int,
) {
  require not chain.has_fixed(), chain.is_calibrated(builds, calibrations), 0 <= index < builds.size
  claim chain.stages[index].calibrate(
    builds[index],
    chain.surroundings(index, calibrations.get(index + 1)?.input),
    chain.precision,
  ) is some(trims) and calibrations[index].passage == :alone(trims.slips())

  prove chain.calibrates_to(index, builds, calibrations[index], calibrations.get(index + 1))
  prove chain.is_alone(index)
}

// No stage of the design has a finer slip than these.
pub spec fn are_floors(slips: [Slips], calibrations: [Calibration]) -> Bool {
  slips.size == calibrations.size and every index, floor in slips {
    calibrations[index].passage is :alone(own) and floor.are_within(own)
  }
}

pub proof fn floors_err_less(
  chain: Chain,
  floors: [Slips],
  calibrations: [Calibration],
  least: Fraction,
) {
  require are_floors(floors, calibrations), chain.errs_by(floors, least)
  require chain.worst_cents(calibrations) returns _
  claim least.is_at_most(chain.worst_cents(calibrations))

  finer_slips_err_less(
    chain,
    slips_of(passages_of(calibrations)),
    floors,
    chain.worst_cents(calibrations),
    least,
  )
}
