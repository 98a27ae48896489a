// Why the bounds hold a real note's voltages, if each stage does what its passage says.
part of chain

spec fn Chain.place_of(self, input: Int, scale: Int) -> Place {
  Place {
    from_first: input - @input.low * scale,
    to_last: @input.high * scale - input,
    width: @input.high - @input.low,
    scale,
  }
}

// Whether the stage could do what it does in the note, if it's as the passage says.
spec fn Passage.allows(self, chain: Chain, board: RealBoard, note: Note, index: Int) -> Bool {
  opaque
  if not (0 <= index < board.stages.size < note.real.size
      and board.stages.size == chain.stages.size) {
    return false
  }

  stage = chain.stages[index]
  real = board.stages[index]
  (input, output) = (note.real[index].total(), note.real[index + 1])
  match self {
    :direct(slips) => stage.allows(slips, input, output, board.scale)
    :grouped(slips, group, error) => {
      whole = group_of(real, goal_of(chain, board, index), board.socket(chain, index))
      start = note.real[group_start(chain, index)].total()
      stage.allowance is none
        and group.holds(whole)
        and has_offset_error(chain, board, index, error)
        and whole.allows(stage, slips, moves_of(real), start, output)
    }
    :fixed(spread) => spread.own.holds(real.own, board.scale, mix_on(board))
      and spread.rest.holds(real.rest, board.scale, mix_on(board))
      and (output.total() - real.own.shift) * board.scale == real.own.gain * input
      and (index == 0 or board.stages[index - 1].rest.is_made_of(real.own, real.rest, board.scale))
  }
}

spec fn Chain.passes_through(self, passages: [Passage], board: RealBoard, note: Note) -> Bool {
  passages.size == @stages.size
    and board.stages.size == @stages.size
    and note.real.size == @stages.size + 1
    and @place_of(note.real[0].total(), board.scale).is_inside()
    and every index, passage in passages { passage.allows(self, board, note, index) }
}

// The flow holds the note's voltage after `count` stages.
spec fn Chain.flow_holds(self, flow: Flow, count: Int, board: RealBoard, note: Note) -> Bool {
  opaque
  if not (0 <= count <= board.stages.size < note.real.size) { return false }
  place = @place_of(note.real[0].total(), board.scale)
  volts = note.real[count].total()
  flow.output.has(frac(volts, board.scale), place, mix_on(board))
    and if flow.group is some(outflow) {
      count > 0 and outflow.holds(volts, board.stages[count - 1].rest, place, mix_on(board))
    }
}

spec fn Chain.flows_hold(self, flows: [Flow], board: RealBoard, note: Note) -> Bool {
  every count, flow in flows { @flow_holds(flow, count, board, note) }
}

// The gain of a direct passage, when a slip has multiplied it by `moved`.
spec fn slipped_gain(stage: Stage, moved: Exact) -> Exact {
  frac(polarity(stage) * stage.gain.top, stage.gain.bottom).times(moved)
}

spec fn slipped_shift(stage: Stage, moved: Exact) -> Exact {
  if stage.kind is :amplifier(some(offset)) {
    frac(offset.shift, 1).times(moved)
  } else {
    frac(0, 1)
  }
}

// The output has what any slips that are within these make of any voltage in the input.
spec fn is_output_of(output: Band, stage: Stage, input: Band, slips: Slips) -> Bool {
  opaque

  every x: Exact, gain: Exact, offset: Exact, place: Place {
    if input.has(x, place) and admits(slips.gain, gain) and admits(slips.offset, offset) {
      output.has(x.times(slipped_gain(stage, gain)).plus(slipped_shift(stage, offset)), place)
    }
  }
}

spec fn moved_by(actual: Int, target: Int) -> Exact {
  if target == 0 { frac(1, 1) } else { frac(actual, target).upright() }
}

proof fn move_is_admitted(slip: Slip, actual: Int, target: Int) {
  require slip.allows(actual, target)
  claim admits(slip, moved_by(actual, target))
  claim actual * moved_by(actual, target).bottom == target * moved_by(actual, target).top
}

proof fn moves_make_output(
  stage: Stage,
  gain: Exact,
  offset: Exact,
  input: Int,
  output: Voltage,
  scale: Int,
) {
  require scale > 0, gain.bottom > 0, offset.bottom > 0
  require polarity(stage) * output.signal * stage.gain.bottom * gain.bottom
    == input * stage.gain.top * gain.top
  require output.shift * offset.bottom == (stage.offset()?.shift else 0) * scale * offset.top
  claim frac(input, scale)
    .times(slipped_gain(stage, gain))
    .plus(slipped_shift(stage, offset))
    .equals(frac(output.total(), scale))

  spec (factor, shift) = (slipped_gain(stage, gain), slipped_shift(stage, offset))
  prove factor.bottom > 0 and output.signal * factor.bottom == input * factor.top
  prove shift.bottom > 0 and output.shift * shift.bottom == shift.top * scale
}

proof fn outputs_hold(
  stage: Stage,
  slips: Slips,
  fed: Signal,
  made: Signal,
  input: Int,
  output: Voltage,
  place: Place,
  mix: Four,
) {
  require every corner: Corner {
    is_output_of(made.bands.at(corner), stage, fed.bands.at(corner), slips)
  }

  require place.scale > 0, fed.has(frac(input, place.scale), place, mix)
  require stage.allows(slips, input, output, place.scale)
  claim made.has(frac(output.total(), place.scale), place, mix)

  spec (signal, aim) = (polarity(stage) * output.signal * stage.gain.bottom, input * stage.gain.top)
  spec shift = (stage.offset()?.shift else 0) * place.scale
  spec (gain, offset) = (moved_by(signal, aim), moved_by(output.shift, shift))
  spec (x, factor, level) =
    (frac(input, place.scale), slipped_gain(stage, gain), slipped_shift(stage, offset))
  move_is_admitted(slips.gain, signal, aim)
  move_is_admitted(slips.offset, output.shift, shift)
  moves_make_output(stage, gain, offset, input, output, place.scale)
  signal_follows(fed, made, x, factor, level, place, mix)
}

proof fn flow_before_holds(
  chain: Chain,
  outflow: Outflow,
  rest: Transfer,
  board: RealBoard,
  note: Note,
  index: Int,
) {
  require flow_before(outflow, rest) returns _, 0 <= index < board.stages.size < note.real.size
  require board.scale > 0, rest.holds(board.stages[index].rest, board.scale, mix_on(board))
  require outflow.holds(
    note.real[index + 1].total(),
    board.stages[index].rest,
    chain.place_of(note.real[0].total(), board.scale),
    mix_on(board),
  )
  claim chain.flow_holds(flow_before(outflow, rest), index + 1, board, note)

  spec place = chain.place_of(note.real[0].total(), board.scale)
  output_is_before(
    outflow,
    rest,
    outflow.before(rest),
    board.stages[index].rest,
    note.real[index + 1].total(),
    place,
    mix_on(board),
  )
}

proof fn next_flow_holds(
  chain: Chain,
  index: Int,
  passage: Passage,
  flows: [Flow],
  flow: Flow,
  board: RealBoard,
  note: Note,
) {
  require chain.flow_through(index, passage, flows) returns _,
    chain.flow_through(index, passage, flows) == flow
  require 0 <= index < board.stages.size < note.real.size
      and board.stages.size == chain.stages.size,
    flows.size == index + 1
  require chain.place_of(note.real[0].total(), board.scale).is_inside()
  require passage.allows(chain, board, note, index), chain.flows_hold(flows, board, note)
  claim chain.flow_holds(flow, index + 1, board, note)

  spec scale = board.scale
  spec place = chain.place_of(note.real[0].total(), scale)
  spec stage = chain.stages[index]
  spec real = board.stages[index]
  spec input = note.real[index].total()
  spec output = note.real[index + 1]
  prove chain.flow_holds(flows[index], index, board, note)
  match passage {
    :direct(slips) => outputs_hold(
      stage,
      slips,
      flows[index].output,
      flow.output,
      input,
      output,
      place,
      mix_on(board),
    )
    :grouped(slips, group, error) => {
      spec start = group_start(chain, index)
      spec whole = group_of(real, goal_of(chain, board, index), board.socket(chain, index))
      prove chain.first_in_group(index) == start
        and chain.flow_holds(flows[start], start, board, note)
      spec outflow =
        group.outflow(stage, flows[chain.first_in_group(index)].output, slips.gain, error)
      outflow_holds(
        group,
        stage,
        flows[start].output,
        slips,
        error,
        outflow,
        whole,
        moves_of(real),
        note.real[start].total(),
        output,
        place,
      )
      flow_before_holds(chain, outflow, group.rest, board, note, index)
    }
    :fixed(spread) => if flows[index].group is some(earlier) {
      spec outflow = earlier.past(spread.own, spread.rest)
      outflow_goes_past(
        earlier,
        spread.own,
        spread.rest,
        outflow,
        board.stages[index - 1].rest,
        real.own,
        real.rest,
        input,
        output.total(),
        place,
        mix_on(board),
      )
      flow_before_holds(chain, outflow, spread.rest, board, note, index)
    } else {
      spec worked =
        frac(input, scale).times(frac(real.own.gain, scale)).plus(frac(real.own.shift, scale))
      signal_has_equal(flow.output, worked, frac(output.total(), scale), place, mix_on(board))
    }
  }
}
