// Bounds on the voltage after each stage, over all boards and inputs.
part of chain

// A stage's output. From a grouped passage to the end of its group, it also has the group's output.
data Flow { output: Signal, group: Outflow? = none }

// The chain's input, and then each stage's output.
fn Chain.voltages(self, passages: [Passage]) -> List<Flow> {
  require passages.size == @stages.size
  claim result.size == @stages.size + 1
  claim if are_direct(passages) {
    every count, flow in result {
      flow.output.bands.values is [band] and band.exact() == @band_after(slips_of(passages), count)
    }
  }

  claim every board: RealBoard, note: Note {
    if @passes_through(passages, board, note) { @flows_hold(result, board, note) }
  }

  var flows: List<Flow> = [Flow { output: Signal(Band(@input.low, @input.high)) }]
  prove every board: RealBoard, note: Note {
    if @passes_through(passages, board, note) { @flows_hold(flows, board, note) }
  } by {
    if @passes_through(passages, board, note) {
      has_is_holds(
        Band(@input.low, @input.high),
        note.real[0].total(),
        @place_of(note.real[0].total(), board.scale),
      )
    }
  }

  for index, passage in passages {
    // Each flow so far holds the real voltage.
    invariant every board: RealBoard, note: Note {
      if @passes_through(passages, board, note) { @flows_hold(flows, board, note) }
    }

    flow = @flow_through(index, passage, flows)
    prove every board: RealBoard, note: Note {
      if @passes_through(passages, board, note) { @flow_holds(flow, index + 1, board, note) }
    } by {
      if @passes_through(passages, board, note) {
        next_flow_holds(self, index, passage, flows, flow, board, note)
      }
    }

    flows.push(flow)
  }

  flows
}

// `flows` has the chain's input, and then the stages before this one.
fn Chain.flow_through(self, index: Int, passage: Passage, flows: [Flow]) -> Flow {
  claim if passage is :direct(slips) and flows[index].output.bands.values is [input] {
    result.output.bands.values is [band]
      and band.exact() == exact_output(@stages[index], input.exact(), slips)
  }

  stage = @stages[index]
  match passage {
    :direct(slips) => Flow { output: outputs_of(stage, flows[index].output, slips) }
    :grouped(slips, group, error) => {
      flow_before(
        group.outflow(stage, flows[@first_in_group(index)].output, slips.gain, error),
        group.rest,
      )
    }
    :fixed(spread) => {
      earlier = flows[index].group else return Flow {
        output: flows[index].output.scaled(spread.own.gain).shifted(spread.own.shift),
      }

      flow_before(earlier.past(spread.own, spread.rest), spread.rest)
    }
  }
}

fn flow_before(take outflow: Outflow, rest: Transfer) -> Flow {
  Flow { output: outflow.before(rest), group: outflow }
}

fn outputs_of(stage: Stage, input: Signal, slips: Slips) -> Signal {
  claim if input.bands.values is [band] {
    result.bands.values is [output] and output.exact() == exact_output(stage, band.exact(), slips)
  }

  claim every corner: Corner {
    is_output_of(result.bands.at(corner), stage, input.bands.at(corner), slips)
  }

  Signal { bands: input.bands.map(band => output_of(stage, band, slips)) }
}

const unity = Gain { top: 1, bottom: 1 }

fn output_of(stage: Stage, input: Band, slips: Slips) -> Band {
  claim result.exact() == exact_output(stage, input.exact(), slips)
  claim is_output_of(result, stage, input, slips) by {
    prove every x: Exact, gain: Exact, offset: Exact, place: Place {
      if input.has(x, place) and admits(slips.gain, gain) and admits(slips.offset, offset) {
        result.has(x.times(slipped_gain(stage, gain)).plus(slipped_shift(stage, offset)), place)
      }
    } by {
      spec size = x.times(frac(stage.gain.top, stage.gain.bottom).times(gain))
      spec made = x.times(slipped_gain(stage, gain))
      prove made == if stage.kind is :divider { size } else { size.negated() }
      if stage.offset() is some(own) {
        band.level_has(Band(own.shift, own.shift), own.shift, place)
      }
    }
  }

  signal = input.times(stage.gain, slips.gain)
  match stage.kind {
    :divider => signal
    :amplifier(none) => signal.negated()
    :amplifier(some(offset)) =>
      signal.negated().plus(Band(offset.shift, offset.shift).times(unity, slips.offset))
  }
}

// Every stage, fixed or not, gives exactly its own targets.
fn Chain.on_target(self) -> List<Passage> {
  claim result.size == @stages.size and are_direct(result) and slips_of(result) == @no_slips()

  List.filled(@stages.size, Passage.direct(Slips {}))
}

// What the allowances alone say of each stage, with every trimmer exactly on target.
fn Chain.allowed_passages(self) -> List<Passage> {
  var lead = unchanged(), passages = List<Passage>()
  for stage in @stages[..@lead_size()] { lead = lead.then(fixed.allowed_transfer(stage)) }
  for index, stage in reverse @stages {
    rest = rest_from(passages.first())
    if stage.is_fixed() {
      passages.insert(0, :fixed(Frozen.of(Spread { own: fixed.allowed_transfer(stage), rest })))
      continue
    }

    var drive = Drive(exactly(0))
    if index == @lead_size() { drive.shift = lead.shift.times(lead.gain.inverse()) }
    group = @group_with(index, drive, rest)
    passages.insert(0, :grouped(Slips {}, Frozen.of(group), Frozen.of(no_shift())))
  }

  passages
}
