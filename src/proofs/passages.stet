// Why each stage of a calibrated board does to a note what its passage says.
part of chain

// A fixed stage's output is its own gain times its input, plus its own offset.
proof fn fixed_stage_follows(
  stage: Stage,
  real: RealStage,
  socket: Socket,
  input: Int,
  output: Voltage,
) {
  require stage.allowance is not none, real.keeps_allowance(stage, socket)
  require real.does_its_own(stage, socket), real.turns(stage, socket, input, output)
  claim output.shift == real.own.shift and output.signal * socket.scale == real.own.gain * input
}

// Thevenin's theorem for a divider. `volts` is its output under `load`, and the others are its
// drive's voltage, and that with the divider taken in.
proof fn divider_drives(
  volts: Int,
  open: Int,
  next_open: Int,
  feed: Int,
  anchor: Int,
  leg: Int,
  load: Int,
  ohms: Int,
) {
  require feed + anchor > 0, is_parallel(leg, anchor, load), is_parallel(ohms, feed, anchor)
  require volts * (feed + leg) == open * leg, next_open * (feed + anchor) == open * anchor
  claim volts * (ohms + load) == next_open * load

  // Both sides come to this, once the parallel pairs are multiplied out.
  prove volts * (feed * anchor + feed * load + anchor * load) == open * anchor * load
}

// The stage's input is what its drive makes across its input resistance.
spec fn is_fed(real: RealStage, socket: Socket, start: Int, input: Int) -> Bool {
  real.drive.ohms >= 0
    and input * socket.scale * real.driven_path(real.gain.wiper)
      == real.drive.gain * (start + real.drive.shift) * real.path(socket, real.gain.wiper)
}

proof fn fed_stage_is_driven(
  stage: Stage,
  real: RealStage,
  socket: Socket,
  start: Int,
  input: Int,
  output: Voltage,
) {
  require is_fed(real, socket, start, input), real.turns(stage, socket, input, output)
  require real.path(socket, real.gain.wiper) > 0
  claim is_driven(real, stage, start, output.signal, socket.scale)
}

proof fn next_stage_is_fed(
  stage: Stage,
  real: RealStage,
  next: RealStage,
  socket: Socket,
  next_socket: Socket,
  start: Int,
  output: Voltage,
) {
  require socket.scale > 0, next_socket.scale == socket.scale, next_socket.source == 0
  require socket.load is some(load) and load == next.input_ohms()
  require real.has_leg(stage, socket),
    real.anchor.ohms > 0,
    real.drive.ohms >= 0,
    real.gain.ohms() > 0
  require real.drives(stage, next.drive, socket.scale), output.shift == real.own.shift
  require is_driven(real, stage, start, output.signal, socket.scale),
    stage.kind is not :divider or output.shift == 0
  claim is_fed(next, next_socket, start, output.total())

  spec feed = real.drive.ohms + real.gain.ohms()
  spec sum = start + real.drive.shift
  if stage.kind is :divider {
    divider_drives(
      output.signal * socket.scale,
      real.drive.gain * sum,
      next.drive.gain * sum,
      feed,
      real.anchor.ohms,
      real.leg,
      next.input_ohms(),
      next.drive.ohms,
    )
  } else {
    prove (output.signal * socket.scale - next.drive.gain * sum) * feed == 0
    prove output.signal * socket.scale == next.drive.gain * sum
  }
}

proof fn stage_is_driven(
  chain: Chain,
  builds: [Build],
  calibrations: [Calibration],
  board: RealBoard,
  note: Note,
  index: Int,
) {
  require chain.is_calibrated(builds, calibrations),
    board.plays(chain, builds, note),
    0 <= index < builds.size
  claim board.stages[index].drive.ohms >= 0
  claim is_driven(
    board.stages[index],
    chain.stages[index],
    note.real[group_start(chain, index)].total(),
    note.real[index + 1].signal,
    board.scale,
  )
  decreases index

  spec start = note.real[group_start(chain, index)].total()
  spec socket = board.socket(chain, index)
  spec real = board.stages[index]
  stage_holds(chain, builds, calibrations, board, index)
  prove board.has_drive(chain, index) and socket.source >= 0 and real.input_ohms() > 0
  if is_led(chain, index) {
    spec at = index - 1
    spec earlier = board.stages[at]
    stage_is_driven(chain, builds, calibrations, board, note, at)
    stage_holds(chain, builds, calibrations, board, at)
    network_is_in_range(earlier.anchor, builds[at].anchor, board.scale)
    network_is_in_range(earlier.gain.network, builds[at].gain.network, board.scale)
    fixed_stage_follows(
      chain.stages[at],
      earlier,
      board.socket(chain, at),
      note.real[at].total(),
      note.real[index],
    )
    next_stage_is_fed(
      chain.stages[at],
      earlier,
      real,
      board.socket(chain, at),
      socket,
      start,
      note.real[index],
    )
  }

  fed_stage_is_driven(
    chain.stages[index],
    real,
    socket,
    start,
    note.real[index].total(),
    note.real[index + 1],
  )
}

proof fn passage_allows(
  chain: Chain,
  builds: [Build],
  calibrations: [Calibration],
  board: RealBoard,
  note: Note,
  index: Int,
) {
  require chain.is_calibrated(builds, calibrations),
    board.plays(chain, builds, note),
    0 <= index < builds.size
  claim calibrations[index].passage.allows(chain, board, note, index)

  spec stage = chain.stages[index]
  spec real = board.stages[index]
  spec socket = board.socket(chain, index)
  spec input = note.real[index].total()
  spec output = note.real[index + 1]
  stage_holds(chain, builds, calibrations, board, index)
  prove board.has_own(chain, index) and real.turns(stage, socket, input, output)
  match calibrations[index].passage {
    :direct(slips) => stage_follows(stage, slips, real, socket, input, output)
    :grouped(slips, _, _) => {
      spec start = note.real[group_start(chain, index)].total()
      stage_is_driven(chain, builds, calibrations, board, note, index)
      group_follows(stage, slips, real, goal_of(chain, board, index), socket, start, input, output)
    }
    :fixed(_) => fixed_stage_follows(stage, real, socket, input, output)
  }
}

proof fn board_follows(
  chain: Chain,
  builds: [Build],
  calibrations: [Calibration],
  board: RealBoard,
  note: Note,
) {
  require chain.is_calibrated(builds, calibrations), board.plays(chain, builds, note)
  claim chain.passes_through(passages_of(calibrations), board, note)

  prove every index, calibration in calibrations {
    calibration.passage.allows(chain, board, note, index)
  } by {
    passage_allows(chain, builds, calibrations, board, note, index)
  }
}
