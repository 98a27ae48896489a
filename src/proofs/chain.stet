// Why what's worked out for each stage holds of a whole real board.
part of chain

// Once the later stages are set, a stage's real source and load are in the ranges that it was
// calibrated for.
proof fn surroundings_hold(
  chain: Chain,
  builds: [Build],
  calibrations: [Calibration],
  board: RealBoard,
  index: Int,
) {
  require chain.is_calibrated(builds, calibrations), 0 <= index < builds.size
  require board.is_set_from(chain, builds, index + 1)
  claim chain.surroundings(index, calibrations.get(index + 1)?.gain.input)
    .holds(board.socket(chain, index))
  decreases builds.size - index

  part_is_in_range(board.source, chain.source, board.scale)
  if chain.load is some(load) { part_is_in_range(board.load, load, board.scale) }
  spec next = index + 1
  if next < builds.size {
    surroundings_hold(chain, builds, calibrations, board, next)
    stage_works(
      chain.stages[next],
      builds[next],
      chain.surroundings(next, calibrations.get(next + 1)?.gain.input),
      chain.precision,
      calibrations[next],
      board.stages[next],
      board.socket(chain, next),
    )
  }
}

pub proof fn board_calibrates(
  chain: Chain,
  builds: [Build],
  calibrations: [Calibration],
  board: RealBoard,
) {
  require chain.is_calibrated(builds, calibrations)
  claim board.can_be_calibrated(chain, builds)

  prove every index, real in board.stages {
    if board.is_set_from(chain, builds, index + 1) {
      real.can_be_set(chain.stages[index], builds[index], board.socket(chain, index))
    }
  } by {
    surroundings_hold(chain, builds, calibrations, board, index)
    stage_works(
      chain.stages[index],
      builds[index],
      chain.surroundings(index, calibrations.get(index + 1)?.gain.input),
      chain.precision,
      calibrations[index],
      real,
      board.socket(chain, index),
    )
  }
}
