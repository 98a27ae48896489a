// Why a real note is inside the swings, and so clear of the supply limits.
part of chain

spec fn swings_hold(swings: [Swing], board: RealBoard, note: Note) -> Bool {
  swings.size < note.real.size
    and every index, swing in swings { swing.holds(note.real[index + 1].total(), board.scale) }
}

proof fn clear_swing_is_unclipped(limits: Microvolts, swing: Swing, volts: Int, scale: Int) {
  require scale > 0, limits.surround(swing), swing.holds(volts, scale)
  claim limits.low * scale < volts < limits.high * scale

  spec below = swing.low.bottom.value()
  spec above = swing.high.bottom.value()
  mul_monotonic(limits.low * below + 1, swing.low.top.value(), scale)
  mul_monotonic(swing.high.top.value() + 1, limits.high * above, scale)
}

pub proof fn note_is_in_swings(
  chain: Chain,
  builds: [Build],
  calibrations: [Calibration],
  swings: [Swing],
  board: RealBoard,
  note: Note,
) {
  require chain.is_calibrated(builds, calibrations), board.plays(chain, builds, note)
  require chain.clear_swings(calibrations) is some(found) and found == swings
  claim swings.size == builds.size
  claim every index, swing in swings { swing.holds(note.real[index + 1].total(), board.scale) }
  claim note.is_unclipped(chain, board.scale)

  board_follows(chain, builds, calibrations, board, note)
  prove every index, swing in swings {
    if chain.limits.surround(swing) {
      chain.limits.low * board.scale
        < note.real[index + 1].total()
        < chain.limits.high * board.scale
    }
  } by {
    clear_swing_is_unclipped(chain.limits, swing, note.real[index + 1].total(), board.scale)
  }
}
