// Why an arm that reaches the ends of a need's range serves every board in between.
part of stage

// `leg` is a bound on the anchor and the load in parallel, and `upper` is what's above them.
proof fn small_upper_gives_enough_gain(gain: Gain, board: Board, leg: Int, upper: Int) {
  require board.anchor > 0, board.load > 0, gain.top < gain.bottom
  require leg * (board.anchor + board.load) <= board.anchor * board.load
  require upper * gain.top <= leg * (gain.bottom - gain.top)
  claim upper * gain.top * (board.anchor + board.load)
    <= board.anchor * board.load * (gain.bottom - gain.top)

  spec total = board.anchor + board.load
  mul_monotonic(upper * gain.top, leg * (gain.bottom - gain.top), total)
}

proof fn large_upper_gives_little_enough_gain(gain: Gain, board: Board, leg: Int, upper: Int) {
  require board.anchor > 0, board.load > 0, gain.top < gain.bottom
  require leg * (board.anchor + board.load) >= board.anchor * board.load
  require upper * gain.top >= leg * (gain.bottom - gain.top)
  claim upper * gain.top * (board.anchor + board.load)
    >= board.anchor * board.load * (gain.bottom - gain.top)

  spec total = board.anchor + board.load
  mul_monotonic(leg * (gain.bottom - gain.top), upper * gain.top, total)
}
