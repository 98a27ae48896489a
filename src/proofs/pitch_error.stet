// Why a real note is no further out of tune than the error that's worked out.
part of chain

spec fn Chain.octave_top(self, count: Int) -> Int {
  claim result > 0

  if 0 < count <= @stages.size {
    @octave_top(count - 1) * @stages[count - 1].gain.top
  } else {
    @octave
  }
}

spec fn Chain.octave_bottom(self, count: Int) -> Int {
  claim result > 0

  if 0 < count <= @stages.size {
    @octave_bottom(count - 1) * @stages[count - 1].gain.bottom
  } else {
    1
  }
}

spec fn Chain.error_band(self, output: ExactBand) -> ExactBand {
  output.plus(@band_after(@no_slips(), @stages.size).negated())
}

spec fn Chain.has_error(self, output: ExactBand, cents: Fraction) -> Bool {
  cents.top.value() == @error_band(output).reach_top() * @octave_bottom(@stages.size) * 1200
    and cents.bottom.value() == @error_band(output).reach_bottom() * @octave_top(@stages.size)
}

proof fn octave_follows(chain: Chain, builds: [Build], board: RealBoard, note: Note, count: Int) {
  require board.plays(chain, builds, note), 0 <= count <= chain.stages.size
  claim note.octave[count] * chain.octave_bottom(count) == chain.octave_top(count) * board.scale
  decreases count

  if count > 0 { octave_follows(chain, builds, board, note, count - 1) }
}

// Turns an error of at most `top / bottom` microvolts into cents.
proof fn error_in_cents(
  error: Int,
  top: Int,
  bottom: Int,
  octave: Int,
  octave_top: Int,
  octave_bottom: Int,
  scale: Int,
) {
  require scale > 0, octave_top > 0, octave_bottom > 0
  require error * bottom <= top * scale, octave * octave_bottom == octave_top * scale
  claim octave > 0 and error * 1200 * (bottom * octave_top) <= top * octave_bottom * 1200 * octave
}

proof fn note_is_in_tune(
  chain: Chain,
  builds: [Build],
  output: ExactBand,
  cents: Fraction,
  board: RealBoard,
  note: Note,
) {
  require board.plays(chain, builds, note), chain.has_error(output, cents)
  require output.holds(
    note.real[chain.stages.size].total(),
    chain.place_of(note.real[0].total(), board.scale),
  )
  claim note.is_in_tune(cents)

  spec last = chain.stages.size
  spec place = chain.place_of(note.real[0].total(), board.scale)
  spec real = note.real[last].total()
  spec target = note.target[last].total()
  spec band = chain.error_band(output)
  prove every index, stage in chain.stages {
    stage.allows(Slips {}, note.target[index].total(), note.target[index + 1], board.scale)
  }

  bands_hold(chain, chain.no_slips(), note.target, board.scale, last)
  sum_holds(output, chain.band_after(chain.no_slips(), last).negated(), real, -target, place)
  reach_holds(band, real - target, place)
  octave_follows(chain, builds, board, note, last)
  error_in_cents(
    (real - target).abs(),
    band.reach_top(),
    band.reach_bottom(),
    note.octave[last],
    chain.octave_top(last),
    chain.octave_bottom(last),
    board.scale,
  )
}
