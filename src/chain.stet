// The stages in order, each loaded by the next. Each job has a part of its own. The first three go
// from the builds to how each stage ends up once it's calibrated, and the others go on from there.
part grouping, lead, calibration, voltages, clipping, pitch_error
part proofs/grouping, proofs/calibration, proofs/passages, proofs/voltages, proofs/clipping
part proofs/pitch_error, proofs/slips

import big { Integer }
import ./band {
  Band, ExactBand, Place, Swing, has_equal, has_is_holds, product_holds, reach_holds,
  rescaled_holds, between_holds, sloped, straight, sum_holds, swing_holds, outer_reaches_further,
  product_encloses, sum_encloses,
}
import ./circuit {
  Note, RealBoard, RealDrive, RealStage, RealTransfer, Socket, Voltage, group_start, is_fixed,
  is_led, is_parallel, polarity,
}
import ./corners { Corner, Four, mix_on }
import ./fixed {
  Ohms, fixed_stage_works, is_load_in, is_plain, narrower_load_passes, ohms_of, transfer_holds,
}
import ./fraction { Fraction }
import ./group {
  Drive, Group, Outflow, admits, drive_goes_through, group_of, outflow_goes_past, outflow_holds,
  output_is_before,
}
import ./parts { Resistor }
import ./shift { Shift, Transfer, equal_shift_holds, no_shift, then_holds, unchanged }
import ./signal { Signal, signal_follows, signal_has_equal }
import ./span { Exact, equal_holds, frac }
import ./stage {
  Build, Gain, Slips, Stage, Surroundings, Trims, group_follows, has_input, has_slips, is_driven,
  is_on_its_own, moves_of, network_is_in_range, offset_slip_holds, part_is_in_range, stage_follows,
  stage_works,
}
import ./tolerance { Range, Rated, exactly }
import ./trim { Precision, Slip }

pub data Microvolts { low: Int, high: Int } where low < high

// The size of an octave, in microvolts.
pub type Octave = Int where it > 0

pub data Chain {
  stages: List<Stage>,
  input: Microvolts,
  limits: Microvolts,  // The outputs at which an amplifier clips.
  octave: Octave = 1_000_000,
  source: Rated = Rated { nominal: 0 },
  load: Resistor? = none,
  precision: Precision = 5,
}

// `next_input` is the input resistance of the next stage, which the last one doesn't have. Only the
// first stage has a source, since a later one's gain is measured from its own input.
pub fn Chain.surroundings(self, index: Int, next_input: Range?) -> Surroundings {
  Surroundings {
    source: if index == 0 { @source.range() } else { exactly(0) },
    load: next_input else @load.map(load => load.range()),
  }
}

pub fn Chain.has_fixed(self) -> Bool { @stages.any(stage => stage.is_fixed()) }
