// How many steps each piece of the search's work takes. Work is counted, and not timed, so that the
// same file always gives the same design. The figures are rough, and weighing a trimmer for an
// anchor, or moving a build along a list, is one step. They decide where a search stops, so a
// change to any of them changes which designs are printed.
import ./chain { Chain }
import ./group { Group }

// Finding the networks that suit an arm, or checking one stage of a lead.
pub const lookup_steps = 20

// Making a build and checking its stock.
pub const build_steps = 40

// Looking at a network for a fixed stage's arm, which also has to be scored.
pub const option_steps = 3

// Taking the signal through one stage, while its exact fractions are short.
const stage_steps = 500

// Finding an offset at one corner of the references, while its exact fractions are short.
const corner_steps = 200

// Multiplying fractions takes time by the square of their length. A chain's stages times its fixed
// offsets only estimates that length, and this scales the square to steps.
const length_squared_per_step = 10

// Going through the chain once in exact fractions, as it takes to find whether a design clips.
pub fn chain_steps(chain: Chain) -> Int {
  offsets = chain.stages.count(stage => stage.is_fixed() and stage.offset() is not none)
  length = chain.stages.size * offsets
  chain.stages.size * (stage_steps + length.pow(2) / length_squared_per_step)
}

// The pitch error goes through the chain twice: as it's built, and exactly on target.
pub fn pitch_error_steps(chain: Chain) -> Int { 2 * chain_steps(chain) }

// Finding what the lead's offsets, if it has any, leave to a group's offset trimmer.
pub fn offset_steps(group: Group) -> Int {
  if group.lead.shift.is_zero() { return 0 }

  // Each corner has its own fractions, which grow with each fixed offset.
  lead = group.lead.shift.spans.values
  rest = group.rest.shift.spans.values
  words = lead[0].words() + rest[0].words()
  max(lead.size, rest.size) * (corner_steps + words * words)
}
