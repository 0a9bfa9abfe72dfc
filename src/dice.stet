// A day's random numbers, which all come from its seed. They're in separate streams, so that how
// many one use takes can't disturb another. Players come back to a day by its seed, so the streams
// have to keep their numbers.
import random { Rng }

// What chance decides in each turn.
pub type Chance = talk | wandering

// The turns count their streams up from 0, which leaves this one free.
const breakfast_stream = -1

fn turn_stream(turn: Int, chance: Chance) -> Int {
  claim if turn >= 0 { result != breakfast_stream }

  turn * Chance.all.size + Int(chance)
}

// This is stream 0, so the first turn's talk starts from the same numbers.
pub fn for_court_and_errands(seed: u32) -> Rng { random.new(seed) }

pub fn for_breakfast(seed: u32) -> Rng { random.stream(seed, breakfast_stream) }

pub fn for_turn(seed: u32, turn: Int, chance: Chance) -> Rng {
  random.stream(seed, turn_stream(turn, chance))
}
