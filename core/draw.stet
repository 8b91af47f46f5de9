// Turns the user's random numbers into choices.
//
// A choice takes one number, or none if it has only one outcome, so it ends whatever the supply
// gives. The number 0 always makes the mildest choice.

import ./time { Span }

// Gives 64 random bits each time that it's called.
pub type Supply = fn() -> u64

// A probability, from 0.0 for never to 1.0 for always.
pub type Chance = F64 where 0.0 <= it <= 1.0

// A length of time that's drawn evenly from a range, which includes both of its ends.
pub data Delay { shortest: Span, longest: Span } where shortest <= longest

pub fn Delay.exactly(length: Span) -> Delay { Delay { shortest: length, longest: length } }

pub fn Delay.between(shortest: Span, longest: Span) -> Delay {
  require shortest <= longest

  Delay { shortest, longest }
}

pub fn duration(delay: Delay, random: Supply) -> Span {
  claim delay.shortest <= result <= delay.longest

  delay.shortest + below((delay.longest - delay.shortest).micros() + 1, random) * 1us
}

// The remainder favors small results by at most `count` parts in 2^64.
pub fn below(count: Int, random: Supply) -> Int {
  require count >= 1
  claim 0 <= result < count

  if count == 1 { 0 } else { Int(random() % u64(count)) }
}

pub fn happens(chance: Chance, random: Supply) -> Bool {
  if chance == 0.0 { return false }
  if chance == 1.0 { return true }

  // An F64 holds 53 bits exactly.
  steps = 1 << 53
  F64(steps - 1 - below(steps, random)) < chance * F64(steps)
}
