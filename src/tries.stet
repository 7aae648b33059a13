// Limits how long a search spends on one pair of rules.

// The search used up its tries, or the rules left it no characters to build examples from.
pub data GaveUp {}

pub data Tries { remaining: Size }

pub fn Tries.spend(edit self) fails GaveUp {
  if @remaining == 0 { fail GaveUp {} }
  @remaining -= 1
}
