// What it would cost to make room behind a block.

must only panic explicitly

pub type Step = Int where it >= 1
pub type Value = Int where it >= 0

// `hole` is the room that's free already, and `reach` is what there would be if the block were
// trimmed as far as it can be.
pub data Tail { hole: Size, reach: Size, step: Step, value: Value }

// More than any trim can lose.
pub const out_of_reach = i128.max_value()

// The same as `loss`, but always a number, so that claims can compare any two tails.
pub spec fn Tail.cost(self, need: Int) -> Int {
  if need > @reach { out_of_reach } else { @value * ((max(need - @hole, 0) + @step - 1) / @step) }
}

// Returns the value that's lost in making room for `need` bytes, or none if that can't be done.
pub fn Tail.loss(self, need: Int) -> i128? {
  require need >= 0
  claim (result is none) == (need > @reach)
  claim if result is some(loss) { loss == @cost(need) < out_of_reach }

  if need > @reach { return none }
  i128(@value) * max(need - @hole, 0).ceil_div(@step)
}

// Returns an imaginary tail with the best of both, which is a lower bound on what either would
// lose.
pub fn Tail.best_of(self, other: Tail) -> Tail {
  Tail {
    hole: max(@hole, other.hole),
    reach: max(@reach, other.reach),
    step: max(@step, other.step),
    value: min(@value, other.value),
  }
}

pub proof fn best_of_is_a_lower_bound(a: Tail, b: Tail, need: Int) {
  require need >= 0
  claim a.best_of(b) == b.best_of(a)
  claim if a.loss(need) is some(loss) { a.best_of(b).loss(need) is some(bound) and bound <= loss }
  claim a.best_of(b).cost(need) <= a.cost(need) and a.best_of(b).cost(need) <= b.cost(need)
}
