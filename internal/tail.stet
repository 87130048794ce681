// What it would cost to make room behind a block.

must only panic explicitly

pub type Step = Int where it >= 1
pub type Value = Int where it >= 0

// `hole` is the room that's free already, and `reach` is what there would be if the block were
// trimmed as far as it can be.
pub data Tail { hole: Size, reach: Size, step: Step, value: Value }

// Returns the value that's lost in making room for `need` bytes, or none if that can't be done. It
// assumes that the hole is too small.
pub fn Tail.loss(self, need: Int) -> i128? {
  require need > @hole

  if need > @reach { return none }
  i128(@value) * (need - @hole).ceil_div(@step)
}

// Returns an imaginary tail with the best of both, which is a lower bound on what either would
// lose.
pub fn Tail.best_of(self, other: Tail) -> Tail {
  Tail {
    hole: max(@hole, other.hole),
    reach: max(@reach, other.reach),
    step: max(@step, other.step),
    value: min(@value, other.value),
  }
}

pub proof fn best_of_is_a_lower_bound(a: Tail, b: Tail, need: Int) {
  require need > a.hole and need > b.hole
  claim a.best_of(b) == b.best_of(a)
  claim if a.loss(need) is some(loss) { a.best_of(b).loss(need) is some(bound) and bound <= loss }
}
