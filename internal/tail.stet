// What it would cost to make room behind a block.

must only panic explicitly

pub type Step = Int where it >= 1
pub type Value = Int where it >= 0

// `hole` is the room that's free already, and `reach` is what there would be if the block were
// trimmed as far as it can be.
pub data Tail { hole: Size, reach: Size, step: Step, value: Value }

// Returns the value that's lost in making room for `need` bytes, or none if that can't be done. It
// assumes that the hole is too small.
pub fn Tail.loss(self, need: Int) -> i128? {
  require need > @hole

  if need > @reach { return none }
  i128(@value) * (need - @hole).ceil_div(@step)
}
