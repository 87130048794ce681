fn sample(room: Size) -> Block {
  Block.new(Terms.of(Request { minimum: 10, preferred: 45, step: 8, value: 3 }), 100, room)
}

test "a new block takes every step that fits, up to its preferred size" {
  expect (sample(30).size, sample(30).hole) == (26, 4)
  expect (sample(90).size, sample(90).hole) == (42, 48)
}

test "a block grows once its hole has reached a whole step" {
  var block = sample(30)
  block.absorb(3)
  expect (block.size, block.hole) == (26, 7)
  block.absorb(1)
  expect (block.size, block.hole) == (34, 0)
  block.absorb(100)
  expect (block.offset, block.size, block.hole) == (100, 42, 92)
}

test "giving up the hole leaves the block as it was" {
  var block = sample(30)
  expect block.give_up_hole() == 4
  expect (block.size, block.hole) == (26, 0)
}
