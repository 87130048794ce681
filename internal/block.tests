fn sample(room: Size) -> Block {
  Block.new(Terms.of(Request { minimum: 10, preferred: 45, step: 8, value: 3 }), 100, room)
}

test "a new block takes every step that fits, up to its preferred size" {
  expect (sample(30).size, sample(30).hole) == (26, 4)
  expect (sample(90).size, sample(90).hole) == (42, 48)
}

test "a block grows once its hole has reached a whole step" {
  var block = sample(30)
  block.absorb(3)
  expect (block.size, block.hole) == (26, 7)
  block.absorb(1)
  expect (block.size, block.hole) == (34, 0)
  block.absorb(100)
  expect (block.offset, block.size, block.hole) == (100, 42, 92)
}

test "making room takes the hole first, and then the fewest steps" {
  (need, room, size) = each((1, 4, 26), (4, 4, 26), (5, 12, 18), (12, 12, 18), (20, 20, 10))
  var block = sample(30)
  expect block.make_room(need) == room
  expect (block.size, block.hole) == (size, 0)
}

test "a trim loses the value of each step that it takes" {
  expect [5, 12, 13, 20, 21].map(need => sample(30).tail().loss(need)) == [3, 3, 6, 6, none]
}

test "a mark keeps the whole step that it ends in" {
  (marked, reach) = each((0, 20), (10, 20), (11, 12), (18, 12), (19, 4), (26, 4))
  var block = sample(30)
  block.mark_in_use(marked)
  expect block.reach() == reach
}

test "nothing is lost if the hole is enough" {
  expect [0, 1, 4].map(need => sample(30).tail().loss(need)) == [0, 0, 0]
}

test "on new terms, a block takes the most that fits and keeps the step that its mark ends in" {
  (preferred, size, reach) = each((99, 29, 13), (24, 23, 13), (17, 17, 13))
  var block = sample(30)
  block.mark_in_use(12)
  revised = block.with_terms(Terms.of(Request { minimum: 5, preferred, step: 6, value: 1 }))
  expect (revised.offset, revised.in_use, revised.span()) == (100, 12, 30)
  expect (revised.size, revised.reach()) == (size, reach)
}
