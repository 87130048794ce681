// Moving the region's end, to follow a budget.

import elastic {
  BadCapacity, BadEntry, BlockPastEnd, ElasticHeap, Extent, Handle, NewTerms, NoRoom, Request,
  Resize,
}
import ./helpers { terms }

// A heap of 1,000, with a fixed 600 at offset 0 and a fixed 300 at 600.
fn two_fixed_blocks() -> (ElasticHeap, Handle, Handle) {
  var heap = ElasticHeap.new(1000, id: 7)
  first = heap.allocate(Request.fixed(600)).handle
  second = heap.allocate(Request.fixed(300)).handle
  (heap, first, second)
}

test "added bytes join the free bytes at the end" {
  var (heap, first, second) = two_fixed_blocks()
  expect heap.allocate(Request.fixed(400)) fails NoRoom { minimum: 400 }
  expect heap.resize(1300) == []
  expect heap.capacity == 1300 and heap.id == 7
  expect heap.get(first) == Extent { offset: 0, size: 600, in_use: 0 }
  expect heap.get(second) == Extent { offset: 600, size: 300, in_use: 0 }
  expect heap.allocate(Request.fixed(400)).offset == 900
}

test "some of the free bytes at the end can be given up" {
  var (heap, _, _) = two_fixed_blocks()
  expect heap.resize(950) == []
  expect heap.allocate(Request.fixed(51)) fails NoRoom { minimum: 51 }
  expect heap.allocate(Request.fixed(50)).offset == 900
}

test "all of the free bytes at the end can be given up, and had back" {
  var (heap, _, _) = two_fixed_blocks()
  expect heap.resize(900) == []
  expect heap.allocate(Request.fixed(1)) fails NoRoom { minimum: 1 }
  expect heap.resize(1000) == []
  expect heap.allocate(Request.fixed(100)).offset == 900
}

test "a resize to the same capacity succeeds" {
  var (heap, _, _) = two_fixed_blocks()
  expect heap.resize(1000) == []
  expect heap.allocate(Request.fixed(100)).offset == 900
}

test "a resize that would cut a block is refused, and changes nothing" {
  var (heap, _, _) = two_fixed_blocks()
  expect heap.resize(each(899, 0)) fails BlockPastEnd { smallest_capacity: 900 }
  expect heap.capacity == 1000
  expect heap.allocate(Request.fixed(100)).offset == 900
}

test "free bytes before the last block can't be given up" {
  var (heap, first, _) = two_fixed_blocks()
  _ = heap.free(first)
  expect heap.resize(899) fails BlockPastEnd { smallest_capacity: 900 }
}

test "once the last block is freed, the region can end with the one before it" {
  var (heap, _, second) = two_fixed_blocks()
  _ = heap.free(second)
  expect heap.resize(599) fails BlockPastEnd { smallest_capacity: 600 }
  expect heap.resize(600) == []
}

test "nobody is trimmed for a smaller region, but new terms can make way for it" {
  var heap = ElasticHeap.new(1000, id: 1)
  handle = heap.allocate(terms(100, 1000, 100, 1)).handle
  heap.mark_in_use(handle, 150)
  expect heap.resize(400) fails BlockPastEnd { smallest_capacity: 1000 }
  expect heap.get(handle)?.size == 1000

  _ = heap.change_terms([NewTerms { handle, request: terms(100, 400, 100, 1) }])
  expect heap.resize(400) == []
  expect heap.get(handle) == Extent { offset: 0, size: 400, in_use: 150 }
  expect heap.change_terms([NewTerms { handle, request: Request.fixed(500) }]) fails BadEntry {
    position: 0,
    reason: :minimum_over_room(400),
  }
}

test "a block that grows into a freed block's room is in the way in its turn" {
  var heap = ElasticHeap.new(1000, id: 1)
  a = heap.allocate(terms(100, 900, 100, 1)).handle
  placed = heap.allocate(Request.fixed(300))
  expect placed.offset == 700
  expect placed.changes == [Resize { handle: a, old_size: 900, new_size: 700 }]
  expect heap.resize(700) fails BlockPastEnd { smallest_capacity: 1000 }

  expect heap.free(placed.handle) == [Resize { handle: a, old_size: 700, new_size: 900 }]
  expect heap.resize(700) fails BlockPastEnd { smallest_capacity: 900 }
}

test "added bytes are used before anybody is trimmed" {
  var heap = ElasticHeap.new(1000, id: 1)
  a = heap.allocate(terms(100, 700, 100, 1)).handle
  _ = heap.allocate(Request.fixed(300))
  expect heap.resize(1200) == []

  first = heap.allocate(Request.fixed(200))
  expect first.offset == 1000 and first.changes == []
  second = heap.allocate(Request.fixed(200))
  expect second.offset == 500
  expect second.changes == [Resize { handle: a, old_size: 700, new_size: 500 }]
}

test "added bytes that are too few for a newcomer still make the last block cheaper to trim" {
  var heap = ElasticHeap.new(1000, id: 1)
  a = heap.allocate(terms(100, 500, 100, 2))
  b = heap.allocate(terms(100, 500, 100, 3))
  expect (a.offset, b.offset) == (0, 500)

  (is_resized, offset, trim) = each(
    (false, 300, Resize { handle: a.handle, old_size: 500, new_size: 300 }),
    (true, 900, Resize { handle: b.handle, old_size: 500, new_size: 400 }),
  )

  if is_resized { expect heap.resize(1050) == [] }
  placed = heap.allocate(Request.fixed(150))
  expect placed.offset == offset and placed.changes == [trim]
}

test "the last block grows by the whole steps that it wants, and its owner is told" {
  var heap = ElasticHeap.new(450, id: 1)
  handle = heap.allocate(terms(100, 800, 100, 1)).handle
  heap.mark_in_use(handle, 150)
  expect heap.resize(499) == []
  expect heap.resize(500) == [Resize { handle, old_size: 400, new_size: 500 }]
  expect heap.resize(2000) == [Resize { handle, old_size: 500, new_size: 800 }]
  expect heap.get(handle) == Extent { offset: 0, size: 800, in_use: 150 }
  expect heap.resize(450) fails BlockPastEnd { smallest_capacity: 800 }
  expect heap.allocate(Request.fixed(1200)).offset == 800
}

test "an empty region can become a huge one, and then empty again" {
  (capacity, preferred) = each((1 << 40, 1 << 50), (1 << 56, Int.max_value()))
  var heap = ElasticHeap.new(0, id: 1)
  expect heap.resize(capacity) == []
  placed = heap.allocate(terms(1, preferred, 1, 1))
  expect (placed.offset, placed.size) == (0, capacity)

  _ = heap.free(placed.handle)
  expect heap.resize(0) == []
  expect heap.allocate(Request.fixed(1)) fails NoRoom { minimum: 1 }
}

// A heap of 1,000, filled by one block that would like 2,000 and is marked to 150.
fn one_hungry_block() -> (ElasticHeap, Handle) {
  var heap = ElasticHeap.new(1000, id: 1)
  handle = heap.allocate(terms(100, 2000, 100, 1)).handle
  heap.mark_in_use(handle, 150)
  (heap, handle)
}

test "a budget that's out of range is refused, and changes nothing" {
  var (heap, handle) = one_hungry_block()
  budget = each(-1, Int.min_value(), (1 << 56) + 1, Int.max_value())
  expect heap.resize(budget) fails BadCapacity { capacity } and capacity == budget
  expect heap.capacity == 1000
  expect heap.get(handle) == Extent { offset: 0, size: 1000, in_use: 150 }
  expect heap.request_of(handle) == terms(100, 2000, 100, 1)
  expect heap.resize(1350) == [Resize { handle, old_size: 1000, new_size: 1300 }]
}

test "the largest budget is accepted, and all of it can be used" {
  var (heap, handle) = one_hungry_block()
  expect heap.resize(1 << 56) == [Resize { handle, old_size: 1000, new_size: 2000 }]
  placed = heap.allocate(Request.fixed((1 << 56) - 2000))
  expect placed.offset == 2000 and placed.changes == []
}

test "a budget that's in range but too small is refused for the block in its way" {
  var (heap, _) = one_hungry_block()
  expect heap.resize(each(0, 999)) fails BlockPastEnd { smallest_capacity: 1000 }
}

test "a player with an unchecked budget can start from a heap of 0" {
  var heap = ElasticHeap.new(0, id: 1)
  expect heap.resize(-1) fails BadCapacity(refusal)
    and "{refusal}" == "a region must have 0 to 2^56 bytes, not -1"
  expect heap.resize(0) == []
  expect heap.resize(500) == []
  expect heap.allocate(Request.fixed(500)).offset == 0
}

// If each call looked at every block, this would be far over a test's limits.
test "a resize is quick in a large heap, whether it grows, shrinks or is refused" {
  count = 100_000
  var heap = ElasticHeap.new(800_000, id: 1)
  for _ in 0..count { _ = heap.allocate(Request.fixed(8)) }

  for _ in 0..count {
    old_end = heap.capacity
    expect heap.resize(old_end + 8) == []
    expect heap.allocate(Request.fixed(8)).offset == old_end
  }

  expect heap.capacity == 1_600_000
  for _ in 0..count {
    expect heap.resize(1_600_008) == []
    expect heap.resize(1_600_000) == []
    expect heap.resize(0) fails BlockPastEnd { smallest_capacity: 1_600_000 }
  }
}

expect "{BlockPastEnd { smallest_capacity: 900 }}"
  == "the blocks need a region of at least 900 bytes"
