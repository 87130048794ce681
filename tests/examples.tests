// Allocating, freeing and marking blocks in one heap.

import elastic { ElasticHeap, Extent, Handle, NoRoom, OutsideBlock, Request, Resize, UnknownBlock }
import random
import ./helpers { terms }

test "a block gets as many whole steps as there's room for" {
  var heap = ElasticHeap.new(100, id: 1)
  first = heap.allocate(terms(10, 45, 10))
  second = heap.allocate(terms(20, 500, 15))
  expect (first.offset, first.size) == (0, 40) and (second.offset, second.size) == (40, 50)
}

test "a newcomer takes the tightest hole that gives it its largest size" {
  var heap = ElasticHeap.new(100, id: 1)
  blocks = [50, 1, 10, 1, 30, 8].map(size => heap.allocate(Request.fixed(size)).handle)
  for at in [0, 2, 4] { _ = heap.free(blocks[at]) }
  expect heap.allocate(terms(5, 25, 5)).offset == 62
  expect heap.allocate(terms(8, 500, 100)).offset == 51
}

test "a block grows into the room that its neighbor leaves" {
  var heap = ElasticHeap.new(100, id: 1)
  gone = heap.allocate(Request.fixed(30)).handle
  neighbor = heap.allocate(Request.fixed(70)).handle
  expect heap.free(gone) == []
  cramped = heap.allocate(terms(10, 85, 10)).handle
  expect heap.free(neighbor) == [Resize { handle: cramped, old_size: 30, new_size: 80 }]
  expect heap.get(cramped) == Extent { offset: 0, size: 80, in_use: 0 }
}

test "freed blocks merge into one hole" {
  var heap = ElasticHeap.new(90, id: 1)
  blocks = [30, 30, 30].map(size => heap.allocate(Request.fixed(size)).handle)
  for at in each([0, 1, 2], [2, 1, 0], [0, 2, 1], [1, 0, 2]) { _ = heap.free(blocks[at]) }
  expect heap.allocate(Request.fixed(90)).offset == 0
}

test "a freed block's handle doesn't name the block that replaces it" {
  var heap = ElasticHeap.new(10, id: 1)
  stale = heap.allocate(Request.fixed(10)).handle
  _ = heap.free(stale)
  expect heap.free(stale) fails UnknownBlock {}
  fresh = heap.allocate(Request.fixed(10)).handle
  expect heap.free(stale) fails UnknownBlock {}
  expect heap.mark_in_use(stale, 1) fails UnknownBlock {}
  expect heap.get(stale) is none and heap.get(fresh) is not none
}

test "a heap is still giving out new handles after millions of blocks" {
  var heap = ElasticHeap.new(100, id: 1), first: Handle? = none
  for _ in 0..8_400_000 {
    placed = heap.allocate(Request.fixed(8))
    expect placed.offset == 0
    first = first else placed.handle
    _ = heap.free(placed.handle)
  }

  expect heap.allocate(Request.fixed(8)).offset == 0
  expect first is some(handle) and heap.get(handle) is none
}

test "a request that's too large or makes no sense is refused" {
  var heap = ElasticHeap.new(each(0, 10), id: 1)
  expect heap.allocate(Request.fixed(11)) fails NoRoom { minimum: 11 }
  expect heap.allocate(Request.fixed(Int.max_value())) fails NoRoom { .. }
  expect heap.allocate(Request.fixed(0)) fails :minimum_below_one
}

test "the cheapest tail is trimmed for a newcomer, and grows back when it leaves" {
  var heap = ElasticHeap.new(100, id: 1)
  _ = heap.allocate(terms(10, 50, 10, value: 9))
  cheap = heap.allocate(terms(10, 50, 10, value: 2)).handle
  newcomer = heap.allocate(terms(15, 90, 5, value: 100))
  expect newcomer.changes == [Resize { handle: cheap, old_size: 50, new_size: 30 }]
  expect (newcomer.offset, newcomer.size) == (80, 20)
  expect heap.free(newcomer.handle) == [Resize { handle: cheap, old_size: 30, new_size: 50 }]
}

test "a block that was trimmed twice grows only once the newcomer right behind it leaves" {
  var heap = ElasticHeap.new(1000, id: 1)
  a = heap.allocate(terms(100, 1000, 100, 1)).handle
  first = heap.allocate(Request.fixed(200))
  expect first.offset == 800
  expect first.changes == [Resize { handle: a, old_size: 1000, new_size: 800 }]
  second = heap.allocate(Request.fixed(200))
  expect second.offset == 600
  expect second.changes == [Resize { handle: a, old_size: 800, new_size: 600 }]

  expect heap.free(first.handle) == []
  expect heap.free(second.handle) == [Resize { handle: a, old_size: 600, new_size: 1000 }]
}

test "the loss is counted over all the steps that a trim takes" {
  var heap = ElasticHeap.new(82, id: 1)
  fine = heap.allocate(terms(1, 41, 1, value: 1)).handle
  coarse = heap.allocate(terms(1, 41, 40, value: 10)).handle
  (need, trimmed) = each((9, fine), (11, coarse))
  expect heap.allocate(Request.fixed(need)).changes[0].handle == trimmed
}

test "a hole behind a tail makes it cheaper to trim" {
  var heap = ElasticHeap.new(89, id: 1)
  _ = heap.allocate(terms(10, 40, 10, value: 2))
  last = heap.allocate(terms(10, 40, 10, value: 3)).handle
  changes = heap.allocate(Request.fixed(19)).changes
  expect changes == [Resize { handle: last, old_size: 40, new_size: 30 }]
}

test "a hole in front of a block doesn't add to its tail" {
  var heap = ElasticHeap.new(1000, id: 1)
  front = heap.allocate(Request.fixed(400))
  b = heap.allocate(terms(100, 1000, 100, 1))
  expect front.offset == 0 and (b.offset, b.size) == (400, 600)
  expect heap.free(front.handle) == []

  expect heap.allocate(Request.fixed(501)) fails NoRoom { minimum: 501 }
  placed = heap.allocate(Request.fixed(500))
  expect placed.offset == 500
  expect placed.changes == [Resize { handle: b.handle, old_size: 600, new_size: 100 }]
}

test "nobody is trimmed while a hole fits the minimum, however little a tail is worth" {
  var heap = ElasticHeap.new(100, id: 1)
  _ = heap.allocate(terms(10, 90, 10, value: 0))
  newcomer = heap.allocate(terms(10, 90, 10, value: 1000))
  expect newcomer.changes == [] and newcomer.size == 10
}

test "tails that only add up to the minimum can't help, and aren't trimmed" {
  var heap = ElasticHeap.new(100, id: 1)
  blocks = [50, 50].map(size => heap.allocate(terms(10, size, 10)).handle)
  expect heap.allocate(Request.fixed(41)) fails NoRoom { minimum: 41 }
  expect blocks.all(handle => heap.get(handle)?.size == 50)
}

test "losses are compared exactly in the largest region" {
  half = 1 << 55
  var heap = ElasticHeap.new(2 * half, id: 1)
  _ = heap.allocate(terms(1, half, 1, value: Int.max_value()))
  cheaper = heap.allocate(terms(1, Int.max_value(), 1, value: Int.max_value() - 1)).handle
  changes = heap.allocate(Request.fixed(half - 1)).changes
  expect changes == [Resize { handle: cheaper, old_size: half, new_size: 1 }]
}

test "bytes that are in use send the trim to a dearer tail" {
  var heap = ElasticHeap.new(100, id: 1)
  dear = heap.allocate(terms(10, 50, 10, value: 9)).handle
  cheap = heap.allocate(terms(10, 50, 10, value: 2)).handle
  (marked, trimmed) = each((30, cheap), (31, dear))
  heap.mark_in_use(cheap, marked)
  expect heap.allocate(Request.fixed(20)).changes[0].handle == trimmed
}

test "a full block can be trimmed again once its mark is lowered" {
  var heap = ElasticHeap.new(50, id: 1)
  full = heap.allocate(terms(10, 50, 10)).handle
  heap.mark_in_use(full, 50)
  expect heap.allocate(Request.fixed(1)) fails NoRoom { .. }
  heap.mark_in_use(full, 40)
  expect heap.allocate(Request.fixed(1)).offset == 40
}

test "an owner who missed a trim can't mark the bytes that it lost" {
  var heap = ElasticHeap.new(50, id: 1)
  trimmed = heap.allocate(terms(10, 50, 10)).handle
  _ = heap.allocate(Request.fixed(10))
  expect heap.mark_in_use(trimmed, 41) fails OutsideBlock { bytes: 41, size: 40 }
  expect heap.mark_in_use(trimmed, -1) fails OutsideBlock { bytes: -1, size: 40 }
}

test "thousands of tails are trimmed in order of value, and all grow back" {
  count = 5000
  var heap = ElasticHeap.new(count * 16, id: 1), rng = random.new(1)
  var values = List.filled_by(count, value => value)
  rng.shuffle(edit values)
  var owners = values.map(value => (value, heap.allocate(terms(8, 16, 8, value)).handle))
  owners.sort_by_int(((value, _)) => value)

  var newcomers = List<Handle>()
  for (_, handle) in owners {
    placed = heap.allocate(Request.fixed(8))
    expect placed.changes == [Resize { handle, old_size: 16, new_size: 8 }]
    newcomers.push(placed.handle)
  }

  expect heap.allocate(Request.fixed(1)) fails NoRoom { .. }
  for at, (_, handle) in owners {
    expect heap.free(newcomers[at]) == [Resize { handle, old_size: 8, new_size: 16 }]
  }
}

test "a step that's larger than the region is never taken" {
  var heap = ElasticHeap.new(100, id: 1)
  expect heap.allocate(terms(1, Int.max_value(), Int.max_value() - 1)).size == 1
  expect heap.allocate(Request.fixed(100)) fails NoRoom { .. }
  expect heap.free(heap.allocate(Request.fixed(99)).handle) == []
}

type Positive = Int where it >= 1
data PositiveTerms { minimum: Positive, preferred: Positive, step: Positive, value: Positive }

test "numbers of any size overflow nothing" (capacity: Size, all_terms: List<PositiveTerms>) {
  var heap = ElasticHeap.new(capacity, id: 1), handles = List<Handle>()
  for drawn in all_terms {
    request = terms(drawn.minimum, max(drawn.minimum, drawn.preferred), drawn.step, drawn.value)
    handles.push((heap.allocate(request) catch NoRoom(_) { continue }).handle)
  }

  for handle in handles { _ = heap.free(handle) }
  if capacity > 0 { expect heap.allocate(Request.fixed(capacity)).offset == 0 }
}

test "a refusal says what was wrong" {
  (request, message) = each(
    (terms(0, 5, 1), "a block's minimum must be at least one byte"),
    (terms(5, 4, 1), "a block's preferred size can't be less than its minimum"),
    (terms(1, 5, 0), "a block's step must be at least one byte"),
    (terms(1, 5, 1, value: -1), "a step's value can't be negative"),
    (terms(11, 20, 1), "there's no room for a block of 11 bytes"),
  )

  var heap = ElasticHeap.new(10, id: 1)
  expect ("{heap.allocate(request).size} bytes" catch problem { "{problem}" }) == message
}

expect "{UnknownBlock {}}" == "the handle doesn't name a block in this heap"
expect "{OutsideBlock { bytes: 41, size: 40 }}" == "can't mark 41 bytes in a block of 40"

test "among equal losses, the same calls trim the same blocks" {
  count = each(10, 1500)
  var first = ElasticHeap.new(count * 16, id: 1), second = ElasticHeap.new(count * 16, id: 1)
  for _ in 0..2 * count {
    expect first.allocate(terms(8, 16, 8)) == second.allocate(terms(8, 16, 8))
  }
}
