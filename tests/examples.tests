import elastic { ElasticHeap, Extent, NoRoom, Request, Resize, UnknownBlock }

fn stretchy(minimum: Int, preferred: Int, step: Int, value: Int = 1) -> Request {
  Request { minimum, preferred, step, value }
}

test "a block gets as many whole steps as there's room for" {
  var heap = ElasticHeap.new(100)
  first = heap.allocate(stretchy(10, 45, 10))
  second = heap.allocate(stretchy(20, 500, 15))
  expect (first.offset, first.size) == (0, 40) and (second.offset, second.size) == (40, 50)
}

test "a newcomer takes the tightest hole that gives it its largest size" {
  var heap = ElasticHeap.new(100)
  blocks = [50, 1, 10, 1, 30, 8].map(size => heap.allocate(Request.fixed(size)).handle)
  for at in [0, 2, 4] { _ = heap.free(blocks[at]) }
  expect heap.allocate(stretchy(5, 25, 5)).offset == 62
  expect heap.allocate(stretchy(8, 500, 100)).offset == 51
}

test "a block grows into the room that its neighbor leaves" {
  var heap = ElasticHeap.new(100)
  gone = heap.allocate(Request.fixed(30)).handle
  neighbor = heap.allocate(Request.fixed(70)).handle
  expect heap.free(gone) == []
  cramped = heap.allocate(stretchy(10, 85, 10)).handle
  expect heap.free(neighbor) == [Resize { handle: cramped, old_size: 30, new_size: 80 }]
  expect heap.get(cramped) == Extent { offset: 0, size: 80 }
}

test "freed blocks merge into one hole" {
  var heap = ElasticHeap.new(90)
  blocks = [30, 30, 30].map(size => heap.allocate(Request.fixed(size)).handle)
  for at in each([0, 1, 2], [2, 1, 0], [0, 2, 1], [1, 0, 2]) { _ = heap.free(blocks[at]) }
  expect heap.allocate(Request.fixed(90)).offset == 0
}

test "a freed block's handle doesn't name the block that replaces it" {
  var heap = ElasticHeap.new(10)
  stale = heap.allocate(Request.fixed(10)).handle
  _ = heap.free(stale)
  expect heap.free(stale) fails UnknownBlock {}
  fresh = heap.allocate(Request.fixed(10)).handle
  expect heap.free(stale) fails UnknownBlock {}
  expect heap.get(stale) is none and heap.get(fresh) is not none
}

test "a request that's too large or makes no sense is refused" {
  var heap = ElasticHeap.new(each(0, 10))
  expect heap.allocate(Request.fixed(11)) fails NoRoom { minimum: 11 }
  expect heap.allocate(Request.fixed(Int.max_value())) fails NoRoom { .. }
  expect heap.allocate(Request.fixed(0)) fails :minimum_below_one
}
