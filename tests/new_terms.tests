// Reading and changing the terms of live blocks.

import elastic { ElasticHeap, Request }

fn terms(minimum: Int, preferred: Int, step: Int, value: Int) -> Request {
  Request { minimum, preferred, step, value }
}

test "a block's terms read back rounded down, until it's freed" {
  var heap = ElasticHeap.new(200, id: 1), other = ElasticHeap.new(200, id: 2)
  handle = heap.allocate(terms(100, 350, 100, 7)).handle
  _ = other.allocate(terms(100, 350, 100, 7))
  expect heap.request_of(handle) == terms(100, 300, 100, 7)
  expect other.request_of(handle) is none
  _ = heap.free(handle)
  expect heap.request_of(handle) is none
}
