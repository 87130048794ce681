// A player has one heap for main memory and one for the GPU, and mixes up their handles.

import elastic { ElasticHeap, Extent, Handle, NoRoom, Request, Resize, UnknownBlock }

const frame_request = Request { minimum: 200, preferred: 1000, step: 100, value: 1 }

type Player { cpu: ElasticHeap, gpu: ElasticHeap, text: Handle, frame: Handle }

// The text and the frame are each the first block of their heap. All of the frame is in use.
fn Player.new() -> Player {
  var cpu = ElasticHeap.new(1000, id: 1), gpu = ElasticHeap.new(1000, id: 2)
  text = cpu.allocate(Request.fixed(100)).handle
  frame = gpu.allocate(frame_request).handle
  gpu.mark_in_use(frame, 1000)
  Player { cpu, gpu, text, frame }
}

test "another heap's handle frees nothing" {
  var player = Player.new()
  expect player.gpu.free(player.text) fails UnknownBlock {}
  expect player.gpu.get(player.frame) == Extent { offset: 0, size: 1000, in_use: 1000 }
  expect player.cpu.free(player.text) == []
}

test "another heap's handle marks nothing, whatever the count of bytes" {
  var player = Player.new()
  expect player.gpu.mark_in_use(player.text, each(0, 5000, -1)) fails UnknownBlock {}
  expect player.gpu.allocate(Request.fixed(500)) fails NoRoom { minimum: 500 }
}

test "another heap's handle names nothing" {
  player = Player.new()
  expect not player.gpu.has(player.text)
  expect player.gpu.get(player.text) is none
}

test "one Map can keep the owners of both heaps' blocks" {
  player = Player.new()
  expect player.text != player.frame
  expect Map.of_pairs([(player.text, "text"), (player.frame, "frame")]).size == 2
}

test "a handle that outlives its heap frees nothing in the heap that replaces it" {
  var heap = ElasticHeap.new(1000, id: 1)
  kept = heap.allocate(Request.fixed(100)).handle
  heap = ElasticHeap.new(2000, id: 2)
  _ = heap.allocate(Request.fixed(600))
  expect heap.free(kept) fails UnknownBlock {}
  expect heap.allocate(Request.fixed(50)).offset == 600
}

test "a list of changes has its own heap's handles" {
  var heaps = [7, 8].map(id => ElasticHeap.new(1000, id))
  frames = [0, 1].map(at => heaps[at].allocate(frame_request).handle)
  for at, frame in frames {
    newcomer = heaps[at].allocate(Request.fixed(250))
    expect newcomer.offset == 700
    expect newcomer.changes == [Resize { handle: frame, old_size: 1000, new_size: 700 }]
    expect heaps[1 - at].free(newcomer.changes[0].handle) fails UnknownBlock {}
    growth = heaps[at].free(newcomer.handle)
    expect growth == [Resize { handle: frame, old_size: 700, new_size: 1000 }]
  }
}

test "a heap gives back any id, and is told apart by it" {
  ids = [0, -1, 1 << 32, Int.max_value(), Int.min_value()]
  var heaps = ids.map(id => ElasticHeap.new(10, id)), handles = List<Handle>()
  for at, id in ids {
    placed = heaps[at].allocate(Request.fixed(10))
    expect heaps[at].id == id and placed.offset == 0
    handles.push(placed.handle)
  }

  for at, heap in heaps {
    for owner, handle in handles { expect heap.has(handle) == (owner == at) }
  }
}

test "a handle from a heap with the same id is refused if it matches no block in this one" {
  var large = ElasticHeap.new(10, id: 1), small = ElasticHeap.new(10, id: 1)
  foreign = [1, 1, 1].map(size => large.allocate(Request.fixed(size)).handle)[2]
  _ = small.allocate(Request.fixed(1))
  expect small.get(foreign) is none
  expect small.free(foreign) fails UnknownBlock {}
  expect small.mark_in_use(foreign, 0) fails UnknownBlock {}
}
