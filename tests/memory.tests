// The heap's own records have to stay in proportion to its blocks, whatever it has been through.

import elastic { ElasticHeap, Handle, NewTerms, NoRoom, Request }
import random { Rng }
import runtime
import tasks

// The runtime only counts memory exactly under a limit.
const limits = tasks.Limits { memory: 1 << 30 }

fn memory_used() -> Int {
  limits.memory - (runtime.read(:memory_left) else panic("it's called under a limit"))
}

fn allowance(blocks: Int) -> Int { 100_000 + 1000 * blocks }

// A request that's refused has had every tail weighed for it.
fn ask_for_too_much(edit heap: ElasticHeap) {
  expect heap.allocate(Request.fixed(heap.capacity + 1)) fails NoRoom { .. }
}

test "buffers that fill up don't make the heap's records grow" {
  tasks.isolated(limits: limits, () => {
    (count, size) = (2000, 1 << 20)
    request = Request { minimum: 1, preferred: size, step: 1, value: 1 }
    var heap = ElasticHeap.new(count * size, id: 1)
    handles = List.filled_by(count, _ => heap.allocate(request).handle)
    for halvings in 0..20 {
      for handle in handles { heap.mark_in_use(handle, size - (size >> halvings)) }
      ask_for_too_much(edit heap)
      expect memory_used() <= allowance(count)
    }
  })
}

// Small numbers are as likely as large ones.
fn any_magnitude(edit rng: Rng) -> Int { rng.between(1, 2 << rng.below(36)) }

// Blocks that are alike crowd into the same part of an index, and then all move on to another.
fn send_wave(edit heap: ElasticHeap, edit rng: Rng, count: Size) {
  (minimum, step) = (any_magnitude(edit rng), any_magnitude(edit rng))
  request = Request { minimum, preferred: minimum + rng.below(64) * step, step, value: 1 }
  blocks = List.filled_by(count, _ => heap.allocate(request))
  ask_for_too_much(edit heap)

  marked = rng.between(0, request.preferred)
  for block in blocks { heap.mark_in_use(block.handle, marked) }
  ask_for_too_much(edit heap)

  // The first pass leaves as many holes as it can.
  for first in [0, 1] {
    for at in first..count by 2 { _ = heap.free(blocks[at].handle) }
  }
}

test "a heap's records depend on how many blocks it has had at once, and on nothing else" (
  seed: u64,
) {
  count = each(300, 1100)
  tasks.isolated(limits: limits, () => {
    var heap = ElasticHeap.new(Size.largest(), id: 1), rng = random.new(seed)
    for _ in 0..120 {
      send_wave(edit heap, edit rng, count)
      expect memory_used() <= allowance(count)
    }
  })
}

// Every block moves to another part of both indexes, first in a call that's refused.
fn change_all_terms(edit heap: ElasticHeap, edit rng: Rng, handles: [Handle], room: Size) {
  preferred = room - any_magnitude(edit rng)
  step = any_magnitude(edit rng)
  request = Request { minimum: preferred - any_magnitude(edit rng), preferred, step, value: 1 }
  entries = handles.map(handle => NewTerms { handle, request })
  expect heap.change_terms(entries, Request.fixed(room)) fails NoRoom { .. }
  _ = heap.change_terms(entries)
  ask_for_too_much(edit heap)
}

test "changes of terms don't make the heap's records grow" (seed: u64) {
  count = each(300, 1100)
  tasks.isolated(limits: limits, () => {
    room = 1 << 40
    var heap = ElasticHeap.new(count * room, id: 1), rng = random.new(seed)
    handles = List.filled_by(count, _ => heap.allocate(Request.fixed(room)).handle)
    for _ in 0..60 {
      change_all_terms(edit heap, edit rng, handles, room)
      expect memory_used() <= allowance(count)
    }
  })
}

test "resizes don't make the heap's records grow" {
  count = each(0, 1, 1100)
  tasks.isolated(limits: limits, () => {
    request = Request { minimum: 1, preferred: 2, step: 1, value: 1 }
    var heap = ElasticHeap.new(2 * count, id: 1)
    for _ in 0..count { _ = heap.allocate(request) }

    // The last hole passes through every bin, and its tail through every magnitude of reach.
    for _ in 0..10 {
      var hole = 0
      while hole <= Size.largest() - 2 * count {
        _ = heap.resize(2 * count + hole)
        ask_for_too_much(edit heap)
        expect memory_used() <= allowance(count)
        hole += hole / 16 + 1
      }
    }
  })
}
