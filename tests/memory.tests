// The heap's own records have to stay in proportion to its blocks, whatever it has been through.

import elastic { ElasticHeap, NoRoom, Request }
import runtime
import tasks

// The runtime only counts memory exactly under a limit.
const limits = tasks.Limits { memory: 1 << 30 }

fn memory_used() -> Int {
  limits.memory - (runtime.read(:memory_left) else panic("it's called under a limit"))
}

fn allowance(blocks: Int) -> Int { 100_000 + 1000 * blocks }

// A request that's refused has had every tail weighed for it.
fn ask_for_too_much(edit heap: ElasticHeap) {
  expect heap.allocate(Request.fixed(heap.capacity + 1)) fails NoRoom { .. }
}

test "buffers that fill up don't make the heap's records grow" {
  tasks.isolated(limits: limits, () => {
    (count, size) = (2000, 1 << 20)
    request = Request { minimum: 1, preferred: size, step: 1, value: 1 }
    var heap = ElasticHeap.new(count * size)
    handles = List.filled_by(count, _ => heap.allocate(request).handle)
    for halvings in 0..20 {
      for handle in handles { heap.mark_in_use(handle, size - (size >> halvings)) }
      ask_for_too_much(edit heap)
      expect memory_used() <= allowance(count)
    }
  })
}
