// Every minimum and step here is aligned, but the capacity and the preferred sizes aren't.

import elastic { ElasticHeap, Handle, NewTerms, NoRoom, Request }
import random { Rng }
import ./helpers { terms }

const alignment = 64

type Run { heap: ElasticHeap, rng: Rng, handles: List<Handle> = [] }

fn Run.new() -> Run {
  Run { heap: ElasticHeap.new(10_007, id: 1), rng: random.new(1) }
}

fn Run.aligned_request(edit self) -> Request {
  terms(alignment * @rng.between(1, 5), @rng.between(320, 2000), alignment * @rng.between(1, 5))
}

fn Run.admit(edit self, handle: Handle, offset: Size) {
  expect offset % alignment == 0
  @handles.push(handle)
}

fn Run.free_any(edit self) {
  _ = @heap.free(@handles.swap_remove(@rng.below(@handles.size)))
}

test "offsets are aligned to whatever divides every minimum and step" {
  var run = Run.new()
  for _ in 0..500 {
    request = run.aligned_request()
    placed = run.heap.allocate(request) catch NoRoom(_) {
      run.free_any()
      continue
    }

    run.admit(placed.handle, placed.offset)
  }
}

test "offsets stay aligned to whatever divides every minimum and step, old and new" {
  var run = Run.new()
  first = run.heap.allocate(terms(alignment, 10_000, alignment))
  run.admit(first.handle, first.offset)
  for _ in 0..500 {
    (request, newcomer) = (run.aligned_request(), run.aligned_request())
    handle = run.handles[run.rng.below(run.handles.size)]
    outcome = run.heap.change_terms([NewTerms { handle, request }], newcomer) catch _ {
      run.free_any()
      continue
    }

    placed = outcome.newcomer else panic("a newcomer was asked for")
    run.admit(placed.handle, placed.offset)
  }
}
