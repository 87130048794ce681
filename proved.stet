// Laws about several blocks, calls or heaps, grouped by subject. This file has no `pub module`
// line, so it's only here for its proofs.
//
// The laws are stated in what an importer can see, apart from `out_of_serials`, which names the
// heap's one panic. Only the proof of `twins_change_terms_alike` needs a lemma about private code.

import ./elastic {
  Allocation, ElasticHeap, Handle, NewTerms, Outcome, Request, Resize, twins_draft_alike,
}
import ./internal/ring { out_of_serials }

// ---- Any call

pub type Call =
  | allocate(Request)
  | free(Handle)
  | mark_in_use(Handle, Int)
  | change_terms(List<NewTerms>, Request?)
  | resize(Int)

// Makes a call, which may be refused, and returns the number of new blocks that it gave its caller.
fn make_call(edit heap: ElasticHeap, call: Call) -> Int {
  match call {
    :allocate(request) => {
      _ = heap.allocate(request) catch _ { return 0 }
      return 1
    }
    :free(handle) => _ = heap.free(handle) catch _ { return 0 }
    :mark_in_use(handle, bytes) => heap.mark_in_use(handle, bytes) catch _ { return 0 }
    :change_terms(entries, newcomer) => {
      outcome = heap.change_terms(entries, newcomer) catch _ { return 0 }
      if outcome.newcomer is not none { return 1 }
    }
    :resize(capacity) => _ = heap.resize(capacity) catch _ { return 0 }
  }

  0
}

// No number that I give to a heap stops my program, in any call. A call's own `never panics` can't
// say that, since a number that doesn't fit a parameter's type panics in the caller.
pub fn no_number_stops_my_program(edit heap: ElasticHeap, call: Call) {
  claim never panics except [out_of_serials, "deep recursion"]

  _ = make_call(edit heap, call)
}

// ---- Blocks

pub proof fn no_byte_is_in_two_blocks(heap: ElasticHeap, a: Handle, b: Handle) {
  claim if a != b and heap.get(a) is some(first) and heap.get(b) is some(second) {
    first.offset + first.size <= second.offset or second.offset + second.size <= first.offset
  }
}

// Whatever other owners do, and whether or not it's refused, my handle names my block. It's where
// it was, with its minimum and all the bytes that I marked.
pub fn others_cannot_harm_my_block(edit heap: ElasticHeap, mine: Handle, calls: [Call]) {
  claim is_intact(heap, old heap, mine)

  for call in calls {
    if not call.names(mine) { _ = make_call(edit heap, call) }
  }
}

fn Call.names(self, mine: Handle) -> Bool {
  match self {
    :free(handle) | :mark_in_use(handle, _) => handle == mine
    :change_terms(entries, _) => entries.any(entry => entry.handle == mine)
    :allocate(_) | :resize(_) => false
  }
}

spec fn is_intact(heap: ElasticHeap, before: ElasticHeap, mine: Handle) -> Bool {
  if before.get(mine) is some(was) and before.request_of(mine) is some(request) {
    heap.get(mine) is some(now)
      and heap.request_of(mine) == request
      and (now.offset, now.in_use) == (was.offset, was.in_use)
      and now.size >= max(request.minimum, was.in_use)
  }
}

// ---- Changes of terms

// Whatever terms I ask for, and whether or not they're refused, my block is where it was, with all
// the bytes that I marked. Its size is one that its latest terms allow.
pub fn new_terms_cannot_harm_my_block(
  edit heap: ElasticHeap,
  mine: Handle,
  entries: [NewTerms],
  newcomer: Request?,
) {
  claim if (old heap).get(mine) is some(was) {
    heap.get(mine) is some(now)
      and (now.offset, now.in_use) == (was.offset, was.in_use)
      and now.size >= was.in_use
      and heap.request_of(mine) is some(request)
      and request.allows(now.size)
  }

  _ = heap.change_terms(entries, newcomer) catch _ { return }
}

// A newcomer that comes with new terms is treated just as if it were allocated right after them, so
// all that `allocate` claims holds for it too.
pub fn a_newcomer_follows_the_new_terms(
  edit a: ElasticHeap,
  edit b: ElasticHeap,
  entries: [NewTerms],
  request: Request,
) -> ProofOnly<Bool> {
  proved require identical(a, b)
  claim result

  together: Outcome? = a.change_terms(entries, request) catch _ { none }
  _ = b.change_terms(entries) catch _ { return proof_only(together is none) }
  apart = b.allocate(request) catch _ { return proof_only(together is none) }
  proof_only(
    together?.newcomer is some(placed)
      and (placed.handle, placed.offset, placed.size) == (apart.handle, apart.offset, apart.size)
      and identical(a, b)
  )
}

// ---- Resizing the region

// Whatever my budget is, either the region has just that size afterward, or nothing has changed.
pub fn a_budget_is_met_or_changes_nothing(edit heap: ElasticHeap, budget: Int) -> Bool {
  claim never panics
  claim if result { heap.capacity == budget } else { identical(heap, old heap) }

  _ = heap.resize(budget) catch _ { return false }
  true
}

// Whether or not a resize is refused, every byte that I had is still mine, and still in the region.
pub fn a_resize_hands_back_no_byte_of_mine(edit heap: ElasticHeap, mine: Handle, capacity: Int) {
  claim every byte: Size {
    if (old heap).is_in_the_way(mine, byte, 1) {
      heap.is_in_the_way(mine, byte, 1) and byte < heap.capacity
    }
  }

  _ = heap.resize(capacity) catch _ { return }
}

// ---- Handles

// A handle that has been freed can't reach the block that later has its slot or its bytes.
pub fn a_freed_handle_stays_dead(edit heap: ElasticHeap, gone: Handle, calls: [Call]) {
  claim if (old heap).has(gone) { heap.get(gone) is none }

  _ = heap.free(gone) catch _ { return }
  for call in calls {
    invariant heap.has_expired(gone)

    _ = make_call(edit heap, call)
  }
}

// Whatever calls I make, and however many, my heap doesn't run out of handles until it has given me
// 2^63 - 1 blocks, by my own count.
pub fn no_heap_runs_out_of_handles_early(capacity: Size, id: Int, next_call: fn() -> Call) {
  claim out_of_serials never called except [next_call]

  var heap = ElasticHeap.new(capacity, id), blocks = 0
  while blocks < Int.max_value() {
    invariant heap.handles_left() == Int.max_value() - blocks

    blocks += make_call(edit heap, next_call())
  }
}

// A heap has each handle as it gives it out, in a list of changes too, and its id never changes.
// `other` can be that heap as it was then, so this covers a handle whose block or heap is gone.
pub proof fn no_handle_is_in_two_heaps(heap: ElasticHeap, other: ElasticHeap, theirs: Handle) {
  claim if heap.id != other.id and other.has(theirs) {
    not heap.has(theirs) and heap.get(theirs) is none
  }
}

// A handle that's passed to the wrong heap frees nothing there, and marks nothing.
pub fn a_foreign_handle_changes_nothing(
  edit heap: ElasticHeap,
  other: ElasticHeap,
  theirs: Handle,
  bytes: Int,
) {
  claim if (old heap).id != other.id and other.has(theirs) { identical(heap, old heap) }

  heap.mark_in_use(theirs, bytes) catch _ {}
  _ = heap.free(theirs) catch _ { return }
}

// Nor can it change any block's terms, wherever it is in the list.
pub fn a_foreign_handle_refuses_its_list(
  edit heap: ElasticHeap,
  other: ElasticHeap,
  entries: [NewTerms],
  newcomer: Request?,
) -> Bool {
  claim if (old heap).id != other.id and any entry in entries { other.has(entry.handle) } {
    result and identical(heap, old heap)
  }

  _ = heap.change_terms(entries, newcomer) catch _ { return true }
  false
}

// ---- Twins
//
// The id has no effect on any offset, size or trim. Heaps that differ only in their ids start as
// twins, and twins that are given the same call answer it alike and stay twins.

// Says that the heaps are twins, and that each handle is its own heap's for the same block.
spec fn are_twins(a: ElasticHeap, in_a: Handle, b: ElasticHeap, in_b: Handle) -> Bool {
  a.is_twin_of(b) and in_a == in_b.in_twin(a.id) and in_b == in_a.in_twin(b.id)
}

spec fn are_alike(a: ElasticHeap, from_a: [Resize], b: ElasticHeap, from_b: [Resize]) -> Bool {
  from_a.size == from_b.size and every at, change in from_a {
    are_twins(a, change.handle, b, from_b[at].handle)
      and (change.old_size, change.new_size) == (from_b[at].old_size, from_b[at].new_size)
  }
}

pub proof fn new_heaps_are_twins(capacity: Size, id: Int, other_id: Int) {
  claim ElasticHeap.new(capacity, id).is_twin_of(ElasticHeap.new(capacity, other_id))
}

pub proof fn twins_get_alike(a: ElasticHeap, in_a: Handle, b: ElasticHeap, in_b: Handle) {
  require are_twins(a, in_a, b, in_b)
  claim a.get(in_a) == b.get(in_b)
}

pub fn twins_allocate_alike(
  edit a: ElasticHeap,
  edit b: ElasticHeap,
  request: Request,
) -> ProofOnly<Bool> {
  proved require a.is_twin_of(b)
  claim result and a.is_twin_of(b)

  from_a: Allocation? = a.allocate(request) catch _ { none }
  from_b: Allocation? = b.allocate(request) catch _ { none }
  proof_only(
    if from_a is some(first) {
      from_b is some(second)
        and are_twins(a, first.handle, b, second.handle)
        and (first.offset, first.size) == (second.offset, second.size)
        and are_alike(a, first.changes, b, second.changes)
    } else {
      from_b is none
    }
  )
}

pub fn twins_free_alike(
  edit a: ElasticHeap,
  in_a: Handle,
  edit b: ElasticHeap,
  in_b: Handle,
) -> ProofOnly<Bool> {
  proved require are_twins(a, in_a, b, in_b)
  claim result and a.is_twin_of(b)

  from_a: List<Resize>? = a.free(in_a) catch _ { none }
  from_b: List<Resize>? = b.free(in_b) catch _ { none }
  proof_only(
    if from_a is some(first) {
      from_b is some(second) and are_alike(a, first, b, second)
    } else {
      from_b is none
    }
  )
}

pub fn twins_mark_alike(
  edit a: ElasticHeap,
  in_a: Handle,
  edit b: ElasticHeap,
  in_b: Handle,
  bytes: Int,
) {
  proved require are_twins(a, in_a, b, in_b)
  claim a.is_twin_of(b)

  a.mark_in_use(in_a, bytes) catch _ {}
  b.mark_in_use(in_b, bytes) catch _ {}
}

pub fn twins_change_terms_alike(
  edit a: ElasticHeap,
  for_a: [NewTerms],
  edit b: ElasticHeap,
  for_b: [NewTerms],
  newcomer: Request?,
) -> ProofOnly<Bool> {
  proved require a.is_twin_of(b) and for_a.size == for_b.size
  proved require every at, entry in for_a {
    are_twins(a, entry.handle, b, for_b[at].handle) and entry.request == for_b[at].request
  }

  claim result and a.is_twin_of(b)

  // The two lists have different handles, so it takes a lemma to show that they make the same
  // drafts. Drafts are private to the heap, so that's proved there.
  proof twins_draft_alike(a, for_a, b, for_b)
  from_a: Outcome? = a.change_terms(for_a, newcomer) catch _ { none }
  from_b: Outcome? = b.change_terms(for_b, newcomer) catch _ { none }

  // Without this step, the proof needs the longer search of `--thorough`.
  prove a.is_twin_of(b)
  proof_only(
    (from_a is none) == (from_b is none)
      and from_a?.newcomer?.offset == from_b?.newcomer?.offset
      and from_a?.newcomer?.size == from_b?.newcomer?.size
  )
}

pub fn twins_resize_alike(
  edit a: ElasticHeap,
  edit b: ElasticHeap,
  capacity: Int,
) -> ProofOnly<Bool> {
  proved require a.is_twin_of(b)
  claim result and a.is_twin_of(b)

  from_a: List<Resize>? = a.resize(capacity) catch _ { none }
  from_b: List<Resize>? = b.resize(capacity) catch _ { none }
  proof_only(
    if from_a is some(first) {
      from_b is some(second) and are_alike(a, first, b, second)
    } else {
      from_b is none
    }
  )
}
