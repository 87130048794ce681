// What the steps of `change_terms` tell each other about their drafts.

part of elastic

spec fn is_revised(block: Block, before: Block, request: Request) -> Bool {
  Terms { minimum, largest, step, value } = block.terms
  block.has_same_room(before)
    and block.in_use == before.in_use
    and block.size == request.largest_in(before.span())
    and Request { minimum, preferred: largest, step, value }.is_rounded_from(request)
}

spec fn ElasticHeap.is_draft_of(self, draft: Draft, entry: NewTerms) -> Bool {
  @has(entry.handle)
    and draft.slot == entry.handle.slot
    and is_revised(draft.block, @ring.slots[draft.slot].block, entry.request)
}

spec fn are_distinct(drafts: [Draft]) -> Bool {
  every j in 0..drafts.size {
    every i in 0..j { drafts[i].slot != drafts[j].slot }
  }
}

spec fn can_install(ring: Ring, drafts: [Draft]) -> Bool {
  are_distinct(drafts) and every draft in drafts {
    ring.is_owned(draft.slot) and draft.block.has_same_room(ring.slots[draft.slot].block)
  }
}

// Says that the first `count` drafts are in their slots, and that nothing else has changed.
spec fn is_installed(ring: Ring, before: Ring, drafts: [Draft], count: Int) -> Bool {
  ring.has_same_links(before)
    and count <= drafts.size
    and (every at in 0..count { ring.slots.get(drafts[at].slot)?.block == drafts[at].block })
    and every slot in 0..ring.slots.size {
      ring.slots[slot].block == before.slots[slot].block
        or any at in 0..count { drafts[at].slot == slot }
    }
}

// Says that `changes` has each of the first `count` originals once if its size differs, and no
// more.
spec fn ElasticHeap.lists_changes(self, changes: [Resize], originals: [Draft], count: Int) -> Bool {
  count <= originals.size
    and has_no_repeats(changes)
    and (every change in changes {
      change.old_size != change.new_size
        and @get(change.handle)?.size == change.new_size
        and any at in 0..count {
          originals[at].slot == change.handle.slot and originals[at].block.size == change.old_size
        }
    })
    and every at in 0..count {
      @ring.slots.get(originals[at].slot)?.block.size == originals[at].block.size
        or any change in changes { change.handle.slot == originals[at].slot }
    }
}

// Installing the drafts changes the listed blocks' terms and sizes, and nothing else.
proof fn drafts_take_effect(
  heap: ElasticHeap,
  before: ElasticHeap,
  entries: [NewTerms],
  drafts: [Draft],
) {
  require heap.id == before.id and is_installed(heap.ring, before.ring, drafts, drafts.size)
  require drafts.size == entries.size
    and every at, draft in drafts { before.is_draft_of(draft, entries[at]) }
  claim heap.has_same_blocks(before, none)
  claim every other: Handle {
    if not is_listed(entries, other) {
      heap.get(other) == before.get(other) and heap.request_of(other) == before.request_of(other)
    }
  }
}

proof fn listed_blocks_are_told(
  heap: ElasticHeap,
  before: ElasticHeap,
  entries: [NewTerms],
  originals: [Draft],
  changes: [Resize],
) {
  require heap.lists_changes(changes, originals, originals.size)
  require originals.size == entries.size and every at, entry in entries {
    before.has(entry.handle)
      and heap.has(entry.handle)
      and originals[at].slot == entry.handle.slot
      and originals[at].block == before.ring.slots[entry.handle.slot].block
  }

  claim every change in changes {
    is_listed(entries, change.handle) and before.get(change.handle)?.size == change.old_size
  }

  claim every entry in entries {
    heap.get(entry.handle)?.size == before.get(entry.handle)?.size
      or any change in changes { change.handle == entry.handle }
  }
}

// Drafts have no ids in them, so twins that are given the same list make the same ones. This is
// public so that `twins_change_terms_alike` in proved.stet can call it.
pub proof fn twins_draft_alike(
  a: ElasticHeap,
  for_a: [NewTerms],
  b: ElasticHeap,
  for_b: [NewTerms],
) {
  require a.is_twin_of(b) and for_a.size == for_b.size
  require every at, entry in for_a {
    entry.handle == for_b[at].handle.in_twin(a.id)
      and for_b[at].handle == entry.handle.in_twin(b.id)
      and entry.request == for_b[at].request
  }

  claim a.accepts_first(for_a, for_a.size) == b.accepts_first(for_b, for_b.size)
  claim if a.drafts_for(for_a) returns first and b.drafts_for(for_b) returns second {
    first == second
  }

  if a.drafts_for(for_a) returns first and b.drafts_for(for_b) returns second {
    prove every at in 0..first.size { first[at] == second[at] } by {
      terms_decide_the_block(
        first[at].block,
        second[at].block,
        a.ring.slots[first[at].slot].block,
        for_a[at].request,
      )
    }
  }
}

proof fn terms_decide_the_block(a: Block, b: Block, before: Block, request: Request) {
  require is_revised(a, before, request) and is_revised(b, before, request)
  claim a == b
}
