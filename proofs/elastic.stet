// The heap's claims are about any place in the region, and its searches only look behind each
// block. These lemmas say why that misses nothing.

part of elastic

spec fn ElasticHeap.handle_at(self, slot: Size) -> Handle {
  require @ring.is_owned(slot)
  claim @has(result)

  Handle { heap_id: @id, slot, serial: @ring.slots[slot].serial }
}

proof fn block_is_in_the_way(heap: ElasticHeap, slot: Int, start: Int, size: Int) {
  claim if heap.ring.is_owned(slot) and heap.ring.slots[slot].block.overlaps(start, size) {
    not heap.is_free(start, size)
  }

  if heap.ring.is_owned(slot) and heap.ring.slots[slot].block.overlaps(start, size) {
    prove heap.is_in_the_way(heap.handle_at(slot), start, size)
  }
}

proof fn free_room_is_in_a_hole(heap: ElasticHeap) {
  claim every start: Size {
    every size: Size {
      if size >= 1 and heap.is_free(start, size) {
        heap.ring.hole_at(heap.ring.slot_holding(start, 0)) >= size
      }
    }
  } by {
    if size >= 1 and heap.is_free(start, size) {
      host = heap.ring.slot_holding(start, 0)
      block_is_in_the_way(heap, host, start, size)
      block_is_in_the_way(heap, heap.ring.slots[host].next, start, size)
    }
  }
}

// A block keeps its first byte, so a place that could be cleared never reaches the next block.
proof fn place_is_behind_one_block(heap: ElasticHeap, start: Size, size: Int) {
  require size >= 1 and heap.could_clear(start, size)

  spec host = heap.ring.slot_holding(start, 0)
  claim start + size <= heap.ring.slots[host].block.limit()

  next = heap.ring.slots[host].next
  if start + size > heap.ring.slots[host].block.limit() {
    prove heap.is_in_the_way(heap.handle_at(next), start, size)
  }
}

// So any trim for that place loses at least what the search reckons for that block.
proof fn trim_costs_no_less(heap: ElasticHeap, start: Size, size: Int, handle: Handle, kept: Size) {
  require size >= 1
  claim if heap.could_clear(start, size)
      and heap.is_in_the_way(handle, start, size)
      and heap.could_make_way(handle, kept, start) {
    heap.ring.slots[handle.slot].cost(size) <= heap.loss(handle, kept)
      and heap.ring.slots[handle.slot].cost(size) < out_of_reach
  }

  if heap.could_clear(start, size)
      and heap.is_in_the_way(handle, start, size)
      and heap.could_make_way(handle, kept, start) {
    place_is_behind_one_block(heap, start, size)
    prove heap.ring.slot_holding(start, 0) == handle.slot
    shrinking_costs_no_less(heap.ring.slots[handle.slot].block, kept, size)
  }
}

// And no place behind a block would let it keep a step that `make_room` takes.
proof fn trim_keeps_the_most(heap: ElasticHeap, host: Size, after: Block, size: Int) {
  require size >= 1 and heap.ring.is_owned(host)
  require after.made_room(heap.ring.slots[host].block, size)

  spec handle = heap.handle_at(host)
  claim heap.is_most_kept(handle, after.size, size)

  prove every start: Size {
    every kept: Size {
      if heap.could_clear(start, size)
          and heap.is_in_the_way(handle, start, size)
          and heap.could_make_way(handle, kept, start) {
        kept <= after.size
      }
    }
  } by {
    if heap.could_clear(start, size)
        and heap.is_in_the_way(handle, start, size)
        and heap.could_make_way(handle, kept, start) {
      place_is_behind_one_block(heap, start, size)
      prove heap.ring.slot_holding(start, 0) == host
      prove after.terms.allows(kept) and kept < after.size + after.terms.step
    }
  }
}

proof fn place_has_a_host(heap: ElasticHeap, start: Size, size: Int) {
  require size >= 1 and heap.could_clear(start, size)

  spec host = heap.ring.slot_holding(start, 0)
  claim heap.ring.hole_at(host) >= size or heap.ring.slots[host].cost(size) < out_of_reach

  place_is_behind_one_block(heap, start, size)
  if heap.ring.hole_at(host) < size {
    handle = heap.handle_at(host)
    prove heap.is_in_the_way(handle, start, size)
    prove every kept: Size {
      if heap.could_make_way(handle, kept, start) {
        heap.ring.slots[host].cost(size) < out_of_reach
      }
    } by {
      trim_costs_no_less(heap, start, size, handle, kept)
    }
  }
}

// When no hole fits, the search of tails has weighed every place that a newcomer could go.
proof fn search_covers_every_place(heap: ElasticHeap, size: Int, found: Size?) {
  require size >= 1
  claim if (every slot: Int { heap.ring.hole_at(slot) < size })
      and is_cheapest(found, heap.ring.slots, size) {
    if found is some(host) {
      heap.is_least_loss(heap.ring.slots[host].cost(size), size)
    } else {
      every start: Size { not heap.could_clear(start, size) }
    }
  }

  if (every slot: Int { heap.ring.hole_at(slot) < size })
      and is_cheapest(found, heap.ring.slots, size) {
    if found is some(host) {
      prove every start: Size {
        every handle: Handle {
          every kept: Size {
            if heap.could_clear(start, size)
                and heap.is_in_the_way(handle, start, size)
                and heap.could_make_way(handle, kept, start) {
              heap.ring.slots[host].cost(size) <= heap.loss(handle, kept)
            }
          }
        }
      } by {
        trim_costs_no_less(heap, start, size, handle, kept)
      }
    } else {
      prove every start: Size { not heap.could_clear(start, size) } by {
        place_has_a_host(heap, start, size)
      }
    }
  }
}

// No block ends after the last one, so a resize needn't look at any other.
proof fn last_block_decides_the_fit(heap: ElasticHeap) {
  spec last = heap.ring.last()
  claim every capacity: Size {
    heap.fits_in(capacity) == (capacity >= heap.ring.slots[last].block.end())
  }

  if last != 0 { prove heap.get(heap.handle_at(last)) is not none }
}
