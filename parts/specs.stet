// The spec functions that the heap's claims and laws are written in. They're never compiled, and
// they're public so that an importer's own proofs can use them.

part of elastic

// Says that a handle names no block, and is too old for the heap to give it out.
pub spec fn ElasticHeap.has_expired(self, handle: Handle) -> Bool {
  not @has(handle) and handle.serial <= @ring.last_serial
}

// How many more blocks the heap can make in its life.
pub spec fn ElasticHeap.handles_left(self) -> Int { Int.max_value() - @ring.last_serial }

// Says that a block has some of the `size` bytes at `start`.
pub spec fn ElasticHeap.is_in_the_way(self, handle: Handle, start: Int, size: Int) -> Bool {
  @get(handle) is some(block) and block.offset < start + size and start < block.offset + block.size
}

// Says that the `size` bytes at `start` are inside the region, and that no block has any of them.
pub spec fn ElasticHeap.is_free(self, start: Int, size: Int) -> Bool {
  0 <= start <= @capacity - size
    and every handle: Handle { not @is_in_the_way(handle, start, size) }
}

// Says that a block could be this size, and still have its minimum and its marked bytes.
pub spec fn ElasticHeap.could_keep(self, handle: Handle, size: Int) -> Bool {
  @get(handle) is some(block)
    and @request_of(handle) is some(request)
    and request.allows(size)
    and size >= block.in_use
}

// Says that a block could be trimmed to this size, and would then end by `start`.
pub spec fn ElasticHeap.could_make_way(self, handle: Handle, size: Int, start: Int) -> Bool {
  @could_keep(handle, size) and @get(handle) is some(block) and block.offset + size <= start
}

// Says that the `size` bytes at `start` would be free, if every block in the way were trimmed.
pub spec fn ElasticHeap.could_clear(self, start: Int, size: Int) -> Bool {
  0 <= start <= @capacity - size and every handle: Handle {
    if @is_in_the_way(handle, start, size) {
      any kept: Size { @could_make_way(handle, kept, start) }
    }
  }
}

// The value of the steps that a block would lose, if it were trimmed to this size.
pub spec fn ElasticHeap.loss(self, handle: Handle, size: Int) -> Int {
  if @get(handle) is some(block) and @request_of(handle) is some(request) {
    request.value * ((block.size - size) / request.step)
  } else {
    0
  }
}

// Says that no trim that clears a place for `size` bytes would lose less than this.
pub spec fn ElasticHeap.is_least_loss(self, loss: Int, size: Int) -> Bool {
  every start: Size {
    every handle: Handle {
      every kept: Size {
        if @could_clear(start, size)
            and @is_in_the_way(handle, start, size)
            and @could_make_way(handle, kept, start) {
          loss <= @loss(handle, kept)
        }
      }
    }
  }
}

// Says that a block couldn't keep more than this, and make way for `size` bytes anywhere.
pub spec fn ElasticHeap.is_most_kept(self, handle: Handle, most: Int, size: Int) -> Bool {
  every start: Size {
    every kept: Size {
      if @could_clear(start, size)
          and @is_in_the_way(handle, start, size)
          and @could_make_way(handle, kept, start) {
        kept <= most
      }
    }
  }
}

// Says that apart from `subject`, the same handles name the same blocks as before, and that
// `changes` is exactly how their sizes differ.
pub spec fn ElasticHeap.changed_only(
  self,
  before: ElasticHeap,
  subject: Handle,
  changes: [Resize],
) -> Bool {
  @capacity == before.capacity
    and changes.size <= 1
    and (every change in changes {
      change.handle != subject
        and before.get(change.handle)?.size == change.old_size
        and @get(change.handle)?.size == change.new_size
    })
    and every other: Handle {
      if other != subject {
        @request_of(other) == before.request_of(other)
          and if before.get(other) is some(was) {
            @get(other) is some(now)
              and (now.offset, now.in_use) == (was.offset, was.in_use)
              and (now.size == was.size or any change in changes { change.handle == other })
          } else {
            @get(other) is none
          }
      }
    }
}

// A block's size, plus the free bytes right behind it.
pub spec fn ElasticHeap.room_of(self, handle: Handle) -> Int {
  if @has(handle) { @ring.slots[handle.slot].block.span() } else { 0 }
}

pub spec fn is_listed(entries: [NewTerms], handle: Handle) -> Bool {
  any entry in entries { entry.handle == handle }
}

// Says that the terms are valid, and allow a size that fits the block's room and holds its mark.
pub spec fn ElasticHeap.accepts(self, entry: NewTerms) -> Bool {
  @get(entry.handle) is some(block)
    and entry.request.is_valid()
    and entry.request.minimum <= @room_of(entry.handle)
    and entry.request.largest_in(@room_of(entry.handle)) >= block.in_use
}

// Says that the first `count` entries are all accepted, and that none of them is a repeat.
pub spec fn ElasticHeap.accepts_first(self, entries: [NewTerms], count: Int) -> Bool {
  every at in 0..min(count, entries.size) {
    @accepts(entries[at])
      and every earlier in 0..at { entries[earlier].handle != entries[at].handle }
  }
}

// Says that apart from `added`, the same handles name blocks with the same offsets and marks.
pub spec fn ElasticHeap.has_same_blocks(self, before: ElasticHeap, added: Handle?) -> Bool {
  @capacity == before.capacity and every handle: Handle {
    if before.get(handle) is some(was) {
      @get(handle) is some(now) and (now.offset, now.in_use) == (was.offset, was.in_use)
    } else {
      @has(handle) == (added == handle)
    }
  }
}

// Says that there's one true change for each block whose size differs, and no other.
pub spec fn ElasticHeap.is_told_once(self, before: ElasticHeap, changes: [Resize]) -> Bool {
  (every change in changes {
    change.old_size != change.new_size
      and before.get(change.handle)?.size == change.old_size
      and @get(change.handle)?.size == change.new_size
  })
    and has_no_repeats(changes)
    and every handle: Handle {
      if before.get(handle) is some(was) and @get(handle)?.size != was.size {
        any change in changes { change.handle == handle }
      }
    }
}

pub spec fn has_no_repeats(changes: [Resize]) -> Bool {
  every j in 0..changes.size {
    every i in 0..j { changes[i].handle != changes[j].handle }
  }
}

// Says that no block would have a byte beyond the end of a region of this size.
pub spec fn ElasticHeap.fits_in(self, capacity: Int) -> Bool {
  every handle: Handle {
    if @get(handle) is some(block) { block.offset + block.size <= capacity }
  }
}

// Says that two heaps are the same in everything but their ids.
pub spec fn ElasticHeap.is_twin_of(self, other: ElasticHeap) -> Bool {
  @capacity == other.capacity
    and identical(@ring, other.ring)
    and identical(@holes, other.holes)
    and identical(@trims, other.trims)
}

// The handle for the same block in a twin heap that has this id.
pub spec fn Handle.in_twin(self, id: Int) -> Handle { Handle { ..self, heap_id: id } }
