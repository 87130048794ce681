// An allocator whose blocks have minimum and preferred sizes.
//
// The heap hands out offsets into a region that the caller owns. It never sees the region's bytes,
// so it can't move or copy them.
//
// These are the calls on an ElasticHeap, and `stet doc elastic.stet` prints their signatures:
// - `new` makes a heap, and `resize` moves its region's end.
// - `allocate` and `free` add and remove a block, and `mark_in_use` protects its bytes.
// - `get`, `request_of` and `has` look a block up.
// - `change_terms` gives live blocks new requests. It's in parts/change_terms.stet, with its steps.

pub module

must only panic explicitly

part parts/change_terms, parts/laws, parts/messages, parts/specs
part proofs/elastic, proofs/new_terms

import ./internal/block { Block, max_capacity, shrinking_costs_no_less, trim_loses_its_cost }
import ./internal/holes { Holes }
import ./internal/request { Terms }
import ./internal/ring { Ring, Slot, out_of_serials }
import ./internal/tail { out_of_reach }
import ./internal/trims { Trims, is_cheapest }

pub type Request = request.Request
pub type BadRequest = request.BadRequest

// Names a block until it's freed, and nothing after that. It can be a Map's key. It names nothing
// in a heap with another id, and equals none of that heap's handles.
pub type Handle { heap_id: Int, slot: Size, serial: Int } where serial >= 1

pub Handle is Equal

// Where a block is in the region, and how many of its first bytes are marked in use.
pub data Extent { offset: Size, size: Size, in_use: Size }

// Tells an owner that its block's size has changed. Its offset hasn't. This is about one block,
// unlike `ElasticHeap.resize`, which moves the region's end.
pub data Resize { handle: Handle, old_size: Size, new_size: Size }

// A new block, and the trims that made room for it. Tell their owners before the block is used.
pub data Allocation { handle: Handle, offset: Size, size: Size, changes: List<Resize> }

// A live block, and a whole new request for it.
pub data NewTerms { handle: Handle, request: Request }

// A new block that came with a change of terms. Unlike an Allocation it has no changes of its own,
// since the Outcome merges its trim with the listed blocks' changes.
pub data Placement { handle: Handle, offset: Size, size: Size }

// What a change of terms did. There's one change for each block whose size isn't what it was: the
// listed blocks in the list's order, and then any other that was trimmed for the newcomer.
pub data Outcome { newcomer: Placement?, changes: List<Resize> }

// No hole fits a newcomer's `minimum`, and no trim could make one that does.
pub data NoRoom { minimum: Int }

// The handle has been freed, or is another heap's.
pub data UnknownBlock {}

// A mark of `bytes` is negative, or is more than the block's present `size`.
pub data OutsideBlock { bytes: Int, size: Size }

// No region can have the `capacity` that was asked for, whatever blocks there are.
pub data BadCapacity { capacity: Int }

// A block is in the way of a smaller region. `smallest_capacity` is where the last block ends.
pub data BlockPastEnd { smallest_capacity: Size }

// The first entry of a list of new terms that can't be met. Positions count from 0.
pub data BadEntry { position: Size, reason: EntryFault }

// A block's room is its size plus the free bytes right behind it.
pub type EntryFault =
  | unknown_block
  | repeated
  | bad_request(BadRequest)
  | minimum_over_room(room: Size)
  | size_under_mark(size: Size, mark: Size)

// The blocks are in `ring`, and `holes` and `trims` are indexes that find room among them. It's
// unique because a copy would hand out the same bytes again.
pub unique type ElasticHeap {
  pub readonly capacity: Size,
  pub readonly id: Int,
  ring: Ring,
  holes: Holes,
  trims: Trims,
}
  claim @ring.capacity == @capacity and is_indexed(@ring, @holes, @trims)
  claim every method { @id == old @id }
  // Once a block has been freed, its handle never names another.
  claim every method {
    every gone: Handle {
      if (old self).has_expired(gone) { @has_expired(gone) }
    }
  }
  // Only a call that can make a block uses up a handle.
  claim every method except [allocate, change_terms] {
    @handles_left() == (old self).handles_left()
  }

// Makes a heap for a region of `capacity` bytes. Give each heap an id of its own, also when it
// replaces another, since heaps with the same id can't tell their handles apart.
pub fn ElasticHeap.new(capacity: Size, id: Int) -> ElasticHeap {
  claim terminates
  claim never panics
  claim result.capacity == capacity and result.id == id
  claim every handle: Handle { not result.has(handle) }
  claim result.handles_left() == Int.max_value()

  // In bench/, an index of the tails starts to pay for its upkeep at about a thousand blocks.
  ElasticHeap.with_scan_limit(capacity, id, scan_limit: 1000)
}

// The heap looks at every tail for a trim, until it has had more than `scan_limit` slots.
fn ElasticHeap.with_scan_limit(capacity: Size, id: Int, scan_limit: Size) -> ElasticHeap {
  var holes = Holes.new(capacity)
  holes.set(0, capacity)
  ElasticHeap { capacity, id, ring: Ring.new(capacity), holes, trims: Trims.new(scan_limit) }
}

// Places a block, at the largest size that any hole can give it. If no hole fits its minimum, this
// trims just enough for that, wherever the least value is lost.
pub fn ElasticHeap.allocate(edit self, wanted: Request) -> Allocation fails BadRequest | NoRoom {
  // The one recursion is the search of tails, which is proved to be under 60 calls deep.
  claim terminates
  claim never panics except [out_of_serials, "deep recursion"]

  // A new block uses up one handle, and the heap doesn't run out while it has any left.
  claim @handles_left() == (old self).handles_left() - if succeeds { 1 } else { 0 }
  claim before out_of_serials { (old self).handles_left() == 0 }

  claim (fails BadRequest) == not wanted.is_valid()
  claim if fails { identical(@ring, old @ring) }

  // The handle is a new one, and names the block that was asked for and returned.
  claim if succeeds {
    not (old self).has(result.handle)
      and not (old self).has_expired(result.handle)
      and @get(result.handle) == Extent { offset: result.offset, size: result.size, in_use: 0 }
      and @request_of(result.handle) is some(request)
      and request.is_rounded_from(wanted)
      and wanted.allows(result.size)
  }

  // Nothing happens to any other block but the trim that's reported.
  claim if succeeds { @changed_only(old self, result.handle, result.changes) }

  // Nobody is told to give up bytes that they had marked, or any of their minimum.
  claim if succeeds {
    every change in result.changes {
      change.new_size < change.old_size and (old self).could_keep(change.handle, change.new_size)
    }
  }

  // If the minimum fits anywhere as things are, the request is met and nobody is trimmed.
  claim every start: Size {
    if wanted.is_valid() and (old self).is_free(start, wanted.minimum) {
      succeeds and result.changes == []
    }
  }

  // No free room could have given it another step that it wants.
  claim if succeeds and result.size + wanted.step <= wanted.preferred {
    every start: Size { not (old self).is_free(start, result.size + wanted.step) }
  }

  // It's refused for lack of room only if no trims, of any blocks, could clear a place for it.
  claim if fails NoRoom(_) {
    every start: Size { not (old self).could_clear(start, wanted.minimum) }
  }

  // The place that it gets is such a place, and was free already if nobody is trimmed.
  claim if succeeds {
    (old self).could_clear(result.offset, result.size)
      and (result.changes != [] or (old self).is_free(result.offset, result.size))
  }

  // Anywhere else that it could have gone, the block in the way would have lost at least as much.
  claim if succeeds {
    every change in result.changes {
      (old self).is_least_loss((old self).loss(change.handle, change.new_size), wanted.minimum)
    }
  }

  // Even if its steps are worth nothing, the trimmed block gives up no more of them than it must.
  claim if succeeds {
    every change in result.changes {
      (old self).is_most_kept(change.handle, change.new_size, wanted.minimum)
    }
  }

  proof free_room_is_in_a_hole(self)
  terms = Terms.of(wanted)
  found = @hole_for(terms) else @trims.cheapest(@ring.slots, terms.minimum)
  proof search_covers_every_place(old self, terms.minimum, found)
  host = found else fail NoRoom { minimum: terms.minimum }

  old_size = @ring.slots[host].block.size
  slot = @ring.insert_after(host, terms)
  reindex(@ring, edit @holes, edit @trims, host)
  reindex(@ring, edit @holes, edit @trims, slot)
  Slot { block, serial, .. } = @ring.slots[slot]
  prove block.size == terms.largest
      or every other: Int { (old self).ring.hole_at(other) < block.size + terms.step } by {
    if block.size != terms.largest { prove terms.allows(block.size + terms.step) }
  }

  changes = @report_size_change(host, old_size)
  proof trim_loses_its_cost((old @ring).slots[host].block, @ring.slots[host].block, terms.minimum)
  proof if changes != [] {
    trim_keeps_the_most(old self, host, @ring.slots[host].block, terms.minimum)
  }

  prove every handle: Handle {
    if (old self).is_in_the_way(handle, block.offset, block.size) {
      handle.slot == host
        and (old self).could_make_way(handle, @ring.slots[host].block.size, block.offset)
    }
  }

  handle = Handle { heap_id: @id, slot, serial }
  Allocation { handle, offset: block.offset, size: block.size, changes }
}

// Frees a block, and returns the growth of the block before it, if that one can use the room.
pub fn ElasticHeap.free(edit self, handle: Handle) -> List<Resize> fails UnknownBlock {
  claim terminates
  claim never panics
  claim fails == not (old self).has(handle)
  claim if fails { identical(self, old self) }
  claim if succeeds { @has_expired(handle) }

  // Nothing happens to any other block but the growth that's reported.
  claim if succeeds { @changed_only(old self, handle, result) }
  claim if succeeds {
    every change in result { change.new_size > change.old_size }
  }

  if not @has(handle) { fail UnknownBlock {} }
  heir = @ring.slots[handle.slot].previous
  old_size = @ring.slots[heir].block.size
  @ring.remove(handle.slot)
  unindex(edit @holes, edit @trims, handle.slot)
  reindex(@ring, edit @holes, edit @trims, heir)
  @report_size_change(heir, old_size)
}

// Marks a block's first `bytes` bytes as in use, in place of any earlier mark, so that no trim
// takes them. Call it before you write there: it fails if the block has become smaller than that.
pub fn ElasticHeap.mark_in_use(edit self, handle: Handle, bytes: Int)
    fails UnknownBlock | OutsideBlock {
  claim terminates
  claim never panics
  claim succeeds == ((old self).get(handle) is some(block) and 0 <= bytes <= block.size)
  claim (fails UnknownBlock) == not (old self).has(handle)
  claim if fails { identical(self, old self) }

  // Nothing changes but this block's mark.
  claim if succeeds {
    (old self).get(handle) is some(was)
      and @get(handle) is some(now)
      and (now.offset, now.size, now.in_use) == (was.offset, was.size, bytes)
      and @request_of(handle) == (old self).request_of(handle)
      and @changed_only(old self, handle, [])
  }

  if not @has(handle) { fail UnknownBlock {} }
  size = @ring.slots[handle.slot].block.size
  if not 0 <= bytes <= size { fail OutsideBlock { bytes, size } }
  @ring.mark_in_use(handle.slot, bytes)
  @trims.note_change(handle.slot)
}

// Moves the region's end, and returns the growth of the last block, if that one can use the added
// bytes. Only free bytes at the end can be given up, and nobody is trimmed for that. A Resize in
// the result is about a block, and not the region. To resize a block, use `change_terms`.
pub fn ElasticHeap.resize(edit self, capacity: Int) -> List<Resize>
    fails BadCapacity | BlockPastEnd {
  claim terminates
  claim never panics

  claim if fails { identical(self, old self) }

  // A number that's out of range is refused as that, even if a block is in the way too.
  claim (fails BadCapacity) == not 0 <= capacity <= 1 << 56
  claim if fails BadCapacity(refusal) { refusal.capacity == capacity }

  // Any other is refused just if a block is in the way, with the least that would be accepted.
  claim succeeds == (0 <= capacity <= 1 << 56 and (old self).fits_in(capacity))
  claim if fails BlockPastEnd(refusal) {
    every other: Size {
      (old self).fits_in(other) == (other >= refusal.smallest_capacity)
    }
  }

  claim if succeeds { @capacity == capacity }

  // Every block keeps its handle, offset, mark and terms, and all of its bytes. None is added.
  claim every handle: Handle {
    @request_of(handle) == (old self).request_of(handle)
      and if (old self).get(handle) is some(was) {
        @get(handle) is some(now)
          and (now.offset, now.in_use) == (was.offset, was.in_use)
          and now.size >= was.size
      }
  }

  // Any growth is reported, and only a larger region causes it.
  claim if succeeds { @is_told_once(old self, result) }
  claim if succeeds and capacity <= old @capacity { result == [] }

  if not 0 <= capacity <= max_capacity { fail BadCapacity { capacity } }

  proof last_block_decides_the_fit(self)
  last = @ring.last()
  block = @ring.slots[last].block
  if capacity < block.end() { fail BlockPastEnd { smallest_capacity: block.end() } }

  @capacity = capacity
  @ring.set_capacity(capacity)
  @holes.set_capacity(capacity)
  reindex(@ring, edit @holes, edit @trims, last)
  @report_size_change(last, block.size)
}

// Returns where a block is now, or none if it has been freed or is another heap's.
pub fn ElasticHeap.get(self, handle: Handle) -> Extent? {
  claim terminates
  claim never panics
  claim (result is not none) == @has(handle)

  // The block is inside the region, has all of its marked bytes, and is a size that was asked for.
  claim if result is some(block) {
    block.offset + block.size <= @capacity
      and block.in_use <= block.size
      and @request_of(handle) is some(request)
      and request.allows(block.size)
  }

  if not @has(handle) { return none }
  block = @ring.slots[handle.slot].block
  Extent { offset: block.offset, size: block.size, in_use: block.in_use }
}

// Returns a block's present terms, with the preferred size rounded down to a whole step, or none if
// it has been freed or is another heap's.
pub fn ElasticHeap.request_of(self, handle: Handle) -> Request? {
  claim terminates
  claim never panics
  claim (result is not none) == @has(handle)

  if not @has(handle) { return none }
  terms = @ring.slots[handle.slot].block.terms
  Request { minimum: terms.minimum, preferred: terms.largest, step: terms.step, value: terms.value }
}

// Says whether a block is still allocated in this heap.
pub fn ElasticHeap.has(self, handle: Handle) -> Bool {
  claim terminates
  claim never panics

  handle.heap_id == @id
    and @ring.slots.get(handle.slot) is some(slot)
    and slot.serial == handle.serial
}

// Returns the slot whose hole a newcomer should have, or none if no hole fits its minimum.
fn ElasticHeap.hole_for(self, terms: Terms) -> Size? {
  claim if result is some(slot) {
    @ring.hole_at(slot) >= terms.minimum and every other: Int {
      terms.is_no_better(@ring.hole_at(other), @ring.hole_at(slot))
    }
  } else {
    every slot: Int { @ring.hole_at(slot) < terms.minimum }
  }

  largest = @holes.largest()
  if largest < terms.minimum { return none }
  @holes.fitting(terms.size_within(largest))
}

// Returns the one change that a slot's owner has to be told, or no change if its size is as it was.
fn ElasticHeap.report_size_change(self, slot: Size, old_size: Size) -> List<Resize> {
  proved require slot < @ring.slots.size
  proved require @ring.is_owned(slot) or @ring.slots[slot].block.size == old_size

  new_size = @ring.slots[slot].block.size
  if new_size == old_size { return [] }
  handle = Handle { heap_id: @id, slot, serial: @ring.slots[slot].serial }
  [Resize { handle, old_size, new_size }]
}

// Says that both indexes agree with the ring.
spec fn is_indexed(ring: Ring, holes: Holes, trims: Trims) -> Bool {
  holes.capacity == ring.capacity
    and trims.follows(ring.slots)
    and every slot: Int { holes.size_of(slot) == ring.hole_at(slot) }
}

// This has to follow every change to a block's size, hole or terms. It takes the heap's parts,
// because a method could only be called once `is_indexed` held again.
inline fn reindex(ring: Ring, edit holes: Holes, edit trims: Trims, slot: Size) {
  proved require ring.is_linked(slot) and holes.capacity == ring.capacity

  holes.set(slot, ring.slots[slot].block.hole)
  trims.note_change(slot)
}

// The same for a freed block's slot, which has no hole. Having `reindex` test for that would slow
// every other call.
inline fn unindex(edit holes: Holes, edit trims: Trims, slot: Size) {
  holes.set(slot, 0)
  trims.note_change(slot)
}
