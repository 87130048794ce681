// An allocator whose blocks have minimum and preferred sizes.
//
// The heap hands out offsets into a region that the caller owns. It never sees the region's bytes,
// so it can't move or copy them.

pub module

import bitset { BitSet }
import ./internal/holes { Holes }
import ./internal/request { Terms }
import ./internal/ring { Ring, Slot }
import ./internal/tails { Tails }

pub type Request = request.Request
pub type BadRequest = request.BadRequest

// Names a block until it's freed, and nothing after that. It can be a Map's key. Use it only with
// the heap that it came from.
pub type Handle { slot: Size, serial: Int } where serial >= 1

pub Handle is Equal

// Where a block is in the region, and how many of its first bytes are marked in use.
pub data Extent { offset: Size, size: Size, in_use: Size }

// Tells a block's owner that its size has changed. Its offset hasn't.
pub data Resize { handle: Handle, old_size: Size, new_size: Size }

// A new block, and the trims that made room for it. Tell their owners before the block is used.
pub data Allocation { handle: Handle, offset: Size, size: Size, changes: List<Resize> }

pub data NoRoom { minimum: Int }
pub data UnknownBlock {}
pub data OutsideBlock { bytes: Int, size: Size }

pub NoRoom is Shown {
  fn text(self) -> Text { "there's no room for a block of {@minimum} bytes" }
}

pub UnknownBlock is Shown {
  fn text(self) -> Text { "the handle doesn't name a block in this heap" }
}

pub OutsideBlock is Shown {
  fn text(self) -> Text { "can't mark {@bytes} bytes in a block of {@size}" }
}

// It's unique because a copy would hand out the same bytes again.
pub unique type ElasticHeap {
  pub readonly capacity: Size,
  ring: Ring,
  holes: Holes,
  scan_limit: Size,
  // Only a trim in a large heap reads `tails`, so that's when it's brought up to date. It has seen
  // the first `slots_seen` slots, and `stale` lists those of them that have changed since.
  tails: Tails,
  slots_seen: Size,
  stale: List<Size>,
  is_stale: BitSet,
}

// Makes a heap for a region of `capacity` bytes.
pub fn ElasticHeap.new(capacity: Size) -> ElasticHeap {
  // In bench/, an index of the tails starts to pay for its upkeep at about a thousand blocks.
  ElasticHeap.with_scan_limit(capacity, 1000)
}

// The heap looks at every tail for a trim, until it has had more than `scan_limit` slots.
fn ElasticHeap.with_scan_limit(capacity: Size, scan_limit: Size) -> ElasticHeap {
  var heap = ElasticHeap {
    capacity,
    ring: Ring.new(capacity),
    holes: Holes.new(capacity),
    scan_limit,
    tails: Tails.new(),
    slots_seen: 0,
    stale: [],
    is_stale: BitSet.new(),
  }

  heap.reindex(0)
  heap
}

// Places a block, at the largest size that any hole can give it. If no hole fits its minimum, this
// trims just enough for that, wherever the least value is lost.
pub fn ElasticHeap.allocate(edit self, wanted: Request) -> Allocation fails BadRequest | NoRoom {
  claim if fails { identical(@ring.slots, old @ring.slots) }
  claim if succeeds {
    wanted.minimum <= result.size <= wanted.preferred
      and (result.size - wanted.minimum) % wanted.step == 0
  }

  // Nobody is told to give up bytes that they had marked, or any of their minimum.
  claim if succeeds {
    every change in result.changes {
      (old @ring.slots).get(change.handle.slot) is some(slot)
        and change.old_size == slot.block.size > change.new_size
        and change.new_size >= slot.block.in_use
        and slot.block.terms.allows(change.new_size)
    }
  }

  terms = Terms.of(wanted)
  found = @hole_for(terms) else @cheapest_tail(terms.minimum)
  host = found else fail NoRoom { minimum: terms.minimum }

  old_size = @ring.slots[host].block.size
  slot = @ring.insert_after(host, terms)
  @reindex(host)
  @reindex(slot)
  Slot { block, serial, .. } = @ring.slots[slot]
  changes = @changes_since(host, old_size)
  Allocation { handle: Handle { slot, serial }, offset: block.offset, size: block.size, changes }
}

// Frees a block, and returns the growth of the block before it, if that one can use the room.
pub fn ElasticHeap.free(edit self, handle: Handle) -> List<Resize> fails UnknownBlock {
  claim fails == not (old self).has(handle)
  claim if fails { identical(self, old self) }
  claim if succeeds {
    every change in result { change.new_size > change.old_size }
  }

  if not @has(handle) { fail UnknownBlock {} }
  heir = @ring.slots[handle.slot].previous
  old_size = @ring.slots[heir].block.size
  @ring.remove(handle.slot)
  @holes.set(handle.slot, 0)
  @note_stale_tail(handle.slot)
  @reindex(heir)
  @changes_since(heir, old_size)
}

// Marks a block's first `bytes` bytes as in use, in place of any earlier mark, so that no trim
// takes them. Call it before you write there: it fails if the block has become smaller than that.
pub fn ElasticHeap.mark_in_use(edit self, handle: Handle, bytes: Int)
    fails UnknownBlock | OutsideBlock {
  claim succeeds
    == ((old self).has(handle) and 0 <= bytes <= old @ring.slots[handle.slot].block.size)
  claim if succeeds {
    @ring.slots[handle.slot].block.in_use == bytes
  } else {
    identical(self, old self)
  }

  if not @has(handle) { fail UnknownBlock {} }
  size = @ring.slots[handle.slot].block.size
  if not 0 <= bytes <= size { fail OutsideBlock { bytes, size } }
  @ring.mark_in_use(handle.slot, bytes)
  @note_stale_tail(handle.slot)
}

// Returns where a block is now, or none if it has been freed.
pub fn ElasticHeap.get(self, handle: Handle) -> Extent? {
  if not @has(handle) { return none }
  block = @ring.slots[handle.slot].block
  Extent { offset: block.offset, size: block.size, in_use: block.in_use }
}

// Says whether a block is still allocated.
pub fn ElasticHeap.has(self, handle: Handle) -> Bool {
  @ring.slots.get(handle.slot) is some(slot) and slot.serial == handle.serial
}

// Returns the slot whose hole a newcomer should have, or none if no hole fits its minimum.
fn ElasticHeap.hole_for(self, terms: Terms) -> Size? {
  largest = @holes.largest()
  if largest < terms.minimum { return none }
  @holes.fitting(terms.size_within(largest))
}

// Returns the slot whose block can make room for `need` bytes at the least loss.
fn ElasticHeap.cheapest_tail(edit self, need: Int) -> Size? {
  if @ring.slots.size <= @scan_limit { return @scan_tails(need) }
  @refresh_tails()
  @tails.cheapest(need)
}

fn ElasticHeap.scan_tails(self, need: Int) -> Size? {
  var best: Size? = none, least = i128.max_value()
  for at, slot in @ring.slots {
    if slot.tail()?.loss(need) is some(loss) and loss < least { (best, least) = (at, loss) }
  }

  best
}

fn ElasticHeap.refresh_tails(edit self) {
  for slot in @stale {
    @tails.set(slot, @ring.slots[slot].tail())
    @is_stale.remove(slot)
  }

  for slot in @slots_seen..@ring.slots.size { @tails.set(slot, @ring.slots[slot].tail()) }
  @stale.clear()
  @slots_seen = @ring.slots.size
}

fn ElasticHeap.changes_since(self, slot: Size, old_size: Size) -> List<Resize> {
  new_size = @ring.slots[slot].block.size
  if new_size == old_size { return [] }
  [Resize { handle: Handle { slot, serial: @ring.slots[slot].serial }, old_size, new_size }]
}

// This has to follow every change to a block's size or hole.
fn ElasticHeap.reindex(edit self, slot: Size) {
  @holes.set(slot, @ring.slots[slot].block.hole)
  @note_stale_tail(slot)
}

fn ElasticHeap.note_stale_tail(edit self, slot: Size) {
  if slot < @slots_seen and @is_stale.add(slot) { @stale.push(slot) }
}
