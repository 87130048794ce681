// The blocks, linked in the order of their offsets. Only this module can add, remove or resize one,
// and the claims on Ring say that they share out the region with no overlap and nothing left over.

must only panic explicitly

import ./block { Block }
import ./request { Terms }
import ./tail { Tail, out_of_reach }

// Each block gets the next serial number, so no two ever have the same one. A slot that nobody owns
// has none, which is written as 0.
pub data Slot { block: Block, serial: Int, previous: Size, next: Size }

pub fn Slot.tail(self) -> Tail? {
  if @serial == 0 { none } else { @block.tail() }
}

pub spec fn Slot.cost(self, need: Int) -> Int {
  if @tail() is some(tail) { tail.cost(need) } else { out_of_reach }
}

// Slot 0 closes the ring, and holds the hole at the region's start.
pub type Ring {
  pub readonly capacity: Size,
  pub readonly slots: List<Slot>,
  pub readonly last_serial: Int,
  vacant: List<Size>,
}
  claim @slots.size >= 1 and @slots[0].serial == 0 and @slots[0].block.offset == -1
  claim @last_serial >= 0 and every slot in @slots { 0 <= slot.serial <= @last_serial }
  // Every block is inside the region, along with the hole behind it.
  claim every at in 0..@slots.size {
    if @is_linked(at) {
      (at == 0 or @slots[at].block.offset >= 0) and @slots[at].block.limit() <= @capacity
    }
  }
  // No block overlaps another, or the hole behind another.
  claim every a in 0..@slots.size {
    every b in 0..@slots.size {
      if a != b and @is_linked(a) and @is_linked(b) {
        @slots[a].block.is_apart_from(@slots[b].block)
      }
    }
  }
  // Each hole runs right up to the next block, and the last to the region's end.
  claim every at in 0..@slots.size {
    if @is_linked(at) { @has_neighbors(at) }
  }
  // The vacant list has only slots that are out of the ring, and has none twice.
  claim every at in @vacant { at < @slots.size and not @is_linked(at) }
  claim every j in 0..@vacant.size {
    every i in 0..j { @vacant[i] != @vacant[j] }
  }

pub spec fn Ring.is_owned(self, at: Int) -> Bool {
  0 <= at < @slots.size and @slots[at].serial != 0
}

pub spec fn Ring.is_linked(self, at: Int) -> Bool { at == 0 or @is_owned(at) }

pub spec fn Ring.hole_at(self, at: Int) -> Int {
  if @is_linked(at) { @slots.get(at)?.block.hole else 0 } else { 0 }
}

pub spec fn Ring.has_neighbors(self, at: Int) -> Bool {
  @slots.get(at) is some(slot)
    and @slots.get(slot.previous) is some(previous)
    and @slots.get(slot.next) is some(next)
    and @is_linked(slot.previous)
    and @is_linked(slot.next)
    and previous.next == at
    and next.previous == at
    and slot.block.limit() == if slot.next == 0 { @capacity } else { next.block.offset }
}

// The slot whose block or hole has a byte of the region, found by walking the ring from `from`.
// There's always one, so the recorded holes are all the free room that there is.
pub spec fn Ring.slot_holding(self, byte: Int, from: Int) -> Int {
  require @is_linked(from) and @slots[from].block.offset <= byte < @capacity
  decreases @capacity - @slots[from].block.offset
  claim @is_linked(result) and @slots[result].block.offset <= byte < @slots[result].block.limit()

  if byte < @slots[from].block.limit() { from } else { @slot_holding(byte, @slots[from].next) }
}

// Says that all but two slots have the blocks and owners that they had before.
pub spec fn Ring.differs_only_at(self, before: Ring, a: Int, b: Int) -> Bool {
  @capacity == before.capacity
    and @last_serial >= before.last_serial
    and @slots.size >= before.slots.size
    and every at in 0..@slots.size {
      if at != a and at != b {
        at < before.slots.size
          and @slots[at].serial == before.slots[at].serial
          and @slots[at].block == before.slots[at].block
      }
    }
}

// Says that nothing differs but the blocks themselves.
pub spec fn Ring.has_same_links(self, before: Ring) -> Bool {
  (@capacity, @last_serial, @slots.size) == (before.capacity, before.last_serial, before.slots.size)
    and @vacant == before.vacant
    and every at, slot in @slots {
      before.slots[at] == Slot { ..slot, block: before.slots[at].block }
    }
}

pub fn Ring.new(capacity: Size) -> Ring {
  claim result.capacity == capacity and result.slots.size == 1 and result.hole_at(0) == capacity

  start = Slot { block: Block.before_region(capacity), serial: 0, previous: 0, next: 0 }
  Ring { capacity, slots: [start], last_serial: 0, vacant: [] }
}

// Puts a new block behind the host, which is trimmed if its hole is too small. Returns its slot.
pub fn Ring.insert_after(edit self, host: Size, terms: Terms) -> Size {
  proved require @is_linked(host) and terms.minimum <= @slots[host].block.reach()
  claim @is_owned(result) and not (old self).is_linked(result)
  claim @differs_only_at(old self, host, result)
  claim @slots[result].serial == @last_serial > old @last_serial
  claim @slots[host].serial == (old @slots)[host].serial
  claim @slots[host].block.made_room((old @slots)[host].block, terms.minimum)
  claim @slots[result].block.is_new(terms, @slots[host].block.end())
  claim @slots[result].block.limit() == (old @slots)[host].block.limit()

  @last_serial = @last_serial.checked_add(1) else out_of_serials()
  edit block = @slots[host].block
  room = block.make_room(terms.minimum)
  newcomer = Block.new(terms, block.end(), room)

  next = @slots[host].next
  filled = Slot { block: newcomer, serial: @last_serial, previous: host, next }
  at = @vacant.pop() else @slots.size
  if at == @slots.size { @slots.push(filled) } else { @slots[at] = filled }
  @slots[host].next = at
  @slots[next].previous = at
  at
}

// Starting again from 1 would let a freed handle name a new block.
pub fn out_of_serials() -> never { panic("a heap can make only 2^63 - 1 allocations") }

// Gives a block's room to the block before it, which grows into that if it can.
pub fn Ring.remove(edit self, at: Size) {
  spec heir = (old @slots)[at].previous
  proved require @is_owned(at)
  claim @slots.size == old @slots.size and not @is_linked(at)
  claim @differs_only_at(old self, at, heir)
  claim heir != at and @is_linked(heir) and @slots[heir].serial == (old @slots)[heir].serial
  claim @slots[heir].block.is_resized((old @slots)[heir].block)
  claim @slots[heir].block.size >= (old @slots)[heir].block.size

  Slot { previous, next, .. } = @slots[at]
  room = @slots[at].block.span()
  @slots[previous].block.absorb(room)
  @slots[previous].next = next
  @slots[next].previous = previous
  @slots[at].serial = 0
  @vacant.push(at)
}

// The slot whose hole runs to the region's end, which is slot 0 if there are no blocks.
pub fn Ring.last(self) -> Size { @slots[0].previous }

// Moves the region's end, and with it the end of the last hole. The last block grows if it can.
pub fn Ring.set_capacity(edit self, capacity: Size) {
  proved require capacity >= @slots[@last()].block.end()

  edit block = @slots[@last()].block
  if capacity >= @capacity {
    block.absorb(capacity - @capacity)
  } else {
    block.shorten_hole(@capacity - capacity)
  }

  @capacity = capacity
}

pub fn Ring.mark_in_use(edit self, at: Size, bytes: Size) {
  require at < @slots.size and bytes <= @slots[at].block.size
  claim @slots.size == old @slots.size and @differs_only_at(old self, at, at)
  claim @slots[at].serial == (old @slots)[at].serial
  claim @slots[at].block.is_marked((old @slots)[at].block, bytes)

  @slots[at].block.mark_in_use(bytes)
}

// Puts another block in exactly the room that a slot's block has, for the same owner.
pub fn Ring.replace_block(edit self, at: Size, block: Block) {
  proved require @is_owned(at) and block.has_same_room(@slots[at].block)
  claim @has_same_links(old self) and @differs_only_at(old self, at, at)
  claim @slots[at].block == block

  @slots[at].block = block
}
