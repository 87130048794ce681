// One block and the hole behind it. Only this module can change a block's size, and the claims on
// Block hold for every block that the heap ever has.

must only panic explicitly

import ./request { Request, Terms }
import ./tail { Tail }

// The largest Size, and so the largest region.
const max_capacity = 1 << 56

// `hole` is the number of free bytes between the block's end and whatever comes next. The owner
// has marked the first `in_use` bytes, and `floor` is the smallest size that would keep them.
pub type Block {
  pub readonly terms: Terms,
  pub readonly offset: Int,
  pub readonly size: Size,
  pub readonly hole: Size,
  pub readonly in_use: Size,
  pub readonly floor: Int,
}
  // The size is the minimum plus a whole number of steps, and no more than the owner prefers.
  claim @terms.allows(@size)
  // The marked bytes are inside the block, and nothing but the owner's call changes the mark.
  claim @in_use <= @floor <= @size and @terms.allows(@floor)
  claim @floor == @terms.minimum or @floor - @terms.step < @in_use
  claim every method except [mark_in_use] { @in_use == old @in_use }
  // A block that wants another step never has room for it.
  claim @size == @terms.largest or @hole < @terms.step
  // A block never moves.
  claim every method { @offset == old @offset and @terms == old @terms }
  // Only `before_region` starts outside the region, and that block can't grow.
  claim @offset >= 0 or (@offset == -1 and @terms.largest == 1)
  claim @offset + @size + @hole <= max_capacity

// Puts a block at the start of some free room, and gives it as much of that as it wants.
pub fn Block.new(terms: Terms, offset: Int, room: Size) -> Block {
  require room >= terms.minimum
  require 0 <= offset and offset + room <= max_capacity
  claim result.terms == terms and result.offset == offset and result.span() == room
  claim result.in_use == 0

  size = terms.size_within(room)
  Block { terms, offset, size, hole: room - size, in_use: 0, floor: terms.minimum }
}

// A block that belongs to nobody and ends where the region starts, so that the first hole is behind
// a block like all the others.
pub fn Block.before_region(capacity: Size) -> Block {
  claim result.offset == -1 and result.end() == 0 and result.hole == capacity

  terms = Terms.of(Request.fixed(1)) catch _ { never }
  Block { terms, offset: -1, size: 1, hole: capacity, in_use: 0, floor: 1 }
}

pub fn Block.end(self) -> Int { @offset + @size }

// The distance to the next block, or to the region's end.
pub fn Block.span(self) -> Int { @size + @hole }

pub fn Block.mark_in_use(edit self, bytes: Size) {
  require bytes <= @size
  claim @in_use == bytes and @size == old @size and @hole == old @hole

  @in_use = bytes
  @floor = @terms.size_holding(bytes)
}

// Takes over the room of the next block, which has been freed, and grows into it.
pub fn Block.absorb(edit self, room: Size) {
  require @offset + @span() + room <= max_capacity
  claim @span() == (old self).span() + room
  claim @size >= old @size

  @hole += room
  if @size < @terms.largest and @hole >= @terms.step {
    span = @size + @hole
    @size = @terms.size_within(span)
    @hole = span - @size
  }
}

// The largest newcomer that could be put behind this block.
pub fn Block.reach(self) -> Int { @span() - @floor }

pub fn Block.tail(self) -> Tail {
  Tail { hole: @hole, reach: @reach(), step: @terms.step, value: @terms.value }
}

// Trims until the hole has `need` bytes. Then hands the hole to a newcomer, and returns its size.
pub fn Block.make_room(edit self, need: Int) -> Size {
  require need <= @reach()
  claim result >= need and @hole == 0 and @size + result == (old self).span()

  // Nothing is trimmed if the hole is enough, and otherwise one step fewer wouldn't have been.
  claim if need <= old @hole { @size == old @size } else { result - @terms.step < need }

  span = @span()
  if need > @hole { @size = @terms.size_within(span - need) }
  @hole = 0
  span - @size
}
