// One block and the hole behind it. Only this module can change a block's size, and the claims on
// Block hold for every block that the heap ever has.

must only panic explicitly

import ./request { Request, Terms }
import ./tail { Tail, out_of_reach }

// The largest region, of 2^56 bytes.
pub const max_capacity = Size.largest()

// `hole` is the number of free bytes between the block's end and whatever comes next. The owner
// has marked the first `in_use` bytes, and `floor` is the smallest size that would keep them.
pub type Block {
  pub readonly terms: Terms,
  pub readonly offset: Int,
  pub readonly size: Size,
  pub readonly hole: Size,
  pub readonly in_use: Size,
  pub readonly floor: Int,
}
  // The size is the minimum plus a whole number of steps, and no more than the owner prefers.
  claim @terms.allows(@size)
  // The marked bytes are inside the block, and nothing but the owner's call changes the mark.
  claim @in_use <= @floor <= @size and @terms.allows(@floor)
  claim @floor == @terms.minimum or @floor - @terms.step < @in_use
  claim every method except [mark_in_use] { @in_use == old @in_use }
  // A block that wants another step never has room for it.
  claim @size == @terms.largest or @hole < @terms.step
  // A block never moves.
  claim every method { @offset == old @offset and @terms == old @terms }
  // Only `before_region` starts outside the region, and that block can't grow.
  claim @offset >= 0 or (@offset == -1 and @terms.largest == 1)
  claim @offset + @size + @hole <= max_capacity

// Puts a block at the start of some free room, and gives it as much of that as it wants.
pub fn Block.new(terms: Terms, offset: Int, room: Size) -> Block {
  require room >= terms.minimum
  require 0 <= offset and offset + room <= max_capacity
  claim result.is_new(terms, offset) and result.span() == room

  size = terms.size_within(room)
  Block { terms, offset, size, hole: room - size, in_use: 0, floor: terms.minimum }
}

// A block that belongs to nobody and ends where the region starts, so that the first hole is behind
// a block like all the others.
pub fn Block.before_region(capacity: Size) -> Block {
  claim result.offset == -1 and result.end() == 0 and result.hole == capacity

  terms = Terms.of(Request.fixed(1)) catch _ { never }
  Block { terms, offset: -1, size: 1, hole: capacity, in_use: 0, floor: 1 }
}

pub fn Block.end(self) -> Int { @offset + @size }

// The distance to the next block, or to the region's end.
pub fn Block.span(self) -> Int { @size + @hole }

pub fn Block.mark_in_use(edit self, bytes: Size) {
  require bytes <= @size
  claim @is_marked(old self, bytes)

  @in_use = bytes
  @floor = @terms.size_holding(bytes)
}

// Returns this block as it would be on other terms, at the largest size that they allow in its
// room.
pub fn Block.with_terms(self, terms: Terms) -> Block {
  require @offset >= 0 and terms.minimum <= @span() and @in_use <= terms.size_within(@span())
  claim result.has_new_terms(self, terms)

  size = terms.size_within(@span())
  Block { ..self, terms, size, hole: @span() - size, floor: terms.size_holding(@in_use) }
}

// Takes over the room of a freed block or a larger region, and grows into it.
pub fn Block.absorb(edit self, room: Size) {
  require @offset + @span() + room <= max_capacity
  claim @span() == (old self).span() + room
  claim @size >= old @size

  @hole += room
  if @size < @terms.largest and @hole >= @terms.step {
    span = @size + @hole
    @size = @terms.size_within(span)
    @hole = span - @size
  }
}

// Gives up the last bytes of the hole, for a smaller region.
pub fn Block.shorten_hole(edit self, bytes: Size) {
  require bytes <= @hole

  @hole -= bytes
}

// The largest newcomer that could be put behind this block.
pub fn Block.reach(self) -> Int { @span() - @floor }

pub fn Block.tail(self) -> Tail {
  Tail { hole: @hole, reach: @reach(), step: @terms.step, value: @terms.value }
}

// Trims until the hole has `need` bytes. Then hands the hole to a newcomer, and returns its size.
pub fn Block.make_room(edit self, need: Int) -> Size {
  require need <= @reach()
  claim @made_room(old self, need) and @size + result == (old self).span()

  span = @span()
  if need > @hole { @size = @terms.size_within(span - need) }
  @hole = 0
  span - @size
}

// Where the hole behind the block ends.
pub spec fn Block.limit(self) -> Int { @offset + @size + @hole }

pub spec fn Block.overlaps(self, start: Int, size: Int) -> Bool {
  @offset < start + size and start < @offset + @size
}

pub spec fn Block.is_apart_from(self, other: Block) -> Bool {
  @limit() <= other.offset or other.limit() <= @offset
}

pub spec fn Block.is_new(self, terms: Terms, offset: Int) -> Bool {
  @terms == terms and @offset == offset and @in_use == 0
}

pub spec fn Block.is_resized(self, before: Block) -> Bool {
  @terms == before.terms and @offset == before.offset and @in_use == before.in_use
}

pub spec fn Block.has_same_room(self, other: Block) -> Bool {
  @offset == other.offset and @limit() == other.limit()
}

pub spec fn Block.has_new_terms(self, before: Block, terms: Terms) -> Bool {
  @terms == terms and @has_same_room(before) and @in_use == before.in_use
}

pub spec fn Block.is_marked(self, before: Block, bytes: Int) -> Bool {
  @terms == before.terms
    and @offset == before.offset
    and @size == before.size
    and @hole == before.hole
    and @in_use == bytes
}

// Nothing is trimmed if the hole is enough, and otherwise one step fewer wouldn't have been.
pub spec fn Block.made_room(self, before: Block, need: Int) -> Bool {
  room = before.limit() - @offset - @size
  @is_resized(before)
    and @hole == 0
    and room >= need
    and if need <= before.hole { @size == before.size } else { room - @terms.step < need }
}

// The value of the steps that the block would lose, if it were trimmed to this size.
pub spec fn Block.loss(self, size: Int) -> Int { @terms.value * ((@size - size) / @terms.step) }

// A tail's cost is the least that any trim could lose in making that much room.
pub proof fn shrinking_costs_no_less(block: Block, size: Int, need: Int) {
  require need >= 1 and block.terms.allows(size) and block.in_use <= size <= block.size
  require size + need <= block.span()
  claim block.tail().cost(need) <= block.loss(size) and block.tail().cost(need) < out_of_reach

  prove block.tail().loss(need) is not none
}

// And it's exactly what `make_room` loses.
pub proof fn trim_loses_its_cost(before: Block, after: Block, need: Int) {
  require need >= 1 and after.made_room(before, need)
  claim before.loss(after.size) == before.tail().cost(need)

  step = before.terms.step
  prove need <= before.reach()
  prove (before.size - after.size) % step == 0
}
