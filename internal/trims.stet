// Chooses whom to trim. A small heap looks at every tail, and a large one asks an index.

must only panic explicitly

import bitset { BitSet }
import ./ring { Slot }
import ./tail { out_of_reach }
import ./tails { Tails, trimmable }

// Only a trim in a large heap reads `tails`, so that's when it's brought up to date. It has seen
// the first `slots_seen` slots, and `stale` lists those of them that have changed since.
pub type Trims {
  scan_limit: Size,
  tails: Tails,
  slots_seen: Size,
  pub readonly stale: List<Size>,
  is_stale: BitSet,
}
  claim every at: Int {
    if at < 0 or at >= @slots_seen { @tails.tail_of(at) is none }
  }
  claim every at in @stale { at < @slots_seen }
  claim every at: Size {
    if @is_stale.has(at) { @stale.has(at) }
  }

// Says that every change to these slots has been noted.
pub spec fn Trims.follows(self, slots: [Slot]) -> Bool {
  @slots_seen <= slots.size and every at in 0..@slots_seen {
    @is_stale.has(at) or @tails.tail_of(at) == trimmable(slots[at].tail())
  }
}

// Says that no slot would lose less than the one that was found, or that none can make the room.
pub spec fn is_cheapest(found: Size?, slots: [Slot], need: Int) -> Bool {
  if found is some(at) {
    at < slots.size
      and slots[at].cost(need) < out_of_reach
      and every slot in slots { slot.cost(need) >= slots[at].cost(need) }
  } else {
    every slot in slots { slot.cost(need) >= out_of_reach }
  }
}

// It looks at every tail, until there are more than `scan_limit` slots.
pub fn Trims.new(scan_limit: Size) -> Trims {
  claim result.slots_seen == 0

  Trims { scan_limit, tails: Tails.new(), slots_seen: 0, stale: [], is_stale: BitSet.new() }
}

// This has to follow every change to a slot's tail.
pub fn Trims.note_change(edit self, at: Size) {
  claim identical(@tails, old @tails) and @slots_seen == old @slots_seen
  claim every other in 0..@slots_seen {
    @is_stale.has(other) == (other == at or (old @is_stale).has(other))
  }

  if at < @slots_seen and @is_stale.add(at) { @stale.push(at) }
}

// Returns the slot whose block can make room for `need` bytes at the least loss, if no hole fits.
pub fn Trims.cheapest(edit self, slots: [Slot], need: Int) -> Size? {
  require need >= 1
  proved require @follows(slots)
  proved require every slot in slots { slot.serial == 0 or slot.block.hole < need }
  claim @follows(slots) and is_cheapest(result, slots, need)

  if slots.size <= @scan_limit { return scan(slots, need) }
  @refresh(slots)
  @tails.cheapest(need)
}

fn scan(slots: [Slot], need: Int) -> Size? {
  require need >= 1
  claim is_cheapest(result, slots, need)

  var best: Size? = none, least = out_of_reach
  for at, slot in slots {
    invariant if best is some(found) {
      found < at and least == slots[found].cost(need) < out_of_reach
    } else {
      least == out_of_reach
    }

    if slot.tail()?.loss(need) is some(loss) and loss < least { (best, least) = (at, loss) }
  }

  best
}

fn Trims.refresh(edit self, slots: [Slot]) {
  proved require @follows(slots)
  claim @slots_seen == slots.size
  claim every at, slot in slots { @tails.tail_of(at) == trimmable(slot.tail()) }

  for done, at in @stale {
    invariant every other in 0..@slots_seen {
      @is_stale.has(other) or @tails.tail_of(other) == trimmable(slots[other].tail())
    }

    invariant every earlier in 0..done { not @is_stale.has(@stale[earlier]) }

    @tails.set(at, slots[at].tail())
    @is_stale.remove(at)
  }

  for at in @slots_seen..slots.size { @tails.set(at, slots[at].tail()) }

  @stale.clear()
  @slots_seen = slots.size
}
