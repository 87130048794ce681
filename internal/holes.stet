// Finds a hole by its size. A hole is known by the slot of the block that it's behind.
//
// Holes are binned by size, with a bit for each bin that has any, as in TLSF. But TLSF can miss a
// hole that only just fits, and here that would trim somebody for nothing. So each bin is a binary
// heap with its largest hole first, and one look says whether anything in it fits.

must only panic explicitly

part proofs/holes

import bitset { BitSet }
import ./pile { Pile }

// The bin of the largest hole, 2^56. `bin_of` shifts it down to its top four bits, which make 8.
const last_bin = (Size.largest().bit_width() - 4) * 8 + 8

data Hole { size: Size, slot: Size }

// Where a slot's hole is. No hole is empty, so bin 0 means that the slot has none.
data Place { bin: Size = 0, at: Size = 0 }

pub type Holes {
  pub readonly capacity: Size,
  bins: List<Pile<Hole>>,
  used_bins: BitSet,
  places: List<Place>,
}
  claim bin_of(@capacity) < @bins.size <= last_bin + 1 and @bins[0].items.size == 0
  claim every bin: Int {
    @used_bins.has(bin) == (0 <= bin < @bins.size and @bins[bin].items.size > 0)
  }
  claim every place in @places { place.bin < @bins.size }
  claim every bin in 1..@bins.size { is_placed(@bins[bin].items, bin, @places) }
  claim every bin in 1..@bins.size { is_in_order(@bins[bin].items) }
  claim every slot, place in @places { bin_of(@size_of(slot)) == place.bin }

// The size that was last set for a slot.
pub spec fn Holes.size_of(self, slot: Int) -> Size {
  if @places.get(slot) is some(place) and place.bin != 0 {
    @bins.get(place.bin)?.items.get(place.at)?.size else 0
  } else {
    0
  }
}

// Sizes below 16 have a bin each, and after that there are eight bins to each doubling.
fn bin_of(size: Size) -> Size {
  claim (result == 0) == (size == 0) and result <= last_bin

  shift = max(size.bit_width() - 4, 0)
  shift * 8 + (size >> shift)
}

pub fn Holes.new(capacity: Size) -> Holes {
  claim result.capacity == capacity
  claim every slot: Int { result.size_of(slot) == 0 }

  bins = List.filled(bin_of(capacity) + 1, Pile<Hole>.new())
  Holes { capacity, bins, used_bins: BitSet.new(), places: [] }
}

// Adds the bins that a larger region needs. A smaller one keeps them, since there are never many.
pub fn Holes.set_capacity(edit self, capacity: Size) {
  @bins.grow_to(bin_of(capacity) + 1, Pile.new())
  @capacity = capacity
}

// Returns the size of the largest hole, or 0 if there are none.
pub fn Holes.largest(self) -> Size {
  claim every slot: Int { @size_of(slot) <= result }
  claim result == 0 or any slot: Int { @size_of(slot) == result }

  proof no_hole_beats_the_first(self)
  bin = last_of(@used_bins) else return 0
  proof bins_are_in_order_around(@bins[bin].items[0].size)
  @bins[bin].items[0].size
}

// BitSet.last makes no claim about its answer, so this confirms it with calls that do. Only an
// empty set should get as far as the list.
inline fn last_of(bins: BitSet) -> Size? {
  claim if result is some(last) { bins.has(last) }
  claim every bin: Size {
    if bins.has(bin) { result is some(last) and bin <= last }
  }

  guess = bins.last()
  if guess is some(last) and bins.has(last) and bins.first_from(last + 1) is none { return last }
  bins.list().last()
}

// Returns a hole of at least this size, which is within an eighth of the tightest one.
pub fn Holes.fitting(self, size: Size) -> Size? {
  require size >= 1
  claim if result is some(slot) {
    @size_of(slot) >= size
  } else {
    every slot: Int { @size_of(slot) < size }
  }

  proof no_hole_beats_the_first(self)
  proof bins_are_in_order_around(size)
  bin = try @used_bins.first_from(bin_of(size))
  hole = @bins[bin].items[0]
  if hole.size >= size { return hole.slot }
  @bins[try @used_bins.first_from(bin + 1)].items[0].slot
}

// Records the size of a slot's hole, which is 0 if it has none.
pub fn Holes.set(edit self, slot: Size, size: Size) {
  require size <= @capacity
  claim @capacity == old @capacity and @size_of(slot) == size
  claim every other: Int {
    if other != slot { @size_of(other) == (old self).size_of(other) }
  }

  proof bins_are_in_order(size, @capacity)
  if slot >= @places.size { @places.grow_to(slot + 1, Place {}) }
  place = @places[slot]
  bin = bin_of(size)
  if place.bin != bin {
    if place.bin != 0 { @remove(slot) }
    if bin != 0 { @add(bin, Hole { size, slot }) }
  } else if bin != 0 {
    settle(edit @bins[bin].items, edit @places, place, Hole { size, slot })
  }
}

fn Holes.add(edit self, bin: Size, hole: Hole) {
  proved require 0 < bin < @bins.size and bin == bin_of(hole.size)
  proved require hole.slot < @places.size and @places[hole.slot].bin == 0
  claim @capacity == old @capacity and @size_of(hole.slot) == hole.size
  claim every other: Int {
    if other != hole.slot { @size_of(other) == (old self).size_of(other) }
  }

  at = @bins[bin].items.size
  if at == 0 { @used_bins.add(bin) }
  @bins[bin].items.push(hole)
  settle(edit @bins[bin].items, edit @places, Place { bin, at }, hole)
}

fn Holes.remove(edit self, slot: Size) {
  proved require slot < @places.size and @places[slot].bin != 0
  claim @capacity == old @capacity and @places.size == old @places.size and @places[slot].bin == 0
  claim every other: Int {
    if other != slot { @size_of(other) == (old self).size_of(other) }
  }

  place = replace(edit @places[slot], Place {})

  // A small heap's bins empty and fill all the time, and the slack saves allocating for that.
  last = @bins[place.bin].pop(slack: 4) else never
  if last.slot != slot {
    settle(edit @bins[place.bin].items, edit @places, place, last)
  } else if place.at == 0 {
    @used_bins.remove(place.bin)
  }
}

// Overwrites the hole at a place, and moves the new one up or down until its bin is in order.
fn settle(edit heap: [Hole], edit places: [Place], place: Place, hole: Hole) {
  proved require place.at < heap.size and hole.slot < places.size
  proved require is_placed_except(heap, place.bin, places, place.at, hole.slot)
  proved require is_in_order_around(heap, place.at)
  claim keeps_holes(heap, places, old heap, old places, place.bin, hole.slot)
  claim is_placed(heap, place.bin, places) and is_in_order(heap)
  claim places[hole.slot].bin == place.bin and heap[places[hole.slot].at] == hole

  var at = place.at
  while at > 0 and heap[(at - 1) / 2].size < hole.size {
    // `at` is a gap that moves through the bin, and all else stays in place.
    invariant is_placed_except(heap, place.bin, places, at, hole.slot)

    // It stays in order too.
    invariant is_in_order_around(heap, at)

    heap[at] = heap[(at - 1) / 2]
    places[heap[at].slot].at = at
    at = (at - 1) / 2
  }

  while 2 * at + 1 < heap.size {
    invariant is_placed_except(heap, place.bin, places, at, hole.slot)
    invariant is_in_order_around(heap, at)
    invariant at == 0 or heap[(at - 1) / 2].size >= hole.size

    var child = 2 * at + 1
    if child + 1 < heap.size { child += Int(heap[child + 1].size > heap[child].size) }
    if heap[child].size <= hole.size { break }
    heap[at] = heap[child]
    places[heap[at].slot].at = at
    at = child
  }

  heap[at] = hole
  places[hole.slot] = Place { bin: place.bin, at }
}
