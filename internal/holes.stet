// Finds a hole by its size. A hole is known by the slot of the block that it's behind.
//
// Holes are binned by size, with a bit for each bin that has any, as in TLSF. But TLSF can miss a
// hole that only just fits, and here that would trim somebody for nothing. So each bin is a binary
// heap with its largest hole first, and one look says whether anything in it fits.

import bitset { BitSet }

data Hole { size: Size, slot: Size }

// Where a slot's hole is. No hole is empty, so bin 0 means that the slot has none.
data Place { bin: Size = 0, at: Size = 0 }

pub type Holes { bins: List<List<Hole>>, used_bins: BitSet, places: List<Place> }

// Sizes below 16 have a bin each, and after that there are eight bins to each doubling.
fn bin_of(size: Size) -> Size {
  shift = max(size.bit_width() - 4, 0)
  shift * 8 + (size >> shift)
}

pub fn Holes.new(capacity: Size) -> Holes {
  Holes { bins: List.filled(bin_of(capacity) + 1, []), used_bins: BitSet.new(), places: [] }
}

// Returns the size of the largest hole, or 0 if there are none.
pub fn Holes.largest(self) -> Size {
  if @used_bins.last() is some(bin) { @bins[bin][0].size } else { 0 }
}

// Returns a hole of at least this size, which is within an eighth of the tightest one.
pub fn Holes.fitting(self, size: Size) -> Size? {
  bin = try @used_bins.first_from(bin_of(size))
  hole = @bins[bin][0]
  if hole.size >= size { return hole.slot }
  @bins[try @used_bins.first_from(bin + 1)][0].slot
}

// Records the size of a slot's hole, which is 0 if it has none.
pub fn Holes.set(edit self, slot: Size, size: Size) {
  if slot >= @places.size { @places.grow_to(slot + 1, Place {}) }
  place = @places[slot]
  bin = bin_of(size)
  if place.bin != bin {
    if place.bin != 0 { @remove(slot) }
    if bin != 0 { @add(bin, Hole { size, slot }) }
  } else if bin != 0 {
    @settle(place, Hole { size, slot })
  }
}

fn Holes.add(edit self, bin: Size, hole: Hole) {
  at = @bins[bin].size
  if at == 0 { @used_bins.add(bin) }
  @bins[bin].push(hole)
  @settle(Place { bin, at }, hole)
}

fn Holes.remove(edit self, slot: Size) {
  place = replace(edit @places[slot], Place {})
  last = @bins[place.bin].pop() else panic("a slot's hole is in the bin that its place names")
  if last.slot != slot {
    @settle(place, last)
  } else if place.at == 0 {
    @used_bins.remove(place.bin)
  }
}

// Overwrites the hole at a place, and moves the new one up or down until its bin is in order.
fn Holes.settle(edit self, place: Place, hole: Hole) {
  edit heap = @bins[place.bin]
  var at = place.at
  while at > 0 and heap[(at - 1) / 2].size < hole.size {
    heap[at] = heap[(at - 1) / 2]
    @places[heap[at].slot].at = at
    at = (at - 1) / 2
  }

  while 2 * at + 1 < heap.size {
    var child = 2 * at + 1
    if child + 1 < heap.size { child += Int(heap[child + 1].size > heap[child].size) }
    if heap[child].size <= hole.size { break }
    heap[at] = heap[child]
    @places[heap[at].slot].at = at
    at = child
  }

  heap[at] = hole
  @places[hole.slot] = Place { bin: place.bin, at }
}
