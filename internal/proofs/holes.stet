// What keeps the index of holes consistent, and why a look at a bin's first hole is enough.

part of holes

// Says that a bin's holes and the places that name that bin point at each other.
spec fn is_placed(heap: [Hole], bin: Int, places: [Place]) -> Bool {
  is_placed_except(heap, bin, places, -1, -1)
}

// The same, while one position in the bin is waiting for one slot's hole.
spec fn is_placed_except(heap: [Hole], bin: Int, places: [Place], gap: Int, moving: Int) -> Bool {
  (every at in 0..heap.size {
    if at != gap {
      heap[at].slot != moving
        and heap[at].slot < places.size
        and places[heap[at].slot].bin == bin
        and places[heap[at].slot].at == at
    }
  })
    and every slot in 0..places.size {
      if slot != moving and places[slot].bin == bin {
        places[slot].at != gap
          and places[slot].at < heap.size
          and heap[places[slot].at].slot == slot
      }
    }
}

spec fn is_in_order(heap: [Hole]) -> Bool {
  every at in 1..heap.size { heap[(at - 1) / 2].size >= heap[at].size }
}

// Says that the bin would be in order if the gap had a hole of a suitable size.
spec fn is_in_order_around(heap: [Hole], gap: Int) -> Bool {
  every at in 1..heap.size {
    if (at - 1) / 2 == gap {
      gap == 0 or heap[(gap - 1) / 2].size >= heap[at].size
    } else {
      at == gap or heap[(at - 1) / 2].size >= heap[at].size
    }
  }
}

// Says that every slot but one has the hole that it had, and that only this bin's have moved.
spec fn keeps_holes(
  heap: [Hole],
  places: [Place],
  old_heap: [Hole],
  old_places: [Place],
  bin: Int,
  moving: Int,
) -> Bool {
  heap.size == old_heap.size and places.size == old_places.size and every slot in 0..places.size {
    if slot != moving {
      places[slot].bin == old_places[slot].bin
        and if places[slot].bin == bin {
          places[slot].at < heap.size
            and old_places[slot].at < heap.size
            and heap[places[slot].at].size == old_heap[old_places[slot].at].size
        } else {
          places[slot].at == old_places[slot].at
        }
    }
  }
}

proof fn top_four_bits(size: Size) {
  claim (size >> max(size.bit_width() - 4, 0)) < 16 by bits
  claim size.bit_width() <= 4 or (size >> (size.bit_width() - 4)) >= 8 by bits
}

proof fn width_grows(a: Size, b: Size) {
  claim if a <= b { a.bit_width() <= b.bit_width() }
}

proof fn bins_are_in_order(a: Size, b: Size) {
  claim if a <= b { bin_of(a) <= bin_of(b) }

  top_four_bits(a)
  top_four_bits(b)
  width_grows(a, b)
}

proof fn bins_are_in_order_around(size: Size) {
  claim every other: Size {
    if other <= size { bin_of(other) <= bin_of(size) } else { bin_of(other) >= bin_of(size) }
  } by {
    bins_are_in_order(size, other)
    bins_are_in_order(other, size)
  }
}

proof fn first_is_largest(heap: [Hole], at: Int) {
  require is_in_order(heap), 0 <= at < heap.size
  claim heap[0].size >= heap[at].size

  if at > 0 { first_is_largest(heap, (at - 1) / 2) }
}

proof fn no_hole_beats_the_first(holes: Holes) {
  claim every slot in 0..holes.places.size {
    bin = holes.places[slot].bin
    if bin != 0 {
      holes.used_bins.has(bin) and holes.size_of(slot) <= holes.bins[bin].items[0].size
    }
  } by {
    if holes.places[slot].bin != 0 {
      first_is_largest(holes.bins[holes.places[slot].bin].items, holes.places[slot].at)
    }
  }
}
