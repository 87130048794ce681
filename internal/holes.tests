import random

// Compares the index with a search through every slot's size.
fn expect_agreement(holes: Holes, sizes: [Size], wanted: Size) {
  expect holes.largest() == sizes.max()
  match sizes.filter(size => size >= wanted).min() {
    none => expect holes.fitting(wanted) is none
    some(tightest) => {
      expect holes.fitting(wanted) is some(slot)
        and wanted <= sizes[slot] <= tightest + tightest / 8
    }
  }
}

test "a hole that only just fits is found among others of nearly its size" {
  var holes = Holes.new(2000)
  for slot, size in [1030, 1024, 1031, 1029] { holes.set(slot, size) }
  expect holes.fitting(1031) == 2 and holes.fitting(1032) is none
}

test "a hole of any size is found" (size: Size) {
  var holes = Holes.new(size)
  holes.set(0, size)
  expect_agreement(holes, [size], max(size, 1))
}

test "the index agrees with a plain search" {
  // A narrow range crowds the holes into a few bins, and a wide one leaves most bins empty.
  (low, high) = each((1, 20), (1000, 1200), (1, 100_000))
  var rng = random.new(1), holes = Holes.new(high), sizes = List<Size>.filled(each(3, 60), 0)
  for _ in 0..3000 {
    slot = rng.below(sizes.size)
    sizes[slot] = if rng.chance(0.3) { 0 } else { rng.between(low, high) }
    holes.set(slot, sizes[slot])
    expect_agreement(holes, sizes, rng.between(low, high))
  }
}
