import random { Rng }

// A tail with a hole of at most `scale` bytes, and up to seven steps to trim.
fn draw_tail(edit rng: Rng, scale: Int) -> Tail {
  hole = rng.between(0, scale)
  step = rng.between(1, scale)
  Tail { hole, reach: hole + rng.below(8) * step, step, value: rng.below(10 * scale) }
}

test "the index finds a tail as cheap as a plain search does" {
  scale = each(2, 30, 5000)
  var rng = random.new(1), tails = Tails.new(), plain = List<Tail?>.filled(each(3, 300), none)
  for _ in 0..2000 {
    slot = rng.below(plain.size)
    plain[slot] = if rng.chance(0.2) { none } else { draw_tail(edit rng, scale) }
    tails.set(slot, plain[slot])

    need = rng.between(scale + 1, 8 * scale)
    least = plain.filter_map(tail => tail?.loss(need)).min()
    match tails.cheapest(need) {
      some(found) => expect least is not none and plain[found]?.loss(need) == least
      none => expect least is none
    }
  }
}

test "a cheap tail that's one byte short doesn't hide one that's long enough" {
  var tails = Tails.new()
  tails.set(0, Tail { hole: 0, reach: 99, step: 1, value: 1 })
  tails.set(1, Tail { hole: 0, reach: 100, step: 1, value: 50 })
  expect [99, 100, 101].map(need => tails.cheapest(need)) == [0, 1, none]
}
