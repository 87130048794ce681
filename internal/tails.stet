// Finds the tail that loses the least value in making room. A tail is known by its block's slot.
//
// Which tail is cheapest depends on how much room is needed, so no one order would do. Instead each
// node of a tree has a lower bound for the tails below it, and a search skips whatever can't beat
// the best so far. The bounds are tight only among similar tails, so there's a tree for each
// magnitude of reach and of step.

must only panic explicitly

part proofs/tails

import bitset { BitSet }
import ./pile { Pile }
import ./tail { Tail, best_of_is_a_lower_bound, out_of_reach }

// A node's depth is the number of bits in `at + 1`, which is a Size.
const max_tree_depth = Size.largest().bit_width()

// A search starts at the first tree for the room that's needed, which can be any positive Int.
const max_need_bits = Int.max_value().bit_width()

// A tree is a list, where the children of node `at` are `2 * at + 1` and the one after it.
data Node { bound: Tail, tail: Tail, slot: Size }

// Where a slot's tail is. Tree 0 means that the slot has nothing to trim.
data Place { tree: Size = 0, at: Size = 0 }

data Choice { slot: Size? = none, loss: i128 = out_of_reach }

pub type Tails { trees: List<Pile<Node>>, used_trees: BitSet, places: List<Place> }
  claim @trees.size == 0 or @trees[0].items.size == 0
  claim every tree: Int {
    @used_trees.has(tree) == (0 <= tree < @trees.size and @trees[tree].items.size > 0)
  }
  claim every place in @places { place.tree == 0 or place.tree < @trees.size }
  claim every tree in 1..@trees.size { is_placed(@trees[tree].items, tree, @places) }
  claim every tree in 1..@trees.size { has_bounds_except(@trees[tree].items, -1) }
  claim every slot, place in @places {
    if @tail_of(slot) is some(tail) {
      tail.reach != tail.hole and first_tree(tail.reach) <= place.tree
    }
  }

// The tail that was last set for a slot, if it had anything to trim.
pub spec fn Tails.tail_of(self, slot: Int) -> Tail? {
  if @places.get(slot) is some(place) and place.tree != 0 {
    @trees.get(place.tree)?.items.get(place.at)?.tail
  } else {
    none
  }
}

pub spec fn trimmable(tail: Tail?) -> Tail? {
  if tail is some(present) and present.reach != present.hole { tail } else { none }
}

pub spec fn Tails.cost_of(self, slot: Int, need: Int) -> Int {
  if @tail_of(slot) is some(tail) { tail.cost(need) } else { out_of_reach }
}

pub fn Tails.new() -> Tails {
  claim every slot: Int { result.tail_of(slot) is none }

  Tails { trees: [], used_trees: BitSet.new(), places: [] }
}

// Trees are in order of reach. A step that can be trimmed is no larger than its tail's reach, so a
// reach of n bits needs n trees.
fn first_tree(reach: Int) -> Size {
  require reach >= 0
  claim 1 <= result <= max_need_bits * (max_need_bits - 1) / 2 + 1

  bits = reach.bit_width()
  bits * (bits - 1) / 2 + 1
}

fn tree_of(tail: Tail) -> Size {
  claim if tail.reach == tail.hole { result == 0 } else { result >= first_tree(tail.reach) }

  if tail.reach == tail.hole { 0 } else { first_tree(tail.reach) + tail.step.bit_width() - 1 }
}

// Returns the slot whose tail loses the least in making room for `need` bytes, or none if no tail
// can.
pub fn Tails.cheapest(self, need: Int) -> Size? {
  require need >= 1

  claim if result is some(found) { @cost_of(found, need) < out_of_reach }
  claim every slot: Int {
    @cost_of(slot, need) >= if result is some(found) { @cost_of(found, need) } else { out_of_reach }
  }

  var best = Choice {}, from = first_tree(need)
  prove every slot in 0..@places.size {
    if @places[slot].tree < from { @cost_of(slot, need) == out_of_reach }
  } by {
    if @tail_of(slot) is some(tail) and need <= tail.reach {
      longer_tails_come_later(need, tail.reach)
    }
  }

  // A `for` over the set isn't known to visit every tree. The second test is always true, and lets
  // `stet add` see that the loop ends.
  while @used_trees.first_from(from) is some(tree) and tree >= from {
    invariant if best.slot is some(found) {
      best.loss == @cost_of(found, need) < out_of_reach
    } else {
      best.loss == out_of_reach
    }

    invariant every slot in 0..@places.size {
      if @places[slot].tree < from { best.loss <= @cost_of(slot, need) }
    }

    decreases Size.largest() - from

    proof tree_is_searchable(self, tree, need)
    if bound_at(@trees[tree].items, 0, need) < best.loss {
      search(@trees[tree].items, 0, need, edit best)
    }

    from = tree + 1
  }

  best.slot
}

fn bound_at(nodes: [Node], at: Size, need: Int) -> i128 {
  proved require need >= 0 and has_low_bounds(nodes, need)
  claim result <= least_cost(nodes, at, need)
  claim at < nodes.size or result == out_of_reach

  nodes.get(at)?.bound.loss(need) else out_of_reach
}

// `at` doubles with each call, so the recursion is shallow.
fn search(nodes: [Node], at: Size, need: Int, edit best: Choice) {
  proved require at < nodes.size and need >= 0 and has_low_bounds(nodes, need)
  claim best.loss == min(old best.loss, least_cost(nodes, at, need))
  claim best == old best or any node in nodes {
    best.slot == node.slot and best.loss == node.tail.cost(need) < out_of_reach
  }

  claim terminates
  decreases max_tree_depth - (at + 1).bit_width()

  if nodes[at].tail.loss(need) is some(loss) and loss < best.loss {
    best = Choice { slot: nodes[at].slot, loss }
  }

  // The more promising child goes first, since what it finds often rules out the other.
  var first = 2 * at + 1, second = 2 * at + 2
  var first_bound = bound_at(nodes, first, need), second_bound = bound_at(nodes, second, need)
  if second_bound < first_bound {
    swap(edit first, edit second)
    swap(edit first_bound, edit second_bound)
  }

  if first_bound < best.loss { search(nodes, first, need, edit best) }
  if second_bound < best.loss { search(nodes, second, need, edit best) }
}

// Records a slot's tail, or that it has none.
pub fn Tails.set(edit self, slot: Size, tail: Tail?) {
  claim @tail_of(slot) == trimmable(tail) and @differs_only_at(old self, slot)

  if slot >= @places.size { @places.grow_to(slot + 1, Place {}) }
  place = @places[slot]
  tree = tail.map(present => tree_of(present)) else 0
  if place.tree != 0 and place.tree != tree { @remove(slot) }
  if tree != 0 and tail is some(present) {
    if place.tree == tree {
      overwrite(edit @trees[tree].items, place.at, present, slot)
    } else {
      @add(tree, present, slot)
    }
  }
}

pub spec fn Tails.differs_only_at(self, before: Tails, slot: Int) -> Bool {
  every other: Int {
    if other != slot { @tail_of(other) == before.tail_of(other) }
  }
}

fn Tails.add(edit self, tree: Size, tail: Tail, slot: Size) {
  proved require tree != 0 and tree == tree_of(tail)
  proved require slot < @places.size and @places[slot].tree == 0
  claim @tail_of(slot) == tail and @differs_only_at(old self, slot)

  if tree >= @trees.size { @trees.grow_to(tree + 1, Pile.new()) }
  edit nodes = @trees[tree].items
  at = nodes.size
  nodes.push(Node { bound: tail, tail, slot })
  @places[slot] = Place { tree, at }
  if at == 0 { @used_trees.add(tree) } else { mend_bounds(edit nodes, (at - 1) / 2) }
}

fn Tails.remove(edit self, slot: Size) {
  proved require slot < @places.size and @places[slot].tree != 0
  claim @places.size == old @places.size and @places[slot].tree == 0
  claim @differs_only_at(old self, slot)

  place = replace(edit @places[slot], Place {})
  last = @trees[place.tree].pop() else never
  edit nodes = @trees[place.tree].items
  if nodes.is_empty() {
    @used_trees.remove(place.tree)
    return
  }

  mend_bounds(edit nodes, (nodes.size - 1) / 2)
  if last.slot != slot {
    overwrite(edit nodes, place.at, last.tail, last.slot)
    @places[last.slot] = place
  }
}

fn overwrite(edit nodes: [Node], at: Size, tail: Tail, slot: Size) {
  proved require at < nodes.size and has_bounds_except(nodes, -1)
  claim has_bounds_except(nodes, -1) and keeps_tails_except(nodes, old nodes, at)
  claim nodes[at].tail == tail and nodes[at].slot == slot

  nodes[at].tail = tail
  nodes[at].slot = slot
  mend_bounds(edit nodes, at)
}

// Works out the bounds from a node toward the root, and stops at the first that was already right.
fn mend_bounds(edit nodes: [Node], from: Size) {
  proved require from < nodes.size and has_bounds_except(nodes, from)
  claim has_bounds_except(nodes, -1) and keeps_tails_except(nodes, old nodes, -1)

  var at = from
  loop {
    invariant at < nodes.size and has_bounds_except(nodes, at)

    bound = bound_for(nodes, at)
    if bound == nodes[at].bound { return }
    nodes[at].bound = bound
    if at == 0 { return }
    at = (at - 1) / 2
  }
}

// The best of a node's own tail and its children's bounds.
inline fn bound_for(nodes: [Node], at: Size) -> Tail {
  require at < nodes.size

  var bound = nodes[at].tail
  if 2 * at + 1 < nodes.size { bound = bound.best_of(nodes[2 * at + 1].bound) }
  if 2 * at + 2 < nodes.size { bound = bound.best_of(nodes[2 * at + 2].bound) }
  bound
}
