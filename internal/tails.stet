// Finds the tail that loses the least value in making room. A tail is known by its block's slot.
//
// Which tail is cheapest depends on how much room is needed, so no one order would do. Instead each
// node of a tree has a lower bound for the tails below it, and a search skips whatever can't beat
// the best so far. The bounds are tight only among similar tails, so there's a tree for each
// magnitude of reach and of step.

import bitset { BitSet }
import ./tail { Tail }

// A tree is a list, where the children of node `at` are `2 * at + 1` and the one after it.
data Node { bound: Tail, tail: Tail, slot: Size }

// Where a slot's tail is. Tree 0 means that the slot has nothing to trim.
data Place { tree: Size = 0, at: Size = 0 }

data Choice { slot: Size? = none, loss: i128 = i128.max_value() }

pub type Tails { trees: List<List<Node>>, used_trees: BitSet, places: List<Place> }

pub fn Tails.new() -> Tails { Tails { trees: [], used_trees: BitSet.new(), places: [] } }

// Trees are in order of reach. A step that can be trimmed is no larger than its tail's reach, so a
// reach of n bits needs n trees.
fn first_tree(reach: Int) -> Size {
  bits = reach.bit_width()
  bits * (bits - 1) / 2 + 1
}

fn tree_of(tail: Tail) -> Size {
  if tail.reach == tail.hole { 0 } else { first_tree(tail.reach) + tail.step.bit_width() - 1 }
}

// Returns the slot whose tail loses the least in making room for `need` bytes, or none if no tail
// can. Every tail's hole must be smaller than that.
pub fn Tails.cheapest(self, need: Int) -> Size? {
  var best = Choice {}
  for tree in @used_trees.iter_from(first_tree(need)) {
    if bound_at(@trees[tree], 0, need) < best.loss { search(@trees[tree], 0, need, edit best) }
  }

  best.slot
}

fn bound_at(nodes: [Node], at: Size, need: Int) -> i128 {
  nodes.get(at)?.bound.loss(need) else i128.max_value()
}

// allow(deep-input): `at` doubles with each call, so the depth is at most 56.
fn search(nodes: [Node], at: Size, need: Int, edit best: Choice) {
  claim terminates
  decreases nodes.size - at

  if nodes[at].tail.loss(need) is some(loss) and loss < best.loss {
    best = Choice { slot: nodes[at].slot, loss }
  }

  // The more promising child goes first, since what it finds often rules out the other.
  var first = 2 * at + 1, second = 2 * at + 2
  var first_bound = bound_at(nodes, first, need), second_bound = bound_at(nodes, second, need)
  if second_bound < first_bound {
    swap(edit first, edit second)
    swap(edit first_bound, edit second_bound)
  }

  if first_bound < best.loss { search(nodes, first, need, edit best) }
  if second_bound < best.loss { search(nodes, second, need, edit best) }
}

// Records a slot's tail, or that it has none.
pub fn Tails.set(edit self, slot: Size, tail: Tail?) {
  if slot >= @places.size { @places.grow_to(slot + 1, Place {}) }
  place = @places[slot]
  tree = tail.map(present => tree_of(present)) else 0
  if place.tree != 0 and place.tree != tree { @remove(slot) }
  if tree != 0 and tail is some(present) {
    if place.tree == tree { @overwrite(place, present, slot) } else { @add(tree, present, slot) }
  }
}

fn Tails.add(edit self, tree: Size, tail: Tail, slot: Size) {
  if tree >= @trees.size { @trees.grow_to(tree + 1, []) }
  edit nodes = @trees[tree]
  at = nodes.size
  nodes.push(Node { bound: tail, tail, slot })
  @places[slot] = Place { tree, at }
  if at == 0 { @used_trees.add(tree) } else { mend_bounds(edit nodes, (at - 1) / 2) }
}

fn Tails.remove(edit self, slot: Size) {
  place = replace(edit @places[slot], Place {})
  edit nodes = @trees[place.tree]
  last = nodes.pop() else panic("a slot's tail is in the tree that its place names")
  if nodes.is_empty() {
    @used_trees.remove(place.tree)
    return
  }

  mend_bounds(edit nodes, (nodes.size - 1) / 2)
  if last.slot != slot { @overwrite(place, last.tail, last.slot) }
}

fn Tails.overwrite(edit self, place: Place, tail: Tail, slot: Size) {
  edit nodes = @trees[place.tree]
  nodes[place.at].tail = tail
  nodes[place.at].slot = slot
  @places[slot] = place
  mend_bounds(edit nodes, place.at)
}

// Works out the bounds from a node toward the root, and stops at the first that was already right.
fn mend_bounds(edit nodes: [Node], from: Size) {
  var at = from
  loop {
    var bound = nodes[at].tail
    if 2 * at + 1 < nodes.size { bound = bound.best_of(nodes[2 * at + 1].bound) }
    if 2 * at + 2 < nodes.size { bound = bound.best_of(nodes[2 * at + 2].bound) }
    if bound == nodes[at].bound { return }
    nodes[at].bound = bound
    if at == 0 { return }
    at = (at - 1) / 2
  }
}
