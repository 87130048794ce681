// What keeps the index of tails consistent, and why a search may skip what it does.

part of tails

// Says that a tree's nodes and the places that name that tree point at each other.
spec fn is_placed(nodes: [Node], tree: Int, places: [Place]) -> Bool {
  (every at in 0..nodes.size {
    nodes[at].slot < places.size
      and places[nodes[at].slot].tree == tree
      and places[nodes[at].slot].at == at
  })
    and every slot in 0..places.size {
      if places[slot].tree == tree {
        places[slot].at < nodes.size and nodes[places[slot].at].slot == slot
      }
    }
}

spec fn has_bounds_except(nodes: [Node], wrong: Int) -> Bool {
  every at in 0..nodes.size {
    if at != wrong { nodes[at].bound == bound_for(nodes, at) }
  }
}

spec fn keeps_tails_except(nodes: [Node], before: [Node], changed: Int) -> Bool {
  nodes.size == before.size and every at in 0..nodes.size {
    if at != changed {
      nodes[at].tail == before[at].tail and nodes[at].slot == before[at].slot
    }
  }
}

// The least that any tail would lose, of those at or below a node.
spec fn least_cost(nodes: [Node], at: Int, need: Int) -> Int {
  decreases nodes.size - at
  claim result <= out_of_reach

  if not 0 <= at < nodes.size { return out_of_reach }
  below = min(least_cost(nodes, 2 * at + 1, need), least_cost(nodes, 2 * at + 2, need))
  min(nodes[at].tail.cost(need), below)
}

spec fn has_low_bounds(nodes: [Node], need: Int) -> Bool {
  every at in 0..nodes.size { nodes[at].bound.cost(need) <= least_cost(nodes, at, need) }
}

proof fn bound_is_low_enough(nodes: [Node], at: Int, need: Int) {
  require has_bounds_except(nodes, -1), 0 <= at < nodes.size
  require need >= 0
  decreases nodes.size - at
  claim nodes[at].bound.cost(need) <= least_cost(nodes, at, need)

  if 2 * at + 1 < nodes.size {
    bound_is_low_enough(nodes, 2 * at + 1, need)
    best_of_is_a_lower_bound(nodes[at].tail, nodes[2 * at + 1].bound, need)
  }

  if 2 * at + 2 < nodes.size {
    bound_is_low_enough(nodes, 2 * at + 2, need)
    best_of_is_a_lower_bound(
      nodes[at].tail.best_of(nodes[2 * at + 1].bound),
      nodes[2 * at + 2].bound,
      need,
    )
  }
}

proof fn root_has_the_least(nodes: [Node], at: Int, need: Int) {
  require 0 <= at < nodes.size
  claim least_cost(nodes, 0, need) <= least_cost(nodes, at, need) <= nodes[at].tail.cost(need)

  if at > 0 { root_has_the_least(nodes, (at - 1) / 2, need) }
}

proof fn tree_is_searchable(tails: Tails, tree: Size, need: Int) {
  require tails.used_trees.has(tree)
  require need >= 0

  spec nodes = tails.trees[tree].items
  claim has_low_bounds(nodes, need)
  claim every node in nodes { tails.tail_of(node.slot) == node.tail }
  claim every node in nodes { least_cost(nodes, 0, need) <= node.tail.cost(need) }

  prove every at in 0..nodes.size { nodes[at].bound.cost(need) <= least_cost(nodes, at, need) } by {
    bound_is_low_enough(nodes, at, need)
  }

  prove every at in 0..nodes.size { least_cost(nodes, 0, need) <= nodes[at].tail.cost(need) } by {
    root_has_the_least(nodes, at, need)
  }
}

proof fn longer_tails_come_later(short: Size, long: Size) {
  require short <= long
  claim first_tree(short) <= first_tree(long)
}
