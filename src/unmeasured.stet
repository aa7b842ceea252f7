// Works out the quantities that nothing measured. They join nodes into groups, each of which acts
// as one balance. Within a group, a quantity follows from the balances unless it's on a cycle of
// unmeasured ones, since any amount could go round that cycle unseen.

import ./network { Network, Quantity }

// A spanning tree of each group.
pub type Forest {
  pub readonly groups: List<Size>,  // Each node's group. The outside's is 0.
  pub readonly group_count: Size,
  pub readonly is_determined: List<Bool>,  // For each quantity, measured or not.
  branches: List<Branch>,                  // A parent's branch comes before its children's.
}

// It's forward if its quantity flows from the parent to the node.
data Branch { node: Size, parent: Size, quantity: Size, is_forward: Bool }
data Position { group: Size, depth: Int, branch: Branch? }

pub fn Forest.new(network: Network, is_unmeasured: [Bool]) -> Forest {
  exits = find_exits(network, is_unmeasured)
  var found: List<Position?> = List.filled(network.node_count, none)
  var branches = List<Branch>(), group_count: Size = 0, queue = Deque<(Size, Int)>()
  for root in 0..network.node_count {
    if found[root] is not none { continue }
    found[root] = Position { group: group_count, depth: 0, branch: none }
    queue.push_back((root, 0))
    while queue.pop_front() is some((node, depth)) {
      for branch in exits[node] {
        if found[branch.node] is not none { continue }
        found[branch.node] = Position { group: group_count, depth: depth + 1, branch }
        branches.push(branch)
        queue.push_back((branch.node, depth + 1))
      }
    }

    group_count += 1
  }

  positions = found.map(position => position else panic("every node was visited"))
  Forest {
    groups: positions.map(position => position.group),
    group_count,
    is_determined: find_determined(network, is_unmeasured, positions),
    branches,
  }
}

// The ways out of each node, in either direction along the chosen quantities.
fn find_exits(network: Network, is_chosen: [Bool]) -> List<List<Branch>> {
  var exits = List.filled(network.node_count, List<Branch>())
  for quantity, Quantity { from, to, .. } in network.quantities {
    if not is_chosen[quantity] or from == to { continue }
    exits[from].push(Branch { node: to, parent: from, quantity, is_forward: true })
    exits[to].push(Branch { node: from, parent: to, quantity, is_forward: false })
  }

  exits
}

// Each unmeasured quantity that isn't a branch makes a cycle with the branches between its ends.
fn find_determined(network: Network, is_unmeasured: [Bool], positions: [Position]) -> List<Bool> {
  var is_determined = List.filled(network.quantities.size, true)
  for index, quantity in network.quantities {
    var deeper = quantity.from, other = quantity.to
    is_branch = [deeper, other].any(node => positions[node].branch?.quantity == index)
    if is_branch or not is_unmeasured[index] { continue }
    is_determined[index] = false
    while deeper != other {
      if positions[deeper].depth < positions[other].depth { swap(edit deeper, edit other) }
      branch = positions[deeper].branch else panic("both ends are in one tree")
      is_determined[branch.quantity] = false
      deeper = branch.parent
    }
  }

  is_determined
}

// Changes the unmeasured volumes so that each node balances, given that each group does. For those
// that aren't determined, this is just one of the answers.
pub fn Forest.fill(self, network: Network, edit volumes: [F64]) {
  var surpluses = network.surpluses(volumes)
  for branch in reverse @branches {
    surplus = surpluses[branch.node]
    volumes[branch.quantity] += if branch.is_forward { -surplus } else { surplus }
    surpluses[branch.parent] += surplus
  }
}

// Raises each negative level or transfer toward zero, as far as that can be done by sending wine
// round cycles of free quantities. That changes no balance, and takes no other below zero.
pub fn lift_negatives(network: Network, is_free: [Bool], edit volumes: [F64]) {
  exits = find_exits(network, is_free)
  floors = network.quantities.map(quantity => if quantity.is_loss { -F64.infinity() } else { 0.0 })
  for index, quantity in network.quantities {
    while is_free[index] and volumes[index] < floors[index] {
      way = find_way(exits, quantity.to, quantity.from, at => volumes[at] > floors[at]) else break
      var liters = -volumes[index]
      for step in way.filter(step => not step.is_forward) {
        liters = min(liters, volumes[step.quantity] - floors[step.quantity])
      }

      volumes[index] += liters
      for step in way {
        volumes[step.quantity] += if step.is_forward { liters } else { -liters }
      }
    }
  }
}

// A shortest way between two nodes, which only goes against a quantity if that can fall.
fn find_way(
  exits: [List<Branch>],
  start: Size,
  goal: Size,
  can_fall: fn(Size) -> Bool,
) -> List<Branch>? {
  var arrivals: List<Branch?> = List.filled(exits.size, none), queue = Deque<Size>(), node = start
  while node != goal {
    for step in exits[node] {
      if step.node == start or arrivals[step.node] is not none { continue }
      if not step.is_forward and not can_fall(step.quantity) { continue }
      arrivals[step.node] = step
      queue.push_back(step.node)
    }

    node = if arrivals[goal] is none { try queue.pop_front() } else { goal }
  }

  var way = List<Branch>()
  while arrivals[node] is some(step) {
    way.push(step)
    node = step.parent
  }

  way
}
