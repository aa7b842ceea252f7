// Works out the quantities that nothing measured. They join nodes into groups, each of which acts
// as one balance. Within a group, a quantity follows from the balances unless it's on a cycle of
// unmeasured ones, since any amount could go round that cycle unseen.

import ./network { Network }

// A spanning tree of each group.
pub type Forest {
  pub readonly groups: List<Size>,  // Each node's group. The outside's is 0.
  pub readonly group_count: Size,
  pub readonly is_determined: List<Bool>,  // For each quantity, measured or not.
  branches: List<Branch>,                  // A parent's branch comes before its children's.
}

data Branch { node: Size, parent: Size, quantity: Size }
data Position { group: Size, depth: Int, branch: Branch? }

pub fn Forest.new(network: Network, is_unmeasured: [Bool]) -> Forest {
  var exits = List.filled(network.node_count, List<Branch>())
  for index, quantity in network.quantities {
    if not is_unmeasured[index] { continue }
    exits[quantity.from].push(Branch { node: quantity.to, parent: quantity.from, quantity: index })
    exits[quantity.to].push(Branch { node: quantity.from, parent: quantity.to, quantity: index })
  }

  var found: List<Position?> = List.filled(network.node_count, none)
  var branches = List<Branch>(), group_count: Size = 0, queue = Deque<(Size, Int)>()
  for root in 0..network.node_count {
    if found[root] is not none { continue }
    found[root] = Position { group: group_count, depth: 0, branch: none }
    queue.push_back((root, 0))
    while queue.pop_front() is some((node, depth)) {
      for branch in exits[node] {
        if found[branch.node] is not none { continue }
        found[branch.node] = Position { group: group_count, depth: depth + 1, branch }
        branches.push(branch)
        queue.push_back((branch.node, depth + 1))
      }
    }

    group_count += 1
  }

  positions = found.map(position => position else panic("every node was visited"))
  Forest {
    groups: positions.map(position => position.group),
    group_count,
    is_determined: find_determined(network, is_unmeasured, positions),
    branches,
  }
}

// Each unmeasured quantity that isn't a branch makes a cycle with the branches between its ends.
fn find_determined(network: Network, is_unmeasured: [Bool], positions: [Position]) -> List<Bool> {
  var is_determined = List.filled(network.quantities.size, true)
  for index, quantity in network.quantities {
    var deeper = quantity.from, other = quantity.to
    is_branch = [deeper, other].any(node => positions[node].branch?.quantity == index)
    if is_branch or not is_unmeasured[index] { continue }
    is_determined[index] = false
    while deeper != other {
      if positions[deeper].depth < positions[other].depth { swap(edit deeper, edit other) }
      branch = positions[deeper].branch else panic("both ends are in one tree")
      is_determined[branch.quantity] = false
      deeper = branch.parent
    }
  }

  is_determined
}

// Changes the unmeasured volumes so that each node balances, given that each group does. For those
// that aren't determined, this is just one of the answers.
pub fn Forest.fill(self, network: Network, edit volumes: [F64]) {
  var surpluses = network.surpluses(volumes)
  for branch in reverse @branches {
    surplus = surpluses[branch.node]
    leaves_node = network.quantities[branch.quantity].from == branch.node
    volumes[branch.quantity] += if leaves_node { surplus } else { -surplus }
    surpluses[branch.parent] += surplus
  }
}
