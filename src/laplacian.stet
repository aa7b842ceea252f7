// Solves the equations of a weighted least-squares fit on a network, which are also those of an
// electrical circuit: each node's surplus drains to node 0, the ground, through weighted links.
//
// Nodes are eliminated one at a time, and then restored in reverse. `solve` only works out
// differences between linked nodes, and never a node's own potential, since subtracting two
// potentials would lose every digit when one instrument is a million times as accurate as another.

import ./libm { Libm }

// A link of weight 0 carries nothing, and only asks for the gap between its ends.
pub data Link { from: Size, to: Size, weight: F64 }

pub data Gap {
  difference: F64,  // The potential at `from` less that at `to`. The flow is the weight times this.
  resistance: F64,  // The difference that one unit, sent from end to end, would make.
}

// Returns the gap across each link. Links of positive weight have to join every node to the ground.
pub fn solve(surpluses: [F64], links: [Link]) -> List<Gap> {
  require surpluses.size > 0

  circuit = Circuit.new(surpluses.size, links)
  pending = circuit.drained(surpluses)
  Circuit { plan, weights, .. } = circuit
  var gaps = List.filled(weights.size, Gap { difference: 0.0, resistance: 0.0 })
  for turn in reverse 0..surpluses.size - 1 {
    restore(plan, turn, weights, pending[turn], edit gaps)
  }

  links.map(link => {
    if link.from == link.to { return Gap { difference: 0.0, resistance: 0.0 } }
    gap = gaps[plan.slot(link)]
    is_forward = plan.turns[link.from] < plan.turns[link.to]
    if is_forward { gap } else { Gap { ..gap, difference: -gap.difference } }
  })
}

// The links once every node is eliminated, which serve for any surpluses.
pub type Circuit {
  plan: Plan,
  weights: List<F64>,  // For each slot.
  totals: List<F64>,   // For each turn but the ground's, the sum of its weights.
}

pub fn Circuit.new(node_count: Size, links: [Link]) -> Circuit {
  require node_count > 0

  plan = Plan.new(node_count, links)
  var weights = List.filled(plan.later.size, 0.0), totals = List<F64>()
  for link in links {
    if link.from != link.to { weights[plan.slot(link)] += link.weight }
  }

  for turn in 0..node_count - 1 { totals.push(eliminate(plan, turn, edit weights)) }
  Circuit { plan, weights, totals }
}

// Each node's potential. This is far quicker than `solve`, but a gap that's worked out from these
// is only accurate beside the potentials at its ends, and not beside its own size.
pub fn Circuit.potentials(self, surpluses: [F64]) -> List<F64> {
  pending = @drained(surpluses)
  var by_turn = List.filled(surpluses.size, 0.0)
  for turn, total in reverse @totals {
    var sum = pending[turn]
    for slot in @plan.starts[turn]..@plan.starts[turn + 1] {
      sum += @weights[slot] * by_turn[@plan.later[slot]]
    }

    by_turn[turn] = sum / total
  }

  @plan.turns.map(turn => by_turn[turn])
}

// The surplus that each node has at its turn, when it's shared among its neighbors.
fn Circuit.drained(self, surpluses: [F64]) -> List<F64> {
  var pending = List.filled(surpluses.size, 0.0)
  for node, surplus in surpluses { pending[@plan.turns[node]] = surplus }
  for turn, total in @totals {
    surplus = pending[turn]
    if surplus == 0.0 { continue }
    for slot in @plan.starts[turn]..@plan.starts[turn + 1] {
      pending[@plan.later[slot]] += @weights[slot] / total * surplus
    }
  }

  pending
}

// Replaces a node with direct links between its neighbors. Returns the total of its own weights.
fn eliminate(plan: Plan, turn: Size, edit weights: [F64]) -> F64 {
  own = copy weights[plan.starts[turn]..plan.starts[turn + 1]]
  total = own.sum()
  shares = own.map(weight => weight / total)
  slots = plan.slots_among_neighbors(turn)
  var triangle = slots.map(slot => weights[slot])
  Libm.add_products(edit triangle, own, shares)
  for i, slot in slots { weights[slot] = triangle[i] }
  total
}

// Works out the gaps from an eliminated node to its neighbors, from the gaps among those.
fn restore(plan: Plan, turn: Size, weights: [F64], surplus: F64, edit gaps: [Gap]) {
  own = weights[plan.starts[turn]..plan.starts[turn + 1]]
  total = own.sum()
  shares = own.map(weight => weight / total)

  // These are the mean gaps from each neighbor to the others.
  slots = plan.slots_among_neighbors(turn)
  differences = Libm.multiply(slots.map(slot => gaps[slot].difference), -1.0, shares)
  resistances = Libm.multiply(slots.map(slot => gaps[slot].resistance), 1.0, shares)

  var spread = 0.0
  for i, share in shares { spread += share * resistances[i] / 2.0 }
  for i in 0..own.size {
    gaps[plan.starts[turn] + i] = Gap {
      difference: surplus / total - differences[i],
      resistance: 1.0 / total + (resistances[i] - spread),
    }
  }
}

// The order of elimination, and a slot for each link that exists at any point in it.
type Plan {
  turns: List<Size>,   // When each node is eliminated. The ground's turn is the last.
  starts: List<Size>,  // Where each turn's slots begin.
  later: List<Size>,   // For each slot, the later end's turn. These rise within a turn.
}

// Takes the node with the fewest neighbors each time, which keeps the added links few.
fn Plan.new(node_count: Size, links: [Link]) -> Plan {
  var neighbors = sorted_neighbors(node_count, links), order = List<Size>()
  var is_done = List.filled(node_count, false), queue = Heap<(Int, Size)>()
  for node in 1..node_count { queue.push((neighbors[node].size, node), (a, b) => a < b) }
  while queue.pop((a, b) => a < b) is some((count, node)) {
    if is_done[node] or count != neighbors[node].size { continue }
    is_done[node] = true
    order.push(node)
    around = copy neighbors[node]
    for other in around {
      if other == 0 { continue }
      neighbors[other] = union_without(neighbors[other], around, node, other)
      queue.push((neighbors[other].size, other), (a, b) => a < b)
    }
  }

  var turns: List<Size> = List.filled(node_count, Size(order.size))
  for turn, node in order { turns[node] = turn }

  var starts: List<Size> = [0], later = List<Size>()
  for node in order {
    later.append(neighbors[node].map(other => turns[other]).sorted())
    starts.push(later.size)
  }

  Plan { turns, starts, later }
}

fn sorted_neighbors(node_count: Size, links: [Link]) -> List<List<Size>> {
  var neighbors = List.filled(node_count, List<Size>())
  for link in links {
    if link.from == link.to { continue }
    neighbors[link.from].push(link.to)
    neighbors[link.to].push(link.from)
  }

  for edit list in neighbors {
    list.sort()
    list.dedup()
  }

  neighbors
}

// Merges two sorted lists of nodes, and leaves two nodes out.
fn union_without(left: [Size], right: [Size], first: Size, second: Size) -> List<Size> {
  var merged = List<Size>(), i = 0, j = 0
  merged.reserve(left.size + right.size)
  while i < left.size or j < right.size {
    is_left = j == right.size or (i < left.size and left[i] <= right[j])
    node = if is_left { left[i] } else { right[j] }
    if j < right.size and right[j] == node { j += 1 }
    if is_left { i += 1 }
    if node != first and node != second { merged.push(node) }
  }

  merged
}

fn Plan.neighbors(self, turn: Size) -> [Size] { @later[@starts[turn]..@starts[turn + 1]] }

fn Plan.slot(self, link: Link) -> Int {
  first = min(@turns[link.from], @turns[link.to])
  second = max(@turns[link.from], @turns[link.to])
  @starts[first] + @neighbors(first).partition_point(turn => turn < second)
}

// The slot of the link between each pair of a turn's neighbors, in the order of a triangle.
fn Plan.slots_among_neighbors(self, turn: Size) -> List<Int> {
  neighbors = @neighbors(turn)
  var slots = List<Int>()
  slots.reserve(neighbors.size * (neighbors.size - 1) / 2)
  for i in 0..neighbors.size - 1 {
    var slot: Int = @starts[neighbors[i]]
    for other in neighbors[i + 1..] {
      while @later[slot] != other { slot += 1 }
      slots.push(slot)
      slot += 1
    }
  }

  slots
}
