// Cuts a large network down to the balances around some quantities, which is far quicker to fit.
// The others are left out, as if they were the outside, so nothing is asked of the part that isn't
// also asked of the whole.

import ./network { Network, Quantity, outside }

// Keeps the `count` nearest nodes, and any that `is_unmeasured` quantities join to those, since an
// error passes through such a one undiminished. Quantities keep their numbers, and those that are
// left out have no measurements.
pub fn around(network: Network, centers: [Size], is_unmeasured: [Bool], count: Size) -> Network {
  numbers = number_nearest(network, centers, is_unmeasured, count)
  quantities = List.filled_by(network.quantities.size, at => {
    quantity = network.quantities[at]
    from = numbers[quantity.from]
    to = numbers[quantity.to]

    // A center is in no balance if it's the level of a vat that was only read once.
    if from == outside and to == outside and not centers.has(at) {
      Quantity { from, to }
    } else {
      Quantity { ..quantity, from, to }
    }
  })

  Network { node_count: numbers.count(number => number != outside) + 1, quantities }
}

// The measured quantities in the centers' balances, or in any that unmeasured wine joins to those.
pub fn measured_beside(network: Network, centers: [Size], is_unmeasured: [Bool]) -> Set<Size> {
  var found = Set<Size>()
  for at, quantity in around(network, centers, is_unmeasured, 0).quantities {
    if not quantity.measurements.is_empty() { found.add(at) }
  }

  found
}

// Each node's new number, which is the outside's if it's left out.
fn number_nearest(
  network: Network,
  centers: [Size],
  is_unmeasured: [Bool],
  count: Size,
) -> List<Size> {
  var exits = List.filled(network.node_count, List<(Size, Bool)>())
  for index, quantity in network.quantities {
    exits[quantity.from].push((quantity.to, is_unmeasured[index]))
    exits[quantity.to].push((quantity.from, is_unmeasured[index]))
  }

  var numbers = List.filled(network.node_count, outside), kept: Size = 0
  var needed = centers.flat_map(at => [network.quantities[at].from, network.quantities[at].to])
  var wanted = Deque<Size>()
  loop {
    if needed.is_empty() and kept >= count { return numbers }
    node = needed.pop() else wanted.pop_front() else return numbers
    if node == outside or numbers[node] != outside { continue }
    kept += 1
    numbers[node] = kept
    for (next, is_needed) in exits[node] {
      if is_needed { needed.push(next) } else { wanted.push_back(next) }
    }
  }
}
