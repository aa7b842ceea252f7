// Rounds balanced volumes to whole liters that still balance.
//
// Rounding each to the nearest would leave some nodes a liter over or short. So each such liter is
// sent on to a node that needs it, or to the outside, by rounding the quantities on its way in the
// other direction. A flow that balances in fractions always has such a way.

import ./fit { tolerance }
import ./network { Network, outside }

// A sum that's further off than this is rounded again. It's under a liter, so that a sum that's all
// but whole isn't left at the next number.
const max_sum_error = 0.99

// Rounds each volume down or up, and each of the `sums` of losses too. Two sums may only overlap if
// the later one is part of the earlier.
pub fn round_balanced(network: Network, volumes: [F64], sums: [List<Size>] = []) -> List<Int> {
  // What the fit let pass as zero mustn't be rounded down to -1.
  exact = volumes.map(volume => if -tolerance <= volume < 0.0 { 0.0 } else { volume })
  var rounding = Rounding.nearest(network, exact)

  // Settling first means that no liter moves for a sum that's already right.
  rounding.settle()
  for losses in sums { rounding.add_sum(losses) }
  rounding.settle()
  copy rounding.whole[..volumes.size]
}

type Rounding {
  exact: List<F64>,
  whole: List<Int>,
  ends: List<Ends>,
  surpluses: List<Int>,        // What each node takes in, less what it gives out.
  touching: List<List<Size>>,  // Each node's quantities.
}

data Ends { from: Size, to: Size }

// A change of one liter to a quantity, which takes a search from one of its ends to the other.
data Step { quantity: Size, change: Int, from: Size, to: Size }

pub fn nearest_liter(volume: F64) -> Int {
  volume.round().to_int() else panic("a volume is a finite number")
}

fn Rounding.nearest(network: Network, exact: [F64]) -> Rounding {
  whole = exact.map(nearest_liter)
  var surpluses = List.filled(network.node_count, 0)
  var touching = List.filled(network.node_count, List<Size>())
  for index, quantity in network.quantities {
    surpluses[quantity.from] -= whole[index]
    surpluses[quantity.to] += whole[index]
    touching[quantity.from].push(index)
    touching[quantity.to].push(index)
  }

  ends = network.quantities.map(quantity => Ends { from: quantity.from, to: quantity.to })
  Rounding { exact, whole, ends, surpluses, touching }
}

// Leads some losses into a new node. Their sum flows on from there, as one more quantity to round.
fn Rounding.add_sum(edit self, losses: [Size]) {
  (junction, sum, onward) = (@touching.size, @ends.size, @ends[losses[0]].to)
  for loss in losses {
    if @ends[loss].to != onward { panic("a sum is part of any earlier one that it overlaps") }
    @ends[loss].to = junction
  }

  @touching[onward].retain(at => @ends[at].to != junction)
  @touching[onward].push(sum)
  @touching.push(losses + [sum])
  @ends.push(Ends { from: junction, to: onward })

  (exact, so_far) = (losses.sum(loss => @exact[loss]), losses.sum(loss => @whole[loss]))
  whole = if (F64(so_far) - exact).abs() <= max_sum_error { so_far } else { nearest_liter(exact) }
  @exact.push(exact)
  @whole.push(whole)
  @surpluses.push(so_far - whole)
  @surpluses[onward] += whole - so_far
}

fn Rounding.settle(edit self) {
  for node in 1..@surpluses.size {
    while @surpluses[node] != 0 { @send_liter(node) }
  }
}

// Passes one liter of a node's surplus or shortage on.
fn Rounding.send_liter(edit self, start: Size) {
  sign = @surpluses[start].sign()
  for step in @cheapest_way(start, sign) {
    @whole[step.quantity] += step.change
    @surpluses[step.from] -= sign
    @surpluses[step.to] += sign
  }
}

// Dijkstra's search, which ends at the outside or at a node that's off in the other direction.
fn Rounding.cheapest_way(self, start: Size, sign: Int) -> List<Step> {
  var arrivals = Map<Size, Step>(), queue = Heap<(F64, Step)>(), node = start, cost = 0.0
  while node != outside and @surpluses[node].sign() != -sign {
    for index in @touching[node] {
      quantity = @ends[index]
      (change, to) = if quantity.from == node {
        (sign, quantity.to)
      } else {
        (-sign, quantity.from)
      }

      price = @price(index, change) else continue
      queue.push(
        (cost + price, Step { quantity: index, change, from: node, to }),
        (a, b) => a.0 < b.0,
      )
    }

    loop {
      (total, step) = queue.pop((a, b) => a.0 < b.0) else panic("the exact volumes balance")
      if step.to == start or arrivals.has(step.to) { continue }
      arrivals[step.to] = step
      node = step.to
      cost = total
      break
    }
  }

  var way = List<Step>()
  while arrivals.get(node) is some(step) {
    way.push(step)
    node = step.from
  }

  way
}

// A change has to cross the exact volume. Its price soars as that nears the present whole number,
// so that a loss of 0.001 liters becomes 1 only as a last resort.
fn Rounding.price(self, quantity: Size, change: Int) -> F64? {
  distance = (@exact[quantity] - F64(@whole[quantity])) * F64(change)
  if distance > 0.0 { (1.0 - distance) / distance } else { none }
}
