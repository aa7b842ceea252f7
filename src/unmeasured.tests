import ./network { Quantity }

fn network_of(node_count: Size, ends: [(Size, Size)]) -> Network {
  Network { node_count, quantities: ends.map(((from, to)) => Quantity { from, to }) }
}

test "unmeasured quantities in a row follow from the measured ones" {
  cellar = network_of(3, [(0, 1), (1, 2), (1, 0), (0, 2)])
  forest = Forest.new(cellar, [false, true, false, true])
  var volumes: List<F64> = [100.0, 0.0, 30.0, 0.0]
  forest.fill(cellar, edit volumes)
  expect volumes == [100.0, 70.0, 30.0, -70.0]
  expect forest.group_count == 1 and forest.is_determined == [true, true, true, true]
}

test "two unmeasured quantities side by side aren't determined, but the next one is" {
  forest = Forest.new(network_of(4, [(0, 1), (1, 2), (1, 2), (2, 3)]), [false, true, true, true])
  expect forest.is_determined == [true, false, false, true]
  expect forest.groups == [0, 1, 1, 1]
}

type Node = Size where it < 5
type Ends = List<(Node, Node)> where it.size <= 8

test "a quantity is determined unless the others join its ends" (ends: Ends) {
  cellar = network_of(5, ends.map(((from, to)) => (Size(from), Size(to))))
  forest = Forest.new(cellar, List.filled(ends.size, true))
  for index, (start, goal) in ends {
    var reached = Set.of([start])
    for _ in 0..5 {
      for other, (from, to) in ends {
        if other != index and (reached.has(from) or reached.has(to)) { reached.extend([from, to]) }
      }
    }

    expect forest.is_determined[index] == not reached.has(goal)
  }
}

test "a negative volume is lifted by those beside it, as far as they have wine to give" {
  cellar = network_of(3, [(1, 2), (1, 2), (1, 2), (1, 2), (2, 1)])
  var volumes: List<F64> = [-50.0, 20.0, 10.0, 100.0, 0.0]
  lift_negatives(cellar, [true, true, true, false, false], edit volumes)
  expect volumes == [-20.0, 0.0, 0.0, 100.0, 0.0]

  lift_negatives(cellar, [true, true, true, false, true], edit volumes)
  expect volumes == [0.0, 0.0, 0.0, 100.0, 20.0]
}
