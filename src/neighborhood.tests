import ./fit { find_unmeasured, fit }
import ./samples { loss, measured, random_network }

// Node 1 leads to node 2, and so on to node 5. Nothing measured what went from 3 to 4.
fn chain() -> Network {
  flows: List<Quantity> = [
    measured(1, 2, 10, 1),
    measured(2, 3, 20, 1),
    Quantity { from: 3, to: 4 },
    measured(4, 5, 40, 1),
  ]
  Network { node_count: 6, quantities: flows + List.filled_by(5, at => loss(Size(at + 1), 0, 1)) }
}

fn kept_losses(count: Size) -> List<Bool> {
  part = around(chain(), [0], find_unmeasured(chain(), Set()), count)
  part.quantities[4..].map(quantity => not quantity.measurements.is_empty())
}

test "the centers are always kept, and an unmeasured quantity is never cut" {
  expect kept_losses(0) == [true, true, false, false, false]
  expect kept_losses(2) == [true, true, false, false, false]
  expect kept_losses(3) == [true, true, true, true, false]
  expect kept_losses(5) == [true, true, true, true, true]
}

test "volumes that balance the whole balance a part" (seed: u64, count: u8) {
  whole = random_network(seed)
  part = around(whole, [0], find_unmeasured(whole, Set()), Size(count % 8))
  surpluses = part.surpluses(fit(whole, Set()).volumes)
  expect surpluses.size > 1 and surpluses.all(surplus => surplus.is_near(0.0, 1e-9))
}
