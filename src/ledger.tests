fn is_flagged(liters: Liters, uncertainty: Liters, volume: Int?) -> Bool {
  judge(Measurement { liters, uncertainty }, volume, 3).is_flagged
}

test is_flagged {
  1000, 5, 1015    => false
  1000, 5, 985     => false
  999.999, 5, 1015 => true
  1000, 5, 984     => true
  0.4, 0.001, 1    => false
  0.4, 0.001, 2    => true
  1000, 5, none    => false
}

// A vat that opens with 1000 liters, takes in 50 and 25, gives 100 and should lose 10.4 ± 2.
fn vat_with(loss: Int?, closing: Int?) -> Balance? {
  scope = Scope { kind: :vat, name: "A", from: none, to: none }
  account = Account { scope, opening: 0, inflows: [1, 2], outflows: [3], loss: 4, closing: 5 }
  volumes: List<Int?> = [1000, 50, 25, 100, loss, closing]
  figures = volumes.map(volume => figure_of(Quantity { from: 0, to: 0 }, volume, 3))
  balance_of(account, figures, Measurement { liters: 10.4, uncertainty: 2 }, 10, 3, false)
}

fn loss_and_unexplained(whole_loss: Int) -> (Int, Int)? {
  balance = try vat_with(whole_loss, 975 - whole_loss)
  (balance.loss, balance.unexplained)
}

test loss_and_unexplained {
  16   => (16, 0)
  17   => (10, 7)
  5    => (5, 0)
  -300 => (10, -310)
}

test "a balance with an undetermined quantity is withheld" {
  expect vat_with(10, none) is none and vat_with(none, 965) is none
}
