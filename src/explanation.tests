import ./trials { Mistake, Trial }

// The instruments that are chosen, with their percentages, and the number of mistakes.
fn explained(trial: Trial, seed: u64) -> (List<Text>, Int) {
  cellar = trial.cellar(seed)
  errors = Errors.new(cellar)
  regression = find_explanation(errors, Prices.new(errors))
  instruments = regression.chosen().filter(error => errors.is_instrument(error)).map(error => {
    estimate = regression.estimate(error) else panic("it's chosen")
    "{cellar.instruments[error]} {(100.0 * estimate.amount).to_fixed(2)}"
  })

  (instruments, regression.chosen().size - instruments.size)
}

test "exact records need no explanation" (seed: u64) {
  expect explained(Trial { noise: 0.0 }, seed) == ([], 0)
}

test "one mistake is explained by one mistake" (seed: u64, mistake: Mistake) {
  expect explained(Trial { mistakes: [mistake], noise: 0.0 }, seed) == ([], 1)
}

test "a mistake and another instrument don't bend an instrument's percentage" (
  seed: u64,
  mistake: Mistake,
) {
  offsets: List<(Text, F64)> = [("G1", -2.5), ("M0", each(1.0, 25.0))]
  expect explained(Trial { offsets, mistakes: [mistake], noise: 0.0 }, seed)
    == (["G1 -2.50", "M0 {offsets[1].1.to_fixed(2)}"], 1)
}

// Step by step, these two look like four slips.
test "a gauge that's off is found in a vat that leaks" {
  trial = Trial { offsets: [("G1", -2.5), ("M0", 1.0)], mistakes: [:leak], noise: 0.0 }
  expect explained(trial, 76605091682) == (["G1 -2.50", "M0 1.00"], 1)
}
