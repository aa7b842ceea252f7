import random
import ./model
import ./samples { all_ids, one_vat, random_network }

// An error in one figure is the same as setting that figure aside, which the model can do.
fn each_figure(misfit: Misfit) -> Regression {
  Regression.new(misfit, misfit.slips(List.filled_by(misfit.recorded.size, at => [Size(at)])))
}

test "an amount is the gap that an error would close, and its twins are its rivals" {
  misfit = Misfit.new(one_vat(1000, 870))
  var regression = each_figure(misfit)
  expect regression.unexplained.is_near(16.0, 1e-9) and regression.choose(misfit, 0)
  estimate = regression.estimate(0) else panic("it's chosen")
  expect estimate.amount.is_near(120.0, 1e-9) and estimate.deviation.is_near(30.0, 1e-9)
  expect regression.rivals(0, 0.001).map(rival => (rival.error, rival.estimate.amount.round()))
    == [(1, -120.0), (2, -120.0)]
  expect not regression.choose(misfit, 1) and regression.chosen() == [0]
}

test "after any choices and drops, the scores and the rivals are the model's" (seed: u64) {
  var rng = random.new(seed)
  network = random_network(seed)
  (misfit, ids) = (Misfit.new(network), all_ids(network))
  var regression = each_figure(misfit)
  for _ in 0..rng.below(12) {
    error = Size(rng.below(ids.size))
    if regression.has(error) {
      regression.drop(error)
    } else {
      _ = regression.choose(misfit, error)
    }
  }

  chosen = regression.chosen()
  set_aside = chosen.map(error => ids[error])
  best = model.best_fit(network, set_aside)
  expect regression.unexplained.is_near(best.misfit, 1e-3)
  for error, id in ids {
    if not chosen.has(error) { expect regression.score(error).is_near(best.score(id), 1e-3) }
  }

  first = chosen.first() else return
  others = set_aside[1..]
  before = model.best_fit(network, others)
  expect regression.score(first).is_near(before.score(ids[first]), 1e-3)
  everything = List.filled_by(ids.size, at => Shift { figure: at, liters: misfit.recorded[at] })
  expect regression.estimate(first) is some(whole)
    and regression.effect_of(misfit, everything, first).is_near(whole.amount, 1e-3)

  rivals = regression.rivals(first, 3.0)
  for error, id in ids {
    if chosen.has(error) or not before.scores.has(id) { continue }
    left = model.best_fit(network, others + [id]).score(ids[first])
    found = rivals.first_where(rival => rival.error == error)
    behind = model.best_fit(network, others + [id]).misfit - best.misfit
    expect if found is some(rival) {
      rival.left.is_near(left, 1e-2) and rival.behind.is_near(behind, 1e-2)
    } else {
      left > 2.99 and behind > 8.99
    }
  }
}
