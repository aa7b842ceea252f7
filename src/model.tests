// A slow, plain version of the fit and of what makes a suspect, for other tests to judge by. It
// shares only its types with the program, and has to stay that way.
//
// Its unknowns are the levels and transfers, and each loss is whatever its balance leaves over.
// That makes an ordinary least-squares problem, with a row for each measurement.

import math { tau }
import ./network { MeasurementId, Network }

pub data Answer {
  volumes: List<F64>,
  misfit: F64,  // The sum of (correction / uncertainty)².
  held: List<Size>,
  zero_count: Int,  // How many bounded volumes are zero, whether or not they had to be held.
  // The root of the misfit that each measurement's removal would save, with the same ones held.
  scores: Map<MeasurementId, F64>,
}

data Row { id: MeasurementId, liters: F64, uncertainty: F64 }

// A change to the volumes, and what it does to each row, in standard deviations.
data Move { volumes: List<F64>, rows: List<F64> }

// A quantity is undetermined if wine could go round through it without passing any measurement.
pub fn is_determined(network: Network, set_aside: [MeasurementId], quantity: Size) -> Bool {
  measured = Set.of(rows_of(network, set_aside).map(row => row.id.quantity))
  if measured.has(quantity) { return true }
  var reached = Set.of([network.quantities[quantity].from]), count = 0
  while count < reached.size {
    count = reached.size
    for at, other in network.quantities {
      if at == quantity or measured.has(at) { continue }
      if reached.has(other.from) or reached.has(other.to) { reached.extend([other.from, other.to]) }
    }
  }

  not reached.has(network.quantities[quantity].to)
}

// No level or transfer may be negative, whether or not the records determine it.
pub fn bounds(network: Network) -> List<Size> { unknowns(network) }

// The two ends of each transfer that one instrument measured, going by what the report calls them.
pub fn ends_by_one_meter(network: Network) -> List<List<MeasurementId>> {
  var ends = Map<(Text, Text), List<MeasurementId>>()
  for quantity, each in network.quantities {
    transfer = each.name.cut(' ').0
    if not each.name.contains(" leaving ") and not each.name.contains(" reaching ") { continue }
    meter = (each.measurements.first() else continue).source.cut(',').0
    ends.get_or_insert(("{transfer}", "{meter}"), []).push(MeasurementId { quantity, index: 0 })
  }

  ends.values().filter(ids => ids.size == 2)
}

// Walks downhill from volumes that are all positive. One that reaches zero on the way is held
// there, until the misfit's slope says that it should rise. The `shifted` measurements may all be
// wrong by one amount.
pub fn best_fit(
  network: Network,
  set_aside: [MeasurementId],
  bounded: [Size] = [],
  shifted: [MeasurementId] = [],
) -> Answer {
  rows = rows_of(network, set_aside)
  shift = Move {
    volumes: List.filled(network.quantities.size, 0.0),
    rows: rows.map(row => if shifted.has(row.id) { 1.0 / row.uncertainty } else { 0.0 }),
  }

  moves = Map.of(unknowns(network), at => (at, one_more_liter(network, rows, at)))
  var volumes = List.filled(network.quantities.size, 0.0), held = List<Size>()
  for _, move in moves { add(edit volumes, move.volumes, 1.0) }
  loop {
    free = moves.filter_map((at, move) => if held.has(at) { none } else { move })
    basis = orthonormal(free + [shift])
    errors = rows.map(row => (volumes[row.id.quantity] - row.liters) / row.uncertainty)
    goal = reduced(Move { volumes, rows: errors }, basis)
    negative = bounded.filter(at => goal.volumes[at] < -1e-9)
    if negative.min_by(at => volumes[at] / (volumes[at] - goal.volumes[at])) is some(first) {
      share = volumes[first] / (volumes[first] - goal.volumes[first])
      for at, edit volume in volumes { volume += share * (goal.volumes[at] - volume) }
      add(edit volumes, one_more_liter(network, rows, first).volumes, -volumes[first])
      held.push(first)
      continue
    }

    slopes = held.map(at => dot(one_more_liter(network, rows, at).rows, goal.rows))
    if slopes.find_where(slope => slope < -1e-7) is some(rising) {
      held.remove(rising)
      continue
    }

    scores = scores_of(rows, goal.rows, basis)
    misfit = dot(goal.rows, goal.rows)
    zero_count = bounded.count(at => goal.volumes[at] < 1e-4)
    return Answer { volumes: goal.volumes, misfit, held, zero_count, scores }
  }
}

pub fn Answer.score(self, id: MeasurementId) -> F64 { @scores.get(id) else 0.0 }

pub fn Answer.top_score(self) -> F64 { @scores.values().max() else 0.0 }

// The bar for a suspect rises with the number of scores, which depends on which of the volumes at
// zero are taken to be held. So these two are both false in the sliver where that would decide it.
pub fn Answer.has_suspect(self) -> Bool {
  is_beyond_chance(@top_score(), max(@scores.size + @zero_count, 1))
}

pub fn Answer.is_sound(self) -> Bool {
  not is_beyond_chance(@top_score(), max(@scores.size - @zero_count, 1))
}

// Whether the worst of so many sound measurements would score that in less than 1 run in 100. The
// area under the normal curve's tail is found by Simpson's rule.
pub fn is_beyond_chance(score: F64, check_count: Int) -> Bool {
  var area = 0.0
  for step in 0..400 {
    weight = if step == 0 { 1.0 } else if step % 2 == 1 { 4.0 } else { 2.0 }
    area += weight * (-(score + 0.01 * F64(step)).powi(2) / 2.0).exp() * 0.01 / 3.0
  }

  2.0 * area / tau.sqrt() * F64(check_count) < 0.01
}

// What the records, and each thing that may be wrong with them, leave once they're balanced. Each
// is a list of corrections in standard deviations, with nothing held at zero.
pub data Leftovers {
  records: List<F64>,
  instruments: Map<Text, List<F64>>,  // For all of an instrument's figures.
  mistakes: List<List<F64>>,
}

// This goes by what the report calls things, and supposes that a vat's balances are equally long.
pub fn leftovers(network: Network) -> Leftovers {
  rows = rows_of(network, [])
  basis = orthonormal(unknowns(network).map(at => one_more_liter(network, rows, at)))
  var instruments = Map<Text, List<MeasurementId>>(), leaks = Map<Text, List<MeasurementId>>()
  for Row { id, .. } in rows {
    quantity = network.quantities[id.quantity]
    if not quantity.is_loss {
      instruments.get_or_insert(quantity.measurements[id.index].source.cut(',').0, []).push(id)
    } else if quantity.name.cut_text(" from ") is (vat, some(_)) {
      leaks.get_or_insert(vat, []).push(id)
    }
  }

  singles: List<List<MeasurementId>> = rows.map(row => [row.id])
  Leftovers {
    records: leftover(rows, basis, row => row.liters),
    instruments: Map.of(instruments.entry_list(), entry => {
      (
        entry.key,
        leftover(rows, basis, row => if entry.value.has(row.id) { row.liters } else { 0.0 }),
      )
    }),
    mistakes: (singles + ends_by_one_meter(network) + leaks.values()).map(ids => {
      leftover(rows, basis, row => if ids.has(row.id) { 1.0 } else { 0.0 })
    }),
  }
}

// The percentage whose calibration would leave the least, if any makes a difference.
pub fn Leftovers.percent(self, instrument: [F64]) -> F64? {
  if dot(instrument, instrument) < 1e-9 { return none }
  share = dot(@records, instrument) / dot(instrument, instrument)
  100.0 * share / (1.0 - share)
}

// The root of the misfit that one error would save, with some others allowed for.
pub fn Leftovers.score(self, error: [F64], others: [List<F64>] = []) -> F64 {
  basis = orthonormal(others
    .filter(each => dot(each, each) > 1e-9)
    .map(rows => Move { volumes: [], rows }))
  rest = reduced(Move { volumes: [], rows: error }, basis).rows
  if dot(rest, rest) < 1e-6 { 0.0 } else { dot(rest, @records).abs() / dot(rest, rest).sqrt() }
}

fn leftover(rows: [Row], basis: [Move], liters: fn(Row) -> F64) -> List<F64> {
  reduced(Move { volumes: [], rows: rows.map(row => liters(row) / row.uncertainty) }, basis).rows
}

fn rows_of(network: Network, set_aside: [MeasurementId]) -> List<Row> {
  var rows = List<Row>()
  for quantity in 0..network.quantities.size {
    for index, each in network.quantities[quantity].measurements {
      id = MeasurementId { quantity, index }
      liters = F64(each.liters.units) / 1000.0
      uncertainty = F64(each.uncertainty.units) / 1000.0
      if not set_aside.has(id) { rows.push(Row { id, liters, uncertainty }) }
    }
  }

  rows
}

fn unknowns(network: Network) -> List<Size> {
  List
    .filled_by(network.quantities.size, at => Size(at))
    .filter(at => not network.quantities[at].is_loss)
}

fn one_more_liter(network: Network, rows: [Row], quantity: Size) -> Move {
  moved = network.quantities[quantity]
  var volumes = List.filled(network.quantities.size, 0.0)
  volumes[quantity] = 1.0
  for at, other in network.quantities {
    if other.is_loss and other.from == moved.from { volumes[at] -= 1.0 }
    if other.is_loss and other.from == moved.to { volumes[at] += 1.0 }
  }

  Move { volumes, rows: rows.map(row => volumes[row.id.quantity] / row.uncertainty) }
}

// Gram and Schmidt's method. It drops a move that does nothing to the rows that the others can't.
fn orthonormal(moves: [Move]) -> List<Move> {
  var basis = List<Move>()
  for move in moves {
    rest = reduced(move, basis)
    size = dot(rest.rows, rest.rows).sqrt()
    if size <= 1e-9 * dot(move.rows, move.rows).sqrt() { continue }
    basis.push(Move {
      volumes: rest.volumes.map(x => x / size),
      rows: rest.rows.map(x => x / size),
    })
  }

  basis
}

// Brings a move's rows as near to zero as the basis can. A second pass removes rounding errors.
fn reduced(take move: Move, basis: [Move]) -> Move {
  for _ in 0..2 {
    for unit in basis {
      overlap = dot(move.rows, unit.rows)
      if overlap == 0.0 { continue }
      add(edit move.rows, unit.rows, -overlap)
      add(edit move.volumes, unit.volumes, -overlap)
    }
  }

  move
}

// Removing a measurement is the same as allowing a move that changes only its row. If the basis
// can do that already, nothing else bears on it, and it has no score.
fn scores_of(rows: [Row], errors: [F64], basis: [Move]) -> Map<MeasurementId, F64> {
  var scores = Map<MeasurementId, F64>()
  for row in rows {
    alone = rows.map(other => if other.id == row.id { 1.0 } else { 0.0 })
    rest = reduced(Move { volumes: [], rows: alone }, basis).rows
    size = dot(rest, rest).sqrt()
    if size > 1e-9 { scores[row.id] = dot(rest, errors).abs() / size }
  }

  scores
}

fn dot(left: [F64], right: [F64]) -> F64 {
  var sum = 0.0
  for at, x in left { sum += x * right[at] }
  sum
}

fn add(edit sums: [F64], terms: [F64], factor: F64) {
  for at, edit sum in sums { sum += factor * terms[at] }
}

// These are from tables of the normal distribution.
test is_beyond_chance {
  2.5758, 1   => false
  2.5759, 1   => true
  3.8905, 100 => false
  3.8906, 100 => true
}
