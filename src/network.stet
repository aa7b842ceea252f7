// The cellar as the arithmetic sees it. Each node is a balance, where what comes in has to equal
// what goes out, and each quantity is some wine that passes from one node to another.

pub type Liters = Decimal(3)

// Where wine comes from and goes to. It's the one node that needn't balance.
pub const outside: Size = 0

pub data Measurement {
  liters: Liters,              // What the fit goes by, which is after any calibration.
  uncertainty: Liters,         // One standard deviation.
  source: Text = "",           // Where the cellar manager can find it.
  unadjusted: Liters? = none,  // What was recorded, if a calibration covers it.
  instrument: Size? = none,    // Its place in instruments.csv. A loss has none.
} where uncertainty > 0

pub fn Measurement.recorded(self) -> Liters { @unadjusted else @liters }

pub fn Measurement.adjusted(self) -> Liters? {
  if @unadjusted is none { none } else { @liters }
}

// A level in a vat, one end of a transfer, or a loss. Two gauges may measure the same level.
pub data Quantity {
  from: Size,
  to: Size,
  measurements: List<Measurement> = [],
  is_loss: Bool = false,
  name: Text = "",
}

// Every node but the outside has one loss, with one measurement, which leads to the outside. So any
// levels and transfers can be balanced, if at a price.
pub data Network {
  node_count: Size,
  quantities: List<Quantity>,
  metered_twice: List<MeteredTwice> = [],
}

// The quantities of a transfer that one instrument measured at both ends.
pub data MeteredTwice { sent: Size, received: Size, loss: Size }

pub data MeasurementId { quantity: Size, index: Size }

pub fn MeteredTwice.ends(self) -> List<MeasurementId> {
  [MeasurementId { quantity: @sent, index: 0 }, MeasurementId { quantity: @received, index: 0 }]
}

pub fn to_float(liters: Liters) -> F64 { F64(liters.units) / 1000.0 }

// The uncertainty of a sum or a difference of independent figures, to the nearest milliliter.
pub fn combined(uncertainties: [Liters]) -> Liters {
  variance = uncertainties.sum(each => to_float(each).powi(2))
  Liters.from_float(variance.sqrt(), :half_up) else panic("it's in range")
}

// What each node takes in, less what it gives out.
pub fn Network.surpluses(self, volumes: [F64]) -> List<F64> {
  var surpluses = List.filled(@node_count, 0.0)
  for index, quantity in @quantities {
    surpluses[quantity.from] -= volumes[index]
    surpluses[quantity.to] += volumes[index]
  }

  surpluses
}
