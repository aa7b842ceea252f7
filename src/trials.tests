// Cellars whose instruments and mistakes are known, for the tests of finding them.

import random
import ./cellar { Cellar }
import ./samples { cellar_of, day_text, hour_text }

pub data Trial {
  vat_count: Size = 4,
  day_count: Size = 8,
  // How many percent high some instruments read. Vat n has the gauge Gn, and the meters are M0 and
  // M1.
  offsets: List<(Text, F64)> = [],
  mistakes: List<Mistake> = [],
  noise: F64 = 1.0,  // In standard deviations.
}

pub type Mistake = reading | transfer_end | both_ends | theft | leak

// Each vat is read daily and should lose 5 liters, and each day it gives wine to another vat or to
// the outside, or takes some from there. A transfer is metered at one end or at both.
pub fn Trial.cellar(self, seed: u64) -> Cellar {
  var rng = random.new(seed), readings = "", transfers = "", losses = ""
  var levels = List.filled_by(@vat_count, _ => 20_000.0 + 20_000.0 * rng.float())
  slips = @mistakes.map(kind => {
    liters = (200.0 + 3000.0 * rng.float().powi(2)) * if rng.chance(0.5) { 1.0 } else { -1.0 }
    Slip { kind, vat: rng.below(@vat_count), day: rng.below(@day_count), liters }
  })

  for day in 0..=@day_count {
    for vat, level in levels {
      liters = @reads("G{vat}", level + wrong(slips, :reading, vat, day), 10.0 * rng.normal())
      readings.add("V{vat},{day_text(day)},{liters},G{vat}\n")
    }

    if day == @day_count { break }
    for vat in 0..@vat_count {
      other = rng.below(@vat_count)
      is_delivery = levels[vat] < 15_000.0
      moved = 4000.0 + 6000.0 * rng.float()
      levels[vat] += if is_delivery { moved } else { -moved }
      if not is_delivery and other != vat { levels[other] += moved }
      places = if is_delivery {
        "outside,V{vat}"
      } else if other == vat {
        "V{vat},outside"
      } else {
        "V{vat},V{other}"
      }

      both = wrong(slips, :both_ends, vat, day)
      meter = "M{rng.below(2)}"
      sent = @reads(meter, moved + both + wrong(slips, :transfer_end, vat, day), 5.0 * rng.normal())
      received = @reads(meter, moved + both, 5.0 * rng.normal())
      far_end = if rng.chance(0.5) or both != 0.0 { "{received},{meter}" } else { "," }
      transfers.add("T{day}.{vat},{hour_text(24 * day + 12)},{places},{sent},{meter},{far_end},,\n")

      leak = slips.sum(slip => if slip.kind == :leak and slip.vat == vat {
        slip.liters.abs() / 10.0
      } else {
        0.0
      })

      levels[vat] -= 5.0 + 2.0 * @noise * rng.normal() + wrong(slips, :theft, vat, day) + leak
      losses.add("V{vat},{day_text(day)},{day_text(day + 1)},5,2\n")
    }
  }

  gauges = List.filled_by(@vat_count, vat => "G{vat},10,\n").join("")
  cellar_of(readings, transfers, losses, "{gauges}M0,5,\nM1,5,")
}

data Slip { kind: Mistake, vat: Int, day: Int, liters: F64 }

fn wrong(slips: [Slip], kind: Mistake, vat: Int, day: Int) -> F64 {
  slips
    .filter(slip => slip.kind == kind and slip.vat == vat and slip.day == day)
    .sum(slip => slip.liters)
}

fn Trial.reads(self, instrument: Str, liters: F64, error: F64) -> Text {
  percent = @offsets.filter(((name, _)) => name == instrument).sum(((_, offset)) => offset)
  (liters * (1.0 + percent / 100.0) + @noise * error).to_fixed(3)
}
