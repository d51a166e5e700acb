// The allowance for ageing that hasn't been measured: how it grows, and what it adds to the doubt.
part of gauge

// All time adds to the allowance for ageing, and so does what a load draws.
inline fn Gauge.ageing_after(self, sample: Sample) -> AgeingTime {
  later = later_by(@ageing_ms, sample.elapsed_ms)
  is_load = sample.microamps < -@profile.quiet_microamps
  if is_load { worn_by(later, -sample.flow(), @capacity_mah) } else { later }
}

// How much of a level that the voltage gave may not be there, with the allowance for ageing.
inline fn Gauge.doubtful_part(self, level: Share, margin: Int) -> Share {
  require 0 <= margin <= 2 * whole

  aged_away = level * ageing.possible_loss(@ageing_ms) / whole
  min(margin + aged_away, level)
}

// An aged pack is full before the count says so. So if charge going in brings the count here, all
// that's beyond what the pack is trusted to hold is doubted.
inline fn Gauge.least_doubt_at(self, count: Nanocoulombs, ageing_ms: AgeingTime) -> Doubt {
  if count <= @nanocoulombs { return 0 }
  kept = min(count - @surplus, charge_in(whole, @capacity_mah))
  max(kept - trusted_charge(@capacity_mah, ageing_ms), 0)
}
