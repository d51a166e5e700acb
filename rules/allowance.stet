// The allowance for ageing that hasn't been measured: how it grows, and what it adds to the doubt.
part of gauge

// All time adds to the allowance for ageing, and so does what a load draws.
inline fn Gauge.add_ageing(edit self, sample: Sample, is_resting: Bool) {
  proved require @is_between_stretches()

  @ageing_ms = later_by(@ageing_ms, sample.elapsed_ms)
  if not is_resting {
    @ageing_ms = worn_by(@ageing_ms, max(-sample.flow(), 0), @capacity_mah)
  }
}

// How much of a level that the voltage gave may not be there, with the allowance for ageing.
inline fn Gauge.doubtful_part(self, level: Share, margin: Int) -> Share {
  require 0 <= margin <= 2 * whole

  aged_away = level * ageing.possible_loss(@ageing_ms) / whole
  min(margin + aged_away, level)
}

// An aged pack is full before the count says so. So if charge going in brings the count here, all
// that's beyond what the pack is trusted to hold is doubted.
inline fn Gauge.least_doubt_at(self, count: Nanocoulombs, ageing_ms: AgeingTime) -> Doubt {
  if count <= @nanocoulombs { return 0 }
  kept = min(count - @surplus, charge_in(whole, @capacity_mah))
  max(kept - trusted_charge(@capacity_mah, ageing_ms), 0)
}
