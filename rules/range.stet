// The usable charge and the consumption that the range is worked out from.
part of gauge

// The range for a cold curve that has no exact lines, or a charge that's too large for the pace.
fn Gauge.range_by_division(self, temperature: Decicelsius) -> Int {
  // This doesn't shrink with the capacity, because a worn pack sags more under the same load.
  usable = @usable(charge_in(@profile.stranded_at(temperature), @profile.rated_mah))
  if usable <= 0 { 0 } else { readout.metres_by_division(usable, @rate()) }
}

inline fn Gauge.usable(self, stranded: Int) -> Int {
  @band.above_reserve(@nanocoulombs) - @doubt - stranded
}

inline fn Gauge.rate(self) -> consumption.Rate {
  @consumption.expected(@profile.level_ground_mah_per_km)
}

// Any current that's more than quiet is consumption, unless it's a charger's.
inline fn Gauge.note_use(edit self, sample: Sample) {
  if consumption.is_on_charger(sample.microamps, sample.millimetres) { return }
  @travel(-sample.flow(), sample.millimetres)
  @trickle.note_use()
}

inline fn Gauge.travel(edit self, used: Int, millimetres: u32) {
  @consumption.record(used, millimetres, @profile.hard_going_mah_per_km)
  @pace = pace_for(@consumption, @profile, @prepared)
}
