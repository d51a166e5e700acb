// Measuring the capacity between two rests. core/ageing.stet does the sums, and core/trickle.stet
// spots a charger's waste.
part of gauge

// A span runs from a rest to the one that may measure the capacity. Cold mustn't be learned as
// ageing, so any reading that may be cold ends it.
inline fn extend_span(edit marks: Marks, sample: Sample) {
  if is_warm(sample) { marks.advance(sample.flow(), sample.elapsed_ms) } else { marks = Marks {} }
}

// Notes what a charger gives a full pack. The rest that this sample ends was the charger's pause.
inline fn Gauge.note_trickle(edit self, sample: Sample) {
  if @basis != :unknown
      and consumption.is_on_charger(sample.microamps, sample.millimetres)
      and @is_full_at(sample.millivolts, @nanocoulombs + sample.flow()) {
    @trickle.add(sample.microamps, sample.elapsed_ms, @rest.quiet_ms(), @profile)
  }
}

// Whether a charger's reading goes into a full pack, if it brings the count here.
inline fn Gauge.is_full_at(self, millivolts: Int, count: Int) -> Bool {
  trickle.is_at_full(millivolts, @profile) or count > @surplus + charge_in(whole, @capacity_mah)
}

// Notes a rest at this level, and returns the new capacity if that measured it.
fn Gauge.relearn(edit self, level: Share) -> MilliampHours? {
  proved require @is_between_stretches()

  claim (old self).as_stored().relearned_at(level)
    == (PlainGauge { ..@as_stored(), capacity_mah: result else @capacity_mah }, result is not none)

  measured_mah = try @marks.rest_at(level, @profile.drift_microamps)
  if ageing.may_have_collapsed(measured_mah, @profile.rated_mah) { @ageing_ms = max_ageing_ms }

  revised_mah = try ageing.revised(@capacity_mah, measured_mah, @profile.rated_mah)
  @ageing_ms = 0
  revised_mah
}
