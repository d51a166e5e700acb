// What the chair may have drawn while the gauge had no readings, in a gap or a time off.
part of gauge

// In a gap, the chair may have drawn its peak current. A gap that loses the level adds nothing to
// the sums, since they have no use until the voltage gives a level, and that starts them afresh.
inline fn Gauge.doubt_gap(edit self, gap_ms: ageing.Elapsed) {
  proved require @is_between_stretches()

  if gap_ms.checked_mul(@profile.peak_microamps) is some(drawn)
      and drawn <= @most_unseen() - @unseen {
    @unseen += drawn
    @add_doubt(drawn)
  } else {
    @forget_level()
  }
}

// A switched-off chair draws no more than the profile's drift. Unlike a gap, a time off has to save
// the same bytes however it's split. So here the sums run on even once the level is lost.
inline fn Gauge.pass_time_off(edit self, milliseconds: u64) {
  proved require @is_between_stretches()

  elapsed_ms = Int(min(milliseconds, max_ageing_ms))
  @ageing_ms = later_by(@ageing_ms, elapsed_ms)
  @marks.advance(0, elapsed_ms)

  // This takes the whole time, since a small drift may need longer than that to lose the level.
  drawn = Int(min(i128(milliseconds) * @profile.drift_microamps, max_charge))
  @add_doubt(drawn)
  @unseen = min(@unseen + drawn, max_charge)
  if @unseen > @most_unseen() { @forget_level() }
}

// Beyond this, a guess from the voltage is better than the count.
inline fn Gauge.most_unseen(self) -> Int { charge_in(guess_margin, @capacity_mah) }
