// The laws on reporting time switched off.
part of proved

fn report(edit battery: Gauge, is_parked: Bool, ms: u64) {
  if is_parked { battery.note_parked(ms) } else { battery.note_maybe_charged(ms) }
}

fn restarted(battery: Gauge) -> Gauge? {
  claim result is some(restored) and restored.as_plain() == battery.as_plain()

  proof gauge.restore_undoes_save(battery)
  Gauge.restore(battery.profile, battery.save()) catch _ { return none }
}

// The report itself never makes the gauge promise more, and leaves the count and the capacity
// alone.
pub fn time_off_is_never_further(battery: Gauge, is_parked: Bool, ms: u64, air: Int) -> Bool {
  claim result

  var later = battery
  report(edit later, is_parked, ms)
  later.range_metres_in(air) <= battery.range_metres_in(air)
    and later.nanocoulombs == battery.nanocoulombs
    and later.capacity_mah == battery.capacity_mah
    and (ms > 0 or later == battery)
}

// No caller can tell two reports with a restart between them from one of their total, now or later.
// With `restores_exactly`, that covers any number of reports and restarts.
pub fn splits_exactly(
  battery: Gauge,
  is_parked: Bool,
  total_ms: u64,
  first_ms: u64,
  later: [Event],
  air: Int,
) -> Bool {
  require first_ms <= total_ms

  claim result

  proof plain_splits_exactly(battery, total_ms, first_ms)
  var whole = battery, part = battery
  report(edit whole, is_parked, total_ms)
  report(edit part, is_parked, first_ms)
  var split = restarted(part) else return false
  report(edit split, is_parked, total_ms - first_ms)
  behave_alike(split, whole, later, air)
}

proof fn plain_splits_exactly(battery: Gauge, total_ms: u64, first_ms: u64) {
  require first_ms <= total_ms

  spec model = battery.as_plain()
  claim model.after_parked(first_ms).after_parked(total_ms - first_ms)
    == model.after_parked(total_ms)
  claim model.after_maybe_charged(first_ms).after_maybe_charged(total_ms - first_ms)
    == model.after_maybe_charged(total_ms)
}
