// The laws on saving and restoring.
part of proved

// No caller can tell a restored gauge from the one that was saved, now or later.
pub fn restores_exactly(battery: Gauge, later: [Event], air: Int) -> Bool {
  claim result

  proof gauge.restore_undoes_save(battery)
  restored = Gauge.restore(battery.profile, battery.save()) catch _ { return false }
  behave_alike(restored, battery, later, air)
}

// Nor from one that stayed switched on, and was told of the time since it saved.
pub fn starts_up_exactly(battery: Gauge, gap_ms: u64, later: [Event], air: Int) -> Bool {
  claim result

  proof gauge.restore_undoes_save(battery)
  var kept = battery
  kept.note_gap(gap_ms)
  behave_alike(Gauge.restore_or_new(battery.profile, battery.save(), gap_ms), kept, later, air)
}

// Whether two gauges say the same to each of these events, and then show and save the same.
fn behave_alike(first: Gauge, second: Gauge, events: [Event], air: Int) -> Bool {
  claim if first.as_plain() == second.as_plain() { result }

  var a = first, b = second
  for event in events {
    invariant if first.as_plain() == second.as_plain() { a.as_plain() == b.as_plain() }

    if go_through(edit a, event) != go_through(edit b, event) { return false }
  }

  look_alike(a, b, air)
}

fn look_alike(a: Gauge, b: Gauge, air: Int) -> Bool {
  claim if a.as_plain() == b.as_plain() { result }

  a.profile == b.profile
    and a.basis == b.basis
    and a.nanocoulombs == b.nanocoulombs
    and a.doubt == b.doubt
    and a.capacity_mah == b.capacity_mah
    and a.decicelsius == b.decicelsius
    and a.percent() == b.percent()
    and a.wear() == b.wear()
    and a.range_metres() == b.range_metres()
    and a.range_metres_in(air) == b.range_metres_in(air)
    and a.save() == b.save()
}

// A restored gauge also has all of its shortcuts, so it's as fast as any other.
pub fn restores_shortcuts(battery: Gauge) -> Bool {
  claim result

  proof gauge.restore_undoes_save(battery)
  restored = Gauge.restore(battery.profile, battery.save()) catch _ { return false }
  restored == battery.caught_up()
}

// A copy with any one byte changed gives way to a fresh gauge.
pub fn refuses_changed_byte(battery: Gauge, at: Int, byte: u8, ms_since_saved: u64) -> Bool {
  require 0 <= at < gauge.saved_size

  claim result

  var saved = battery.save()
  if saved[at] == byte { return true }
  proof frame.changed_byte_shows(saved, at, byte)
  saved[at] = byte
  Gauge.restore_or_new(battery.profile, saved, ms_since_saved) == Gauge.new(battery.profile)
}
