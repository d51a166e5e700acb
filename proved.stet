// Laws that take several calls to state. This file has no "pub module" line, so the package's users
// can't import it.
import ./core/frame
import ./core/profile
import ./gauge { Decicelsius, Gauge, Reading, is_quiet }

// The claims on `update` and `note_gap` keep the gauge in step with a plain one, and this says that
// the two then show the same.
pub proof fn answers_as_plain(battery: Gauge, air: Decicelsius) {
  claim battery.percent() == battery.as_plain().percent()
  claim battery.range_metres_in(air) == battery.as_plain().range_metres_in(air)
}

// A claim says nothing of a case in which the plain gauge would panic, but there's no such case.
pub fn plain_has_answers(battery: Gauge, reading: Reading, gap_ms: u64, air: Decicelsius) {
  claim never panics

  model = battery.as_plain()
  _ = (model.after(reading), model.outcome_of(reading), model.after_gap(gap_ms))
  _ = (model.percent(), model.range_metres_in(air))
}

// However many readings are counted, the count moves by exactly their total charge.
pub fn count_all(edit battery: Gauge, readings: [Reading]) -> Bool {
  claim if result {
    battery.nanocoulombs
      == old battery.nanocoulombs + readings.sum(each => each.microamps * each.elapsed_ms)
  }

  for reading in readings {
    update = battery.update(reading) catch _ { return false }
    if update != :counted { return false }
  }

  true
}

// After any current that's more than quiet, the voltage corrects nothing for an hour.
pub fn is_corrected_after_load(edit battery: Gauge, load: Reading, later: [Reading]) -> Bool {
  claim if result and not is_quiet(load, old battery.profile) {
    later.sum(each => each.elapsed_ms) >= 3_600_000
  }

  first = battery.update(load) catch _ { return false }
  if first != :counted { return false }
  for at, reading in later {
    invariant if not is_quiet(load, old battery.profile) {
      battery.settling() <= 4 * later[..at].sum(each => each.elapsed_ms)
    }

    // Without this step, the search takes minutes.
    prove later[..at + 1].sum(each => each.elapsed_ms)
      == later[..at].sum(each => each.elapsed_ms) + reading.elapsed_ms
    update = battery.update(reading) catch _ { continue }
    if update is :corrected | :relearned { return true }
  }

  false
}

// A cold spell of any length leaves the capacity as it was.
pub fn go_through_spell(edit battery: Gauge, readings: [Reading]) {
  claim if readings.all(each => each.decicelsius < 100) {
    battery.capacity_mah == old battery.capacity_mah
  }

  for reading in readings {
    _ = battery.update(reading) catch _ { continue }
  }
}

pub proof fn colder_is_never_further(battery: Gauge, colder: Decicelsius, warmer: Decicelsius) {
  require colder <= warmer

  claim battery.range_metres_in(colder) <= battery.range_metres_in(warmer)

  profile.colder_strands_more(
    battery.profile,
    min(colder, battery.decicelsius),
    min(warmer, battery.decicelsius),
  )
}

pub fn restores_exactly(battery: Gauge) -> Bool {
  claim result

  restored = Gauge.restore(battery.profile, battery.save()) catch _ { return false }
  restored == battery.caught_up()
}

// A copy with any one byte changed gives way to a fresh gauge.
pub fn refuses_changed_byte(battery: Gauge, at: Int, byte: u8, ms_since_saved: u64) -> Bool {
  require 0 <= at < gauge.saved_size

  claim result

  var saved = battery.save()
  if saved[at] == byte { return true }
  proof frame.changed_byte_shows(saved, at, byte)
  saved[at] = byte
  Gauge.restore_or_new(battery.profile, saved, ms_since_saved) == Gauge.new(battery.profile)
}
