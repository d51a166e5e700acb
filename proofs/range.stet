// The laws on what can never lengthen the range.
part of proved

// Whatever an outdoor sensor says, there's a range for it, and colder air never gives a longer one.
pub fn colder_is_never_further(battery: Gauge, air: Int, other_air: Int) -> Bool {
  claim never panics
  claim result

  (colder, warmer) = (min(air, other_air), max(air, other_air))
  spec own = battery.decicelsius
  proof colder_strands_more(battery.profile, colder.clamp(-400, own), warmer.clamp(-400, own))
  proof colder_strands_more(battery.profile, warmer.clamp(-400, own), own)
  0 <= battery.range_metres_in(colder) <= battery.range_metres_in(warmer) <= battery.range_metres()
}

// Not seeing the chair never makes the gauge promise more.
pub fn gap_is_never_further(battery: Gauge, gap_ms: u64, air: Int) -> Bool {
  claim result

  var later = battery
  later.note_gap(gap_ms)
  later.range_metres_in(air) <= battery.range_metres_in(air)
}

// Driving is never free. All that a load draws comes off the charge that the range is worked out
// from, until there's none left.
pub fn load_comes_off_range(battery: Gauge, reading: Reading) -> Bool {
  claim result

  if battery.basis == :unknown or reading.microamps >= -battery.profile.quiet_microamps {
    return true
  }

  var later = battery
  if go_through(edit later, :reading(reading)) is not some(:taken(:counted)) { return true }
  later.relied_on() <= max(battery.relied_on() + flow_of(:reading(reading)), 0)
}
