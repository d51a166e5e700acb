// Runs the real gauge beside the plain one, and panics as soon as they differ.
import ../gauge { Gauge, Profile, Reading }
import ./plain { Outcome, PlainGauge }

pub data Pair { real: Gauge, plain: PlainGauge }

pub fn Pair.new(profile: Profile) -> Pair {
  Pair { real: Gauge.new(profile), plain: PlainGauge.new(profile) }
}

// Starts the real gauge from a copy that the plain one saved.
pub fn Pair.restored_from(plain: PlainGauge) -> Pair {
  Pair { real: Gauge.restore(plain.profile, plain.save()), plain }
}

pub fn Pair.update(edit self, reading: Reading, air: Int) {
  real = Outcome.taken(@real.update(reading)) catch fault { :refused(fault) }
  plain = Outcome.taken(@plain.update(reading)) catch fault { :refused(fault) }
  if real != plain { panic("the gauge said {real} to {reading}, and not {plain}") }
  @compare_answers(air)
}

pub fn Pair.note_gap(edit self, milliseconds: u64) {
  @real.note_gap(milliseconds)
  @plain.note_gap(milliseconds)
}

pub fn Pair.note_parked(edit self, milliseconds: u64) {
  @real.note_parked(milliseconds)
  @plain.note_parked(milliseconds)
}

pub fn Pair.note_maybe_charged(edit self, milliseconds: u64) {
  @real.note_maybe_charged(milliseconds)
  @plain.note_maybe_charged(milliseconds)
}

pub fn Pair.compare_answers(self, air: Int) {
  check(@real.basis == @plain.basis, "basis")
  check(@real.nanocoulombs == @plain.nanocoulombs, "count")
  check(@real.doubt == @plain.doubt, "doubt")
  check(@real.capacity_mah == @plain.capacity_mah, "capacity")
  check(@real.decicelsius == @plain.decicelsius, "temperature")
  check(@real.percent() == @plain.percent(), "percentage")
  check(@real.wear() == @plain.wear(), "wear")
  check(@real.range_metres_in(air) == @plain.range_metres_in(air), "range in the air")
  check(@real.range_metres() == @plain.range_metres_in(@plain.decicelsius), "range")
}

pub fn Pair.compare_saved(self) { check(@real.save()[..] == @plain.save()[..], "saved copy") }

fn check(is_same: Bool, name: Str) {
  if not is_same { panic("the {name} isn't the plain gauge's") }
}
