import ./core/units { hour, minute, nanocoulombs_per_mah }

const half_full = 26_000

fn at(millivolts: u32, microamps: i32 = 0, elapsed_ms: u32 = 5_000) -> Reading {
  Reading { elapsed_ms, microamps, millivolts, decicelsius: 200 }
}

fn started_at(millivolts: u32) -> Gauge {
  var gauge = Gauge.new(lithium_30ah)
  expect gauge.update(at(millivolts)) == :guessed
  gauge
}

test "the first level is guessed from the voltage, but not from a charger's" {
  var gauge = Gauge.new(lithium_30ah)
  expect gauge.update(at(29_400, 5_000_000)) == :waiting
  expect gauge.percent() is none
  expect gauge.update(at(half_full)) == :guessed
  expect gauge.percent() == 50
  expect gauge.doubt > 4_500 * nanocoulombs_per_mah
}

test "charge is counted out and in" {
  var gauge = started_at(half_full)
  expect gauge.update(at(25_000, -6_000_000, hour)) == :counted
  expect gauge.percent() == 30
  expect gauge.update(at(27_000, 3_000_000, hour)) == :counted
  expect gauge.percent() == 40
}

test "a microamp for a millisecond is counted" {
  var gauge = started_at(half_full)
  for _ in 0..1_000 { _ = gauge.update(at(half_full, -1, 1)) }
  expect gauge.nanocoulombs == 15_000 * nanocoulombs_per_mah - 1_000
}

test "counting past full or empty loses nothing" {
  var gauge = started_at(half_full)
  sign = each(1, -1)
  _ = gauge.update(at(half_full, i32(sign * 40_000_000), hour))
  expect gauge.percent() == 50 + sign * 50
  _ = gauge.update(at(half_full, i32(sign * -40_000_000), hour))
  expect gauge.nanocoulombs == 15_000 * nanocoulombs_per_mah
}

test "doubt grows with time and with the charge that's counted" {
  var gauge = started_at(half_full)
  before = gauge.doubt
  _ = gauge.update(at(25_000, -5_000_000, hour))
  expect gauge.doubt - before == (25 + 100) * nanocoulombs_per_mah
}

test "a count that no pack could hold is given up" {
  var gauge = started_at(half_full)
  for _ in 0..3 {
    expect gauge.update(at(half_full, 500_000_000, hour)) == :counted
  }

  expect gauge.update(at(half_full, 500_000_000, hour)) == :lost
  expect gauge.percent() is none
}

test "an impossible reading is refused" {
  var gauge = started_at(half_full)
  expect gauge.update(at(half_full, 0, hour + 1)) fails :interval
  expect gauge.update(at(half_full, -500_000_001)) fails :current
  expect gauge.update(at(0)) fails :voltage
  expect gauge.update(at(33_000)) fails :voltage
  expect gauge.update(Reading { ..at(half_full), decicelsius: -401 }) fails :temperature
  expect gauge.nanocoulombs == 15_000 * nanocoulombs_per_mah
}

// Rests the pack until the gauge stops just counting, and returns how many minutes that took.
fn Gauge.rest_at(edit self, millivolts: u32, decicelsius: i16 = 200) -> Int {
  var minutes = 1
  while @update(Reading { ..at(millivolts, 0, minute), decicelsius }) == :counted { minutes += 1 }
  minutes
}

test "a rest corrects the count, and clears most of the doubt" {
  var gauge = started_at(half_full)
  expect gauge.rest_at(27_180) == 70
  expect gauge.percent() == 70 and gauge.basis == :rested
  expect 0 < gauge.doubt < 300 * nanocoulombs_per_mah
  expect gauge.rest_at(27_180) == 10
}

test "a cold pack has to rest for longer" {
  (decicelsius, minutes) = each((100, 70), (99, 130), (-50, 130), (-51, 250))
  var gauge = started_at(half_full)
  expect gauge.rest_at(27_180, i16(decicelsius)) == minutes
}

test "a moment's current in either direction starts the rest again" {
  var gauge = started_at(half_full)
  for _ in 0..69 { _ = gauge.update(at(21_000, 150_000, minute)) }
  expect gauge.update(at(half_full, each(150_001, -150_001), 1)) == :counted
  expect gauge.rest_at(27_180) == 70
  expect gauge.percent() == 70
}

test "the resting voltage is averaged over time" {
  var gauge = started_at(half_full)
  _ = gauge.update(at(22_000, 0, hour))
  _ = gauge.update(at(27_180 - 10, 0, 9 * minute))
  expect gauge.update(at(27_180 + 90, 0, minute)) == :corrected
  expect gauge.nanocoulombs == 21_000 * nanocoulombs_per_mah
}
