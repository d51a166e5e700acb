import ../core/units { hour }

test "charge is counted out and in" {
  var gauge = started_at(half_full)
  expect gauge.update(at(25_000, -6_000_000, hour)) == :counted
  expect gauge.percent() == 30
  expect gauge.update(at(27_000, 3_000_000, hour)) == :counted
  expect gauge.percent() == 40
}

test "a microamp for a millisecond is counted" {
  var gauge = started_at(half_full)
  for _ in 0..1_000 { _ = gauge.update(at(half_full, -1, 1)) }
  expect gauge.nanocoulombs == 15_000 * nanocoulombs_per_mah - 1_000
}

test "counting past full or empty loses nothing" {
  var gauge = started_at(half_full)
  sign = each(1, -1)
  _ = gauge.update(at(half_full, i32(sign * 40_000_000), hour))
  expect gauge.percent() == 50 + sign * 50
  _ = gauge.update(at(half_full, i32(sign * -40_000_000), hour))
  expect gauge.nanocoulombs == 15_000 * nanocoulombs_per_mah
}

test "a count that no pack could hold is given up" {
  var gauge = started_at(half_full)
  for _ in 0..3 {
    expect gauge.update(at(half_full, 500_000_000, hour)) == :counted
  }

  expect gauge.update(at(half_full, 500_000_000, hour)) == :lost
  expect gauge.percent() is none
}

test "doubt grows with time and with the charge that's counted" {
  var gauge = started_at(half_full)
  before = gauge.doubt
  _ = gauge.update(at(25_000, -5_000_000, hour))
  expect gauge.doubt - before == (25 + 100) * nanocoulombs_per_mah
}

test "a count that has been past full is only doubted for the sensor's errors" {
  var gauge = started_at(29_400)
  _ = gauge.update(at(29_400, 2_000_000, hour))
  before = gauge.doubt
  _ = gauge.update(at(28_000, -5_000_000, hour))
  expect gauge.nanocoulombs == 27_000 * nanocoulombs_per_mah and gauge.percent() == 83
  expect gauge.doubt - before == (25 + 100) * nanocoulombs_per_mah
}

test "after a trickle, both figures fall as from just full, and rise with what's put back" {
  var gauge = full()
  for _ in 0..48 { gauge.hour_at(300) }
  gauge.hour_at(-7_500, km: 6)
  expect gauge.percent() == 75 and gauge.range_metres() == 8_624
  expect gauge.nanocoulombs == 36_900 * nanocoulombs_per_mah

  gauge = Gauge.restore_or_new(lithium_30ah, gauge.save(), 0)
  gauge.hour_at(3_000)
  expect gauge.percent() == 85 and gauge.range_metres() == 10_129
}
