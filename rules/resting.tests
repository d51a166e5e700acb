import ../core/units { hour, minute }

// With the gauge on.

test "a rest corrects the count, and clears most of the doubt" {
  var gauge = started_at(half_full)
  expect gauge.rest_at(27_180) == 70
  expect gauge.percent() == 70 and gauge.basis == :rested
  expect 0 < gauge.doubt < 300 * nanocoulombs_per_mah
  expect gauge.rest_at(27_180) == 10
}

test "a cold pack has to rest for longer" {
  (decicelsius, minutes) = each((100, 70), (99, 130), (-50, 130), (-51, 250))
  var gauge = started_at(half_full)
  expect gauge.rest_at(27_180, i16(decicelsius)) == minutes
}

test "a moment's current in either direction starts the rest again" {
  var gauge = started_at(half_full)
  gauge.spend(69, at(21_000, 150_000, minute))
  expect gauge.update(at(half_full, each(150_001, -150_001), 1)) == :counted
  expect gauge.rest_at(27_180) == 70
  expect gauge.percent() == 70
}

test "the resting voltage is averaged over time" {
  var gauge = started_at(half_full)
  _ = gauge.update(at(22_000, 0, hour))
  _ = gauge.update(at(27_180 - 10, 0, 9 * minute))
  expect gauge.update(at(27_180 + 90, 0, minute)) == :corrected
  expect gauge.nanocoulombs == 21_000 * nanocoulombs_per_mah
}

test "a pack rests while the chair is pushed" {
  var gauge = after_outing()
  pushed = Reading { ..at(27_180), millimetres: 5_000 }
  for _ in 1..70 * 12 { expect gauge.update(pushed) == :counted }
  expect gauge.update(pushed) == :corrected and gauge.shown() == (70, 11_203)
}

// With the gauge off. A look is the first reading after parked time.

test "a look after an hour parked measures the capacity, however the hour is reported" {
  var gauge = if each(false, true) {
    after_outing().parked(hour)
  } else {
    after_outing().parked(20 * minute).restarted().parked(40 * minute).restarted()
  }

  expect gauge.update(at(half_full)) == :relearned
  expect gauge.capacity_mah == 24_000 and gauge.shown() == (50, 5_208)
}

test "a look's own time can't finish the wait for it, but does for the average that follows" {
  var gauge = after_outing().parked(hour - 1)
  expect gauge.update(at(half_full)) == :counted and gauge.shown() == (60, 9_055)
  expect gauge.rest_at(half_full) == 10
}

test "a cold look needs longer parked, and measures nothing" {
  look = Reading { ..at(half_full), decicelsius: 50 }
  var early = after_outing().parked(hour), late = after_outing().parked(2 * hour)
  expect early.update(look) == :counted and early.shown() == (60, 6_555)
  expect late.update(look) == :corrected
  expect late.capacity_mah == 30_000 and late.shown() == (50, 4_407)
}

test "parked time goes at the pace of the colder reading, before it or after" {
  (cold, hours) = each((100, 1), (99, 2), (-50, 2), (-51, 4))
  (before, after) = if each(false, true) { (cold, 200) } else { (200, cold) }
  short_by = each(0, 1)
  var gauge = started_at(half_full)
  _ = gauge.update(Reading { ..at(half_full, -9_000_000), decicelsius: i16(before) })
  gauge.note_parked(u64(hours * hour - short_by))
  update = gauge.update(Reading { ..at(half_full), decicelsius: i16(after) })
  expect update == if short_by == 0 { :corrected } else { :counted }
}

test "with no earlier reading, parked time goes at the pace for 0 °C" {
  var long = Gauge.new(lithium_30ah).parked(2 * hour), short = Gauge.new(lithium_30ah).parked(hour)
  expect long.update(at(29_400)) == :corrected and long.shown() == (100, 5_460)
  expect short.update(at(29_400)) == :guessed and short.shown() == (100, 3_750)
  expect short.rest_at(29_400) == 70
}

test "quiet and parked time add up to one wait" {
  var gauge = after_outing().parked(20 * minute)
  expect gauge.update(at(half_full, 0, 20 * minute)) == :counted
  gauge.note_parked(20 * minute)
  expect gauge.update(at(half_full)) == :relearned
}

test "a load or a gap after parked time starts the wait again" {
  var driven = after_outing().parked(2 * hour), skipped = copy driven
  expect driven.update(Reading { ..at(25_000, -9_000_000), millimetres: 8_000 }) == :counted
  expect driven.update(at(half_full)) == :counted and driven.shown() == (59, 9_030)
  skipped.note_gap(1_000)
  expect skipped.update(at(half_full)) == :counted and skipped.shown() == (60, 9_031)
}

test "a charge starts the wait again, even while the level is unknown" {
  var gauge = Gauge.new(lithium_30ah).parked(4 * hour)
  expect gauge.update(at(29_400, 5_000_000)) == :waiting
  gauge.note_parked(minute)
  expect gauge.update(at(29_400)) == :guessed
}

test "a look after parked time drops an average that was under way, but no time parked doesn't" {
  var gauge = rested_at(9)
  expect gauge.update(at(volts_at(10), 0, 9 * minute)) == :counted
  expect gauge.parked(0) == gauge
  gauge.note_parked(1)
  expect gauge.update(at(volts_at(8))) == :corrected and gauge.percent() == 80
  expect gauge.rest_at(volts_at(7)) == 10 and gauge.percent() == 70
}

test "a look measures with the ordinary voltage error, and doubts twice that along the curve" {
  var gauge = after_outing(Profile { ..lithium_30ah, error_millivolts: 98 }).parked(hour)
  expect gauge.update(at(half_full)) == :relearned
  expect gauge.doubt == charge_in(4 * percent, 24_000)

  // The first 112 mV down are 2% of the pack, and the other 84 are on a flatter part of the curve.
  gauge.note_parked(1)
  expect gauge.update(at(half_full + 112)) == :corrected
  expect gauge.doubt == charge_in(37_143, 24_000)
}
