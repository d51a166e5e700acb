import ../core/units { day, hour, minute }

// Gaps.

test "a short gap or a refused reading is assumed to have drawn all that the chair can" {
  var skipped = rested_at(9), refused = rested_at(9)
  before = skipped.doubt
  skipped.note_gap(9_000)
  expect skipped.doubt - before == 100 * nanocoulombs_per_mah
  expect refused.update(at(0, 0, 9_000)) fails :voltage
  expect refused == skipped
}

test "refused readings add up to a long gap, so the level is guessed again" {
  var gauge = rested_at(9)
  for _ in 0..60 { expect gauge.update(at(0, 0, minute)) fails :voltage }

  expect gauge.percent() is none
  expect gauge.update(at(half_full)) == :guessed
  expect gauge.percent() == 50 and gauge.range_metres() > 0
}

test "gaps add up across readings and restarts, until a rest" {
  has_rested = each(false, true)
  var gauge = rested_at(9)

  // 15% of 30 Ah lasts 405 s at 40 A.
  gauge.note_gap(400_000)
  _ = gauge.update(at(volts_at(9)))
  if has_rested { _ = gauge.rest_at(volts_at(9)) }
  gauge = Gauge.restore_or_new(lithium_30ah, gauge.save(), 5_000)
  expect gauge.percent() == 90
  gauge.note_gap(1)
  expect (gauge.percent() is not none) == has_rested
}

test "a gap spoils a rest and a span" {
  var gauge = rested_at(9)
  gauge.note_gap(1)
  expect gauge.rest == Rest {}
  gauge.move(-10_000, 5)
  expect gauge.capacity_mah == 30_000
}

test "after a long gap the level is guessed again, and the capacity is kept" {
  var gauge = rested_at(9)
  gauge.move(-10_000, 5)
  gauge.note_gap(each(u64(10 * minute), u64.max_value()))
  expect gauge.range_metres() == 0
  expect gauge.update(at(volts_at(7))) == :guessed
  expect gauge.percent() == 70 and gauge.capacity_mah == 25_000 and gauge.range_metres() > 0
}

// Time off.

test "half an hour parked only costs the drift, where a gap costs the count" {
  var gauge = after_outing()
  expect gauge.shown() == (60, 9_072)
  var parked = gauge.parked(30 * minute)
  expect parked.shown() == (60, 9_064)
  expect parked.update(at(half_full)) == :counted and parked.shown() == (60, 9_064)
  gauge.note_gap(30 * minute)
  expect gauge.update(at(half_full)) == :guessed and gauge.shown() == (50, 4_152)
}

test "parked time and gaps add to one sum" {
  // 400 s at 40 A and 8,000 s at 25 mA come to 15% of 30 Ah.
  var gauge = after_outing().parked(4_000_000)
  gauge.note_gap(400_000)
  gauge.note_parked(4_000_000)
  expect gauge.percent() == 60
  if each(false, true) { gauge.note_gap(1) } else { gauge.note_parked(1) }
  expect gauge.percent() is none
}

test "the level is unknown after 180 hours parked, until a look corrects it" {
  var gauge = after_outing().parked(180 * hour)
  expect gauge.shown() == (60, 6_072)
  gauge.note_parked(1)
  expect gauge.percent() is none and gauge.range_metres() == 0
  expect gauge.update(at(half_full)) == :corrected
  expect gauge.capacity_mah == 30_000 and gauge.shown() == (50, 6_882)
}

test "after 180 hours maybe charged the level is unknown, so even a low guess stands" {
  var gauge = after_outing().maybe_charged(180 * hour)
  expect gauge.shown() == (60, 6_072)
  gauge.note_maybe_charged(each(1, u64.max_value()))
  expect gauge.update(at(29_400, 5_000_000)) == :waiting
  expect gauge.update(at(volts_at(2))) == :guessed and gauge.percent() == 20
}

test "all of a very long time off counts, and the pack ages in it" {
  slight = after_outing(Profile { ..lithium_30ah, drift_microamps: 1 })
  expect slight.parked(4_500 * nanocoulombs_per_mah).percent() == 60
  expect slight.parked(4_500 * nanocoulombs_per_mah + 1).percent() is none
  expect slight.parked(1_199 * day).wear() == :sound
  expect slight.parked(1_200 * day).wear() == :needs_measuring
  expect after_outing().parked(u64.max_value()).percent() is none
  perfect = after_outing(Profile { ..lithium_30ah, drift_microamps: 0 })
  expect perfect.parked(u64.max_value()).shown() == perfect.shown()
}

test "a moment maybe charged spoils a wait and a measurement, but no time doesn't" {
  parked = after_outing().parked(2 * hour)
  expect parked.maybe_charged(0) == parked
  var gauge = parked.maybe_charged(1).parked(59 * minute)
  expect gauge.update(at(half_full)) == :counted
  gauge.note_parked(minute)
  expect gauge.update(at(half_full)) == :corrected and gauge.capacity_mah == 30_000
}
