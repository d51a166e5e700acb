import ../core/units { hour, minute }

test "the first level is guessed from the voltage, but not from a charger's" {
  var gauge = Gauge.new(lithium_30ah)
  expect gauge.update(at(29_400, 5_000_000)) == :waiting
  expect gauge.percent() is none
  expect gauge.update(at(half_full)) == :guessed
  expect gauge.percent() == 50
  expect gauge.doubt > 4_500 * nanocoulombs_per_mah
}

test "after maybe-charged time there's one guess, which only stands if it relies on more" {
  var unchanged = after_outing().maybe_charged(8 * hour), charged = copy unchanged
  expect unchanged.update(at(26_560)) == :counted and unchanged.shown() == (60, 8_939)
  expect unchanged.update(at(29_400)) == :counted and unchanged.shown() == (60, 8_939)
  expect charged.update(at(29_400)) == :guessed and charged.shown() == (100, 14_243)
}

test "a guess has to beat what the count relied on before the reading, and a tie doesn't" {
  var gauge = Gauge.for_new_pack(Profile { ..lithium_30ah, drift_microamps: 0 })
  expect gauge.update(at(27_420)) == :guessed
  gauge.note_maybe_charged(1)
  higher_by = each(0, 1)
  update = gauge.update(at(u32(27_420 + higher_by), -9_000_000))
  expect update == if higher_by == 0 { :counted } else { :guessed }
}

test "a guess that stands starts the wait again, and one that doesn't is part of it" {
  (millivolts, minutes) = each((29_400, 70), (26_560, 40))
  var gauge = after_outing().maybe_charged(hour)
  _ = gauge.update(at(u32(millivolts), 0, 30 * minute))
  expect gauge.rest_at(u32(millivolts)) == minutes
}

test "the guess waits through charging, gaps, parked time and restarts" {
  var gauge = after_outing().maybe_charged(hour)
  expect gauge.update(at(29_400, 3_000_000, hour)) == :counted and gauge.percent() == 70
  expect gauge.update(at(29_400, 150_001)) == :counted
  expect gauge.update(at(0)) fails :voltage
  gauge.note_gap(1_000)
  gauge = gauge.parked(minute).restarted()
  expect gauge.update(at(29_400, each(150_000, -9_000_000))) == :guessed
}

test "the guess waits through a descent" {
  var gauge = after_outing().maybe_charged(8 * hour)
  expect gauge.update(Reading { ..at(29_400, 1_000_000), millimetres: 8_000 }) == :counted
  expect gauge.shown() == (60, 8_940)
  expect gauge.update(at(29_400)) == :guessed and gauge.shown() == (100, 14_243)
}

test "a look after a charge and an hour parked corrects the count, in place of the guess" {
  var gauge = after_outing().maybe_charged(8 * hour).parked(hour)
  expect gauge.update(at(29_400)) == :corrected
  expect gauge.capacity_mah == 30_000 and gauge.shown() == (100, 17_093)
  gauge.hour_at(-12_000)
  expect gauge.update(at(29_400)) == :counted
}
