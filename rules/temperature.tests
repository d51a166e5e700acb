import ../core/units { day, hour, minute }

test "a ride with no temperature is counted, at the last one" {
  var gauge = after_outing()
  expect gauge.update(ride()) == :counted and gauge.shown() == (50, 7_015)
  expect gauge.range_metres_in(-50) == 1_315 and gauge.range_metres_in(300) == 7_015
}

test "a ride that gives an impossible temperature is still refused" {
  var gauge = after_outing()
  decicelsius = each(i16(-999), i16.min_value(), i16.max_value())
  expect gauge.update(Reading { ..ride(), decicelsius, has_temperature: true }) fails :temperature
  expect gauge.percent() is none and gauge.range_metres() == 0
}

test "a reading with no temperature is still refused for anything else, and is then a gap" {
  (reading, fault) = each(
    (at(half_full, -501_000_000), Fault.current),
    (at(0), Fault.voltage),
    (Reading { ..at(half_full), millimetres: 110_001 }, Fault.distance),
  )

  var gauge = after_outing()
  expect gauge.outcome_of(without_temperature(reading)) == :refused(fault)
  expect gauge.shown() == (60, 9_035)
  expect gauge.update(Reading { ..ride(), elapsed_ms: hour + 1 }) fails :interval
  expect gauge.percent() is none
}

test "a look with no temperature makes the guess after maybe-charged time" {
  var gauge = after_outing().maybe_charged(8 * hour)
  expect gauge.update(without_temperature(at(29_400))) == :guessed
  expect gauge.shown() == (100, 14_243)
}

// The last temperature.

test "the last temperature lasts through a restart, until the next one" {
  var gauge = after_outing()
  _ = gauge.update(Reading { ..at(26_560), decicelsius: 50 })
  expect gauge.shown() == (60, 6_572)
  gauge = gauge.restarted()
  expect gauge.update(ride()) == :counted and gauge.shown() == (50, 4_515)
  expect gauge.update(at(half_full)) == :counted and gauge.shown() == (50, 7_015)
}

test "it lasts through gaps, time off and many readings, whatever is in their field for it" {
  var gauge = after_outing()
  _ = gauge.update(Reading { ..at(26_560), decicelsius: 50 })
  gauge.note_gap(day)
  gauge = gauge.maybe_charged(hour).parked(minute).restarted()
  for decicelsius in -1_000..1_000 {
    _ = gauge.update(Reading {
      ..at(26_560),
      decicelsius: i16(decicelsius),
      has_temperature: false,
    })

    expect gauge.decicelsius == 50 and gauge.percent() == 60
  }
}

test "a refused reading's temperature isn't the last one" {
  var gauge = after_outing()
  expect gauge.update(Reading { ..at(half_full, -501_000_000), decicelsius: -200 }) fails :current
  expect gauge.shown() == (60, 9_035)
  expect gauge.update(ride()) == :counted and gauge.shown() == (50, 6_978)
}

test "with no temperature yet it's 0 °C, and later readings that have one measure the capacity" {
  var gauge = Gauge.for_new_pack(lithium_30ah)
  expect gauge.update(without_temperature(at(29_400))) == :guessed and gauge.shown() == (100, 6_270)
  gauge.spend(180, at(29_400, 0, hour))
  gauge.hour_at(-12_000, km: 10)
  expect gauge.shown() == (60, 9_072)
  gauge.note_parked(hour)
  expect gauge.update(at(half_full)) == :relearned
  expect gauge.capacity_mah == 24_000 and gauge.shown() == (50, 5_208)
}

// Rests and measurements, for which the pack may be frozen.

test "with no temperature, a wait takes four hours whatever the last one was, on or parked" {
  var gauge = started_at(half_full)
  _ = gauge.update(Reading { ..at(half_full, -9_000_000), decicelsius: each(100, 99, -51) })
  look = without_temperature(at(27_180, 0, minute))
  var early = gauge.parked(4 * hour - 1), late = gauge.parked(4 * hour)
  expect early.update(look) == :counted and late.update(look) == :corrected
  for _ in 0..249 { expect gauge.update(look) == :counted }
  expect gauge.update(look) == :corrected and gauge.percent() == 70
}

test "after the outing, readings with no temperature first correct the count at 250 minutes" {
  var gauge = after_outing()
  for _ in 1..250 * 12 {
    expect gauge.update(without_temperature(at(26_560))) == :counted
  }

  expect gauge.update(without_temperature(at(26_560))) == :corrected
}

test "parked time after a reading with no temperature takes four hours, even across a restart" {
  (hours, update) = each((3, Update.counted), (4, Update.corrected))
  var gauge = after_outing()
  _ = gauge.update(without_temperature(at(26_560)))
  if each(false, true) {
    // A refused reading's temperature doesn't count.
    expect gauge.update(at(0)) fails :voltage
    gauge = gauge.restarted()
  }

  gauge.note_parked(u64(hours * hour))
  expect gauge.update(at(26_560)) == update
}

test "once the temperature is back, parked time goes at its pace again" {
  var gauge = after_outing()
  _ = gauge.update(without_temperature(at(26_560)))
  _ = gauge.update(at(26_560))
  gauge.note_parked(hour)
  expect gauge.update(at(26_560)) == :corrected
}

test "a rest with no temperature corrects the count, but neither ends nor starts a measurement" {
  var gauge = after_outing().parked(4 * hour)
  expect gauge.update(Reading { ..at(half_full), has_temperature: false }) == :corrected
  expect gauge.capacity_mah == 30_000 and gauge.shown() == (50, 6_907)
  gauge.move(12_000, 10)
  expect gauge.capacity_mah == 30_000
  gauge.move(-12_000, 5)
  expect gauge.capacity_mah == 24_000
}

test "a moment with no temperature spoils a span, even across a restart" {
  (has_temperature, capacity) = each((false, 30_000), (true, 25_000))
  var gauge = rested_at(9)
  _ = gauge.update(Reading { ..at(half_full), has_temperature })
  gauge = gauge.restarted()
  gauge.move(-10_000, 5)
  expect gauge.capacity_mah == capacity
}
