import ../core/units { hour }

test "an impossible reading is refused" {
  var gauge = started_at(half_full)
  expect gauge.update(at(half_full, 0, hour + 1)) fails :interval
  expect gauge.update(at(half_full, -500_000_001)) fails :current
  expect gauge.update(at(0)) fails :voltage
  expect gauge.update(at(33_000)) fails :voltage
  expect gauge.update(Reading { ..at(half_full), decicelsius: -401 }) fails :temperature
  expect gauge.nanocoulombs == 15_000 * nanocoulombs_per_mah
}

test "a voltage is possible from half of empty to 110% of full" {
  (millivolts, outcome, shown) = each(
    (10_499, Outcome.refused(:voltage), (60, 9_035)),
    (10_500, Outcome.taken(:counted), (59, 9_070)),
    (32_340, Outcome.taken(:counted), (59, 9_070)),
    (32_341, Outcome.refused(:voltage), (60, 9_035)),
  )

  var gauge = after_outing()
  expect gauge.outcome_of(at(u32(millivolts), -2_000_000)) == outcome and gauge.shown() == shown
}

test "a distance is refused only if no chair could cover it in the time" {
  (elapsed_ms, furthest) = each((0, 10_000), (5_000, 110_000), (hour, 72_010_000))
  var gauge = started_at(half_full)
  reading = at(half_full, 0, u32(elapsed_ms))
  expect gauge.update(Reading { ..reading, millimetres: u32(furthest) }) == :counted
  expect gauge.update(Reading { ..reading, millimetres: u32(furthest + 1) }) fails :distance
}

test "a reading with several faults is refused for the first" {
  too_far = Reading { ..at(half_full), millimetres: u32.max_value() }
  too_hot = Reading { ..too_far, decicelsius: 851 }
  (reading, fault) = each(
    (
      Reading { ..too_hot, millivolts: 0, microamps: 501_000_000, elapsed_ms: hour + 1 },
      Fault.interval,
    ),
    (Reading { ..too_hot, millivolts: 0, microamps: 501_000_000 }, Fault.current),
    (Reading { ..too_hot, millivolts: 0 }, Fault.voltage),
    (too_hot, Fault.temperature),
    (too_far, Fault.distance),
  )

  var gauge = after_outing()
  expect gauge.outcome_of(reading) == :refused(fault)
}
