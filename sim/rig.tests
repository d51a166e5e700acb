test "a worn pack from a frozen shed gets as far as promised on hills, as it warms" {
  var rig = Rig.trained(0.6, :hills)
  rig.chair.air_celsius = -12.0
  rig.spend(600, :standing)
  rig.chair.air_celsius = 0.0
  run = rig.run_down()
  expect run.promised <= run.went
}

test "a wheel count that has wrapped around doesn't make snow look like level ground" {
  var rig = Rig.trained(1.0, :snow)
  glitch = Reading {
    elapsed_ms: 5_000,
    microamps: -1_000_000,
    millivolts: 29_000,
    decicelsius: 200,
    millimetres: u32.wrap(-1),
  }

  expect rig.gauge.update(glitch) fails :distance
  expect rig.gauge.range_metres() <= rig.chair.true_range_metres(:snow)
}

test "a weekend on a trickle charger doesn't hold the range up as the chair drives" {
  var rig = Rig.trained(1.0, :town)

  // The pack is full, so it turns this into heat.
  trickle = Reading { elapsed_ms: 60_000, microamps: 300_000, millivolts: 29_400, decicelsius: 200 }
  for _ in 0..48 * 60 { _ = rig.gauge.update(trickle) }
  run = rig.run_down()
  expect run.promised <= run.went
}
