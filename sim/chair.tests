import ../gauge { Gauge, lithium_30ah }

test "a new pack goes about 25 km round town, and less in the cold, on hills or with age" {
  mild = Chair.new(Pack.new()).true_range_metres(:town)
  expect 25_000 < mild < 26_000
  expect Chair.new(Pack.new(celsius: -10.0)).true_range_metres(:town) < mild * 3 / 4
  expect Chair.new(Pack.new()).true_range_metres(:hills) < mild * 9 / 10
  expect Chair.new(Pack.new(health: 0.8)).true_range_metres(:town) < mild * 81 / 100
}

test "a pack that cut out in the cold goes further once it's warm" {
  var chair = Chair.new(Pack.new(celsius: -10.0))
  while chair.drive(:town) {}
  chair.air_celsius = 20.0
  for _ in 0..5_000 { chair.stand() }
  expect chair.true_range_metres(:town) > 3_000
}

test "the charger fills the pack, and stops" {
  var chair = Chair.new(Pack.new(level: 0.2))
  while chair.charge() {}
  expect 0.98 < chair.pack.level < 1.01
}

test "the gauge follows a drive through the chair's sensors" {
  var chair = Chair.new(Pack.new(level: 0.9)), gauge = Gauge.new(lithium_30ah)
  while chair.metres < 10_000.0 {
    _ = with Sensors = edit chair { gauge.poll() }
    expect chair.drive(:town)
  }

  expect gauge.percent() is some(percent) and (F64(percent) - chair.pack.level * 100.0).abs() < 2.0
}

test "a biased sensor doesn't drift the level of a chair that stands for a fortnight" {
  var chair = Chair.new(Pack.new(level: 0.6), each(flattering, gloomy))
  var gauge = Gauge.new(lithium_30ah)
  for _ in 0..14 * 24 * 3_600 / step_seconds {
    chair.stand()
    _ = with Sensors = edit chair { gauge.poll() }
  }

  expect gauge.percent() is some(percent) and (F64(percent) - chair.pack.level * 100.0).abs() < 2.0
}
