import ../gauge { Wear }

test "a worn pack from a frozen shed gets as far as promised on hills, as it warms" {
  var rig = Rig.trained(0.6, :hills)
  rig.chair.air_celsius = -12.0
  rig.spend(600, :standing)
  rig.chair.air_celsius = 0.0
  run = rig.run_down()
  expect run.promised <= run.went
}

test "a wheel count that has wrapped around doesn't make snow look like level ground" {
  var rig = Rig.trained(1.0, :snow)
  glitch = Reading {
    elapsed_ms: 5_000,
    microamps: -1_000_000,
    millivolts: 29_000,
    decicelsius: 200,
    millimetres: u32.wrap(-1),
  }

  expect rig.gauge.update(glitch) fails :distance
  expect rig.gauge.range_metres() <= rig.chair.true_range_metres(:snow)
}

test "a weekend on a trickle charger doesn't hold the range up as the chair drives" {
  var rig = Rig.trained(1.0, :town)

  // The pack is full, so it turns this into heat.
  trickle = Reading { elapsed_ms: 60_000, microamps: 300_000, millivolts: 29_400, decicelsius: 200 }
  for _ in 0..48 * 60 { _ = rig.gauge.update(trickle) }
  run = rig.run_down()
  expect run.promised <= run.went
}

test "after a weekend on a trickle charger, the percentage follows the pack down" {
  var rig = Rig.trained(1.0, :town)
  rig.trickle(48 * 60)
  rig.spend(125, :driving)
  shown = rig.gauge.percent() else panic("the level is unknown")
  expect (F64(shown) - 100.0 * rig.chair.pack.level).abs() < 3.0
}

test "a rider who does 8 km a day, and is otherwise on a trickle charger, keeps a useful range" {
  var rig = Rig.trained(1.0, :town)
  for _ in 0..7 {
    rig.spend(84, :driving)
    rig.spend(120, :charging)
    rig.trickle(24 * 60 - 84 - 120)
    real = rig.chair.true_range_metres(:town)
    expect real * 2 / 5 <= rig.gauge.range_metres() <= real
  }
}

test "a trickle charger doesn't make an unmeasured, worn pack look like a new one" {
  var rig = Rig.new(Pack.new(health: 0.6), each(Ground.all))
  rig.drive_down_to(0.25)
  rig.spend(90, :standing)
  while rig.chair.pack.level < 0.95 { rig.spend(1, :charging) }
  rig.trickle(28 * 60)
  rig.chair.air_celsius = each(20.0, -10.0)
  run = rig.run_down()
  expect 0.0 < run.promised <= run.went
}

test "a night on a trickle charger isn't learned as capacity" {
  health = each(0.5, 0.7)
  var rig = Rig.new(Pack.new(health: health), :town)
  rig.drive_down_to(0.5)
  rig.spend(90, :standing)
  rig.spend(180, :charging)
  rig.trickle(8 * 60)
  rig.spend(90, :standing)
  run = rig.run_down()
  expect if health < 0.6 { rig.gauge.wear() != :sound } else { run.promised <= run.went }
}

test "a trickle before a drive doesn't make a new pack look worn out" {
  var rig = Rig.trained(1.0, :town)
  rig.trickle(20 * 60)
  rig.spend(125, :driving)
  rig.spend(80, :standing)
  expect rig.gauge.capacity_mah > 29_000 and rig.gauge.wear() == :sound
}

test "a weak trickle after a charge doesn't make the range too long" {
  var rig = Rig.new(Pack.new(health: 0.62), :level)
  rig.drive_down_to(0.56)
  rig.spend(90, :standing)
  rig.spend(1, :charging)
  while rig.chair.pack.amps > 0.3 { rig.spend(1, :charging) }
  rig.trickle(18 * 60, amps: 0.105)
  rig.spend(90, :standing)
  expect rig.run_down().is_kept()
}

test "a weak trickle before a drive doesn't make a good pack look worn out" {
  var rig = Rig.new(Pack.new(health: 0.7), :level)
  rig.spend(90, :standing)
  rig.trickle(18 * 60, amps: 0.12)
  rig.drive_down_to(0.56)
  rig.spend(90, :standing)
  expect rig.gauge.wear() != :worn_out
}

test "an ordinary charge measures the capacity to within 2%" {
  var rig = Rig.new(Pack.new(health: each(0.62, 0.8, 1.0)), :level)
  rig.drive_down_to(0.56)
  rig.spend(90, :standing)
  rig.spend(360, :charging)
  rig.spend(90, :standing)
  learned_share = F64(rig.gauge.capacity_mah) / (1_000.0 * rig.chair.pack.capacity_amp_hours)
  expect rig.gauge.wear() == :sound and (learned_share - 1.0).abs() < 0.02
}

test "in a cool room, the end of an ordinary charge passes for a trickle, and nothing is measured" {
  (celsius, capacity, wear) = each((18.0, 24_058, Wear.sound), (17.0, 30_000, Wear.needs_measuring))
  var rig = Rig.new(Pack.new(celsius: celsius, health: 0.8), :level)
  rig.drive_down_to(0.56)
  rig.spend(90, :standing)
  rig.spend(360, :charging)
  rig.spend(90, :standing)
  expect rig.gauge.capacity_mah == capacity and rig.gauge.wear() == wear
}

test "a rider who follows README.md gets the capacity measured" {
  health = each(0.3, 0.55, 0.65, 1.0)
  var rig = Rig.new(Pack.new(health: health), :town)
  rig.spend(90, :standing)
  expect rig.gauge.wear() == :needs_measuring
  first = rig.gauge.percent() else panic("the level is unknown")
  while rig.gauge.percent() is some(shown) and first - shown < 45 {
    rig.spend(30, :driving)
    rig.spend(90, :standing)
  }

  expect rig.gauge.wear() == if health < 0.6 { :worn_out } else { :sound }
}

test "so does one who has the gauge off between drives" {
  health = each(0.3, 0.55, 0.65, 1.0)
  var rig = Rig.new(Pack.new(level: 0.5, health: health), :town)
  rig.switch_off(8 * 60, :charging, :maybe_charged)
  rig.look()
  rig.switch_off(60, :standing, :parked)
  rig.look()
  expect rig.gauge.wear() == :needs_measuring
  first = rig.gauge.percent() else panic("the level is unknown")
  while rig.gauge.percent() is some(shown) and first - shown < 45 {
    rig.spend(30, :driving)
    rig.switch_off(60, :standing, :parked)
    rig.look()
  }

  expect rig.gauge.wear() == if health < 0.6 { :worn_out } else { :sound }
}

test "ten minutes switched off at a shop in frost keeps the range" {
  var rig = Rig.trained(1.0, :town)
  rig.chair.air_celsius = -5.0
  rig.spend(60, :driving)
  before = rig.gauge.range_metres_in(-50)
  rig.switch_off(10, :standing, each(TimeOff.parked, :maybe_charged))
  rig.look()
  expect 5_000 < before - 10 <= rig.gauge.range_metres_in(-50) <= before
  expect rig.run_down().is_kept()
}

test "after a night in a frozen shed, the range only holds from the first reading on" {
  var rig = Rig.trained(0.7, :hills)
  rig.spend(60, :driving)
  rig.chair.air_celsius = -20.0
  rig.switch_off(12 * 60, :standing, each(TimeOff.parked, :maybe_charged))
  rig.chair.air_celsius = 10.0
  expect rig.gauge.range_metres_in(100) == 4_631
  rig.look()
  run = rig.run_down()
  expect run.is_kept() and run.went < 400.0
}

// Going by the last temperature, the gauge would learn up to 11% too little, and call the worn pack
// worn out.
test "a frost that the temperature sensor misses isn't learned as ageing" {
  var rig = Rig.trained(each(0.65, 1.0), :town)
  before = rig.gauge.capacity_mah
  rig.chair.has_temperature = false
  rig.chair.air_celsius = each(0.0, -10.0, -30.0)
  rig.drive_down_to(0.5)
  rig.spend(90, :standing)
  expect rig.gauge.capacity_mah == before and rig.gauge.wear() == :sound
}

test "after a frozen night with no temperature, the range only holds from the next temperature on" {
  var rig = Rig.trained(0.7, :hills)
  rig.spend(60, :driving)
  rig.chair.has_temperature = false
  rig.chair.air_celsius = -20.0
  rig.spend(12 * 60, :standing)
  rig.chair.air_celsius = 10.0
  expect rig.gauge.range_metres_in(100) == 4_600
  rig.chair.has_temperature = true
  rig.look()
  run = rig.run_down()
  expect run.is_kept() and run.went < 400.0
}

test "a frost isn't learned as ageing if the temperature comes back as the pack warms" {
  var rig = Rig.trained(0.62, :snow)
  rig.chair.has_temperature = false
  rig.chair.air_celsius = -10.0
  rig.spend(300, :standing)
  if each(true, false) {
    rig.spend(35, :driving)
    rig.chair.air_celsius = 25.0
    while rig.chair.pack.celsius < 9.5 { rig.look() }
    rig.chair.has_temperature = true
    rig.spend(5, :standing)
  } else {
    rig.spend(38, :driving)
    rig.chair.air_celsius = 30.0
    rig.switch_off(60, :standing, :parked)
    rig.chair.has_temperature = true
    rig.look()
  }

  rig.spend(300, :charging)
  rig.spend(90, :standing)
  expect rig.gauge.capacity_mah >= 18_400 and rig.gauge.wear() == :sound
}
