import random { Rng }
import ../core/units { hour, minute }

test "capacity is relearned on discharge and on charge" {
  var gauge = rested_at(9)
  gauge.move(-10_000, 5)
  expect gauge.capacity_mah == 25_000 and gauge.percent() == 50
  gauge.move(12_000, 10)
  expect gauge.capacity_mah == 24_000
}

test "a larger capacity is believed a quarter at a time" {
  var gauge = rested_at(9)
  gauge.move(-13_600, 5)
  expect gauge.capacity_mah == 31_000
}

test "a measurement of exactly 125% is accepted, and a higher one isn't" {
  (milliamps, update, capacity, metres) =
    each((-18_750, Update.relearned, 31_875, 4_762), (-18_751, Update.corrected, 30_000, 4_420))

  var gauge = full()
  gauge.hour_at(milliamps, km: 10)
  gauge.note_parked(hour)
  expect gauge.update(at(half_full)) == update
  expect gauge.capacity_mah == capacity and gauge.shown() == (50, metres)
}

test "an impossible capacity isn't learned" {
  var gauge = rested_at(9)
  gauge.move(each(10_000, -1_000, -16_000), 5)
  expect gauge.capacity_mah == 30_000
}

test "short trips teach nothing, until they add up" {
  var gauge = rested_at(9)
  gauge.move(-5_000, 7)
  _ = gauge.update(at(half_full, -5_000_000, hour))
  _ = gauge.rest_at(half_full + 1)
  expect gauge.capacity_mah == 30_000
  _ = gauge.rest_at(half_full)
  expect gauge.capacity_mah == 25_000
}

test "a rest over a day ago is forgotten, but a slow run-down is measured by the next charge" {
  var gauge = rested_at(10)
  for tenths in reverse 5..10 {
    gauge.move(-2_000, tenths)
    gauge.spend(8 * 60, at(volts_at(tenths), 0, hour))
  }

  expect gauge.capacity_mah == 30_000
  gauge.move(10_000, 10)
  expect gauge.capacity_mah == 20_000
}

test "parked time counts towards a measurement's day and its drift" {
  (drift_microamps, hours) = each((25_000, 23), (100_000, 11))
  late_by = each(0, 1)
  var gauge = after_outing(Profile { ..lithium_30ah, drift_microamps })
  gauge.note_parked(u64(hours * hour - 5_000 + late_by))
  expect gauge.update(at(half_full)) == if late_by == 0 { :relearned } else { :corrected }
}

test "a rest from an unknown level can start a measurement, but not end one" {
  // A pack that was measured this small loses its level well within a measurement's limits.
  var gauge = measured_by(-1_500)
  gauge.hour_at(15_000)
  gauge.note_parked(19 * hour)
  expect gauge.percent() is none
  expect gauge.update(at(29_400)) == :corrected and gauge.capacity_mah == 3_000
  gauge.hour_at(-15_000)
  gauge.note_parked(hour)
  expect gauge.update(at(half_full)) == :relearned
}

// Cold.

test "one cold moment spoils a span" {
  (decicelsius, capacity) = each((99, 30_000), (100, 25_000))
  var gauge = rested_at(9)
  _ = gauge.update(Reading { ..at(half_full), decicelsius: i16(decicelsius) })
  gauge.move(-10_000, 5)
  expect gauge.capacity_mah == capacity
}

test "a cold rest doesn't start a span" {
  var gauge = started_at(volts_at(9))
  _ = gauge.rest_at(volts_at(9), 50)
  gauge.move(-10_000, 5)
  expect gauge.capacity_mah == 30_000
}

// A charger's waste.

test "a trickle of 2.5% into a full pack spoils one span, even across a restart" {
  (microamps, millivolts, is_spoiled) = each(
    (1_500_000, 29_340, true),
    (1_499_999, 29_340, false),
    (1_500_001, 29_340, false),
    (1_500_000, 29_339, false),
  )

  var gauge = rested_at(5)
  gauge.hour_at(12_000)
  _ = gauge.update(at(u32(millivolts), i32(microamps), 30 * minute))
  gauge = gauge.restarted()
  _ = gauge.rest_at(volts_at(10))
  expect (gauge.capacity_mah == 30_000) == is_spoiled
  gauge.move(-12_000, 5)
  expect gauge.capacity_mah == 24_000
}

test "past a full count, a trickle isn't learned, but a charge that the pack is still taking is" {
  (milliamps, hours, capacity) = each((300, 10, 30_000), (3_000, 1, 31_500))
  var gauge = rested_at(5)
  gauge.hour_at(15_000)
  for _ in 0..hours { gauge.hour_at(milliamps) }
  _ = gauge.rest_at(volts_at(10))
  expect gauge.capacity_mah == capacity
}

test "a trickle spoils a measurement that ends with a look" {
  var gauge = rested_at(5)
  gauge.hour_at(15_000)
  gauge.hour_at(1_000)
  gauge.note_parked(hour)
  expect gauge.update(at(29_400)) == :corrected
}

test "a weak or pulsed trickle doesn't make a worn-out pack sound" {
  (hours, usual, pulse) = each((18, 140_000, 160_000), (12, 0, 3_000_000))
  var gauge = just_filled()
  for step in 1..=hours * 720 {
    _ = gauge.update(at(29_400, i32(if step % 12 == 0 { pulse } else { usual })))
  }

  gauge.spend(90, at(29_400))
  expect gauge.capacity_mah == 30_000 and gauge.wear() == :needs_measuring
}

test "with no trickle, that pack is measured" {
  var gauge = just_filled()
  gauge.spend(90, at(29_400))
  expect gauge.capacity_mah == 16_500 and gauge.wear() == :worn_out
}

test "pulses and pauses of 0.5% spoil one span, even across a restart" {
  // Half an hour's pause is taken for 75 mAh, and so is 90 s at 3 A.
  short_by = each(0, 1)
  var gauge = rested_at(5)
  _ = gauge.update(at(29_400, 12_000_000, hour))
  _ = gauge.update(at(29_400, 0, 30 * minute))
  for elapsed_ms in [45_000, 45_000 - short_by] {
    gauge = gauge.restarted()
    _ = gauge.update(at(29_400, 3_000_000, u32(elapsed_ms)))
  }

  gauge = gauge.restarted()
  gauge.spend(180, at(29_400, 0, hour))
  expect (gauge.capacity_mah == 30_000) == (short_by == 0)
  gauge.move(-12_000, 5)
  expect gauge.capacity_mah == 24_000
}

test "a strong current into a full pack is only a pulse once it has stopped or weakened" {
  (between, is_spoiled) = each((1_500_001, false), (1_500_000, true), (0, true), (-300_000, true))
  var gauge = rested_at(5)
  _ = gauge.update(at(29_400, 12_000_000, hour))
  _ = gauge.update(at(29_400, i32(between)))
  gauge = gauge.restarted()
  _ = gauge.update(at(29_400, 3_000_000, 3 * minute))
  gauge.spend(180, at(29_400, 0, hour))
  expect (gauge.capacity_mah == 30_000) == is_spoiled
}

// Poor sensors.

test "nothing is learned where the rest curve is too flat to trust" {
  var gauge = Gauge.for_new_pack(Profile { ..lithium_30ah, error_millivolts: 150 })
  _ = gauge.update(at(volts_at(9)))
  _ = gauge.rest_at(volts_at(9))
  gauge.move(-10_000, 5)
  expect gauge.capacity_mah == 30_000
}

test "nothing is learned at a corner of the rest curve, where it's only steep below" {
  iron_phosphate = Profile {
    ..lithium_30ah,
    rest_millivolts: [
      20_000, 24_800, 25_600, 25_950, 26_250, 26_290, 26_330, 26_500, 26_580, 26_650, 27_200,
    ],
  }

  var gauge = Gauge.for_new_pack(iron_phosphate)
  _ = gauge.update(at(27_200))
  _ = gauge.rest_at(27_200)
  _ = gauge.update(at(26_000, -13_500_000, hour))

  // The pack is at 55%, and the sensor reads 60 mV low, as the profile says that it may.
  _ = gauge.rest_at(26_310 - 60)
  expect gauge.capacity_mah == 30_000
}

test "a poor current sensor's drift isn't learned as capacity" {
  profile = Profile { ..lithium_30ah, quiet_microamps: 500_000, drift_microamps: 300_000 }
  var gauge = Gauge.new(profile)
  _ = gauge.update(at(volts_at(9)))
  _ = gauge.rest_at(volts_at(9))

  // The pack holds 18 Ah, and gives 40% of that over 16 hours. The sensor reads 0.3 A too much.
  gauge.spend(16 * 60, at(half_full, -450_000 - 300_000, hour))
  _ = gauge.rest_at(volts_at(5))
  expect gauge.nanocoulombs - gauge.doubt <= 9_000 * nanocoulombs_per_mah
}

// A curve that's steep in places and flat in others, and sensors from good to poor.
fn any_profile(edit rng: Rng) -> Profile {
  var millivolts: [Millivolts; 11] = [20_000; 11]
  for i in 1..11 {
    millivolts[i] = millivolts[i - 1] + if rng.chance(0.3) { 40 } else { 800 }
  }

  Profile {
    ..lithium_30ah,
    rest_millivolts: RestCurve.of(millivolts) else panic("the voltages rise"),
    quiet_microamps: 500_000,
    drift_microamps: rng.below(500_000),
    error_millivolts: rng.below(200),
  }
}

// Takes a pack of a known capacity from one rest to another, with sensors that are as far out as
// the profile allows. Returns the capacity that the gauge learned, if it learned one.
fn learned_from(real_mah: Int, edit rng: Rng) -> Int? {
  profile = any_profile(edit rng)
  (from, to, hours) = (rng.below(11), rng.below(11), 1 + rng.below(20))
  drift = i32(profile.drift_microamps * (rng.below(3) - 1))
  error = profile.error_millivolts * (rng.below(3) - 1)
  first = u32(profile.rest_millivolts[from] + error)
  last = u32(profile.rest_millivolts[to] + error)

  var gauge = Gauge.new(profile)
  gauge.spend(80, at(first, drift, 10 * minute))
  for _ in 1..hours { _ = gauge.update(at(first, drift + 2_000_000, hour)) }
  microamps = i32((to - from) * real_mah * 100 - (hours - 1) * 2_000_000)
  _ = gauge.update(at(first, drift + microamps, hour))
  for _ in 0..7 {
    if gauge.update(at(last, drift, 10 * minute)) == :relearned { return gauge.capacity_mah }
  }

  none
}

// Each level may be 2.5% out in a span of 40%, and the charge 10%.
test "whatever the profile, a capacity that's learned is within about a quarter of the real one" {
  var rng = random.new(1), lessons = 0
  for _ in 0..20_000 {
    real_mah = 10_000 + rng.below(20_000)
    learned_mah = learned_from(real_mah, edit rng) else continue
    expect 79 <= 100 * learned_mah / real_mah <= 125
    lessons += 1
  }

  expect lessons > 1_000
}
