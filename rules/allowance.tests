import ../core/units { day, hour, minute }

test "a pack that goes unmeasured is trusted less, until it's measured" {
  var gauge = rested_at(10)
  before = gauge.doubt
  gauge.spend(300 * 24 * 60, at(volts_at(10), 0, hour))
  expect (gauge.doubt - before) / nanocoulombs_per_mah == 3_000
  gauge.move(-15_000, 5)
  gauge.move(15_000, 10)
  expect gauge.doubt <= before
}

test "24 discharges add as much to the allowance as a month does, until a measurement" {
  var used = rested_at(10), idle = rested_at(10)
  for _ in 0..24 {
    used.cycle()
    used = used.restarted()
  }

  idle.note_gap(30 * day + 24 * 2 * hour)
  used.spend(180, at(29_400, 0, hour))
  idle.spend(180, at(29_400, 0, hour))
  expect used.doubt == idle.doubt
  used.move(-15_000, 5)
  expect used.ageing_now() == 0
}

test "use and time add up to one allowance, of 40% at the most" {
  var gauge = rested_at(10)

  // Each cycle comes to 32 hours, and 900 of them to 1,200 days.
  for _ in 0..899 { gauge.cycle() }
  expect gauge.wear() == :sound
  for _ in 0..each(1, 500) { gauge.cycle() }
  expect gauge.wear() == :needs_measuring

  var unknown = Gauge.new(lithium_30ah)
  gauge.spend(180, at(29_400, 0, hour))
  unknown.spend(180, at(29_400, 0, hour))
  expect gauge.doubt == unknown.doubt
}

test "only a load is use, and its share is of the learned capacity" {
  (milliamps, use_minutes) = each((-2_400, 180), (-160, 12), (-150, 0), (2_400, 0))
  var gauge = measured_by(-12_000)
  before = gauge.ageing_now()
  gauge.hour_at(milliamps)
  expect gauge.ageing_now() - before == hour + use_minutes * minute
}

test "charging an unmeasured pack stops adding to the range at the allowance for ageing" {
  var gauge = Gauge.new(lithium_30ah)
  gauge.spend(180, at(25_060, 0, hour))
  gauge.hour_at(5_000)
  expect gauge.percent() == 46 and gauge.range_metres() == 2_393
  for _ in 0..4 { gauge.hour_at(5_000) }
  expect gauge.percent() == 100 and gauge.range_metres() == 5_640
  gauge.hour_at(-6_000, km: 3)
  expect gauge.percent() == 80 and gauge.range_metres() == 3_182
}

// The warnings of wear.

test "a pack of unknown age needs measuring" {
  expect Gauge.new(lithium_30ah).wear() == :needs_measuring
  var damaged = Gauge.for_new_pack(lithium_30ah).save()
  damaged[40] ^= 1
  expect Gauge.restore_or_new(lithium_30ah, damaged, 0).wear() == :needs_measuring
}

test "a new pack is sound for 1,200 days, whether they pass in gaps or in readings" {
  var gauge = Gauge.for_new_pack(lithium_30ah)
  gauge.note_gap(1_199 * day)
  expect gauge.wear() == :sound
  if each(false, true) {
    gauge.note_gap(day)
  } else {
    for _ in 0..day / 5_000 {
      expect gauge.wear() == :sound
      _ = gauge.update(at(half_full))
    }
  }

  expect gauge.wear() == :needs_measuring
}

test "a pack that's measured at 80% is sound for 750 days" {
  var gauge = measured_by(-12_000)
  expect gauge.capacity_mah == 24_000 and gauge.wear() == :sound
  gauge.note_gap(749 * day)
  expect gauge.wear() == :sound
  gauge.note_gap(day)
  expect gauge.wear() == :needs_measuring
}

test "a pack that's measured at 60% is worn out, even while its level is unknown" {
  gauge = measured_by(-9_000)
  expect gauge.capacity_mah == 18_000 and gauge.wear() == :worn_out
  later = Gauge.restore_or_new(lithium_30ah, gauge.save(), day)
  expect later.percent() is none and later.wear() == :worn_out
  expect measured_by(-9_001).wear() == :sound
}

test "a pack that measures under 10% needs measuring, until a measurement is accepted" {
  var gauge = Gauge.for_new_pack(lithium_30ah)
  gauge.spend(90, at(29_400))
  gauge.spend(60, Reading { ..at(27_000, -1_450_000), millimetres: 2_000 })
  gauge.spend(90, at(half_full))
  expect gauge.capacity_mah == 30_000 and gauge.wear() == :needs_measuring
  expect gauge.shown() == (50, 2_025)
  gauge = gauge.restarted()
  gauge.spend(180, at(28_000, 5_000_000))
  expect gauge.wear() == :needs_measuring
  gauge.spend(90, at(29_400))
  expect gauge.wear() == :sound
}

test "a look after parked time can find a collapsed pack, and the warning outlasts a gap" {
  var gauge = full()
  gauge.hour_at(-1_450, km: 1)
  gauge.note_parked(hour)
  expect gauge.update(at(half_full)) == :corrected and gauge.capacity_mah == 30_000
  expect gauge.shown() == (50, 1_795) and gauge.wear() == :needs_measuring
  gauge.note_gap(day)
  gauge.spend(180, at(29_400, 0, hour))
  expect gauge.shown() == (100, 5_706) and gauge.wear() == :needs_measuring
}

test "a measurement that's 0 or less, or too high, gives no warning" {
  (milliamps, wear) = each(
    (1_500, Wear.sound),
    (-1_499, Wear.needs_measuring),
    (-1_500, Wear.worn_out),
    (-19_000, Wear.sound),
  )

  expect measured_by(milliamps).wear() == wear
  var unmoved = full(Profile { ..lithium_30ah, drift_microamps: 0 })
  unmoved.spend(180, at(half_full, 0, hour))
  expect unmoved.wear() == :sound
}

// The sensors are exact, and the span is short enough for even the smallest pack to be measured.
test "a pack that's seen to hold 60% or less is never called sound, whatever it held before" (
  size: u16,
  first: Tenths,
  second: Tenths,
) {
  real_mah = 1 + ((Int(size) % 18_000) >> each(0, 3, 8))
  (high, low) = (max(first, 4), min(second, max(first, 4) - 4))
  (from, to) = if each(false, true) { (high, low) } else { (low, high) }
  var gauge = Gauge.for_new_pack(Profile { ..lithium_30ah, drift_microamps: 0, quiet_microamps: 0 })
  gauge.spend(180, at(volts_at(from), 0, hour))
  _ = gauge.update(at(half_full, i32((to - from) * real_mah * 100), hour))
  _ = gauge.rest_at(volts_at(to))
  expect gauge.wear() != :sound
  expect gauge.relied_on() <= charge_in(to * 10 * percent, 18_000)
}
