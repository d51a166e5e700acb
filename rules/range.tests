import ../core/units { hour, minute }

test "the range is the usable charge, less the reserve, at the recent consumption" {
  var gauge = rested_at(10)
  gauge.drive(1_000, 2_000)

  // 30 Ah, less 8% that's stranded and 5% in reserve, is 26.1 Ah. 80% of that lasts 10.44 km.
  expect gauge.range_metres() == 10_440
  gauge.doubt = 6_100 * nanocoulombs_per_mah
  expect gauge.range_metres() == 8_000
}

test "README.md's first drive shows what it says" {
  var gauge = Gauge.for_new_pack(lithium_30ah)
  gauge.spend(90, at(29_400))
  expect gauge.shown() == (100, 10_348) and gauge.range_metres_in(-50) == 6_928
  gauge.spend(60, Reading { ..at(27_500, -7_000_000), millimetres: 8_000 })
  expect gauge.shown() == (76, 9_031) and gauge.range_metres_in(-50) == 4_903
  gauge = gauge.restarted().parked(30 * minute)
  _ = gauge.update(at(27_600))
  expect gauge.shown() == (76, 9_025) and gauge.range_metres_in(-50) == 4_897
}

test "no range is promised from an unknown level, or from a nearly empty pack" {
  expect Gauge.new(lithium_30ah).range_metres() == 0
  expect rested_at(1).range_metres() == 0
}

test "cold lowers the range, and warmth brings it back" {
  var gauge = rested_at(10)
  warm = gauge.range_metres()
  forecast = gauge.range_metres_in(-100)
  expect forecast < warm * 3 / 4
  _ = gauge.update(Reading { ..at(29_400, 0, 0), decicelsius: -100 })
  expect gauge.range_metres() == forecast and gauge.range_metres_in(200) == forecast
  _ = gauge.update(at(29_400, 0, 0))
  expect gauge.range_metres() == warm
}

test "the cold strands as much charge in a worn pack as in a new one" {
  var worn = rested_at(10), new = rested_at(10)
  worn.move(-12_000, 5)
  worn.move(12_000, 10)
  worn.consumption = new.consumption
  worn.pace = new.pace
  expect worn.capacity_mah == 24_000
  lost_by_worn = worn.range_metres() - worn.range_metres_in(0)
  lost_by_new = new.range_metres() - new.range_metres_in(0)
  expect lost_by_new == 2_280 and (lost_by_worn - lost_by_new).abs() <= 1
}

test "air below -40 °C gives no range, and air above 85 °C is just warmer than the pack" {
  gauge = full()
  (air, metres) = each((-401, 0), (-410, 0), (851, 10_349))
  expect gauge.range_metres_in(air) == metres
  expect gauge.range_metres() == 10_349
}

test "air below -40 °C gives no range, even for a pack that the cold doesn't touch" {
  var gauge = Gauge.new(Profile { ..lithium_30ah, stranded: [0; 8] })
  gauge.spend(180, at(29_400, 0, hour))
  expect gauge.range_metres_in(-400) == gauge.range_metres() > 0
  expect gauge.range_metres_in(each(-401, Int.min_value())) == 0
}

// Consumption.

test "hard going is noticed soon, and easy going is trusted slowly" {
  var gauge = rested_at(10)
  gauge.drive(2_000, 1_200)
  expect gauge.mah_per_km() > 1_800
  gauge.drive(60_000, 1_200)
  expect 1_200 <= gauge.mah_per_km() <= 1_205
  gauge.drive(2_000, 2_200)
  expect gauge.mah_per_km() > 1_800
}

test "a long descent doesn't promise more than level ground would" {
  var descended = rested_at(10), level = rested_at(10)
  descended.drive(200_000, -300)
  level.drive(200_000, 1_050)
  expect descended.range_metres() == level.range_metres()
}

test "charging and being pushed aren't taken for easy going, but standing with lights on counts" {
  var gauge = rested_at(5)
  _ = gauge.update(at(half_full, 5_000_000, hour))
  _ = gauge.update(Reading { ..at(half_full, 0, hour), millimetres: 5_000_000 })
  gauge.drive(100, 2_000)
  expect gauge.mah_per_km() == 2_000
  _ = gauge.update(at(half_full, -200_000, hour))
  gauge.drive(100, 2_000)
  expect gauge.mah_per_km() == 2_100
}

test "no few seconds' wheel count undoes what the gauge knows of the ground" (
  count: u32,
  shift: u8,
  elapsed_ms: u16,
  milliamps: i16,
) {
  var gauge = rested_at(9)
  gauge.drive(90, 2_000)
  reading = at(half_full, i32(milliamps) * 1_000, u32(elapsed_ms) % 10_000)
  _ = gauge.outcome_of(Reading { ..reading, millimetres: ~count >> (shift % 32) })
  expect gauge.mah_per_km() >= 1_900
}

test "the readings between a wheel's counts are consumption" {
  var gauge = after_outing()
  for step in 1..=240 {
    millimetres: u32 = if step % 4 == 0 { 32_000 } else { 0 }
    _ = gauge.update(Reading { ..at(27_000, -14_000_000), millimetres })
  }

  expect gauge.shown() == (44, 3_582)
}

// Stops.

test "a long stop costs the next trip little more than the charge that it drew" {
  (charging_minutes, least_metres) = each((0, 4_300), (180, 7_800))
  var gauge = after_outing()
  gauge.spend(180, at(half_full, -2_000_000))
  expect gauge.shown() == (40, 4_942)
  gauge.spend(charging_minutes, at(27_000, 2_000_000))
  for _ in 0..25 {
    _ = gauge.update(Reading { ..at(27_000, -7_000_000), millimetres: 8_000 })
  }

  expect gauge.range_metres() >= least_metres
}

test "being pushed, parked or restarted doesn't end a stop, but a metre's drive does" {
  (is_pushed, metres) = each((true, 8_127), (false, 7_539))
  heating = at(half_full, -2_000_000)
  var gauge = after_outing()
  gauge.spend(6, heating)
  if is_pushed {
    _ = gauge.update(Reading { ..at(half_full), millimetres: 5_000 })
    gauge = gauge.parked(10 * minute).restarted()
  } else {
    _ = gauge.update(Reading { ..heating, millimetres: 1_000 })
  }

  gauge.spend(6, heating)
  for _ in 0..10 {
    _ = gauge.update(Reading { ..at(27_000, -7_000_000), millimetres: 10_000 })
  }

  expect gauge.shown() == (58, metres)
}

test "short stops count in full, however many there are" (stops: List<(u16, u8)>) {
  var stopping = after_outing(), rolling = after_outing()
  for (milliamps, seconds) in stops {
    reading = at(half_full, -151_000 - i32(milliamps % 10_000) * 1_000, u32(seconds % 61) * 1_000)
    _ = stopping.update(reading)
    _ = stopping.update(Reading { ..at(half_full, -1_000_000, 0), millimetres: 10_000 })
    _ = rolling.update(Reading { ..reading, millimetres: 10_000 })
    expect stopping.shown() == rolling.shown()
  }
}

// Some time in which the wheels don't turn.
type Standing = drawing(u16, u16) | charging(u16, u16) | idle(u16) | parked(u16) | restart

fn Gauge.stand_through(edit self, spell: Standing) {
  match spell {
    :drawing(milliamps, seconds) => _ = @update(standing(-i32(milliamps), seconds))
    :charging(milliamps, seconds) => _ = @update(standing(i32(milliamps), seconds))
    :idle(seconds) => _ = @update(standing(0, seconds))
    :parked(seconds) => @note_parked(u64(seconds) * 1_000)
    :restart => self = @restarted()
  }
}

fn standing(milliamps: i32, seconds: u16) -> Reading {
  at(half_full, milliamps * 1_000, u32(seconds % 3_601) * 1_000)
}

test "no stop, whatever happens in it, adds a tenth to the consumption on the same ground" (
  spells: List<Standing>,
  tens_of_metres: u8,
) {
  var gauge = after_outing()
  ten_metres = Reading { ..at(half_full, -12_000_000, 3_600), millimetres: 10_000 }
  for _ in 0..tens_of_metres % 10 { _ = gauge.update(ten_metres) }
  for spell in spells { gauge.stand_through(spell) }
  if gauge.basis == :unknown { _ = gauge.update(at(half_full)) }
  for _ in 0..20 {
    _ = gauge.update(ten_metres)
    expect 1_200 <= gauge.mah_per_km() < 1_320
  }
}
