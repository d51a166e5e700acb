import crc
import ./core/units { day, hour, minute }

// Readings. Each is of five seconds, at 20 °C and with the chair standing, unless it says
// otherwise.

const half_full = 26_000

type Tenths = Int where 0 <= it <= 10

fn volts_at(tenths: Int) -> u32 { u32(lithium_30ah.rest_millivolts[tenths]) }

fn at(millivolts: u32, microamps: i32 = 0, elapsed_ms: u32 = 5_000) -> Reading {
  Reading { elapsed_ms, microamps, millivolts, decicelsius: 200 }
}

// What a program gives while the temperature sensor has dropped out.
fn without_temperature(reading: Reading) -> Reading {
  Reading { ..reading, decicelsius: -999, has_temperature: false }
}

fn ride() -> Reading {
  without_temperature(Reading { ..at(half_full, -3_000_000, hour), millimetres: 2_500_000 })
}

// Generated tests draw lists of these.
type Step =
  | move(i16, Tenths)
  | travel(u16, u16)
  | chill(Decicelsius)
  | drop_out(u8)
  | gap(u32)
  | raw(Reading)

fn Step.readings(self) -> List<Reading> {
  match self {
    :move(mah, tenths) => [
      at(half_full, i32(mah) * 1_000, hour),
      at(volts_at(tenths), 7, hour),
      at(volts_at(tenths), -7, 3 * minute),
      at(volts_at(tenths), 0, 7 * minute),
    ]
    :travel(milliamps, metres) => [
      Reading {
        ..at(half_full, i32(milliamps) * -1_000, max(u32(metres) * 50, 5_000)),
        millimetres: u32(metres) * 1_000,
      },
    ]
    :chill(temperature) => [Reading { ..at(half_full), decicelsius: i16(temperature) }]
    :drop_out(minutes) => [without_temperature(at(half_full, 0, u32(minutes % 61) * minute))]
    :gap(elapsed_ms) => [at(0, 0, elapsed_ms)]
    :raw(reading) => [reading]
  }
}

// Giving readings to a gauge.

fn Gauge.outcome_of(edit self, reading: Reading) -> Outcome {
  Outcome.taken(@update(reading)) catch fault { :refused(fault) }
}

// Gives this reading over and over, for a number of minutes.
fn Gauge.spend(edit self, minutes: Int, reading: Reading) {
  for _ in 0..minutes * minute / Int(reading.elapsed_ms) { _ = @update(reading) }
}

// Moves this much charge into the pack in one reading of an hour.
fn Gauge.hour_at(edit self, milliamps: Int, km: u32 = 0) {
  @spend(60, Reading { ..at(27_000, i32(milliamps * 1_000), hour), millimetres: km * 1_000_000 })
}

// Rests the pack until the gauge stops just counting, and returns how many minutes that took.
fn Gauge.rest_at(edit self, millivolts: u32, decicelsius: i16 = 200) -> Int {
  var minutes = 1
  while @update(Reading { ..at(millivolts, 0, minute), decicelsius }) == :counted { minutes += 1 }
  minutes
}

// The last two together, which make one span for a measurement.
fn Gauge.move(edit self, mah: Int, to_tenths: Int) {
  @hour_at(mah)
  _ = @rest_at(volts_at(to_tenths))
}

// Draws 30 Ah and puts it back, in two hours and with no rest.
fn Gauge.cycle(edit self) {
  @hour_at(-30_000, km: 25)
  @hour_at(30_000)
}

// Drives in steps of 10 m, and tops the count up so that only the consumption changes.
fn Gauge.drive(edit self, metres: Int, mah_per_km: Int) {
  for _ in 0..metres / 10 {
    microamps = i32(mah_per_km * 10_000)
    _ = @update(Reading { ..at(half_full, -microamps, 3_600), millimetres: 10_000 })
    @end_stretch()
    @nanocoulombs += Int(microamps) * 3_600
    @surplus = 0
    @band = band_for(@basis, @nanocoulombs, @surplus, @capacity_mah)
    @start_stretch()
  }

  @doubt = 0
}

// Switching a gauge off. These return a copy, so that they can be chained.

fn Gauge.parked(self, milliseconds: u64) -> Gauge {
  var gauge = self
  gauge.note_parked(milliseconds)
  gauge
}

fn Gauge.maybe_charged(self, milliseconds: u64) -> Gauge {
  var gauge = self
  gauge.note_maybe_charged(milliseconds)
  gauge
}

fn Gauge.restarted(self) -> Gauge { Gauge.restore(@profile, @save()) }

// Gauges to start from. Each is for a new pack, unless it says otherwise.

fn started_at(millivolts: u32) -> Gauge {
  var gauge = Gauge.for_new_pack(lithium_30ah)
  expect gauge.update(at(millivolts)) == :guessed
  gauge
}

fn rested_at(tenths: Int) -> Gauge {
  var gauge = started_at(volts_at(tenths))
  _ = gauge.rest_at(volts_at(tenths))
  gauge
}

// It has stood full for three hours.
fn full(profile: Profile = lithium_30ah) -> Gauge {
  var gauge = Gauge.for_new_pack(profile)
  gauge.spend(180, at(29_400, 0, hour))
  gauge
}

// It shows 60% and 9,072 m.
fn after_outing(profile: Profile = lithium_30ah) -> Gauge {
  var gauge = full(profile)
  gauge.hour_at(-12_000, km: 10)
  gauge
}

// An hour at this current has taken it from full to a rest at half full.
fn measured_by(milliamps: Int) -> Gauge {
  var gauge = full()
  gauge.hour_at(milliamps, km: 6)
  gauge.spend(120, at(half_full, 0, hour))
  gauge
}

// A pack of unknown age, which holds 16,500 mAh, has rested half full and then filled.
fn just_filled() -> Gauge {
  var gauge = Gauge.new(lithium_30ah)
  gauge.spend(90, at(half_full))
  gauge.spend(99, at(28_000, 5_000_000))
  gauge
}

// It's in the middle of a span, a leg and a rest's window, so that all of its state is in use.
fn busy_gauge() -> Gauge {
  var gauge = rested_at(10)
  gauge.move(-10_000, 6)
  gauge.move(-2_500, 5)
  gauge.drive(1_250, 1_300)
  gauge.spend(65, at(25_900, -10_000, minute))
  gauge
}

// Looking at a gauge.

fn Gauge.shown(self) -> (Int, Int) {
  (@percent() else panic("the level is unknown"), @range_metres())
}

fn Gauge.mah_per_km(self) -> Int { @consumption.expected(1) / 3_600_000 }

fn expect_alike(restored: Gauge, kept: Gauge) {
  expect restored.percent() == kept.percent()
  expect restored.range_metres() == kept.range_metres()
  expect restored.range_metres_in(-100) == kept.range_metres_in(-100)
  expect restored.nanocoulombs == kept.nanocoulombs and restored.capacity_mah == kept.capacity_mah
  expect restored.save() == kept.save()
}

test "the range is the usable charge, less the reserve, at the recent consumption" {
  var gauge = rested_at(10)
  gauge.drive(1_000, 2_000)

  // 30 Ah, less 8% that's stranded and 5% in reserve, is 26.1 Ah. 80% of that lasts 10.44 km.
  expect gauge.range_metres() == 10_440
  gauge.doubt = 6_100 * nanocoulombs_per_mah
  expect gauge.range_metres() == 8_000
}

test "no range is promised from an unknown level, or from a nearly empty pack" {
  expect Gauge.new(lithium_30ah).range_metres() == 0
  expect rested_at(1).range_metres() == 0
}

test "cold lowers the range, and warmth brings it back" {
  var gauge = rested_at(10)
  warm = gauge.range_metres()
  forecast = gauge.range_metres_in(-100)
  expect forecast < warm * 3 / 4
  _ = gauge.update(Reading { ..at(29_400, 0, 0), decicelsius: -100 })
  expect gauge.range_metres() == forecast and gauge.range_metres_in(200) == forecast
  _ = gauge.update(at(29_400, 0, 0))
  expect gauge.range_metres() == warm
}

test "air below -40 °C gives no range, and air above 85 °C is just warmer than the pack" {
  gauge = full()
  (air, metres) = each((-401, 0), (-410, 0), (851, 10_349))
  expect gauge.range_metres_in(air) == metres
  expect gauge.range_metres() == 10_349
}

test "air below -40 °C gives no range, even for a pack that the cold doesn't touch" {
  var gauge = Gauge.new(Profile { ..lithium_30ah, stranded: [0; 8] })
  gauge.spend(180, at(29_400, 0, hour))
  expect gauge.range_metres_in(-400) == gauge.range_metres() > 0
  expect gauge.range_metres_in(each(-401, Int.min_value())) == 0
}

test "hard going is noticed soon, and easy going is trusted slowly" {
  var gauge = rested_at(10)
  gauge.drive(2_000, 1_200)
  expect gauge.mah_per_km() > 1_800
  gauge.drive(60_000, 1_200)
  expect 1_200 <= gauge.mah_per_km() <= 1_205
  gauge.drive(2_000, 2_200)
  expect gauge.mah_per_km() > 1_800
}

test "a long descent doesn't promise more than level ground would" {
  var descended = rested_at(10), level = rested_at(10)
  descended.drive(200_000, -300)
  level.drive(200_000, 1_050)
  expect descended.range_metres() == level.range_metres()
}

test "charging and being pushed aren't taken for easy going, but standing with lights on counts" {
  var gauge = rested_at(5)
  _ = gauge.update(at(half_full, 5_000_000, hour))
  _ = gauge.update(Reading { ..at(half_full, 0, hour), millimetres: 5_000_000 })
  gauge.drive(100, 2_000)
  expect gauge.mah_per_km() == 2_000
  _ = gauge.update(at(half_full, -200_000, hour))
  gauge.drive(100, 2_000)
  expect gauge.mah_per_km() == 2_100
}

test "no few seconds' wheel count undoes what the gauge knows of the ground" (
  count: u32,
  shift: u8,
  elapsed_ms: u16,
  milliamps: i16,
) {
  var gauge = rested_at(9)
  gauge.drive(90, 2_000)
  reading = at(half_full, i32(milliamps) * 1_000, u32(elapsed_ms) % 10_000)
  _ = gauge.outcome_of(Reading { ..reading, millimetres: ~count >> (shift % 32) })
  expect gauge.mah_per_km() >= 1_900
}

test "a short gap or a refused reading is assumed to have drawn all that the chair can" {
  var skipped = rested_at(9), refused = rested_at(9)
  before = skipped.doubt
  skipped.note_gap(9_000)
  expect skipped.doubt - before == 100 * nanocoulombs_per_mah
  expect refused.update(at(0, 0, 9_000)) fails :voltage
  expect refused == skipped
}

test "refused readings add up to a long gap, so the level is guessed again" {
  var gauge = rested_at(9)
  for _ in 0..60 { expect gauge.update(at(0, 0, minute)) fails :voltage }

  expect gauge.percent() is none
  expect gauge.update(at(half_full)) == :guessed
  expect gauge.percent() == 50 and gauge.range_metres() > 0
}

test "gaps add up across readings and restarts, until a rest" {
  has_rested = each(false, true)
  var gauge = rested_at(9)

  // 15% of 30 Ah lasts 405 s at 40 A.
  gauge.note_gap(400_000)
  _ = gauge.update(at(volts_at(9)))
  if has_rested { _ = gauge.rest_at(volts_at(9)) }
  gauge = Gauge.restore_or_new(lithium_30ah, gauge.save(), 5_000)
  expect gauge.percent() == 90
  gauge.note_gap(1)
  expect (gauge.percent() is not none) == has_rested
}

test "a gap spoils a rest and a span" {
  var gauge = rested_at(9)
  gauge.note_gap(1)
  expect gauge.rest == Rest {}
  gauge.move(-10_000, 5)
  expect gauge.capacity_mah == 30_000
}

test "after a long gap the level is guessed again, and the capacity is kept" {
  var gauge = rested_at(9)
  gauge.move(-10_000, 5)
  gauge.note_gap(each(u64(10 * minute), u64.max_value()))
  expect gauge.range_metres() == 0
  expect gauge.update(at(volts_at(7))) == :guessed
  expect gauge.percent() == 70 and gauge.capacity_mah == 25_000 and gauge.range_metres() > 0
}

test "half an hour parked only costs the drift, where a gap costs the count" {
  var gauge = after_outing()
  expect gauge.shown() == (60, 9_072)
  var parked = gauge.parked(30 * minute)
  expect parked.shown() == (60, 9_064)
  expect parked.update(at(half_full)) == :counted and parked.shown() == (60, 9_064)
  gauge.note_gap(30 * minute)
  expect gauge.update(at(half_full)) == :guessed and gauge.shown() == (50, 4_152)
}

test "the level is unknown after 180 hours parked, until a look corrects it" {
  var gauge = after_outing().parked(180 * hour)
  expect gauge.shown() == (60, 6_072)
  gauge.note_parked(1)
  expect gauge.percent() is none and gauge.range_metres() == 0
  expect gauge.update(at(half_full)) == :corrected
  expect gauge.capacity_mah == 30_000 and gauge.shown() == (50, 6_882)
}

test "parked time and gaps add to one sum" {
  // 400 s at 40 A and 8,000 s at 25 mA come to 15% of 30 Ah.
  var gauge = after_outing().parked(4_000_000)
  gauge.note_gap(400_000)
  gauge.note_parked(4_000_000)
  expect gauge.percent() == 60
  if each(false, true) { gauge.note_gap(1) } else { gauge.note_parked(1) }
  expect gauge.percent() is none
}

test "all of a very long time off counts, and the pack ages in it" {
  slight = after_outing(Profile { ..lithium_30ah, drift_microamps: 1 })
  expect slight.parked(4_500 * nanocoulombs_per_mah).percent() == 60
  expect slight.parked(4_500 * nanocoulombs_per_mah + 1).percent() is none
  expect slight.parked(1_199 * day).wear() == :sound
  expect slight.parked(1_200 * day).wear() == :needs_measuring
  expect after_outing().parked(u64.max_value()).percent() is none
  perfect = after_outing(Profile { ..lithium_30ah, drift_microamps: 0 })
  expect perfect.parked(u64.max_value()).shown() == perfect.shown()
}

test "a long stop costs the next trip little more than the charge that it drew" {
  (charging_minutes, least_metres) = each((0, 4_300), (180, 7_800))
  var gauge = after_outing()
  gauge.spend(180, at(half_full, -2_000_000))
  expect gauge.shown() == (40, 4_942)
  gauge.spend(charging_minutes, at(27_000, 2_000_000))
  for _ in 0..25 {
    _ = gauge.update(Reading { ..at(27_000, -7_000_000), millimetres: 8_000 })
  }

  expect gauge.range_metres() >= least_metres
}

test "a restart at any reading of a long stop, a charge or the next drive changes nothing" {
  driving = Reading { ..at(27_000, -7_000_000), millimetres: 8_000 }
  readings = List.filled(2_160, at(half_full, -2_000_000))
    + List.filled(each(0, 2_160), at(27_000, 2_000_000))
    + List.filled(25, driving)
  var gauge = after_outing(), restored = after_outing()
  for reading in readings {
    expect restored.update(reading) == gauge.update(reading)
    restored = restored.restarted()
    expect_alike(restored, gauge)
  }
}

test "being pushed, parked or restarted doesn't end a stop, but a metre's drive does" {
  (is_pushed, metres) = each((true, 8_127), (false, 7_539))
  heating = at(half_full, -2_000_000)
  var gauge = after_outing()
  gauge.spend(6, heating)
  if is_pushed {
    _ = gauge.update(Reading { ..at(half_full), millimetres: 5_000 })
    gauge = gauge.parked(10 * minute).restarted()
  } else {
    _ = gauge.update(Reading { ..heating, millimetres: 1_000 })
  }

  gauge.spend(6, heating)
  for _ in 0..10 {
    _ = gauge.update(Reading { ..at(27_000, -7_000_000), millimetres: 10_000 })
  }

  expect gauge.shown() == (58, metres)
}

// Some time in which the wheels don't turn.
type Standing = drawing(u16, u16) | charging(u16, u16) | idle(u16) | parked(u16) | restart

fn Gauge.stand_through(edit self, spell: Standing) {
  match spell {
    :drawing(milliamps, seconds) => _ = @update(standing(-i32(milliamps), seconds))
    :charging(milliamps, seconds) => _ = @update(standing(i32(milliamps), seconds))
    :idle(seconds) => _ = @update(standing(0, seconds))
    :parked(seconds) => @note_parked(u64(seconds) * 1_000)
    :restart => self = @restarted()
  }
}

fn standing(milliamps: i32, seconds: u16) -> Reading {
  at(half_full, milliamps * 1_000, u32(seconds % 3_601) * 1_000)
}

test "no stop, whatever happens in it, adds a tenth to the consumption on the same ground" (
  spells: List<Standing>,
  tens_of_metres: u8,
) {
  var gauge = after_outing()
  ten_metres = Reading { ..at(half_full, -12_000_000, 3_600), millimetres: 10_000 }
  for _ in 0..tens_of_metres % 10 { _ = gauge.update(ten_metres) }
  for spell in spells { gauge.stand_through(spell) }
  if gauge.basis == :unknown { _ = gauge.update(at(half_full)) }
  for _ in 0..20 {
    _ = gauge.update(ten_metres)
    expect 1_200 <= gauge.mah_per_km() < 1_320
  }
}

test "short stops count in full, however many there are" (stops: List<(u16, u8)>) {
  var stopping = after_outing(), rolling = after_outing()
  for (milliamps, seconds) in stops {
    reading = at(half_full, -151_000 - i32(milliamps % 10_000) * 1_000, u32(seconds % 61) * 1_000)
    _ = stopping.update(reading)
    _ = stopping.update(Reading { ..at(half_full, -1_000_000, 0), millimetres: 10_000 })
    _ = rolling.update(Reading { ..reading, millimetres: 10_000 })
    expect stopping.shown() == rolling.shown()
  }
}

test "the readings between a wheel's counts are consumption" {
  var gauge = after_outing()
  for step in 1..=240 {
    millimetres: u32 = if step % 4 == 0 { 32_000 } else { 0 }
    _ = gauge.update(Reading { ..at(27_000, -14_000_000), millimetres })
  }

  expect gauge.shown() == (44, 3_582)
}

test "a moment maybe charged spoils a wait and a measurement, but no time doesn't" {
  parked = after_outing().parked(2 * hour)
  expect parked.maybe_charged(0) == parked
  var gauge = parked.maybe_charged(1).parked(59 * minute)
  expect gauge.update(at(half_full)) == :counted
  gauge.note_parked(minute)
  expect gauge.update(at(half_full)) == :corrected and gauge.capacity_mah == 30_000
}

test "after 180 hours maybe charged the level is unknown, so even a low guess stands" {
  var gauge = after_outing().maybe_charged(180 * hour)
  expect gauge.shown() == (60, 6_072)
  gauge.note_maybe_charged(each(1, u64.max_value()))
  expect gauge.update(at(29_400, 5_000_000)) == :waiting
  expect gauge.update(at(volts_at(2))) == :guessed and gauge.percent() == 20
}

test "a ride with no temperature is counted, at the last one" {
  var gauge = after_outing()
  expect gauge.update(ride()) == :counted and gauge.shown() == (50, 7_015)
  expect gauge.range_metres_in(-50) == 1_315 and gauge.range_metres_in(300) == 7_015
}

test "a ride that gives an impossible temperature is still refused" {
  var gauge = after_outing()
  decicelsius = each(i16(-999), i16.min_value(), i16.max_value())
  expect gauge.update(Reading { ..ride(), decicelsius, has_temperature: true }) fails :temperature
  expect gauge.percent() is none and gauge.range_metres() == 0
}

test "the last temperature lasts through a restart, until the next one" {
  var gauge = after_outing()
  _ = gauge.update(Reading { ..at(26_560), decicelsius: 50 })
  expect gauge.shown() == (60, 6_572)
  gauge = gauge.restarted()
  expect gauge.update(ride()) == :counted and gauge.shown() == (50, 4_515)
  expect gauge.update(at(half_full)) == :counted and gauge.shown() == (50, 7_015)
}

test "it lasts through gaps, time off and many readings, whatever is in their field for it" {
  var gauge = after_outing()
  _ = gauge.update(Reading { ..at(26_560), decicelsius: 50 })
  gauge.note_gap(day)
  gauge = gauge.maybe_charged(hour).parked(minute).restarted()
  for decicelsius in -1_000..1_000 {
    _ = gauge.update(Reading {
      ..at(26_560),
      decicelsius: i16(decicelsius),
      has_temperature: false,
    })

    expect gauge.decicelsius == 50 and gauge.percent() == 60
  }
}

test "a refused reading's temperature isn't the last one" {
  var gauge = after_outing()
  expect gauge.update(Reading { ..at(half_full, -501_000_000), decicelsius: -200 }) fails :current
  expect gauge.shown() == (60, 9_035)
  expect gauge.update(ride()) == :counted and gauge.shown() == (50, 6_978)
}

test "a reading with no temperature is still refused for anything else, and is then a gap" {
  (reading, fault) = each(
    (at(half_full, -501_000_000), Fault.current),
    (at(0), Fault.voltage),
    (Reading { ..at(half_full), millimetres: 110_001 }, Fault.distance),
  )

  var gauge = after_outing()
  expect gauge.outcome_of(without_temperature(reading)) == :refused(fault)
  expect gauge.shown() == (60, 9_035)
  expect gauge.update(Reading { ..ride(), elapsed_ms: hour + 1 }) fails :interval
  expect gauge.percent() is none
}

test "a look with no temperature makes the guess after maybe-charged time" {
  var gauge = after_outing().maybe_charged(8 * hour)
  expect gauge.update(without_temperature(at(29_400))) == :guessed
  expect gauge.shown() == (100, 14_243)
}

test "with no temperature yet it's 0 °C, and later readings that have one measure the capacity" {
  var gauge = Gauge.for_new_pack(lithium_30ah)
  expect gauge.update(without_temperature(at(29_400))) == :guessed and gauge.shown() == (100, 6_270)
  gauge.spend(180, at(29_400, 0, hour))
  gauge.hour_at(-12_000, km: 10)
  expect gauge.shown() == (60, 9_072)
  gauge.note_parked(hour)
  expect gauge.update(at(half_full)) == :relearned
  expect gauge.capacity_mah == 24_000 and gauge.shown() == (50, 5_208)
}

test "with no temperature, a wait takes four hours whatever the last one was, on or parked" {
  var gauge = started_at(half_full)
  _ = gauge.update(Reading { ..at(half_full, -9_000_000), decicelsius: each(100, 99, -51) })
  look = without_temperature(at(27_180, 0, minute))
  var early = gauge.parked(4 * hour - 1), late = gauge.parked(4 * hour)
  expect early.update(look) == :counted and late.update(look) == :corrected
  for _ in 0..249 { expect gauge.update(look) == :counted }
  expect gauge.update(look) == :corrected and gauge.percent() == 70
}

test "after the outing, readings with no temperature first correct the count at 250 minutes" {
  var gauge = after_outing()
  for _ in 1..250 * 12 {
    expect gauge.update(without_temperature(at(26_560))) == :counted
  }

  expect gauge.update(without_temperature(at(26_560))) == :corrected
}

test "parked time after a reading with no temperature takes four hours, even across a restart" {
  (hours, update) = each((3, Update.counted), (4, Update.corrected))
  var gauge = after_outing()
  _ = gauge.update(without_temperature(at(26_560)))
  if each(false, true) {
    // A refused reading's temperature doesn't count.
    expect gauge.update(at(0)) fails :voltage
    gauge = gauge.restarted()
  }

  gauge.note_parked(u64(hours * hour))
  expect gauge.update(at(26_560)) == update
}

test "once the temperature is back, parked time goes at its pace again" {
  var gauge = after_outing()
  _ = gauge.update(without_temperature(at(26_560)))
  _ = gauge.update(at(26_560))
  gauge.note_parked(hour)
  expect gauge.update(at(26_560)) == :corrected
}

test "a rest with no temperature corrects the count, but neither ends nor starts a measurement" {
  var gauge = after_outing().parked(4 * hour)
  expect gauge.update(Reading { ..at(half_full), has_temperature: false }) == :corrected
  expect gauge.capacity_mah == 30_000 and gauge.shown() == (50, 6_907)
  gauge.move(12_000, 10)
  expect gauge.capacity_mah == 30_000
  gauge.move(-12_000, 5)
  expect gauge.capacity_mah == 24_000
}

test "a moment with no temperature spoils a span, even across a restart" {
  (has_temperature, capacity) = each((false, 30_000), (true, 25_000))
  var gauge = rested_at(9)
  _ = gauge.update(Reading { ..at(half_full), has_temperature })
  gauge = gauge.restarted()
  gauge.move(-10_000, 5)
  expect gauge.capacity_mah == capacity
}

// One gauge is restarted after every reading, and the other never is.
test "a gauge restores exactly, whatever it has been through" (steps: List<Step>) {
  var gauge = Gauge.new(lithium_30ah), restored = Gauge.new(lithium_30ah)
  for reading in steps.flat_map(step => step.readings()) {
    expect restored.outcome_of(reading) == gauge.outcome_of(reading)
    restored = restored.restarted()
    expect_alike(restored, gauge)
    expect gauge.restarted() == gauge.caught_up()
  }
}

test "a restart at any reading of a span changes neither the capacity nor when it's learned" {
  restart_at = each(0..130)
  var gauge = rested_at(9)
  for minutes in 0..130 {
    if minutes == restart_at { gauge = gauge.restarted() }
    update = gauge.update(at(half_full, if minutes < 60 { -10_000_000 } else { 0 }, minute))
    expect update == if minutes < 129 { :counted } else { :relearned }
  }

  expect gauge.capacity_mah == 25_000 and gauge.percent() == 50
}

test "starting up carries on from a good copy, and allows for the time since" {
  gauge = busy_gauge()
  expect Gauge.restore_or_new(lithium_30ah, gauge.save(), 0) == gauge.caught_up()
  expect_alike(Gauge.restore_or_new(lithium_30ah, gauge.save(), 0), gauge)
  later = Gauge.restore_or_new(lithium_30ah, gauge.save(), day)
  expect later.basis == :unknown and later.capacity_mah == 25_000
}

test "a copy from before the surplus was kept restores, with its excess left out" {
  // That gauge saved this after a rest at full, and then 48 hours at 0.3 A.
  saved = frame.seal([
    1_535_039_070_567, 2_079_141_194, 2, 159_840_000_000_000, 6_171_228_000_000, 30_000, 200,
    183_600_000, 0, 0, 0, -1, 0, 0, -1, 0, 0, 7_200_000_000, 7_200_000_000, 0, 0,
  ])

  expect saved.load_le32(168) == 2_750_762_983
  var gauge = Gauge.restore(lithium_30ah, saved)
  expect gauge.percent() == 100 and gauge.range_metres() == 9_754
  gauge.hour_at(-7_500, km: 6)
  expect gauge.percent() == 75 and gauge.range_metres() == 8_624
  expect gauge.nanocoulombs == 36_900 * nanocoulombs_per_mah
}

test "a copy from before a temperature could be missing restores, with its last one" {
  // That gauge saved this after the outing, and a look at 5 °C.
  saved = frame.seal([
    1_535_039_070_567, 2_079_141_194, 2, 64_800_000_000_000, 1_768_553_000_000, 30_000, 50,
    14_405_000, 10_000, 0, 0, -1, 0, 0, -1, 0, 0, 4_320_000_000, 4_320_000_000, 0, 0,
  ])

  expect saved.load_le32(168) == 1_053_695_824
  var gauge = Gauge.restore(lithium_30ah, saved)
  expect gauge.update(ride()) == :counted and gauge.shown() == (50, 4_515)
}

test "a copy from before use, pulses and stops were kept restores, and is saved as it was" {
  // That gauge saved this in the middle of a span, a leg and a rest's window.
  saved = frame.seal([
    1_535_039_070_567, 2_079_141_194, 2, 44_961_000_000_000, 98_280_000_000, 25_000, 200,
    12_150_000, 14_400_000, 300_000, 7_770_000_000, 600_000, -14_889_000_000_000, 12_150_000,
    500_000, -5_889_000_000_000, 4_350_000, 18_839_709_501, 10_942_712_026, 234_000_000_000, 50_000,
  ])

  expect saved.load_le32(168) == 3_607_378_886
  gauge = Gauge.restore(lithium_30ah, saved)
  expect gauge.save() == saved and gauge.capacity_mah == 25_000 and gauge.percent() == 49
  expect gauge.trickle == Trickle {} and gauge.consumption.stop_used == 0
}

test "a copy with one or two flipped bits is refused" {
  saved = busy_gauge().save()
  for first in 0..8 * saved_size {
    for second in first..min(first + 40, 8 * saved_size) {
      var damaged = copy saved
      damaged[first / 8] ^= u8(1) << (first % 8)
      if second != first { damaged[second / 8] ^= u8(1) << (second % 8) }
      expect Gauge.restore(lithium_30ah, damaged) fails :damaged
    }
  }
}

test "a short, long, blank or half-written copy gives a fresh gauge" {
  saved = busy_gauge().save()
  older = rested_at(3).save()
  var copies: List<List<u8>> = [
    List.filled(saved_size, u8(0)),
    List.filled(saved_size, u8(0xff)),
    concat([saved, [0]]),
  ]

  for size in 0..saved_size { copies.push(copy saved[..size]) }
  for cut in 32..168 { copies.push(concat([saved[..cut], older[cut..]])) }
  for damaged in copies {
    expect Gauge.restore_or_new(lithium_30ah, damaged, 0) == Gauge.new(lithium_30ah)
  }
}

test "a copy for another profile or format is refused" {
  gauge = busy_gauge()
  expect Gauge.restore(
    Profile { ..lithium_30ah, rated_mah: 20_000 },
    gauge.save(),
  ) fails :other_profile

  var words = gauge.words()
  words[0] += 1 << 40
  expect Gauge.restore(lithium_30ah, frame.seal(words)) fails :other_format
}

test "a number that's out of range is refused, even with a right checksum" {
  var words = busy_gauge().words()
  words[each(2..frame.word_count)] = each(Int.min_value(), Int.max_value())
  expect Gauge.restore(lithium_30ah, frame.seal(words)) fails :damaged
}

test "the cold strands as much charge in a worn pack as in a new one" {
  var worn = rested_at(10), new = rested_at(10)
  worn.move(-12_000, 5)
  worn.move(12_000, 10)
  worn.consumption = new.consumption
  worn.pace = new.pace
  expect worn.capacity_mah == 24_000
  lost_by_worn = worn.range_metres() - worn.range_metres_in(0)
  lost_by_new = new.range_metres() - new.range_metres_in(0)
  expect lost_by_new == 2_280 and (lost_by_worn - lost_by_new).abs() <= 1
}

// A plain version of the count, which keeps every reading and works each answer out from scratch.
// It takes the capacity from the gauge, but checks that each change has two rests to account for
// it.
type Model { history: List<Reading> = [], rests: List<(Int, Int)> = [], start: Int, since: Int = 0 }

fn Model.charge_from(self, index: Int) -> Int {
  @history[index..].sum(each => Int(each.microamps) * Int(each.elapsed_ms))
}

// The mean voltage, if the last reading ends ten minutes' averaging of a settled pack.
fn Model.rested_millivolts(self) -> Int? {
  quiet_from = (@history.find_last_where(each => Int(each.microamps).abs() > 150_000) else -1) + 1
  var settled = 0, time = 0, total = 0, mean: Int? = none
  for index in quiet_from..@history.size {
    each = @history[index]
    mean = none
    may_be_frozen = not each.has_temperature or each.decicelsius < -50
    hours_needed = if may_be_frozen { 4 } else if each.decicelsius < 100 { 2 } else { 1 }
    if settled < 4 * hour {
      settled += 4 * Int(each.elapsed_ms) / hours_needed
      continue
    }

    time += Int(each.elapsed_ms)
    total += Int(each.elapsed_ms) * Int(each.millivolts)
    if time >= 10 * minute {
      mean = total / time
      (time, total) = (0, 0)
    }
  }

  mean
}

// The capacities that a rest at this level could measure.
fn Model.measurements(self, level: Int) -> List<Int> {
  @rests.filter_map(((index, earlier)) => {
    span = @history[index - 1..]
    is_fit = (level - earlier).abs() >= 400_000
      and span.all(each => each.has_temperature and each.decicelsius >= 100)
      and span[1..].sum(each => Int(each.elapsed_ms)) <= day
    if is_fit { @charge_from(index) / ((level - earlier) * 3_600) } else { none }
  })
}

test "the gauge agrees with a plain version that keeps every reading" (steps: List<Step>) {
  var gauge = started_at(half_full), model = Model { start: 15_000 * nanocoulombs_per_mah }
  warm_up: List<Step> = [:move(0, 9), :move(-10_000, 5)]
  for reading in (warm_up + steps).flat_map(step => step.readings()) {
    // The model has no gaps, so it leaves out what a gauge refuses. Other tests cover those.
    var next = gauge
    update = next.update(reading) catch _ { continue }
    if update == :lost { return }
    before = replace(edit gauge, next).capacity_mah

    model.history.push(reading)
    if model.rested_millivolts() is some(millivolts) {
      level = lithium_30ah.level_at(millivolts)
      if update == :relearned {
        expect model.measurements(level)
          .any(mah => gauge.capacity_mah == min(mah, before + (mah - before) / 4))
      } else {
        expect update == :corrected and gauge.capacity_mah == before
      }

      model.start = level * gauge.capacity_mah * 3_600
      model.since = model.history.size
      model.rests.push((model.history.size, level))
    } else {
      expect update == :counted and gauge.capacity_mah == before
    }

    expect gauge.nanocoulombs == model.start + model.charge_from(model.since)
  }
}

// If this fails, copies that are already saved may be misread. core/layout.stet says what to do.
test "the saved layout stays as it is" {
  // A copy names its profile, so this names one that won't be retuned.
  pinned = Profile {
    ..lithium_30ah,
    stranded: [1_000_000, 850_000, 600_000, 400_000, 210_000, 130_000, 80_000, 60_000],
  }

  saved = Gauge { ..busy_gauge(), profile: pinned, prepared: Prepared.new(pinned) }.save()
  expect crc.crc32(0, saved[..saved_size - 4]) == 4_067_963_383
}

test "so does a copy that has every shared word in use" {
  var gauge = after_outing()
  _ = gauge.update(Reading { ..at(27_000, -7_000_000), millimetres: 8_000 })
  gauge.spend(1, at(half_full, -2_000_000))
  _ = gauge.update(at(28_000, 13_000_000, hour))
  gauge.spend(10, at(29_400, 300_000))
  gauge.spend(5, at(29_400))
  _ = gauge.update(at(29_400, 3_000_000))
  gauge.note_gap(1_000)
  gauge.note_maybe_charged(hour)
  _ = gauge.update(without_temperature(at(29_400, 1_000_000)))
  gauge.note_parked(10 * minute)
  expect gauge.shown() == (100, 16_849)

  saved = gauge.save()
  expect saved.size == 172 and saved.load_le32(168) == 3_881_287_351
  expect gauge.restarted().save() == saved
}
