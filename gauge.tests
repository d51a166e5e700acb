import crc
import ./core/units { day, hour, minute }

// Readings. Each is of five seconds, at 20 °C and with the chair standing, unless it says
// otherwise.

const half_full = 26_000

type Tenths = Int where 0 <= it <= 10

fn volts_at(tenths: Int) -> u32 { u32(lithium_30ah.rest_millivolts[tenths]) }

fn at(millivolts: u32, microamps: i32 = 0, elapsed_ms: u32 = 5_000) -> Reading {
  Reading { elapsed_ms, microamps, millivolts, decicelsius: 200 }
}

// What a program gives while the temperature sensor has dropped out.
fn without_temperature(reading: Reading) -> Reading {
  Reading { ..reading, decicelsius: -999, has_temperature: false }
}

fn ride() -> Reading {
  without_temperature(Reading { ..at(half_full, -3_000_000, hour), millimetres: 2_500_000 })
}

// Generated tests draw lists of these.
type Step =
  | move(i16, Tenths)
  | travel(u16, u16)
  | chill(Decicelsius)
  | drop_out(u8)
  | gap(u32)
  | raw(Reading)

fn Step.readings(self) -> List<Reading> {
  match self {
    :move(mah, tenths) => [
      at(half_full, i32(mah) * 1_000, hour),
      at(volts_at(tenths), 7, hour),
      at(volts_at(tenths), -7, 3 * minute),
      at(volts_at(tenths), 0, 7 * minute),
    ]
    :travel(milliamps, metres) => [
      Reading {
        ..at(half_full, i32(milliamps) * -1_000, max(u32(metres) * 50, 5_000)),
        millimetres: u32(metres) * 1_000,
      },
    ]
    :chill(temperature) => [Reading { ..at(half_full), decicelsius: i16(temperature) }]
    :drop_out(minutes) => [without_temperature(at(half_full, 0, u32(minutes % 61) * minute))]
    :gap(elapsed_ms) => [at(0, 0, elapsed_ms)]
    :raw(reading) => [reading]
  }
}

// Giving readings to a gauge.

fn Gauge.outcome_of(edit self, reading: Reading) -> Outcome {
  Outcome.taken(@update(reading)) catch fault { :refused(fault) }
}

// Gives this reading over and over, for a number of minutes.
fn Gauge.spend(edit self, minutes: Int, reading: Reading) {
  for _ in 0..minutes * minute / Int(reading.elapsed_ms) { _ = @update(reading) }
}

// Moves this much charge into the pack in one reading of an hour.
fn Gauge.hour_at(edit self, milliamps: Int, km: u32 = 0) {
  @spend(60, Reading { ..at(27_000, i32(milliamps * 1_000), hour), millimetres: km * 1_000_000 })
}

// Rests the pack until the gauge stops just counting, and returns how many minutes that took.
fn Gauge.rest_at(edit self, millivolts: u32, decicelsius: i16 = 200) -> Int {
  var minutes = 1
  while @update(Reading { ..at(millivolts, 0, minute), decicelsius }) == :counted { minutes += 1 }
  minutes
}

// The last two together, which make one span for a measurement.
fn Gauge.move(edit self, mah: Int, to_tenths: Int) {
  @hour_at(mah)
  _ = @rest_at(volts_at(to_tenths))
}

// Draws 30 Ah and puts it back, in two hours and with no rest.
fn Gauge.cycle(edit self) {
  @hour_at(-30_000, km: 25)
  @hour_at(30_000)
}

// Drives in steps of 10 m, and tops the count up so that only the consumption changes.
fn Gauge.drive(edit self, metres: Int, mah_per_km: Int) {
  for _ in 0..metres / 10 {
    microamps = i32(mah_per_km * 10_000)
    _ = @update(Reading { ..at(half_full, -microamps, 3_600), millimetres: 10_000 })
    @end_stretch()
    @nanocoulombs += Int(microamps) * 3_600
    @surplus = 0
    @band = band_for(@basis, @nanocoulombs, @surplus, @capacity_mah)
    @start_stretch()
  }

  @doubt = 0
}

// Switching a gauge off. These return a copy, so that they can be chained.

fn Gauge.parked(self, milliseconds: u64) -> Gauge {
  var gauge = self
  gauge.note_parked(milliseconds)
  gauge
}

fn Gauge.maybe_charged(self, milliseconds: u64) -> Gauge {
  var gauge = self
  gauge.note_maybe_charged(milliseconds)
  gauge
}

fn Gauge.restarted(self) -> Gauge { Gauge.restore(@profile, @save()) }

// Gauges to start from. Each is for a new pack, unless it says otherwise.

fn started_at(millivolts: u32) -> Gauge {
  var gauge = Gauge.for_new_pack(lithium_30ah)
  expect gauge.update(at(millivolts)) == :guessed
  gauge
}

fn rested_at(tenths: Int) -> Gauge {
  var gauge = started_at(volts_at(tenths))
  _ = gauge.rest_at(volts_at(tenths))
  gauge
}

// It has stood full for three hours.
fn full(profile: Profile = lithium_30ah) -> Gauge {
  var gauge = Gauge.for_new_pack(profile)
  gauge.spend(180, at(29_400, 0, hour))
  gauge
}

// It shows 60% and 9,072 m.
fn after_outing(profile: Profile = lithium_30ah) -> Gauge {
  var gauge = full(profile)
  gauge.hour_at(-12_000, km: 10)
  gauge
}

// An hour at this current has taken it from full to a rest at half full.
fn measured_by(milliamps: Int) -> Gauge {
  var gauge = full()
  gauge.hour_at(milliamps, km: 6)
  gauge.spend(120, at(half_full, 0, hour))
  gauge
}

// A pack of unknown age, which holds 16,500 mAh, has rested half full and then filled.
fn just_filled() -> Gauge {
  var gauge = Gauge.new(lithium_30ah)
  gauge.spend(90, at(half_full))
  gauge.spend(99, at(28_000, 5_000_000))
  gauge
}

// It's in the middle of a span, a leg and a rest's window, so that all of its state is in use.
fn busy_gauge() -> Gauge {
  var gauge = rested_at(10)
  gauge.move(-10_000, 6)
  gauge.move(-2_500, 5)
  gauge.drive(1_250, 1_300)
  gauge.spend(65, at(25_900, -10_000, minute))
  gauge
}

// Looking at a gauge.

fn Gauge.shown(self) -> (Int, Int) {
  (@percent() else panic("the level is unknown"), @range_metres())
}

fn Gauge.mah_per_km(self) -> Int { @consumption.expected(1) / 3_600_000 }

fn expect_alike(restored: Gauge, kept: Gauge) {
  expect restored.percent() == kept.percent()
  expect restored.range_metres() == kept.range_metres()
  expect restored.range_metres_in(-100) == kept.range_metres_in(-100)
  expect restored.nanocoulombs == kept.nanocoulombs and restored.capacity_mah == kept.capacity_mah
  expect restored.save() == kept.save()
}

test "a restart at any reading of a long stop, a charge or the next drive changes nothing" {
  driving = Reading { ..at(27_000, -7_000_000), millimetres: 8_000 }
  readings = List.filled(2_160, at(half_full, -2_000_000))
    + List.filled(each(0, 2_160), at(27_000, 2_000_000))
    + List.filled(25, driving)
  var gauge = after_outing(), restored = after_outing()
  for reading in readings {
    expect restored.update(reading) == gauge.update(reading)
    restored = restored.restarted()
    expect_alike(restored, gauge)
  }
}

test "a ride with no temperature is counted, at the last one" {
  var gauge = after_outing()
  expect gauge.update(ride()) == :counted and gauge.shown() == (50, 7_015)
  expect gauge.range_metres_in(-50) == 1_315 and gauge.range_metres_in(300) == 7_015
}

test "a ride that gives an impossible temperature is still refused" {
  var gauge = after_outing()
  decicelsius = each(i16(-999), i16.min_value(), i16.max_value())
  expect gauge.update(Reading { ..ride(), decicelsius, has_temperature: true }) fails :temperature
  expect gauge.percent() is none and gauge.range_metres() == 0
}

test "the last temperature lasts through a restart, until the next one" {
  var gauge = after_outing()
  _ = gauge.update(Reading { ..at(26_560), decicelsius: 50 })
  expect gauge.shown() == (60, 6_572)
  gauge = gauge.restarted()
  expect gauge.update(ride()) == :counted and gauge.shown() == (50, 4_515)
  expect gauge.update(at(half_full)) == :counted and gauge.shown() == (50, 7_015)
}

test "it lasts through gaps, time off and many readings, whatever is in their field for it" {
  var gauge = after_outing()
  _ = gauge.update(Reading { ..at(26_560), decicelsius: 50 })
  gauge.note_gap(day)
  gauge = gauge.maybe_charged(hour).parked(minute).restarted()
  for decicelsius in -1_000..1_000 {
    _ = gauge.update(Reading {
      ..at(26_560),
      decicelsius: i16(decicelsius),
      has_temperature: false,
    })

    expect gauge.decicelsius == 50 and gauge.percent() == 60
  }
}

test "a refused reading's temperature isn't the last one" {
  var gauge = after_outing()
  expect gauge.update(Reading { ..at(half_full, -501_000_000), decicelsius: -200 }) fails :current
  expect gauge.shown() == (60, 9_035)
  expect gauge.update(ride()) == :counted and gauge.shown() == (50, 6_978)
}

test "a reading with no temperature is still refused for anything else, and is then a gap" {
  (reading, fault) = each(
    (at(half_full, -501_000_000), Fault.current),
    (at(0), Fault.voltage),
    (Reading { ..at(half_full), millimetres: 110_001 }, Fault.distance),
  )

  var gauge = after_outing()
  expect gauge.outcome_of(without_temperature(reading)) == :refused(fault)
  expect gauge.shown() == (60, 9_035)
  expect gauge.update(Reading { ..ride(), elapsed_ms: hour + 1 }) fails :interval
  expect gauge.percent() is none
}

test "a look with no temperature makes the guess after maybe-charged time" {
  var gauge = after_outing().maybe_charged(8 * hour)
  expect gauge.update(without_temperature(at(29_400))) == :guessed
  expect gauge.shown() == (100, 14_243)
}

test "with no temperature yet it's 0 °C, and later readings that have one measure the capacity" {
  var gauge = Gauge.for_new_pack(lithium_30ah)
  expect gauge.update(without_temperature(at(29_400))) == :guessed and gauge.shown() == (100, 6_270)
  gauge.spend(180, at(29_400, 0, hour))
  gauge.hour_at(-12_000, km: 10)
  expect gauge.shown() == (60, 9_072)
  gauge.note_parked(hour)
  expect gauge.update(at(half_full)) == :relearned
  expect gauge.capacity_mah == 24_000 and gauge.shown() == (50, 5_208)
}

test "with no temperature, a wait takes four hours whatever the last one was, on or parked" {
  var gauge = started_at(half_full)
  _ = gauge.update(Reading { ..at(half_full, -9_000_000), decicelsius: each(100, 99, -51) })
  look = without_temperature(at(27_180, 0, minute))
  var early = gauge.parked(4 * hour - 1), late = gauge.parked(4 * hour)
  expect early.update(look) == :counted and late.update(look) == :corrected
  for _ in 0..249 { expect gauge.update(look) == :counted }
  expect gauge.update(look) == :corrected and gauge.percent() == 70
}

test "after the outing, readings with no temperature first correct the count at 250 minutes" {
  var gauge = after_outing()
  for _ in 1..250 * 12 {
    expect gauge.update(without_temperature(at(26_560))) == :counted
  }

  expect gauge.update(without_temperature(at(26_560))) == :corrected
}

test "parked time after a reading with no temperature takes four hours, even across a restart" {
  (hours, update) = each((3, Update.counted), (4, Update.corrected))
  var gauge = after_outing()
  _ = gauge.update(without_temperature(at(26_560)))
  if each(false, true) {
    // A refused reading's temperature doesn't count.
    expect gauge.update(at(0)) fails :voltage
    gauge = gauge.restarted()
  }

  gauge.note_parked(u64(hours * hour))
  expect gauge.update(at(26_560)) == update
}

test "once the temperature is back, parked time goes at its pace again" {
  var gauge = after_outing()
  _ = gauge.update(without_temperature(at(26_560)))
  _ = gauge.update(at(26_560))
  gauge.note_parked(hour)
  expect gauge.update(at(26_560)) == :corrected
}

test "a rest with no temperature corrects the count, but neither ends nor starts a measurement" {
  var gauge = after_outing().parked(4 * hour)
  expect gauge.update(Reading { ..at(half_full), has_temperature: false }) == :corrected
  expect gauge.capacity_mah == 30_000 and gauge.shown() == (50, 6_907)
  gauge.move(12_000, 10)
  expect gauge.capacity_mah == 30_000
  gauge.move(-12_000, 5)
  expect gauge.capacity_mah == 24_000
}

test "a moment with no temperature spoils a span, even across a restart" {
  (has_temperature, capacity) = each((false, 30_000), (true, 25_000))
  var gauge = rested_at(9)
  _ = gauge.update(Reading { ..at(half_full), has_temperature })
  gauge = gauge.restarted()
  gauge.move(-10_000, 5)
  expect gauge.capacity_mah == capacity
}

// One gauge is restarted after every reading, and the other never is.
test "a gauge restores exactly, whatever it has been through" (steps: List<Step>) {
  var gauge = Gauge.new(lithium_30ah), restored = Gauge.new(lithium_30ah)
  for reading in steps.flat_map(step => step.readings()) {
    expect restored.outcome_of(reading) == gauge.outcome_of(reading)
    restored = restored.restarted()
    expect_alike(restored, gauge)
    expect gauge.restarted() == gauge.caught_up()
  }
}

test "a restart at any reading of a span changes neither the capacity nor when it's learned" {
  restart_at = each(0..130)
  var gauge = rested_at(9)
  for minutes in 0..130 {
    if minutes == restart_at { gauge = gauge.restarted() }
    update = gauge.update(at(half_full, if minutes < 60 { -10_000_000 } else { 0 }, minute))
    expect update == if minutes < 129 { :counted } else { :relearned }
  }

  expect gauge.capacity_mah == 25_000 and gauge.percent() == 50
}

test "starting up carries on from a good copy, and allows for the time since" {
  gauge = busy_gauge()
  expect Gauge.restore_or_new(lithium_30ah, gauge.save(), 0) == gauge.caught_up()
  expect_alike(Gauge.restore_or_new(lithium_30ah, gauge.save(), 0), gauge)
  later = Gauge.restore_or_new(lithium_30ah, gauge.save(), day)
  expect later.basis == :unknown and later.capacity_mah == 25_000
}

test "a copy from before the surplus was kept restores, with its excess left out" {
  // That gauge saved this after a rest at full, and then 48 hours at 0.3 A.
  saved = frame.seal([
    1_535_039_070_567, 2_079_141_194, 2, 159_840_000_000_000, 6_171_228_000_000, 30_000, 200,
    183_600_000, 0, 0, 0, -1, 0, 0, -1, 0, 0, 7_200_000_000, 7_200_000_000, 0, 0,
  ])

  expect saved.load_le32(168) == 2_750_762_983
  var gauge = Gauge.restore(lithium_30ah, saved)
  expect gauge.percent() == 100 and gauge.range_metres() == 9_754
  gauge.hour_at(-7_500, km: 6)
  expect gauge.percent() == 75 and gauge.range_metres() == 8_624
  expect gauge.nanocoulombs == 36_900 * nanocoulombs_per_mah
}

test "a copy from before a temperature could be missing restores, with its last one" {
  // That gauge saved this after the outing, and a look at 5 °C.
  saved = frame.seal([
    1_535_039_070_567, 2_079_141_194, 2, 64_800_000_000_000, 1_768_553_000_000, 30_000, 50,
    14_405_000, 10_000, 0, 0, -1, 0, 0, -1, 0, 0, 4_320_000_000, 4_320_000_000, 0, 0,
  ])

  expect saved.load_le32(168) == 1_053_695_824
  var gauge = Gauge.restore(lithium_30ah, saved)
  expect gauge.update(ride()) == :counted and gauge.shown() == (50, 4_515)
}

test "a copy from before use, pulses and stops were kept restores, and is saved as it was" {
  // That gauge saved this in the middle of a span, a leg and a rest's window.
  saved = frame.seal([
    1_535_039_070_567, 2_079_141_194, 2, 44_961_000_000_000, 98_280_000_000, 25_000, 200,
    12_150_000, 14_400_000, 300_000, 7_770_000_000, 600_000, -14_889_000_000_000, 12_150_000,
    500_000, -5_889_000_000_000, 4_350_000, 18_839_709_501, 10_942_712_026, 234_000_000_000, 50_000,
  ])

  expect saved.load_le32(168) == 3_607_378_886
  gauge = Gauge.restore(lithium_30ah, saved)
  expect gauge.save() == saved and gauge.capacity_mah == 25_000 and gauge.percent() == 49
  expect gauge.trickle == Trickle {} and gauge.consumption.stop_used == 0
}

test "a copy with one or two flipped bits is refused" {
  saved = busy_gauge().save()
  for first in 0..8 * saved_size {
    for second in first..min(first + 40, 8 * saved_size) {
      var damaged = copy saved
      damaged[first / 8] ^= u8(1) << (first % 8)
      if second != first { damaged[second / 8] ^= u8(1) << (second % 8) }
      expect Gauge.restore(lithium_30ah, damaged) fails :damaged
    }
  }
}

test "a short, long, blank or half-written copy gives a fresh gauge" {
  saved = busy_gauge().save()
  older = rested_at(3).save()
  var copies: List<List<u8>> = [
    List.filled(saved_size, u8(0)),
    List.filled(saved_size, u8(0xff)),
    concat([saved, [0]]),
  ]

  for size in 0..saved_size { copies.push(copy saved[..size]) }
  for cut in 32..168 { copies.push(concat([saved[..cut], older[cut..]])) }
  for damaged in copies {
    expect Gauge.restore_or_new(lithium_30ah, damaged, 0) == Gauge.new(lithium_30ah)
  }
}

test "a copy for another profile or format is refused" {
  gauge = busy_gauge()
  expect Gauge.restore(
    Profile { ..lithium_30ah, rated_mah: 20_000 },
    gauge.save(),
  ) fails :other_profile

  var words = gauge.words()
  words[0] += 1 << 40
  expect Gauge.restore(lithium_30ah, frame.seal(words)) fails :other_format
}

test "a number that's out of range is refused, even with a right checksum" {
  var words = busy_gauge().words()
  words[each(2..frame.word_count)] = each(Int.min_value(), Int.max_value())
  expect Gauge.restore(lithium_30ah, frame.seal(words)) fails :damaged
}

// A plain version of the count, which keeps every reading and works each answer out from scratch.
// It takes the capacity from the gauge, but checks that each change has two rests to account for
// it.
type Model { history: List<Reading> = [], rests: List<(Int, Int)> = [], start: Int, since: Int = 0 }

fn Model.charge_from(self, index: Int) -> Int {
  @history[index..].sum(each => Int(each.microamps) * Int(each.elapsed_ms))
}

// The mean voltage, if the last reading ends ten minutes' averaging of a settled pack.
fn Model.rested_millivolts(self) -> Int? {
  quiet_from = (@history.find_last_where(each => Int(each.microamps).abs() > 150_000) else -1) + 1
  var settled = 0, time = 0, total = 0, mean: Int? = none
  for index in quiet_from..@history.size {
    each = @history[index]
    mean = none
    may_be_frozen = not each.has_temperature or each.decicelsius < -50
    hours_needed = if may_be_frozen { 4 } else if each.decicelsius < 100 { 2 } else { 1 }
    if settled < 4 * hour {
      settled += 4 * Int(each.elapsed_ms) / hours_needed
      continue
    }

    time += Int(each.elapsed_ms)
    total += Int(each.elapsed_ms) * Int(each.millivolts)
    if time >= 10 * minute {
      mean = total / time
      (time, total) = (0, 0)
    }
  }

  mean
}

// The capacities that a rest at this level could measure.
fn Model.measurements(self, level: Int) -> List<Int> {
  @rests.filter_map(((index, earlier)) => {
    span = @history[index - 1..]
    is_fit = (level - earlier).abs() >= 400_000
      and span.all(each => each.has_temperature and each.decicelsius >= 100)
      and span[1..].sum(each => Int(each.elapsed_ms)) <= day
    if is_fit { @charge_from(index) / ((level - earlier) * 3_600) } else { none }
  })
}

test "the gauge agrees with a plain version that keeps every reading" (steps: List<Step>) {
  var gauge = started_at(half_full), model = Model { start: 15_000 * nanocoulombs_per_mah }
  warm_up: List<Step> = [:move(0, 9), :move(-10_000, 5)]
  for reading in (warm_up + steps).flat_map(step => step.readings()) {
    // The model has no gaps, so it leaves out what a gauge refuses. Other tests cover those.
    var next = gauge
    update = next.update(reading) catch _ { continue }
    if update == :lost { return }
    before = replace(edit gauge, next).capacity_mah

    model.history.push(reading)
    if model.rested_millivolts() is some(millivolts) {
      level = lithium_30ah.level_at(millivolts)
      if update == :relearned {
        expect model.measurements(level)
          .any(mah => gauge.capacity_mah == min(mah, before + (mah - before) / 4))
      } else {
        expect update == :corrected and gauge.capacity_mah == before
      }

      model.start = level * gauge.capacity_mah * 3_600
      model.since = model.history.size
      model.rests.push((model.history.size, level))
    } else {
      expect update == :counted and gauge.capacity_mah == before
    }

    expect gauge.nanocoulombs == model.start + model.charge_from(model.since)
  }
}

// If this fails, copies that are already saved may be misread. core/layout.stet says what to do.
test "the saved layout stays as it is" {
  // A copy names its profile, so this names one that won't be retuned.
  pinned = Profile {
    ..lithium_30ah,
    stranded: [1_000_000, 850_000, 600_000, 400_000, 210_000, 130_000, 80_000, 60_000],
  }

  saved = Gauge { ..busy_gauge(), profile: pinned, prepared: Prepared.new(pinned) }.save()
  expect crc.crc32(0, saved[..saved_size - 4]) == 4_067_963_383
}

test "so does a copy that has every shared word in use" {
  var gauge = after_outing()
  _ = gauge.update(Reading { ..at(27_000, -7_000_000), millimetres: 8_000 })
  gauge.spend(1, at(half_full, -2_000_000))
  _ = gauge.update(at(28_000, 13_000_000, hour))
  gauge.spend(10, at(29_400, 300_000))
  gauge.spend(5, at(29_400))
  _ = gauge.update(at(29_400, 3_000_000))
  gauge.note_gap(1_000)
  gauge.note_maybe_charged(hour)
  _ = gauge.update(without_temperature(at(29_400, 1_000_000)))
  gauge.note_parked(10 * minute)
  expect gauge.shown() == (100, 16_849)

  saved = gauge.save()
  expect saved.size == 172 and saved.load_le32(168) == 3_881_287_351
  expect gauge.restarted().save() == saved
}
