// The helpers that all of the gauge's tests share, and then a model of the whole gauge. Each rule's
// own tests are beside it in rules/, and those of saving are in saving.tests.
import ./core/units { day, hour, minute }

// Readings. Each is of five seconds, at 20 °C and with the chair standing, unless it says
// otherwise.

const half_full = 26_000

type Tenths = Int where 0 <= it <= 10

fn volts_at(tenths: Int) -> u32 { u32(lithium_30ah.rest_millivolts[tenths]) }

fn at(millivolts: u32, microamps: i32 = 0, elapsed_ms: u32 = 5_000) -> Reading {
  Reading { elapsed_ms, microamps, millivolts, decicelsius: 200 }
}

// What a program gives while the temperature sensor has dropped out.
fn without_temperature(reading: Reading) -> Reading {
  Reading { ..reading, decicelsius: -999, has_temperature: false }
}

fn ride() -> Reading {
  without_temperature(Reading { ..at(half_full, -3_000_000, hour), millimetres: 2_500_000 })
}

// Generated tests draw lists of these.
type Step =
  | move(i16, Tenths)
  | travel(u16, u16)
  | chill(Decicelsius)
  | drop_out(u8)
  | gap(u32)
  | raw(Reading)

fn Step.readings(self) -> List<Reading> {
  match self {
    :move(mah, tenths) => [
      at(half_full, i32(mah) * 1_000, hour),
      at(volts_at(tenths), 7, hour),
      at(volts_at(tenths), -7, 3 * minute),
      at(volts_at(tenths), 0, 7 * minute),
    ]
    :travel(milliamps, metres) => [
      Reading {
        ..at(half_full, i32(milliamps) * -1_000, max(u32(metres) * 50, 5_000)),
        millimetres: u32(metres) * 1_000,
      },
    ]
    :chill(temperature) => [Reading { ..at(half_full), decicelsius: i16(temperature) }]
    :drop_out(minutes) => [without_temperature(at(half_full, 0, u32(minutes % 61) * minute))]
    :gap(elapsed_ms) => [at(0, 0, elapsed_ms)]
    :raw(reading) => [reading]
  }
}

// Giving readings to a gauge.

fn Gauge.outcome_of(edit self, reading: Reading) -> Outcome {
  Outcome.taken(@update(reading)) catch fault { :refused(fault) }
}

// Gives this reading over and over, for a number of minutes.
fn Gauge.spend(edit self, minutes: Int, reading: Reading) {
  for _ in 0..minutes * minute / Int(reading.elapsed_ms) { _ = @update(reading) }
}

// Moves this much charge into the pack in one reading of an hour.
fn Gauge.hour_at(edit self, milliamps: Int, km: u32 = 0) {
  @spend(60, Reading { ..at(27_000, i32(milliamps * 1_000), hour), millimetres: km * 1_000_000 })
}

// Rests the pack until the gauge stops just counting, and returns how many minutes that took.
fn Gauge.rest_at(edit self, millivolts: u32, decicelsius: i16 = 200) -> Int {
  var minutes = 1
  while @update(Reading { ..at(millivolts, 0, minute), decicelsius }) == :counted { minutes += 1 }
  minutes
}

// The last two together, which make one span for a measurement.
fn Gauge.move(edit self, mah: Int, to_tenths: Int) {
  @hour_at(mah)
  _ = @rest_at(volts_at(to_tenths))
}

// Draws 30 Ah and puts it back, in two hours and with no rest.
fn Gauge.cycle(edit self) {
  @hour_at(-30_000, km: 25)
  @hour_at(30_000)
}

// Drives in steps of 10 m, and tops the count up so that only the consumption changes.
fn Gauge.drive(edit self, metres: Int, mah_per_km: Int) {
  for _ in 0..metres / 10 {
    microamps = i32(mah_per_km * 10_000)
    _ = @update(Reading { ..at(half_full, -microamps, 3_600), millimetres: 10_000 })
    @end_stretch()
    @nanocoulombs += Int(microamps) * 3_600
    @surplus = 0
    @band = band_for(@basis, @nanocoulombs, @surplus, @capacity_mah)
    @start_stretch()
  }

  @doubt = 0
}

// Switching a gauge off. These return a copy, so that they can be chained.

fn Gauge.parked(self, milliseconds: u64) -> Gauge {
  var gauge = self
  gauge.note_parked(milliseconds)
  gauge
}

fn Gauge.maybe_charged(self, milliseconds: u64) -> Gauge {
  var gauge = self
  gauge.note_maybe_charged(milliseconds)
  gauge
}

fn Gauge.restarted(self) -> Gauge { Gauge.restore(@profile, @save()) }

// Gauges to start from. Each is for a new pack, unless it says otherwise.

fn started_at(millivolts: u32) -> Gauge {
  var gauge = Gauge.for_new_pack(lithium_30ah)
  expect gauge.update(at(millivolts)) == :guessed
  gauge
}

fn rested_at(tenths: Int) -> Gauge {
  var gauge = started_at(volts_at(tenths))
  _ = gauge.rest_at(volts_at(tenths))
  gauge
}

// It has stood full for three hours.
fn full(profile: Profile = lithium_30ah) -> Gauge {
  var gauge = Gauge.for_new_pack(profile)
  gauge.spend(180, at(29_400, 0, hour))
  gauge
}

// It shows 60% and 9,072 m.
fn after_outing(profile: Profile = lithium_30ah) -> Gauge {
  var gauge = full(profile)
  gauge.hour_at(-12_000, km: 10)
  gauge
}

// An hour at this current has taken it from full to a rest at half full.
fn measured_by(milliamps: Int) -> Gauge {
  var gauge = full()
  gauge.hour_at(milliamps, km: 6)
  gauge.spend(120, at(half_full, 0, hour))
  gauge
}

// A pack of unknown age, which holds 16,500 mAh, has rested half full and then filled.
fn just_filled() -> Gauge {
  var gauge = Gauge.new(lithium_30ah)
  gauge.spend(90, at(half_full))
  gauge.spend(99, at(28_000, 5_000_000))
  gauge
}

// It's in the middle of a span, a leg and a rest's window, so that all of its state is in use.
fn busy_gauge() -> Gauge {
  var gauge = rested_at(10)
  gauge.move(-10_000, 6)
  gauge.move(-2_500, 5)
  gauge.drive(1_250, 1_300)
  gauge.spend(65, at(25_900, -10_000, minute))
  gauge
}

// Looking at a gauge.

fn Gauge.shown(self) -> (Int, Int) {
  (@percent() else panic("the level is unknown"), @range_metres())
}

fn Gauge.mah_per_km(self) -> Int { @consumption.expected(1) / 3_600_000 }

fn expect_alike(restored: Gauge, kept: Gauge) {
  expect restored.percent() == kept.percent()
  expect restored.range_metres() == kept.range_metres()
  expect restored.range_metres_in(-100) == kept.range_metres_in(-100)
  expect restored.nanocoulombs == kept.nanocoulombs and restored.capacity_mah == kept.capacity_mah
  expect restored.save() == kept.save()
}

// A plain version of the count, which keeps every reading and works each answer out from scratch.
// It takes the capacity from the gauge, but checks that each change has two rests to account for
// it.
type Model { history: List<Reading> = [], rests: List<(Int, Int)> = [], start: Int, since: Int = 0 }

fn Model.charge_from(self, index: Int) -> Int {
  @history[index..].sum(each => Int(each.microamps) * Int(each.elapsed_ms))
}

// The mean voltage, if the last reading ends ten minutes' averaging of a settled pack.
fn Model.rested_millivolts(self) -> Int? {
  quiet_from = (@history.find_last_where(each => Int(each.microamps).abs() > 150_000) else -1) + 1
  var settled = 0, time = 0, total = 0, mean: Int? = none
  for index in quiet_from..@history.size {
    each = @history[index]
    mean = none
    may_be_frozen = not each.has_temperature or each.decicelsius < -50
    hours_needed = if may_be_frozen { 4 } else if each.decicelsius < 100 { 2 } else { 1 }
    if settled < 4 * hour {
      settled += 4 * Int(each.elapsed_ms) / hours_needed
      continue
    }

    time += Int(each.elapsed_ms)
    total += Int(each.elapsed_ms) * Int(each.millivolts)
    if time >= 10 * minute {
      mean = total / time
      (time, total) = (0, 0)
    }
  }

  mean
}

// The capacities that a rest at this level could measure.
fn Model.measurements(self, level: Int) -> List<Int> {
  @rests.filter_map(((index, earlier)) => {
    span = @history[index - 1..]
    is_fit = (level - earlier).abs() >= 400_000
      and span.all(each => each.has_temperature and each.decicelsius >= 100)
      and span[1..].sum(each => Int(each.elapsed_ms)) <= day
    if is_fit { @charge_from(index) / ((level - earlier) * 3_600) } else { none }
  })
}

test "the gauge agrees with a plain version that keeps every reading" (steps: List<Step>) {
  var gauge = started_at(half_full), model = Model { start: 15_000 * nanocoulombs_per_mah }
  warm_up: List<Step> = [:move(0, 9), :move(-10_000, 5)]
  for reading in (warm_up + steps).flat_map(step => step.readings()) {
    // The model has no gaps, so it leaves out what a gauge refuses. Other tests cover those.
    var next = gauge
    update = next.update(reading) catch _ { continue }
    if update == :lost { return }
    before = replace(edit gauge, next).capacity_mah

    model.history.push(reading)
    if model.rested_millivolts() is some(millivolts) {
      level = lithium_30ah.level_at(millivolts)
      if update == :relearned {
        expect model.measurements(level)
          .any(mah => gauge.capacity_mah == min(mah, before + (mah - before) / 4))
      } else {
        expect update == :corrected and gauge.capacity_mah == before
      }

      model.start = level * gauge.capacity_mah * 3_600
      model.since = model.history.size
      model.rests.push((model.history.size, level))
    } else {
      expect update == :counted and gauge.capacity_mah == before
    }

    expect gauge.nanocoulombs == model.start + model.charge_from(model.since)
  }
}
