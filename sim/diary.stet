// Two years in the life of a simulated chair. Before each journey, it sets the gauge's range beside
// the distance that the chair would really manage.
import math { tau }
import random
import ../gauge { Gauge, Sensors, lithium_30ah }
import ./chair { Bias, Chair, Ground }
import ./pack { Pack, step_seconds }
import ./rig { TimeOff }

pub const days = 730
const steps_per_hour = 3_600 / step_seconds

// How the chair is used. The rider makes two round trips a day, each of up to `longest_km`.
pub data Habits {
  name: Text,
  longest_km: F64,
  // The rider charges overnight when the gauge shows less than this.
  charges_below_percent: Int,
  // The share of the days that are spent in the hills. The rest are spent round town.
  hilly_share: F64,
  is_kept_in_shed: Bool = false,
  // The gauge's saved state is damaged once in this many days.
  days_between_damage: Int = days,
  // The gauge is off from 19:00 until the first trip, so it sees no charge, and while the chair
  // waits to come home.
  is_switched_off: Bool = false,
  // How those nights and stops are reported.
  nights: TimeOff = :gap,
  stops: TimeOff = :gap,
  // A loose wire spoils a minute's readings once in this many, on average.
  readings_between_faults: Int? = none,
}

pub const riders: List<Habits> = [
  Habits { name: "commuter", longest_km: 9.0, charges_below_percent: 70, hilly_share: 0.15 },
  Habits { name: "hill dweller", longest_km: 8.0, charges_below_percent: 90, hilly_share: 1.0 },
  Habits { name: "short trips", longest_km: 2.0, charges_below_percent: 80, hilly_share: 0.0 },
  Habits {
    name: "unheated shed",
    longest_km: 8.0,
    charges_below_percent: 80,
    hilly_share: 0.15,
    is_kept_in_shed: true,
  },
  Habits {
    name: "damaged saves",
    longest_km: 9.0,
    charges_below_percent: 70,
    hilly_share: 0.15,
    days_between_damage: 45,
  },
  Habits {
    name: "switched off",
    longest_km: 9.0,
    charges_below_percent: 70,
    hilly_share: 0.15,
    is_switched_off: true,
  },
  Habits {
    name: "parked stops",
    longest_km: 9.0,
    charges_below_percent: 70,
    hilly_share: 0.15,
    is_switched_off: true,
    nights: :maybe_charged,
    stops: :parked,
  },
  Habits {
    name: "maybe charged",
    longest_km: 9.0,
    charges_below_percent: 70,
    hilly_share: 0.15,
    is_switched_off: true,
    nights: :maybe_charged,
    stops: :maybe_charged,
  },
  Habits {
    name: "loose wire",
    longest_km: 9.0,
    charges_below_percent: 70,
    hilly_share: 0.15,
    readings_between_faults: 5_000,
  },
]

// A comparison that was made at the start of a journey, out or home.
pub data Forecast {
  day: Int,
  air_celsius: F64,
  // From `range_metres_in`, with the outdoor temperature.
  predicted_metres: Int,
  // From `range_metres`, which only knows the pack's.
  plain_metres: Int,
  real_metres: Int,
  learned_mah: Int,
  real_mah: F64,
}

pub type Diary {
  pub readonly forecasts: List<Forecast> = [],
  pub readonly readings: Int = 0,
  // How many times the chair cut out on a journey.
  pub readonly strandings: Int = 0,
  // How many of the readings were refused, or came while the gauge was off.
  pub readonly missed: Int = 0,
  pub readonly chair: Chair,
  gauge: Gauge,
  // How long the gauge has been off, if it is.
  off_ms: u64? = none,
  // How many more readings the loose wire will spoil.
  spoiled: Int = 0,
  habits: Habits,
  luck: random.Rng,
}

// Lives through `day_count` days from the first of July, with a new pack.
pub fn Diary.of(habits: Habits, bias: Bias, seed: Int, day_count: Int = days) -> Diary {
  var diary = Diary {
    chair: Chair.new(Pack.new(), bias, seed),
    gauge: Gauge.for_new_pack(lithium_30ah),
    habits,
    luck: random.stream(seed, 1),
  }

  for day in 0..day_count { diary.live(day) }
  diary
}

// Each prediction as a percentage of the real range, from the lowest to the highest.
pub fn Diary.percents(self) -> List<Int> {
  @forecasts.map(each => 100 * each.predicted_metres / max(each.real_metres, 1)).sorted()
}

pub fn Diary.median_percent(self) -> Int { @percents()[@forecasts.size / 2] }

// Summer days are about 20 °C and winter days 0 °C, with a week at about -12 °C each January.
fn Diary.weather(edit self, day: Int) -> F64 {
  cold_spell = if 195 <= day % 365 < 202 { -12.0 } else { 0.0 }
  10.0 + 10.0 * (tau * F64(day - 15) / 365.0).cos() + cold_spell + 8.0 * (@luck.float() - 0.5)
}

fn Diary.live(edit self, day: Int) {
  outdoors = @weather(day)
  home = if @habits.is_kept_in_shed { max(outdoors + 5.0, 2.0) } else { 20.0 }
  ground: Ground = if @luck.chance(@habits.hilly_share) { :hills } else { :town }
  midnight = day * 24 * steps_per_hour

  @restart(is_damaged: day > 0 and day % @habits.days_between_damage == 0)
  for hour in [8, 14] {
    @stand_until(midnight + hour * steps_per_hour, home)
    @round_trip(day, ground, outdoors)
  }

  @stand_until(midnight + 19 * steps_per_hour, home)
  is_low = (@gauge.percent() else 0) < @habits.charges_below_percent
  @park()
  if is_low {
    while @chair.charge() { @poll() }
    @poll()
  }

  @stand_until(midnight + 24 * steps_per_hour, home)
}

// The gauge is saved and restored every night.
fn Diary.restart(edit self, is_damaged: Bool) {
  var saved = @gauge.save()
  if is_damaged { saved[@luck.below(saved.size)] ^= 0x10 }
  @gauge = Gauge.restore_or_new(lithium_30ah, saved, 0)
}

fn Diary.park(edit self) {
  if @habits.is_switched_off { @off_ms = 0 }
}

// The rider switches the gauge on if it's off, and waits for one reading.
fn Diary.get_ready(edit self, time_off: TimeOff) {
  off_ms = @off_ms.take() else return
  @gauge = rig.started_after(@gauge, time_off, off_ms)
  @chair.stand()
  @poll()
}

// The rider trusts the gauge completely, and will plan a trip that uses all of its range. The chair
// waits outside for up to two hours before it comes home.
fn Diary.round_trip(edit self, day: Int, ground: Ground, outdoors: F64) {
  @chair.air_celsius = outdoors
  @get_ready(@habits.nights)
  wanted = 1_000.0 * @habits.longest_km * (0.2 + 0.8 * @luck.float())
  one_way = min(wanted, F64(@forecast(day, ground))) / 2.0
  @travel(one_way, ground)
  @park()
  @stand_until(@readings + @luck.below(2 * steps_per_hour), outdoors)
  @get_ready(@habits.stops)
  _ = @forecast(day, ground)
  @travel(one_way, ground)
}

fn Diary.forecast(edit self, day: Int, ground: Ground) -> Int {
  air = (@chair.air_celsius * 10.0).round().to_int(-400, 850) else panic("impossible weather")
  predicted_metres = @gauge.range_metres_in(air)
  @forecasts.push(Forecast {
    day,
    air_celsius: @chair.air_celsius,
    predicted_metres,
    plain_metres: @gauge.range_metres(),
    real_metres: @chair.true_range_metres(ground),
    learned_mah: @gauge.capacity_mah,
    real_mah: @chair.pack.capacity_amp_hours * 1_000.0,
  })

  predicted_metres
}

fn Diary.travel(edit self, metres: F64, ground: Ground) {
  end = @chair.metres + metres
  while @chair.metres < end {
    has_moved = @chair.drive(ground)
    @poll()
    if not has_moved {
      @strandings += 1
      return
    }
  }
}

fn Diary.stand_until(edit self, step: Int, air_celsius: F64) {
  @chair.air_celsius = air_celsius
  while @readings < step {
    @chair.stand()
    @poll()
  }
}

fn Diary.poll(edit self) {
  @readings += 1
  if @habits.readings_between_faults is some(count) and @luck.below(count) == 0 {
    @spoiled = rig.steps_per_minute
  }

  if @off_ms is none and @spoiled == 0 {
    _ = with Sensors = edit @chair { @gauge.poll() }
    return
  }

  @missed += 1
  reading = with Sensors = edit @chair { Sensors.read() }
  if @off_ms is some(off_ms) {
    @off_ms = off_ms + u64(reading.elapsed_ms)
  } else {
    @spoiled -= 1
    rig.refuse(edit @gauge, reading)
  }
}
