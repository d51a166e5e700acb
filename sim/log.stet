// A log of one chair's readings, a day at a time, for timing the gauge and comparing its versions.
// The rider never looks at a gauge, so every version is given the same readings.
import math { tau }
import random
import ../gauge { Decicelsius, Reading, Sensors }
import ./chair { Chair, Ground, steps_per_day }
import ./pack { Pack }

const steps_per_hour = steps_per_day / 24
const indoor_celsius = 20.0

// A reading, and the outdoor temperature at the time.
pub data Entry { reading: Reading, air: Decicelsius }

pub type Logger {
  // The entries of the latest day.
  pub readonly entries: List<Entry> = [],
  day: Int = 0,
  mean_celsius: F64 = 0.0,
  chair: Chair,
  luck: random.Rng,
}

// Starts on the first of July, with a new pack.
pub fn Logger.new(seed: Int) -> Logger {
  Logger { chair: Chair.new(Pack.new(), seed: seed), luck: random.stream(seed, 1) }
}

// A day has two round trips, which come to between one and three hours of driving. Most evenings
// have a charge.
pub fn Logger.next_day(edit self) {
  @entries.clear()
  @mean_celsius = 9.0 + 13.0 * (tau * F64(@day - 15) / 365.0).cos() + 8.0 * (@luck.float() - 0.5)
  ground: Ground = if @luck.chance(0.15) { :hills } else { :town }
  for hour in [8, 14] {
    @stand_indoors_until(hour)
    one_way = steps_per_hour / 4 + @luck.below(steps_per_hour / 2)
    @spend_outdoors(one_way, ground)
    @spend_outdoors(@luck.below(3 * steps_per_hour), none)
    @spend_outdoors(one_way, ground)
  }

  @stand_indoors_until(19)
  if @chair.pack.level < 0.7 {
    while @entries.size < steps_per_day - 1 and @chair.charge() { @record() }
    @record()
  }

  @stand_indoors_until(24)
  @day += 1
}

fn Logger.stand_indoors_until(edit self, hour: Int) {
  @chair.air_celsius = indoor_celsius
  while @entries.size < hour * steps_per_hour {
    @chair.stand()
    @record()
  }
}

// Drives on this ground, or stands if there's none.
fn Logger.spend_outdoors(edit self, steps: Int, ground: Ground?) {
  for _ in 0..steps {
    @chair.air_celsius = @outdoor_celsius()
    if ground is some(going) { _ = @chair.drive(going) } else { @chair.stand() }
    @record()
  }
}

// It's coldest at midnight, and 6 °C warmer at noon.
fn Logger.outdoor_celsius(self) -> F64 {
  @mean_celsius + 3.0 - 12.0 * (F64(@entries.size) / F64(steps_per_day) - 0.5).abs()
}

fn Logger.record(edit self) {
  reading = with Sensors = edit @chair { Sensors.read() }
  air = (@outdoor_celsius() * 10.0).to_int(-400, 850) else panic("impossible weather")
  @entries.push(Entry { reading, air })
}
