// Times the gauge alone on two years of readings, by replaying one simulated day.
import gauge { Gauge, Reading, Sensors, lithium_30ah }
import ../sim/chair { Chair, steps_per_day }
import ../sim/pack { Pack }

fn main() {
  readings = one_day()
  var battery = Gauge.new(lithium_30ah), relearned = 0
  start = Clock.monotonic()
  for _ in 0..730 {
    for reading in readings { relearned += Int(battery.update(reading) == :relearned) }
  }

  took = Clock.monotonic() - start
  Console.print("{730 * readings.size} readings and {relearned} measurements of capacity in {took}")
}

fn one_day() -> List<Reading> {
  var chair = Chair.new(Pack.new()), readings = List<Reading>()
  for step in 0..steps_per_day {
    chair.follow_routine(step)
    readings.push(with Sensors = edit chair { Sensors.read() })
  }

  readings
}
