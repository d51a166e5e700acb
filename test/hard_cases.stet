// Drives the chair until it cuts out, from each awkward start, and checks every range on the way.
import ../gauge { Gauge, lithium_30ah }
import ../sim/chair { Ground }
import ../sim/judge { check_run }
import ../sim/pack { Pack }
import ../sim/rig { Activity, Rig, Trips }

fn main() {
  for health in [0.6, 0.7, 0.8, 1.0] {
    for celsius in [-30.0, -20.0, -15.0, -12.0, -10.0, -7.0, -5.0, 0.0, 10.0, 25.0] {
      for ground in Ground.all {
        name = "health {health}, {celsius} °C, {ground.name}"

        // The gauge knows the ground, but not the cold.
        for hours_outside in [0, 1, 8] {
          for trips in Trips.all {
            var rig = Rig.trained(health, ground, trips)
            rig.chair.air_celsius = celsius
            rig.spend(hours_outside * 60, :standing)
            run = rig.run_down()
            check_run("{name}, {trips.name} trips, {hours_outside} hours outside", run)
          }
        }

        // The gauge has just lost its state.
        for level in [0.2, 0.5, 0.8, 1.0] {
          for before in Activity.all {
            var rig = Rig.new(Pack.new(level, celsius, health), ground)
            rig.spend(30, before)
            rig.gauge = Gauge.new(lithium_30ah)
            rig.spend(1, :standing)
            run = rig.run_down()
            check_run("{name}, fresh at level {level} after {before.name}", run)
          }
        }
      }
    }
  }
}
