// Drives the chair until it cuts out, from each awkward start, and checks every range on the way.
import ../gauge { Gauge, Sensors, lithium_30ah }
import ../sim/chair { Chair, Ground, flattering }
import ../sim/pack { Pack, step_seconds }

type Activity = standing | charging | driving
type Rig { chair: Chair, gauge: Gauge, ground: Ground }

fn main() -> u8 {
  var broken = 0
  for health in [0.6, 0.7, 0.8, 1.0] {
    for celsius in [-30.0, -20.0, -15.0, -12.0, -10.0, -7.0, -5.0, 0.0, 10.0, 25.0] {
      for ground in Ground.all {
        name = "health {health}, {celsius} °C, {ground.name}"

        // The gauge knows the pack and the ground, but not the cold.
        for hours_outside in [0, 1, 8] {
          var rig = trained(health, ground)
          rig.chair.air_celsius = celsius
          rig.spend(hours_outside * 60, :standing)
          broken += rig.run_down("{name}, after {hours_outside} hours outside")
        }

        // The gauge has just lost its state.
        for level in [0.2, 0.5, 0.8, 1.0] {
          for before in Activity.all {
            var rig = Rig.new(Pack.new(level, celsius, health), ground)
            rig.spend(30, before)
            rig.gauge = Gauge.new(lithium_30ah)
            rig.spend(1, :standing)
            broken += rig.run_down("{name}, fresh at level {level} after {before.name}")
          }
        }
      }
    }
  }

  if broken == 0 { 0 } else { 1 }
}

fn Rig.new(pack: Pack, ground: Ground) -> Rig {
  Rig { chair: Chair.new(pack, flattering), gauge: Gauge.new(lithium_30ah), ground }
}

fn trained(health: F64, ground: Ground) -> Rig {
  var rig = Rig.new(Pack.new(health: health), ground)
  for _ in 0..3 {
    rig.spend(Int((health * 100.0).to_int() else panic("not a number")), :driving)
    rig.spend(90, :standing)
    rig.spend(360, :charging)
    rig.spend(90, :standing)
  }

  if rig.gauge.range_metres() < 5_000 { panic("a trained gauge should promise something") }
  rig
}

fn Rig.spend(edit self, minutes: Int, activity: Activity) {
  for _ in 0..minutes * 60 / step_seconds {
    match activity {
      :standing => @chair.stand()
      :charging => _ = @chair.charge()
      :driving => _ = @chair.drive(@ground)
    }

    @poll()
  }
}

fn Rig.poll(edit self) {
  _ = with Sensors = edit @chair { @gauge.poll() }
}

// Returns 1 if the chair fell short of any range that it was given on the way, and otherwise 0.
fn Rig.run_down(edit self, name: Str) -> Int {
  air = (@chair.air_celsius * 10.0).to_int(-400, 850) else panic("impossible weather")
  start = @chair.metres
  var promised = start
  loop {
    promised = max(promised, @chair.metres + F64(@gauge.range_metres_in(air)))
    if not @chair.drive(@ground) { break }
    @poll()
  }

  if promised <= @chair.metres { return 0 }
  Log.line("{name}: went {@chair.metres - start} m of {promised - start} m")
  1
}
