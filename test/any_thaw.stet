// Drives a frozen pack and lets it thaw, while the temperature sensor drops out and comes back.
// Then it charges the pack, and holds whatever was measured against the real capacity.
import random { Rng }
import ../sim/chair { Ground }
import ../sim/judge { check }
import ../sim/rig { Rig }

const histories = 400

fn main() {
  var rng = random.new(1), runs = 0, measured = 0
  for health in [0.62, 0.8, 1.0] {
    for ground in Ground.all {
      trained = Rig.trained(health, ground)
      for history in 0..histories {
        var rig = copy trained
        drive_in_frost(edit rig, edit rng)
        thaw(edit rig, edit rng)
        rig.spend(360, :charging)
        rig.spend(90, :standing)
        runs += 1
        if rig.gauge.capacity_mah != trained.gauge.capacity_mah { measured += 1 }

        // A measurement of a warm pack is about as far out as this.
        least_mah = 0.98 * (1_000.0 * rig.chair.pack.capacity_amp_hours)
        learned_mah = rig.gauge.capacity_mah
        name = "health {health}, {ground.name}, history {history}"
        check(name, F64(learned_mah) >= least_mah, "it learned {learned_mah} mAh")
        check(name, rig.gauge.wear() == :sound, "it wasn't called sound")
      }
    }
  }

  // A gauge that never measured after a frost would learn nothing wrong.
  check("{runs} thaws", measured >= runs / 20, "only {measured} measured the pack")
}

fn drive_in_frost(edit rig: Rig, edit rng: Rng) {
  rig.chair.has_temperature = not rng.chance(0.8)
  rig.chair.air_celsius = -25.0 * rng.float()
  rig.spend(rng.below(360), :standing)
  rig.drive_down_to(0.35 + 0.25 * rng.float(), most_minutes: 180)
}

// The sensor is back by the time that the pack is warm enough to measure.
fn thaw(edit rig: Rig, edit rng: Rng) {
  rig.chair.air_celsius = 20.0 + 15.0 * rng.float()
  while rig.chair.pack.celsius < 9.5 {
    if rng.chance(0.1) { rig.chair.has_temperature = not rig.chair.has_temperature }
    if rng.chance(0.2) {
      rig.switch_off(rng.below(90), :standing, :parked)
    } else {
      rig.spend(rng.below(20), :standing)
    }
  }

  rig.chair.has_temperature = true
  rig.look()
  rig.spend(rng.below(120) >> rng.below(4), :standing)
}
