// Takes the chair through generated drives, stops and charges in any weather, while the temperature
// sensor drops out and comes back. After each spell, it holds the range, the learned capacity and
// the wear against the real pack's.
import random { Rng }
import ../sim/chair { Ground }
import ../sim/judge { any_celsius, check, check_capacity, check_range, check_wear }
import ../sim/rig { Rig }

const histories = 50
const spells = 16

fn main() {
  var rng = random.new(1), runs = 0, measured = 0
  for health in [0.55, 0.62, 0.7, 0.8, 1.0] {
    for ground in Ground.all {
      trained = Rig.trained(health, ground)
      for history in 0..histories {
        var rig = copy trained
        for spell in 0..spells {
          old_mah = rig.gauge.capacity_mah
          go_through_spell(edit rig, edit rng)
          runs += 1
          if rig.gauge.capacity_mah != old_mah { measured += 1 }

          name = "health {health}, {ground.name}, history {history}, spell {spell}"
          check(name, rig.gauge.percent() is not none, "the level was unknown")
          check_wear(name, rig, health)
          check_capacity(name, rig, 0.05)
          check_range(name, setting_off(rig, edit rng), health)
        }
      }
    }
  }

  // A gauge that never measured again after a dropout would learn nothing wrong.
  check("{runs} spells", measured >= runs / 100, "only {measured} measured the pack")
}

// A drive or a charge, and then a stop. The weather and the sensor may change before either.
fn go_through_spell(edit rig: Rig, edit rng: Rng) {
  change_conditions(edit rig, edit rng)
  if rng.chance(rig.chair.pack.level.clamp(0.0, 1.0)) {
    rig.spend(rng.below(150), :driving)
  } else {
    rig.spend(rng.below(360), :charging)
  }

  change_conditions(edit rig, edit rng)
  if rng.chance(0.5) {
    rig.spend(rng.below(300), :standing)
  } else {
    rig.switch_off(rng.below(300), :standing, :parked)
    rig.look()
  }
}

fn change_conditions(edit rig: Rig, edit rng: Rng) {
  if rng.chance(0.4) { rig.chair.has_temperature = not rng.chance(0.5) }
  if rng.chance(0.4) {
    rig.chair.air_celsius = if rng.chance(0.5) { 20.0 } else { any_celsius(edit rng) }
  }
}

// If the pack is colder than the air, the range only holds from the next temperature on.
fn setting_off(rig: Rig, edit rng: Rng) -> Rig {
  var trial = copy rig
  trial.chair.air_celsius = any_celsius(edit rng)
  if trial.chair.pack.celsius < trial.chair.air_celsius {
    trial.chair.has_temperature = true
    trial.look()
  }

  trial
}
