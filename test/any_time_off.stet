// Takes the chair through generated drives, stops and charges in any weather, with the gauge off
// whenever the chair isn't driven. After each stop, it holds the range, the learned capacity and
// the wear against the real pack's.
import random { Rng }
import ../sim/chair { Ground }
import ../sim/judge { any_celsius, check, check_capacity, check_range, check_wear }
import ../sim/rig { Rig }

const histories = 100
const stops = 8

fn main() {
  var rng = random.new(1), runs = 0, rested = 0, measured = 0
  for health in [0.55, 0.62, 0.7, 0.8, 1.0] {
    for ground in Ground.all {
      trained = Rig.trained(health, ground)
      for history in 0..histories {
        var rig = copy trained

        // Only a mild spell can measure the capacity.
        coldest = if history % 2 == 0 { 10.0 } else { -30.0 }
        for stop in 0..stops {
          rig.spend(rng.below(120), :driving)
          rig.chair.air_celsius = any_celsius(edit rng, coldest)
          stop_for_a_while(edit rig, edit rng)

          // Some riders are moving before the first reading.
          old_mah = rig.gauge.capacity_mah
          if rng.chance(0.8) { rig.look() } else { rig.spend(1, :driving) }
          runs += 1
          if rig.gauge.basis == :rested { rested += 1 }
          if rig.gauge.capacity_mah != old_mah { measured += 1 }

          rig.chair.air_celsius = any_celsius(edit rng, coldest)
          name = "health {health}, {ground.name}, history {history}, stop {stop}"
          check_wear(name, rig, health)
          check_capacity(name, rig, 0.1)
          check_range(name, rig, health)
        }
      }
    }
  }

  // A gauge that took every time off for a gap would have no faults. Over half of the stops are too
  // short for a rest, end maybe charged, or have no look.
  check("{runs} stops", rested >= runs / 3, "only {rested} left a rested count")
  check("{runs} stops", measured >= runs / 100, "only {measured} measured the pack")
}

fn stop_for_a_while(edit rig: Rig, edit rng: Rng) {
  if rng.chance(1.0 - rig.chair.pack.level.clamp(0.0, 1.0)) {
    rig.switch_off(1 + rng.below(480), :charging, :maybe_charged)
    if rng.chance(0.5) { return }
  }

  minutes = 1 + (rng.below(48 * 60) >> rng.below(8))
  rig.switch_off(minutes, :standing, if rng.chance(0.8) { :parked } else { :maybe_charged })
}
