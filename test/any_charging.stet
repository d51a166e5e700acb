// Takes the chair through generated days of driving, resting, charging and trickle charging. After
// each spell, it holds the learned capacity, the wear and the range against the real pack's.
import random { Rng }
import ../gauge { Gauge, lithium_30ah }
import ../sim/chair { Chair, flattering, gloomy }
import ../sim/judge { check, check_capacity, check_range, check_wear }
import ../sim/pack { Pack }
import ../sim/rig { Rig, steps_per_minute }

const histories = 60

type Spell = drive | rest_after_drive | charge | trickle | rest_after_charge

// None of these wastes more than README.md allows a charger to.
type Charger = steady | weak | pulsed

fn main() {
  for charger in Charger.all { try_charger(charger) }
}

fn try_charger(charger: Charger) {
  var rng = random.new(1), measured = 0, runs = 0
  for health in [0.4, 0.55, 0.62, 0.7, 0.8, 1.0] {
    for history in 0..histories {
      bias = if history % 2 == 0 { flattering } else { gloomy }
      var rig = Rig {
        chair: Chair.new(Pack.new(celsius: 12.0 + 18.0 * rng.float(), health: health), bias),
        gauge: Gauge.new(lithium_30ah),
        ground: :town,
      }

      for day in 0..4 {
        for spell in Spell.all {
          if rng.chance(0.8) { go_through(edit rig, spell, charger, edit rng) }
          name = "{charger}, health {health}, history {history}, day {day}, {spell}"
          check_wear(name, rig, health)
          if rig.gauge.wear() != :needs_measuring { check_capacity(name, rig, 0.15) }
          check_range(name, rig, health)
        }
      }

      runs += 1
      if rig.gauge.wear() != :needs_measuring { measured += 1 }
    }
  }

  // A gauge that never learned would have no faults.
  check("{charger}", measured >= runs / 2, "only {measured} of {runs} were measured")
}

fn go_through(edit rig: Rig, spell: Spell, charger: Charger, edit rng: Rng) {
  match spell {
    :drive => rig.drive_down_to(0.2 + 0.6 * rng.float())
    :rest_after_drive | :rest_after_charge => rig.spend(90, :standing)
    :charge => rig.spend(rng.below(480), :charging)
    :trickle => {
      minutes = rng.below(20 * 60) >> rng.below(4)
      match charger {
        :steady => rig.trickle(minutes, amps: 0.2 + 1.2 * rng.float())
        :weak => rig.trickle(minutes, amps: 0.05 + 0.15 * rng.float())
        :pulsed => pulse(edit rig, minutes, edit rng)
      }
    }
  }
}

// Pulses of up to 8 A and two minutes, which come to between 0.05 and 1.3 A. Between them the
// charger gives a small current or none, or the lights draw on the pack.
fn pulse(edit rig: Rig, minutes: Int, edit rng: Rng) {
  (amps, mean_amps) = (1.4 + 6.6 * rng.float(), 0.05 + 1.25 * rng.float())
  between = [0.3, 0.1, 0.0, -0.01, -0.3][rng.below(5)]
  width = 1 + (rng.below(24) >> rng.below(4))
  period = (F64(width) * amps / mean_amps).ceil().to_int() else panic("not a number")
  for step in 0..minutes * steps_per_minute {
    rig.take_current(if step % period < width { amps } else { between })
  }
}
