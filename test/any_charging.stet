// Takes the chair through generated days of driving, resting, charging and trickle charging. After
// each spell, it holds the learned capacity, the wear and the range against the real pack's.
import random { Rng }
import ../gauge { Gauge, lithium_30ah }
import ../sim/chair { Chair, flattering, gloomy }
import ../sim/pack { Pack }
import ../sim/rig { Rig, steps_per_minute }

const histories = 60

type Spell = drive | rest_after_drive | charge | trickle | rest_after_charge

// None of these wastes more than README.md allows a charger to.
type Charger = steady | weak | pulsed

fn main() -> u8 {
  var broken = 0
  for charger in Charger.all { broken += count_faults(charger) }
  if broken == 0 { 0 } else { 1 }
}

fn count_faults(charger: Charger) -> Int {
  var rng = random.new(1), broken = 0, measured = 0, runs = 0
  for health in [0.4, 0.55, 0.62, 0.7, 0.8, 1.0] {
    for history in 0..histories {
      bias = if history % 2 == 0 { flattering } else { gloomy }
      var rig = Rig {
        chair: Chair.new(Pack.new(celsius: 12.0 + 18.0 * rng.float(), health: health), bias),
        gauge: Gauge.new(lithium_30ah),
        ground: :town,
      }

      for day in 0..4 {
        for spell in Spell.all {
          if rng.chance(0.8) { go_through(edit rig, spell, charger, edit rng) }
          if fault_in(rig, health) is some(fault) {
            Log.line("{charger}, health {health}, history {history}, day {day}, {spell}: {fault}")
            broken += 1
          }
        }
      }

      runs += 1
      if rig.gauge.wear() != :needs_measuring { measured += 1 }
    }
  }

  // A gauge that never learned would have no faults.
  if measured < runs / 2 { panic("only {measured} of {runs} packs were measured") }
  broken
}

fn go_through(edit rig: Rig, spell: Spell, charger: Charger, edit rng: Rng) {
  match spell {
    :drive => rig.drive_down_to(0.2 + 0.6 * rng.float())
    :rest_after_drive | :rest_after_charge => rig.spend(90, :standing)
    :charge => rig.spend(rng.below(480), :charging)
    :trickle => {
      minutes = rng.below(20 * 60) >> rng.below(4)
      match charger {
        :steady => rig.trickle(minutes, amps: 0.2 + 1.2 * rng.float())
        :weak => rig.trickle(minutes, amps: 0.05 + 0.15 * rng.float())
        :pulsed => pulse(edit rig, minutes, edit rng)
      }
    }
  }
}

// Pulses of up to 8 A and two minutes, which come to between 0.05 and 1.3 A. Between them the
// charger gives a small current or none, or the lights draw on the pack.
fn pulse(edit rig: Rig, minutes: Int, edit rng: Rng) {
  (amps, mean_amps) = (1.4 + 6.6 * rng.float(), 0.05 + 1.25 * rng.float())
  between = [0.3, 0.1, 0.0, -0.01, -0.3][rng.below(5)]
  width = 1 + (rng.below(24) >> rng.below(4))
  period = (F64(width) * amps / mean_amps).ceil().to_int() else panic("not a number")
  for step in 0..minutes * steps_per_minute {
    rig.take_current(if step % period < width { amps } else { between })
  }
}

fn fault_in(rig: Rig, health: F64) -> Text? {
  wear = rig.gauge.wear()
  if health < 0.6 and wear == :sound { return "it was called sound" }
  learned_share = F64(rig.gauge.capacity_mah) / (1_000.0 * rig.chair.pack.capacity_amp_hours)
  if wear != :needs_measuring and (learned_share - 1.0).abs() > 0.15 {
    return "it learned {rig.gauge.capacity_mah} mAh"
  }

  var trial = copy rig
  run = trial.run_down()
  if health > 0.6 and not run.is_kept() { "{run}" } else { none }
}
