// Takes the chair through spells of generated weather and use, and after each drives it to cut-out
// in some other air. A pack may then warm or cool on the way, and meet a climb at any level.
import random
import ../sim/chair { Ground }
import ../sim/judge { any_celsius, check_run }
import ../sim/rig { Activity, Rig }

const histories = 500

fn main() {
  var rng = random.new(1)
  for health in [0.6, 0.65, 0.7, 0.8, 0.9, 1.0] {
    for ground in Ground.all {
      trained = Rig.trained(health, ground)
      for history in 0..histories {
        var rig = copy trained
        for spell in 0..3 {
          rig.chair.air_celsius = any_celsius(edit rng)
          rig.spend(rng.below(30), Activity.all[rng.below(3)])
          rig.spend(rng.below(600), :standing)

          var trial = copy rig
          trial.chair.air_celsius = any_celsius(edit rng)
          name = "health {health}, {ground.name}, history {history}, spell {spell}"
          check_run(name, trial.run_down())
        }
      }
    }
  }
}
