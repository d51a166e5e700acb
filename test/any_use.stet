// Wears a new pack out under riders who never let it rest except when it's full, so that it's never
// measured. Each morning, it holds the range and the wear against the real pack's.
import ../gauge { Gauge, lithium_30ah }
import ../sim/chair { Chair, Ground }
import ../sim/pack { Pack }
import ../sim/rig { Rig }

// Each drive is followed at once by a charge, and the chair stands for the night.
data Routine { ground: Ground, drive_minutes: Int }

fn main() -> u8 {
  var broken = 0
  for routine in [
    Routine { ground: :hills, drive_minutes: 120 },
    Routine { ground: :town, drive_minutes: 120 },
    Routine { ground: :hills, drive_minutes: 90 },
  ] {
    if first_fault_in(routine) is some(fault) {
      Log.line("{routine}: {fault}")
      broken += 1
    }
  }

  if broken == 0 { 0 } else { 1 }
}

fn first_fault_in(routine: Routine) -> Text? {
  var rig = Rig {
    chair: Chair.new(Pack.new()),
    gauge: Gauge.for_new_pack(lithium_30ah),
    ground: routine.ground,
  }

  for day in 1..=730 {
    for _ in 0..2 {
      rig.spend(routine.drive_minutes, :driving)
      rig.spend(300, :charging)
    }

    rig.spend(600, :standing)
    if fault_in(rig, day) is some(fault) { return "on day {day}, {fault}" }
  }

  none
}

fn fault_in(rig: Rig, day: Int) -> Text? {
  if rig.gauge.capacity_mah != 30_000 { return "it was measured" }
  is_sound = rig.gauge.wear() == :sound
  if day <= 240 and not is_sound { return "it gave a warning too soon" }
  if rig.chair.pack.capacity_amp_hours <= 0.6 * 30.0 {
    return if is_sound { "it was called sound" } else { none }
  }

  var trial = copy rig
  run = trial.run_down()
  if run.is_kept() { none } else { "it {run}" }
}
