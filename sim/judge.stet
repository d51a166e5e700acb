// What the scripts in test/ share: the faults that they look for in a rig, and how they report one.
import random { Rng }
import ./rig { Rig, Run }

pub data Complaint { text: Text }

pub Complaint is Shown {
  fn text(self) -> Text { @text }
}

// A script fails at its first fault. The name says which of its cases that was.
pub fn check(name: Str, holds: Bool, fault: Str) {
  if not holds { fail Complaint { text: "{name}: {fault}" } }
}

// The chair has to get as far as every range on the way said.
pub fn check_run(name: Str, run: Run) { check(name, run.is_kept(), "it {run}") }

// The same, on a trial run with a copy of the rig. It's only asked of a pack with over 60% health.
pub fn check_range(name: Str, rig: Rig, health: F64) {
  if health <= 0.6 { return }
  var trial = copy rig
  check_run(name, trial.run_down())
}

// Any other pack has to have a warning.
pub fn check_wear(name: Str, rig: Rig, health: F64) {
  check(name, health > 0.6 or rig.gauge.wear() != :sound, "it was called sound")
}

// The learned capacity may be out by this share of the real one.
pub fn check_capacity(name: Str, rig: Rig, tolerance: F64) {
  learned_share = F64(rig.gauge.capacity_mah) / (1_000.0 * rig.chair.pack.capacity_amp_hours)
  check(name, (learned_share - 1.0).abs() <= tolerance, "it learned {rig.gauge.capacity_mah} mAh")
}

pub fn any_celsius(edit rng: Rng, coldest: F64 = -30.0) -> F64 {
  coldest + (30.0 - coldest) * rng.float()
}
