// Wears packs out under riders who never let one rest except when it's full, so that it goes
// unmeasured. In the mornings, it holds the range and the wear against the real pack's.
import random { Rng }
import ../gauge { Gauge, lithium_30ah }
import ../sim/chair { Bias, Chair, Ground, flattering, gloomy }
import ../sim/pack { Pack }
import ../sim/rig { Rig }

const generated_riders = 24

fn main() -> u8 {
  var rng = random.new(1), broken = 0
  for (ground, minutes) in [(Ground.hills, 120), (Ground.town, 120), (Ground.hills, 90)] {
    if fault_in_two_years(ground, minutes) is some(fault) {
      Log.line("{ground.name}, {minutes} minutes: {fault}")
      broken += 1
    }
  }

  for _ in 0..generated_riders {
    habits = any_habits(edit rng)
    if fault_in_lifetime(habits) is some(fault) {
      Log.line("{habits}: {fault}")
      broken += 1
    }
  }

  if broken == 0 { 0 } else { 1 }
}

// There are two drives a day, each followed at once by a charge.
fn fault_in_two_years(ground: Ground, drive_minutes: Int) -> Text? {
  var rig = with_new_pack(ground, flattering)
  for day in 1..=730 {
    for _ in 0..2 {
      rig.spend(drive_minutes, :driving)
      rig.spend(300, :charging)
    }

    rig.spend(600, :standing)
    if day <= 240 and rig.gauge.wear() != :sound { return "it warned too soon, on day {day}" }
    if fault_in(rig) is some(fault) { return "on day {day}, {fault}" }
  }

  none
}

data Habits {
  ground: Ground,
  bias: Bias,
  // Each trip takes the pack down to this level.
  lowest: F64,
  trips_between_nights: Int,
  night_minutes: Int,
  // Each trip begins with this long standing at 2 A.
  heated_minutes: Int,
  is_off_to_charge: Bool,
}

fn any_habits(edit rng: Rng) -> Habits {
  Habits {
    ground: Ground.all[rng.below(4)],
    bias: if rng.chance(0.5) { flattering } else { gloomy },
    lowest: 0.15 + 0.6 * rng.float(),
    trips_between_nights: 1 + rng.below(4),
    night_minutes: 90 + rng.below(600),
    heated_minutes: if rng.chance(0.3) { rng.below(180) } else { 0 },
    is_off_to_charge: rng.chance(0.3),
  }
}

fn fault_in_lifetime(habits: Habits) -> Text? {
  var rig = with_new_pack(habits.ground, habits.bias), nights = 0
  while health_of(rig) > 0.59 {
    for _ in 0..habits.trips_between_nights { make_trip(edit rig, habits) }
    rig.spend(habits.night_minutes, :standing)
    nights += 1
    if nights % 10 != 0 and health_of(rig) > 0.61 { continue }
    if fault_in(rig) is some(fault) { return "after {nights} nights, {fault}" }
  }

  none
}

fn make_trip(edit rig: Rig, habits: Habits) {
  rig.draw(habits.heated_minutes, amps: 2.0)
  rig.drive_down_to(habits.lowest)
  if habits.is_off_to_charge {
    rig.switch_off(360, :charging, :maybe_charged)
    rig.look()
  } else {
    while rig.chair.pack.level < 0.99 { rig.spend(1, :charging) }
  }
}

fn with_new_pack(ground: Ground, bias: Bias) -> Rig {
  Rig { chair: Chair.new(Pack.new(), bias), gauge: Gauge.for_new_pack(lithium_30ah), ground }
}

fn health_of(rig: Rig) -> F64 { rig.chair.pack.capacity_amp_hours / 30.0 }

fn fault_in(rig: Rig) -> Text? {
  if rig.gauge.capacity_mah != 30_000 { return "it was measured" }
  if health_of(rig) <= 0.6 {
    return if rig.gauge.wear() == :sound { "it was called sound" } else { none }
  }

  var trial = copy rig
  run = trial.run_down()
  if run.is_kept() { none } else { "it {run}" }
}
