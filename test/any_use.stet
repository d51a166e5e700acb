// Wears packs out under riders who never let one rest except when it's full, so that it goes
// unmeasured. In the mornings, it holds the range and the wear against the real pack's.
import random { Rng }
import ../gauge { Gauge, lithium_30ah }
import ../sim/chair { Bias, Chair, Ground, flattering, gloomy }
import ../sim/judge { check, check_range, check_wear }
import ../sim/pack { Pack }
import ../sim/rig { Rig }

const generated_riders = 24

fn main() {
  for (ground, minutes) in [(Ground.hills, 120), (Ground.town, 120), (Ground.hills, 90)] {
    ride_for_two_years(ground, minutes)
  }

  var rng = random.new(1)
  for _ in 0..generated_riders { wear_out(any_habits(edit rng)) }
}

// There are two drives a day, each followed at once by a charge.
fn ride_for_two_years(ground: Ground, drive_minutes: Int) {
  var rig = with_new_pack(ground, flattering)
  for day in 1..=730 {
    for _ in 0..2 {
      rig.spend(drive_minutes, :driving)
      rig.spend(300, :charging)
    }

    rig.spend(600, :standing)
    name = "{ground.name}, {drive_minutes} minutes, day {day}"
    check(name, day > 240 or rig.gauge.wear() == :sound, "it warned too soon")
    check_morning(name, rig)
  }
}

data Habits {
  ground: Ground,
  bias: Bias,
  // Each trip takes the pack down to this level.
  lowest: F64,
  trips_between_nights: Int,
  night_minutes: Int,
  // Each trip begins with this long standing at 2 A.
  heated_minutes: Int,
  is_off_to_charge: Bool,
}

fn any_habits(edit rng: Rng) -> Habits {
  Habits {
    ground: Ground.all[rng.below(4)],
    bias: if rng.chance(0.5) { flattering } else { gloomy },
    lowest: 0.15 + 0.6 * rng.float(),
    trips_between_nights: 1 + rng.below(4),
    night_minutes: 90 + rng.below(600),
    heated_minutes: if rng.chance(0.3) { rng.below(180) } else { 0 },
    is_off_to_charge: rng.chance(0.3),
  }
}

fn wear_out(habits: Habits) {
  var rig = with_new_pack(habits.ground, habits.bias), nights = 0
  while health_of(rig) > 0.59 {
    for _ in 0..habits.trips_between_nights { make_trip(edit rig, habits) }
    rig.spend(habits.night_minutes, :standing)
    nights += 1
    if nights % 10 != 0 and health_of(rig) > 0.61 { continue }
    check_morning("{habits}, after {nights} nights", rig)
  }
}

fn make_trip(edit rig: Rig, habits: Habits) {
  rig.draw(habits.heated_minutes, amps: 2.0)
  rig.drive_down_to(habits.lowest)
  if habits.is_off_to_charge {
    rig.switch_off(360, :charging, :maybe_charged)
    rig.look()
  } else {
    while rig.chair.pack.level < 0.99 { rig.spend(1, :charging) }
  }
}

fn with_new_pack(ground: Ground, bias: Bias) -> Rig {
  Rig { chair: Chair.new(Pack.new(), bias), gauge: Gauge.for_new_pack(lithium_30ah), ground }
}

fn health_of(rig: Rig) -> F64 { rig.chair.pack.capacity_amp_hours / 30.0 }

fn check_morning(name: Str, rig: Rig) {
  check(name, rig.gauge.capacity_mah == 30_000, "it was measured")
  check_wear(name, rig, health_of(rig))
  check_range(name, rig, health_of(rig))
}
