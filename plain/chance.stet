// Generates profiles, states and readings that favour the limits of each rule, which a simulated
// chair seldom reaches.
import random { Rng }
import ../gauge { Basis, ColdCurve, Millivolts, Profile, Reading, RestCurve, Share, lithium_30ah }
import ./pair { Pair }
import ./plain { Mark, PlainGauge }

const hour = 3_600_000
const max_charge = 2_000_000 * 3_600_000_000

// Compares the gauges on a history that the seed chooses.
pub fn compare_on_history(seed: Int, spells: Int) {
  var rng = random.new(seed)
  profile = if rng.chance(0.3) { lithium_30ah } else { any_profile(edit rng) }
  var pair = Pair.new(profile)
  if rng.chance(0.7) { pair = Pair.restored_from(any_state(edit rng, profile)) }
  for _ in 0..spells {
    pair.compare_answers(within(edit rng, -400, 850))
    pair.compare_answers(pick(edit rng, [Int.min_value(), -401, 851, Int.max_value()]))
    pair.compare_saved()
    match rng.below(12) {
      0 => pair.note_gap(u64(within(edit rng, 0, 2_000 * 24 * hour)))
      1 => pair = Pair.restored_from(pair.plain)
      else => run_spell(edit rng, edit pair)
    }

    while rng.chance(0.3) { switch_off(edit rng, edit pair) }
  }
}

fn switch_off(edit rng: Rng, edit pair: Pair) {
  milliseconds = match rng.below(8) {
    0 => u64.max_value() >> rng.below(64)
    1 | 2 => u64(within(edit rng, 0, 25 * hour))
    else => u64(pick(edit rng, [1, 2, 4]) * hour - rng.below(2))
  }

  if rng.chance(0.6) {
    pair.note_parked(milliseconds)
  } else {
    pair.note_maybe_charged(milliseconds)
  }

  pair.compare_saved()
}

// A spell of similar readings, in which one figure at a time may be anything.
fn run_spell(edit rng: Rng, edit pair: Pair) {
  profile = pair.plain.profile
  usual = any_reading(edit rng, profile)
  for _ in 0..1 + rng.below(24) {
    other = any_reading(edit rng, profile)
    reading = match rng.below(16) {
      0 | 1 => Reading { ..usual, elapsed_ms: other.elapsed_ms }
      2 => Reading { ..usual, microamps: other.microamps }
      3 => Reading { ..usual, microamps: -usual.microamps }
      4 | 5 => Reading { ..usual, millivolts: other.millivolts }
      6 => Reading { ..usual, decicelsius: other.decicelsius }
      7 => Reading { ..usual, millimetres: other.millimetres }
      8 if rng.chance(0.2) => impossible(edit rng, usual, profile)
      9 if rng.chance(0.2) => Reading { ..usual, has_temperature: not usual.has_temperature }
      else => usual
    }

    pair.update(reading, within(edit rng, -400, 850))
    pair.compare_saved()
  }
}

fn any_reading(edit rng: Rng, profile: Profile) -> Reading {
  quiet = profile.quiet_microamps
  size = match rng.below(8) {
    0 => min(quiet + 1, 500_000_000)
    1 => within(edit rng, 0, 500_000_000)
    2 | 3 => rng.below(min(profile.rated_mah * 1_000, 500_000_000))
    else => within(edit rng, 0, quiet)
  }

  elapsed_ms = pick(edit rng, [1, 5_000, 60_000, 300_000, 600_000, within(edit rng, 0, hour)])
  highest = min(profile.rest_millivolts[10] * 11 / 10, 120_000)
  furthest = furthest_in(elapsed_ms)
  Reading {
    elapsed_ms: u32(elapsed_ms),
    microamps: i32(size * pick(edit rng, [-1, 1])),
    millivolts: u32(match rng.below(4) {
      0 => within(edit rng, profile.rest_millivolts[0] / 2, highest)
      1 => profile.rest_millivolts[rng.below(11)]
      else => between(edit rng, profile.rest_millivolts[0], profile.rest_millivolts[10])
    }),
    decicelsius: i16(match rng.below(6) {
      0 => within(edit rng, -400, 850)
      1 => pick(edit rng, [-51, -50, 99, 100])
      else => between(edit rng, 100, 350)
    }),
    millimetres: u32(pick(edit rng, [0, 0, 1, 8_000, 50_000, within(edit rng, 0, furthest)])),
    has_temperature: rng.chance(0.9),
  }
}

fn furthest_in(elapsed_ms: Int) -> Int { 10_000 + 20 * elapsed_ms }

fn impossible(edit rng: Rng, reading: Reading, profile: Profile) -> Reading {
  too_low = max(profile.rest_millivolts[0] / 2 - 1, 0)
  too_high = min(profile.rest_millivolts[10] * 11 / 10, 120_000) + 1
  too_far = furthest_in(reading.elapsed_ms) + 1
  match rng.below(5) {
    0 => Reading { ..reading, elapsed_ms: u32(within(edit rng, hour + 1, (1 << 32) - 1)) }
    1 => Reading {
      ..reading,
      microamps: i32(pick(edit rng, [-(1 << 31), -500_000_001, 500_000_001, (1 << 31) - 1])),
    }
    2 => Reading { ..reading, millivolts: u32(pick(edit rng, [too_low, too_high, (1 << 32) - 1])) }
    3 => Reading { ..reading, millimetres: u32(within(edit rng, too_far, (1 << 32) - 1)) }
    else => Reading { ..reading, decicelsius: i16(pick(edit rng, [-32_768, -401, 851, 32_767])) }
  }
}

fn any_profile(edit rng: Rng) -> Profile {
  var millivolts: [Millivolts; 11] = [0; 11], stranded: [Share; 8] = [0; 8]
  widest = pick(edit rng, [1, 800, 12_000])
  millivolts[0] = within(edit rng, 0, 120_000 - 10 * widest)
  for i in 1..11 {
    millivolts[i] = millivolts[i - 1] + within(edit rng, 1, widest)
  }

  unit = pick(edit rng, [1, 100, 100, 10_000])
  for edit share in stranded { share = unit * within(edit rng, 0, 1_000_000 / unit) }
  stranded.sort_by(share => -share)
  Profile {
    rated_mah: within(edit rng, 1_000, 500_000),
    rest_millivolts: RestCurve.of(millivolts) else panic("the voltages rise"),
    stranded: ColdCurve.of(stranded) else panic("the shares are sorted"),
    quiet_microamps: within(edit rng, 0, 500_000_000),
    drift_microamps: within(edit rng, 0, 500_000_000),
    peak_microamps: within(edit rng, 0, 500_000_000),
    error_millivolts: within(edit rng, 0, 120_000),
    level_ground_mah_per_km: within(edit rng, 1, 1_000_000),
    hard_going_mah_per_km: within(edit rng, 1, 1_000_000),
  }
}

// Any state that a saved copy may hold, even if no history leads to it.
fn any_state(edit rng: Rng, profile: Profile) -> PlainGauge {
  capacity_mah = within(edit rng, 1, 1_000_000)
  window_ms = within(edit rng, 0, 599_999)
  percent_edge = capacity_mah * 36_000_000 * between(edit rng, -1, 102) + between(edit rng, -2, 2)
  surplus = pick(edit rng, [0, within(edit rng, 0, max_charge)])
  nanocoulombs = pick(edit rng, [min(surplus + percent_edge, max_charge), any_charge(edit rng)])
  PlainGauge {
    profile,
    basis: Basis.all[rng.below(3)],
    nanocoulombs,
    surplus: max(surplus, nanocoulombs - capacity_mah * 3_600_000_000),
    doubt: within(edit rng, 0, max_charge),
    unseen: within(edit rng, 0, max_charge),
    trickle_stage: rng.below(3),
    steady_trickle: within(edit rng, 0, 12_500 * 3_600_000_000),
    fitful_trickle: within(edit rng, 0, 2_500 * 3_600_000_000),
    is_guess_due: rng.chance(0.2),
    capacity_mah,
    decicelsius: within(edit rng, -400, 850),
    has_temperature: not rng.chance(0.2),
    ageing_ms: within(edit rng, 0, 1_200 * 24 * hour),
    settling: pick(edit rng, [4 * hour, within(edit rng, 0, 4 * hour)]),
    parked_ms: pick(edit rng, [0, 0, 0, within(edit rng, 0, 4 * hour)]),
    window_ms,
    millivolt_ms: within(edit rng, 0, window_ms * 120_000),
    fullest: any_mark(edit rng),
    emptiest: any_mark(edit rng),
    short_rate: within(edit rng, 0, 1_000_000 * 3_600_000),
    long_rate: within(edit rng, 0, 1_000_000 * 3_600_000),
    leg_used: any_charge(edit rng),
    leg_mm: within(edit rng, 0, 99_999),
    stop_used: within(edit rng, 0, 100_000 * 3_600_000_000),
  }
}

fn any_mark(edit rng: Rng) -> Mark? {
  if rng.chance(0.25) { return none }
  Mark {
    level: within(edit rng, 0, 1_000_000),
    moved: any_charge(edit rng),
    age_ms: within(edit rng, 0, 24 * hour),
  }
}

fn any_charge(edit rng: Rng) -> Int { within(edit rng, 0, max_charge) * pick(edit rng, [-1, 1]) }

// A number from low to high, whose distance from one end is as likely to be small as large.
fn within(edit rng: Rng, low: Int, high: Int) -> Int {
  distance = rng.below(high - low + 1) >> rng.below((high - low).bit_width() + 1)
  if rng.chance(0.7) { low + distance } else { high - distance }
}

fn between(edit rng: Rng, low: Int, high: Int) -> Int { low + rng.below(high - low + 1) }

fn pick(edit rng: Rng, choices: [Int]) -> Int { choices[rng.below(choices.size)] }
