// Figures that are worked out once from a profile, so that no reading has to.
import crc
import ./profile { Profile }
import ./units { Decicelsius, Interval, Millivolts, charge_in, max_microamps }

// The current sensor's scale may be off by one part in this many.
const gain_tolerance = 50

// For a number under 2^58, the high word of its product with this is its quotient by the tolerance.
const gain_reciprocal = u64.max_value() / gain_tolerance + 1

type ScaledDrift = Int where 0 <= it <= gain_tolerance * max_microamps

// The stranded charge is a straight line for each ten degrees from -40 °C to 90 °C. The flat ones
// at the warm end save each range a comparison.
const line_count = 13
type Slope = Int where -(1 << 45) <= it <= 0
type Intercept = Int where -(1 << 56) <= it <= 1 << 56

pub data Prepared {
  // The voltages that `Profile.could_read` accepts, as far as the gauge's own limit.
  least_millivolts: Millivolts,
  most_millivolts: Millivolts,
  // The profile's drift, times the tolerance.
  scaled_drift: ScaledDrift,
  slopes: [Slope; line_count],
  intercepts: [Intercept; line_count],
  // The lines give exactly what `Profile.stranded_at` does unless that has to round, which takes a
  // cold curve whose points are given more finely than to 0.01%.
  has_exact_lines: Bool,
  // What a saved copy has in place of the profile.
  fingerprint: u32,
}

pub fn Prepared.new(profile: Profile) -> Prepared {
  claim result.is_for(profile)

  var slopes: [Slope; line_count] = [0; line_count]
  var intercepts: [Intercept; line_count] = [0; line_count]
  var has_exact_lines = true
  for line in 0..line_count {
    start = profile.stranded[min(line, 7)]
    fall = start - profile.stranded[min(line + 1, 7)]
    if fall % 100 != 0 { has_exact_lines = false }
    slopes[line] = -charge_in(fall / 100, profile.rated_mah)
    intercepts[line] = charge_in(start, profile.rated_mah) - slopes[line] * (100 * line - 400)
  }

  Prepared {
    least_millivolts: profile.rest_millivolts[0] / 2,
    most_millivolts: min(profile.rest_millivolts[10] * 11 / 10, units.max_millivolts),
    scaled_drift: gain_tolerance * profile.drift_microamps,
    slopes,
    intercepts,
    has_exact_lines,
    fingerprint: fingerprint_of(profile),
  }
}

// The charge that's out of the chair's reach at this temperature, if the lines are exact.
pub inline fn Prepared.stranded_at(self, temperature: Decicelsius) -> Int {
  // This divides by 100. At a multiple of 100 it may pick the line below, which ends at that point.
  line = ((temperature * 655) >> 16) + 4
  @intercepts[line] + @slopes[line] * temperature
}

pub inline fn Prepared.could_read(self, millivolts: Int) -> Bool {
  @least_millivolts <= millivolts <= @most_millivolts
}

// How far the sensor's drift and scale could put the count out, rounded up, for a current of this
// size in either direction.
pub inline fn Prepared.doubt_from(self, size: Int, elapsed_ms: Interval) -> Int {
  require 0 <= size <= 1 << 31

  Int(u64((size + @scaled_drift) * elapsed_ms + (gain_tolerance - 1)).mul_high(gain_reciprocal))
}

fn fingerprint_of(profile: Profile) -> u32 {
  var bytes = [u8(0); 8 * 26]
  for i, number in profile.rest_millivolts { bytes.store_le64(8 * i, u64(number)) }
  for i, number in profile.stranded { bytes.store_le64(8 * (11 + i), u64(number)) }
  for i, number in [
    profile.rated_mah,
    profile.quiet_microamps,
    profile.drift_microamps,
    profile.peak_microamps,
    profile.error_millivolts,
    profile.level_ground_mah_per_km,
    profile.hard_going_mah_per_km,
  ] {
    bytes.store_le64(8 * (19 + i), u64(number))
  }

  crc.crc32(0, bytes)
}

pub spec fn Prepared.is_for(self, profile: Profile) -> Bool {
  @least_millivolts == profile.rest_millivolts[0] / 2
    and @most_millivolts == min(profile.rest_millivolts[10] * 11 / 10, 120_000)
    and @scaled_drift == gain_tolerance * profile.drift_microamps
    and @fingerprint == fingerprint_of(profile)
    and every line in 0..line_count { @has_line(profile, line) }
}

spec fn Prepared.has_line(self, profile: Profile, line: Int) -> Bool {
  require 0 <= line < line_count

  start = profile.stranded[min(line, 7)]
  fall = start - profile.stranded[min(line + 1, 7)]
  (fall % 100 == 0 or not @has_exact_lines)
    and @slopes[line] == -(fall / 100) * profile.rated_mah * 3_600
    and @intercepts[line] == start * profile.rated_mah * 3_600 - @slopes[line] * (100 * line - 400)
}

pub proof fn lines_are_exact(figures: Prepared, profile: Profile, temperature: Decicelsius) {
  require figures.is_for(profile)

  claim if figures.has_exact_lines {
    figures.stranded_at(temperature)
      == charge_in(profile.stranded_at(temperature), profile.rated_mah)
  }

  if figures.has_exact_lines {
    line = ((temperature * 655) >> 16) + 4
    past = temperature + 400 - 100 * line
    start = profile.stranded[min(line, 7)]
    fall = start - profile.stranded[min(line + 1, 7)]
    prove 0 <= past <= 100
    prove figures.has_line(profile, line)
    prove fall * past / 100 == fall / 100 * past
    prove profile.stranded_at(temperature) == start - fall * past / 100
  }
}
