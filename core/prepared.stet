// Figures that are worked out once from a profile, so that no reading has to.
import ./profile { Profile }
import ./units { Interval, Millivolts, max_microamps }

// The current sensor's scale may be off by one part in this many.
const gain_tolerance = 50

// For a number under 2^58, the high word of its product with this is its quotient by the tolerance.
const gain_reciprocal = u64.max_value() / gain_tolerance + 1

type ScaledDrift = Int where 0 <= it <= gain_tolerance * max_microamps

pub data Prepared {
  // What a working sensor could read on this pack, even under load or on charge.
  least_millivolts: Millivolts,
  most_millivolts: Millivolts,
  // The profile's drift, times the tolerance.
  scaled_drift: ScaledDrift,
}

pub fn Prepared.new(profile: Profile) -> Prepared {
  Prepared {
    least_millivolts: profile.rest_millivolts[0] / 2,
    most_millivolts: min(profile.rest_millivolts[10] * 11 / 10, units.max_millivolts),
    scaled_drift: gain_tolerance * profile.drift_microamps,
  }
}

pub inline fn Prepared.could_read(self, millivolts: Int) -> Bool {
  @least_millivolts <= millivolts <= @most_millivolts
}

// How far the sensor's drift and scale could put the count out, rounded up, for a current of this
// size in either direction.
pub inline fn Prepared.doubt_from(self, size: Int, elapsed_ms: Interval) -> Int {
  require 0 <= size <= 1 << 31

  Int(u64((size + @scaled_drift) * elapsed_ms + (gain_tolerance - 1)).mul_high(gain_reciprocal))
}
