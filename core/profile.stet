// What the gauge is told about a kind of pack, its sensors and the chair that it drives.
import ./units { Amperage, Decicelsius, MahPerKm, Millivolts, Share, percent, whole }

pub type RatedCapacity = Int where 1_000 <= it <= 500_000

pub type RestCurve = [Millivolts; 11] where every i in 0..10 { it[i] < it[i + 1] }
pub type ColdCurve = [Share; 8] where every i in 0..7 { it[i] >= it[i + 1] }

pub data Profile {
  rated_mah: RatedCapacity,
  // The voltage of a rested pack at 0%, 10% and so on to 100%.
  rest_millivolts: RestCurve,
  // The share of the rated capacity that's still in the pack when the chair cuts out. There's
  // a point for every ten degrees from -40 °C to 30 °C. Give the worst case, which is a worn pack
  // on a steep climb, and one that has lately been colder.
  stranded: ColdCurve,
  // The largest current, in either direction, at which the pack counts as resting. It has to be
  // above the chair's standby draw plus the sensor's bias and noise.
  quiet_microamps: Amperage,
  // The most that the current sensor can be off by at zero, plus the pack's self-discharge.
  drift_microamps: Amperage,
  // The most that the chair can draw. It's assumed for any time that has no reading.
  peak_microamps: Amperage,
  // The most that the voltage of a rested pack can be off by, once its noise is averaged away.
  error_millivolts: Millivolts,
  // What the chair uses on warm, level ground. The range never assumes less.
  level_ground_mah_per_km: MahPerKm,
  // What it uses when the going is hard. A fresh gauge assumes this until it has travelled.
  hard_going_mah_per_km: MahPerKm,
}

// A 24 V, 30 Ah pack of seven lithium NMC cells in series.
pub const lithium_30ah = Profile {
  rated_mah: 30_000,
  rest_millivolts: [
    21_000, 23_800, 24_600, 25_060, 25_510, 26_000, 26_560, 27_180, 27_860, 28_600, 29_400,
  ],
  stranded: [1_000_000, 880_000, 660_000, 460_000, 270_000, 140_000, 80_000, 60_000],
  quiet_microamps: 150_000,
  drift_microamps: 25_000,
  peak_microamps: 40_000_000,
  error_millivolts: 60,
  level_ground_mah_per_km: 1_050,
  hard_going_mah_per_km: 2_000,
}

// How full a rested pack is at this voltage, rounded down.
pub fn Profile.level_at(self, millivolts: Int) -> Share {
  claim if millivolts <= @rest_millivolts[0] { result == 0 }
  claim if millivolts >= @rest_millivolts[10] { result == whole }

  if millivolts <= @rest_millivolts[0] { return 0 }
  for step in 0..10 {
    low = @rest_millivolts[step]
    high = @rest_millivolts[step + 1]
    if millivolts < high {
      return step * 10 * percent + (millivolts - low) * 10 * percent / (high - low)
    }
  }

  whole
}

// The share of the rated capacity that's out of the chair's reach at this temperature, rounded up.
pub fn Profile.stranded_at(self, temperature: Decicelsius) -> Share {
  // It's on the straight line between the curve's points on either side.
  claim every point in 0..7 {
    above = temperature - (100 * point - 400)
    if 0 <= above <= 100 {
      result == (@stranded[point] * (100 - above) + @stranded[point + 1] * above).ceil_div(100)
    }
  }

  claim if temperature >= 300 { result == @stranded[7] }

  if temperature >= 300 { return @stranded[7] }
  step = (temperature + 400) / 100
  past = (temperature + 400) % 100
  @stranded[step] - (@stranded[step] - @stranded[step + 1]) * past / 100
}

// Whether a working sensor could read this voltage on this pack, even under load or on charge.
pub fn Profile.could_read(self, millivolts: Int) -> Bool {
  @rest_millivolts[0] / 2 <= millivolts <= @rest_millivolts[10] * 11 / 10
}

// The most that `level_at` can overstate the level by. It's largest where the curve is flattest.
pub fn Profile.level_error_at(self, millivolts: Millivolts) -> Int {
  (@level_at(millivolts) - @level_at(millivolts - @error_millivolts)).abs()
}

pub proof fn colder_strands_more(profile: Profile, colder: Decicelsius, warmer: Decicelsius) {
  require colder <= warmer

  claim profile.stranded_at(colder) >= profile.stranded_at(warmer) by { cases (colder + 400) / 100 }
}
