// What the gauge is told about a kind of pack, as a data sheet would give it.
import ./units { Decicelsius, Millivolts, Share, percent, whole }

pub type RatedCapacity = Int where 1_000 <= it <= 500_000

pub type RestCurve = [Millivolts; 11] where every i in 0..10 { it[i] < it[i + 1] }
pub type ColdCurve = [Share; 8] where every i in 0..7 { it[i] >= it[i + 1] }

pub data Profile {
  rated_mah: RatedCapacity,
  // The voltage of a rested pack at 0%, 10% and so on to 100%.
  rest_millivolts: RestCurve,
  // The share of the capacity that's still in the pack when the chair cuts out, at -40 °C, -30 °C
  // and so on to 30 °C.
  stranded: ColdCurve,
}

// A 24 V, 30 Ah pack of seven lithium NMC cells in series.
pub const lithium_30ah = Profile {
  rated_mah: 30_000,
  rest_millivolts: [
    21_000, 23_800, 24_600, 25_060, 25_510, 26_000, 26_560, 27_180, 27_860, 28_600, 29_400,
  ],
  stranded: [1_000_000, 850_000, 550_000, 340_000, 210_000, 130_000, 80_000, 60_000],
}

// How full a rested pack is at this voltage, rounded down.
pub fn Profile.level_at(self, millivolts: Int) -> Share {
  claim if millivolts <= @rest_millivolts[0] { result == 0 }
  claim if millivolts >= @rest_millivolts[10] { result == whole }

  if millivolts <= @rest_millivolts[0] { return 0 }
  for step in 0..10 {
    invariant millivolts >= @rest_millivolts[step]

    low = @rest_millivolts[step]
    high = @rest_millivolts[step + 1]
    if millivolts < high {
      return step * 10 * percent + (millivolts - low) * 10 * percent / (high - low)
    }
  }

  whole
}

// The share of the capacity that's out of the chair's reach at this temperature, rounded up.
pub fn Profile.stranded_at(self, temperature: Decicelsius) -> Share {
  if temperature >= 300 { return @stranded[7] }
  step = (temperature + 400) / 100
  past = (temperature + 400) % 100
  @stranded[step] - (@stranded[step] - @stranded[step + 1]) * past / 100
}
