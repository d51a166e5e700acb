// What the percentage and the range need from the count, the capacity and the consumption. These
// change far less often than a display asks, so their divisions are done ahead of time.
import ./consumption { Rate }
import ./units { MilliampHours, Nanocoulombs, charge_in, max_charge, percent, whole }

// The reserve has a fixed part, which covers a hill at the end of the journey. The other part grows
// with the journey, and covers going that's somewhat harder than it has been.
const reserve_of_capacity = 5 * percent
const reserve_percent_of_usable = 20

pub const unknown_percent = -1
type Mask = Int where -1 <= it <= 0
type Percent = Int where unknown_percent <= it <= 100

// The counts that all show as one percentage.
pub data Band {
  percent: Percent = unknown_percent,
  least_count: Nanocoulombs = 0,
  most_count: Nanocoulombs = 0,
  // These two stand for a limit at the capacity, and then the reserve. While the level is unknown
  // they leave nothing.
  mask: Mask = 0,
  offset: Nanocoulombs = 0,
}

pub inline fn Band.around(count: Nanocoulombs, capacity: MilliampHours) -> Band {
  width = charge_in(percent, capacity)
  shown = (count / width).clamp(0, 100)
  is_full = shown == 100
  reserve = charge_in(reserve_of_capacity, capacity)
  Band {
    percent: shown,
    least_count: if shown == 0 { -max_charge } else { shown * width },
    most_count: if is_full { max_charge } else { (shown + 1) * width - 1 },
    mask: if is_full { 0 } else { -1 },
    offset: if is_full { charge_in(whole, capacity) - reserve } else { -reserve },
  }
}

pub inline fn Band.has(self, count: Int) -> Bool { @least_count <= count <= @most_count }

// How much of a count in this band is within the capacity, less the fixed part of the reserve.
pub inline fn Band.above_reserve(self, count: Nanocoulombs) -> Int { (count & @mask) + @offset }

// Turns a usable charge into metres at one rate of consumption, with a multiplication. With these
// defaults, it leaves every charge to a division.
pub data Pace {
  // 2^86 times 80% over the rate, rounded up.
  reciprocal: u64 = 0,
  // For any smaller charge, that rounding adds too little to reach the next metre.
  exact_below: u64 = 0,
}

pub inline fn Pace.at(rate: Rate) -> Pace {
  require rate >= 3_600_000

  (quotient, _) = u64(1 << 24).div_wide(0, u64(5 * rate))
  Pace { reciprocal: quotient + 1, exact_below: quotient / 4 }
}

// Returns none if the charge is negative, or too large for the reciprocal.
pub inline fn Pace.metres(self, usable: Int) -> Int? {
  if u64.wrap(usable) >= @exact_below { return none }
  Int(u64.wrap(usable).mul_high(@reciprocal) >> 22)
}

pub inline fn metres_by_division(usable: Int, rate: Rate) -> Int {
  require 0 <= usable <= 2 * max_charge, rate > 0

  usable * (100 - reserve_percent_of_usable) / 100 / rate
}
