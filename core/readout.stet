// What the percentage and the range need from the count, the capacity and the consumption. These
// change far less often than a display asks, so their divisions are done ahead of time.
import ./consumption { Rate }
import ./units { MilliampHours, Nanocoulombs, charge_in, max_charge, percent, whole }

// The reserve has a fixed part, which covers a hill at the end of the journey. The other part grows
// with the journey, and covers going that's somewhat harder than it has been.
const reserve_of_capacity = 5 * percent
const reserve_percent_of_usable = 20

pub const unknown_percent = -1
type Percent = Int where unknown_percent <= it <= 100

// The part of a count that a full pack couldn't keep.
pub type Surplus = Int where 0 <= it <= max_charge
type Floor = Int where 0 <= it <= 2 * max_charge

// The counts that all show as one percentage, and add nothing to the surplus.
pub data Band {
  percent: Percent = unknown_percent,
  least_count: Nanocoulombs = 1,
  most_count: Nanocoulombs = 0,
  // The count at which only the fixed part of the reserve is left. While the level is unknown, no
  // count is above it.
  floor: Floor = max_charge,
}

pub inline fn Band.around(count: Nanocoulombs, surplus: Surplus, capacity: MilliampHours) -> Band {
  proved require count - surplus <= capacity * 3_600_000_000

  claim result.is_for(count, surplus, capacity)

  width = charge_in(percent, capacity)
  floor = surplus + charge_in(reserve_of_capacity, capacity)
  if count - surplus == charge_in(whole, capacity) {
    return Band { percent: 100, least_count: count, most_count: count, floor }
  }

  shown = max((count - surplus) / width, 0)
  Band {
    percent: shown,
    least_count: if shown == 0 { -max_charge } else { surplus + shown * width },
    most_count: min(surplus + (shown + 1) * width - 1, max_charge),
    floor,
  }
}

pub inline fn Band.has(self, count: Int) -> Bool { @least_count <= count <= @most_count }

// How much of a count the pack has kept, less the fixed part of the reserve.
pub inline fn Band.above_reserve(self, count: Nanocoulombs) -> Int { count - @floor }

// Turns a usable charge into metres at one rate of consumption, with a multiplication. With these
// defaults, it leaves every charge to a division.
pub data Pace {
  // 2^86 times 80% over the rate, rounded up.
  reciprocal: u64 = 0,
  // For any smaller charge, that rounding adds too little to reach the next metre.
  exact_below: u64 = 0,
}

pub inline fn Pace.at(rate: Rate) -> Pace {
  require rate >= 3_600_000

  claim result.is_for(rate)

  (quotient, _) = u64(1 << 24).div_wide(0, u64(5 * rate))
  Pace { reciprocal: quotient + 1, exact_below: quotient / 4 }
}

// Returns none if the charge is negative, or too large for the reciprocal.
pub inline fn Pace.metres(self, usable: Int) -> Int? {
  if u64.wrap(usable) >= @exact_below { return none }
  Int(u64.wrap(usable).mul_high(@reciprocal) >> 22)
}

pub proof fn pace_is_exact(pace: Pace, rate: Int, usable: Int) {
  claim if pace.is_for(rate) and 0 <= usable < pace.exact_below {
    usable * pace.reciprocal / (1 << 86) == usable * 80 / 100 / rate
  }

  if pace.is_for(rate) and 0 <= usable < pace.exact_below {
    scale = 5 * rate
    metres = 4 * usable / scale
    product = usable * pace.reciprocal

    // The reciprocal's rounding adds less than one part in `scale` of a metre.
    prove usable * scale < 1 << 86
    prove metres * (1 << 86) * scale <= product * scale < (metres + 1) * (1 << 86) * scale
  }
}

pub inline fn metres_by_division(usable: Int, rate: Rate) -> Int {
  require 0 <= usable <= 2 * max_charge, rate > 0

  usable * (100 - reserve_percent_of_usable) / 100 / rate
}

pub spec fn Band.is_blank(self) -> Bool {
  @percent == unknown_percent and @floor == max_charge and @least_count > @most_count
}

pub spec fn Band.is_for(self, count: Int, surplus: Int, capacity: Int) -> Bool {
  full = capacity * 3_600_000_000
  @least_count <= count <= @most_count <= surplus + full
    and 0 <= @percent
    and (@percent == 0 or @percent * full <= 100 * (@least_count - surplus))
    and 100 * (@most_count - surplus) < (@percent + 1) * full
    and @floor == surplus + full / 20
}

pub spec fn Pace.is_for(self, rate: Int) -> Bool {
  rate >= 3_600_000
    and @reciprocal >= 1
    and (@reciprocal - 1) * 5 * rate <= 1 << 88 < @reciprocal * 5 * rate
    and 4 * @exact_below <= @reciprocal - 1
}
