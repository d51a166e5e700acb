// Relearns the capacity, from the charge that moved between two rests and the change in level.
import ./profile { RatedCapacity }
import ./units { Amperage, MilliampHours, Nanocoulombs, Share, day, percent }

// Over a smaller span, an error in either level would be too large a part of the answer.
pub const least_span = 40 * percent

// The level at a rest is only used if it's known to within this, in both directions.
pub const most_level_error = 25 * percent / 10

// Nothing is learned from a span in which the pack was ever colder than this.
pub const least_decicelsius = 100

// A span is only used if its charge is this many times what the current sensor's drift could add.
const least_charge_per_drift = 10

// After a day, even a good current sensor's bias has added too much to what was counted.
pub type MarkAge = Int where 0 <= it <= day

// A past rest, and the charge that has gone into the pack since.
pub data Mark { level: Share, moved: Nanocoulombs = 0, age_ms: MarkAge = 0 }

// Keeping both extremes lets several short trips add up to one span, and lets a night's charging
// count even if the pack took days to run down.
pub data Marks { fullest: Mark? = none, emptiest: Mark? = none }

pub inline fn Marks.is_empty(self) -> Bool { @fullest is none and @emptiest is none }

pub inline fn Marks.are_within(self, charge: Int) -> Bool {
  (@fullest?.moved else 0).abs() <= charge and (@emptiest?.moved else 0).abs() <= charge
}

pub inline fn Marks.advance(edit self, flow: Int, elapsed_ms: Elapsed) {
  @fullest = advanced(@fullest, flow, elapsed_ms)
  @emptiest = advanced(@emptiest, flow, elapsed_ms)
}

inline fn advanced(mark: Mark?, flow: Int, elapsed_ms: Elapsed) -> Mark? {
  past = try mark
  Mark {
    level: past.level,
    moved: try Nanocoulombs.of(past.moved + flow),
    age_ms: try MarkAge.of(past.age_ms + elapsed_ms),
  }
}

// Notes a rest. If it's far enough from an earlier one, returns the capacity in mAh that they
// imply, unless too much of the charge between them could be drift.
pub fn Marks.rest_at(edit self, level: Share, drift: Amperage) -> Int? {
  here = Mark { level }
  if (if_far(@fullest, level) else if_far(@emptiest, level)) is some(past) {
    self = Marks { fullest: here, emptiest: here }
    if past.moved.abs() < least_charge_per_drift * drift * past.age_ms { return none }
    return past.moved / ((level - past.level) * (units.nanocoulombs_per_mah / units.whole))
  }

  // A rest at much the same level replaces a mark, so that the mark stays young while a chair
  // stands.
  if level >= (@fullest?.level else 0) - percent { @fullest = here }
  if level <= (@emptiest?.level else units.whole) + percent { @emptiest = here }
  none
}

fn if_far(mark: Mark?, level: Share) -> Mark? {
  past = try mark
  if (level - past.level).abs() < least_span { none } else { past }
}

// The capacity after a measurement, or none if the measurement must be wrong, as it is when the
// pack was charged or swapped without the sensor seeing. Bad news is believed at once, and good
// news a quarter at a time.
pub fn revised(capacity: MilliampHours, measured_mah: Int, rated: RatedCapacity) -> MilliampHours? {
  claim if result is some(mah) { mah <= measured_mah }

  if not (least_believed(rated) <= measured_mah <= rated * 5 / 4) { return none }
  if measured_mah < capacity { measured_mah } else { capacity + (measured_mah - capacity) / 4 }
}

fn least_believed(rated: RatedCapacity) -> Int { rated / 10 }

// A measurement that's too low to believe may still be right, so the pack can't be trusted either.
pub fn may_have_collapsed(measured_mah: Int, rated: RatedCapacity) -> Bool {
  0 < measured_mah < least_believed(rated)
}

// A pack goes on ageing while it isn't measured, as when it's only used for short trips. The
// allowance for that is kept as a time, in which each month stands for a loss of 1%, up to 40%. The
// clock adds to it, and so does use. A measurement clears it, or sets it to this limit if the pack
// may have collapsed.
pub const max_ageing_ms = 1_200 * day
pub type AgeingTime = Int where 0 <= it <= max_ageing_ms

// A longer time could do no more to the allowance, or to a mark.
pub type Elapsed = Int where 0 <= it <= max_ageing_ms

pub inline fn later_by(ageing_ms: AgeingTime, elapsed_ms: Elapsed) -> AgeingTime {
  min(ageing_ms + elapsed_ms, max_ageing_ms)
}

// Drawing the whole capacity ages a pack as much as this does, so 24 discharges cost 1%. Much less
// would miss the wear of the heaviest use, and more would cost unmeasured riders too much range.
const hours_per_discharge = 30

// Adds what a load drew. It rounds up, so that short readings can't hide any use.
pub inline fn worn_by(ageing_ms: AgeingTime, drawn: Int, capacity: MilliampHours) -> AgeingTime {
  require 0 <= drawn <= units.max_charge

  // A mAh is 1,000 µA for an hour, so the hours cancel and this is in milliseconds.
  use_ms = (drawn * hours_per_discharge).ceil_div(capacity * 1_000)
  min(ageing_ms + use_ms, max_ageing_ms)
}

pub fn possible_loss(ageing_ms: AgeingTime) -> Share {
  ageing_ms / (max_ageing_ms / (40 * percent))
}

// What a full pack can be relied on to hold: its capacity, less that allowance.
pub inline fn trusted_charge(capacity: MilliampHours, ageing_ms: AgeingTime) -> Nanocoulombs {
  units.charge_in(units.whole - possible_loss(ageing_ms), capacity)
}
