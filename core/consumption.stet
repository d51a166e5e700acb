// How much charge the chair has lately used for each metre.
import ./units { MahPerKm, Nanocoulombs, max_charge, max_mah_per_km }

// Rates are in nanocoulombs per metre.
const rate_per_mah_per_km = units.nanocoulombs_per_mah / 1_000
const max_rate = max_mah_per_km * rate_per_mah_per_km
pub type Rate = Int where 0 <= it <= max_rate

pub fn rate_of(mah_per_km: MahPerKm) -> Rate { mah_per_km * rate_per_mah_per_km }

// Travel is averaged a leg at a time, which keeps division out of most readings.
const leg_millimetres = 100_000
pub type LegDistance = Int where 0 <= it < leg_millimetres

// Taking the higher of two averages notices hard going soon, and is slow to trust easy going.
const short_metres = 2_000
const long_metres = 10_000

// A stop counts for no more than a leg of hard going would. That covers a wait at a crossing and
// the readings between a wheel's counts, but hours with a heater on say nothing of the ground.
const stop_metres = leg_millimetres / 1_000
pub type StopCharge = Int where 0 <= it <= max_rate * stop_metres

pub data Consumption {
  short: Rate,
  long: Rate,
  leg_used: Nanocoulombs = 0,
  leg_mm: LegDistance = 0,
  // What has been counted since the wheels last turned.
  stop_used: StopCharge = 0,
}

pub fn Consumption.starting_at(mah_per_km: MahPerKm) -> Consumption {
  Consumption { short: rate_of(mah_per_km), long: rate_of(mah_per_km) }
}

pub inline fn is_on_charger(microamps: Int, millimetres: u32) -> Bool {
  microamps > 0 and millimetres == 0
}

// How much of a reading's charge counts as consumption, and what the stop has then counted.
inline fn Consumption.part_that_counts(
  self,
  used: Int,
  millimetres: u32,
  hard_going: MahPerKm,
) -> (Int, StopCharge) {
  require used >= 0 or millimetres > 0

  if millimetres > 0 { return (used, 0) }
  counted = min(used, max(rate_of(hard_going) * stop_metres - @stop_used, 0))
  (counted, @stop_used + counted)
}

// Adds to the present leg. It returns false instead if that would finish the leg or overflow it.
pub inline fn Consumption.extend_leg(
  edit self,
  used: Int,
  millimetres: u32,
  hard_going: MahPerKm,
) -> Bool {
  leg_mm = LegDistance.of(@leg_mm + Int(millimetres)) else return false
  (counted, stop_used) = @part_that_counts(used, millimetres, hard_going)
  @leg_used = Nanocoulombs.of(@leg_used + counted) else return false
  @leg_mm = leg_mm
  @stop_used = stop_used
  true
}

// Takes the charge and the distance of a reading in which the pack wasn't resting or on its
// charger. What the chair uses while it stands, as for its lights or its seat, counts towards the
// next leg, up to the limit for one stop.
pub inline fn Consumption.record(edit self, charge: Int, travelled_mm: u32, hard_going: MahPerKm) {
  (counted, stop_used) = @part_that_counts(charge, travelled_mm, hard_going)
  @stop_used = stop_used

  // The limits here and on the rate are far past the point where the range is next to nothing.
  used = (@leg_used + counted).clamp(-max_charge, max_charge)
  millimetres = @leg_mm + Int(travelled_mm)
  if millimetres < leg_millimetres {
    @leg_used = used
    @leg_mm = millimetres
  } else {
    @finish_leg(used, millimetres / 1_000)
  }
}

fn Consumption.finish_leg(edit self, used: Nanocoulombs, metres: Int) {
  require metres > 0

  // A descent earns no credit, since the way home may climb it again.
  rate = used.ceil_div(metres).clamp(0, max_rate)
  self = Consumption {
    short: blend(@short, rate, min(metres, short_metres), short_metres),
    long: blend(@long, rate, min(metres, long_metres), long_metres),
  }
}

// Moves an average `metres / horizon` of the way to a new rate, rounding up.
fn blend(average: Rate, rate: Rate, metres: Int, horizon: Int) -> Rate {
  require 0 < metres <= horizon <= long_metres

  (average * (horizon - metres) + rate * metres).ceil_div(horizon)
}

// The rate to plan on. It's never better than the chair does on level ground.
pub fn Consumption.expected(self, level_ground: MahPerKm) -> Rate {
  claim result >= @short and result >= @long and result >= level_ground * 3_600_000

  max(max(@short, @long), rate_of(level_ground))
}
