// How much charge the chair has lately used for each metre.
import ./units { MahPerKm, Nanocoulombs, max_charge, max_mah_per_km }

// Rates are in nanocoulombs per metre.
const rate_per_mah_per_km = units.nanocoulombs_per_mah / 1_000
const max_rate = max_mah_per_km * rate_per_mah_per_km
pub type Rate = Int where 0 <= it <= max_rate

pub fn rate_of(mah_per_km: MahPerKm) -> Rate { mah_per_km * rate_per_mah_per_km }

// Travel is averaged a leg at a time, which keeps division out of most readings.
const leg_millimetres = 100_000
pub type LegDistance = Int where 0 <= it < leg_millimetres

// Taking the higher of two averages notices hard going soon, and is slow to trust easy going.
const short_metres = 2_000
const long_metres = 10_000

pub data Consumption {
  short: Rate,
  long: Rate,
  leg_used: Nanocoulombs = 0,
  leg_mm: LegDistance = 0,
}

pub fn Consumption.starting_at(mah_per_km: MahPerKm) -> Consumption {
  Consumption { short: rate_of(mah_per_km), long: rate_of(mah_per_km) }
}

pub inline fn is_on_charger(microamps: Int, millimetres: u32) -> Bool {
  microamps > 0 and millimetres == 0
}

// Adds to the present leg. It returns false instead if that would finish the leg or overflow it.
pub inline fn Consumption.extend_leg(edit self, used: Int, millimetres: u32) -> Bool {
  leg_mm = LegDistance.of(@leg_mm + Int(millimetres)) else return false
  @leg_used = Nanocoulombs.of(@leg_used + used) else return false
  @leg_mm = leg_mm
  true
}

// Takes the charge and the distance of a reading in which the pack wasn't resting or on its
// charger. What the chair uses while it stands, as for its lights or its seat, counts towards the
// next leg.
pub inline fn Consumption.record(edit self, charge: Int, travelled_mm: u32) {
  // The limits here and on the rate are far past the point where the range is next to nothing.
  used = (@leg_used + charge).clamp(-max_charge, max_charge)
  millimetres = @leg_mm + Int(travelled_mm)
  if millimetres < leg_millimetres {
    @leg_used = used
    @leg_mm = millimetres
  } else {
    @finish_leg(used, millimetres / 1_000)
  }
}

fn Consumption.finish_leg(edit self, used: Nanocoulombs, metres: Int) {
  require metres > 0

  // A descent earns no credit, since the way home may climb it again.
  rate = used.ceil_div(metres).clamp(0, max_rate)
  self = Consumption {
    short: blend(@short, rate, min(metres, short_metres), short_metres),
    long: blend(@long, rate, min(metres, long_metres), long_metres),
  }
}

// Moves an average `metres / horizon` of the way to a new rate, rounding up.
fn blend(average: Rate, rate: Rate, metres: Int, horizon: Int) -> Rate {
  require 0 < metres <= horizon <= long_metres

  (average * (horizon - metres) + rate * metres).ceil_div(horizon)
}

// The rate to plan on. It's never better than the chair does on level ground.
pub fn Consumption.expected(self, level_ground: MahPerKm) -> Rate {
  claim result >= @short and result >= @long and result >= level_ground * 3_600_000

  max(max(@short, @long), rate_of(level_ground))
}
