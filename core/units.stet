// The gauge's units. Charge is kept in nanocoulombs, because a microamp for a millisecond is
// exactly one of those, so counting never has to round.

// A share of something is in parts per million.
pub const whole = 1_000_000
pub const percent = 10_000
pub type Share = Int where 0 <= it <= whole

pub const minute = 60_000
pub const hour = 60 * minute
pub const day = 24 * hour

// The upper limits are well beyond any wheelchair, and keep every product within 64 bits.
pub type MilliampHours = Int where 1 <= it <= 1_000_000
pub type Interval = Int where 0 <= it <= hour

pub const min_decicelsius = -400
pub type Decicelsius = Int where min_decicelsius <= it <= 850

pub const max_millivolts = 120_000
pub type Millivolts = Int where 0 <= it <= max_millivolts

pub const max_microamps = 500_000_000
pub type Microamps = Int where -max_microamps <= it <= max_microamps
pub type Amperage = Int where 0 <= it <= max_microamps

pub const max_mah_per_km = 1_000_000
pub type MahPerKm = Int where 1 <= it <= max_mah_per_km

pub const nanocoulombs_per_mah = 3_600_000_000

// Twice the largest pack, in either direction.
pub const max_charge = 2_000_000 * nanocoulombs_per_mah
pub type Nanocoulombs = Int where -max_charge <= it <= max_charge

// The charge in a share of a pack. It's exact, since a millionth of a mAh is 3,600 nanocoulombs.
pub fn charge_in(share: Share, capacity: MilliampHours) -> Int {
  claim result * whole == share * capacity * nanocoulombs_per_mah
  claim 0 <= result <= capacity * nanocoulombs_per_mah

  share * capacity * (nanocoulombs_per_mah / whole)
}
