// Spots a trickle into a full pack. The pack wastes it, so a span that has much of it would give a
// wrong capacity.
import ./profile { Profile }
import ./units { Amperage, charge_in, percent }

// A pack that's still filling takes more than a twentieth of its rated capacity an hour.
pub inline fn most_microamps(profile: Profile) -> Amperage { profile.rated_mah * (1_000 / 20) }

// A worn pack is full before its count is, and then only the voltage shows that.
pub inline fn is_at_full(millivolts: Int, profile: Profile) -> Bool {
  millivolts >= profile.rest_millivolts[10] - profile.error_millivolts
}

// The end of an ordinary charge looks like a trickle too, but comes to less than this.
const spoiling_share = 25 * percent / 10

// The sum stops once it's enough to spoil a span.
pub type Trickled = Int where 0 <= it <= most_trickled
const most_trickled = charge_in(spoiling_share, 500_000)

pub inline fn enough_to_spoil(profile: Profile) -> Trickled {
  charge_in(spoiling_share, profile.rated_mah)
}
