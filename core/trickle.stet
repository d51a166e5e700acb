// Spots a trickle into a full pack. The pack wastes it, so a span that has much of it would give a
// wrong capacity.
import ./profile { Profile }
import ./units { Amperage, Interval, charge_in, percent }

// A pack that's still filling takes more than a twentieth of its rated capacity an hour.
inline fn most_microamps(profile: Profile) -> Amperage { profile.rated_mah * (1_000 / 20) }

// A worn pack is full before its count is, and then only the voltage shows that.
pub inline fn is_at_full(millivolts: Int, profile: Profile) -> Bool {
  millivolts >= profile.rest_millivolts[10] - profile.error_millivolts
}

// The end of an ordinary charge looks like a steady trickle too. In a warm room it comes to less
// than this. A cool pack's tapers more slowly and may not, and then that charge measures nothing.
const steady_share = 25 * percent / 10

// The sensor's noise makes a little of that end look fitful. That has a limit of its own, because
// the first has no room to spare.
const fitful_share = 5 * percent / 10

// Each sum stops once it's enough to spoil a span.
pub type Steady = Int where 0 <= it <= charge_in(steady_share, 500_000)
pub type Fitful = Int where 0 <= it <= charge_in(fitful_share, 500_000)

// An ordinary charge goes on strongly for a while after the pack first looks full, but it only does
// that once.
pub type Stage =
  | below_full  // No charger has had the pack full.
  | topping_up  // One has, and its strong current has yet to stop.
  | finished    // Whatever goes into the full pack now is wasted.

// What chargers have given a full pack since the voltage last gave the level.
pub data Trickle {
  stage: Stage = :below_full,
  // What came at more than a quiet current, but no more than a trickle's.
  steady: Steady = 0,
  // What came in stronger pulses, and what may have come in the quiet pauses.
  fitful: Fitful = 0,
}

// Takes a charger's reading into a full pack, after this long with only a quiet current.
pub inline fn Trickle.add(
  edit self,
  microamps: Amperage,
  elapsed_ms: Interval,
  paused_ms: Interval,
  profile: Profile,
) {
  var fitful: Int = @fitful
  if @stage == :below_full {
    @stage = :topping_up
  } else if paused_ms > 0 {
    @stage = :finished
    fitful += profile.quiet_microamps * paused_ms
  }

  flow = microamps * elapsed_ms
  if microamps <= most_microamps(profile) {
    @stage = :finished
    @steady = min(@steady + flow, charge_in(steady_share, profile.rated_mah))
  } else if @stage == :finished {
    fitful += flow
  }

  @fitful = min(fitful, charge_in(fitful_share, profile.rated_mah))
}

pub inline fn Trickle.note_use(edit self) {
  if @stage == :topping_up { @stage = :finished }
}

pub inline fn Trickle.spoils_span(self, profile: Profile) -> Bool {
  @steady >= charge_in(steady_share, profile.rated_mah)
    or @fitful >= charge_in(fitful_share, profile.rated_mah)
}
