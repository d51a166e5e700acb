// A battery gauge for an electric wheelchair. It counts charge, corrects the count against the
// voltage of a rested pack, relearns the capacity as the pack ages, and gives a cautious range.
//
// It uses only integers, never allocates, and keeps a state of a fixed size.
//
// This file has the state and the public calls, apart from those in saving.stet. rules/ has the
// full rules, each with its tests, and shortcuts.stet has the fast path that most readings take.

pub module

part rules/readings, rules/temperature, rules/counting, rules/guessing, rules/resting
part rules/measuring, rules/allowance, rules/unseen, rules/range
part shortcuts, saving
part terms, as_plain, proofs/round_trip

import ./core/ageing { AgeingTime, Marks, later_by, max_ageing_ms, trusted_charge, worn_by }
import ./core/consumption { Consumption }
import ./core/prepared { Prepared }
import ./core/profile
import ./core/reading { Sample, coldest, could_travel, fault_in }
import ./core/readout { Band, Pace, Surplus }
import ./core/rest { Rest }
import ./core/stretch { Stretch }
import ./core/trickle { Trickle }
import ./core/units { charge_in, max_charge, percent, whole }

pub type Reading = reading.Reading
pub type Fault = reading.Fault

pub type Profile = profile.Profile
pub type RatedCapacity = profile.RatedCapacity
pub type RestCurve = profile.RestCurve
pub type ColdCurve = profile.ColdCurve

pub type Amperage = units.Amperage
pub type Decicelsius = units.Decicelsius
pub type MahPerKm = units.MahPerKm
pub type MilliampHours = units.MilliampHours
pub type Millivolts = units.Millivolts
pub type Nanocoulombs = units.Nanocoulombs
pub type Share = units.Share

// A 24 V, 30 Ah lithium pack. For another, change its fields as in `Profile { ..lithium_30ah, … }`.
pub const lithium_30ah: Profile = profile.lithium_30ah

// The reserve only suits a pack that has more than this much of its rated capacity.
const worn_out_share = 60 * percent

// The chair's hardware, or a simulation of it.
pub port Sensors {
  // Returns what has been measured since the last call.
  read() -> Reading
}

// What the count started from.
pub type Basis =
  | unknown  // Nothing, so no range is promised.
  | guessed  // One voltage, from a pack that may not have rested.
  | rested   // The voltage of a rested pack: its mean, or one reading's after parked time.

// What a reading did to the count.
pub type Update =
  | waiting    // Nothing. The level is unknown, and a charger is hiding the pack's own voltage.
  | guessed    // The level was unknown or maybe charged, and has been guessed from the voltage.
  | counted    // Exactly the reading's charge was added.
  | corrected  // The pack has rested, so the count was set from its voltage.
  | relearned  // As for `corrected`, and the capacity was measured too.
  | lost       // The count ran beyond what any pack could hold, so the level is now unknown.

// Whether the pack has capacity enough for the range to be relied on.
pub type Wear =
  | worn_out         // It has been measured at 60% of its rated capacity, or less.
  | needs_measuring  // It may have aged that far while it went unmeasured, or have collapsed.
  | sound            // Over 60% can be relied on.

type Doubt = Int where 0 <= it <= max_charge

pub type Gauge {
  pub readonly profile: Profile,
  pub readonly basis: Basis = :unknown,
  // The counted charge. It isn't held between empty and full, since that would lose charge.
  pub readonly nanocoulombs: Nanocoulombs = 0,
  // What has been counted past full since the voltage last gave the level. A full pack wastes that,
  // as on a trickle charger, so the percentage and the range leave it out.
  surplus: Surplus = 0,
  // How much of the rest may not really be there, given the sensors' errors and unmeasured ageing.
  pub readonly doubt: Doubt = 0,
  // The most that the chair could have drawn in gaps and time off, since the voltage last gave the
  // level.
  unseen: Doubt = 0,
  // What has trickled into a full pack in that time.
  trickle: Trickle = Trickle {},
  // Whether a charger may have run while the gauge was off, and the voltage has yet to be asked.
  is_guess_due: Bool = false,
  // What the pack holds when it's full and warm.
  pub readonly capacity_mah: MilliampHours,
  // The temperature of the last accepted reading that had one.
  pub readonly decicelsius: Decicelsius = 0,
  // Whether the last accepted reading had one.
  has_temperature: Bool = true,
  consumption: Consumption,
  // These three leave out the present stretch, apart from the rest's settling and the wear from
  // use. To read them during one, call `rest_now`, `marks_now` and `ageing_now`.
  rest: Rest = Rest {},
  marks: Marks = Marks {},
  ageing_ms: AgeingTime = max_ageing_ms,  // The allowance for ageing, as a time.
  // These are shortcuts, which aren't saved.
  stretch: Stretch = Stretch {},
  band: Band = Band {},
  pace: Pace,
  prepared: Prepared,
}
  claim @nanocoulombs - @surplus <= @capacity_mah * 3_600_000_000

  // What's been worked out ahead of time is never stale. While an unusual reading is being taken,
  // the stretch is blank.
  claim @prepared.is_for(@profile)
  claim @stretch.allowed_ms == 0
    or (@basis != :unknown and @stretch.suits(@rest, @marks, @profile.quiet_microamps))
  claim @stretch.allowed_ms == 0 or (@has_temperature and not @is_guess_due)
  claim @stretch.allowed_ms == 0 or @stretch.could_reach(@nanocoulombs)
  claim @stretch.allowed_ms == 0 or @ageing_ms <= @stretch.most_ageing_ms
  claim @stretch.allowed_ms == 0
    or @stretch.least_trusted == trusted_in_an_hour(@capacity_mah, @stretch.most_ageing_ms)
  claim if @basis == :unknown {
    @band.is_blank()
  } else {
    @band.is_for(@nanocoulombs, @surplus, @capacity_mah)
  }
  claim if @prepared.has_exact_lines {
    @pace.is_for(@consumption.expected(@profile.level_ground_mah_per_km))
  } else {
    @pace.exact_below == 0
  }

// A cautious gauge for a pack that it knows nothing about. Until it has measured the capacity, it
// only relies on 60% of the rated one.
pub fn Gauge.new(profile: Profile) -> Gauge {
  claim result.basis == :unknown
  claim result.as_plain() == PlainGauge.new(profile)

  figures = Prepared.new(profile)
  usage = Consumption.starting_at(profile.hard_going_mah_per_km)
  Gauge {
    profile,
    capacity_mah: profile.rated_mah,
    consumption: usage,
    pace: pace_for(usage, profile, figures),
    prepared: figures,
  }
}

// A gauge for a pack that's known to have its rated capacity, such as one that has just been
// fitted.
pub fn Gauge.for_new_pack(profile: Profile) -> Gauge {
  claim result.as_plain() == PlainGauge { ..PlainGauge.new(profile), ageing_ms: 0 }

  Gauge { ..Gauge.new(profile), ageing_ms: 0 }
}

// Reads the sensors, and updates the gauge. Call it every few seconds.
pub fn Gauge.poll(edit self) -> Update fails Fault uses Sensors { @update(Sensors.read()) }

// Takes the next reading. It fails if working sensors couldn't have given that reading, and then
// treats its time as a gap. If it has no temperature, the last one stands, but a rest goes at the
// slowest pace.
pub inline fn Gauge.update(edit self, reading: Reading) -> Update fails Fault {
  claim never allocates
  claim never panics
  claim fails == not is_possible(reading, old @profile)
  claim @profile == old @profile

  // The shortcuts change nothing, so this is what taking every reading in full would give.
  spec expected = (old self).as_plain().outcome_of(reading)
  claim @as_plain() == (old self).as_plain().after(reading)
  claim if succeeds { expected == :taken(result) }
  claim if fails Fault(fault) { expected == :refused(fault) }

  // A running count takes exactly the reading's charge, unless a rest or a guess overrules it.
  claim if succeeds { @has_kept_count(old self, reading, result) }

  // Only a warm rest changes the capacity, and only if an earlier one was 40% or more away.
  claim @capacity_mah == old @capacity_mah or (succeeds and result == :relearned)
  claim if succeeds and result == :relearned {
    not may_be_cold(reading) and (old self).recalls_rest_far_from(@level())
  }

  // A pack settles no faster than the clock runs.
  claim @settling() <= (old self).settling() + 4 * reading.elapsed_ms

  // Any reading that may be cold ends a span, so the next measurement starts from a later, warm
  // rest.
  claim if may_be_cold(reading) and succeeds { @recalls_no_rest() }

  var update = Update.counted
  totals = @take_if_ordinary(reading, may_change_readout: false) else {
    update = @take_unusual(reading)
    Totals { count: @nanocoulombs, doubt: @doubt, temperature: @decicelsius }
  }

  // Storing these after the two paths have met lets a range that's asked for next use them straight
  // from their registers.
  (@nanocoulombs, @doubt, @decicelsius) = (totals.count, totals.doubt, totals.temperature)
  update
}

// Allows for a time that no reading covers, and that nothing is known about. The chair may have
// been driven flat out meanwhile. Once the gaps could together have used more than a guess can be
// wrong by, the level is guessed again from the next reading.
pub fn Gauge.note_gap(edit self, milliseconds: u64) {
  claim never allocates
  claim never panics
  claim @as_plain() == (old self).as_plain().after_gap(milliseconds)

  if milliseconds == 0 { return }

  // A longer gap could do no more than this one.
  gap_ms = Int(min(milliseconds, max_ageing_ms))

  // This is `end_stretch`, without catching up the rest and the marks that a gap throws away.
  @ageing_ms = later_by(@ageing_now(), gap_ms)
  @stretch = Stretch {}
  @rest = Rest {}
  @marks = Marks {}
  @doubt_gap(gap_ms)
  @start_stretch()
}

// Allows for a time switched off in which the chair wasn't driven, and no charge went in. It
// counts towards a rest, so the next reading may correct the count if the chair is still standing.
pub fn Gauge.note_parked(edit self, milliseconds: u64) {
  claim never allocates
  claim never panics
  claim @as_plain() == (old self).as_plain().after_parked(milliseconds)

  if milliseconds == 0 { return }
  @end_stretch()
  @pass_time_off(milliseconds)
  @rest.park(milliseconds)
  @start_stretch()
}

// Allows for a time switched off in which the chair wasn't driven, but a charger may have run. That
// can only have added charge, so the count stands unless a guess at the next chance relies on more.
pub fn Gauge.note_maybe_charged(edit self, milliseconds: u64) {
  claim never allocates
  claim never panics
  claim @as_plain() == (old self).as_plain().after_maybe_charged(milliseconds)

  if milliseconds == 0 { return }
  @end_stretch()
  @pass_time_off(milliseconds)
  @rest = Rest {}
  @marks = Marks {}
  @is_guess_due = true
  @start_stretch()
}

// The best estimate of how full the pack is, from 0 to 100, or none while that's unknown.
pub inline fn Gauge.percent(self) -> Int? {
  claim never allocates
  claim never panics
  claim (result is none) == (@basis == :unknown)
  claim if result is some(shown) {
    shown == (100 * (@nanocoulombs - @surplus) / (@capacity_mah * 3_600_000_000)).clamp(0, 100)
  }

  if @band.percent < 0 { none } else { @band.percent }
}

// Warns of a pack whose range may be too long. It answers even while the level is unknown.
pub fn Gauge.wear(self) -> Wear {
  claim never allocates
  claim never panics
  claim (result == :worn_out) == (100 * @capacity_mah <= 60 * @profile.rated_mah)

  limit = charge_in(worn_out_share, @profile.rated_mah)
  if charge_in(whole, @capacity_mah) <= limit { return :worn_out }
  if trusted_charge(@capacity_mah, @ageing_now()) <= limit { :needs_measuring } else { :sound }
}

// How far the chair can be relied on to go, at the pack's last temperature, which may be old.
pub inline fn Gauge.range_metres(self) -> Int {
  claim never allocates
  claim never panics
  claim result == @metres_due_at(@decicelsius)

  @range_metres_in(@decicelsius)
}

// The range for a journey in air of this temperature. Use it before setting out from somewhere
// warm, since the pack will cool on the way. Warm air doesn't raise the range of a cold pack.
// The cold curve stops at -40 °C, so nothing is promised below that.
pub inline fn Gauge.range_metres_in(self, air: Int) -> Int {
  claim never allocates
  claim never panics
  claim if @basis == :unknown { result == 0 } else { result >= 0 }

  claim result == @metres_due_at(min(air, @decicelsius))

  // The shortcuts change no answer.
  claim if air >= -400 { result == @range_by_division(min(air, @decicelsius)) }

  // Even on level ground, a promise never needs more than 80% of the charge that's surely there.
  claim result == 0
    or result * @profile.level_ground_mah_per_km * 3_600_000 * 100 <= @relied_on() * 80

  temperature = Decicelsius.of(min(air, @decicelsius)) else return 0
  usable = @usable(@prepared.stranded_at(temperature))
  proof prepared.lines_are_exact(@prepared, @profile, temperature)
  proof readout.pace_is_exact(@pace, @rate(), usable)
  @pace.metres(usable) else {
    if usable <= 0 and @prepared.has_exact_lines { 0 } else { @range_by_division(temperature) }
  }
}
