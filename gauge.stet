// A battery gauge for an electric wheelchair. It counts charge, corrects the count against the
// voltage of a rested pack, relearns the capacity as the pack ages, and gives a cautious range.
//
// It uses only integers, never allocates, and keeps a state of a fixed size.

pub module

part shortcuts, saving
part terms, as_plain, proofs/round_trip

import ./core/ageing { Marks, AgeingTime, later_by, max_ageing_ms, trusted_charge, worn_by }
import ./core/consumption { Consumption }
import ./core/prepared { Prepared }
import ./core/profile
import ./core/reading { Sample, coldest, could_travel, fault_in }
import ./core/readout { Band, Pace, Surplus }
import ./core/rest { Rest }
import ./core/stretch { Stretch }
import ./core/trickle { Trickle }
import ./core/units { charge_in, max_charge, percent, whole }

pub type Reading = reading.Reading
pub type Fault = reading.Fault

pub type Profile = profile.Profile
pub type RatedCapacity = profile.RatedCapacity
pub type RestCurve = profile.RestCurve
pub type ColdCurve = profile.ColdCurve

pub type Amperage = units.Amperage
pub type Decicelsius = units.Decicelsius
pub type MahPerKm = units.MahPerKm
pub type MilliampHours = units.MilliampHours
pub type Millivolts = units.Millivolts
pub type Nanocoulombs = units.Nanocoulombs
pub type Share = units.Share

// A 24 V, 30 Ah lithium pack. For another, change its fields as in `Profile { ..lithium_30ah, … }`.
pub const lithium_30ah: Profile = profile.lithium_30ah

// A pack that has just come off its charger can read this much fuller than it is.
const guess_margin = 15 * percent

// The reserve only suits a pack that has more than this much of its rated capacity.
const worn_out_share = 60 * percent

// The chair's hardware, or a simulation of it.
pub port Sensors {
  // Returns what has been measured since the last call.
  read() -> Reading
}

// What the count started from.
pub type Basis =
  | unknown  // Nothing, so no range is promised.
  | guessed  // One voltage, from a pack that may not have rested.
  | rested   // The voltage of a rested pack: its mean, or one reading's after parked time.

// What a reading did to the count.
pub type Update =
  | waiting    // Nothing. The level is unknown, and a charger is hiding the pack's own voltage.
  | guessed    // The level was unknown or maybe charged, and has been guessed from the voltage.
  | counted    // Exactly the reading's charge was added.
  | corrected  // The pack has rested, so the count was set from its voltage.
  | relearned  // As for `corrected`, and the capacity was measured too.
  | lost       // The count ran beyond what any pack could hold, so the level is now unknown.

// Whether the pack has capacity enough for the range to be relied on.
pub type Wear =
  | worn_out         // It has been measured at 60% of its rated capacity, or less.
  | needs_measuring  // It may have aged that far while it went unmeasured, or have collapsed.
  | sound            // Over 60% can be relied on.

type Doubt = Int where 0 <= it <= max_charge

pub type Gauge {
  pub readonly profile: Profile,
  pub readonly basis: Basis = :unknown,
  // The counted charge. It isn't held between empty and full, since that would lose charge.
  pub readonly nanocoulombs: Nanocoulombs = 0,
  // What has been counted past full since the voltage last gave the level. A full pack wastes that,
  // as on a trickle charger, so the percentage and the range leave it out.
  surplus: Surplus = 0,
  // How much of the rest may not really be there, given the sensors' errors and unmeasured ageing.
  pub readonly doubt: Doubt = 0,
  // The most that the chair could have drawn in gaps and time off, since the voltage last gave the
  // level.
  unseen: Doubt = 0,
  // What has trickled into a full pack in that time.
  trickle: Trickle = Trickle {},
  // Whether a charger may have run while the gauge was off, and the voltage has yet to be asked.
  is_guess_due: Bool = false,
  // What the pack holds when it's full and warm.
  pub readonly capacity_mah: MilliampHours,
  // The temperature of the last accepted reading that had one.
  pub readonly decicelsius: Decicelsius = 0,
  // Whether the last accepted reading had one.
  has_temperature: Bool = true,
  consumption: Consumption,
  // These three leave out the present stretch, apart from the rest's settling and the wear from
  // use. To read them during one, call `rest_now`, `marks_now` and `ageing_now`.
  rest: Rest = Rest {},
  marks: Marks = Marks {},
  ageing_ms: AgeingTime = max_ageing_ms,  // The allowance for ageing, as a time.
  // These are shortcuts, which aren't saved.
  stretch: Stretch = Stretch {},
  band: Band = Band {},
  pace: Pace,
  prepared: Prepared,
}
  claim @nanocoulombs - @surplus <= @capacity_mah * 3_600_000_000

  // What's been worked out ahead of time is never stale. While an unusual reading is being taken,
  // the stretch is blank.
  claim @prepared.is_for(@profile)
  claim @stretch.allowed_ms == 0
    or (@basis != :unknown and @stretch.suits(@rest, @marks, @profile.quiet_microamps))
  claim @stretch.allowed_ms == 0 or (@has_temperature and not @is_guess_due)
  claim @stretch.allowed_ms == 0 or @stretch.could_reach(@nanocoulombs)
  claim @stretch.allowed_ms == 0 or @ageing_ms <= @stretch.most_ageing_ms
  claim @stretch.allowed_ms == 0
    or @stretch.least_trusted == trusted_in_an_hour(@capacity_mah, @stretch.most_ageing_ms)
  claim if @basis == :unknown {
    @band.is_blank()
  } else {
    @band.is_for(@nanocoulombs, @surplus, @capacity_mah)
  }
  claim if @prepared.has_exact_lines {
    @pace.is_for(@consumption.expected(@profile.level_ground_mah_per_km))
  } else {
    @pace.exact_below == 0
  }

// A cautious gauge for a pack that it knows nothing about. Until it has measured the capacity, it
// only relies on 60% of the rated one.
pub fn Gauge.new(profile: Profile) -> Gauge {
  claim result.basis == :unknown
  claim result.as_plain() == PlainGauge.new(profile)

  figures = Prepared.new(profile)
  usage = Consumption.starting_at(profile.hard_going_mah_per_km)
  Gauge {
    profile,
    capacity_mah: profile.rated_mah,
    consumption: usage,
    pace: pace_for(usage, profile, figures),
    prepared: figures,
  }
}

// A gauge for a pack that's known to have its rated capacity, such as one that has just been
// fitted.
pub fn Gauge.for_new_pack(profile: Profile) -> Gauge {
  claim result.as_plain() == PlainGauge { ..PlainGauge.new(profile), ageing_ms: 0 }

  Gauge { ..Gauge.new(profile), ageing_ms: 0 }
}

// Reads the sensors, and updates the gauge. Call it every few seconds.
pub fn Gauge.poll(edit self) -> Update fails Fault uses Sensors { @update(Sensors.read()) }

// Takes the next reading. It fails if working sensors couldn't have given that reading, and then
// treats its time as a gap. If it has no temperature, the last one stands, but a rest goes at the
// slowest pace.
pub inline fn Gauge.update(edit self, reading: Reading) -> Update fails Fault {
  claim never allocates
  claim never panics
  claim fails == not is_possible(reading, old @profile)
  claim @profile == old @profile

  // The shortcuts change nothing, so this is what taking every reading in full would give.
  spec expected = (old self).as_plain().outcome_of(reading)
  claim @as_plain() == (old self).as_plain().after(reading)
  claim if succeeds { expected == :taken(result) }
  claim if fails Fault(fault) { expected == :refused(fault) }

  // A running count takes exactly the reading's charge, unless a rest or a guess overrules it.
  claim if succeeds { @has_kept_count(old self, reading, result) }

  // Only a warm rest changes the capacity, and only if an earlier one was 40% or more away.
  claim @capacity_mah == old @capacity_mah or (succeeds and result == :relearned)
  claim if succeeds and result == :relearned {
    not may_be_cold(reading) and (old self).recalls_rest_far_from(@level())
  }

  // A pack settles no faster than the clock runs.
  claim @settling() <= (old self).settling() + 4 * reading.elapsed_ms

  // Any reading that may be cold ends a span, so the next measurement starts from a later, warm
  // rest.
  claim if may_be_cold(reading) and succeeds { @recalls_no_rest() }

  var update = Update.counted
  totals = @take_if_ordinary(reading, may_change_readout: false) else {
    update = @take_unusual(reading)
    Totals { count: @nanocoulombs, doubt: @doubt, temperature: @decicelsius }
  }

  // Storing these after the two paths have met lets a range that's asked for next use them straight
  // from their registers.
  (@nanocoulombs, @doubt, @decicelsius) = (totals.count, totals.doubt, totals.temperature)
  update
}

inline fn Gauge.travel(edit self, used: Int, millimetres: u32) {
  @consumption.record(used, millimetres, @profile.hard_going_mah_per_km)
  @pace = pace_for(@consumption, @profile, @prepared)
}

// All of the rules for a possible reading, in the order that they apply.
inline fn Gauge.take_in_full(edit self, reading: Reading) -> Update {
  proved require @is_between_stretches() and is_possible(reading, @profile)

  claim @as_stored() == (old self).as_stored().after(reading)
  claim (old self).as_stored().outcome_of(reading) == :taken(result)

  // These spare `take_unusual` a long search.
  claim if may_be_cold(reading) { @recalls_no_rest() and result != :relearned }
  claim @capacity_mah == old @capacity_mah or result == :relearned
  claim @has_kept_count(old self, reading, result)

  sample = Sample.from(reading)
  is_resting = sample.microamps.abs() <= @profile.quiet_microamps

  // Parked time needs the temperature from before it, so it's dealt with first.
  has_rested_parked = @end_parking(sample)
  @note_temperature(sample)
  @add_ageing(sample, is_resting)
  @extend_span(sample)

  if is_resting and has_rested_parked { return @correct_by_look(sample) }
  if @guess_if_due(sample) is some(update) { return update }
  if not is_resting {
    @note_current(sample)
  } else if @rest.extend(sample) is some(millivolts) {
    return @correct(millivolts, doubted_millivolts: @profile.error_millivolts, is_warm(sample))
  }

  @count(sample)
}

// Takes a current that's more than quiet, which is either consumption or a charger's.
inline fn Gauge.note_current(edit self, sample: Sample) {
  proved require @is_between_stretches()

  if not consumption.is_on_charger(sample.microamps, sample.millimetres) {
    @travel(-sample.flow(), sample.millimetres)
    @trickle.note_use()
  } else if @is_full_at(sample.millivolts, @nanocoulombs + sample.flow()) {
    @trickle.add(sample.microamps, sample.elapsed_ms, @rest.quiet_ms(), @profile)
  }

  @rest = Rest {}
}

// If the sample has no temperature, the last one stands.
inline fn Gauge.note_temperature(edit self, sample: Sample) {
  proved require @is_between_stretches()

  @decicelsius = sample.temperature else @decicelsius
  @has_temperature = sample.temperature is not none
}

// Adds any parked time to the wait, at the pace for the colder of the readings on either side.
// Returns whether there was some, and the pack has now rested.
inline fn Gauge.end_parking(edit self, sample: Sample) -> Bool {
  proved require @is_between_stretches()

  earlier = if @has_temperature { @decicelsius } else { none }
  @rest.end_parking(min(coldest(earlier), coldest(sample.temperature)))
}

// A look is the first reading after parked time. It takes the place of any guess that's due.
inline fn Gauge.correct_by_look(edit self, look: Sample) -> Update {
  proved require @is_between_stretches()

  @is_guess_due = false

  // One voltage still has the noise that an average would take out.
  @correct(look.millivolts, doubted_millivolts: 2 * @profile.error_millivolts, is_warm(look))
}

// All time adds to the allowance for ageing, and so does what a load draws.
inline fn Gauge.add_ageing(edit self, sample: Sample, is_resting: Bool) {
  proved require @is_between_stretches()

  @ageing_ms = later_by(@ageing_ms, sample.elapsed_ms)
  if not is_resting {
    @ageing_ms = worn_by(@ageing_ms, max(-sample.flow(), 0), @capacity_mah)
  }
}

// A span runs from a rest to the one that may measure the capacity. Cold mustn't be learned as
// ageing, so any reading that may be cold ends it.
inline fn Gauge.extend_span(edit self, sample: Sample) {
  proved require @is_between_stretches()

  if is_warm(sample) { @marks.advance(sample.flow(), sample.elapsed_ms) } else { @marks = Marks {} }
}

inline fn is_warm(sample: Sample) -> Bool {
  coldest(sample.temperature) >= ageing.least_decicelsius
}

inline fn Gauge.count(edit self, sample: Sample) -> Update {
  proved require @is_between_stretches() and @basis != :unknown

  count = Nanocoulombs.of(@nanocoulombs + sample.flow()) else {
    @forget_level()
    return :lost
  }

  @add_doubt(@prepared.doubt_from(sample.microamps.abs(), sample.elapsed_ms))
  @doubt = max(@doubt, @least_doubt_at(count, @ageing_ms))
  @count_to(count)
  :counted
}

// Allows for a time that no reading covers, and that nothing is known about. The chair may have
// been driven flat out meanwhile. Once the gaps could together have used more than a guess can be
// wrong by, the level is guessed again from the next reading.
pub fn Gauge.note_gap(edit self, milliseconds: u64) {
  claim never allocates
  claim never panics
  claim @as_plain() == (old self).as_plain().after_gap(milliseconds)

  if milliseconds == 0 { return }

  // A longer gap could do no more than this one.
  gap_ms = Int(min(milliseconds, max_ageing_ms))

  // This is `end_stretch`, without catching up the rest and the marks that a gap throws away.
  @ageing_ms = later_by(@ageing_now(), gap_ms)
  @stretch = Stretch {}
  @rest = Rest {}
  @marks = Marks {}
  @doubt_gap(gap_ms)
  @start_stretch()
}

// Allows for a time switched off in which the chair wasn't driven, and no charge went in. It
// counts towards a rest, so the next reading may correct the count if the chair is still standing.
pub fn Gauge.note_parked(edit self, milliseconds: u64) {
  claim never allocates
  claim never panics
  claim @as_plain() == (old self).as_plain().after_parked(milliseconds)

  if milliseconds == 0 { return }
  @end_stretch()
  @pass_time_off(milliseconds)
  @rest.park(milliseconds)
  @start_stretch()
}

// Allows for a time switched off in which the chair wasn't driven, but a charger may have run. That
// can only have added charge, so the count stands unless a guess at the next chance relies on more.
pub fn Gauge.note_maybe_charged(edit self, milliseconds: u64) {
  claim never allocates
  claim never panics
  claim @as_plain() == (old self).as_plain().after_maybe_charged(milliseconds)

  if milliseconds == 0 { return }
  @end_stretch()
  @pass_time_off(milliseconds)
  @rest = Rest {}
  @marks = Marks {}
  @is_guess_due = true
  @start_stretch()
}

// In a gap, the chair may have drawn its peak current. A gap that loses the level adds nothing to
// the sums, since they have no use until the voltage gives a level, and that starts them afresh.
inline fn Gauge.doubt_gap(edit self, gap_ms: ageing.Elapsed) {
  proved require @is_between_stretches()

  if gap_ms.checked_mul(@profile.peak_microamps) is some(drawn)
      and drawn <= @most_unseen() - @unseen {
    @unseen += drawn
    @add_doubt(drawn)
  } else {
    @forget_level()
  }
}

// A switched-off chair draws no more than the profile's drift. Unlike a gap, a time off has to save
// the same bytes however it's split. So here the sums run on even once the level is lost.
inline fn Gauge.pass_time_off(edit self, milliseconds: u64) {
  proved require @is_between_stretches()

  elapsed_ms = Int(min(milliseconds, max_ageing_ms))
  @ageing_ms = later_by(@ageing_ms, elapsed_ms)
  @marks.advance(0, elapsed_ms)

  // This takes the whole time, since a small drift may need longer than that to lose the level.
  drawn = Int(min(i128(milliseconds) * @profile.drift_microamps, max_charge))
  @add_doubt(drawn)
  @unseen = min(@unseen + drawn, max_charge)
  if @unseen > @most_unseen() { @forget_level() }
}

// Beyond this, a guess from the voltage is better than the count.
inline fn Gauge.most_unseen(self) -> Int { charge_in(guess_margin, @capacity_mah) }

// The best estimate of how full the pack is, from 0 to 100, or none while that's unknown.
pub inline fn Gauge.percent(self) -> Int? {
  claim never allocates
  claim never panics
  claim (result is none) == (@basis == :unknown)
  claim if result is some(shown) {
    shown == (100 * (@nanocoulombs - @surplus) / (@capacity_mah * 3_600_000_000)).clamp(0, 100)
  }

  if @band.percent < 0 { none } else { @band.percent }
}

// Warns of a pack whose range may be too long. It answers even while the level is unknown.
pub fn Gauge.wear(self) -> Wear {
  claim never allocates
  claim never panics
  claim (result == :worn_out) == (100 * @capacity_mah <= 60 * @profile.rated_mah)

  limit = charge_in(worn_out_share, @profile.rated_mah)
  if charge_in(whole, @capacity_mah) <= limit { return :worn_out }
  if trusted_charge(@capacity_mah, @ageing_now()) <= limit { :needs_measuring } else { :sound }
}

// How far the chair can be relied on to go, at the pack's last temperature, which may be old.
pub inline fn Gauge.range_metres(self) -> Int {
  claim never allocates
  claim never panics
  claim result == @metres_due_at(@decicelsius)

  @range_metres_in(@decicelsius)
}

// The range for a journey in air of this temperature. Use it before setting out from somewhere
// warm, since the pack will cool on the way. Warm air doesn't raise the range of a cold pack.
// The cold curve stops at -40 °C, so nothing is promised below that.
pub inline fn Gauge.range_metres_in(self, air: Int) -> Int {
  claim never allocates
  claim never panics
  claim if @basis == :unknown { result == 0 } else { result >= 0 }

  claim result == @metres_due_at(min(air, @decicelsius))

  // The shortcuts change no answer.
  claim if air >= -400 { result == @range_by_division(min(air, @decicelsius)) }

  // Even on level ground, a promise never needs more than 80% of the charge that's surely there.
  claim result == 0
    or result * @profile.level_ground_mah_per_km * 3_600_000 * 100 <= @relied_on() * 80

  temperature = Decicelsius.of(min(air, @decicelsius)) else return 0
  usable = @usable(@prepared.stranded_at(temperature))
  proof prepared.lines_are_exact(@prepared, @profile, temperature)
  proof readout.pace_is_exact(@pace, @rate(), usable)
  @pace.metres(usable) else {
    if usable <= 0 and @prepared.has_exact_lines { 0 } else { @range_by_division(temperature) }
  }
}

// The range for a cold curve that has no exact lines, or a charge that's too large for the pace.
fn Gauge.range_by_division(self, temperature: Decicelsius) -> Int {
  // This doesn't shrink with the capacity, because a worn pack sags more under the same load.
  usable = @usable(charge_in(@profile.stranded_at(temperature), @profile.rated_mah))
  if usable <= 0 { 0 } else { readout.metres_by_division(usable, @rate()) }
}

inline fn Gauge.usable(self, stranded: Int) -> Int {
  @band.above_reserve(@nanocoulombs) - @doubt - stranded
}

inline fn Gauge.rate(self) -> consumption.Rate {
  @consumption.expected(@profile.level_ground_mah_per_km)
}

// Guesses the level if it's unknown, or the pack may have been charged. Returns none if there's a
// running count that should take the sample as usual.
inline fn Gauge.guess_if_due(edit self, sample: Sample) -> Update? {
  proved require @is_between_stretches()

  is_counting = @basis != :unknown
  if is_counting and not @is_guess_due { return none }

  // A charger hides the pack's own voltage. A load only lowers it, which errs on the safe side.
  if sample.microamps > @profile.quiet_microamps {
    if is_counting { return none }
    @rest = Rest {}
    return :waiting
  }

  @is_guess_due = false
  (level, error) = @level_and_error(sample.millivolts)
  margin = guess_margin + error
  sure_charge = charge_in(level - @doubtful_part(level, margin), @capacity_mah)
  if is_counting and sure_charge <= @relied_on() { return none }
  @set_level(:guessed, level, @capacity_mah, margin)
  @rest = Rest {}
  @marks = Marks {}
  :guessed
}

// Sets the count from a rested pack's voltage, which may be too high by `doubted_millivolts`. The
// capacity is only measured if the pack is known to be warm.
fn Gauge.correct(
  edit self,
  millivolts: Millivolts,
  doubted_millivolts: Int,
  is_warm: Bool,
) -> Update {
  require 0 <= doubted_millivolts <= 2 * units.max_millivolts
  proved require @is_between_stretches()

  claim result is :corrected | :relearned
  claim @capacity_mah == old @capacity_mah or result == :relearned
  claim (@as_stored(), result)
    == (old self).as_stored().corrected_at(millivolts, doubted_millivolts, is_warm)
  claim @level() == @profile.level_at(millivolts)
  claim if result == :relearned { is_warm and has_rest_far_from(old @marks, @level()) }
  claim if not is_warm and (old self).recalls_no_rest() { @recalls_no_rest() }

  if @basis == :unknown or @trickle.spoils_span(@profile) { @marks = Marks {} }
  (level, error) = @level_and_error(millivolts)
  can_measure = is_warm
    and error <= ageing.most_level_error
    and @profile.level_at(millivolts + @profile.error_millivolts) - level <= ageing.most_level_error
  relearned_mah = if can_measure { @relearn(level) } else { none }
  margin = (level - @profile.level_at(millivolts - doubted_millivolts)).abs()
  @set_level(:rested, level, relearned_mah else @capacity_mah, margin)
  if relearned_mah is none { :corrected } else { :relearned }
}

// The profile's `level_at` and `level_error_at`, with one search of the curve fewer.
inline fn Gauge.level_and_error(self, millivolts: Millivolts) -> (Share, Share) {
  level = @profile.level_at(millivolts)
  (level, (level - @profile.level_at(millivolts - @profile.error_millivolts)).abs())
}

// Notes a rest at this level, and returns the new capacity if that measured it.
fn Gauge.relearn(edit self, level: Share) -> MilliampHours? {
  proved require @is_between_stretches()

  claim (old self).as_stored().relearned_at(level)
    == (PlainGauge { ..@as_stored(), capacity_mah: result else @capacity_mah }, result is not none)

  measured_mah = try @marks.rest_at(level, @profile.drift_microamps)
  if ageing.may_have_collapsed(measured_mah, @profile.rated_mah) { @ageing_ms = max_ageing_ms }

  revised_mah = try ageing.revised(@capacity_mah, measured_mah, @profile.rated_mah)
  @ageing_ms = 0
  revised_mah
}

fn Gauge.set_level(edit self, basis: Basis, level: Share, capacity: MilliampHours, margin: Int) {
  require 0 <= margin <= 2 * whole
  proved require @is_between_stretches()

  claim @level() == level

  doubtful = @doubtful_part(level, margin)
  @basis = basis
  @capacity_mah = capacity
  @nanocoulombs = charge_in(level, @capacity_mah)
  @surplus = 0
  @doubt = charge_in(doubtful, @capacity_mah)
  @unseen = 0
  @trickle = Trickle {}
  @band = band_for(basis, @nanocoulombs, @surplus, @capacity_mah)
}

// How much of a level that the voltage gave may not be there, with the allowance for ageing.
inline fn Gauge.doubtful_part(self, level: Share, margin: Int) -> Share {
  require 0 <= margin <= 2 * whole

  aged_away = level * ageing.possible_loss(@ageing_ms) / whole
  min(margin + aged_away, level)
}

inline fn Gauge.forget_level(edit self) {
  proved require @is_between_stretches()

  @basis = :unknown
  @band = Band {}
}

inline fn Gauge.count_to(edit self, count: Nanocoulombs) {
  proved require @basis != :unknown and (@is_between_stretches() or @stretch.could_reach(count))

  @nanocoulombs = count
  if not @band.has(count) {
    @surplus = surplus_at(count, @surplus, @capacity_mah)
    @band = Band.around(count, @surplus, @capacity_mah)
  }
}

// The surplus grows by whatever would take the pack past full, and a load takes nothing from it.
inline fn surplus_at(count: Nanocoulombs, so_far: Surplus, capacity: MilliampHours) -> Surplus {
  max(so_far, count - charge_in(whole, capacity))
}

// An aged pack is full before the count says so. So if charge going in brings the count here, all
// that's beyond what the pack is trusted to hold is doubted.
inline fn Gauge.least_doubt_at(self, count: Nanocoulombs, ageing_ms: AgeingTime) -> Doubt {
  if count <= @nanocoulombs { return 0 }
  kept = min(count - @surplus, charge_in(whole, @capacity_mah))
  max(kept - trusted_charge(@capacity_mah, ageing_ms), 0)
}

// Whether a charger's reading goes into a full pack, if it brings the count here.
inline fn Gauge.is_full_at(self, millivolts: Int, count: Int) -> Bool {
  trickle.is_at_full(millivolts, @profile) or count > @surplus + charge_in(whole, @capacity_mah)
}

// At its limit, the doubt already covers any count.
inline fn Gauge.add_doubt(edit self, charge: Int) {
  require 0 <= charge <= 1 << 62

  @doubt = min(@doubt + charge, max_charge)
}

// The charge that the range starts from, before the cold and the reserve come off.
internal fn Gauge.relied_on(self) -> Int { @nanocoulombs - @surplus - @doubt }
