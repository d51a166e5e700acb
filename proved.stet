// Laws that take several calls to state. This file has no "pub module" line, so the package's users
// can't import it.
part proofs/allowance, proofs/learning, proofs/charging, proofs/time_off, proofs/no_temperature

import ./core/frame
import ./core/profile { colder_strands_more }
import ./gauge { Decicelsius, Gauge, Profile, Reading }
import ./plain/plain { Mark, Outcome, PlainGauge }

// The things that can happen to a running gauge.
pub type Event = reading(Reading) | gap(u64) | parked(u64) | maybe_charged(u64)

// Returns what the gauge said to a reading, and otherwise none.
pub fn go_through(edit battery: Gauge, event: Event) -> Outcome? {
  claim plain_step((old battery).as_plain(), event) returns _
  claim plain_step((old battery).as_plain(), event) == (battery.as_plain(), result)

  // Taking the plain gauge's step too shows that it returns.
  _ = plain_step(battery.as_plain(), event)
  match event {
    :reading(reading) => Outcome.taken(battery.update(reading)) catch fault { :refused(fault) }
    :gap(ms) => {
      battery.note_gap(ms)
      none
    }
    :parked(ms) => {
      battery.note_parked(ms)
      none
    }
    :maybe_charged(ms) => {
      battery.note_maybe_charged(ms)
      none
    }
  }
}

fn plain_step(model: PlainGauge, event: Event) -> (PlainGauge, Outcome?) {
  match event {
    :reading(reading) => (model.after(reading), model.outcome_of(reading))
    :gap(ms) => (model.after_gap(ms), none)
    :parked(ms) => (model.after_parked(ms), none)
    :maybe_charged(ms) => (model.after_maybe_charged(ms), none)
  }
}

fn started(pack: Profile, is_new_pack: Bool) -> Gauge {
  if is_new_pack { Gauge.for_new_pack(pack) } else { Gauge.new(pack) }
}

// Whether some time passed that no accepted reading or report of time off covers.
fn is_gap(event: Event, outcome: Outcome?) -> Bool {
  match event {
    :reading(reading) => outcome is some(:refused(_)) and reading.elapsed_ms > 0
    :gap(ms) => ms > 0
    :parked(_) | :maybe_charged(_) => false
  }
}

fn may_have_charged(event: Event) -> Bool { event is :maybe_charged(ms) and ms > 0 }

// The time that can count towards a rest or a span. Two days is more than either has a use for.
fn time_of(event: Event) -> Int {
  match event {
    :reading(reading) => Int(reading.elapsed_ms)
    :parked(ms) => Int(min(ms, 2 * 86_400_000))
    :gap(_) | :maybe_charged(_) => 0
  }
}

fn flow_of(event: Event) -> Int {
  if event is :reading(reading) { Int(reading.microamps) * Int(reading.elapsed_ms) } else { 0 }
}

// The claims on `update` and the `note_` methods keep the gauge in step with a plain one, and this
// says that the two then show the same.
pub proof fn answers_as_plain(battery: Gauge, air: Int) {
  claim battery.percent() == battery.as_plain().percent()
  claim battery.wear() == battery.as_plain().wear()
  claim battery.range_metres_in(air) == battery.as_plain().range_metres_in(air)
}

// A claim says nothing of a case in which the plain gauge would panic, but there's no such case.
pub fn plain_has_answers(battery: Gauge, reading: Reading, gap_ms: u64, air: Int) {
  claim never panics

  model = battery.as_plain()
  _ = (model.after(reading), model.outcome_of(reading), model.after_gap(gap_ms))
  _ = (model.after_parked(gap_ms), model.after_maybe_charged(gap_ms))
  _ = (model.percent(), model.range_metres_in(air), model.wear())
}

// However many readings are counted, the count moves by exactly their total charge.
pub fn count_all(edit battery: Gauge, readings: [Reading]) -> Bool {
  claim if result {
    battery.nanocoulombs
      == old battery.nanocoulombs + readings.sum(each => each.microamps * each.elapsed_ms)
  }

  for reading in readings {
    update = battery.update(reading) catch _ { return false }
    if update != :counted { return false }
  }

  true
}

// After any current that's more than quiet, the voltage corrects nothing for an hour of readings.
pub fn is_corrected_after_load(edit battery: Gauge, load: Reading, later: [Reading]) -> Bool {
  claim if result { later.sum(each => each.elapsed_ms) >= 3_600_000 }

  is_load = Int(load.microamps).abs() > battery.profile.quiet_microamps
  first = go_through(edit battery, :reading(load))
  if not is_load or first is not some(:taken(:counted)) { return false }
  for at, reading in later {
    invariant battery.settling() <= 4 * later[..at].sum(each => each.elapsed_ms)

    // Without this step, the search takes minutes.
    prove later[..at + 1].sum(each => each.elapsed_ms)
      == later[..at].sum(each => each.elapsed_ms) + reading.elapsed_ms
    if is_corrected_by(edit battery, reading) { return true }
  }

  false
}

fn is_corrected_by(edit battery: Gauge, reading: Reading) -> Bool {
  claim battery.settling() <= (old battery).settling() + 4 * reading.elapsed_ms
  claim if result { (old battery).settling() >= 14_400_000 }

  is_rest(go_through(edit battery, :reading(reading)))
}

// What an onlooker, who sees only what a caller does, knows of when the voltage may be used.
data Watch {
  // The quiet and parked time since the last load, charge, gap, guess or maybe-charged time.
  quiet_ms: Int = 0,
  // Whether some of that was parked, since the last reading.
  was_parked: Bool = false,
  // Whether every reading since some maybe-charged time has been on charge.
  may_guess: Bool = false,
}

fn Watch.after(self, event: Event, outcome: Outcome?, pack: Profile) -> Watch {
  if may_have_charged(event) { return Watch { may_guess: true } }
  if is_gap(event, outcome) { return Watch { may_guess: @may_guess } }
  quiet_ms = @quiet_ms + time_of(event)
  match event {
    :parked(ms) if ms > 0 => Watch { quiet_ms, was_parked: true, may_guess: @may_guess }
    :reading(reading) if outcome is some(:taken(_)) => {
      is_load = Int(reading.microamps).abs() > pack.quiet_microamps
      Watch {
        quiet_ms: if is_load or outcome is some(:taken(:guessed)) { 0 } else { quiet_ms },
        may_guess: @may_guess and reading.microamps > pack.quiet_microamps,
      }
    }
    else => self
  }
}

// The same rule over a gauge's whole life, and across gaps and time off. A rest takes 70 minutes
// with no load, charge, gap, guess or maybe-charged time, or an hour that ends parked. The voltage
// only overrules a running count at one, or by one guess after maybe-charged time that relies on
// more.
pub fn corrects_only_after_rest(pack: Profile, is_new_pack: Bool, events: [Event]) -> Bool {
  claim result

  var battery = started(pack, is_new_pack), watch = Watch {}
  for event in events {
    invariant battery.profile == pack and is_watched(battery.as_plain(), watch)

    was_running = battery.basis != :unknown
    exact = battery.nanocoulombs + flow_of(event)
    count = battery.nanocoulombs
    relied_on = battery.relied_on()
    proof stays_watched(battery, event, watch)
    outcome = go_through(edit battery, event)
    next = watch.after(event, outcome, pack)
    is_overruled = battery.nanocoulombs != if outcome is some(:taken(_)) { exact } else { count }
    if is_rest(outcome) {
      least_ms = if watch.was_parked { 3_600_000 + time_of(event) } else { 4_200_000 }
      if next.quiet_ms < least_ms { return false }
    } else if was_running and battery.basis != :unknown and is_overruled {
      if not watch.may_guess or next.may_guess or battery.relied_on() <= relied_on { return false }
    }

    watch = next
  }

  true
}

proof fn stays_watched(battery: Gauge, event: Event, watch: Watch) {
  require is_watched(battery.as_plain(), watch)

  claim if plain_step(battery.as_plain(), event) returns step {
    is_watched(step.0, watch.after(event, step.1, battery.profile))
  } by {
    cases event
    cases battery.as_plain().parked_ms > 0
  }
}

spec fn is_watched(model: PlainGauge, watch: Watch) -> Bool {
  model.is_guess_due == watch.may_guess
    and (model.parked_ms > 0) == watch.was_parked
    and has_rested_at_most(model, watch.quiet_ms - model.parked_ms)
}

spec fn has_rested_at_most(model: PlainGauge, quiet_ms: Int) -> Bool {
  if quiet_ms < 0 { return false }
  if model.settling < 14_400_000 {
    model.settling <= 4 * quiet_ms and model.window_ms == 0
  } else {
    3_600_000 + model.window_ms <= quiet_ms
  }
}

// However the gaps and the time off fall, no percentage is shown once the chair could have used
// more than 15% of the capacity unseen since the voltage last gave the level.
pub fn shows_no_stale_level(pack: Profile, is_new_pack: Bool, events: [Event]) -> Bool {
  claim result

  var battery = started(pack, is_new_pack), unseen: i128 = 0
  for event in events {
    invariant battery.profile == pack and has_missed(battery.as_plain(), unseen)

    proof misses_nothing_else(battery, event, unseen)
    outcome = go_through(edit battery, event)
    unseen = unseen_after(unseen, event, outcome, pack)
    if battery.percent() is not none and unseen > battery.capacity_mah * 3_600_000_000 * 15 / 100 {
      return false
    }
  }

  true
}

fn unseen_after(unseen: i128, event: Event, outcome: Outcome?, pack: Profile) -> i128 {
  if outcome is some(:taken(:guessed | :corrected | :relearned)) { return 0 }
  if is_gap(event, outcome) { return unseen + i128(length_of(event)) * pack.peak_microamps }
  if event is :parked(ms) | :maybe_charged(ms) { return unseen + i128(ms) * pack.drift_microamps }
  unseen
}

proof fn misses_nothing_else(battery: Gauge, event: Event, unseen: i128) {
  require has_missed(battery.as_plain(), unseen)

  claim if plain_step(battery.as_plain(), event) returns step {
    has_missed(step.0, unseen_after(unseen, event, step.1, battery.profile))
  }
}

spec fn has_missed(model: PlainGauge, unseen: i128) -> Bool {
  model.basis == :unknown or model.unseen == unseen <= model.capacity_mah * 540_000_000
}

// The gauge takes a gap of over 1,200 days as one of that length.
fn length_of(event: Event) -> Int {
  if event is :gap(ms) { Int(min(ms, 1_200 * 86_400_000)) } else { time_of(event) }
}

fn may_be_cold(reading: Reading) -> Bool {
  not reading.has_temperature or reading.decicelsius < 100
}

// A cold spell of any length leaves the capacity as it was, even if the sensor drops out in it.
pub fn go_through_spell(edit battery: Gauge, readings: [Reading]) {
  claim if readings.all(each => may_be_cold(each)) {
    battery.capacity_mah == old battery.capacity_mah
  }

  for reading in readings {
    _ = battery.update(reading) catch _ { continue }
  }
}

// Whatever an outdoor sensor says, there's a range for it, and colder air never gives a longer one.
pub fn colder_is_never_further(battery: Gauge, air: Int, other_air: Int) -> Bool {
  claim never panics
  claim result

  (colder, warmer) = (min(air, other_air), max(air, other_air))
  spec own = battery.decicelsius
  proof colder_strands_more(battery.profile, colder.clamp(-400, own), warmer.clamp(-400, own))
  proof colder_strands_more(battery.profile, warmer.clamp(-400, own), own)
  0 <= battery.range_metres_in(colder) <= battery.range_metres_in(warmer) <= battery.range_metres()
}

// Not seeing the chair never makes the gauge promise more.
pub fn gap_is_never_further(battery: Gauge, gap_ms: u64, air: Int) -> Bool {
  claim result

  var later = battery
  later.note_gap(gap_ms)
  later.range_metres_in(air) <= battery.range_metres_in(air)
}

// Driving is never free. All that a load draws comes off the charge that the range is worked out
// from, until there's none left.
pub fn load_comes_off_range(battery: Gauge, reading: Reading) -> Bool {
  claim result

  if battery.basis == :unknown or reading.microamps >= -battery.profile.quiet_microamps {
    return true
  }

  var later = battery
  if go_through(edit later, :reading(reading)) is not some(:taken(:counted)) { return true }
  later.relied_on() <= max(battery.relied_on() + flow_of(:reading(reading)), 0)
}

// An onlooker pours each counted charge into a tank of the pack's size, which spills what it can't
// hold. The percentage and the range always go by what's in that tank. So what was spilled never
// holds them up, and what's put back after a drive counts.
pub fn shows_only_kept_charge(pack: Profile, is_new_pack: Bool, events: [Event]) -> Bool {
  claim result

  var battery = started(pack, is_new_pack), tank = 0
  for event in events {
    invariant battery.basis == :unknown or battery.relied_on() == tank - battery.doubt

    proof only_excess_spills(battery, event)
    outcome = go_through(edit battery, event)
    full = battery.capacity_mah * 3_600_000_000
    if outcome is some(:taken(:guessed | :corrected | :relearned)) {
      tank = battery.nanocoulombs
    } else if outcome is some(:taken(:counted)) {
      tank = min(tank + flow_of(event), full)
    }

    shown = battery.percent() else continue
    if shown != max(100 * tank / full, 0) { return false }
    if battery.relied_on() != tank - battery.doubt { return false }
  }

  true
}

// Charge going in never leaves the range relying on more than the pack may have aged to. The doubt
// grows for the sensors' errors, and by no more than that unless it's to keep to this limit.
pub fn charge_stops_at_allowance(battery: Gauge, reading: Reading) -> Bool {
  claim result

  var later = battery
  proof counted_charge_is_doubted(battery, reading)
  proof voltage_allows_for_ageing(battery, reading)
  outcome = go_through(edit later, :reading(reading))
  flow = flow_of(:reading(reading))
  if flow <= 0 or outcome is not some(:taken(_)) or later.basis == :unknown { return true }
  limit = aged_capacity(later.as_plain())
  if later.relied_on() > limit { return false }
  if outcome is not some(:taken(:counted)) { return true }
  due = with_errors(battery, reading)
  later.doubt == due or (later.doubt > due and later.relied_on() == limit)
}

// A pack is called sound just when the gauge can rely on over 60% of its rated capacity.
pub fn is_sound_only_if_trusted(battery: Gauge) -> Bool {
  claim result

  is_trusted = aged_capacity(battery.as_plain()) > battery.profile.rated_mah * 36_000_000 * 60
  (battery.wear() == :sound) == is_trusted
}

// The capacity in nanocoulombs, less the allowance for ageing, in which 30 days stand for 1%.
fn aged_capacity(model: PlainGauge) -> Int {
  millionths_lost = model.ageing_ms / (30 * 86_400_000 / 10_000)
  (1_000_000 - millionths_lost) * model.capacity_mah * 3_600
}

// The doubt, with what the current sensor's drift and scale could add in one reading.
fn with_errors(battery: Gauge, reading: Reading) -> Int {
  drift = battery.profile.drift_microamps * Int(reading.elapsed_ms)
  scale = flow_of(:reading(reading)).abs().ceil_div(50)
  min(battery.doubt + drift + scale, 2_000_000 * 3_600_000_000)
}

// No caller can tell a restored gauge from the one that was saved, now or later.
pub fn restores_exactly(battery: Gauge, later: [Event], air: Int) -> Bool {
  claim result

  proof gauge.restore_undoes_save(battery)
  restored = Gauge.restore(battery.profile, battery.save()) catch _ { return false }
  behave_alike(restored, battery, later, air)
}

// Nor from one that stayed switched on, and was told of the time since it saved.
pub fn starts_up_exactly(battery: Gauge, gap_ms: u64, later: [Event], air: Int) -> Bool {
  claim result

  proof gauge.restore_undoes_save(battery)
  var kept = battery
  kept.note_gap(gap_ms)
  behave_alike(Gauge.restore_or_new(battery.profile, battery.save(), gap_ms), kept, later, air)
}

// Whether two gauges say the same to each of these events, and then show and save the same.
fn behave_alike(first: Gauge, second: Gauge, events: [Event], air: Int) -> Bool {
  claim if first.as_plain() == second.as_plain() { result }

  var a = first, b = second
  for event in events {
    invariant if first.as_plain() == second.as_plain() { a.as_plain() == b.as_plain() }

    if go_through(edit a, event) != go_through(edit b, event) { return false }
  }

  look_alike(a, b, air)
}

fn look_alike(a: Gauge, b: Gauge, air: Int) -> Bool {
  claim if a.as_plain() == b.as_plain() { result }

  a.profile == b.profile
    and a.basis == b.basis
    and a.nanocoulombs == b.nanocoulombs
    and a.doubt == b.doubt
    and a.capacity_mah == b.capacity_mah
    and a.decicelsius == b.decicelsius
    and a.percent() == b.percent()
    and a.wear() == b.wear()
    and a.range_metres() == b.range_metres()
    and a.range_metres_in(air) == b.range_metres_in(air)
    and a.save() == b.save()
}

// A restored gauge also has all of its shortcuts, so it's as fast as any other.
pub fn restores_shortcuts(battery: Gauge) -> Bool {
  claim result

  proof gauge.restore_undoes_save(battery)
  restored = Gauge.restore(battery.profile, battery.save()) catch _ { return false }
  restored == battery.caught_up()
}

// A copy with any one byte changed gives way to a fresh gauge.
pub fn refuses_changed_byte(battery: Gauge, at: Int, byte: u8, ms_since_saved: u64) -> Bool {
  require 0 <= at < gauge.saved_size

  claim result

  var saved = battery.save()
  if saved[at] == byte { return true }
  proof frame.changed_byte_shows(saved, at, byte)
  saved[at] = byte
  Gauge.restore_or_new(battery.profile, saved, ms_since_saved) == Gauge.new(battery.profile)
}
