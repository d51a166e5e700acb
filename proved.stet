// Laws that take several calls to state. This file has no "pub module" line, so the package's users
// can't import it.
part proofs/charging, proofs/rests, proofs/learning, proofs/allowance
part proofs/no_temperature, proofs/time_off

import ./core/frame
import ./core/profile { colder_strands_more }
import ./gauge { Decicelsius, Gauge, Profile, Reading }
import ./plain/plain { Mark, Outcome, PlainGauge }

// The things that can happen to a running gauge.
pub type Event = reading(Reading) | gap(u64) | parked(u64) | maybe_charged(u64)

// Returns what the gauge said to a reading, and otherwise none.
pub fn go_through(edit battery: Gauge, event: Event) -> Outcome? {
  claim plain_step((old battery).as_plain(), event) returns _
  claim plain_step((old battery).as_plain(), event) == (battery.as_plain(), result)

  // Taking the plain gauge's step too shows that it returns.
  _ = plain_step(battery.as_plain(), event)
  match event {
    :reading(reading) => Outcome.taken(battery.update(reading)) catch fault { :refused(fault) }
    :gap(ms) => {
      battery.note_gap(ms)
      none
    }
    :parked(ms) => {
      battery.note_parked(ms)
      none
    }
    :maybe_charged(ms) => {
      battery.note_maybe_charged(ms)
      none
    }
  }
}

fn plain_step(model: PlainGauge, event: Event) -> (PlainGauge, Outcome?) {
  match event {
    :reading(reading) => (model.after(reading), model.outcome_of(reading))
    :gap(ms) => (model.after_gap(ms), none)
    :parked(ms) => (model.after_parked(ms), none)
    :maybe_charged(ms) => (model.after_maybe_charged(ms), none)
  }
}

fn started(pack: Profile, is_new_pack: Bool) -> Gauge {
  if is_new_pack { Gauge.for_new_pack(pack) } else { Gauge.new(pack) }
}

// Whether some time passed that no accepted reading or report of time off covers.
fn is_gap(event: Event, outcome: Outcome?) -> Bool {
  match event {
    :reading(reading) => outcome is some(:refused(_)) and reading.elapsed_ms > 0
    :gap(ms) => ms > 0
    :parked(_) | :maybe_charged(_) => false
  }
}

fn is_rest(outcome: Outcome?) -> Bool { outcome is some(:taken(:corrected | :relearned)) }

fn may_have_charged(event: Event) -> Bool { event is :maybe_charged(ms) and ms > 0 }

// The time that can count towards a rest or a span. Two days is more than either has a use for.
fn time_of(event: Event) -> Int {
  match event {
    :reading(reading) => Int(reading.elapsed_ms)
    :parked(ms) => Int(min(ms, 2 * 86_400_000))
    :gap(_) | :maybe_charged(_) => 0
  }
}

fn flow_of(event: Event) -> Int {
  if event is :reading(reading) { Int(reading.microamps) * Int(reading.elapsed_ms) } else { 0 }
}

// The claims on `update` and the `note_` methods keep the gauge in step with a plain one, and this
// says that the two then show the same.
pub proof fn answers_as_plain(battery: Gauge, air: Int) {
  claim battery.percent() == battery.as_plain().percent()
  claim battery.wear() == battery.as_plain().wear()
  claim battery.range_metres_in(air) == battery.as_plain().range_metres_in(air)
}

// A claim says nothing of a case in which the plain gauge would panic, but there's no such case.
pub fn plain_has_answers(battery: Gauge, reading: Reading, gap_ms: u64, air: Int) {
  claim never panics

  model = battery.as_plain()
  _ = (model.after(reading), model.outcome_of(reading), model.after_gap(gap_ms))
  _ = (model.after_parked(gap_ms), model.after_maybe_charged(gap_ms))
  _ = (model.percent(), model.range_metres_in(air), model.wear())
}

// However the gaps and the time off fall, no percentage is shown once the chair could have used
// more than 15% of the capacity unseen since the voltage last gave the level.
pub fn shows_no_stale_level(pack: Profile, is_new_pack: Bool, events: [Event]) -> Bool {
  claim result

  var battery = started(pack, is_new_pack), unseen: i128 = 0
  for event in events {
    invariant battery.profile == pack and has_missed(battery.as_plain(), unseen)

    proof misses_nothing_else(battery, event, unseen)
    outcome = go_through(edit battery, event)
    unseen = unseen_after(unseen, event, outcome, pack)
    if battery.percent() is not none and unseen > battery.capacity_mah * 3_600_000_000 * 15 / 100 {
      return false
    }
  }

  true
}

fn unseen_after(unseen: i128, event: Event, outcome: Outcome?, pack: Profile) -> i128 {
  if outcome is some(:taken(:guessed | :corrected | :relearned)) { return 0 }
  if is_gap(event, outcome) { return unseen + i128(length_of(event)) * pack.peak_microamps }
  if event is :parked(ms) | :maybe_charged(ms) { return unseen + i128(ms) * pack.drift_microamps }
  unseen
}

proof fn misses_nothing_else(battery: Gauge, event: Event, unseen: i128) {
  require has_missed(battery.as_plain(), unseen)

  claim if plain_step(battery.as_plain(), event) returns step {
    has_missed(step.0, unseen_after(unseen, event, step.1, battery.profile))
  }
}

spec fn has_missed(model: PlainGauge, unseen: i128) -> Bool {
  model.basis == :unknown or model.unseen == unseen <= model.capacity_mah * 540_000_000
}

// The gauge takes a gap of over 1,200 days as one of that length.
fn length_of(event: Event) -> Int {
  if event is :gap(ms) { Int(min(ms, 1_200 * 86_400_000)) } else { time_of(event) }
}

fn may_be_cold(reading: Reading) -> Bool {
  not reading.has_temperature or reading.decicelsius < 100
}

// Whatever an outdoor sensor says, there's a range for it, and colder air never gives a longer one.
pub fn colder_is_never_further(battery: Gauge, air: Int, other_air: Int) -> Bool {
  claim never panics
  claim result

  (colder, warmer) = (min(air, other_air), max(air, other_air))
  spec own = battery.decicelsius
  proof colder_strands_more(battery.profile, colder.clamp(-400, own), warmer.clamp(-400, own))
  proof colder_strands_more(battery.profile, warmer.clamp(-400, own), own)
  0 <= battery.range_metres_in(colder) <= battery.range_metres_in(warmer) <= battery.range_metres()
}

// Not seeing the chair never makes the gauge promise more.
pub fn gap_is_never_further(battery: Gauge, gap_ms: u64, air: Int) -> Bool {
  claim result

  var later = battery
  later.note_gap(gap_ms)
  later.range_metres_in(air) <= battery.range_metres_in(air)
}

// Driving is never free. All that a load draws comes off the charge that the range is worked out
// from, until there's none left.
pub fn load_comes_off_range(battery: Gauge, reading: Reading) -> Bool {
  claim result

  if battery.basis == :unknown or reading.microamps >= -battery.profile.quiet_microamps {
    return true
  }

  var later = battery
  if go_through(edit later, :reading(reading)) is not some(:taken(:counted)) { return true }
  later.relied_on() <= max(battery.relied_on() + flow_of(:reading(reading)), 0)
}

// No caller can tell a restored gauge from the one that was saved, now or later.
pub fn restores_exactly(battery: Gauge, later: [Event], air: Int) -> Bool {
  claim result

  proof gauge.restore_undoes_save(battery)
  restored = Gauge.restore(battery.profile, battery.save()) catch _ { return false }
  behave_alike(restored, battery, later, air)
}

// Nor from one that stayed switched on, and was told of the time since it saved.
pub fn starts_up_exactly(battery: Gauge, gap_ms: u64, later: [Event], air: Int) -> Bool {
  claim result

  proof gauge.restore_undoes_save(battery)
  var kept = battery
  kept.note_gap(gap_ms)
  behave_alike(Gauge.restore_or_new(battery.profile, battery.save(), gap_ms), kept, later, air)
}

// Whether two gauges say the same to each of these events, and then show and save the same.
fn behave_alike(first: Gauge, second: Gauge, events: [Event], air: Int) -> Bool {
  claim if first.as_plain() == second.as_plain() { result }

  var a = first, b = second
  for event in events {
    invariant if first.as_plain() == second.as_plain() { a.as_plain() == b.as_plain() }

    if go_through(edit a, event) != go_through(edit b, event) { return false }
  }

  look_alike(a, b, air)
}

fn look_alike(a: Gauge, b: Gauge, air: Int) -> Bool {
  claim if a.as_plain() == b.as_plain() { result }

  a.profile == b.profile
    and a.basis == b.basis
    and a.nanocoulombs == b.nanocoulombs
    and a.doubt == b.doubt
    and a.capacity_mah == b.capacity_mah
    and a.decicelsius == b.decicelsius
    and a.percent() == b.percent()
    and a.wear() == b.wear()
    and a.range_metres() == b.range_metres()
    and a.range_metres_in(air) == b.range_metres_in(air)
    and a.save() == b.save()
}

// A restored gauge also has all of its shortcuts, so it's as fast as any other.
pub fn restores_shortcuts(battery: Gauge) -> Bool {
  claim result

  proof gauge.restore_undoes_save(battery)
  restored = Gauge.restore(battery.profile, battery.save()) catch _ { return false }
  restored == battery.caught_up()
}

// A copy with any one byte changed gives way to a fresh gauge.
pub fn refuses_changed_byte(battery: Gauge, at: Int, byte: u8, ms_since_saved: u64) -> Bool {
  require 0 <= at < gauge.saved_size

  claim result

  var saved = battery.save()
  if saved[at] == byte { return true }
  proof frame.changed_byte_shows(saved, at, byte)
  saved[at] = byte
  Gauge.restore_or_new(battery.profile, saved, ms_since_saved) == Gauge.new(battery.profile)
}
