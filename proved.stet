// Laws that take several calls to state. Each subject's are in proofs/, and this file has what they
// share. It has no "pub module" line, so the package's users can't import it.
part proofs/charging, proofs/rests, proofs/learning, proofs/allowance
part proofs/no_temperature, proofs/time_off, proofs/range, proofs/restoring

import ./core/frame
import ./core/profile { colder_strands_more }
import ./gauge { Decicelsius, Gauge, Profile, Reading }
import ./plain/plain { Mark, Outcome, PlainGauge }

// The things that can happen to a running gauge.
pub type Event = reading(Reading) | gap(u64) | parked(u64) | maybe_charged(u64)

// Returns what the gauge said to a reading, and otherwise none.
pub fn go_through(edit battery: Gauge, event: Event) -> Outcome? {
  claim plain_step((old battery).as_plain(), event) returns _
  claim plain_step((old battery).as_plain(), event) == (battery.as_plain(), result)

  // Taking the plain gauge's step too shows that it returns.
  _ = plain_step(battery.as_plain(), event)
  match event {
    :reading(reading) => Outcome.taken(battery.update(reading)) catch fault { :refused(fault) }
    :gap(ms) => {
      battery.note_gap(ms)
      none
    }
    :parked(ms) => {
      battery.note_parked(ms)
      none
    }
    :maybe_charged(ms) => {
      battery.note_maybe_charged(ms)
      none
    }
  }
}

fn plain_step(model: PlainGauge, event: Event) -> (PlainGauge, Outcome?) {
  match event {
    :reading(reading) => (model.after(reading), model.outcome_of(reading))
    :gap(ms) => (model.after_gap(ms), none)
    :parked(ms) => (model.after_parked(ms), none)
    :maybe_charged(ms) => (model.after_maybe_charged(ms), none)
  }
}

fn started(pack: Profile, is_new_pack: Bool) -> Gauge {
  if is_new_pack { Gauge.for_new_pack(pack) } else { Gauge.new(pack) }
}

// Whether some time passed that no accepted reading or report of time off covers.
fn is_gap(event: Event, outcome: Outcome?) -> Bool {
  match event {
    :reading(reading) => outcome is some(:refused(_)) and reading.elapsed_ms > 0
    :gap(ms) => ms > 0
    :parked(_) | :maybe_charged(_) => false
  }
}

fn is_rest(outcome: Outcome?) -> Bool { outcome is some(:taken(:corrected | :relearned)) }

fn may_have_charged(event: Event) -> Bool { event is :maybe_charged(ms) and ms > 0 }

// The time that can count towards a rest or a span. Two days is more than either has a use for.
fn time_of(event: Event) -> Int {
  match event {
    :reading(reading) => Int(reading.elapsed_ms)
    :parked(ms) => Int(min(ms, 2 * 86_400_000))
    :gap(_) | :maybe_charged(_) => 0
  }
}

fn flow_of(event: Event) -> Int {
  if event is :reading(reading) { Int(reading.microamps) * Int(reading.elapsed_ms) } else { 0 }
}

// The claims on `update` and the `note_` methods keep the gauge in step with a plain one, and this
// says that the two then show the same.
pub proof fn answers_as_plain(battery: Gauge, air: Int) {
  claim battery.percent() == battery.as_plain().percent()
  claim battery.wear() == battery.as_plain().wear()
  claim battery.range_metres_in(air) == battery.as_plain().range_metres_in(air)
}

// A claim says nothing of a case in which the plain gauge would panic, but there's no such case.
pub fn plain_has_answers(battery: Gauge, reading: Reading, gap_ms: u64, air: Int) {
  claim never panics

  model = battery.as_plain()
  _ = (model.after(reading), model.outcome_of(reading), model.after_gap(gap_ms))
  _ = (model.after_parked(gap_ms), model.after_maybe_charged(gap_ms))
  _ = (model.percent(), model.range_metres_in(air), model.wear())
}

fn may_be_cold(reading: Reading) -> Bool {
  not reading.has_temperature or reading.decicelsius < 100
}
