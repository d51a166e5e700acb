// The laws on readings that have no temperature.
part of proved

// The gauge's temperature is always that of the last accepted reading that had one, or 0 °C if
// there has been none. With `restores_exactly`, that covers restarts too.
pub fn keeps_last_temperature(pack: Profile, is_new_pack: Bool, events: [Event]) -> Bool {
  claim result

  var battery = started(pack, is_new_pack), last = 0
  for event in events {
    invariant battery.decicelsius == last

    outcome = go_through(edit battery, event)
    if event is :reading(reading) and reading.has_temperature and outcome is some(:taken(_)) {
      last = Int(reading.decicelsius)
    }

    if battery.decicelsius != last { return false }
  }

  true
}

// A reading with no temperature does just what it would at -40 °C, except that the last temperature
// stands. So it waits at the slowest pace, measures nothing, and leaves no rest to measure from.
pub fn takes_pack_for_frozen(battery: Gauge, reading: Reading) -> Bool {
  claim result

  proof plain_takes_pack_for_frozen(battery, reading)
  var missing = battery, frozen = battery
  outcome = go_through(edit missing, :reading(Reading { ..reading, has_temperature: false }))
  expected = go_through(edit frozen, :reading(with_temperature(reading, -400)))
  outcome == expected
    and missing.as_plain() == with_last_standing(frozen.as_plain(), expected, battery.decicelsius)
}

proof fn plain_takes_pack_for_frozen(battery: Gauge, reading: Reading) {
  spec model = battery.as_plain()
  spec without = Event.reading(Reading { ..reading, has_temperature: false })
  spec at_coldest = Event.reading(with_temperature(reading, -400))
  claim if plain_step(model, without) returns missing
      and plain_step(model, at_coldest) returns frozen {
    missing.1 == frozen.1
  }

  claim if plain_step(model, without) returns missing
      and plain_step(model, at_coldest) returns frozen {
    if not is_rest(frozen.1) {
      missing.0 == with_last_standing(frozen.0, frozen.1, model.decicelsius)
    }
  }

  claim if plain_step(model, without) returns missing
      and plain_step(model, at_coldest) returns frozen {
    if is_rest(frozen.1) {
      missing.0 == with_last_standing(frozen.0, frozen.1, model.decicelsius)
    }
  }
}

fn with_last_standing(model: PlainGauge, outcome: Outcome?, last: Int) -> PlainGauge {
  if outcome is not some(:taken(_)) { return model }
  PlainGauge { ..model, decicelsius: last, has_temperature: false }
}

// Whatever the pack's real temperature was, the rider isn't left without a reading for want of it.
// It's only refused for a fault that it would have had anyway. A running count takes all of its
// charge, unless it's quiet and ends a rest, a guess relies on more, or no pack could hold that.
pub fn loses_no_reading(battery: Gauge, reading: Reading, real: Decicelsius) -> Bool {
  claim result

  var missing = battery, given = battery
  outcome = go_through(edit missing, :reading(Reading { ..reading, has_temperature: false }))
  expected = go_through(edit given, :reading(with_temperature(reading, real)))
  if outcome is some(:refused(_)) or expected is some(:refused(_)) { return outcome == expected }
  if battery.basis == :unknown { return true }
  exact = battery.nanocoulombs + flow_of(:reading(reading))
  match outcome {
    some(:taken(:counted)) => missing.nanocoulombs == exact and missing.percent() is not none
    some(:taken(:corrected)) => Int(reading.microamps).abs() <= battery.profile.quiet_microamps
    some(:taken(:guessed)) => missing.relied_on() > battery.relied_on()
    some(:taken(:lost)) => exact.abs() > 2_000_000 * 3_600_000_000
    else => false
  }
}

fn with_temperature(reading: Reading, temperature: Decicelsius) -> Reading {
  Reading { ..reading, decicelsius: i16(temperature), has_temperature: true }
}

// How far a pack has surely settled, for an onlooker who takes it to be frozen whenever a reading
// has no temperature. It's settled after four hours at the slowest pace.
data Wait {
  settled_ms: Int = 0,
  // The parked time since the last accepted reading, and that reading's pace.
  parked_ms: Int = 0,
  last_pace: Int = pace_at(0),
}

fn pace_at(decicelsius: Int) -> Int {
  if decicelsius < -50 { 1 } else if decicelsius < 100 { 2 } else { 4 }
}

fn pace_of(reading: Reading) -> Int {
  if reading.has_temperature { pace_at(reading.decicelsius) } else { 1 }
}

fn Wait.settled_before(self, reading: Reading) -> Int {
  @settled_ms + min(@last_pace, pace_of(reading)) * @parked_ms
}

fn Wait.after(self, event: Event, outcome: Outcome?, pack: Profile) -> Wait {
  if is_gap(event, outcome) or may_have_charged(event) { return Wait { last_pace: @last_pace } }
  match event {
    :parked(_) => Wait { ..self, parked_ms: @parked_ms + time_of(event) }
    :reading(reading) if outcome is some(:taken(_)) => {
      pace = pace_of(reading)
      if Int(reading.microamps).abs() > pack.quiet_microamps { return Wait { last_pace: pace } }
      Wait { settled_ms: @settled_before(reading) + pace * time_of(event), last_pace: pace }
    }
    else => self
  }
}

// However the sensor comes and goes, no rest corrects the count, or starts or ends a measurement,
// before the pack has settled. That's even if it was frozen whenever its temperature wasn't known.
pub fn rests_only_once_settled(pack: Profile, is_new_pack: Bool, events: [Event]) -> Bool {
  claim result

  var battery = started(pack, is_new_pack), wait = Wait {}
  for event in events {
    invariant battery.profile == pack and has_waited(battery.as_plain(), wait)

    proof waits_no_less(battery, event, wait)
    outcome = go_through(edit battery, event)
    if is_rest(outcome) and event is :reading(reading) {
      if wait.settled_before(reading) < 4 * 3_600_000 { return false }
    }

    wait = wait.after(event, outcome, pack)
  }

  true
}

proof fn waits_no_less(battery: Gauge, event: Event, wait: Wait) {
  require has_waited(battery.as_plain(), wait)

  claim if plain_step(battery.as_plain(), event) returns step {
    has_waited(step.0, wait.after(event, step.1, battery.profile))
  }
}

spec fn has_waited(model: PlainGauge, wait: Wait) -> Bool {
  model.settling <= wait.settled_ms
    and model.parked_ms <= wait.parked_ms
    and wait.last_pace == if model.has_temperature { pace_at(model.decicelsius) } else { 1 }
}
