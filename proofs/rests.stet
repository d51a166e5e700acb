// The laws on when the voltage may overrule the count.
part of proved

// What an onlooker, who sees only what a caller does, knows of when the voltage may be used.
data Watch {
  // The quiet and parked time since the last load, charge, gap, guess or maybe-charged time.
  quiet_ms: Int = 0,
  // Whether some of that was parked, since the last reading.
  was_parked: Bool = false,
  // Whether every reading since some maybe-charged time has been on charge.
  may_guess: Bool = false,
}

fn Watch.after(self, event: Event, outcome: Outcome?, pack: Profile) -> Watch {
  if may_have_charged(event) { return Watch { may_guess: true } }
  if is_gap(event, outcome) { return Watch { may_guess: @may_guess } }
  quiet_ms = @quiet_ms + time_of(event)
  match event {
    :parked(ms) if ms > 0 => Watch { quiet_ms, was_parked: true, may_guess: @may_guess }
    :reading(reading) if outcome is some(:taken(_)) => {
      is_load = Int(reading.microamps).abs() > pack.quiet_microamps
      Watch {
        quiet_ms: if is_load or outcome is some(:taken(:guessed)) { 0 } else { quiet_ms },
        may_guess: @may_guess and reading.microamps > pack.quiet_microamps,
      }
    }
    else => self
  }
}

// A rest takes 70 minutes with no load, charge, gap, guess or maybe-charged time, or an hour that
// ends parked. The voltage only overrules a running count at one, or by one guess after
// maybe-charged time that relies on more. This says so of a gauge's whole life.
pub fn corrects_only_after_rest(pack: Profile, is_new_pack: Bool, events: [Event]) -> Bool {
  claim result

  waits_for_rests(started(pack, is_new_pack), Watch {}, events)
}

// The same holds of any gauge at all, from the time that it counts a current that's more than
// quiet.
pub fn waits_again_after_load(battery: Gauge, load: Reading, events: [Event]) -> Bool {
  claim result

  if Int(load.microamps).abs() <= battery.profile.quiet_microamps { return true }
  var loaded = battery
  if go_through(edit loaded, :reading(load)) is not some(:taken(:counted)) { return true }
  waits_for_rests(loaded, Watch { may_guess: loaded.as_plain().is_guess_due }, events)
}

fn waits_for_rests(first: Gauge, first_watch: Watch, events: [Event]) -> Bool {
  proved require is_watched(first.as_plain(), first_watch)

  claim result

  pack = first.profile
  var battery = first, watch = first_watch
  for event in events {
    // The gauge has never waited longer than the onlooker has seen it wait.
    invariant battery.profile == pack and is_watched(battery.as_plain(), watch)

    was_running = battery.basis != :unknown
    exact = battery.nanocoulombs + flow_of(event)
    count = battery.nanocoulombs
    relied_on = battery.relied_on()
    proof stays_watched(battery, event, watch)
    outcome = go_through(edit battery, event)
    next = watch.after(event, outcome, pack)
    is_overruled = battery.nanocoulombs != if outcome is some(:taken(_)) { exact } else { count }
    if is_rest(outcome) {
      least_ms = if watch.was_parked { 3_600_000 + time_of(event) } else { 4_200_000 }
      if next.quiet_ms < least_ms { return false }
    } else if was_running and battery.basis != :unknown and is_overruled {
      if not watch.may_guess or next.may_guess or battery.relied_on() <= relied_on { return false }
    }

    watch = next
  }

  true
}

proof fn stays_watched(battery: Gauge, event: Event, watch: Watch) {
  require is_watched(battery.as_plain(), watch)

  claim if plain_step(battery.as_plain(), event) returns step {
    is_watched(step.0, watch.after(event, step.1, battery.profile))
  } by {
    cases event
    cases battery.as_plain().parked_ms > 0
  }
}

spec fn is_watched(model: PlainGauge, watch: Watch) -> Bool {
  model.is_guess_due == watch.may_guess
    and (model.parked_ms > 0) == watch.was_parked
    and has_rested_at_most(model, watch.quiet_ms - model.parked_ms)
}

spec fn has_rested_at_most(model: PlainGauge, quiet_ms: Int) -> Bool {
  if quiet_ms < 0 { return false }
  if model.settling < 14_400_000 {
    model.settling <= 4 * quiet_ms and model.window_ms == 0
  } else {
    3_600_000 + model.window_ms <= quiet_ms
  }
}

// How far a pack has surely settled, for an onlooker who takes it to be frozen whenever a reading
// has no temperature. It's settled after four hours at the slowest pace.
data Wait {
  settled_ms: Int = 0,
  // The parked time since the last accepted reading, and that reading's pace.
  parked_ms: Int = 0,
  last_pace: Int = pace_at(0),
}

fn pace_at(decicelsius: Int) -> Int {
  if decicelsius < -50 { 1 } else if decicelsius < 100 { 2 } else { 4 }
}

fn pace_of(reading: Reading) -> Int {
  if reading.has_temperature { pace_at(reading.decicelsius) } else { 1 }
}

fn Wait.settled_before(self, reading: Reading) -> Int {
  @settled_ms + min(@last_pace, pace_of(reading)) * @parked_ms
}

fn Wait.after(self, event: Event, outcome: Outcome?, pack: Profile) -> Wait {
  if is_gap(event, outcome) or may_have_charged(event) { return Wait { last_pace: @last_pace } }
  match event {
    :parked(_) => Wait { ..self, parked_ms: @parked_ms + time_of(event) }
    :reading(reading) if outcome is some(:taken(_)) => {
      pace = pace_of(reading)
      if Int(reading.microamps).abs() > pack.quiet_microamps { return Wait { last_pace: pace } }
      Wait { settled_ms: @settled_before(reading) + pace * time_of(event), last_pace: pace }
    }
    else => self
  }
}

// However the sensor comes and goes, no rest corrects the count, or starts or ends a measurement,
// before the pack has settled. That's even if it was frozen whenever its temperature wasn't known.
pub fn rests_only_once_settled(pack: Profile, is_new_pack: Bool, events: [Event]) -> Bool {
  claim result

  var battery = started(pack, is_new_pack), wait = Wait {}
  for event in events {
    invariant battery.profile == pack and has_waited(battery.as_plain(), wait)

    proof waits_no_less(battery, event, wait)
    outcome = go_through(edit battery, event)
    if is_rest(outcome) and event is :reading(reading) {
      if wait.settled_before(reading) < 4 * 3_600_000 { return false }
    }

    wait = wait.after(event, outcome, pack)
  }

  true
}

proof fn waits_no_less(battery: Gauge, event: Event, wait: Wait) {
  require has_waited(battery.as_plain(), wait)

  claim if plain_step(battery.as_plain(), event) returns step {
    has_waited(step.0, wait.after(event, step.1, battery.profile))
  }
}

spec fn has_waited(model: PlainGauge, wait: Wait) -> Bool {
  model.settling <= wait.settled_ms
    and model.parked_ms <= wait.parked_ms
    and wait.last_pace == if model.has_temperature { pace_at(model.decicelsius) } else { 1 }
}
