// The laws that tie each change of capacity to two warm rests that really happened.
part of proved

// A rest that really happened, with the time that had passed and the charge that had moved by then.
data PastRest { level: Int, clock_ms: Int, charge: Int }

// An onlooker, who sees only what a caller does, lists each warm rest that the gauge reports. It
// throws the list away at any gap or maybe-charged time, and at any reading that's cold or has no
// temperature. Every change of capacity is then one that a rest in the list accounts for.
pub fn learns_only_between_rests(pack: Profile, is_new_pack: Bool, events: [Event]) -> Bool {
  claim result

  var battery = started(pack, is_new_pack), rests = List<PastRest>(), clock_ms = 0, charge = 0
  for event in events {
    invariant is_listed(battery.as_plain().fullest, rests, clock_ms, charge)
    invariant is_listed(battery.as_plain().emptiest, rests, clock_ms, charge)

    old_mah = battery.capacity_mah
    proof marks_come_from_rests(battery, event)
    proof capacity_comes_from_marks(battery, event)
    outcome = go_through(edit battery, event)
    clock_ms += time_of(event)
    charge += flow_of(event)
    if breaks_span(event, outcome) { rests.clear() }

    now = PastRest { level: level_of(battery.nanocoulombs, battery.capacity_mah), clock_ms, charge }
    new_mah = battery.capacity_mah
    if new_mah != old_mah {
      if not is_rest(outcome) { return false }
      if not rests.any(past => accounts_for(past, now, old_mah, new_mah)) { return false }
    }

    if is_rest(outcome) and not breaks_span(event, outcome) { rests.push(now) }
  }

  true
}

// Whether two rests are 40% apart and within a day, and the new capacity follows from the charge
// that moved between them.
fn accounts_for(past: PastRest, now: PastRest, old_mah: Int, new_mah: Int) -> Bool {
  span = now.level - past.level
  if span.abs() < 400_000 or now.clock_ms - past.clock_ms > 86_400_000 { return false }
  measured_mah = (now.charge - past.charge) / (span * 3_600)
  new_mah == min(measured_mah, old_mah + (measured_mah - old_mah) / 4)
}

fn breaks_span(event: Event, outcome: Outcome?) -> Bool {
  is_cold = event is :reading(reading) and may_be_cold(reading)
  is_gap(event, outcome) or may_have_charged(event) or (is_cold and outcome is some(:taken(_)))
}

fn level_of(count: Int, capacity_mah: Int) -> Int { count / (capacity_mah * 3_600) }

// A remembered rest is one that was remembered before, or else the one that has just been reported.
proof fn marks_come_from_rests(battery: Gauge, event: Event) {
  claim if plain_step(battery.as_plain(), event) returns step {
    has_source(step.0.fullest, battery.as_plain(), event, step.0, step.1)
  }

  claim if plain_step(battery.as_plain(), event) returns step {
    has_source(step.0.emptiest, battery.as_plain(), event, step.0, step.1)
  }

  count_shows_level(battery, event)
}

proof fn capacity_comes_from_marks(battery: Gauge, event: Event) {
  spec before = battery.as_plain()
  claim if plain_step(before, event) returns step {
    if step.0.capacity_mah != before.capacity_mah {
      is_rest(step.1)
        and not breaks_span(event, step.1)
        and (measures(before.fullest, event, before.capacity_mah, step.0)
          or measures(before.emptiest, event, before.capacity_mah, step.0))
    }
  }

  count_shows_level(battery, event)
}

// A rest's level can be read back from the count that it leaves.
proof fn count_shows_level(battery: Gauge, event: Event) {
  claim if plain_step(battery.as_plain(), event) returns step {
    if is_rest(step.1) and event is :reading(reading) {
      level_of(step.0.nanocoulombs, step.0.capacity_mah)
        == rested_level(battery.as_plain(), reading)
    }
  }

  count_comes_from_level(battery, event)
}

proof fn count_comes_from_level(battery: Gauge, event: Event) {
  claim if plain_step(battery.as_plain(), event) returns step {
    if is_rest(step.1) and event is :reading(reading) {
      level = rested_level(battery.as_plain(), reading)
      1 <= step.0.capacity_mah <= 1_000_000
        and step.0.nanocoulombs == level * step.0.capacity_mah * 3_600
    }
  }
}

// The level that a rest gives, if it ends with this reading.
fn rested_level(before: PlainGauge, reading: Reading) -> Int {
  if before.parked_ms > 0 { return before.profile.level_at(reading.millivolts) }
  total = before.millivolt_ms + Int(reading.millivolts) * Int(reading.elapsed_ms)
  before.profile.level_at(total / (before.window_ms + Int(reading.elapsed_ms)))
}

spec fn has_source(
  mark: Mark?,
  before: PlainGauge,
  event: Event,
  after: PlainGauge,
  outcome: Outcome?,
) -> Bool {
  now = mark else return true
  is_new = is_rest(outcome)
    and now.level == level_of(after.nanocoulombs, after.capacity_mah)
    and now.moved == 0
    and now.age_ms == 0
  not breaks_span(event, outcome)
    and (is_new or follows(before.fullest, event, now) or follows(before.emptiest, event, now))
}

spec fn follows(mark: Mark?, event: Event, now: Mark) -> Bool {
  mark is some(past)
    and now.level == past.level
    and now.moved == past.moved + flow_of(event)
    and now.age_ms == past.age_ms + time_of(event)
}

spec fn measures(mark: Mark?, event: Event, old_mah: Int, after: PlainGauge) -> Bool {
  past = mark else return false
  span = level_of(after.nanocoulombs, after.capacity_mah) - past.level
  if span.abs() < 400_000 or past.age_ms + time_of(event) > 86_400_000 { return false }
  measured_mah = (past.moved + flow_of(event)) / (span * 3_600)
  after.capacity_mah == min(measured_mah, old_mah + (measured_mah - old_mah) / 4)
}

spec fn is_listed(mark: Mark?, rests: [PastRest], clock_ms: Int, charge: Int) -> Bool {
  known = mark else return true
  any past in rests {
    past.level == known.level
      and past.clock_ms == clock_ms - known.age_ms
      and past.charge == charge - known.moved
  }
}

// A cold spell of any length leaves the capacity as it was, even if the sensor drops out in it.
pub fn go_through_spell(edit battery: Gauge, readings: [Reading]) {
  claim if readings.all(each => may_be_cold(each)) {
    battery.capacity_mah == old battery.capacity_mah
  }

  for reading in readings {
    _ = battery.update(reading) catch _ { continue }
  }
}
