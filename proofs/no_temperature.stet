// The laws on readings that have no temperature.
part of proved

// The gauge's temperature is always that of the last accepted reading that had one, or 0 °C if
// there has been none. With `restores_exactly`, that covers restarts too.
pub fn keeps_last_temperature(pack: Profile, is_new_pack: Bool, events: [Event]) -> Bool {
  claim result

  var battery = started(pack, is_new_pack), last = 0
  for event in events {
    invariant battery.decicelsius == last

    outcome = go_through(edit battery, event)
    if event is :reading(reading) and reading.has_temperature and outcome is some(:taken(_)) {
      last = Int(reading.decicelsius)
    }

    if battery.decicelsius != last { return false }
  }

  true
}

// A reading with no temperature does just what it would at -40 °C, except that the last temperature
// stands. So it waits at the slowest pace, measures nothing, and leaves no rest to measure from.
pub fn takes_pack_for_frozen(battery: Gauge, reading: Reading) -> Bool {
  claim result

  proof plain_takes_pack_for_frozen(battery, reading)
  var missing = battery, frozen = battery
  outcome = go_through(edit missing, :reading(Reading { ..reading, has_temperature: false }))
  expected = go_through(edit frozen, :reading(with_temperature(reading, -400)))
  outcome == expected
    and missing.as_plain() == with_last_standing(frozen.as_plain(), expected, battery.decicelsius)
}

proof fn plain_takes_pack_for_frozen(battery: Gauge, reading: Reading) {
  spec model = battery.as_plain()
  spec without = Event.reading(Reading { ..reading, has_temperature: false })
  spec at_coldest = Event.reading(with_temperature(reading, -400))
  claim if plain_step(model, without) returns missing
      and plain_step(model, at_coldest) returns frozen {
    missing.1 == frozen.1
  }

  claim if plain_step(model, without) returns missing
      and plain_step(model, at_coldest) returns frozen {
    if not is_rest(frozen.1) {
      missing.0 == with_last_standing(frozen.0, frozen.1, model.decicelsius)
    }
  }

  claim if plain_step(model, without) returns missing
      and plain_step(model, at_coldest) returns frozen {
    if is_rest(frozen.1) {
      missing.0 == with_last_standing(frozen.0, frozen.1, model.decicelsius)
    }
  }
}

fn with_last_standing(model: PlainGauge, outcome: Outcome?, last: Int) -> PlainGauge {
  if outcome is not some(:taken(_)) { return model }
  PlainGauge { ..model, decicelsius: last, has_temperature: false }
}

// Whatever the pack's real temperature was, the rider isn't left without a reading for want of it.
// It's only refused for a fault that it would have had anyway. A running count takes all of its
// charge, unless it's quiet and ends a rest, a guess relies on more, or no pack could hold that.
pub fn loses_no_reading(battery: Gauge, reading: Reading, real: Decicelsius) -> Bool {
  claim result

  var missing = battery, given = battery
  outcome = go_through(edit missing, :reading(Reading { ..reading, has_temperature: false }))
  expected = go_through(edit given, :reading(with_temperature(reading, real)))
  if outcome is some(:refused(_)) or expected is some(:refused(_)) { return outcome == expected }
  if battery.basis == :unknown { return true }
  exact = battery.nanocoulombs + flow_of(:reading(reading))
  match outcome {
    some(:taken(:counted)) => missing.nanocoulombs == exact and missing.percent() is not none
    some(:taken(:corrected)) => Int(reading.microamps).abs() <= battery.profile.quiet_microamps
    some(:taken(:guessed)) => missing.relied_on() > battery.relied_on()
    some(:taken(:lost)) => exact.abs() > 2_000_000 * 3_600_000_000
    else => false
  }
}

fn with_temperature(reading: Reading, temperature: Decicelsius) -> Reading {
  Reading { ..reading, decicelsius: i16(temperature), has_temperature: true }
}
