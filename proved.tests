// Runs each law on real gauges.
import ./gauge { lithium_30ah }
import ./plain/plain { PlainGauge }

type Step { elapsed_ms: u16, minutes: u8, milliamps: i16, is_quiet: Bool, celsius: i8, level: u8 }

fn Step.reading(self) -> Reading {
  Reading {
    elapsed_ms: u32(@minutes % 16) * 60_000 + u32(@elapsed_ms),
    microamps: i32(@milliamps) * if @is_quiet { 1 } else { 1_000 },
    millivolts: 21_000 + 32 * u32(@level),
    decicelsius: 100 + i16(@celsius),
    has_temperature: @minutes < 224,
  }
}

fn at_rest(elapsed_ms: u32) -> Reading {
  Reading { elapsed_ms, microamps: -10_000, millivolts: 28_000, decicelsius: 200 }
}

// A gauge that has rested, and then been through some steps.
fn gauge_after(steps: [Step]) -> Gauge {
  var battery = Gauge.new(lithium_30ah)
  for _ in 0..20 { _ = battery.update(at_rest(300_000)) }
  for step in steps { _ = battery.update(step.reading()) }
  battery
}

test "the laws on readings hold" (before: List<Step>, steps: List<Step>) {
  readings = steps.map(step => step.reading())
  var counting = gauge_after(before), cold = copy counting, loaded = copy counting
  _ = count_all(edit counting, readings)
  go_through_spell(edit cold, readings.filter(each => may_be_cold(each)))
  load = Reading { ..at_rest(5_000), microamps: -5_000_000 }
  later = (readings + List.filled(20, at_rest(300_000))).map(each => Event.reading(each))
  expect waits_again_after_load(loaded, load, later)

  // A gauge that never corrected its count would keep that law.
  expect loaded.update(load) == :counted
  expect later.count(event => is_rest(go_through(edit loaded, event))) > 0
}

test "the law on the cold holds" (steps: List<Step>, a: Decicelsius, b: Decicelsius, wild: Int) {
  battery = gauge_after(steps)
  for other in [b, wild, Int.min_value(), Int.max_value()] {
    expect colder_is_never_further(battery, a, other)
  }
}

test "the law on gaps holds" (steps: List<Step>, gap_ms: u32, air: Decicelsius) {
  expect gap_is_never_further(gauge_after(steps), gap_ms, air)
}

test "the law on loads holds, from below full and from above it" (steps: List<Step>, load: Step) {
  var battery = gauge_after(steps)
  _ = battery.update(Reading { ..at_rest(3_600_000), microamps: each(0, 10_000_000) })
  expect load_comes_off_range(battery, load.reading())
}

fn Step.event(self) -> Event {
  ms = u64(@reading().elapsed_ms)
  match @level % 32 {
    31 => :gap(ms)
    30 => :maybe_charged(16 * ms)
    28 | 29 => :parked(16 * ms)
    else => :reading(@reading())
  }
}

test "the laws on time off hold" (
  before: List<Step>,
  steps: List<Step>,
  lengths: (u64, u64),
  air: Decicelsius,
) {
  var battery = gauge_after([])
  for step in before { _ = go_through(edit battery, step.event()) }
  (is_parked, shift) = (each(false, true), each(0, 34, 41))
  (a, b) = (lengths.0 >> shift, lengths.1 >> shift)
  expect time_off_is_never_further(battery, is_parked, a, air)
  later = steps.map(step => step.event())
  expect splits_exactly(battery, is_parked, max(a, b), min(a, b), later, air)
}

test "the laws on charging hold, from below full and from above it" (
  steps: List<Step>,
  is_new_pack: Bool,
) {
  charge = Reading { ..at_rest(3_600_000), microamps: each(1_000_000, 10_000_000) }
  first: List<Event> = [:reading(at_rest(0)), :reading(charge)]
  events = first + steps.map(step => step.event())
  expect shows_only_kept_charge(lithium_30ah, is_new_pack, events)

  var battery = gauge_after([])
  for event in events {
    if event is :reading(reading) { expect charge_stops_at_allowance(battery, reading) }
    _ = go_through(edit battery, event)
  }
}

test "the law on wear holds" (outings: List<Outing>, days: u16) {
  var battery = Gauge.for_new_pack(lithium_30ah)
  for event in events_of(outings) { _ = go_through(edit battery, event) }
  battery.note_gap(u64(days % 1_500) * 86_400_000)
  expect is_sound_only_if_trusted(battery)
}

test "the law on the allowance holds" (outings: List<Outing>, steps: List<Step>) {
  var battery = Gauge.for_new_pack(lithium_30ah)
  for event in events_of(outings) + steps.map(step => step.event()) {
    expect ages_with_time_and_use(battery, event)
    _ = go_through(edit battery, event)
  }
}

test "the law on stale levels holds" (steps: List<Step>, gaps: List<u16>) {
  var events: List<Event> = [:reading(at_rest(0))]
  for ms in gaps { events.extend([:gap(5 * u64(ms)), :reading(at_rest(5_000))]) }
  expect shows_no_stale_level(lithium_30ah, true, events + steps.map(step => step.event()))
}

test "a restored gauge behaves as the saved one" (
  before: List<Step>,
  steps: List<Step>,
  gap_ms: u32,
  air: Decicelsius,
) {
  battery = gauge_after(before)
  later = steps.map(step => step.event())
  expect restores_exactly(battery, [], air) and restores_exactly(battery, later, air)
  expect starts_up_exactly(battery, gap_ms, later, air)
}

test "the laws on saved copies hold" (steps: List<Step>, at: u8, byte: u8) {
  battery = gauge_after(steps)
  expect restores_shortcuts(battery)
  expect refuses_changed_byte(battery, Int(at) % gauge.saved_size, byte, 0)
}

test "the plain gauge that a gauge stands for is the one that took the same readings" (
  steps: List<Step>,
) {
  var battery = Gauge.new(lithium_30ah), model = PlainGauge.new(lithium_30ah)
  for reading in List.filled(20, at_rest(300_000)) + steps.map(step => step.reading()) {
    plain_has_answers(battery, reading, u64(reading.elapsed_ms), 0)
    expect battery.update(reading) == model.update(reading)
    expect battery.as_plain() == model
  }
}

type Tenths = Int where 0 <= it <= 10
type Outing = trip(Tenths) | chill | drop_out | switch_off(u8) | glitch(u8) | park(u8) | plug_in(u8)

// The trips are those of a pack that holds 25 Ah, so that many of them measure it.
fn events_of(outings: [Outing]) -> List<Event> {
  var events: List<Event> = [:reading(at_rest(0))], tenths = 9
  for outing in outings {
    match outing {
      :trip(to) => {
        microamps = i32((to - replace(edit tenths, to)) * 2_500_000)
        events.push(:reading(Reading { ..at_rest(3_600_000), microamps }))
        millivolts = u32(lithium_30ah.rest_millivolts[to])
        for _ in 0..7 {
          events.push(:reading(Reading { ..at_rest(600_000), millivolts }))
        }
      }
      :chill => events.push(:reading(Reading { ..at_rest(1), decicelsius: 99 }))
      :drop_out => events.push(:reading(Reading { ..at_rest(1), has_temperature: false }))
      :switch_off(ms) => events.push(:gap(ms))
      :park(minutes) => events.push(:parked(u64(minutes) * 60_000))
      :plug_in(ms) => events.push(:maybe_charged(ms))
      :glitch(ms) => events.push(:reading(Reading { ..at_rest(ms), millivolts: 0 }))
    }
  }

  events
}

test "the laws on rests hold, on runs that do learn" (outings: List<Outing>, is_new_pack: Bool) {
  first: List<Outing> = [:trip(9), :trip(4)]
  var battery = Gauge.new(lithium_30ah)
  for event in events_of(first) { _ = go_through(edit battery, event) }
  expect 25_000 <= battery.capacity_mah < 25_100
  expect learns_only_between_rests(lithium_30ah, is_new_pack, events_of(first + outings))
  expect corrects_only_after_rest(lithium_30ah, is_new_pack, events_of(first + outings))
}

test "the laws on a missing temperature hold" (
  outings: List<Outing>,
  steps: List<Step>,
  real: Decicelsius,
) {
  first: List<Outing> = [:trip(9), :trip(4)]
  events = events_of(first + outings) + steps.map(step => step.event())
  expect keeps_last_temperature(lithium_30ah, false, events)
  expect rests_only_once_settled(lithium_30ah, false, events)

  var battery = Gauge.new(lithium_30ah)
  for event in events {
    if event is :reading(reading) {
      expect takes_pack_for_frozen(battery, reading) and loses_no_reading(battery, reading, real)
    }

    _ = go_through(edit battery, event)
  }
}
