// The laws on reporting time switched off, and on how long a level outlasts that and gaps.
part of proved

fn report(edit battery: Gauge, is_parked: Bool, ms: u64) {
  if is_parked { battery.note_parked(ms) } else { battery.note_maybe_charged(ms) }
}

fn restarted(battery: Gauge) -> Gauge? {
  claim result is some(restored) and restored.as_plain() == battery.as_plain()

  proof gauge.restore_undoes_save(battery)
  Gauge.restore(battery.profile, battery.save()) catch _ { return none }
}

// The report itself never makes the gauge promise more, and leaves the count and the capacity
// alone.
pub fn time_off_is_never_further(battery: Gauge, is_parked: Bool, ms: u64, air: Int) -> Bool {
  claim result

  var later = battery
  report(edit later, is_parked, ms)
  later.range_metres_in(air) <= battery.range_metres_in(air)
    and later.nanocoulombs == battery.nanocoulombs
    and later.capacity_mah == battery.capacity_mah
    and (ms > 0 or later == battery)
}

// No caller can tell two reports with a restart between them from one of their total, now or later.
// With `restores_exactly`, that covers any number of reports and restarts.
pub fn splits_exactly(
  battery: Gauge,
  is_parked: Bool,
  total_ms: u64,
  first_ms: u64,
  later: [Event],
  air: Int,
) -> Bool {
  require first_ms <= total_ms

  claim result

  proof plain_splits_exactly(battery, total_ms, first_ms)
  var whole = battery, part = battery
  report(edit whole, is_parked, total_ms)
  report(edit part, is_parked, first_ms)
  var split = restarted(part) else return false
  report(edit split, is_parked, total_ms - first_ms)
  behave_alike(split, whole, later, air)
}

proof fn plain_splits_exactly(battery: Gauge, total_ms: u64, first_ms: u64) {
  require first_ms <= total_ms

  spec model = battery.as_plain()
  claim model.after_parked(first_ms).after_parked(total_ms - first_ms)
    == model.after_parked(total_ms)
  claim model.after_maybe_charged(first_ms).after_maybe_charged(total_ms - first_ms)
    == model.after_maybe_charged(total_ms)
}

// However the gaps and the time off fall, no percentage is shown once the chair could have used
// more than 15% of the capacity unseen since the voltage last gave the level.
pub fn shows_no_stale_level(pack: Profile, is_new_pack: Bool, events: [Event]) -> Bool {
  claim result

  var battery = started(pack, is_new_pack), unseen: i128 = 0
  for event in events {
    invariant battery.profile == pack and has_missed(battery.as_plain(), unseen)

    proof misses_nothing_else(battery, event, unseen)
    outcome = go_through(edit battery, event)
    unseen = unseen_after(unseen, event, outcome, pack)
    if battery.percent() is not none and unseen > battery.capacity_mah * 3_600_000_000 * 15 / 100 {
      return false
    }
  }

  true
}

fn unseen_after(unseen: i128, event: Event, outcome: Outcome?, pack: Profile) -> i128 {
  if outcome is some(:taken(:guessed | :corrected | :relearned)) { return 0 }
  if is_gap(event, outcome) { return unseen + i128(length_of(event)) * pack.peak_microamps }
  if event is :parked(ms) | :maybe_charged(ms) { return unseen + i128(ms) * pack.drift_microamps }
  unseen
}

proof fn misses_nothing_else(battery: Gauge, event: Event, unseen: i128) {
  require has_missed(battery.as_plain(), unseen)

  claim if plain_step(battery.as_plain(), event) returns step {
    has_missed(step.0, unseen_after(unseen, event, step.1, battery.profile))
  }
}

spec fn has_missed(model: PlainGauge, unseen: i128) -> Bool {
  model.basis == :unknown or model.unseen == unseen <= model.capacity_mah * 540_000_000
}

// The gauge takes a gap of over 1,200 days as one of that length.
fn length_of(event: Event) -> Int {
  if event is :gap(ms) { Int(min(ms, 1_200 * 86_400_000)) } else { time_of(event) }
}
