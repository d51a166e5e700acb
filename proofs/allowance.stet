// The laws on how the allowance for ageing grows, and on when a pack is called sound.
part of proved

// The allowance is kept as a time, in which 30 days stand for 1%. So it's 40% at this.
const full_allowance_ms = 1_200 * 86_400_000

// All time adds to the allowance, and so does all that a load draws. Only an accepted measurement
// lowers it, and that clears it. A rest may raise it to the full 40%, for a pack that has
// collapsed.
pub fn ages_with_time_and_use(battery: Gauge, event: Event) -> Bool {
  claim result

  var later = battery
  proof plain_ages(battery, event)
  outcome = go_through(edit later, event)
  has_aged(battery.as_plain(), event, outcome, later.as_plain().ageing_ms)
}

proof fn plain_ages(battery: Gauge, event: Event) {
  claim if plain_step(battery.as_plain(), event) returns step {
    has_aged(battery.as_plain(), event, step.1, step.0.ageing_ms)
  }
}

fn has_aged(before: PlainGauge, event: Event, outcome: Outcome?, ageing_ms: Int) -> Bool {
  added_ms = match event {
    :reading(reading) => Int(reading.elapsed_ms) + use_ms(before, reading, outcome)
    :gap(ms) | :parked(ms) | :maybe_charged(ms) => Int(min(ms, full_allowance_ms))
  }

  due_ms = min(before.ageing_ms + added_ms, full_allowance_ms)
  match outcome {
    some(:taken(:relearned)) => ageing_ms == 0
    some(:taken(:corrected)) => ageing_ms == due_ms or ageing_ms == full_allowance_ms
    else => ageing_ms == due_ms
  }
}

// 24 discharges count as 30 days, so one counts as 30 hours.
fn use_ms(before: PlainGauge, reading: Reading, outcome: Outcome?) -> Int {
  is_load = reading.microamps < -before.profile.quiet_microamps
  if not is_load or outcome is not some(:taken(_)) { return 0 }
  (-flow_of(:reading(reading)) * 30).ceil_div(before.capacity_mah * 1_000)
}

// A pack is called sound just when the gauge can rely on over 60% of its rated capacity.
pub fn is_sound_only_if_trusted(battery: Gauge) -> Bool {
  claim result

  is_trusted = aged_capacity(battery.as_plain()) > battery.profile.rated_mah * 36_000_000 * 60
  (battery.wear() == :sound) == is_trusted
}

// The capacity in nanocoulombs, less the allowance for ageing, in which 30 days stand for 1%.
fn aged_capacity(model: PlainGauge) -> Int {
  millionths_lost = model.ageing_ms / (30 * 86_400_000 / 10_000)
  (1_000_000 - millionths_lost) * model.capacity_mah * 3_600
}
