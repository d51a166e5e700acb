// The laws on counting, and on what charging adds to the charge that's kept and relied on.
part of proved

// However many readings are counted, the count moves by exactly their total charge.
pub fn count_all(edit battery: Gauge, readings: [Reading]) -> Bool {
  claim if result {
    battery.nanocoulombs
      == old battery.nanocoulombs + readings.sum(each => each.microamps * each.elapsed_ms)
  }

  for reading in readings {
    update = battery.update(reading) catch _ { return false }
    if update != :counted { return false }
  }

  true
}

// An onlooker pours each counted charge into a tank of the pack's size, which spills what it can't
// hold. The percentage and the range always go by what's in that tank. So what was spilled never
// holds them up, and what's put back after a drive counts.
pub fn shows_only_kept_charge(pack: Profile, is_new_pack: Bool, events: [Event]) -> Bool {
  claim result

  var battery = started(pack, is_new_pack), tank = 0
  for event in events {
    invariant battery.basis == :unknown or battery.relied_on() == tank - battery.doubt

    proof only_excess_spills(battery, event)
    outcome = go_through(edit battery, event)
    full = battery.capacity_mah * 3_600_000_000
    if outcome is some(:taken(:guessed | :corrected | :relearned)) {
      tank = battery.nanocoulombs
    } else if outcome is some(:taken(:counted)) {
      tank = min(tank + flow_of(event), full)
    }

    shown = battery.percent() else continue
    if shown != max(100 * tank / full, 0) { return false }
    if battery.relied_on() != tank - battery.doubt { return false }
  }

  true
}

// Charge going in never leaves the range relying on more than the pack may have aged to. The doubt
// grows for the sensors' errors, and by no more than that unless it's to keep to this limit.
pub fn charge_stops_at_allowance(battery: Gauge, reading: Reading) -> Bool {
  claim result

  var later = battery
  proof counted_charge_is_doubted(battery, reading)
  proof voltage_allows_for_ageing(battery, reading)
  outcome = go_through(edit later, :reading(reading))
  flow = flow_of(:reading(reading))
  if flow <= 0 or outcome is not some(:taken(_)) or later.basis == :unknown { return true }
  limit = aged_capacity(later.as_plain())
  if later.relied_on() > limit { return false }
  if outcome is not some(:taken(:counted)) { return true }
  due = with_errors(battery, reading)
  later.doubt == due or (later.doubt > due and later.relied_on() == limit)
}

// The doubt, with what the current sensor's drift and scale could add in one reading.
fn with_errors(battery: Gauge, reading: Reading) -> Int {
  drift = battery.profile.drift_microamps * Int(reading.elapsed_ms)
  scale = flow_of(:reading(reading)).abs().ceil_div(50)
  min(battery.doubt + drift + scale, 2_000_000 * 3_600_000_000)
}

proof fn only_excess_spills(battery: Gauge, event: Event) {
  spec before = battery.as_plain()
  claim if plain_step(before, event) returns step {
    if step.1 is some(:taken(:guessed | :corrected | :relearned)) {
      step.0.surplus == 0
    } else if step.1 is some(:taken(:counted)) {
      before.basis != :unknown
        and kept_by(step.0)
          == min(kept_by(before) + flow_of(event), step.0.capacity_mah * 3_600_000_000)
    } else {
      step.0.basis == :unknown or (before.basis != :unknown and kept_by(step.0) == kept_by(before))
    }
  }
}

proof fn counted_charge_is_doubted(battery: Gauge, reading: Reading) {
  claim if plain_step(battery.as_plain(), :reading(reading)) returns step {
    if step.1 is some(:taken(:counted)) and flow_of(:reading(reading)) > 0 {
      step.0.doubt == max(with_errors(battery, reading), kept_by(step.0) - aged_capacity(step.0))
    }
  }
}

proof fn voltage_allows_for_ageing(battery: Gauge, reading: Reading) {
  spec before = battery.as_plain()
  claim if plain_step(before, :reading(reading)) returns step {
    if step.1 is some(:taken(:guessed | :corrected | :relearned)) {
      kept_by(step.0) - step.0.doubt <= aged_capacity(step.0)
    }
  }
}

spec fn kept_by(model: PlainGauge) -> Int { model.nanocoulombs - model.surplus }
