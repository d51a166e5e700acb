// What one event does to the charge that's kept and relied on, for the laws on charging.
part of proved

proof fn only_excess_spills(battery: Gauge, event: Event) {
  spec before = battery.as_plain()
  claim if plain_step(before, event) returns step {
    if step.1 is some(:taken(:guessed | :corrected | :relearned)) {
      step.0.surplus == 0
    } else if step.1 is some(:taken(:counted)) {
      before.basis != :unknown
        and kept_by(step.0)
          == min(kept_by(before) + flow_of(event), step.0.capacity_mah * 3_600_000_000)
    } else {
      step.0.basis == :unknown or (before.basis != :unknown and kept_by(step.0) == kept_by(before))
    }
  }
}

proof fn counted_charge_is_doubted(battery: Gauge, reading: Reading) {
  claim if plain_step(battery.as_plain(), :reading(reading)) returns step {
    if step.1 is some(:taken(:counted)) and flow_of(:reading(reading)) > 0 {
      step.0.doubt == max(with_errors(battery, reading), kept_by(step.0) - aged_capacity(step.0))
    }
  }
}

proof fn voltage_allows_for_ageing(battery: Gauge, reading: Reading) {
  spec before = battery.as_plain()
  claim if plain_step(before, :reading(reading)) returns step {
    if step.1 is some(:taken(:guessed | :corrected | :relearned)) {
      kept_by(step.0) - step.0.doubt <= aged_capacity(step.0)
    }
  }
}

spec fn kept_by(model: PlainGauge) -> Int { model.nanocoulombs - model.surplus }
