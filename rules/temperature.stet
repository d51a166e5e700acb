// The last temperature, and what's assumed of a pack while it has none.
part of gauge

// If the sample has no temperature, the last one stands.
inline fn Gauge.note_temperature(edit self, sample: Sample) {
  proved require @is_between_stretches()

  @decicelsius = sample.temperature else @decicelsius
  @has_temperature = sample.temperature is not none
}

// Parked time goes by the colder of the accepted readings on either side of it.
inline fn Gauge.coldest_while_parked(self, next: Sample) -> Decicelsius {
  earlier = if @has_temperature { @decicelsius } else { none }
  min(coldest(earlier), coldest(next.temperature))
}

// Whether the pack is surely warm enough to measure.
inline fn is_warm(sample: Sample) -> Bool {
  coldest(sample.temperature) >= ageing.least_decicelsius
}
