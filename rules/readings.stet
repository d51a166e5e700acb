// How a reading is taken in full. Each step is in the file for its rule.
part of gauge

// All of the rules for a possible reading, in the order that they apply.
inline fn Gauge.take_in_full(edit self, reading: Reading) -> Update {
  proved require @is_between_stretches() and is_possible(reading, @profile)

  claim @as_stored() == (old self).as_stored().after(reading)
  claim (old self).as_stored().outcome_of(reading) == :taken(result)

  // These spare `take_unusual` a long search.
  claim if may_be_cold(reading) { @recalls_no_rest() and result != :relearned }
  claim @capacity_mah == old @capacity_mah or result == :relearned
  claim @has_kept_count(old self, reading, result)

  sample = Sample.from(reading)
  is_resting = sample.microamps.abs() <= @profile.quiet_microamps

  // Parked time needs the temperature from before it, so it's dealt with first.
  has_rested_parked = @end_parking(sample)
  @note_temperature(sample)
  @add_ageing(sample, is_resting)
  @extend_span(sample)

  if is_resting and has_rested_parked { return @correct_by_look(sample) }
  if @guess_if_due(sample) is some(update) { return update }
  if not is_resting {
    @note_current(sample)
  } else if @rest.extend(sample) is some(millivolts) {
    return @correct(millivolts, doubted_millivolts: @profile.error_millivolts, is_warm(sample))
  }

  @count(sample)
}

// Takes a current that's more than quiet, which is either consumption or a charger's.
inline fn Gauge.note_current(edit self, sample: Sample) {
  proved require @is_between_stretches()

  if not consumption.is_on_charger(sample.microamps, sample.millimetres) {
    @travel(-sample.flow(), sample.millimetres)
    @trickle.note_use()
  } else if @is_full_at(sample.millivolts, @nanocoulombs + sample.flow()) {
    @trickle.add(sample.microamps, sample.elapsed_ms, @rest.quiet_ms(), @profile)
  }

  @rest = Rest {}
}
