// How a reading is taken in full. Each step is in the file for its rule.
part of gauge

// All of the rules for a possible reading, in the order that they apply.
inline fn Gauge.take_in_full(edit self, reading: Reading) -> Update {
  proved require @is_between_stretches() and is_possible(reading, @profile)

  claim @as_stored() == (old self).as_stored().after(reading)
  claim (old self).as_stored().outcome_of(reading) == :taken(result)

  // These spare `take_unusual` a long search.
  claim if may_be_cold(reading) { @recalls_no_rest() and result != :relearned }
  claim @capacity_mah == old @capacity_mah or result == :relearned
  claim @has_kept_count(old self, reading, result)

  sample = Sample.from(reading)
  is_resting = sample.microamps.abs() <= @profile.quiet_microamps

  // Parked time needs the temperature from before it, so it's dealt with first.
  has_rested_parked = @rest.parked_ms > 0 and @rest.end_parking(@coldest_while_parked(sample))
  @note_temperature(sample)
  @ageing_ms = @ageing_after(sample)
  extend_span(edit @marks, sample)

  if not is_resting {
    @note_trickle(sample)
    @rest = Rest {}
  } else if has_rested_parked {
    return @correct_by_look(sample)
  }

  if @basis == :unknown or @is_guess_due {
    if not @is_hidden_by_charge(sample) {
      @is_guess_due = false
      guess = @guess_at(sample.millivolts)
      if @is_worth_taking(guess) { return @take_guess(guess) }
    } else if @basis == :unknown {
      return :waiting
    }
  }

  if not is_resting {
    @note_use(sample)
  } else if @rest.extend(sample) is some(millivolts) {
    return @correct(millivolts, doubted_millivolts: @profile.error_millivolts, is_warm(sample))
  }

  @count(sample)
}
