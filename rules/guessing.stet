// Guessing the level from one voltage, when the pack may not have rested.
part of gauge

// A pack that has just come off its charger can read this much fuller than it is.
const guess_margin = 15 * percent

// Guesses the level if it's unknown, or the pack may have been charged. Returns none if there's a
// running count that should take the sample as usual.
inline fn Gauge.guess_if_due(edit self, sample: Sample) -> Update? {
  proved require @is_between_stretches()

  is_counting = @basis != :unknown
  if is_counting and not @is_guess_due { return none }

  // A charger hides the pack's own voltage. A load only lowers it, which errs on the safe side.
  if sample.microamps > @profile.quiet_microamps {
    if is_counting { return none }
    @rest = Rest {}
    return :waiting
  }

  @is_guess_due = false
  (level, error) = @level_and_error(sample.millivolts)
  margin = guess_margin + error
  sure_charge = charge_in(level - @doubtful_part(level, margin), @capacity_mah)
  if is_counting and sure_charge <= @relied_on() { return none }
  @set_level(:guessed, level, @capacity_mah, margin)
  @rest = Rest {}
  @marks = Marks {}
  :guessed
}
