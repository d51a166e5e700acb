// Correcting the count from the voltage of a rested pack. core/rest.stet keeps the wait.
part of gauge

// A look is the first reading after parked time. It takes the place of any guess that's due.
inline fn Gauge.correct_by_look(edit self, look: Sample) -> Update {
  proved require @is_between_stretches()

  @is_guess_due = false

  // One voltage still has the noise that an average would take out.
  @correct(look.millivolts, doubted_millivolts: 2 * @profile.error_millivolts, is_warm(look))
}

// Sets the count from a rested pack's voltage, which may be too high by `doubted_millivolts`. The
// capacity is only measured if the pack is known to be warm.
fn Gauge.correct(
  edit self,
  millivolts: Millivolts,
  doubted_millivolts: Int,
  is_warm: Bool,
) -> Update {
  require 0 <= doubted_millivolts <= 2 * units.max_millivolts
  proved require @is_between_stretches()

  claim result is :corrected | :relearned
  claim @capacity_mah == old @capacity_mah or result == :relearned
  claim (@as_stored(), result)
    == (old self).as_stored().corrected_at(millivolts, doubted_millivolts, is_warm)
  claim @level() == @profile.level_at(millivolts)
  claim if result == :relearned { is_warm and has_rest_far_from(old @marks, @level()) }
  claim if not is_warm and (old self).recalls_no_rest() { @recalls_no_rest() }

  if @basis == :unknown or @trickle.spoils_span(@profile) { @marks = Marks {} }
  (level, error) = @level_and_error(millivolts)
  can_measure = is_warm
    and error <= ageing.most_level_error
    and @profile.level_at(millivolts + @profile.error_millivolts) - level <= ageing.most_level_error
  relearned_mah = if can_measure { @relearn(level) } else { none }
  margin = (level - @profile.level_at(millivolts - doubted_millivolts)).abs()
  @set_level(:rested, level, relearned_mah else @capacity_mah, margin)
  if relearned_mah is none { :corrected } else { :relearned }
}
