// Guessing the level from one voltage, when the pack may not have rested.
part of gauge

// A pack that has just come off its charger can read this much fuller than it is.
const guess_margin = 15 * percent

type Margin = Int where 0 <= it <= 2 * whole

// A level that one voltage gave, and how much too high it may be.
data Guess { level: Share, margin: Margin }

// A charger hides the pack's own voltage. A load only lowers it, which errs on the safe side.
inline fn Gauge.is_hidden_by_charge(self, sample: Sample) -> Bool {
  sample.microamps > @profile.quiet_microamps
}

fn Gauge.guess_at(self, millivolts: Millivolts) -> Guess {
  (level, error) = @level_and_error(millivolts)
  Guess { level, margin: guess_margin + error }
}

// A guess only replaces a running count if it relies on more charge.
inline fn Gauge.is_worth_taking(self, guess: Guess) -> Bool {
  sure_level = guess.level - @doubtful_part(guess.level, guess.margin)
  @basis == :unknown or charge_in(sure_level, @capacity_mah) > @relied_on()
}

inline fn Gauge.take_guess(edit self, guess: Guess) -> Update {
  proved require @is_between_stretches()

  @set_level(:guessed, guess.level, @capacity_mah, guess.margin)
  @rest = Rest {}
  @marks = Marks {}
  :guessed
}
