// Runs each rider for two years, with sensors that err in each direction.
import ../sim/chair { flattering, gloomy }
import ../sim/diary { Diary, riders }

fn main() {
  for habits in riders {
    for seed, bias in [flattering, gloomy] {
      diary = Diary.of(habits, bias, seed)
      forecasts = diary.forecasts
      check(diary.readings == 12_614_400, "{habits.name}: readings were missed")
      check(diary.strandings == 0, "{habits.name}: the chair was stranded")
      check(
        forecasts.all(each => each.predicted_metres <= each.real_metres),
        "{habits.name}: a range was too long",
      )

      has_gaps = habits.is_switched_off or habits.readings_between_faults is not none
      check((diary.missed > 10_000) == has_gaps, "{habits.name}: the gaps weren't as planned")

      // A gauge that always said 0 would pass those. One that was off for its charge starts from a
      // guess, which doubts 15% of the capacity, and one that's never measured allows for its use.
      least_percent = match habits.stops {
        :gap => if habits.is_switched_off { 40 } else { 60 }
        :maybe_charged => 45
        :parked => 55
      }

      predicted = forecasts.sum(each => each.predicted_metres)
      real = forecasts.sum(each => each.real_metres)
      check(
        predicted >= real * least_percent / 100,
        "{habits.name}: the ranges are too short to be useful",
      )

      // The cold strands up to 40% of the pack, so this would show if it were learned.
      check(
        forecasts.all(each => F64(each.learned_mah) > 0.95 * each.real_mah),
        "{habits.name}: the learned capacity was too low",
      )

      if habits.is_switched_off and habits.stops != :parked {
        // A gap or maybe-charged time follows every rest, so only the allowance for ageing keeps
        // this rider safe.
        check(
          forecasts.all(each => each.learned_mah == 30_000),
          "{habits.name}: the capacity was measured across a gap or maybe-charged time",
        )
      } else if habits.longest_km > 5.0 {
        error = F64(forecasts[forecasts.size - 1].learned_mah)
            / forecasts[forecasts.size - 1].real_mah
          - 1.0
        check(error.abs() < 0.03, "{habits.name}: the ageing wasn't learned")
      }
    }
  }
}

fn check(holds: Bool, complaint: Str) {
  if not holds { panic("{complaint}") }
}
