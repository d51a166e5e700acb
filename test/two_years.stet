// Runs each rider for two years, with sensors that err in each direction.
import ../sim/chair { flattering, gloomy }
import ../sim/diary { Diary, Forecast, Habits, riders }
import ../sim/judge { check }

// With flattering sensors, each rider's median prediction is at least this much of the real range.
const least_median_percents = [60, 57, 58, 61, 58, 42, 52, 48, 58]

fn main() {
  for i, habits in riders {
    // The last of these gives README.md's table.
    for (bias, seed) in [(flattering, 0), (gloomy, 1), (flattering, 1)] {
      diary = Diary.of(habits, bias, seed)
      name = "{habits.name}, {bias}, seed {seed}"
      check_safe(name, diary, habits)
      check_useful(name, diary.forecasts, habits)
      check_learned(name, diary.forecasts, habits)
      if bias == flattering {
        median = diary.median_percent()
        check(name, median >= least_median_percents[i], "the median is {median}%")
      }
    }
  }
}

fn check_safe(name: Str, diary: Diary, habits: Habits) {
  check(name, diary.readings == 12_614_400, "readings were missed")
  has_gaps = habits.is_switched_off or habits.readings_between_faults is not none
  check(name, (diary.missed > 10_000) == has_gaps, "the gaps weren't as planned")

  check(name, diary.strandings == 0, "the chair was stranded")
  are_kept = diary.forecasts.all(each => each.predicted_metres <= each.real_metres)
  check(name, are_kept, "a range was too long")
}

// A gauge that always said 0 would be safe. One that was off for its charge starts from a guess,
// which doubts 15% of the capacity, and one that's never measured allows for its use.
fn check_useful(name: Str, forecasts: [Forecast], habits: Habits) {
  least_percent = match habits.stops {
    :gap => if habits.is_switched_off { 40 } else { 60 }
    :maybe_charged => 45
    :parked => 55
  }

  predicted = forecasts.sum(each => each.predicted_metres)
  real = forecasts.sum(each => each.real_metres)
  check(name, predicted >= real * least_percent / 100, "the ranges are too short to be useful")
}

fn check_learned(name: Str, forecasts: [Forecast], habits: Habits) {
  // The cold strands up to 40% of the pack, so this would show if it were learned.
  is_never_low = forecasts.all(each => F64(each.learned_mah) > 0.95 * each.real_mah)
  check(name, is_never_low, "the learned capacity was too low")

  if habits.is_switched_off and habits.stops != :parked {
    // A gap or maybe-charged time follows every rest, so only the allowance for ageing keeps this
    // rider safe.
    is_unmeasured = forecasts.all(each => each.learned_mah == 30_000)
    check(name, is_unmeasured, "the capacity was measured across a gap or maybe-charged time")
  } else if habits.longest_km > 5.0 {
    last = forecasts[forecasts.size - 1]
    error = F64(last.learned_mah) / last.real_mah - 1.0
    check(name, error.abs() < 0.03, "the ageing wasn't learned")
  }
}
