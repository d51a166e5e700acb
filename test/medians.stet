// Caution costs the riders in README.md's table no more than six points of the median that they had
// when only time added to the allowance for ageing.
import ../sim/chair { flattering }
import ../sim/diary { Diary, riders }

const medians_with_time_alone = [66, 63, 64, 67, 64, 48, 58, 54, 64]

fn main() {
  for i, habits in riders {
    shares = Diary.of(habits, flattering, seed: 1).forecasts
      .map(each => 100 * each.predicted_metres / max(each.real_metres, 1))
      .sorted()
    median = shares[shares.size / 2]
    if median < medians_with_time_alone[i] - 6 { panic("{habits.name}: the median is {median}%") }
  }
}
