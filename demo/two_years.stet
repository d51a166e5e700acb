// Shows how the predicted range compares with the real one over two simulated years.
import unicode
import ../sim/chair { flattering }
import ../sim/diary { Diary, Forecast, riders }

fn main() {
  diaries = riders.map(habits => Diary.of(habits, flattering, seed: 1))

  Console.print("The {riders[0].name}'s mean range on setting out, in periods of 60 days:\n")
  var periods: List<List<Text>> = [["day", "air", "predicted", "real", "learned", "real"]]
  for forecasts in diaries[0].forecasts.chunks_by(each => each.day / 60) {
    periods.push(period_row(forecasts))
  }

  Console.print(unicode.format_table(periods, List.filled(6, unicode.Align.right)))

  Console.print(
    "Each rider's {diaries[0].forecasts.size} predictions, as shares of the real range:\n"
  )
  var rows: List<List<Text>> = [
    ["rider", "median", "highest", "too long", "without air", "stranded"],
  ]
  for i, diary in diaries { rows.push(rider_row(riders[i].name, diary)) }
  Console.print(unicode.format_table(rows, [:left, :right, :right, :right, :right, :right]))
  Console.print(
    "\"Without air\" counts those that are too long if the outdoor temperature isn't given."
  )
}

fn period_row(forecasts: [Forecast]) -> List<Text> {
  count = F64(forecasts.size)
  [
    "{forecasts[0].day}",
    "{(forecasts.sum(each => each.air_celsius) / count).to_fixed(0)} °C",
    "{(F64(forecasts.sum(each => each.predicted_metres)) / count / 1e3).to_fixed(1)} km",
    "{(F64(forecasts.sum(each => each.real_metres)) / count / 1e3).to_fixed(1)} km",
    "{(F64(forecasts.sum(each => each.learned_mah)) / count / 1e3).to_fixed(1)} Ah",
    "{(forecasts.sum(each => each.real_mah) / count / 1e3).to_fixed(1)} Ah",
  ]
}

fn rider_row(name: Str, diary: Diary) -> List<Text> {
  forecasts = diary.forecasts
  [
    name,
    "{diary.median_percent()}%",
    "{diary.percents()[forecasts.size - 1]}%",
    "{forecasts.count(each => each.predicted_metres > each.real_metres)}",
    "{forecasts.count(each => each.plain_metres > each.real_metres)}",
    "{diary.strandings}",
  ]
}
