import ./chair { flattering }

test "a week's diary has four forecasts a day, and the chair beats each of them" {
  diary = Diary.of(riders[0], flattering, 1, day_count: 7)
  expect diary.forecasts.size == 28 and diary.strandings == 0
  expect diary.forecasts.all(each => 0 < each.predicted_metres <= each.real_metres)
}
