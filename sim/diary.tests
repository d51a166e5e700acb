import ./chair { flattering }

test "a week's diary has four forecasts a day, and the chair beats each of them" {
  diary = Diary.of(riders[0], flattering, 1, day_count: 7)
  expect diary.forecasts.size == 28 and diary.strandings == 0
  expect diary.forecasts.all(each => 0 < each.predicted_metres <= each.real_metres)
}

test "the chair also beats each forecast in a week with gaps or time off" {
  name = each("switched off", "parked stops", "maybe charged", "loose wire")
  habits = riders.first_where(rider => rider.name == name) else panic("no such rider")
  diary = Diary.of(habits, flattering, 1, day_count: 7)
  expect diary.missed > 100 and diary.forecasts.size == 28 and diary.strandings == 0
  expect diary.forecasts.all(each => each.predicted_metres <= each.real_metres)
  expect diary.forecasts.count(each => each.predicted_metres > 0) >= 24
}
