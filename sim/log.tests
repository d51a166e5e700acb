test "each day is whole, and has one to three hours of driving" {
  var logger = Logger.new(1)
  for _ in 0..3 {
    logger.next_day()
    expect logger.entries.size == steps_per_day
    driving = logger.entries.count(each => each.reading.millimetres > 0)
    expect steps_per_hour <= driving <= 3 * steps_per_hour
  }
}
