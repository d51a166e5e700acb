// Why restoring undoes saving, for the laws in restoring.stet. It's part of the gauge, since it has
// to look inside one.
part of gauge

internal proof fn restore_undoes_save(battery: Gauge) {
  claim Gauge.restore(battery.profile, battery.save()) returns restored
    and restored.as_plain() == battery.as_plain()

  prove frame.unseal(battery.save()) == some(battery.words())

  words_read_back(battery, Prepared.new(battery.profile))
}

proof fn words_read_back(battery: Gauge, figures: Prepared) {
  require figures.is_for(battery.profile)

  claim from_words(battery.profile, figures, battery.words()) is some(restored)
    and restored.as_plain() == battery.as_plain()

  if Fields.from_words(battery.words()) is some(fields) {
    prove rest_in(fields) == some(battery.rest_now())
    prove marks_in(fields) == some(battery.marks_now())
    prove consumption_in(fields) == some(battery.consumption)
  }
}
