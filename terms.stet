// The terms that the gauge's claims are written in. They're there to check the code, so don't merge
// them with it.
part of gauge

spec fn is_possible(reading: Reading, profile: Profile) -> Bool {
  reading.elapsed_ms <= 3_600_000
    and -500_000_000 <= reading.microamps <= 500_000_000
    and profile.rest_millivolts[0] / 2 <= reading.millivolts
    and reading.millivolts <= min(profile.rest_millivolts[10] * 11 / 10, 120_000)
    and (not reading.has_temperature or -400 <= reading.decicelsius <= 850)
    and reading.millimetres <= 10_000 + 20 * reading.elapsed_ms
}

spec fn is_quiet(reading: Reading, profile: Profile) -> Bool {
  -profile.quiet_microamps <= reading.microamps <= profile.quiet_microamps
}

spec fn may_be_cold(reading: Reading) -> Bool {
  not reading.has_temperature or reading.decicelsius < 100
}

spec fn Gauge.is_between_stretches(self) -> Bool { @stretch.allowed_ms == 0 }

// Whether a running count has taken exactly the reading's charge. It needn't if the pack has
// rested, if it may have been charged and a guess relies on more, or if no pack could hold that
// much.
spec fn Gauge.has_kept_count(self, before: Gauge, reading: Reading, update: Update) -> Bool {
  exact = before.nanocoulombs + reading.microamps * reading.elapsed_ms
  if update == :counted and @nanocoulombs != exact { return false }
  if before.basis == :unknown { return true }
  match update {
    :counted => @basis == before.basis
    :corrected | :relearned => is_quiet(reading, @profile) and before.has_settled_by(reading)
    :lost => not (-max_charge <= exact <= max_charge)
    :guessed => before.is_guess_due and @relied_on() > before.relied_on()
    :waiting => false
  }
}

// The range as README.md gives it. This reads no shortcut, and has its own figures for the reserve.
spec fn Gauge.metres_due_at(self, temperature: Int) -> Int {
  if @basis == :unknown or temperature < -400 { return 0 }
  full = @capacity_mah * 3_600_000_000
  stranded = @profile.stranded_at(temperature) * @profile.rated_mah * 3_600
  usable = @relied_on() - stranded - full * 5 / 100
  recent = max(@consumption.short, @consumption.long)
  max(usable, 0) * 80 / 100 / max(recent, @profile.level_ground_mah_per_km * 3_600_000)
}

// This takes parked time at the fastest pace that the next reading could give it.
spec fn Gauge.settling(self) -> Int { @rest.settling + 4 * @rest.parked_ms }

// Whether the wait is over before this reading begins.
spec fn Gauge.has_settled_by(self, reading: Reading) -> Bool {
  colder = if reading.has_temperature and @has_temperature {
    min(@decicelsius, Int(reading.decicelsius))
  } else {
    -400
  }

  speed = if colder >= 100 { 4 } else if colder >= -50 { 2 } else { 1 }
  @rest.settling + speed * @rest.parked_ms >= rest.settling_needed
}

spec fn Gauge.recalls_no_rest(self) -> Bool { @marks.fullest is none and @marks.emptiest is none }

spec fn Gauge.level(self) -> Int { @nanocoulombs / (@capacity_mah * 3_600) }

spec fn Gauge.recalls_rest_far_from(self, level: Int) -> Bool {
  has_rest_far_from(@marks_now(), level)
}

spec fn has_rest_far_from(marks: Marks, level: Int) -> Bool {
  is_far(marks.fullest, level) or is_far(marks.emptiest, level)
}

spec fn is_far(mark: ageing.Mark?, level: Int) -> Bool {
  mark is some(past) and (level >= past.level + 400_000 or level <= past.level - 400_000)
}
