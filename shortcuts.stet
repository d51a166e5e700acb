// The fast path. Nearly every reading is an ordinary one, which only meets a few limits and adds to
// a few sums (core/stretch.stet). Nothing here is a rule of its own: it's all proved to give what
// the plain gauge's rules do.
part of gauge

// What every counted reading changes.
data Totals { count: Nanocoulombs, doubt: Doubt, temperature: Decicelsius }

// Does what `take_in_full` would with an ordinary reading, but leaves the totals for the caller to
// store. With any other reading, it changes nothing and returns none. Nearly all of the gauge's
// time is spent here, so each comparison stands for as many rules as it can, and their order keeps
// few values in registers.
//
// A reading that changes the percentage, finishes a leg or charges a pack that may be full needn't
// end the stretch, but is only taken with `may_change_readout`, so that the usual copy of this code
// stays short.
inline fn Gauge.take_if_ordinary(edit self, reading: Reading, may_change_readout: Bool) -> Totals? {
  claim if result is some(totals) {
    @as_plain_with(totals) == (old self).as_plain().after(reading)
      and (old self).as_plain().outcome_of(reading) == :taken(:counted)
  } else {
    self == old self
  }

  claim if result is some(totals) { @stretch.could_reach(totals.count) }
  claim if result is some(totals) { may_change_readout or @band.has(totals.count) }

  elapsed_ms = Int(reading.elapsed_ms)
  if elapsed_ms >= @stretch.left_ms { return none }
  size = Int(reading.microamps).abs()
  var doubt = try Doubt.of(@doubt + @prepared.doubt_from(size, elapsed_ms))
  count = @nanocoulombs + Int(reading.microamps) * elapsed_ms
  if not @band.has(count) and not (may_change_readout and count.abs() <= max_charge) { return none }
  prove @stretch.least_trusted <= trusted_charge(@capacity_mah, later_by(@ageing_now(), elapsed_ms))
  if count - @surplus - doubt > @stretch.least_trusted {
    if not may_change_readout { return none }
    doubt = max(doubt, @least_doubt_at(count, later_by(@ageing_now(), elapsed_ms)))
  }

  if not could_travel(reading.millimetres, elapsed_ms) { return none }
  if not reading.has_temperature { return none }
  temperature = Int(reading.decicelsius)
  if not (@stretch.least_decicelsius <= temperature <= 850) { return none }

  if size <= @stretch.settled_microamps {
    if not @prepared.could_read(reading.millivolts) { return none }
    @stretch.left_ms -= elapsed_ms
    @stretch.millivolt_ms += Int(reading.millivolts) * elapsed_ms
  } else if not @prepared.could_read(reading.millivolts) {
    return none
  } else if size <= @profile.quiet_microamps {
    settling = @rest.settling + rest.settling_in(elapsed_ms, temperature)
    if settling >= rest.settling_needed { return none }
    @stretch.left_ms -= elapsed_ms
    @rest.settling = settling
  } else {
    if size > @stretch.load_microamps { return none }
    if not consumption.is_on_charger(reading.microamps, reading.millimetres) {
      used = @nanocoulombs - count
      ageing_ms = worn_by(@ageing_ms, max(used, 0), @capacity_mah)
      if ageing_ms > @stretch.most_ageing_ms { return none }
      if may_change_readout {
        @travel(used, reading.millimetres)
      } else if not @consumption.extend_leg(
        used, reading.millimetres, @profile.hard_going_mah_per_km,
      ) {
        return none
      }

      @ageing_ms = ageing_ms
      @trickle.note_use()
    } else if @is_full_at(reading.millivolts, count) {
      if not may_change_readout { return none }
      @trickle.add(size, elapsed_ms, @rest.quiet_ms(), @profile)
    }

    @stretch.left_ms -= elapsed_ms
    @rest.settling = 0
  }

  Totals { count, doubt, temperature }
}

// This has no vector code. It says `simd` because such a function is never inlined, which keeps it
// out of the caller's loop.
simd fn Gauge.take_unusual(edit self, reading: Reading) -> Update fails Fault {
  spec expected = (old self).as_plain().outcome_of(reading)
  claim @as_plain() == (old self).as_plain().after(reading)
  claim if succeeds { expected == :taken(result) }
  claim if fails Fault(fault) { expected == :refused(fault) }

  // These spare `update` a long search.
  claim if may_be_cold(reading) and succeeds { @recalls_no_rest() }
  claim @capacity_mah == old @capacity_mah or (succeeds and result == :relearned)
  claim if succeeds { @has_kept_count(old self, reading, result) }

  if @take_if_ordinary(reading, may_change_readout: true) is some(totals) {
    (@doubt, @decicelsius) = (totals.doubt, totals.temperature)
    @count_to(totals.count)
    return :counted
  }

  if fault_in(reading, @prepared) is some(fault) {
    @note_gap(u64(reading.elapsed_ms))
    fail fault
  }

  @end_stretch()
  update = @take_in_full(reading)
  @start_stretch()
  update
}

inline fn Gauge.end_stretch(edit self) {
  (@ageing_ms, @marks, @rest) = (@ageing_now(), @marks_now(), @rest_now())
  @stretch = Stretch {}
}

inline fn Gauge.start_stretch(edit self) {
  if @basis == :unknown or @is_guess_due or not @has_temperature {
    @stretch = Stretch { first_count: @nanocoulombs }
  } else {
    most_ageing_ms = later_by(@ageing_ms, stretch.most_use_ms)
    @stretch = Stretch.new(
      @nanocoulombs,
      @rest,
      @marks,
      @profile.quiet_microamps,
      most_ageing_ms,
      least_trusted: trusted_in_an_hour(@capacity_mah, most_ageing_ms),
    )
  }
}

// No stretch lasts longer than an hour.
inline fn trusted_in_an_hour(capacity: MilliampHours, ageing_ms: AgeingTime) -> Nanocoulombs {
  trusted_charge(capacity, later_by(ageing_ms, units.hour))
}

inline fn Gauge.ageing_now(self) -> AgeingTime { later_by(@ageing_ms, @stretch.elapsed_ms()) }

inline fn Gauge.marks_now(self) -> Marks {
  var marks = @marks
  marks.advance(@nanocoulombs - @stretch.first_count, @stretch.elapsed_ms())
  marks
}

inline fn Gauge.rest_now(self) -> Rest { @stretch.rest_after(@rest) }

// The same gauge at the start of a new stretch, with its shortcuts worked out afresh. That's how a
// restored one starts.
internal fn Gauge.caught_up(self) -> Gauge {
  var gauge = self
  gauge.end_stretch()
  gauge.prepared = Prepared.new(@profile)
  gauge.pace = pace_for(@consumption, @profile, gauge.prepared)
  gauge.band = band_for(@basis, @nanocoulombs, @surplus, @capacity_mah)
  gauge.start_stretch()
  gauge
}

inline fn pace_for(usage: Consumption, profile: Profile, figures: Prepared) -> Pace {
  if not figures.has_exact_lines { return Pace {} }
  Pace.at(usage.expected(profile.level_ground_mah_per_km))
}

inline fn band_for(
  basis: Basis,
  count: Nanocoulombs,
  surplus: Surplus,
  capacity: MilliampHours,
) -> Band {
  if basis == :unknown { Band {} } else { Band.around(count, surplus, capacity) }
}
