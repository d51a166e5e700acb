// What a gauge stands for: the plain gauge that has taken each of the same readings in full. Only
// claims and tests use this.
part of gauge

import ./plain/plain { Outcome, PlainGauge }

// This catches up as the gauge itself does. A slip there can't hide, since `update` and the `note_`
// methods are proved to move the result just as the plain gauge's own rules do, from the same
// start.
internal fn Gauge.as_plain(self) -> PlainGauge {
  @plain_with(@rest_now(), @marks_now(), @ageing_now())
}

// The same, for a gauge that has yet to store these totals.
fn Gauge.as_plain_with(self, totals: Totals) -> PlainGauge {
  var marks = @marks
  marks.advance(totals.count - @stretch.first_count, @stretch.elapsed_ms())
  PlainGauge {
    ..@plain_with(@rest_now(), marks, @ageing_now()),
    nanocoulombs: totals.count,
    surplus: surplus_at(totals.count, @surplus, @capacity_mah),
    doubt: totals.doubt,
    decicelsius: totals.temperature,
  }
}

// The same, for a gauge that has caught up and not yet started its next stretch.
fn Gauge.as_stored(self) -> PlainGauge { @plain_with(@rest, @marks, @ageing_ms) }

fn Gauge.plain_with(self, pause: Rest, marks: Marks, ageing_ms: AgeingTime) -> PlainGauge {
  PlainGauge {
    profile: @profile,
    basis: @basis,
    nanocoulombs: @nanocoulombs,
    surplus: @surplus,
    doubt: @doubt,
    unseen: @unseen,
    trickle_stage: Int(@trickle.stage),
    steady_trickle: @trickle.steady,
    fitful_trickle: @trickle.fitful,
    is_guess_due: @is_guess_due,
    capacity_mah: @capacity_mah,
    decicelsius: @decicelsius,
    has_temperature: @has_temperature,
    ageing_ms,
    settling: pause.settling,
    parked_ms: pause.parked_ms,
    window_ms: pause.window_ms,
    millivolt_ms: pause.millivolt_ms,
    fullest: plain_mark(marks.fullest),
    emptiest: plain_mark(marks.emptiest),
    short_rate: @consumption.short,
    long_rate: @consumption.long,
    leg_used: @consumption.leg_used,
    leg_mm: @consumption.leg_mm,
    stop_used: @consumption.stop_used,
  }
}

fn plain_mark(mark: ageing.Mark?) -> plain.Mark? {
  past = try mark
  plain.Mark { level: past.level, moved: past.moved, age_ms: past.age_ms }
}
