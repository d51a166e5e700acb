// Saving a gauge, and restoring it. core/layout.stet says which word holds each field.
part of gauge

import ./core/ageing { Mark, MarkAge }
import ./core/consumption { LegDistance, Rate, StopCharge }
import ./core/frame
import ./core/layout { Field, Fields }
import ./core/rest { Settling, WaitTime, WindowTime }
import ./core/trickle { Fitful, Stage, Steady }
import ./core/units { nanocoulombs_per_mah }

pub const saved_size = 172

// Why a saved copy wasn't restored.
pub table Refusal | message: Str {
  damaged         | "the saved state is damaged"
  other_format    | "the saved state is from another version of the gauge"
  other_profile   | "the saved state is for another profile"
}

pub Refusal is Shown {
  fn text(self) -> Text { @message }
}

// All of the gauge's state but its profile, which is only fingerprinted.
pub fn Gauge.save(self) -> [u8; saved_size] {
  claim never allocates
  claim never panics
  claim frame.is_intact(result)

  frame.seal(@words())
}

// Returns exactly the gauge that was saved. Report any time since then next, by `note_gap`,
// `note_parked` or `note_maybe_charged`.
pub fn Gauge.restore(profile: Profile, saved: [u8]) -> Gauge fails Refusal {
  claim never allocates
  claim never panics

  words = frame.unseal(saved) else fail :damaged
  if words[Field.format_tag.word] != frame.format_tag { fail :other_format }
  figures = Prepared.new(profile)
  if words[Field.fingerprint.word] != Int(figures.fingerprint) { fail :other_profile }
  from_words(profile, figures, words) else fail :damaged
}

// The usual way to start up. It carries on from a good copy, and otherwise starts again with a
// cautious gauge. `ms_since_saved` is taken as a gap, so leave out any time off that you go on to
// report.
pub fn Gauge.restore_or_new(profile: Profile, saved: [u8], ms_since_saved: u64) -> Gauge {
  claim never allocates
  claim never panics
  claim if not frame.is_intact(saved) { result == Gauge.new(profile) }

  var gauge = Gauge.restore(profile, saved) catch _ { return Gauge.new(profile) }
  gauge.note_gap(ms_since_saved)
  gauge
}

fn Gauge.words(self) -> frame.Words {
  (pause, marks) = (@rest_now(), @marks_now())
  var fields = Fields.new()
  fields.put(:format_tag, frame.format_tag)
  fields.put(:fingerprint, @prepared.fingerprint)
  fields.put(:basis, Int(@basis))
  fields.put(:nanocoulombs, @nanocoulombs)
  fields.put(:surplus, @surplus)
  fields.put(:doubt, @doubt)
  fields.put(:unseen, @unseen)
  fields.put(:trickle_stage, Int(@trickle.stage))
  fields.put(:steady_trickle, @trickle.steady)
  fields.put(:fitful_trickle, @trickle.fitful)
  fields.put(:is_guess_due, Int(@is_guess_due))
  fields.put(:capacity_mah, @capacity_mah)
  fields.put(:above_coldest, @decicelsius - units.min_decicelsius)
  fields.put(:lacks_temperature, Int(not @has_temperature))
  fields.put(:ageing_ms, @ageing_now())

  fields.put(:settling, pause.settling)
  fields.put(:parked_ms, pause.parked_ms)
  fields.put(:window_ms, pause.window_ms)
  fields.put(:millivolt_ms, pause.millivolt_ms)

  fields.put(:fullest_level, marks.fullest?.level else no_mark)
  fields.put(:fullest_moved, marks.fullest?.moved else 0)
  fields.put(:fullest_age_ms, marks.fullest?.age_ms else 0)
  fields.put(:emptiest_level, marks.emptiest?.level else no_mark)
  fields.put(:emptiest_moved, marks.emptiest?.moved else 0)
  fields.put(:emptiest_age_ms, marks.emptiest?.age_ms else 0)

  fields.put(:short_rate, @consumption.short)
  fields.put(:long_rate, @consumption.long)
  fields.put(:leg_used, @consumption.leg_used)
  fields.put(:leg_mm, @consumption.leg_mm)
  fields.put(:stop_whole_mah, @consumption.stop_used / nanocoulombs_per_mah)
  fields.put(:stop_remainder, @consumption.stop_used % nanocoulombs_per_mah)
  fields.to_words()
}

type Flag = Int where 0 <= it <= 1

// A right checksum doesn't show that a gauge wrote the words, so each field's range is checked too.
inline fn from_words(profile: Profile, figures: Prepared, take words: frame.Words) -> Gauge? {
  proved require figures.is_for(profile)

  fields = try Fields.from_words(words)
  basis = try Basis.all.get(fields.get(:basis))
  nanocoulombs = try Nanocoulombs.of(fields.get(:nanocoulombs))
  capacity_mah = try MilliampHours.of(fields.get(:capacity_mah))
  usage = try consumption_in(fields)

  // An older gauge's copy may have a count that's past full, and no surplus.
  surplus = surplus_at(nanocoulombs, try Surplus.of(fields.get(:surplus)), capacity_mah)
  var gauge = Gauge {
    profile,
    basis,
    nanocoulombs,
    surplus,
    doubt: try Doubt.of(fields.get(:doubt)),
    unseen: try Doubt.of(fields.get(:unseen)),
    trickle: Trickle {
      stage: try Stage.all.get(fields.get(:trickle_stage)),
      steady: try Steady.of(fields.get(:steady_trickle)),
      fitful: try Fitful.of(fields.get(:fitful_trickle)),
    },
    is_guess_due: try Flag.of(fields.get(:is_guess_due)) == 1,
    capacity_mah,
    decicelsius: try Decicelsius.of(fields.get(:above_coldest) + units.min_decicelsius),
    has_temperature: try Flag.of(fields.get(:lacks_temperature)) == 0,
    ageing_ms: try AgeingTime.of(fields.get(:ageing_ms)),
    rest: try rest_in(fields),
    marks: try marks_in(fields),
    consumption: usage,
    band: band_for(basis, nanocoulombs, surplus, capacity_mah),
    pace: pace_for(usage, profile, figures),
    prepared: figures,
  }

  gauge.start_stretch()
  gauge
}

inline fn rest_in(fields: Fields) -> Rest? {
  window_ms = try WindowTime.of(fields.get(:window_ms))
  millivolt_ms = fields.get(:millivolt_ms)
  if not (0 <= millivolt_ms <= window_ms * units.max_millivolts) { return none }
  Rest {
    settling: try Settling.of(fields.get(:settling)),
    parked_ms: try WaitTime.of(fields.get(:parked_ms)),
    window_ms,
    millivolt_ms,
  }
}

// This stands in place of a mark's level.
const no_mark = -1

inline fn marks_in(fields: Fields) -> Marks? {
  var marks = Marks {}
  if fields.get(:fullest_level) != no_mark {
    marks.fullest = try mark_in(fields, :fullest_level, :fullest_moved, :fullest_age_ms)
  }

  if fields.get(:emptiest_level) != no_mark {
    marks.emptiest = try mark_in(fields, :emptiest_level, :emptiest_moved, :emptiest_age_ms)
  }

  marks
}

inline fn mark_in(fields: Fields, level: Field, moved: Field, age_ms: Field) -> Mark? {
  Mark {
    level: try Share.of(fields.get(level)),
    moved: try Nanocoulombs.of(fields.get(moved)),
    age_ms: try MarkAge.of(fields.get(age_ms)),
  }
}

// No word has room for a stop's charge, so it's kept as whole mAh and what's left over.
type PartOfMah = Int where 0 <= it < nanocoulombs_per_mah

inline fn consumption_in(fields: Fields) -> Consumption? {
  remainder = try PartOfMah.of(fields.get(:stop_remainder))
  Consumption {
    short: try Rate.of(fields.get(:short_rate)),
    long: try Rate.of(fields.get(:long_rate)),
    leg_used: try Nanocoulombs.of(fields.get(:leg_used)),
    leg_mm: try LegDistance.of(fields.get(:leg_mm)),
    stop_used: try StopCharge.of(fields.get(:stop_whole_mah) * nanocoulombs_per_mah + remainder),
  }
}
