// Saving a gauge, and restoring it.
part of gauge

import ./core/ageing { Mark, MarkAge }
import ./core/consumption { LegDistance, Rate, StopCharge }
import ./core/frame
import ./core/rest { Settling, WaitTime, WindowTime }
import ./core/trickle { Fitful, Stage, Steady }

pub const saved_size = 172

// Why a saved copy wasn't restored.
pub table Refusal | message: Str {
  damaged         | "the saved state is damaged"
  other_format    | "the saved state is from another version of the gauge"
  other_profile   | "the saved state is for another profile"
}

pub Refusal is Shown {
  fn text(self) -> Text { @message }
}

// All of the gauge's state but its profile, which is only fingerprinted.
pub fn Gauge.save(self) -> [u8; saved_size] {
  claim never allocates
  claim never panics
  claim frame.is_intact(result)

  frame.seal(@words())
}

// Returns exactly the gauge that was saved. Report any time since then next, by `note_gap`,
// `note_parked` or `note_maybe_charged`.
pub fn Gauge.restore(profile: Profile, saved: [u8]) -> Gauge fails Refusal {
  claim never allocates
  claim never panics

  words = frame.unseal(saved) else fail :damaged
  if words[0] != frame.format_tag { fail :other_format }
  figures = Prepared.new(profile)
  if words[1] != Int(figures.fingerprint) { fail :other_profile }
  from_words(profile, figures, words) else fail :damaged
}

// The usual way to start up. It carries on from a good copy, and otherwise starts again with a
// cautious gauge. `ms_since_saved` is taken as a gap, so leave out any time off that you go on to
// report.
pub fn Gauge.restore_or_new(profile: Profile, saved: [u8], ms_since_saved: u64) -> Gauge {
  claim never allocates
  claim never panics
  claim if not frame.is_intact(saved) { result == Gauge.new(profile) }

  var gauge = Gauge.restore(profile, saved) catch _ { return Gauge.new(profile) }
  gauge.note_gap(ms_since_saved)
  gauge
}

// The unseen charge shares the basis's word, so a copy from before it was kept reads as having
// none.
const basis_codes = 4

// The surplus shares the temperature's word in the same way. Temperatures run from -400 to 850.
const temperature_codes = 1_251

// The steady trickle shares the word of the leg's distance, and the fitful one the capacity's.
const leg_codes = 100_000
const capacity_codes = 1_000_001

// The parked time shares the settling's, and whether a guess is due shares the window's.
const settling_codes = rest.settling_needed + 1
const window_codes = rest.window

// The trickle's stage, and whether a temperature was lacking, share the word of the window's
// voltage.
const millivolt_codes = rest.window * units.max_millivolts
const stage_codes = 3

// No word has room for a stop's charge. So its whole mAh share the unmeasured time's, and what's
// left over shares the window's too.
const unmeasured_codes = longest_unmeasured + 1
const window_and_guess_codes = 2 * window_codes
type PartOfMah = Int where 0 <= it < units.nanocoulombs_per_mah

fn Gauge.words(self) -> frame.Words {
  marks = @marks_now()
  fullest = mark_words(marks.fullest)
  emptiest = mark_words(marks.emptiest)
  pause = @rest_now()
  window_and_guess = pause.window_ms + if @is_guess_due { window_codes } else { 0 }
  stage_and_lack = Int(@trickle.stage) + if @lacks_temperature { stage_codes } else { 0 }
  stop_mah = @consumption.stop_used / units.nanocoulombs_per_mah
  stop_part = @consumption.stop_used % units.nanocoulombs_per_mah
  [
    frame.format_tag,
    Int(@prepared.fingerprint),
    Int(@basis) + basis_codes * @unseen,
    @nanocoulombs,
    @doubt,
    @capacity_mah + capacity_codes * @trickle.fitful,
    @decicelsius + temperature_codes * @surplus,
    @unmeasured_now() + unmeasured_codes * stop_mah,
    pause.settling + settling_codes * pause.parked_ms,
    window_and_guess + window_and_guess_codes * stop_part,
    pause.millivolt_ms + millivolt_codes * stage_and_lack,
    fullest.0,
    fullest.1,
    fullest.2,
    emptiest.0,
    emptiest.1,
    emptiest.2,
    @consumption.short,
    @consumption.long,
    @consumption.leg_used,
    @consumption.leg_mm + leg_codes * @trickle.steady,
  ]
}

// A right checksum doesn't show that a gauge wrote the words, so each one's range is checked too.
fn from_words(profile: Profile, figures: Prepared, words: frame.Words) -> Gauge? {
  proved require figures.is_for(profile)

  window_and_guess = words[9] % window_and_guess_codes
  is_guess_due = window_and_guess >= window_codes
  window_ms = try WindowTime.of(window_and_guess - if is_guess_due { window_codes } else { 0 })
  millivolt_ms = words[10] % millivolt_codes
  if not (0 <= millivolt_ms <= window_ms * units.max_millivolts) { return none }
  stage_and_lack = words[10] / millivolt_codes
  lacks_temperature = stage_and_lack >= stage_codes
  stop_mah = words[7] / unmeasured_codes
  stop_part = try PartOfMah.of(words[9] / window_and_guess_codes)
  usage = Consumption {
    short: try Rate.of(words[17]),
    long: try Rate.of(words[18]),
    leg_used: try Nanocoulombs.of(words[19]),
    leg_mm: try LegDistance.of(words[20] % leg_codes),
    stop_used: try StopCharge.of(stop_mah * units.nanocoulombs_per_mah + stop_part),
  }

  basis = try Basis.all.get(words[2] % basis_codes)
  nanocoulombs = try Nanocoulombs.of(words[3])
  capacity_mah = try MilliampHours.of(words[5] % capacity_codes)
  above_coldest = try words[6].checked_add(400)
  saved_surplus = try Surplus.of(above_coldest / temperature_codes)

  // A copy from before the surplus was kept may have a count that's past full.
  surplus = surplus_at(nanocoulombs, saved_surplus, capacity_mah)
  var gauge = Gauge {
    profile,
    basis,
    nanocoulombs,
    surplus,
    doubt: try Doubt.of(words[4]),
    unseen: try Doubt.of(words[2] / basis_codes),
    trickle: Trickle {
      stage: try Stage.all.get(stage_and_lack - if lacks_temperature { stage_codes } else { 0 }),
      steady: try Steady.of(words[20] / leg_codes),
      fitful: try Fitful.of(words[5] / capacity_codes),
    },
    is_guess_due,
    capacity_mah,
    decicelsius: try Decicelsius.of(above_coldest % temperature_codes - 400),
    lacks_temperature,
    unmeasured_ms: try Unmeasured.of(words[7] % unmeasured_codes),
    rest: Rest {
      settling: try Settling.of(words[8] % settling_codes),
      parked_ms: try WaitTime.of(words[8] / settling_codes),
      window_ms,
      millivolt_ms,
    },
    marks: Marks {
      fullest: if words[11] == no_mark {
        none
      } else {
        try mark_of(words[11], words[12], words[13])
      },
      emptiest: if words[14] == no_mark {
        none
      } else {
        try mark_of(words[14], words[15], words[16])
      },
    },
    consumption: usage,
    band: band_for(basis, nanocoulombs, surplus, capacity_mah),
    pace: pace_for(usage, profile, figures),
    prepared: figures,
  }

  gauge.start_stretch()
  gauge
}

// This stands in place of a mark's level.
const no_mark = -1

fn mark_words(mark: Mark?) -> (Int, Int, Int) {
  if mark is some(past) { (past.level, past.moved, past.age_ms) } else { (no_mark, 0, 0) }
}

fn mark_of(level: Int, moved: Int, age_ms: Int) -> Mark? {
  Mark {
    level: try Share.of(level),
    moved: try Nanocoulombs.of(moved),
    age_ms: try MarkAge.of(age_ms),
  }
}
