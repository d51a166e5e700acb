// The gauge without any of its tuning, for the claims and the tests to compare with the real
// one. It takes every rule one reading at a time, and shares only its types with the real gauge.
import crc
import ../gauge { Basis, Fault, MilliampHours, Profile, Reading, Update, Wear }

const hour = 3_600_000
const day = 24 * hour
const whole = 1_000_000
const max_charge = 2_000_000 * 3_600_000_000
const max_rate = 1_000_000 * 3_600_000
const max_ageing_ms = 1_200 * day

pub type Outcome = taken(Update) | refused(Fault)

pub data Mark { level: Int, moved: Int = 0, age_ms: Int = 0 }

pub data PlainGauge {
  profile: Profile,
  basis: Basis = :unknown,
  nanocoulombs: Int = 0,
  surplus: Int = 0,
  doubt: Int = 0,
  unseen: Int = 0,
  // This is 1 once a charger has had the pack full, and 2 once its strong current has stopped.
  trickle_stage: Int = 0,
  steady_trickle: Int = 0,
  fitful_trickle: Int = 0,
  is_guess_due: Bool = false,
  capacity_mah: MilliampHours,
  decicelsius: Int = 0,
  has_temperature: Bool = true,
  ageing_ms: Int = max_ageing_ms,
  settling: Int = 0,
  parked_ms: Int = 0,
  window_ms: Int = 0,
  millivolt_ms: Int = 0,
  fullest: Mark? = none,
  emptiest: Mark? = none,
  short_rate: Int,
  long_rate: Int,
  leg_used: Int = 0,
  leg_mm: Int = 0,
  stop_used: Int = 0,
}

pub fn PlainGauge.new(profile: Profile) -> PlainGauge {
  rate = profile.hard_going_mah_per_km * 3_600_000
  PlainGauge { profile, capacity_mah: profile.rated_mah, short_rate: rate, long_rate: rate }
}

pub fn PlainGauge.update(edit self, reading: Reading) -> Update fails Fault {
  if fault_in(reading, @profile) is some(fault) {
    @note_gap(u64(reading.elapsed_ms))
    fail fault
  }

  elapsed_ms = Int(reading.elapsed_ms)
  flow = Int(reading.microamps) * elapsed_ms
  temperature = if reading.has_temperature { Int(reading.decicelsius) } else { @decicelsius }
  was_parked = @parked_ms > 0
  if was_parked {
    is_known = reading.has_temperature and @has_temperature
    speed = if is_known { settling_speed(min(@decicelsius, temperature)) } else { 1 }
    @settling = min(@settling + speed * @parked_ms, 4 * hour)
    (@parked_ms, @window_ms, @millivolt_ms) = (0, 0, 0)
  }

  @decicelsius = temperature
  @has_temperature = reading.has_temperature
  @ageing_ms = min(@ageing_ms + elapsed_ms, max_ageing_ms)
  is_warm = reading.has_temperature and temperature >= 100
  @fullest = if is_warm { advanced(@fullest, flow, elapsed_ms) } else { none }
  @emptiest = if is_warm { advanced(@emptiest, flow, elapsed_ms) } else { none }
  is_quiet = Int(reading.microamps).abs() <= @profile.quiet_microamps
  if was_parked and @settling == 4 * hour and is_quiet {
    @is_guess_due = false
    return @correct(reading.millivolts, error: 2 * @profile.error_millivolts, is_warm)
  }

  paused_ms = @settling / 4
  if not is_quiet {
    (@settling, @window_ms, @millivolt_ms) = (0, 0, 0)
    use_ms = (max(-flow, 0) * 30).ceil_div(@capacity_mah * 1_000)
    @ageing_ms = min(@ageing_ms + use_ms, max_ageing_ms)
  }

  if (@basis == :unknown or @is_guess_due) and reading.microamps <= @profile.quiet_microamps {
    @is_guess_due = false
    guess = @guessed_at(reading.millivolts)
    if @basis == :unknown or guess.kept() - guess.doubt > @kept() - @doubt {
      self = guess
      return :guessed
    }
  }

  if @basis == :unknown { return :waiting }
  if not is_quiet {
    if reading.microamps < 0 or reading.millimetres > 0 {
      @travel(-flow, reading.millimetres)
      if @trickle_stage == 1 { @trickle_stage = 2 }
    } else if @is_full(reading.millivolts, flow) {
      @sum_trickle(reading.microamps, flow, paused_ms)
    }
  } else if @settling < 4 * hour {
    speed = if reading.has_temperature { settling_speed(@decicelsius) } else { 1 }
    @settling = min(@settling + speed * elapsed_ms, 4 * hour)
  } else {
    @window_ms += elapsed_ms
    @millivolt_ms += Int(reading.millivolts) * elapsed_ms
    if @window_ms >= 600_000 {
      millivolts = @millivolt_ms / @window_ms
      (@window_ms, @millivolt_ms) = (0, 0)
      return @correct(millivolts, error: @profile.error_millivolts, is_warm)
    }
  }

  if (@nanocoulombs + flow).abs() > max_charge {
    @basis = :unknown
    return :lost
  }

  @nanocoulombs += flow
  @doubt = min(@doubt + @profile.drift_microamps * elapsed_ms + flow.abs().ceil_div(50), max_charge)
  @spill()
  if flow > 0 {
    @doubt = max(@doubt, @kept() - @charge(whole - @allowance()))
  }

  :counted
}

pub fn PlainGauge.note_gap(edit self, milliseconds: u64) {
  if milliseconds == 0 { return }
  gap_ms = Int(min(milliseconds, max_ageing_ms))
  @ageing_ms = min(@ageing_ms + gap_ms, max_ageing_ms)
  @forget_rests()
  if gap_ms.checked_mul(@profile.peak_microamps) is some(drawn)
      and drawn <= @charge(150_000) - @unseen {
    @unseen += drawn
    @doubt = min(@doubt + drawn, max_charge)
  } else {
    @basis = :unknown
  }
}

pub fn PlainGauge.note_parked(edit self, milliseconds: u64) {
  if milliseconds == 0 { return }
  @pass_time_off(milliseconds)
  off_ms = Int(min(milliseconds, 2 * day))
  @parked_ms = min(@parked_ms + off_ms, 4 * hour)
  @fullest = advanced(@fullest, 0, off_ms)
  @emptiest = advanced(@emptiest, 0, off_ms)
}

pub fn PlainGauge.note_maybe_charged(edit self, milliseconds: u64) {
  if milliseconds == 0 { return }
  @pass_time_off(milliseconds)
  @forget_rests()
  @is_guess_due = true
}

fn PlainGauge.pass_time_off(edit self, milliseconds: u64) {
  drift = i128(milliseconds) * @profile.drift_microamps
  @doubt = Int(min(drift + @doubt, max_charge))
  @unseen = Int(min(drift + @unseen, max_charge))
  if @unseen > @charge(150_000) { @basis = :unknown }
  @ageing_ms = Int(min(i128(milliseconds) + @ageing_ms, max_ageing_ms))
}

pub fn PlainGauge.percent(self) -> Int? {
  if @basis == :unknown { none } else { (@kept() / @charge(10_000)).clamp(0, 100) }
}

pub fn PlainGauge.wear(self) -> Wear {
  if 10 * @capacity_mah <= 6 * @profile.rated_mah { return :worn_out }
  if @charge(whole - @allowance()) <= 600_000 * @profile.rated_mah * 3_600 {
    return :needs_measuring
  }

  :sound
}

pub fn PlainGauge.range_metres_in(self, air: Int) -> Int {
  if @basis == :unknown or air < -400 { return 0 }
  stranded = stranded_at(@profile, min(air, @decicelsius)) * @profile.rated_mah * 3_600
  usable = max(@kept() - @doubt - stranded - @charge(50_000), 0)
  level_rate = @profile.level_ground_mah_per_km * 3_600_000
  usable * 80 / 100 / max(max(@short_rate, @long_rate), level_rate)
}

pub fn PlainGauge.save(self) -> List<u8> {
  fullest = @fullest else Mark { level: -1 }
  emptiest = @emptiest else Mark { level: -1 }
  var bytes = bytes_of([
    0x01_65_67_75_61_67,
    fingerprint(@profile),
    Int(@basis) + 4 * @unseen,
    @nanocoulombs,
    @doubt,
    @capacity_mah + 1_000_001 * @fitful_trickle,
    @decicelsius + 1_251 * @surplus,
    @ageing_ms + (max_ageing_ms + 1) * (@stop_used / 3_600_000_000),
    @settling + 14_400_001 * @parked_ms,
    @window_ms
      + (if @is_guess_due { 600_000 } else { 0 })
      + 1_200_000 * (@stop_used % 3_600_000_000),
    @millivolt_ms + 72_000_000_000 * (@trickle_stage + if @has_temperature { 0 } else { 3 }),
    fullest.level,
    fullest.moved,
    fullest.age_ms,
    emptiest.level,
    emptiest.moved,
    emptiest.age_ms,
    @short_rate,
    @long_rate,
    @leg_used,
    @leg_mm + 100_000 * @steady_trickle,
  ])

  bytes.put_le32(crc.crc32(0, bytes))
  bytes
}

fn fault_in(reading: Reading, profile: Profile) -> Fault? {
  highest = min(profile.rest_millivolts[10] * 11 / 10, 120_000)
  if reading.elapsed_ms > hour { return :interval }
  if Int(reading.microamps).abs() > 500_000_000 { return :current }
  if not (profile.rest_millivolts[0] / 2 <= reading.millivolts <= highest) { return :voltage }
  if reading.has_temperature and not (-400 <= reading.decicelsius <= 850) { return :temperature }
  if Int(reading.millimetres) > 10_000 + 20 * Int(reading.elapsed_ms) { return :distance }
  none
}

fn PlainGauge.charge(self, share: Int) -> Int { share * @capacity_mah * 3_600 }

fn PlainGauge.kept(self) -> Int { @nanocoulombs - @surplus }

fn PlainGauge.spill(edit self) { @surplus += max(@kept() - @charge(whole), 0) }

fn PlainGauge.allowance(self) -> Int { @ageing_ms / (max_ageing_ms / 400_000) }

fn PlainGauge.is_full(self, millivolts: Int, flow: Int) -> Bool {
  @kept() + flow > @charge(whole)
    or millivolts + @profile.error_millivolts >= @profile.rest_millivolts[10]
}

fn PlainGauge.sum_trickle(edit self, microamps: Int, flow: Int, paused_ms: Int) {
  is_strong = microamps > 50 * @profile.rated_mah
  has_paused = @trickle_stage > 0 and paused_ms > 0
  @trickle_stage = if has_paused or not is_strong { 2 } else { max(@trickle_stage, 1) }
  if has_paused { @fitful_trickle += paused_ms * @profile.quiet_microamps }
  if is_strong and @trickle_stage == 2 { @fitful_trickle += flow }
  if not is_strong {
    @steady_trickle = min(@steady_trickle + flow, @spoiling_steady())
  }

  @fitful_trickle = min(@fitful_trickle, @spoiling_fitful())
}

fn PlainGauge.spoiling_steady(self) -> Int { 25_000 * @profile.rated_mah * 3_600 }

fn PlainGauge.spoiling_fitful(self) -> Int { 5_000 * @profile.rated_mah * 3_600 }

fn settling_speed(temperature: Int) -> Int {
  if temperature >= 100 { 4 } else if temperature >= -50 { 2 } else { 1 }
}

fn PlainGauge.forget_rests(edit self) {
  (@settling, @parked_ms, @window_ms, @millivolt_ms) = (0, 0, 0, 0)
  @fullest = none
  @emptiest = none
}

fn PlainGauge.travel(edit self, used: Int, millimetres: Int) {
  room = max(@profile.hard_going_mah_per_km * 360_000_000 - @stop_used, 0)
  counted = if millimetres == 0 { min(used, room) } else { used }
  @stop_used = if millimetres == 0 { @stop_used + counted } else { 0 }
  @leg_used = (@leg_used + counted).clamp(-max_charge, max_charge)
  @leg_mm += millimetres
  if @leg_mm < 100_000 { return }
  metres = @leg_mm / 1_000
  rate = @leg_used.ceil_div(metres).clamp(0, max_rate)
  @short_rate = blend(@short_rate, rate, min(metres, 2_000), 2_000)
  @long_rate = blend(@long_rate, rate, min(metres, 10_000), 10_000)
  (@leg_used, @leg_mm) = (0, 0)
}

fn blend(average: Int, rate: Int, metres: Int, horizon: Int) -> Int {
  (average * (horizon - metres) + rate * metres).ceil_div(horizon)
}

fn PlainGauge.guessed_at(self, millivolts: Int) -> PlainGauge {
  var guess = self
  guess.set_from_voltage(millivolts, @profile.error_millivolts, margin: 150_000)
  guess.basis = :guessed
  guess.forget_rests()
  guess
}

fn PlainGauge.correct(edit self, millivolts: Int, error: Int, is_warm: Bool) -> Update {
  if @basis == :unknown
      or @steady_trickle >= @spoiling_steady()
      or @fitful_trickle >= @spoiling_fitful() {
    @fullest = none
    @emptiest = none
  }

  highest = level_at(@profile, millivolts + @profile.error_millivolts)
  has_relearned = is_warm
    and level_error_at(@profile, millivolts, @profile.error_millivolts) <= 25_000
    and highest <= level_at(@profile, millivolts) + 25_000
    and @relearn(level_at(@profile, millivolts))
  @set_from_voltage(millivolts, error, margin: 0)
  @basis = :rested
  if has_relearned { :relearned } else { :corrected }
}

fn PlainGauge.relearn(edit self, level: Int) -> Bool {
  past = if_far(@fullest, level) else if_far(@emptiest, level) else {
    if level >= (@fullest?.level else 0) - 10_000 { @fullest = Mark { level } }
    if level <= (@emptiest?.level else whole) + 10_000 { @emptiest = Mark { level } }
    return false
  }

  @fullest = Mark { level }
  @emptiest = Mark { level }
  if 10 * @profile.drift_microamps * past.age_ms > past.moved.abs() { return false }
  mah = past.moved / ((level - past.level) * 3_600)
  if 0 < mah < @profile.rated_mah / 10 { @ageing_ms = max_ageing_ms }
  if not (@profile.rated_mah / 10 <= mah <= @profile.rated_mah * 5 / 4) { return false }
  @capacity_mah = min(mah, @capacity_mah + (mah - @capacity_mah) / 4)
  @ageing_ms = 0
  true
}

fn PlainGauge.set_from_voltage(edit self, millivolts: Int, error: Int, margin: Int) {
  claim if margin >= 0 and 0 <= @allowance() <= whole {
    @kept() - @doubt <= @charge(whole - @allowance())
  }

  level = level_at(@profile, millivolts)
  aged_away = level * @allowance() / whole
  @nanocoulombs = @charge(level)
  @surplus = 0
  @unseen = 0
  (@trickle_stage, @steady_trickle, @fitful_trickle) = (0, 0, 0)
  @doubt = @charge(min(margin + level_error_at(@profile, millivolts, error) + aged_away, level))
}

fn advanced(mark: Mark?, flow: Int, elapsed_ms: Int) -> Mark? {
  past = try mark
  now = Mark { level: past.level, moved: past.moved + flow, age_ms: past.age_ms + elapsed_ms }
  if now.moved.abs() <= max_charge and now.age_ms <= day { now } else { none }
}

fn if_far(mark: Mark?, level: Int) -> Mark? {
  past = try mark
  if (level - past.level).abs() >= 400_000 { past } else { none }
}

fn level_at(profile: Profile, millivolts: Int) -> Int {
  claim result == profile.level_at(millivolts)

  if millivolts <= profile.rest_millivolts[0] { return 0 }
  for step in 0..10 {
    low = profile.rest_millivolts[step]
    high = profile.rest_millivolts[step + 1]
    if millivolts < high {
      return step * 100_000 + (millivolts - low) * 100_000 / (high - low)
    }
  }

  whole
}

fn level_error_at(profile: Profile, millivolts: Int, error: Int) -> Int {
  (level_at(profile, millivolts) - level_at(profile, millivolts - error)).abs()
}

fn stranded_at(profile: Profile, temperature: Int) -> Int {
  if temperature >= 300 { return profile.stranded[7] }
  step = (temperature + 400) / 100
  past = (temperature + 400) % 100
  profile.stranded[step] - (profile.stranded[step] - profile.stranded[step + 1]) * past / 100
}

fn fingerprint(profile: Profile) -> Int {
  var numbers = List<Int>()
  for number in profile.rest_millivolts { numbers.push(number) }
  for number in profile.stranded { numbers.push(number) }
  numbers.extend([
    profile.rated_mah,
    profile.quiet_microamps,
    profile.drift_microamps,
    profile.peak_microamps,
    profile.error_millivolts,
    profile.level_ground_mah_per_km,
    profile.hard_going_mah_per_km,
  ])

  Int(crc.crc32(0, bytes_of(numbers)))
}

fn bytes_of(numbers: [Int]) -> List<u8> {
  var bytes = List<u8>()
  for number in numbers { bytes.put_le64(u64.wrap(number)) }
  bytes
}

// A claim can't make a call that edits, so these make their calls on a copy.

pub fn PlainGauge.after(self, reading: Reading) -> PlainGauge {
  var next = self
  _ = next.update(reading) catch _ { return next }
  next
}

pub fn PlainGauge.outcome_of(self, reading: Reading) -> Outcome {
  var next = copy self
  Outcome.taken(next.update(reading)) catch fault { :refused(fault) }
}

pub fn PlainGauge.after_gap(self, milliseconds: u64) -> PlainGauge {
  var next = self
  next.note_gap(milliseconds)
  next
}

pub fn PlainGauge.after_parked(self, milliseconds: u64) -> PlainGauge {
  var next = self
  next.note_parked(milliseconds)
  next
}

pub fn PlainGauge.after_maybe_charged(self, milliseconds: u64) -> PlainGauge {
  var next = self
  next.note_maybe_charged(milliseconds)
  next
}

pub fn PlainGauge.corrected_at(
  self,
  millivolts: Int,
  error: Int,
  is_warm: Bool,
) -> (PlainGauge, Update) {
  var next = self
  update = next.correct(millivolts, error, is_warm)
  (next, update)
}

pub fn PlainGauge.relearned_at(self, level: Int) -> (PlainGauge, Bool) {
  var next = self
  has_relearned = next.relearn(level)
  (next, has_relearned)
}
