// A chair and its gauge on a test bench, for runs to cut-out.
import ../gauge { Gauge, Reading, Sensors, lithium_30ah }
import ./chair { Chair, Ground, flattering }
import ./pack { Pack, step_seconds }

pub type Activity = standing | charging | driving

// The ways in which the gauge can miss what the chair does.
pub type Gap =
  | switched_off  // It saves, and later starts up from that copy.
  | asleep        // It keeps its state, and is told how long it slept.
  | refused       // It's given every reading, but a loose wire makes them impossible.

// What a program that starts up says of the time that it was switched off.
pub type TimeOff = gap | parked | maybe_charged

// The gauge as it starts up, from a copy that it saved on switching off.
pub fn started_after(battery: Gauge, time_off: TimeOff, off_ms: u64) -> Gauge {
  gap_ms = if time_off == :gap { off_ms } else { 0 }
  var started = Gauge.restore_or_new(lithium_30ah, battery.save(), gap_ms)
  match time_off {
    :gap => {}
    :parked => started.note_parked(off_ms)
    :maybe_charged => started.note_maybe_charged(off_ms)
  }

  started
}

pub data Rig { chair: Chair, gauge: Gauge, ground: Ground }

pub const steps_per_minute = 60 / step_seconds

pub fn Rig.new(pack: Pack, ground: Ground) -> Rig {
  Rig { chair: Chair.new(pack, flattering), gauge: Gauge.new(lithium_30ah), ground }
}

// How long a trip is, with a new pack. On easy ground, a short one doesn't measure the capacity, so
// the gauge still allows for a worn pack, which would hide a range that's too long.
pub table Trips | minutes: F64 {
  short         | 100.0
  long          | 140.0
}

// A full pack, whose gauge has been through three trips on this ground.
pub fn Rig.trained(health: F64, ground: Ground, trips: Trips = :long) -> Rig {
  var rig = Rig.new(Pack.new(health: health), ground)
  for _ in 0..3 {
    rig.spend(Int((health * trips.minutes).to_int() else panic("not a number")), :driving)
    rig.spend(90, :standing)
    rig.spend(360, :charging)
    rig.spend(90, :standing)
  }

  if rig.gauge.range_metres() < 5_000 { panic("a trained gauge should promise something") }
  is_sure = rig.gauge.doubt < rig.gauge.nanocoulombs / 50
  if trips == :long and not is_sure { panic("long trips should have measured the capacity") }
  rig
}

pub fn Rig.spend(edit self, minutes: Int, activity: Activity) {
  for _ in 0..minutes * steps_per_minute {
    _ = @step(activity)
    @poll()
  }
}

// A cold pack may cut out above this level, and then only `most_minutes` ends the drive.
pub fn Rig.drive_down_to(edit self, level: F64, most_minutes: Int = Int.max_value()) {
  for _ in 0..most_minutes {
    if @chair.pack.level <= level { return }
    @spend(1, :driving)
  }
}

pub fn Rig.trickle(edit self, minutes: Int, amps: F64 = 0.3) {
  for _ in 0..minutes * steps_per_minute { @take_current(amps) }
}

// Takes one step standing, with this current from a trickle charger, or to a load if it's negative.
pub fn Rig.take_current(edit self, amps: F64) {
  if amps < 0.0 { @chair.stand(-amps) } else { @chair.trickle(amps) }
  @poll()
}

// Stands with something switched on, such as a heater.
pub fn Rig.draw(edit self, minutes: Int, amps: F64) {
  for _ in 0..minutes * steps_per_minute { @take_current(-amps) }
}

// Spends some steps that the gauge doesn't see. It stops early and returns false if the chair cuts
// out.
pub fn Rig.miss(edit self, steps: Int, activity: Activity, gap: Gap) -> Bool {
  var missed_ms: u64 = 0, is_going = true
  for _ in 0..steps {
    is_going = @step(activity)
    reading = with Sensors = edit @chair { Sensors.read() }
    missed_ms += u64(reading.elapsed_ms)
    if gap == :refused { refuse(edit @gauge, reading) }
    if not is_going { break }
  }

  match gap {
    :switched_off => @gauge = Gauge.restore_or_new(lithium_30ah, @gauge.save(), missed_ms)
    :asleep => @gauge.note_gap(missed_ms)
    :refused => {}
  }

  is_going
}

// Spends some time with the gauge switched off, and then reports it.
pub fn Rig.switch_off(edit self, minutes: Int, activity: Activity, time_off: TimeOff) {
  for _ in 0..minutes * steps_per_minute { _ = @step(activity) }
  @gauge = started_after(@gauge, time_off, u64(minutes * 60_000))
}

// Takes one reading with the chair standing.
pub fn Rig.look(edit self) {
  @chair.stand()
  @poll()
}

pub fn refuse(edit battery: Gauge, reading: Reading) {
  _ = battery.update(Reading { ..reading, millivolts: 0 }) catch _ { return }
  panic("a reading of 0 V was accepted")
}

// Returns false if the chair was driving and cut out.
fn Rig.step(edit self, activity: Activity) -> Bool {
  match activity {
    :standing => @chair.stand()
    :charging => _ = @chair.charge()
    :driving => return @chair.drive(@ground)
  }

  true
}

fn Rig.poll(edit self) {
  _ = with Sensors = edit @chair { @gauge.poll() }
}

// The gauge misses this many steps after each run of steps that it sees.
pub data GapPattern { gap: Gap, seen: Int, missed: Int }

// How far the chair went, and the furthest point that any range on the way said it would reach.
pub data Run { went: F64, promised: F64 }

pub fn Run.is_kept(self) -> Bool { @promised <= @went }

pub Run is Shown {
  fn text(self) -> Text { "went {@went.to_fixed(0)} m of {@promised.to_fixed(0)} m" }
}

// Drives until the chair cuts out.
pub fn Rig.run_down(edit self, gaps: GapPattern? = none) -> Run {
  air = (@chair.air_celsius * 10.0).to_int(-400, 850) else panic("impossible weather")
  start = @chair.metres
  var promised = 0.0, seen = 0
  loop {
    range = @gauge.range_metres_in(air)
    if range > 0 { promised = max(promised, @chair.metres - start + F64(range)) }
    if gaps is some(pattern) and seen == pattern.seen {
      if not @miss(pattern.missed, :driving, pattern.gap) { break }
      seen = 0
    } else {
      if not @step(:driving) { break }
      @poll()
      seen += 1
    }
  }

  Run { went: @chair.metres - start, promised }
}
