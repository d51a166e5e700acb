// Waits for the pack to settle, and then averages its voltage.
import ./reading { Sample, coldest }
import ./units { Decicelsius, Interval, Millivolts, hour, max_millivolts, minute }

// A pack settles more slowly in the cold: in an hour from 10 °C, two from -5 °C, and four below.
pub const settling_needed = 4 * hour

// No wait is longer than this, even at the slowest pace.
pub type WaitTime = Int where 0 <= it <= settling_needed

pub inline fn settling_in(elapsed_ms: WaitTime, temperature: Decicelsius) -> Int {
  if temperature >= 100 { return 4 * elapsed_ms }
  if temperature >= -50 { 2 * elapsed_ms } else { elapsed_ms }
}

// Averaging for this long takes out the sensor's noise.
pub const window = 10 * minute

pub type Settling = Int where 0 <= it <= settling_needed
pub type WindowTime = Int where 0 <= it < window

// A rest that has gone on since the current was last more than quiet.
pub data Rest {
  settling: Settling = 0,
  // Parked time since the last reading. Its pace isn't known until the next one.
  parked_ms: WaitTime = 0,
  window_ms: WindowTime = 0,
  millivolt_ms: Int = 0,
} where 0 <= millivolt_ms <= window_ms * max_millivolts

pub inline fn Rest.has_settled(self) -> Bool { @settling == settling_needed }

// How long a warm pack has been quiet, up to an hour.
pub inline fn Rest.quiet_ms(self) -> Interval { @settling / 4 }

pub inline fn Rest.park(edit self, milliseconds: u64) {
  @parked_ms += Int(min(milliseconds, u64(settling_needed - @parked_ms)))
}

// Adds the parked time to the wait, at the pace for this temperature, and drops any average that
// was under way. Returns whether the wait is now over.
pub inline fn Rest.end_parking(edit self, temperature: Decicelsius) -> Bool {
  self = Rest { settling: min(@settling + settling_in(@parked_ms, temperature), settling_needed) }
  @has_settled()
}

// Extends the rest by a quiet sample. Returns the mean voltage at the end of each window.
pub inline fn Rest.extend(edit self, sample: Sample) -> Millivolts? {
  claim if result is not none { old @settling == settling_needed }

  if @settling < settling_needed {
    gained = settling_in(sample.elapsed_ms, coldest(sample.temperature))
    @settling = min(@settling + gained, settling_needed)
    return none
  }

  window_ms = @window_ms + sample.elapsed_ms
  millivolt_ms = @millivolt_ms + sample.millivolts * sample.elapsed_ms
  if window_ms < window {
    self = Rest { settling: settling_needed, window_ms, millivolt_ms }
    return none
  }

  self = Rest { settling: settling_needed }
  millivolt_ms / window_ms
}
