// A simulated wheelchair: a pack, the motors that drain it, and sensors that are noisy and biased.
import math { tau }
import random
import ../gauge { Reading, Sensors }
import ./pack { Pack, step_seconds }

// The ground rises and falls in waves, whose steepest slope is `slope`.
pub table Ground | slope: F64 | wave_metres: F64 | drag: F64 {
  level          | 0.005      | 300.0            | 0.028
  town           | 0.025      | 500.0            | 0.030
  hills          | 0.06       | 900.0            | 0.030
  snow           | 0.025      | 500.0            | 0.050
}

// The errors that the sensors always make, on top of their noise.
pub data Bias { amps: F64, gain: F64, volts: F64, celsius: F64 }

// One makes the pack look fuller and warmer than it is, and the other emptier and colder.
pub const flattering = Bias { amps: 0.015, gain: -0.01, volts: 0.03, celsius: 1.0 }
pub const gloomy = Bias { amps: -0.015, gain: 0.01, volts: -0.03, celsius: -1.0 }

const kilograms = 180.0
const metres_per_second = 1.6
const standby_amps = 0.01

pub type Chair {
  pub readonly pack: Pack,
  pub air_celsius: F64,
  // This is false while the temperature sensor has dropped out, and the readings say so.
  pub has_temperature: Bool = true,
  pub readonly metres: F64 = 0.0,
  metres_when_read: F64 = 0.0,
  bias: Bias,
  noise: random.Rng,
}

pub fn Chair.new(pack: Pack, bias: Bias = flattering, seed: Int = 1) -> Chair {
  Chair { pack, air_celsius: pack.celsius, bias, noise: random.new(seed) }
}

// Each of the next four methods takes one step.
pub fn Chair.stand(edit self, amps: F64 = standby_amps) { @pack.step(-amps, @air_celsius) }

pub fn Chair.trickle(edit self, amps: F64) { @pack.trickle(amps, @air_celsius) }

// Returns false once the charger has finished, or if it won't start.
pub fn Chair.charge(edit self) -> Bool {
  amps = @pack.charger_amps()
  @pack.step(amps, @air_celsius)
  amps > 0.3
}

// Returns false, and stands instead, if the pack can't supply the motors.
pub fn Chair.drive(edit self, ground: Ground) -> Bool {
  slope = ground.slope * (tau * @metres / ground.wave_metres).sin()
  stiff_tyres = 1.0 + 0.004 * max(20.0 - @air_celsius, 0.0)
  wheel_watts = kilograms * 9.81 * (ground.drag * stiff_tyres + slope) * metres_per_second

  // The drive is 55% efficient, and recovers 30% when it brakes. The controller takes 10 W.
  watts = 10.0 + if wheel_watts > 0.0 { wheel_watts / 0.55 } else { wheel_watts * 0.3 }
  var driven = @pack
  driven.step(-watts / @pack.volts(), @air_celsius)
  if driven.has_cut_out() {
    @stand()
    return false
  }

  @pack = driven
  @metres += metres_per_second * F64(step_seconds)
  true
}

pub const steps_per_day = 24 * 3_600 / step_seconds

// Takes one step of a plain day, which has three hours' drive round town and an evening's charge.
pub fn Chair.follow_routine(edit self, step: Int) {
  match step * step_seconds / 3_600 {
    8..=10 => _ = @drive(:town)
    16..=21 => _ = @charge()
    else => @stand()
  }
}

pub fn Chair.odometer_metres(self) -> Int { rounded(@metres) }

// How far the chair would really get if it set off now, and drove until it first cut out.
pub fn Chair.true_range_metres(self, ground: Ground) -> Int {
  var trial = copy self
  while trial.drive(ground) {}
  rounded(trial.metres - @metres)
}

pub Chair is Sensors {
  fn read(edit self) -> Reading {
    amps = @pack.amps * (1.0 + @bias.gain) + @bias.amps + @jitter(0.04)
    volts = @pack.volts() + @bias.volts + @jitter(0.03)
    celsius = @pack.celsius + @bias.celsius + @jitter(0.4)
    metres = @metres - replace(edit @metres_when_read, @metres)
    Reading {
      elapsed_ms: step_seconds * 1_000,
      microamps: i32(rounded(amps * 1e6)),
      millivolts: u32(rounded(volts * 1e3)),
      decicelsius: if @has_temperature { i16(rounded(celsius * 10.0)) } else { -999 },
      millimetres: u32(rounded(metres * 1e3)),
      has_temperature: @has_temperature,
    }
  }
}

// Noise of at most `size`, which is likelier to be small.
fn Chair.jitter(edit self, size: F64) -> F64 {
  (a, b) = @noise.float32_pair()
  F64(a - b) * size
}

fn rounded(x: F64) -> Int { x.round().to_int() else panic("the simulation has diverged") }
