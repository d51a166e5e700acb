// What the sensors report, and the check that it passes before the gauge believes it.
import ./prepared { Prepared }
import ./units { Decicelsius, Interval, Microamps, Millivolts }

// A reading covers the time since the one before it.
pub data Reading {
  elapsed_ms: u32,
  // The mean current over that time. It's positive while the pack is charging.
  microamps: i32,
  millivolts: u32,
  // The pack's temperature, in tenths of a degree.
  decicelsius: i16,
  // How far the wheels turned in that time, forwards or backwards.
  millimetres: u32 = 0,
  // Make this false while the temperature sensor isn't working. Then `decicelsius` is ignored.
  has_temperature: Bool = true,
}

// Why a reading was refused.
pub table Fault | message: Str {
  interval      | "the reading covers more than an hour"
  current       | "the current is over 500 A"
  voltage       | "the voltage is impossible for this pack"
  temperature   | "the temperature is outside -40 °C to 85 °C"
  distance      | "the wheels turned faster than 72 km/h"
}

pub Fault is Shown {
  fn text(self) -> Text { @message }
}

// A reading that working sensors could have given.
pub data Sample {
  elapsed_ms: Interval,
  microamps: Microamps,
  millivolts: Millivolts,
  temperature: Decicelsius?,
  millimetres: u32,
}

pub inline fn fault_in(reading: Reading, prepared: Prepared) -> Fault? {
  elapsed_ms = Interval.of(reading.elapsed_ms) else return :interval
  if Microamps.of(reading.microamps) is none { return :current }
  if not prepared.could_read(reading.millivolts) { return :voltage }
  if reading.has_temperature and Decicelsius.of(reading.decicelsius) is none { return :temperature }
  if could_travel(reading.millimetres, elapsed_ms) { none } else { :distance }
}

// The reading must have no fault.
pub inline fn Sample.from(reading: Reading) -> Sample {
  Sample {
    elapsed_ms: reading.elapsed_ms,
    microamps: reading.microamps,
    millivolts: reading.millivolts,
    temperature: if reading.has_temperature { Int(reading.decicelsius) } else { none },
    millimetres: reading.millimetres,
  }
}

// No chair does 20 m/s. The first ten metres allow for a sensor that counts whole turns of a wheel.
pub inline fn could_travel(millimetres: u32, elapsed_ms: Interval) -> Bool {
  Int(millimetres) <= 10_000 + 20 * elapsed_ms
}

// With no temperature, the pack may be as cold as any can be.
pub inline fn coldest(temperature: Decicelsius?) -> Decicelsius {
  temperature else units.min_decicelsius
}

// The charge that went into the pack, in nanocoulombs.
pub inline fn Sample.flow(self) -> Int {
  claim -units.max_microamps * @elapsed_ms <= result <= units.max_microamps * @elapsed_ms

  @microamps * @elapsed_ms
}
