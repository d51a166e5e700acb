// A simulated 24 V, 30 Ah lithium pack. It's the truth that the gauge is judged against, so it uses
// floats and formulas, and shares no code or table with the gauge.
//
// The voltage follows the level at the electrodes' surface, which lags the pack's real level while
// current flows. Cold makes that lag deeper and slower, and raises the resistance. So a cold pack
// cuts out with charge still in it, and gives that charge back once it's warm.

pub const step_seconds = 5
const step_hours = F64(step_seconds) / 3600.0

const rated_amp_hours = 30.0
const cut_out_volts = 21.0
const full_volts = 29.4

pub type Pack {
  pub readonly capacity_amp_hours: F64,
  // The share of the capacity that's in the pack.
  pub readonly level: F64,
  pub readonly celsius: F64,
  // The current in the last step. It's positive on charge.
  pub readonly amps: F64 = 0.0,
  // The surface's level, less the real one.
  lag: F64 = 0.0,
  // How many times slower the chemistry is than at 25 °C.
  sluggishness: F64,
}

// `health` is the share of its rated capacity that the pack still has.
pub fn Pack.new(level: F64 = 1.0, celsius: F64 = 20.0, health: F64 = 1.0) -> Pack {
  Pack {
    capacity_amp_hours: rated_amp_hours * health,
    level,
    celsius,
    sluggishness: sluggishness_at(celsius),
  }
}

fn sluggishness_at(celsius: F64) -> F64 { ((25.0 - celsius) / 28.0).exp() }

fn Pack.ohms(self) -> F64 { 0.04 * @sluggishness * rated_amp_hours / @capacity_amp_hours }

pub fn Pack.volts(self) -> F64 {
  surface = @level + @lag
  cell = 3.45 + 0.31 * surface + 0.44 * surface * surface - 0.45 * (-surface / 0.06).exp()
  7.0 * (cell + 0.0003 * (@celsius - 25.0)) + @amps * @ohms()
}

pub fn Pack.has_cut_out(self) -> Bool { @volts() < cut_out_volts }

// What a 5 A charger would supply now. It tapers off towards full, and won't charge a frozen pack.
pub fn Pack.charger_amps(self) -> F64 {
  if @celsius < 0.0 { return 0.0 }
  (@amps + (full_volts - @volts()) / @ohms()).clamp(0.0, 5.0)
}

// Passes a current for one step, in air of the given temperature.
pub fn Pack.step(edit self, amps: F64, air_celsius: F64) {
  @amps = amps
  moved = amps * step_hours / @capacity_amp_hours
  self_discharge = 0.02 * step_hours / (30.0 * 24.0)
  @level += moved - self_discharge

  // At 25 °C the lag settles in about ten minutes.
  @lag += moved - @lag * step_hours * 6.0 / @sluggishness

  // The pack follows the air in about 90 minutes, and each watt of loss warms it by 0.2 °C.
  @celsius += (air_celsius + 0.2 * amps * amps * @ohms() - @celsius) * step_hours / 1.5
  @sluggishness = sluggishness_at(@celsius)

  // It loses 4% a year, and 0.04% for each full cycle.
  wear = 0.04 * step_hours / (365.0 * 24.0) + 0.0002 * moved.abs()
  @capacity_amp_hours -= rated_amp_hours * wear
}

// Takes one step on a trickle charger, which never stops. A full pack keeps none of its current.
pub fn Pack.trickle(edit self, amps: F64, air_celsius: F64) {
  @step(if @level < 1.0 { amps } else { 0.0 }, air_celsius)
  @amps = amps
}
