// A frosty morning. A chair with a worn pack drives until it cuts out, and the gauge keeps watch.
// To use real hardware, provide `Sensors` with a type of your own in place of the simulated Chair.
import gauge { Gauge, Sensors, lithium_30ah }
import ../sim/chair { Chair, steps_per_day }
import ../sim/pack { Pack }

const outdoor_decicelsius = -50

fn main() {
  var chair = Chair.new(Pack.new(health: 0.85))
  saved = day_before(edit chair)

  var battery = Gauge.restore_or_new(lithium_30ah, saved, ms_since_saved: 0)
  Console.print("The pack is rated at 30000 mAh, and was measured at {battery.capacity_mah} mAh.")
  Console.print("The range is {km(battery.range_metres())} indoors. It's -5 °C outside.\n")
  Console.print("travelled   pack  level  predicted     real")

  chair.air_celsius = F64(outdoor_decicelsius) / 10.0
  start = chair.odometer_metres()
  var step = 0
  while chair.drive(:town) {
    poll(edit battery, edit chair)
    if step % 250 == 0 {
      Console.print(
        [
          km(chair.odometer_metres() - start).pad_start(9),
          "{battery.decicelsius / 10} °C".pad_start(6),
          "{battery.percent() else 0}%".pad_start(6),
          km(battery.range_metres_in(outdoor_decicelsius)).pad_start(10),
          km(chair.true_range_metres(:town)).pad_start(8),
        ].join(" ")
      )
    }

    step += 1
  }
}

// A fresh gauge learns the pack from a long drive and a night's charge. Returns its saved state.
fn day_before(edit chair: Chair) -> [u8; gauge.saved_size] {
  var battery = Gauge.new(lithium_30ah)
  for step in 0..steps_per_day {
    chair.follow_routine(step)
    poll(edit battery, edit chair)
  }

  battery.save()
}

fn poll(edit battery: Gauge, edit chair: Chair) {
  with Sensors = edit chair {
    _ = battery.poll() catch fault {
      Log.line("bad reading: {fault}")
      return
    }
  }
}

fn km(metres: Int) -> Text { "{(F64(metres) / 1_000.0).to_fixed(1)} km" }
