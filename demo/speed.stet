// Times the gauge on two years of a chair's readings, as a display would use it. It asks for the
// percentage and the range after every reading, saves every ten minutes and restores once a day.
//
//     speed [CHAIRS [DAYS]]
//
// Every chair has its own gauge and the same readings. Simulating those isn't timed.
import gauge { Gauge, lithium_30ah, saved_size }
import ../sim/log { Entry, Logger }

const readings_between_saves = 120

// Sums of all that was shown and saved, so that two builds' answers can be compared.
data Totals { percents: Int = 0, metres: Int = 0, checksums: Int = 0 }

data BadCount { text: Text }

fn main() {
  args = Env.args()
  chairs = count_from(args.get(0) else "100")
  days = count_from(args.get(1) else "730")

  var flash = List.filled(chairs, Gauge.new(lithium_30ah).save())
  var logger = Logger.new(seed: 1), totals = Totals {}, took = 0s, readings = 0
  for _ in 0..days {
    logger.next_day()
    start = Clock.monotonic()
    for edit saved in flash { run_day(edit saved, logger.entries, edit totals) }
    took += Clock.monotonic() - start
    readings += chairs * logger.entries.size
  }

  Console.print("{totals}")
  each_ns = took.float_seconds() * 1e9 / F64(readings)
  Log.line("{readings} readings in {took}, which is {each_ns.to_fixed(2)} ns each")
}

fn count_from(text: Str) -> Size { Size.of(text.to_int() else -1) else fail BadCount { text } }

fn run_day(edit saved: [u8; saved_size], entries: [Entry], edit totals: Totals) {
  var battery = Gauge.restore_or_new(lithium_30ah, saved, ms_since_saved: 0)
  var percents = 0, metres = 0
  for spell in entries.chunks(readings_between_saves) {
    for entry in spell {
      _ = battery.update(entry.reading)
      percents += battery.percent() else 0
      metres += battery.range_metres_in(entry.air)
    }

    saved = battery.save()
    totals.checksums += saved.load_le32(saved_size - 4)
  }

  totals.percents += percents
  totals.metres += metres
}
