// Compares the gauge with the plain one on two simulated years, and on many generated histories.
import ../gauge { lithium_30ah }
import ../plain/chance
import ../plain/pair { Pair }
import ../sim/log { Logger }

fn main() {
  var logger = Logger.new(seed: 1), pair = Pair.new(lithium_30ah)
  for day in 0..730 {
    logger.next_day()
    for step, entry in logger.entries {
      pair.update(entry.reading, entry.air)
      if step % 37 == 0 { pair.compare_saved() }
    }

    if day % 3 == 0 { pair = Pair.restored_from(pair.plain) }
  }

  for seed in 0..20_000 { chance.compare_on_history(seed, spells: 20) }
}
