# gauge
A battery gauge driver for an electric wheelchair, as a Stet package. It counts charge, corrects the
count against the voltage of a rested pack, relearns the capacity as the pack ages, and gives a
cautious range that allows for cold. It uses only integers and no heap. A gauge takes about 700 bytes,
and its saved state 172. It gets through two years of readings at five-second intervals in about
0.08 s, with the percentage and the range after each.

## Using it
Add it with `stet add DIR chair/gauge`, where DIR is this folder.

```stet
import chair/gauge { Gauge, Reading, lithium_30ah }

fn main() {
  // Nothing has been saved yet, so this starts with a cautious fresh estimate.
  var battery = Gauge.restore_or_new(lithium_30ah, [], ms_since_saved: 0)

  // Do this every few seconds. The current is the mean since the last reading, negative in use.
  reading = Reading { elapsed_ms: 5_000, microamps: -10_000, millivolts: 29_300, decicelsius: 200 }
  _ = battery.update(reading)

  // The pack is at 20 °C, but it's -5 °C outside.
  Console.print("{battery.range_metres_in(-50)} m")  // 960 m

  saved = battery.save()
  Console.print("{saved.size} bytes to keep")
}
```

That range is short because a fresh gauge assumes a worn pack and hard going. It grows as the gauge
sees a rest, some kilometres of travel, and a deep discharge or charge.

| Call | What it does |
|-|-|
| `Gauge.new(profile)` | Starts with a pack of unknown age. `Gauge.for_new_pack` trusts the rated capacity. |
| `update(reading)` | Takes a reading, including the `millimetres` travelled. It fails on an impossible one. |
| `poll()` | The same, with a reading from your provider of the `Sensors` port. |
| `note_gap(ms)` | Allows for a time that no reading covers. |
| `range_metres_in(air)` | The range in air of this temperature, in tenths of a degree. **Use this if you can.** |
| `range_metres()` | The range at the pack's present temperature. It can be too long on leaving a warm house. |
| `percent()`, `capacity_mah` | The best estimates of the level and the capacity, with no margin. |
| `save()`, `Gauge.restore_or_new(…)` | Keep the state. `Gauge.restore` fails with a reason instead of starting afresh. |

For another pack, sensor or chair, fill in a `Profile` (core/profile.stet).

## How the range is worked out
    usable = counted charge - doubt - charge stranded by the cold - 5% of the capacity
    range  = 80% of usable / recent consumption

The 5% and the 20% are the reserve. The doubt is what the sensors' errors and unmeasured ageing could
have added to the count, and a rest clears the sensors' part. NOTES.md has the details.

## Speed
demo/speed.stet uses the gauge as a display would. It asks for the percentage and the range after
every reading, saves every ten minutes and restores once a day. That takes about 6.5 ns a reading on
a 2.6 GHz Xeon, where the plain design took 22.

- Most readings only meet a few limits and add to a few sums. The clocks and the remembered rests
  catch up later (core/stretch.stet). Any other reading takes 10 to 40 ns.
- The percentage and the range need no division (core/readout.stet, core/prepared.stet). Give a cold
  curve's points to 0.01% or coarser, since a finer curve gets the same answers at half the speed.

## Predicted and real range
sim/ has a 24 V, 30 Ah lithium pack with resistance, slow diffusion, heat and wear, in a chair whose
sensors are noisy and biased. The real range comes from driving a copy of the chair until it cuts out.

    stet build demo/main.stet -o tmp/morning && tmp/morning          # one frosty morning
    stet build demo/two_years.stet -o tmp/years && tmp/years         # five riders, in about 6 s
    stet build demo/speed.stet -o tmp/speed && tmp/speed             # the gauge's time, for 100 chairs

Each rider sets off 2,920 times in two years. These are the predictions as shares of the real range:

| Rider | Median | Highest | Too long | Too long without the air's temperature |
|-|-:|-:|-:|-:|
| Commuter, with some hilly days | 68% | 93% | 0 | 4 |
| Hill dweller | 65% | 77% | 0 | 0 |
| Short trips, so capacity is never measured | 68% | 78% | 0 | 0 |
| Chair kept in an unheated shed | 70% | 93% | 0 | 1 |
| Saved state damaged every 45 days | 67% | 93% | 0 | 3 |

Nobody is stranded. The gauge can't foresee going that's much harder than it has lately met, such as
the first snow, and its profile and reserve have only been tuned on this simulation.

## What's proved
- A counted reading moves the count by exactly its current times its time, and so does any run of
  them. A running count takes every possible reading that way, unless a rested pack corrects it or it
  passes 2,000 Ah. Only impossible readings are refused.
- Once a load or a charge has been counted, the voltage corrects nothing for at least an hour.
- Readings below 10 °C never change the capacity, and each one that's accepted makes the gauge forget
  its earlier rests. The capacity only changes at a warm rest that's 40% or more from one it remembers.
- Colder air never gives a longer range. An unknown level gives none. No range needs more than 80% of
  the counted charge less the doubt, at the consumption of level ground.
- The range's reciprocal and straight lines give the same answer as a division and the cold curve.
- Every gauge restores to exactly what it is once its clocks and rests have caught up. A copy of the
  wrong size, with a wrong checksum, or with any one byte changed gives way to a fresh gauge.
- No reading or saved copy can make the gauge panic or allocate.

## What's only tested
- That the chair really goes as far as predicted: over the two-year diaries, and on runs to cut-out
  from -30 °C to 25 °C with packs worn to 60%.
- That a rest does correct the count, that the corrected level and the learned capacity are right, and
  that cold does lower the range. The count and the learning are also compared with a plain version.
- Which rests are remembered, the percentage, the consumption, the doubt, and the handling of gaps.
- That catching up gives what taking each reading in full would. Every answer and saved byte is
  compared with a plain gauge (plain/), over two simulated years and on generated profiles, states
  and readings.
- That a copy for another profile or version is refused. Damage to several bytes has about one chance
  in four billion of passing the checksum.
