# gauge
A battery gauge driver for an electric wheelchair, as a Stet package. It counts charge, corrects the
count against the voltage of a rested pack, relearns the capacity as the pack ages, and gives a
cautious range that allows for cold. It uses only integers and no heap. A gauge takes about 700 bytes,
and its saved state 172. It gets through two years of readings at five-second intervals in about
0.15 s, with the percentage and the range after each.

## Using it
Add it with `stet add DIR chair/gauge`, where DIR is this folder.

```stet
import chair/gauge { Gauge, Reading, lithium_30ah }

fn main() {
  // Nothing has been saved yet, so this starts with a cautious fresh estimate.
  var battery = Gauge.restore_or_new(lithium_30ah, [], ms_since_saved: 0)

  // Do this every few seconds. The current is the mean since the last reading, negative in use.
  reading = Reading { elapsed_ms: 5_000, microamps: -10_000, millivolts: 29_300, decicelsius: 200 }
  _ = battery.update(reading)

  // The pack is at 20 °C, but it's -5 °C outside.
  Console.print("{battery.range_metres_in(-50)} m")  // 240 m

  saved = battery.save()
  Console.print("{saved.size} bytes to keep")
}
```

That range is short because a fresh gauge assumes a worn pack and hard going. It grows as the gauge
sees a rest, some kilometres of travel, and a deep discharge or charge.

| Call | What it does |
|-|-|
| `Gauge.new(profile)` | Starts with a pack of unknown age. `Gauge.for_new_pack` trusts the rated capacity. |
| `update(reading)` | Takes a reading, including the `millimetres` travelled. It fails on an impossible one. |
| `poll()` | The same, with a reading from your provider of the `Sensors` port. |
| `note_parked(ms)` | Allows for time off in which the chair wasn't driven, and no charge went in. |
| `note_maybe_charged(ms)` | Allows for time off in which it wasn't driven, but a charger may have run. |
| `note_gap(ms)` | Allows for any other time that no reading covers, as if the chair was driven flat out. |
| `range_metres_in(air)` | The range in air of this temperature, in tenths of a degree. **Use this if you can.** |
| `range_metres()` | The range at the pack's last temperature, which may be old. It can be too long on leaving a warm house. |
| `percent()`, `capacity_mah` | The best estimates of the level and the capacity, with no margin. |
| `wear()` | `sound`, `needs_measuring` or `worn_out`, even while the level is unknown. **Show the warnings.** |
| `save()`, `Gauge.restore_or_new(…)` | Keep the state. `Gauge.restore` fails with a reason instead of starting afresh. |

- If you don't know how long the gauge was off, pass `u64.max_value()` as `ms_since_saved`. A 0 tells
  it that the chair hasn't been used since the copy was saved.
- The air can be any whole number. Below -40 °C the range is 0, and air that's warmer than the pack
  changes nothing.

For another pack, sensor or chair, fill in a `Profile` (core/profile.stet). A voltage over 110% of its
rested full one is refused as impossible. **A lead-acid pack's charging voltage can be that high,** and
then those readings are gaps, and the level is lost.

## Switching off
Save as the chair is switched off. On starting up, report the time off in the order that it passed,
and take a reading before the chair moves or the range is shown.

```stet
import chair/gauge { Gauge, Reading, lithium_30ah }

const hour = 3_600_000

fn main() {
  saved = Gauge.for_new_pack(lithium_30ah).save()  // Yours comes from last night.

  // The copy was saved on switching off, so there's no gap.
  var battery = Gauge.restore_or_new(lithium_30ah, saved, ms_since_saved: 0)

  // A charger was plugged in for eight hours, and then the chair stood for two more.
  battery.note_maybe_charged(8 * hour)
  battery.note_parked(2 * hour)

  look = Reading { elapsed_ms: 5_000, microamps: 0, millivolts: 29_400, decicelsius: 200 }
  update = battery.update(look)
  Console.print("{update.name}, {battery.range_metres_in(200)} m")  // corrected, 10258 m
}
```

- **Both kinds** keep the count, and add the profile's drift to the doubt. With the stock profile, the
  level is unknown after more than 180 hours of them, or sooner if there were gaps or the pack is worn.
- **Parked time counts towards a rest,** which takes an hour, or two below 10 °C and four below -5 °C.
  That goes by the colder of the readings on either side, and a fresh gauge takes 0 °C for the earlier.
  If either had no temperature, it takes four. If the wait is over and the first reading is quiet, its
  voltage corrects the count at once. That can end a measurement, so **one wrong voltage there can be
  learned as capacity.**
- **After maybe-charged time,** the first reading that isn't on charge makes one guess, unless it
  corrects the count. The guess only replaces the count if it relies on more charge. If you can't tell
  whether a charger ran, report this kind.
- Here `ms_since_saved` is only the time from the last save to switching off. It's a gap, so any at all
  spoils a measurement of the capacity.

## When the temperature sensor drops out
Give the reading `has_temperature: false`, and its `decicelsius` is ignored. A provider of `Sensors` can
do the same. Without that, an impossible temperature still gets the reading refused.

```stet
import chair/gauge { Gauge, Reading, lithium_30ah }

fn main() {
  var battery = Gauge.for_new_pack(lithium_30ah)
  look = Reading { elapsed_ms: 5_000, microamps: 0, millivolts: 29_400, decicelsius: 200 }
  _ = battery.update(look)

  // The wire has worked loose, so the sensor says -99.9 °C.
  update = battery.update(Reading { ..look, decicelsius: -999, has_temperature: false })
  Console.print("{update.name}, at {battery.decicelsius / 10} °C")  // counted, at 20 °C
}
```

- **The last temperature stands:** that of the last accepted reading that had one, or 0 °C if there has
  been none. It lasts through any number of these readings, and through gaps, time off and restarts.
- The reading's charge and distance count, it can make a guess or end a rest, and it isn't a gap. It's
  still refused if anything else in it is impossible.
- **`range_metres()` goes by that last temperature, which may be old.** Give `range_metres_in` the air's.
- **A rest takes four hours,** the slowest pace, since the pack may be frozen. So does parked time if the
  accepted reading on either side of it had no temperature.
- **It spoils a measurement of the capacity,** as a cold reading does. The pack may have got cold since
  the last temperature, and that would be learned as ageing.

## When the range can be relied on
The chair goes at least as far as the gauge said, within these limits:

- **The ground is like what the gauge has lately seen.** So each reading has to carry its distance.
  The first snow isn't covered, and nor is ground that the chair met only during a gap.
- **Your program gives no distance while the chair is pushed.** With a load on, such as the lights, that
  looks like a descent, and the range grows too long.
- **The journey has no long stops with the battery in use.** The range doesn't allow for those to come.
  Readings with no distance are a stop, so count the wheel at least every 50 m.
- **The pack has over 60% of its rated capacity.** `wear()` warns if it may not.
- **The pack fades no faster than the allowance for ageing grows** (see "Warnings of wear"). One that
  does, as in storage or in use that the gauge doesn't see, can be promised too much and called sound
  until it's measured.
- **The range was given the outdoor temperature,** by `range_metres_in`. `range_metres()` doesn't know
  that a warm pack is about to cool.
- **You start a new gauge when the pack is changed.** Otherwise the old pack's level may stand until a
  rest, and its capacity until the next measurement. If a full pack gives way to one at 30% in a gap
  of two minutes, the gauge promises 17.5 km and the chair manages 6.0.
- **A switched-off chair draws no more than the profile's drift.**
- **Time of unknown length is reported as a gap.** So is the time from the last save to switching off.
- **The pack hasn't got colder than the outdoor air since the last temperature,** as it can in a frozen
  shed, during a time off or readings that have none. If it has, the range can be too long until the
  next temperature. After a night at -20 °C, the gauge promises a worn pack 4.6 km on a mild morning,
  and the chair manages 0.4.
- **The charger is one whose waste the gauge can spot.** A long trickle into a full pack stops a
  measurement, whether it's steady, weak or pulsed. These chargers get past that, so what they waste can
  be learned as capacity. Then the range can be too long, and a worn pack can be called sound.
  - One that wastes over a twentieth of the rated capacity an hour (1.5 A in a 30 Ah pack) with no break.
  - One whose pulses are that strong and last many minutes. The first after each rest looks like the end
    of an ordinary charge.
  - One that floats a worn pack below the full voltage.

## Warnings of wear
**Under either warning, the range may be too long.** An unmeasured pack at 30% health is promised
10.1 km, and goes 6.2. `wear()` gives the first of these that fits:

| `wear()` | When | What the rider does |
|-|-|-|
| `worn_out` | The learned capacity is 60% of the rated one or less. | Replace the pack, and have a new gauge started. Until then, stay well inside the range. |
| `needs_measuring` | It's that low once the allowance for ageing comes off. `Gauge.new` starts here. | Get the capacity measured. Until then, stay well inside the range. |
| `sound` | Otherwise. | Nothing. |

**The allowance for ageing** is for wear that the readings can't show. It grows by 1% of the capacity
for each month, and by another 1% for each 24 full discharges, which smaller ones add up to. It stops
at 40%, and a measurement clears it all. But one that's above 0 and under 10% of the rated capacity
isn't accepted. The pack may have collapsed, so the allowance is the full 40% until one is.

**A measurement has its own error,** from the sensors or a short trickle. That can leave a pack a little
under 60% called sound, as it has at 55% to 59% in the simulation.

To get the capacity measured, do all of this within a day, with the pack at 10 °C or more. Any gap,
maybe-charged time or reading with no temperature spoils it. With the gauge left on:

1. Charge the pack, unplug the charger, and let the chair stand for an hour and a half.
2. Drive a few kilometres close to home, and let the chair stand for another hour and a half.
3. Repeat step 2 until the percentage after standing is at least 45 points below step 1's. By then
   `update` has returned `relearned`, and `wear()` says `sound` or `worn_out`.

With the gauge off between drives, your program has to save on switching off, and report each stop as
parked:

1. Charge the pack, and unplug the charger. Switch on for one reading, and then off for an hour.
2. Switch on, and wait for one reading before moving. Note the percentage.
3. Drive a few kilometres close to home, switch off for an hour, and again wait for one reading.
4. Repeat step 3 until that reading's percentage is at least 45 points below step 2's.

**Either set of steps can measure nothing in a badly worn pack,** at about 40% health or less, if it's
spread over many hours. So little charge moves that the sensor's drift could be too much of it. `wear()`
then stays as it was, so do the steps again with no long stand. One that measures under 10% keeps its
warning however often they're done.

## How the range is worked out
    kept   = counted charge - what was counted past full
    usable = kept - doubt - charge stranded by the cold - 5% of the capacity
    range  = 80% of usable / recent consumption

The 5% and the 20% are the reserve. The doubt is what the sensors' errors and unmeasured ageing could
have added to the count, and a rest clears the sensors' part. NOTES.md has the details.

All that's drawn while standing comes off the charge. But of each stop, no more counts as consumption
than 100 m of the profile's hard going takes, which is 200 mAh. So short stops, and the readings between
a wheel's counts, count in full, and a long stop costs little more than what it drew.

A full pack wastes what a trickle charger gives it. So the percentage and the range both leave that
out, fall from the first charge drawn, and rise with what's put back. `nanocoulombs` is still the exact
count. Charging also never leaves `kept - doubt` above the capacity less the allowance for unmeasured
ageing, since a worn pack is full before the count says so. The capacity isn't measured across a long
trickle.

**The range dwindles if the pack never rests,** because the doubt goes on growing for the sensors'
errors, and a pack on a trickle charger isn't resting. Unplug it and let the chair stand for 70 minutes,
or longer below 10 °C, and the range comes back.

## Speed
demo/speed.stet uses the gauge as a display would. It asks for the percentage and the range after
every reading, saves every ten minutes and restores once a day. That took 11.7 ns a reading on a
shared 2.1 GHz Xeon, as the median of five runs from 10.3 to 12.5. The plain gauge (plain/plain.stet)
took 36 ns on the same readings.

- Most readings only meet a few limits and add to a few sums. The clocks and the remembered rests
  catch up later (core/stretch.stet). A full pack's readings took 16 to 18 ns, since they pass full
  or change the percentage. Those that finish a leg, a stretch or a rest took 25 to 53 ns.
- Between maybe-charged time and its guess, readings on charge are taken in full, at about 20 ns each.
- So is every reading that has no temperature. The benchmark took 40 ns a reading with only those.
- The percentage and the range need no division (core/readout.stet, core/prepared.stet). Give a cold
  curve's points to 0.01% or coarser, since a finer curve took 1.7 times as long.

## Predicted and real range
sim/ has a 24 V, 30 Ah lithium pack with resistance, slow diffusion, heat and wear, in a chair whose
sensors are noisy and biased. The real range comes from driving a copy of the chair until it cuts out.

    stet build demo/main.stet -o tmp/morning && tmp/morning          # one frosty morning
    stet build demo/two_years.stet -o tmp/years && tmp/years         # nine riders, in about 13 s
    stet build demo/speed.stet -o tmp/speed && tmp/speed             # the gauge's time, for 100 chairs

Each rider sets off 2,920 times in two years. These are the predictions as shares of the real range:

| Rider | Median | Highest | Too long | Too long without the air's temperature |
|-|-:|-:|-:|-:|
| Commuter, with some hilly days | 65% | 92% | 0 | 4 |
| Hill dweller | 63% | 76% | 0 | 0 |
| Short trips, so capacity is never measured | 63% | 78% | 0 | 0 |
| Chair kept in an unheated shed | 66% | 93% | 0 | 0 |
| Saved state damaged every 45 days | 65% | 92% | 0 | 3 |
| Gauge switched off overnight and at each destination, reported as gaps | 42% | 93% | 0 | 0 |
| The same, with parked stops and maybe-charged nights | 58% | 92% | 0 | 0 |
| The same, but only ever able to say maybe charged | 48% | 93% | 0 | 0 |
| Loose wire, so a minute's readings are refused about three times a day | 64% | 95% | 0 | 4 |

Nobody is stranded. The profile and the reserve have only been tuned on this simulation.

## What's proved
These hold for every profile and every reading. They're about the gauge's own figures: that those match
the real pack, and that the chair goes as far as predicted, is only tested. The claims are in
gauge.stet, saving.stet, proved.stet and proofs/.

- **Counting.** A counted reading moves the count by exactly its current times its time, and so does
  any run of them. A running count takes every possible reading that way, unless a rested pack
  corrects it, a guess after maybe-charged time replaces it, or it passes 2,000 Ah. Only impossible
  readings are refused.
- **Rests.** From a new gauge on, a rest takes at least 70 minutes, or an hour that ends parked, with no
  load, charge, gap, guess or maybe-charged time. The voltage only overrules a running count at a rest,
  or by one guess after maybe-charged time. That guess is at the first reading off charge, and has to
  rely on more charge than the count did. An unknown level has no count, so a guess at it needs no rest.
  No wait ends sooner than the pace for its temperatures allows, which is the slowest for readings that
  have none, and for parked time next to one.
- **Learning.** From a new gauge on, the capacity is only measured between two rests whose levels are
  40% or more apart, and that are within a day, parked time included. From the one to the other there's
  no gap or maybe-charged time, and every reading gives a temperature of 10 °C or more. The new figure
  follows from the charge that the readings moved, even if a full pack wasted some of it.
- **A missing temperature.** From a new gauge on, its temperature is that of the last accepted reading
  that had one, or else 0 °C. A reading with none does just what it would at -40 °C, except that the last
  temperature stands. So it measures no capacity, and leaves no rest to measure from. It's refused just
  when it would be with any possible temperature, and for the same reason. Otherwise it's counted as
  above.
- **Time off.** A report never lengthens the range or changes the count or the capacity, and one of no
  time changes nothing. Splitting it into several of the same kind, with or without restarts among
  them, changes no percentage, range, warning, saved byte or later result.
- **Charging.** From a new gauge on, the kept charge moves with the count, but stops at the capacity.
  So what's counted past full is left out, and what's put back after a drive counts. Charge going in
  never leaves the range relying on more than the capacity less the allowance for ageing. It adds the
  sensors' errors to the doubt, and beyond that just what this limit needs.
- **The percentage** is the kept charge's share of the capacity, rounded down and never below 0. There's
  none just when the level is unknown. None is shown once the gaps and time off since the voltage last
  gave the level could have used over 15% of the capacity. That a shorter time keeps it is only tested.
- **The range** is exactly the formula above, with the stranded charge read off the cold curve at the
  colder of the pack and the air. The consumption is the highest of the two running averages and level
  ground's. An unknown level or air below -40 °C gives no range, and neither colder air nor a gap
  gives a longer one, though the guess that follows a gap may. All that a counted load draws comes off
  the charge that's relied on, even if the count had run past full.
- **Wear.** `wear()` follows the table above exactly, given the learned capacity and the allowance for
  ageing. All time and every accepted load add to the allowance at the rates above, and only an accepted
  measurement lowers it, to 0. A rest may also raise it to 40%. That it does so just when the pack
  measures under 10% is only tested.
- **Restoring.** A restored gauge says the same as the saved one to any readings, gaps and time off, and
  then has the same percentage, ranges, wear and saved bytes. Starting up with `ms_since_saved` is the
  same as staying on and calling `note_gap`. So a restart breaks none of these rules.
- **Damage.** A copy of the wrong size, with a wrong checksum, or with any one byte changed gives way
  to a fresh gauge.
- **The tuning changes no answer.** After any readings, gaps and time off, the gauge has given the same
  results, and shows the same percentage, range and wear, as a plain one that takes each reading in full
  (plain/plain.stet). That says nothing of whether the plain one's rules are good ones.
- No reading, air temperature or saved copy can make the gauge panic or allocate.

The claims import the plain gauge, but your program never runs it. `stet add` counts its guards among
those that aren't proved, and `stet prove` lists its calls under "Assumed". `plain_has_answers` proves
that they don't panic on any state that a gauge can have.

## What's only tested
- That the chair really goes as far as predicted, which depends on the simulation:
  - over the two-year diaries, four of which have gaps or time off
  - on runs to cut-out from -30 °C to 25 °C, with packs worn to 60% (test/hard_cases.stet), and after
    generated weather in which the pack warms or cools on the way (test/any_weather.stet)
  - on runs to cut-out after and through gaps (test/across_gaps.stet). The gauge is switched off,
    asleep or refusing readings while the chair stands, charges or drives, for five seconds to eight
    hours, or is off for two years. If the ground changes in a gap, the range is only checked once
    the gauge has seen 3 km of it, and **can be too long before that**.
  - on runs to cut-out after 16,000 generated stops and charges with the gauge off, from -30 °C to
    30 °C (test/any_time_off.stet). There the learned capacity stays within 10% of the real one.
  - on runs to cut-out after 16,000 generated spells in which the temperature sensor comes and goes,
    from -30 °C to 30 °C (test/any_dropouts.stet). There it stays within 5%.
  - on runs to cut-out as a new pack wears down to 60% with no measurement, under 27 busy riders
    (test/any_use.stet). None is called sound after that.
- That cold isn't learned as ageing. After 4,800 generated frosts and thaws in which the sensor comes and
  goes, the learned capacity is never 2% under the real one (test/any_thaw.stet).
- That a rest does correct the count, that a good span is learned from, that the corrected level and
  the learned capacity are near the pack's real ones, and that cold does lower the range.
- That a wasted trickle isn't learned as capacity. After generated days with trickles of 0.05 to 1.4 A,
  or pulses of up to 8 A and two minutes, a measured capacity was within 15% of the real one, no pack at
  55% health was called sound, and those over 60% went as far as predicted (test/any_charging.stet).
  Chargers outside the limits above get past it.
- That, for generated profiles with sensors as poor as they allow, a learned capacity is within about
  a quarter of the real one.
- That the running averages follow the going and survive a bad wheel count, that the doubt covers the
  sensors' errors, the gaps and time off, that only part of a long stop counts, that a higher guess
  is taken after maybe-charged time, and that a rest from an unknown level ends no measurement. The
  proofs only show that these match the plain gauge's.
- That the saved bytes keep their layout, and are the plain gauge's.
- That a copy for another profile or version is refused. Damage to several bytes has about one chance
  in four billion of passing the checksum.

Nothing is left to a check at run time, apart from refusing bad readings, profiles and saved copies.
