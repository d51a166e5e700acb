# gauge
This Stet package is a battery gauge for an electric wheelchair. It tells a rider how full the pack is
and how far the chair can be relied on to go, even in the cold or with an old pack. It counts the charge
that goes in and out, corrects the count from the voltage once the pack has rested, and relearns the
capacity as the pack ages.

It uses only integers and no heap. A gauge takes about 700 bytes, and its saved state takes 172.

## A first drive
Make a program and add the package to it, where DIR is this folder:

    stet new rider tool empty
    cd rider
    stet add DIR chair/gauge

Put this in src/main.stet, and then run `stet run`:

```stet
import chair/gauge { Gauge, Reading, lithium_30ah }

const readings_per_minute = 12

fn main() {
  // The pack has just been fitted. For one of unknown age, use Gauge.new.
  var battery = Gauge.for_new_pack(lithium_30ah)

  // The chair stands, fully charged, for an hour and a half. Its pack is at 20 °C.
  standing = Reading { elapsed_ms: 5_000, microamps: 0, millivolts: 29_400, decicelsius: 200 }
  for _ in 0..90 * readings_per_minute { _ = battery.update(standing) }
  show("Setting out", battery)

  // It then drives for an hour. Each reading has the mean current and the distance since the last.
  driving = Reading { ..standing, microamps: -7_000_000, millivolts: 27_500, millimetres: 8_000 }
  for _ in 0..60 * readings_per_minute { _ = battery.update(driving) }
  show("After 5.8 km", battery)

  // It's switched off at a shop for half an hour, and takes a reading before it moves again.
  saved = battery.save()
  battery = Gauge.restore_or_new(lithium_30ah, saved, ms_since_saved: 0)
  battery.note_parked(30 * 60_000)
  _ = battery.update(Reading { ..standing, millivolts: 27_600 })
  show("Leaving the shop", battery)
}

fn show(when: Str, battery: Gauge) {
  percent = battery.percent() else 0
  (mild, frosty) = (battery.range_metres_in(200), battery.range_metres_in(-50))
  Console.print("{when}: {percent}%, {mild} m at 20 °C or {frosty} m at -5 °C")
}
```

It prints:

    Setting out: 100%, 10348 m at 20 °C or 6928 m at -5 °C
    After 5.8 km: 76%, 9031 m at 20 °C or 4903 m at -5 °C
    Leaving the shop: 76%, 9025 m at 20 °C or 4897 m at -5 °C

The range falls by less than the distance, because a gauge assumes hard going until it has seen the
ground. In a real chair, give it a reading from the sensors every few seconds. The current is negative
while the pack is in use.

| Call | What it does |
|-|-|
| `Gauge.new(profile)` | It starts a gauge for a pack of unknown age. `Gauge.for_new_pack` trusts the rated capacity. |
| `update(reading)` | It takes a reading. It fails on an impossible one. That leaves a *gap*, which is any time that the gauge knows nothing about. |
| `poll()` | It does the same with a reading from your provider of the `Sensors` port. |
| `range_metres_in(air)` | It gives the range in air of this temperature, in tenths of a degree. That's 0 below -40 °C, and air that's warmer than the pack adds nothing. |
| `range_metres()` | It gives the range at the pack's last temperature. |
| `percent()`, `capacity_mah` | These are the best estimates of the level and the capacity, with no margin. |
| `wear()` | It says whether the pack is sound, even while the level is unknown. **Show its warnings.** |
| `save()`, `Gauge.restore_or_new(…)` | These keep the state. A damaged copy gives a fresh gauge, where `Gauge.restore` fails with a reason. |

For another pack, sensor or chair, fill in a `Profile` (core/profile.stet). A voltage over 110% of its
rested full one is refused as impossible. **A lead-acid pack's charging voltage can be that high,** and
then the level is lost.

## When the range can be relied on
The chair goes at least as far as the gauge said, within these limits:

- **The ground is like what the gauge has lately seen.** The first snow isn't covered. Nor is ground
  that the chair met only in a gap, until the gauge has seen about 3 km of it.
- **The readings carry the distance driven.** Count the wheel at least every 50 m, since readings with
  no distance are taken for a stop. Give no distance while the chair is pushed: with the lights on, that
  looks like a descent, and the range grows too long.
- **The journey has no long stops with the battery in use.** The range doesn't allow for those to come.
- **You give `range_metres_in` the outdoor temperature.** `range_metres()` goes by a temperature that may
  be old, and doesn't know that a warm pack is about to cool.
- **The pack hasn't got colder than the outdoor air since its last temperature was read,** as it can in
  a frozen shed. If it has, the range can be too long until the next temperature. After a night at
  -20 °C, the gauge promises a worn pack 4.6 km on a mild morning, and the chair manages 0.4.
- **The pack has over 60% of its rated capacity.** `wear()` warns if it may not. An unmeasured pack at
  30% health is promised 10.1 km, and goes 6.2.
- **The pack fades no faster than the allowance for ageing grows** (see "Wear"). One that does, as in
  storage or in use that the gauge doesn't see, can be promised too much and called sound until it's
  measured.
- **You start a new gauge when the pack is changed.** Otherwise the old pack's level may stand until a
  rest, and its capacity until the next measurement. If a full pack gives way to one at 30% in a gap
  of two minutes, the gauge promises 17.5 km and the chair manages 6.0.
- **A switched-off chair draws no more than the profile's drift,** which is 25 mA in the stock one.
- **You report as a gap any time that you can't account for.** That includes the time from the last save
  to switching off, which is `ms_since_saved`. A 0 there says that the chair wasn't used. If you don't
  know how long the gauge was off, pass `u64.max_value()`.
- **The charger is one whose waste the gauge can spot.** Three kinds get past it, so what they waste can
  be learned as capacity. Then the range can be too long, and a worn pack can be called sound.
  - One wastes over a twentieth of the rated capacity an hour (1.5 A in a 30 Ah pack) with no break.
  - One gives pulses that are that strong and last many minutes. The first after each rest looks like
    the end of an ordinary charge.
  - One floats a worn pack below the full voltage.

## How the range is worked out
    kept   = counted charge - what was counted past full
    usable = kept - doubt - charge stranded by the cold - 5% of the capacity
    range  = 80% of usable / recent consumption

The 5% and the 20% are the reserve. A full pack wastes what it's given, so the percentage and the range
go by the kept charge, while `nanocoulombs` is the exact count. The doubt is what the sensors' errors
and unmeasured ageing could have added to the count.

The consumption is the highest of two running averages and the profile's figure for level ground. All
that's drawn in a stop comes off the charge, but no more of it counts as consumption than 100 m of the
profile's hard going takes, which is 200 mAh.

**The range dwindles if the pack never rests,** as on a trickle charger, because only a rest clears the
doubt for the sensors' errors. A pack has rested once its current has been quiet (150 mA or less, in the
stock profile) for an hour, or for two below 10 °C and four below -5 °C. Its mean voltage then corrects
the count every ten minutes. Any load, charge, gap, guess or maybe-charged time starts the wait again.

## Switching off
Save as the chair is switched off. On starting up, report the time off in the order that it passed,
and take a reading before the chair moves or the range is shown.

| Call | When to use it | What follows |
|-|-|-|
| `note_parked(ms)` | The chair wasn't driven, and no charge went in. | The time counts towards a rest. If that's over and the next reading is quiet, its voltage corrects the count at once. |
| `note_maybe_charged(ms)` | It wasn't driven, but a charger may have run. | The first reading off charge makes one guess at the level, unless it corrects the count. The guess only stands if it relies on more charge than the count did. |
| `note_gap(ms)` | Nothing is known about the time. | The chair is taken to have drawn the profile's peak current. |

The first two keep the count and the consumption, and add the profile's drift to the doubt. With the
stock profile, the level is unknown after more than 180 hours of them, or sooner if there were gaps or
the pack is worn. Nothing checks the one voltage after parked time, so **a wrong one can be learned as
capacity.**

## When the temperature sensor drops out
Give each reading `has_temperature: false`, and its `decicelsius` is ignored. The reading counts as
usual, and the gauge keeps the last temperature that it accepted, or 0 °C if there has been none. That
lasts through gaps, time off and restarts. But the pack may be frozen, so a rest takes four hours, and
so does one that's parked next to such a reading.

## Wear
`wear()` gives the first of these that fits. **Under either warning, the range may be too long,** so the
rider should stay well inside it.

| `wear()` | When | What the rider does |
|-|-|-|
| `worn_out` | The learned capacity is 60% of the rated one or less. | They replace the pack. |
| `needs_measuring` | It's that low once the allowance for ageing comes off. | They get the capacity measured. |
| `sound` | It's higher than that. | They needn't do anything. |

The allowance for ageing is for wear that the readings can't show. It grows by 1% of the capacity for
each month, and by another 1% for each 24 full discharges, which smaller ones add up to. It stops at 40%,
which is where `Gauge.new` starts it, and a measurement clears it. But one that's above 0 and under 10% of
the rated capacity isn't accepted. The pack may have collapsed, so the allowance is the full 40% until
one is.

### Getting the capacity measured
The gauge measures the capacity between two rests that are within a day, and whose levels are 40% or
more apart. Every reading from the one to the other has to give a temperature of 10 °C or more, and
there can be no gap or maybe-charged time. So a chair whose temperature sensor drops out on every trip is
never measured. To get a measurement, a rider can do this:

1. Charge the pack, unplug the charger, and let the chair stand for an hour and a half. Note the
   percentage.
2. Drive a few kilometres close to home, and let the chair stand for another hour and a half.
3. Repeat step 2 until the percentage after standing is at least 45 points below step 1's. By then
   `update` has returned `relearned`, and `wear()` says `sound` or `worn_out`.

With the gauge off between drives, each stand can be an hour that's reported as parked, followed by one
reading before the chair moves. Switch on for one reading after unplugging the charger, too.

- **A charge may measure nothing.** The gauge won't measure across a long trickle into a full pack,
  whether it's steady, weak or pulsed. The end of an ordinary charge can look like one in a cool room
  (below about 18 °C in the simulation), or if the charger keeps cutting back in.
- **The steps may measure nothing in a badly worn pack,** at about 40% health or less, if they're spread
  over many hours. The sensor's drift could then be too much of the charge that moved, so do them again
  with no long stand. A pack that measures under 10% keeps its warning however often they're done.
- **A measurement has its own error,** from the sensors or a short trickle. That can leave a pack a
  little under 60% called sound, as it has at 55% to 59% in the simulation.

## The simulation
sim/ has a 24 V, 30 Ah lithium pack with resistance, slow diffusion, heat and wear, in a chair whose
sensors are noisy and biased. The real range comes from driving a copy of the chair until it cuts out.
**The profile and the reserve have only been tuned on this simulation.**

    stet build demo/main.stet -o tmp/morning && tmp/morning          # one frosty morning
    stet build demo/two_years.stet -o tmp/years && tmp/years         # nine riders, in about 13 s
    stet build demo/speed.stet -o tmp/speed && tmp/speed             # the gauge's time, for 100 chairs

Each rider sets off 2,920 times in two years, and is never stranded. These are the predictions as shares
of the real range:

| Rider | Median | Highest | Too long | Too long without the air's temperature |
|-|-:|-:|-:|-:|
| Commuter, with some hilly days | 65% | 92% | 0 | 4 |
| Hill dweller | 63% | 76% | 0 | 0 |
| Short trips, so capacity is never measured | 63% | 78% | 0 | 0 |
| Chair kept in an unheated shed | 66% | 93% | 0 | 0 |
| Saved state damaged every 45 days | 65% | 92% | 0 | 3 |
| Gauge switched off overnight and at each destination, reported as gaps | 42% | 93% | 0 | 0 |
| The same, with parked stops and maybe-charged nights | 58% | 92% | 0 | 0 |
| The same, but only ever able to say maybe charged | 48% | 93% | 0 | 0 |
| Loose wire, so a minute's readings are refused about three times a day | 64% | 95% | 0 | 4 |

A reading takes about 12 ns on a 2.1 GHz Xeon, with the percentage and the range after it, so two years
of them take 0.15 s. One that has no temperature takes about 40 ns. Give a profile's cold curve to 0.01%
or coarser, since a finer one makes the gauge take 1.7 times as long.

## What's proved
`stet prove --thorough` proves these for every profile and every reading. They're about the gauge's own
figures, and not about the real pack. Those that depend on what happened earlier are proved from a new
gauge on, through any restarts.

- **Only impossible readings are refused,** and never for want of a temperature.
- **No charge is lost.** A running count moves by exactly each reading's current times its time, unless
  a rest corrects it, a guess after maybe-charged time replaces it, or it passes 2,000 Ah.
- **The voltage overrules a running count only at a rest, or by that one guess.** A rest takes at least
  70 unbroken minutes, or an hour that ends parked. It never ends sooner than its temperatures allow,
  and the pack is taken for frozen wherever they're missing.
- **The capacity changes only between two rests that meet the conditions for a measurement.** It follows
  from the charge that the readings moved, even if a full pack wasted some of it.
- **A reading with no temperature** does just what it would at -40 °C, except that the last temperature
  stands.
- **The percentage** is the kept charge's share of the capacity, rounded down and never below 0. The kept
  charge moves with the count, but stops at the capacity. There's no percentage just when the level is
  unknown, and then the range is 0. That's so once the gaps and time off since the voltage last gave the
  level could have used over 15% of the capacity.
- **The range** is exactly the formula above. Colder air, a gap or a report of time off never lengthens
  it, though a guess that follows may. All that a counted load draws comes off the charge that it relies
  on. Charging never leaves it relying on more than the capacity less the allowance for ageing, and adds
  no more doubt than that and the sensors' errors need.
- **`wear()`** follows its table exactly. Time and loads add to the allowance at the rates above, and
  only an accepted measurement lowers it. A rest may also raise it to 40%.
- **A report of time off** leaves the count and the capacity alone, and one of no time changes nothing.
  Splitting it into several of the same kind changes no later answer or saved byte.
- **A restored gauge** gives the same answers and saves the same bytes as the one that was saved, and
  `ms_since_saved` is the same as a gap. A copy of the wrong size, with a wrong checksum, or with any one
  byte changed gives way to a fresh gauge.
- **The fast path changes no answer.** The gauge always agrees with a plain one that takes each reading
  in full (plain/plain.stet). That says nothing of whether the plain one's rules are good ones.
- **No reading, air temperature or saved copy can make the gauge panic or allocate.**

Your program never runs the plain gauge, though `stet add` counts its guards as unproved, and
`stet prove` lists its calls under "Assumed". `plain_has_answers` proves that those don't panic.

## What's only tested
`stet test --thorough --scripts` runs these tests.

- **That the chair goes as far as predicted** is only tested, in the simulation. Beside the nine riders,
  the scripts in test/ drive it until it cuts out: from -30 °C to 30 °C, with packs worn to 60%, and
  after gaps, time off, sensor dropouts, trickle chargers and years of heavy use with no measurement.
- **That the corrected level and the learned capacity are near the real ones** is only tested. The
  capacity stays within 5% through dropouts, 10% through time off, 15% on trickle chargers, and about a
  quarter with the poorest sensors that a profile allows. After frosts and thaws it's never 2% too low.
- **That the gauge acts when it may** is only tested. A rest does correct the count, a good span is
  learned from, a higher guess is taken, a short gap keeps the level, and cold does lower the range.
- **The finer rules** are tested, and are otherwise only proved to match the plain gauge's. They are how
  the averages follow the going, how much of a stop counts, that the doubt covers the sensors' errors,
  which trickles stop a measurement, that a rest from an unknown level ends none, and when a pack is
  taken to have collapsed.
- **The saved layout** is only tested to stay the same, and a copy for another profile or version to be
  refused. Damage to several bytes has about one chance in four billion of passing the checksum.

## Finding your way in the code
| Where | What's there |
|-|-|
| gauge.stet, saving.stet | These have the state and the public calls. core/layout.stet says what each saved word holds. |
| rules/ | Each rule is here in full, with its tests. Start at rules/readings.stet. The tests' helpers are in gauge.tests. |
| shortcuts.stet | This is the fast path that most readings take. |
| core/ | These are the small types that the rules work with. |
| proved.stet, proofs/ | These have the laws that span several calls. |
| terms.stet, as_plain.stet, plain/ | These are there to check the gauge, so keep them separate from it. |

NOTES.md has the rules that must always hold, and the finer ones that this page leaves out.
