# Reviews

## 2027-01-07, of aeb54e5
I drove the gauge from callers of my own, with readings built from a known capacity and with sim/'s
chair. I tried weak, pulsed, short and strong trickles, fast charging with the gauge off, being pushed,
the sensor dropping out in frost, a glitch in the voltage, and README.md's steps for a measurement on
packs at 20% to 50% health. I also ran README.md's examples from another project, the nine riders and
the benchmark, and those match README.md. Saving and restoring I only read, since they're proved.

All cases use the stock profile. Readings are 5 s apart and at 20 °C, unless it says otherwise.

### Bugs, worst first
**1. A weak or pulsed trickle is learned as capacity, so a worn-out pack is called sound and the range
is too long.** Give `Gauge.new` these readings, which are of a 16,500 mAh pack (55% health):

1. 90 minutes at 0 A and 26,000 mV.
2. 99 minutes at +5 A and 28,000 mV, which fills it.
3. 18 hours at 29,400 mV and +140 mA, but with one reading in each minute at +160 mA.
4. 90 minutes at 0 A and 29,400 mV.

- *Right answer:* `worn_out` or `needs_measuring`. Step 3 wastes 2.55 Ah, which is over the 2.5% at
  which NOTES.md says that nothing is measured, and the charger is well inside rule 1's limits. Without
  step 3 the gauge gives 16,500 mAh and `worn_out`. With a steady 140 mA it gives 16,826 and `worn_out`.
- *What it did:* 21,600 mAh and `sound`.

The simulated sensor's own noise does the same to a steady trickle of about 0.11 A, or 0.135 A with the
`gloomy` bias. test/any_charging.stet starts at 0.2 A. For each row, take `Rig.new` on level ground,
drive to a level of 0.56, stand 90 minutes, charge until the charger finishes (180 minutes for the
pulses), trickle, stand 90 minutes, and `run_down`:

| Health | Trickle | Real mAh | Learned | `wear()` | Promised | Went |
|-|-|-:|-:|-|-:|-:|
| 55% | 0.11 A for 12 h | 16,492 | 19,605 | `sound` | 14,911 m | 14,256 m |
| 62% | 0.105 A for 18 h | 18,591 | 23,212 | `sound` | 17,879 m | 16,296 m |
| 80% | 0.105 A for 18 h | 23,991 | 28,558 | `sound` | 22,825 m | 21,472 m |
| 62% | 3 A for 5 s a minute (0.25 Ah an hour), for 12 h | 18,592 | 25,499 | `sound` | 19,393 m | 16,296 m |

It errs the other way if the trickle comes before the drive. Take a full pack at 70% health, stand 90
minutes, trickle 0.12 A for 18 hours, drive to 0.56 and stand 90 minutes. It's learned as 15,336 mAh of
a real 20,994, and called `worn_out`, which tells the rider to replace it.

**2. Being pushed with the lights on is taken for easy going, so the range is too long.** Take
`Rig.trained(1.0, :snow)`, which shows 10,624 m. Push it with 0.3 A drawn: each step is
`chair.trickle(-0.3)`, and its reading is given `millimetres: 5_000`. Then drive on over the same snow.

- *Right answer:* about 10,600 m still, as it is when pushed with the lights off. NOTES.md says "Being
  pushed isn't counted", and rule 1 holds, since the ground hasn't changed.
- *What it did:* it shows 12,286 m after 1 km, 14,766 after 3 km and 17,706 after 5 km. After those 5 km
  the chair goes 14,728 m. Such readings do look like a gentle descent, so the owner may prefer to
  make this a stated limit.

**3. Some cold is learned as ageing if the sensor's wire comes back as the pack warms.** Take
`Rig.trained(0.62, :snow)`. With the wire loose, stand five hours in air of -10 °C, drive 35 minutes,
and stand in air of 25 °C until the pack reaches 9.5 °C. With the wire back, stand 5 minutes more,
charge for five hours and stand 90 minutes.

- *Right answer:* `sound`, by rule 4, as the pack has about 18,560 mAh. With the wire never loose, this
  and 599 runs like it all give 18,417 mAh or more, and `sound`.
- *What it did:* 17,906 mAh and `worn_out`. The error is small and on the safe side: at worst 2.5% in air
  of 20 °C, and 5.5% at 40 °C. It bears on NOTES.md's second question, which says that such a rest
  measures nothing.

### For the owner to decide
These follow README.md or NOTES.md, but could hurt a rider.

- **One reading with no temperature stops a measurement,** against point 1 of the ticket (NOTES.md's
  first question). With `Gauge.for_new_pack` on a 15,000 mAh pack, resting at 100% and at 50% gives
  `worn_out` and 1,966 m. With one 5 s dropout between the rests, it gives `sound` and 5,065 m.
- **One bad voltage after parked time can condemn a good pack.** Rest at full, draw 6 Ah, park an hour,
  and give one quiet reading of 12,000 mV, which counts as possible. The capacity falls from 30,000 to
  6,000 mAh, and is `worn_out`. An hour of good readings brings back 80%, but only 1,035 m of 10,036.
- **A pack that has collapsed to under 10% stays `sound`,** as that measurement is ignored. One that
  measures 3,100 mAh is `worn_out` with no range. One that measures 2,900 is `sound` with 4,592 m.
- **The stated limits on the range are real, and the gauge gives no warning of them:**

  | Case | Promised | Went |
  |-|-:|-:|
  | A full pack swapped for one at 30%, in a gap of two minutes | 17.9 km | 6.0 km |
  | The first snow, after level ground | 19.7 km | 15.1 km |
  | A charger that wastes 2 A for two hours, in a pack at 55% health, which is called `sound` | 18.6 km | 14.3 km |
  | Ten hours at -20 °C with the wire loose, then hills in air of 10 °C, at 62% health | 8.7 km | 7.9 km |

## 2027-01-07, a second review, of ab08da4
The code is as in the review above, so its bugs still stand. I looked elsewhere: years of heavy use with
no measurement, slow measurements near the 60% line, standing loads, and a lead-acid profile.

These found no range that was too long: 80,640 generated stops with nine sensor biases up to the profile's
limits, each followed by a run to cut-out at -25 °C to 20 °C if the pack was called sound; and up to 5 km
of level ground between spells of snow or hills. On 2,000 generated histories whose readings all have a
temperature, the answers and the saved bytes match those from before the ticket (ba7b3ea).

The cases use the stock profile, with readings 5 s apart and air of 20 °C, unless it says otherwise.

### Bugs, worst first
**1. A busy rider who plugs in on getting home is promised too much, and is never warned of wear.**
Take `Rig.new(Pack.new(), :hills)`, with `Gauge.for_new_pack`. Each day, drive 120 minutes (11.5 km) and
charge for 300, do both again, and stand for the other 600. So the pack rests every night, but only when
it's full. Then `run_down`. The wear is sim/'s own, and the gauge is always on.

- *Right answer:* the chair goes as far as promised, by rule 1, or else `wear()` warns. Every limit in
  README.md is met, and none is about how fast a pack ages. Under 60%, it isn't `sound`, by rule 10.
- *What it did:* the range was too long on 303 of the first 600 mornings, starting on day 248. The
  capacity stayed at 30,000 mAh, and `wear()` said `sound` on every day of every row:

  | Each day | Day | Health | Promised | Went | Shown as it cut out |
  |-|-:|-:|-:|-:|-|
  | Hills, 2 × 120 minutes | 600 | 64% | 14,133 m | 12,712 m | 43% and 1,389 m |
  | The same | 700 | 56% | 13,121 m | 10,792 m | 51% and 2,230 m |
  | Town, 2 × 120 minutes | 730 | 62% | 16,087 m | 14,952 m | 44% and 1,059 m |
  | Hills, 2 × 90 minutes | 730 | 66% | 13,495 m | 12,816 m | 42% and 523 m |

With one stand of 90 minutes after a drive each month, no morning's range is too long in any row, and the
second is `worn_out`. But nothing tells the rider to do that. A pack that fades for another reason fares
the same: one that fell from 100% to 70% in 90 days of storage is `sound`, and goes 17.1 km of 20.9 in town.

**2. An ordinary measurement can call a pack sound at 55% to 59% health.** Give `Gauge.new` these exact
readings of a 16,500 mAh pack (55%):

1. 90 minutes at 0 A and 26,560 mV.
2. 99 minutes at +4 A and 28,000 mV, which fills it.
3. 145 minutes at a steady +300 mA and 29,400 mV.
4. 90 minutes at 0 A and 29,400 mV.

- *Right answer:* `worn_out` or `needs_measuring`, by rule 10. The charger is inside rule 1's limits, and
  inside the 0.2 to 1.4 A for which README.md says that no pack at 55% is called sound. Without step 3,
  it gives 16,500 mAh and `worn_out`.
- *What it did:* 18,312 mAh and `sound`. Unlike bug 1 of the review above, the trickle is steady and
  just under the 2.5% that stops a measurement.

It needs no trickle, either. Follow README.md's steps with sim/'s `gloomy` sensors and a pack at 59%, on
level ground: stand 90 minutes, drive 44, stand 12 hours, drive 40 and stand 90 minutes. It's learned as
18,203 mAh of a real 17,695, and is `sound`. With sensors near the profile's limits, generated days did
that to a pack at 55%. No range in those days was too long, so the harm that I saw is the missing warning.

**3. Small: README.md's steps for a measurement can measure nothing in a badly worn pack.** Take
`Rig.new(Pack.new(health: 0.3), :level)`. Stand 90 minutes (100%), drive 22, stand 20 hours, drive 19 and
stand 90 minutes (53%). That's 47 points, all warm, and within a day.

- *Right answer:* `relearned` and `worn_out`, as README.md's step 3 promises. It gives that if the long
  stand is 12 hours.
- *What it did:* still 30,000 mAh and `needs_measuring`. A pack at 40% does the same, and one at 25% does
  with a stand of 12 hours. NOTES.md's limit on the drift allows this, so README.md may be what's wrong.

### For the owner to decide
These follow NOTES.md, but could hurt a rider.

- **What's drawn while standing wrecks the next trip's range, even after a full charge.** Take
  `Rig.trained(1.0, :level)`, draw 2 A for three hours without moving, recharge and rest. It shows
  19,596 m. Two minutes down the road it shows 5,323 m, when the chair can go 27,208. After a week
  indoors at 0.2 A for 15 hours a day, recharged nightly, that's 1,863 m, and 10 km later it's 7,268 m of a
  real 17,320. It's on the safe side, but the rider would turn back, or stop believing the gauge.
- **A lead-acid pack's ordinary charging voltage is refused as impossible.** README.md invites other
  packs, but the limit is 110% of the rested full voltage. With a rest curve from 23,000 to 25,600 mV,
  every reading at +4 A and 28,800 mV is refused, and the level is lost. In my made-up charge, a look at
  26,400 mV after unplugging then showed 100%, where the charge that had gone in made it 82%.
