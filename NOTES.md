# Notes

## Rules that must always hold
1. Within README.md's limits on the range, the chair goes at least as far as the gauge said, whether the
   gauge stays on or is switched off. Reporting a time off never lengthens the range.
2. Rounding never loses or invents charge, however small the current. A missing temperature alone never
   loses any counted charge, or gets a reading refused.
3. The voltage only overrules a running count once the pack has rested, switched on or parked, or by
   the one guess after maybe-charged time, if that relies on more charge than the count did.
4. Capacity is only relearned between rests at well separated charge levels. No measurement, and no wait
   for a rest, ever reaches across a gap or maybe-charged time.
5. Cold lowers the range, and colder air never gives a longer one. Cold is never learned as ageing,
   however the temperature sensor comes and goes.
6. Saved state restores exactly, and a damaged copy gives way to a cautious fresh estimate. Splitting a
   time off into several reports, with or without restarts among them, changes no later answer.
7. No reading, air temperature or saved copy can crash the gauge or make its state grow.
8. Within README.md's limit on chargers, charge that a full pack couldn't keep never holds up the
   percentage or the range. Charge that's put back after a drive counts.
9. The gauge never calls a pack sound unless it can rely on over 60% of the rated capacity. So within
   README.md's limits, a pack that's never measured isn't called sound once it's under 60%.

## Other rules
### Readings and gaps
- A reading is impossible if it covers more than an hour, or has over 500 A, a voltage under half of
  empty or over README.md's limit, a temperature outside -40 °C to 85 °C, or a distance that's more than
  10 m beyond what 72 km/h would cover. It's refused for the first of those that fits, and its
  temperature isn't kept.
- Once gaps and time off could have drawn more than 15% of the capacity since the voltage last gave the
  level, the level is unknown. The learned capacity and the consumption are kept.

### The count and its doubt
- With no level to go on, the gauge guesses from the first reading that isn't on charge, and doubts
  15% of the capacity. A guess that's made while driving is low, and stays so until a rest. For any
  guess, a descent that puts in more than a quiet current is on charge.
- Gaps and parked time don't cancel the guess that's due after maybe-charged time. It has to beat the
  count's charge less its doubt, which may be below zero. If it doesn't, the reading is taken as usual,
  and the wait for a rest doesn't start again.
- The doubt grows by the profile's drift and by 2% of the charge that's counted, even past full.
- Any current into the pack, even a quiet one or a descent's, holds the range to the capacity less the
  allowance for ageing. What that takes off is added to the doubt, until the next guess or rest.
- Only a pack that's exactly full shows 100%, so the sensor's noise can move a standing one to 99%.

### Rests
- A pack rests while its current is quiet, even if the chair is being pushed.
- Parked time counts towards the wait at the pace for the colder of the accepted readings on either side
  of it, or 0 °C for the earlier if there's none. The next reading corrects the count only if the wait
  is over before it begins, and does so even from an unknown level. The doubt is then for twice the
  profile's voltage error, and the next ten minutes' average starts after it.

### Measuring the capacity
- The voltage has to give each level to within 2.5% either way, by the profile's ordinary error. The
  profile's drift between the two rests, parked time included, has to be at most 10% of the charge that
  moved. A rest from an unknown level can only start a measurement.
- Nothing is measured if a steady trickle of 2.5% of the rated capacity has gone into a full pack since
  the last rest. That's a charger's current that's more than quiet, and at most a twentieth of the rated
  capacity an hour. The pack is full if the count says so, or the voltage is no more than the profile's
  error below full.
- Nor is it if a fitful trickle of 0.5% has. That's what a charger gives a pack that it has already had
  full since the last rest: each pause that it ends, taken at the whole quiet current, and any stronger
  current once the first has paused, weakened to a trickle or given way to a load. So topping a pack up
  twice with no rest between stops a measurement too.
- A lower measurement is believed at once, and a higher one a quarter at a time. One that's under 10%
  or over 125% of the rated capacity leaves the capacity alone, and `update` only says `corrected`.
- For the allowance for ageing, a month is 30 days, and use is what's drawn in readings that are more
  than quiet, whether or not the chair moves. Drawing the learned capacity counts as 30 hours, and each
  reading's part of that is rounded up to a millisecond. Charging, gaps and time off add only their time.

### Consumption
- The two running averages are over about 2 km and 10 km. What's drawn while standing only counts if
  it's more than quiet. A descent counts as easy going, but what it puts back into the pack earns no
  more credit than that. Being pushed isn't counted while the current is quiet.
- A stop lasts until a reading that's more than quiet has a distance. So it runs on through charging,
  rests, being pushed, gaps, time off and restarts.

### Saved copies
- A saved copy belongs to one profile. Changing any figure in the profile starts a fresh estimate.
- A copy from an older gauge has any count past full left out. Its doubt is as it was saved, so the
  allowance for ageing only limits its range from the next charge, guess or rest.
- Such a copy's allowance has none of the use before it was saved, and a long stop that was under way
  still counts in full. Its last reading is taken to have had a temperature.
- An older gauge may take a copy for a damaged one if it was saved between a charge to full and the next
  rest, between parked time and the next reading, between maybe-charged time and its guess, during a
  stop that has drawn a load, or after a reading with no temperature.
