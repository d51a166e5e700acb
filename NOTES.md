# Notes

## Open questions
None.

## Rules that must always hold
1. The chair goes at least as far as the gauge said, on the kind of ground that it has lately covered.
   - It's for ground that the gauge has lately seen, by the distance that each reading carries. So it
     doesn't cover ground that was met only during a gap.
   - It doesn't allow for long stops to come, and it needs a wheel count before each stop's limit is drawn.
   - The caller gives no distance while the chair is pushed. With a load on, that looks like a descent.
   - It's for a pack with over 60% of its rated capacity.
   - The pack fades no faster than the allowance for ageing grows. It may in storage, or in use that the
     gauge doesn't see. This limits rule 10 too.
   - It's for the range that's given the outdoor temperature, `range_metres_in`.
   - The caller starts a new gauge when the pack is changed. Otherwise the old pack's level may stand
     until a rest, and its capacity until the next measurement, so the range can be far too long.
   - A switched-off chair draws no more than the profile's drift.
   - Time of unknown length is reported as a gap. So is the time from the last save to switching off.
   - If the pack has got colder than the outdoor air since the last temperature, in a time off or in
     readings that had none, it's from the next temperature on. The range is still shown until then.
   - No charger wastes over a twentieth of the rated capacity an hour (1.5 A in a 30 Ah pack), floats
     a worn pack below the full voltage, or starts on a full pack with a pulse of many minutes. What
     those waste can be learned as capacity, so this limits rules 9 and 10 too.
2. Rounding never loses or invents charge, however small the current.
3. The voltage only overrules a running count once the pack has rested, switched on or parked, or by
   the one guess after maybe-charged time, if that relies on more charge than the count did.
4. Cold lowers my range, but is never learned as ageing, however the temperature sensor comes and goes.
5. Capacity is only relearned between rests at well separated charge levels.
6. Saved state restores exactly, and a damaged copy gives way to a cautious fresh estimate.
7. No reading and no saved copy can crash the gauge or make its state grow.
8. No air temperature can crash the gauge, and colder air never gives a longer range.
9. Charge that a full pack couldn't keep never holds up my percentage or my range, and charge that I
   put back after a drive counts.
10. The gauge never calls my pack sound unless it can rely on over 60% of the rated capacity.
    - Within rule 1's limits, a pack that's never measured isn't called sound once it's under 60%.
    - A measurement's error can leave a pack a little under 60% called sound.
11. Within rule 1's limits, switching off never makes my range too long, and the report itself never
    lengthens it.
12. No wait for a rest and no measurement of capacity ever reaches across a gap or maybe-charged time.
13. Splitting a time off into several reports, or saving and restoring anywhere among them, changes no
    percentage, range, warning or later result.
14. A missing temperature alone never gets a reading refused, and never loses any counted charge.
15. If all of my readings have a temperature, the rules for those that have none change no answer.

## Other rules
- A reading with no temperature is taken as if it had that of the last accepted reading that had one, or
  0 °C if there has been none. But in waiting for a rest and in measuring the capacity, it's taken to be
  below -5 °C. So a chair whose wire is loose on every trip is never measured, and its allowance grows.
- A pack has rested once its current has been quiet for an hour (two below 10 °C, and four below
  -5 °C). Its voltage is then averaged, and corrects the count every ten minutes. Any load, charge,
  gap, guess or maybe-charged time starts the wait again.
- Time off is parked (not driven, and not charged) or maybe charged (not driven). Either keeps the count
  and the consumption, adds the profile's drift to the doubt, and lets the allowance for ageing run on.
  A time of 0 changes nothing.
- Parked time counts towards the wait, at the pace for the colder of the accepted readings on either side
  of it, or 0 °C for the earlier if there's none. If either had no temperature, that's the slowest pace.
  If the wait is over before the next reading begins, and that's quiet, its voltage alone corrects the
  count, even from an unknown level. The doubt is then for twice the profile's voltage error, and the
  next ten minutes' average starts after it. Nothing checks that one voltage, so a wrong one can be
  learned as capacity.
- After maybe-charged time, the next reading that isn't on charge makes one guess, unless parked time
  lets it correct the count. Gaps and parked time don't cancel that. As for any guess, a descent that
  puts in more than a quiet current is on charge.
- That guess replaces a running count only if its charge less its doubt is more than the count's was,
  which may be below zero. Otherwise the reading is taken as usual, and the wait doesn't start again.
- With no level to go on, the gauge guesses from the first reading that isn't on charge, and doubts
  15% of the capacity. A guess that's made while driving is low, and stays so until a rest.
- The doubt grows by the profile's drift and by 2% of the charge that's counted, even past full.
- Any current into the pack, even a quiet one or a descent's, holds the range to the capacity less the
  allowance for ageing. What that takes off is added to the doubt, until the next guess or rest.
- Only a pack that's exactly full shows 100%, so the sensor's noise can move a standing one to 99%.
- Capacity is measured between rests that are at least 40% apart and within a day of each other, with
  no gap or maybe-charged time between them. Every reading from the one to the other has to give a
  temperature of 10 °C or more. The voltage has to give each level to within 2.5% either way, by the
  profile's ordinary error, and the profile's drift over that time has to be at most 10% of the charge
  that moved. Parked time counts towards the day and the drift. A rest from an unknown level can only
  start a measurement. So a badly worn pack may measure nothing if that takes many hours.
- It isn't measured if a steady trickle of 2.5% of the rated capacity has gone into a full pack since the
  last rest. That's a charger's current that's more than quiet, and at most a twentieth of the rated
  capacity an hour. The pack is full if the count says so, or the voltage is no more than the profile's
  error below full.
- Nor is it if a fitful trickle of 0.5% has. That's what a charger gives a pack that it has already had
  full since the last rest: each pause that it ends, taken at the whole quiet current, and any stronger
  current once the first has paused, weakened to a trickle or given way to a load. So topping a pack up
  twice with no rest between stops a measurement too.
- A lower measurement is believed at once, and a higher one a quarter at a time. One that's under 10%
  or over 125% of the rated capacity leaves the capacity alone, and `update` only says `corrected`.
- For the allowance for ageing, a month is 30 days, and use is what's drawn in readings that are more
  than quiet, whether or not the chair moves. Drawing the learned capacity counts as 30 hours, and each
  reading's part of that is rounded up to a millisecond. Charging, gaps and time off add only their time.
- A fresh gauge allows the full 40%, so it may promise too much for a pack that's worse than that.
- Consumption is the higher of two running averages, over about 2 km and 10 km, and never less than
  the profile's figure for level ground. It includes what's drawn while standing, if that's more than
  quiet, up to README.md's limit for a stop. A descent counts as easy going, but what it puts back into
  the pack earns no more credit than that. Being pushed isn't counted while the current is quiet.
- A stop lasts until a reading that's more than quiet has a distance. So it runs on through charging,
  rests, gaps, time off and restarts.
- A reading is impossible if it covers more than an hour, or has over 500 A, a temperature outside
  -40 °C to 85 °C, a voltage under half of empty or over 110% of full, or a distance that's more than
  10 m beyond what 72 km/h would cover. Its time counts as a gap, and its temperature isn't kept.
  A lead-acid pack's charging voltage can be refused in this way.
- A gap is assumed to have drawn the profile's peak current, and time off its drift. Once those come to
  more than 15% of the capacity since the voltage last gave the level, the level is unknown. The learned
  capacity and the consumption are kept.
- A saved copy belongs to one profile. Changing any figure in the profile starts a fresh estimate.
- A copy from an older gauge has any count past full left out. Its doubt is as it was saved, so the
  allowance for ageing only limits its range from the next charge, guess or rest.
- Such a copy's allowance has none of the use before it was saved, and a long stop that was under way
  still counts in full. Its last reading is taken to have had a temperature.
- An older gauge may take a copy for a damaged one if it was saved between a charge to full and the next
  rest, between parked time and the next reading, between maybe-charged time and its guess, during a
  stop that has drawn a load, or after a reading with no temperature.
