# Notes

## Open questions
- **Is this the right test for a trickle that spoils a measurement?** Rules 1, 9 and 10 fail if wasted
  charge is learned as capacity. A night's trickle between two rests would have a pack at 50% health
  called sound. So such a span isn't used (see "Other rules"), by figures that have only been tried on
  the simulation. A charger that wastes over 1.5 A in a 30 Ah pack still gets past them, as does one
  that floats a worn pack below the full voltage. Measuring only on discharge would stop those too, but
  a rider who takes days to run the pack down would then never have it measured.

## Rules that must always hold
1. The chair goes at least as far as the gauge said, on the kind of ground that it has lately covered.
   - It's for ground that the gauge has lately seen, by the distance that each reading carries. So it
     doesn't cover ground that was met only during a gap.
   - It's for a pack with over 60% of its rated capacity.
   - It's for the range that's given the outdoor temperature, `range_metres_in`.
   - The caller starts a new gauge when the pack is changed. Otherwise the old pack's level may stand
     until a rest, and its capacity until the next measurement, so the range can be far too long.
2. Rounding never loses or invents charge, however small the current.
3. The voltage only overrules a running count once the pack has rested.
4. Cold lowers my range, but is never learned as ageing.
5. Capacity is only relearned between rests at well separated charge levels.
6. Saved state restores exactly, and a damaged copy gives way to a cautious fresh estimate.
7. No reading and no saved copy can crash the gauge or make its state grow.
8. No air temperature can crash the gauge, and colder air never gives a longer range.
9. Charge that a full pack couldn't keep never holds up my percentage or my range, and charge that I
   put back after a drive counts.
10. The gauge never calls my pack sound unless it can rely on over 60% of the rated capacity.

## Other rules
- A pack has rested once its current has been quiet for an hour (two below 10 °C, and four below
  -5 °C). Its voltage is then averaged, and corrects the count every ten minutes.
- With no level to go on, the gauge guesses from the first reading that isn't on charge, and doubts
  15% of the capacity. A guess that's made while driving is low, and stays so until a rest.
- The doubt grows by the profile's drift and by 2% of the charge that's counted, even past full.
- Any current into the pack, even a quiet one or a descent's, holds the range to the capacity less the
  allowance for ageing. What that takes off is added to the doubt, until the next guess or rest.
- Only a pack that's exactly full shows 100%, so the sensor's noise can move a standing one to 99%.
- Capacity is measured between rests that are at least 40% apart and within a day of each other, with
  no gap and nothing below 10 °C between them. The voltage has to give each level to within 2.5%
  either way, and the profile's drift over that time has to be at most 10% of the charge that moved.
- It isn't measured if a trickle of 2.5% of the rated capacity has gone into a full pack since the last
  rest. A trickle is a charger's current of at most a twentieth of the rated capacity an hour. The pack
  is full if the count says so, or the voltage is no more than the profile's error below full.
- A lower measurement is believed at once, and a higher one a quarter at a time. One that's under 10%
  or over 125% of the rated capacity is ignored.
- While the capacity goes unmeasured, the range allows for a loss of 1% a month, up to 40%. A fresh
  gauge allows the full 40%, so it may promise too much for a pack that's worse than that. The next
  measurement removes the allowance.
- Consumption is the higher of two running averages, over about 2 km and 10 km, and never less than
  the profile's figure for level ground. It includes what's drawn while standing, if that's more than
  quiet. A descent counts as easy going, but what it puts back into the pack earns no more credit
  than that. Being pushed isn't counted.
- A reading is impossible if it covers more than an hour, or has over 500 A, a temperature outside
  -40 °C to 85 °C, a voltage under half of empty or over 110% of full, or a distance that's more than
  10 m beyond what 72 km/h would cover. Its time counts as a gap.
- A gap is assumed to have drawn the profile's peak current. Once the gaps since the last guess or
  rest come to more than 15% of the capacity, the level is guessed again. The learned capacity and
  the consumption are kept.
- A saved copy belongs to one profile. Changing any figure in the profile starts a fresh estimate.
- A copy from an older gauge has any count past full left out. Its doubt is as it was saved, so the
  allowance for ageing only limits its range from the next charge, guess or rest. An older gauge
  takes a copy for a damaged one if it was saved between a charge to full and the next rest.
