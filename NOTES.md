# Notes

## Open questions
- **What should a badly worn pack be told?** Rule 1 is only tested down to 60% of the rated capacity,
  and fails below that. A rider who switches the gauge off nightly never has the capacity measured,
  and is first promised too much after five years, at 47%. A fresh gauge promises 11.0 km for a pack
  at 40% that manages 9.1. Even a measured pack at 30% stops 0.6 km short on hills. The allowance for
  ageing could go past 40%, which would shorten every fresh gauge's range, or the gauge could ask for
  a new pack or a measurement.
- **Does rule 1 cover ground that the chair met while the gauge couldn't see?** Today it doesn't hold
  there, since a gap keeps the consumption. A chair that's used round town, and then driven through
  snow for half an hour with its gauge off, is promised 15.0 km after a rest and manages 12.3. That's
  the same error as in the first snow with the gauge on. Assuming hard going after any long gap would
  nearly halve the morning's range for anyone who switches off at night. Assuming it only when the
  level has fallen in the gap would spare them, but would miss a drive that's followed by a charge.
- **Can a pack be swapped without the gauge being told?** The gauge assumes not. If a full pack gives
  way to one at 30% in a gap of two minutes, it promises 17.5 km and the chair manages 6.0, until a
  rest. Guessing again after every gap would mend that, but each guess doubts 15% of the capacity.
- **Does a pack keep all the charge that's counted into it?** The simulated one does, but a real one
  wastes a trickle once it's full. After two days at 0.3 A and no rest, the range is still safe if the
  capacity has been measured, but the gauge shows 100% down to a real 52%. If it hasn't, a pack at 60%
  health is promised 8.6 km and manages 6.5. Stopping the count at the capacity that's relied on would
  mend both, but would lose real charge whenever that capacity is too low.
- **Should the range allow for weather that the pack hasn't met yet?** The spec says "the present
  temperature", but a chair that leaves a warm hall on a frosty morning will cool as it goes. The
  plain range follows the spec, and a second call takes the outdoor temperature.
- **Where does distance come from?** The spec lists current, voltage and temperature, but a range
  needs distance too. Each reading also says how far the wheels have turned.

## Rules that must always hold
1. The chair goes at least as far as the gauge said, on the kind of ground that it has lately covered.
2. Rounding never loses or invents charge, however small the current.
3. The voltage only overrules a running count once the pack has rested.
4. Cold lowers my range, but is never learned as ageing.
5. Capacity is only relearned between rests at well separated charge levels.
6. Saved state restores exactly, and a damaged copy gives way to a cautious fresh estimate.
7. No reading and no saved copy can crash the gauge or make its state grow.

## Other rules
- A pack has rested once its current has been quiet for an hour (two below 10 °C, and four below
  -5 °C). Its voltage is then averaged, and corrects the count every ten minutes.
- With no level to go on, the gauge guesses from the first reading that isn't on charge, and doubts
  15% of the capacity. A guess that's made while driving is low, and stays so until a rest.
- The doubt grows by the profile's drift and by 2% of the charge that's counted. Charge that was
  counted past full adds nothing to the range, which falls from the first load as it would from full.
- Capacity is measured between rests that are at least 40% apart and within a day of each other, with
  no gap and nothing below 10 °C between them. The voltage has to give each level to within 2.5%
  either way, and the profile's drift over that time has to be at most 10% of the charge that moved.
- A lower measurement is believed at once, and a higher one a quarter at a time. One that's under 10%
  or over 125% of the rated capacity is ignored.
- While the capacity goes unmeasured, the range allows for a loss of 1% a month, up to 40%. A fresh
  gauge allows the full 40%, so it may promise too much for a pack that's worse than that. The next
  measurement removes the allowance.
- Consumption is the higher of two running averages, over about 2 km and 10 km, and never less than
  the profile's figure for level ground. It includes what's drawn while standing, if that's more than
  quiet. A descent counts as easy going, but what it puts back into the pack earns no more credit
  than that. Being pushed isn't counted.
- A reading is impossible if it covers more than an hour, or has over 500 A, a temperature outside
  -40 °C to 85 °C, a voltage under half of empty or over 110% of full, or a distance that's more than
  10 m beyond what 72 km/h would cover. Its time counts as a gap.
- A gap is assumed to have drawn the profile's peak current. Once the gaps since the last guess or
  rest come to more than 15% of the capacity, the level is guessed again. The learned capacity and
  the consumption are kept.
- A saved copy belongs to one profile. Changing any figure in the profile starts a fresh estimate.
