# Notes

## Open questions
- **Should the range allow for weather that the pack hasn't met yet?** The spec says "the present
  temperature", but a chair that leaves a warm hall on a frosty morning will cool as it goes. The
  plain range follows the spec, and a second call takes the outdoor temperature.
- **Where does distance come from?** The spec lists current, voltage and temperature, but a range
  needs distance too. Each reading also says how far the wheels have turned.

## Rules that must always hold
1. The chair goes at least as far as the gauge said, on the kind of ground that it has lately covered.
2. Rounding never loses or invents charge, however small the current.
3. The voltage only overrules a running count once the pack has rested.
4. Cold lowers my range, but is never learned as ageing.
5. Capacity is only relearned between rests at well separated charge levels.
6. Saved state restores exactly, and a damaged copy gives way to a cautious fresh estimate.
7. No reading and no saved copy can crash the gauge or make its state grow.
