type Consumed = Int where 3_600_000 <= it <= 3_600_000_000_000

// A reciprocal that's slightly off is only wrong where the quotient is about to change.
test "a pace agrees with division on either side of a whole metre" (rate: Consumed, back: u32) {
  pace = Pace.at(rate)
  longest = metres_by_division(Int(min(pace.exact_below, u64(max_charge))), rate)
  for metres in [0, 1, longest / 2, max(longest - Int(back), 0), longest, longest + 1] {
    edge = metres * rate * 5 / 4
    for usable in edge - 2..=edge + 2 {
      if pace.metres(usable) is some(quick) {
        expect quick == metres_by_division(usable, rate)
      } else {
        expect usable < 0 or usable >= pace.exact_below
      }
    }
  }
}

test "a band has just the counts that show its percentage, and aren't past full" (
  count: Nanocoulombs,
  earlier: Surplus,
  mah: MilliampHours,
) {
  full = mah * 3_600_000_000
  surplus = max(earlier, count - full)
  band = Band.around(count, surplus, mah)
  expect band.has(count) and band.percent == ((count - surplus) / (mah * 36_000_000)).clamp(0, 100)
  for other in [band.least_count - 1, band.least_count, band.most_count, band.most_count + 1] {
    if other - surplus > full {
      expect not band.has(other)
    } else if Nanocoulombs.of(other) is some(near) {
      expect band.has(near) == (Band.around(near, surplus, mah).percent == band.percent)
    }
  }
}
