import ./profile { ColdCurve, lithium_30ah }
import ./units { Share }

test "the lines are exact when they say so, as they do for round figures" (shares: [Share; 8]) {
  unit = each(1, 10, 100)
  var falling = copy shares
  for edit share in falling { share -= share % unit }
  falling.sort_by(share => -share)
  stranded = ColdCurve.of(falling) else panic("the shares are sorted")
  pack = Profile { ..lithium_30ah, stranded }
  figures = Prepared.new(pack)
  if not figures.has_exact_lines {
    expect unit < 100
    return
  }

  for temperature in -400..=850 {
    exact = charge_in(pack.stranded_at(temperature), pack.rated_mah)
    expect figures.stranded_at(temperature) == exact
  }
}

test "the voltage limits are the profile's" {
  figures = Prepared.new(lithium_30ah)
  for millivolts in 0..40_000 {
    expect figures.could_read(millivolts) == lithium_30ah.could_read(millivolts)
  }
}

test "the doubt is rounded up exactly, as far as the largest reading" {
  drift_microamps = each(0, 25_000, max_microamps)
  elapsed_ms = each(0, 1, 4_999, units.hour - 1, units.hour)
  figures = Prepared.new(Profile { ..lithium_30ah, drift_microamps })
  for start in [0, max_microamps - 100] {
    for size in start..=start + 100 {
      exact = drift_microamps * elapsed_ms + (size * elapsed_ms).ceil_div(50)
      expect figures.doubt_from(size, elapsed_ms) == exact
    }
  }
}
