// A stretch is a run of ordinary readings: ones that are possible, and that end no wait, window or
// span. Each of those is compared with a few limits, and added to a few sums. The gauge's clocks
// and marks are left as they were, and catch up when the stretch ends.
import ./ageing { Marks, AgeingTime }
import ./rest { Rest, window }
import ./units { Amperage, Decicelsius, Interval, Nanocoulombs, hour, max_charge, max_microamps }

// With these defaults, no reading is ordinary.
pub data Stretch {
  // An ordinary reading is shorter than this. For a settled pack, it's what's left of the window.
  left_ms: Interval = 0,
  // What `left_ms` and the count were at the start.
  allowed_ms: Interval = 0,
  first_count: Nanocoulombs = 0,
  // A settled pack's voltage, summed over the window so far.
  millivolt_ms: Int = 0,
  // The first cold reading ends a span, if there is one.
  least_decicelsius: Decicelsius = 0,
  // The largest quiet current if the pack has settled, and otherwise -1.
  settled_microamps: Int = -1,
  // The largest load or charge. There's none for a settled pack, since it would end the window.
  load_microamps: Amperage = 0,
  // How far loads may take the gauge's ageing time.
  most_ageing_ms: AgeingTime = 0,
  // The pack is trusted to hold at least this much until the stretch ends.
  least_trusted: Nanocoulombs = 0,
}
  where left_ms <= allowed_ms,
    settled_microamps < 0
      or (left_ms > 0 and 0 <= millivolt_ms <= (window - left_ms) * units.max_millivolts)

// What loads may add to the ageing time in one stretch. It's about a tenth of a discharge.
pub const most_use_ms = 4 * hour

// A mark that's further than this from the count could overflow within one stretch.
const safe_move = max_charge - max_microamps * hour

pub inline fn Stretch.new(
  count: Nanocoulombs,
  pause: Rest,
  marks: Marks,
  quiet: Amperage,
  most_ageing_ms: AgeingTime,
  least_trusted: Nanocoulombs,
) -> Stretch {
  // The first reading after parked time is never ordinary.
  if pause.parked_ms > 0 { return Stretch { first_count: count } }

  // Only a saved copy can have a window before it has settled.
  has_settled = pause.has_settled()
  if not marks.are_within(safe_move) or (pause.window_ms > 0 and not has_settled) {
    return Stretch { first_count: count }
  }

  allowed_ms = if has_settled { window - pause.window_ms } else { hour }
  Stretch {
    left_ms: allowed_ms,
    allowed_ms,
    first_count: count,
    millivolt_ms: pause.millivolt_ms,
    least_decicelsius: if marks.is_empty() { -400 } else { ageing.least_decicelsius },
    settled_microamps: if has_settled { quiet } else { -1 },
    load_microamps: if has_settled { 0 } else { max_microamps },
    most_ageing_ms,
    least_trusted,
  }
}

pub fn Stretch.elapsed_ms(self) -> Interval { @allowed_ms - @left_ms }

// The rest as it stands now, given the one that the gauge keeps.
pub inline fn Stretch.rest_after(self, pause: Rest) -> Rest {
  if @settled_microamps < 0 { return pause }
  Rest { settling: rest.settling_needed, window_ms: window - @left_ms, millivolt_ms: @millivolt_ms }
}

// Whether the limits stop any reading that would end this rest, or forget or overflow these marks.
pub spec fn Stretch.suits(self, pause: Rest, marks: Marks, quiet: Amperage) -> Bool {
  (marks.is_empty() or @least_decicelsius == ageing.least_decicelsius)
    and marks.are_within(safe_move)
    and pause.parked_ms == 0
    and if pause.has_settled() {
      @settled_microamps == quiet and @load_microamps == 0
    } else {
      @settled_microamps == -1 and pause.window_ms == 0
    }
}

// Whether the largest current could have brought the count here since the start.
pub spec fn Stretch.could_reach(self, count: Int) -> Bool {
  (count - @first_count).abs() <= max_microamps * @elapsed_ms()
}
