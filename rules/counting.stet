// The count, what a full pack couldn't keep of it, and how much of it is in doubt.
part of gauge

inline fn Gauge.count(edit self, sample: Sample) -> Update {
  proved require @is_between_stretches() and @basis != :unknown

  count = Nanocoulombs.of(@nanocoulombs + sample.flow()) else {
    @forget_level()
    return :lost
  }

  @add_doubt(@prepared.doubt_from(sample.microamps.abs(), sample.elapsed_ms))
  @doubt = max(@doubt, @least_doubt_at(count, @ageing_ms))
  @count_to(count)
  :counted
}

inline fn Gauge.count_to(edit self, count: Nanocoulombs) {
  proved require @basis != :unknown and (@is_between_stretches() or @stretch.could_reach(count))

  @nanocoulombs = count
  if not @band.has(count) {
    @surplus = surplus_at(count, @surplus, @capacity_mah)
    @band = Band.around(count, @surplus, @capacity_mah)
  }
}

// The surplus grows by whatever would take the pack past full, and a load takes nothing from it.
inline fn surplus_at(count: Nanocoulombs, so_far: Surplus, capacity: MilliampHours) -> Surplus {
  max(so_far, count - charge_in(whole, capacity))
}

// At its limit, the doubt already covers any count.
inline fn Gauge.add_doubt(edit self, charge: Int) {
  require 0 <= charge <= 1 << 62

  @doubt = min(@doubt + charge, max_charge)
}

// The charge that the range starts from, before the cold and the reserve come off.
internal fn Gauge.relied_on(self) -> Int { @nanocoulombs - @surplus - @doubt }

fn Gauge.set_level(edit self, basis: Basis, level: Share, capacity: MilliampHours, margin: Int) {
  require 0 <= margin <= 2 * whole
  proved require @is_between_stretches()

  claim @level() == level

  doubtful = @doubtful_part(level, margin)
  @basis = basis
  @capacity_mah = capacity
  @nanocoulombs = charge_in(level, @capacity_mah)
  @surplus = 0
  @doubt = charge_in(doubtful, @capacity_mah)
  @unseen = 0
  @trickle = Trickle {}
  @band = band_for(basis, @nanocoulombs, @surplus, @capacity_mah)
}

// The profile's `level_at` and `level_error_at`, with one search of the curve fewer.
inline fn Gauge.level_and_error(self, millivolts: Millivolts) -> (Share, Share) {
  level = @profile.level_at(millivolts)
  (level, (level - @profile.level_at(millivolts - @profile.error_millivolts)).abs())
}

inline fn Gauge.forget_level(edit self) {
  proved require @is_between_stretches()

  @basis = :unknown
  @band = Band {}
}
