// Drives the chair until it cuts out, after and through times that the gauge didn't see, and checks
// every range on the way.
import ../sim/chair { Ground }
import ../sim/judge { check, check_run }
import ../sim/rig { Activity, Gap, GapPattern, Rig, steps_per_minute }

fn main() {
  for health in [0.6, 0.8, 1.0] {
    for ground in Ground.all {
      trained = Rig.trained(health, ground)
      for celsius in [-20.0, -10.0, 1.0, 10.0, 25.0] {
        for driven in [0, 30, 60, 100, 300] {
          var start = copy trained
          start.chair.air_celsius = celsius
          start.spend(240, :standing)
          start.spend(driven, :driving)
          name = "health {health}, {ground.name}, {celsius} °C, driven {driven} min"
          for gap in Gap.all {
            try_one_gap(start, gap, "{name}, {gap.name}")
            try_many_gaps(start, gap, "{name}, {gap.name}")
          }
        }
      }
    }

    try_storage(health)
    try_new_ground(health)
  }
}

// For a new pack, 6 minutes is still a short gap, and after 7 the level is guessed again.
fn try_one_gap(start: Rig, gap: Gap, name: Str) {
  for minutes in [1, 4, 6, 7, 30, 120, 480] {
    for activity in Activity.all {
      for pause in [0, 1, 80] {
        var rig = copy start
        _ = rig.miss(minutes * steps_per_minute, activity, gap)
        rig.spend(pause, :standing)
        run = rig.run_down()
        full_name = "{name} for {minutes} min while {activity.name}, then a {pause} min pause"
        check_run(full_name, run)

        // A gauge that said 0 after any gap would pass that. This pause is long enough for a rest.
        if pause == 80 and rig.chair.air_celsius > 20.0 and run.went > 5_000.0 {
          check(full_name, run.promised >= run.went / 2.0, "too cautious, as it {run}")
        }
      }
    }
  }
}

fn try_many_gaps(start: Rig, gap: Gap, name: Str) {
  for (seen, missed) in [(1, 1), (11, 1), (100, 1), (60, 12), (120, 90), (12, 90)] {
    var rig = copy start
    run = rig.run_down(GapPattern { gap, seen, missed })
    check_run("{name} for {missed} steps in {seen + missed}", run)
  }
}

// The pack ages in storage. The chair's standby draw would ruin it, so it's topped up each month.
fn try_storage(health: F64) {
  for months in [1, 24] {
    var stored = Rig.trained(health, :town)
    for _ in 0..months {
      _ = stored.miss(480 * steps_per_minute, :charging, :switched_off)
      _ = stored.miss(30 * 24 * 60 * steps_per_minute, :standing, :switched_off)
    }

    for charging in [0, 120, 480] {
      for pause in [1, 80] {
        var rig = copy stored
        _ = rig.miss(charging * steps_per_minute, :charging, :switched_off)
        rig.spend(pause, :standing)
        name = "health {health}, stored {months} months, charged {charging} min"
        check_run(name, rig.run_down())
      }
    }
  }
}

// The going changes during the gap. The gauge can't know that until it has seen some of the new
// ground (see README.md), which here is 3 km.
fn try_new_ground(health: F64) {
  for before in Ground.all {
    for after in Ground.all {
      for gap in Gap.all {
        var rig = Rig.trained(health, before)
        rig.ground = after
        _ = rig.miss(20 * steps_per_minute, :driving, gap)
        rig.spend(32, :driving)
        rig.spend(80, :standing)
        name = "health {health}, {before.name} to {after.name}, {gap.name}"
        check_run(name, rig.run_down())
      }
    }
  }
}
