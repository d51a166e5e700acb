import crc
import ./core/units { day, hour, minute }

// One gauge is restarted after every reading, and the other never is.
test "a gauge restores exactly, whatever it has been through" (steps: List<Step>) {
  var gauge = Gauge.new(lithium_30ah), restored = Gauge.new(lithium_30ah)
  for reading in steps.flat_map(step => step.readings()) {
    expect restored.outcome_of(reading) == gauge.outcome_of(reading)
    restored = restored.restarted()
    expect_alike(restored, gauge)
    expect gauge.restarted() == gauge.caught_up()
  }
}

test "a restart at any reading of a span changes neither the capacity nor when it's learned" {
  restart_at = each(0..130)
  var gauge = rested_at(9)
  for minutes in 0..130 {
    if minutes == restart_at { gauge = gauge.restarted() }
    update = gauge.update(at(half_full, if minutes < 60 { -10_000_000 } else { 0 }, minute))
    expect update == if minutes < 129 { :counted } else { :relearned }
  }

  expect gauge.capacity_mah == 25_000 and gauge.percent() == 50
}

test "a restart at any reading of a long stop, a charge or the next drive changes nothing" {
  driving = Reading { ..at(27_000, -7_000_000), millimetres: 8_000 }
  readings = List.filled(2_160, at(half_full, -2_000_000))
    + List.filled(each(0, 2_160), at(27_000, 2_000_000))
    + List.filled(25, driving)
  var gauge = after_outing(), restored = after_outing()
  for reading in readings {
    expect restored.update(reading) == gauge.update(reading)
    restored = restored.restarted()
    expect_alike(restored, gauge)
  }
}

test "starting up carries on from a good copy, and allows for the time since" {
  gauge = busy_gauge()
  expect Gauge.restore_or_new(lithium_30ah, gauge.save(), 0) == gauge.caught_up()
  expect_alike(Gauge.restore_or_new(lithium_30ah, gauge.save(), 0), gauge)
  later = Gauge.restore_or_new(lithium_30ah, gauge.save(), day)
  expect later.basis == :unknown and later.capacity_mah == 25_000
}

// Copies that are refused.

test "a copy with one or two flipped bits is refused" {
  saved = busy_gauge().save()
  for first in 0..8 * saved_size {
    for second in first..min(first + 40, 8 * saved_size) {
      var damaged = copy saved
      damaged[first / 8] ^= u8(1) << (first % 8)
      if second != first { damaged[second / 8] ^= u8(1) << (second % 8) }
      expect Gauge.restore(lithium_30ah, damaged) fails :damaged
    }
  }
}

test "a short, long, blank or half-written copy gives a fresh gauge" {
  saved = busy_gauge().save()
  older = rested_at(3).save()
  var copies: List<List<u8>> = [
    List.filled(saved_size, u8(0)),
    List.filled(saved_size, u8(0xff)),
    concat([saved, [0]]),
  ]

  for size in 0..saved_size { copies.push(copy saved[..size]) }
  for cut in 32..168 { copies.push(concat([saved[..cut], older[cut..]])) }
  for damaged in copies {
    expect Gauge.restore_or_new(lithium_30ah, damaged, 0) == Gauge.new(lithium_30ah)
  }
}

test "a copy for another profile or format is refused" {
  gauge = busy_gauge()
  expect Gauge.restore(
    Profile { ..lithium_30ah, rated_mah: 20_000 },
    gauge.save(),
  ) fails :other_profile

  var words = gauge.words()
  words[0] += 1 << 40
  expect Gauge.restore(lithium_30ah, frame.seal(words)) fails :other_format
}

test "a number that's out of range is refused, even with a right checksum" {
  var words = busy_gauge().words()
  words[each(2..frame.word_count)] = each(Int.min_value(), Int.max_value())
  expect Gauge.restore(lithium_30ah, frame.seal(words)) fails :damaged
}

// The layout, and older gauges' copies.

// If this fails, copies that are already saved may be misread. core/layout.stet says what to do.
test "the saved layout stays as it is" {
  // A copy names its profile, so this names one that won't be retuned.
  pinned = Profile {
    ..lithium_30ah,
    stranded: [1_000_000, 850_000, 600_000, 400_000, 210_000, 130_000, 80_000, 60_000],
  }

  saved = Gauge { ..busy_gauge(), profile: pinned, prepared: Prepared.new(pinned) }.save()
  expect crc.crc32(0, saved[..saved_size - 4]) == 4_067_963_383
}

test "so does a copy that has every shared word in use" {
  var gauge = after_outing()
  _ = gauge.update(Reading { ..at(27_000, -7_000_000), millimetres: 8_000 })
  gauge.spend(1, at(half_full, -2_000_000))
  _ = gauge.update(at(28_000, 13_000_000, hour))
  gauge.spend(10, at(29_400, 300_000))
  gauge.spend(5, at(29_400))
  _ = gauge.update(at(29_400, 3_000_000))
  gauge.note_gap(1_000)
  gauge.note_maybe_charged(hour)
  _ = gauge.update(without_temperature(at(29_400, 1_000_000)))
  gauge.note_parked(10 * minute)
  expect gauge.shown() == (100, 16_849)

  saved = gauge.save()
  expect saved.size == 172 and saved.load_le32(168) == 3_881_287_351
  expect gauge.restarted().save() == saved
}

test "a copy from before the surplus was kept restores, with its excess left out" {
  // That gauge saved this after a rest at full, and then 48 hours at 0.3 A.
  saved = frame.seal([
    1_535_039_070_567, 2_079_141_194, 2, 159_840_000_000_000, 6_171_228_000_000, 30_000, 200,
    183_600_000, 0, 0, 0, -1, 0, 0, -1, 0, 0, 7_200_000_000, 7_200_000_000, 0, 0,
  ])

  expect saved.load_le32(168) == 2_750_762_983
  var gauge = Gauge.restore(lithium_30ah, saved)
  expect gauge.percent() == 100 and gauge.range_metres() == 9_754
  gauge.hour_at(-7_500, km: 6)
  expect gauge.percent() == 75 and gauge.range_metres() == 8_624
  expect gauge.nanocoulombs == 36_900 * nanocoulombs_per_mah
}

test "a copy from before a temperature could be missing restores, with its last one" {
  // That gauge saved this after the outing, and a look at 5 °C.
  saved = frame.seal([
    1_535_039_070_567, 2_079_141_194, 2, 64_800_000_000_000, 1_768_553_000_000, 30_000, 50,
    14_405_000, 10_000, 0, 0, -1, 0, 0, -1, 0, 0, 4_320_000_000, 4_320_000_000, 0, 0,
  ])

  expect saved.load_le32(168) == 1_053_695_824
  var gauge = Gauge.restore(lithium_30ah, saved)
  expect gauge.update(ride()) == :counted and gauge.shown() == (50, 4_515)
}

test "a copy from before use, pulses and stops were kept restores, and is saved as it was" {
  // That gauge saved this in the middle of a span, a leg and a rest's window.
  saved = frame.seal([
    1_535_039_070_567, 2_079_141_194, 2, 44_961_000_000_000, 98_280_000_000, 25_000, 200,
    12_150_000, 14_400_000, 300_000, 7_770_000_000, 600_000, -14_889_000_000_000, 12_150_000,
    500_000, -5_889_000_000_000, 4_350_000, 18_839_709_501, 10_942_712_026, 234_000_000_000, 50_000,
  ])

  expect saved.load_le32(168) == 3_607_378_886
  gauge = Gauge.restore(lithium_30ah, saved)
  expect gauge.save() == saved and gauge.capacity_mah == 25_000 and gauge.percent() == 49
  expect gauge.trickle == Trickle {} and gauge.consumption.stop_used == 0
}
