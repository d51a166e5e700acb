test "a worn pack from a frozen shed gets as far as promised on hills, as it warms" {
  var rig = Rig.trained(0.6, :hills)
  rig.chair.air_celsius = -12.0
  rig.spend(600, :standing)
  rig.chair.air_celsius = 0.0
  run = rig.run_down()
  expect run.promised <= run.went
}
