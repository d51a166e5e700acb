import ../gauge { Gauge, lithium_30ah }
import ./pack { Pack }

// A gauge that takes a pack of this health for a new one.
fn misled(health: F64) -> Rig {
  var rig = Rig.new(Pack.new(health: health), :town)
  rig.gauge = Gauge.for_new_pack(lithium_30ah)
  rig.spend(90, :standing)
  rig
}

test "each fault is found in a gauge that has it, and not in one that doesn't" {
  (new, worn) = (misled(1.0), misled(0.4))
  check_wear("new", new, 1.0)
  check_capacity("new", new, 0.01)
  check_range("new", new, 1.0)
  check_range("too worn to ask", worn, 0.4)
  expect check_wear("worn", worn, 0.4) fails Complaint { .. }
  expect check_capacity("a tenth worn", misled(0.9), 0.1) fails Complaint { .. }
  expect check_range("worn", worn, 0.61) fails Complaint { .. }
}
