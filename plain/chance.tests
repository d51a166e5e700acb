test "the gauge agrees with the plain one on a generated history" (seed: u32) {
  compare_on_history(seed, spells: 20)
}
