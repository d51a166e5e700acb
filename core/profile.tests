test "a voltage is read off the rest curve" {
  expect lithium_30ah.level_at(0) == 0
  expect lithium_30ah.level_at(21_000) == 0
  expect lithium_30ah.level_at(26_000) == 50 * percent
  expect lithium_30ah.level_at(26_280) == 55 * percent
  expect lithium_30ah.level_at(29_400) == whole
  expect lithium_30ah.level_at(31_000) == whole
}

test "a higher voltage never means a lower level" {
  for millivolts in 20_000..30_000 {
    expect lithium_30ah.level_at(millivolts) <= lithium_30ah.level_at(millivolts + 1)
  }
}

test "a temperature is read off the cold curve" {
  expect lithium_30ah.stranded_at(-400) == whole
  expect lithium_30ah.stranded_at(0) == 27 * percent
  expect lithium_30ah.stranded_at(50) == 205 * percent / 10
  expect lithium_30ah.stranded_at(300) == 6 * percent
  expect lithium_30ah.stranded_at(850) == 6 * percent
}

test "curves that run the wrong way aren't accepted" {
  expect RestCurve.of([1, 2, 3, 4, 5, 5, 7, 8, 9, 10, 11]) is none
  expect ColdCurve.of([8, 7, 6, 5, 6, 3, 2, 1]) is none
}
