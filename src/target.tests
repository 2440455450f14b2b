test "an overstatement is judged with two decimal places" {
  expect is_met(77.52, each(0, 77.52, 77.5249)) and not is_met(77.52, 77.5251)
  expect is_met(0, 0.0049) and not is_met(0, 0.0051)
  expect is_met(loosest, 10_000.004) and not is_met(loosest, each(10_000.006, 1e30))
  expect is_met(0, none)
}
