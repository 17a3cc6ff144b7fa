expect Ratio.one().text() == "1"
expect Ratio.one().scaled(-20, 60).text() == "-1/3"
expect Ratio.one().scaled(-20, 60).scaled(-90, 15).text() == "2"
expect Ratio.one().scaled(-1, 8).to_float() == -0.125
expect not are_in_proportion(Ratio.one(), -1, Ratio.one(), 1)
expect are_in_proportion(Ratio.one(), 20, Ratio.one().scaled(1, 3), 60)

test "ratios that are the same float are still told apart" {
  nearly_one = Ratio.one().scaled(Int.max_value(), Int.max_value() - 1)
  expect nearly_one.to_float() == 1.0
  expect not are_in_proportion(nearly_one, 1, Ratio.one(), 1)
}

type Factor = Int where it >= 1

test "any stages, undone in the same order, leave exactly 1" (stages: List<(Factor, Factor)>) {
  var ratio = Ratio.one()
  for (driver, driven) in stages { ratio = ratio.scaled(-driver, driven) }
  for (driver, driven) in stages { ratio = ratio.scaled(-driven, driver) }
  expect ratio.text() == "1"
}
