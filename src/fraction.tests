import ./helpers { ratio }

test "arithmetic is exact" {
  expect ratio(1, 2).plus(ratio(1, 3)) == ratio(5, 6)
  expect ratio(2, 3).times(ratio(5, 7)) == ratio(10, 21)
  expect ratio(2, 3).over(ratio(5, 7)) == ratio(14, 15)
}

test "the ceiling leaves a whole number alone, and rounds any other up" {
  expect ratio(0, 3).ceiling() == Nat.zero()
  expect ratio(each(4, 5, 6), 3).ceiling() == Nat.from_u64(2)
  expect ratio(7, 3).ceiling() == Nat.from_u64(3)
}

test "numbers can outgrow a machine word" {
  large = ratio(1 << 62, 1)
  expect "{large.times(large).times(large).ceiling()}"
    == "98079714615416886934934209737619787751599303819750539264"
}
