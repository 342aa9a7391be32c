import ./helpers { fraction }

test "groups are read in order, and a length by itself is one piece" {
  expect Groups.read("4x28+60+3x32 1/2")?.groups == [
    Group { count: 4, length: fraction(28) },
    Group { count: 1, length: fraction(60) },
    Group { count: 3, length: fraction(65, 2) },
  ]
}

test "a count may start with any number of zeros" {
  zeros = "0".repeat(each(1, 40))
  expect Groups.read("{zeros}4x.5")?.groups == [Group { count: 4, length: fraction(5, 10) }]
}

test "there are 1000 pieces at most, however they're grouped" {
  full = each("1000x4", "600x4+400x5", "4" + "+4".repeat(999))
  expect Groups.read(full) is not none
  expect Groups.read("{full}+4") is none
}
