import ./helpers { fraction }

test "arithmetic is exact" {
  expect fraction(1, 2).plus(fraction(1, 3)) == fraction(5, 6)
  expect fraction(2, 3).times(fraction(5, 7)) == fraction(10, 21)
  expect fraction(2, 3).over(fraction(5, 7)) == fraction(14, 15)
}

test "the ceiling leaves a whole number alone, and rounds any other up" {
  expect fraction(0, 3).ceiling() == Nat.zero()
  expect fraction(each(4, 5, 6), 3).ceiling() == Nat.from_u64(2)
  expect fraction(7, 3).ceiling() == Nat.from_u64(3)
}

test "numbers can outgrow a machine word" {
  large = fraction(1 << 62, 1)
  expect "{large.times(large).times(large).ceiling()}"
    == "98079714615416886934934209737619787751599303819750539264"
}

test "whole numbers, decimals, fractions and mixed numbers are read exactly" {
  expect Fraction.read("12") == fraction(12)
  expect Fraction.read("0") == fraction(0)
  expect Fraction.read("12.05") == fraction(1205, 100)
  expect Fraction.read(".5") == fraction(5, 10)
  expect Fraction.read("1/3") == fraction(1, 3)
  expect Fraction.read("12 3/8") == fraction(99, 8)
}

test "anything else is refused" {
  text = each(
    "",
    " ",
    ".",
    "-1",
    "+1",
    "1e3",
    "1,5",
    "12in",
    "10%",
    "1.2.3",
    "1/0",
    "1/",
    "/2",
    "1/2/3",
    "1.5/2",
    "1 2",
    "1 .5",
    "1.5 1/2",
    "1 1/0",
    "12-1/2",
    " 1/2",
    "1 ",
    "１２",
  )
  expect Fraction.read(text) is none
}

test "a fraction reads back from its text" (number: Fraction) {
  expect Fraction.read("{number}") == number
}

test "a decimal keeps every place" (thousandths: u32) {
  text = "{thousandths / 1000}.{Int(thousandths % 1000).zero_pad(3)}"
  expect Fraction.read(text) == fraction(thousandths, 1000)
}
