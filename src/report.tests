import ./helpers { fraction }

test "a figure that fits in two places is shown as it is" {
  expect figure(fraction(0)) == "0"
  expect figure(fraction(100)) == "100"
  expect figure(fraction(81, 10)) == "8.1"
  expect figure(fraction(1, 20)) == "0.05"
}

test "any other figure is rounded up" {
  expect figure(fraction(1, 3)) == "0.34"
  expect figure(fraction(1, 1_000_000)) == "0.01"
  expect figure(fraction(9991, 1000)) == "10"
}

test "a printed figure is never short, and is over by less than a hundredth" (number: Fraction) {
  printed = Fraction.read(figure(number)) else panic("it isn't a number")
  expect not is_less(printed, number)
  expect is_less(printed, number.plus(fraction(1, 100)))
}

fn is_less(a: Fraction, b: Fraction) -> Bool {
  a.numerator.mul(b.denominator).compare(b.numerator.mul(a.denominator)) < 0
}

test "yarn is in yards or meters, and is rounded after it's converted" {
  expect Unit.inches.yarn(fraction(3600)) == "100 yd"
  expect Unit.inches.yarn(fraction(3_600_001, 1000)) == "100.01 yd"
  expect Unit.cm.yarn(fraction(3600)) == "36 m"
}
