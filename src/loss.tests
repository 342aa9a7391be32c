import ./helpers { fraction, is_same_number }

test "a loss is a percentage or a plain fraction" {
  loss = Loss.read(each("12.5%", "12 1/2%", "0.125", "1/8")) else panic("it was refused")
  expect is_same_number(loss.share, fraction(1, 8))
}

test "a loss runs from nothing to just under everything" {
  expect Loss.read(each("0", "0%", "99.999%", "0.999")) is not none
  expect Loss.read(each("1", "100%", "3/3", "150%", "-1%", "%", "5%%", "")) is none
}

test "a bare 10 isn't taken for 10%" { expect Loss.read("10") is none }
