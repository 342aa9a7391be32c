import ./helpers { is_same_number, nat, ratio }
import ./loss { Loss }

fn percents(take_up: Int, shrinkage: Int) -> Losses {
  Losses {
    take_up: Loss { share: ratio(take_up, 100) },
    shrinkage: Loss { share: ratio(shrinkage, 100) },
  }
}

// On the loom, 25 repeats of this are 10 wide, and they finish at exactly 8.1.
fn scarf(width: Positive) -> Cloth {
  Cloth { width, sett: ratio(20), ends_per_repeat: nat(8), weft: percents(10, 10) }
}

test "a perfect fit gains no extra repeat" {
  threaded = threading(scarf(ratio(81, 10)))
  expect threaded.repeats == nat(25) and threaded.ends == nat(200)
  expect is_same_number(threaded.loom_width, ratio(10))
  expect is_same_number(threaded.finished_width, ratio(81, 10))
}

test "the least bit more than a perfect fit takes another repeat" {
  threaded = threading(scarf(ratio(8_100_000_000_000_000_001, 1_000_000_000_000_000_000)))
  expect threaded.ends == nat(208)
  expect is_same_number(threaded.finished_width, ratio(8424, 1000))
}

test "a cloth narrower than one repeat gets one repeat" {
  expect threading(scarf(ratio(1, 1000))).ends == nat(8)
}

type Small = Int where 1 <= it <= 60
type Percent = Int where 0 <= it <= 99

test "the count matches adding one repeat at a time" (
  eighths: Small,
  sett: Small,
  repeat: Small,
  take_up: Percent,
  shrinkage: Percent,
) {
  var ends = 0
  while ends * (100 - take_up) * (100 - shrinkage) * 8 < eighths * sett * 10_000 { ends += repeat }

  cloth = Cloth {
    width: ratio(eighths, 8),
    sett: ratio(sett),
    ends_per_repeat: nat(repeat),
    weft: percents(take_up, shrinkage),
  }

  expect threading(cloth).ends == nat(ends)
}
