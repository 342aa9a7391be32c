import ./helpers { fraction, is_same_number, nat, per_unit }
import ./loss { Loss }
import ./pieces { Groups }

fn one_piece(length: Fraction) -> Pieces { Groups { groups: [Group { count: 1, length }] } }

fn percents(take_up: Int, shrinkage: Int) -> Losses {
  Losses {
    take_up: Loss { share: fraction(take_up, 100) },
    shrinkage: Loss { share: fraction(shrinkage, 100) },
  }
}

// A cloth whose figures come out round. On the loom, 25 repeats of it are 10 wide, and they finish
// at exactly 8.1. It takes 75 of warp to finish 57 long.
fn round_cloth(width: Positive) -> Cloth {
  Cloth {
    width,
    pieces: one_piece(fraction(57)),
    hem: fraction(0),
    fringe: fraction(0),
    fringe_in_waste: false,
    sample: fraction(0),
    sett: per_unit("20"),
    given_picks: per_unit("16"),
    ends_per_repeat: nat(8),
    waste: fraction(25),
    warp: percents(20, 5),
    weft: percents(10, 10),
  }
}

test "a perfect fit gains no extra repeat" {
  threaded = threading(round_cloth(fraction(81, 10)))
  expect threaded.repeats == nat(25) and threaded.ends == nat(200)
  expect is_same_number(threaded.loom_width, fraction(10))
  expect is_same_number(threaded.finished_width, fraction(81, 10))
}

test "the least bit more than a perfect fit takes another repeat" {
  threaded = threading(round_cloth(fraction(8_100_000_000_000_000_001, 1_000_000_000_000_000_000)))
  expect threaded.ends == nat(208)
  expect is_same_number(threaded.finished_width, fraction(8424, 1000))
}

test "a cloth narrower than one repeat gets one repeat" {
  expect threading(round_cloth(fraction(1, 1000))).ends == nat(8)
}

test "the waste is added after the losses, once to each end" {
  warp = plan_for(round_cloth(fraction(81, 10))).warp
  expect is_same_number(warp.end_length, fraction(100))
  expect is_same_number(warp.total, fraction(20_000))
}

test "an end is rounded up to a hundredth, and the total is made of such ends" {
  warp = plan_for(Cloth {
    ..round_cloth(fraction(81, 10)),
    pieces: one_piece(fraction(57_001, 1000)),
  }).warp

  expect is_same_number(warp.end_length, fraction(10_007, 100))  // 1201 picks fill 75.0625.
  expect is_same_number(warp.total, fraction(20_014))
}

test "the yarn totals follow from the rounded count" {
  plan = plan_for(round_cloth(fraction(82, 10)))  // This needs about 202.5 ends, and gets 208.
  expect is_same_number(plan.warp.total, fraction(20_800))
  expect plan.weft.picks == nat(1200)
  expect is_same_number(plan.weft.total, fraction(12_480))
}

test "part of a pick counts as a whole one" {
  expect plan_for(Cloth {
    ..round_cloth(fraction(8)),
    pieces: one_piece(fraction(57_001, 1000)),
  }).weft.picks == nat(1201)
}

type Small = Int where 1 <= it <= 60
type Percent = Int where 0 <= it <= 99

// Counts up in steps until that many threads finish at least `eighths` / 8 across.
fn threads_to_cover(eighths: Int, per_unit: Int, step: Int, lost: (Percent, Percent)) -> Int {
  var threads = 0
  while threads * (100 - lost.0) * (100 - lost.1) * 8 < eighths * per_unit * 10_000 {
    threads += step
  }

  threads
}

test "the plan matches adding one repeat, and one pick, at a time" (
  width_eighths: Small,
  length_eighths: Small,
  sett: Small,
  picks_per_unit: Small,
  repeat: Small,
  waste: u8,
  warp: (Percent, Percent),
  weft: (Percent, Percent),
) {
  plan = plan_for(Cloth {
    width: fraction(width_eighths, 8),
    pieces: one_piece(fraction(length_eighths, 8)),
    hem: fraction(0),
    fringe: fraction(0),
    fringe_in_waste: false,
    sample: fraction(0),
    sett: per_unit("{sett}"),
    given_picks: per_unit("{picks_per_unit}"),
    ends_per_repeat: nat(repeat),
    waste: fraction(waste),
    warp: percents(warp.0, warp.1),
    weft: percents(weft.0, weft.1),
  })

  ends = threads_to_cover(width_eighths, sett, repeat, weft)
  picks = threads_to_cover(length_eighths, picks_per_unit, 1, warp)
  end_hundredths = (picks * 100).ceil_div(picks_per_unit) + Int(waste) * 100
  expect plan.threading.ends == nat(ends)
  expect is_same_number(plan.warp.total, fraction(ends * end_hundredths, 100))
  expect is_same_number(plan.weft.total, fraction(picks * ends, sett))
}
