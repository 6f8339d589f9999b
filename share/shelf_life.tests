fn on_day(number: Int) -> Moment { Moment.epoch() + 24h * number }

test "confirmations double a lifespan until it's a year" {
  var life = ShelfLife.starting(on_day(0)), days = List<Int>()
  for _ in 0..7 {
    days.push(life.lifespan.days)
    life = life.confirmed(life.ends_at())
  }

  expect days == [30, 60, 120, 240, 365, 365, 365]
}

test "an answer is stale from the very moment that its lifespan ends" (lifespan: Lifespan) {
  life = ShelfLife { since: on_day(10), lifespan }
  expect life.is_fresh(life.since) and life.is_fresh(life.ends_at() - 1us)
  expect not life.is_fresh(life.ends_at()) and not life.is_fresh(on_day(3_000_000))
}

test "a late confirmation counts from when it's made" {
  expect ShelfLife.starting(on_day(0)).confirmed(on_day(500)).ends_at() == on_day(560)
}

test "the days that are left count down to 0, even if the clock has been set back" {
  life = ShelfLife.starting(on_day(0))
  moments = [
    on_day(-2),
    on_day(0),
    on_day(1) - 1s,
    on_day(1),
    on_day(30) - 1s,
    on_day(30),
    on_day(99),
  ]
  expect moments.map(now => life.days_left(now)) == [30, 30, 30, 29, 1, 0, 0]
}

test "the days to an end date count down to 0, at the very moment that it comes" {
  date = EndDate { day: time.date(on_day(10)), comes_at: on_day(10), set_at: on_day(0) }
  moments = [on_day(0), on_day(9) - 1us, on_day(9), on_day(10) - 1us, on_day(10), on_day(99)]
  expect moments.map(now => date.days_left(now)) == [10, 2, 1, 1, 0, 0]
}
