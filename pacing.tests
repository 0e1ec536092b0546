test "releases are evenly spaced" {
  var carry: Fraction = 0
  expect pace(edit carry, 360, 30s).times() == [10s, 20s, 30s]
  expect carry == 0
}

test "half an item is carried into a period with another rate" {
  var carry: Fraction = 0
  expect pace(edit carry, 180, 30s).times() == [20s]
  expect pace(edit carry, 360, 30s).times() == [5s, 15s, 25s]
}

test "a closed inlet keeps its fraction" {
  var carry: Fraction = 0
  expect pace(edit carry, 60, 30s).count == 0
  expect pace(edit carry, 0, 30s).times() == []
  expect pace(edit carry, 60, 30s).times() == [30s]
}

test "a rate that doesn't divide the period doesn't drift" {
  var carry: Fraction = 0, total = 0
  for _ in 0..36_000 { total += pace(edit carry, 1000.001, 100s).count }
  expect total == 1_000_001 and carry == 0
}

test "the highest rate works over the longest period" {
  var carry: Fraction = parts_per_item - 1
  longest = (1 << 60) * 1us
  releases = pace(edit carry, 3_600_000_000, longest)
  expect releases.count == 1 << 60
  expect releases.time(0) == 1us and releases.time(releases.count - 1) == longest
}

type Ticks = Int where 1 <= it <= 50

test "releases match a clock that ticks each microsecond" (periods: List<(Rate, Ticks)>) {
  var carry: Fraction = 0, credit = 0
  for (rate, ticks) in periods {
    var expected = List<Duration>()
    for tick in 1..=ticks {
      credit += rate.units
      if credit >= 1000 * 3600 * 1_000_000 {
        credit -= 1000 * 3600 * 1_000_000
        expected.push(tick * 1us)
      }
    }

    expect pace(edit carry, rate, ticks * 1us).times() == expected
  }
}
