expect window_starts([], 1) == []

test "a spread of exactly twice the tolerance is settled" {
  expect window_starts([29.9, 30.1, 30.100000001], 0.1) == [0, 0, 1]
}

test "a slow ramp never settles for long, though each step is small" {
  expect window_starts([0, 1, 2, 3, 4, 5], 1) == [0, 0, 0, 1, 2, 3]
}

test "a spike cuts off all that came before it" {
  expect window_starts([5, 5, 9, 5, 5], 1) == [0, 0, 2, 3, 3]
}

test "the widest readings don't overflow" {
  expect window_starts([-1_000_000_000, 1_000_000_000], 1_000_000_000) == [0, 0]
}

test "slack multiplies the spread, exactly" {
  expect window_starts([29.7, 30.3, 30.300000001], 0.1, slack: 3) == [0, 0, 1]
  expect window_starts([5, 5.000000001], 0, slack: 100) == [0, 1]
}

test "the widest tolerance with the most slack doesn't overflow" {
  expect window_starts([-1_000_000_000, 1_000_000_000], 1_000_000_000, slack: 100) == [0, 0]
}

type Level = Int where 0 <= it <= 6
type Width = Int where 0 <= it <= 3

test "the starts match a search of every window" (levels: List<Level>, width: Width) {
  for at, start in window_starts(levels.map(level => Reading(level)), Limit(width)) {
    var earliest = 0
    while levels[earliest..at + 1].any(a => levels[earliest..at + 1].any(b => a - b > 2 * width)) {
      earliest += 1
    }

    expect start == earliest
  }
}
