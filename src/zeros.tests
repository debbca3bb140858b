import ./fixtures { campaign_of, dwell, point, run, zero }

// Checks a stretch that lasts from 10 s to 12 s.
fn check_with(take zeros: List<Zero>) -> Check {
  campaign = campaign_of([point("P", 0)], [run("1", dwell(10, 0, [5, 5, 5]))], zeros)
  check(campaign, Stretch { run: 0, start: 0, end: 3 })
}

test "drift up to the limit is allowed, in either direction" {
  expect check_with([zero(0, 0.1), zero(20, each<Reading>(0.6, -0.4))]) == :held(0)
  expect check_with([zero(0, 0.1), zero(20, each<Reading>(0.600000001, -0.400000001))])
    == :failed(:drifted(0, 2))
}

test "only the nearest zero on each side counts" {
  expect check_with([zero(0, 9), zero(5, 0), zero(20, 0), zero(30, 9)]) == :held(1)
  expect check_with([zero(0, 0), zero(5, 0), zero(20, 9), zero(30, 0)]) == :failed(:drifted(1, 2))
}

test "a stretch needs a zero on each side" {
  expect check_with([]) == :failed(:no_zero_before)
  expect check_with([zero(20, 0), zero(30, 0)]) == :failed(:no_zero_before)
  expect check_with([zero(0, 0), zero(5, 0)]) == :failed(:no_zero_after)
}

test "a zero may share its time with an end of the stretch, but can't be inside it" {
  expect check_with([zero(10, 0), zero(12, 0)]) == :held(0)
  expect check_with([zero(0, 0), zero(11, 0), zero(20, 0)]) == :failed(:zero_inside(1))
}

test "a zero at the time of a stretch's only sample is the one before it" {
  campaign = campaign_of(
    [point("P", 0)],
    [run("1", dwell(10, 0, [5, 5, 5]))],
    [zero(0, 0), zero(10, 0), zero(12, 0)],
  )
  expect check(campaign, Stretch { run: 0, start: 0, end: 1 }) == :held(1)
  expect check(campaign, Stretch { run: 0, start: 2, end: 3 }) == :failed(:no_zero_after)
}

test "another configuration's zero doesn't count" {
  expect check_with([zero(0, 0, "clean"), zero(20, 0, "clean")]) == :held(0)
  expect check_with([zero(0, 0, "flaps"), zero(20, 0, "clean")]) == :failed(:no_zero_before)
  expect check_with([zero(0, 0, "clean"), zero(20, 0, "flaps")]) == :failed(:no_zero_after)
}

test "a zero that's blank or out of range shows nothing" {
  expect check_with([zero(0, none), zero(20, 0)]) == :failed(:unread(0, 2))
  expect check_with([zero(0, 499.9), zero(20, 500.1)]) == :failed(:unread(1, 2))
}

test "a zero at an end of the range shows nothing, but one just inside does" {
  (end, inside) = each<(Reading, Reading)>((500, 499.999999999), (-500, -499.999999999))
  expect check_with([zero(0, end), zero(20, inside)]) == :failed(:unread(0, 2))
  expect check_with([zero(0, inside), zero(20, end)]) == :failed(:unread(1, 2))
  expect check_with([zero(0, inside), zero(20, inside)]) == :held(0)
}

test "a channel with no drift limit isn't checked" {
  expect check_with([zero(0, 0), Zero { time: 20, readings: [none, 15, 0] }]) == :held(0)
}
