import ./fixtures {
  approached, campaign_of, dwell, good_zeros, in_buffet, point, run, steady, zero,
}
import ./inputs { Run, Zero }
import ./verdicts { Verdict, judge }

// The verdict on the second listing of an angle of 2, when the first is accepted.
fn second_listing(take runs: List<Run>, take zeros: List<Zero> = good_zeros) -> Verdict {
  campaign = campaign_of([point("first", 2), point("second", 2)], runs, zeros)
  expect judge(campaign, 0) is :accepted(_)
  judge(campaign, 1)
}

test "only the same targets in the same configuration are a planned repeat" {
  plan: List<Point> = [
    point("A", 2),
    point("B", 2, "flaps"),
    point("C", 4),
    point("D", 2),
    point("E", 2),
  ]
  expect List.filled_by(5, at => visits_needed(plan, at)) == [1, 1, 1, 2, 3]
}

test "one visit doesn't do for two listings" {
  expect second_listing([run("1", steady(10))]) == :missing(:not_repeated(1, 2))
}

test "another run, or a return in the same run, is a repeat" {
  expect second_listing([run("1", steady(10)), run("2", steady(13))]) is :accepted(_)
  expect second_listing([run("1", steady(10) + dwell(13, 4, [9, 9, 9]) + steady(16))])
    is :accepted(_)
}

test "gusts and lost readings don't make a repeat" {
  gusts = dwell(13, 3, [5, 5]) + dwell(15, 2, [5]) + dwell(16, 3, [5, 5])
  lost =
    List.filled_by(3, at => Sample { time: inputs.Time(13 + at), readings: [none, none, none] })
  for between in [gusts, lost] {
    expect second_listing([run("1", steady(10) + between + steady(18))])
      == :missing(:not_repeated(1, 2))
  }
}

// Two steady spells in one run, with the speed reading this between them.
fn interrupted_by(speed: inputs.Reading) -> List<Run> {
  var between = steady(13)
  for edit sample in between { sample.readings[0] = speed }
  [run("1", steady(10) + between + steady(16))]
}

test "a reading beyond the instrument's range doesn't make a repeat" {
  expect second_listing(interrupted_by(each<inputs.Reading>(-9999, -0.01, 80.01, 999999)))
    == :missing(:not_repeated(1, 2))
}

test "turning the wind off and on again makes a repeat" {
  expect second_listing(interrupted_by(0)) is :accepted(_)
}

test "a repeat between drifted zeros is doubtful" {
  expect second_listing(
    [run("1", steady(10)), run("2", steady(30))],
    [zero(0, 0), zero(20, 0), zero(40, 9)],
  ) is :doubtful(:bad_zeros(_, :drifted(1, 2)))
}

test "the approach is part of the condition" {
  plan: List<Point> = [
    approached("A", 2, :rising),
    approached("B", 2, :falling),
    point("C", 2),
    Point { ..point("D", 2), approach: inputs.Approach { channel: 0, direction: :rising } },
    approached("E", 2, :rising),
  ]
  expect List.filled_by(5, at => visits_needed(plan, at)) == [1, 1, 1, 1, 2]
}

// The verdict on a second rising listing, when run 1 starts below it and goes on like this.
fn second_rising(take rest: List<Run>) -> Verdict {
  plan = ["first", "second"].map(name => approached(name, 2, :rising))
  judge(campaign_of(plan, [run("1", dwell(7, 0, [1, 1, 1]))] + rest, good_zeros), 1)
}

test "a return from the other side isn't a repeat of an approach" {
  expect second_rising([run("1", steady(10) + dwell(13, 4, [9, 9, 9]) + steady(16))])
    == :missing(:not_repeated(1, 2))
  expect second_rising([run("1", steady(10) + dwell(13, 0, [1, 1, 1]) + steady(16))])
    is :accepted(_)
}

test "a channel keeps its approach while another leaves and returns" {
  expect second_rising(interrupted_by(20)) is :accepted(_)
}

test "slack isn't part of the condition, and each listing is judged with its own" {
  campaign = campaign_of(
    [in_buffet("A", 2, 3), point("B", 2), in_buffet("C", 2, 2)],
    [run("1", steady(10)), run("2", dwell(20, 2, [2, 8, 5]))],
    good_zeros,
  )
  expect judge(campaign, 0) is :accepted([_, _])
  expect judge(campaign, 1) == :missing(:not_repeated(1, 2))
  expect judge(campaign, 2) == :missing(:not_repeated(1, 3))
}
