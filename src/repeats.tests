import ./fixtures { campaign_of, channels, criteria, dwell, in_buffet, point, run, zero }
import ./inputs { Channel, Plan, Run, Slack, Zero }
import ./stretches { Stretch }

fn measurement(run_at: Size, zero_before: Size = 0) -> Measurement {
  Measurement { stretch: Stretch { run: run_at, start: 0, end: 3 }, zero_before }
}

// Compares one run at each of these lifts, all between the same zeros.
fn compare(lifts: [Reading], slack: Slack = 1) -> Disagreement? {
  runs = List.filled_by(
    lifts.size,
    at => run("{at}", dwell(10 * at, 0, List<Reading?>.filled(3, lifts[at]))),
  )
  campaign = campaign_of([in_buffet("P", 0, slack)], runs, [zero(-1, 0), zero(100, 0)])
  find_disagreement(campaign, campaign.plan[0], List.filled_by(lifts.size, at => measurement(at)))
}

test "a level is the mean, less the mean of the zeros" {
  given: List<Zero> = [
    Zero { time: 0, readings: [1, 0, 0.1] },
    Zero { time: 20, readings: [1, 0, 0.5] },
  ]
  campaign = campaign_of([point("P", 0)], [run("1", dwell(10, 0, [-5, -5, -6]))], given)
  expect level(campaign, measurement(0), 2) == -5.633333333
  expect level(campaign, measurement(0), 0) == 30  // Speed has no drift limit, and so no zero.
}

test "repeats may differ by the limit, and no more" {
  expect compare([10]) is none
  expect compare([10, 12]) is none
  expect compare([10, 12.000000001])?.difference == 2.000000001
}

test "every pair is compared, and not just neighbors" {
  expect compare([13, 11.5, 10]) == Disagreement {
    channel: 2,
    lowest: measurement(2),
    highest: measurement(0),
    difference: 3,
    limit: 2,
  }
}

test "a zero that moved between runs isn't a disagreement" {
  campaign = campaign_of(
    [point("P", 0)],
    [run("1", dwell(10, 0, [5, 5, 5])), run("2", dwell(40, 0, [15, 15, 15]))],
    [zero(0, 0), zero(20, 0), zero(30, 10), zero(50, 10)],
  )
  expect find_disagreement(campaign, campaign.plan[0], [
    measurement(0),
    measurement(1, zero_before: 2),
  ]) is none
}

test "slack lets repeats be that many times as far apart" {
  expect compare([10, 16], slack: 3) is none
  expect compare([10, 16.000000001], slack: 3)?.limit == 6
}

// The limit that a lift of -9e8 and one of 9e8 are found to exceed, if the channel's own is 1e9.
// The zeros go the other way, so the levels are 3.6e9 apart.
fn widest_limit(slack: Slack) -> Quantity? {
  lift = Channel { ..channels[2], low: -1e9, high: 1e9, repeat_limit: 1e9 }
  campaign = Campaign.new(
    criteria,
    channels[..2] + [lift],
    Plan { points: [in_buffet("P", 0, slack)] },
    [run("1", dwell(10, 0, [-9e8, -9e8, -9e8])), run("2", dwell(40, 0, [9e8, 9e8, 9e8]))],
    [zero(0, 9e8), zero(20, 9e8), zero(30, -9e8), zero(50, -9e8)],
  )
  both = [measurement(0), measurement(1, zero_before: 2)]
  find_disagreement(campaign, campaign.plan[0], both)?.limit
}

test "a limit with slack may go beyond 1e9, and doesn't overflow" {
  expect widest_limit(3) == 3_000_000_000
  expect widest_limit(each(4, 100)) is none
}
