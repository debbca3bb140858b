import ./fixtures { campaign_of, point, run, steady, zero }
import ./inputs { Reading, Run, Sample, Time, Zero }

// How the angle reached 2 before the last three samples of the last run.
fn last_direction(take runs: List<Run>, take zeros: List<Zero> = []) -> Direction? {
  campaign = campaign_of([point("P", 2)], runs, zeros)
  last = campaign.runs.size - 1
  end = campaign.runs[last].samples.size
  direction_of(campaign, campaign.plan[0], 1, Stretch { run: last, start: end - 3, end })
}

// The other channels are blank at these angles, and a long gap in time follows them.
fn after_angles(angles: [Reading?]) -> Direction? {
  lead_in =
    List.filled_by(angles.size, at => Sample { time: Time(at), readings: [none, angles[at], none] })
  last_direction([run("1", lead_in + steady(50, 2))])
}

test "a side needs the required number of samples in a row" {
  expect after_angles([-1, 0, 1]) == :rising
  expect after_angles([5, 4, 3]) == :falling
  expect after_angles([]) is none
  expect after_angles([0, 1]) is none
  expect after_angles([0, 0, 4, 4, 0, 0]) is none
}

test "the latest side counts, and a brief overshoot doesn't" {
  expect after_angles([0, 0, 0, 3, 3]) == :rising
  expect after_angles([0, 0, 0, 3, 3, 3]) == :falling
  expect after_angles([0, 0, 0, 2, 2, 2, 2, 3, 3, 2, 3]) == :rising
}

test "a reading that's on target, blank or beyond the range breaks the row" {
  neither = each<Reading?>(1.95, 2.05, none, -20.000000001, 20.000000001)
  expect after_angles([4, 4, 4, 0, 0, neither, 0]) == :falling
  expect after_angles([neither, neither, neither]) is none
}

test "nothing counts from before the channel was blind, in any mix of ways" {
  lost = List.filled_by(3, _ => each<Reading?>(none, -20.000000001, 20.000000001))
  expect after_angles([0, 0, 0] + lost) is none
  expect after_angles([0, 0, 0] + lost + [0, 0]) is none
  expect after_angles([0, 0, 0] + lost + [4, 4, 4]) == :falling
}

test "shorter dropouts don't add up, and a reading at the very end of the range isn't one" {
  expect after_angles([0, 0, 0, none, none, each<Reading?>(2, 4, 20, -20), none, none]) == :rising
}

test "a reading just off target counts, and so does one at the very end of the range" {
  expect after_angles([-20, -20, 1.949999999]) == :rising
  expect after_angles([20, 20, 2.050000001]) == :falling
}

test "another run's samples don't count" {
  expect last_direction([run("1", steady(10, 0)), run("2", steady(13, 2))]) is none
  expect last_direction([run("1", steady(10, 0), "flaps"), run("1", steady(13, 2))]) is none
  expect last_direction([run("1", steady(10, 0)), run("1", steady(13, 2))]) == :rising
}

test "any zero up to the stretch's first sample hides the samples before it" {
  runs: List<Run> = [run("1", steady(10, 0) + steady(20, 2))]
  (time, expected) =
    each<(Time, Direction?)>((10, :rising), (10.000001, none), (20, none), (20.000001, :rising))
  stop = each(zero(time, 0), zero(time, none), zero(time, 0, "flaps"))
  expect last_direction(runs, [zero(0, 0), stop]) == expected
}
