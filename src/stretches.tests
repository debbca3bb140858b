import ./fixtures { campaign_of, dwell, in_buffet, point, run }
import ./inputs { Reading, Run, Slack }

// The stretches at an angle of 2, each as its run, start and end.
fn found_in(take runs: List<Run>, slack: Slack = 1) -> List<(Int, Int, Int)> {
  planned = in_buffet("P", 2, slack)
  find(campaign_of([planned], runs, []), planned)
    .map(it => (Int(it.run), Int(it.start), Int(it.end)))
}

test "the settling at the start of a spell is left out" {
  expect found_in([run("1", dwell(0, 2, [80, 95, 100, 101, 99, 100]))]) == [(0, 2, 6)]
}

test "of two stretches that tie, the later is taken" {
  expect found_in([run("1", dwell(0, 2, [10, 10, 20, 20]))]) == [(0, 2, 4)]
}

test "each spell gives a stretch" {
  sweep = dwell(0, 2, [10, 10]) + dwell(2, 4, [20, 20]) + dwell(4, 2, [10, 10, 10])
  expect found_in([run("1", sweep)]) == [(0, 0, 2), (0, 4, 7)]
}

test "a target's tolerance includes its ends, exactly" {
  edges = dwell(0, 1.949999999, [0])
    + dwell(1, 1.95, [0])
    + dwell(2, 2.05, [0])
    + dwell(3, 2.050000001, [0])
  expect found_in([run("1", edges)]) == [(0, 1, 3)]
}

test "the channels have to be in tolerance together" {
  // The speed is good for the first three samples, and the lift for the last three.
  var samples = dwell(0, 2, [0, 5, 10, 10, 10])
  for edit sample in samples[3..] { sample.readings[0] = 31 }
  expect found_in([run("1", samples)]) == [(0, 2, 3)]
}

test "a gap in time breaks a stretch" {
  expect found_in([run("1", dwell(0, 2, [0, 0]) + dwell(3, 2, [0, 0]))]) == [(0, 0, 2), (0, 2, 4)]
}

test "a lost or saturated reading breaks a stretch" {
  expect found_in([run("1", dwell(0, 2, [499.5, each<Reading?>(none, 500, 500.5), 499.5]))])
    == [(0, 0, 1), (0, 2, 3)]
  expect found_in([run("1", dwell(0, 2, [-500, -500, -500]))]) == []
}

test "a stretch never crosses into another run or configuration" {
  expect found_in([run("1", dwell(0, 2, [0, 0])), run("2", dwell(2, 2, [0, 0]))])
    == [(0, 0, 2), (1, 0, 2)]
  expect found_in([run("1", dwell(0, 2, [0, 0])), run("1", dwell(2, 2, [0, 0]), "flaps")])
    == [(0, 0, 2)]
}

test "slack lets a measured channel span that many times more" {
  shaking = run("1", dwell(0, 2, [200, 206, 203, 206.000000001]))
  expect found_in([shaking], slack: 2) == [(0, 1, 4)]
  expect found_in([run("1", shaking.samples[..3])], slack: 3) == [(0, 0, 3)]
  expect found_in([shaking], slack: 3) == [(0, 1, 4)]
  expect found_in([shaking], slack: 4) == [(0, 0, 4)]
}

test "slack widens no target and no range" {
  expect found_in([run("1", dwell(0, 2.050000001, [0, 0, 0]))], slack: 100) == []
  expect found_in([run("1", dwell(0, 2, [499, each<Reading?>(none, 500, 501), 499]))], slack: 100)
    == [(0, 0, 1), (0, 2, 3)]
}
