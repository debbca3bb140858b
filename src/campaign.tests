import ./fixtures { campaign_of, channels, criteria, dwell, point, refusal, run, zero }

fn with_channels(take given: List<Channel>) -> Campaign {
  Campaign.new(criteria, given, Plan { points: [point("P", 0)] }, [], [])
}

fn with_runs(take runs: List<Run>) -> Campaign { campaign_of([point("P", 0)], runs, []) }

test "runs and zeros are put in order of time" {
  runs: List<Run> = [run("2", dwell(20, 0, [1])), run("1", dwell(10, 0, [1]))]
  made = campaign_of([point("P", 0)], runs, [zero(30, 0), zero(5, 0)])
  expect made.runs.map(each_run => each_run.name) == ["1", "2"]
  expect made.zeros == [zero(5, 0), zero(30, 0)]
}

test "a zero is kept even if it's blank, or for a configuration that isn't planned" {
  zeros: List<Zero> = [
    zero(1, 0),
    Zero { time: 2, readings: [none, none, none] },
    zero(3, 0),
    zero(4, 0, "unplanned"),
  ]
  expect campaign_of([point("P", 0)], [], zeros).zeros == zeros
}

test "the pieces of a run are joined, unless the configuration changed" {
  made = with_runs([
    run("1", dwell(12, 0, [3])),
    run("1", dwell(10, 0, [1, 2])),
    run("1", dwell(13, 0, [4]), "flaps"),
  ])
  expect made.runs == [run("1", dwell(10, 0, [1, 2, 3])), run("1", dwell(13, 0, [4]), "flaps")]
}

test "channels that make no sense are refused" {
  expect with_channels([channels[2]]) fails :no_set_channel
  expect with_channels([channels[0], channels[0]]) fails :duplicate_channel("speed")
  expect with_channels([Channel { ..channels[0], high: 0 }]) fails :empty_range("speed")
}

test "a channel that's built by hand can't have a reserved name" {
  name = each("slack", "point", "configuration", "ignore_runs", "approach", "run", "time")
  var given = copy channels
  given[each(0, 2)].name = name
  expect refusal(() => { _ = with_channels(given) }).text()
    == "a channel can't be named {name}, which is the name of another column"
}

test "a plan that makes no sense is refused" {
  expect campaign_of([], [], []) fails :empty_plan
  expect campaign_of([point("P", 0), point("P", 2)], [], []) fails :duplicate_point("P")

  wrong: List<List<inputs.Reading?>> = [[30, none, none], [30, 0, 5], [30, 0]]
  for targets in wrong {
    expect campaign_of([Point { ..point("P", 0), targets }], [], []) fails :wrong_targets("P")
  }
}

test "an approach on a channel that's measured, or isn't there, is refused" {
  approach = inputs.Approach { channel: each<Size>(2, 3), direction: :rising }
  expect campaign_of([Point { ..point("P", 0), approach }], [], []) fails :approach_not_set("P")
}

test "a sample can't be counted twice" {
  expect with_runs([run("1", dwell(10, 0, [1, 1]) + dwell(11, 0, [1]))]) fails :sample_out_of_order(
    "1",
    11,
  )
  expect with_runs([
    run("1", dwell(10, 0, [1, 1])),
    run("1", dwell(11, 0, [1])),
  ]) fails :overlapping_runs("1", "1")
}

test "runs whose clocks each start again are refused" {
  expect with_runs([
    run("1", dwell(0, 0, [1, 1])),
    run("2", dwell(0, 0, [1, 1])),
  ]) fails :overlapping_runs("1", "2")
}

test "malformed runs and zeros are refused" {
  plan: List<Point> = [point("P", 0)]
  expect with_runs([run("1", [])]) fails :empty_run("1")
  expect with_runs([
    run("1", [inputs.Sample { time: 7, readings: [30] }]),
  ]) fails :wrong_reading_count(7)
  expect campaign_of(plan, [], [Zero { time: 7, readings: [] }]) fails :wrong_reading_count(7)
  expect campaign_of(plan, [], [zero(7, 0), zero(7, 1)]) fails :duplicate_zero(7)
}

fn message(problem: Problem) -> Text { problem.text() }

test message {
  :no_set_channel                => "no channel has the role set, so nothing tells one point from another"
  :duplicate_channel("lift")     => "two channels are named lift"
  :empty_range("lift")           => "channel lift: low has to be below high"
  :empty_plan                    => "the plan has no points"
  :duplicate_point("P")          => "two points are named P"
  :wrong_targets("P")            => "point P needs a target for each set channel, and no other"
  :approach_not_set("P")         => "point P can only have an approach on a set channel"
  :empty_run("1")                => "run 1 has no samples"
  :wrong_reading_count(7)        => "the readings at 7 s don't match the channels"
  :sample_out_of_order("1", 7.5) => "run 1: the sample at 7.5 s isn't later than the one before it"
  :duplicate_zero(7)             => "two zeros were read at 7 s"
}
