import ./assessment { assess }
import ./fixtures {
  approached, campaign_of, channels, coming_from, criteria, dwell, good_zeros, in_buffet, point,
  run, steady, zero,
}
import ./inputs { Channel, Plan, Reading, Run, Sample, Time, Zero }

const steady_run = run("1", steady(10))

// The details of the last of some listings of an angle of 2.
fn details_of(
  take runs: List<Run>,
  take given: List<Zero> = good_zeros,
  listings: Size = 1,
) -> Text {
  campaign = campaign_of(List.filled_by(listings, at => point("{at}", 2)), runs, given)
  details(campaign, campaign.plan[listings - 1], verdicts.judge(campaign, listings - 1))
}

test "a report has the verdicts, the totals and the repeats" {
  campaign =
    campaign_of([point("A", 2), point("B", -2.5), point("C", 2, "flaps")], [steady_run], good_zeros)
  expect text(campaign, assess(campaign)) == """
    Point  Configuration  Status    Details
    A      clean          accepted  run 1, 10 s to 12 s, 3 samples
    B      clean          missing   never on target
    C      flaps          missing   no run to use in this configuration

    1 accepted, 0 doubtful, 2 missing.

    Repeat in clean:
      B  speed 30, alpha -2.5  missing

    Repeat in flaps:
      C  speed 30, alpha 2  missing

    """
}

test "a report says when there's nothing to repeat" {
  campaign = campaign_of([point("A", 2)], [steady_run], good_zeros)
  expect text(campaign, assess(campaign)).ends_with("0 missing.\n\nNothing to repeat.\n")
}

test "a point's approach is in its reason, and in the list of repeats" {
  campaign = campaign_of([approached("A", 2, :falling)], [steady_run], good_zeros)
  written = text(campaign, assess(campaign))
  expect written.contains("missing  steady, but never with alpha falling\n")
  expect written.ends_with("  A  speed 30, alpha 2 falling  missing\n")
}

test "a name can't control the terminal" {
  campaign = campaign_of([point("\u{1b}[2J", 2, "\u{1b}[2J")], [], [])
  expect not text(campaign, assess(campaign)).contains("\u{1b}")
}

test "a name can't control the terminal from a warning, or break its line" {
  plan = Plan {
    points: [Point { ..point("P\t1", 2, "a\nb"), ignored_runs: ["\u{1b}[2J"] }],
    unused_columns: ["c\r\nd"],
  }

  campaign = Campaign.new(criteria, channels, plan, [run("1", dwell(10, 2, [5]), "e\u{202e}")], [])
  expect text(campaign, assess(campaign)).split_text("\n\n").get(2) == """
    Warning: the plan's column c\u{fffd}\u{fffd}d isn't used.
    Warning: no point is in configuration e\u{fffd}.
    Warning: P\u{fffd}1 ignores run \u{fffd}[2J, but a\u{fffd}b has no such run.
    """
}

test "each fault in the zeros is explained" {
  at_fault = "run 1, 10 s to 12 s: "
  expect details_of([steady_run], [zero(20, 0)])
    == at_fault + "no opening zero in this configuration"
  expect details_of([steady_run], [zero(0, 0)])
    == at_fault + "no closing zero in this configuration"
  expect details_of([steady_run], [zero(0, 0), zero(10.5, 0)])
    == at_fault + "the zero at 10.5 s falls inside it, so check the clocks"
  expect details_of([steady_run], [zero(0, 0), zero(20, none)])
    == at_fault + "lift is blank or out of range in the zero at 20 s"
  expect details_of([steady_run], [zero(0, 0.1), zero(20, -0.6)])
    == at_fault + "lift zero drifted by -0.7 (limit 0.5) from 0 s to 20 s"
}

test "a disagreement names both measurements" {
  expect details_of([steady_run, run("2", dwell(20, 2, [8, 8, 8]))])
    == "lift is 3 higher (limit 2) in run 2, 20 s to 22 s, than in run 1, 10 s to 12 s"
}

// What's added to a disagreement, when the lower lift came from below on both channels, and the
// higher from this speed and angle.
fn remark_after(speed: Reading, alpha: Reading) -> Text {
  details_of([coming_from(0, 10, 5, speed: 20), coming_from(alpha, 20, 8, speed)])
    .trim_prefix("lift is 3 higher (limit 2) in run 20, 23 s to 25 s, than in run 10, 13 s to 15 s")
}

test remark_after {
  20, 0 => ""
  30, 0 => ""
  20, 4 => "; alpha was falling in the first and rising in the second"
  30, 4 => "; alpha was falling in the first and rising in the second"
  40, 4 => "; speed was falling in the first and rising in the second"
}

test "only the two stretches that are named have their approaches compared" {
  runs: List<Run> = [steady_run, coming_from(4, 20, 6), coming_from(0, 30, 9)]
  expect details_of(runs)
    == "lift is 4 higher (limit 2) in run 30, 33 s to 35 s, than in run 1, 10 s to 12 s"
}

test "each shortfall is explained" {
  expect details_of([run("1", dwell(10, 2, [5, 5, 9]))]) == "steady for only 2 of 3 samples"
  expect details_of([run("1", dwell(10, 2, [500, 500, 500]))])
    == "steady for only 0 of 3 samples; blank or out of range: lift"
  expect details_of([steady_run], listings: 2) == "a planned repeat, with 1 of 2 visits made"
  expect details_of([steady_run], listings: 3) == "a planned repeat, with 1 of 3 visits made"
}

test "a sample whose set channel is blank isn't on target" {
  expect details_of([run("1", [Sample { time: 10, readings: [30, none, 5] }])]) == "never on target"
}

// Samples a second apart at these speeds, with the angle blank.
fn without_angle(start: Int, speeds: [Reading?]) -> List<Sample> {
  List.filled_by(speeds.size, at => Sample {
    time: Time(start + at),
    readings: [speeds[at], none, 5],
  })
}

fn details_at_speeds(speeds: [Reading?]) -> Text {
  details_of([run("1", without_angle(10, speeds))])
}

test details_at_speeds {
  [30, 30, 30]         => "never on target; blank or out of range: alpha"
  [30, none, 81]       => "never on target; blank or out of range: alpha"
  [none, -9999, 81]    => "never on target; blank or out of range: speed, alpha"
  [30, 30]             => "never on target"
  [30, 30, 80]         => "never on target"
  [30, 30, 45, 30, 30] => "never on target"
}

test "a channel is blind within one run, across any gap or zero" {
  (early, late) = (without_angle(10, [30, 30]), without_angle(20, [30]))
  expect details_of([run("1", early), run("2", late)]) == "never on target"
  expect details_of([run("1", early + late)], [zero(15, 0)])
    == "never on target; blank or out of range: alpha"
}

// The details of a point whose runs each hold one lift and one drag, between these zeros of them.
fn details_with_drag(
  loads: [(Reading?, Reading?)],
  closing: (Reading?, Reading?) = (0, 0),
) -> Text {
  runs = List.filled_by(loads.size, at => run("{at + 1}", List.filled_by(3, second => Sample {
    time: Time(10 * (at + 1) + second),
    readings: [30, 2, loads[at].0, loads[at].1],
  })))

  drag = Channel { ..channels[2], name: "drag", drift_limit: 0.2, repeat_limit: 0.3 }
  campaign = Campaign.new(
    criteria,
    channels + [drag],
    Plan { points: [Point { ..point("P", 2), targets: [30, 2, none, none] }] },
    runs,
    [
      Zero { time: 0, readings: [0, 0, 0, 0] },
      Zero { time: 99, readings: [0, 0, closing.0, closing.1] },
    ],
  )
  details(campaign, campaign.plan[0], verdicts.judge(campaign, 0))
}

test "a reason names the channel at fault, with its own limit" {
  expect details_with_drag([(5, 1)], closing: (0.3, 0.3))
    == "run 1, 10 s to 12 s: drag zero drifted by 0.3 (limit 0.2) from 0 s to 99 s"
  expect details_with_drag([(5, 1)], closing: (0, none))
    == "run 1, 10 s to 12 s: drag is blank or out of range in the zero at 99 s"
  expect details_with_drag([(5, 2), (6, 1)])
    == "drag is 1 higher (limit 0.3) in run 1, 10 s to 12 s, than in run 2, 20 s to 22 s"
  expect details_with_drag([(5, none), (none, 1)])
    == "steady for only 0 of 3 samples; blank or out of range: lift, drag"
}

// The details of an angle of 2 with a slack of 3.
fn details_in_buffet(take runs: List<Run>, take given: List<Zero> = good_zeros) -> Text {
  campaign = campaign_of([in_buffet("P", 2, 3)], runs, given)
  details(campaign, campaign.plan[0], verdicts.judge(campaign, 0))
}

test "a reason quotes the limit that the point was judged by" {
  expect details_in_buffet([steady_run, run("2", dwell(20, 2, [12, 12, 12]))])
    == "lift is 7 higher (limit 6) in run 2, 20 s to 22 s, than in run 1, 10 s to 12 s"
  expect details_in_buffet([steady_run], [zero(0, 0), zero(20, 0.9)])
    == "run 1, 10 s to 12 s: lift zero drifted by 0.9 (limit 0.5) from 0 s to 20 s"
}

test "an accepted point's details end with its slack, even if it didn't need any" {
  expect details_in_buffet([steady_run]) == "run 1, 10 s to 12 s, 3 samples; slack 3"
  expect details_in_buffet([run("1", dwell(10, 2, [5, 5, 12]))]) == "steady for only 2 of 3 samples"
}
