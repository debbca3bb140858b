import ./fixtures {
  approached, campaign_of, coming_from, dwell, good_zeros, in_buffet, point, run, zero,
}
import ./inputs { Approach, Run, Zero }

// Judges a point at an angle of 2.
fn verdict_of(take runs: List<Run>, take given: List<Zero> = good_zeros) -> Verdict {
  judge(campaign_of([point("P", 2)], runs, given), 0)
}

fn first_three(run_at: Size) -> Stretch { Stretch { run: run_at, start: 0, end: 3 } }

test "the required number of samples is enough, and one fewer isn't" {
  expect verdict_of([run("1", dwell(10, 2, [5, 5, 5]))])
    == :accepted([Measurement { stretch: first_three(0), zero_before: 0 }])
  expect verdict_of([run("1", dwell(10, 2, [5, 5]))]) == :missing(:too_short(2, []))
}

test "short stretches don't add up" {
  expect verdict_of([run("1", dwell(10, 2, [5, 5, 9, 5, 5]))]) == :missing(:too_short(2, []))
}

test "samples from two configurations don't add up" {
  expect verdict_of([run("1", dwell(10, 2, [5, 5])), run("1", dwell(12, 2, [5, 5, 5]), "flaps")])
    == :missing(:too_short(2, []))
}

test "a missing point says what went wrong" {
  expect verdict_of([]) == :missing(:not_run)
  expect verdict_of([run("1", dwell(10, 2, [5, 5, 5]), "flaps")]) == :missing(:not_run)
  expect verdict_of([run("1", dwell(10, 3, [5, 5, 5]))]) == :missing(:never_on_target([]))
  expect verdict_of([run("1", dwell(10, 2, [500, 500, 500]))]) == :missing(:too_short(0, [2]))
  expect verdict_of([run("1", dwell(10, 2, [5, 5, none, 5]))]) == :missing(:too_short(2, [2]))
}

test "drift invalidates every point between those zeros, and no other" {
  campaign = campaign_of(
    [point("A", 0), point("B", 2), point("C", 4)],
    [
      run("1", dwell(10, 0, [5, 5, 5]) + dwell(13, 2, [7, 7, 7])),
      run("2", dwell(30, 4, [9, 9, 9])),
    ],
    [zero(0, 0), zero(20, 0.6), zero(40, 0.6)],
  )
  expect judge(campaign, 0) is :doubtful(:bad_zeros(_, :drifted(0, 2)))
  expect judge(campaign, 1) is :doubtful(:bad_zeros(_, :drifted(0, 2)))
  expect judge(campaign, 2) is :accepted(_)
}

test "a rerun between good zeros rescues a point, without the invalid stretch" {
  expect verdict_of(
    [run("1", dwell(10, 2, [50, 50, 50])), run("2", dwell(30, 2, [5, 5, 5]))],
    [zero(0, 9), zero(20, 0), zero(40, 0)],
  ) == :accepted([Measurement { stretch: first_three(1), zero_before: 1 }])
}

test "a point is doubtful until its closing zero is read" {
  expect verdict_of([run("1", dwell(10, 2, [5, 5, 5]))], [zero(0, 0)])
    == :doubtful(:bad_zeros(first_three(0), :no_zero_after))
}

test "repeats that disagree are doubtful, even two against one" {
  var runs: List<Run> = [run("1", dwell(10, 2, [5, 5, 5])), run("2", dwell(20, 2, [6, 6, 6]))]
  expect verdict_of(runs) is :accepted([_, _])
  runs.push(run("3", dwell(30, 2, [9, 9, 9])))
  expect verdict_of(runs) is :doubtful(:repeats_disagree(_))
}

test "another configuration's measurement isn't a repeat" {
  expect verdict_of([
    run("1", dwell(10, 2, [5, 5, 5])),
    run("2", dwell(20, 2, [90, 90, 90]), "flaps"),
  ]) is :accepted([_])
}

test "ignoring a run settles a disagreement, for that point alone" {
  sweep = dwell(10, 2, [50, 50, 50]) + dwell(13, 4, [9, 9, 9])
  campaign = campaign_of(
    [
      Point { ..point("A", 2), ignored_runs: ["1"] },
      point("B", 4),
      Point { ..point("C", 6), ignored_runs: ["1", "2"] },
    ],
    [run("1", sweep), run("2", dwell(20, 2, [5, 5, 5]))],
    good_zeros,
  )
  expect judge(campaign, 0) == :accepted([Measurement { stretch: first_three(1), zero_before: 0 }])
  expect judge(campaign, 1) is :accepted(_)
  expect judge(campaign, 2) == :missing(:not_run)
}

test "a short visit that disagrees counts as much as a long one in the same run" {
  sweep = dwell(10, 2, [5, 5, 5, 5, 5]) + dwell(15, 4, [7, 7, 7]) + dwell(18, 2, [9, 9, 9])
  expect verdict_of([run("1", sweep)]) is :doubtful(:repeats_disagree(_))
}

test "of several invalid stretches, the latest is reported" {
  expect verdict_of(
    [run("1", dwell(10, 2, [5, 5, 5])), run("2", dwell(30, 2, [5, 5, 5]))],
    [zero(0, 9), zero(20, 0)],
  ) == :doubtful(:bad_zeros(first_three(1), :no_zero_after))
}

fn rising_verdict(take runs: List<Run>, take given: List<Zero> = good_zeros) -> Verdict {
  judge(campaign_of([approached("P", 2, :rising)], runs, given), 0)
}

test "a stretch from the other side, or from none, can't make a point accepted or doubtful" {
  other = each(coming_from(4, 10, 50), run("1", dwell(10, 2, [50, 50, 50])))
  expect rising_verdict([other], each<List<Zero>>(good_zeros, []))
    == :missing(:never_approached(Approach { channel: 1, direction: :rising }, []))
  expect rising_verdict([other, coming_from(0, 20, 5)])
    == :accepted([Measurement { stretch: Stretch { run: 1, start: 3, end: 6 }, zero_before: 0 }])
}

test "the stretches that had a point's approach still need their zeros, and have to agree" {
  expect rising_verdict([coming_from(4, 10, 5), coming_from(0, 30, 5)], [zero(0, 0), zero(20, 0)])
    is :doubtful(:bad_zeros(_, :no_zero_after))
  expect rising_verdict([coming_from(0, 10, 5), coming_from(0, 20, 9)])
    is :doubtful(:repeats_disagree(_))
}

test "a point with an approach and no steady stretch has the usual reason" {
  expect rising_verdict([]) == :missing(:not_run)
  expect rising_verdict([run("1", dwell(10, 2, [5, 5]))]) == :missing(:too_short(2, []))
}

test "an approach lasts through a gust, but not through a zero" {
  runs: List<Run> = [coming_from(0, 10, 5), run("10", dwell(16, 3, [5]) + dwell(17, 2, [9, 9, 9]))]
  expect rising_verdict(runs) is :doubtful(:repeats_disagree(_))
  expect rising_verdict(runs, good_zeros + [zero(16.5, 0)]) is :accepted([_])
}

test "an approach doesn't last once its channel is blind, or return after a later gust" {
  blind = dwell(16, 99, [5, 5, 5])
  later = dwell(19, 2, [9, 9, 9]) + dwell(22, 3, [9]) + dwell(23, 2, [9, 9, 9])
  expect rising_verdict([coming_from(0, 10, 5), run("10", blind + later)])
    == :accepted([Measurement { stretch: Stretch { run: 0, start: 3, end: 6 }, zero_before: 0 }])
}

test "a spell with a zero in it has the approach of its longest stretch" {
  runs: List<Run> = [coming_from(0, 10, 5), run("10", dwell(16, 2, [9, 9, 9, 9]))]
  expect rising_verdict(runs, good_zeros + [zero(15.5, 0)]) is :missing(:never_approached(_, _))
}

test "no slack saves a point between zeros that drifted" {
  campaign = campaign_of(
    [in_buffet("P", 2, each(2, 100))],
    [run("1", dwell(10, 2, [5, 5, 5]))],
    [zero(0, 0), zero(20, 0.500000001)],
  )
  expect judge(campaign, 0) == :doubtful(:bad_zeros(first_three(0), :drifted(0, 2)))
}

test "more slack can bring in a stretch that disagrees, or one that has a zero in it" {
  (rest, between) = each<(Run, List<Zero>)>(
    (run("2", dwell(20, 2, [50, 54, 50])), []),
    (run("1", dwell(13, 2, [9, 9])), [zero(12.5, 0)]),
  )
  runs: List<Run> = [run("1", dwell(10, 2, [5, 5, 5])), rest]
  expect verdict_of(runs, good_zeros + between) is :accepted([_])
  expect judge(campaign_of([in_buffet("P", 2, 2)], runs, good_zeros + between), 0) is :doubtful(_)
}
