import ./fixtures { campaign_of, dwell, point, run, zero }

test "doubtful and missing points are grouped by configuration, in the plan's order" {
  assessment = assess(
    campaign_of(
      [
        point("A", 0),
        point("B", 0, "flaps"),
        point("C", 2),
        point("D", 2, "flaps"),
        point("E", 0, "gear"),
      ],
      [
        run("1", dwell(10, 0, [5, 5, 5])),
        run("2", dwell(20, 0, [6, 6, 6]), "gear"),
        run("3", dwell(40, 0, [7, 7, 7]), "flaps"),
      ],
      [zero(0, 0), zero(30, 0)],
    )
  )
  expect assessment.verdicts is [:accepted(_), :doubtful(_), :missing(_), :missing(_), :accepted(_)]
  expect assessment.to_repeat == [
    Group { configuration: "flaps", points: [1, 3] },
    Group { configuration: "clean", points: [2] },
  ]
}

test "there's nothing to repeat when every point is accepted" {
  campaign =
    campaign_of([point("A", 0)], [run("1", dwell(10, 0, [5, 5, 5]))], [zero(0, 0), zero(30, 0)])
  expect assess(campaign).to_repeat == []
}
