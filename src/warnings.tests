import ./assessment { assess }
import ./fixtures { campaign_of, channels, criteria, dwell, point, run, zero }
import ./inputs { Point }
import ./reading

test "the library gives each kind of warning with its verdicts" {
  plan = "point,configuration,speed,alpha,beta,ignore_runs\nA,clean,30,0,,\nB,clean,30,2,,01;1\n"
  assessed = assess(
    Campaign.new(
      criteria,
      channels,
      reading.read_plan(plan, channels),
      [run("1", dwell(10, 0, [5, 5, 5])), run("2", dwell(20, 0, [9, 9, 9]), "Clean")],
      [zero(0, 0), zero(30, 0)],
    )
  )
  expect assessed.verdicts is [:accepted(_), :missing(_)]
  expect assessed.warnings
    == [:unused_column("beta"), :unplanned_configuration("Clean"), :no_run_to_ignore(1, "01")]
}

test "an ignored run is known even if it never came near the point" {
  plan: List<Point> = [Point { ..point("A", 0), ignored_runs: ["1"] }]
  expect find(campaign_of(plan, [run("1", dwell(10, 8, [none]))], [])) == []
}

test "each point is warned of a run that several ignore" {
  plan = ["A", "B"].map(name => Point { ..point(name, 0), ignored_runs: ["7", "7"] })
  expect find(campaign_of(plan, [], [])) == [:no_run_to_ignore(0, "7"), :no_run_to_ignore(1, "7")]
}
