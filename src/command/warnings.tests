// The command's warnings about names that match nothing.
import server/scenarios { CommandResult, write_file }
import /src/main { judge_logs, short_stretches, small_log, tunnel, with_small_tunnel }
import /src/model/unused_names { Names }

test "a run in a mistyped configuration is warned of" with scenarios {
  with_small_tunnel(() => {
    write_file(
      "samples",
      small_log("1,clean,10,4,100\n1,clean,11,4,100\n2,Clean,20,4,150\n2,Clean,21,4,150\n"),
    )
    stdout = """
      Point  Configuration  Status    Details
      P1     clean          accepted  run 1, 10 s to 11 s, 2 samples

      1 accepted, 0 doubtful, 0 missing.

      Warning: no point is in configuration Clean.

      Nothing to repeat.

      """
    expect tunnel("samples", short_stretches) == CommandResult { exit_code: 0, stdout }
  })
}

test "the plan's unused columns are warned of, and no other file's" with scenarios {
  with_small_tunnel(() => {
    write_file("plan", "point,configuration,Ignore_runs,alpha,lift,beta,\nP1,clean,1,4,,,\n")
    write_file("zeros", "time,configuration,lift,by\n0,,0,day\n100,,0,day\n200,gear,0,night\n")
    write_file(
      "samples",
      "run,configuration,time,alpha,lift,heat\n1,clean,10,4,100,20\n1,clean,11,4,100,20\n",
    )
    stdout = """
      Point  Configuration  Status    Details
      P1     clean          accepted  run 1, 10 s to 11 s, 2 samples

      1 accepted, 0 doubtful, 0 missing.

      Warning: the plan's column Ignore_runs isn't used.
      Warning: the plan's column beta isn't used.

      Nothing to repeat.

      """
    expect tunnel("samples", short_stretches) == CommandResult { exit_code: 0, stdout }
  })
}

test "an ignored run that the point's configuration doesn't have is warned of" with scenarios {
  with_small_tunnel(() => {
    write_file(
      "plan",
      "point,configuration,alpha,ignore_runs\nP1,clean,4,3;2;01;3\nP2,flaps,4,\"1,3\"\n",
    )
    write_file(
      "samples",
      small_log("1,clean,10,4,100\n1,clean,11,4,100\n2,clean,20,4,150\n2,clean,21,4,150\n")
        + "3,flaps,30,4,170\n3,flaps,31,4,170\n",
    )
    stdout = """
      Point  Configuration  Status    Details
      P1     clean          accepted  run 1, 10 s to 11 s, 2 samples
      P2     flaps          accepted  run 3, 30 s to 31 s, 2 samples

      2 accepted, 0 doubtful, 0 missing.

      Warning: P1 ignores run 3, but clean has no such run.
      Warning: P1 ignores run 01, but clean has no such run.
      Warning: P2 ignores run 1,3, but flaps has no such run.

      Nothing to repeat.

      """
    expect tunnel("samples", short_stretches) == CommandResult { exit_code: 0, stdout }
  })
}

test "warnings come by kind, and configurations by time, before the repeats" with scenarios {
  with_small_tunnel(() => {
    write_file(
      "plan",
      "point,configuration,alpha,ignore_runs,note\nP1,clean,4,,first\nP2,flaps,8,9,\n",
    )
    write_file(
      "late",
      small_log("3,Flaps,30,8,170\n3,Flaps,31,8,170\n4,gear,40,4,90\n4,gear,41,4,90\n"),
    )
    write_file(
      "early",
      small_log("1,clean,10,4,100\n1,clean,11,4,100\n2,gear,20,4,90\n2,gear,21,4,90\n"),
    )
    stdout = """
      Point  Configuration  Status    Details
      P1     clean          accepted  run 1, 10 s to 11 s, 2 samples
      P2     flaps          missing   no run to use in this configuration

      1 accepted, 0 doubtful, 1 missing.

      Warning: the plan's column note isn't used.
      Warning: no point is in configuration gear.
      Warning: no point is in configuration Flaps.
      Warning: P2 ignores run 9, but flaps has no such run.

      Repeat in flaps:
        P2  alpha 8  missing

      """
    expect tunnel("late early", short_stretches) == CommandResult { exit_code: 1, stdout }
  })
}

test "unused names add just their warnings to the report" (names: Names) with scenarios {
  with_small_tunnel(() => {
    tidy = judge_logs(names.plan_file(is_tidy: true), names.logs(is_tidy: true))
    expect tidy.stderr.is_empty() and not tidy.stdout.contains("Warning")

    block = if names.warnings().is_empty() { "" } else { "\n{names.warnings().join("")}" }
    stdout = tidy.stdout.replace(" missing.\n", " missing.\n{block}")
    expect judge_logs(names.plan_file(is_tidy: false), names.logs(is_tidy: false))
      == CommandResult { ..tidy, stdout }
  })
}
