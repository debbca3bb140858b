// What the command takes for a steady stretch.
import server/scenarios { CommandResult, write_file }
import /src/main {
  example_report, example_samples, first_verdict, judge_logs, record_one_point, small_log, tunnel,
  with_example, with_small_tunnel, write_zeros,
}

test "a stretch needs --required-samples" with scenarios {
  with_example(() => {
    record_one_point(["10", "11", "12"])
    expect first_verdict(tunnel("samples", "--required-samples 3 --max-gap 1"))
      == (0, "accepted run 1, 10 s to 12 s, 3 samples")
    expect first_verdict(tunnel("samples", "--required-samples 4 --max-gap 1"))
      == (1, "missing steady for only 3 of 4 samples")
  })
}

test "a hole longer than --max-gap breaks a stretch" with scenarios {
  with_example(() => {
    record_one_point(["10", "11", "13.5", "14"])
    expect first_verdict(tunnel("samples", "--required-samples 4 --max-gap 2.5"))
      == (0, "accepted run 1, 10 s to 14 s, 4 samples")
    expect first_verdict(tunnel("samples", "--required-samples 4 --max-gap 2.499999"))
      == (1, "missing steady for only 2 of 4 samples")
  })
}

test "a clock in nanoseconds since 1970 doesn't make holes" with scenarios {
  with_example(() => {
    times = List.filled_by(9, at => "1799335860.{at}00000499")
    record_one_point(times.map(time => time[..]))
    write_zeros("0,clean,0,0\n2e9,clean,0,0\n")
    expect first_verdict(tunnel("samples", "--required-samples 9 --max-gap 0.1"))
      == (0, "accepted run 1, 1799335860 s to 1799335860.8 s, 9 samples")
  })
}

test "a log that's split in the middle of a stretch gives the same report" with scenarios {
  with_example(() => {
    lines = example_samples.lines()
    write_file("early", lines[..4].join("\n"))
    write_file("late", "{lines[0]}\n{lines[4..].join("\n")}")
    expect tunnel("late early") == CommandResult { exit_code: 1, stdout: example_report }
  })
}

test "a stretch may reach each limit exactly, and the later wins a tie" with scenarios {
  with_small_tunnel(() => {
    plan = """
      point,configuration,alpha
      P4,clean,4
      P6,clean,6
      P8,clean,8
      """
    samples = """
      run,configuration,time,alpha,lift
      1,clean,12.5,4,100
      1,clean,20,6,130
      1,clean,21,6,130
      1,clean,22.500001,6,130
      1,clean,30,8,160
      1,clean,31,8,160
      1,clean,32,8,160
      1,clean,33,8,150
      1,clean,34,8,150
      1,clean,35,8,150
      """
    stdout = """
      Point  Configuration  Status    Details
      P4     clean          accepted  run 1, 10 s to 12.5 s, 3 samples
      P6     clean          missing   steady for only 2 of 3 samples
      P8     clean          accepted  run 1, 33 s to 35 s, 3 samples

      2 accepted, 0 doubtful, 1 missing.

      Repeat in clean:
        P6  alpha 6  missing

      """
    earlier = small_log("1,clean,10,4.05,99\n1,clean,11,3.95,101\n")
    expect judge_logs(plan, [samples, earlier], "--required-samples 3 --max-gap 1.5")
      == CommandResult { exit_code: 1, stdout }
  })
}
