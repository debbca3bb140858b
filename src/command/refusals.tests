// Command lines and files that the command refuses, and some that it mustn't.
import server/scenarios { CommandResult, write_file }
import /src/fixtures { channels_header }
import /src/main {
  judge_log, record_one_point, short_stretches, small_log, tunnel, with_example, with_small_tunnel,
  write_zeros,
}

fn refused_with(message: Str) -> CommandResult {
  CommandResult { exit_code: 2, stderr: "tunnel: {message}\n" }
}

test "criteria that are left out or make no sense are refused" with scenarios {
  with_example(() => {
    (criteria, at_fault) = each(
      ("--required-samples 5", "--max-gap"),
      ("--max-gap 1.5", "--required-samples"),
      ("--required-samples 0 --max-gap 1.5", "--required-samples"),
      ("--required-samples 5 --max-gap 0", "--max-gap"),
      ("--required-samples 5 --max-gap 1.4999999", "--max-gap"),
    )
    outcome = tunnel("samples", criteria)
    expect outcome.exit_code == 2 and outcome.stdout.is_empty()
    expect outcome.stderr.lines()[0].contains(at_fault)
  })
}

// The first file of zeros shows a drift, which would go unseen if the second took its place.
test "an option that's given twice is refused" with scenarios {
  with_example(() => {
    record_one_point(["10", "11", "12", "13", "14"])
    write_zeros("20,clean,9,0\n")
    write_file("more", "time,configuration,lift,drag\n0,clean,0,0\n99,clean,0,0\n")
    (option, value) = each(
      ("--zeros", "more"),
      ("--plan", "plan"),
      ("--channels", "channels"),
      ("--required-samples", "1"),
      ("--max-gap", "9"),
    )
    expect tunnel("{option} {value} samples")
      == refused_with("{option} was given twice (see --help)")
  })
}

test "input that can't be used is refused, with no report" with scenarios {
  with_example(() => {
    expect tunnel("absent") == refused_with("absent: no such file or folder")
    expect tunnel("plan") == refused_with("plan: line 1: there's no column named run")
    expect tunnel("samples samples")
      == refused_with("runs 1 and 1 overlap in time; all runs and zeros have to share one clock")
    expect tunnel("").exit_code == 2

    write_file("zeros", "time,configuration,lift,drag\n0,clean,0,0\nnoon,clean,0,0\n")
    expect tunnel("samples")
      == refused_with("zeros: line 3: time: expected a number of seconds from -1e12 to 1e12")
  })
}

test "runs that share a time are refused, even in different files" with scenarios {
  with_small_tunnel(() => {
    write_file("more", small_log("2,clean,11,4,100\n2,clean,12,4,100\n"))
    expect tunnel("samples more", short_stretches)
      == refused_with("runs 1 and 2 overlap in time; all runs and zeros have to share one clock")
  })
}

test "a channel can't be named slack" with scenarios {
  with_small_tunnel(() => {
    write_file(
      "channels",
      "{channels_header}alpha,set,-20,25,0.05,,\nlift,measured,-500,500,1,0.5,2\nslack,measured,0,10,1,,\n",
    )
    samples = "run,configuration,time,alpha,lift,slack\n1,clean,10,16,200,1\n1,clean,11,16,200,1"
    expect judge_log("point,configuration,alpha\nP16,clean,16", samples)
      == refused_with("channels: line 4: channel: slack is the name of another column")
  })
}

test "an approach on a measured channel, or in no known direction, is refused" with scenarios {
  with_small_tunnel(() => {
    cell = each("lift rising", "alpha up")
    samples = small_log("1,clean,10,8,160\n1,clean,11,8,160\n1,clean,12,12,240\n1,clean,13,12,240")
    expect judge_log("point,configuration,alpha,approach\nU12,clean,12,{cell}", samples)
      == refused_with(
        "plan: line 2: approach: expected a set channel's name, a space, and rising or falling"
      )
  })
}

test "a slack that isn't a whole number from 1 to 100 is refused" with scenarios {
  with_small_tunnel(() => {
    plan = "point,configuration,alpha,slack\nP16,clean,16,{each("0", "2.5", "101")}"
    expect judge_log(plan, small_log("1,clean,10,16,200\n1,clean,11,16,200"))
      == refused_with("plan: line 2: slack: expected a whole number from 1 to 100, or a blank")
  })
}

test "ditto marks don't swallow a zero or a point" with scenarios {
  with_small_tunnel(() => {
    zeros = """
      time,configuration,lift,note
      0,,0,cold
      20,,0,"
      50,,0.9,"
      100,,0,ok
      """
    plan = """
      point,configuration,alpha,remark
      P8,clean,8,tufts
      P4,clean,4,"
      P16,clean,16,"
      """
    (file, text, column) = each(("zeros", zeros, "note"), ("plan", plan, "remark"))
    write_file(file, text)
    expect tunnel("samples", short_stretches) == refused_with(
      "{file}: line 3: {column}: can't run over more than one line; check its quotes"
    )
  })
}

test "a column that isn't used doesn't get a file refused" with scenarios {
  with_small_tunnel(() => {
    zeros = """
      time,configuration,alpha,lift,"Notes
      (optional)"
      0,,n/a,0,"cold, 3"" strip"
      100,,n/a,0,
      """
    samples = "run,configuration,time,alpha,lift, , \n1,clean,10,4,100,,\n1,clean,11,4,100,,\n"
    stdout = """
      Point  Configuration  Status    Details
      P1     clean          accepted  run 1, 10 s to 11 s, 2 samples

      1 accepted, 0 doubtful, 0 missing.

      Nothing to repeat.

      """
    (file, text) = each(("zeros", zeros), ("samples", samples))
    write_file(file, text)
    expect tunnel("samples", short_stretches) == CommandResult { exit_code: 0, stdout }
  })
}
