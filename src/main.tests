// These tests run the real main on a simulated machine.
import server/scenarios { CommandResult, run_command, write_file }

const example_channels: Str = embed "../example/channels.csv"
const example_plan: Str = embed "../example/plan.csv"
const example_zeros: Str = embed "../example/zeros.csv"
const example_samples: Str = embed "../example/samples.csv"
const example_report: Str = embed "../example/report.txt"

fn with_example(scene: fn()) {
  scenarios.run(
    main,
    autostart: false,
    files: [
      ("channels", example_channels),
      ("plan", example_plan),
      ("zeros", example_zeros),
      ("samples", example_samples),
    ],
    scene,
  )
}

fn tunnel(sample_files: Str) -> CommandResult {
  run_command(
    "--channels channels --plan plan --zeros zeros --required-samples 5 --max-gap 1.5 {sample_files}"
  )
}

fn refusal(message: Str) -> CommandResult {
  CommandResult { exit_code: 2, stderr: "tunnel: {message}\n" }
}

test "the example has points to repeat" with scenarios {
  with_example(() => {
    expect tunnel("samples") == CommandResult { exit_code: 1, stdout: example_report }
  })
}

test "a log that's split in the middle of a stretch gives the same report" with scenarios {
  with_example(() => {
    lines = example_samples.lines()
    write_file("early", lines[..4].join("\n"))
    write_file("late", "{lines[0]}\n{lines[4..].join("\n")}")
    expect tunnel("late early") == CommandResult { exit_code: 1, stdout: example_report }
  })
}

test "the exit code is 0 when nothing needs repeating" with scenarios {
  with_example(() => {
    write_file("plan", "point,configuration,speed,alpha,ignore_runs\nC3,clean,30,8,1\n")
    outcome = tunnel("samples")
    expect outcome.exit_code == 0 and outcome.stdout.ends_with("Nothing to repeat.\n")
  })
}

test "input that can't be used is refused, with no report" with scenarios {
  with_example(() => {
    expect tunnel("absent") == refusal("absent: no such file or folder")
    expect tunnel("plan") == refusal("plan: line 1: there's no column named run")
    expect tunnel("samples samples")
      == refusal("runs 1 and 1 overlap in time; all runs and zeros have to share one clock")
    expect tunnel("").exit_code == 2

    write_file("zeros", "time,configuration,lift,drag\n0,clean,0,0\nnoon,clean,0,0\n")
    expect tunnel("samples")
      == refusal("zeros: line 3: time: expected a number of seconds from -1e12 to 1e12")
  })
}
