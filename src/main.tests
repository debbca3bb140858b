// Runs the real main on a simulated machine. This has the helpers for that, and the tests of the
// report and the exit code as a whole. command/ has the rest, with a file for each subject.
import server/scenarios { CommandResult, run_command, write_file }
import ./fixtures { channels_header }

const example_channels: Str = embed "../example/channels.csv"
pub const example_plan: Str = embed "../example/plan.csv"
const example_zeros: Str = embed "../example/zeros.csv"
pub const example_samples: Str = embed "../example/samples.csv"
pub const example_report: Str = embed "../example/report.txt"

// The tunnel in example/, which has a speed, an angle, a lift and a drag.
pub fn with_example(scene: fn()) {
  scenarios.run(
    main,
    autostart: false,
    files: [
      ("channels", example_channels),
      ("plan", example_plan),
      ("zeros", example_zeros),
      ("samples", example_samples),
    ],
    scene,
  )
}

pub const channels_with_speed =
  "{channels_header}speed,set,0,80,0.2,,\nalpha,set,-20,25,0.05,,\nlift,measured,-500,500,1,0.5,2\n"

// A tunnel with only an angle and a lift, whose one point is steady between zeros that hold.
pub fn with_small_tunnel(scene: fn()) {
  scenarios.run(
    main,
    autostart: false,
    files: [
      ("channels", "{channels_header}alpha,set,-20,25,0.05,,\nlift,measured,-500,500,1,0.5,2\n"),
      ("plan", "point,configuration,alpha\nP1,clean,4\n"),
      ("zeros", "time,configuration,lift\n0,,0\n100,,0\n"),
      ("samples", small_log("1,clean,10,4,100\n1,clean,11,4,100\n")),
    ],
    scene,
  )
}

// A plan for the small tunnel.
pub const both_ways = """
  point,configuration,alpha,approach
  U12,clean,12,alpha rising
  D12,clean,12,alpha falling
  """

pub fn small_log(rows: Str) -> Text { "run,configuration,time,alpha,lift\n{rows}" }

const files = "--channels channels --plan plan --zeros zeros"
pub const short_stretches = "--required-samples 2 --max-gap 1.5"

pub fn tunnel(
  sample_files: Str,
  criteria: Str = "--required-samples 5 --max-gap 1.5",
) -> CommandResult {
  run_command("{files} {criteria} {sample_files}")
}

// Judges a plan on these files of samples, with the channels and zeros that are already there.
pub fn judge_logs(plan: Str, logs: [Text], criteria: Str = short_stretches) -> CommandResult {
  write_file("plan", plan)
  for at, text in logs { write_file("log{at}", text) }
  tunnel(List.filled_by(logs.size, at => "log{at}").join(" "), criteria)
}

pub fn judge_log(plan: Str, samples: Str, criteria: Str = short_stretches) -> CommandResult {
  judge_logs("{plan}\n", ["{samples}\n"], criteria)
}

// Plans only the point P, and records it as steady at these times, between zeros that hold.
pub fn record_one_point(times: [Str]) {
  write_file("plan", "point,configuration,speed,alpha\nP,clean,30,0\n")
  write_zeros("0,clean,0,0\n99,clean,0,0\n")
  rows = times.map(time => "1,clean,{time},30,0,5,1\n").join("")
  write_file("samples", "run,configuration,time,speed,alpha,lift,drag\n{rows}")
}

pub fn write_zeros(rows: Str) { write_file("zeros", "time,configuration,lift,drag\n{rows}") }

// The exit code, and the first point's status and details.
pub fn first_verdict(outcome: CommandResult) -> (Int, Text) {
  (outcome.exit_code, outcome.stdout.lines()[1].words().list()[2..].join(" "))
}

test "the example has points to repeat" with scenarios {
  with_example(() => {
    expect tunnel("samples") == CommandResult { exit_code: 1, stdout: example_report }
  })
}

test "the exit code is 0 when nothing needs repeating" with scenarios {
  with_example(() => {
    write_file("plan", "point,configuration,speed,alpha,ignore_runs\nC3,clean,30,8,1\n")
    outcome = tunnel("samples")
    expect outcome.exit_code == 0 and outcome.stdout.ends_with("Nothing to repeat.\n")
  })
}

test "one doubtful point, or one missing point, is enough for an exit code of 1" with scenarios {
  with_example(() => {
    (alpha, totals) = each((8, "1 doubtful, 0 missing"), (16, "0 doubtful, 1 missing"))
    write_file("plan", "point,configuration,speed,alpha\nA,clean,30,4\nB,clean,30,{alpha}\n")
    outcome = tunnel("samples")
    expect outcome.exit_code == 1 and outcome.stdout.contains("\n1 accepted, {totals}.\n")
  })
}

test "the exit code is 3 when the report can't be written" with scenarios {
  with_example(() => {
    command = scenarios.start_command(
      "{files} --required-samples 5 --max-gap 1.5 samples",
      has_piped_output: true,
    )
    command.close_output()
    expect command.wait_for_exit(10s) == 3
    expect command.stderr().starts_with("tunnel: the report is incomplete: ")
  })
}
