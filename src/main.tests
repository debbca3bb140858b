// These tests run the real main on a simulated machine.
import server/scenarios { CommandResult, run_command, write_file }
import ./model { World }

const example_channels: Str = embed "../example/channels.csv"
const example_plan: Str = embed "../example/plan.csv"
const example_zeros: Str = embed "../example/zeros.csv"
pub const example_samples: Str = embed "../example/samples.csv"
pub const example_report: Str = embed "../example/report.txt"

// The tunnel in example/, which has a speed, an angle, a lift and a drag.
pub fn with_example(scene: fn()) {
  scenarios.run(
    main,
    autostart: false,
    files: [
      ("channels", example_channels),
      ("plan", example_plan),
      ("zeros", example_zeros),
      ("samples", example_samples),
    ],
    scene,
  )
}

pub const channels_header = "channel,role,low,high,tolerance,drift_limit,repeat_limit\n"

pub const channels_with_speed =
  "{channels_header}speed,set,0,80,0.2,,\nalpha,set,-20,25,0.05,,\nlift,measured,-500,500,1,0.5,2\n"

// A tunnel with only an angle and a lift, whose one point is steady between zeros that hold.
pub fn with_small_tunnel(scene: fn()) {
  scenarios.run(
    main,
    autostart: false,
    files: [
      ("channels", "{channels_header}alpha,set,-20,25,0.05,,\nlift,measured,-500,500,1,0.5,2\n"),
      ("plan", "point,configuration,alpha\nP1,clean,4\n"),
      ("zeros", "time,configuration,lift\n0,,0\n100,,0\n"),
      ("samples", small_log("1,clean,10,4,100\n1,clean,11,4,100\n")),
    ],
    scene,
  )
}

// A plan for the small tunnel.
pub const both_ways = """
  point,configuration,alpha,approach
  U12,clean,12,alpha rising
  D12,clean,12,alpha falling
  """

pub fn small_log(rows: Str) -> Text { "run,configuration,time,alpha,lift\n{rows}" }

const files = "--channels channels --plan plan --zeros zeros"
pub const short_stretches = "--required-samples 2 --max-gap 1.5"

pub fn tunnel(
  sample_files: Str,
  criteria: Str = "--required-samples 5 --max-gap 1.5",
) -> CommandResult {
  run_command("{files} {criteria} {sample_files}")
}

// Judges a plan on these files of samples, with the channels and zeros that are already there.
pub fn judge_logs(plan: Str, logs: [Text], criteria: Str = short_stretches) -> CommandResult {
  write_file("plan", plan)
  for at, text in logs { write_file("log{at}", text) }
  tunnel(List.filled_by(logs.size, at => "log{at}").join(" "), criteria)
}

pub fn judge_log(plan: Str, samples: Str, criteria: Str = short_stretches) -> CommandResult {
  judge_logs("{plan}\n", ["{samples}\n"], criteria)
}

// Plans only the point P, and records it as steady at these times, between zeros that hold.
pub fn record_one_point(times: [Str]) {
  write_file("plan", "point,configuration,speed,alpha\nP,clean,30,0\n")
  write_zeros("0,clean,0,0\n99,clean,0,0\n")
  rows = times.map(time => "1,clean,{time},30,0,5,1\n").join("")
  write_file("samples", "run,configuration,time,speed,alpha,lift,drag\n{rows}")
}

pub fn write_zeros(rows: Str) { write_file("zeros", "time,configuration,lift,drag\n{rows}") }

// The exit code, and the first point's status and details.
pub fn first_verdict(outcome: CommandResult) -> (Int, Text) {
  (outcome.exit_code, outcome.stdout.lines()[1].words().list()[2..].join(" "))
}

test "the example has points to repeat" with scenarios {
  with_example(() => {
    expect tunnel("samples") == CommandResult { exit_code: 1, stdout: example_report }
  })
}

test "the exit code is 0 when nothing needs repeating" with scenarios {
  with_example(() => {
    write_file("plan", "point,configuration,speed,alpha,ignore_runs\nC3,clean,30,8,1\n")
    outcome = tunnel("samples")
    expect outcome.exit_code == 0 and outcome.stdout.ends_with("Nothing to repeat.\n")
  })
}

test "one doubtful point, or one missing point, is enough for an exit code of 1" with scenarios {
  with_example(() => {
    (alpha, totals) = each((8, "1 doubtful, 0 missing"), (16, "0 doubtful, 1 missing"))
    write_file("plan", "point,configuration,speed,alpha\nA,clean,30,4\nB,clean,30,{alpha}\n")
    outcome = tunnel("samples")
    expect outcome.exit_code == 1 and outcome.stdout.contains("\n1 accepted, {totals}.\n")
  })
}

test "the exit code is 3 when the report can't be written" with scenarios {
  with_example(() => {
    command = scenarios.start_command(
      "{files} --required-samples 5 --max-gap 1.5 samples",
      has_piped_output: true,
    )
    command.close_output()
    expect command.wait_for_exit(10s) == 3
    expect command.stderr().starts_with("tunnel: the report is incomplete: ")
  })
}

test "slack lets a shaking lift settle, up to its own limit" with scenarios {
  with_small_tunnel(() => {
    plan = """
      point,configuration,alpha,slack
      P8,clean,8,1
      P14,clean,14,
      P16,clean,16,3
      P18,clean,18,3
      """
    samples = """
      run,configuration,time,alpha,lift
      1,clean,10,8,160
      1,clean,11,8,161
      1,clean,12,8,162
      1,clean,13,14,250
      1,clean,14,14,256
      1,clean,15,14,253
      1,clean,16,16,200
      1,clean,17,16,206
      1,clean,18,16,203
      1,clean,19,18,190
      1,clean,20,18,196.1
      1,clean,21,18,193
      """
    stdout = """
      Point  Configuration  Status    Details
      P8     clean          accepted  run 1, 10 s to 12 s, 3 samples
      P14    clean          missing   steady for only 1 of 3 samples
      P16    clean          accepted  run 1, 16 s to 18 s, 3 samples; slack 3
      P18    clean          missing   steady for only 2 of 3 samples

      2 accepted, 0 doubtful, 2 missing.

      Repeat in clean:
        P14  alpha 14  missing
        P18  alpha 18  missing

      """
    expect judge_log(plan, samples, "--required-samples 3 --max-gap 1.5")
      == CommandResult { exit_code: 1, stdout }
  })
}

test "slack lets repeats be further apart, and a reason quotes the wider limit" with scenarios {
  with_small_tunnel(() => {
    plan = """
      point,configuration,alpha,slack
      P16,clean,16,3
      P18,clean,18,3.0
      """
    samples = """
      run,configuration,time,alpha,lift
      1,clean,10,16,198
      1,clean,11,16,202
      1,clean,12,18,188
      1,clean,13,18,192
      2,clean,20,16,204
      2,clean,21,16,208
      2,clean,22,18,194.5
      2,clean,23,18,198.5
      """
    stdout = """
      Point  Configuration  Status    Details
      P16    clean          accepted  run 1, 10 s to 11 s, 2 samples; run 2, 20 s to 21 s, 2 samples; slack 3
      P18    clean          doubtful  lift is 6.5 higher (limit 6) in run 2, 22 s to 23 s, than in run 1, 12 s to 13 s

      1 accepted, 1 doubtful, 0 missing.

      Repeat in clean:
        P18  alpha 18  doubtful

      """
    expect judge_log(plan, samples) == CommandResult { exit_code: 1, stdout }
  })
}

test "slack changes no range, and nothing about a set channel" with scenarios {
  with_small_tunnel(() => {
    write_file(
      "channels",
      "{channels_header}alpha,set,-20,25,0.05,,0.03\nlift,measured,-500,500,1,0.5,2\n",
    )
    plan = """
      point,configuration,alpha,slack
      P14,clean,14,100
      P16,clean,16,100
      P18,clean,18,100
      """
    samples = """
      run,configuration,time,alpha,lift
      1,clean,10,14.06,250
      1,clean,11,14.06,250
      1,clean,12,16,499
      1,clean,13,16,500
      1,clean,14,17.98,190
      1,clean,15,17.98,190
      2,clean,20,18.02,190
      2,clean,21,18.02,190
      """
    stdout = """
      Point  Configuration  Status    Details
      P14    clean          missing   never on target
      P16    clean          missing   steady for only 1 of 2 samples; blank or out of range: lift
      P18    clean          doubtful  alpha is 0.04 higher (limit 0.03) in run 2, 20 s to 21 s, than in run 1, 14 s to 15 s

      0 accepted, 1 doubtful, 2 missing.

      Repeat in clean:
        P14  alpha 14  missing
        P16  alpha 16  missing
        P18  alpha 18  doubtful

      """
    expect judge_log(plan, samples) == CommandResult { exit_code: 1, stdout }
  })
}

test "each listing of an approach is judged with its own slack" with scenarios {
  with_small_tunnel(() => {
    plan = """
      point,configuration,alpha,approach,slack
      U1,clean,16,alpha rising,
      U2,clean,16,alpha rising,2
      U3,clean,16,alpha rising,4
      D1,clean,16,alpha falling,4
      """
    samples = """
      run,configuration,time,alpha,lift
      1,clean,10,8,160
      1,clean,11,8,160
      1,clean,12,16,200
      1,clean,13,16,201
      2,clean,20,8,160
      2,clean,21,8,160
      2,clean,22,16,199
      2,clean,23,16,203
      """
    stdout = """
      Point  Configuration  Status    Details
      U1     clean          accepted  run 1, 12 s to 13 s, 2 samples
      U2     clean          accepted  run 1, 12 s to 13 s, 2 samples; run 2, 22 s to 23 s, 2 samples; slack 2
      U3     clean          missing   a planned repeat, with 2 of 3 visits made
      D1     clean          missing   steady, but never with alpha falling

      2 accepted, 0 doubtful, 2 missing.

      Repeat in clean:
        U3  alpha 16 rising   missing
        D1  alpha 16 falling  missing

      """
    expect judge_log(plan, samples) == CommandResult { exit_code: 1, stdout }
  })
}

test "slacks that are all blank or 1 change nothing" with scenarios {
  with_example(() => {
    (first, rest) = (each("", "1"), each("", "1", "1.0"))
    lines = example_plan.lines()
    past_the_end = ",".repeat(lines[0].count(","))
    rows = (lines[2..] + [past_the_end[..]]).map(line => "{line},{rest}\n")
    write_file("plan", "{lines[0]},slack\n{lines[1]},{first}\n{rows.join("")}")
    expect tunnel("samples") == CommandResult { exit_code: 1, stdout: example_report }
  })
}

// A line of the report with single spaces, and without the reason why a point wasn't accepted.
fn without_reason(line: Str) -> Text {
  words = line.words().list()
  has_reason = words is [name, _, "doubtful" | "missing", ..] and name.starts_with("P")
  if has_reason { words[..3].join(" ") } else { words.join(" ") }
}

test "the report on a busy campaign matches the model's" (seed: Int) with scenarios {
  world = World.busy(seed)
  given = world.files()
  with_example(() => {
    write_file("channels", given.channels)
    write_file("zeros", given.zeros)
    outcome = judge_logs(given.plan, given.samples, world.options())
    expect outcome.exit_code == 1 and outcome.stderr.is_empty()
    expect outcome.stdout.lines().filter(line => not line.is_empty()).map(without_reason)
      == world.report()
  })
}
