// Compares the command's report with the slow model's.
import server/scenarios { write_file }
import /src/main { judge_logs, with_example }
import /src/model/drawing
import /src/model/expected_report { report_lines }
import /src/model/writing

// A line of the report with single spaces, and without the reason why a point wasn't accepted.
fn without_reason(line: Str) -> Text {
  words = line.words().list()
  has_reason = words is [name, _, "doubtful" | "missing", ..] and name.starts_with("P")
  if has_reason { words[..3].join(" ") } else { words.join(" ") }
}

test "the report on a busy campaign matches the model's" (seed: Int) with scenarios {
  world = drawing.busy(seed)
  given = writing.files(world)
  with_example(() => {
    write_file("channels", given.channels)
    write_file("zeros", given.zeros)
    outcome = judge_logs(given.plan, given.samples, writing.options(world))
    expect outcome.exit_code == 1 and outcome.stderr.is_empty()
    expect outcome.stdout.lines().filter(line => not line.is_empty()).map(without_reason)
      == report_lines(world)
  })
}
