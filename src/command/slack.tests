// How the command judges points that have slack.
import server/scenarios { CommandResult, write_file }
import /src/fixtures { channels_header }
import /src/main {
  example_plan, example_report, judge_log, tunnel, with_example, with_small_tunnel,
}

test "slack lets a shaking lift settle, up to its own limit" with scenarios {
  with_small_tunnel(() => {
    plan = """
      point,configuration,alpha,slack
      P8,clean,8,1
      P14,clean,14,
      P16,clean,16,3
      P18,clean,18,3
      """
    samples = """
      run,configuration,time,alpha,lift
      1,clean,10,8,160
      1,clean,11,8,161
      1,clean,12,8,162
      1,clean,13,14,250
      1,clean,14,14,256
      1,clean,15,14,253
      1,clean,16,16,200
      1,clean,17,16,206
      1,clean,18,16,203
      1,clean,19,18,190
      1,clean,20,18,196.1
      1,clean,21,18,193
      """
    stdout = """
      Point  Configuration  Status    Details
      P8     clean          accepted  run 1, 10 s to 12 s, 3 samples
      P14    clean          missing   steady for only 1 of 3 samples
      P16    clean          accepted  run 1, 16 s to 18 s, 3 samples; slack 3
      P18    clean          missing   steady for only 2 of 3 samples

      2 accepted, 0 doubtful, 2 missing.

      Repeat in clean:
        P14  alpha 14  missing
        P18  alpha 18  missing

      """
    expect judge_log(plan, samples, "--required-samples 3 --max-gap 1.5")
      == CommandResult { exit_code: 1, stdout }
  })
}

test "slack lets repeats be further apart, and a reason quotes the wider limit" with scenarios {
  with_small_tunnel(() => {
    plan = """
      point,configuration,alpha,slack
      P16,clean,16,3
      P18,clean,18,3.0
      """
    samples = """
      run,configuration,time,alpha,lift
      1,clean,10,16,198
      1,clean,11,16,202
      1,clean,12,18,188
      1,clean,13,18,192
      2,clean,20,16,204
      2,clean,21,16,208
      2,clean,22,18,194.5
      2,clean,23,18,198.5
      """
    stdout = """
      Point  Configuration  Status    Details
      P16    clean          accepted  run 1, 10 s to 11 s, 2 samples; run 2, 20 s to 21 s, 2 samples; slack 3
      P18    clean          doubtful  lift is 6.5 higher (limit 6) in run 2, 22 s to 23 s, than in run 1, 12 s to 13 s

      1 accepted, 1 doubtful, 0 missing.

      Repeat in clean:
        P18  alpha 18  doubtful

      """
    expect judge_log(plan, samples) == CommandResult { exit_code: 1, stdout }
  })
}

test "slack changes no range, and nothing about a set channel" with scenarios {
  with_small_tunnel(() => {
    write_file(
      "channels",
      "{channels_header}alpha,set,-20,25,0.05,,0.03\nlift,measured,-500,500,1,0.5,2\n",
    )
    plan = """
      point,configuration,alpha,slack
      P14,clean,14,100
      P16,clean,16,100
      P18,clean,18,100
      """
    samples = """
      run,configuration,time,alpha,lift
      1,clean,10,14.06,250
      1,clean,11,14.06,250
      1,clean,12,16,499
      1,clean,13,16,500
      1,clean,14,17.98,190
      1,clean,15,17.98,190
      2,clean,20,18.02,190
      2,clean,21,18.02,190
      """
    stdout = """
      Point  Configuration  Status    Details
      P14    clean          missing   never on target
      P16    clean          missing   steady for only 1 of 2 samples; blank or out of range: lift
      P18    clean          doubtful  alpha is 0.04 higher (limit 0.03) in run 2, 20 s to 21 s, than in run 1, 14 s to 15 s

      0 accepted, 1 doubtful, 2 missing.

      Repeat in clean:
        P14  alpha 14  missing
        P16  alpha 16  missing
        P18  alpha 18  doubtful

      """
    expect judge_log(plan, samples) == CommandResult { exit_code: 1, stdout }
  })
}

test "each listing of an approach is judged with its own slack" with scenarios {
  with_small_tunnel(() => {
    plan = """
      point,configuration,alpha,approach,slack
      U1,clean,16,alpha rising,
      U2,clean,16,alpha rising,2
      U3,clean,16,alpha rising,4
      D1,clean,16,alpha falling,4
      """
    samples = """
      run,configuration,time,alpha,lift
      1,clean,10,8,160
      1,clean,11,8,160
      1,clean,12,16,200
      1,clean,13,16,201
      2,clean,20,8,160
      2,clean,21,8,160
      2,clean,22,16,199
      2,clean,23,16,203
      """
    stdout = """
      Point  Configuration  Status    Details
      U1     clean          accepted  run 1, 12 s to 13 s, 2 samples
      U2     clean          accepted  run 1, 12 s to 13 s, 2 samples; run 2, 22 s to 23 s, 2 samples; slack 2
      U3     clean          missing   a planned repeat, with 2 of 3 visits made
      D1     clean          missing   steady, but never with alpha falling

      2 accepted, 0 doubtful, 2 missing.

      Repeat in clean:
        U3  alpha 16 rising   missing
        D1  alpha 16 falling  missing

      """
    expect judge_log(plan, samples) == CommandResult { exit_code: 1, stdout }
  })
}

test "slacks that are all blank or 1 change nothing" with scenarios {
  with_example(() => {
    (first, rest) = (each("", "1"), each("", "1", "1.0"))
    lines = example_plan.lines()
    past_the_end = ",".repeat(lines[0].count(","))
    rows = (lines[2..] + [past_the_end[..]]).map(line => "{line},{rest}\n")
    write_file("plan", "{lines[0]},slack\n{lines[1]},{first}\n{rows.join("")}")
    expect tunnel("samples") == CommandResult { exit_code: 1, stdout: example_report }
  })
}
