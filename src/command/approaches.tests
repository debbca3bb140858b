// How the command judges points that have an approach.
import server/scenarios { CommandResult, write_file }
import /src/main { both_ways, channels_with_speed, judge_log, with_small_tunnel }

test "a sweep both ways serves each approach, and a point with none is told why it's doubtful"
    with scenarios {
  with_small_tunnel(() => {
    plan = """
      point,configuration,alpha,approach
      U12,clean,12,alpha rising
      D12,clean,12,alpha falling
      P12,clean,12,
      P8,clean,8,
      """
    samples = """
      run,configuration,time,alpha,lift
      1,clean,10,8,160
      1,clean,11,8,160
      1,clean,12,12,240
      1,clean,13,12,240
      1,clean,14,16,200
      1,clean,15,16,200
      1,clean,16,12,170
      1,clean,17,12,170
      1,clean,18,8,160
      1,clean,19,8,160
      """
    stdout = """
      Point  Configuration  Status    Details
      U12    clean          accepted  run 1, 12 s to 13 s, 2 samples
      D12    clean          accepted  run 1, 16 s to 17 s, 2 samples
      P12    clean          doubtful  lift is 70 higher (limit 2) in run 1, 12 s to 13 s, than in run 1, 16 s to 17 s; alpha was rising in the first and falling in the second
      P8     clean          accepted  run 1, 10 s to 11 s, 2 samples; run 1, 18 s to 19 s, 2 samples

      3 accepted, 1 doubtful, 0 missing.

      Repeat in clean:
        P12  alpha 12  doubtful

      """
    expect judge_log(plan, samples) == CommandResult { exit_code: 1, stdout }
  })
}

test "an overshoot or a gust changes no approach, and a run starts with none" with scenarios {
  with_small_tunnel(() => {
    plan = """
      point,configuration,alpha,approach
      U12,clean,12,alpha rising
      D12,clean,12,alpha falling
      U8,clean,8,alpha rising
      U20,clean,20,alpha rising
      """
    samples = """
      run,configuration,time,alpha,lift
      1,clean,10,8,160
      1,clean,11,8,160
      1,clean,20,12.3,245
      1,clean,21,12,240
      1,clean,22,12,240
      1,clean,23,12.1,241
      1,clean,24,12,240
      1,clean,25,12,240
      1,clean,26,16,200
      1,clean,27,16,200
      2,clean,40,12,170
      2,clean,41,12,170
      """
    stdout = """
      Point  Configuration  Status    Details
      U12    clean          accepted  run 1, 21 s to 22 s, 2 samples; run 1, 24 s to 25 s, 2 samples
      D12    clean          missing   steady, but never with alpha falling
      U8     clean          missing   steady, but never with alpha rising
      U20    clean          missing   never on target

      1 accepted, 0 doubtful, 3 missing.

      Repeat in clean:
        D12  alpha 12 falling  missing
        U8   alpha 8 rising    missing
        U20  alpha 20 rising   missing

      """
    expect judge_log(plan, samples) == CommandResult { exit_code: 1, stdout }
  })
}

test "a zero resets the approach" with scenarios {
  with_small_tunnel(() => {
    write_file("zeros", "time,configuration,lift\n0,,0\n20,,0\n60,,0\n100,,0.9\n")
    plan = """
      point,configuration,alpha,approach
      D12,clean,12,alpha falling
      D8,clean,8,alpha falling
      U8,clean,8,alpha rising
      """
    samples = """
      run,configuration,time,alpha,lift
      1,clean,10,16,200
      1,clean,11,16,200
      1,clean,30,12,240
      1,clean,31,12,240
      1,clean,32,8,160
      1,clean,33,8,160
      2,clean,60,4,80
      2,clean,61,4,80
      2,clean,62,8,160
      2,clean,63,8,160
      """
    stdout = """
      Point  Configuration  Status    Details
      D12    clean          missing   steady, but never with alpha falling
      D8     clean          accepted  run 1, 32 s to 33 s, 2 samples
      U8     clean          doubtful  run 2, 62 s to 63 s: lift zero drifted by 0.9 (limit 0.5) from 60 s to 100 s

      1 accepted, 1 doubtful, 1 missing.

      Repeat in clean:
        D12  alpha 12 falling  missing
        U8   alpha 8 rising    doubtful

      """
    expect judge_log(plan, samples) == CommandResult { exit_code: 1, stdout }
  })
}

test "only a channel's own good readings show its approach" with scenarios {
  with_small_tunnel(() => {
    write_file("channels", channels_with_speed)
    plan = """
      point,configuration,speed,alpha,approach
      A1,clean,30,12,alpha falling
      A2,clean,30,12,alpha rising
      S1,clean,30,12,speed rising
      S2,clean,30,12,speed falling
      """
    samples = """
      run,configuration,time,speed,alpha,lift
      1,clean,10,0,16,
      1,clean,11,0,16,
      1,clean,12,30,-9999,190
      1,clean,13,30,-9999,190
      1,clean,14,30,8,160
      1,clean,15,30,,160
      1,clean,16,30,8,160
      1,clean,17,30,12,170
      1,clean,18,30,12,170
      """
    stdout = """
      Point  Configuration  Status    Details
      A1     clean          missing   steady, but never with alpha falling; blank or out of range: alpha
      A2     clean          missing   steady, but never with alpha rising; blank or out of range: alpha
      S1     clean          accepted  run 1, 17 s to 18 s, 2 samples
      S2     clean          missing   steady, but never with speed falling; blank or out of range: alpha

      1 accepted, 0 doubtful, 3 missing.

      Repeat in clean:
        A1  speed 30, alpha 12 falling  missing
        A2  speed 30, alpha 12 rising   missing
        S2  speed 30 falling, alpha 12  missing

      """
    expect judge_log(plan, samples) == CommandResult { exit_code: 1, stdout }
  })
}

test "a point that came down from beyond the range isn't accepted as rising" with scenarios {
  with_small_tunnel(() => {
    samples = """
      run,configuration,time,alpha,lift
      1,clean,10,8,100
      1,clean,11,8,100
      1,clean,12,26,100
      1,clean,13,26,100
      1,clean,14,12,100
      1,clean,15,12,100
      """
    stdout = """
      Point  Configuration  Status    Details
      U12    clean          missing   steady, but never with alpha rising; blank or out of range: alpha
      D12    clean          missing   steady, but never with alpha falling; blank or out of range: alpha
      P12    clean          accepted  run 1, 14 s to 15 s, 2 samples

      1 accepted, 0 doubtful, 2 missing.

      Repeat in clean:
        U12  alpha 12 rising   missing
        D12  alpha 12 falling  missing

      """
    expect judge_log("{both_ways}\nP12,clean,12,", samples)
      == CommandResult { exit_code: 1, stdout }
  })
}

test "a short dropout changes no approach, and a lead-in after a long one counts" with scenarios {
  with_small_tunnel(() => {
    samples = """
      run,configuration,time,alpha,lift
      1,clean,10,8,80
      1,clean,11,8,80
      1,clean,12,,90
      1,clean,13,12,100
      1,clean,14,12,100
      1,clean,15,,90
      1,clean,16,-9999,90
      1,clean,17,16,90
      1,clean,18,16,90
      1,clean,19,12,70
      1,clean,20,12,70
      """
    stdout = """
      Point  Configuration  Status    Details
      U12    clean          accepted  run 1, 13 s to 14 s, 2 samples
      D12    clean          accepted  run 1, 19 s to 20 s, 2 samples

      2 accepted, 0 doubtful, 0 missing.

      Nothing to repeat.

      """
    expect judge_log(both_ways, samples) == CommandResult { exit_code: 0, stdout }
  })
}
