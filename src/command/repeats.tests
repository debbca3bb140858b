// How the command counts visits, and explains repeats that disagree.
import server/scenarios { CommandResult, write_file }
import /src/main { channels_with_speed, judge_log, with_small_tunnel }

test "stopping the wind makes a second visit, but a lost reading and a gust don't" with scenarios {
  with_small_tunnel(() => {
    write_file("channels", channels_with_speed)
    plan = """
      point,configuration,speed,alpha
      A1,clean,30,4
      A2,clean,30,4
      B1,clean,30,8
      B2,clean,30,8
      """
    samples = """
      run,configuration,time,speed,alpha,lift
      1,clean,10,30,4,100
      1,clean,11,30,4,100
      1,clean,12,0,4,0
      1,clean,13,0,4,0
      1,clean,14,30,4,100
      1,clean,15,30,4,100
      2,clean,20,30,8,160
      2,clean,21,30,8,160
      2,clean,22,-9999,8,160
      2,clean,23,31,8,160
      2,clean,24,30,8,160
      2,clean,25,30,8,160
      """
    stdout = """
      Point  Configuration  Status    Details
      A1     clean          accepted  run 1, 10 s to 11 s, 2 samples; run 1, 14 s to 15 s, 2 samples
      A2     clean          accepted  run 1, 10 s to 11 s, 2 samples; run 1, 14 s to 15 s, 2 samples
      B1     clean          accepted  run 2, 20 s to 21 s, 2 samples; run 2, 24 s to 25 s, 2 samples
      B2     clean          missing   a planned repeat, with 1 of 2 visits made

      3 accepted, 0 doubtful, 1 missing.

      Repeat in clean:
        B2  speed 30, alpha 8  missing

      """
    expect judge_log(plan, samples) == CommandResult { exit_code: 1, stdout }
  })
}

test "each approach has its own repeats" with scenarios {
  with_small_tunnel(() => {
    plan = """
      point,configuration,alpha,approach
      U1,clean,12,alpha rising
      D1,clean,12,alpha falling
      D2,clean,12,alpha falling
      """
    samples = """
      run,configuration,time,alpha,lift
      1,clean,10,8,160
      1,clean,11,8,160
      1,clean,12,12,240
      1,clean,13,12,240
      1,clean,14,16,200
      1,clean,15,16,200
      1,clean,16,12,170
      1,clean,17,12,170
      2,clean,30,8,160
      2,clean,31,8,160
      2,clean,32,12,245
      2,clean,33,12,245
      """
    stdout = """
      Point  Configuration  Status    Details
      U1     clean          doubtful  lift is 5 higher (limit 2) in run 2, 32 s to 33 s, than in run 1, 12 s to 13 s
      D1     clean          accepted  run 1, 16 s to 17 s, 2 samples
      D2     clean          missing   a planned repeat, with 1 of 2 visits made

      1 accepted, 1 doubtful, 1 missing.

      Repeat in clean:
        U1  alpha 12 rising   doubtful
        D2  alpha 12 falling  missing

      """
    expect judge_log(plan, samples) == CommandResult { exit_code: 1, stdout }
  })
}

test "repeats with one approach may have been opposite on another channel" with scenarios {
  with_small_tunnel(() => {
    write_file("channels", channels_with_speed)
    plan = """
      point,configuration,speed,alpha,approach,ignore_runs
      P1,clean,30,12,alpha rising,
      P2,clean,30,12,speed rising,3
      """
    samples = """
      run,configuration,time,speed,alpha,lift
      1,clean,10,20,8,70
      1,clean,11,20,8,70
      1,clean,12,30,12,240
      1,clean,13,30,12,240
      2,clean,20,40,8,280
      2,clean,21,40,8,280
      2,clean,22,30,12,250
      2,clean,23,30,12,250
      3,clean,30,20,16,90
      3,clean,31,20,16,90
      3,clean,32,30,12,170
      3,clean,33,30,12,170
      """
    stdout = """
      Point  Configuration  Status    Details
      P1     clean          doubtful  lift is 10 higher (limit 2) in run 2, 22 s to 23 s, than in run 1, 12 s to 13 s; speed was falling in the first and rising in the second
      P2     clean          accepted  run 1, 12 s to 13 s, 2 samples

      1 accepted, 1 doubtful, 0 missing.

      Repeat in clean:
        P1  speed 30, alpha 12 rising  doubtful

      """
    expect judge_log(plan, samples) == CommandResult { exit_code: 1, stdout }
  })
}

test "a disagreement gives no approach to a stretch whose channel was blind" with scenarios {
  with_small_tunnel(() => {
    samples = """
      run,configuration,time,alpha,lift
      1,clean,10,16,90
      1,clean,11,16,90
      1,clean,12,12,70
      1,clean,13,12,70
      1,clean,14,8,80
      1,clean,15,8,80
      1,clean,16,,90
      1,clean,17,,90
      1,clean,18,12,100
      1,clean,19,12,100
      """
    stdout = """
      Point  Configuration  Status    Details
      P      clean          doubtful  lift is 30 higher (limit 2) in run 1, 18 s to 19 s, than in run 1, 12 s to 13 s

      0 accepted, 1 doubtful, 0 missing.

      Repeat in clean:
        P  alpha 12  doubtful

      """
    expect judge_log("point,configuration,alpha\nP,clean,12", samples)
      == CommandResult { exit_code: 1, stdout }
  })
}
