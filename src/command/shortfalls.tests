// Which bad instruments the command names in a missing point's reason.
import server/scenarios { CommandResult, write_file }
import /src/main { both_ways, channels_with_speed, judge_log, with_small_tunnel }

test "a reading at or beyond an end of the range can be on target, but is never steady"
    with scenarios {
  with_small_tunnel(() => {
    plan = """
      point,configuration,alpha,approach
      A,clean,25,
      B,clean,-20,
      C,clean,12,alpha falling
      """
    samples = """
      run,configuration,time,alpha,lift
      1,clean,10,25,100
      1,clean,11,25,100
      1,clean,12,-20.02,-90
      1,clean,13,12,170
      1,clean,14,12,170
      """
    stdout = """
      Point  Configuration  Status    Details
      A      clean          missing   steady for only 0 of 2 samples; blank or out of range: alpha
      B      clean          missing   steady for only 0 of 2 samples; blank or out of range: alpha
      C      clean          accepted  run 1, 13 s to 14 s, 2 samples

      1 accepted, 0 doubtful, 2 missing.

      Repeat in clean:
        A  alpha 25   missing
        B  alpha -20  missing

      """
    expect judge_log(plan, samples) == CommandResult { exit_code: 1, stdout }
  })
}

test "a point that lacks its approach names a channel that was out of range on target"
    with scenarios {
  with_small_tunnel(() => {
    samples = """
      run,configuration,time,alpha,lift
      1,clean,10,8,80
      1,clean,11,8,80
      1,clean,12,12,600
      1,clean,13,12,600
      1,clean,14,16,90
      1,clean,15,16,90
      1,clean,16,12,70
      1,clean,17,12,70
      """
    stdout = """
      Point  Configuration  Status    Details
      U12    clean          missing   steady, but never with alpha rising; blank or out of range: lift
      D12    clean          accepted  run 1, 16 s to 17 s, 2 samples

      1 accepted, 0 doubtful, 1 missing.

      Repeat in clean:
        U12  alpha 12 rising  missing

      """
    expect judge_log(both_ways, samples) == CommandResult { exit_code: 1, stdout }
  })
}

test "a missing point names a set channel that was blind where it may have been on target"
    with scenarios {
  with_small_tunnel(() => {
    write_file("channels", channels_with_speed)
    plan = """
      point,configuration,speed,alpha
      A,clean,30,4
      B,clean,30,12
      C,clean,45,4
      """
    samples = """
      run,configuration,time,speed,alpha,lift
      1,clean,10,30,,100
      1,clean,11,30,-9999,100
      1,clean,12,30,12,100
      1,clean,13,45,,100
      1,clean,14,45,8,100
      """
    stdout = """
      Point  Configuration  Status   Details
      A      clean          missing  never on target; blank or out of range: alpha
      B      clean          missing  steady for only 1 of 2 samples; blank or out of range: alpha
      C      clean          missing  never on target

      0 accepted, 0 doubtful, 3 missing.

      Repeat in clean:
        A  speed 30, alpha 4   missing
        B  speed 30, alpha 12  missing
        C  speed 45, alpha 4   missing

      """
    expect judge_log(plan, samples) == CommandResult { exit_code: 1, stdout }
  })
}

test "an off-target sample or a new run breaks the row that names a blind channel" with scenarios {
  with_small_tunnel(() => {
    write_file("channels", channels_with_speed)
    plan = """
      point,configuration,speed,alpha
      A,clean,30,4
      B,clean,45,4
      C,clean,60,4
      """
    samples = """
      run,configuration,time,speed,alpha,lift
      1,clean,10,30,,100
      1,clean,11,45,,100
      1,clean,12,30,,100
      2,clean,13,30,,100
      2,clean,14,60,,100
      2,clean,15,,,100
      """
    stdout = """
      Point  Configuration  Status   Details
      A      clean          missing  never on target
      B      clean          missing  never on target
      C      clean          missing  never on target; blank or out of range: alpha

      0 accepted, 0 doubtful, 3 missing.

      Repeat in clean:
        A  speed 30, alpha 4  missing
        B  speed 45, alpha 4  missing
        C  speed 60, alpha 4  missing

      """
    expect judge_log(plan, samples) == CommandResult { exit_code: 1, stdout }
  })
}
