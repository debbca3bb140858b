// What the command makes of the wind-off zeros.
import server/scenarios { CommandResult, write_file }
import /src/fixtures { channels_header }
import /src/main {
  first_verdict, judge_log, record_one_point, short_stretches, small_log, tunnel, with_example,
  with_small_tunnel, write_zeros,
}

test "a stretch needs a zero of its configuration on each side, and none inside" with scenarios {
  with_small_tunnel(() => {
    write_file(
      "zeros",
      "time,configuration,lift\n20,clean,0\n21,clean,0\n30.5,clean,0\n50,flaps,0\n",
    )
    plan = """
      point,configuration,alpha
      F4,flaps,4
      C2,clean,2
      C4,clean,4
      C6,clean,6
      C8,clean,8
      """
    samples = """
      run,configuration,time,alpha,lift
      1,clean,10,2,70
      1,clean,11,2,70
      1,clean,20,4,100
      1,clean,21,4,100
      1,clean,30,6,130
      1,clean,31,6,130
      1,clean,40,8,160
      1,clean,41,8,160
      2,flaps,60,4,170
      2,flaps,61,4,170
      """
    stdout = """
      Point  Configuration  Status    Details
      F4     flaps          doubtful  run 2, 60 s to 61 s: no closing zero in this configuration
      C2     clean          doubtful  run 1, 10 s to 11 s: no opening zero in this configuration
      C4     clean          accepted  run 1, 20 s to 21 s, 2 samples
      C6     clean          doubtful  run 1, 30 s to 31 s: the zero at 30.5 s falls inside it, so check the clocks
      C8     clean          doubtful  run 1, 40 s to 41 s: no closing zero in this configuration

      1 accepted, 4 doubtful, 0 missing.

      Repeat in flaps:
        F4  alpha 4  doubtful

      Repeat in clean:
        C2  alpha 2  doubtful
        C6  alpha 6  doubtful
        C8  alpha 8  doubtful

      """
    expect judge_log(plan, samples) == CommandResult { exit_code: 1, stdout }
  })
}

test "drift spoils only what's between those zeros, and repeats allow for a zero that moved"
    with scenarios {
  with_small_tunnel(() => {
    write_file("zeros", "time,configuration,lift\n0,,0\n20,,0.5\n40,,-0.4\n50,,10\n70,,10\n")
    plan = """
      point,configuration,alpha,slack
      P4,clean,4,
      P8,clean,8,
      P16,clean,16,3
      """
    samples = """
      run,configuration,time,alpha,lift
      1,clean,10,4,100
      1,clean,11,4,100
      2,clean,30,8,120
      2,clean,31,8,120
      2,clean,32,16,200
      2,clean,33,16,205
      3,clean,60,4,110
      3,clean,61,4,110
      3,clean,62,8,170
      3,clean,63,8,170
      """
    stdout = """
      Point  Configuration  Status    Details
      P4     clean          accepted  run 1, 10 s to 11 s, 2 samples; run 3, 60 s to 61 s, 2 samples
      P8     clean          accepted  run 3, 62 s to 63 s, 2 samples
      P16    clean          doubtful  run 2, 32 s to 33 s: lift zero drifted by -0.9 (limit 0.5) from 20 s to 40 s

      2 accepted, 1 doubtful, 0 missing.

      Repeat in clean:
        P16  alpha 16  doubtful

      """
    expect judge_log(plan, samples) == CommandResult { exit_code: 1, stdout }
  })
}

// In each case the first and the last zero agree, so losing the one between would accept the point.
test "a zero with blank cells still counts" with scenarios {
  with_example(() => {
    record_one_point(["10", "11", "12", "13", "14"])
    (zero, fault) = each(
      ("20,,9,0", "lift zero drifted by 9 (limit 0.5) from 0 s to 20 s"),
      ("20,clean,,", "lift is blank or out of range in the zero at 20 s"),
      ("20,,,", "lift is blank or out of range in the zero at 20 s"),
    )
    write_zeros("0,clean,0,0\n{zero}\n99,clean,0,0\n")
    expect first_verdict(tunnel("samples")) == (1, "doubtful run 1, 10 s to 14 s: {fault}")
  })
}

test "zeros from a saturated balance don't pass as steady" with scenarios {
  with_small_tunnel(() => {
    write_file("zeros", "time,configuration,lift\n0,,500\n100,,500\n")
    stdout = """
      Point  Configuration  Status    Details
      P1     clean          doubtful  run 1, 10 s to 11 s: lift is blank or out of range in the zero at 0 s

      0 accepted, 1 doubtful, 0 missing.

      Repeat in clean:
        P1  alpha 4  doubtful

      """
    expect tunnel("samples", short_stretches) == CommandResult { exit_code: 1, stdout }
  })
}

test "a zero that reaches the end of the range spoils only the points beside it" with scenarios {
  with_small_tunnel(() => {
    write_file("plan", "point,configuration,alpha\nP1,clean,4\nP2,clean,8\n")
    write_file("zeros", "time,configuration,lift\n0,,-499.8\n50,,-499.9\n100,,-500\n")
    write_file(
      "samples",
      small_log("1,clean,10,4,100\n1,clean,11,4,100\n2,clean,60,8,200\n2,clean,61,8,200\n"),
    )
    stdout = """
      Point  Configuration  Status    Details
      P1     clean          accepted  run 1, 10 s to 11 s, 2 samples
      P2     clean          doubtful  run 2, 60 s to 61 s: lift is blank or out of range in the zero at 100 s

      1 accepted, 1 doubtful, 0 missing.

      Repeat in clean:
        P2  alpha 8  doubtful

      """
    expect tunnel("samples", short_stretches) == CommandResult { exit_code: 1, stdout }
  })
}

test "a zero may be at an end that's 0, or at any end with no drift limit" with scenarios {
  with_small_tunnel(() => {
    write_file(
      "channels",
      "{channels_header}speed,set,0,80,0.2,0.1,\nsuction,measured,-90,0,1,0.5,2\nheat,measured,10,60,1,,\n",
    )
    write_file("plan", "point,configuration,speed\nP1,clean,30\n")
    write_file("zeros", "time,configuration,speed,suction,heat\n0,,0,0,60\n100,,0,0,60\n")
    write_file(
      "samples",
      "run,configuration,time,speed,suction,heat\n1,clean,10,30,-40,20\n1,clean,11,30,-40,20\n",
    )
    stdout = """
      Point  Configuration  Status    Details
      P1     clean          accepted  run 1, 10 s to 11 s, 2 samples

      1 accepted, 0 doubtful, 0 missing.

      Nothing to repeat.

      """
    expect tunnel("samples", short_stretches) == CommandResult { exit_code: 0, stdout }
  })
}
