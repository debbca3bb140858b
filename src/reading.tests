import ./fixtures { channels, dwell, point, run }

const channels_header = "channel,role,low,high,tolerance,drift_limit,repeat_limit\n"

test "channels are read" {
  rows = "speed,set,0,80,0.1,,\nalpha,set,-20,20,0.05,,\nlift,measured,-500,500,1,0.5,2\n"
  expect read_channels(channels_header + rows) == channels
}

test "a misspelled limit can't turn its check off" {
  expect read_channels(channels_header.replace("drift_limit", "drift")) fails sheet.Error {
    line: 1,
    message: "there's no column named drift_limit",
  }
}

test "a channel needs a known role and a name of its own" {
  expect read_channels(channels_header + "speed,fixed,0,80,0.1,,\n") fails sheet.Error {
    line: 2,
    message: "role: expected set or measured",
  }

  expect read_channels(channels_header + "time,set,0,80,0.1,,\n") fails sheet.Error {
    line: 2,
    message: "channel: time is the name of another column",
  }
}

test "a plan is read, whatever the order of its columns" {
  text =
    "alpha,point,note,speed,configuration,ignore_runs\n2,A,x,30,clean,\n-4,B,,30,flaps,7; 9 b;\n"
  expect read_plan(text, channels)
    == [point("A", 2), Point { ..point("B", -4, "flaps"), ignored_runs: ["7", "9 b"] }]
}

test "a plan has a target for each set channel, and no other" {
  expect read_plan("point,configuration,speed\n", channels) fails sheet.Error {
    message: "there's no column named alpha",
    ..,
  }

  expect read_plan("point,configuration,speed,alpha\nA,clean,30,\n", channels) fails sheet.Error {
    line: 2,
    ..,
  }

  expect read_plan(
    "point,configuration,speed,alpha,lift\nA,clean,30,0,\nB,clean,30,2,5\n",
    channels,
  ) fails sheet.Error {
    line: 3,
    message: "lift: a channel can only have a target if its role is set",
  }
}

test "samples are split into runs by name and by configuration" {
  text = """
    time,run,configuration,speed,alpha,lift,operator
    10,1,clean,30,2,5,Ann
    11,1,clean,30,2,,Ann
    12,1,flaps,30,2,7,Ann
    13,2,flaps,30,2,8,Ann
    """
  expect read_runs(text, channels) == [
    run("1", dwell(10, 2, [5, none])),
    run("1", dwell(12, 2, [7]), "flaps"),
    run("2", dwell(13, 2, [8]), "flaps"),
  ]
}

test "a sample needs every channel's column, and a configuration" {
  expect read_runs("time,run,configuration,speed,alpha\n", channels) fails sheet.Error {
    message: "there's no column named lift",
    ..,
  }

  expect read_runs(
    "time,run,configuration,speed,alpha,lift\n1,1,clean,30,2,5\n2,1,,30,2,5\n",
    channels,
  ) fails sheet.Error { line: 3, message: "configuration: can't be blank" }
}

test "zeros need a column only for the channels whose drift is checked" {
  expect read_zeros("time,configuration,lift\n5,clean,0.1\n9,,\n", channels) == [
    Zero { time: 5, configuration: "clean", readings: [none, none, 0.1] },
    Zero { time: 9, readings: [none, none, none] },
  ]
  expect read_zeros("time,configuration,speed\n", channels) fails sheet.Error {
    message: "there's no column named lift",
    ..,
  }
}
