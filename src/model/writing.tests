// Writes a campaign as the files and options that the command takes.
import ./world { Instrument, Readings, World }

// The world as CSV. The zeros and the files of samples are in reverse order, and so are the columns
// of readings.
pub data Files { channels: Text, plan: Text, zeros: Text, samples: List<Text> }

const reading_names = "heat,alpha,drag,speed,lift"

fn cell(value: Int?) -> Text { value.map(it => "{it}") else "" }

fn cells(readings: Readings) -> Text { readings.reversed().map(cell).join(",") }

pub fn files(world: World) -> Files {
  var channels = "channel,role,low,high,tolerance,drift_limit,repeat_limit\n"
  for it in Instrument.all {
    role = if it.is_set { "set" } else { "measured" }
    channels.add(
      "{it},{role},{it.low},{it.high},{it.tolerance},{cell(it.drift)},{cell(it.repeat)}\n"
    )
  }

  var plan = "point,configuration,alpha,speed,slack,ignore_runs,approach\n"
  for at, point in world.plan() {
    approach = point.approach.map(((swept, direction)) => "{swept} {direction}") else ""
    plan.add(
      "P{at},{point.configuration},{point.angle},{point.speed},{cell(point.slack)},{cell(point.ignored)},{approach}\n"
    )
  }

  var zeros = "time,configuration,{reading_names}\n"
  for _, zero in reverse world.zeros {
    zeros.add("{zero.time},{zero.configuration.map(it => "{it}") else ""},{cells(zero.readings)}\n")
  }

  var samples = List<Text>.filled(world.file_count, "run,configuration,time,{reading_names}\n")
  for row in world.rows {
    samples[row.file].add("{row.name},{row.configuration},{row.time},{cells(row.readings)}\n")
  }

  Files { channels, plan, zeros, samples: samples.reversed() }
}

pub fn options(world: World) -> Text {
  "--required-samples {world.settings.required} --max-gap {world.settings.max_gap}"
}
