// What the engineers supply: instruments, a plan, recorded runs and wind-off zeros.
//
// Numbers are exact decimals, so that 30.1 is within 0.1 of 30, as it wouldn't be in floats. Their
// ranges leave room for sums and differences in 64 bits.

// An amount in a channel's own unit.
pub type Quantity = Decimal(9)
pub type Reading = Quantity where -1_000_000_000 <= it <= 1_000_000_000
pub type Limit = Quantity where 0 <= it <= 1_000_000_000

// Samples and zeros are timed on one clock, which may start anywhere.
pub type Seconds = Decimal(6)
pub type Time = Seconds where -1_000_000_000_000 <= it <= 1_000_000_000_000

pub fn seconds(time: Time) -> Text { "{time.text().without_trailing_zeros()} s" }

pub type SampleCount = Int where it >= 1
pub type MaxGap = Seconds where it > 0

// What counts as a long enough, unbroken stretch.
pub data Criteria {
  required_samples: SampleCount,
  max_gap: MaxGap,  // A longer wait between two samples breaks a stretch.
}

// The plan gives a target for a channel that's set, such as speed or angle. A channel that's only
// measured, such as lift, may settle at any level.
pub type Role = set | measured

pub data Channel {
  name: Text,
  role: Role,
  low: Reading,  // The instrument's range.
  high: Reading,
  tolerance: Limit,             // Plus or minus.
  drift_limit: Limit? = none,   // With none, the channel has no zero, as a temperature doesn't.
  repeat_limit: Limit? = none,  // With none, repeats aren't compared on this channel.
}

// The files have a column for each channel beside these, so no channel can have one of these names.
pub const reserved_names = [
  "point", "configuration", "ignore_runs", "approach", "slack", "run", "time",
]

// Which way a set channel moved to reach its target.
pub type Direction = rising | falling

pub fn Direction.opposite(self) -> Direction {
  if self == :rising { :falling } else { :rising }
}

// The channel is given by its position.
pub data Approach { channel: Size, direction: Direction }

// How many times its usual tolerance and repeat limit a measured channel gets at a point in buffet.
// A drift limit gets none, since zeros are read with the wind off.
pub type Slack = Int where 1 <= it <= 100

// Each list of targets or readings below has one item for each channel, in the channels' order.

pub data Point {
  name: Text,
  configuration: Text,
  targets: List<Reading?>,
  ignored_runs: List<Text> = [],  // Runs that an engineer has set aside for this point, by name.
  approach: Approach? = none,     // With none, a stretch serves however it was reached.
  slack: Slack = 1,
}

pub fn Point.draws_on(self, run: Run) -> Bool {
  run.configuration == @configuration and not @ignored_runs.has(run.name)
}

pub fn Point.slack_on(self, channel: Channel) -> Slack {
  if channel.role == :measured { @slack } else { 1 }
}

// The tolerance or repeat limit that a point is judged by, in units of the last decimal place.
pub spec fn allowed_units(point: Point, channel: Channel, limit: Limit) -> Int {
  match channel.role {
    :set => limit.units
    :measured => limit.units * point.slack
  }
}

pub data Plan {
  points: List<Point>,
  unused_columns: List<Text> = [],  // The headings that were passed over, if it came from a file.
}

// A reading is none if the instrument gave nothing.
pub data Sample { time: Time, readings: List<Reading?> }

// Samples that were recorded one after another, with the model in one configuration.
pub data Run { name: Text, configuration: Text, samples: List<Sample> }

// A wind-off reading. One with no configuration holds for them all.
pub data Zero { time: Time, configuration: Text? = none, readings: List<Reading?> }
