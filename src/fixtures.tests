// A small tunnel for the tests: speed and angle are set, and lift is measured.
import ./campaign { Campaign }
import ./inputs {
  Approach, Channel, Criteria, Direction, Plan, Point, Reading, Run, Sample, Slack, Time, Zero,
}

pub const criteria = Criteria { required_samples: 3, max_gap: 1 }

pub const channels: List<Channel> = [
  Channel { name: "speed", role: :set, low: 0, high: 80, tolerance: 0.1 },
  Channel { name: "alpha", role: :set, low: -20, high: 20, tolerance: 0.05 },
  Channel {
    name: "lift",
    role: :measured,
    low: -500,
    high: 500,
    tolerance: 1,
    drift_limit: 0.5,
    repeat_limit: 2,
  },
]

pub const channels_header = "channel,role,low,high,tolerance,drift_limit,repeat_limit\n"

// A point at a speed of 30.
pub fn point(name: Str, alpha: Reading, configuration: Str = "clean") -> Point {
  Point { name, configuration, targets: [30, alpha, none] }
}

// The same, with the angle rising or falling to it.
pub fn approached(name: Str, alpha: Reading, direction: Direction) -> Point {
  Point { ..point(name, alpha), approach: Approach { channel: 1, direction } }
}

// The same, with some slack.
pub fn in_buffet(name: Str, alpha: Reading, slack: Slack) -> Point {
  Point { ..point(name, alpha), slack }
}

// Samples at a speed of 30, a second apart.
pub fn dwell(start: Int, alpha: Reading, lifts: [Reading?]) -> List<Sample> {
  List.filled_by(lifts.size, at => Sample {
    time: Time(start + at),
    readings: [30, alpha, lifts[at]],
  })
}

// Just enough samples for a stretch, at a lift of 5.
pub fn steady(start: Int, alpha: Reading = 2) -> List<Sample> { dwell(start, alpha, [5, 5, 5]) }

pub fn run(name: Str, take samples: List<Sample>, configuration: Str = "clean") -> Run {
  Run { name, configuration, samples }
}

// A run that holds this angle and speed, and then has this lift at an angle of 2.
pub fn coming_from(alpha: Reading, start: Int, lift: Reading, speed: Reading = 30) -> Run {
  lead_in = List.filled_by(3, at => Sample { time: Time(start + at), readings: [speed, alpha, 0] })
  run("{start}", lead_in + dwell(start + 3, 2, [lift, lift, lift]))
}

pub fn zero(time: Time, lift: Reading?, take configuration: Text? = none) -> Zero {
  Zero { time, configuration, readings: [0, 0, lift] }
}

pub const good_zeros: List<Zero> = [zero(0, 0), zero(100, 0)]

pub fn campaign_of(
  take plan: List<Point>,
  take runs: List<Run>,
  take zeros: List<Zero>,
) -> Campaign {
  Campaign.new(criteria, channels, Plan { points: plan }, runs, zeros)
}

// Returns what an attempt fails with.
pub fn refusal<E>(attempt: fn() fails E) -> E {
  attempt() catch problem { return problem }
  panic("it wasn't refused")
}
