// A campaign as the slow model sees it, in whole numbers.
//
// The model is written from SPEC.md and README.md. Nothing in this folder may import the library,
// or one slip could change both.

pub type Configuration = clean | flaps
pub type RunName = Int where 0 <= it <= 3
pub type Length = Int where 1 <= it <= 4
pub type Gap = Int where 2 <= it <= 4
pub type Slack = Int where 1 <= it <= 3

pub table Instrument | is_set: Bool | low: Int | high: Int | tolerance: Int | drift: Int?
    | repeat: Int? {
  lift  | false | -9 | 5 | 1 | 1    | 1
  speed | true  | 0  | 9 | 0 | 0    | none
  drag  | false | 0  | 9 | 2 | 3    | 2
  alpha | true  | -9 | 9 | 1 | none | none
  heat  | false | -9 | 9 | 1 | none | 3
}

pub type Direction = rising | falling

// `ignored` has the runs that each listing of a condition sets aside, and `slacks` has its slack.
pub data Settings { required: Length, max_gap: Gap, ignored: [RunName?; 3], slacks: [Slack?; 3] }

// A reading for each instrument.
pub type Readings = [Int?; 5]

// `run` goes up whenever the run's name or the configuration changes.
pub data Row {
  file: Int,
  run: Int,
  name: Int,
  configuration: Configuration,
  time: Int,
  readings: Readings,
}

pub data ZeroRow { time: Int, configuration: Configuration?, readings: Readings }

pub data Planned {
  configuration: Configuration,
  speed: Int,
  angle: Int,
  listing: Int,
  ignored: Int?,
  approach: (Instrument, Direction)?,
  slack: Int?,
}

pub fn Planned.targets(self) -> List<(Instrument, Int)> { [(:speed, @speed), (:alpha, @angle)] }

pub data World { settings: Settings, rows: List<Row>, zeros: List<ZeroRow>, file_count: Int }

const approaches: List<(Instrument, Direction)?> = [
  none,
  (:alpha, :rising),
  (:alpha, :falling),
  (:speed, :rising),
  (:speed, :falling),
]

// Every condition is planned three times.
pub fn World.plan(self) -> List<Planned> {
  var plan = List<Planned>()
  for at, ignored in @settings.ignored {
    for configuration in Configuration.all {
      for speed in 3..=4 {
        for angle in 0..=3 {
          plan += approaches.map(approach => Planned {
            configuration,
            speed,
            angle,
            listing: at + 1,
            ignored,
            approach,
            slack: @settings.slacks[at],
          })
        }
      }
    }
  }

  plan
}
