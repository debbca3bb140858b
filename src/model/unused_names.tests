// Plans and logs for main.tests' small tunnel, whose names often match and often nearly do, and a
// slow model of the warnings that they call for.

// Each is used for runs and for configurations.
table Name | text: Text {
  one      | "1"
  padded   | "01"
  plain    | "clean"
  capital  | "Clean"
}

// The columns that a plan may have beside `point`, `configuration` and `alpha`.
table Column  | heading: Text | is_stray: Bool {
  ignore_runs | "ignore_runs" | false
  approach    | "approach"    | false
  slack       | "slack"       | false
  measured    | " lift "      | false
  blank       | ""            | false
  misspelled  | "Ignore_runs" | true
  capital     | "Alpha"       | true
  unknown     | " beta"       | true
  run         | "run"         | true
  time        | "time"        | true
}

data Planned { configuration: Name, ignored: List<Name> }
data Logged { name: Name, configuration: Name }

// Each point has its own angle, and each run visits them all. The runs are in order of time.
pub type Names { columns: List<Column>, plan: List<Planned>, runs: List<Logged> }
  where 1 <= plan.size <= 4 and runs.size <= 9

fn once_each<T: Equal + Copy>(items: [T]) -> List<T> {
  var found = List<T>()
  for item in items { found.push_unique(item) }
  found
}

fn Names.is_planned(self, configuration: Name) -> Bool {
  @plan.any(point => point.configuration == configuration)
}

fn Names.has_run(self, point: Planned, name: Name) -> Bool {
  @runs.has(Logged { name, configuration: point.configuration })
}

pub fn Names.warnings(self) -> List<Text> {
  var lines = List<Text>()
  for column in once_each(@columns) {
    if column.is_stray {
      lines.push("Warning: the plan's column {column.heading.trim()} isn't used.\n")
    }
  }

  for configuration in once_each(@runs.map(run => run.configuration)) {
    if not @is_planned(configuration) {
      lines.push("Warning: no point is in configuration {configuration.text}.\n")
    }
  }

  for at, point in @plan {
    for name in once_each(point.ignored) {
      if @columns.has(:ignore_runs) and not @has_run(point, name) {
        lines.push(
          "Warning: P{at} ignores run {name.text}, but {point.configuration.text} has no such run.\n"
        )
      }
    }
  }

  lines
}

// With `is_tidy`, this and the logs leave out all that calls for a warning.
pub fn Names.plan_file(self, is_tidy: Bool) -> Text {
  columns = once_each(@columns).filter(column => not (is_tidy and column.is_stray))
  var plan = "{columns.map(column => "{column.heading},").join("")}point,configuration,alpha\n"
  for at, point in @plan {
    ignored = point.ignored.filter(name => not is_tidy or @has_run(point, name))
    for column in columns {
      if column is :ignore_runs | :misspelled { plan.add(ignored.map(name => name.text).join(";")) }
      plan.add(",")
    }

    plan.add("P{at},{point.configuration.text},{at}\n")
  }

  plan
}

// A log for each run, the latest first.
pub fn Names.logs(self, is_tidy: Bool) -> List<Text> {
  // The lift creeps from run to run, so that ignoring one can settle a disagreement.
  var samples: List<Text> = [""]
  for at, run in @runs {
    if is_tidy and not @is_planned(run.configuration) { continue }
    rows = List.filled_by(8, second => {
      "{run.name.text},{run.configuration.text},{10 * at + second},{second / 2},{2 * at}\n"
    })

    samples.push(rows.join(""))
  }

  samples.reversed().map(rows => "run,configuration,time,alpha,lift\n{rows}")
}
