// Finds the names that match nothing. They aren't errors, since only some of the files may have
// been given. But a mistyped one can leave a point accepted, so none is passed over in silence.
import ./campaign { Campaign }

// A point is given by its position in the plan.
pub type Warning =
  | unused_column(heading: Text)
  | unplanned_configuration(configuration: Text)
  | no_run_to_ignore(point: Size, run: Text)

// Columns come from left to right, then configurations in order of time, and then ignored runs in
// the plan's order.
pub fn find(campaign: Campaign) -> List<Warning> {
  var found = Set<Warning>()
  for heading in campaign.unused_columns { found.add(:unused_column(heading)) }

  planned = Set.of(campaign.plan.map(point => point.configuration))
  for run in campaign.runs {
    if not planned.has(run.configuration) { found.add(:unplanned_configuration(run.configuration)) }
  }

  recorded = Set.of(campaign.runs.map(run => (run.configuration, run.name)))
  for at, point in campaign.plan {
    for name in point.ignored_runs {
      if not recorded.has((point.configuration, name)) { found.add(:no_run_to_ignore(at, name)) }
    }
  }

  found.into_list()
}
