// Finds the names that match nothing. They aren't errors, since only some of the files may have
// been given. But a mistyped one can leave a point accepted, so none is passed over in silence.
import ./campaign { Campaign }

// A point is given by its position in the plan.
pub type Warning =
  | unused_column(heading: Text)
  | unplanned_configuration(configuration: Text)
  | no_run_to_ignore(point: Size, run: Text)

// Each unused name is warned of once, and nothing else is.
pub spec fn are_just_those_due(campaign: Campaign, found: [Warning]) -> Bool {
  (every warning: Warning { found.has(warning) == is_due(campaign, warning) })
    and every j in 0..found.size {
      every i in 0..j { found[i] != found[j] }
    }
}

spec fn is_due(campaign: Campaign, warning: Warning) -> Bool {
  match warning {
    :unused_column(heading) => campaign.unused_columns.has(heading)
    :unplanned_configuration(configuration) => (any run in campaign.runs {
      run.configuration == configuration
    }) and every point in campaign.plan { point.configuration != configuration }
    :no_run_to_ignore(at, name) => campaign.plan.get(at) is some(point)
      and point.ignored_runs.has(name)
      and not any run in campaign.runs {
        run.configuration == point.configuration and run.name == name
      }
  }
}

// Columns come from left to right, then configurations in order of time, and then ignored runs in
// the plan's order.
pub fn find(campaign: Campaign) -> List<Warning> {
  claim are_just_those_due(campaign, result)

  var found = Set<Warning>()
  for heading in campaign.unused_columns { found.add(:unused_column(heading)) }
  found.extend(unplanned_configurations(campaign))
  found.extend(absent_runs(campaign))
  found.into_list()
}

fn unplanned_configurations(campaign: Campaign) -> List<Warning> {
  claim every warning: Warning {
    result.has(warning) == (warning is :unplanned_configuration(_) and is_due(campaign, warning))
  }

  planned = Set.of(campaign.plan.map(point => point.configuration))
  var found = List<Warning>()
  for run in campaign.runs {
    if not planned.has(run.configuration) {
      found.push(:unplanned_configuration(run.configuration))
    }
  }

  found
}

fn absent_runs(campaign: Campaign) -> List<Warning> {
  claim every warning: Warning {
    result.has(warning) == (warning is :no_run_to_ignore(_, _) and is_due(campaign, warning))
  }

  recorded = Set.of(campaign.runs.map(run => (run.configuration, run.name)))
  var found = List<Warning>()
  for at, point in campaign.plan {
    invariant every warning: Warning {
      found.has(warning)
        == (warning is :no_run_to_ignore(earlier, _) and earlier < at and is_due(campaign, warning))
    }

    absent = point.ignored_runs.filter(name => not recorded.has((point.configuration, name)))
    found.append(absent.map(name => Warning.no_run_to_ignore(at, name)))
  }

  found
}
