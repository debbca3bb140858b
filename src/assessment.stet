// The library's entry point: judges a whole plan, and lists what to repeat.
import ./campaign { Campaign }
import ./inputs { Point }
import ./verdicts { Verdict, is_deserved, judge, justify }
import ./warnings { Warning }

pub data Assessment {
  verdicts: List<Verdict>,  // One for each point, in the plan's order.
  to_repeat: List<Group>,
  warnings: List<Warning>,
}

// The points to repeat in one configuration, by their positions in the plan.
pub data Group { configuration: Text, points: List<Size> }

pub fn assess(campaign: Campaign) -> Assessment {
  claim result.verdicts.size == campaign.plan.size
  claim every at, verdict in result.verdicts { verdict == judge(campaign, at) }
  claim every at, verdict in result.verdicts { is_deserved(campaign, at, verdict) }
  claim every at, verdict in result.verdicts {
    if verdict is :accepted(measurements) { justify(campaign, campaign.plan[at], measurements) }
  }

  claim lists_the_rest(result.to_repeat, campaign.plan, result.verdicts)
  claim warnings.are_just_those_due(campaign, result.warnings)

  judged = List.filled_by(campaign.plan.size, at => judge(campaign, at))
  Assessment {
    verdicts: judged,
    to_repeat: group_repeats(campaign.plan, judged),
    warnings: warnings.find(campaign),
  }
}

// Each point that isn't accepted is listed once, under its own configuration, and nothing else is.
pub spec fn lists_the_rest(groups: [Group], plan: [Point], judged: [Verdict]) -> Bool {
  judged.size == plan.size
    and (every group in groups { is_sound(group, plan, judged) })
    and (every j in 0..groups.size {
      every i in 0..j { groups[i].configuration != groups[j].configuration }
    })
    and every at, verdict in judged {
      if verdict is not :accepted(_) {
        any group in groups { group.points.has(at) }
      }
    }
}

spec fn is_sound(group: Group, plan: [Point], judged: [Verdict]) -> Bool {
  group.points.size > 0
    and (every j in 0..group.points.size {
      every i in 0..j { group.points[i] < group.points[j] }
    })
    and every at in group.points {
      at < plan.size
        and at < judged.size
        and plan[at].configuration == group.configuration
        and judged[at] is not :accepted(_)
    }
}

// Groups come in the order of their first points.
fn group_repeats(plan: [Point], judged: [Verdict]) -> List<Group> {
  require judged.size == plan.size
  claim lists_the_rest(result, plan, judged)

  var groups = List<Group>()
  for at, point in plan {
    invariant lists_the_rest(groups, plan[..at], judged[..at])

    if judged[at] is :accepted(_) { continue }
    if groups.find_where(group => group.configuration == point.configuration) is some(position) {
      groups[position].points.push(at)
    } else {
      groups.push(Group { configuration: point.configuration, points: [at] })
    }
  }

  groups
}
