// Why comparing each stretch with just the one before it finds the most separate visits there are.
part of planned_repeats

// The first stretch of each visit.
spec fn arrivals(campaign: Campaign, point: Point, found: [Stretch]) -> [Stretch] {
  claim result.size <= found.size and (result.size == 0) == (found.size == 0)

  last = found.last() else return []
  rest = found[..found.size - 1]
  if rest.last() is some(previous) and not is_return(campaign, point, previous, last) {
    return arrivals(campaign, point, rest)
  }

  arrivals(campaign, point, rest) + [last]
}

proof fn arrivals_are_visits(campaign: Campaign, point: Point, found: [Stretch]) {
  require are_in_order(found)
  claim are_visits_among(campaign, point, arrivals(campaign, point, found), found)

  if found.size > 0 {
    arrivals_are_visits(campaign, point, found[..found.size - 1])
  }
}

proof fn no_more_than_arrivals(
  campaign: Campaign,
  point: Point,
  found: [Stretch],
  chosen: [Stretch],
) {
  require are_in_order(found), every stretch in found { is_steady(campaign, point, stretch) }
  require are_visits_among(campaign, point, chosen, found)
  claim chosen.size <= arrivals(campaign, point, found).size
  decreases found.size

  if chosen.size == 0 or found.size == 0 { return }
  last = found[found.size - 1]
  rest = found[..found.size - 1]
  others = chosen[..chosen.size - 1]

  if chosen[chosen.size - 1] != last {
    no_more_than_arrivals(campaign, point, rest, chosen)
  } else if rest.last() is some(previous) and not is_return(campaign, point, previous, last) {
    // The last two stretches are one visit, so the earlier can be chosen in place of the later.
    prove every stretch in others { is_return(campaign, point, stretch, previous) } by {
      left_on_one_side(campaign, point, stretch, previous, last)
    }

    no_more_than_arrivals(campaign, point, rest, others + [previous])
  } else {
    no_more_than_arrivals(campaign, point, rest, others)
  }
}

// The tunnel is on target throughout a steady stretch, so it was away either before or after it.
proof fn left_on_one_side(
  campaign: Campaign,
  point: Point,
  first: Stretch,
  middle: Stretch,
  last: Stretch,
) {
  require is_steady(campaign, point, middle), stretches.comes_before(middle, last)
  require is_return(campaign, point, first, last)
  claim is_return(campaign, point, first, middle) or is_return(campaign, point, middle, last)
}
