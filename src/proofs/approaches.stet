// Why a stretch needn't look back past the one before it.
part of approaches

proof fn direction_lasts(
  campaign: Campaign,
  point: Point,
  channel: Size,
  earlier: Stretch,
  later: Stretch,
) {
  require is_steady(campaign, point, earlier), earlier.run == later.run
  require is_in_flow(campaign, later, earlier.start)
  require has_no_lead_in(campaign, point, channel, later, earlier.start)
  require is_never_blind(campaign, channel, later, earlier.start)
  claim every direction: Direction {
    was_reached(campaign, point, channel, later, direction)
      == was_reached(campaign, point, channel, earlier, direction)
  }

  // The earlier stretch is on target, so neither a lead-in nor blindness crosses its start.
  prove every start: Size, direction: Direction {
    is_lead_in(campaign, point, channel, later, start, direction)
      == is_lead_in(campaign, point, channel, earlier, start, direction)
  }

  prove every start: Size {
    is_blind(campaign, channel, later, start) == is_blind(campaign, channel, earlier, start)
  }
}
