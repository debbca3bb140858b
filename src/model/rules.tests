// README.md's rules for judging a point, worked out slowly, by trying every window of samples.
import ./world { Direction, Instrument, Planned, Row, World }

data Window { start: Int, end: Int }

// What an instrument's tolerance and repeat limit are multiplied by.
fn Planned.factor(self, instrument: Instrument) -> Int {
  if instrument.is_set { 1 } else { @slack else 1 }
}

// A reading that's blank or beyond the range isn't off target.
fn is_off_target(row: Row, point: Planned) -> Bool {
  point.targets().any(((instrument, target)) => {
    row.readings[Int(instrument)] is some(value)
      and instrument.low <= value <= instrument.high
      and (value - target).abs() > instrument.tolerance
  })
}

fn Planned.uses_run_of(self, row: Row) -> Bool {
  row.configuration == @configuration and row.name != @ignored
}

fn is_readable(row: Row, instrument: Instrument) -> Bool {
  row.readings[Int(instrument)] is some(value) and instrument.low < value < instrument.high
}

fn is_usable(row: Row, point: Planned) -> Bool {
  point.uses_run_of(row)
    and not is_off_target(row, point)
    and Instrument.all.all(it => is_readable(row, it))
}

// The instrument is blank or beyond its range in all of these rows, which are of one run.
fn is_blind(rows: [Row], instrument: Instrument) -> Bool {
  rows.all(row => {
    row.run == rows[0].run
      and not (row.readings[Int(instrument)] is some(value)
        and instrument.low <= value <= instrument.high)
  })
}

// The point's unbroken spells of usable samples.
fn spells_of(world: World, point: Planned) -> List<Window> {
  var spells = List<Window>()
  for at, row in world.rows {
    if not is_usable(row, point) { continue }
    if spells.last()?.end == at
        and world.rows[at - 1].run == row.run
        and row.time - world.rows[at - 1].time <= world.settings.max_gap {
      spells[spells.size - 1].end += 1
    } else {
      spells.push(Window { start: at, end: at + 1 })
    }
  }

  spells
}

fn values_in(world: World, window: Window, instrument: Instrument) -> List<Int> {
  world.rows[window.start..window.end].filter_map(row => row.readings[Int(instrument)])
}

// Every instrument's readings are within its tolerance of some level.
fn is_settled(world: World, window: Window, point: Planned) -> Bool {
  Instrument.all.all(instrument => {
    values = values_in(world, window, instrument)
    lowest = values.min() else panic("a window isn't empty")
    values.all(value => value - lowest <= 2 * instrument.tolerance * point.factor(instrument))
  })
}

// The longest settled window of each spell, if it's long enough.
fn stretches_of(world: World, point: Planned) -> List<Window> {
  spells_of(world, point).filter_map(spell => {
    var windows = List<Window>()
    for start in spell.start..spell.end {
      for end in start + world.settings.required..=spell.end { windows.push(Window { start, end }) }
    }

    windows
      .filter(window => is_settled(world, window, point))
      .max_by(window => (window.end - window.start, window.start))
  })
}

// How an instrument reached its target before a window.
fn direction_before(
  world: World,
  window: Window,
  instrument: Instrument,
  target: Int,
) -> Direction? {
  first = world.rows[window.start]
  rows = world.rows[..window.start].filter(
    row => row.run == first.run and not world.zeros.any(zero => row.time < zero.time <= first.time)
  )
  values = rows.map(row => row.readings[Int(instrument)])

  var latest: Direction? = none
  for end in world.settings.required..=values.size {
    if is_blind(rows[end - world.settings.required..end], instrument) { latest = none }

    place = values[end - world.settings.required..end]
    if place.all(
      it => it is some(value) and instrument.low <= value < target - instrument.tolerance
    ) {
      latest = :rising
    }

    if place.all(
      it => it is some(value) and target + instrument.tolerance < value <= instrument.high
    ) {
      latest = :falling
    }
  }

  latest
}

fn serves(world: World, window: Window, point: Planned) -> Bool {
  (swept, direction) = point.approach else return true
  point.targets().any(
    ((instrument, target)) => instrument == swept
      and direction_before(world, window, swept, target) == direction
  )
}

// Each instrument's sum of the zeros on either side, or none if they don't vouch for the window.
fn both_zeros(world: World, window: Window) -> List<Int>? {
  first = world.rows[window.start]
  before = try world.zeros.last_where(zero => zero.time <= first.time)
  after = try world.zeros.first_where(zero => zero.time > first.time)
  if after.time < world.rows[window.end - 1].time { return none }
  for own in [before.configuration, after.configuration] {
    if own is not none and own != first.configuration { return none }
  }

  var sums = List.filled(Instrument.all.size, 0)
  for at, instrument in Instrument.all {
    limit = instrument.drift else continue
    (a, b) = (try before.readings[at], try after.readings[at])
    if (a - b).abs() > limit or min(a, b) < instrument.low or max(a, b) > instrument.high {
      return none
    }

    if [instrument.low, instrument.high].any(end => end != 0 and (a == end or b == end)) {
      return none
    }

    sums[at] = a + b
  }

  sums
}

// Whether one of a's levels is more than its repeat limit above b's, in exact fractions.
fn is_too_high(world: World, a: Window, b: Window, point: Planned) -> Bool {
  (size_a, size_b) = (a.end - a.start, b.end - b.start)
  zeros_a = both_zeros(world, a) else panic("a is valid")
  zeros_b = both_zeros(world, b) else panic("b is valid")
  Instrument.all.any(it => {
    it.repeat is some(limit)
      and 2 * (values_in(world, a, it).sum() * size_b - values_in(world, b, it).sum() * size_a)
        > (2 * limit * point.factor(it) + zeros_a[Int(it)] - zeros_b[Int(it)]) * size_a * size_b
  })
}

fn visit_count(world: World, windows: [Window], point: Planned) -> Int {
  var count = min(windows.size, 1)
  for at in 1..windows.size {
    (end, start) = (windows[at - 1].end, windows[at].start)
    absences = world.rows[end..start].split_where(row => not is_off_target(row, point))
    if world.rows[end - 1].run != world.rows[start].run
        or absences.any(rows => rows.size >= world.settings.required) {
      count += 1
    }
  }

  count
}

// An accepted point has the first and the last time of each of its stretches.
pub type Outcome = accepted(List<(Int, Int)>) | bad_zeros | disagreement | missing

pub fn outcome_of(world: World, point: Planned) -> Outcome {
  found = stretches_of(world, point).filter(window => serves(world, window, point))
  valid = found.filter(window => both_zeros(world, window) is not none)
  if visit_count(world, found, point) < point.listing { return :missing }
  if visit_count(world, valid, point) < point.listing { return :bad_zeros }
  if valid.any(a => valid.any(b => is_too_high(world, a, b, point))) { return :disagreement }
  :accepted(valid.map(window => (world.rows[window.start].time, world.rows[window.end - 1].time)))
}

// What the details of a disagreement should end with, going by the two stretches that they name.
pub fn remark(world: World, point: Planned, reason: Str) -> Text? {
  named = [") in", "than in"].map(
    words => stretches_of(world, point).first_where(window => {
      reason.contains(
        "{words} run {world.rows[window.start].name}, {world.rows[window.start].time} s"
      )
    }) else panic("a disagreement names two of the point's stretches")
  )

  for (instrument, target) in point.targets() {
    if named.map(window => direction_before(world, window, instrument, target))
          is [some(first), some(second)]
        and first != second {
      return "{instrument} was {first} in the first and {second} in the second"
    }
  }

  none
}

// Whether an instrument may be why the point has no stretch to use.
fn is_suspect(world: World, instrument: Instrument, point: Planned) -> Bool {
  for at, row in world.rows {
    if not point.uses_run_of(row) { continue }
    is_on_target = point.targets().all(((set, target)) => {
      row.readings[Int(set)] is some(value) and (value - target).abs() <= set.tolerance
    })

    if is_on_target and not is_readable(row, instrument) { return true }

    place = world.rows[at..].first_items(world.settings.required)
    if instrument.is_set
        and place.size == world.settings.required
        and is_blind(place, instrument)
        and not place.any(it => is_off_target(it, point)) {
      return true
    }
  }

  false
}

// What a missing point's reason should end with.
pub fn suspects(world: World, point: Planned) -> Text? {
  if stretches_of(world, point).any(window => serves(world, window, point)) { return none }
  names = Instrument.all.filter(it => is_suspect(world, it, point)).map(it => "{it}")
  if names.is_empty() { none } else { "blank or out of range: {names.join(", ")}" }
}
