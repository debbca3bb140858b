// Finds how long one channel has been settled, at each of its readings.
import ./inputs { Limit, Reading, Slack }

// How far apart two values may be, in units of the last decimal place. With slack, that can be more
// than a Quantity holds.
type Span = i128

pub spec fn is_settled(values: [Reading], start: Int, end: Int, span: Int) -> Bool {
  every i in start..end {
    every j in start..end { values[i].units - values[j].units <= span }
  }
}

// For each position, returns where the longest settled window that ends there starts.
//
// It takes linear time however long the windows are. The window is kept in two parts, split at
// `pivot`. `head` has the extremes of the part from the pivot on, and `tails[k]` those of the part
// from k up to the pivot. When the head has to shrink, the pivot moves to the end and the tails are
// rebuilt, which happens to each value at most once.
pub fn window_starts(values: [Reading], tolerance: Limit, slack: Slack = 1) -> List<Size> {
  // Values that are all within a tolerance of one level are within twice that of each other.
  spec allowed = 2 * (tolerance.units * slack)
  claim result.size == values.size
  claim every at in 0..values.size {
    result[at] <= at and is_settled(values, result[at], at + 1, allowed)
  }

  // No window could start any earlier.
  claim every at in 0..values.size {
    result[at] == 0 or not is_settled(values, result[at] - 1, at + 1, allowed)
  }

  span = 2 * (Span(tolerance.units) * slack)
  var starts = List<Size>(), start: Size = 0, pivot: Size = 0
  var head = Extremes.at(0), tails = List.filled(values.size, Extremes.at(0))
  for at, value in values {
    invariant starts.size == at and tails.size == values.size and start <= pivot <= at
    invariant if at == 0 { head == Extremes.at(0) } else { head.covers(values, pivot, at) }
    invariant every k in start..pivot { tails[k].covers(values, k, pivot) }
    invariant is_settled(values, start, at, span)
    invariant start == 0 or not is_settled(values, start - 1, at, span)

    if head.admits(values, value, span) {
      head = head.including(values, at)
      while start < pivot and not tails[start].admits(values, value, span) { start += 1 }
    } else {
      head = Extremes.at(at)
      pivot = at
      start = rebuild_tails(edit tails, values, start, pivot, span)
    }

    starts.push(start)
  }

  starts
}

// Walks back from the pivot for as long as the values are close to the pivot's, and returns where
// it stopped. The values from `earliest` up to the pivot are already settled among themselves.
fn rebuild_tails(
  edit tails: [Extremes],
  values: [Reading],
  earliest: Size,
  pivot: Size,
  span: Span,
) -> Size {
  require earliest <= pivot < values.size and tails.size == values.size
  claim earliest <= result <= pivot
  claim every k in result..pivot { tails[k].covers(values, k, pivot) }
  claim every k in result..pivot { are_close(values[k], values[pivot], span) }
  claim result == earliest or not are_close(values[result - 1], values[pivot], span)

  var start = pivot
  while start > earliest and are_close(values[start - 1], values[pivot], span) {
    later = if start == pivot { Extremes.at(start - 1) } else { tails[start] }
    start -= 1
    tails[start] = later.including(values, start)
  }

  start
}

fn are_close(a: Reading, b: Reading, span: Span) -> Bool { (a - b).abs().units <= span }

// The positions of the lowest and the highest of some values.
type Extremes { lowest: Size, highest: Size }

fn Extremes.at(position: Size) -> Extremes { Extremes { lowest: position, highest: position } }

spec fn Extremes.covers(self, values: [Reading], start: Int, end: Int) -> Bool {
  start <= @lowest < end
    and start <= @highest < end
    and end <= values.size
    and every i in start..end { values[@lowest] <= values[i] <= values[@highest] }
}

fn Extremes.including(self, values: [Reading], at: Size) -> Extremes {
  Extremes {
    lowest: if values[at] < values[@lowest] { at } else { @lowest },
    highest: if values[at] > values[@highest] { at } else { @highest },
  }
}

fn Extremes.admits(self, values: [Reading], value: Reading, span: Span) -> Bool {
  are_close(values[@lowest], value, span) and are_close(values[@highest], value, span)
}
