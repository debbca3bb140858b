import ./fixtures { channels }

// What each question makes of an angle, whose range is from -20 to 20.
fn answers(value: Reading, alpha: Reading?) -> (Bool, Location, Bool) {
  sample = Sample { time: 0, readings: [30, alpha, 5] }
  target = Target { channel: 1, value }
  (
    is_strictly_in_range(alpha, channels[1]),
    locate(sample, target, channels),
    is_on_target_ignoring_range(sample, [target], channels),
  )
}

test answers {
  2, 1.949999999   => (true, :below, false)
  2, 1.95          => (true, :on_target, true)
  2, 2.05          => (true, :on_target, true)
  2, 2.050000001   => (true, :above, false)
  2, -20           => (false, :below, false)
  20, 20           => (false, :on_target, true)
  2, -20.000000001 => (false, :unseen, false)
  20, 20.000000001 => (false, :unseen, true)
  2, none          => (false, :unseen, false)
}
