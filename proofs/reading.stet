// The lemmas that tie the count of sorted views to the definition of a sitting.

part of reading

proof fn order_is_ignored(a: [Moment], b: [Moment], period: Period, window: Duration) {
  require is_permutation(a, b)

  claim sittings_begun(a, period, window) == sittings_begun(b, period, window)

  count_same(
    range_list(period.start_micros(), period.end_micros()),
    micros => begins_sitting(a, micros, period, window),
    micros => begins_sitting(b, micros, period, window),
  )
}

// The latest view can only begin a sitting at its own microsecond.
proof fn one_more_view(times: [Moment], at: Int, period: Period, window: Duration) {
  require 0 <= at < times.size, times.is_sorted()

  spec now = times[at].micros()
  spec is_new = at == 0
    or times[at - 1].micros() < period.start_micros()
    or now - times[at - 1].micros() > window.micros()

  claim if window >= 0s {
    sittings_begun(times[..at + 1], period, window)
      == sittings_begun(times[..at], period, window)
        + Int(is_new and period.start_micros() <= now < period.end_micros())
  }

  if window < 0s { return }

  clock = range_list(period.start_micros(), period.end_micros())
  (before, after) = (times[..at], times[..at + 1])

  // No earlier microsecond looks ahead to the new view, and no later one has a view.
  prove every micros in clock {
    micros == now
      or begins_sitting(after, micros, period, window)
        == begins_sitting(before, micros, period, window)
  }

  if period.start_micros() <= now < period.end_micros() {
    count_differs_at(
      clock,
      now - period.start_micros(),
      micros => begins_sitting(after, micros, period, window),
      micros => begins_sitting(before, micros, period, window),
    )
  }
}

proof fn has_no_long_gap(sorted: [Moment], times: [Moment], window: Duration) {
  require is_permutation(sorted, times), sorted.is_sorted()

  claim if window >= 0s and is_one_sitting(times, window) {
    every i in 1..sorted.size { sorted[i] - sorted[i - 1] <= window }
  }

  if window < 0s or not is_one_sitting(times, window) { return }

  // Whichever earlier view is within the window, the one just before is at least as close.
  prove every i in 1..sorted.size { sorted[i] - sorted[i - 1] <= window } by {
    prove times.has(sorted[i]) and times.has(sorted[i - 1])
    prove every other in sorted { other >= sorted[i] or other <= sorted[i - 1] }

    // No view lies between two neighbors. Without this step, the proof takes a long search.
    prove every other in times { other >= sorted[i] or other <= sorted[i - 1] }
  }
}
