// The record of what was read, and the rule that collapses repeated views into uses.

pub module

part proofs/reading

import csv
import ./terms { Name, Period }

// One reader opening a work once. A reader's name only has to be unique within their firm.
pub data View { firm: Name, reader: Name, work: Name, at: Moment }

pub View is csv.Csv

// Each firm's views are kept apart, so that the code that divides a fee can be given only those of
// the firm that paid it.
pub type ReadingLog { pub readonly firms: Map<Text, FirmReading> }
pub type FirmReading { pub readonly works: Map<Text, WorkReading> }
pub type WorkReading { times_by_reader: Map<Text, List<Moment>> }

pub fn ReadingLog.new() -> ReadingLog {
  claim result.firms.is_empty()

  ReadingLog { firms: Map() }
}

// When a firm's reader viewed a work, in the order that the views were recorded.
pub spec fn ReadingLog.times_of(self, firm: Text, work: Text, reader: Text) -> [Moment] {
  reading = @firms.get(firm) else return []
  views = reading.works.get(work) else return []
  views.times_by_reader.get(reader) else []
}

// Views may be recorded in any order.
pub fn ReadingLog.record(edit self, view: View) {
  // The view is kept under its own firm, work and reader, and no other view is added or lost.
  claim @times_of(view.firm, view.work, view.reader)
    == (old self).times_of(view.firm, view.work, view.reader) + [view.at]
  claim every firm: Text {
    every work: Text {
      every reader: Text {
        (firm == view.firm and work == view.work and reader == view.reader)
          or @times_of(firm, work, reader) == (old self).times_of(firm, work, reader)
      }
    }
  }

  // Other firms' records aren't even reordered.
  claim every other: Text {
    other == view.firm or identical(@firms.get(other), (old @firms).get(other))
  }

  edit firm = @firms.get_or_insert(view.firm, FirmReading { works: Map() })
  edit work = firm.works.get_or_insert(view.work, WorkReading { times_by_reader: Map() })
  work.times_by_reader.get_or_insert(view.reader, []).push(view.at)
}

pub fn ReadingLog.count_views(self, is_wanted: fn(Moment) -> Bool) -> Int {
  var views = 0
  for _, firm in @firms {
    for _, work in firm.works {
      for _, times in work.times_by_reader { views += times.count(is_wanted) }
    }
  }

  views
}

// The works among `contents` that the firm has a view of. Either side may be far larger than the
// other, so this goes through the smaller.
pub fn FirmReading.works_among(self, contents: Set<Text>) -> Set<Text> {
  claim every work: Text {
    result.has(work) == (contents.has(work) and @works.has(work))
  }

  var found = Set<Text>()
  if contents.size < @works.size {
    for work in contents {
      if @works.has(work) { found.add(work) }
    }
  } else {
    for work, _ in @works {
      if contents.has(work) { found.add(work) }
    }
  }

  found
}

// Whether there's a view at this microsecond, and the period has none in the window before it.
pub spec fn begins_sitting(times: [Moment], micros: Int, period: Period, window: Duration) -> Bool {
  earliest = max(micros - window.micros(), period.start_micros())
  times.any(time => time.micros() == micros)
    and not times.any(time => earliest <= time.micros() < micros)
}

// How many of the period's microseconds begin a sitting. This goes by the clock and not by the
// list, so neither the order of the views nor a view that's listed twice can matter.
pub spec fn sittings_begun(times: [Moment], period: Period, window: Duration) -> Int {
  range_list(period.start_micros(), period.end_micros())
    .count(micros => begins_sitting(times, micros, period, window))
}

pub spec fn WorkReading.sittings(self, period: Period, window: Duration) -> Int {
  @times_by_reader.values().sum(times => sittings_begun(times, period, window))
}

// How many readers viewed the work in the period.
pub spec fn WorkReading.readers_in(self, period: Period) -> Int {
  @times_by_reader.values().count(times => times.any(at => period.includes(at)))
}

// Whether each view but the earliest comes within the window of an earlier one.
pub spec fn is_one_sitting(times: [Moment], window: Duration) -> Bool {
  every time in times {
    times.all(other => other >= time) or times.any(other => other < time and time - other <= window)
  }
}

pub fn WorkReading.count_uses(self, period: Period, window: Duration) -> Int {
  // Each sitting that a reader began in the period is one use.
  claim if window >= 0s { result == @sittings(period, window) }

  // Whoever viewed the work in the period has used it.
  claim result >= @readers_in(period)

  // There are never more uses than views in the period.
  claim 0
    <= result
    <= @times_by_reader.values().sum(times => times.count(at => period.includes(at)))

  // Readers who never pause make one use each at most, however many views they pile up.
  claim if window >= 0s and every _, times in @times_by_reader { is_one_sitting(times, window) } {
    result <= @times_by_reader.size
  }

  var total = 0
  for _, times in @times_by_reader {
    proof has_no_long_gap(times.sorted(), times, window)
    proof order_is_ignored(times.sorted(), times, period, window)
    total += count_sittings(times.sorted(), period, window)
  }

  total
}

// Counts one reader's sittings with one work. A sitting lasts until a gap that's longer than the
// window. Views before the period are passed over: each period has its own fee to divide, so one
// that opens in the middle of a sitting counts the rest of it.
fn count_sittings(sorted_times: [Moment], period: Period, window: Duration) -> Int {
  proved require sorted_times.is_sorted()

  claim if window >= 0s { result == sittings_begun(sorted_times, period, window) }

  // There are never more uses than views in the period.
  claim 0 <= result <= sorted_times.count(time => period.includes(time))

  // However many views there are, they're one use at most unless the reader paused.
  claim if every i in 1..sorted_times.size { sorted_times[i] - sorted_times[i - 1] <= window } {
    result <= 1
  }

  claim if sorted_times.any(time => period.includes(time)) { result >= 1 }

  var sittings = 0
  for i, time in sorted_times {
    invariant if window >= 0s {
      sittings == sittings_begun(sorted_times[..i], period, window)
    }

    proof one_more_view(sorted_times, i, period, window)

    is_repeat =
      i > 0 and period.includes(sorted_times[i - 1]) and time - sorted_times[i - 1] <= window
    if not is_repeat and period.includes(time) { sittings += 1 }
  }

  sittings
}
