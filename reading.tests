import ./samples { first_quarter, log_of, view }

const minutes_in_quarter = 90 * 24 * 60

fn big_firms_uses_of_tax(views: [View], window: Duration = 30m) -> Int {
  log = log_of(views)
  firm = log.firms.get("Big") else return 0
  firm.works["tax"].count_uses(first_quarter, window)
}

fn uses_at(minutes: [Int], window: Duration = 30m) -> Int {
  big_firms_uses_of_tax(minutes.map(minute => view("Big", "tax", minute)), window)
}

test "a sitting lasts until a gap that's longer than the window" {
  expect uses_at([0, 30]) == 1
  expect uses_at([0, 31]) == 2
  expect uses_at([0, 25, 50, 75, 100]) == 1
  expect uses_at([100, 0, 110, 5]) == 2
}

test "with no window, only views at the same moment collapse" { expect uses_at([5, 5, 6], 0m) == 2 }

test "readers, works and firms are counted separately" {
  expect big_firms_uses_of_tax([view("Big", "tax"), view("Big", "tax", reader: "bob")]) == 2

  between = each(view("Big", "torts", 20), view("Small", "tax", 20))
  expect big_firms_uses_of_tax([view("Big", "tax", 0), between, view("Big", "tax", 40)]) == 2
}

test "a sitting counts once in each period that has a view of it" {
  expect uses_at([-1]) == 0
  expect uses_at([-1, 10, 20]) == 1
  expect uses_at([-31, 0]) == 1
  expect uses_at([minutes_in_quarter - 1, minutes_in_quarter + 5]) == 1
  expect uses_at([minutes_in_quarter, 4_000_000_000]) == 0
}

test "views are counted before they collapse" {
  log = log_of([view("Big", "tax"), view("Big", "tax"), view("Small", "wills", -1)])
  expect log.count_views(at => first_quarter.includes(at)) == 2
}

type Minute = Int where -60 <= it <= 200

test "a use is a moment with no view shortly before it in the period" (
  minutes: List<Minute>,
  window: u8,
) {
  starts = Set.of(minutes).count(minute => {
    minute >= 0 and not minutes.any(other => max(minute - Int(window), 0) <= other < minute)
  })

  expect uses_at(minutes.map(minute => Int(minute)), 1m * window) == starts
}
