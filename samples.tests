// Terms and views that the other tests share.
import time
import ./money { Amount }
import ./reading { ReadingLog, View }
import ./terms { Author, Collection, Name, Period, Subscription, Terms, Work }

pub const first_quarter = Period {
  first_day: time.Date { year: 2026, month: 1, day: 1 },
  last_day: time.Date { year: 2026, month: 3, day: 31 },
}

pub fn subscription(firm: Name, collection: Name, fee: Amount) -> Subscription {
  Subscription { firm, collection, fee }
}

// Three works in two collections that overlap, and two firms.
pub fn small_terms() -> Terms {
  Terms {
    period: first_quarter,
    works: [
      Work { id: "torts", royalty_percent: 20, authors: [Author { name: "Ada" }] },
      Work { id: "tax", royalty_percent: 10, authors: [Author { name: "Ben" }] },
      Work {
        id: "wills",
        royalty_percent: 30,
        authors: [Author { name: "Cy", parts: 2 }, Author { name: "Ada" }],
      },
    ],
    collections: [
      Collection { id: "all", works: ["wills", "torts", "tax"] },
      Collection { id: "estates", works: ["wills", "tax"] },
    ],
    subscriptions: [subscription("Small", "estates", 100), subscription("Big", "all", 1000)],
  }
}

// A view that's some minutes after the start of the first quarter.
pub fn view(firm: Name, work: Name, minute: Int = 0, reader: Name = "ann") -> View {
  View { firm, reader, work, at: first_quarter.first_day.start_of_day() + 1m * minute }
}

pub fn log_of(views: [View]) -> ReadingLog {
  var log = ReadingLog.new()
  for each in views { log.record(each) }
  log
}
