// Calls the library directly, with no files. Two firms pay the same, and one reads far more.
import royalties { settle }
import time
import royalties/catalog { Catalog }
import royalties/reading { ReadingLog, View }
import royalties/terms { Author, Collection, Period, Subscription, Terms, Work }

const january = Period {
  first_day: time.Date { year: 2026, month: 1, day: 1 },
  last_day: time.Date { year: 2026, month: 1, day: 31 },
}

fn main() {
  catalog = Catalog.new(Terms {
    period: january,
    works: [
      Work { id: "mergers", royalty_percent: 20, authors: [Author { name: "Brandt" }] },
      Work { id: "probate", royalty_percent: 20, authors: [Author { name: "Chen" }] },
    ],
    collections: [Collection { id: "complete", works: ["mergers", "probate"] }],
    subscriptions: [
      Subscription { firm: "Goliath", collection: "complete", fee: 1000 },
      Subscription { firm: "Hart", collection: "complete", fee: 1000 },
    ],
  })

  start = january.first_day.start_of_day()
  var log = ReadingLog.new()
  log.record(View { firm: "Hart", reader: "joy", work: "probate", at: start })
  for hour in 0..99 {
    log.record(View { firm: "Goliath", reader: "ann", work: "mergers", at: start + 1h * hour })
  }

  settlement = settle(catalog, log)
  for author, paid in settlement.payout.authors {
    Console.print("{author} gets {paid}, or {settlement.pooled.authors[author]} if pooled")
  }
}
