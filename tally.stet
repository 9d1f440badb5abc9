// Counts the reading of all firms together, along with the reading that earned nothing.

pub module

import ./catalog { Catalog }
import ./reading { ReadingLog }

pub data Tally {
  views_in_period: Int,
  views_outside_period: Int,
  uses_by_work: Map<Text, Int>,  // Has every work. A use under two subscriptions counts once.
  unsubscribed: List<Unsubscribed>,
}

// Uses that none of the firm's subscriptions covers. They may be a trial, or a misspelled name.
pub data Unsubscribed { firm: Text, work: Text, uses: Int }

pub fn Tally.of(catalog: Catalog, log: ReadingLog) -> Tally {
  subscriptions_by_firm = catalog.subscriptions.group_by(subscription => subscription.firm)
  var uses_by_work = Map<Text, Int>(), unsubscribed = List<Unsubscribed>()
  for work in catalog.works { uses_by_work[work.id] = 0 }

  for firm, reading in log.firms {
    var covered = Set<Text>()
    if subscriptions_by_firm.get(firm) is some(subscriptions) {
      for each in subscriptions {
        covered.add_all(reading.works_among(catalog.contents(each.collection)))
      }
    }

    for work, views in reading.works {
      count = views.count_uses(catalog.period, catalog.repeat_window)
      if covered.has(work) {
        uses_by_work[work] += count
      } else if count > 0 {
        unsubscribed.push(Unsubscribed { firm, work, uses: count })
      }
    }
  }

  Tally {
    views_in_period: log.count_views(at => catalog.period.includes(at)),
    views_outside_period: log.count_views(at => not catalog.period.includes(at)),
    uses_by_work,
    unsubscribed: unsubscribed.sorted_by(each => (each.firm[..], each.work[..])),
  }
}
