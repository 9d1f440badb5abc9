// The library's entry point: `settle` turns a period's fees and reading into payments.

pub module

import ./allocation { Allocation, Share, allocate }
import ./catalog { Catalog }
import ./money { Money }
import ./payout { Payout, honors, pay }
import ./reading { ReadingLog }
import ./terms { Period, Work }

pub data Settlement {
  period: Period,
  fees: Money,
  allocations: List<Allocation>,  // One for each subscription.
  payout: Payout,
}

pub fn settle(catalog: Catalog, log: ReadingLog) -> Settlement {
  // Author payments and the publisher's share add up to the fees, to the cent.
  claim result.fees == catalog.subscriptions.sum(subscription => subscription.fee)
  claim result.payout.authors.values().sum() + result.payout.publisher == result.fees

  // Every work's authors get at least its minimum.
  claim result.payout.works.size == catalog.works.size
  claim every i, line in result.payout.works { honors(line, catalog.works[i]) }

  allocations = allocate_all(catalog, log)
  revenue = revenue_by_work(catalog.works, allocations)
  unallocated = allocations.sum(allocation => allocation.unallocated)

  Settlement {
    period: catalog.period,
    fees: catalog.subscriptions.sum(subscription => subscription.fee),
    allocations,
    payout: pay(catalog.works, revenue, unallocated),
  }
}

fn allocate_all(catalog: Catalog, log: ReadingLog) -> List<Allocation> {
  claim result.sum(each => each.allocated()) + result.sum(each => each.unallocated)
    == catalog.subscriptions.sum(subscription => subscription.fee)

  catalog.subscriptions.map(each => allocate(catalog, each, log.firms.get(each.firm)))
}

fn revenue_by_work(works: [Work], allocations: [Allocation]) -> List<Money> {
  claim result.size == works.size
  claim result.sum() == allocations.sum(each => each.allocated())

  var positions = Map<Text, Size>()
  for position, work in works { positions[work.id] = position }

  var revenue = List.filled(works.size, Money(0))
  for allocation in allocations {
    for share in allocation.shares { revenue[positions[share.work]] += share.amount }
  }

  revenue
}
