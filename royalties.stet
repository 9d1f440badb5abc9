// The library's entry point: `settle` turns a period's fees and reading into payments.

pub module

import json { Json }
import ./allocation { Allocation, allocate }
import ./catalog { Catalog }
import ./money { Money, is_proportional, split }
import ./payout {
  Payout, honors, pay, takes_in_proportion, takes_only_what_is_needed, totals_match_payments,
}
import ./reading { ReadingLog }
import ./tally { Tally }
import ./terms { Period, Work }

pub data Settlement {
  period: Period,
  fees: Money,
  allocations: List<Allocation>,  // One for each subscription.
  tally: Tally,
  payout: Payout,  // What's owed.
  pooled: Payout,  // What would be owed if all readers were pooled. It's only for comparison.
}

pub Settlement is Json

pub fn settle(catalog: Catalog, log: ReadingLog) -> Settlement {
  // Author payments and the publisher's share add up to the fees, to the cent.
  claim result.fees == catalog.subscriptions.sum(subscription => subscription.fee)
  claim result.payout.authors.values().sum() + result.payout.publisher == result.fees
  claim result.pooled.authors.values().sum() + result.pooled.publisher == result.fees

  // Every work's own authors get what its contract says, and at least its minimum.
  claim result.payout.works.size == catalog.works.size
  claim every i, line in result.payout.works { honors(line, catalog.works[i]) }
  claim totals_match_payments(result.payout)
  claim takes_only_what_is_needed(result.payout)
  claim takes_in_proportion(result.payout.works)

  // Each fee is divided by the reading of the firm that paid it, and by nobody else's.
  claim result.allocations.size == catalog.subscriptions.size
  claim every i, each in catalog.subscriptions {
    result.allocations[i] == allocate(catalog, each, log.firms.get(each.firm))
  }

  // A work's revenue is just its shares of those fees.
  claim every line in result.payout.works {
    line.revenue == result.allocations.sum(allocation => allocation.amount_for(line.work))
  }

  // The pooled comparison applies the same contracts and guarantees.
  claim result.pooled.works.size == catalog.works.size
  claim every i, line in result.pooled.works { honors(line, catalog.works[i]) }
  claim totals_match_payments(result.pooled)
  claim takes_only_what_is_needed(result.pooled)
  claim takes_in_proportion(result.pooled.works)

  // It divides the same revenue by the tally's uses.
  claim is_pool_of(
    result.pooled.works.map(line => line.revenue),
    result.payout.works.map(line => line.revenue),
    catalog.works.map(work => result.tally.uses_by_work.get(work.id) else 0),
  )

  claim result.period == catalog.period

  allocations = allocate_all(catalog, log)
  revenue = revenue_by_work(catalog.works, allocations)
  unallocated = allocations.sum(allocation => allocation.unallocated)
  tally = Tally.of(catalog, log)
  pooled_revenue = pool(revenue, catalog.works.map(work => tally.uses_by_work[work.id]))

  Settlement {
    period: catalog.period,
    fees: catalog.subscriptions.sum(subscription => subscription.fee),
    allocations,
    tally,
    payout: pay(catalog.works, revenue, unallocated),
    pooled: pay(catalog.works, pooled_revenue, unallocated),
  }
}

// Before guarantees, a firm's reading moves only that firm's money: however two logs differ, a firm
// that read the same in both has its fees divided the same way.
pub proof fn reading_moves_only_own_money(
  catalog: Catalog,
  a: ReadingLog,
  b: ReadingLog,
  at: Size,
) {
  require at < catalog.subscriptions.size

  spec firm = catalog.subscriptions[at].firm

  require identical(a.firms.get(firm), b.firms.get(firm))

  claim if settle(catalog, a) returns first {
    if settle(catalog, b) returns second { first.allocations[at] == second.allocations[at] }
  }
}

// Whether `pooled` is all of `revenue`, in proportion to the uses, or just `revenue` if there are
// none.
pub spec fn is_pool_of(pooled: [Money], revenue: [Money], use_counts: [Int]) -> Bool {
  if use_counts.all(count => count == 0) { return pooled == revenue }

  pooled.size == use_counts.size and pooled.sum() == revenue.sum() and every i, amount in pooled {
    is_proportional(amount, revenue.sum(), use_counts[i], use_counts.sum())
  }
}

// Puts the money that reached works in one pot, and divides it by everyone's uses. With no uses at
// all, there's nothing to go by but the fallback, so it stays where it is.
fn pool(revenue: [Money], use_counts: [Int]) -> List<Money> {
  claim result.sum() == revenue.sum()
  claim is_pool_of(result, revenue, use_counts)

  if use_counts.all(count => count == 0) { return copy revenue }
  split(revenue.sum(), use_counts)
}

fn allocate_all(catalog: Catalog, log: ReadingLog) -> List<Allocation> {
  claim result.sum(each => each.allocated()) + result.sum(each => each.unallocated)
    == catalog.subscriptions.sum(subscription => subscription.fee)

  catalog.subscriptions.map(each => allocate(catalog, each, log.firms.get(each.firm)))
}

fn revenue_by_work(works: [Work], allocations: [Allocation]) -> List<Money> {
  proved require works.all_distinct(work => work.id)

  claim result.size == works.size
  claim every i, work in works {
    result[i] == allocations.sum(each => each.amount_for(work.id))
  }

  claim result.sum() == allocations.sum(each => each.allocated())

  positions = positions_by_id(works)
  var revenue = List.filled(works.size, Money(0))
  for allocation in allocations { credit(edit revenue, positions, allocation) }

  revenue
}

fn positions_by_id(works: [Work]) -> Map<Text, Size> {
  proved require works.all_distinct(work => work.id)

  claim every position, work in works { result.get(work.id) == position }
  claim every id, position in result { position < works.size and works[position].id == id }

  var positions = Map<Text, Size>()
  for position, work in works { positions[work.id] = position }
  positions
}

fn credit(edit revenue: List<Money>, positions: Map<Text, Size>, allocation: Allocation) {
  proved require every a, i in positions {
    every b, j in positions { a == b or i != j }
  }

  claim revenue.size == old revenue.size
  claim revenue.sum() == (old revenue).sum() + allocation.allocated()
  claim every id, i in positions {
    if i < revenue.size { revenue[i] == (old revenue)[i] + allocation.amount_for(id) }
  }

  for share in allocation.shares { revenue[positions[share.work]] += share.amount }
}
