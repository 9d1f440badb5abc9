// Compares whole settlements with a slow, plain model, which works in cents and shares no logic
// with the library.
import time
import ./allocation { Allocation, Share }
import ./catalog { Catalog }
import ./money { Money }
import ./payout { Payment, Payout }
import ./reading { View }
import ./samples { log_of }
import ./scenes { Scene, crowded_scene }
import ./royalties { settle }
import ./tally { Tally, Unsubscribed }
import ./terms { Fallback, Subscription, Terms }

fn is_in_period(terms: Terms, seen: View) -> Bool {
  terms.period.first_day <= time.date(seen.at) <= terms.period.last_day
}

fn model_uses(terms: Terms, views: [View], firm: Str, work: Str) -> Int {
  window = Duration.from_seconds(60 * terms.repeat_window_minutes)
  own = Set.of(
    views.filter(seen => seen.firm == firm and seen.work == work and is_in_period(terms, seen))
  )
  own.count(seen => {
    not own.any(other => other.reader == seen.reader and seen.at - window <= other.at < seen.at)
  })
}

fn covers(terms: Terms, sold: Subscription, work: Str) -> Bool {
  terms.collections.any(shelf => shelf.id == sold.collection and shelf.works.any(id => id == work))
}

// Rounds down, and then hands out a cent at a time to whoever is owed the most.
fn model_split(cents: Int, weights: [Int]) -> List<Int> {
  whole = weights.sum()
  if cents == 0 { return weights.map(_ => 0) }

  var shares = weights.map(weight => cents * weight / whole)
  while shares.sum() < cents {
    owed = List.filled_by(weights.size, i => cents * weights[i] - shares[i] * whole)
    neediest = owed.find_where(amount => amount == owed.max()) else panic("there's a weight")
    shares[neediest] += 1
  }

  shares
}

fn model_allocation(terms: Terms, views: [View], sold: Subscription) -> Allocation {
  var shares = terms.works.filter(work => covers(terms, sold, work.id)).map(work => Share {
    work: work.id,
    uses: model_uses(terms, views, sold.firm, work.id),
    amount: 0,
  })

  is_used = shares.any(share => share.uses > 0)
  fallback: Fallback? = if is_used { none } else { terms.fallback }
  if fallback == :publisher_keeps {
    return Allocation { subscription: sold, fallback, shares: [], unallocated: sold.fee }
  }

  if is_used { shares.retain(share => share.uses > 0) }
  weights = shares.map(share => if is_used { share.uses } else { 1 })
  for i, cents in model_split(sold.fee.units, weights) { shares[i].amount = Money.units(cents) }
  Allocation { subscription: sold, fallback, shares, unallocated: 0 }
}

fn model_tally(terms: Terms, views: [View]) -> Tally {
  var uses_by_work = Map<Text, Int>(), unsubscribed = List<Unsubscribed>()
  for work in terms.works { uses_by_work[work.id] = 0 }

  for (firm, work) in Set.of(views.map(seen => (seen.firm, seen.work))).keys().sorted() {
    count = model_uses(terms, views, firm, work)
    if terms.subscriptions.any(sold => sold.firm == firm and covers(terms, sold, work)) {
      uses_by_work[work] += count
    } else if count > 0 {
      unsubscribed.push(Unsubscribed { firm, work, uses: count })
    }
  }

  views_in_period = views.count(seen => is_in_period(terms, seen))
  views_outside_period = views.size - views_in_period
  Tally { views_in_period, views_outside_period, uses_by_work, unsubscribed }
}

fn model_royalties(earned: [Int], minimums: [Int]) -> List<Int> {
  if minimums.sum() >= earned.sum() { return copy minimums }

  raised = List.filled_by(earned.size, i => max(earned[i], minimums[i]))
  spare = List.filled_by(earned.size, i => raised[i] - minimums[i])
  cuts = model_split(raised.sum() - earned.sum(), spare)
  List.filled_by(earned.size, i => raised[i] - cuts[i])
}

fn expect_payout(payout: Payout, terms: Terms, revenue: [Int]) {
  earned = List.filled_by(
    revenue.size,
    i => (revenue[i] * terms.works[i].royalty_percent.units + 500_000) / 1_000_000,
  )
  royalties = model_royalties(earned, terms.works.map(work => work.minimum.units))

  var authors = Map<Text, Money>()
  for i, work in terms.works {
    var payments = List<Payment>()
    for j, cents in model_split(royalties[i], work.authors.map(author => Int(author.parts))) {
      payments.push(Payment { author: work.authors[j].name, amount: Money.units(cents) })
      authors.get_or_insert(work.authors[j].name, 0) += Money.units(cents)
    }

    expect payout.works[i].payments == payments
  }

  expect payout.works.map(line => line.revenue.units) == revenue
  expect payout.works.map(line => line.earned.units) == earned
  expect payout.works.map(line => line.paid.units) == royalties
  expect payout.authors == authors
  expect payout.publisher.units == terms.subscriptions.sum(sold => sold.fee.units) - royalties.sum()
  expect payout.publisher_top_up.units == royalties.sum() - earned.sum()
}

fn expect_match(scene: Scene) {
  var terms = scene.terms()
  views = scene.views()
  settlement = settle(Catalog.new(terms), log_of(views))

  // A settlement lists these by name, and an odd cent goes to the first.
  terms.works.sort_by(work => work.id[..])
  terms.subscriptions.sort_by(sold => (sold.firm[..], sold.collection[..]))

  allocations = terms.subscriptions.map(sold => model_allocation(terms, views, sold))
  tally = model_tally(terms, views)
  expect settlement.period == terms.period
  expect settlement.allocations == allocations
  expect settlement.tally == tally

  shares = allocations.flat_map(allocation => allocation.shares)
  revenue = terms.works.map(work => {
    shares.filter(share => share.work == work.id).sum(share => share.amount.units)
  })

  expect_payout(settlement.payout, terms, revenue)

  weights = terms.works.map(work => tally.uses_by_work[work.id])
  pooled_revenue = if weights.sum() == 0 { revenue } else { model_split(revenue.sum(), weights) }
  expect_payout(settlement.pooled, terms, pooled_revenue)
}

test "a settlement matches the model" (scene: Scene) { expect_match(scene) }

test "a crowded settlement matches the model" (seed: u64) { expect_match(crowded_scene(seed)) }

test "the order of the input changes nothing" (scene: Scene) {
  var backward = scene.terms()
  backward.works.reverse()
  backward.collections.reverse()
  backward.subscriptions.reverse()
  for edit collection in backward.collections { collection.works.reverse() }

  expect settle(Catalog.new(backward), log_of(scene.views().reversed()))
    == settle(Catalog.new(scene.terms()), log_of(scene.views()))
}

test "views outside the period change no payment" (seed: u64) {
  scene = crowded_scene(seed)
  (catalog, views) = (Catalog.new(scene.terms()), scene.views())
  within_period = views.filter(seen => is_in_period(scene.terms(), seen))
  (whole, trimmed) = (settle(catalog, log_of(views)), settle(catalog, log_of(within_period)))
  expect whole.allocations == trimmed.allocations
  expect whole.payout == trimmed.payout and whole.pooled == trimmed.pooled
}

test "a log that's loaded twice pays the same" (scene: Scene) {
  (catalog, views) = (Catalog.new(scene.terms()), scene.views())
  expect settle(catalog, log_of(views + views)).payout == settle(catalog, log_of(views)).payout
}
