// Compares whole settlements with a slow, plain model, which works in cents and shares no logic
// with the library. There are few names, so that they often meet.
import ./catalog { Catalog }
import ./money { Money }
import ./payout { Payout }
import ./reading { View }
import ./samples { log_of, small_terms, subscription, view }
import ./settlement { settle }
import ./terms { Fallback, Rate, Subscription, Terms }

type Firm = big | small | third
type Book = tax | torts | wills | unknown
type Shelf = all_works | estates
type Minute = Int where -40 <= it <= 200
type Cents = Int where 0 <= it <= 1_000_000
type WholePercent = Int where 0 <= it <= 100

data Contract { percent: WholePercent, minimum: Cents? }

data Scene {
  fallback: Fallback,
  contracts: [Contract; 3],
  fees: List<(Firm, Shelf, Cents)>,
  visits: List<(Firm, Book, Minute, Bool)>,
}

// The works are in order of their ids, as they are in a settlement.
fn Scene.terms(self) -> Terms {
  var terms = Terms { ..small_terms(), fallback: @fallback, subscriptions: [] }
  terms.works.sort_by(work => work.id[..])
  for i, contract in @contracts {
    terms.works[i].royalty_percent = Rate(contract.percent)
    terms.works[i].minimum = Money.units(contract.minimum else 0)
  }

  for (firm, shelf, cents) in @fees {
    collection = terms.collections[Int(shelf)].id
    terms.subscriptions.retain(other => other.firm != firm.name or other.collection != collection)
    terms.subscriptions.push(subscription(firm.name, collection, Money.units(cents)))
  }

  terms
}

fn Scene.views(self) -> List<View> {
  @visits.map(((firm, book, minute, is_ann)) => {
    view(firm.name, book.name, minute, if is_ann { "ann" } else { "bob" })
  })
}

fn model_uses(terms: Terms, views: [View], firm: Str, work: Str) -> Int {
  own = Set.of(views.filter(seen => seen.firm == firm and seen.work == work))
  own.count(seen => {
    seen.at >= terms.period.first_day.start_of_day()
      and not own.any(other => other.reader == seen.reader and seen.at - 30m <= other.at < seen.at)
  })
}

fn covers(terms: Terms, sold: Subscription, work: Str) -> Bool {
  terms.collections.any(shelf => shelf.id == sold.collection and shelf.works.any(id => id == work))
}

// Rounds down, and then hands out a cent at a time to whoever is owed the most.
fn model_split(cents: Int, weights: [Int]) -> List<Int> {
  whole = weights.sum()
  if cents == 0 { return weights.map(_ => 0) }

  var shares = weights.map(weight => cents * weight / whole)
  while shares.sum() < cents {
    owed = List.filled_by(weights.size, i => cents * weights[i] - shares[i] * whole)
    neediest = owed.find_where(amount => amount == owed.max()) else panic("there's a weight")
    shares[neediest] += 1
  }

  shares
}

fn model_revenue(terms: Terms, views: [View]) -> List<Int> {
  var revenue = terms.works.map(_ => 0)
  for sold in terms.subscriptions {
    var weights = terms.works.map(work => {
      if covers(terms, sold, work.id) { model_uses(terms, views, sold.firm, work.id) } else { 0 }
    })

    if weights.sum() == 0 {
      if terms.fallback is :publisher_keeps { continue }
      weights = terms.works.map(work => if covers(terms, sold, work.id) { 1 } else { 0 })
    }

    for i, cents in model_split(sold.fee.units, weights) { revenue[i] += cents }
  }

  revenue
}

fn model_pooled_revenue(terms: Terms, views: [View]) -> List<Int> {
  weights = terms.works.map(work => {
    firms = terms.subscriptions.filter(sold => covers(terms, sold, work.id)).map(sold => sold.firm)
    Set.of(firms).keys().sum(firm => model_uses(terms, views, firm, work.id))
  })

  revenue = model_revenue(terms, views)
  if weights.sum() == 0 { revenue } else { model_split(revenue.sum(), weights) }
}

fn model_royalties(scene: Scene, revenue: [Int]) -> List<Int> {
  earned = List.filled_by(3, i => (revenue[i] * scene.contracts[i].percent + 50) / 100)
  minimums = List.filled_by(3, i => Int(scene.contracts[i].minimum else 0))
  if minimums.sum() >= earned.sum() { return minimums }

  raised = List.filled_by(3, i => max(earned[i], minimums[i]))
  cuts = model_split(raised.sum() - earned.sum(), List.filled_by(3, i => raised[i] - minimums[i]))
  List.filled_by(3, i => raised[i] - cuts[i])
}

fn expect_payout(payout: Payout, scene: Scene, revenue: [Int]) {
  terms = scene.terms()
  royalties = model_royalties(scene, revenue)
  var authors = Map<Text, Money>()
  for i, work in terms.works {
    for j, cents in model_split(royalties[i], work.authors.map(author => Int(author.parts))) {
      authors.get_or_insert(work.authors[j].name, 0) += Money.units(cents)
    }
  }

  expect payout.works.map(line => line.revenue.units) == revenue
  expect payout.works.map(line => line.paid.units) == royalties
  expect payout.authors == authors
  expect payout.publisher.units == terms.subscriptions.sum(sold => sold.fee.units) - royalties.sum()
}

test "a settlement matches the model" (scene: Scene) {
  (terms, views) = (scene.terms(), scene.views())
  settlement = settle(Catalog.new(terms), log_of(views))
  expect_payout(settlement.payout, scene, model_revenue(terms, views))
  expect_payout(settlement.pooled, scene, model_pooled_revenue(terms, views))
}

test "the order of the input changes nothing" (scene: Scene) {
  var backward = scene.terms()
  backward.works.reverse()
  backward.subscriptions.reverse()
  for edit collection in backward.collections { collection.works.reverse() }

  expect settle(Catalog.new(backward), log_of(scene.views().reversed()))
    == settle(Catalog.new(scene.terms()), log_of(scene.views()))
}

test "a log that's loaded twice pays the same" (scene: Scene) {
  (catalog, views) = (Catalog.new(scene.terms()), scene.views())
  expect settle(catalog, log_of(views + views)).payout == settle(catalog, log_of(views)).payout
}
