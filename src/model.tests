// Compares whole settlements with a slow, plain model, which works in cents and shares no logic
// with the library. There are few names, so that they often meet.
import arrays
import random
import time
import ./allocation { Allocation, Share }
import ./catalog { Catalog }
import ./money { Money }
import ./payout { Payment, Payout }
import ./reading { View }
import ./samples { first_quarter, log_of, subscription }
import ./settlement { settle }
import ./tally { Tally, Unsubscribed }
import ./terms { Author, Collection, Fallback, Percent, Period, Rate, Subscription, Terms, Work }

type Firm = big | small | third
type Reader = ann | bob
type Book = wills | tax | torts | crime | land  // These aren't in order, and may have no contract.
type Shelf = general | estates | litigation
type Person = cy | ada | ben | dee
type Cents = Int where 0 <= it <= 1_000_000
type Parts = Int where 1 <= it <= 1000
type Days = Int where 0 <= it <= 800
type Credits = List<(Person, Parts)> where it.size > 0

data Contract { book: Book, percent: Percent, minimum: Cents?, credits: Credits }

// A view is placed near one end of the period, and often a whole number of windows from it, so that
// it falls on a boundary, or a microsecond to either side.
data Visit { firm: Firm, book: Book, reader: Reader, edge: Edge, offset: Offset, nudge: Nudge }

type Edge = start | end
type Offset = minutes(Minutes) | windows(Windows)
type Minutes = Int where -200 <= it <= 200
type Windows = Int where -2 <= it <= 2
type Nudge = Int where -1 <= it <= 1

data Scene {
  days_until_first: Days,
  days_until_last: Days,
  window_minutes: u16,
  fallback: Fallback,
  contracts: List<Contract>,
  shelves: [List<Book>; 3],
  fees: List<(Firm, Shelf, Cents)>,
  visits: List<Visit>,
}

fn pick<T: Copy>(edit rng: random.Rng, choices: [T]) -> T { choices[rng.below(choices.size)] }

// A generated Scene is usually sparse. In this one, most works have several authors and readers,
// and the minimums are about as large as the royalties, so that several works fund several others.
fn crowded_scene(seed: u64) -> Scene {
  var rng = random.new(seed)
  Scene {
    days_until_first: rng.below(800),
    days_until_last: pick(edit rng, [0, 30, 89]),
    window_minutes: u16(rng.below(120)),
    fallback: pick(edit rng, Fallback.all),
    contracts: List.filled_by(8, _ => Contract {
      book: pick(edit rng, Book.all),
      percent: Rate.units(rng.below(1_000_001)),
      minimum: rng.below(pick(edit rng, [1, 100_000, 1_000_000])),
      credits: List.filled_by(5, _ => (pick(edit rng, Person.all), 1 + rng.below(5))),
    }),
    shelves: arrays.map([8, 4, 2], size => List.filled_by(size, _ => pick(edit rng, Book.all))),
    fees: List.filled_by(
      6,
      _ => (pick(edit rng, Firm.all), pick(edit rng, Shelf.all), rng.below(1_000_000)),
    ),
    visits: List.filled_by(rng.below(100), _ => Visit {
      firm: pick(edit rng, Firm.all),
      book: pick(edit rng, Book.all),
      reader: pick(edit rng, Reader.all),
      edge: pick(edit rng, Edge.all),
      offset: if rng.below(2) == 0 {
        :minutes(rng.below(401) - 200)
      } else {
        :windows(rng.below(5) - 2)
      },
      nudge: rng.below(3) - 1,
    }),
  }
}

fn Scene.period(self) -> Period {
  first_day = first_quarter.first_day.plus_days(@days_until_first) else panic("that's a date")
  last_day = first_day.plus_days(@days_until_last) else panic("that's a date")
  Period { first_day, last_day }
}

fn Contract.work(self) -> Work {
  var authors = List<Author>()
  for (person, parts) in @credits {
    authors.retain(other => other.name != person.name)
    authors.push(Author { name: person.name, parts })
  }

  Work { id: @book.name, royalty_percent: @percent, minimum: Money.units(@minimum else 0), authors }
}

// Leaves out what `Catalog.new` would refuse: repeats, and names that aren't defined.
fn Scene.terms(self) -> Terms {
  var works = List<Work>(), collections = List<Collection>(), subscriptions = List<Subscription>()
  for contract in @contracts {
    works.retain(other => other.id != contract.book.name)
    works.push(contract.work())
  }

  for shelf in Shelf.all {
    books = @shelves[Int(shelf)].filter(book => works.any(work => work.id == book.name))
    if books.is_empty() { continue }
    collections.push(Collection { id: shelf.name, works: books.map(book => book.name) })
  }

  for (firm, shelf, cents) in @fees {
    if not collections.any(collection => collection.id == shelf.name) { continue }
    subscriptions.retain(other => other.firm != firm.name or other.collection != shelf.name)
    subscriptions.push(subscription(firm.name, shelf.name, Money.units(cents)))
  }

  Terms {
    period: @period(),
    repeat_window_minutes: @window_minutes,
    fallback: @fallback,
    works,
    collections,
    subscriptions,
  }
}

fn Scene.moment_of(self, visit: Visit) -> Moment {
  edge = match visit.edge {
    :start => @period().first_day.start_of_day()
    :end => @period().last_day.start_of_day() + 24h
  }

  minutes: Int = match visit.offset {
    :minutes(count) => count
    :windows(count) => count * Int(@window_minutes)
  }

  edge + 1m * minutes + 1us * visit.nudge
}

fn Scene.views(self) -> List<View> {
  @visits.map(visit => View {
    firm: visit.firm.name,
    reader: visit.reader.name,
    work: visit.book.name,
    at: @moment_of(visit),
  })
}

fn is_in_period(terms: Terms, seen: View) -> Bool {
  terms.period.first_day <= time.date(seen.at) <= terms.period.last_day
}

fn model_uses(terms: Terms, views: [View], firm: Str, work: Str) -> Int {
  window = Duration.from_seconds(60 * terms.repeat_window_minutes)
  own = Set.of(views.filter(seen => seen.firm == firm and seen.work == work))
  own.count(seen => {
    is_in_period(terms, seen)
      and not own.any(
        other => other.reader == seen.reader and seen.at - window <= other.at < seen.at
      )
  })
}

fn covers(terms: Terms, sold: Subscription, work: Str) -> Bool {
  terms.collections.any(shelf => shelf.id == sold.collection and shelf.works.any(id => id == work))
}

// Rounds down, and then hands out a cent at a time to whoever is owed the most.
fn model_split(cents: Int, weights: [Int]) -> List<Int> {
  whole = weights.sum()
  if cents == 0 { return weights.map(_ => 0) }

  var shares = weights.map(weight => cents * weight / whole)
  while shares.sum() < cents {
    owed = List.filled_by(weights.size, i => cents * weights[i] - shares[i] * whole)
    neediest = owed.find_where(amount => amount == owed.max()) else panic("there's a weight")
    shares[neediest] += 1
  }

  shares
}

fn model_allocation(terms: Terms, views: [View], sold: Subscription) -> Allocation {
  var shares = terms.works.filter(work => covers(terms, sold, work.id)).map(work => Share {
    work: work.id,
    uses: model_uses(terms, views, sold.firm, work.id),
    amount: 0,
  })

  is_used = shares.any(share => share.uses > 0)
  fallback: Fallback? = if is_used { none } else { terms.fallback }
  if fallback == :publisher_keeps {
    return Allocation { subscription: sold, fallback, shares: [], unallocated: sold.fee }
  }

  if is_used { shares.retain(share => share.uses > 0) }
  weights = shares.map(share => if is_used { share.uses } else { 1 })
  for i, cents in model_split(sold.fee.units, weights) { shares[i].amount = Money.units(cents) }
  Allocation { subscription: sold, fallback, shares, unallocated: 0 }
}

fn model_tally(terms: Terms, views: [View]) -> Tally {
  var uses_by_work = Map<Text, Int>(), unsubscribed = List<Unsubscribed>()
  for work in terms.works { uses_by_work[work.id] = 0 }

  for (firm, work) in Set.of(views.map(seen => (seen.firm, seen.work))).keys().sorted() {
    count = model_uses(terms, views, firm, work)
    if terms.subscriptions.any(sold => sold.firm == firm and covers(terms, sold, work)) {
      uses_by_work[work] += count
    } else if count > 0 {
      unsubscribed.push(Unsubscribed { firm, work, uses: count })
    }
  }

  views_in_period = views.count(seen => is_in_period(terms, seen))
  views_outside_period = views.size - views_in_period
  Tally { views_in_period, views_outside_period, uses_by_work, unsubscribed }
}

fn model_royalties(earned: [Int], minimums: [Int]) -> List<Int> {
  if minimums.sum() >= earned.sum() { return copy minimums }

  raised = List.filled_by(earned.size, i => max(earned[i], minimums[i]))
  spare = List.filled_by(earned.size, i => raised[i] - minimums[i])
  cuts = model_split(raised.sum() - earned.sum(), spare)
  List.filled_by(earned.size, i => raised[i] - cuts[i])
}

fn expect_payout(payout: Payout, terms: Terms, revenue: [Int]) {
  earned = List.filled_by(
    revenue.size,
    i => (revenue[i] * terms.works[i].royalty_percent.units + 500_000) / 1_000_000,
  )
  royalties = model_royalties(earned, terms.works.map(work => work.minimum.units))

  var authors = Map<Text, Money>()
  for i, work in terms.works {
    var payments = List<Payment>()
    for j, cents in model_split(royalties[i], work.authors.map(author => Int(author.parts))) {
      payments.push(Payment { author: work.authors[j].name, amount: Money.units(cents) })
      authors.get_or_insert(work.authors[j].name, 0) += Money.units(cents)
    }

    expect payout.works[i].payments == payments
  }

  expect payout.works.map(line => line.revenue.units) == revenue
  expect payout.works.map(line => line.earned.units) == earned
  expect payout.works.map(line => line.paid.units) == royalties
  expect payout.authors == authors
  expect payout.publisher.units == terms.subscriptions.sum(sold => sold.fee.units) - royalties.sum()
  expect payout.publisher_top_up.units == royalties.sum() - earned.sum()
}

fn expect_match(scene: Scene) {
  var terms = scene.terms()
  views = scene.views()
  settlement = settle(Catalog.new(terms), log_of(views))

  // A settlement lists these by name, and an odd cent goes to the first.
  terms.works.sort_by(work => work.id[..])
  terms.subscriptions.sort_by(sold => (sold.firm[..], sold.collection[..]))

  allocations = terms.subscriptions.map(sold => model_allocation(terms, views, sold))
  tally = model_tally(terms, views)
  expect settlement.period == terms.period
  expect settlement.allocations == allocations
  expect settlement.tally == tally

  shares = allocations.flat_map(allocation => allocation.shares)
  revenue = terms.works.map(work => {
    shares.filter(share => share.work == work.id).sum(share => share.amount.units)
  })

  expect_payout(settlement.payout, terms, revenue)

  weights = terms.works.map(work => tally.uses_by_work[work.id])
  pooled_revenue = if weights.sum() == 0 { revenue } else { model_split(revenue.sum(), weights) }
  expect_payout(settlement.pooled, terms, pooled_revenue)
}

test "a settlement matches the model" (scene: Scene) { expect_match(scene) }

test "a crowded settlement matches the model" (seed: u64) { expect_match(crowded_scene(seed)) }

test "the order of the input changes nothing" (scene: Scene) {
  var backward = scene.terms()
  backward.works.reverse()
  backward.collections.reverse()
  backward.subscriptions.reverse()
  for edit collection in backward.collections { collection.works.reverse() }

  expect settle(Catalog.new(backward), log_of(scene.views().reversed()))
    == settle(Catalog.new(scene.terms()), log_of(scene.views()))
}

test "a log that's loaded twice pays the same" (scene: Scene) {
  (catalog, views) = (Catalog.new(scene.terms()), scene.views())
  expect settle(catalog, log_of(views + views)).payout == settle(catalog, log_of(views)).payout
}
