import ./reading { View }
import ./samples { first_quarter, log_of, small_terms, subscription, view }
import ./statements
import ./terms { Terms }

fn settled(terms: Terms, views: [View]) -> Settlement { settle(Catalog.new(terms), log_of(views)) }

// For `small_terms`, the order is tax, torts and wills.
fn revenues(payout: Payout) -> List<Money> { payout.works.map(line => line.revenue) }

// Big uses torts 999 times, and Small uses wills once.
fn lopsided_views() -> List<View> {
  List.filled_by(999, hour => view("Big", "torts", hour * 60)) + [view("Small", "wills")]
}

test "a heavy user steers only its own fee" {
  settlement = settled(small_terms(), lopsided_views())
  expect settlement.fees == 1100
  expect revenues(settlement.payout) == [0, 1000, 100]
  expect settlement.payout.authors["Ada"] == 210 and settlement.payout.publisher == 870
}

test "a use counts under each of the firm's subscriptions that has the work" {
  var terms = small_terms()
  terms.subscriptions = [subscription("Big", "all", 900), subscription("Big", "estates", 100)]
  expect revenues(settled(terms, [view("Big", "tax")]).payout) == [1000, 0, 0]
  expect revenues(settled(terms, [view("Big", "torts")]).payout) == [50, 900, 50]
}

test "the publisher can keep an unused fee" {
  payout =
    settled(Terms { ..small_terms(), fallback: :publisher_keeps }, [view("Big", "tax")]).payout
  expect revenues(payout) == [1000, 0, 0]
  expect payout.publisher == 1000
}

test "a firm that was already reading when the period began pays for what it read" {
  across_midnight = [view("Small", "wills", -10), view("Small", "wills", 10)]
  expect revenues(settled(small_terms(), across_midnight).payout) == [333.34, 333.33, 433.33]

  once_a_day = Terms { ..small_terms(), repeat_window_minutes: 24 * 60, fallback: :publisher_keeps }
  every_day = List.filled_by(91, day => view("Small", "wills", (day - 1) * 24 * 60))
  expect revenues(settled(once_a_day, every_day).payout) == [0, 0, 100]
}

test "empty terms settle to nothing" {
  terms = Terms { period: first_quarter, works: [], collections: [], subscriptions: [] }
  settlement = settled(terms, [view("Big", "tax")])
  expect settlement.fees == 0 and settlement.payout.publisher == 0
}

test "in the pool, a heavy user steers everyone's fees" {
  pooled = settled(small_terms(), lopsided_views()).pooled
  expect revenues(pooled) == [0, 1098.90, 1.10]
  expect pooled.authors["Cy"] == 0.22
}

test "the pool honors the same guarantees" {
  var terms = small_terms()
  terms.works[2].minimum = 15
  settlement = settled(terms, lopsided_views())
  expect settlement.payout.works.map(line => line.paid) == [0, 200, 30]
  expect settlement.pooled.works.map(line => line.paid) == [0, 205.11, 15]
}

test "an unused fee joins the pool, unless the publisher keeps it" {
  views = [view("Big", "torts")]
  expect revenues(settled(small_terms(), views).pooled) == [0, 1100, 0]

  kept = Terms { ..small_terms(), fallback: :publisher_keeps }
  expect revenues(settled(kept, views).pooled) == [0, 1000, 0]
}

test "if nobody read anything, pooling changes nothing" {
  settlement = settled(small_terms(), [])
  expect settlement.pooled == settlement.payout
}

test "the largest values that the terms allow don't overflow" {
  var terms = small_terms()
  terms.period.last_day.year = 9999
  terms.repeat_window_minutes = 1 << 56
  terms.subscriptions = [subscription("Big", "all", 0)]
  terms.works[2].royalty_percent = 100
  for edit author in terms.works[2].authors { author.parts = Int.max_value() }

  most = Money.units(Int.max_value())
  if each(true, false) { terms.subscriptions[0].fee = most } else { terms.works[2].minimum = most }

  settlement = settled(terms, [view("Big", "wills"), view("Big", "wills", 4_000_000_000)])
  expect settlement.tally.uses_by_work["wills"] == 1
  expect settlement.payout.authors.values().sum() == most
  expect statements.summary(settlement).contains("92,233,720,368,547,758.07")
}
