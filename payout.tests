import ./money { Amount }
import ./samples { small_terms }

// The works are torts at 20%, tax at 10% and wills at 30%, in that order.
fn payout_with(revenue: [Money], wills_minimum: Amount = 0, unallocated: Money = 0) -> Payout {
  var terms = small_terms()
  terms.works[2].minimum = wills_minimum
  pay(terms.works, revenue, unallocated)
}

fn Payout.ada_ben_and_cy(self) -> List<Money> { ["Ada", "Ben", "Cy"].map(name => @authors[name]) }

test "authors get their parts of each royalty, and the publisher the rest" {
  payout = payout_with([1000, 500, 100], unallocated: 7)
  expect payout.works.map(line => line.paid) == [200, 50, 30]
  expect payout.ada_ben_and_cy() == [210, 50, 20]
  expect payout.publisher == 1327
}

test "a guarantee that the other works can fund costs the publisher nothing" {
  payout = payout_with([1000, 500, 100], wills_minimum: 90)
  expect payout.works.map(line => line.contribution) == [48, 12, 0]
  expect payout.works.map(line => line.top_up) == [0, 0, 60]
  expect payout.ada_ben_and_cy() == [182, 38, 60]
  expect payout.publisher == 1320 and payout.publisher_top_up == 0
}

test "a guarantee is paid even if it's more than the fees" {
  payout = payout_with([100, 0, 0], wills_minimum: 300)
  expect payout.ada_ben_and_cy() == [100, 0, 200]
  expect payout.publisher == -200 and payout.publisher_top_up == 280
}

test "a royalty is rounded to the nearest cent, and a half goes up" {
  expect royalty_on(0.05, 10) == 0.01
  expect royalty_on(0.04, 10) == 0
  expect royalty_on(1000, 33.3333) == 333.33
  expect royalty_on(92_233_720_368_547_758.07, 100) == 92_233_720_368_547_758.07
}

test "in a tie, the odd cent goes to the author who's named first" {
  expect divide_among([Author { name: "Zoe" }, Author { name: "Al" }], 0.01)
    == [Payment { author: "Zoe", amount: 0.01 }, Payment { author: "Al", amount: 0 }]
}
