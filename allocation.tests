import ./reading { View }
import ./samples { log_of, small_terms, subscription, view }
import ./terms { Terms }

// Small pays 100.01 for tax and wills.
fn small_firms_fee(views: [View], fallback: Fallback = :spread_evenly) -> Allocation {
  catalog = Catalog.new(Terms { ..small_terms(), fallback })
  log = log_of(views)
  allocate(catalog, subscription("Small", "estates", 100.01), log.firms.get("Small"))
}

fn share(work: Text, count: Int, amount: Money) -> Share { Share { work, uses: count, amount } }

test "a fee follows uses, and not views" {
  views = [0, 1, 2, 3, 60, 120].map(minute => view("Small", "wills", minute))
  allocation = small_firms_fee(views + [view("Small", "tax")])
  expect allocation.shares == [share("tax", 1, 25.00), share("wills", 3, 75.01)]
  expect allocation.fallback is none
}

test "one use takes the whole fee" {
  expect small_firms_fee([view("Small", "wills")]).shares == [share("wills", 1, 100.01)]
}

test "in a tie, the odd cent goes to the first id, whichever was read first" {
  expect small_firms_fee([view("Small", "wills"), view("Small", "tax", 5)]).shares
    == [share("tax", 1, 50.01), share("wills", 1, 50.00)]
}

test "reading by another firm, or outside the collection or period, leaves it unused" {
  views = [each(view("Big", "tax"), view("Small", "torts"), view("Small", "tax", -1))]

  spread = small_firms_fee(views)
  expect spread.shares == [share("tax", 0, 50.01), share("wills", 0, 50.00)]
  expect spread.fallback == :spread_evenly and spread.unallocated == 0

  kept = small_firms_fee(views, :publisher_keeps)
  expect kept.shares.is_empty()
  expect kept.fallback == :publisher_keeps and kept.unallocated == 100.01
}
