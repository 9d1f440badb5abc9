// Divides one subscription's fee among works.

pub module

import ./catalog { Catalog }
import ./money { Money, is_proportional, split }
import ./reading { FirmReading, WorkReading }
import ./terms { Fallback, Subscription }

// Where a fee went.
pub data Allocation {
  subscription: Subscription,
  fallback: Fallback?,  // The rule that was followed, if the subscription was unused.
  shares: List<Share>,
  unallocated: Money,  // What went to no work, and stays with the publisher.
}

pub data Share { work: Text, uses: Int, amount: Money }

data Usage { work: Text, uses: Int } where uses > 0

pub spec fn Allocation.allocated(self) -> Money { @shares.sum(share => share.amount) }

pub spec fn Allocation.amount_for(self, work: Text) -> Money {
  @shares.sum(share => if share.work == work { share.amount } else { 0 })
}

// The uses that a fee should go by.
pub spec fn sittings_in(views: WorkReading, catalog: Catalog) -> Int {
  views.sittings(catalog.period, catalog.repeat_window)
}

// Whether a fee stays with the publisher, or is spread over all of `contents`, as `rule` says.
pub spec fn Allocation.follows(self, rule: Fallback, contents: Set<Text>) -> Bool {
  @fallback == rule and match rule {
    :publisher_keeps => @shares.is_empty() and @unallocated == @subscription.fee
    :spread_evenly => @unallocated == 0
      and (every work in contents { @shares.any(share => share.work == work) })
      and every share in @shares {
        share.uses == 0 and is_proportional(share.amount, @subscription.fee, 1, contents.size)
      }
  }
}

// `reading` is that of the firm that paid, or none if it read nothing.
pub fn allocate(
  catalog: Catalog,
  subscription: Subscription,
  reading: read FirmReading?,
) -> Allocation {
  require catalog.collections.has(subscription.collection)

  claim result.subscription == subscription
  claim result.allocated() + result.unallocated == subscription.fee
  claim result.unallocated >= 0 and every share in result.shares { share.amount >= 0 }

  // Money never leaves the collection that it paid for.
  claim every share in result.shares { catalog.contents(subscription.collection).has(share.work) }

  // No work is paid twice from one fee.
  claim result.shares.all_distinct(share => share.work)

  // A fee that no use divides follows the rule that the terms chose.
  claim result.shares.any(share => share.uses > 0)
    or result.follows(catalog.fallback, catalog.contents(subscription.collection))
  claim (result.fallback is none) == result.shares.any(share => share.uses > 0)

  // Unless it's by the fallback, no money goes to a work that the firm didn't use.
  claim if result.fallback is none {
    every share in result.shares {
      reading is some(firm)
        and firm.works.get(share.work) is some(views)
        and share.uses == sittings_in(views, catalog)
        and share.uses > 0
    }
  }

  // Those works get the whole fee, in proportion to their uses.
  claim if result.fallback is none {
    result.unallocated == 0 and every share in result.shares {
      is_proportional(share.amount, subscription.fee, share.uses, result.shares.sum(s => s.uses))
    }
  }

  // Any work in the collection that the firm used has a share, and rules out the fallback.
  claim if reading is some(firm) {
    every work, views in firm.works {
      if catalog.contents(subscription.collection).has(work) and sittings_in(views, catalog) > 0 {
        result.fallback is none and result.shares.any(share => share.work == work)
      }
    }
  }

  // However views are collapsed, a work that the firm opened in the period is never left out.
  claim if reading is some(firm) {
    every work, views in firm.works {
      if catalog.contents(subscription.collection).has(work)
          and views.readers_in(catalog.period) > 0 {
        result.fallback is none and result.shares.any(share => share.work == work)
      }
    }
  }

  contents = catalog.contents(subscription.collection)
  firm = reading else return fall_back(subscription, contents, catalog.fallback)
  usage = usage_within(contents, firm, catalog)
  if usage.is_empty() { return fall_back(subscription, contents, catalog.fallback) }

  divide_by_uses(subscription, usage)
}

// The works among `contents` that the firm used in the period, in order of their ids.
fn usage_within(contents: Set<Text>, firm: FirmReading, catalog: Catalog) -> List<Usage> {
  claim result.all_distinct(used => used.work)
  claim every used in result {
    contents.has(used.work)
      and firm.works.get(used.work) is some(views)
      and used.uses == sittings_in(views, catalog)
  }

  claim every work, views in firm.works {
    if contents.has(work) and sittings_in(views, catalog) > 0 {
      result.any(used => used.work == work)
    }
  }

  claim every work, views in firm.works {
    if contents.has(work) and views.readers_in(catalog.period) > 0 {
      result.any(used => used.work == work)
    }
  }

  var usage = List<Usage>()
  viewed = firm.works_among(contents).keys()
  prove every work, _ in firm.works {
    if contents.has(work) { viewed.any(id => id == work) }
  }

  for at, work in viewed {
    // A Set has each item once, so no work can come up again.
    invariant usage.all_distinct(used => used.work)
      and usage.all(used => not viewed[at..].has(used.work))

    invariant every id, views in firm.works {
      if viewed[..at].any(earlier => earlier == id)
          and (sittings_in(views, catalog) > 0 or views.readers_in(catalog.period) > 0) {
        usage.any(used => used.work == id)
      }
    }

    count = uses_in(firm.works[work], catalog)
    if count > 0 { usage.push(Usage { work, uses: count }) }
  }

  usage.sorted_by(used => used.work[..])
}

fn uses_in(views: WorkReading, catalog: Catalog) -> Int {
  claim result == sittings_in(views, catalog)
  claim result >= views.readers_in(catalog.period)

  views.count_uses(catalog.period, catalog.repeat_window)
}

fn divide_by_uses(subscription: Subscription, usage: [Usage]) -> Allocation {
  claim result.allocated() == subscription.fee

  // Each work that was used gets its part of the fee, to within a cent.
  claim result.shares.size == usage.size
  claim every i, share in result.shares {
    share.work == usage[i].work
      and share.uses == usage[i].uses
      and is_proportional(share.amount, subscription.fee, share.uses, usage.sum(used => used.uses))
  }

  amounts = split(subscription.fee, usage.map(used => used.uses))
  shares = List.filled_by(usage.size, i => Share {
    work: usage[i].work,
    uses: usage[i].uses,
    amount: amounts[i],
  })

  Allocation { subscription, fallback: none, shares, unallocated: 0 }
}

// No rule here may follow what's popular, or other firms' reading would move this firm's money.
fn fall_back(subscription: Subscription, contents: Set<Text>, fallback: Fallback) -> Allocation {
  claim result.allocated() + result.unallocated == subscription.fee
  claim result.follows(fallback, contents)

  match fallback {
    :publisher_keeps => Allocation {
      subscription,
      fallback,
      shares: [],
      unallocated: subscription.fee,
    }
    :spread_evenly => {
      works = contents.keys()
      amounts = split(subscription.fee, List.filled(works.size, 1))
      shares =
        List.filled_by(works.size, i => Share { work: works[i], uses: 0, amount: amounts[i] })
      Allocation { subscription, fallback, shares, unallocated: 0 }
    }
  }
}
