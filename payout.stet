// Applies the contracts to what the works brought in, and says what each party gets.

pub module

import ./guarantees { Royalty }
import ./money { Money, is_proportional, split }
import ./terms { Author, Percent, Rate, Work }

pub data Payout {
  works: List<WorkPayout>,
  authors: Map<Text, Money>,
  publisher: Money,         // This is negative if the guarantees cost more than the fees.
  publisher_top_up: Money,  // What the publisher put toward guarantees. It's already deducted.
}

pub data WorkPayout {
  work: Text,
  revenue: Money,  // The work's part of the fees.
  earned: Money,   // The royalty on that, before guarantees.
  minimum: Money,
  top_up: Money,        // What it received, to reach its minimum.
  contribution: Money,  // What it gave toward other works' minimums.
  paid: Money,
  payments: List<Payment>,
}

pub data Payment { author: Text, amount: Money }

// `revenue` has an amount for each work, and `unallocated` is the fees that went to none.
pub fn pay(works: [Work], revenue: [Money], unallocated: Money) -> Payout {
  require revenue.size == works.size

  // The publisher's share is worked out by itself, and isn't just whatever makes this balance.
  claim result.authors.values().sum() + result.publisher == revenue.sum() + unallocated

  claim result.works.size == works.size
  claim every i, line in result.works { line.revenue == revenue[i] and honors(line, works[i]) }

  claim totals_match_payments(result)
  claim takes_only_what_is_needed(result)
  claim takes_in_proportion(result.works)

  royalties = List.filled_by(works.size, i => Royalty {
    earned: royalty_on(revenue[i], works[i].royalty_percent),
    minimum: works[i].minimum,
  })

  funding = guarantees.fund(royalties)
  lines = List.filled_by(
    works.size,
    i => pay_work(works[i], revenue[i], royalties[i], funding.contributions[i]),
  )

  // Money that moves between works cancels out, so authors gain only what the publisher adds.
  proof paid_in_total(lines)
  prove lines.sum(line => line.earned) == royalties.sum(royalty => royalty.earned)
  prove lines.sum(line => line.top_up) == royalties.sum(royalty => royalty.shortfall())
  prove lines.sum(line => line.contribution) == funding.contributions.sum()
  prove lines.sum(line => line.paid)
    == royalties.sum(royalty => royalty.earned) + funding.from_publisher

  prove takes_in_proportion(lines) by {
    prove every i, line in lines { line.spare_cents() == royalties[i].surplus().units }
    prove lines.sum(line => line.spare_cents()) == royalties.sum(royalty => royalty.surplus().units)
  }

  prove lines.sum(line => line.payments.sum(payment => payment.amount))
    == lines.sum(line => line.paid)
  prove lines.sum(line => line.minimum - line.earned)
    == royalties.sum(royalty => royalty.minimum - royalty.earned)

  retained = revenue.sum() - royalties.sum(royalty => royalty.earned)

  Payout {
    authors: total_by_author(lines),
    works: lines,
    publisher: retained + unallocated - funding.from_publisher,
    publisher_top_up: funding.from_publisher,
  }
}

// Whether a work earns its contract's percentage, gets its minimum, is topped up no further than
// that, and passes it all on to its own authors.
pub spec fn honors(line: WorkPayout, work: Work) -> Bool {
  line.work == work.id
    and is_percent_of(line.earned, line.revenue, work.royalty_percent)
    and line.minimum == work.minimum
    and line.paid == line.earned + line.top_up - line.contribution
    and line.paid >= work.minimum
    and line.top_up == max(work.minimum - line.earned, 0)
    and line.contribution >= 0
    and is_divided_among(line.payments, work.authors, line.paid)
}

// Whether `part` is that percentage of `whole`, to the nearest cent, with a half going up.
pub spec fn is_percent_of(part: Money, whole: Money, percent: Percent) -> Bool {
  all = Rate(100).units
  (2 * part.units - 1) * all <= 2 * whole.units * percent.units < (2 * part.units + 1) * all
}

// Whether all of `paid` goes to these authors and nobody else, each within a cent of their parts.
pub spec fn is_divided_among(payments: [Payment], authors: [Author], paid: Money) -> Bool {
  payments.size == authors.size
    and payments.sum(payment => payment.amount) == paid
    and every i, payment in payments {
      payment.author == authors[i].name
        and payment.amount >= 0
        and is_proportional(payment.amount, paid, authors[i].parts, authors.sum(each => each.parts))
    }
}

// Whether the totals name just the authors who have a payment, each with the sum of their payments.
pub spec fn totals_match_payments(payout: Payout) -> Bool {
  every author: Text {
    payout.authors.has(author) == payout.works.any(line => line.names(author))
      and (payout.authors.get(author) else 0) == payout.works.sum(line => line.paid_to(author))
  }
}

// Whether all that's taken goes to guarantees, and the publisher pays only as far as the minimums
// exceed what the works earned.
pub spec fn takes_only_what_is_needed(payout: Payout) -> Bool {
  payout.works.sum(line => line.contribution) + payout.publisher_top_up
      == payout.works.sum(line => line.top_up)
    and payout.publisher_top_up == max(payout.works.sum(line => line.minimum - line.earned), 0)
}

// Whether each work gives toward guarantees in proportion to what it earned above its own minimum.
pub spec fn takes_in_proportion(lines: [WorkPayout]) -> Bool {
  taken = lines.sum(line => line.contribution)
  spare = lines.sum(line => line.spare_cents())
  every line in lines {
    if line.spare_cents() == 0 {
      line.contribution == 0
    } else {
      is_proportional(line.contribution, taken, line.spare_cents(), spare)
    }
  }
}

pub spec fn WorkPayout.spare_cents(self) -> Int { max(@earned.units - @minimum.units, 0) }

pub spec fn WorkPayout.names(self, author: Text) -> Bool {
  @payments.any(payment => payment.author == author)
}

pub spec fn WorkPayout.paid_to(self, author: Text) -> Money {
  @payments.sum(payment => if payment.author == author { payment.amount } else { 0 })
}

// A Percent counts in ten-thousandths.
const units_in_100_percent = 1_000_000

// Half a cent goes to the authors.
fn royalty_on(revenue: Money, percent: Percent) -> Money {
  require revenue >= 0
  claim 0 <= result <= revenue
  claim is_percent_of(result, revenue, percent)

  revenue.mul_div(percent.units, units_in_100_percent, :half_up)
    else panic("a royalty is no more than the revenue")
}

fn pay_work(work: Work, revenue: Money, royalty: Royalty, contribution: Money) -> WorkPayout {
  paid = royalty.earned + royalty.shortfall() - contribution
  WorkPayout {
    work: work.id,
    revenue,
    earned: royalty.earned,
    minimum: royalty.minimum,
    top_up: royalty.shortfall(),
    contribution,
    paid,
    payments: divide_among(work.authors, paid),
  }
}

fn divide_among(authors: [Author], paid: Money) -> List<Payment> {
  claim is_divided_among(result, authors, paid)

  amounts = split(paid, authors.map(author => Int(author.parts)))
  List.filled_by(authors.size, i => Payment { author: authors[i].name, amount: amounts[i] })
}

fn total_by_author(lines: [WorkPayout]) -> Map<Text, Money> {
  claim result.values().sum() == lines.sum(line => line.payments.sum(payment => payment.amount))
  claim every author: Text { result.has(author) == lines.any(line => line.names(author)) }
  claim every author: Text {
    (result.get(author) else 0) == lines.sum(line => line.paid_to(author))
  }

  var totals = Map<Text, Money>()
  for line in lines {
    for payment in line.payments { totals.get_or_insert(payment.author, 0) += payment.amount }
  }

  totals
}

proof fn paid_in_total(lines: [WorkPayout]) {
  require every line in lines { line.paid == line.earned + line.top_up - line.contribution }

  claim lines.sum(line => line.paid)
    == lines.sum(line => line.earned)
      + lines.sum(line => line.top_up)
      - lines.sum(line => line.contribution)
}
