// Lays a settlement out as text, beside what pooling all readers would have paid.

pub module

import printf
import unicode
import ./allocation { Allocation }
import ./money { Money }
import ./payout { WorkPayout }
import ./royalties { Settlement }
import ./tally { Tally }

// The publisher's statement, with the totals and a line for each work and each author.
pub fn summary(settlement: Settlement) -> Text {
  works = settlement.payout.works
  sections: List<Text> = [
    heading("Royalties", settlement),
    totals_table(settlement),
    works_table(List.filled_by(works.size, i => work_row(works[i], settlement.pooled.works[i]))),
    authors_table(settlement),
    reading_table(settlement.tally),
  ]
  if settlement.tally.unsubscribed.is_empty() { return sections.join("\n") }

  (sections + [unsubscribed_table(settlement.tally)]).join("\n")
}

// An author's statement, which names no firm. It's none if they have no contract.
pub fn for_author(settlement: Settlement, author: Str) -> Text? {
  Settlement { payout, pooled, .. } = settlement
  total = try payout.authors.get(author)

  var work_rows = List<List<Text>>(), own_rows = List<List<Text>>()
  for i, line in payout.works {
    at = line.payments.find_where(payment => payment.author == author) else continue
    if_pooled = pooled.works[i]
    work_rows.push(work_row(line, if_pooled))
    own_rows.push(compared(line.work, line.payments[at].amount, if_pooled.payments[at].amount))
  }

  own_rows.push(compared("Total", total, pooled.authors[author]))
  [
    heading("Royalties for {author}", settlement),
    works_table(work_rows),
    columns(["Your part of", "Paid", "If pooled", "Difference"], own_rows),
  ].join("\n")
}

// Where each of a firm's fees went, before royalties and guarantees. It's none if the firm has no
// subscription.
pub fn for_firm(settlement: Settlement, firm: Str) -> Text? {
  own = settlement.allocations.filter(allocation => allocation.subscription.firm == firm)
  if own.is_empty() { return none }

  heading("Fees from {firm}", settlement) + "\n" + own.map(allocation_section).join("\n")
}

fn allocation_section(allocation: Allocation) -> Text {
  how = match allocation.fallback {
    none => "divided by uses"
    some(:spread_evenly) => "unused, so spread evenly"
    some(:publisher_keeps) => "unused, so kept by the publisher"
  }

  collection = printf.replace_control_chars(allocation.subscription.collection)
  title = "{collection}: {plain(allocation.subscription.fee)}, {how}\n"
  if allocation.shares.is_empty() { return title }

  var rows = List<List<Text>>()
  for share in allocation.shares {
    rows.push([share.work, share.uses.with_commas(), plain(share.amount)])
  }

  title + columns(["Work", "Uses", "Amount"], rows)
}

fn heading(title: Str, settlement: Settlement) -> Text {
  period = settlement.period
  "{printf.replace_control_chars(title)}, {period.first_day} to {period.last_day}\n"
}

fn totals_table(settlement: Settlement) -> Text {
  Settlement { payout, pooled, fees, .. } = settlement
  columns(
    ["Totals", "Paid", "If pooled", "Difference"],
    [
      compared("Authors", payout.authors.values().sum(), pooled.authors.values().sum()),
      compared("Publisher", payout.publisher, pooled.publisher),
      compared("All fees", fees, fees),
      compared("Guarantees met by the publisher", payout.publisher_top_up, pooled.publisher_top_up),
    ],
  )
}

fn works_table(take rows: List<List<Text>>) -> Text {
  columns(
    ["Work", "Revenue", "Earned", "Minimum", "Guarantees", "Paid", "If pooled", "Difference"],
    rows,
  )
}

fn work_row(line: WorkPayout, if_pooled: WorkPayout) -> List<Text> {
  for_guarantees = signed(line.top_up - line.contribution)
  [line.work, plain(line.revenue), plain(line.earned), plain(line.minimum), for_guarantees]
    + comparison(line.paid, if_pooled.paid)
}

fn authors_table(settlement: Settlement) -> Text {
  Settlement { payout, pooled, .. } = settlement
  names = payout.authors.keys().sorted()
  rows = names.map(name => compared(name, payout.authors[name], pooled.authors[name]))
  columns(["Author", "Paid", "If pooled", "Difference"], rows)
}

fn reading_table(tally: Tally) -> Text {
  columns(
    ["Reading", "Count"],
    [
      ["Views in the period", tally.views_in_period.with_commas()],
      ["Views outside the period", tally.views_outside_period.with_commas()],
      ["Uses counted", tally.uses_by_work.values().sum().with_commas()],
    ],
  )
}

fn unsubscribed_table(tally: Tally) -> Text {
  var rows = List<List<Text>>()
  for entry in tally.unsubscribed {
    rows.push(["{entry.firm}: {entry.work}", entry.uses.with_commas()])
  }

  columns(["Not subscribed, so not counted", "Uses"], rows)
}

fn compared(label: Text, paid: Money, if_pooled: Money) -> List<Text> {
  [label] + comparison(paid, if_pooled)
}

fn comparison(paid: Money, if_pooled: Money) -> List<Text> {
  [plain(paid), plain(if_pooled), signed(paid - if_pooled)]
}

fn plain(amount: Money) -> Text { amount.text().with_commas() }

fn signed(amount: Money) -> Text {
  if amount > 0 { "+{plain(amount)}" } else { plain(amount) }
}

// A longer label isn't lined up with the rest, or one damaged name would pad every row to its size.
const longest_aligned_label = 200

fn is_aligned(row: [Text]) -> Bool { row[0].size <= longest_aligned_label }

// A table with labels in its first column, and numbers in the others.
fn columns(header: List<Text>, take rows: List<List<Text>>) -> Text {
  var alignments = List.filled(header.size, unicode.Align.right)
  alignments[0] = :left
  rows.insert(0, header)
  aligned = unicode.format_table(rows.filter(row => is_aligned(row)), alignments)
  aligned_lines = aligned.lines()

  var text = "", next = 0
  for row in rows {
    if is_aligned(row) {
      text.add("{aligned_lines[next]}\n")
      next += 1
    } else {
      text.add(unicode.format_table([row], alignments))
    }
  }

  text
}
