// Lays a settlement out as text, beside what pooling all readers would have paid.

pub module

import unicode
import ./money { Money }
import ./settlement { Settlement }
import ./tally { Tally }

// The publisher's statement, with the totals and a line for each work and each author.
pub fn summary(settlement: Settlement) -> Text {
  sections: List<Text> = [
    heading("Royalties", settlement),
    totals_table(settlement),
    works_table(settlement),
    authors_table(settlement),
    reading_table(settlement.tally),
  ]
  if settlement.tally.unsubscribed.is_empty() { return sections.join("\n") }

  (sections + [unsubscribed_table(settlement.tally)]).join("\n")
}

fn heading(title: Str, settlement: Settlement) -> Text {
  "{title}, {settlement.period.first_day} to {settlement.period.last_day}\n"
}

fn totals_table(settlement: Settlement) -> Text {
  Settlement { payout, pooled, fees, .. } = settlement
  columns(
    ["Totals", "Paid", "If pooled", "Difference"],
    [
      compared("Authors", payout.authors.values().sum(), pooled.authors.values().sum()),
      compared("Publisher", payout.publisher, pooled.publisher),
      compared("All fees", fees, fees),
      compared("Guarantees met by the publisher", payout.publisher_top_up, pooled.publisher_top_up),
    ],
  )
}

fn works_table(settlement: Settlement) -> Text {
  var rows = List<List<Text>>()
  for i, line in settlement.payout.works {
    if_pooled = settlement.pooled.works[i].paid
    rows.push(
      [
        line.work,
        plain(line.revenue),
        plain(line.earned),
        plain(line.minimum),
        signed(line.top_up - line.contribution),
      ] + comparison(line.paid, if_pooled)
    )
  }

  columns(
    ["Work", "Revenue", "Earned", "Minimum", "Guarantees", "Paid", "If pooled", "Difference"],
    rows,
  )
}

fn authors_table(settlement: Settlement) -> Text {
  Settlement { payout, pooled, .. } = settlement
  names = payout.authors.keys().sorted()
  rows = names.map(name => compared(name, payout.authors[name], pooled.authors[name]))
  columns(["Author", "Paid", "If pooled", "Difference"], rows)
}

fn reading_table(tally: Tally) -> Text {
  columns(
    ["Reading", "Count"],
    [
      ["Views in the period", tally.views_in_period.with_commas()],
      ["Views outside the period", tally.views_outside_period.with_commas()],
      ["Uses counted", tally.uses_by_work.values().sum().with_commas()],
    ],
  )
}

fn unsubscribed_table(tally: Tally) -> Text {
  var rows = List<List<Text>>()
  for entry in tally.unsubscribed {
    rows.push(["{entry.firm}: {entry.work}", entry.uses.with_commas()])
  }

  columns(["Not subscribed, so not counted", "Uses"], rows)
}

fn compared(label: Text, paid: Money, if_pooled: Money) -> List<Text> {
  [label] + comparison(paid, if_pooled)
}

fn comparison(paid: Money, if_pooled: Money) -> List<Text> {
  [plain(paid), plain(if_pooled), signed(paid - if_pooled)]
}

fn plain(amount: Money) -> Text { amount.text().with_commas() }

fn signed(amount: Money) -> Text {
  if amount > 0 { "+{plain(amount)}" } else { plain(amount) }
}

// A table with labels in its first column, and numbers in the others.
fn columns(header: List<Text>, take rows: List<List<Text>>) -> Text {
  var alignments = List.filled(header.size, unicode.Align.right)
  alignments[0] = :left
  rows.insert(0, header)
  unicode.format_table(rows, alignments)
}
