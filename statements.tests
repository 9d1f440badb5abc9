// Reads the amounts back out of the statements, to see that each is printed in its own place.
import ./catalog { Catalog }
import ./reading { View }
import ./royalties { settle }
import ./samples { log_of, small_terms, subscription, view }
import ./scenes { crowded_scene }
import ./terms { Author, Collection, Work }

fn settled(seed: u64) -> Settlement {
  scene = crowded_scene(seed)
  settle(Catalog.new(scene.terms()), log_of(scene.views()))
}

// The label and the numbers in each row of the table whose header begins with `title`.
fn rows_under(title: Str, statement: Str) -> List<(Text, List<Money>)> {
  section = statement.split_text("\n\n").first_where(each => each.starts_with(title))
    else panic("the statement has that table")

  rows_of(section.lines()[1..])
}

fn rows_of(lines: [Str]) -> List<(Text, List<Money>)> {
  lines.map(line => {
    (label, some(cells)) = line.cut_text("  ") else panic("a row has several cells")
    row(label, cells.words().filter_map(cell => Money.read(cell.replace(",", "").trim_prefix("+"))))
  })
}

fn row(label: Text, amounts: List<Money>) -> (Text, List<Money>) { (label, amounts) }

fn comparison_row(label: Text, paid: Money, if_pooled: Money) -> (Text, List<Money>) {
  row(label, [paid, if_pooled, paid - if_pooled])
}

fn expected_work_rows(
  settlement: Settlement,
  is_wanted: fn(WorkPayout) -> Bool,
) -> List<(Text, List<Money>)> {
  settlement.payout.works.filter(is_wanted).map(line => {
    if_pooled = settlement.pooled.works.filter(other => other.work == line.work)[0].paid
    before = [line.revenue, line.earned, line.minimum, line.paid - line.earned]
    row(line.work, before + [line.paid, if_pooled, line.paid - if_pooled])
  })
}

fn part_of(line: WorkPayout, author: Str) -> Money? {
  line.payments.first_where(payment => payment.author == author)?.amount
}

test "the summary shows the settlement's amounts" (seed: u64) {
  settlement = settled(seed)
  Settlement { payout, pooled, fees, .. } = settlement
  text = summary(settlement)

  expect rows_under("Totals", text) == [
    comparison_row("Authors", fees - payout.publisher, fees - pooled.publisher),
    comparison_row("Publisher", payout.publisher, pooled.publisher),
    comparison_row("All fees", fees, fees),
    comparison_row(
      "Guarantees met by the publisher",
      payout.publisher_top_up,
      pooled.publisher_top_up,
    ),
  ]
  expect rows_under("Work", text) == expected_work_rows(settlement, _ => true)

  names = payout.authors.keys().sorted()
  expect rows_under("Author", text)
    == names.map(name => comparison_row(name, payout.authors[name], pooled.authors[name]))
}

test "an author's statement shows just their works and parts, and names no firm" (seed: u64) {
  settlement = settled(seed)
  for author, total in settlement.payout.authors {
    text = for_author(settlement, author) else panic("every author has a statement")
    expect rows_under("Work", text)
      == expected_work_rows(settlement, line => part_of(line, author) is not none)

    var parts = List<(Text, List<Money>)>()
    for i, line in settlement.payout.works {
      paid = part_of(line, author) else continue
      if_pooled = part_of(settlement.pooled.works[i], author) else panic("it has the same authors")
      parts.push(comparison_row(line.work, paid, if_pooled))
    }

    parts.push(comparison_row("Total", total, settlement.pooled.authors[author]))
    expect rows_under("Your part of", text) == parts
    expect not settlement.allocations.any(each => text.contains(each.subscription.firm))
  }
}

test "a firm's statement shows each of its fees, and no other firm's" (seed: u64) {
  settlement = settled(seed)
  for firm, own in settlement.allocations.group_by(each => each.subscription.firm) {
    text = for_firm(settlement, firm) else panic("every subscriber has a statement")
    sections = text.split_text("\n\n").list()
    expect sections.size == 1 + own.size

    for i, allocation in own {
      lines = sections[1 + i].lines()
      sold = allocation.subscription
      expect lines[0].replace(",", "").starts_with("{sold.collection}: {sold.fee} ")
      expect rows_of(lines.last_items(max(lines.size - 2, 0)))
        == allocation.shares.map(share => row(share.work, [Money(share.uses), share.amount]))
    }
  }
}

test "one huge name in the sessions doesn't swell the other lines of the summary" {
  trials = List.filled_by(100, i => view("trial {i}", "tax"))
  damaged = view("Big", "x".repeat(50_000))
  text = summary(settle(Catalog.new(small_terms()), log_of(trials + [damaged])))
  expect text.size < 60_000
}

type Role = work | author | collection | firm | unknown_firm | unknown_work
type LongSize = Int where 1000 <= it <= 5000

// Every kind of statement, for terms and views in which one name is `name`.
fn statements_naming(role: Role, name: Text) -> Text {
  var terms = small_terms()
  var views: List<View> = [view("Trial", "tax"), view("Big", "txa")]
  match role {
    :work => {
      terms.works.push(Work { ..terms.works[0], id: name })
      terms.collections[0].works.push(name)
    }
    :author => terms.works[0].authors.push(Author { name })
    :collection => {
      terms.collections.push(Collection { id: name, works: ["tax"] })
      terms.subscriptions.push(subscription("Big", name, 5))
    }
    :firm => terms.subscriptions.push(subscription(name, "all", 5))
    :unknown_firm => views.push(view(name, "tax"))
    :unknown_work => views.push(view("Big", name))
  }

  settlement = settle(Catalog.new(terms), log_of(views))
  var text = summary(settlement)
  for author, _ in settlement.payout.authors {
    text.add(for_author(settlement, author) else panic("every author has a statement"))
  }

  for sold in terms.subscriptions {
    text.add(for_firm(settlement, sold.firm) else panic("every subscriber has a statement"))
  }

  text
}

test "a long name is printed whole, and lengthens only its own lines" (size: LongSize) {
  role = each(Role.all)
  name = "zz".repeat(size)
  long = statements_naming(role, name)
  expect long.contains(name)
  expect long.lines().all(line => line.replace(name, "").size < 100)

  // Only the spacing differs from the statements for a short name.
  expect long.replace(name, "zz").lines().map(line => line.words().list().join(" "))
    == statements_naming(role, "zz").lines().map(line => line.words().list().join(" "))
}

test "a line break in a name doesn't shift the rows of its table" {
  expect columns(["Work", "Uses"], [["a\r\nb", "1"], ["c", "2"]])
    == "Work  Uses\na\u{FFFD}\u{FFFD}b     1\nc        2\n"
}
