import json
import ./samples { small_terms, subscription }

fn catalog_after(change: fn(edit Terms)) -> Catalog {
  var terms = small_terms()
  change(edit terms)
  Catalog.new(terms)
}

test "works, contents and subscriptions are sorted" {
  catalog = catalog_after(terms => terms.collections[1].works.push("tax"))
  expect catalog.works.map(work => work.id) == ["tax", "torts", "wills"]
  expect catalog.contents("estates").keys() == ["tax", "wills"]
  expect catalog.subscriptions.map(each => each.firm) == ["Big", "Small"]
  expect catalog.repeat_window == 30m
}

test "nothing may be defined twice" {
  expect catalog_after(terms => terms.works[1].id = "torts") fails :repeated_work("torts")
  expect catalog_after(terms => terms.works[2].authors[0].name = "Ada") fails :repeated_author(
    "wills",
    "Ada",
  )
  expect catalog_after(terms => terms.collections[1].id = "all") fails :repeated_collection("all")
  expect catalog_after(
    terms => terms.subscriptions.push(subscription("Big", "all", 5))
  ) fails :repeated_subscription("Big", "all")
}

test "every name has to be defined" {
  expect catalog_after(terms => terms.collections[0].works.push("Tax")) fails :unknown_work(
    "all",
    "Tax",
  )
  expect catalog_after(
    terms => terms.subscriptions.push(subscription("Big", "crime", 5))
  ) fails :unknown_collection("Big", "crime")
}

test "the fees and minimums have to fit in one amount" {
  _ = catalog_after(terms => terms.works[0].minimum = 92_233_720_368_546_658.07)
  expect catalog_after(
    terms => terms.works[0].minimum = 92_233_720_368_546_658.08
  ) fails :too_much_money
}

table Damage | good: Str                  | bad: Str                | path: Str {
  fee        | `"fee":100.00`             | `"fee":-1`              | "subscriptions[0].fee"
  half_cent  | `"fee":100.00`             | `"fee":100.005`         | "subscriptions[0].fee"
  firm       | `"Big"`                    | `" "`                   | "subscriptions[1].firm"
  rate       | `"royalty_percent":20`     | `"royalty_percent":101` | "works[0].royalty_percent"
  parts      | `"parts":2`                | `"parts":0`             | "works[2].authors[0].parts"
  authors    | `{"name":"Ben","parts":1}` | ""                      | "works[1].authors"
  contents   | `["wills","tax"]`          | "[]"                    | "collections[1].works"
  period     | "2026-03-31"               | "2025-12-31"            | "period"
}

test "a value that's out of range is refused as it's read" {
  damage = each(Damage.all)
  text = json.encode(small_terms()).replace(damage.good, damage.bad)
  _ = json.decode_strict<Terms>(text) catch e {
    expect e.path == damage.path
    return
  }

  expect false
}

fn message_of(refusal: InvalidTerms) -> Text { "{refusal}" }

test message_of {
  :repeated_work("tax")                => `work "tax" is listed twice`
  :repeated_author("tax", "Ada")       => `work "tax" lists author "Ada" twice`
  :repeated_collection("all")          => `collection "all" is listed twice`
  :repeated_subscription("Big", "all") => `"Big" subscribes to "all" twice`
  :unknown_work("all", "tax")          => `collection "all" has unknown work "tax"`
  :unknown_collection("Big", "all")    => `"Big" subscribes to unknown collection "all"`
  :too_much_money                      => "the fees and minimums add up to more than 92233720368547758.07"
}
