import ./samples { log_of, small_terms, subscription, view }

test "a use counts once, however many subscriptions cover it" {
  var terms = small_terms()
  terms.subscriptions.push(subscription("Big", "estates", 5))
  views = [view("Big", "tax"), view("Big", "tax", 1), view("Small", "tax")]
  tally = Tally.of(Catalog.new(terms), log_of(views))
  expect tally.uses_by_work.values() == [2, 0, 0]
  expect tally.views_in_period == 3 and tally.unsubscribed.is_empty()
}

test "reading that earns nothing is reported" {
  views = [
    view("Trial", "tax"),
    view("Small", "torts"),
    view("Big", "txa"),
    view("Former", "tax", -1),
  ]
  tally = Tally.of(Catalog.new(small_terms()), log_of(views))
  expect tally.uses_by_work.values() == [0, 0, 0]
  expect tally.views_outside_period == 1
  expect tally.unsubscribed.map(each => "{each.firm} {each.work} {each.uses}")
    == ["Big txa 1", "Small torts 1", "Trial tax 1"]
}
