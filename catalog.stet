// Terms that have been checked against each other, and indexed.

pub module

import ./money { Money }
import ./terms { Collection, Fallback, Period, Subscription, Terms, Work }

// Works, contents and subscriptions are kept sorted by name, so that their order in the terms never
// decides who gets an odd cent. A work's authors stay in the contract's order.
pub type Catalog {
  pub readonly period: Period,
  pub readonly repeat_window: Duration,
  pub readonly fallback: Fallback,
  pub readonly works: List<Work>,
  pub readonly subscriptions: List<Subscription>,
  pub readonly collections: Map<Text, Set<Text>>,
}
  claim @works.all_distinct(work => work.id)
  claim @repeat_window >= 0s

  // Every fee has a collection to go to, and every collection's works have contracts.
  claim every subscription in @subscriptions { @collections.has(subscription.collection) }
  claim every _, contents in @collections {
    every id in contents { @works.any(work => work.id == id) }
  }

pub type InvalidTerms =
  | repeated_work(work: Text)
  | repeated_author(work: Text, author: Text)
  | repeated_collection(collection: Text)
  | repeated_subscription(firm: Text, collection: Text)
  | unknown_work(collection: Text, work: Text)
  | unknown_collection(firm: Text, collection: Text)
  | too_much_money

pub InvalidTerms is Shown {
  fn text(self) -> Text {
    match self {
      :repeated_work(work) => "work \"{work}\" is listed twice"
      :repeated_author(work, author) => "work \"{work}\" lists author \"{author}\" twice"
      :repeated_collection(collection) => "collection \"{collection}\" is listed twice"
      :repeated_subscription(firm, collection) => "\"{firm}\" subscribes to \"{collection}\" twice"
      :unknown_work(collection, work) => "collection \"{collection}\" has unknown work \"{work}\""
      :unknown_collection(firm, collection) =>
        "\"{firm}\" subscribes to unknown collection \"{collection}\""
      :too_much_money => "the fees and minimums add up to more than {Money.units(Int.max_value())}"
    }
  }
}

pub fn Catalog.new(terms: Terms) -> Catalog fails InvalidTerms {
  claim succeeds == are_consistent(terms)

  // No fee or contract is lost or changed.
  claim if succeeds { is_permutation(result.subscriptions, terms.subscriptions) }
  claim if succeeds { is_permutation(result.works, terms.works) }

  // Nor is a collection, or any setting. A Duration stops at 36,000 years, which no gap exceeds.
  claim if succeeds { is_index_of(result.collections, terms.collections) }
  claim if succeeds {
    result.period == terms.period and result.fallback == terms.fallback
  }

  claim if succeeds {
    result.repeat_window.micros() == min(terms.repeat_window_minutes * 60_000_000, 1 << 60)
  }

  work_ids = check_works(terms.works)
  collections = index_collections(terms.collections, work_ids)
  check_subscriptions(terms.subscriptions, collections)
  check_total(terms)

  Catalog {
    period: terms.period,
    repeat_window: 1m * terms.repeat_window_minutes,
    fallback: terms.fallback,
    works: terms.works.sorted_by(work => work.id[..]),
    subscriptions: terms.subscriptions.sorted_by(each => (each.firm[..], each.collection[..])),
    collections,
  }
}

// Whether nothing is defined twice, every name is defined, and the money fits in one amount.
pub spec fn are_consistent(terms: Terms) -> Bool {
  terms.works.all_distinct(work => work.id)
    and terms.works.all(work => work.authors.all_distinct(author => author.name))
    and terms.collections.all_distinct(collection => collection.id)
    and terms.collections.all(each => each.works.all(id => terms.works.any(work => work.id == id)))
    and terms.subscriptions.all_distinct(each => (each.firm, each.collection))
    and terms.subscriptions.all(each => terms.collections.any(sold => sold.id == each.collection))
    and terms.subscriptions.sum(each => each.fee.units)
        + terms.works.sum(work => work.minimum.units)
      <= Int.max_value()
}

// Whether `index` has just these collections, each with just the works that it lists.
pub spec fn is_index_of(index: Map<Text, Set<Text>>, collections: [Collection]) -> Bool {
  (every id, _ in index { collections.any(collection => collection.id == id) })
    and every collection in collections {
      index.get(collection.id) is some(contents) and has_same_works(contents, collection)
    }
}

pub spec fn has_same_works(contents: Set<Text>, collection: Collection) -> Bool {
  every work: Text {
    contents.has(work) == collection.works.any(listed => listed == work)
  }
}

// The ids of the works in one of the catalog's collections.
pub fn Catalog.contents(self, collection: Str) -> read Set<Text> {
  require @collections.has(collection)

  // Both `allocate` and its claims call this, so they wouldn't notice a slip in it.
  claim identical(result, @collections[collection])

  @collections[collection]
}

// Returns the works' ids.
fn check_works(works: [Work]) -> Set<Text> {
  claim succeeds
    == (works.all_distinct(work => work.id)
      and works.all(work => work.authors.all_distinct(author => author.name)))
  claim if succeeds {
    every id: Text { result.has(id) == works.any(work => work.id == id) }
  }

  var ids = Set<Text>()
  for work in works {
    if ids.has(work.id) { fail InvalidTerms.repeated_work(work.id) }
    ids.add(work.id)
    check_authors(work)
  }

  ids
}

fn check_authors(work: Work) {
  claim succeeds == work.authors.all_distinct(author => author.name)

  var names = Set<Text>()
  for at, author in work.authors {
    invariant every name in names { work.authors[..at].any(earlier => earlier.name == name) }

    if names.has(author.name) { fail InvalidTerms.repeated_author(work.id, author.name) }
    names.add(author.name)
  }
}

fn index_collections(collections: [Collection], work_ids: Set<Text>) -> Map<Text, Set<Text>> {
  claim succeeds
    == (collections.all_distinct(collection => collection.id)
      and collections.all(collection => collection.works.all(id => work_ids.has(id))))
  claim if succeeds { is_index_of(result, collections) }

  var index = Map<Text, Set<Text>>()
  for collection in collections {
    if index.has(collection.id) { fail InvalidTerms.repeated_collection(collection.id) }
    index[collection.id] = check_contents(collection, work_ids)
  }

  index
}

fn check_contents(collection: Collection, work_ids: Set<Text>) -> Set<Text> {
  claim succeeds == collection.works.all(id => work_ids.has(id))
  claim if succeeds { has_same_works(result, collection) }

  var contents = Set<Text>()
  works = collection.works.sorted()
  for at, work in works {
    invariant every id: Text { contents.has(id) == works[..at].any(listed => listed == id) }

    if not work_ids.has(work) { fail InvalidTerms.unknown_work(collection.id, work) }
    contents.add(work)
  }

  contents
}

fn check_subscriptions(subscriptions: [Subscription], collections: Map<Text, Set<Text>>) {
  claim succeeds
    == (subscriptions.all_distinct(each => (each.firm, each.collection))
      and subscriptions.all(each => collections.has(each.collection)))

  var seen = Set<(Text, Text)>()
  for at, Subscription { firm, collection, .. } in subscriptions {
    invariant every pair in seen {
      subscriptions[..at].any(each => (each.firm, each.collection) == pair)
    }

    if not collections.has(collection) { fail InvalidTerms.unknown_collection(firm, collection) }

    // A row that was pasted twice would pay out money that never came in.
    if seen.has((firm, collection)) { fail InvalidTerms.repeated_subscription(firm, collection) }
    seen.add((firm, collection))
  }
}

// No amount in a settlement exceeds the fees plus the minimums, so if that fits, they all do.
fn check_total(terms: Terms) {
  fees = terms.subscriptions.sum(subscription => i128(subscription.fee.units))
  minimums = terms.works.sum(work => i128(work.minimum.units))
  if fees + minimums > Int.max_value() { fail InvalidTerms.too_much_money }
}
