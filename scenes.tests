// Generates terms and views for the tests to share. There are few names, so that they often meet.
import random
import ./money { Money }
import ./reading { View }
import ./samples { first_quarter, subscription }
import ./terms { Author, Collection, Fallback, Percent, Period, Rate, Subscription, Terms, Work }

type Firm = big | small | third
type Reader = ann | bob
type Book = wills | tax | torts | crime | land  // These aren't in order, and may have no contract.
type Shelf = general | estates | litigation
type Person = cy | ada | ben | dee
type Cents = Int where 0 <= it <= 1_000_000
type Parts = Int where 1 <= it <= 1000
type Days = Int where 0 <= it <= 800
type Credits = List<(Person, Parts)> where it.size > 0

data Contract { book: Book, percent: Percent, minimum: Cents?, credits: Credits }

// A view is placed near one end of the period, and often a whole number of windows from it, so that
// it falls on a boundary, or a microsecond to either side.
data Visit { firm: Firm, book: Book, reader: Reader, edge: Edge, offset: Offset, nudge: Nudge }

type Edge = start | end
type Offset = minutes(Minutes) | windows(Windows)
type Minutes = Int where -200 <= it <= 200
type Windows = Int where -2 <= it <= 2
type Nudge = Int where -1 <= it <= 1

pub type Scene {
  days_until_first: Days,
  days_until_last: Days,
  window_minutes: u16,
  fallback: Fallback,
  contracts: List<Contract>,
  shelves: [List<Book>; 3],
  fees: List<(Firm, Shelf, Cents)>,
  visits: List<Visit>,
}

fn pick<T: Copy>(edit rng: random.Rng, choices: [T]) -> T { choices[rng.below(choices.size)] }

fn pick_books(edit rng: random.Rng, count: Size) -> List<Book> {
  List.filled_by(count, _ => pick(edit rng, Book.all))
}

// A generated Scene is usually sparse. In this one, most works have several authors and readers,
// and the minimums are about as large as the royalties, so that several works fund several others.
pub fn crowded_scene(seed: u64) -> Scene {
  var rng = random.new(seed)
  Scene {
    days_until_first: rng.below(800),
    days_until_last: pick(edit rng, [0, 30, 89]),
    window_minutes: u16(rng.below(120)),
    fallback: pick(edit rng, Fallback.all),
    contracts: List.filled_by(8, _ => Contract {
      book: pick(edit rng, Book.all),
      percent: Rate.units(rng.below(1_000_001)),
      minimum: rng.below(pick(edit rng, [1, 100_000, 1_000_000])),
      credits: List.filled_by(5, _ => (pick(edit rng, Person.all), 1 + rng.below(5))),
    }),
    shelves: [pick_books(edit rng, 8), pick_books(edit rng, 4), pick_books(edit rng, 2)],
    fees: List.filled_by(
      6,
      _ => (pick(edit rng, Firm.all), pick(edit rng, Shelf.all), rng.below(1_000_000)),
    ),
    visits: List.filled_by(rng.below(100), _ => Visit {
      firm: pick(edit rng, Firm.all),
      book: pick(edit rng, Book.all),
      reader: pick(edit rng, Reader.all),
      edge: pick(edit rng, Edge.all),
      offset: if rng.below(2) == 0 {
        :minutes(rng.below(401) - 200)
      } else {
        :windows(rng.below(5) - 2)
      },
      nudge: rng.below(3) - 1,
    }),
  }
}

fn Scene.period(self) -> Period {
  first_day = first_quarter.first_day.plus_days(@days_until_first) else panic("that's a date")
  last_day = first_day.plus_days(@days_until_last) else panic("that's a date")
  Period { first_day, last_day }
}

fn Contract.work(self) -> Work {
  var authors = List<Author>()
  for (person, parts) in @credits {
    authors.retain(other => other.name != person.name)
    authors.push(Author { name: person.name, parts })
  }

  Work { id: @book.name, royalty_percent: @percent, minimum: Money.units(@minimum else 0), authors }
}

// Leaves out what `Catalog.new` would refuse: repeats, and names that aren't defined.
pub fn Scene.terms(self) -> Terms {
  var works = List<Work>(), collections = List<Collection>(), subscriptions = List<Subscription>()
  for contract in @contracts {
    works.retain(other => other.id != contract.book.name)
    works.push(contract.work())
  }

  for shelf in Shelf.all {
    books = @shelves[Int(shelf)].filter(book => works.any(work => work.id == book.name))
    if books.is_empty() { continue }
    collections.push(Collection { id: shelf.name, works: books.map(book => book.name) })
  }

  for (firm, shelf, cents) in @fees {
    if not collections.any(collection => collection.id == shelf.name) { continue }
    subscriptions.retain(other => other.firm != firm.name or other.collection != shelf.name)
    subscriptions.push(subscription(firm.name, shelf.name, Money.units(cents)))
  }

  Terms {
    period: @period(),
    repeat_window_minutes: @window_minutes,
    fallback: @fallback,
    works,
    collections,
    subscriptions,
  }
}

fn Scene.moment_of(self, visit: Visit) -> Moment {
  edge = match visit.edge {
    :start => @period().first_day.start_of_day()
    :end => @period().last_day.start_of_day() + 24h
  }

  minutes: Int = match visit.offset {
    :minutes(count) => count
    :windows(count) => count * Int(@window_minutes)
  }

  edge + 1m * minutes + 1us * visit.nudge
}

pub fn Scene.views(self) -> List<View> {
  @visits.map(visit => View {
    firm: visit.firm.name,
    reader: visit.reader.name,
    work: visit.book.name,
    at: @moment_of(visit),
  })
}
