// What the publisher has agreed with firms and with authors for one royalty period.

pub module

import json { Json }
import time
import ./money { Amount }

pub type Name = Text where not it.is_blank(), "can't be blank"

pub data Terms {
  period: Period,
  repeat_window_minutes: Size = 30,
  fallback: Fallback = :spread_evenly,
  works: List<Work>,
  collections: List<Collection>,
  subscriptions: List<Subscription>,
}

pub Terms is Json

// Both days are included, and are in UTC.
pub data Period { first_day: time.Date, last_day: time.Date }
  where first_day <= last_day, "can't end before it starts"

// What happens to the fee for a subscription under which the firm read nothing.
pub type Fallback = spread_evenly | publisher_keeps

// A book, with its authors' contract.
pub data Work {
  id: Name,
  royalty_percent: Percent,  // The part of the work's revenue that its authors earn.
  minimum: Amount = 0,       // The least that they get, together, for the period.
  authors: Authors,
}

pub type Rate = Decimal(4)
pub type Percent = Rate where 0 <= it <= 100
pub type Authors = List<Author> where it.size > 0, "can't be empty"

// Authors divide a work's royalty in proportion to their parts.
pub data Author { name: Name, parts: Parts = 1 }
pub type Parts = Int where it >= 1

pub data Collection { id: Name, works: Contents }
pub type Contents = List<Name> where it.size > 0, "can't be empty"

pub data Subscription { firm: Name, collection: Name, fee: Amount }

// The period's first microsecond, and the first one after it.
pub spec fn Period.start_micros(self) -> Int { time.epoch_day(@first_day) * 86_400_000_000 }
pub spec fn Period.end_micros(self) -> Int { (time.epoch_day(@last_day) + 1) * 86_400_000_000 }

pub fn Period.includes(self, moment: Moment) -> Bool {
  claim result == (@start_micros() <= moment.micros() < @end_micros())

  @first_day.start_of_day() <= moment < @last_day.start_of_day() + 24h
}
