// Raises each work to its guaranteed minimum, with money from the works that earned more than
// theirs.

import ./money { Amount, Money, is_proportional, split }

// A work's royalty before guarantees, and the least that its contract promises.
pub data Royalty { earned: Amount, minimum: Amount }

pub data Funding {
  contributions: List<Money>,  // What each work gives up, in the order of the royalties.
  from_publisher: Money,       // What the works couldn't cover.
}

pub fn Royalty.shortfall(self) -> Money { max(@minimum - @earned, 0) }

pub fn Royalty.surplus(self) -> Money { max(@earned - @minimum, 0) }

// Works contribute in proportion to their surplus. Going by their whole royalty could push one
// below its own minimum.
pub fn fund(royalties: [Royalty]) -> Funding {
  claim result.contributions.size == royalties.size

  // Exactly what the guarantees need is raised.
  claim result.contributions.sum() + result.from_publisher
    == royalties.sum(royalty => royalty.shortfall())

  // A work that contributes keeps its own minimum.
  claim every i, given in result.contributions {
    given == 0 or (given > 0 and royalties[i].earned - given >= royalties[i].minimum)
  }

  // Each work gives in proportion to its surplus, to within a cent.
  claim every i, given in result.contributions {
    royalties[i].surplus() == 0
      or is_proportional(
        given,
        result.contributions.sum(),
        royalties[i].surplus().units,
        royalties.sum(royalty => royalty.surplus().units),
      )
  }

  // The publisher pays only as far as the minimums exceed all that the works earned.
  claim result.from_publisher == max(royalties.sum(royalty => royalty.minimum - royalty.earned), 0)

  proof net_shortfall(royalties)
  needed = royalties.sum(royalty => royalty.shortfall())
  available = royalties.sum(royalty => royalty.surplus())
  if needed >= available {
    return Funding {
      contributions: royalties.map(royalty => royalty.surplus()),
      from_publisher: needed - available,
    }
  }

  weights = royalties.map(royalty => royalty.surplus().units)
  Funding { contributions: split(needed, weights), from_publisher: 0 }
}

proof fn net_shortfall(royalties: [Royalty]) {
  claim royalties.sum(royalty => royalty.minimum - royalty.earned)
    == royalties.sum(royalty => royalty.shortfall()) - royalties.sum(royalty => royalty.surplus())
}
