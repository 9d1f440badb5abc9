// Exact amounts of money, and the one way that they're divided.

pub module

pub type Money = Decimal(2)
pub type Amount = Money where it >= 0, "can't be negative"

// Whether `share` is less than a cent away from `total * weight / whole`.
pub spec fn is_proportional(share: Money, total: Money, weight: Int, whole: Int) -> Bool {
  (share.units - 1) * whole < total.units * weight < (share.units + 1) * whole
}

// Divides `total` in proportion to `weights`. Odd cents go to the largest remainders, and to the
// earlier of two that tie.
pub fn split(total: Money, weights: [Int]) -> List<Money> {
  require total >= 0

  claim result.size == weights.size
  claim result.sum() == total
  claim every share in result { share >= 0 }
  claim every i, share in result { is_proportional(share, total, weights[i], weights.sum()) }

  total.split_by_weights(weights) else panic("no weight is negative, and one is positive")
}

expect split(1.00, [1, 1, 1]) == [0.34, 0.33, 0.33]
expect split(0.10, [0, 1, 2]) == [0.00, 0.03, 0.07]
expect split(0.00, [5]) == [0.00]
