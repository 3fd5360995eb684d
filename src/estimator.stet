// Estimates a distinct count from how many registers have each rank.
//
// This is the improved estimator of Otmar Ertl's "New cardinality estimation algorithms for
// HyperLogLog sketches" (2017). One formula covers small and large counts, with no tables.

must not panic

import ./update { Precision, max_rank, register_count }

// How many registers have each rank, where rank 0 is for those that aren't set.
pub type Histogram = [Int; 64]

pub spec fn is_histogram(counts: Histogram, ranks: [u8]) -> Bool {
  every rank in 0..64 { counts[rank] == ranks.count(each => each == rank) }
}

// Both of the series below converge to an F64's precision in fewer terms than this.
const max_terms = 64

pub fn estimate(counts: Histogram, precision: Precision) -> F64 {
  if counts[0] == register_count(precision) { return 0.0 }

  // This is the sum of 2^-rank over the registers, but for those at the two ends of the range.
  // They stand for every rank beyond it too, which `tau` and `sigma` allow for.
  m = F64(register_count(precision))
  top = Int(max_rank(precision))
  var sum = m * tau(1.0 - F64(counts[top]) / m)
  for rank in reverse 1..top { sum = 0.5 * (sum + F64(counts[rank])) }
  unset_share = F64(counts[0]) / m
  sum += m * sigma(unset_share)

  m * m / (2.0 * F64(2).ln() * sum) / bias(m, unset_share)
}

// Ertl's formula is for large m, and runs up to 7% high with 16 registers. To first order, it's
// high by 0.5 / m while nearly all are unset, as linear counting is, and by 1.079 / m once none
// are (Flajolet and others, 2007). This goes from one to the other.
fn bias(m: F64, unset_share: F64) -> F64 {
  1.0 + (0.5 * unset_share + 1.079 * (1.0 - unset_share)) / m
}

// x + the sum of x^(2^k) * 2^(k - 1) for k from 1, where 0 <= x < 1.
fn sigma(x: F64) -> F64 {
  var sum = x, power = x, weight = 1.0
  for _ in 0..max_terms {
    power *= power
    next = sum + power * weight
    if next == sum { break }
    sum = next
    weight *= 2.0
  }

  sum
}

// (1 - x - the sum of (1 - x^(2^-k))^2 * 2^-k for k from 1) / 3, where 0 <= x <= 1.
fn tau(x: F64) -> F64 {
  if x == 0.0 { return 0.0 }

  var sum = 1.0 - x, root = x, weight = 1.0
  for _ in 0..max_terms {
    root = root.sqrt()
    weight *= 0.5
    next = sum - (1.0 - root) * (1.0 - root) * weight
    if next == sum { break }
    sum = next
  }

  sum / 3.0
}
