import random

import ./update { Update }

// The chance that a register's rank is at most this, after n random values.
fn chance_at_most(rank: Int, n: F64, precision: Precision) -> F64 {
  if rank < 0 { return 0.0 }
  if rank == 65 - precision { return 1.0 }
  (-n / F64(2).powi(precision + rank)).exp()
}

// No test could add this many values, so it works out the registers that they'd be expected to
// leave.
test "counts up to 2^64 are recovered from their expected registers" {
  n = F64(2).powi(each(12..=64))
  var counts = [0; 64], so_far = 0
  for rank in 0..=47 {
    at_most = (262_144.0 * chance_at_most(rank, n, 18)).round().to_int() else panic("it's finite")
    counts[rank] = at_most - so_far
    so_far = at_most
  }

  expect (estimate(counts, 18) / n - 1.0).abs() < 0.001
}

// Sampling error hides a small slip in the formula from the other tests. These answers came from
// a separate implementation, in Python, that sums each series to 60 digits.
test "estimates match the formula to twelve digits" {
  cases: List<(Precision, List<(Int, Int)>, F64)> = [
    (4, [(0, 15), (1, 1)], 0.99818227696652),
    (4, [(0, 6), (1, 5), (2, 3), (5, 2)], 14.3388596871685),
    (4, [(5, 4), (6, 8), (9, 4)], 671.024044766648),
    (4, [(59, 2), (60, 5), (61, 9)], 1.71345106228434e19),
    (18, [(0, 262_143), (3, 1)], 0.999993646934047),
    (18, [(46, 1), (47, 262_143)], 2.30152181301524e20),
  ]

  for (precision, ranks, expected) in cases {
    var counts = [0; 64]
    for (rank, count) in ranks { counts[rank] = count }
    expect (estimate(counts, precision) / expected - 1.0).abs() < 1e-12
  }
}

test "empty registers give 0, and full ones infinity" {
  precision = each(4..=18)
  var empty = [0; 64], full = [0; 64]
  empty[0] = 1 << precision
  full[65 - precision] = 1 << precision
  expect estimate(empty, precision) == 0.0
  expect estimate(full, precision) == F64.infinity()

  full[65 - precision] -= 1
  full[64 - precision] += 1
  expect estimate(full, precision).is_finite()
}

// Without the correction in `bias`, the mean is 3% to 7% too high.
test "the smallest sketch is right on average" {
  n = each(1, 4, 16, 48, 200)
  trials = 4000
  var rng = random.new(1), total = 0.0
  for _ in 0..trials {
    var ranks = [u8(0); 16], counts = [0; 64]
    for _ in 0..n {
      hash = (u64(rng.below(1 << 32)) << 32) | u64(rng.below(1 << 32))
      update = Update.from_hash(hash, 4)
      ranks[update.index()] = max(ranks[update.index()], update.rank())
    }

    for rank in ranks { counts[rank] += 1 }
    total += estimate(counts, 4)
  }

  expect (total / F64(trials * n) - 1.0).abs() < 0.015
}

// Loaded bytes can hold registers that real values would almost never give.
test "any registers give a number, which raising one of them never lowers" (
  given: [u8; 16],
  raised: u8,
) {
  var counts = [0; 64]
  for byte in given { counts[byte % 62] += 1 }
  before = estimate(counts, 4)
  expect before >= 0.0

  rank = given[0] % 62
  counts[rank] -= 1
  counts[max(rank, raised % 62)] += 1
  expect estimate(counts, 4) >= before
}
