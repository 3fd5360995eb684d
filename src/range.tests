fn is_around_the_estimate(counts: Histogram, precision: Precision) -> Bool {
  EstimateRange { low, high } = estimate_range(counts, precision)
  low <= estimator.estimate(counts, precision).round() <= high
}

// The low estimate is raised to the number of registers that are set, so the estimate must never
// round to less than that. It comes closest when they all have rank 1.
test "the rounded estimate is in the range, however many registers are set" {
  precision = each(4..=18)
  rank = each(1, 65 - precision)
  for set_count in 0..=1 << precision {
    var counts = [0; 64]
    counts[0] = (1 << precision) - set_count
    counts[rank] = set_count
    expect is_around_the_estimate(counts, precision)
  }
}

// Loaded bytes can hold registers that real values would almost never give.
test "the rounded estimate is in the range, whatever ranks the registers have" (
  precision: Precision,
  groups: List<(u8, u32)>,
) {
  var counts = [0; 64]
  counts[0] = 1 << precision
  for (rank, size) in groups {
    moved = Int(size) % (counts[0] + 1)
    counts[0] -= moved
    counts[1 + Int(rank) % (65 - precision)] += moved
    expect is_around_the_estimate(counts, precision)
  }
}
