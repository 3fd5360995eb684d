// Puts a low and a high estimate on either side of the estimate.

must not panic

import ./estimator { Histogram }
import ./registers { sparse_limit }
import ./update { Precision, register_count }

// Both are whole numbers, or infinite, and can be too large for an Int.
pub data EstimateRange { low: F64, high: F64 }

// Whether the rounded estimate is in the range. That leaves out an estimate which is less than the
// registers that are set, or finite and huge. Only tests show that the estimator gives neither.
pub spec fn EstimateRange.is_around(self, estimate: F64, set_count: Size) -> Bool {
  if estimate == F64.infinity() {
    @low == estimate and @high == estimate
  } else if 0.0 <= estimate <= 1e30 and F64(set_count) <= estimate.round() {
    @low <= estimate.round() <= @high
  } else {
    true
  }
}

pub fn estimate_range(counts: Histogram, precision: Precision) -> EstimateRange {
  require 0 <= counts[0] <= register_count(precision)

  set_count = register_count(precision) - counts[0]
  around(estimator.estimate(counts, precision), margin_for(set_count, precision), set_count)
}

// About twice the standard error, which is smaller while few enough registers are set for a sparse
// sketch. It goes by that number and not the layout, so that `make_dense` changes no figure.
fn margin_for(set_count: Size, precision: Precision) -> F64 {
  claim 0.002 <= result <= 0.53

  factor = if set_count <= sparse_limit(precision) { 1.5 } else { 2.08 }
  factor / F64(register_count(precision)).sqrt()
}

fn around(estimate: F64, margin: F64, set_count: Size) -> EstimateRange {
  proved require 0.002 <= margin <= 0.53
  claim result.is_around(estimate, set_count)

  EstimateRange {
    // Each register that's set took a value of its own.
    low: max((estimate / (1.0 + margin)).floor(), F64(set_count)),
    high: (estimate / (1.0 - margin)).ceil(),
  }
}
