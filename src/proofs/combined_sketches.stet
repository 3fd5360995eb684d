// Combining counts every sketch's values, and doesn't depend on order, grouping or repeats.

part of hll

// Each sketch has a share of the values, and the shares may overlap.
pub proof fn combining_includes_every_value(
  sketches: [Sketch],
  shares: [List<List<u8>>],
  values: [List<u8>],
  combined: Sketch,
) {
  require combined.is_combined_from(sketches), shares.size == sketches.size
  require every at, sketch in sketches { sketch.is_sketch_of(shares[at]) }
  require every share in shares {
    every value in share { values.has(value) }
  }

  require every value in values {
    any share in shares { share.has(value) }
  }

  claim combined.is_sketch_of(values)

  prove every sketch in sketches {
    if sketch.is_crowded() { combined.is_crowded() }
  } by {
    crowding.stays_crowded(sketch.registers, combined.registers)
  }

  prove every index in 0..combined.register_count() {
    combined.register(index) == highest_rank(combined.key, combined.precision(), values, index)
  } by {
    prove every at in 0..sketches.size {
      sketches[at].register_at(combined.precision(), index)
        == highest_rank(combined.key, combined.precision(), shares[at], index)
    } by {
      values_are_lowered(sketches[at], shares[at], combined.precision(), index)
    }
  }
}

pub proof fn combining_ignores_order_and_repeats(a: [Sketch], b: [Sketch]) {
  require can_combine(a)
  require every sketch in a { b.has(sketch) }
  require every sketch in b { a.has(sketch) }
  claim identical(Sketch.combine(a), Sketch.combine(b))
  claim Sketch.combine(a).to_bytes() == Sketch.combine(b).to_bytes()

  only_one_is_combined(Sketch.combine(a), a, Sketch.combine(b), b)
}

// Any grouping comes from doing this again and again.
fn combining_ignores_grouping(
  before: [Sketch],
  group: [Sketch],
  after: [Sketch],
) -> ProofOnly<Bool> {
  claim if group.size > 0 and can_combine(before + group + after) { succeeds and result }

  part_way = Sketch.combine(group)
  spec kept = part_way
  grouped = Sketch.combine(before + [part_way] + after)
  flat = Sketch.combine(before + group + after)
  proof a_group_can_be_opened(grouped, before, kept, group, after)
  proof only_one_is_combined(grouped, before + group + after, flat, before + group + after)
  (grouped_bytes, flat_bytes) = (grouped.to_bytes(), flat.to_bytes())
  proof a_sketch_has_one_saved_form(flat, grouped_bytes, flat_bytes)
  proof_only(identical(grouped, flat) and grouped_bytes == flat_bytes)
}

spec fn can_combine(sketches: [Sketch]) -> Bool {
  sketches.size > 0 and every sketch in sketches { sketch.key == sketches[0].key }
}

proof fn only_one_is_combined(a: Sketch, a_sketches: [Sketch], b: Sketch, b_sketches: [Sketch]) {
  require a.is_combined_from(a_sketches), b.is_combined_from(b_sketches)
  require every sketch in a_sketches { b_sketches.has(sketch) }
  require every sketch in b_sketches { a_sketches.has(sketch) }
  claim identical(a, b)

  prove a.matches(b)
  prove a.agrees_with(b)
  prove a.registers.ranks() == b.registers.ranks()

  agreeing_sketches_are_identical(a, b)
}

proof fn a_group_can_be_opened(
  grouped: Sketch,
  before: [Sketch],
  part_way: Sketch,
  group: [Sketch],
  after: [Sketch],
) {
  require part_way.is_combined_from(group), grouped.is_combined_from(before + [part_way] + after)
  claim grouped.is_combined_from(before + group + after)

  crowding.stays_crowded(part_way.registers, grouped.registers)
  prove every index in 0..grouped.register_count() {
    grouped.register(index) == highest_register(before + group + after, grouped.precision(), index)
  } by {
    combined_is_lowered(part_way, group, grouped.precision(), index)
  }
}

proof fn combined_is_lowered(
  combined: Sketch,
  sketches: [Sketch],
  precision: Precision,
  index: Int,
) {
  require combined.is_combined_from(sketches),
    precision <= combined.precision(),
    0 <= index < 1 << precision
  claim combined.register_at(precision, index) == highest_register(sketches, precision, index)
  decreases combined.precision() - precision

  if precision < combined.precision() {
    combined_is_lowered(combined, sketches, precision + 1, 2 * index)
    combined_is_lowered(combined, sketches, precision + 1, 2 * index + 1)
    sketches_move_one_step(sketches, precision + 1, index)
  }
}

proof fn sketches_move_one_step(sketches: [Sketch], precision: Precision, index: Int) {
  require precision > 4, every sketch in sketches { precision <= sketch.precision() }
  claim highest_register(sketches, precision - 1, index) == lowered_ranks.plain_paired_rank(
    highest_register(sketches, precision, 2 * index),
    highest_register(sketches, precision, 2 * index + 1),
  )

  if sketches.size > 0 {
    sketches_move_one_step(sketches[..sketches.size - 1], precision, index)
  }
}
