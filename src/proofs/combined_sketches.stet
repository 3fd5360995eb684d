// Lemmas about sketches that are combined.

part of hll

internal proof fn only_one_is_combined(
  a: Sketch,
  a_sketches: [Sketch],
  b: Sketch,
  b_sketches: [Sketch],
) {
  require a.is_combined_from(a_sketches), b.is_combined_from(b_sketches)
  require every sketch in a_sketches { b_sketches.has(sketch) }
  require every sketch in b_sketches { a_sketches.has(sketch) }
  claim identical(a, b)

  prove a.matches(b)
  prove a.agrees_with(b)
  prove a.registers.ranks() == b.registers.ranks()

  agreeing_sketches_are_identical(a, b)
}

internal proof fn a_group_can_be_opened(
  grouped: Sketch,
  before: [Sketch],
  part_way: Sketch,
  group: [Sketch],
  after: [Sketch],
) {
  require part_way.is_combined_from(group), grouped.is_combined_from(before + [part_way] + after)
  claim grouped.is_combined_from(before + group + after)

  crowding.stays_crowded(part_way.registers, grouped.registers)
  prove every index in 0..grouped.register_count() {
    grouped.register(index) == highest_register(before + group + after, grouped.precision(), index)
  } by {
    combined_is_lowered(part_way, group, grouped.precision(), index)
  }
}

proof fn combined_is_lowered(
  combined: Sketch,
  sketches: [Sketch],
  precision: Precision,
  index: Int,
) {
  require combined.is_combined_from(sketches),
    precision <= combined.precision(),
    0 <= index < 1 << precision
  claim combined.register_at(precision, index) == highest_register(sketches, precision, index)
  decreases combined.precision() - precision

  if precision < combined.precision() {
    combined_is_lowered(combined, sketches, precision + 1, 2 * index)
    combined_is_lowered(combined, sketches, precision + 1, 2 * index + 1)
    sketches_move_one_step(sketches, precision + 1, index)
  }
}

proof fn sketches_move_one_step(sketches: [Sketch], precision: Precision, index: Int) {
  require precision > 4, every sketch in sketches { precision <= sketch.precision() }
  claim highest_register(sketches, precision - 1, index) == lowered_ranks.plain_paired_rank(
    highest_register(sketches, precision, 2 * index),
    highest_register(sketches, precision, 2 * index + 1),
  )

  if sketches.size > 0 {
    sketches_move_one_step(sketches[..sketches.size - 1], precision, index)
  }
}
