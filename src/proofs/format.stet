// Lemmas about the saved form.

part of format

proof fn bytes_hold_one_list(bytes: [u8], a: [Update], b: [Update]) {
  require a.size == b.size, holds_updates(bytes, 0, a), holds_updates(bytes, 0, b)
  claim a == b
}
