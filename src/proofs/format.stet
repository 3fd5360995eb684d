// Lemmas about the saved form.

part of format

// The checksum shows a change to any one byte, even if that byte is part of the checksum.
pub proof fn a_changed_byte_shows(bytes: [u8], at: Int, byte: u8) {
  require 0 <= at < bytes.size, byte != bytes[at], has_checksum(bytes)
  claim not has_checksum(bytes.with_item_at(at, byte))

  end = bytes.size - 4
  if at < end { crc.crc32_shows_change(0, bytes[..end], at, byte) }
}
