// The saved form of a sketch. Numbers are little-endian.
//
//   3 bytes   "HLL"
//   1 byte    the version, which is 1
//   1 byte    the precision
//   1 byte    the layout: 0 for sparse, or 1 for dense
//   8 bytes   the key's id, which doesn't reveal the key
//   the body  if sparse, three bytes for each register that's set, in order, holding 64 * index + rank.
//             If dense, six bits for each register, lowest bit first
//   4 bytes   the CRC-32 of all that comes before

must not panic

import crc

import ./packing
import ./registers { Registers }
import ./update { Precision, Update, register_count }

const magic = "HLL"
const version = 1
const sparse_layout = 0
const dense_layout = 1

const header_size = 14
const update_size = 3
const checksum_size = 4

pub type LoadError = not_a_sketch | unknown_version(u8) | damaged | different_key

LoadError is Shown {
  fn text(self) -> Text {
    match self {
      :not_a_sketch => "this isn't a saved sketch"
      :unknown_version(found) =>
        "the sketch has format version {found}, but only {version} is known"
      :damaged => "the saved sketch is damaged or incomplete"
      :different_key => "the sketch was saved under a different key"
    }
  }
}

pub fn encode(registers: Registers, key_id: u64) -> List<u8> {
  var out = copy magic.bytes
  out.extend([
    version,
    u8(registers.precision),
    if registers.is_dense() { dense_layout } else { sparse_layout },
  ])
  out.put_le64(key_id)

  match registers.layout {
    :sparse(list) => list.each(update => out.extend(update.bits.le_bytes()[..update_size]))
    :dense(ranks) => packing.pack(ranks, edit out)
  }

  out.put_le32(crc.crc32(0, out))
  out
}

pub fn decode(bytes: [u8], key_id: u64) -> Registers fails LoadError {
  claim if succeeds { bytes.le64(6) == key_id }

  if not bytes.starts_with(magic) { fail :not_a_sketch }

  // Another version may have another header or checksum, so this comes before those.
  if bytes.get(3) is some(found) and found != version { fail :unknown_version(found) }

  end = bytes.size - checksum_size
  if end < header_size or bytes.load_le32(end) != crc.crc32(0, bytes[..end]) { fail :damaged }
  if bytes.load_le64(6) != key_id { fail :different_key }

  // Anyone can work out a checksum, so the rest still has to be checked.
  decode_body(bytes[4], bytes[5], bytes[header_size..]) else fail :damaged
}

// `rest` has the checksum after the body, so the body's last numbers can be read as whole words.
fn decode_body(precision_byte: u8, layout: u8, rest: [u8]) -> Registers? {
  require rest.size >= checksum_size

  precision = try Precision.of(precision_byte)
  body_size = rest.size - checksum_size
  if layout == sparse_layout and body_size % update_size == 0 {
    Registers.from_updates(precision, List.filled_by(body_size / update_size, n => {
      Update { bits: rest.load_le32(update_size * n) & 0xff_ffff }
    }))
  } else if layout == dense_layout and body_size == packing.packed_size(register_count(precision)) {
    Registers.from_ranks(precision, packing.unpack(rest, register_count(precision)))
  } else {
    none
  }
}
