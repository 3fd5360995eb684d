// The saved form of a sketch. Numbers are little-endian.
//
//   3 bytes   "HLL"
//   1 byte    the version, which is 1
//   1 byte    the precision
//   1 byte    the layout: 0 for sparse, or 1 for dense
//   8 bytes   the key's id, which doesn't reveal the key
//   the body  if sparse, three bytes for each register that's set, in order, holding 64 * index + rank.
//             If dense, six bits for each register, lowest bit first
//   4 bytes   the CRC-32 of all that comes before

part proofs/format

must not panic

import crc

import ./packing
import ./registers { Registers }
import ./sparse { Sparse, updates_of }
import ./update { Precision, Update, register_count }

const magic = "HLL"
const version = 1
const sparse_layout = 0
const dense_layout = 1

const header_size = 14
const update_size = 3
const checksum_size = 4

pub type LoadError = not_a_sketch | unknown_version(u8) | damaged | different_key

LoadError is Shown {
  fn text(self) -> Text {
    match self {
      :not_a_sketch => "this isn't a saved sketch"
      :unknown_version(found) =>
        "the sketch has format version {found}, but only {version} is known"
      :damaged => "the saved sketch is damaged or incomplete"
      :different_key => "the sketch was saved under a different key"
    }
  }
}

// Whether the bytes are these registers, saved as the top of this file says. It spells out its own
// numbers, so that a change to one of the constants above can't pass unnoticed.
pub spec fn is_saved_form(bytes: [u8], registers: Registers, key_id: u64) -> Bool {
  end = bytes.size - 4
  end >= 14
    and bytes[0] == 'H'
    and bytes[1] == 'L'
    and bytes[2] == 'L'
    and bytes[3] == 1
    and bytes[4] == registers.precision
    and bytes[5] == Int(registers.is_dense())
    and bytes.load_le64(6) == key_id
    and is_body(bytes[14..end], registers)
    and has_checksum(bytes)
}

pub spec fn has_checksum(bytes: [u8]) -> Bool {
  end = bytes.size - 4
  end >= 0 and bytes.load_le32(end) == crc.crc32_of(0, bytes[..end])
}

spec fn is_body(body: [u8], registers: Registers) -> Bool {
  match registers.layout {
    :sparse(list) => body.size == 3 * list.size and holds_updates(body, 0, list.updates())
    :dense(ranks) => 8 * body.size == 6 * ranks.size and packing.holds(body, 0, ranks)
  }
}

// Whether the bytes from `start` on hold these updates.
spec fn holds_updates(bytes: [u8], start: Int, updates: [Update]) -> Bool {
  0 <= start <= bytes.size - 3 * updates.size and every n, update in updates {
    bytes[start + 3 * n] + 256 * bytes[start + 3 * n + 1] + 65_536 * bytes[start + 3 * n + 2]
      == 64 * update.index() + update.rank()
  }
}

// How many bytes `encode` would return.
pub fn saved_size(registers: Registers) -> Size {
  body_size = match registers.layout {
    :sparse(list) => update_size * list.size
    :dense(ranks) => packing.packed_size(ranks.size)
  }

  header_size + body_size + checksum_size
}

pub fn encode(registers: Registers, key_id: u64) -> List<u8> {
  claim is_saved_form(result, registers, key_id)
  claim result.size == saved_size(registers)

  // The slack that `pack` takes for a moment fits in the checksum's room.
  var out = List<u8>()
  out.reserve_exact(saved_size(registers))
  out.extend(magic)
  out.extend([
    version,
    u8(registers.precision),
    if registers.is_dense() { dense_layout } else { sparse_layout },
  ])
  out.put_le64(key_id)

  match registers.layout {
    :sparse(list) => put_updates(list, edit out)
    :dense(ranks) => packing.pack(ranks, edit out)
  }

  out.put_le32(crc.crc32(0, out))
  out
}

fn put_updates(list: Sparse, edit out: List<u8>) {
  claim out.size == old out.size + 3 * list.size, out[..old out.size] == old out
  claim holds_updates(out, old out.size, list.updates())

  proof sparse.lists_its_registers(list)
  for number, page in list.pages {
    invariant out.size == old out.size + 3 * updates_of(list.pages[..number]).size,
      out[..old out.size] == old out

    for at, update in page.updates() {
      invariant holds_updates(
        out,
        old out.size,
        updates_of(list.pages[..number]) + page.updates()[..at],
      )

      out.extend(u32(update).le_bytes()[..update_size])
    }
  }
}

pub fn decode(bytes: [u8], key_id: u64) -> Registers fails LoadError {
  claim if succeeds { bytes.le64(6) == key_id }
  claim if succeeds { is_saved_form(bytes, result, key_id) }
  claim every saved: Registers {
    if is_saved_form(bytes, saved, key_id) { succeeds and identical(result, saved) }
  }

  if not bytes.starts_with(magic) { fail :not_a_sketch }

  // Another version may have another header or checksum, so this comes before those.
  if bytes.get(3) is some(found) and found != version { fail :unknown_version(found) }

  end = bytes.size - checksum_size
  if end < header_size or bytes.load_le32(end) != crc.crc32(0, bytes[..end]) { fail :damaged }
  if bytes.load_le64(6) != key_id { fail :different_key }

  // Anyone can work out a checksum, so the rest still has to be checked.
  prove bytes[header_size..][..end - header_size] == bytes[14..end]
  decode_body(bytes[4], bytes[5], bytes[header_size..]) else fail :damaged
}

// `rest` has the checksum after the body, so the body's last numbers can be read as whole words.
fn decode_body(precision_byte: u8, layout: u8, rest: [u8]) -> Registers? {
  require rest.size >= checksum_size
  spec body = rest[..rest.size - checksum_size]
  claim if result is some(loaded) {
    is_described(loaded, precision_byte, layout) and is_body(body, loaded)
  }

  claim every saved: Registers {
    if is_described(saved, precision_byte, layout) and is_body(body, saved) {
      identical(result, some(saved))
    }
  }

  precision = try Precision.of(precision_byte)
  body_size = rest.size - checksum_size
  if layout == sparse_layout and body_size % update_size == 0 {
    updates = read_updates(rest, body_size / update_size)
    loaded = Registers.from_updates(precision, updates)
    prove every saved: Registers {
      if is_described(saved, precision_byte, layout) and is_body(body, saved) {
        identical(loaded, some(saved))
      }
    } by {
      if saved.layout is :sparse(list) {
        sparse.lists_its_registers(list)
        if loaded is some(made) and made.layout is :sparse(made_list) {
          sparse.same_ranks_same_list(made_list, list)
        }
      }
    }

    loaded
  } else if layout == dense_layout and body_size == packing.packed_size(register_count(precision)) {
    ranks = packing.unpack(rest, register_count(precision))
    prove every saved: Registers {
      if is_described(saved, precision_byte, layout) and is_body(body, saved) {
        saved.layout is :dense(kept) and kept == ranks
      }
    } by {
      if saved.layout is :dense(kept) { packing.bytes_hold_one_array(body, ranks, kept) }
    }

    Registers.from_ranks(precision, ranks)
  } else {
    none
  }
}

fn read_updates(rest: [u8], count: Size) -> List<Update> {
  require update_size * count < rest.size
  claim result.size == count, holds_updates(rest, 0, result)

  List.filled_by(count, n => Update(rest.load_le32(update_size * n) & 0xff_ffff))
}

spec fn is_described(registers: Registers, precision_byte: u8, layout: u8) -> Bool {
  precision_byte == registers.precision and layout == Int(registers.is_dense())
}
