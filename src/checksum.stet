// The checksum at the end of a message, and the defense against padding.
//
// A radio with frames of a fixed size pads a message, by adding zero bytes. A CRC still matches
// then, and what was the CRC may be read as zone bounds. So if a message would look like a shorter
// one that was padded, its checksum is all ones instead. The reader works out the same checksum,
// and so refuses the padded message.

part of message

const crc24 = crc.HighCrc.of(0x86_4cfb, 8 * check_bytes)

fn checksum(plan: Plan, body: [u8]) -> [u8; check_bytes] {
  // It never makes the body look like a shorter message that was padded.
  claim every end in 0..body.size {
    if read_fields(plan, body[..end]) succeeds { not are_zeros(body + result, end + check_bytes) }
  }

  [_, high, middle, low] = crc24.update_raw(plan.fingerprint & 0xff_ffff, body).be_bytes()
  check = [high, middle, low]
  if looks_padded(plan, body, check) { [0xff; check_bytes] } else { check }
}

// Whether the body and then the check are a shorter message's fields, any checksum, and zero bytes.
fn looks_padded(plan: Plan, body: [u8], check: [u8; check_bytes]) -> Bool {
  claim every end in 0..body.size {
    if are_zeros(body + check, end + check_bytes) and read_fields(plan, body[..end]) succeeds {
      result
    }
  }

  for end in reverse 0..body.size {
    at = end + check_bytes
    if (body.get(at) else check[at - body.size]) != 0 { break }
    _ = read_fields(plan, body[..end]) catch Unreadable(_) { continue }
    return true
  }

  false
}

// Whether all the bytes from `start` on are zero.
spec fn are_zeros(bytes: [u8], start: Int) -> Bool {
  every at, byte in bytes { at < start or byte == 0 }
}

// Whether the bytes are a readable message with one or more zero bytes added.
pub spec fn is_padded(plan: Plan, bytes: [u8]) -> Bool {
  any size in 0..bytes.size { are_zeros(bytes, size) and is_readable(plan, bytes[..size]) }
}

// No list in a running program has more items than this. One in a proof can, so a lemma has to rule
// that out before it passes its bytes to `read`. It leaves out no message that could arrive.
const max_list_size = 1 << 48

pub proof fn padded_is_unreadable(plan: Plan, bytes: [u8]) {
  require bytes.size <= max_list_size
  claim if is_padded(plan, bytes) { not is_readable(plan, bytes) }

  prove every size in 0..bytes.size {
    if are_zeros(bytes, size) and is_readable(plan, bytes[..size]) { not is_readable(plan, bytes) }
  } by {
    padding_is_noticed(plan, bytes, size)
  }
}

proof fn padding_is_noticed(plan: Plan, bytes: [u8], size: Int) {
  require 0 <= size < bytes.size <= max_list_size, are_zeros(bytes, size)
  claim if is_readable(plan, bytes[..size]) { not is_readable(plan, bytes) }

  if size < check_bytes { return }
  body = bytes[..bytes.size - check_bytes]
  prove if bytes[body.size..] == checksum(plan, body) { body + checksum(plan, body) == bytes }
}
