// The checksum at the end of a message.

part of message

const crc24 = crc.HighCrc.of(0x86_4cfb, 8 * check_bytes)

fn checksum(plan: Plan, body: [u8]) -> [u8; check_bytes] {
  // It never makes the body look like a shorter message with zero bytes added.
  claim every end in 0..body.size {
    if read_fields(plan, body[..end]) succeeds { not are_zeros(body + result, end + check_bytes) }
  }

  [_, high, middle, low] = crc24.update_raw(plan.fingerprint & 0xff_ffff, body).be_bytes()
  check = [high, middle, low]
  if looks_padded(plan, body, check) { [0xff; check_bytes] } else { check }
}

// Whether the body and then the check are a shorter message's fields, any checksum, and zero bytes.
fn looks_padded(plan: Plan, body: [u8], check: [u8; check_bytes]) -> Bool {
  claim every end in 0..body.size {
    if are_zeros(body + check, end + check_bytes) and read_fields(plan, body[..end]) succeeds {
      result
    }
  }

  for end in reverse 0..body.size {
    at = end + check_bytes
    if (body.get(at) else check[at - body.size]) != 0 { break }
    _ = read_fields(plan, body[..end]) catch Unreadable(_) { continue }
    return true
  }

  false
}
