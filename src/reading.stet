// Reads a message, in the format at the top of message.stet. The bytes may be anything at all.

part of message

// Whether the message's checksum matches, and its fields fit the format and the plan.
pub spec fn is_readable(plan: Plan, bytes: [u8]) -> Bool { read(plan, bytes) succeeds }

pub spec fn are_readable(plan: Plan, messages: [List<u8>]) -> Bool {
  every bytes in messages { is_readable(plan, bytes) }
}

// Fails if the message is damaged, or was made for another plan.
pub fn read(plan: Plan, bytes: [u8]) -> Message fails Unreadable {
  claim never panics
  claim terminates
  claim if succeeds { result.is_possible(plan) }
  claim every sent: Message {
    every codings: Codings {
      if is_written_as(plan, sent, codings, bytes) { succeeds and result == sent }
    }
  }

  if bytes.size < check_bytes { fail Unreadable {} }
  body = bytes[..bytes.size - check_bytes]

  // The fields go first, since they rule out a long run of zeros, which would slow the checksum.
  received = read_fields(plan, body)
  if bytes[body.size..] != checksum(plan, body) { fail Unreadable {} }
  received
}

fn read_fields(plan: Plan, body: [u8]) -> Message fails Unreadable {
  var reader = Reader.new(body)
  header = read_header(edit reader)
  dense = read_section(edit reader, plan)
  ordinary = read_section(edit reader, plan)
  bounds = read_bounds(edit reader, plan)
  Message { header, dense, ordinary, bounds }
}

fn read_header(edit reader: Reader) -> Header {
  spec before = (old reader).rest()

  claim if succeeds { result.is_valid() }
  claim every header: Header {
    if header.is_valid() and header_bits(header).is_prefix_of(before) {
      succeeds and result == header and before == header_bits(header) + reader.rest()
    }
  }

  serial = u8(reader.read(serial_bits))
  last_index = numbers.read(edit reader, 0)
  index = reader.read(numbers.width_of(last_index))
  if index > last_index { fail Unreadable {} }

  tag = if last_index > 0 { u16(reader.read(tag_bits)) } else { 0 }
  Header { serial, index, last_index, tag, max_shift: numbers.read(edit reader, shift_order) }
}

fn read_section(edit reader: Reader, plan: Plan) -> List<Entry> {
  spec before = (old reader).rest()

  claim if succeeds { are_possible(plan, result) }
  claim every entries: List<Entry> {
    every coding: Coding {
      if are_possible(plan, entries)
          and can_code(entries, coding)
          and section_bits(plan, entries, coding).is_prefix_of(before) {
        succeeds
          and result == entries
          and before == section_bits(plan, entries, coding) + reader.rest()
      }
    }
  }

  size = numbers.read(edit reader, 0)
  if size == 0 { return [] }
  coding = read_coding(edit reader)
  read_entries(edit reader, plan, size, coding)
}

// Reads the rest of a message: any zone bounds, and the filler.
fn read_bounds(edit reader: Reader, plan: Plan) -> List<Entry> {
  spec before = (old reader).rest()

  claim if succeeds { are_possible(plan, result) }
  claim every entries: List<Entry> {
    every coding: Coding {
      if are_possible(plan, entries)
          and can_code(entries, coding)
          and ends_with_filler(before, bounds_bits(plan, entries, coding)) {
        succeeds and result == entries
      }
    }
  }

  if reader.is_finished() { return [] }
  bounds = read_section(edit reader, plan)
  if bounds.is_empty() { fail Unreadable {} }
  reader.finish()
  bounds
}

fn read_coding(edit reader: Reader) -> Coding {
  spec before = (old reader).rest()

  claim every coding: Coding {
    if coding_bits(coding).is_prefix_of(before) {
      succeeds and result == coding and before == coding_bits(coding) + reader.rest()
    }
  }

  gap_order: Order = reader.read(numbers.order_bits)
  count_order: Order = reader.read(numbers.order_bits)
  Coding { gap_order, count_order, base: numbers.read(edit reader, base_order) }
}

fn read_entries(edit reader: Reader, plan: Plan, size: Number, coding: Coding) -> List<Entry> {
  spec before = (old reader).rest()

  claim if succeeds { are_possible(plan, result) }
  claim every sent: List<Entry> {
    if sent.size == size
        and are_possible(plan, sent)
        and can_code(sent, coding)
        and entries_bits(plan, sent, coding).is_prefix_of(before) {
      succeeds and result == sent and before == entries_bits(plan, sent, coding) + reader.rest()
    }
  }

  // Nothing is reserved, since a forged size could be huge. The bits run out first.
  var entries = List<Entry>()
  for i in 0..size {
    // Ranks rise, so the list can't outgrow the floor.
    invariant i == 0 or i <= entries[i - 1].rank + 1
    invariant every sent: List<Entry> {
      if sent.size == size
          and are_possible(plan, sent)
          and can_code(sent, coding)
          and entries_bits(plan, sent, coding).is_prefix_of(before) {
        entries == sent[..i] and before == entries_bits(plan, entries, coding) + reader.rest()
      }
    }

    prove every sent: List<Entry> {
      if sent.size == size
          and are_possible(plan, sent)
          and can_code(sent, coding)
          and entries_bits(plan, sent, coding).is_prefix_of(before) {
        entry_bits(plan, entries.last(), sent[i], coding).is_prefix_of(reader.rest())
      }
    } by {
      entries_start_alike(plan, sent, coding, i + 1)
    }

    entries.push(read_entry(edit reader, plan, entries.last(), coding))
  }

  entries
}

fn read_entry(edit reader: Reader, plan: Plan, previous: Entry?, coding: Coding) -> Entry {
  spec before = (old reader).rest()

  claim if succeeds {
    is_possible(plan, result) and can_follow(previous, result, coding)
  }

  claim every entry: Entry {
    if is_possible(plan, entry)
        and can_follow(previous, entry, coding)
        and entry_bits(plan, previous, entry, coding).is_prefix_of(before) {
      succeeds
        and result == entry
        and before == entry_bits(plan, previous, entry, coding) + reader.rest()
    }
  }

  rank = if previous is some(earlier) {
    Int(earlier.rank) + 1 + numbers.read(edit reader, coding.gap_order)
  } else {
    reader.read(rank_width(plan))
  }

  count = Number.of(coding.base + numbers.read(edit reader, coding.count_order))
    else fail Unreadable {}
  if rank >= plan.floor_size or count == 0 { fail Unreadable {} }
  Entry { rank: u32(rank), count }
}
