// The format at the top of message.stet, as the bits that each part of a message is written as.
// The writer claims to write these, and the reader to read them back.

part of message

// Whether the bytes are this message, with its sections in these codings.
spec fn is_written_as(plan: Plan, sent: Message, codings: Codings, bytes: [u8]) -> Bool {
  end = bytes.size - check_bytes
  bits = header_bits(sent.header)
    + section_bits(plan, sent.dense, codings.dense)
    + section_bits(plan, sent.ordinary, codings.ordinary)
    + bounds_bits(plan, sent.bounds, codings.bounds)

  sent.header.is_valid()
    and sent.is_possible(plan)
    and can_code(sent.dense, codings.dense)
    and can_code(sent.ordinary, codings.ordinary)
    and can_code(sent.bounds, codings.bounds)
    and end >= 0
    and holds_with_filler(bytes[..end], bits)
    and bytes[end..] == checksum(plan, bytes[..end])
}

spec fn header_bits(header: Header) -> [Bool] {
  opaque

  field(header.serial, serial_bits)
    + code(header.last_index, 0)
    + field(header.index, numbers.width_of(header.last_index))
    + field(header.tag, if header.last_index > 0 { tag_bits } else { 0 })
    + code(header.max_shift, shift_order)
}

spec fn section_bits(plan: Plan, entries: [Entry], coding: Coding) -> [Bool] {
  opaque

  if entries.size == 0 { return code(0, 0) }
  code(entries.size, 0) + coding_bits(coding) + entries_bits(plan, entries, coding)
}

spec fn bounds_bits(plan: Plan, entries: [Entry], coding: Coding) -> [Bool] {
  if entries.size == 0 { [] } else { section_bits(plan, entries, coding) }
}

// Whether all that's left is these bits, and then the filler.
spec fn ends_with_filler(rest: [Bool], bits: [Bool]) -> Bool {
  rest.size < bits.size + 8 and rest == bits + zeros(rest.size - bits.size)
}

// How many bits a section takes, beyond those of an empty one.
pub spec fn added_size(plan: Plan, entries: [Entry], coding: Coding) -> Int {
  opaque

  section_bits(plan, entries, coding).size - code(0, 0).size
}

spec fn coding_bits(coding: Coding) -> [Bool] {
  opaque

  field(coding.gap_order, numbers.order_bits)
    + field(coding.count_order, numbers.order_bits)
    + code(coding.base, base_order)
}

spec fn entries_bits(plan: Plan, entries: [Entry], coding: Coding) -> [Bool] {
  last = entries.last() else return []
  before = entries[..entries.size - 1]
  entries_bits(plan, before, coding) + entry_bits(plan, before.last(), last, coding)
}

spec fn entry_bits(plan: Plan, previous: Entry?, entry: Entry, coding: Coding) -> [Bool] {
  opaque

  position = if previous is some(before) {
    code(entry.rank - before.rank - 1, coding.gap_order)
  } else {
    field(entry.rank, rank_width(plan))
  }

  position + code(entry.count - coding.base, coding.count_order)
}

// Whether the header can be sent. A picture's only message has no tag.
pub spec fn Header.is_valid(self) -> Bool {
  @index <= @last_index and (@last_index > 0 or @tag == 0)
}

// Whether the entry can be sent in this coding, after the one before it.
spec fn can_follow(previous: Entry?, entry: Entry, coding: Coding) -> Bool {
  entry.count >= coding.base
    and (if previous is some(before) { before.rank < entry.rank } else { true })
}

spec fn can_code(entries: [Entry], coding: Coding) -> Bool {
  every i, entry in entries { can_follow(entries.get(i - 1), entry, coding) }
}

pub spec fn Message.is_possible(self, plan: Plan) -> Bool {
  @header.index <= @header.last_index
    and are_possible(plan, @dense)
    and are_possible(plan, @ordinary)
    and are_possible(plan, @bounds)
}

// Whether the entry is on the plan's floor, and stands for somebody.
pub spec fn is_possible(plan: Plan, entry: Entry) -> Bool {
  entry.rank < plan.floor_size and entry.count > 0
}

pub spec fn are_possible(plan: Plan, entries: [Entry]) -> Bool {
  every entry in entries { is_possible(plan, entry) }
}

proof fn entries_start_alike(plan: Plan, entries: [Entry], coding: Coding, end: Int) {
  require 0 <= end <= entries.size
  claim entries_bits(plan, entries[..end], coding).is_prefix_of(entries_bits(plan, entries, coding))
}
