// The format of one message. It can be read without the other messages of its picture.
//
// Fields are packed highest bit first. "Order k" is the code in numbers.stet.
//
//   8 bits      the picture's serial number
//   order 0     the index of the picture's last message
//   as wide     this message's index
//   16 bits     the picture's tag, unless this is its only message
//   order 4     the most steps by which any count was shifted
//   a section   of dense cells
//   a section   of ordinary dots
//   a section   of zone bounds, unless this message has none
//   0 to 7 bits filler: zeros, up to a whole byte
//   24 bits     a CRC-24 of the above, whose register starts as the plan's fingerprint
//
// A section lists dots in order of rank, and has only its first field if it's empty:
//
//   order 0     how many dots it has
//   5 bits      the order of its gaps
//   5 bits      the order of its counts
//   order 4     a base, which is taken off each count
//   each dot    its position, and then its count. The first position is a rank, as wide as the
//               plan's last. Each of the others is a gap: how many floor cells were skipped
//
// A zone's bound is written as a dot on the zone's first cell, whose count is the bound plus one.
//
// A CRC still matches when zero bytes are added after it, and it may then be read as zone bounds.
// So if a message would look like a shorter one with zeros added, its last 24 bits are all ones.

part format

import crc
import ./bits { Number, Reader, Unreadable, Width, Writer, field, holds_with_filler, zeros }
import ./numbers { Order, code }
import ./plan { Plan }

const serial_bits = 8
const tag_bits = 16
const check_bytes = 3
const shift_order = 4
const base_order = 4

const crc24 = crc.HighCrc.of(0x86_4cfb, 8 * check_bytes)

// The tag is a hash of the whole picture, which tells apart two pictures that have one serial
// number.
pub data Header { serial: u8, index: Number, last_index: Number, tag: u16, max_shift: Number }

// A dot or a zone's bound, as it's sent.
pub data Entry { rank: u32, count: Number }

// How a section's numbers are coded.
pub data Coding { gap_order: Order, count_order: Order, base: Number }

pub data Codings { dense: Coding, ordinary: Coding, bounds: Coding }

// Entries in rising order of rank, none with a count below the coding's base.
pub data Section { entries: [Entry], coding: Coding }

pub data Message {
  header: Header,
  dense: List<Entry>,
  ordinary: List<Entry>,
  bounds: List<Entry> = [],
}

// Returns a section of these entries, with the coding that suits them.
pub fn Section.of(entries: [Entry]) -> Section {
  // Most pictures have no bounds, and on a small floor the search for orders would be noticed.
  base = entries.min_by(entry => entry.count)?.count
    else return Section { entries, coding: Coding { gap_order: 0, count_order: 0, base: 0 } }
  var gaps = numbers.Histogram {}, counts = numbers.Histogram {}
  for i, entry in entries {
    if i > 0 { gaps.add(gap_before(entries, i)) }
    counts.add(entry.count - base)
  }

  coding = Coding { gap_order: gaps.best_order(), count_order: counts.best_order(), base }
  Section { entries, coding }
}

// Does the same for messages that only have space for one entry, so the coding suits the largest
// count. Each entry then pays for the base alone, and a smaller base is usually better.
pub fn Section.flat(entries: [Entry]) -> Section {
  usual = Section.of(entries)
  largest = entries.max_by(entry => entry.count)?.count else return usual
  codings = [usual.coding.base, min(usual.coding.base, (1 << base_order) - 1)].map(base => {
    var counts = numbers.Histogram {}
    counts.add(largest - base)
    Coding { ..usual.coding, base, count_order: counts.best_order() }
  })

  coding = codings.min_by(each => {
    numbers.size_of(each.base, base_order) + numbers.size_of(largest - each.base, each.count_order)
  }) else never

  Section { entries, coding }
}

fn gap_before(entries: [Entry], i: Int) -> Number { entries[i].rank - entries[i - 1].rank - 1 }

fn rank_width(plan: Plan) -> Width { numbers.width_of(max(Int(plan.floor_size) - 1, 0)) }

fn checksum(plan: Plan, body: [u8]) -> [u8; check_bytes] {
  // It never makes the body look like a shorter message with zero bytes added.
  claim every end in 0..body.size {
    if read_fields(plan, body[..end]) succeeds { not are_zeros(body + result, end + check_bytes) }
  }

  [_, high, middle, low] = crc24.update_raw(plan.fingerprint & 0xff_ffff, body).be_bytes()
  check = [high, middle, low]
  if looks_padded(plan, body, check) { [0xff; check_bytes] } else { check }
}

// Whether the body and then the check are a shorter message's fields, any checksum, and zero bytes.
fn looks_padded(plan: Plan, body: [u8], check: [u8; check_bytes]) -> Bool {
  claim every end in 0..body.size {
    if are_zeros(body + check, end + check_bytes) and read_fields(plan, body[..end]) succeeds {
      result
    }
  }

  for end in reverse 0..body.size {
    at = end + check_bytes
    if (body.get(at) else check[at - body.size]) != 0 { break }
    _ = read_fields(plan, body[..end]) catch Unreadable(_) { continue }
    return true
  }

  false
}

// Returns the size in bits of a message apart from what its entries add.
pub fn empty_size(last_index: Number, max_shift: Number, has_bounds: Bool = false) -> Int {
  numbering = numbers.size_of(last_index, 0) + numbers.width_of(last_index)
  tag = if last_index > 0 { tag_bits } else { 0 }
  sections = (if has_bounds { 3 } else { 2 }) * numbers.size_of(0, 0)
  serial_bits
    + numbering
    + tag
    + numbers.size_of(max_shift, shift_order)
    + sections
    + 8 * check_bytes
}

// Returns the fewest bits that a message with an entry can take.
pub fn smallest_size(plan: Plan, last_index: Number) -> Int {
  size_field = numbers.size_of(1, 0) - numbers.size_of(0, 0)
  empty_size(last_index, 0) + size_field + opening_size(plan, 0) + numbers.size_of(0, 0)
}

// Returns the most bits that a message with just one entry can take, for this many people.
pub fn largest_size(plan: Plan, people: Number) -> Int {
  // A cell can have a dot and a bound, and a bound is sent as a count.
  count = max(people, Int(plan.floor_size))
  size_field = numbers.size_of(1, 0) - numbers.size_of(0, 0)
  empty_size(2 * Int(plan.floor_size), plan.floor_size, has_bounds: true)
    + size_field
    + opening_size(plan, count)
    + numbers.size_of(count, 0)
}

// Returns the bits that a section's coding and its first position take.
fn opening_size(plan: Plan, base: Number) -> Int {
  2 * numbers.order_bits + numbers.size_of(base, base_order) + rank_width(plan)
}

// Returns the bits that an entry takes if it follows the one before it.
pub fn Section.entry_size(self, i: Int) -> Int {
  gap = if i > 0 { numbers.size_of(gap_before(@entries, i), @coding.gap_order) } else { 0 }
  gap + @count_size(i)
}

fn Section.count_size(self, i: Int) -> Int {
  numbers.size_of(@entries[i].count - @coding.base, @coding.count_order)
}

// Takes entries from `start` on while they fit in a message's spare bits, and returns where they
// end.
pub fn Section.fill(self, plan: Plan, start: Int, edit spare: Int) -> Int {
  require 0 <= start <= @entries.size, spare >= 0
  claim start <= result <= @entries.size
  claim 0 <= spare == old spare - added_size(plan, @entries[start..result], @coding)

  // The next entry really wouldn't fit.
  claim result == @entries.size
    or added_size(plan, @entries[start..result + 1], @coding) > old spare

  opening = opening_size(plan, @coding.base)
  for i in start..@entries.size {
    taken = i - start
    longer_size_field = numbers.size_of(taken + 1, 0) - numbers.size_of(taken, 0)
    needed = longer_size_field + if taken == 0 { opening + @count_size(i) } else { @entry_size(i) }
    prove added_size(plan, @entries[start..i + 1], @coding)
      == added_size(plan, @entries[start..i], @coding) + needed
    if needed > spare { return i }
    spare -= needed
  }

  @entries.size
}

pub fn Section.part(self, start: Int, end: Int) -> Section {
  Section { entries: @entries[start..end], coding: @coding }
}

pub fn write(
  plan: Plan,
  header: Header,
  dense: Section,
  ordinary: Section,
  bounds: Section,
) -> List<u8> {
  spec sent = Message {
    header,
    dense: dense.entries,
    ordinary: ordinary.entries,
    bounds: bounds.entries,
  }

  claim if header.is_valid() and sent.is_possible(plan) { read(plan, result) == sent }
  claim 8 * result.size
    < empty_size(header.last_index, header.max_shift, bounds.entries.size > 0)
      + added_size(plan, dense.entries, dense.coding)
      + added_size(plan, ordinary.entries, ordinary.coding)
      + added_size(plan, bounds.entries, bounds.coding)
      + 8

  var writer = Writer.new()
  write_header(edit writer, header)
  write_section(edit writer, plan, dense)
  write_section(edit writer, plan, ordinary)
  if not bounds.entries.is_empty() { write_section(edit writer, plan, bounds) }

  var bytes = writer.finish()
  bytes.extend(checksum(plan, bytes))
  spec codings = Codings { dense: dense.coding, ordinary: ordinary.coding, bounds: bounds.coding }
  prove if header.is_valid() and sent.is_possible(plan) {
    is_written_as(plan, sent, codings, bytes)
  }

  bytes
}

fn write_header(edit writer: Writer, header: Header) {
  claim writer.written == old writer.written + header_bits(header)

  writer.put(header.serial, serial_bits)
  numbers.write(edit writer, header.last_index, 0)
  writer.put(header.index, numbers.width_of(header.last_index))
  if header.last_index > 0 { writer.put(header.tag, tag_bits) }
  numbers.write(edit writer, header.max_shift, shift_order)
}

fn write_section(edit writer: Writer, plan: Plan, section: Section) {
  claim writer.written == old writer.written + section_bits(plan, section.entries, section.coding)
  claim can_code(section.entries, section.coding)

  numbers.write(edit writer, section.entries.size, 0)
  if section.entries.is_empty() { return }

  coding = section.coding
  writer.put(coding.gap_order, numbers.order_bits)
  writer.put(coding.count_order, numbers.order_bits)
  numbers.write(edit writer, coding.base, base_order)
  spec opened = writer.written
  prove opened == old writer.written + code(section.entries.size, 0) + coding_bits(coding)
  for i, entry in section.entries {
    invariant writer.written == opened + entries_bits(plan, section.entries[..i], coding)
    invariant can_code(section.entries[..i], coding)

    if i == 0 {
      writer.put(entry.rank, rank_width(plan))
    } else {
      numbers.write(edit writer, gap_before(section.entries, i), coding.gap_order)
    }

    numbers.write(edit writer, entry.count - coding.base, coding.count_order)
  }
}

// Fails if the message is damaged, or was made for another plan.
pub fn read(plan: Plan, bytes: [u8]) -> Message fails Unreadable {
  claim never panics
  claim terminates
  claim if succeeds { result.is_possible(plan) }
  claim every sent: Message {
    every codings: Codings {
      if is_written_as(plan, sent, codings, bytes) { succeeds and result == sent }
    }
  }

  if bytes.size < check_bytes { fail Unreadable {} }
  body = bytes[..bytes.size - check_bytes]

  // The fields go first, since they rule out a long run of zeros, which would slow the checksum.
  received = read_fields(plan, body)
  if bytes[body.size..] != checksum(plan, body) { fail Unreadable {} }
  received
}

fn read_fields(plan: Plan, body: [u8]) -> Message fails Unreadable {
  var reader = Reader.new(body)
  header = read_header(edit reader)
  dense = read_section(edit reader, plan)
  ordinary = read_section(edit reader, plan)
  bounds = read_bounds(edit reader, plan)
  Message { header, dense, ordinary, bounds }
}

pub spec fn Message.is_possible(self, plan: Plan) -> Bool {
  @header.index <= @header.last_index
    and are_possible(plan, @dense)
    and are_possible(plan, @ordinary)
    and are_possible(plan, @bounds)
}

// Whether the entry is on the plan's floor, and stands for somebody.
pub spec fn is_possible(plan: Plan, entry: Entry) -> Bool {
  entry.rank < plan.floor_size and entry.count > 0
}

fn read_header(edit reader: Reader) -> Header {
  spec before = (old reader).rest()

  claim if succeeds { result.is_valid() }
  claim every header: Header {
    if header.is_valid() and header_bits(header).is_prefix_of(before) {
      succeeds and result == header and before == header_bits(header) + reader.rest()
    }
  }

  serial = u8(reader.read(serial_bits))
  last_index = numbers.read(edit reader, 0)
  index = reader.read(numbers.width_of(last_index))
  if index > last_index { fail Unreadable {} }

  tag = if last_index > 0 { u16(reader.read(tag_bits)) } else { 0 }
  Header { serial, index, last_index, tag, max_shift: numbers.read(edit reader, shift_order) }
}

fn read_section(edit reader: Reader, plan: Plan) -> List<Entry> {
  spec before = (old reader).rest()

  claim if succeeds { are_possible(plan, result) }
  claim every entries: List<Entry> {
    every coding: Coding {
      if are_possible(plan, entries)
          and can_code(entries, coding)
          and section_bits(plan, entries, coding).is_prefix_of(before) {
        succeeds
          and result == entries
          and before == section_bits(plan, entries, coding) + reader.rest()
      }
    }
  }

  size = numbers.read(edit reader, 0)
  if size == 0 { return [] }
  coding = read_coding(edit reader)
  read_entries(edit reader, plan, size, coding)
}

// Reads the rest of a message: any zone bounds, and the filler.
fn read_bounds(edit reader: Reader, plan: Plan) -> List<Entry> {
  spec before = (old reader).rest()

  claim if succeeds { are_possible(plan, result) }
  claim every entries: List<Entry> {
    every coding: Coding {
      if are_possible(plan, entries)
          and can_code(entries, coding)
          and ends_with_filler(before, bounds_bits(plan, entries, coding)) {
        succeeds and result == entries
      }
    }
  }

  if reader.is_finished() { return [] }
  bounds = read_section(edit reader, plan)
  if bounds.is_empty() { fail Unreadable {} }
  reader.finish()
  bounds
}

fn read_coding(edit reader: Reader) -> Coding {
  spec before = (old reader).rest()

  claim every coding: Coding {
    if coding_bits(coding).is_prefix_of(before) {
      succeeds and result == coding and before == coding_bits(coding) + reader.rest()
    }
  }

  gap_order: Order = reader.read(numbers.order_bits)
  count_order: Order = reader.read(numbers.order_bits)
  Coding { gap_order, count_order, base: numbers.read(edit reader, base_order) }
}

fn read_entries(edit reader: Reader, plan: Plan, size: Number, coding: Coding) -> List<Entry> {
  spec before = (old reader).rest()

  claim if succeeds { are_possible(plan, result) }
  claim every sent: List<Entry> {
    if sent.size == size
        and are_possible(plan, sent)
        and can_code(sent, coding)
        and entries_bits(plan, sent, coding).is_prefix_of(before) {
      succeeds and result == sent and before == entries_bits(plan, sent, coding) + reader.rest()
    }
  }

  // Nothing is reserved, since a forged size could be huge. The bits run out first.
  var entries = List<Entry>()
  for i in 0..size {
    // Ranks rise, so the list can't outgrow the floor.
    invariant i == 0 or i <= entries[i - 1].rank + 1
    invariant every sent: List<Entry> {
      if sent.size == size
          and are_possible(plan, sent)
          and can_code(sent, coding)
          and entries_bits(plan, sent, coding).is_prefix_of(before) {
        entries == sent[..i] and before == entries_bits(plan, entries, coding) + reader.rest()
      }
    }

    prove every sent: List<Entry> {
      if sent.size == size
          and are_possible(plan, sent)
          and can_code(sent, coding)
          and entries_bits(plan, sent, coding).is_prefix_of(before) {
        entry_bits(plan, entries.last(), sent[i], coding).is_prefix_of(reader.rest())
      }
    } by {
      entries_start_alike(plan, sent, coding, i + 1)
    }

    entries.push(read_entry(edit reader, plan, entries.last(), coding))
  }

  entries
}

fn read_entry(edit reader: Reader, plan: Plan, previous: Entry?, coding: Coding) -> Entry {
  spec before = (old reader).rest()

  claim if succeeds {
    is_possible(plan, result) and can_follow(previous, result, coding)
  }

  claim every entry: Entry {
    if is_possible(plan, entry)
        and can_follow(previous, entry, coding)
        and entry_bits(plan, previous, entry, coding).is_prefix_of(before) {
      succeeds
        and result == entry
        and before == entry_bits(plan, previous, entry, coding) + reader.rest()
    }
  }

  rank = if previous is some(earlier) {
    Int(earlier.rank) + 1 + numbers.read(edit reader, coding.gap_order)
  } else {
    reader.read(rank_width(plan))
  }

  count = Number.of(coding.base + numbers.read(edit reader, coding.count_order))
    else fail Unreadable {}
  if rank >= plan.floor_size or count == 0 { fail Unreadable {} }
  Entry { rank: u32(rank), count }
}
