// The format of one message. It can be read without the other messages of its picture.
//
// Fields are packed highest bit first. "Order k" is the code in numbers.stet.
//
//   8 bits      the picture's serial number
//   order 0     the index of the picture's last message
//   as wide     this message's index
//   16 bits     the picture's tag, unless this is its only message
//   order 4     the most steps by which any count was shifted
//   a section   of dense cells
//   a section   of ordinary dots
//   0 to 7 bits zeros, up to a whole byte
//   24 bits     a CRC-24 of the above, whose register starts as the plan's fingerprint
//
// A section lists dots in order of rank, and has only its first field if it's empty:
//
//   order 0     how many dots it has
//   5 bits      the order of its gaps
//   5 bits      the order of its counts
//   order 4     a base, which is taken off each count
//   each dot    its position, and then its count. The first position is a rank, as wide as the
//               plan's last. Each of the others is a gap: how many floor cells were skipped

import crc
import ./bits { Number, Reader, Unreadable, Width, Writer }
import ./numbers { Order }
import ./plan { Plan }

const serial_bits = 8
const tag_bits = 16
const check_bytes = 3
const shift_order = 4
const base_order = 4

const crc24 = crc.HighCrc.of(0x86_4cfb, 8 * check_bytes)

// The tag is a hash of the whole picture, which tells apart two pictures that have one serial
// number.
pub data Header { serial: u8, index: Number, last_index: Number, tag: u16, max_shift: Number }

// A dot, as it's sent.
pub data Entry { rank: u32, count: Number }

// How a section's numbers are coded.
pub data Coding { gap_order: Order, count_order: Order, base: Number }

// Entries in rising order of rank, none with a count below the coding's base.
pub data Section { entries: [Entry], coding: Coding }

pub data Message { header: Header, dense: List<Entry>, ordinary: List<Entry> }

// Returns a section of these entries, with the coding that suits them.
pub fn Section.of(entries: [Entry]) -> Section {
  base = entries.min_by(entry => entry.count)?.count else 0
  var gaps = numbers.Histogram {}, counts = numbers.Histogram {}
  for i, entry in entries {
    if i > 0 { gaps.add(gap_before(entries, i)) }
    counts.add(entry.count - base)
  }

  coding = Coding { gap_order: gaps.best_order(), count_order: counts.best_order(), base }
  Section { entries, coding }
}

fn gap_before(entries: [Entry], i: Int) -> Number { entries[i].rank - entries[i - 1].rank - 1 }

fn rank_width(plan: Plan) -> Width { numbers.width_of(max(Int(plan.floor_size) - 1, 0)) }

fn checksum(plan: Plan, body: [u8]) -> [u8; check_bytes] {
  [_, high, middle, low] = crc24.update_raw(plan.fingerprint & 0xff_ffff, body).be_bytes()
  [high, middle, low]
}

// Returns the size in bits of a message whose sections are both empty.
pub fn empty_size(last_index: Number, max_shift: Number) -> Int {
  numbering = numbers.size_of(last_index, 0) + numbers.width_of(last_index)
  tag = if last_index > 0 { tag_bits } else { 0 }
  sections = 2 * numbers.size_of(0, 0)
  serial_bits
    + numbering
    + tag
    + numbers.size_of(max_shift, shift_order)
    + sections
    + 8 * check_bytes
}

// Returns the bits that an entry takes if it follows the one before it.
pub fn Section.entry_size(self, i: Int) -> Int {
  gap = if i > 0 { numbers.size_of(gap_before(@entries, i), @coding.gap_order) } else { 0 }
  gap + @count_size(i)
}

fn Section.count_size(self, i: Int) -> Int {
  numbers.size_of(@entries[i].count - @coding.base, @coding.count_order)
}

// Takes entries from `start` on while they fit in a message's spare bits, and returns where they
// end.
pub fn Section.fill(self, plan: Plan, start: Int, edit spare: Int) -> Int {
  opening = 2 * numbers.order_bits + numbers.size_of(@coding.base, base_order) + rank_width(plan)
  for i in start..@entries.size {
    taken = i - start
    longer_size_field = numbers.size_of(taken + 1, 0) - numbers.size_of(taken, 0)
    needed = longer_size_field + if taken == 0 { opening + @count_size(i) } else { @entry_size(i) }
    if needed > spare { return i }
    spare -= needed
  }

  @entries.size
}

pub fn Section.part(self, start: Int, end: Int) -> Section {
  Section { entries: @entries[start..end], coding: @coding }
}

pub fn write(plan: Plan, header: Header, dense: Section, ordinary: Section) -> List<u8> {
  var writer = Writer.new()
  writer.put(header.serial, serial_bits)
  numbers.write(edit writer, header.last_index, 0)
  writer.put(header.index, numbers.width_of(header.last_index))
  if header.last_index > 0 { writer.put(header.tag, tag_bits) }
  numbers.write(edit writer, header.max_shift, shift_order)
  write_section(edit writer, plan, dense)
  write_section(edit writer, plan, ordinary)

  var bytes = writer.finish()
  bytes.extend(checksum(plan, bytes))
  bytes
}

fn write_section(edit writer: Writer, plan: Plan, section: Section) {
  numbers.write(edit writer, section.entries.size, 0)
  if section.entries.is_empty() { return }

  coding = section.coding
  writer.put(coding.gap_order, numbers.order_bits)
  writer.put(coding.count_order, numbers.order_bits)
  numbers.write(edit writer, coding.base, base_order)
  for i, entry in section.entries {
    if i == 0 {
      writer.put(entry.rank, rank_width(plan))
    } else {
      numbers.write(edit writer, gap_before(section.entries, i), coding.gap_order)
    }

    numbers.write(edit writer, entry.count - coding.base, coding.count_order)
  }
}

// Fails if the message is damaged, or was made for another plan.
pub fn read(plan: Plan, bytes: [u8]) -> Message fails Unreadable {
  claim never panics
  claim terminates
  claim if succeeds { result.is_possible(plan) }

  if bytes.size < check_bytes { fail Unreadable {} }
  body = bytes[..bytes.size - check_bytes]
  if bytes[body.size..] != checksum(plan, body) { fail Unreadable {} }

  var reader = Reader.new(body)
  header = read_header(edit reader)
  dense = read_section(edit reader, plan)
  ordinary = read_section(edit reader, plan)
  reader.finish()
  Message { header, dense, ordinary }
}

pub spec fn Message.is_possible(self, plan: Plan) -> Bool {
  @header.index <= @header.last_index
    and (every entry in @dense { is_possible(plan, entry) })
    and every entry in @ordinary { is_possible(plan, entry) }
}

// Whether the entry is on the plan's floor, and stands for somebody.
pub spec fn is_possible(plan: Plan, entry: Entry) -> Bool {
  entry.rank < plan.floor_size and entry.count > 0
}

fn read_header(edit reader: Reader) -> Header {
  serial = u8(reader.read(serial_bits))
  last_index = numbers.read(edit reader, 0)
  index = reader.read(numbers.width_of(last_index))
  if index > last_index { fail Unreadable {} }

  tag = if last_index > 0 { u16(reader.read(tag_bits)) } else { 0 }
  Header { serial, index, last_index, tag, max_shift: numbers.read(edit reader, shift_order) }
}

fn read_section(edit reader: Reader, plan: Plan) -> List<Entry> {
  claim if succeeds {
    every entry in result { is_possible(plan, entry) }
  }

  size = numbers.read(edit reader, 0)
  if size == 0 { return [] }

  gap_order: Order = reader.read(numbers.order_bits)
  count_order: Order = reader.read(numbers.order_bits)
  base = numbers.read(edit reader, base_order)

  // Nothing is reserved, since a forged size could be huge. The bits run out first.
  var entries = List<Entry>()
  for _ in 0..size {
    rank = if entries.last() is some(previous) {
      Int(previous.rank) + 1 + numbers.read(edit reader, gap_order)
    } else {
      reader.read(rank_width(plan))
    }

    count = Number.of(base + numbers.read(edit reader, count_order)) else fail Unreadable {}
    if rank >= plan.floor_size or count == 0 { fail Unreadable {} }
    entries.push(Entry { rank: u32(rank), count })
  }

  entries
}
