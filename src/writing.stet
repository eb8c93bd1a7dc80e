// Writes a message, in the format at the top of message.stet.

part of message

pub fn write(
  plan: Plan,
  header: Header,
  dense: Section,
  ordinary: Section,
  bounds: Section,
) -> List<u8> {
  spec sent = Message {
    header,
    dense: dense.entries,
    ordinary: ordinary.entries,
    bounds: bounds.entries,
  }

  claim if header.is_valid() and sent.is_possible(plan) { read(plan, result) == sent }
  claim 8 * result.size
    < empty_size(header.last_index, header.max_shift, bounds.entries.size > 0)
      + added_size(plan, dense.entries, dense.coding)
      + added_size(plan, ordinary.entries, ordinary.coding)
      + added_size(plan, bounds.entries, bounds.coding)
      + 8

  var writer = Writer.new()
  write_header(edit writer, header)
  write_section(edit writer, plan, dense)
  write_section(edit writer, plan, ordinary)
  if not bounds.entries.is_empty() { write_section(edit writer, plan, bounds) }

  var bytes = writer.finish()
  bytes.extend(checksum(plan, bytes))
  spec codings = Codings { dense: dense.coding, ordinary: ordinary.coding, bounds: bounds.coding }
  prove if header.is_valid() and sent.is_possible(plan) {
    is_written_as(plan, sent, codings, bytes)
  }

  bytes
}

fn write_header(edit writer: Writer, header: Header) {
  claim writer.written == old writer.written + header_bits(header)

  writer.put(header.serial, serial_bits)
  numbers.write(edit writer, header.last_index, 0)
  writer.put(header.index, numbers.width_of(header.last_index))
  if header.last_index > 0 { writer.put(header.tag, tag_bits) }
  numbers.write(edit writer, header.max_shift, shift_order)
}

fn write_section(edit writer: Writer, plan: Plan, section: Section) {
  claim writer.written == old writer.written + section_bits(plan, section.entries, section.coding)
  claim can_code(section.entries, section.coding)

  numbers.write(edit writer, section.entries.size, 0)
  if section.entries.is_empty() { return }

  coding = section.coding
  writer.put(coding.gap_order, numbers.order_bits)
  writer.put(coding.count_order, numbers.order_bits)
  numbers.write(edit writer, coding.base, base_order)
  spec opened = writer.written
  prove opened == old writer.written + code(section.entries.size, 0) + coding_bits(coding)
  for i, entry in section.entries {
    invariant writer.written == opened + entries_bits(plan, section.entries[..i], coding)
    invariant can_code(section.entries[..i], coding)

    if i == 0 {
      writer.put(entry.rank, rank_width(plan))
    } else {
      numbers.write(edit writer, gap_before(section.entries, i), coding.gap_order)
    }

    numbers.write(edit writer, entry.count - coding.base, coding.count_order)
  }
}
