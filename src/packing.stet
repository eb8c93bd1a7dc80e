// Spreads a picture's dots over as few messages as will hold them, with the dense cells first.

part delivery

import splitmix
import ./bits { Number }
import ./message { Codings, Entry, Header, Message, Section, added_size, are_possible }
import ./plan { Plan }
import ./rules { are_same_set }

// A message of this size holds any header and any dot.
pub const ample_bytes = 80

// All that a picture says. Each list is in rising order of rank.
pub data Summary {
  dense: List<Entry>,
  ordinary: List<Entry>,
  max_shift: Number,
  bounds: List<Entry> = [],
}

// Where a message's share of each of those lists ends.
pub data Cut { dense: Int = 0, ordinary: Int = 0, bounds: Int = 0 }

// How a summary is cut into messages, how each of its lists is coded, and how much of the last
// message that leaves.
pub data Packing { cuts: List<Cut>, codings: Codings, spare_bits: Int }

// If the summary overflows, this has an estimate of how many ordinary dots would fit.
pub type Fit = fits(Packing) | overflows(Int)

pub fn Summary.entry_count(self) -> Int { @dense.size + @ordinary.size + @bounds.size }

// Finds how to cut the summary into at most `max_messages`, of `message_bytes` or less each. If
// it `is_flat`, the ordinary dots are coded to make the largest short, and not all of them
// together.
pub fn Summary.fit(
  self,
  plan: Plan,
  message_bytes: Size,
  max_messages: Number,
  is_flat: Bool = false,
) -> Fit {
  spec is_ample = message_bytes >= ample_bytes and @entry_count() <= max_messages <= 1 << 50

  require max_messages >= 1
  claim if is_ample { result is :fits(_) }
  claim if result is :fits(packing) {
    packing.cuts.size <= max_messages and @fits_in(plan, packing, message_bytes)
  }

  (dense, bounds) = (Section.of(@dense), Section.of(@bounds))
  ordinary = if is_flat { Section.flat(@ordinary) } else { Section.of(@ordinary) }
  codings = Codings { dense: dense.coding, ordinary: ordinary.coding, bounds: bounds.coding }
  whole = Cut { dense: @dense.size, ordinary: @ordinary.size, bounds: @bounds.size }

  // A header grows with the width of the last message's index, so each width is tried in turn.
  var allowed = 1, most_placed = 0
  loop {
    invariant 1 <= allowed <= max_messages

    bits_for_entries = 8 * message_bytes - @empty_size(allowed - 1)
    var cuts = List<Cut>(), cut = Cut {}
    while cuts.size < allowed and bits_for_entries >= 0 {
      invariant cut == start_of(cuts, cuts.size)
      invariant @shares_fit(plan, cuts, codings, bits_for_entries)
      invariant cuts.size <= cut.dense + cut.ordinary + cut.bounds
        and (cuts.size == 0 or cut != whole)

      proof message.next_dot_fits(plan, @dense, dense.coding, cut.dense)
      proof message.next_dot_fits(plan, @ordinary, ordinary.coding, cut.ordinary)
      proof message.next_dot_fits(plan, @bounds, bounds.coding, cut.bounds)

      // Bounds wait for the dense cells, and ordinary dots for the bounds. If they could jump the
      // queue, more space in one message could lead to more messages.
      var spare = bits_for_entries, next = cut
      next.dense = dense.fill(plan, cut.dense, edit spare)
      if next.dense == whole.dense { next.bounds = bounds.fill(plan, cut.bounds, edit spare) }
      if next.bounds == whole.bounds {
        next.ordinary = ordinary.fill(plan, cut.ordinary, edit spare)
      }

      if next == cut and next != whole { break }
      cuts.push(next)
      if next == whole {
        prove @empty_size(cuts.size - 1) <= @empty_size(allowed - 1)
        return :fits(Packing { cuts, codings, spare_bits: spare })
      }

      cut = next
    }

    most_placed = max(most_placed, cut.ordinary)

    // If a dot didn't fit in a message by itself, more messages wouldn't help.
    if allowed == max_messages or cuts.size < allowed {
      return :overflows(dots_that_fit(ordinary, most_placed))
    }

    allowed = min(2 * allowed, max_messages)
  }
}

fn Summary.empty_size(self, last_index: Number) -> Int {
  message.empty_size(last_index, @max_shift, has_bounds: @bounds.size > 0)
}

// Returns how many dots of average size would fit where the section's first `placed` did.
fn dots_that_fit(section: Section, placed: Int) -> Int {
  var placed_bits = 0, all_bits = 0
  for i in 0..section.entries.size {
    all_bits += section.entry_size(i)
    if i < placed { placed_bits = all_bits }
  }

  if placed == 0 { return 0 }
  placed_bits.mul_div(section.entries.size, all_bits, :half_even) else panic("it's a fraction")
}

pub fn Summary.write(self, plan: Plan, serial: u8, packing: Packing) -> List<List<u8>> {
  spec is_sendable = @is_possible(plan) and @ends_at(packing.cuts)

  claim result.size == packing.cuts.size
  claim if is_sendable { @is_sent_as(plan, serial, result) }
  claim every message_bytes: Size {
    if @fits_in(plan, packing, message_bytes) {
      every bytes in result { bytes.size <= message_bytes }
    }
  }

  cuts = packing.cuts
  dense = Section { entries: @dense, coding: packing.codings.dense }
  ordinary = Section { entries: @ordinary, coding: packing.codings.ordinary }
  bounds = Section { entries: @bounds, coding: packing.codings.bounds }
  tag = if cuts.size > 1 { @tag() } else { 0 }
  spec var parts = List<Message>()
  var messages = List<List<u8>>(), from = Cut {}
  for index, to in cuts {
    invariant messages.size == index and from == start_of(cuts, index)
    invariant every message_bytes: Size {
      if @fits_in(plan, packing, message_bytes) {
        every bytes in messages { bytes.size <= message_bytes }
      }
    }

    invariant 0 <= from.dense <= @dense.size and 0 <= from.ordinary <= @ordinary.size
    invariant 0 <= from.bounds <= @bounds.size
    invariant parts.size == index and every i, part in parts {
      part.header
        == Header { serial, index: i, last_index: cuts.size - 1, tag, max_shift: @max_shift }
    }

    invariant parts.flat_map(part => part.dense) == @dense[..from.dense]
    invariant parts.flat_map(part => part.ordinary) == @ordinary[..from.ordinary]
    invariant parts.flat_map(part => part.bounds) == @bounds[..from.bounds]
    invariant if is_sendable {
      every i, part in parts { message.read(plan, messages[i]) == part }
    }

    header = Header { serial, index, last_index: cuts.size - 1, tag, max_shift: @max_shift }
    dense_part = dense.part(from.dense, to.dense)
    messages.push(
      message.write(
        plan,
        header,
        dense_part,
        ordinary.part(from.ordinary, to.ordinary),
        bounds.part(from.bounds, to.bounds),
      )
    )
    spec parts += [
      Message {
        header,
        dense: dense_part.entries,
        ordinary: @ordinary[from.ordinary..to.ordinary],
        bounds: @bounds[from.bounds..to.bounds],
      },
    ]
    from = to
  }

  prove if is_sendable { carry(plan, messages, parts) } by {
    carried_in_turn(plan, messages, parts)
  }

  prove if is_sendable { @is_split_into(serial, parts) }
  messages
}

pub fn Summary.tag(self) -> u16 {
  hash = hash_entries(hash_entries(splitmix.mix(u64(@max_shift)), @dense), @ordinary)

  // Even an empty list changes the hash, and pictures with no bounds have to keep their old tags.
  u16.wrap(if @bounds.is_empty() { hash } else { hash_entries(hash, @bounds) })
}

fn hash_entries(seed: u64, entries: [Entry]) -> u64 {
  var hash = splitmix.mix(seed +% splitmix.increment)
  for entry in entries {
    hash = splitmix.mix(splitmix.mix(hash ^ entry.rank) ^ u64(entry.count))
  }

  hash
}
