// Spreads a picture's dots over as few messages as will hold them, with the dense cells first.

import splitmix
import ./bits { Number }
import ./message { Coding, Entry, Header, Section, added_size }
import ./plan { Plan }

// All that a picture says. Each list is in rising order of rank.
pub data Summary { dense: List<Entry>, ordinary: List<Entry>, max_shift: Number }

// Where a message's share of each of those lists ends.
pub data Cut { dense: Int = 0, ordinary: Int = 0 }

// How a summary is cut into messages, and how each of its lists is coded.
pub data Packing { cuts: List<Cut>, dense: Coding, ordinary: Coding }

// If the summary overflows, this has an estimate of how many ordinary dots there's room for.
pub type Fit = fits(Packing) | overflows(Int)

// Whether the packing has all of the summary, in messages of this many bytes or fewer.
pub spec fn Summary.fits_in(self, plan: Plan, packing: Packing, message_bytes: Int) -> Bool {
  opaque

  packing.cuts.last() is some(last)
    and last.dense == @dense.size
    and last.ordinary == @ordinary.size
    and @shares_fit(
      plan,
      packing.cuts,
      packing.dense,
      packing.ordinary,
      8 * message_bytes - message.empty_size(packing.cuts.size - 1, @max_shift),
    )
}

// Whether each message's share starts where the last one's ends, and takes at most `room` bits.
spec fn Summary.shares_fit(
  self,
  plan: Plan,
  cuts: [Cut],
  dense: Coding,
  ordinary: Coding,
  room: Int,
) -> Bool {
  every index, to in cuts {
    from = start_of(cuts, index)
    0 <= from.dense <= to.dense <= @dense.size
      and 0 <= from.ordinary <= to.ordinary <= @ordinary.size
      and added_size(plan, @dense[from.dense..to.dense], dense)
          + added_size(plan, @ordinary[from.ordinary..to.ordinary], ordinary)
        <= room
  }
}

spec fn start_of(cuts: [Cut], index: Int) -> Cut { cuts.get(index - 1) else Cut {} }

// Finds how to cut the summary into at most `max_messages`, of `message_bytes` or less each.
pub fn Summary.fit(self, plan: Plan, message_bytes: Size, max_messages: Number) -> Fit {
  require max_messages >= 1
  claim if result is :fits(packing) {
    packing.cuts.size <= max_messages and @fits_in(plan, packing, message_bytes)
  }

  (dense, ordinary) = (Section.of(@dense), Section.of(@ordinary))
  whole = Cut { dense: @dense.size, ordinary: @ordinary.size }

  // A header grows with the width of the last message's index, so each width is tried in turn.
  var limit = 1, most_placed = 0
  loop {
    invariant 1 <= limit <= max_messages

    room = 8 * message_bytes - message.empty_size(limit - 1, @max_shift)
    var cuts = List<Cut>(), cut = Cut {}
    while cuts.size < limit and room >= 0 {
      invariant cut == start_of(cuts, cuts.size)
      invariant @shares_fit(plan, cuts, dense.coding, ordinary.coding, room)

      var spare = room
      next = Cut {
        dense: dense.fill(plan, cut.dense, edit spare),
        ordinary: ordinary.fill(plan, cut.ordinary, edit spare),
      }

      if next == cut and next != whole { break }
      cuts.push(next)
      if next == whole {
        prove message.empty_size(cuts.size - 1, @max_shift)
          <= message.empty_size(limit - 1, @max_shift)
        return :fits(Packing { cuts, dense: dense.coding, ordinary: ordinary.coding })
      }

      cut = next
    }

    most_placed = max(most_placed, cut.ordinary)

    // If a dot didn't fit in a message by itself, more messages wouldn't help.
    if limit == max_messages or cuts.size < limit {
      return :overflows(estimate_room(ordinary, most_placed))
    }

    limit = min(2 * limit, max_messages)
  }
}

// Returns how many dots of average size would fit where the section's first `placed` did.
fn estimate_room(section: Section, placed: Int) -> Int {
  var placed_bits = 0, all_bits = 0
  for i in 0..section.entries.size {
    all_bits += section.entry_size(i)
    if i < placed { placed_bits = all_bits }
  }

  if placed == 0 { return 0 }
  placed_bits.mul_div(section.entries.size, all_bits, :half_even) else panic("it's a fraction")
}

pub fn Summary.write(self, plan: Plan, serial: u8, packing: Packing) -> List<List<u8>> {
  claim result.size == packing.cuts.size
  claim every limit: Size {
    if @fits_in(plan, packing, limit) {
      every bytes in result { bytes.size <= limit }
    }
  }

  cuts = packing.cuts
  dense = Section { entries: @dense, coding: packing.dense }
  ordinary = Section { entries: @ordinary, coding: packing.ordinary }
  tag = @tag()
  var messages = List<List<u8>>(), from = Cut {}
  for index, to in cuts {
    invariant messages.size == index and from == start_of(cuts, index)
    invariant every limit: Size {
      if @fits_in(plan, packing, limit) {
        every bytes in messages { bytes.size <= limit }
      }
    }

    header = Header { serial, index, last_index: cuts.size - 1, tag, max_shift: @max_shift }
    dense_part = dense.part(from.dense, to.dense)
    messages.push(
      message.write(plan, header, dense_part, ordinary.part(from.ordinary, to.ordinary))
    )
    from = to
  }

  messages
}

pub fn Summary.tag(self) -> u16 {
  hash = hash_entries(splitmix.mix(u64(@max_shift)), @dense)
  u16.wrap(hash_entries(hash, @ordinary))
}

fn hash_entries(seed: u64, entries: [Entry]) -> u64 {
  var hash = splitmix.mix(seed +% splitmix.increment)
  for entry in entries {
    hash = splitmix.mix(splitmix.mix(hash ^ entry.rank) ^ u64(entry.count))
  }

  hash
}
