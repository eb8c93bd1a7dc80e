// Spreads a picture's dots over as few messages as will hold them, with the dense cells first.

import splitmix
import ./bits { Number }
import ./message { Entry, Header, Section }
import ./plan { Plan }

// All that a picture says. Each list is in rising order of rank.
pub data Summary { dense: List<Entry>, ordinary: List<Entry>, max_shift: Number }

// Where a message's share of each of those lists ends.
pub data Cut { dense: Int = 0, ordinary: Int = 0 }

// If the summary overflows, this has an estimate of how many ordinary dots there's room for.
pub type Fit = fits(List<Cut>) | overflows(Int)

// Finds how to cut the summary into at most `max_messages`, of `message_bytes` or less each.
pub fn Summary.fit(self, plan: Plan, message_bytes: Size, max_messages: Number) -> Fit {
  require max_messages >= 1

  (dense, ordinary) = (Section.of(@dense), Section.of(@ordinary))
  whole = Cut { dense: @dense.size, ordinary: @ordinary.size }

  // A header grows with the width of the last message's index, so each width is tried in turn.
  var limit = 1, most_placed = 0
  loop {
    room = 8 * message_bytes - message.empty_size(limit - 1, @max_shift)
    var cuts = List<Cut>(), cut = Cut {}
    while cuts.size < limit and room >= 0 {
      var spare = room
      next = Cut {
        dense: dense.fill(plan, cut.dense, edit spare),
        ordinary: ordinary.fill(plan, cut.ordinary, edit spare),
      }

      if next == whole { return :fits(cuts + [next]) }
      if next == cut { break }
      cuts.push(next)
      cut = next
    }

    most_placed = max(most_placed, cut.ordinary)

    // If a dot didn't fit in a message by itself, more messages wouldn't help.
    if limit == max_messages or cuts.size < limit {
      return :overflows(estimate_room(ordinary, most_placed))
    }

    limit = min(2 * limit, max_messages)
  }
}

// Returns how many dots of average size would fit where the section's first `placed` did.
fn estimate_room(section: Section, placed: Int) -> Int {
  var placed_bits = 0, all_bits = 0
  for i in 0..section.entries.size {
    all_bits += section.entry_size(i)
    if i < placed { placed_bits = all_bits }
  }

  if placed == 0 { return 0 }
  placed_bits.mul_div(section.entries.size, all_bits, :half_even) else panic("it's a fraction")
}

pub fn Summary.write(self, plan: Plan, serial: u8, cuts: [Cut]) -> List<List<u8>> {
  (dense, ordinary) = (Section.of(@dense), Section.of(@ordinary))
  tag = @tag()
  var messages = List<List<u8>>(), from = Cut {}
  for index, to in cuts {
    header = Header { serial, index, last_index: cuts.size - 1, tag, max_shift: @max_shift }
    dense_part = dense.part(from.dense, to.dense)
    messages.push(
      message.write(plan, header, dense_part, ordinary.part(from.ordinary, to.ordinary))
    )
    from = to
  }

  messages
}

pub fn Summary.tag(self) -> u16 {
  hash = hash_entries(splitmix.mix(u64(@max_shift)), @dense)
  u16.wrap(hash_entries(hash, @ordinary))
}

fn hash_entries(seed: u64, entries: [Entry]) -> u64 {
  var hash = splitmix.mix(seed +% splitmix.increment)
  for entry in entries {
    hash = splitmix.mix(splitmix.mix(hash ^ entry.rank) ^ u64(entry.count))
  }

  hash
}
