// How many bits a message takes, worked out without writing it.

part of message

// Returns the size in bits of a message apart from what its entries add.
pub fn empty_size(last_index: Number, max_shift: Number, has_bounds: Bool = false) -> Int {
  numbering = numbers.size_of(last_index, 0) + numbers.width_of(last_index)
  tag = if last_index > 0 { tag_bits } else { 0 }
  sections = (if has_bounds { 3 } else { 2 }) * numbers.size_of(0, 0)
  serial_bits
    + numbering
    + tag
    + numbers.size_of(max_shift, shift_order)
    + sections
    + 8 * check_bytes
}

// Returns the fewest bits that a message with an entry can take.
pub fn smallest_size(plan: Plan, last_index: Number) -> Int {
  empty_size(last_index, 0) + size_field_growth(0) + opening_size(plan, 0) + numbers.size_of(0, 0)
}

// Returns the most bits that a message with just one entry can take, for this many people.
pub fn largest_size(plan: Plan, people: Number) -> Int {
  // A cell can have a dot and a bound, and a bound is sent as a count.
  count = max(people, Int(plan.floor_size))
  empty_size(2 * Int(plan.floor_size), plan.floor_size, has_bounds: true)
    + size_field_growth(0)
    + opening_size(plan, count)
    + numbers.size_of(count, 0)
}

// Returns the bits that one more entry adds to the field that says how many a section has.
fn size_field_growth(entries: Size) -> Int {
  numbers.size_of(entries + 1, 0) - numbers.size_of(entries, 0)
}

// Returns the bits that a section's coding and its first position take.
fn opening_size(plan: Plan, base: Number) -> Int {
  2 * numbers.order_bits + numbers.size_of(base, base_order) + rank_width(plan)
}

// Returns the bits that an entry takes if it follows the one before it.
pub fn Section.entry_size(self, i: Int) -> Int {
  gap = if i > 0 { numbers.size_of(gap_before(@entries, i), @coding.gap_order) } else { 0 }
  gap + @count_size(i)
}

fn Section.count_size(self, i: Int) -> Int {
  numbers.size_of(@entries[i].count - @coding.base, @coding.count_order)
}

// Takes entries from `start` on while they fit in a message's spare bits, and returns where they
// end.
pub fn Section.fill(self, plan: Plan, start: Int, edit spare: Int) -> Int {
  require 0 <= start <= @entries.size, spare >= 0
  claim start <= result <= @entries.size
  claim 0 <= spare == old spare - added_size(plan, @entries[start..result], @coding)

  // The next entry really wouldn't fit.
  claim result == @entries.size
    or added_size(plan, @entries[start..result + 1], @coding) > old spare

  opening = opening_size(plan, @coding.base)
  for i in start..@entries.size {
    taken = i - start
    needed = size_field_growth(taken)
      + if taken == 0 { opening + @count_size(i) } else { @entry_size(i) }
    prove added_size(plan, @entries[start..i + 1], @coding)
      == added_size(plan, @entries[start..i], @coding) + needed
    if needed > spare { return i }
    spare -= needed
  }

  @entries.size
}

// No dot takes more bits than this, even with its section's opening. That's 1 for the size field,
// the two orders, the widest base, a rank of 32 bits, and the widest count in its worst order.
const max_dot_size = 1 + 2 * numbers.order_bits + (2 * max_width - base_order) + 32 + 2 * max_width

pub proof fn next_dot_fits(plan: Plan, entries: [Entry], coding: Coding, start: Int) {
  require 0 <= start <= entries.size
  claim added_size(plan, entries[start..start], coding) == 0
  claim start == entries.size or added_size(plan, entries[start..start + 1], coding) <= max_dot_size
}
