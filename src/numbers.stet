// A variable-length code for numbers, which is a close relative of Exp-Golomb.
//
// A code has an order, which is the width in bits of a typical number. A number is written as:
//
//   a 0 for each bit by which it's wider than the order, and then a 1
//   if it's no wider, the number in `order` bits, and otherwise its bits without the leading 1
//
// A number's size depends only on its width, so a histogram of widths gives the best order exactly.

import cursor
import cursor/bits

const max_width = 62

pub const order_bits = 5

pub type Number = Int where 0 <= it < 1 << max_width
pub type Width = Int where 0 <= it <= max_width
pub type Order = Int where 0 <= it < 1 << order_bits

// The bits ran out, or described a number that's too large.
pub data Unreadable {}

pub fn width_of(number: Number) -> Width { u64(number).bit_width() }

// Returns how many bits `write` takes.
pub fn size_of(number: Number, order: Order) -> Size { size_at_width(width_of(number), order) }

fn size_at_width(width: Width, order: Order) -> Size {
  if width <= order { order + 1 } else { 2 * width - order }
}

pub fn write(edit writer: bits.Writer, number: Number, order: Order) {
  width = width_of(number)
  writer.unary(u32(max(width - order, 0)))
  write_fixed(edit writer, number, max(width - 1, order))
}

// Writes the number's lowest bits.
pub fn write_fixed(edit writer: bits.Writer, number: Number, width: Width) {
  if width > 32 { writer.put(number >> 32, width - 32) }
  writer.put(number, min(width, 32))
}

pub fn read(edit reader: bits.Reader, order: Order) -> Number fails Unreadable {
  claim never panics

  excess = reader.unary() catch cursor.Error(_) { fail Unreadable {} }
  if excess > max_width - order { fail Unreadable {} }
  if excess == 0 { return read_fixed(edit reader, order) }

  width = order + excess - 1
  (1 << width) + read_fixed(edit reader, width)
}

pub fn read_fixed(edit reader: bits.Reader, width: Width) -> Number fails Unreadable {
  claim if succeeds { result < 1 << width }

  var number = 0
  {
    if width > 32 { number = reader.unsigned(width - 32) << 32 }
    number + reader.unsigned(min(width, 32))
  } catch cursor.Error(_) {
    fail Unreadable {}
  }
}

// Counts numbers by their width.
pub data Histogram { counts: [Size; max_width + 1] = [0; max_width + 1] }

pub fn Histogram.add(edit self, number: Number) { @counts[width_of(number)] += 1 }

// Returns the order that codes the numbers in the fewest bits.
pub fn Histogram.best_order(self) -> Order {
  var best: Order = 0, fewest = Int.max_value()
  for order in 0..1 << order_bits {
    var size = 0
    for width in 0..=max_width { size += @counts[width] * size_at_width(width, order) }
    if size < fewest { (best, fewest) = (order, size) }
  }

  best
}
