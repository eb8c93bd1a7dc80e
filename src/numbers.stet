// A variable-length code for numbers, which is a close relative of Exp-Golomb.
//
// A code has an order, which is the width in bits of a typical number. A number is written as:
//
//   a 0 for each bit by which it's wider than the order, and then a 1
//   if it's no wider, the number in `order` bits, and otherwise its bits without the leading 1
//
// A number's size depends only on its width, so a histogram of widths gives the best order exactly.

import ./bits { Number, Reader, Unreadable, Width, Writer, field, max_width, zeros }

pub const order_bits = 5

pub type Order = Int where 0 <= it < 1 << order_bits

pub fn width_of(number: Number) -> Width {
  claim number < 1 << result and (result == 0 or number >= 1 << (result - 1))

  u64(number).bit_width()
}

// The bits that a number is written as.
pub spec fn code(number: Int, order: Order) -> [Bool] {
  opaque

  if not (0 <= number < 1 << max_width) { return [] }
  width = width_of(number)
  zeros(width - order) + [true] + field(number, max(width - 1, order))
}

// Returns how many bits `write` takes.
pub fn size_of(number: Number, order: Order) -> Size {
  claim result == code(number, order).size

  size_at_width(width_of(number), order)
}

fn size_at_width(width: Width, order: Order) -> Size {
  if width <= order { order + 1 } else { 2 * width - order }
}

pub fn write(edit writer: Writer, number: Number, order: Order) {
  claim writer.written == old writer.written + code(number, order)

  width = width_of(number)
  writer.put_unary(max(width - order, 0))
  writer.put(number, max(width - 1, order))
}

pub fn read(edit reader: Reader, order: Order) -> Number fails Unreadable {
  spec before = (old reader).rest()

  claim never panics
  claim every number: Number {
    if code(number, order).is_prefix_of(before) {
      succeeds and result == number and before == code(number, order) + reader.rest()
    }
  }

  excess = reader.read_unary()
  if excess > max_width - order { fail Unreadable {} }
  if excess == 0 { return reader.read(order) }

  width = order + excess - 1
  (1 << width) + reader.read(width)
}

// Counts numbers by their width.
pub data Histogram { counts: [Size; max_width + 1] = [0; max_width + 1] }

pub fn Histogram.add(edit self, number: Number) { @counts[width_of(number)] += 1 }

// Returns the order that codes the numbers in the fewest bits.
pub fn Histogram.best_order(self) -> Order {
  var best: Order = 0, fewest = Int.max_value()
  for order in 0..1 << order_bits {
    var size = 0
    for width in 0..=max_width { size += @counts[width] * size_at_width(width, order) }
    if size < fewest { (best, fewest) = (order, size) }
  }

  best
}
