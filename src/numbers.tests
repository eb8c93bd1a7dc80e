fn written(number: Number, order: Order) -> List<u8> {
  var writer = Writer.new()
  write(edit writer, number, order)
  writer.finish()
}

fn read_one(bytes: [u8], order: Order) -> Number {
  var reader = Reader.new(bytes)
  read(edit reader, order)
}

test "the code, worked by hand" {
  expect written(0, 0) == [0b1_0000000]
  expect written(1, 0) == [0b01_000000]
  expect written(6, 0) == [0b0001_10_00]
  expect written(3, 2) == [0b1_11_00000]
  expect written(13, 2) == [0b001_101_00]
}

test "the numbers at both ends of every width read back, from as many bits as was said" {
  for order in 0..1 << order_bits {
    for width in 0..=max_width {
      for number in [(1 << width) / 2, (1 << width) - 1] {
        bytes = written(number, order)
        var reader = Reader.new(bytes)
        expect read(edit reader, order) == number
        expect reader.position == size_of(number, order)
      }
    }
  }
}

test "any number reads back" (number: Number, order: Order) {
  expect read_one(written(number, order), order) == number
}

test "a number that's cut short or too wide is refused" {
  expect read_one([], 0) fails Unreadable {}
  expect read_one(written(1000, 0)[..2], 0) fails Unreadable {}
  expect read_one(List.filled(7, u8(0)) + List.filled(9, u8(1)), 0) fails Unreadable {}
}

test "no order beats the best one" (values: List<Number>, other: Order) {
  var histogram = Histogram {}
  for value in values { histogram.add(value) }

  best = histogram.best_order()
  expect values.sum(value => size_of(value, best)) <= values.sum(value => size_of(value, other))
}
