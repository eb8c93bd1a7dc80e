import cursor/bits as standard

type Short = Int where 0 <= it <= 32

test "the bytes are those of the standard writer, and read back" (fields: List<(u32, Short)>) {
  var ours = Writer.new(), theirs = standard.Writer.new()
  for (number, width) in fields {
    ours.put(number, width)
    ours.put_unary(width)
    theirs.put(number, width)
    theirs.unary(u32(width))
  }

  bytes = ours.finish()
  expect bytes == theirs.finish()

  var reader = Reader.new(bytes)
  for (number, width) in fields {
    expect reader.read(width) == Int(number) % (1 << width)
    expect reader.read_unary() == width
  }

  expect reader.is_finished()
  expect reader.finish() succeeds
}

test "only a last byte's zeros may be left unread" {
  bytes: List<u8> = each([0b1000_0001], [0b1000_0000, 0])
  var reader = Reader.new(bytes)
  expect reader.read(1) == 1
  expect not reader.is_finished()
  expect reader.finish() fails Unreadable {}
}
