// A radio with frames of a fixed size adds zero bytes to a message.

import codec
import dotcoder { Budget, DecodeError, Fence, Plan }

fn hall() -> Plan {
  Plan.parse("aaaa#bbb\naaaa#bbb\naaaaabbb", [Fence { x: 1, y: 0, side: :east }])
}

const hall_counts: List<u32> = [
  4, 2, 0, 1, 0, 3, 3, 4, 2, 1, 0, 4, 0, 3, 2, 1, 1, 1, 1, 2, 3, 4, 2, 1,
]

fn sent_from_hall(budget: Budget, serial: u8) -> List<List<u8>> {
  dotcoder.encode(hall(), hall_counts, 6, budget, serial).messages
}

fn in_hex(messages: [List<u8>]) -> List<Text> { messages.map(bytes => codec.hex(bytes)) }

fn padded(message: [u8], zeros: Size) -> List<u8> { concat([message, List.filled(zeros, u8(0))]) }

test "a padded message is refused, alone or as a picture" {
  messages = sent_from_hall(Budget { message_bytes: 16 }, 0)
  expect in_hex(messages) == ["00c61a00c80b9777c9f39bd74a1882"]

  seen = dotcoder.decode_with_bounds(hall(), messages)
  expect (seen.max_shift_in('a'), seen.max_shift_in('b')) == (1, 1)

  arrived = padded(messages[0], each(1..21))
  expect dotcoder.decode_with_bounds(hall(), [arrived]) fails :unreadable(0)
  expect dotcoder.decode(hall(), [arrived]) fails :unreadable(0)
  expect dotcoder.decode_part(hall(), arrived) fails :unreadable(0)
}

test "a message that really ends in a zero byte is read" {
  messages = sent_from_hall(Budget { message_bytes: 16 }, 138)
  expect in_hex(messages) == ["8ac61a00c80b9777c9f39bd7484100"]

  picture = dotcoder.decode(hall(), messages)
  expect (picture.total_in('a'), picture.total_in('b')) == (22, 23)
}

test "a padded message among others is named by its position" {
  messages = sent_from_hall(Budget { message_bytes: 15, messages: 2 }, 28)
  expect in_hex(messages) == ["1c420e3084803103ed557f2cdb3bf8", "1c620e308580315afb6deafe724d55"]

  second = padded(messages[1], 4)
  expect dotcoder.decode(hall(), [messages[0], second]) fails :unreadable(1)
  expect dotcoder.decode_part(hall(), second) fails :unreadable(0)
}
