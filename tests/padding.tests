// A radio with frames of a fixed size adds zero bytes to a message.

import dotcoder { Budget, DecodeError, Limits, Plan, Zone, ZoneLimit }
import random
import ../src/model { random_floor }
import ./hall
import ./helpers { in_hex, limit_on }

fn sent_from_hall(budget: Budget, serial: u8) -> List<List<u8>> {
  dotcoder.encode(hall.plan(), hall.calm_counts, 6, budget, serial).messages
}

fn padded(message: [u8], zeros: Size) -> List<u8> { concat([message, List.filled(zeros, u8(0))]) }

test "a padded message is refused, alone or as a picture" {
  messages = sent_from_hall(Budget { message_bytes: 16 }, 0)
  expect in_hex(messages) == ["00c61a00c80b9777c9f39bd74a1882"]

  seen = dotcoder.decode_with_bounds(hall.plan(), messages)
  expect (seen.max_shift_in('a'), seen.max_shift_in('b')) == (1, 1)

  arrived = padded(messages[0], each(1..21))
  expect dotcoder.decode_with_bounds(hall.plan(), [arrived]) fails :unreadable(0)
  expect dotcoder.decode(hall.plan(), [arrived]) fails :unreadable(0)
  expect dotcoder.decode_part(hall.plan(), arrived) fails :unreadable(0)
}

test "a message that really ends in a zero byte is read" {
  messages = sent_from_hall(Budget { message_bytes: 16 }, 138)
  expect in_hex(messages) == ["8ac61a00c80b9777c9f39bd7484100"]

  picture = dotcoder.decode(hall.plan(), messages)
  expect (picture.total_in('a'), picture.total_in('b')) == (22, 23)
}

test "a padded message among others is named by its position" {
  messages = sent_from_hall(Budget { message_bytes: 15, messages: 2 }, 28)
  expect in_hex(messages) == ["1c420e3084803103ed557f2cdb3bf8", "1c620e308580315afb6deafe724d55"]

  second = padded(messages[1], 4)
  expect dotcoder.decode(hall.plan(), [messages[0], second]) fails :unreadable(1)
  expect dotcoder.decode_part(hall.plan(), second) fails :unreadable(0)
}

test "a picture with a zone bound is read, even where it could be taken for a padded one" {
  // This zone's number gives the first message a checksum that reads as the second one's bound.
  plan = Plan.new(8, 1, List.filled(6, some(Zone(7_216_534))) + [2, 2])
  counts: List<u32> = [5, 4, 4, 3, 5, 1, 1, 3]
  budget = Budget { message_bytes: 16 }
  plain = dotcoder.encode_with_marks(plan, counts, 6, budget, 0, [7_216_534]).messages
  expect in_hex(plain) == ["00ce600c5054ea4008e8"]
  expect dotcoder.decode_with_bounds(plan, plain).max_shift_in(2) == 3
  expect dotcoder.decode_with_bounds(plan, [padded(plain[0], 3)]) fails :unreadable(0)

  limits = limit_on(2, 0)
  bounded = dotcoder.encode_with_marks(plan, counts, 6, budget, 0, [7_216_534], limits).messages
  expect bounded.size == 1 and bounded[0].size == 13 and bounded[0].starts_with(plain[0])
  expect dotcoder.decode_with_bounds(plan, bounded).max_shift_in(2) == 0
  expect dotcoder.decode_with_bounds(plan, [padded(bounded[0], each(1..9))]) fails :unreadable(0)
}

test "any message is refused with any zero bytes added, wherever it is in the list" (seed: Int) {
  var rng = random.new(seed)
  for _ in 0..10 {
    floor = random_floor(edit rng)
    plan = floor.plan()
    counts = floor.tiles.map(tile => if tile.ground == :wall { u32(0) } else { u32(rng.below(9)) })
    named = plan.zone_at(0, 0).map(zone => ZoneLimit { zone, steps: rng.below(4) })
    limits = Limits { zones: if named is some(limit) and rng.chance(0.3) { [limit] } else { [] } }
    budget = Budget { message_bytes: 16 + rng.below(20), messages: 1 + rng.below(3) }
    serial = u8(rng.below(256))
    messages = dotcoder.encode_with_limits(plan, counts, 6, budget, serial, limits).messages

    at = rng.below(messages.size)
    for zeros in [1, 2, 3, 4, 5, 6, 7, 8 + rng.below(200)] {
      var arrived = copy messages
      arrived[at] = padded(messages[at], zeros)
      expect dotcoder.decode_with_bounds(plan, arrived) fails DecodeError.unreadable(at)
      expect dotcoder.decode_part(plan, arrived[at]) fails :unreadable(0)
    }
  }
}
