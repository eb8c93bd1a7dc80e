// Rule 8: whether a crowd is refused mustn't depend on the budget.

import dotcoder { Budget, EncodeError, Encoded, Limits, Picture, Plan, Zone }
import random
import ./cases { cramped_case }
import ./helpers { in_hex }

// Returns the messages for a row of cells under a site limit of 1, and what they show.
fn sent_from_row(row: Str, counts: [u32], budget: Budget) -> (Encoded, Picture) {
  plan = Plan.parse(row)
  encoded = dotcoder.encode_with_limits(plan, counts, 6, budget, 0, Limits { site: 1 })
  expect encoded.messages.all(message => message.size <= budget.message_bytes)
  (encoded, dotcoder.decode(plan, encoded.messages))
}

test "a crowd that a budget of two sends in one message is sent at every budget" {
  budget = Budget { message_bytes: 9, messages: each(1..9) }
  (encoded, picture) = sent_from_row("aaaabb", [2, 3, 3, 5, 1, 5], budget)
  expect (encoded.messages.size, encoded.extra_messages, picture.dots.size) == (1, 0, 3)
  expect (picture.total_in('a'), picture.total_in('b')) == (13, 6) and picture.max_shift <= 1
}

test "a crowd that needs six messages is sent at every budget" {
  budget = Budget { message_bytes: 11, messages: each(1..9) }
  (encoded, picture) = sent_from_row("aaaaaaaaaab", [5, 1, 5, 5, 0, 3, 0, 2, 0, 0, 1], budget)
  expect (encoded.messages.size, encoded.extra_messages) == (6, max(6 - budget.messages, 0))
  expect (picture.total_in('a'), picture.total_in('b')) == (21, 1) and picture.max_shift <= 1
}

test "a large floor whose search finds no picture is sent in flat coding, at any budget" {
  set_time_limit(120s)
  plan = Plan.parse("{"a".repeat(150)}\n".repeat(100))
  counts = List.filled_by(150 * 100, cell => {
    (x, y) = (cell % 150, cell / 150)
    u32(1 + (x * x + 3 * y + x * y) % 7 % 4)
  })

  [single, many] = [1, 1000].map(messages => {
    budget = Budget { message_bytes: 15, messages }
    dotcoder.encode_with_limits(plan, counts, 6, budget, 0, Limits { site: 16 })
  }) else never

  expect single.messages == many.messages and single.messages.size == 128
  expect (single.extra_messages, many.extra_messages) == (127, 0)
  expect in_hex(single.messages)[0] == "0001fc07ccda14c8310146ae745428"

  picture = dotcoder.decode(plan, single.messages)
  expect (picture.dots.size, picture.total_in('a'), picture.max_shift) == (128, 35_776, 16)
}

test "whether a crowd is refused doesn't depend on the budget" (seed: Int) {
  var rng = random.new(seed)
  for _ in 0..10 {
    case = cramped_case(edit rng)
    limits = case.random_limits(edit rng)
    marks: List<Zone> = if rng.chance(0.3) { [Zone(0)] } else { [] }
    larger = [2, 3, 4, 5, 6, 7 + rng.below(20), Int.max_value()]
    single = case.encoded(1, limits, marks) catch EncodeError(:message_too_short) {
      for messages in larger {
        expect case.encoded(messages, limits, marks) fails EncodeError.message_too_short
      }

      continue
    }

    for messages in larger {
      encoded = case.encoded(messages, limits, marks)
      if encoded.extra_messages > 0 { expect encoded.messages == single.messages }
    }
  }
}
