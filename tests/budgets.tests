// Whether a crowd is refused mustn't depend on the budget.

import dotcoder { Budget, Encoded, Limits, Picture, Plan }

// Returns the messages for a row of cells under a site limit of 1, and what they show.
fn sent_from_row(row: Str, counts: [u32], budget: Budget) -> (Encoded, Picture) {
  plan = Plan.parse(row)
  encoded = dotcoder.encode_with_limits(plan, counts, 6, budget, 0, Limits { site: 1 })
  expect encoded.messages.all(message => message.size <= budget.message_bytes)
  (encoded, dotcoder.decode(plan, encoded.messages))
}

test "a crowd that a budget of two sends in one message is sent at every budget" {
  budget = Budget { message_bytes: 9, messages: each(1..9) }
  (encoded, picture) = sent_from_row("aaaabb", [2, 3, 3, 5, 1, 5], budget)
  expect (encoded.messages.size, encoded.extra_messages, picture.dots.size) == (1, 0, 3)
  expect (picture.total_in('a'), picture.total_in('b')) == (13, 6) and picture.max_shift <= 1
}

test "a crowd that needs six messages is sent at every budget" {
  budget = Budget { message_bytes: 11, messages: each(1..9) }
  (encoded, picture) = sent_from_row("aaaaaaaaaab", [5, 1, 5, 5, 0, 3, 0, 2, 0, 0, 1], budget)
  expect (encoded.messages.size, encoded.extra_messages) == (6, max(6 - budget.messages, 0))
  expect (picture.total_in('a'), picture.total_in('b')) == (21, 1) and picture.max_shift <= 1
}
