import random

fn dots_in(plan: Plan, encoded: Encoded) -> List<(Int, Int, Int, Bool)> {
  decode(plan, encoded.messages).dots.map(dot => (dot.x, dot.y, dot.count, dot.is_dense))
}

fn open_floor(width: Size, height: Size) -> Plan {
  Plan.parse("{"a".repeat(width)}\n".repeat(height))
}

test "a crowd that fits is sent as it is, and only a count above the threshold is dense" {
  plan = Plan.parse("aaa\na#b")
  encoded = encode(plan, [1, 0, 5, 6, 0, 2], 5, Budget { message_bytes: 32, messages: 3 }, 0)
  expect (encoded.messages.size, encoded.extra_messages, encoded.max_shift) == (1, 0, 0)
  expect dots_in(plan, encoded)
    == [(0, 1, 6, true), (0, 0, 1, false), (2, 0, 5, false), (2, 1, 2, false)]
}

test "an empty floor takes one short message" {
  plan = Plan.parse(each("aa", "##"))
  encoded = encode(plan, [0, 0], 5, Budget { message_bytes: 6, messages: Int.max_value() }, 0)
  expect encoded.messages.size == 1 and dots_in(plan, encoded).is_empty()
}

test "the two sides of a fence stay apart, even if that takes an extra message" {
  // Eight pens of two cells each. One dot for each is too much for one message.
  fences = List.filled_by(8, pen => Fence { x: 2 * pen + 1, y: 0, side: :east })
  counts = List.filled_by(16, x => u32(if x % 2 == 0 { 1000 * x + 7 } else { 1 }))
  budget = Budget { message_bytes: 22 }
  expect encode(open_floor(16, 1), counts, 99_999, budget, 0).extra_messages == 0

  plan = Plan.parse("a".repeat(16), fences)
  encoded = encode(plan, counts, 99_999, budget, 0)
  expect encoded.extra_messages == 1

  var pens = List.filled(8, 0)
  for dot in decode(plan, encoded.messages).dots { pens[dot.x / 2] += dot.count }
  expect pens == List.filled_by(8, pen => 2000 * pen + 8)
}

test "dense cells that exceed the budget take extra messages, and come first" {
  plan = open_floor(20, 20)
  counts = List.filled_by(400, cell => if cell >= 200 { u32(6 + cell % 4) } else { 1 })
  encoded = encode(plan, counts, 5, Budget { message_bytes: 32, messages: 2 }, 0)

  // 200 dense cells of 4 bits each, with some 170 bits for them in a message.
  expect (encoded.messages.size, encoded.extra_messages) == (5, 3)
  expect decode_part(plan, encoded.messages[0]).dots.all(dot => dot.is_dense)

  dots = decode(plan, encoded.messages).dots
  expect dots.filter(dot => dot.is_dense).map(dot => u32(dot.count)) == counts[200..]
  expect dots.filter(dot => not dot.is_dense).sum(dot => dot.count) == 200
}

test "the space that's left in an extra message is spent on detail" {
  plan = open_floor(20, 20)
  counts = List.filled_by(400, cell => if cell >= 230 { u32(6 + cell % 4) } else { 1 })
  encoded = encode(plan, counts, 5, Budget { message_bytes: 64 }, 0)
  expect encoded.extra_messages == 1 and encoded.messages[1].size >= 62
  expect decode(plan, encoded.messages).dots.count(dot => not dot.is_dense) >= 5
}

test "the largest counts keep their total" {
  plan = open_floor(8, 8)
  threshold = each(u32.max_value(), u32.max_value() - 1)
  encoded =
    encode(plan, List.filled(64, u32.max_value()), threshold, Budget { message_bytes: 20 }, 0)
  expect decode(plan, encoded.messages).total_in('a') == 64 * Int(u32.max_value())
}

test "counts that don't match the plan, and a message that can't hold a dot, are refused" {
  plan = Plan.parse("aa\n#a")
  budget = Budget { message_bytes: 32 }
  expect encode(plan, [1, 1, 0], 5, budget, 0) fails :wrong_cell_count(4, 3)
  expect encode(plan, [1, 1, 1, 1], 5, budget, 0) fails :count_in_wall(0, 1)
  expect encode(
    plan,
    [1, 1, 0, 9],
    5,
    Budget { message_bytes: each(0, 7) },
    0,
  ) fails :message_too_short
}

test "a budget is used nearly to the full" (seed: Int) {
  var rng = random.new(seed)
  counts = List.filled_by(900, _ => u32(rng.below(5)))
  budget = Budget { message_bytes: 32 + rng.below(60), messages: 1 + rng.below(2) }
  encoded = encode(open_floor(30, 30), counts, 5, budget, 0)
  expect encoded.messages.size == budget.messages
  expect encoded.messages[budget.messages - 1].size >= budget.message_bytes * 3 / 4
}

test "a larger budget doesn't bring back an extra message" {
  // Aiming at three messages leaves the last dots on cells that take a few bits too many.
  plan = Plan.parse("aaaaaaaa#aaaaa")
  counts: List<u32> = [6, 4, 9, 4, 8, 8, 1, 5, 0, 8, 9, 3, 6, 2]
  sizes = [1, 2, 3, 4].map(messages => {
    encoded = encode(plan, counts, 6, Budget { message_bytes: 12, messages }, 0)
    (encoded.messages.size, encoded.extra_messages)
  })

  expect sizes == [(3, 2), (3, 1), (3, 0), (4, 0)]
}

test "no message is extra if a picture with more dots is shorter" {
  plan = Plan.parse("aaaa#a#aa#aa")
  counts: List<u32> = [1, 6, 4, 3, 0, 4, 0, 4, 3, 0, 8, 3]
  budget = Budget { message_bytes: 13, messages: each(1, 2) }
  expect encode(plan, counts, 6, budget, 0).messages.size == 2
}

test "a crowd that fits a budget of one message fits any larger one" {
  // With a tag and a number, a message this short has no space for the merged dots.
  plan = Plan.parse("aaa#aaaaaaaaaaaa")
  counts: List<u32> = [26, 35, 18, 0, 18, 4, 6, 28, 9, 35, 18, 21, 19, 17, 26, 36]
  budget = Budget { message_bytes: 11, messages: each(1, 2, 3, 4) }
  expect encode(plan, counts, 99, budget, 0).messages.size == 1
}

test "a crowd isn't refused because its merged dots would be too large for a message" {
  // Zone b's 43 ordinary people don't fit in these messages as one dot, but they do as two.
  plan = Plan.parse("bbbbaa")
  budget = Budget { message_bytes: 11, messages: each(1, 2, 3, 4) }
  encoded = encode(plan, [27, 35, 10, 6, 18, 4], 31, budget, 0)
  expect (encoded.messages.size, encoded.extra_messages) == (4, 4 - budget.messages)
  expect dots_in(plan, encoded)[0] == (1, 0, 35, true)
  expect decode(plan, encoded.messages).total_in('b') == 78
}

// Encodes a plaza of 2,400 cells, and below it as many stalls, whose people can't be merged.
fn plaza_and_stalls(most_in_stall: Int, messages: MessageCount) -> Encoded {
  stalls = List.filled_by(2400, cell => some(Zone(1 + cell)))
  plan = Plan.new(60, 80, List.filled(2400, some(Zone(0))) + stalls)
  var rng = random.new(1)
  counts =
    List.filled_by(4800, cell => u32(1 + rng.below(if cell < 2400 { 30 } else { most_in_stall })))
  encode(plan, counts, 99, Budget { message_bytes: 140, messages }, 0)
}

test "a plaza isn't merged into one dot while most of the budget is unused" {
  encoded = plaza_and_stalls(1, 12)
  expect (encoded.messages.size, encoded.extra_messages) == (12, 0)
  expect encoded.max_shift <= 4
}

test "a plaza isn't merged into one dot while an extra message is nearly empty" {
  encoded = plaza_and_stalls(2, 1)
  expect (encoded.messages.size, encoded.extra_messages) == (7, 6)
  expect encoded.max_shift <= 12
}
