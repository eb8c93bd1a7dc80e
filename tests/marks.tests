// Zones that are marked as total-only: worked cases, and a random test of rule 7.

import dotcoder {
  BoundedPicture, Budget, EncodeError, Encoded, Fence, Limits, MarkError, Plan, Zone,
}
import random
import ../bench/pens
import ./cases { Case, random_case }
import ./helpers { in_hex, limit_on }
import ./yard

fn sent_from_yard(marks: [Zone], messages: Int = 1, limits: Limits = Limits {}) -> Encoded {
  budget = Budget { message_bytes: 140, messages }
  dotcoder.encode_with_marks(
    yard.plan('g'),
    yard.counts(),
    yard.threshold,
    budget,
    0,
    marks,
    limits,
  )
}

fn seen_in_yard(encoded: Encoded) -> BoundedPicture {
  dotcoder.decode_with_bounds(yard.plan('g'), encoded.messages)
}

fn seen_on(plan: Plan, counts: [u32], marks: [Zone], limits: Limits = Limits {}) -> BoundedPicture {
  budget = Budget { message_bytes: 140 }
  sent = dotcoder.encode_with_marks(plan, counts, 6, budget, 0, marks, limits)
  dotcoder.decode_with_bounds(plan, sent.messages)
}

fn counts_in(seen: BoundedPicture, zone: Zone) -> List<Int> {
  seen.picture.dots.filter(dot => dot.zone == zone).map(dot => dot.count)
}

// Returns each dot's count, x and y.
fn dots_of(seen: BoundedPicture) -> List<(Int, Int, Int)> {
  seen.picture.dots.map(dot => (dot.count, dot.x, dot.y))
}

fn is_gate_unmerged(seen: BoundedPicture) -> Bool {
  counts = yard.counts()
  gate = seen.picture.dots.filter(dot => dot.zone == 'g')
  gate.map(dot => (dot.x, dot.y)) == List.filled_by(400, i => (i % 20, i / 20))
    and gate.all(dot => dot.count == counts[dot.y * yard.width + dot.x])
}

fn row() -> Plan { Plan.parse("aaaaabbb") }

const row_counts: List<u32> = [1, 1, 5, 1, 1, 2, 0, 3]

test "a marked zone is one dot, and its airtime goes to the gate" {
  encoded = sent_from_yard(['a'])
  expect (encoded.messages.size, encoded.extra_messages) == (1, 0)

  seen = seen_in_yard(encoded)
  expect counts_in(seen, 'a') == [16_205]
  expect counts_in(seen, 'g').size >= 60 and counts_in(seen, 'g').sum() == 951
}

test "a marked zone stays one dot when the other cells all fit unmerged" {
  encoded = sent_from_yard(['a'], messages: each(3, 1000))
  expect encoded.extra_messages == 0

  seen = seen_in_yard(encoded)
  expect counts_in(seen, 'a') == [16_205] and is_gate_unmerged(seen)
}

test "a marked zone gets none of the space in an extra message" {
  encoded = sent_from_yard(['a'], limits: limit_on('g', 0))
  expect encoded.messages.size <= 3 and encoded.extra_messages == encoded.messages.size - 1

  seen = seen_in_yard(encoded)
  expect counts_in(seen, 'a') == [16_205] and is_gate_unmerged(seen)
  expect seen.max_shift_in('g') == 0
}

test "with every zone marked the budget is left unused, in any order and with any repeats" {
  encoded = sent_from_yard(['a', 'g'], messages: 4)
  expect encoded.messages.size == 1
  expect seen_in_yard(encoded).picture.dots.map(dot => (dot.zone, dot.count))
    == [(Zone('g'), 951), (Zone('a'), 16_205)]
  expect sent_from_yard(['g', 'a', 'g'], messages: 4) == encoded
}

test "a mark gives its zone no bound of its own" {
  seen = seen_on(row(), row_counts, ['a'])
  expect dots_of(seen) == [(9, 2, 0), (2, 5, 0), (3, 7, 0)]
  expect (seen.picture.max_shift, seen.max_shift_in('a'), seen.max_shift_in('b')) == (2, 2, 2)

  // Here the overall bound comes from the other zone.
  expect seen_on(row(), [1, 1, 5, 1, 1, 0, 0, 3], ['a', 'b']).max_shift_in('b') == 2
}

test "an empty marked zone has no dot" {
  seen = seen_on(row(), [0, 0, 0, 0, 0, 2, 0, 3], ['a'])
  expect dots_of(seen) == [(2, 5, 0), (3, 7, 0)] and seen.picture.max_shift == 0
}

test "a marked zone that isn't in the plan is refused" {
  expect seen_on(row(), row_counts, ['z']) fails MarkError.marked_zone_not_in_plan('z')
}

test "a marked zone's dense cells are still sent as they are" {
  seen = seen_on(row(), [1, 2, 9, 1, 7, 2, 0, 3], ['a'])
  expect dots_of(seen) == [(9, 2, 0), (7, 4, 0), (4, 1, 0), (2, 5, 0), (3, 7, 0)]
  expect seen.picture.dots.map(dot => dot.is_dense) == [true, true, false, false, false]
  expect dots_of(seen_on(row(), [0, 0, 9, 0, 0, 0, 0, 0], ['a'])) == [(9, 2, 0)]
}

test "nobody in a marked zone crosses a wall, a fence or another zone" {
  plan = each(
    Plan.parse("aa#aa"),
    Plan.parse("aabaa"),
    Plan.parse("aaaaa", [Fence { x: 2, y: 0, side: :east }]),
  )

  expect dots_of(seen_on(plan, [1, 2, 0, 4, 1], ['a'])) == [(3, 1, 0), (5, 3, 0)]
}

test "a limit outranks a mark, and a larger budget still adds no dot there" {
  limits = each(limit_on('a', 30), Limits { site: 30 })
  seen = seen_in_yard(sent_from_yard(['a'], limits: limits))
  expect seen.max_shift_in('a') <= 30 and seen.picture.total_in('a') == 16_205
  expect 1 < counts_in(seen, 'a').size <= 10

  ample = seen_in_yard(sent_from_yard(['a'], messages: 50, limits: limits))
  expect counts_in(ample, 'a') == counts_in(seen, 'a') and is_gate_unmerged(ample)
}

test "a limit that a marked zone's dot keeps doesn't move it, even if another zone needs anchors" {
  free = seen_in_yard(sent_from_yard(['a']))
  seen = seen_in_yard(sent_from_yard(['a'], limits: Limits {
    ..limit_on('g', 1),
    site: free.picture.max_shift,
  }))

  expect seen.picture.dots.filter(dot => dot.zone == 'a')
    == free.picture.dots.filter(dot => dot.zone == 'a')
  expect seen.max_shift_in('g') <= 1
}

test "a mark gives way if the dots that it needs for a limit would take an extra message" {
  (plan, counts) = (yard.plan('a'), List.filled_by(120 * 60, cell => u32(1 + cell % 3)))
  (budget, limits) = (Budget { message_bytes: 34 }, Limits { site: 35 })
  encoded = dotcoder.encode_with_marks(plan, counts, 6, budget, 0, ['a'], limits)
  expect (encoded.messages.size, encoded.extra_messages) == (1, 0)
  expect encoded == dotcoder.encode_with_limits(plan, counts, 6, budget, 0, limits)

  picture = dotcoder.decode(plan, encoded.messages)
  expect picture.total_in('a') == 14_400 and picture.max_shift <= 35
}

test "a mark gives way if one dot for each pen is longer than the cells as they were counted" {
  fences = pens.fences(24, 20, (x, y) => (x + y) % 4 < 2)
  plan = Plan.parse("{"a".repeat(24)}\n".repeat(20), fences)
  (counts, budget) = (List.filled(480, u32(1)), Budget { message_bytes: 140 })
  encoded = dotcoder.encode_with_marks(plan, counts, 6, budget, 0, ['a'])
  expect encoded.messages.map(message => message.size) == [130] and encoded.extra_messages == 0
  expect encoded == dotcoder.encode(plan, counts, 6, budget, 0)

  picture = dotcoder.decode(plan, encoded.messages)
  expect (picture.dots.size, picture.max_shift) == (480, 0)

  // With space for the pens' dots, the mark costs no extra message, so it stands.
  ample = dotcoder.encode_with_marks(plan, counts, 6, Budget { ..budget, messages: 2 }, 0, ['a'])
  expect ample.messages.size == 2 and ample.max_shift > 0
}

test "a mark gives way if a message can't hold its zone's dot" {
  (plan, budget) = (Plan.parse("bbbbaa"), Budget { message_bytes: 11 })
  counts: List<u32> = [27, 35, 10, 6, 18, 4]
  encoded = dotcoder.encode_with_marks(plan, counts, 31, budget, 0, ['b'])
  expect (encoded.messages.size, encoded.extra_messages) == (4, 3)
  expect encoded == dotcoder.encode(plan, counts, 31, budget, 0)

  seen = dotcoder.decode_with_bounds(plan, encoded.messages)
  expect dots_of(seen) == [(35, 1, 0), (27, 0, 0), (16, 2, 0), (22, 4, 0)]
  expect seen.picture.dots.map(dot => dot.is_dense) == [true, false, false, false]

  expect dotcoder.encode_with_marks(plan, counts, 31, budget, 0, [
    'b', 'z',
  ]) fails MarkError.marked_zone_not_in_plan('z')
}

test "a mark stands if the picture takes as many extra messages without it" {
  limits = limit_on('g', 0)
  (encoded, unmarked) = (sent_from_yard(['a'], limits: limits), sent_from_yard([], limits: limits))
  expect (encoded.messages.size, unmarked.messages.size) == (2, 2) and encoded != unmarked

  seen = seen_in_yard(encoded)
  expect counts_in(seen, 'a') == [16_205] and counts_in(seen, 'g').size == 400
}

test "marks give way together, even one that would stand alone" {
  plan = Plan.parse(
    "{"a".repeat(24)}\n".repeat(20) + "b".repeat(24),
    pens.fences(24, 20, (x, y) => (x + y) % 4 < 2),
  )
  (counts, budget) = (List.filled(24 * 21, u32(1)), Budget { message_bytes: 140 })

  alone = dotcoder.encode_with_marks(plan, counts, 6, budget, 0, ['b'])
  expect alone.messages.map(message => message.size) == [133]
  seen = dotcoder.decode_with_bounds(plan, alone.messages)
  expect (counts_in(seen, 'a').size, counts_in(seen, 'b').size) == (480, 1)

  both = dotcoder.encode_with_marks(plan, counts, 6, budget, 0, ['a', 'b'])
  expect both.messages.map(message => message.size) == [136]
  expect both == dotcoder.encode(plan, counts, 6, budget, 0)
  expect counts_in(dotcoder.decode_with_bounds(plan, both.messages), 'b').size == 24
}

test "a mark can save a picture" {
  (plan, budget) = (Plan.parse("aabbbb"), Budget { message_bytes: 9, messages: each(1, 8) })
  counts: List<u32> = [3, 2, 5, 6, 4, 0]
  expect dotcoder.encode(plan, counts, 6, budget, 0) fails :message_too_short

  messages = dotcoder.encode_with_marks(plan, counts, 6, budget, 0, ['a']).messages
  expect in_hex(messages) == ["00c6600545c5b66030"]
  expect dots_of(dotcoder.decode_with_bounds(plan, messages)) == [(5, 0, 0), (5, 2, 0), (10, 3, 0)]
}

test "a mark can save an extra message" {
  (plan, budget) = (Plan.parse("aabbbb"), Budget { message_bytes: 11 })
  counts: List<u32> = [3, 2, 2, 2, 5, 7]
  expect dotcoder.encode(plan, counts, 6, budget, 0).messages.size == 3

  encoded = dotcoder.encode_with_marks(plan, counts, 6, budget, 0, ['a'])
  expect in_hex(encoded.messages) == ["005a5ab1400bdc7b3490", "007a5ab1980140b59702f7"]
  expect encoded.extra_messages == 1

  seen = dotcoder.decode_with_bounds(plan, encoded.messages)
  expect dots_of(seen) == [(7, 5, 0), (5, 0, 0), (4, 2, 0), (5, 4, 0)]
  expect seen.picture.dots.map(dot => dot.is_dense) == [true, false, false, false]
}

test "marks never add a refusal or an extra message" (seed: Int) {
  var rng = random.new(seed)
  for _ in 0..20 {
    case = Case { ..random_case(edit rng), message_bytes: 9 + rng.below(7) }
    (messages, limits) = (1 + rng.below(3), case.random_limits(edit rng))
    zone = case.floor.plan().zone_at(0, 0) else continue
    unmarked = case.encoded(messages, limits) catch EncodeError(:message_too_short) { continue }
    expect case.encoded(messages, limits, [zone]).extra_messages <= unmarked.extra_messages
  }
}

test "the README's example of marks" {
  plan = Plan.parse("gggg{"p".repeat(36)}\n".repeat(20))
  counts = List.filled_by(800, cell => u32(1 + cell % 3))
  encoded = dotcoder.encode_with_marks(plan, counts, 6, Budget { message_bytes: 60 }, 0, ['p'])
  seen = dotcoder.decode_with_bounds(plan, encoded.messages)
  expect counts_in(seen, 'p') == [1440] and counts_in(seen, 'g').size == 40
  expect seen.picture.max_shift == 28
  expect in_hex(encoded.messages) == [
    "00b9029106400f184c40996304c40988132c6098813102658c13104800b3"
      + "c264b048ad104b4412d15824568825a20968ac122b4412d104b4ec0c1500",
  ]
}
