// Worked cases of limits on the shift.

import dotcoder {
  BoundedPicture, Budget, DecodeError, Encoded, Fence, LimitError, Limits, Plan, Zone, ZoneLimit,
}
import ./helpers { in_hex, limit_on }
import ./yard

const one_message = Budget { message_bytes: 140 }

fn sent(plan: Plan, limits: Limits, counts: [u32] = yard.counts()) -> Encoded {
  dotcoder.encode_with_limits(plan, counts, yard.threshold, one_message, 0, limits)
}

// Returns the longest walk from a cell of the gate to the nearest of the gate's dots.
fn longest_walk_in_gate(seen: BoundedPicture) -> Int? {
  dots = seen.picture.dots.filter(dot => dot.zone == 'g')
  List
    .filled_by(400, cell => {
      dots.map(dot => (dot.x - cell % 20).abs() + (dot.y - cell / 20).abs()).min() else never
    })
    .max()
}

test "a site limit that's kept anyway changes no byte" {
  plan = yard.plan('a')
  expect sent(plan, Limits { site: each(none, some(14), some(1_000_000), some(Int.max_value())) })
    == dotcoder.encode(plan, yard.counts(), yard.threshold, one_message, 0)
}

test "a site limit outranks the budget" {
  plan = yard.plan('a')
  encoded = sent(plan, Limits { site: 4 })
  expect encoded.messages.size <= 6 and encoded.extra_messages == encoded.messages.size - 1

  picture = dotcoder.decode(plan, encoded.messages)
  expect picture.max_shift <= 4 and picture.total_in('a') == 17_156
}

test "a limit on the gate is paid for by the rest of the yard, and not by an extra message" {
  plan = yard.plan('g')
  expect longest_walk_in_gate(dotcoder.decode_with_bounds(plan, sent(plan, Limits {}).messages))
    == 14

  encoded = sent(plan, limit_on('g', 3))
  expect (encoded.messages.size, encoded.extra_messages) == (1, 0)

  seen = dotcoder.decode_with_bounds(plan, encoded.messages)
  expect (seen.picture.total_in('g'), seen.picture.total_in('a')) == (951, 16_205)
  expect seen.max_shift_in('g') <= 3 and longest_walk_in_gate(seen) == seen.max_shift_in('g')
  expect seen.max_shift_in('a') == seen.picture.max_shift
}

test "a site limit holds in a zone whose own limit is larger" {
  plan = yard.plan('g')
  seen =
    dotcoder.decode_with_bounds(plan, sent(plan, Limits { ..limit_on('g', 9), site: 4 }).messages)
  expect seen.max_shift_in('g') <= 4 and seen.max_shift_in('a') <= 4 and seen.picture.max_shift <= 4
}

test "with a limit of 0 each cell is its own dot, and the dense ones still go first" {
  (plan, calm) = (yard.plan('g'), yard.counts())
  counts = yard.cells((x, y) => if x < 10 and y < 10 { 9 } else { calm[y * yard.width + x] })
  encoded = sent(plan, limit_on('g', 0), counts)
  expect encoded.messages.size <= 3
  expect dotcoder.decode_part(plan, encoded.messages[0]).dots.count(dot => dot.is_dense) == 100

  seen = dotcoder.decode_with_bounds(plan, encoded.messages)
  gate = seen.picture.dots.filter(dot => dot.zone == 'g')
  expect gate.size == 400 and Set.of(gate.map(dot => (dot.x, dot.y))).size == 400
  expect gate.all(dot => dot.count == counts[dot.y * yard.width + dot.x])
  expect gate.all(dot => dot.is_dense == (dot.x < 10 and dot.y < 10))
  expect (seen.picture.total_in('g'), seen.max_shift_in('g')) == (1617, 0)
}

test "a limit is measured along a queue's lanes" {
  plan = Plan.parse("qq\n".repeat(200), List.filled_by(199, y => Fence { x: 0, y, side: :east }))
  counts = List.filled_by(400, cell => u32(1 + cell / 2 % 3))
  budget = Budget { message_bytes: 34 }
  encoded = dotcoder.encode_with_limits(plan, counts, 6, budget, 0, Limits { site: 2 })
  picture = dotcoder.decode(plan, encoded.messages)
  expect picture.total_in('q') == 798 and picture.max_shift <= 2 and picture.dots.size >= 80

  places = picture.dots.map(dot => if dot.x == 0 { dot.y } else { 399 - dot.y })
  for place in 0..400 { expect places.any(other => (other - place).abs() <= 2) }
}

test "450 named zones are sent in short messages, and each message has to arrive" {
  set_time_limit(120s)
  zones = yard.cells((x, y) => some(Zone(x / 4 + 30 * (y / 4))))
  plan = Plan.new(yard.width, 60, zones)
  var counts = yard.counts(), totals = List.filled(450, 0)
  for cell, zone in zones {
    if zone == 2 { counts[cell] = 0 }
    totals[zone else never] += counts[cell]
  }

  limits = Limits { zones: List.filled_by(450, i => ZoneLimit { zone: Zone(i), steps: i % 3 }) }
  budget = Budget { message_bytes: 34 }
  messages = dotcoder.encode_with_limits(plan, counts, yard.threshold, budget, 0, limits).messages
  expect messages.all(message => message.size <= 34)

  seen = dotcoder.decode_with_bounds(plan, messages.reversed())
  for ZoneLimit { zone, steps } in limits.zones {
    expect seen.picture.total_in(zone) == totals[zone] and seen.max_shift_in(zone) <= steps
  }

  expect seen.max_shift_in(2) == 0
  for lost in 0..messages.size {
    others = messages[..lost] + messages[lost + 1..]
    expect dotcoder.decode_with_bounds(plan, others) fails DecodeError.missing(lost)
  }
}

test "a negative limit, an unknown zone and a zone that's named twice each have an error" {
  plan = yard.plan('g')
  expect sent(plan, Limits { site: -1 }) fails LimitError.negative_site_limit
  expect sent(plan, limit_on('g', -1)) fails LimitError.negative_zone_limit('g')
  expect sent(plan, limit_on('z', 3)) fails LimitError.zone_not_in_plan('z')

  expect sent(plan, Limits {
    zones: limit_on('g', 3).zones + limit_on('g', 3).zones,
  }) fails LimitError.zone_named_twice('g')
}

test "the rest of the yard only gets the space that the gate's limit leaves" {
  // With one cell of people outside the gate, there's nothing to merge there.
  (plan, counts) = (yard.plan('g'), yard.counts())
  lone = yard.cells((x, y) => if x < 20 and y < 20 { counts[y * yard.width + x] } else { u32(0) })
  budget = Budget { message_bytes: each(34, 60, 140) }
  limits = limit_on('g', each(0, 1, 2))
  alone = dotcoder.encode_with_limits(plan, lone, 6, budget, 0, limits)
  whole = dotcoder.encode_with_limits(plan, counts, 6, budget, 0, limits)

  // The rest needs one dot, and the gate needs a bound, which may take a message between them.
  expect whole.messages.size <= alone.messages.size + 1
}

test "the space that a limit leaves is spent on detail, within the budget and over it" {
  budget = Budget { message_bytes: 140, messages: each(1, 3, 8) }
  limits = each(limit_on('g', 0), limit_on('g', 3), Limits { site: 4 })
  encoded = dotcoder.encode_with_limits(yard.plan('g'), yard.counts(), 6, budget, 0, limits)
  expect encoded.messages.size >= budget.messages
  expect encoded.messages.all(message => message.size >= 140 * 3 / 4)
}

test "a limit that one dot for each piece can keep doesn't make a larger budget overflow" {
  // 32 pieces of 15 by 15. With a few more dots than pieces, merging alone leaves some off center.
  plan = Plan.new(yard.width, 60, yard.cells((x, y) => some(Zone(x / 15 + 8 * (y / 15)))))
  budget = Budget { message_bytes: 34, messages: each(4..9) }
  encoded = dotcoder.encode_with_limits(plan, yard.counts(), 6, budget, 0, Limits { site: 14 })
  expect encoded.extra_messages == 0 and encoded.max_shift <= 14
}

test "a limit that's kept on a budget of one doesn't make a larger budget overflow" {
  // Three messages have space for more dots, but somebody is then too far from theirs.
  plan = Plan.parse("aaa#aaaa\n#aaaaaa#\naaaaaaaa")
  counts: List<u32> = [5, 5, 3, 0, 2, 2, 0, 6, 0, 6, 5, 5, 5, 5, 2, 0, 0, 3, 5, 5, 4, 3, 2, 4]
  budget = Budget { message_bytes: 12, messages: each(1..5) }
  encoded = dotcoder.encode_with_limits(plan, counts, 6, budget, 0, Limits { site: 2 })
  expect encoded.extra_messages == 0 and encoded.max_shift <= 2
}

test "the README's example of limits" {
  plan = Plan.parse("qqqq{"y".repeat(36)}\n".repeat(20))
  counts = List.filled_by(800, cell => u32(1 + cell % 3))
  limits = Limits { site: 20, zones: [ZoneLimit { zone: 'q', steps: 2 }] }
  encoded = dotcoder.encode_with_limits(plan, counts, 6, Budget { message_bytes: 60 }, 0, limits)
  expect (encoded.messages.size, encoded.extra_messages) == (1, 0)

  seen = dotcoder.decode_with_bounds(plan, encoded.messages)
  expect (seen.picture.total_in('q'), seen.max_shift_in('q'), seen.max_shift_in('y')) == (159, 2, 8)
  dots = seen.picture.dots
  expect (dots.count(dot => dot.zone == 'q'), dots.count(dot => dot.zone == 'y')) == (11, 16)
  expect in_hex(encoded.messages) == [
    "00e20d94d800e02484a634ec19abf4a932ad880ae4a98eb13da2565191ae"
      + "cb355799907152651ef669d4718c748b42f72df34acfd2004c00805a5114",
  ]
}
